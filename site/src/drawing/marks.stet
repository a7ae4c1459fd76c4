// Dust and scratches.
import ../rules/frost { speck_reach }
import ../rules/geometry { Spot, Vector, mm, pane_height, pane_width }
import ../rules/gesture { Tool }
import ../rules/plan { Guide, Plan }
import ../rules/tracks { Track }
import ./paths

// The radius of a decoy's ring. It's only a guide, and the frost doesn't go by it.
const decoy_reach = 40

const arch_width = 85
const arch_height = 55
const arch_lift = Vector(0, 60 * mm)

// `tool` is none once the bus has left, and then the handles and the notes are put away. It's
// also none while a draft's journey is being changed, or Kev's marks, which take `kevs_tool`.
pub view Marks(own: Plan, old_marks: Plan, tool: Tool?, kevs_tool: Tool?) {
  live laid = tracks.lay(own.guides + old_marks.guides)

  <g class="marks" class.editable={tool is not none or kevs_tool is not none}>
    for i, track in @laid key i {
      <path
        class="spillway"
        d={paths.through(track.start_spillway) + paths.through(track.end_spillway)}
      />
    }
    <Graffiti marks={old_marks}/>
    if kevs_tool is some(in_hand) {
      <g class="kevs">
        for i, guide in old_marks.guides key i { <Handles guide={guide} tool={in_hand}/> }
      </g>
    }
    for i, guide in own.guides key i {
      <path class="guide" d={paths.through(guide.points())}/>
      if tool is some(in_hand) {
        <path class="proposal" d={arcade(guide)}/>
        <Handles guide={guide} tool={in_hand}/>
      }
    }
    for i, speck in own.specks key i {
      <Speck at={speck} is_noted_as_decoy={tool is not none and is_decoy(speck, @laid)}/>
    }
  </g>
}

// The draughtsman's impression of the finished viaduct, with piers down to the sill.
fn arcade(guide: Guide) -> Text {
  points = guide.points()
  arches = (guide.length() / arch_width).clamp(1, points.size - 1)
  springs = List.filled_by(arches + 1, i => {
    deck = points[(points.size - 1) * i / arches]
    Vector(deck.x, min(deck.y + arch_height * mm, pane_height * mm))
  })

  var path = springs.map(spring => "M{paths.point(spring)}V{pane_height}").join("")
  for i in 1..springs.size {
    (from, to) = (springs[i - 1], springs[i])
    (over_from, over_to) = (from.minus(arch_lift), to.minus(arch_lift))
    path.add("M{paths.point(from)}C{[over_from, over_to, to].map(paths.point).join(" ")}")
  }

  path
}

// How far a guide runs for each millimetre that it falls, where it's flattest.
fn gradient(guide: Guide) -> Text {
  headings = guide.headings()
  if headings.all(it => it.y == 0) { return "level" }
  is_straight = headings.all(it => it.x * headings[0].y == it.y * headings[0].x)
  slopes_one_way = headings.all(it => it.y > 0) or headings.all(it => it.y < 0)
  if not is_straight and not slopes_one_way { return "level in part" }
  run = headings.map(it => (F64(it.x) / F64(it.y)).abs()).max() else panic("it has a slope")
  if is_straight { "1 in {run.to_fixed(1)}" } else { "flattest 1 in {run.to_fixed(1)}" }
}

fn is_decoy(speck: Spot, laid: [Track]) -> Bool {
  not laid.any(track => track.points().any(point => point.is_within(speck_reach, speck.vector())))
}

view Graffiti(marks: Plan) {
  <g class="graffiti">
    for i, guide in marks.guides key i { <path d={paths.through(guide.points())}/> }

    // He signs once, by his longest scratch.
    if marks.in_standard_order().guides.max_by(it => it.length())?.middle() is some(middle) {
      <text
        x={middle.x.clamp(70, pane_width - 70)}
        y={if middle.y + 75 < pane_height - 8 { middle.y + 75 } else { middle.y - 50 }}
      >
        "KEV WOZ ERE"
      </text>
    }
    for i, grime in marks.specks key i { <circle cx={grime.x} cy={grime.y} r="6"/> }
  </g>
}

view Handles(guide: Guide, tool: Tool) {
  middle = guide.middle()

  <text class="length" x={middle.x} y={middle.y - 16}>"{guide.length()} mm"</text>
  <text class="gradient" x={middle.x} y={middle.y + 28}>{gradient(guide)}</text>
  if tool is :scratch | :move {
    <path class="handle" d="M{middle.x} {middle.y - 8}l8 8l-8 8l-8 -8z"/>
  }
  for i, end in [guide.start, guide.end] key i {
    <circle class="handle" cx={end.x} cy={end.y} r={if tool == :move { 7 } else { 3 }}/>
  }
}

view Speck(at: Spot, is_noted_as_decoy: Bool) {
  <g class="speck" transform="translate({at.x} {at.y})">
    <circle r="4"/>
    <path d="M-12 0h5M7 0h5M0 -12v5M0 7v5"/>
    if is_noted_as_decoy {
      <circle class="thirst" r={decoy_reach}/>
      <text y="28">"Decoy"</text>
    }
  </g>
}
