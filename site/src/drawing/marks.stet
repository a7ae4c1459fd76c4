// Dust and scratches.
import ../rules/frost { speck_reach }
import ../rules/geometry { Spot }
import ../rules/gesture { Tool }
import ../rules/plan { Guide, Plan }
import ../rules/tracks { Track }
import ./paths

// `tool` is none once the bus has left, and then the handles and the notes are put away.
pub view Marks(own: Plan, old_marks: Plan, tool: Tool?) {
  live laid = tracks.lay(own.guides + old_marks.guides)

  <g class="marks" class.drafting={tool is not none}>
    for i, track in @laid key i {
      <path
        class="spillway"
        d={paths.through(track.start_spillway) + paths.through(track.end_spillway)}
      />
    }
    <Graffiti marks={old_marks}/>
    for i, guide in own.guides key i {
      <path class="guide" d={paths.through(guide.points())}/>
      if tool is some(in_hand) { <Handles guide={guide} tool={in_hand}/> }
    }
    for i, speck in own.specks key i {
      <Speck at={speck} is_noted_as_decoy={tool is not none and is_decoy(speck, @laid)}/>
    }
  </g>
}

fn is_decoy(speck: Spot, laid: [Track]) -> Bool {
  not laid.any(track => track.points().any(point => point.is_within(speck_reach, speck.vector())))
}

view Graffiti(marks: Plan) {
  <g class="graffiti">
    for i, guide in marks.guides key i {
      <path d={paths.through(guide.points())}/>
      <text x={guide.middle().x} y={guide.middle().y + 75}>"KEV WOZ ERE"</text>
    }
    for i, grime in marks.specks key i { <circle cx={grime.x} cy={grime.y} r="6"/> }
  </g>
}

view Handles(guide: Guide, tool: Tool) {
  middle = guide.middle()

  <text class="length" x={middle.x} y={middle.y - 16}>"{guide.length()} mm"</text>
  if tool is :scratch | :move {
    <path class="handle" d="M{middle.x} {middle.y - 8}l8 8l-8 8l-8 -8z"/>
  }
  for i, end in [guide.start, guide.end] key i {
    <circle class="handle" cx={end.x} cy={end.y} r={if tool == :move { 7 } else { 3 }}/>
  }
}

view Speck(at: Spot, is_noted_as_decoy: Bool) {
  <g class="speck" transform="translate({at.x} {at.y})">
    <circle r="4"/>
    <path d="M-12 0h5M7 0h5M0 -12v5M0 7v5"/>
    if is_noted_as_decoy {
      <circle class="thirst" r="56"/>
      <text y="28">"Decoy"</text>
    }
  </g>
}
