// The parts of the blueprint that are there before the engineer starts. One unit is a millimetre.
import ../rules/drop { ladybird_reach }
import ../rules/geometry { pane_height, pane_width }
import ../rules/journey { Influence, Journey, Notice, Stop }
import ../rules/siting { arrow_distance, ladybird_y }

const grid_spacing = 60

// A phone's lettering is the widest, and takes this much for each character.
const letter_width = 12

// Arrows, each of which ends where it began.
const sideways = "m-9 -5l-5 5l5 5m-5 -5h28m-5 -5l5 5l-5 5m-9 -5"
const any_way = "{sideways}m-5 -9l5 -5l5 5m-5 -5v28m-5 -5l5 5l5 -5m-5 -9"

pub view Grid() {
  <g class="grid">
    for x in grid_spacing..pane_width by grid_spacing { <path d="M{x} 0V{pane_height}"/> }
    for y in grid_spacing..pane_height by grid_spacing { <path d="M0 {y}H{pane_width}"/> }
  </g>
}

pub view Frame() {
  <rect class="seal" x="-7" y="-7" width={pane_width + 14} height={pane_height + 14} rx="20"/>
  <rect class="line" width={pane_width} height={pane_height} rx="13"/>
  <rect class="line" x="-14" y="-14" width={pane_width + 28} height={pane_height + 28} rx="27"/>
  <rect class="sill" x="-24" y={pane_height} width={pane_width + 48} height="16"/>
  <g class="hatching">
    for x in -24..pane_width + 10 by 8 { <path d="M{x} {pane_height + 16}l16 -16"/> }
  </g>
}

pub view Dimensions(journey: Journey) {
  (source, goal) = (journey.bead.x, journey.ladybird_x)
  run = (goal - source).abs()
  fall = pane_height - journey.bead.y

  // The bead's label is on the ladybird's side of it, if there's room there.
  is_leftward = if goal < source { source > 120 } else { source > pane_width - 120 }

  <g class="dimensions">
    <path d="M{source} -34v18m-4 -6l8 -8m-4 4H{goal}m0 -8v18m-4 -6l8 -8"/>
    <text x={((source + goal) / 2).clamp(60, pane_width - 60)} y="-31">"Total run {run} mm"</text>
    <path d="M-34 {journey.bead.y}h18m-10 0V{pane_height}m-8 0h10"/>
    <text transform="translate(-30 {pane_height / 2}) rotate(-90)">"Fall {fall} mm"</text>
    <path class="plumb" d="M{source} {journey.bead.y}V{pane_height}M{goal} 0V{pane_height}"/>
    <text
      class="on-glass bead-label"
      class.leftward={is_leftward}
      x={source + if is_leftward { -16 } else { 16 }}
      y={journey.bead.y + 8}
    >
      "The bead"
    </text>
    <path class="goal" d="M{goal - ladybird_reach} {pane_height + 18}v7h{2 * ladybird_reach}v-7"/>
    <text class="goal-label" x={goal} y={pane_height + 40}>"Deliver here"</text>
  </g>
}

// It shares a line with "Deliver here", and stands aside for that.
pub view Caption(stop: Stop?, goal: Int) {
  middle = pane_width / 2
  x = if goal < middle { max(middle, goal + 260) } else { min(middle, goal - 260) }

  <text class="caption" class.urgent={stop is not none} x={x} y={pane_height + 38}>
    if stop is some(open) { "Doors open · {open.name}" } else { "Nearside window · Elevation" }
  </text>
}

// Shows a newcomer the stroke that meets the first commission.
pub view FirstStroke() {
  <g class="first-stroke">
    <circle cx="70" cy="110" r="7"/>
    <path d="M77 112L770 350m-14 -14l14 14l-20 2"/>
    <text transform="translate(230 150) rotate(19)">"Drag to scratch a slope"</text>
    <text transform="translate(635 289) rotate(19)">"Then dust it, and run"</text>
  </g>
}

// The patch of glass that a passenger or the heater reaches.
pub view Zone(influence: Influence, is_on: Bool, has_arrows: Bool) {
  (x, y) = (influence.center.x, influence.center.y)
  half_name = influence.name.char_count() * letter_width / 2 + 8

  // The name is under the ring, unless the sill pushes it up into the arrows at the ring's center.
  under = min(y + influence.radius + 16, pane_height - 14)
  baseline = if has_arrows and under < y + 36 { y - 24 } else { under }

  <g class="zone effect-{influence.effect.name}" class.on={is_on}>
    <circle cx={x} cy={y} r={influence.radius}/>
    <text class="on-glass" x={x.clamp(half_name, pane_width - half_name)} y={baseline}>
      {influence.name}
    </text>
  </g>
}

// What can be dragged in a draft, and which ways.
pub view Grips(journey: Journey) {
  <g class="grips">
    <path d="M{journey.bead.x} {journey.bead.y + arrow_distance}{sideways}"/>
    <path d="M{journey.ladybird_x} {ladybird_y - arrow_distance}{sideways}"/>
    for i, it in journey.influences key i { <path d="M{it.center.x} {it.center.y}{any_way}"/> }
    for i, it in journey.notices key i {
      <rect x={it.corner.x - 4} y={it.corner.y - 4} width={it.width + 8} height={it.height + 8}/>
    }
  </g>
}

pub view Paper(notice: Notice) {
  first_line = notice.height / 2 + 13 - notice.words.size * 9

  <g class="notice" transform="translate({notice.corner.x} {notice.corner.y})">
    <rect width={notice.width} height={notice.height}/>
    <rect class="border" x="4" y="4" width={notice.width - 8} height={notice.height - 8}/>
    for i, line in notice.words key i {
      <text x={notice.width / 2} y={first_line + i * 18}>{line}</text>
    }
  </g>
}
