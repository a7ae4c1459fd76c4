// The view through the window: a sleeping town that slides by, and at last the sun.
import ../rules/geometry { pane_height, pane_width }
import ../rules/journey { Journey, minutes_at_stop, night_length }

// How many millimetres the town moves in a minute. The lamps are nearer, so they move faster.
const town_speed = 7
const lamp_speed = 22
const lamp_spacing = 1100
const minutes_of_twilight = 70

// The town ends before the terminus, which leaves a clear horizon for the sun.
const town_width = 2080

data Town { outline: Text, windows: Text }

const town = build_town()
const stars = List.filled_by(70, i => "M{scatter(i, pane_width)} {scatter(i + 99, 330)}h0").join("")

pub view Sky(journey: Journey, minute: Int) {
  twilight = F64(max(minute - night_length + minutes_of_twilight, 0)) / F64(minutes_of_twilight)
  is_morning = minute == night_length

  <defs>
    <linearGradient id="dawn" x2="0" y2="1">
      <stop offset="0" stop-color="#1b2c6b"/>
      <stop offset="0.5" stop-color="#63407e"/>
      <stop offset="0.8" stop-color="#c4566a"/>
      <stop offset="1" stop-color="#ff9a4a"/>
    </linearGradient>
    <radialGradient id="sunshine">
      <stop offset="0.17" stop-color="#fff3c4"/>
      <stop offset="0.18" stop-color="#ffc561" stop-opacity="0.75"/>
      <stop offset="1" stop-color="#ff9a4a" stop-opacity="0"/>
    </radialGradient>
  </defs>
  <g class.morning={is_morning}>
    <rect class="night" width={pane_width} height={pane_height}/>
    <path class="stars" d={stars}/>
    <path class="moon" d="M{journey.ladybird_x} 40a26 26 0 1 0 16 46a25 25 0 0 1 -16 -46"/>
    <rect
      class="dawn"
      width={pane_width}
      height={pane_height}
      fill="url(#dawn)"
      opacity={if is_morning { 1.0 } else { twilight / 2.0 }}
    />
    <circle
      class="sun"
      cx={pane_width / 2 + 90}
      cy={pane_height - 60}
      r="300"
      fill="url(#sunshine)"
    />
  </g>
}

pub view Street(journey: Journey, minute: Int) {
  driven = minutes_driven(journey, minute)

  <path class="hills" d="M0 500q140 -50 300 -8t330 10t330 -22V540H0z"/>
  <g class="passing" style.translate="{-driven * town_speed}px">
    <path class="town" d={town.outline}/>
    <path class="lit" d={town.windows}/>
  </g>
  <g class="passing" style.translate="{-driven * lamp_speed}px">
    for x in lamp_spacing..7 * lamp_spacing by lamp_spacing {
      <path class="lamp" d="M{x} {pane_height}V270q0 -36 40 -36h16"/>
      <path class="lamplight" d="M{x + 38} 237h20l80 303h-180z"/>
      <path class="bulb" d="M{x + 40} 238h16"/>
    }
  </g>
}

fn minutes_driven(journey: Journey, minute: Int) -> Int {
  minute - journey.stops.sum(stop => (minute - stop.minute).clamp(0, minutes_at_stop))
}

// An irregular number below `limit`, which is the same on every visit.
fn scatter(seed: Int, limit: Int) -> Int { (seed * seed * 7919 + seed * 613) % 10_007 % limit }

fn build_town() -> Town {
  var outline = "M0 {pane_height}", windows = ""
  var x = 0
  while x < town_width {
    (width, height) = (44 + 14 * scatter(x, 4), 45 + scatter(x + 1, 95))
    outline.add("V{pane_height - height}{roof(scatter(x + 2, 7), width)}")
    for left in x + 12..x + width - 12 by 14 {
      for top in pane_height - height + 12..pane_height - 12 by 20 {
        if scatter(left + 3 * top, 7) == 0 { windows.add("M{left} {top}h6v9h-6z") }
      }
    }

    x += width
  }

  Town { outline: "{outline}V{pane_height}", windows }
}

fn roof(style: Int, width: Int) -> Text {
  half = width / 2
  match style {
    0 | 1 => "l{half} -22l{half} 22"
    2 => "h{half - 10}v-24l10 -56l10 56v24h{half - 10}"
    3 => "h6a{half - 6} {half - 6} 0 0 1 {width - 12} 0h6"
    4 => "h8v-16h8v16h{width - 16}"
    else => "h{width}"
  }
}
