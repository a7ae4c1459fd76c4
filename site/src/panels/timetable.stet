// The night at a glance: when the doors open, and who is at the window for how long.
import ../rules/journey { Effect, Influence, clock, minutes_at_stop, night_length }
import ../state/office
import ../state/ride
import ./fields

pub view Timetable() {
  route = office.commission.journey

  <section class="timetable" aria-label="Timetable">
    <ol class="stops">
      for stop in route.stops key stop.minute {
        <li style.left="{percent(stop.minute)}%" style.width="{percent(minutes_at_stop)}%">
          <span>{stop.name}</span>
        </li>
      }
    </ol>
    <input
      type="range"
      aria-label="Time of night"
      aria-valuetext={clock(ride.minute)}
      min="0"
      max={night_length}
      value={ride.minute}
      on.pointerdown={await fields.leave()}
      on.input={ride.wind_to(value)}
    />
    <ul class="riders">
      for i, influence in route.influences key i { <Bar influence={influence}/> }
    </ul>
  </section>
}

view Bar(influence: Influence) {
  // The label starts from whichever end of the bar leaves it more of the night to run into.
  is_late = influence.start + influence.end > night_length
  room = if is_late { influence.end } else { night_length - influence.start }

  <li
    class="effect-{influence.effect.name}"
    class.on={influence.is_on(ride.minute)}
    class.late={is_late}
    style.margin-left="{percent(influence.start)}%"
    style.width="{percent(influence.end - influence.start)}%"
  >
    <span style.max-width="{percent(room)}cqw">
      "{influence.name} {verb(influence.effect)}"
      <span class="wide-only">", {clock(influence.start)}–{clock(influence.end)}"</span>
    </span>
  </li>
}

table verb(effect: Effect) -> Str {
  :breath   => "breathes"
  :forehead => "sleeps"
  :heater   => "is on"
}

fn percent(minutes: Int) -> F64 { F64(minutes) * 100.0 / F64(night_length) }
