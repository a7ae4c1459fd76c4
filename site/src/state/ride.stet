// The journey as it's being watched. Frames decide only which minute is shown, and never what
// grows.
import ../rules/frost { Frost }
import ../rules/journey { night_length }
import ../rules/plan { Plan }
import ./drafting
import ./office

const minutes_per_second = 15.0

// The ride keeps its own copy of the plan, since another tab may change the one that's saved.
pub data Ride { plan: Plan, frost: Frost }

pub var current: Ride? = none
pub var is_playing = false

pub live minute = @current?.frost.minute else 0
pub live is_drafting = @current is none

pub fn depart() {
  drafting.cancel()
  @current = Ride {
    plan: drafting.settled,
    frost: Frost(office.commission.journey, drafting.settled),
  }

  @is_playing = true
}

pub fn return_to_depot() {
  @current = none
  @is_playing = false
}

pub fn pause_or_play() { @is_playing = not @is_playing }

pub fn skip_to_sunrise() { show_minute(night_length) }

// Going back grows the ice again from the start, which gives just what was there before.
fn show_minute(wanted: Int) {
  if edit @current is some(ride) {
    if wanted < ride.frost.minute { ride.frost = Frost(ride.frost.journey, ride.plan) }
    ride.frost.advance_to(wanted)
  }
}

task run_through_the_night {
  run while @is_playing and @minute < night_length

  await keep_time(minutes_per_second, minutes => show_minute(@minute + minutes))
}

// Calls `advance` with the number of whole beats that have passed, whenever there are any.
fn keep_time(beats_per_second: F64, advance: fn(Int)) {
  var last_frame = await Window.next_frame()
  var owed = 0.0
  loop {
    now = await Window.next_frame()

    // A hidden tab gets no frames, so a long gap counts as a short one.
    owed += min(now - last_frame, 250.0) / 1000.0 * beats_per_second
    last_frame = now
    beats = owed.floor().to_int_clamped(0, 1000)
    owed -= F64(beats)
    if beats > 0 { advance(beats) }
  }
}
