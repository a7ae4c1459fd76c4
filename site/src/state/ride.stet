// The journey as it's being watched. Frames decide which minute is shown, and never what grows.
import ../rules/commission { Commission }
import ../rules/drop { Descent, Outcome }
import ../rules/frost { Frost }
import ../rules/geometry { Vector }
import ../rules/journey { night_length }
import ../rules/plan { Plan }
import ../rules/playback
import ../rules/work { Work }
import ./drawer
import ./filing
import ./hand
import ./office

const minutes_per_second = 15.0

// A hidden tab gets no frames, so during the night a longer gap counts as this many milliseconds.
const longest_night_gap = 250.0

// The sun takes this many of the drop's steps to melt it loose.
const steps_to_thaw = 300

// The ride keeps its own copy of the plan, since another tab may change the one that's saved.
pub data Ride { plan: Plan, frost: Frost }

// What stood at the last sunrise, and where the drop went.
pub data Survey { stems: List<(Vector, Vector)>, path: List<Vector> }

pub var current: Ride? = none
pub var is_playing = false
pub var survey: Survey? = none
var steps_since_sunrise = 0

// The commission that the ride and the survey are of.
var ridden: Commission? = none

pub live minute = @current?.frost.minute else 0
pub live is_under_way = @current is not none
pub live is_morning = @minute == night_length

live descent: Descent? = match @current {
  some(ride) if @is_morning => drop.descend(ride.frost.journey, ride.frost.glass.crystals)
  else => none
}

// Where the drop is shown at each step after the thaw.
live places: List<Vector> = match @descent {
  some(whole) => playback.shown(whole)
  none => [office.commission.journey.bead.vector()]
}

// Everywhere that the drop has been, ending where it is now.
pub live trail: List<Vector> =
  @places[..(@steps_since_sunrise - steps_to_thaw).clamp(1, @places.size)]

pub live outcome: Outcome? = match @descent {
  some(whole) if @trail.size == @places.size => whole.outcome
  else => none
}

// This is none until the drop has reached the ladybird, and a draft never has one.
pub live finished = certified_work()

fn certified_work() -> Work? {
  if @outcome is none or office.is_draft { return none }
  work.certify(office.commission, try @current?.plan, try @descent)
}

pub fn depart() {
  hand.cancel()
  frost = Frost(office.commission.journey, office.plan)
  @ridden = office.commission
  @current = Ride { plan: office.plan, frost }
  @is_playing = true
}

// Goes back to the drawing board, which keeps the survey.
pub fn end() {
  @current = none
  @is_playing = false
}

pub fn abandon() {
  end()
  @survey = none
}

// A ride can't go on once another tab has changed its commission.
pub fn give_way() {
  if @ridden != office.commission { abandon() }
}

pub fn pause_or_play() { @is_playing = not @is_playing }

// The ride waits at any minute of the night, but at sunrise it goes on, so that the drop rolls.
pub fn wind_to(wanted: Int) {
  if not @is_under_way { depart() }
  show_minute(wanted)
  @is_playing = @is_morning
}

// Going back grows the ice again from the start, which gives just what was there before.
fn show_minute(wanted: Int) {
  @steps_since_sunrise = 0
  night = copy office.commission.journey
  if edit @current is some(ride) {
    if wanted < ride.frost.minute { ride.frost = Frost(night, ride.plan) }
    ride.frost.advance_to(wanted)
  }

  // The survey is taken as the sun rises, since the night may be wound back before the ride ends.
  if @current is some(ride) and @descent is some(whole) {
    stems = ride.frost.glass.crystals.filter(drop.bears_drop).map(it => (it.from, it.to))
    @survey = Survey { stems, path: whole.path }
  }
}

task run_through_the_night {
  run while @is_playing and not @is_morning

  await keep_time(minutes_per_second, longest_night_gap, minutes => show_minute(@minute + minutes))
}

task roll_the_drop {
  run while @is_playing and @is_morning and @outcome is none

  // Every gap counts in full, so that scarce frames can't make the verdict late.
  await keep_time(F64(playback.steps_per_second), none, steps => {
    @steps_since_sunrise += steps
    if @finished is some(done) { filing.record(office.commission.route, done) }
    if office.is_draft and @outcome == :delivered and @current is some(ride) {
      drawer.witness(ride.plan)
    }
  })
}

// Calls `advance` with the number of whole beats that have passed, whenever there are any.
fn keep_time(beats_per_second: F64, longest_gap: F64?, advance: fn(Int)) {
  var last_frame = await Window.next_frame()
  var owed = 0.0
  loop {
    now = await Window.next_frame()
    gap = now - last_frame
    owed += min(gap, longest_gap else gap) / 1000.0 * beats_per_second
    last_frame = now
    beats = owed.floor().to_int_clamped(0, 1000)
    owed -= F64(beats)
    if beats > 0 { advance(beats) }
  }
}
