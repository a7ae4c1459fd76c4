// The night, a minute at a time. Nothing here reads a clock or a random number, so the ice depends
// only on the plan, the journey and the minute.
import ./climate
import ./geometry { Vector, mm }
import ./glass { Glass, Rank }
import ./journey { Journey, night_length }
import ./plan { Plan }
import ./shoots { Shoot }
import ./tracks

// A speck seeds every guide that's this close, and so does a stem that passes within the second.
pub const speck_reach = 12 * mm
const stem_reach = 7 * mm

const surge_at_stops = 4
const minutes_to_refreeze = 4

// A tip gains one unit of vigor a minute, or more at a stop, and takes a step when it has this
// much.
table vigor_for_step(rank: Rank) -> Int {
  :stem  => 5
  :whorl => 6
  :plume => 7
  :frond => 9
}

// The tip of a stem, at one of a track's points and heading for the next or the previous one.
type Runner { track: Int, point: Int, direction: Int, parent: Int?, vigor: Int = 0 }

// A track's points, and whether a stem has grown from each one to the next.
type Course { points: List<Vector>, is_grown: List<Bool> }

pub type Frost {
  pub readonly journey: Journey,
  pub readonly glass: Glass,
  pub readonly minute: Int = 0,
  courses: List<Course>,
  runners: List<Runner> = [],
  shoots: List<Shoot> = [],
}
  claim every course in @courses { tracks.are_in_step(course.points) }
  claim every runner in @runners { runner.is_rooted(@courses, @glass) }
  claim every shoot in @shoots { is_rooted(shoot, @glass) }

spec fn Runner.is_rooted(self, courses: [Course], glass: Glass) -> Bool {
  (@direction == 1 or @direction == -1)
    and 0 <= @track < courses.size
    and 0 <= @point < courses[@track].points.size
    and glass.has_root(courses[@track].points[@point], @parent)
}

spec fn is_rooted(shoot: Shoot, glass: Glass) -> Bool {
  shoot.starts_from(shoot.at, shoot.parent) and glass.has_root(shoot.at, shoot.parent)
}

// Within a minute, nothing moves that a runner or a shoot could be rooted to.
spec fn Frost.has_grown_from(self, before: Frost) -> Bool {
  @minute == before.minute
    and @glass.dust == before.glass.dust
    and @courses.size == before.courses.size
    and @glass.crystals.size >= before.glass.crystals.size
    and (every i, course in before.courses { @courses[i].points == course.points })
    and every i, crystal in before.glass.crystals { @glass.crystals[i].to == crystal.to }
}

pub fn Frost.new(journey: Journey, plan: Plan) -> Frost {
  claim never uses Random
  claim never uses Clock
  claim terminates
  claim result.glass.crystals.is_empty()
  claim every speck in result.glass.dust {
    plan.specks.has(speck) or journey.old_marks.specks.has(speck)
  }

  seeded(journey, with_old_marks(plan, journey).in_standard_order())
}

fn seeded(journey: Journey, marks: Plan) -> Frost {
  claim result.glass.crystals.is_empty() and result.glass.dust == marks.specks

  courses = tracks.lay(marks.guides).map(track => {
    points = track.points()
    Course { is_grown: List.filled(points.size - 1, false), points }
  })

  var frost = Frost { journey, glass: Glass(journey.mist, marks.specks), courses }
  for speck in marks.specks {
    runners = frost.runners_from(speck.vector(), speck_reach, none)
    if runners.is_empty() { frost.shoots.append(shoots.rosette(speck.vector())) }
    frost.runners.append(runners)
  }

  frost
}

fn with_old_marks(plan: Plan, journey: Journey) -> Plan {
  Plan {
    specks: plan.specks + journey.old_marks.specks,
    guides: plan.guides + journey.old_marks.guides,
  }
}

pub fn at_sunrise(journey: Journey, plan: Plan) -> Frost {
  var frost = Frost(journey, plan)
  frost.advance_to(night_length)
  frost
}

// The night begins alike however the marks were made, and `advance_to` is given nothing else.
pub proof fn order_of_marks_is_ignored(journey: Journey, one: Plan, other: Plan) {
  require one.has_same_marks(other)
  claim if Frost(journey, one) returns first {
    if Frost(journey, other) returns second { identical(first, second) }
  }

  plan.has_one_standard_order(with_old_marks(one, journey), with_old_marks(other, journey))
}

pub fn Frost.advance_to(edit self, minute: Int) {
  claim never uses Random
  claim never uses Clock
  claim terminates

  // A fern can't help itself to new dust or new mist.
  claim @glass.dust == old @glass.dust
  claim never uses Glass.dampen except [climate.pass_minute]
  claim never uses Glass.melt except [climate.pass_minute]
  claim never uses Glass.new

  while @minute < min(minute, night_length) {
    climate.pass_minute(edit @glass, @journey, @minute)
    cold = if @journey.stop_at(@minute) is none { 1 } else { surge_at_stops }
    for runner in replace(edit @runners, []) {
      @run(Runner { ..runner, vigor: runner.vigor + cold })
    }

    for shoot in replace(edit @shoots, []) { @sprout(Shoot { ..shoot, vigor: shoot.vigor + cold }) }
    if cold > 1 or @minute % minutes_to_refreeze == 0 { @refreeze() }
    @minute += 1
  }
}

// Two runners, one each way, for every track that comes within reach of a place.
fn Frost.runners_from(self, place: Vector, reach: Int, parent: Int?) -> List<Runner> {
  claim every runner in result {
    (runner.direction == 1 or runner.direction == -1)
      and runner.parent == parent
      and 0 <= runner.track < @courses.size
      and 0 <= runner.point < @courses[runner.track].points.size
      and (reach < 0 or @courses[runner.track].points[runner.point].is_beside(reach, place))
  }

  var runners = List<Runner>()
  for track, course in @courses {
    point = geometry.nearest(course.points, place)
    if not course.points[point].is_within(reach, place) { continue }
    for direction in [1, -1] { runners.push(Runner { track, point, direction, parent }) }
  }

  runners
}

// A runner ends with its track, or where it meets another stem. If it can't grow yet, it waits.
fn Frost.run(edit self, runner: Runner) {
  proved require runner.is_rooted(@courses, @glass)
  claim @has_grown_from(old self)

  next = runner.point + runner.direction
  span = min(runner.point, next)
  if @courses[runner.track].is_grown.get(span) != false { return }
  if runner.vigor < vigor_for_step(:stem) { return @runners.push(runner) }

  (from, to) = (@courses[runner.track].points[runner.point], @courses[runner.track].points[next])
  vigor = runner.vigor - vigor_for_step(:stem)
  crystal =
    @freeze(from, to, :stem, runner.parent) else return @runners.push(Runner { ..runner, vigor })
  @courses[runner.track].is_grown[span] = true
  @runners.push(Runner { ..runner, point: next, parent: crystal, vigor })
  @runners.append(@runners_from(to, stem_reach, crystal).filter(it => it.track != runner.track))
  @shoots.append(shoots.of_stem(to, to.minus(from), crystal, next))
}

// A shoot ends when it's full grown or off the glass. If it can't grow yet, it waits.
fn Frost.sprout(edit self, shoot: Shoot) {
  proved require is_rooted(shoot, @glass)
  claim @has_grown_from(old self)

  if shoot.vigor < vigor_for_step(shoot.rank) { return @shoots.push(shoot) }
  to = shoot.at.plus(shoot.heading)
  if not to.is_on_pane() or @journey.is_papered(to) { return }

  crystal = @freeze(shoot.at, to, shoot.rank, shoot.parent)
    else return @shoots.push(Shoot { ..shoot, vigor: 0 })
  advanced = shoot.advanced(crystal)
  if advanced.side_frond() is some(frond) { @shoots.push(frond) }
  if advanced.steps_left > 0 { @shoots.push(advanced) }
}

// Returns the new crystal's index, or none if the place is too warm, too dry or cut off.
fn Frost.freeze(edit self, from: Vector, to: Vector, rank: Rank, parent: Int?) -> Int? {
  proved require to.is_beside(7000, from) and @glass.has_root(from, parent)
  claim @has_grown_from(old self)
  claim if result is some(index) {
    0 <= index < @glass.crystals.size and @glass.crystals[index].to == to
  }

  if not @can_freeze(to, parent) or not @glass.freeze(from, to, rank, parent) { return none }
  @glass.crystals.size - 1
}

// Ice grows only from dust, which has no parent, or from ice that hasn't melted.
fn Frost.can_freeze(self, place: Vector, parent: Int?) -> Bool {
  if parent is some(index) and @glass.crystals[index].mass == 0 { return false }
  not @journey.is_warm(place, @minute) and not @journey.is_papered(place)
}

// A melted fern creeps back along its old lines. Children come after their parents, so going
// backward lets each branch regain one crystal at a time.
fn Frost.refreeze(edit self) {
  claim @has_grown_from(old self)

  for index in reverse 0..@glass.crystals.size {
    crystal = @glass.crystals[index]
    if crystal.mass == 0 and @can_freeze(crystal.to, crystal.parent) { @glass.feed(index) }
  }
}
