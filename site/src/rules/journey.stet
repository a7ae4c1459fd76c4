// A night route: its timetable, who rides it, and the state of the window.
import json { Json }
import ./geometry { Spot, Vector, mm }
import ./plan { Plan }

// Every bus leaves at half past midnight, and reaches its terminus this many minutes later.
pub const night_length = 360
pub const minutes_at_stop = 10

// The doors open at `minute`.
pub data Stop { name: Text, minute: Int }

// Breath mists the glass and fattens the ice. A forehead melts it, and a heater also dries the
// glass.
pub type Effect = breath | forehead | heater
pub Effect is Json

pub type Hat = bare | nurses_cap | bowler | top_hat | peaked_cap | helmet | mortarboard

// Who or what has an effect on a round patch of the window, from `start` until just before `end`.
pub data Influence {
  name: Text,
  effect: Effect,
  center: Spot,
  radius: Int,
  start: Int,
  end: Int,
  remark: Text = "",
  hat: Hat = :bare,
}

pub fn Influence.is_on(self, minute: Int) -> Bool { @start <= minute < @end }

pub fn Influence.reaches(self, place: Vector) -> Bool {
  place.is_within(@radius * mm, @center.vector())
}

// A paper notice. Frost won't grow on it, and it soaks up the drop.
pub data Notice { words: List<Text>, corner: Spot, width: Int, height: Int }

pub fn Notice.covers(self, place: Vector) -> Bool {
  0 <= place.x - @corner.x * mm <= @width * mm and 0 <= place.y - @corner.y * mm <= @height * mm
}

pub data Journey {
  // How much mist is in each cell of the glass at departure.
  mist: Size,

  // Where the drop melts loose, and how far along the sill the ladybird waits.
  bead: Spot,
  ladybird_x: Int,
  stops: List<Stop> = [],
  influences: List<Influence> = [],
  notices: List<Notice> = [],

  // Grime and graffiti, which grow frost just as the engineer's marks do.
  old_marks: Plan = Plan {},
}

// The stop at which the doors stand open, if any.
pub fn Journey.stop_at(self, minute: Int) -> Stop? {
  @stops.first_where(stop => stop.minute <= minute < stop.minute + minutes_at_stop)
}

pub spec fn Journey.is_on_notice(self, place: Vector) -> Bool {
  any notice in @notices {
    notice.corner.x * 1000 <= place.x <= (notice.corner.x + notice.width) * 1000
      and notice.corner.y * 1000 <= place.y <= (notice.corner.y + notice.height) * 1000
  }
}

pub fn Journey.is_papered(self, place: Vector) -> Bool {
  claim result == @is_on_notice(place)

  @notices.any(notice => notice.covers(place))
}

pub fn Journey.is_warm(self, place: Vector, minute: Int) -> Bool {
  @influences.any(it => it.effect != :breath and it.is_on(minute) and it.reaches(place))
}

// What the clock says, so many minutes after departure.
pub fn clock(minute: Int) -> Text {
  since_midnight = minute + 30
  "{(since_midnight / 60).zero_pad(2)}:{(since_midnight % 60).zero_pad(2)}"
}

// Reads a time such as 03:00, 3.00 or 0300, since a phone's keypad may have no colon.
pub fn minute_at(typed: Str) -> Int? {
  figures = typed.trim().bytes
  if figures.size < 3 { return none }
  (front, back) = (figures[..figures.size - 2], figures[figures.size - 2..])
  hour = try (front.strip_suffix(":") else front.strip_suffix(".") else front).parse_digits(10)
  minute = try back.parse_digits(10)
  if hour < 24 and minute < 60 { hour * 60 + minute - 30 } else { none }
}

// What the conductor has written down by this minute, and when, with the latest entry first.
pub fn Journey.log(self, minute: Int) -> List<(Int, Text)> {
  var entries: List<(Int, Text)> = [(0, "Two bells. The Works are commenced.")]
  for stop in @stops {
    entries.push((stop.minute, "{stop.name}. The doors open, and the frost surges."))
  }

  for influence in @influences { entries.push((influence.start, influence.remark)) }

  entries.push((night_length, "The terminus. The sun attends in person."))
  entries.filter(entry => entry.0 <= minute).sorted_by(entry => entry.0).reversed()
}
