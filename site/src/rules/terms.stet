// All that a player chooses for a commission of their own. The figures are plain numbers, since
// they may have been typed or forged, and `breach` says which limit they break.
import json { Json }
import ./commission { Commission }
import ./commissions
import ./geometry { Spot, pane_height, pane_width }
import ./journey { Effect, night_length }
import ./limits { Limit }
import ./plan { Plan }

// A breather, a sleeper or a heater.
pub data Passenger { name: Text, effect: Effect, x: Int, y: Int, radius: Int, start: Int, end: Int }
pub Passenger is Json

// Where a notice is pasted, by its top left corner.
pub data Patch { x: Int, y: Int, width: Int, height: Int }
pub Patch is Json

pub data Terms {
  title: Text,

  // Which of the seven routes the bus follows, and so where it stops.
  line: Text,
  bead_x: Int,
  ladybird_x: Int,
  mist: Int,
  specks: Int,
  scratch: Int,
  passengers: List<Passenger>,
  notices: List<Patch>,
  graffiti: Plan,
}

pub Terms is Json

// The limits as README.md gives them. It has its own figures, so that it can check limits.stet.
pub spec fn Terms.are_lawful(self) -> Bool {
  is_name(@title, 40)
    and commissions.routes.has(@line)
    and 20 <= @bead_x <= 940
    and 32 <= @ladybird_x <= 928
    and 200 <= @mist <= 1200
    and 1 <= @specks <= 6
    and 100 <= @scratch <= 1500
    and @passengers.size <= 5
    and (every it in @passengers { it.is_lawful() })
    and @notices.size <= 3
    and (every it in @notices { it.is_lawful() })
    and @graffiti.specks.size <= 4
    and @graffiti.scratched() <= 1000
    and not @graffiti.has_stub()
}

spec fn Passenger.is_lawful(self) -> Bool {
  is_name(@name, 24)
    and 0 <= @x <= 960
    and 0 <= @y <= 540
    and 40 <= @radius <= 300
    and 0 <= @start < @end <= 360
}

spec fn Patch.is_lawful(self) -> Bool {
  @width >= 40
    and @height >= 40
    and @x >= 0
    and @y >= 0
    and @x + @width <= 960
    and @y + @height <= 540
}

spec fn is_name(text: Str, most: Int) -> Bool {
  text.char_count() <= most and not text.is_blank() and not text.has('\n')
}

// The first limit that's broken, if any is.
pub fn Terms.breach(self) -> Limit? {
  claim (result is none) == @are_lawful()

  if not fits(@title, limits.longest_title) { return :title }
  if not commissions.routes.has(@line) { return :line }
  if not limits.bead.has(@bead_x) { return :bead }
  if not limits.ladybird.has(@ladybird_x) { return :ladybird }
  if not limits.mist.has(@mist) { return :mist }
  if not limits.specks.has(@specks) { return :specks }
  if not limits.scratch.has(@scratch) { return :scratch }
  if @passengers.size > limits.most_passengers { return :passengers }
  for passenger in @passengers {
    if passenger.breach() is some(limit) { return limit }
  }

  if @notices.size > limits.most_notices { return :notices }
  if not @notices.all(it => it.fits_pane()) { return :patch }
  if not limits.kevs_allowance.covers(@graffiti) or @graffiti.has_stub() { return :graffiti }
  none
}

fn Passenger.breach(self) -> Limit? {
  if not fits(@name, limits.longest_name) { return :naming }
  if not (limits.across.has(@x) and limits.down.has(@y)) { return :center }
  if not limits.radius.has(@radius) { return :radius }
  if not (0 <= @start < @end <= night_length) { return :hours }
  none
}

fn Patch.fits_pane(self) -> Bool {
  min(@width, @height) >= limits.shortest_notice_side
    and 0 <= @x <= pane_width - @width
    and 0 <= @y <= pane_height - @height
}

// Whether it's something to read, on one line, of no more than this many characters.
fn fits(text: Str, most: Int) -> Bool {
  not text.is_blank() and not text.has('\n') and text.char_count() <= most
}

// Each new ring goes one place further along a row, low on the pane. The places are more than a
// ring apart, so that they don't overlap, and the row has room for all that are allowed.
const first_ring = Spot(120, 400)
const ring_spacing = 180
const new_radius = 80

// A newcomer is aboard all night, so that either end of their hours can be typed first.
pub fn Terms.take_aboard(edit self, effect: Effect) {
  x = first_ring.x + ring_spacing * @passengers.size
  @passengers.push(Passenger {
    name: stock_name(effect),
    effect,
    x,
    y: first_ring.y,
    radius: new_radius,
    start: 0,
    end: night_length,
  })
}

table stock_name(effect: Effect) -> Str {
  :breath   => "A ratepayer"
  :forehead => "A night porter"
  :heater   => "The heater"
}

// Each new notice goes one place further down a column, which is clear of the row of rings.
const first_notice = Patch { x: 600, y: 60, width: 120, height: 50 }
const notice_spacing = 70

pub fn Terms.paste_notice(edit self) {
  @notices.push(Patch { ..first_notice, y: first_notice.y + notice_spacing * @notices.size })
}

// The journey and the allowance of one of the seven.
pub fn copied_from(original: Commission) -> Terms {
  night = original.journey
  Terms {
    title: original.title,
    line: original.route,
    bead_x: night.bead.x,
    ladybird_x: night.ladybird_x,
    mist: night.mist,
    specks: original.allowance.specks,
    scratch: original.allowance.scratch,
    passengers: night.influences.map(it => Passenger {
      name: it.name,
      effect: it.effect,
      x: it.center.x,
      y: it.center.y,
      radius: it.radius,
      start: it.start,
      end: it.end,
    }),
    notices: night.notices.map(it => {
      Patch { x: it.corner.x, y: it.corner.y, width: it.width, height: it.height }
    }),
    graffiti: night.old_marks,
  }
}
