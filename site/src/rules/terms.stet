// All that a player chooses for a commission of their own. The figures are plain numbers, since
// they may have been typed or forged, and `breach` says which limit they break.
import json { Json }
import ./commission { Commission }
import ./commissions
import ./geometry { pane_height, pane_width }
import ./journey { Effect, night_length }
import ./plan { Allowance, Plan }

pub const bead_margin = 20
pub const ladybird_margin = 32
pub const fewest_specks = 1
pub const least_scratch = 100
pub const kevs_allowance = Allowance { specks: 4, scratch: 1000 }

// A breather, a sleeper or a heater.
pub data Passenger { name: Text, effect: Effect, x: Int, y: Int, radius: Int, start: Int, end: Int }
pub Passenger is Json

// Where a notice is pasted, by its top left corner.
pub data Patch { x: Int, y: Int, width: Int, height: Int }
pub Patch is Json

pub data Terms {
  title: Text,

  // Which of the seven routes the bus follows, and so where it stops.
  line: Text,
  bead_x: Int,
  ladybird_x: Int,
  mist: Int,
  specks: Int,
  scratch: Int,
  passengers: List<Passenger>,
  notices: List<Patch>,
  graffiti: Plan,
}

pub Terms is Json

pub table Limit | wording: Str {
  title         | "A title must have 1 to 40 characters."
  line          | "The bus must keep to the stops of one of the seven routes."
  bead          | "The bead must be 20 to 940 mm across."
  ladybird      | "The ladybird must be 32 to 928 mm across."
  mist          | "The mist must be from 200 to 1,200."
  specks        | "The allowance must be 1 to 6 specks."
  scratch       | "The allowance must be 100 to 1,500 mm."
  passengers    | "The bus is licensed for five breathers, sleepers or heaters in all."
  naming        | "A name must have 1 to 24 characters."
  center        | "A centre must be on the pane, 0 to 960 mm across and 0 to 540 mm down."
  radius        | "A radius must be 40 to 300 mm."
  hours         | "A start must come before its end, from 00:30 to 06:30."
  notices       | "The Company permits three notices at most."
  patch         | "A notice must be at least 40 mm each way, and wholly on the pane, which is 960 by 540 mm."
  graffiti      | "Kev may have up to 4 specks and 1,000 mm, in scratches of at least 20 mm."
}

// The limits, as the ticket gives them.
pub spec fn Terms.are_lawful(self) -> Bool {
  is_name(@title, 40)
    and commissions.routes.has(@line)
    and 20 <= @bead_x <= 940
    and 32 <= @ladybird_x <= 928
    and 200 <= @mist <= 1200
    and 1 <= @specks <= 6
    and 100 <= @scratch <= 1500
    and @passengers.size <= 5
    and (every it in @passengers { it.is_lawful() })
    and @notices.size <= 3
    and (every it in @notices { it.is_lawful() })
    and @graffiti.specks.size <= 4
    and @graffiti.scratched() <= 1000
    and not @graffiti.has_stub()
}

spec fn Passenger.is_lawful(self) -> Bool {
  is_name(@name, 24)
    and 0 <= @x <= 960
    and 0 <= @y <= 540
    and 40 <= @radius <= 300
    and 0 <= @start < @end <= 360
}

spec fn Patch.is_lawful(self) -> Bool {
  @width >= 40
    and @height >= 40
    and @x >= 0
    and @y >= 0
    and @x + @width <= 960
    and @y + @height <= 540
}

spec fn is_name(text: Str, most: Int) -> Bool {
  text.char_count() <= most and not text.is_blank() and not text.has('\n')
}

// The first limit that's broken, if any is.
pub fn Terms.breach(self) -> Limit? {
  claim (result is none) == @are_lawful()

  if not fits(@title, 40) { return :title }
  if not commissions.routes.has(@line) { return :line }
  if not (bead_margin <= @bead_x <= pane_width - bead_margin) { return :bead }
  if not (ladybird_margin <= @ladybird_x <= pane_width - ladybird_margin) { return :ladybird }
  if @mist is not 200..=1200 { return :mist }
  if not (fewest_specks <= @specks <= 6) { return :specks }
  if not (least_scratch <= @scratch <= 1500) { return :scratch }
  if @passengers.size > 5 { return :passengers }
  for passenger in @passengers {
    if passenger.breach() is some(limit) { return limit }
  }

  if @notices.size > 3 { return :notices }
  if not @notices.all(it => it.fits_pane()) { return :patch }
  if not kevs_allowance.covers(@graffiti) or @graffiti.has_stub() { return :graffiti }
  none
}

fn Passenger.breach(self) -> Limit? {
  if not fits(@name, 24) { return :naming }
  if not (0 <= @x <= pane_width and 0 <= @y <= pane_height) { return :center }
  if @radius is not 40..=300 { return :radius }
  if not (0 <= @start < @end <= night_length) { return :hours }
  none
}

fn Patch.fits_pane(self) -> Bool {
  min(@width, @height) >= 40 and 0 <= @x <= pane_width - @width and 0 <= @y <= pane_height - @height
}

// Whether it's something to read, on one line, of no more than this many characters.
fn fits(text: Str, most: Int) -> Bool {
  not text.is_blank() and not text.has('\n') and text.char_count() <= most
}

// A newcomer is aboard all night, so that either end of their hours can be typed first.
pub fn Terms.take_aboard(edit self, effect: Effect) {
  x = 120 + 180 * @passengers.size
  @passengers.push(Passenger {
    name: stock_name(effect),
    effect,
    x,
    y: 400,
    radius: 80,
    start: 0,
    end: night_length,
  })
}

table stock_name(effect: Effect) -> Str {
  :breath   => "A ratepayer"
  :forehead => "A night porter"
  :heater   => "The heater"
}

pub fn Terms.paste_notice(edit self) {
  @notices.push(Patch { x: 600, y: 60 + 70 * @notices.size, width: 120, height: 50 })
}

// The journey and the allowance of one of the seven.
pub fn copied_from(original: Commission) -> Terms {
  night = original.journey
  Terms {
    title: original.title,
    line: original.route,
    bead_x: night.bead.x,
    ladybird_x: night.ladybird_x,
    mist: night.mist,
    specks: original.allowance.specks,
    scratch: original.allowance.scratch,
    passengers: night.influences.map(it => Passenger {
      name: it.name,
      effect: it.effect,
      x: it.center.x,
      y: it.center.y,
      radius: it.radius,
      start: it.start,
      end: it.end,
    }),
    notices: night.notices.map(it => {
      Patch { x: it.corner.x, y: it.corner.y, width: it.width, height: it.height }
    }),
    graffiti: night.old_marks,
  }
}
