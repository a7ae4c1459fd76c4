// The limits on a player's commission, and the words in which each is told. Lengths are in
// millimetres. `Terms.are_lawful` has the same figures written out again, and is proved to agree.
import ./geometry { pane_height, pane_width }
import ./journey { clock, night_length }
import ./plan { Allowance, shortest_guide }

// Both ends are allowed.
pub data Range { least: Int, most: Int }

pub fn Range.has(self, figure: Int) -> Bool { @least <= figure <= @most }
pub fn Range.nearest(self, figure: Int) -> Int { figure.clamp(@least, @most) }

fn Range.in_words(self) -> Text { "{@least.with_commas()} to {@most.with_commas()}" }

pub const longest_title = 40
pub const bead = Range { least: 20, most: pane_width - 20 }
pub const ladybird = Range { least: 32, most: pane_width - 32 }
pub const mist = Range { least: 200, most: 1200 }
pub const specks = Range { least: 1, most: 6 }
pub const scratch = Range { least: 100, most: 1500 }

pub const most_passengers = 5
pub const longest_name = 24
pub const across = Range { least: 0, most: pane_width }
pub const down = Range { least: 0, most: pane_height }
pub const radius = Range { least: 40, most: 300 }

pub const most_notices = 3
pub const shortest_notice_side = 40

pub const kevs_allowance = Allowance { specks: 4, scratch: 1000 }

const spelled_out = ["no", "one", "two", "three", "four", "five", "six", "seven", "eight", "nine"]

pub table Limit | wording: Text {
  title         | "A title must have 1 to {longest_title} characters."
  line          | "The bus must keep to the stops of one of the seven routes."
  bead          | "The bead must be {bead.in_words()} mm across."
  ladybird      | "The ladybird must be {ladybird.in_words()} mm across."
  mist          | "The mist must be from {mist.in_words()}."
  specks        | "The allowance must be {specks.in_words()} specks."
  scratch       | "The allowance must be {scratch.in_words()} mm."
  passengers    | "The bus is licensed for {spelled_out[most_passengers]} breathers, sleepers or heaters in all."
  naming        | "A name must have 1 to {longest_name} characters."
  center        | "A centre must be on the pane, {across.in_words()} mm across and {down.in_words()} mm down."
  radius        | "A radius must be {radius.in_words()} mm."
  hours         | "A start must come before its end, from {clock(0)} to {clock(night_length)}."
  notices       | "The Company permits {spelled_out[most_notices]} notices at most."
  patch         | "A notice must be at least {shortest_notice_side} mm each way, and wholly on the pane, which is {pane_width} by {pane_height} mm."
  graffiti      | "Kev may have up to {kevs_allowance.specks} specks and {kevs_allowance.scratch.with_commas()} mm, in scratches of at least {shortest_guide} mm."
}
