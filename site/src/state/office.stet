// Which commission is on the drawing board.
import storage
import ../rules/commission { Commission }
import ../rules/commissions
import ../rules/draft
import ../rules/terms { Terms }
import ./drafting
import ./drawer
import ./honours
import ./ride

// Each tab has its own.
live chosen = storage.slot<Text>("route", "", area: :session)

pub live routes: List<Text> = commissions.routes
  + if drawer.current is none { [] } else { [draft.route] }

pub live commission: Commission = match drawer.current {
  some(mine) if @chosen.value == draft.route => mine.commission()
  else => commissions.all.first_where(it => it.route == @chosen.value) else commissions.all[0]
}

pub live is_first = @commission.route == commissions.routes[0]
pub live is_draft = @commission.route == draft.route
pub live terms_in_hand = terms_of(@commission.route) else terms.copied_from(@commission)

// This is none for the seven, which never change.
pub fn terms_of(route: Str) -> Terms? {
  if route == draft.route { drawer.current?.terms } else { none }
}

// The first unfinished commission after this one, going round to the start if need be.
pub live next_route = unfinished_after(@commission.route)

fn unfinished_after(route: Str) -> Text? {
  listed = commissions.routes
  at = try listed.find_where(it => it == route)
  (listed[at + 1..] + listed[..at]).first_where(it => honours.best(it) is none)
}

pub fn open(route: Str) {
  if route == @commission.route { return }
  ride.abandon()
  drafting.cancel()
  @chosen.set(route)
}

// Drops whatever was begun on a commission that has since been changed or replaced.
pub fn give_way() {
  ride.give_way()
  drafting.give_way()
}
