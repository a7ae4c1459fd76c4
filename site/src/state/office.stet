// Which commission is on the drawing board.
import storage
import ../rules/commissions
import ./drafting
import ./honours
import ./ride

// Each tab has its own.
live chosen = storage.slot<Text>("route", "", area: :session)

pub live commission =
  commissions.all.first_where(it => it.route == @chosen.value) else commissions.all[0]

pub live is_first = @commission.route == commissions.routes[0]

// The first unfinished commission after this one, going round to the start if need be.
pub live next_route = unfinished_after(@commission.route)

fn unfinished_after(route: Str) -> Text? {
  routes = commissions.routes
  at = try routes.find_where(it => it == route)
  (routes[at + 1..] + routes[..at]).first_where(it => honours.best(it) is none)
}

pub fn open(route: Str) {
  if route == @commission.route { return }
  ride.abandon()
  drafting.cancel()
  @chosen.set(route)
}
