// Which commission is on the drawing board.
import storage
import ../rules/commissions
import ./drafting
import ./ride

// Each tab has its own.
live chosen = storage.slot<Text>("route", "", area: :session)

pub live commission =
  commissions.all.first_where(it => it.route == @chosen.value) else commissions.all[0]

pub fn open(route: Str) {
  if route == @commission.route { return }
  ride.abandon()
  drafting.forget_history()
  @chosen.set(route)
}
