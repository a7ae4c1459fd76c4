// Which commission is on the drawing board.
import storage
import ../rules/commissions

// Each tab has its own.
live chosen = storage.slot<Text>("route", "", area: :session)

pub live commission =
  commissions.all.first_where(it => it.route == @chosen.value) else commissions.all[0]

pub fn open(route: Str) { @chosen.set(route) }
