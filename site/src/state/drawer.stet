// Where the draft is kept.
import storage
import widgets/toasts
import ../rules/charter { Charter }
import ../rules/chest { Change }
import ../rules/draft { Draft }
import ../rules/merge
import ../rules/plan { Plan }
import ../rules/terms { Terms }
import ./office
import ./shelf

live stored = storage.slot<Draft?>("draft", none, on.outside_change: office.give_way())
live slot = shelf.shared(@stored, merge.whole)

// Saved text may have been edited by hand, which mustn't be a way round the limits.
pub live current: Draft? = match @slot.value {
  some(saved) if saved.terms.breach() is none => saved
  else => none
}

// This looks again, since another tab may only just have made one.
pub fn has_draft() -> Bool {
  @stored.read_again()
  @current is not none
}

pub fn begin(copied: Terms) { @slot.change(it => it = Draft(copied)) }

pub fn witness(delivered: Plan) {
  run = Charter { terms: @current?.terms else return, chiefs_plan: delivered }
  @slot.change(it => if edit it is some(newest) { newest.witness(run) })
}

// Returns false, and says why, if the change is refused.
pub fn revise(chosen: Terms, drawn: Plan, change: Change) -> Bool {
  seen = copy @current else return false
  refusal: Text? = @slot.change(it => {
    if edit it is some(newest) and newest.terms == seen.terms and newest.plans == seen.plans {
      newest.revise(chosen, drawn, change) catch objection { return objection.wording() }
      return none
    }

    "Another tab has just changed the draft. Look it over, and try again."
  })

  if refusal is some(reason) { toasts.show(reason) }
  refusal is none
}
