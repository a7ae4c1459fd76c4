// How commissions of the player's own come and go.
import widgets/dialog
import widgets/toasts
import ../rules/charter { Charter, Fault }
import ../rules/draft
import ./cabinet
import ./drafting
import ./drawer
import ./office

pub action make_my_own() {
  skip if running

  copied = copy office.terms_in_hand
  if drawer.has_draft() {
    is_sure = await dialog.confirm(
      "Replace your draft?",
      detail: "The Board keeps one draft at a time. The present one will be pulped, with its plans.",
      accept: "Replace it",
      decline: "Keep it",
      is_destructive: true,
    )
    if not is_sure { return }
  }

  drawer.begin(copied)
  show(draft.route)
  drafting.turn_to(:journey)
}

pub fn issue() {
  mine = drawer.current else return
  proposed = mine.proposal() else return refuse(
    "It must be run first. The Board issues nothing until you've seen your plan Delivered on the draft as it now stands."
  )

  admit(proposed) catch fault { refuse("It can't be issued. {fault.wording()}") }
}

// Files a commission if it passes its trial, and shows it.
fn admit(proposed: Charter) fails Fault {
  _ = proposed.approve(draft.route)
  match cabinet.enter(proposed) {
    :added(number) => {
      show(number)
      toasts.show("Entered in the Board's register as {number}.", kind: :success)
    }
    :known(number) => {
      show(number)
      toasts.show("You have this very commission already, as {number}.")
    }
    :full => refuse("The register holds twenty commissions, and is full. Withdraw one first.")
  }
}

fn show(route: Str) {
  office.open(route)
  office.give_way()
}

fn refuse(reason: Str) { toasts.show(reason, kind: :warning, duration: 12s) }
