// How commissions of the player's own come and go.
import browser
import router
import widgets/dialog
import widgets/toasts
import ../rules/charter { Charter, Fault }
import ../rules/draft
import ../rules/link
import ./cabinet
import ./drawer
import ./hand
import ./office
import ./ride

var origin = window.origin

pub action make_my_own() {
  skip if running

  copied = copy office.terms_in_hand
  if drawer.has_draft() {
    is_sure = await dialog.confirm(
      "Replace your draft?",
      detail: "The Board keeps one draft at a time. The present one will be pulped, with its plans.",
      accept: "Replace it",
      decline: "Keep it",
      is_destructive: true,
    )
    if not is_sure { return }
  }

  ride.abandon()
  drawer.begin(copied)
  show(draft.route)
  hand.turn_to(:journey)
}

pub action issue() {
  skip if running

  mine = drawer.current else return
  proposed = mine.proposal() else return refuse(
    "It must be run first. The Board issues nothing until you've seen your plan Delivered on the draft as it now stands."
  )

  await admit(proposed) catch fault { refuse("It can't be issued. {fault.wording()}") }
}

pub fn link_for(sent: Charter) -> Text { "{@origin}/#{link.fragment_for(sent)}" }

pub action copy_link(address: Text) {
  skip if running

  if await Clipboard.write(address) {
    toasts.show("The link is copied. It holds the whole commission.", kind: :success)
  } else {
    refuse("This browser wouldn't copy the link. It's on the desk, to be copied by hand.")
  }
}

task open_link {
  restart on router.fragment()

  fragment = router.fragment()
  if not link.is_link(fragment) { return }

  // Otherwise a reload would open it again, even after it had been withdrawn.
  router.replace("/")
  receive(fragment)
}

// It's no part of the task, which the change of address would stop while it waits to be saved.
action receive(fragment: Text) {
  queue if running

  sent = link.charter_in(fragment) else return refuse(
    "That link is unreadable, and is refused. It may have been cut short in the post."
  )

  await admit(sent) catch fault {
    charge = if fault is :breaks(_) { "breaks a limit" } else { "couldn't have been issued" }
    refuse("That link's commission {charge}, and is refused. {fault.wording()}")
  }
}

// Files a commission if it passes its trial, and shows it.
fn admit(proposed: Charter) fails Fault {
  _ = proposed.approve(charter.unnumbered)
  match await cabinet.enter(proposed) {
    :added(number) => {
      show(number)
      toasts.show("Entered in the Board's register as {number}.", kind: :success)
    }
    :known(number) => {
      show(number)
      toasts.show("You have this very commission already, as {number}.")
    }
    :full => refuse("The register holds twenty commissions, and is full. Withdraw one first.")
  }
}

pub action withdraw(number: Text, why: Text = "") {
  skip if running

  meant = copy cabinet.entry(number)?.charter else return
  is_sure = await dialog.confirm(
    "Withdraw {number}?",
    detail: "{why}It will be struck from the register, with its plans and its plaque.",
    accept: "Withdraw it",
    decline: "Keep it",
    is_destructive: true,
  )
  if not is_sure { return }
  if not await cabinet.withdraw(number, meant) { refuse("Another tab has withdrawn it already.") }
  office.give_way()
}

// One that fails its trial won't open, and can only be withdrawn.
pub fn open(route: Str) {
  office.open(route)
  if office.commission.route != route {
    withdraw(
      route,
      why: "Its papers have been tampered with, or no longer pass the Board's trial, and it can't be played. ",
    )
  }
}

fn show(route: Str) {
  office.open(route)
  office.give_way()
}

fn refuse(reason: Str) { toasts.show(reason, kind: :warning, duration: 12s) }
