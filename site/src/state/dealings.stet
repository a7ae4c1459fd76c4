// How commissions of the player's own come and go.
import widgets/dialog
import ../rules/draft
import ./drafting
import ./drawer
import ./office

pub action make_my_own() {
  skip if running

  copied = copy office.terms_in_hand
  if drawer.has_draft() {
    is_sure = await dialog.confirm(
      "Replace your draft?",
      detail: "The Board keeps one draft at a time. The present one will be pulped, with its plans.",
      accept: "Replace it",
      decline: "Keep it",
      is_destructive: true,
    )
    if not is_sure { return }
  }

  drawer.begin(copied)
  office.open(draft.route)
  office.give_way()
  drafting.turn_to(:journey)
}
