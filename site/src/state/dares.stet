// Daring a friend to match a plaque.
import ../rules/charter { Charter }
import ../rules/commission { Commission }
import ../rules/dare
import ../rules/plan { Plan }
import ../rules/terms { Terms }
import ../rules/work { Work }
import ./dealings

// What came of daring from a plaque. There's no address if no dare could be made.
pub data Answer { commission: Commission, plaque: Work, words: Text, address: Text? = none }

// It's handed the commission's terms and plans, so that it has no way to reach what's saved.
pub fn make(commission: Commission, chosen: Terms, plaque: Work, on_file: [Plan]) -> Answer {
  claim never uses Storage.set

  original = Charter { terms: chosen, chiefs_plan: commission.chiefs_plan }
  allowance = describe(dare.cut_to(chosen, plaque))
  sent = dare.draw_up(original, plaque, on_file)
    else return Answer { commission, plaque, words: refusal(allowance) }

  address = dealings.link_for(sent)
  is_copied = await Clipboard.write(address)
  Answer { commission, plaque, words: report(allowance, is_copied), address }
}

fn describe(cut: Terms) -> Text {
  "{cut.scratch.with_commas()} mm and {cut.specks.with_noun("speck", "specks")}"
}

fn report(allowance: Str, is_copied: Bool) -> Text {
  if is_copied { return "The dare is copied. It allows {allowance}." }
  "This browser wouldn't copy the dare, so copy its link by hand. It allows {allowance}."
}

fn refusal(allowance: Str) -> Text {
  "Nothing is copied. The Board has no plan on file that does it for {allowance}, and issues nothing unproven. Deliver the drop for that again, and then dare."
}
