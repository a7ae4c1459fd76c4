// The engineer's hand: its instrument, and the gesture that it's making. A gesture shows as it
// goes, but changes nothing until it's released.
import widgets/toasts
import ../rules/clerk
import ../rules/commission { Commission }
import ../rules/geometry { Spot }
import ../rules/gesture { Gesture, Refusal, Tool }
import ../rules/journey { Journey }
import ../rules/limits { kevs_allowance }
import ../rules/plan { Plan }
import ../rules/siting { Siting }
import ./edits
import ./office

// What the hand is working on. Only a draft has anything but the plan.
pub type Subject = plan | journey | graffiti

pub var tool = Tool.scratch
var draft_subject = Subject.plan
var held: Gesture? = none
var sited: Siting? = none
var before_gesture: (Commission, Plan)? = none

pub live subject = if office.is_draft { @draft_subject } else { Subject.plan }
pub live is_holding = @held is not none or @sited is not none

// The marks that the instruments work on, which are the engineer's or Kev's, and what pays for
// them.
pub live marks = if @subject == :graffiti { office.terms_in_hand.graffiti } else { office.plan }

pub live allowance = if @subject == :graffiti {
  kevs_allowance
} else {
  office.commission.allowance
}

// These include a gesture that's under way.
pub live shown_marks = if @held is some(held) { held.plan } else { @marks }
pub live shown_plan = if @subject == :plan { @shown_marks } else { office.plan }
pub live shown_terms = if @sited is some(sited) { sited.terms } else { office.terms_in_hand }

pub live shown_journey = match @subject {
  :plan => office.commission.journey
  :journey => clerk.journey_of(@shown_terms)
  :graffiti => Journey { ..office.commission.journey, old_marks: @shown_marks }
}

pub fn choose(chosen: Tool) {
  cancel()
  @tool = chosen
  if @subject == :journey { @draft_subject = :plan }
}

pub fn turn_to(subject: Subject) {
  cancel()
  @draft_subject = subject
}

pub fn press(spot: Spot, reach: Int) {
  cancel()
  @before_gesture = (office.commission, office.plan)
  bead = office.commission.journey.bead
  if @subject == :journey {
    @sited = siting.take_hold(office.terms_in_hand, bead, spot, reach)
    if @sited is none {
      toasts.show("Take hold of the bead, the ladybird, a ring or a notice.")
    }

    return
  }

  @held = gesture.press(@marks, @allowance, bead, @tool, spot, reach) catch refusal {
    return explain(refusal)
  }
}

pub fn drag_to(spot: Spot) {
  if edit @held is some(held) { held.drag_to(spot) }
  if edit @sited is some(sited) { sited.drag_to(spot) }
}

pub fn release() {
  if @sited.take() is some(moved) { return edits.change_terms(it => it = copy moved.terms) }
  finished = @held.take() else return
  drawn = finished.release() catch refusal { return explain(refusal) }
  if @subject == :graffiti {
    edits.change_terms(it => it.graffiti = copy drawn)
  } else {
    edits.draw(drawn)
  }
}

pub fn cancel() {
  @held = none
  @sited = none
}

// Where the plan or its commission has been changed from outside, a gesture from before that would
// overwrite it.
pub fn give_way() {
  if @before_gesture != (office.commission, office.plan) { cancel() }
}

fn explain(refusal: Refusal) {
  toasts.show(if @subject == :graffiti { refusal.wording_for_kev() } else { refusal.wording() })
}
