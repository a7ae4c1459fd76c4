// The plan on the drawing board, and the hand that's changing it.
import extra/undo
import widgets/toasts
import ../rules/chest { Change }
import ../rules/clerk
import ../rules/commission { Commission }
import ../rules/geometry { Spot }
import ../rules/gesture { Gesture, Refusal, Tool }
import ../rules/journey { Journey }
import ../rules/plan { Plan }
import ../rules/siting { Siting }
import ../rules/terms { Terms, kevs_allowance }
import ./filing
import ./office

type Step = draw | borrow_or_wipe | restore

// What was on the board after a step.
type Version { plan: Plan, terms: Terms?, step: Step = :draw }

// What this tab last saved for a commission, and the steps that led to it.
type Progress {
  latest: Version,
  history: undo.History<Version>,

  // Whether a Restore has been undone since the last new step. That displaces whatever a later
  // Borrow or Wipe had kept, so redoing one of those has to keep it again.
  is_rewound: Bool = false,
}

// What the hand is working on. Only a draft has anything but the plan.
pub type Subject = plan | journey | graffiti

pub var tool = Tool.scratch
var draft_subject = Subject.plan
var held: Gesture? = none
var sited: Siting? = none
var before_gesture: (Commission, Plan)? = none
var progress = Map<Text, Progress>()

live underway = @progress.get(office.commission.route)
  else Progress { latest: with_plan(@settled), history: undo.History<Version>.new() }

pub live subject = if office.is_draft { @draft_subject } else { Subject.plan }

live open_plans = filing.plans_of(office.commission.route)

// The plan as it was when the last gesture ended.
pub live settled = @open_plans.on_glass(office.commission)

// The marks that the instruments work on, which are the engineer's or Kev's, and what pays for
// them.
pub live marks = if @subject == :graffiti { office.terms_in_hand.graffiti } else { @settled }

pub live allowance = if @subject == :graffiti {
  kevs_allowance
} else {
  office.commission.allowance
}

// These include a gesture that's under way.
pub live shown_marks = if @held is some(held) { held.plan } else { @marks }
pub live shown = if @subject == :plan { @shown_marks } else { @settled }

pub live shown_terms = if @sited is some(sited) { sited.terms } else { office.terms_in_hand }

pub live shown_journey = match @subject {
  :plan => office.commission.journey
  :journey => clerk.journey_of(@shown_terms)
  :graffiti => Journey { ..office.commission.journey, old_marks: @shown_marks }
}

pub live is_holding = @held is not none or @sited is not none
pub live can_undo = @underway.history.can_undo()
pub live can_redo = @underway.history.can_redo()
pub live restorable = @open_plans.restorable(office.commission)

pub live is_restore_waiting = office.is_draft and @open_plans.is_kept_waiting(office.commission)

pub fn choose(chosen: Tool) {
  cancel()
  @tool = chosen
  if @subject == :journey { @draft_subject = :plan }
}

pub fn turn_to(subject: Subject) {
  cancel()
  @draft_subject = subject
}

pub fn press(spot: Spot, reach: Int) {
  cancel()
  @before_gesture = (office.commission, @settled)
  bead = office.commission.journey.bead
  if @subject == :journey {
    @sited = siting.take_hold(office.terms_in_hand, bead, spot, reach)
    if @sited is none {
      toasts.show("Take hold of the bead, the ladybird, a ring or a notice.")
    }

    return
  }

  @held = gesture.press(@marks, @allowance, bead, @tool, spot, reach) catch refusal {
    return toasts.show(explanation(refusal, @subject))
  }
}

pub fn drag_to(spot: Spot) {
  if edit @held is some(held) { held.drag_to(spot) }
  if edit @sited is some(sited) { sited.drag_to(spot) }
}

pub fn release() {
  if @sited.take() is some(moved) { return amend(it => it = copy moved.terms) }
  finished = @held.take() else return
  drawn = finished.release() catch refusal { return toasts.show(explanation(refusal, @subject)) }
  if @subject == :graffiti {
    amend(it => it.graffiti = copy drawn)
  } else {
    adopt(with_plan(drawn))
  }
}

pub fn cancel() {
  @held = none
  @sited = none
}

// Borrows or wipes, keeping the plan that's replaced if it's the engineer's own.
pub fn supersede(next: Plan) { adopt(with_plan(next, step: :borrow_or_wipe)) }

pub fn restore() {
  kept = @restorable else return
  adopt(with_plan(kept, step: :restore))
}

fn with_plan(take plan: Plan, step: Step = :draw) -> Version {
  Version { plan, terms: filing.terms_of(office.commission.route), step }
}

// Changes the draft's terms, or says why they can't be.
pub fn amend(change: fn(edit Terms)) {
  var chosen = copy office.terms_in_hand
  change(edit chosen)
  adopt(Version { plan: @settled, terms: chosen })
}

// Replaces the plan or the terms, as one step that can be undone.
fn adopt(next: Version) {
  cancel()
  present = copy @underway.latest
  if next.plan == present.plan and next.terms == present.terms { return }
  var history = copy @underway.history
  history.record(present)
  save(Progress { latest: next, history }, if next.step == :draw { :draw } else { :supersede })
}

// A Restore is undone by another swap. Undoing anything else leaves the kept plan alone.
pub fn step_back() {
  cancel()
  var moved = copy @underway
  is_restore = moved.latest.step == :restore
  if not moved.history.undo(edit moved.latest) { return }
  if is_restore { moved.is_rewound = true }
  save(moved, if is_restore { :supersede } else { :draw })
}

pub fn step_forward() {
  cancel()
  var moved = copy @underway
  if not moved.history.redo(edit moved.latest) { return }
  save(moved, if moved.is_rewound and moved.latest.step != :draw { :supersede } else { :draw })
}

fn save(made: Progress, change: Change) {
  commission = copy office.commission
  if filing.put(commission, made.latest.terms, made.latest.plan, change) {
    @progress[commission.route] = made
  }
}

// Where a plan or its commission has been changed from outside, an Undo or a gesture from before
// that would overwrite it.
pub fn give_way() {
  @progress.retain((route, mine) => {
    filing.plans_of(route).latest == mine.latest.plan
      and filing.terms_of(route) == mine.latest.terms
  })

  if @before_gesture != (office.commission, @settled) { cancel() }
}

table explanation(refusal: Refusal, subject: Subject) -> Str {
  :no_dust_left    | :graffiti => "Kev may have 4 specks of grime. Drag one somewhere else, or erase one."
  :no_scratch_left | :graffiti => "Kev may have 1,000 mm. Shorten one of his scratches, or erase one."
  :nothing_there   | :graffiti => "The instrument finds nothing of Kev's there."
  :no_dust_left    | _         => "The dust is all spent. Drag a speck somewhere else, or erase one."
  :no_scratch_left | _         => "The scratch is all spent. Shorten a guide, or erase one."
  :nothing_there   | _         => "The instrument finds nothing of yours there."
  :too_short       | _         => "Drag to scratch a guide. The Board recognises none under 20 mm."
}
