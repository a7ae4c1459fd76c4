// The plan on the drawing board, and the hand that's changing it.
import storage
import extra/undo
import widgets/toasts
import ../rules/chest
import ../rules/geometry { Spot }
import ../rules/gesture { Gesture, Refusal, Tool }
import ../rules/plan { Plan }
import ./office

live plans = storage.slot("plans", Map<Text, Plan>(), on.outside_change: give_way())

// The plan that this tab last saved for a commission, and the steps that led to it.
type Draft { plan: Plan, history: undo.History<Plan> }

pub var tool = Tool.scratch
var held: Gesture? = none
var before_gesture = Plan {}
var drafts = Map<Text, Draft>()

live history = @drafts.get(office.commission.route)?.history else undo.History<Plan>.new()

// The plan as it was when the last gesture ended.
pub live settled = chest.on_glass(@plans.value, office.commission)

pub live shown = if @held is some(held) { held.plan } else { @settled }
pub live is_holding = @held is not none
pub live can_undo = @history.can_undo()
pub live can_redo = @history.can_redo()
pub live restorable = chest.restorable(@plans.value, office.commission)

pub fn choose(chosen: Tool) {
  cancel()
  @tool = chosen
}

pub fn press(spot: Spot, reach: Int) {
  cancel()
  @before_gesture = @settled
  (allowance, bead) = (office.commission.allowance, office.commission.journey.bead)
  @held = gesture.press(@settled, allowance, bead, @tool, spot, reach) catch refusal {
    return toasts.show(explanation(refusal))
  }
}

pub fn drag_to(spot: Spot) {
  if edit @held is some(held) { held.drag_to(spot) }
}

pub fn release() {
  finished = @held.take() else return
  drawn = finished.release() catch refusal { return toasts.show(explanation(refusal)) }
  adopt(drawn)
}

pub fn cancel() { @held = none }

// Borrows, wipes or restores, keeping the plan that's replaced if it's the engineer's own.
pub fn supersede(next: Plan) { adopt(next, keeps_former: true) }

// Replaces the plan, as one step that can be undone.
fn adopt(next: Plan, keeps_former: Bool = false) {
  cancel()
  if next == @settled { return }
  var steps = copy @history
  steps.record(@settled)
  save(next, steps, keeps_former)
}

pub fn step_back() {
  cancel()
  var restored = copy @settled, steps = copy @history
  if steps.undo(edit restored) { save(restored, steps) }
}

pub fn step_forward() {
  cancel()
  var restored = copy @settled, steps = copy @history
  if steps.redo(edit restored) { save(restored, steps) }
}

fn save(next: Plan, steps: undo.History<Plan>, keeps_former: Bool = false) {
  commission = copy office.commission
  @drafts[commission.route] = Draft { plan: next, history: steps }
  @plans.change(it => {
    if keeps_former {
      chest.supersede(edit it, commission, next)
    } else {
      it[commission.route] = next
    }
  })
}

// Where another tab has changed a plan, an Undo or a gesture from before that would overwrite it.
fn give_way() {
  @drafts.retain((route, draft) => @plans.value.get(route) == draft.plan)
  if @settled != @before_gesture { cancel() }
}

table explanation(refusal: Refusal) -> Str {
  :no_dust_left    => "The dust is all spent. Drag a speck somewhere else, or erase one."
  :no_scratch_left => "The scratch is all spent. Shorten a guide, or erase one."
  :nothing_there   => "The instrument finds nothing of yours there."
  :too_short       => "Drag to scratch a guide. The Board recognises none under 20 mm."
}
