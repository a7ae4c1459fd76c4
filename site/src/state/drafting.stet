// The plan on the drawing board, and the hand that's changing it.
import storage
import extra/undo
import widgets/toasts
import ../rules/geometry { Spot }
import ../rules/gesture { Gesture, Refusal, Tool }
import ../rules/plan { Plan }
import ./office

live plans = storage.slot("plans", Map<Text, Plan>(), on.outside_change: forget_history())

pub var tool = Tool.scratch
var held: Gesture? = none
var history = undo.History<Plan>.new()

// The plan as it was when the last gesture ended.
pub live settled =
  office.commission.allowance.usable(@plans.value.get(office.commission.route) else Plan {})

pub live shown = if @held is some(held) { held.plan } else { @settled }
pub live is_holding = @held is not none
pub live can_undo = @history.can_undo()
pub live can_redo = @history.can_redo()

pub fn choose(chosen: Tool) {
  cancel()
  @tool = chosen
}

pub fn press(spot: Spot, reach: Int) {
  cancel()
  @held = gesture.press(@settled, office.commission.allowance, @tool, spot, reach) catch refusal {
    return toasts.show(explanation(refusal))
  }
}

pub fn drag_to(spot: Spot) {
  if edit @held is some(held) { held.drag_to(spot) }
}

pub fn release() {
  finished = @held.take() else return
  drawn = finished.release() catch refusal { return toasts.show(explanation(refusal)) }
  adopt(drawn)
}

pub fn cancel() { @held = none }

// Replaces the plan, as one step that can be undone.
pub fn adopt(next: Plan) {
  cancel()
  if next == @settled { return }
  @history.record(@settled)
  save(next)
}

pub fn step_back() {
  cancel()
  var restored = copy @settled
  if @history.undo(edit restored) { save(restored) }
}

pub fn step_forward() {
  cancel()
  var restored = copy @settled
  if @history.redo(edit restored) { save(restored) }
}

pub fn forget_history() {
  cancel()
  @history.clear()
}

fn save(next: Plan) {
  route = copy office.commission.route
  @plans.change(it => it[route] = next)
}

table explanation(refusal: Refusal) -> Str {
  :no_dust_left    => "The dust is all spent. Drag a speck somewhere else, or erase one."
  :no_scratch_left => "The scratch is all spent. Shorten a guide, or erase one."
  :nothing_there   => "The instrument finds nothing of yours there."
  :too_short       => "Drag to scratch a guide. The Board recognises none under 20 mm."
}
