// The plan on the drawing board, and the hand that's changing it.
import storage
import extra/undo
import widgets/toasts
import ../rules/chest { Change }
import ../rules/geometry { Spot }
import ../rules/gesture { Gesture, Refusal, Tool }
import ../rules/plan { Plan }
import ./office

live plans = storage.slot("plans", Map<Text, Plan>(), on.outside_change: give_way())

// What was on the board after a step, and whether that step was a Restore.
type Version { plan: Plan, is_restored: Bool = false }

// What this tab last saved for a commission, and the steps that led to it.
type Progress { latest: Version, history: undo.History<Version> }

pub var tool = Tool.scratch
var held: Gesture? = none
var before_gesture = Plan {}
var progress = Map<Text, Progress>()

live history = @progress.get(office.commission.route)?.history else undo.History<Version>.new()

live version = Version {
  plan: @settled,
  is_restored: @progress.get(office.commission.route)?.latest.is_restored else false,
}

// The plan as it was when the last gesture ended.
pub live settled = chest.on_glass(@plans.value, office.commission)

pub live shown = if @held is some(held) { held.plan } else { @settled }
pub live is_holding = @held is not none
pub live can_undo = @history.can_undo()
pub live can_redo = @history.can_redo()
pub live restorable = chest.restorable(@plans.value, office.commission)

pub fn choose(chosen: Tool) {
  cancel()
  @tool = chosen
}

pub fn press(spot: Spot, reach: Int) {
  cancel()
  @before_gesture = @settled
  (allowance, bead) = (office.commission.allowance, office.commission.journey.bead)
  @held = gesture.press(@settled, allowance, bead, @tool, spot, reach) catch refusal {
    return toasts.show(explanation(refusal))
  }
}

pub fn drag_to(spot: Spot) {
  if edit @held is some(held) { held.drag_to(spot) }
}

pub fn release() {
  finished = @held.take() else return
  drawn = finished.release() catch refusal { return toasts.show(explanation(refusal)) }
  adopt(Version { plan: drawn }, :draw)
}

pub fn cancel() { @held = none }

// Borrows or wipes, keeping the plan that's replaced if it's the engineer's own.
pub fn supersede(next: Plan) { adopt(Version { plan: next }, :supersede) }

pub fn restore() {
  kept = @restorable else return
  adopt(Version { plan: kept, is_restored: true }, :supersede)
}

// Replaces the plan, as one step that can be undone.
fn adopt(next: Version, change: Change) {
  cancel()
  if next.plan == @settled { return }
  var steps = copy @history
  steps.record(@version)
  save(next, steps, change)
}

pub fn step_back() {
  cancel()
  var earlier = copy @version, steps = copy @history
  change = if @version.is_restored { Change.unrestore } else { :draw }
  if steps.undo(edit earlier) { save(earlier, steps, change) }
}

pub fn step_forward() {
  cancel()
  var later = copy @version, steps = copy @history
  if steps.redo(edit later) {
    save(later, steps, if later.is_restored { :supersede } else { :draw })
  }
}

fn save(next: Version, steps: undo.History<Version>, change: Change) {
  commission = copy office.commission
  @progress[commission.route] = Progress { latest: next, history: steps }
  @plans.change(it => chest.put(edit it, commission, next.plan, change))
}

// Where another tab has changed a plan, an Undo or a gesture from before that would overwrite it.
fn give_way() {
  @progress.retain((route, mine) => @plans.value.get(route) == mine.latest.plan)
  if @settled != @before_gesture { cancel() }
}

table explanation(refusal: Refusal) -> Str {
  :no_dust_left    => "The dust is all spent. Drag a speck somewhere else, or erase one."
  :no_scratch_left => "The scratch is all spent. Shorten a guide, or erase one."
  :nothing_there   => "The instrument finds nothing of yours there."
  :too_short       => "Drag to scratch a guide. The Board recognises none under 20 mm."
}
