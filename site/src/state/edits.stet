// Changes to the open commission's plan, or to the draft's terms. Each is one step that can be
// undone.
import extra/undo
import ../rules/chest { Change }
import ../rules/plan { Plan }
import ../rules/terms { Terms }
import ./filing
import ./hand
import ./office

// What a step left on the drawing board, and how its plan came to be there.
type Version { plan: Plan, terms: Terms?, change: Change = :draw }

// What this tab last saved for a commission, and the steps that led to it.
type Progress {
  latest: Version,
  history: undo.History<Version>,

  // Whether a Restore has been undone since the last new step. That displaces whatever a later
  // Borrow or Wipe had kept, so redoing one of those has to keep it again.
  is_rewound: Bool = false,
}

var progress = Map<Text, Progress>()

live underway = @progress.get(office.commission.route)
  else Progress { latest: with_plan(office.plan, :draw), history: undo.History<Version>.new() }

pub live can_undo = @underway.history.can_undo()
pub live can_redo = @underway.history.can_redo()

pub fn draw(next: Plan) { adopt(with_plan(next, :draw)) }

pub fn borrow() {
  adopt(with_plan(office.commission.chiefs_plan, :borrow_or_wipe))
}

pub fn wipe() { adopt(with_plan(Plan {}, :borrow_or_wipe)) }

pub fn restore() {
  kept = office.restorable else return
  adopt(with_plan(kept, :restore))
}

fn with_plan(take plan: Plan, change: Change) -> Version {
  Version { plan, terms: filing.terms_of(office.commission.route), change }
}

// Changes the draft's terms, or says why they can't be.
pub fn change_terms(make_change: fn(edit Terms)) {
  var chosen = copy office.terms_in_hand
  make_change(edit chosen)
  adopt(Version { plan: office.plan, terms: chosen })
}

fn adopt(next: Version) {
  hand.cancel()
  present = copy @underway.latest
  if next.plan == present.plan and next.terms == present.terms { return }
  var history = copy @underway.history
  history.record(present)
  save(Progress { latest: next, history }, next.change)
}

// A Restore is undone by another swap. Undoing anything else leaves the kept plan alone.
pub fn step_back() {
  hand.cancel()
  var moved = copy @underway
  is_restore = moved.latest.change == :restore
  if not moved.history.undo(edit moved.latest) { return }
  if is_restore { moved.is_rewound = true }
  save(moved, if is_restore { :restore } else { :draw })
}

pub fn step_forward() {
  hand.cancel()
  var moved = copy @underway
  if not moved.history.redo(edit moved.latest) { return }
  save(moved, if moved.is_rewound { moved.latest.change } else { :draw })
}

fn save(made: Progress, change: Change) {
  commission = copy office.commission
  if filing.put(commission, made.latest.terms, made.latest.plan, change) {
    @progress[commission.route] = made
  }
}

// Where a plan or its terms have been changed from outside, an Undo would overwrite that.
pub fn give_way() {
  @progress.retain((route, mine) => {
    filing.plans_of(route).latest == mine.latest.plan
      and filing.terms_of(route) == mine.latest.terms
  })
}
