// A finished aqueduct, as its plaque records it.
import json { Json }
import ./commission { Commission }
import ./drop { Descent }
import ./plan { Plan }

// These are in rising order of merit.
pub type Honour = borrowed | sound | frugal
pub Honour is Json

pub data Work {
  spans: List<Int>,
  scratched: Int,
  specks: Int,
  honour: Honour,

  // A plan that delivers the drop within this cost. A plaque from before dares may have none.
  plan: Plan? = none,
}

pub Work is Json

pub fn certify(commission: Commission, plan: Plan, descent: Descent) -> Work? {
  claim (result is not none)
    == (descent.outcome == :delivered and commission.allowance.covers(plan))
  claim if result is some(work) {
    work.spans == descent.spans
      and work.plan == plan
      and work.scratched == plan.scratched()
      and work.specks == plan.specks.size
      and work.scratched <= commission.allowance.scratch
      and work.specks <= commission.allowance.specks
  }

  // Nobody is knighted without saving some scratch.
  claim if result is some(work) and work.honour == :frugal {
    work.scratched < commission.chiefs_plan.scratched()
  }

  if descent.outcome != :delivered or not commission.allowance.covers(plan) { return none }
  Work {
    spans: descent.spans,
    scratched: plan.scratched(),
    specks: plan.specks.size,
    honour: honour_for(plan, commission.chiefs_plan),
    plan,
  }
}

fn honour_for(plan: Plan, chiefs_plan: Plan) -> Honour {
  if plan.is_same_as(chiefs_plan) { return :borrowed }
  if plan.scratched() < chiefs_plan.scratched() { :frugal } else { :sound }
}

// A plaque comes down only for a higher honour, then for less scratch, and then for fewer specks.
pub fn Work.surpasses(self, earlier: Work) -> Bool {
  (Int(@honour), earlier.scratched, earlier.specks) > (Int(earlier.honour), @scratched, @specks)
}

// The first of these counts on which two works differ decides between them.
spec fn Work.is_better_than(self, other: Work) -> Bool {
  if @honour != other.honour { return @honour == :frugal or other.honour == :borrowed }
  if @scratched != other.scratched { return @scratched < other.scratched }
  @specks < other.specks
}

// A plaque that stays up keeps its words. If it has no plan, it takes one that's within its cost.
pub fn Work.or_better(self, earlier: read Work?) -> Work {
  claim if earlier is some(standing) and not @is_better_than(standing) {
    result == Work { ..standing, plan: result.plan }
      and (standing.plan is none or result.plan == standing.plan)
  } else {
    result == self
  }

  // Whoever matches a plaque or beats it on every count sees their own figures in the gallery.
  claim if earlier is some(standing)
      and Int(@honour) >= Int(standing.honour)
      and @scratched <= standing.scratched
      and @specks <= standing.specks {
    (result.honour, result.scratched, result.specks) == (@honour, @scratched, @specks)
  }

  standing = earlier else return self
  if @surpasses(standing) { return self }
  is_matched = @scratched <= standing.scratched and @specks <= standing.specks
  if standing.plan is none and is_matched { Work { ..standing, plan: @plan } } else { standing }
}

pub fn Work.describe_spans(self) -> Text {
  lengths = @spans.map(span => "{span}")
  match lengths {
    [] => "in no span whatever"
    [_] => "in one unbroken span"
    else => {
      last = lengths.size - 1
      "in spans of {lengths[..last].join(", ")} and {lengths[last]} millimetres"
    }
  }
}
