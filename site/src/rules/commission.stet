import ./journey { Journey }
import ./plan { Allowance, Plan }

pub data Commission {
  // The bus's number, which also names the commission in saved data.
  key route: Text,
  title: Text,
  terminus: Text,
  patron: Text,
  brief: Text,
  advice: Text,
  dedication: Text,
  motto: Text,
  journey: Journey,
  allowance: Allowance,

  // A plan that works, which a stuck engineer may borrow.
  chiefs_plan: Plan,
}
