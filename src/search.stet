// Looks for the best plan, one aim at a time.
import ./merit_order
import ./model { Model }
import ./plans { Aim, Plan, Station }
import ./solver/branching { Limits }

// `bounds` has a figure for each aim. No plan has less of that aim, unless it has more than `plan`
// of an earlier one.
pub data Finding { plan: Plan, bounds: List<Int> }

// Whether the search has shown that no plan is better on this aim, by more than the tolerance.
pub fn Finding.is_settled(self, aim: Aim) -> Bool { is_close(@plan, aim, @bounds[Int(aim)]) }

fn is_close(plan: Plan, aim: Aim, bound: Int) -> Bool {
  amount = plan.amount(aim)
  amount - bound <= branching.tolerance(amount, precision(aim))
}

// Megawatts are settled exactly, and the cost to 0.01%, since the last cents can take hours to rule
// out.
fn precision(aim: Aim) -> Int? {
  if aim is :cost { 10_000 } else { none }
}

// `work` is what each aim may use, in the solver's own measure.
pub fn best_plan(station: Station, work: Int) -> Finding {
  var plan = merit_order.quick_plan(station), bounds = List<Int>()
  for aim in Aim.all { bounds.push(settle(edit plan, aim, work)) }
  Finding { plan, bounds }
}

// Improves the plan on one aim, and returns that aim's bound.
fn settle(edit plan: Plan, aim: Aim, work: Int) -> Int {
  if plan.amount(aim) == 0 { return 0 }
  model = Model.of(plan)
  answer = branching.minimize(model.program_for(aim), model.values, Limits {
    work,
    precision: precision(aim),
  })

  keep_better(edit plan, model.plan(answer.values))
  answer.bound
}

fn keep_better(edit plan: Plan, take other: Plan) {
  if other.score() < plan.score() { plan = other }
}
