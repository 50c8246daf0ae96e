// The hours of a plan that the sheet shows, and how much better those hours could be.
//
// The plan is the best for the whole forecast, so it may accept a shortfall in these hours to avoid
// a larger one later. The whole plan's bounds say nothing of them, and they need their own.
import ./model { Model }
import ./plans { Aim, Plan }
import ./search { Finding }
import ./solver/branching { Limits }
import ./solver/programs { Program }

// The cost is only ever judged for the whole forecast.
pub const megawatt_aims: List<Aim> = [:shortfall, :surplus, :missing_reserve]

// The hours before `end`. `bounds` has a figure for each of `megawatt_aims`. No plan has less of
// that aim in these hours, unless it has more of an earlier one over the whole forecast.
pub data Excerpt { whole: Finding, end: Size, bounds: List<Int> }

// `work` is what each aim may use, as in the search for the plan.
pub fn Excerpt.of(take whole: Finding, end: Size, work: Int) -> Excerpt {
  require end <= whole.plan.station.demand.size
  claim result.whole == old whole and result.end == end

  is_whole = end == whole.plan.station.demand.size
  bounds = megawatt_aims.map(aim => {
    if is_whole { whole.bounds[Int(aim)] } else { bound_before(whole.plan, aim, end, work) }
  })

  Excerpt { whole, end, bounds }
}

// Any plan that this finds is dropped, since the sheet has to be the start of the whole one.
fn bound_before(plan: Plan, aim: Aim, end: Size, work: Int) -> Int {
  if plan.amount_before(aim, end) == 0 { return 0 }
  model = Model.of(plan)
  program = Program { ..model.program_for(aim), objective: model.amount_before(aim, end) }
  branching.minimize(program, model.values, Limits { work }).bound
}

pub fn Excerpt.amount(self, aim: Aim) -> Int { @whole.plan.amount_before(aim, @end) }

// Whether the search has shown that no plan has less of this aim in these hours.
pub fn Excerpt.is_settled(self, aim: Aim) -> Bool {
  require megawatt_aims.has(aim)
  claim result == (@whole.plan.amount_before(aim, @end) <= @bounds[Int(aim)])

  @amount(aim) <= @bounds[Int(aim)]
}
