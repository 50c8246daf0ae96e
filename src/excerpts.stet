// The hours of a plan that the sheet shows, and how much better those hours could be.
//
// The plan is the best for the whole forecast, so it may accept a shortfall in these hours to avoid
// a larger one later. The whole plan's bounds say nothing of them, and they need their own.
import ./model { Model }
import ./plans { Aim, Plan }
import ./search { Ending, Finding }
import ./solver/branching { Limits }
import ./solver/programs { Program }

// The cost is only ever judged for the whole forecast.
pub const megawatt_aims: List<Aim> = [:shortfall, :surplus, :missing_reserve]

// The hours before `end`. `bounds` has a figure for each of `megawatt_aims`. No plan has less of
// that aim in these hours, unless it has more of an earlier one over the whole forecast.
// `cut_short` has the aims whose work ran out in the search for those figures.
pub data Excerpt { whole: Finding, end: Size, bounds: List<Int>, cut_short: List<Aim> = [] }

// `work` is what each aim may use, as in the search for the plan.
pub fn Excerpt.of(take whole: Finding, end: Size, work: Int) -> Excerpt {
  require end <= whole.plan.station.demand.size
  claim result.whole == old whole and result.end == end

  if end == whole.plan.station.demand.size {
    return Excerpt { bounds: megawatt_aims.map(aim => whole.bounds[Int(aim)]), whole, end }
  }

  endings = megawatt_aims.map(aim => search_before(whole.plan, aim, end, work))
  cut_short = megawatt_aims.filter(aim => not endings[Int(aim)].is_finished)
  Excerpt { whole, end, bounds: endings.map(ending => ending.bound), cut_short }
}

// Any plan that this finds is dropped, since the sheet has to be the start of the whole one.
fn search_before(plan: Plan, aim: Aim, end: Size, work: Int) -> Ending {
  if plan.amount_before(aim, end) == 0 { return Ending { bound: 0, is_finished: true } }
  model = Model.of(plan)
  program = Program { ..model.program_for(aim), objective: model.amount_before(aim, end) }
  answer = branching.minimize(program, model.values, Limits { work })
  Ending { bound: answer.bound, is_finished: answer.is_finished }
}

// Whether more work would be used on this aim, for the plan or for these hours' bound.
pub fn Excerpt.was_cut_short(self, aim: Aim) -> Bool {
  @whole.cut_short.has(aim) or @cut_short.has(aim)
}

pub fn Excerpt.amount(self, aim: Aim) -> Int { @whole.plan.amount_before(aim, @end) }

// Whether the search has shown that no plan has less of this aim in these hours.
pub fn Excerpt.is_settled(self, aim: Aim) -> Bool {
  require megawatt_aims.has(aim)
  claim result == (@whole.plan.amount_before(aim, @end) <= @bounds[Int(aim)])

  @amount(aim) <= @bounds[Int(aim)]
}
