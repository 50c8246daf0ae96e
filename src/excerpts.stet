// The hours of a plan that the sheet shows, and how much better those hours could be.
//
// The plan is the best for the whole forecast, so it may accept a shortfall in these hours to avoid
// a larger one later. The whole plan's bounds say nothing of them, and they need their own.
import ./model { Model }
import ./plans { Aim }
import ./search { Finding }
import ./solver/branching { Ending }

// The cost is only ever judged for the whole forecast.
pub const megawatt_aims: List<Aim> = [:shortfall, :surplus, :missing_reserve]

// The hours before `end`. `endings` has one for each aim. No plan has less of that aim in these
// hours than its bound, unless it has more of an earlier one over the whole forecast. The cost's is
// the whole plan's own.
pub data Excerpt { whole: Finding, end: Size, endings: List<Ending> }

// `work` is what each aim may use, as in the search for the plan.
pub fn Excerpt.of(take whole: Finding, end: Size, work: Int) -> Excerpt {
  require end <= whole.plan.station.demand.size
  claim result.whole == old whole and result.end == end

  endings = Aim.all.map(aim => ending_before(whole, aim, end, work))
  Excerpt { whole, end, endings }
}

// It's finished only if more work would be of no use, either to the plan or to these hours' bound.
fn ending_before(whole: Finding, aim: Aim, end: Size, work: Int) -> Ending {
  (plan, ending) = (whole.plan, whole.ending(aim))
  if aim is :cost or end == plan.station.demand.size { return ending }

  // Any plan that this finds is dropped, since the sheet has to be the start of the whole one.
  own = if plan.amount_before(aim, end) == 0 {
    search.nothing_to_cut
  } else {
    search.search_before(Model.of(plan), aim, end, work).ending
  }

  Ending { ..own, is_finished: own.is_finished and ending.is_finished }
}

pub fn Excerpt.ending(self, aim: Aim) -> Ending { @endings[Int(aim)] }

pub fn Excerpt.amount(self, aim: Aim) -> Int { @whole.plan.amount_before(aim, @end) }

// Whether the search has shown that no plan has less of this aim in these hours.
pub fn Excerpt.is_settled(self, aim: Aim) -> Bool {
  require megawatt_aims.has(aim)
  claim result == (@whole.plan.amount_before(aim, @end) <= @endings[Int(aim)].bound)

  @amount(aim) <= @ending(aim).bound
}
