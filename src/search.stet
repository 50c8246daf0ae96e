// Looks for the best plan, one aim at a time.
import random
import ./merit_order
import ./model { Model }
import ./plans { Aim, Plan, Station }
import ./regions
import ./solver/branching { Answer, Ending, Budget }

// `endings` has one for each aim. No plan has less of that aim than its bound, unless it has more
// than `plan` of an earlier one. It's finished only if every part of that aim's search was.
pub data Finding { plan: Plan, endings: List<Ending> }

pub fn Finding.ending(self, aim: Aim) -> Ending { @endings[Int(aim)] }

// Whether the search has shown that no plan is better on this aim, by more than the tolerance.
pub fn Finding.is_settled(self, aim: Aim) -> Bool {
  require @endings.size == Aim.all.size
  spec bound = @endings[Int(aim)].bound
  spec gap = @plan.amount(aim) - bound
  claim if aim is not :cost { result == (gap <= 0) }
  claim if aim is :cost { result == (gap * 10_000 <= bound) }

  is_close(@plan, aim, @ending(aim).bound)
}

fn is_close(plan: Plan, aim: Aim, bound: Int) -> Bool {
  amount = plan.amount(aim)
  amount - bound <= branching.tolerance(amount, precision(aim))
}

// Megawatts are settled exactly, and the cost to 0.01%, since the last cents can take hours to rule
// out. One part in 10,001 of the cost is one part in 10,000 of the bound below it.
fn precision(aim: Aim) -> Int? {
  if aim is :cost { 10_001 } else { none }
}

// `work` is what each aim may use, in the solver's own measure, and the rough search may use half
// as much again. The notices have to be ones that the units can keep.
pub fn best_plan(station: Station, work: Int) -> Finding {
  claim result.plan.station == station

  var plan = merit_order.quick_plan(station), endings = List<Ending>()
  search_roughly(edit plan, work / 2)
  for aim in Aim.all { endings.push(settle(edit plan, aim, work)) }
  Finding { plan, endings }
}

// The quick plan can be far from the best, and the search on one aim cares nothing for the later
// ones. So this weighs all of the aims at once, to give those searches a better plan to start from.
// It yields no bound.
fn search_roughly(edit plan: Plan, work: Int) {
  claim plan.station == old plan.station

  model = Model.of(plan)
  budget = Budget { work, precision: rough_precision }
  answer = branching.minimize(model.blended_program(:shortfall), model.values, budget)
  _ = keep_better(edit plan, model.plan(answer.values))
}

// About 3% is close enough for a plan to start from. Going finer takes longer, for gains that the
// later searches mostly make anyway.
const rough_precision = 30

// The ending for an amount that's already 0.
pub const nothing_to_cut = Ending { bound: 0, is_finished: true }

// Improves the plan on one aim, with `work` in three shares. Only a search of the whole plan yields
// a bound, so one comes first, to tell the regions when to stop. An eighth is enough for an easy
// aim, and little is lost on a hard one. The regions get half, since they improve a large plan far
// sooner. If a gap is left, the other three eighths go to close it, now that a better plan rules
// out more.
fn settle(edit plan: Plan, aim: Aim, work: Int) -> Ending {
  claim plan.station == old plan.station

  if plan.amount(aim) == 0 { return nothing_to_cut }
  first = search_whole(edit plan, aim, work / 8)
  has_work_left = search_regions(edit plan, aim, first.bound, work / 2)
  is_finished = first.is_finished and has_work_left
  if is_close(plan, aim, first.bound) { return Ending { bound: first.bound, is_finished } }

  last = search_whole(edit plan, aim, work / 8 * 3)
  Ending { bound: max(first.bound, last.bound), is_finished: is_finished and last.is_finished }
}

fn search_whole(edit plan: Plan, aim: Aim, work: Int) -> Ending {
  model = Model.of(plan)
  answer = search_before(model, aim, plan.station.demand.size, work)
  _ = keep_better(edit plan, model.plan(answer.values))
  answer.ending
}

// Searches for the least of `aim` in the hours before `end`, starting from the model's own plan.
pub fn search_before(model: Model, aim: Aim, end: Size, work: Int) -> Answer {
  budget = Budget { work, precision: precision(aim) }
  branching.minimize(model.program_before(aim, end), model.values, budget)
}

// Replans one region after another. They grow while they're quick to search, and shrink if not.
// Returns whether any work is left.
fn search_regions(edit plan: Plan, aim: Aim, bound: Int, work: Int) -> Bool {
  claim plan.station == old plan.station

  var model = Model.of(plan), rng = random.new(1), work_left = work, size = first_region_size
  budget = Budget { work: min(work, work_per_region), precision: region_precision }
  whole_size = plan.station.fleet.size * plan.station.demand.size
  while work_left > 0 and size < whole_size and not is_close(plan, aim, bound) {
    invariant plan.station == old plan.station and model.station == plan.station

    region = regions.choose(plan, aim, size, edit rng)
    program = region.confine(model, model.blended_program(aim))
    answer = branching.minimize(program, model.values, budget)
    if keep_better(edit plan, model.plan(answer.values)) { model = Model.of(plan) }

    work_left -= answer.work
    size = if answer.ending.is_finished { size + 1 + size / 16 } else { size - size / 8 }
  }

  work_left > 0
}

const first_region_size = 48
const work_per_region = 40_000_000

// A precision is a part of the whole plan's objective, of which one region can only save a little.
// So this is ten times as fine as the cost's, to keep small gains that add up over many regions.
const region_precision = 100_000

fn keep_better(edit plan: Plan, take other: Plan) -> Bool {
  is_better = other.score() < plan.score()
  if is_better { plan = other }
  is_better
}
