import random
import ./notices { Notices }
import ./samples { nimble, notice, odd_station, random_plan, under_kept_notices, with_long_times }
import ./solver/branching
import ./units { Start }

fn expect_solution(plan: Plan) {
  model = Model.of(plan)
  expect model.program.allows(model.values)
  expect Aim.all.map(aim => programs.evaluate(model.amount(aim), model.values)) == plan.score()
  expect model.plan(model.values).schedules == plan.schedules
}

test "every plan is a solution, with the same score" (seed: u32) {
  expect_solution(random_plan(odd_station(seed, 3, 10), seed))
}

test "a solution has its plan's amounts in the first hours too" (seed: u32) {
  (plan, end) = (random_plan(odd_station(seed, 3, 10), seed), 1 + seed % 10)
  model = Model.of(plan)
  expect Aim.all.map(aim => programs.evaluate(model.amount_before(aim, end), model.values))
    == Aim.all.map(aim => plan.amount_before(aim, end))
}

// A random objective drives the solution into corners that no real aim would.
fn expect_plan(first: Plan, seed: Int, work: Int) {
  model = Model.of(first)
  var program = model.program, rng = random.new(seed)
  for variable in 0..program.variables.size {
    program.objective += times(rng.between(-5, 5), variable)
  }

  values = branching.minimize(program, model.values, branching.Budget { work }).values
  expect model.plan(values).amount(:cost) == programs.evaluate(model.amount(:cost), values)
}

test "every solution is a plan, with the same cost" (seed: u32) {
  expect_plan(random_plan(odd_station(seed, 1, 7), seed), seed, 1_000_000)
}

test "plans and solutions still match under notices" (seed: u32) {
  expect_solution(under_kept_notices(random_plan(odd_station(seed, 3, 10), seed), 30, seed))
  plan = under_kept_notices(random_plan(odd_station(seed, 1, 7), seed), 6, seed)
  expect_plan(plan, seed, 1_000_000)
}

fn always_fits(terms: [Term], program: Program) -> Bool {
  most = terms.sum(term => i128(term.coefficient.abs()) * program.variables[term.variable].high)
  most <= Int.max_value()
}

test "no sum in any program can overflow, for the largest stations that are accepted" {
  set_time_limit(300s)
  hour_count = each(92, 1000, 100_000)
  energy_cost = min(Int.max_value() / hour_count / 1_000_000, 100_000_000_000)
  unit = Unit { ..nimble(), min_output: 500_000, max_output: 1_000_000, energy_cost }
  station = Station { fleet: [unit], demand: List.filled(hour_count, 1_000_000) }
  expect station.can_be_priced()

  model = Model.of(Plan.of(station, [List.filled(hour_count, Activity.off)]) else panic("it's off"))
  for aim in Aim.all {
    for program in [model.program_for(aim), model.blended_program(aim)] {
      expect always_fits(program.objective, program)
      expect program.constraints.all(constraint => always_fits(constraint.terms, program))
    }
  }
}

fn terms_per_hour(unit: Unit, hour_count: Size) -> Int {
  station = Station { fleet: [unit], demand: List.filled(hour_count, 0) }
  constraints = Model.of(random_plan(station, 1)).program.constraints
  constraints.sum(constraint => constraint.terms.size) / hour_count
}

test "a unit that never goes cold doesn't make a quarter's model huge" {
  expect terms_per_hour(Unit { ..nimble(), cold_after: 1_000_000 }, 2160) < 200
}

test "the model stays in proportion to the forecast, however long a unit's times" (seed: u32) {
  set_time_limit(120s)
  unit = with_long_times(odd_station(seed, 1, 0).fleet[0], 4000, seed)
  expect terms_per_hour(unit, 4000) < 1500
}

test "plans and solutions still match where rules look back over longer tallies" (seed: u32) {
  set_time_limit(120s)
  var station = odd_station(seed, 1, 600)
  station.fleet[0] = with_long_times(station.fleet[0], 400, seed)
  expect_solution(random_plan(station, seed))
  expect_plan(random_plan(station, seed), seed, 200_000_000)
}

test "a long warm-up that's counted by tallies stays out of an outage" {
  unit = Unit { ..nimble(), cold_start: Start { cost: 0, warm_up: 200 } }
  outage = Notices.of([notice(:out, 70, 70)])
  station = Station { fleet: [unit], demand: List.filled(300, 1), notices: outage }
  model = Model.of(Plan.of(station, [List.filled(300, Activity.off)]) else panic("it's off"))
  budget = branching.Budget { work: 200_000_000 }
  values = branching.minimize(model.program_for(:shortfall), model.values, budget).values
  expect model.plan(values).orders_before(0, 300)
    == [plans.Order { hour: 71, action: :start(:cold) }]
}

test "tallies count each hour of a stretch just once" (first: u8, length: u8) {
  station = Station { fleet: [Unit { ..nimble(), cold_after: 512 }], demand: List.filled(512, 0) }
  plan = random_plan(station, 1)
  model = Model.of(plan)
  last = Int(first) + length - 1
  expect between(model.slots[0], first, last).sum(tally => tally.hours) == length
  expect programs.evaluate(stops(model.slots[0], first, last), model.values)
    == plan.orders_before(0, 512)
      .count(order => order.action is :stop and first <= order.hour <= last)
}
