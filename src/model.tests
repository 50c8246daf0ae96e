import random
import ./samples { nimble, odd_station, random_plan }
import ./solver/branching

test "every plan is a solution, with the same score" (seed: u32) {
  plan = random_plan(odd_station(seed, 3, 10), seed)
  model = Model.of(plan)
  expect model.program.allows(model.values)
  expect Aim.all.map(aim => programs.evaluate(model.amount(aim), model.values)) == plan.score()
  expect model.plan(model.values).schedules == plan.schedules
}

// A random objective drives the solution into corners that no real aim would.
test "every solution is a plan, with the same cost" (seed: u32) {
  model = Model.of(random_plan(odd_station(seed, 1, 7), seed))
  var program = model.program, rng = random.new(seed)
  for variable in 0..program.variables.size {
    program.objective += times(rng.between(-5, 5), variable)
  }

  values = branching.minimize(program, model.values, branching.Limits { work: 1_000_000 }).values
  expect model.plan(values).cost().total() == programs.evaluate(model.amount(:cost), values)
}

fn always_fits(terms: [Term], program: Program) -> Bool {
  most = terms.sum(term => i128(term.coefficient.abs()) * program.variables[term.variable].high)
  most <= Int.max_value()
}

test "no sum in any program can overflow, for the largest stations that are accepted" {
  set_time_limit(300s)
  hour_count = each(92, 1000, 100_000)
  energy_cost = min(Int.max_value() / hour_count / 1_000_000, 100_000_000_000)
  unit = Unit { ..nimble(), min_output: 500_000, max_output: 1_000_000, energy_cost }
  station = Station { fleet: [unit], demand: List.filled(hour_count, 1_000_000) }
  expect station.can_be_priced()

  model = Model.of(Plan.of(station, [List.filled(hour_count, Activity.off)]) else panic("it's off"))
  for aim in Aim.all {
    for program in [model.program_for(aim), model.blended_program(aim)] {
      expect always_fits(program.objective, program)
      expect program.constraints.all(constraint => always_fits(constraint.terms, program))
    }
  }
}

fn terms_per_hour(unit: Unit, hour_count: Size) -> Int {
  station = Station { fleet: [unit], demand: List.filled(hour_count, 0) }
  constraints = Model.of(random_plan(station, 1)).program.constraints
  constraints.sum(constraint => constraint.terms.size) / hour_count
}

test "a unit that never goes cold doesn't make a quarter's model huge" {
  expect terms_per_hour(Unit { ..nimble(), cold_after: 1_000_000 }, 2160) < 200
}

// Some of the unit's times become long ones, of up to `most` hours.
fn with_long_times(take unit: Unit, most: Int, seed: Int) -> Unit {
  var rng = random.new(seed)
  if rng.chance(0.4) { unit.min_on = rng.between(0, most) }
  if rng.chance(0.4) { unit.min_off = rng.between(0, most) }
  if rng.chance(0.4) { unit.cold_after = rng.between(0, most) }
  if rng.chance(0.4) { unit.hot_start.warm_up = rng.between(0, most) }
  if rng.chance(0.4) { unit.cold_start.warm_up = rng.between(0, most) }
  unit
}

test "the model stays in proportion to the forecast, however long a unit's times" (seed: u32) {
  set_time_limit(120s)
  unit = with_long_times(odd_station(seed, 1, 0).fleet[0], 4000, seed)
  expect terms_per_hour(unit, 4000) < 1500
}
