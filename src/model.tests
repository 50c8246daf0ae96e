import random
import ./samples { odd_station, random_plan }
import ./solver/branching

test "every plan is a solution, with the same score" (seed: u32) {
  plan = random_plan(odd_station(seed, 3, 10), seed)
  model = Model.of(plan)
  expect model.program.allows(model.values)
  expect Aim.all.map(aim => programs.evaluate(model.amount(aim), model.values)) == plan.score()
  expect model.plan(model.values).schedules == plan.schedules
}

// A random objective drives the solution into corners that no real aim would.
test "every solution is a plan, with the same cost" (seed: u32) {
  model = Model.of(random_plan(odd_station(seed, 1, 7), seed))
  var program = model.program, rng = random.new(seed)
  for variable in 0..program.variables.size {
    program.objective += times(rng.between(-5, 5), variable)
  }

  values = branching.minimize(program, model.values, branching.Limits { work: 1_000_000 }).values
  expect model.plan(values).cost().total() == programs.evaluate(model.amount(:cost), values)
}
