import random
import ./samples { odd_station }
import ./solver/branching

// Each unit does something at random that its rules allow, and starts only if it will come on.
fn random_plan(station: Station, seed: Int) -> Plan {
  var rng = random.new(seed), schedules = List<List<Activity>>()
  for unit in station.fleet {
    var state = unit.state, schedule = List<Activity>()
    for hour in 0..station.demand.size {
      var choices: List<Activity> = [:off, :off, :off, :warming]
      for megawatts in 0..=unit.max_output { choices.push(:running(megawatts)) }
      choices.retain(choice => match unit.next_state(state, choice) {
        none => false
        some(:warming(left)) => state is :warming(_) or hour + left + 1 < station.demand.size
        else => true
      })

      choice = rng.choice(choices) else panic("a unit can always do something")
      state = unit.next_state(state, choice) else panic("that was allowed")
      schedule.push(choice)
    }

    schedules.push(schedule)
  }

  Plan.of(station, schedules) else panic("each hour was allowed")
}

test "every plan is a solution, with the same score" (seed: u32) {
  plan = random_plan(odd_station(seed, 3, 10), seed)
  model = Model.of(plan)
  expect model.program.allows(model.values)
  expect Aim.all.map(aim => programs.evaluate(model.amount(aim), model.values)) == plan.score()
  expect model.plan(model.values).schedules == plan.schedules
}

// A random objective drives the solution into corners that no real aim would.
test "every solution is a plan, with the same cost" (seed: u32) {
  model = Model.of(random_plan(odd_station(seed, 1, 7), seed))
  var program = model.program, rng = random.new(seed)
  for variable in 0..program.variables.size {
    program.objective += times(rng.between(-5, 5), variable)
  }

  values = branching.minimize(program, model.values, branching.Limits { work: 1_000_000 }).values
  expect model.plan(values).cost().total() == programs.evaluate(model.amount(:cost), values)
}
