import ./merit_order
import ./plans { Station }
import ./samples { nimble, odd_station }
import ./solver/branching
import ./units

test "a search of a region changes nothing outside it" (seed: u32) {
  var rng = random.new(seed)
  plan = merit_order.quick_plan(odd_station(seed, 8, 10))
  model = Model.of(plan)
  region = choose(plan, :cost, 1 + seed % 6, edit rng)
  program = region.confine(model, model.blended_program(:shortfall))
  answer = branching.minimize(program, model.values, branching.Budget { work: 200_000 })
  for unit, schedule in model.plan(answer.values).schedules {
    for hour, activity in schedule {
      before = plan.schedules[unit][hour]
      if (activity is :running(_)) != (before is :running(_)) {
        expect region.switched.has(unit) and region.first <= hour < region.end
      }

      if activity.output() != before.output() {
        expect region.loaded.has(unit) and region.first - 2 <= hour < region.end + 2
      }
    }
  }
}

test "a region has the hour that's short" (seed: u32, short_hour: u8) {
  var rng = random.new(seed), demand = List.filled(256, units.Megawatts(50))
  demand[short_hour] = 101
  plan = merit_order.quick_plan(Station { fleet: [nimble()], demand })
  region = choose(plan, :shortfall, 10, edit rng)
  expect region.first <= short_hour < region.end and region.end - region.first == 10
}
