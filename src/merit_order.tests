import ./samples { nimble, odd_station, schedule }
import ./units { Start }

test "the cheapest unit takes the load, and the next stands by" {
  fleet = [30, 10, 20].map(price => Unit { ..nimble(), energy_cost: price })
  expect quick_plan(Station { fleet, demand: [50, 150] }).schedules
    == [schedule("- 0"), schedule("50 100"), schedule("0 50")]
}

test "a unit is started in time to warm up" {
  unit = Unit { ..nimble(), cold_start: Start { cost: 0, warm_up: 2 } }
  expect quick_plan(Station { fleet: [unit], demand: [0, 0, 0, 50] }).schedules
    == [schedule("- w w 50")]
}

test "a dear unit is started if the cheap ones have the capacity but not the speed" {
  slow = Unit { ..nimble(), ramp: 10, state: :running(9, 30) }
  station = Station { fleet: [slow, slow, Unit { ..nimble(), energy_cost: 9000 }], demand: [95] }
  expect plan_with_margin(station, 0).amount(:shortfall) == 15
  expect quick_plan(station).schedules == [schedule("40"), schedule("40"), schedule("15")]
}

test "every station has a quick plan" (seed: u32) {
  expect quick_plan(odd_station(seed, 4, 12)).schedules.size == 4
}
