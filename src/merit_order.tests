import ./notices { Notices }
import ./samples { nimble, notice, odd_station, schedule, with_long_times, with_notices }
import ./units { Start }

test "the cheapest unit takes the load, and the next stands by" {
  fleet = [30, 10, 20].map(price => Unit { ..nimble(), energy_cost: price })
  expect quick_plan(Station { fleet, demand: [50, 150] }).schedules
    == [schedule("- 0"), schedule("50 100"), schedule("0 50")]
}

test "a unit is started in time to warm up" {
  unit = Unit { ..nimble(), cold_start: Start { cost: 0, warm_up: 2 } }
  expect quick_plan(Station { fleet: [unit], demand: [0, 0, 0, 50] }).schedules
    == [schedule("- w w 50")]
}

test "a dear unit is started if the cheap ones have the capacity but not the speed" {
  slow = Unit { ..nimble(), ramp: 10, state: :running(9, 30) }
  station = Station { fleet: [slow, slow, Unit { ..nimble(), energy_cost: 9000 }], demand: [95] }
  expect plan_with_margin(station, fleet_outlooks(station), 0).amount(:shortfall) == 15
  expect quick_plan(station).schedules == [schedule("40"), schedule("40"), schedule("15")]
}

test "every station has a quick plan" (seed: u32) {
  expect quick_plan(odd_station(seed, 4, 12)).schedules.size == 4
}

test "a unit comes down in time for an outage, and another stands in for it" {
  slow = Unit { ..nimble(), ramp: 20, energy_cost: 1, state: :running(9, 60) }
  spares = [nimble(), nimble()]
  outage = Notices.of([notice(:out, 4, 4)])
  station = Station { fleet: [slow] + spares, demand: List.filled(6, 60), notices: outage }
  expect plan_with_margin(station, fleet_outlooks(station), 0).schedules
    == [schedule("60 60 40 20 - 20"), schedule("0 0 20 40 60 40"), schedule("- - 0 0 0 -")]
}

test "a unit that isn't wanted is started and raised just in time for a run" {
  dear = Unit { ..nimble(), ramp: 20, energy_cost: 9000, cold_start: Start { cost: 0, warm_up: 1 } }
  must_run = Notices.of([notice(:run(50), 4, 4)])
  station = Station {
    fleet: [dear, nimble(), nimble()],
    demand: List.filled(8, 50),
    notices: must_run,
  }

  expect quick_plan(station).schedules[0] == schedule("- w 10 30 50 30 10 -")
}

test "any notices that can be kept have a quick plan" (seed: u32) {
  set_time_limit(120s)
  var station = odd_station(seed, 8, 24)
  for at, edit unit in station.fleet[..4] { unit = with_long_times(unit, 9, seed + at) }
  expect quick_plan(with_notices(station, 60, seed)).schedules.size == 8
}
