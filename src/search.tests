import ./exhaustive
import ./samples { ample, endings_at, nimble, odd_station, schedule, with_notices }
import ./units { Start, Unit }

fn best_schedules(fleet: List<Unit>, demand: List<units.Megawatts>) -> List<List<units.Activity>> {
  best_plan(Station { fleet, demand }, ample).plan.schedules
}

test "a small station gets the best plan there is" (seed: u32) {
  set_time_limit(120s)
  station = odd_station(seed, 1 + seed % 3, 5)
  finding = best_plan(station, ample)
  expect finding.plan.score() == exhaustive.best_score(station)
  expect finding.endings.map(ending => ending.bound) == finding.plan.score()
}

test "a small station gets the best plan that keeps its notices" (seed: u32) {
  set_time_limit(120s)
  station = with_notices(odd_station(seed, 1 + seed % 3, 6), 1 + seed % 8, seed)
  finding = best_plan(station, ample)
  expect finding.plan.score() == exhaustive.best_score(station)
  expect finding.endings.map(ending => ending.bound) == finding.plan.score()
}

test "a search that's cut short calls an aim settled only if it is" (seed: u32, work: u16) {
  set_time_limit(120s)
  station = odd_station(seed, 2, 5)
  finding = best_plan(station, work)
  best = exhaustive.best_score(station)
  for aim in Aim.all {
    expect finding.ending(aim).bound <= best[Int(aim)]
    if not finding.is_settled(aim) { break }
    expect finding.plan.amount(aim) == best[Int(aim)]
  }
}

test "a unit idles through the night only if a restart would cost more" {
  // The day is cheap enough that one cent is more than the search's tolerance.
  base = Unit { ..nimble(), energy_cost: 1, state: :running(9, 40) }
  restart = each(299, 301)
  evening = Unit {
    ..base,
    energy_cost: 2,
    running_cost: 100,
    cold_start: Start { cost: restart, warm_up: 0 },
  }

  expect best_schedules([base, evening], [40, 0, 0, 0, 40])[1]
    == schedule(if restart < 300 { "0 - - - 0" } else { "0 0 0 0 0" })
}

test "a slow unit climbs early, in place of a cheaper one, to be ready for the peak" {
  cheap = Unit { ..nimble(), state: :running(9, 50) }
  slow = Unit { ..nimble(), ramp: 10, energy_cost: 9000, state: :running(9, 0) }
  expect best_schedules([cheap, slow], [50, 50, 130])
    == [schedule("40 30 100"), schedule("10 20 30")]
}

test "a surplus is made to avoid a shortfall, but not for reserve" {
  unit = Unit { ..nimble(), min_output: 30 }
  expect best_schedules([unit], [10]) == [schedule("30")]
  expect best_schedules([unit, Unit { ..unit, energy_cost: 2000 }], [59, 60])
    == [schedule("59 30"), schedule("- 30")]
}

test "regions alone can mend a plan" {
  // The quick plan leaves the slow unit at 0, too low to reach any of the peaks.
  cheap = Unit { ..nimble(), state: :running(9, 50) }
  slow = Unit { ..nimble(), ramp: 10, energy_cost: 9000, state: :running(9, 0) }
  demand = List.filled_by(100, hour => units.Megawatts(if hour % 25 == 9 { 130 } else { 50 }))
  var plan = merit_order.quick_plan(Station { fleet: [cheap, slow], demand })
  expect plan.amount(:shortfall) == 80
  expect search_regions(edit plan, :shortfall, 0, ample)
  expect plan.amount(:shortfall) == 0
}

fn expect_best_despite_huge_prices(seed: Int) {
  var station = odd_station(seed, 3, 4)
  station.fleet[0].energy_cost *= 1_000_000_000
  station.fleet[1].cold_start.cost *= 1_000_000_000
  finding = best_plan(station, ample)
  (score, best) = (finding.plan.score(), exhaustive.best_score(station))
  expect score[..3] == best[..3]
  expect finding.ending(:cost).bound <= best[3] and score[3] - best[3] <= score[3] / 10_000
}

test "prices that differ a billion times over don't mislead the search" (seed: u32) {
  set_time_limit(120s)
  expect_best_despite_huge_prices(seed)
}

test "a huge price that's never paid doesn't hide a saving of 20 cents" {
  expect_best_despite_huge_prices(1310784)
}

test "the 0.01% is of the least cost, and not of the plan's" {
  (cost, is_within) = each((10_000, false), (10_001, true))
  station = Station { fleet: [Unit { ..nimble(), energy_cost: cost }], demand: [1] }
  plan = Plan.of(station, [schedule("1")]) else panic("it's allowed")
  finding = Finding { plan, endings: endings_at([0, 0, 1, cost - 1]) }
  expect finding.is_settled(:cost) == is_within
}

test "a very long forecast of the greatest demand gets a plan" {
  set_time_limit(300s)
  station = Station { fleet: [nimble()], demand: List.filled(93_000, 1_000_000) }
  expect best_plan(station, 0).plan.amount(:shortfall) == 93_000 * 999_900
}
