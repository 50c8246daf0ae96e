import ./exhaustive { Cut }
import ./notices { Notices }
import ./plans { Station }
import ./samples { ample, endings_at, nimble, notice, odd_station, schedule, with_notices }
import ./units { Unit }

fn excerpt_of(station: Station, end: Size, work: Int = ample) -> Excerpt {
  Excerpt.of(search.best_plan(station, work), end, work)
}

fn least_before(station: Station, end: Size) -> List<Int> {
  megawatt_aims.map(aim => exhaustive.best_score(station, Cut { aim, end })[Int(aim)])
}

test "a shortfall that's accepted to avoid a later one isn't settled" {
  unit = Unit { ..nimble(), min_off: 3, state: :running(5, 10) }
  outage = Notices.of([notice(:out, 2, 2)])
  excerpt = excerpt_of(Station { fleet: [unit], demand: [10, 10, 0, 30, 30], notices: outage }, 2)
  expect excerpt.whole.plan.schedules == [schedule("- - - 30 30")]
  expect excerpt.whole.is_settled(:shortfall) and excerpt.whole.plan.amount(:shortfall) == 20
  expect excerpt.amount(:shortfall) == 20 and not excerpt.is_settled(:shortfall)
}

test "a surplus that prevents a later shortfall is settled" {
  unit = Unit { ..nimble(), ramp: 10, state: :running(5, 10) }
  excerpt = excerpt_of(Station { fleet: [unit], demand: [10, 30] }, 1)
  expect excerpt.amount(:surplus) == 10 and excerpt.is_settled(:surplus)
}

test "the bounds for a small station's first hours are the least there are" (seed: u32) {
  set_time_limit(120s)
  station = with_notices(odd_station(seed, 1 + seed % 3, 6), seed % 7, seed)
  end = 1 + seed % 5
  excerpt = excerpt_of(station, end)
  expect megawatt_aims.map(aim => excerpt.ending(aim).bound) == least_before(station, end)
}

fn expect_true_bounds(seed: Int, work: Int) {
  (station, end) = (odd_station(seed, 2, 5), 1 + seed % 4)
  excerpt = excerpt_of(station, end, work)
  (score, best) = (excerpt.whole.plan.score(), exhaustive.best_score(station))
  for at, least in least_before(station, end) {
    expect 0 <= excerpt.endings[at].bound <= least

    // The later bounds are only about plans that have no more of this aim.
    if score[at] < best[at] { return }
  }
}

test "the bounds for the first hours are true after any amount of work" (seed: u32, work: u16) {
  set_time_limit(120s)
  expect_true_bounds(seed, work)
}

test "the bounds are true of a rough plan that has less surplus than the best one" {
  expect_true_bounds(9957, 0)
}

test "an excerpt of every hour has the whole plan's bounds, with no more search" {
  station = Station { fleet: [nimble()], demand: [150, 50] }
  whole = Finding { ..search.best_plan(station, ample), endings: endings_at([7, 0, 9, 11]) }
  expect Excerpt.of(whole, 2, ample).endings == whole.endings
}

test "an excerpt keeps the whole cost's ending, and any aim that was cut short stays so" {
  station = Station { fleet: [nimble()], demand: [150, 50] }
  cut_short: List<Aim> = [each(Aim.all)]
  whole = Finding {
    ..search.best_plan(station, ample),
    endings: endings_at([7, 0, 9, 11], cut_short),
  }

  expect Excerpt.of(whole, 1, ample).endings == endings_at([50, 0, 100, 11], cut_short)
}
