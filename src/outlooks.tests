import ./exhaustive
import ./notices { Notice, Notices }
import ./samples { nimble, notice, odd_notices, odd_station, with_long_times }
import ./units { Start }

// The first of ten hours by which the unit must have broken a notice.
fn broken_by(unit: Unit, list: [Notice]) -> Size? {
  station = Station { fleet: [unit], demand: List.filled(10, 0), notices: Notices.of(list) }
  first_impasse(station)?.hour
}

test "notices that contradict each other, or the unit's range, are broken in their own hour" {
  unit = Unit { ..nimble(), min_output: 20 }
  expect broken_by(unit, [notice(:run(none), 2, 6), notice(each(:out, :max(19)), 5, 8)]) == 5
  expect broken_by(unit, [notice(:run(50), 2, 6), notice(:max(49), 0, 3)]) == 2
  expect broken_by(unit, [notice(:run(101), 9, 9)]) == 9
  expect broken_by(unit, [notice(:run(100), 0, 9), notice(:max(100), 0, 9)]) is none
}

test "a unit has to come down in time, and serve its minimum time on" {
  unit = Unit { ..nimble(), ramp: 20, state: :running(1, 100) }
  expect broken_by(unit, [notice(:out, 3, 9)]) == 3
  expect broken_by(unit, [notice(:out, 4, 9)]) is none
  expect broken_by(Unit { ..unit, min_on: 6 }, [notice(:out, 4, 9)]) == 4
  expect broken_by(unit, [notice(:max(59), 1, 1)]) == 1
}

test "a start that's under way can't be called off for an outage" {
  unit = Unit { ..nimble(), state: :warming(2) }
  hour = each(0..=2)
  expect broken_by(unit, [notice(:out, hour, hour)]) == hour
  expect broken_by(unit, [notice(:out, 3, 3)]) is none
}

test "a unit can warm up under a max that's below its minimum, but not while it's out" {
  unit = Unit { ..nimble(), min_output: 20, cold_start: Start { cost: 0, warm_up: 2 } }
  expect broken_by(unit, [notice(:max(0), 0, 3), notice(:run(none), 4, 4)]) is none
  expect broken_by(unit, [notice(:out, 0, 3), notice(:run(none), 4, 4)]) == 4
}

test "a unit may have to run before an outage, to be hot after it" {
  unit = Unit { ..nimble(), cold_start: Start { cost: 0, warm_up: 3 }, cold_after: 3 }
  expect broken_by(unit, [notice(:out, 5, 6), notice(:run(none), 7, 7)]) is none
  expect broken_by(unit, [notice(:out, 4, 6), notice(:run(none), 7, 7)]) == 7
}

test "a unit may have to stop early, to go cold, if that's the quicker start" {
  unit = Unit {
    ..nimble(),
    hot_start: Start { cost: 0, warm_up: 9 },
    cold_after: 4,
    state: :running(1, 5),
  }

  expect broken_by(unit, [notice(:out, 3, 3), notice(:run(none), 4, 4)]) is none
  expect broken_by(unit, [notice(:out, 2, 2), notice(:run(none), 3, 3)]) == 3
}

test "the first unit is named, even if a later one fails sooner" {
  list = [
    Notice { ..notice(:run(101), 0, 0), unit: 2 },
    Notice { ..notice(:run(101), 1, 1), unit: 1 },
  ]
  station = Station { fleet: List.filled(3, nimble()), demand: [0, 0], notices: Notices.of(list) }
  expect first_impasse(station) == Impasse { unit: 1, hour: 1 }
}

test "notices are impossible from just the hour that trying everything finds" (seed: u32) {
  set_time_limit(120s)
  for variant in 0..50 {
    var station = odd_station(seed * 50 + variant, 1, 16)
    if variant % 2 == 0 {
      station.fleet[0] = with_long_times(station.fleet[0], 9, seed + variant)
    }

    station.notices = Notices.of(odd_notices(station, variant % 7, seed - variant))
    expect first_impasse(station)?.hour == exhaustive.first_broken_hour(station, 0)
  }
}

test "the largest figures take no longer to look ahead for" {
  slow = Unit { ..nimble(), max_output: 1_000_000, ramp: 100, min_on: 1_000_000 }
  (megawatts, impasse) = each((999_900, none), (999_901, some(Impasse { unit: 0, hour: 9998 })))
  climb = Notices.of([notice(:run(megawatts), 9998, 9999)])
  expect first_impasse(Station { fleet: [slow], demand: List.filled(10_000, 0), notices: climb })
    == impasse
}
