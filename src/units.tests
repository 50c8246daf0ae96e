import ./samples { nimble, schedule }

test "output stays in the unit's range" {
  unit = Unit { ..nimble(), min_output: 40, state: :running(1, 50) }
  expect unit.can_follow(schedule("40 100 - 40"))
  expect not unit.can_follow(schedule(each("39", "101", "- 39", "0")))
}

test "output moves no faster than the ramp rate, from the present output on" {
  unit = Unit { ..nimble(), ramp: 20, state: :running(1, 50) }
  expect unit.can_follow(schedule("70 50 30 20 - 20"))
  expect not unit.can_follow(schedule(each("71", "29", "30 21 -", "30 20 - 21", "-")))
}

test "a slow unit starts and stops at its minimum" {
  unit = Unit { ..nimble(), min_output: 40, ramp: 10 }
  expect unit.can_follow(schedule("40 50 40 -"))
  expect not unit.can_follow(schedule(each("41", "40 41 -")))
}

test "the minimum time on counts the hours before the schedule" {
  unit = Unit { ..nimble(), min_on: 3, state: :running(1, 5) }
  expect unit.can_follow(schedule("5 5 - 5 5 5 - 5"))
  expect not unit.can_follow(schedule(each("5 -", "5 5 - 5 5 -")))
}

test "the minimum time off counts the hours before the schedule, and not the warm-up" {
  unit = Unit { ..nimble(), min_off: 2, cold_start: Start { cost: 0, warm_up: 1 }, state: :off(1) }
  expect unit.can_follow(schedule("- w 5 - - w 5"))
  expect not unit.can_follow(schedule(each("w 5", "- w 5 - w 5")))
}

test "a cold unit warms up for longer than a hot one" {
  unit = Unit {
    ..nimble(),
    hot_start: Start { cost: 0, warm_up: 1 },
    cold_start: Start { cost: 0, warm_up: 2 },
    cold_after: 2,
    state: :off(1),
  }

  expect unit.can_follow(schedule(each("w 5", "- w w 5", "w 5 - w 5", "w 5 - - w w 5")))
  expect not unit.can_follow(schedule(each("5", "w w 5", "- w 5", "w -", "w 5 w 5")))
}

test "a unit that's warming already comes on when it's warm" {
  unit = Unit { ..nimble(), state: :warming(2) }
  expect unit.can_follow(schedule("w w 5"))
  expect not unit.can_follow(schedule(each("w 5", "w w w", "w w -", "-")))
}

test "a start can't be called off, or held to the end of the schedule" {
  unit = Unit { ..nimble(), cold_start: Start { cost: 0, warm_up: 2 } }
  expect not unit.can_follow(schedule(each("w - w w 5", "w w - -", "w w w", "w w w w")))
}

test "a start that's ordered has to give power in time, unlike one that's under way" {
  unit = Unit { ..nimble(), cold_start: Start { cost: 0, warm_up: 2 } }
  expect unit.can_follow(schedule("- w w 5"))
  expect not unit.can_follow(schedule(each("- - w w", "- - - w")))
  expect Unit { ..unit, state: :warming(2) }.can_follow(schedule(each("w", "w w")))
}
