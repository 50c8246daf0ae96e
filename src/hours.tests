import ./samples { schedule }

const hundred_mw = Rating { max_output: 100, ramp: 100 }

test "a shortfall and a surplus are each kept apart from the output" {
  expect balance(90, schedule("50 w 40"))
    == Balance { demand: 90, output: 90, shortfall: 0, surplus: 0 }
  expect balance(90, schedule("50 - -"))
    == Balance { demand: 90, output: 50, shortfall: 40, surplus: 0 }
  expect balance(90, schedule("50 45"))
    == Balance { demand: 90, output: 90, shortfall: 0, surplus: 5 }
}

test "an hour is secure up to the last megawatt of spare capacity" {
  fleet = [hundred_mw, hundred_mw]
  expect assess(fleet, 100, schedule("60 40")).is_secure
  expect not assess(fleet, 101, schedule("61 40")).is_secure
  expect worst_trip(fleet, schedule("61 40")).missing_reserve() == 1
}

test "a unit that's off, warming or slow is no cover" {
  expect not assess([hundred_mw, hundred_mw], 10, schedule(each("10 -", "10 w"))).is_secure

  slow = Rating { ..hundred_mw, ramp: 9 }
  expect worst_trip([hundred_mw, slow], schedule("10 0")) == Trip { lost: 10, cover: 9 }
}

test "a smaller unit can be the harder one to replace" {
  fleet = [Rating { ..hundred_mw, max_output: 50 }, hundred_mw]
  expect worst_trip(fleet, schedule("50 10")) == Trip { lost: 10, cover: 0 }
}

test "an hour with a shortfall isn't secure, and an idle one with no demand is" {
  expect not assess([hundred_mw, hundred_mw], 11, schedule("5 5")).is_secure
  expect assess([hundred_mw], 0, schedule("-")).is_secure
}
