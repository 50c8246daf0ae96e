import ./samples { schedule }

// What a unit may still do, of a few things, in an hour that has all of these notices.
fn allowed(kinds: [Kind]) -> List<Activity> {
  restriction =
    Notices.of(kinds.map(kind => Notice { unit: 0, kind, first: 0, last: 0 })).restriction(0, 0)
  schedule("- w 0 9 10 11 1000000").filter(activity => restriction.allows(activity))
}

test "each kind of notice rules out just what it says" {
  expect allowed([]) == schedule("- w 0 9 10 11 1000000")
  expect allowed([:out]) == schedule("-")
  expect allowed([:max(10)]) == schedule("- w 0 9 10")
  expect allowed([:run(none)]) == schedule("0 9 10 11 1000000")
  expect allowed([:run(10)]) == schedule("10 11 1000000")
}

test "where notices overlap, all of them apply" {
  expect allowed([:max(10), :run(9), :max(11), :run(none)]) == schedule("9 10")
  expect allowed([:out, :max(10)]) == schedule("-")
  expect allowed([:run(10), each(Kind.out, Kind.max(9))]).is_empty()
}

test "a notice is for its own unit, from its first hour to its last" {
  notices = Notices.of([Notice { unit: 1, kind: :out, first: 2, last: 3 }])
  (unit, hour) = (each(0..3), each(0..6))
  expect notices.restriction(unit, hour) == Restriction { is_out: unit == 1 and 2 <= hour <= 3 }
}
