import ./samples { nimble, notice, schedule }
import ./units { Start }

test "a plan needs a whole schedule for each unit, which the unit can follow" {
  station = Station { fleet: [nimble(), nimble()], demand: [5, 5] }
  expect Plan.of(station, [schedule("5 5"), schedule("- -")]) is not none
  expect Plan.of(station, [schedule("5 5")]) is none
  expect Plan.of(station, [schedule("5 5"), schedule(each("-", "- - -", "- 101"))]) is none
}

fn priced() -> Unit {
  Unit {
    ..nimble(),
    energy_cost: 3,
    running_cost: 100,
    hot_start: Start { cost: 10_000, warm_up: 0 },
    cold_start: Start { cost: 70_000, warm_up: 1 },
    cold_after: 2,
  }
}

fn plan_of(unit: Unit, demand: List<Megawatts>, activities: Str) -> Plan {
  Plan.of(Station { fleet: [unit], demand }, [schedule(activities)]) else panic("it's allowed")
}

test "each start is ordered and charged as hot or cold" {
  plan = plan_of(priced(), List.filled(8, 0), "w 5 - 0 - - w 2")
  expect plan.orders_before(0, 8) == [
    Order { hour: 0, action: :start(:cold) },
    Order { hour: 2, action: :stop },
    Order { hour: 3, action: :start(:hot) },
    Order { hour: 4, action: :stop },
    Order { hour: 6, action: :start(:cold) },
  ]
  expect plan.cost_before(8) == Cost { energy: 21, running: 300, starts: 150_000 }
}

test "the first hours are charged in full for a start that's ordered in them, and for no other" {
  plan = plan_of(priced(), List.filled(8, 0), "w 5 - 0 - - w 2")
  expect plan.cost_before(1) == Cost { starts: 70_000 }
  expect plan.cost_before(3) == Cost { energy: 15, running: 100, starts: 70_000 }
  expect plan.cost_before(6) == Cost { energy: 15, running: 200, starts: 80_000 }
  expect plan.cost_before(7) == Cost { energy: 15, running: 200, starts: 150_000 }
  expect plan.orders_before(0, 2) == [Order { hour: 0, action: :start(:cold) }]
}

test "the amounts for the first hours leave out the later ones" {
  plan = plan_of(nimble(), [10, 10, 10, 10], "7 12 5 14")
  expect Aim.all.map(aim => plan.amount_before(aim, 2)) == [3, 2, 19, 19_000]
}

test "a start that's under way isn't charged again" {
  plan = plan_of(Unit { ..priced(), state: :warming(1) }, [0, 5], "w 5")
  expect plan.orders_before(0, 2).is_empty() and plan.cost_before(2).total() == 115
}

test "the score has the shortfall, the surplus, the missing reserve and the cost" {
  expect plan_of(nimble(), [10, 10], "7 12").score() == [3, 2, 19, 19_000]
}

test "a plan has to keep each unit's notices" {
  outage = Notices.of([notice(:out, 1, 1)])
  station = Station { fleet: [nimble(), nimble()], demand: [5, 5], notices: outage }
  expect Plan.of(station, [schedule("5 -"), schedule("- 5")]) is not none
  expect Plan.of(station, [schedule("- 5"), schedule("5 -")]) is none
}

test "a unit is cover only up to its max, and only in that notice's hours" {
  derates = Notices.of([notice(:max(50), 1, 1), notice(:max(49), 2, 2), notice(:max(500), 3, 3)])
  station = Station { fleet: [nimble(), nimble()], demand: [50, 50, 50, 101], notices: derates }
  plan = Plan.of(station, [schedule("10 10 10 10"), schedule("40 40 40 91")]) else panic("allowed")
  expect plan.hours_before(4).map(hour => hour.is_secure) == [true, true, false, false]
  expect plan.hour(2).trip == hours.Trip { lost: 40, cover: 39 }
}
