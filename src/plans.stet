// A plan for the whole forecast, which keeps every unit's rules and notices, and what it costs.
part plan_rules

import ./hours { Hour, Rating }
import ./notices { Notices }
import ./units { Activity, Heat, Megawatts, Unit }

// `demand` has one figure for each hour.
pub data Station { fleet: List<Unit>, demand: List<Megawatts>, notices: Notices = Notices.of([]) }

pub fn Station.rating(self, unit_index: Size, hour: Size) -> Rating {
  require unit_index < @fleet.size
  spec own = @fleet[unit_index]
  claim result.ramp == own.ramp
  claim notices.is_lowest_max(result.max_output, own.max_output, @notices.list, unit_index, hour)

  unit = @fleet[unit_index]
  Rating {
    max_output: min(unit.max_output, @notices.restriction(unit_index, hour).most),
    ramp: unit.ramp,
  }
}

// Whether even the dearest plan's cost, in cents, fits in an Int.
pub fn Station.can_be_priced(self) -> Bool {
  dearest_hour = @fleet.sum(unit => {
    starts = unit.hot_start.cost + unit.cold_start.cost
    i128(unit.max_output * unit.energy_cost + unit.running_cost + starts)
  })

  dearest_hour <= i128(Int.max_value() / max(@demand.size, 1))
}

// `schedules` has a list for each unit, with an activity for each hour.
pub type Plan { pub readonly station: Station, pub readonly schedules: List<List<Activity>> }
  claim @schedules.size == @station.fleet.size
  claim every schedule in @schedules { schedule.size == @station.demand.size }
  claim every at, schedule in @schedules { units.keeps_rules(@station.fleet[at], schedule) }
  claim every at, schedule in @schedules {
    notices.keeps_notices(@station.notices.list, at, schedule)
  }

// The only way to make a Plan. Returns none if a schedule is missing or breaks its unit's rules or
// notices.
pub fn Plan.of(station: Station, take schedules: List<List<Activity>>) -> Plan? {
  claim if result is some(plan) { plan.station == station and plan.schedules == old schedules }
  claim (result is not none) == can_all_follow(station, old schedules)

  if schedules.size != station.fleet.size { return none }
  for at, schedule in schedules {
    if schedule.size != station.demand.size { return none }
    if not station.fleet[at].can_follow(schedule) { return none }
    if not station.notices.allow(at, schedule) { return none }
  }

  Plan { station, schedules }
}

// What each unit does in that hour.
pub fn Plan.activities(self, hour: Size) -> List<Activity> {
  require hour < @station.demand.size
  claim result == column(self, hour)

  @schedules.map(schedule => schedule[hour])
}

pub fn Plan.hour(self, hour: Size) -> Hour {
  require hour < @station.demand.size
  claim is_true_of_hour(result, self, hour)

  fleet = List.filled_by(@station.fleet.size, at => @station.rating(at, hour))
  hours.assess(fleet, @station.demand[hour], @activities(hour))
}

pub fn Plan.hours_before(self, end: Size) -> List<Hour> {
  require end <= @station.demand.size
  claim result.size == end
  claim every hour, standing in result { is_true_of_hour(standing, self, hour) }

  List.filled_by(end, hour => @hour(hour))
}

// An order is given as its hour begins.
pub type Action = start(Heat) | stop
pub data Order { hour: Size, action: Action }

pub fn Plan.orders_before(self, unit_index: Size, end: Size) -> List<Order> {
  require unit_index < @station.fleet.size and end <= @station.demand.size
  claim result == orders_before(@station.fleet[unit_index], @schedules[unit_index], end)

  unit = @station.fleet[unit_index]
  schedule = @schedules[unit_index]
  var orders = List<Order>(), state = unit.state
  for hour, activity in schedule[..end] {
    invariant units.describes(state, unit, schedule, hour)

    if state is :off(hours_off) and activity is not :off {
      orders.push(Order { hour, action: :start(unit.heat_after(hours_off)) })
    }

    if state is :running(_, _) and activity is :off { orders.push(Order { hour, action: :stop }) }
    state = unit.next_state(state, activity) else panic("a plan keeps its units' rules")
  }

  orders
}

// In cents.
pub data Cost { energy: Int = 0, running: Int = 0, starts: Int = 0 }

pub fn Cost.total(self) -> Int { @energy + @running + @starts }

// A start that's ordered before `end` is charged in full, even if its power comes later.
pub fn Plan.cost_before(self, end: Size) -> Cost {
  require end <= @station.demand.size
  claim result.energy == fuel_bill(self, @station.fleet.size, end)
  claim result.running == running_bill(self, @station.fleet.size, end)
  claim result.starts == starts_bill(self, @station.fleet.size, end)

  var cost = Cost {}
  for at, unit in @station.fleet {
    invariant cost.energy == fuel_bill(self, at, end)
    invariant cost.running == running_bill(self, at, end)
    invariant cost.starts == starts_bill(self, at, end)

    for hour, activity in @schedules[at][..end] {
      invariant cost.energy == fuel_bill(self, at, end) + fuel_charge(unit, @schedules[at][..hour])
      invariant cost.running
        == running_bill(self, at, end) + running_charge(unit, @schedules[at][..hour])

      :running(output) = activity else continue
      cost.energy += output * unit.energy_cost
      cost.running += unit.running_cost
    }

    orders = @orders_before(at, end)
    for done, order in orders {
      invariant cost.starts == starts_bill(self, at, end) + starts_charge(unit, orders[..done])

      if order.action is :start(heat) { cost.starts += unit.start(heat).cost }
    }
  }

  cost
}

// What a plan should have as little of as it can, the most important first.
pub type Aim = shortfall | surplus | missing_reserve | cost

// In megawatt-hours, or for the cost, in cents.
pub fn Plan.amount_before(self, aim: Aim, end: Size) -> Int {
  require end <= @station.demand.size
  spec fleet = @station.fleet
  spec counted = range_list(0, end)
  claim if aim is :shortfall { result == counted.sum(hour => max(-excess(self, hour), 0)) }
  claim if aim is :surplus { result == counted.sum(hour => max(excess(self, hour), 0)) }
  claim if aim is :missing_reserve {
    result
      == counted.sum(hour => hours.worst_gap(ratings(self, hour), column(self, hour), fleet.size))
  }

  claim if aim is :cost {
    result
      == fuel_bill(self, fleet.size, end)
        + running_bill(self, fleet.size, end)
        + starts_bill(self, fleet.size, end)
  }

  match aim {
    :shortfall => @hours_before(end).sum(hour => hour.balance.shortfall)
    :surplus => @hours_before(end).sum(hour => hour.balance.surplus)
    :missing_reserve => @hours_before(end).sum(hour => hour.trip.missing_reserve())
    :cost => @cost_before(end).total()
  }
}

pub fn Plan.amount(self, aim: Aim) -> Int {
  claim result == @amount_before(aim, @station.demand.size)

  @amount_before(aim, @station.demand.size)
}

// Of two plans, the one with the lower score is the better.
pub fn Plan.score(self) -> List<Int> { Aim.all.map(aim => @amount(aim)) }
