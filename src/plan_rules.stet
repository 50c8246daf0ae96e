// What's true of a plan's hours, orders and cost, for the proofs. It's read off the schedules, as
// someone who's checking the sheet would, and uses none of the code that works those out.
part of plans

// Each unit has a schedule for the whole forecast, which keeps its rules and its notices.
pub spec fn can_all_follow(station: Station, schedules: [List<Activity>]) -> Bool {
  schedules.size == station.fleet.size and every at, schedule in schedules {
    schedule.size == station.demand.size
      and units.keeps_rules(station.fleet[at], schedule)
      and notices.keeps_notices(station.notices.list, at, schedule)
  }
}

// What each unit does in that hour.
pub spec fn column(plan: Plan, hour: Int) -> [Activity] {
  require 0 <= hour < plan.station.demand.size

  plan.schedules.map(schedule => schedule[hour])
}

// What each unit can be counted on for in that hour.
pub spec fn ratings(plan: Plan, hour: Int) -> [Rating] {
  require 0 <= hour < plan.station.demand.size

  range_list(0, plan.station.fleet.size).map(at => plan.station.rating(at, hour))
}

pub spec fn is_true_of_hour(standing: Hour, plan: Plan, hour: Int) -> Bool {
  require 0 <= hour < plan.station.demand.size

  (fleet, activities) = (ratings(plan, hour), column(plan, hour))
  hours.is_balanced(standing.balance, plan.station.demand[hour], activities)
    and standing.is_secure
      == (standing.balance.shortfall == 0 and hours.survives_any_trip(fleet, activities))
    and hours.is_worst_trip(standing.trip, fleet, activities)
}

// After a trip, each unit could give all that it's counted on for, and break no notice in that
// hour.
pub proof fn cover_breaks_no_notice(plan: Plan, hour: Size, at: Size, raised: Megawatts) {
  require hour < plan.station.demand.size and at < plan.station.fleet.size

  spec planned = plan.schedules[at][hour]
  claim if planned.output() < raised <= hours.reach(ratings(plan, hour)[at], planned) {
    notices.keeps_notices_at(plan.station.notices.list, at, hour, :running(raised))
  }
}

// How far the units' output is above demand, which is negative in an hour that's short.
pub spec fn excess(plan: Plan, hour: Int) -> Int {
  require 0 <= hour < plan.station.demand.size

  hours.generation(column(plan, hour)) - plan.station.demand[hour]
}

pub spec fn order_at(unit: Unit, schedule: [Activity], hour: Int) -> Action? {
  now = schedule.get(hour) else return none
  is_cold = units.hours_off(unit, schedule, hour) >= unit.cold_after
  match (units.previous(unit, schedule, hour), now) {
    (:running(_), :off) => Action.stop
    (:off, :warming | :running(_)) => Action.start(if is_cold { :cold } else { :hot })
    else => none
  }
}

// All of the orders for the hours before `end`, the earliest first.
pub spec fn orders_before(unit: Unit, schedule: [Activity], end: Size) -> [Order] {
  if end == 0 { return [] }
  earlier = orders_before(unit, schedule, end - 1)
  action = order_at(unit, schedule, end - 1) else return earlier
  earlier + [Order { hour: end - 1, action }]
}

// Ending the sheet early drops the later orders, and adds, loses or changes no other.
pub proof fn early_end_keeps_orders(unit: Unit, schedule: [Activity], end: Size, whole: Size) {
  require end <= whole
  claim orders_before(unit, schedule, end)
    == orders_before(unit, schedule, whole).filter(order => order.hour < end)
}

// Nor does it change how any hour stands.
pub proof fn early_end_keeps_hours(plan: Plan, end: Size) {
  require end <= plan.station.demand.size
  claim plan.hours_before(end) == plan.hours_before(plan.station.demand.size)[..end]
}

// A shift that gives a start order, and waits for as long as the sheet says, gets power then and no
// sooner.
pub proof fn power_comes_when_promised(unit: Unit, schedule: [Activity], hour: Size, heat: Heat) {
  require units.keeps_rules(unit, schedule)
  require order_at(unit, schedule, hour) == :start(heat)

  spec promised = hour + unit.start(heat).warm_up
  claim promised < schedule.size and schedule[promised] is :running(_)
  claim every waiting in hour..promised { schedule[waiting] is :warming }

  warms_until_ready(unit, schedule, hour, heat, unit.start(heat).warm_up)
}

proof fn warms_until_ready(unit: Unit, schedule: [Activity], hour: Size, heat: Heat, waited: Size) {
  require units.keeps_rules(unit, schedule)
  require order_at(unit, schedule, hour) == :start(heat)
  require waited <= unit.start(heat).warm_up
  claim units.hours_warming(schedule, hour + waited) == waited
  claim every waiting in hour..hour + waited { schedule[waiting] is :warming }

  if waited > 0 { warms_until_ready(unit, schedule, hour, heat, waited - 1) }
}

// Each of these three is a line of the sheet's cost table, for the first `count` units in the hours
// before `end`.
pub spec fn fuel_bill(plan: Plan, count: Int, end: Size) -> Int {
  range_list(0, count).sum(at => fuel_charge(plan.station.fleet[at], plan.schedules[at][..end]))
}

pub spec fn running_bill(plan: Plan, count: Int, end: Size) -> Int {
  range_list(0, count).sum(at => running_charge(plan.station.fleet[at], plan.schedules[at][..end]))
}

pub spec fn starts_bill(plan: Plan, count: Int, end: Size) -> Int {
  range_list(0, count).sum(at => {
    unit = plan.station.fleet[at]
    starts_charge(unit, orders_before(unit, plan.schedules[at], end))
  })
}

spec fn fuel_charge(unit: Unit, schedule: [Activity]) -> Int {
  schedule.sum(activity => if activity is :running(output) { output * unit.energy_cost } else { 0 })
}

spec fn running_charge(unit: Unit, schedule: [Activity]) -> Int {
  schedule.sum(activity => if activity is :running(_) { unit.running_cost } else { 0 })
}

spec fn starts_charge(unit: Unit, orders: [Order]) -> Int {
  orders.sum(order => match order.action {
    :start(:hot) => unit.hot_start.cost
    :start(:cold) => unit.cold_start.cost
    :stop => 0
  })
}
