// A quick plan by rule of thumb: run the cheapest units that cover demand and a reserve, and load
// the cheapest first. It always keeps the units' rules, but may be far from the best.
import ./plans { Plan, Station }
import ./units { Activity, State, Unit }

// What a unit is to do in an hour, before the load is shared.
type Duty = off | warming | running(low: Int, high: Int)

// Capacity is no use if it can't ramp in time, so it may pay to run this much more, in percent.
const margins = [0, 10, 20, 40, 80]

pub fn quick_plan(station: Station) -> Plan {
  claim result.station == station

  candidates = margins.map(margin => plan_with_margin(station, margin))
  candidates.min_by(plan => plan.score()) else panic("there's a plan for each margin")
}

fn plan_with_margin(station: Station, margin: Int) -> Plan {
  claim result.station == station

  fleet = station.fleet
  cheapest_first = List.filled_by(fleet.size, at => at).sorted_by(at => full_load_price(fleet[at]))
  wanted = wanted_hours(station, margin, cheapest_first)

  var states = fleet.map(unit => unit.state)
  var schedules = List.filled(fleet.size, List<Activity>())
  for hour, demand in station.demand {
    duties = List.filled_by(fleet.size, at => duty(fleet[at], states[at], wanted[at][hour..]))
    for at, activity in share_load(demand, duties, cheapest_first) {
      states[at] = fleet[at].next_state(states[at], activity) else panic("a duty can be done")
      schedules[at].push(activity)
    }
  }

  Plan.of(station, schedules) else panic("each hour was allowed")
}

fn full_load_price(unit: Unit) -> Int {
  unit.energy_cost + unit.running_cost / max(unit.max_output, 1)
}

// For each unit and hour, whether the cheaper units are too few to meet demand after a trip.
fn wanted_hours(station: Station, margin: Int, cheapest_first: [Int]) -> List<List<Bool>> {
  var wanted = List.filled(station.fleet.size, List<Bool>()), capacity = 0, largest = 0
  for at in cheapest_first {
    wanted[at] = station.demand.map(demand => capacity - largest < demand + demand * margin / 100)
    capacity += station.fleet[at].max_output
    largest = max(largest, station.fleet[at].max_output)
  }

  wanted
}

// `wanted` begins with this hour.
fn duty(unit: Unit, state: State, wanted: [Bool]) -> Duty {
  match state {
    :off(hours) => {
      warm_up = unit.start(unit.heat_after(hours)).warm_up
      should_start = hours >= unit.min_off and warm_up < wanted.size and wanted[warm_up]
      if should_start { starting_duty(unit, warm_up) } else { :off }
    }
    :warming(hours_left) => starting_duty(unit, hours_left)
    :running(hours, output) => {
      can_stop = hours >= unit.min_on and output <= unit.edge_output()
      time_away = max(unit.min_off, 1) + unit.cold_start.warm_up
      if can_stop and not wanted.first_items(time_away).has(true) { return :off }
      :running(max(output - unit.ramp, unit.min_output), min(output + unit.ramp, unit.max_output))
    }
  }
}

fn starting_duty(unit: Unit, hours_left: Int) -> Duty {
  if hours_left > 0 { return :warming }
  :running(unit.min_output, min(unit.edge_output(), unit.max_output))
}

fn share_load(demand: Int, duties: [Duty], cheapest_first: [Int]) -> List<Activity> {
  var unmet = demand - duties.sum(each_duty => if each_duty is :running(low, _) { low } else { 0 })
  var activities = List.filled(duties.size, Activity.off)
  for at in cheapest_first {
    activities[at] = match duties[at] {
      :off => :off
      :warming => :warming
      :running(low, high) => {
        extra = unmet.clamp(0, high - low)
        unmet -= extra
        :running(low + extra)
      }
    }
  }

  activities
}
