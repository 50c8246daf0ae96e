// A quick plan by rule of thumb: run the cheapest units that cover demand and a reserve, and load
// the cheapest first. It always keeps the units' rules and notices, but may be far from the best.
import ./outlooks { Prospect, Window, can_keep }
import ./plans { Plan, Station }
import ./units { Activity, State, Unit }

// What a unit is to do in an hour, before the load is shared.
type Duty = off | warming | running(low: Int, high: Int)

// Capacity is no use if it can't ramp in time, so it may pay to run this much more, in percent.
const margins = [0, 10, 20, 40, 80]

// The notices have to be ones that the units can keep.
pub fn quick_plan(station: Station) -> Plan {
  claim result.station == station

  ahead = fleet_outlooks(station)
  candidates = margins.map(margin => plan_with_margin(station, ahead, margin))
  candidates.min_by(plan => plan.score()) else panic("there's a plan for each margin")
}

fn fleet_outlooks(station: Station) -> List<List<Prospect>> {
  List.filled_by(station.fleet.size, at => outlooks.outlook(station, at, station.demand.size))
}

fn plan_with_margin(station: Station, ahead: [List<Prospect>], margin: Int) -> Plan {
  claim result.station == station

  fleet = station.fleet
  cheapest_first = List.filled_by(fleet.size, at => at).sorted_by(at => full_load_price(fleet[at]))
  wanted = wanted_hours(station, ahead, margin, cheapest_first)

  var states = fleet.map(unit => unit.state)
  var schedules = List.filled(fleet.size, List<Activity>())
  for hour, demand in station.demand {
    duties = List.filled_by(
      fleet.size,
      at => duty(fleet[at], states[at], wanted[at][hour..], ahead[at][hour..]),
    )
    for at, activity in share_load(demand, duties, cheapest_first) {
      states[at] = fleet[at].next_state(states[at], activity) else panic("a duty can be done")
      schedules[at].push(activity)
    }
  }

  Plan.of(station, schedules) else panic("each hour was allowed")
}

fn full_load_price(unit: Unit) -> Int {
  unit.energy_cost + unit.running_cost / max(unit.max_output, 1)
}

// For each unit and hour, whether the cheaper units are too few to meet demand after a trip.
fn wanted_hours(
  station: Station,
  ahead: [List<Prospect>],
  margin: Int,
  cheapest_first: [Int],
) -> List<List<Bool>> {
  var wanted = List.filled(station.fleet.size, List<Bool>())
  for hour, demand in station.demand {
    var capacity = 0, largest = 0
    for at in cheapest_first {
      wanted[at].push(capacity - largest < demand + demand * margin / 100)
      window = ahead[at][hour].window else continue
      capacity += window.high
      largest = max(largest, window.high)
    }
  }

  wanted
}

// The unit starts and stops as it's wanted, unless that would lead to a broken notice. `wanted` and
// `ahead` begin with this hour.
fn duty(unit: Unit, state: State, wanted: [Bool], ahead: [Prospect]) -> Duty {
  outputs = outlooks.outputs(unit, ahead[0].window, state)
  match state {
    :off(hours) => {
      warm_up = unit.start(unit.heat_after(hours)).warm_up
      is_wanted = warm_up < wanted.size and wanted[warm_up]
      can_start = hours >= unit.min_off and can_keep(unit, ahead, :warming(warm_up))
      can_wait = ahead[0].until_run > 0 and can_keep(unit, ahead[1..], :off(hours + 1))
      if can_wait and not (is_wanted and can_start) { :off } else { duty_after(warm_up, outputs) }
    }
    :warming(hours_left) => duty_after(hours_left, outputs)
    :running(hours, output) => {
      can_stop = hours >= unit.min_on and output <= unit.edge_output() and ahead[0].can_stop
      time_away = max(unit.min_off, 1) + unit.cold_start.warm_up
      if can_stop and (outputs is none or not wanted.first_items(time_away).has(true)) {
        return :off
      }

      duty_after(0, outputs)
    }
  }
}

// For a unit that gives power after `warm_up` more hours.
fn duty_after(warm_up: Int, outputs: Window?) -> Duty {
  if warm_up > 0 { return :warming }
  window = outputs else panic("the unit only goes where it can keep its notices")
  :running(window.low, window.high)
}

fn share_load(demand: Int, duties: [Duty], cheapest_first: [Int]) -> List<Activity> {
  var unmet = demand - duties.sum(each_duty => if each_duty is :running(low, _) { low } else { 0 })
  var activities = List.filled(duties.size, Activity.off)
  for at in cheapest_first {
    activities[at] = match duties[at] {
      :off => :off
      :warming => :warming
      :running(low, high) => {
        extra = unmet.clamp(0, high - low)
        unmet -= extra
        :running(low + extra)
      }
    }
  }

  activities
}
