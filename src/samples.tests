// Units and stations for the tests to share.
import random
import ./notices { Kind, Notice, Notices }
import ./outlooks
import ./plans { Aim, Plan, Station }
import ./solver/branching { Ending }
import ./units { Activity, Start, State, Unit }

pub const units_header = "name,min_mw,max_mw,ramp_mw,min_on,min_off,cost_per_mwh,cost_per_hour,"
  + "hot_cost,hot_warm_up,cold_cost,cold_warm_up,cold_after,state,hours,output_mw\n"

// Enough work to settle every aim of a small station.
pub const ample = 1_000_000_000

// A unit that's off, and that nothing but its maximum holds back.
pub fn nimble() -> Unit {
  Unit {
    name: "Nimble",
    min_output: 0,
    max_output: 100,
    ramp: 100,
    min_on: 0,
    min_off: 0,
    energy_cost: 1000,
    running_cost: 0,
    hot_start: Start { cost: 0, warm_up: 0 },
    cold_start: Start { cost: 0, warm_up: 0 },
    cold_after: 0,
    state: :off(10),
  }
}

// Reads a schedule such as "- w 50", which is off, warming and then running at 50 MW.
pub fn schedule(text: Str) -> List<Activity> { text.words().map(word => activity(word)) }

fn activity(word: Str) -> Activity {
  if word == "-" { return :off }
  if word == "w" { return :warming }
  :running(word.to_int() else panic("not an output"))
}

// A notice for the fleet's first unit.
pub fn notice(kind: Kind, first: Size, last: Size) -> Notice {
  Notice { unit: 0, kind, first, last }
}

// A station with small, odd figures, such as no ramp at all or a cold start that's the quicker one.
pub fn odd_station(seed: Int, unit_count: Size, hour_count: Size) -> Station {
  var rng = random.new(seed), fleet = List<Unit>(), demand = List<units.Megawatts>()
  for _ in 0..unit_count { fleet.push(odd_unit(edit rng)) }
  peak = rng.between(1, fleet.sum(unit => unit.max_output) + 1)
  for _ in 0..hour_count { demand.push(rng.between(0, peak)) }
  Station { fleet, demand }
}

fn odd_unit(edit rng: random.Rng) -> Unit {
  min_output = rng.between(0, 2)
  max_output = min_output + rng.between(0, 4)
  Unit {
    name: "Odd",
    min_output,
    max_output,
    ramp: rng.between(0, 4),
    min_on: rng.between(0, 3),
    min_off: rng.between(0, 2),
    energy_cost: rng.between(0, 9),
    running_cost: rng.between(0, 9),
    hot_start: Start { cost: rng.between(0, 9), warm_up: rng.between(0, 1) },
    cold_start: Start { cost: rng.between(0, 20), warm_up: rng.between(0, 2) },
    cold_after: rng.between(0, 4),
    state: match rng.below(5) {
      0 | 1 => State.off(rng.between(0, 4))
      2 => State.warming(rng.between(0, 2))
      else => State.running(rng.between(0, 3), rng.between(min_output, max_output))
    },
  }
}

// Units that are huge but have a range of a few megawatts, and demands that some of them nearly
// meet. That strains the search's floating point.
pub fn narrow_station(seed: Int) -> Station {
  var rng = random.new(seed), station = odd_station(seed, 3, 8)
  for edit unit in station.fleet {
    base = rng.between(100_000, 300_000)
    unit = Unit {
      ..unit,
      min_output: unit.min_output + base,
      max_output: unit.max_output + base,
      state: if unit.state is :running(hours, output) {
        :running(hours, output + base)
      } else {
        unit.state
      },
    }
  }

  for edit demand in station.demand {
    for unit in station.fleet {
      if rng.chance(0.5) { demand += unit.min_output }
    }
  }

  station
}

// Some of the unit's times become long ones, of up to `most` hours.
pub fn with_long_times(take unit: Unit, most: Int, seed: Int) -> Unit {
  var rng = random.new(seed)
  if rng.chance(0.4) { unit.min_on = rng.between(0, most) }
  if rng.chance(0.4) { unit.min_off = rng.between(0, most) }
  if rng.chance(0.4) { unit.cold_after = rng.between(0, most) }
  if rng.chance(0.4) { unit.hot_start.warm_up = rng.between(0, most) }
  if rng.chance(0.4) { unit.cold_start.warm_up = rng.between(0, most) }
  unit
}

// Short notices for the most part, which may well be impossible to keep.
pub fn odd_notices(station: Station, count: Size, seed: Int) -> List<Notice> {
  var rng = random.new(seed), list = List<Notice>()
  for _ in 0..count {
    (unit, first) = (rng.below(station.fleet.size), rng.below(station.demand.size))
    last = min(first + rng.below(if rng.chance(0.7) { 2 } else { 8 }), station.demand.size - 1)
    megawatts = rng.between(0, station.fleet[unit].max_output + 1)
    kinds: List<Kind> = [:out, :out, :max(megawatts), :max(megawatts), :run(megawatts), :run(none)]
    list.push(Notice { unit, kind: kinds[rng.below(kinds.size)], first, last })
  }

  list
}

// Tries so many odd notices, and keeps each that leaves the station with a plan.
pub fn with_notices(take station: Station, count: Size, seed: Int) -> Station {
  for candidate in odd_notices(station, count, seed) {
    noticed = Station { ..station, notices: Notices.of(station.notices.list + [candidate]) }
    if outlooks.first_impasse(noticed) is none { station = noticed }
  }

  station
}

// A whole day of units with hundreds of megawatts. The first `slow_count` are held back by their
// ramp rates, and the rest aren't. Demand may be too low for them at night, or too high by day.
pub fn day_station(seed: Int, slow_count: Size, fast_count: Size) -> Station {
  var rng = random.new(seed), fleet = List<Unit>()
  for at in 0..slow_count + fast_count { fleet.push(large_unit(at < slow_count, edit rng)) }
  capacity = fleet.sum(unit => unit.max_output)
  (night, peak) = (capacity * rng.between(10, 40) / 100, capacity * rng.between(45, 105) / 100)
  demand = List.filled_by(24, hour => {
    daylight = min(hour, 24 - hour)
    units.Megawatts(night + (peak - night) * daylight / 12 + rng.between(0, 40))
  })

  Station { fleet, demand }
}

fn large_unit(is_slow: Bool, edit rng: random.Rng) -> Unit {
  min_output = rng.between(30, 150)
  max_output = min_output + if is_slow { rng.between(60, 120) } else { rng.between(50, 250) }
  Unit {
    name: "Large",
    min_output,
    max_output,
    ramp: if is_slow { rng.between(10, 30) } else { max_output },
    min_on: rng.between(1, 3),
    min_off: rng.between(1, 2),
    energy_cost: rng.between(2000, 5000),
    running_cost: rng.between(10_000, 100_000),
    hot_start: Start { cost: rng.between(10_000, 500_000), warm_up: rng.between(0, 1) },
    cold_start: Start { cost: rng.between(500_000, 1_000_000), warm_up: rng.between(0, 2) },
    cold_after: rng.between(0, 3),
    state: match rng.below(4) {
      0 => State.off(rng.between(0, 4))
      1 => State.warming(rng.between(0, 2))
      else => State.running(rng.between(0, 3), rng.between(min_output, max_output))
    },
  }
}

// Each unit does something at random that its rules allow, and starts only if it will come on.
pub fn random_plan(station: Station, seed: Int) -> Plan {
  var rng = random.new(seed), schedules = List<List<Activity>>()
  for unit in station.fleet {
    var state = unit.state, schedule = List<Activity>()
    for hour in 0..station.demand.size {
      var choices: List<Activity> = [:off, :off, :off, :warming]
      for megawatts in 0..=unit.max_output { choices.push(:running(megawatts)) }
      choices.retain(choice => match unit.next_state(state, choice) {
        none => false
        some(:warming(left)) => state is :warming(_) or hour + left + 1 < station.demand.size
        else => true
      })

      choice = rng.choice(choices) else panic("a unit can always do something")
      state = unit.next_state(state, choice) else panic("that was allowed")
      schedule.push(choice)
    }

    schedules.push(schedule)
  }

  Plan.of(station, schedules) else panic("each hour was allowed")
}

// The same plan, under those of so many odd notices that it happens to keep.
pub fn under_kept_notices(plan: Plan, count: Size, seed: Int) -> Plan {
  kept = odd_notices(plan.station, count, seed)
    .filter(odd => Notices.of([odd]).allow(odd.unit, plan.schedules[odd.unit]))
  Plan.of(Station { ..plan.station, notices: Notices.of(kept) }, plan.schedules)
    else panic("it keeps them")
}

// An ending for each aim, with these bounds.
pub fn endings_at(bounds: [Int], cut_short: [Aim] = []) -> List<Ending> {
  Aim.all.map(aim => Ending { bound: bounds[Int(aim)], is_finished: not cut_short.has(aim) })
}
