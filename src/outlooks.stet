// Looks ahead, to tell from where a unit can still keep its notices without breaking its own rules.
//
// It works back from the last hour, and does a fixed amount of work for each, however large the
// unit's figures are.
part outlook_rules

import ./notices { Restriction }
import ./plans { Station }
import ./units { Activity, Heat, State, Unit }

// The outputs from `low` to `high`, for a unit that has been running for at least `hours_on`.
pub data Window { low: Int, high: Int, hours_on: Size = 0 }

fn Window.within(self, low: Int, high: Int) -> Window? {
  narrowed = Window { ..self, low: max(@low, low), high: min(@high, high) }
  if narrowed.low <= narrowed.high { narrowed } else { none }
}

// What a unit may do in one hour, so as to keep the notices for that hour and all of the later
// ones. An outlook is a list of these, which begins with the present hour and ends with one for the
// end of the forecast. Each `until` counts the hours from this one, and stops at that end.
pub data Prospect {
  window: Window?,  // if it may run
  can_stop: Bool = true,
  until_run: Size = 0,         // the next hour in which it must run
  until_out: Size = 0,         // the next in which it's out
  until_hot_start: Size = 0,   // the next in which a hot start may be ordered
  until_cold_start: Size = 0,  // the same for a cold one
}

const end_of_forecast = Prospect { window: Window { low: 0, high: 1_000_000 } }

// The unit's outlook as the forecast begins, if only its first `hour_count` hours are looked at.
pub fn outlook(station: Station, unit_index: Size, hour_count: Size) -> List<Prospect> {
  require unit_index < station.fleet.size
  claim result.size == hour_count + 1 and is_outlook(result, station, unit_index, 0)

  unit = station.fleet[unit_index]
  var prospects = List.filled(hour_count + 1, end_of_forecast)
  for hour in reverse 0..hour_count {
    invariant prospects.size == hour_count + 1 and is_outlook(prospects, station, unit_index, hour)

    prospects[hour] =
      prospect_before(unit, station.notices.restriction(unit_index, hour), prospects[hour + 1..])
  }

  prospects
}

fn prospect_before(unit: Unit, restriction: Restriction, later: [Prospect]) -> Prospect {
  next = later[0]
  window = window_before(unit, restriction, next)
  can_start_hot = can_order(unit, :hot, restriction, window, later)
  can_start_cold = can_order(unit, :cold, restriction, window, later)
  Prospect {
    window,
    can_stop: restriction.allows(:off) and can_keep(unit, later, :off(1)),
    until_run: if restriction.must_run { 0 } else { next.until_run + 1 },
    until_out: if restriction.is_out { 0 } else { next.until_out + 1 },
    until_hot_start: if can_start_hot { 0 } else { next.until_hot_start + 1 },
    until_cold_start: if can_start_cold { 0 } else { next.until_cold_start + 1 },
  }
}

// A unit that runs in this hour has to run on in the next, or else stop. One window is enough for
// both: if any unit may run on, then so may one that could stop, by idling at its minimum.
fn window_before(unit: Unit, restriction: Restriction, next: Prospect) -> Window? {
  if restriction.is_out { return none }
  stopping = Window {
    low: unit.min_output,
    high: unit.edge_output(),
    hours_on: max(unit.min_on - 1, 0),
  }

  var window: Window? = if next.can_stop { stopping } else { none }
  if next.window is some(ahead) {
    running_on = Window {
      low: ahead.low - unit.ramp,
      high: ahead.high + unit.ramp,
      hours_on: max(ahead.hours_on - 1, 0),
    }

    window = running_on.joined(window else running_on)
  }

  (try window).within(
    max(unit.min_output, restriction.least),
    min(unit.max_output, restriction.most),
  )
}

fn Window.joined(self, other: Window) -> Window {
  Window {
    low: min(@low, other.low),
    high: max(@high, other.high),
    hours_on: min(@hours_on, other.hours_on),
  }
}

// Whether a start may be ordered in the hour that has this restriction and this window.
fn can_order(
  unit: Unit,
  heat: Heat,
  restriction: Restriction,
  window: Window?,
  later: [Prospect],
) -> Bool {
  warm_up = unit.start(heat).warm_up
  if warm_up == 0 { return outputs(unit, window, :warming(0)) is not none }
  restriction.allows(:warming) and can_keep(unit, later, :warming(warm_up - 1))
}

// The part of an hour's window that the unit can reach from `state`, if it runs in that hour.
pub fn outputs(unit: Unit, window: Window?, state: State) -> Window? {
  open = try window
  (hours_on, low, high) = match state {
    :running(hours, output) => (hours, output - unit.ramp, output + unit.ramp)
    :off(_) | :warming(_) => (0, unit.min_output, unit.edge_output())
  }

  if hours_on >= open.hours_on { open.within(low, high) } else { none }
}

// Whether the unit can keep all of the notices that `ahead` is the outlook for, from `state`.
pub fn can_keep(unit: Unit, ahead: [Prospect], state: State) -> Bool {
  require ahead.size > 0

  (now, end) = (ahead[0], ahead.size - 1)
  match state {
    :running(hours, output) => outputs(unit, now.window, state) is not none
      or (now.can_stop and hours >= unit.min_on and output <= unit.edge_output())
    :warming(hours_left) => {
      ready = min(hours_left, end)
      ready <= min(now.until_run, now.until_out)
        and outputs(unit, ahead[ready].window, state) is not none
    }
    :off(hours) => {
      // It may wait for a start until it must run. If it never must, the end counts as that start.
      rested = (unit.min_off - hours).clamp(0, end)
      cooled = (unit.cold_after - hours).clamp(rested, end)
      hot_start = rested + ahead[rested].until_hot_start
      cold_start = cooled + ahead[cooled].until_cold_start
      (hot_start < cooled and hot_start <= now.until_run) or cold_start <= now.until_run
    }
  }
}

// A unit that must have broken a notice by the end of `hour`, whatever it does.
pub data Impasse { unit: Size, hour: Size }

// Finds the first unit that can't keep its notices, and the first hour by which it can't.
pub fn first_impasse(station: Station) -> Impasse? {
  claim if result is some(impasse) {
    impasse.unit < station.fleet.size
      and impasse.hour < station.demand.size
      and must_break_notice(station, impasse.unit, impasse.hour + 1)
  }

  hour_count = station.demand.size
  for unit in 0..station.fleet.size {
    if can_keep_for(station, unit, hour_count) { continue }
    return Impasse {
      unit,
      hour: (hour_count - 1).partition_point(hour => can_keep_for(station, unit, hour + 1)),
    }
  }

  none
}

fn can_keep_for(station: Station, unit_index: Size, hour_count: Size) -> Bool {
  require unit_index < station.fleet.size
  claim result or must_break_notice(station, unit_index, hour_count)

  unit = station.fleet[unit_index]
  ahead = outlook(station, unit_index, hour_count)
  prove every schedule: List<Activity> {
    if is_way_through(station, unit_index, hour_count, schedule) {
      can_keep(unit, ahead, unit.state)
    }
  } by {
    allows_schedule(ahead, station, unit_index, schedule, 0, unit.state)
  }

  can_keep(unit, ahead, unit.state)
}
