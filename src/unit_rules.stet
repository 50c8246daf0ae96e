// The rules that a unit's schedule has to keep, for the proofs. They look back over the schedule,
// as someone who's checking the sheet would, and use none of the code that steps through it.
part of units

pub spec fn keeps_rules(unit: Unit, schedule: [Activity]) -> Bool {
  every hour in 0..schedule.size { keeps_rules_at(unit, schedule, hour) }
}

spec fn keeps_rules_at(unit: Unit, schedule: [Activity], hour: Int) -> Bool {
  keeps_range(unit, schedule[hour])
    and keeps_ramp(unit, previous(unit, schedule, hour), schedule[hour])
    and keeps_min_on(unit, schedule, hour)
    and keeps_min_off(unit, schedule, hour)
    and keeps_warm_up(unit, schedule, hour)
    and sees_start_through(unit, schedule, hour)
    and starts_in_time(unit, schedule, hour)
}

spec fn keeps_range(unit: Unit, now: Activity) -> Bool {
  if now is :running(output) { unit.min_output <= output <= unit.max_output } else { true }
}

spec fn keeps_ramp(unit: Unit, before: Activity, now: Activity) -> Bool {
  match (before, now) {
    (:running(from), :running(to)) => -unit.ramp <= to - from <= unit.ramp
    (:running(output), _) | (_, :running(output)) => output <= max(unit.ramp, unit.min_output)
    else => true
  }
}

spec fn keeps_min_on(unit: Unit, schedule: [Activity], hour: Int) -> Bool {
  if previous(unit, schedule, hour) is :running(_) and schedule[hour] is not :running(_) {
    schedule[hour] is :off and hours_on(unit, schedule, hour) >= unit.min_on
  } else {
    true
  }
}

spec fn keeps_min_off(unit: Unit, schedule: [Activity], hour: Int) -> Bool {
  if previous(unit, schedule, hour) is :off and schedule[hour] is not :off {
    hours_off(unit, schedule, hour) >= unit.min_off
  } else {
    true
  }
}

spec fn keeps_warm_up(unit: Unit, schedule: [Activity], hour: Int) -> Bool {
  if previous(unit, schedule, hour) is not :running(_) and schedule[hour] is :running(_) {
    warmed = hours_warming(schedule, hour)
    warmed == warm_up_needed(unit, schedule, hour - warmed)
  } else {
    true
  }
}

// A start isn't called off, and a unit that's warm isn't held back.
spec fn sees_start_through(unit: Unit, schedule: [Activity], hour: Int) -> Bool {
  warmed = hours_warming(schedule, hour)
  match schedule[hour] {
    :off => previous(unit, schedule, hour) is not :warming
    :warming => warmed < warm_up_needed(unit, schedule, hour - warmed)
    :running(_) => true
  }
}

// A start is only ordered if it gives power before the schedule ends.
spec fn starts_in_time(unit: Unit, schedule: [Activity], hour: Int) -> Bool {
  if previous(unit, schedule, hour) is :off and schedule[hour] is not :off {
    hour + warm_up_needed(unit, schedule, hour) < schedule.size
  } else {
    true
  }
}

// For a start that's ordered in `hour`, or that's under way as the schedule begins.
spec fn warm_up_needed(unit: Unit, schedule: [Activity], hour: Int) -> Int {
  if hour == 0 and unit.state is :warming(hours_left) { return hours_left }
  is_cold = hours_off(unit, schedule, hour) >= unit.cold_after
  if is_cold { unit.cold_start.warm_up } else { unit.hot_start.warm_up }
}

pub spec fn previous(unit: Unit, schedule: [Activity], hour: Int) -> Activity {
  if hour > 0 { return schedule[hour - 1] }
  match unit.state {
    :off(_) => :off
    :warming(_) => :warming
    :running(_, output) => :running(output)
  }
}

// Each of these three counts the unbroken hours just before `hour`.
spec fn hours_on(unit: Unit, schedule: [Activity], hour: Int) -> Int {
  if hour <= 0 {
    return if unit.state is :running(hours, _) { hours } else { 0 }
  }

  if schedule.get(hour - 1) is some(:running(_)) {
    hours_on(unit, schedule, hour - 1) + 1
  } else {
    0
  }
}

pub spec fn hours_off(unit: Unit, schedule: [Activity], hour: Int) -> Int {
  if hour <= 0 {
    return if unit.state is :off(hours) { hours } else { 0 }
  }

  if schedule.get(hour - 1) is some(:off) { hours_off(unit, schedule, hour - 1) + 1 } else { 0 }
}

pub spec fn hours_warming(schedule: [Activity], hour: Int) -> Int {
  if hour <= 0 { return 0 }
  if schedule.get(hour - 1) is some(:warming) { hours_warming(schedule, hour - 1) + 1 } else { 0 }
}

// Whether `state` sums up the schedule before `hour`.
pub spec fn describes(state: State, unit: Unit, schedule: [Activity], hour: Int) -> Bool {
  before = previous(unit, schedule, hour)
  match state {
    :off(hours) => before is :off and hours == hours_off(unit, schedule, hour)
    :running(hours, output) =>
      before == :running(output) and hours == hours_on(unit, schedule, hour)
    :warming(hours_left) => {
      warmed = hours_warming(schedule, hour)
      before is :warming and warmed + hours_left == warm_up_needed(unit, schedule, hour - warmed)
    }
  }
}
