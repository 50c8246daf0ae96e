// The proof that an outlook never rules out a schedule that keeps the unit's rules and notices.
part of outlooks

// Whatever the unit does within its own rules, it breaks a notice in the first `hour_count` hours.
pub spec fn must_break_notice(station: Station, unit_index: Size, hour_count: Int) -> Bool {
  require unit_index < station.fleet.size

  every schedule: List<Activity> {
    not is_way_through(station, unit_index, hour_count, schedule)
  }
}

spec fn is_way_through(
  station: Station,
  unit_index: Size,
  hour_count: Int,
  schedule: [Activity],
) -> Bool {
  require unit_index < station.fleet.size

  schedule.size >= hour_count
    and units.keeps_rules(station.fleet[unit_index], schedule)
    and every hour in 0..hour_count {
      notices.keeps_notices_at(station.notices.list, unit_index, hour, schedule[hour])
    }
}

// Each prospect from `first` on was worked out from those after it.
spec fn is_outlook(prospects: [Prospect], station: Station, unit_index: Size, first: Int) -> Bool {
  require unit_index < station.fleet.size and first >= 0

  unit = station.fleet[unit_index]
  prospects.size > 0
    and prospects[prospects.size - 1] == end_of_forecast
    and every hour in first..prospects.size - 1 {
      restriction = station.notices.restriction(unit_index, hour)
      comes_first(prospects[hour..], unit, restriction)
    }
}

spec fn comes_first(ahead: [Prospect], unit: Unit, restriction: Restriction) -> Bool {
  ahead.size > 1
    and prospect_before(unit, restriction, ahead[1..]) returns _
    and prospect_before(unit, restriction, ahead[1..]) == ahead[0]
}

// If one hour's activity leads to a state that can keep the notices, so can the state before it.
proof fn allows_step(
  unit: Unit,
  restriction: Restriction,
  ahead: [Prospect],
  state: State,
  activity: Activity,
  next: State,
) {
  require comes_first(ahead, unit, restriction)
  require restriction.allows(activity)
  require unit.next_state(state, activity) returns _ and unit.next_state(state, activity) == next
  require can_keep(unit, ahead[1..], next)
  claim can_keep(unit, ahead, state)
}

proof fn allows_schedule(
  prospects: [Prospect],
  station: Station,
  unit_index: Size,
  schedule: [Activity],
  hour: Size,
  state: State,
) {
  require unit_index < station.fleet.size and hour < prospects.size
  require is_outlook(prospects, station, unit_index, 0)
  require is_way_through(station, unit_index, prospects.size - 1, schedule)

  spec unit = station.fleet[unit_index]

  require units.describes(state, unit, schedule, hour)
  require if state is :off(hours) | :running(hours, _) { hours <= 1_000_000 + hour }

  claim can_keep(unit, prospects[hour..], state)

  if hour < prospects.size - 1 and unit.next_state(state, schedule[hour]) is some(next) {
    allows_schedule(prospects, station, unit_index, schedule, hour + 1, next)
    restriction = station.notices.restriction(unit_index, hour)
    allows_step(unit, restriction, prospects[hour..], state, schedule[hour], next)
  }
}
