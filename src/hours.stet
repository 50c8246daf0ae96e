// How one hour stands: whether demand is met, and whether a trip could be made good.
part hour_rules

import ./units { Activity, Megawatts }

// `output` is the power that goes to meet demand, so the units give `output + surplus` in all.
pub data Balance { demand: Int, output: Int, shortfall: Int, surplus: Int }

pub fn balance(demand: Megawatts, activities: [Activity]) -> Balance {
  claim is_balanced(result, demand, activities)

  generated = activities.sum(activity => activity.output())
  output = min(generated, demand)
  Balance { demand, output, shortfall: demand - output, surplus: generated - output }
}

// What a unit can be counted on for in this hour. A notice may have lowered its maximum.
pub data Rating { max_output: Megawatts, ramp: Megawatts }

// What a unit could add within the hour if another one tripped.
pub fn spare(unit: Rating, activity: Activity) -> Int {
  if activity is :running(output) { min(unit.max_output - output, unit.ramp) } else { 0 }
}

// The worst that one trip could do: `lost` goes, and the other units can add `cover`.
pub data Trip { lost: Int, cover: Int }

pub fn Trip.missing_reserve(self) -> Int { max(@lost - @cover, 0) }

// The worst trip is usually that of the largest output. But a unit takes its own spare capacity
// with it, so a smaller one can be harder to replace. If every trip is covered, both figures are 0.
pub fn worst_trip(fleet: [Rating], activities: [Activity]) -> Trip {
  require fleet.size == activities.size
  claim (result.lost <= result.cover) == survives_any_trip(fleet, activities)
  claim is_worst_trip(result, fleet, activities)

  var total_spare = 0
  for at, activity in activities {
    invariant total_spare
      == range_list(0, at).sum(i => reach(fleet[i], activities[i])) - generation(activities[..at])

    total_spare += spare(fleet[at], activity)
  }

  var worst = Trip { lost: 0, cover: 0 }
  for at, activity in activities {
    invariant (worst.lost <= worst.cover)
      == every lost in 0..at { survives_trip(fleet, activities, lost) }
    invariant worst.lost - worst.cover == worst_gap(fleet, activities, at)
    invariant worst == Trip { lost: 0, cover: 0 }
      or (worst.lost > worst.cover
        and any lost in 0..at { is_trip_of(worst, fleet, activities, lost) })

    trip = Trip { lost: activity.output(), cover: total_spare - spare(fleet[at], activity) }
    proof cover_is_all_but_own(fleet, activities, at)
    if trip.lost - trip.cover > worst.lost - worst.cover { worst = trip }
  }

  worst
}

pub data Hour { balance: Balance, trip: Trip, is_secure: Bool }

// `activities` has what each unit of the fleet does in this hour.
pub fn assess(fleet: [Rating], demand: Megawatts, activities: [Activity]) -> Hour {
  require fleet.size == activities.size
  claim is_balanced(result.balance, demand, activities)
  claim result.is_secure
    == (generation(activities) >= demand and survives_any_trip(fleet, activities))
  claim is_worst_trip(result.trip, fleet, activities)

  standing = balance(demand, activities)
  trip = worst_trip(fleet, activities)
  Hour { balance: standing, trip, is_secure: standing.shortfall == 0 and trip.lost <= trip.cover }
}
