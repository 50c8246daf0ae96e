// How one hour stands: whether demand is met, and whether a trip could be made good.
import ./units { Activity, Megawatts, Unit }

// `output` is the power that goes to meet demand, so the units give `output + surplus` in all.
pub data Balance { demand: Int, output: Int, shortfall: Int, surplus: Int }

pub fn balance(demand: Megawatts, activities: [Activity]) -> Balance {
  claim result.demand == demand and result.output + result.shortfall == demand
  claim result.output + result.surplus == activities.sum(activity => activity.output())
  claim result.shortfall >= 0 and result.surplus >= 0
  claim result.shortfall == 0 or result.surplus == 0

  generated = activities.sum(activity => activity.output())
  output = min(generated, demand)
  Balance { demand, output, shortfall: demand - output, surplus: generated - output }
}

// What a unit could add within the hour if another one tripped.
pub fn spare(unit: Unit, activity: Activity) -> Int {
  if activity is :running(output) { min(unit.max_output - output, unit.ramp) } else { 0 }
}

// The worst that one trip could do: `lost` goes, and the other units can add `cover`.
pub data Trip { lost: Int, cover: Int }

pub fn Trip.missing_reserve(self) -> Int { max(@lost - @cover, 0) }

// The worst trip is usually that of the largest output. But a unit takes its own spare capacity
// with it, so a smaller one can be harder to replace.
pub fn worst_trip(fleet: [Unit], activities: [Activity]) -> Trip {
  require fleet.size == activities.size

  spares = List.filled_by(fleet.size, at => spare(fleet[at], activities[at]))
  total_spare = spares.sum()
  var worst = Trip { lost: 0, cover: total_spare }
  for at, activity in activities {
    trip = Trip { lost: activity.output(), cover: total_spare - spares[at] }
    if trip.lost - trip.cover > worst.lost - worst.cover { worst = trip }
  }

  worst
}

pub data Hour { balance: Balance, trip: Trip, is_secure: Bool }

// `activities` has what each unit of the fleet does in this hour.
pub fn assess(fleet: [Unit], demand: Megawatts, activities: [Activity]) -> Hour {
  require fleet.size == activities.size

  standing = balance(demand, activities)
  trip = worst_trip(fleet, activities)
  Hour { balance: standing, trip, is_secure: standing.shortfall == 0 and trip.lost <= trip.cover }
}
