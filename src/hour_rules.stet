// What it means for an hour to be balanced and secure, for the proofs. It's read off what the units
// give, as someone who's checking the sheet would, and uses none of the code that assesses an hour.
part of hours

spec fn given(activity: Activity) -> Int {
  if activity is :running(output) { output } else { 0 }
}

pub spec fn generation(activities: [Activity]) -> Int {
  activities.sum(activity => given(activity))
}

pub spec fn is_balanced(standing: Balance, demand: Int, activities: [Activity]) -> Bool {
  standing.demand == demand
    and standing.output + standing.shortfall == demand
    and standing.output + standing.surplus == generation(activities)
    and min(standing.shortfall, standing.surplus) == 0
}

// The most that a unit could be giving an hour after a trip.
pub spec fn reach(unit: Rating, activity: Activity) -> Int {
  if activity is :running(output) { min(output + unit.ramp, unit.max_output) } else { 0 }
}

pub spec fn survives_any_trip(fleet: [Rating], activities: [Activity]) -> Bool {
  every lost in 0..fleet.size { survives_trip(fleet, activities, lost) }
}

// Without this unit, the rest could give as much as all of them give now.
spec fn survives_trip(fleet: [Rating], activities: [Activity], lost: Int) -> Bool {
  total_reach = range_list(0, fleet.size).sum(i => reach(fleet[i], activities[i]))
  total_reach - reach(fleet[lost], activities[lost]) >= generation(activities)
}

// What the other units could add if this one tripped.
spec fn cover_for(fleet: [Rating], activities: [Activity], lost: Int) -> Int {
  range_list(0, fleet.size)
    .sum(i => if i == lost { 0 } else { reach(fleet[i], activities[i]) - given(activities[i]) })
}

// The most power that would stay lost after a trip of one of the first `count` units.
pub spec fn worst_gap(fleet: [Rating], activities: [Activity], count: Int) -> Int {
  require count <= fleet.size == activities.size
  claim result >= 0

  if count <= 0 { return 0 }
  gap = given(activities[count - 1]) - cover_for(fleet, activities, count - 1)
  max(worst_gap(fleet, activities, count - 1), gap)
}

spec fn is_trip_of(trip: Trip, fleet: [Rating], activities: [Activity], lost: Int) -> Bool {
  trip.lost == given(activities[lost]) and trip.cover == cover_for(fleet, activities, lost)
}

// Both figures belong to the trip of one unit, and no other trip would leave more power lost.
pub spec fn is_worst_trip(trip: Trip, fleet: [Rating], activities: [Activity]) -> Bool {
  trip.lost - trip.cover == worst_gap(fleet, activities, fleet.size)
    and if trip.lost > trip.cover {
      any lost in 0..fleet.size { is_trip_of(trip, fleet, activities, lost) }
    } else {
      trip.lost == 0
    }
}

proof fn cover_is_all_but_own(fleet: [Rating], activities: [Activity], lost: Size) {
  require lost < fleet.size == activities.size

  spec total_reach = range_list(0, fleet.size).sum(i => reach(fleet[i], activities[i]))
  spec own = reach(fleet[lost], activities[lost]) - given(activities[lost])
  claim cover_for(fleet, activities, lost) == total_reach - generation(activities) - own
}
