// Parts of a plan that are small enough to search well while the rest stays as it is.
import random
import ./hours { Hour }
import ./model { Model }
import ./plans { Aim, Plan }
import ./solver/programs { Program }

// From hour `first` up to `end`, the `switched` units may start and stop. The `loaded` units, which
// include those, may change their output.
pub data Region { first: Int, end: Int, switched: List<Int>, loaded: List<Int> }

// Outputs may change for this many hours on each side, to leave room for ramping.
const margin = 2

const loaded_per_switched = 2
const shortest_region = 3

// A region of about `size` unit-hours, around an hour that has some of `aim`, if any does.
pub fn choose(plan: Plan, aim: Aim, size: Int, edit rng: random.Rng) -> Region {
  (unit_count, hour_count) = (plan.station.fleet.size, plan.station.demand.size)
  most_units = (size / shortest_region).clamp(1, unit_count)
  switched_count = rng.between(size.ceil_div(hour_count).clamp(1, most_units), most_units)
  length = (size / switched_count).clamp(1, hour_count)

  troubled = List.filled_by(hour_count, at => at).filter(at => has_trouble(plan.hour(at), aim))
  center = rng.choice(troubled) else rng.below(hour_count)
  first = (center - rng.below(length)).clamp(0, hour_count - length)
  loaded =
    rng.sample(List.filled_by(unit_count, at => at), switched_count * loaded_per_switched + 4)
  Region { first, end: first + length, switched: loaded.first_items(switched_count), loaded }
}

fn has_trouble(hour: Hour, aim: Aim) -> Bool {
  match aim {
    :shortfall => hour.balance.shortfall > 0
    :surplus => hour.balance.surplus > 0
    :missing_reserve => hour.trip.missing_reserve() > 0
    :cost => true
  }
}

// Fixes all that's outside the region at the model's own values.
pub fn Region.confine(self, model: Model, take program: Program) -> Program {
  var fixed = List<Size>()
  for unit, slots in model.slots {
    (is_switched, is_loaded) = (@switched.has(unit), @loaded.has(unit))
    for hour, slot in slots {
      if not (is_switched and @first <= hour < @end) { fixed.push(slot.running) }
      if not (is_loaded and @is_near(hour)) { fixed.extend([slot.extra, slot.spare]) }
    }
  }

  for hour, totals in model.totals {
    if @is_near(hour) { continue }
    fixed.extend([totals.shortfall, totals.surplus, totals.missing_reserve, totals.cover])
  }

  for at in fixed {
    program.variables[at].low = model.values[at]
    program.variables[at].high = model.values[at]
  }

  program
}

fn Region.is_near(self, hour: Int) -> Bool { @first - margin <= hour < @end + margin }
