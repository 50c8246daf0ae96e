// The best score that a station of a few full-size units can have. It's exact, like
// exhaustive.best_score, and calls none of the program's code either. But it keeps its scores in
// one array, and doesn't try each output of a unit that's fast enough to reach them all in an hour.
//
// Such a unit's output binds no other hour. Nor does the reserve depend on how the fast units share
// their load, since a trip of one takes away its whole maximum, as output or as spare capacity. So
// it's best to load the cheapest first.
import ./exhaustive { Cut, Position }
import ./notices { Kind }
import ./plans { Station }
import ./samples { odd_station, with_notices }
import ./units { Unit }

fn is_fast(unit: Unit) -> Bool { unit.ramp >= unit.max_output }

// A fast unit moves as if it only ran at its minimum. `hour_score` adds the rest of its load.
fn as_moved(unit: Unit) -> Unit {
  if not is_fast(unit) { return unit }
  state = if unit.state is :running(hours, _) {
    units.State.running(hours, unit.min_output)
  } else {
    unit.state
  }

  Unit { ..unit, max_output: unit.min_output, state }
}

data Step { to: Size, cost: Int }

// Every position that a unit can reach, beginning with its present one, and the steps from each.
data Graph { positions: List<Position>, steps: List<List<Step>> }

fn graph(unit: Unit) -> Graph {
  var positions: List<Position> = [exhaustive.first_position(unit)], steps = List<List<Step>>()
  var numbers = Map.of_pairs([(positions[0], 0)])
  while steps.size < positions.size {
    var from_here = List<Step>()
    for move in exhaustive.moves_from(unit, positions[steps.size]) {
      to = numbers.get_or_insert(move.to, positions.size)
      if to == positions.size { positions.push(move.to) }
      from_here.push(Step { to, cost: move.cost })
    }

    steps.push(from_here)
  }

  Graph { positions, steps }
}

// A score is one number here, with a digit in this base for each aim.
const base: i128 = 1 << 31
const unreached: i128 = base * base * base * base

// There's a score for each way to combine the units' positions, and this unit's are `stride` apart.
fn move_unit(scores: [i128], steps: [List<Step>], stride: Int) -> List<i128> {
  var next = List.filled(scores.size, unreached)
  for at, score in scores {
    if score == unreached { continue }
    position = at / stride % steps.size
    others = at - position * stride
    for step in steps[position] {
      to = others + step.to * stride
      if score + step.cost < next[to] { next[to] = score + step.cost }
    }
  }

  next
}

// One hour of the forecast, with each unit's notices and maximum.
data Hour { at: Size, demand: Int, kinds: List<List<Kind>>, most: List<Int> }

// Returns none if the positions break a notice. `fleet` has the cheapest unit first.
fn hour_score(fleet: [Unit], edit positions: [Position], hour: Hour, cut: Cut?) -> i128? {
  var cost = 0
  for at, kinds in hour.kinds {
    edit position = positions[at]
    for kind in kinds {
      :run(some(least)) = kind else continue
      if not (is_fast(fleet[at]) and position.is_running) { continue }
      cost += max(least - position.output, 0) * fleet[at].energy_cost
      position.output = max(position.output, least)
    }

    if not exhaustive.keeps(kinds, position) { return none }
  }

  var unmet = hour.demand - positions.sum(position => position.output)
  for at, unit in fleet {
    if not (is_fast(unit) and positions[at].is_running) { continue }
    extra = unmet.clamp(0, hour.most[at] - positions[at].output)
    positions[at].output += extra
    unmet -= extra
    cost += extra * unit.energy_cost
  }

  missing = exhaustive.missing_reserve(fleet, hour.most, positions)
  amounts = exhaustive.counted([max(unmet, 0), max(-unmet, 0), missing], hour.at, cut)
  ((i128(amounts[0]) * base + amounts[1]) * base + amounts[2]) * base + cost
}

// With a cut, the figures after its aim's mean nothing, since the fast units still follow demand.
pub fn best_score(station: Station, cut: Cut? = none) -> List<Int> {
  cheapest_first =
    List.filled_by(station.fleet.size, at => at).sorted_by(at => station.fleet[at].energy_cost)
  fleet = cheapest_first.map(at => station.fleet[at])
  dearest_hour = fleet.sum(unit => {
    unit.max_output * unit.energy_cost
      + unit.running_cost
      + unit.hot_start.cost
      + unit.cold_start.cost
  })

  if dearest_hour * station.demand.size >= base { panic("the cost might not fit in its digit") }

  graphs = fleet.map(unit => graph(as_moved(unit)))
  var strides: List<Int> = [1]
  for at, each_graph in graphs { strides.push(strides[at] * each_graph.positions.size) }
  var scores = List.filled(strides[fleet.size], unreached)
  var positions = List.filled(fleet.size, Position {})
  scores[0] = 0
  for now, demand in station.demand {
    most = exhaustive.maximums(station, now)
    kinds = cheapest_first.map(at => exhaustive.kinds_for(station, at, now))
    hour = Hour { at: now, demand, kinds, most: cheapest_first.map(at => most[at]) }
    for at, each_graph in graphs { scores = move_unit(scores, each_graph.steps, strides[at]) }
    for combination, edit score in scores {
      if score == unreached { continue }
      for at, each_graph in graphs {
        positions[at] = each_graph.positions[combination % strides[at + 1] / strides[at]]
      }

      score = if hour_score(fleet, edit positions, hour, cut) is some(added) {
        score + added
      } else {
        unreached
      }
    }
  }

  best = scores.min() else panic("the units can always do something")
  [best / base / base / base, best / base / base, best / base, best].map(
    digits => Int(digits % base)
  )
}

test "the shortcuts give the same score as trying everything" (seed: u32, sped_up: [Bool; 3]) {
  set_time_limit(120s)
  var station = odd_station(seed, 3, 4)
  for at, edit unit in station.fleet {
    if sped_up[at] { unit.ramp = unit.max_output }
  }

  expect best_score(station) == exhaustive.best_score(station)
  noticed = with_notices(station, 5, seed)
  expect best_score(noticed) == exhaustive.best_score(noticed)
  cut = Cut { aim: plans.Aim.all[seed % 3], end: 1 + seed / 3 % 3 }
  expect best_score(noticed, cut)[..Int(cut.aim) + 1]
    == exhaustive.best_score(noticed, cut)[..Int(cut.aim) + 1]
}
