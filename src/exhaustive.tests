// The best score that a small station can have, by trying everything. It's written from SPEC.md and
// NOTES.md, and calls none of the program's code.
import ./notices { Kind }
import ./plans { Aim, Station }
import ./units { Unit }

// A unit that isn't running has been off for `hours`, unless it has a start to `wait` for.
pub data Position { is_running: Bool = false, hours: Int = 0, output: Int = 0, wait: Int? = none }

pub data Move { to: Position, cost: Int }

pub fn first_position(unit: Unit) -> Position {
  match unit.state {
    :off(hours) => Position { hours }
    :warming(left) => Position { wait: left }
    :running(hours, output) => Position { is_running: true, hours, output }
  }
}

fn runs(unit: Unit, hours: Int, low: Int, high: Int, start_cost: Int) -> List<Move> {
  var moves = List<Move>()
  for output in max(low, unit.min_output)..=min(high, unit.max_output) {
    to = Position { is_running: true, hours: min(hours, unit.min_on), output }
    moves.push(Move { to, cost: start_cost + unit.running_cost + output * unit.energy_cost })
  }

  moves
}

fn starts(unit: Unit, wait: Int, cost: Int) -> List<Move> {
  if wait > 0 { return [Move { to: Position { wait: wait - 1 }, cost }] }
  runs(unit, 1, 0, max(unit.ramp, unit.min_output), cost)
}

pub fn moves_from(unit: Unit, now: Position) -> List<Move> {
  if now.wait is some(wait) { return starts(unit, wait, 0) }
  if now.is_running {
    var moves = runs(unit, now.hours + 1, now.output - unit.ramp, now.output + unit.ramp, 0)
    if now.hours >= unit.min_on and (now.output <= unit.ramp or now.output == unit.min_output) {
      moves.push(Move { to: Position { hours: 1 }, cost: 0 })
    }

    return moves
  }

  hours = min(now.hours + 1, max(unit.min_off, unit.cold_after))
  var moves: List<Move> = [Move { to: Position { hours }, cost: 0 }]
  start = if now.hours >= unit.cold_after { unit.cold_start } else { unit.hot_start }
  if now.hours >= unit.min_off { moves += starts(unit, start.warm_up, start.cost) }
  moves
}

// The notices that one unit has in one hour.
pub fn kinds_for(station: Station, unit: Size, hour: Size) -> List<Kind> {
  station.notices.list
    .filter(notice => notice.unit == unit and notice.first <= hour <= notice.last)
    .map(notice => notice.kind)
}

// `position` is the unit's as the hour ends.
pub fn keeps(kinds: [Kind], position: Position) -> Bool {
  kinds.all(kind => match kind {
    :out => not position.is_running and position.wait is none
    :max(most) => position.output <= most
    :run(least) => position.is_running and position.output >= (least else 0)
  })
}

// The first hour that the unit has no way to get through without breaking a notice.
pub fn first_broken_hour(station: Station, at: Size) -> Size? {
  unit = station.fleet[at]
  var positions: List<Position> = [first_position(unit)]
  for hour in 0..station.demand.size {
    kinds = kinds_for(station, at, hour)
    moved = positions.flat_map(position => moves_from(unit, position).map(move => move.to))
    positions = Set.of(moved.filter(position => keeps(kinds, position))).keys()
    if positions.is_empty() { return hour }
  }

  none
}

// The most that each unit may give in that hour.
pub fn maximums(station: Station, hour: Size) -> List<Int> {
  List.filled_by(station.fleet.size, at => {
    var most: Int = station.fleet[at].max_output
    for kind in kinds_for(station, at, hour) {
      if kind is :max(megawatts) and megawatts < most { most = megawatts }
    }

    most
  })
}

pub fn missing_reserve(fleet: [Unit], most: [Int], positions: [Position]) -> Int {
  var worst = 0
  for tripped, position in positions {
    var missing = position.output
    for at, other in positions {
      if at == tripped or not other.is_running { continue }
      missing -= min(most[at], other.output + fleet[at].ramp) - other.output
    }

    worst = max(worst, missing)
  }

  worst
}

type Scores = Map<List<Position>, [Int; 4]>

fn move_unit(scores: Scores, at: Size, unit: Unit, kinds: [Kind]) -> Scores {
  var next = Map<List<Position>, [Int; 4]>()
  for positions, score in scores {
    for move in moves_from(unit, positions[at]) {
      if not keeps(kinds, move.to) { continue }
      var moved = copy positions
      moved[at] = move.to
      total = [score[0], score[1], score[2], score[3] + move.cost]
      edit best = next.get_or_insert(moved, total)
      if total[..] < best[..] { best = total }
    }
  }

  next
}

// One of the aims in megawatt-hours is counted only in the hours before `end`.
pub data Cut { aim: Aim, end: Size }

// What an hour adds to the shortfall, the surplus and the missing reserve of a score.
pub fn counted(take amounts: [Int; 3], hour: Size, cut: Cut?) -> [Int; 3] {
  if cut is some(Cut { aim, end }) and hour >= end { amounts[Int(aim)] = 0 }
  amounts
}

pub fn best_score(station: Station, cut: Cut? = none) -> List<Int> {
  var scores = Map<List<Position>, [Int; 4]>()
  scores[station.fleet.map(first_position)] = [0; 4]
  for hour, demand in station.demand {
    for at, unit in station.fleet {
      scores = move_unit(scores, at, unit, kinds_for(station, at, hour))
    }

    most = maximums(station, hour)
    for positions, edit score in scores {
      generated = positions.sum(position => position.output)
      missing = missing_reserve(station.fleet, most, positions)
      amounts = [max(demand - generated, 0), max(generated - demand, 0), missing]
      for at, amount in counted(amounts, hour, cut) { score[at] += amount }
    }
  }

  scores.map((_, score) => copy score[..]).min() else panic("the notices can be kept")
}
