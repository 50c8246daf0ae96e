// One step of the dual simplex method.
part of simplex

// Lists that each pivot fills again.
type Scratch {
  inverse_row: List<F64>,
  column: List<F64>,
  dense_row: List<F64>,         // all 0 between uses
  pivot_row: List<Entry> = [],  // the nonbasic variables' entries in the leaving row
}

fn Scratch.new(row_count: Size, variable_count: Size) -> Scratch {
  Scratch {
    inverse_row: List.filled(row_count, 0.0),
    column: List.filled(row_count, 0.0),
    dense_row: List.filled(variable_count, 0.0),
  }
}

// A variable that could enter the basis. Its reduced cost reaches 0 when the prices move by
// `ratio`.
data Candidate { at: Size, entry: F64, ratio: F64 }

// Moves the row's basic variable to the bound that it breaks. Returns false if nothing can take its
// place, or the one that could is lost in rounding.
fn Simplex.pivot(edit self, row: Size, edit scratch: Scratch) -> Bool {
  leaving = @basis[row]
  target = @variables[leaving].value.clamp(@variables[leaving].low, @variables[leaving].high)
  @find_pivot_row(row, edit scratch)
  excess = @variables[leaving].value - target
  (entering, passed) = @choose_entering(scratch.pivot_row, excess) else return false

  scratch.column.fill(0.0)
  for entry in @columns[entering.at] { scratch.column[entry.at] = entry.value }
  @factors.solve(edit scratch.column)
  if (scratch.column[row] - entering.entry).abs() > 1e-5 * entering.entry.abs() { return false }

  @update_weights(row, entering.at, edit scratch)
  @flip(passed, edit scratch.inverse_row)
  @update_reduced_costs(leaving, entering, scratch.pivot_row)

  step = (@variables[leaving].value - target) / scratch.column[row]
  for other_row, value in scratch.column {
    if value != 0.0 { @variables[@basis[other_row]].value -= step * value }
  }

  @variables[entering.at].value += step
  @variables[entering.at].is_basic = true
  @variables[leaving].value = target
  @variables[leaving].is_basic = false
  @basis[row] = entering.at
  @factors.replace_column(row, scratch.column)
  @pivots_since_factorization += 1
  true
}

fn Simplex.find_pivot_row(edit self, row: Size, edit scratch: Scratch) {
  scratch.inverse_row.fill(0.0)
  scratch.inverse_row[row] = 1.0
  @factors.solve_transposed(edit scratch.inverse_row)
  for other_row, amount in scratch.inverse_row {
    if amount.abs() < 1e-13 { continue }
    for entry in @rows[other_row] { scratch.dense_row[entry.at] += amount * entry.value }
  }

  scratch.pivot_row.clear()
  for at, edit value in scratch.dense_row {
    if value == 0.0 { continue }
    if not @variables[at].is_basic { scratch.pivot_row.push(Entry { at, value }) }
    value = 0.0
  }

  @work += 100 + 6 * @basis.size + 2 * @factors.size() + 20 * scratch.pivot_row.size
}

// The long-step ratio test. It passes each candidate that can go all the way to its other bound
// without using up the excess, and returns the one that's to enter, with those that it passed.
fn Simplex.choose_entering(self, pivot_row: [Entry], excess: F64) -> (Candidate, List<Candidate>)? {
  var waiting = Heap.of(@candidates(pivot_row, excess), comes_first)
  var passed = List<Candidate>(), left = excess.abs()
  while left > primal_tolerance {
    candidate = try waiting.pop(comes_first)
    left -= candidate.entry.abs() * (@variables[candidate.at].high - @variables[candidate.at].low)
    passed.push(candidate)
  }

  // A large entry is a safer pivot, so look among the near ties, and back off from a tiny one.
  var entering = try passed.pop()
  var reach = entering.ratio + @dual_tolerance / entering.entry.abs()
  while waiting.pop(comes_first) is some(candidate) and candidate.ratio <= reach {
    reach = min(reach, candidate.ratio + @dual_tolerance / candidate.entry.abs())
    if candidate.entry.abs() > entering.entry.abs() { entering = candidate }
  }

  var largest = 0.0
  for candidate in passed { largest = max(largest, candidate.entry.abs()) }
  while entering.entry.abs() < 1e-3 * largest { entering = try passed.pop() }
  (entering, passed)
}

fn comes_first(a: Candidate, b: Candidate) -> Bool { a.ratio < b.ratio }

// The variables that would lessen the excess by leaving their bound.
fn Simplex.candidates(self, pivot_row: [Entry], excess: F64) -> List<Candidate> {
  var candidates = List<Candidate>()
  for entry in pivot_row {
    variable = @variables[entry.at]
    if entry.value.abs() < least_pivot or variable.low == variable.high { continue }
    direction = if variable.value == variable.low { 1.0 } else { -1.0 }
    if direction * entry.value * excess <= 0.0 { continue }
    ratio = max(direction * variable.reduced_cost, 0.0) / entry.value.abs()
    candidates.push(Candidate { at: entry.at, entry: entry.value, ratio })
  }

  candidates
}

// Forrest and Goldfarb's update. It uses up `scratch.inverse_row`.
fn Simplex.update_weights(edit self, row: Size, entering: Size, edit scratch: Scratch) {
  weight = scratch.inverse_row.sum(value => value * value)
  @factors.solve(edit scratch.inverse_row)
  pivot = scratch.column[row]
  for other_row, value in scratch.column {
    if value == 0.0 { continue }
    ratio = value / pivot
    edit variable = @variables[@basis[other_row]]
    change = ratio * (ratio * weight - 2.0 * scratch.inverse_row[other_row])
    variable.weight = max(variable.weight + change, 1e-4)
  }

  @variables[entering].weight = max(weight / (pivot * pivot), 1e-4)
}

// Moves each of these variables to its other bound. `change` is scratch space.
fn Simplex.flip(edit self, passed: [Candidate], edit change: [F64]) {
  if passed.is_empty() { return }
  change.fill(0.0)
  for candidate in passed {
    edit variable = @variables[candidate.at]
    other = if variable.value == variable.low { variable.high } else { variable.low }
    for entry in @columns[candidate.at] {
      change[entry.at] += entry.value * (other - variable.value)
    }

    variable.value = other
  }

  @factors.solve(edit change)
  for row, at in @basis { @variables[at].value -= change[row] }
}

fn Simplex.update_reduced_costs(edit self, leaving: Size, entering: Candidate, pivot_row: [Entry]) {
  // A reduced cost that's just on the wrong side of 0 would move the prices backward.
  edit variable = @variables[entering.at]
  if entering.ratio == 0.0 {
    variable.cost -= variable.reduced_cost
    variable.reduced_cost = 0.0
  }

  step = variable.reduced_cost / entering.entry
  for entry in pivot_row { @variables[entry.at].reduced_cost -= step * entry.value }
  @variables[entering.at].reduced_cost = 0.0
  @variables[leaving].reduced_cost = -step
}
