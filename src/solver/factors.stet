// Solves sparse square systems of equations, for the simplex method.

// One number of a sparse vector.
pub data Entry { at: Size, value: F64 }

// Scales `x[row]`, and then takes multiples of it from the rows that `entries[first..end]` name.
data Step { row: Size, scale: F64, first: Size, end: Size }

// A matrix's inverse, as a series of steps: those of an LU factorization, and then one for each
// column that has been replaced since.
pub type Factors { steps: List<Step> = [], entries: List<Entry> = [] }

const negligible = 1e-13
const least_pivot = 1e-10

pub fn Factors.identity() -> Factors { Factors {} }

// A measure of the work in one solve.
pub fn Factors.size(self) -> Int { @steps.size + @entries.size }

fn Factors.add_step(edit self, row: Size, pivot: F64, others: [Entry]) {
  if pivot == 1.0 and others.is_empty() { return }
  first = @entries.size
  @entries.extend(others)
  @steps.push(Step { row, scale: 1.0 / pivot, first, end: @entries.size })
}

// Replaces x with the inverse times x.
pub fn Factors.solve(self, edit x: [F64]) {
  for step in @steps {
    if x[step.row].abs() < negligible { continue }
    value = x[step.row] * step.scale
    x[step.row] = value
    for entry in @entries[step.first..step.end] { x[entry.at] -= entry.value * value }
  }
}

// Replaces x with x times the inverse.
pub fn Factors.solve_transposed(self, edit x: [F64]) {
  for step in reverse @steps {
    var value = x[step.row]
    for entry in @entries[step.first..step.end] { value -= entry.value * x[entry.at] }
    x[step.row] = value * step.scale
  }
}

// Puts a new column at position `row`. `solved` is what `solve` made of that column.
pub fn Factors.replace_column(edit self, row: Size, solved: [F64]) {
  first = @entries.size
  for at, value in solved {
    if value.abs() > negligible and at != row { @entries.push(Entry { at, value }) }
  }

  @steps.push(Step { row, scale: 1.0 / solved[row], first, end: @entries.size })
}

// A column during the elimination. `upper` has its entries in the rows that are finished.
data Column { id: Size, active: List<Entry>, upper: List<Entry>, is_done: Bool = false }

data Pivot { column: Size, row: Size, value: F64 }

type Elimination {
  columns: List<Column> = [],
  columns_in_row: List<List<Size>>,
  singletons: List<Size> = [],  // columns that may have just one active entry
}

// Factors the matrix that's made of the columns which `basis` names, and reorders `basis` to match.
// The first `basis.size` of `columns` have to be those of the identity matrix. If some columns
// depend on the others, those of the identity take their places.
pub fn factorize(columns: [List<Entry>], edit basis: [Size]) -> Factors {
  var elimination = Elimination.of(columns, basis), factors = Factors {}, pivots = List<Pivot>()
  for row in 0..basis.size { basis[row] = row }
  while elimination.take_column() is some(column) {
    pivot = elimination.choose_pivot(column) else continue
    factors.add_step(pivot.row, 1.0, elimination.eliminate(pivot))
    basis[pivot.row] = elimination.columns[column].id
    pivots.push(pivot)
  }

  for pivot in reverse pivots {
    factors.add_step(pivot.row, pivot.value, elimination.columns[pivot.column].upper)
  }

  factors
}

// The identity's columns need no elimination, so their rows are finished from the start.
fn Elimination.of(columns: [List<Entry>], basis: [Size]) -> Elimination {
  var is_finished = List.filled(basis.size, false)
  for id in basis {
    if id < basis.size { is_finished[id] = true }
  }

  var elimination = Elimination { columns_in_row: List.filled(basis.size, List<Size>()) }
  for id in basis {
    if id < basis.size { continue }
    at = elimination.columns.size
    active = columns[id].filter(entry => not is_finished[entry.at])
    upper = columns[id].filter(entry => is_finished[entry.at])
    for entry in active { elimination.columns_in_row[entry.at].push(at) }
    if active.size == 1 { elimination.singletons.push(at) }
    elimination.columns.push(Column { id, active, upper })
  }

  elimination
}

// Takes the shortest column that's left, since that makes the fewest new entries.
fn Elimination.take_column(edit self) -> Size? {
  at = try (@next_singleton() else @shortest_column())
  @columns[at].is_done = true
  at
}

fn Elimination.next_singleton(edit self) -> Size? {
  while @singletons.pop() is some(at) {
    if not @columns[at].is_done { return at }
  }

  none
}

fn Elimination.shortest_column(self) -> Size? {
  var shortest: Size? = none, least = Int.max_value()
  for at, column in @columns {
    if column.is_done or column.active.size >= least { continue }
    if column.active.size <= 2 { return at }
    (shortest, least) = (at, column.active.size)
  }

  shortest
}

// Of the entries that are large enough to be stable, chooses the one in the shortest row.
fn Elimination.choose_pivot(self, column: Size) -> Pivot? {
  active = @columns[column].active
  var threshold = least_pivot
  for entry in active { threshold = max(threshold, 0.1 * entry.value.abs()) }

  best = try active.min_by(entry => {
    if entry.value.abs() < threshold { Int.max_value() } else { @columns_in_row[entry.at].size }
  })

  if best.value.abs() < threshold { return none }
  Pivot { column, row: best.at, value: best.value }
}

// Finishes the pivot's row, and returns the multiples of it that were taken from the other rows.
fn Elimination.eliminate(edit self, pivot: Pivot) -> List<Entry> {
  var multiples = List<Entry>()
  for entry in @columns[pivot.column].active {
    if entry.at != pivot.row {
      multiples.push(Entry { ..entry, value: entry.value / pivot.value })
    }
  }

  for at in replace(edit @columns_in_row[pivot.row], []) {
    edit column = @columns[at]
    if column.is_done { continue }
    position = column.active.find_where(entry => entry.at == pivot.row)
      else panic("a row lists only the columns that have an entry in it")
    finished = column.active.swap_remove(position)
    column.upper.push(finished)
    for multiple in multiples {
      change = -multiple.value * finished.value
      if edit column.active.first_where(entry => entry.at == multiple.at) is some(entry) {
        entry.value += change
      } else {
        column.active.push(Entry { at: multiple.at, value: change })
        @columns_in_row[multiple.at].push(at)
      }
    }

    if column.active.size == 1 { @singletons.push(at) }
  }

  multiples
}
