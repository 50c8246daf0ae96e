// Solves a program with fractions allowed, by the dual simplex method.
//
// Each constraint gets a slack variable, which comes before the program's own, so that its row adds
// up to 0. Every variable has two bounds, so any basis is a place to start from: a nonbasic
// variable just rests at whichever bound its reduced cost favors.
part pivoting

import random
import ./factors { Entry, Factors }
import ./programs { Program }

const primal_tolerance = 1e-8
const least_pivot = 1e-9
const pivots_per_factorization = 60

// The program's value is `origin + span * x`, which keeps each x from 0 to 1.
data Scale { origin: Int, span: F64 }

data Variable {
  low: F64,
  high: F64,
  true_cost: F64 = 0.0,
  cost: F64 = 0.0,  // nudged from the true cost to break ties, which would stall the method
  reduced_cost: F64 = 0.0,
  value: F64 = 0.0,
  weight: F64 = 1.0,  // if it's basic, the squared length of its row of the inverse
  is_basic: Bool = false,
}

pub type Simplex {
  // Roughly how many numbers have been visited. It stands in for time, so that runs repeat exactly.
  pub readonly work: Int = 0,
  variables: List<Variable> = [],
  scales: List<Scale> = [],
  columns: List<List<Entry>> = [],
  rows: List<List<Entry>> = [],
  entry_count: Int = 0,
  base_cost: F64 = 0.0,  // the objective when every x is 0
  dual_tolerance: F64 = 0.0,
  basis: List<Size> = [],
  factors: Factors,
  pivots_since_factorization: Int = 0,
}

pub fn Simplex.new(program: Program) -> Simplex {
  var simplex = Simplex { factors: Factors.identity() }
  for row in 0..program.constraints.size {
    simplex.columns.push([Entry { at: row, value: 1.0 }])
    simplex.basis.push(row)
  }

  for variable in program.variables {
    span = F64(max(variable.high - variable.low, 1))
    simplex.scales.push(Scale { origin: variable.low, span })
    simplex.columns.push([])
  }

  for constraint in program.constraints { simplex.add_row(program, constraint) }
  for at, variable in program.variables {
    simplex.variables.push(Variable { low: 0.0, high: simplex.scales[at].x_of(variable.high) })
  }

  simplex.set_costs(program)
  simplex
}

fn Scale.x_of(self, value: Int) -> F64 { F64(value - @origin) / @span }

fn Simplex.add_row(edit self, program: Program, constraint: programs.Constraint) {
  var largest = 1.0, at_origin = 0
  for term in constraint.terms {
    largest = max(largest, F64(term.coefficient.abs()) * @scales[term.variable].span)
    at_origin += term.coefficient * @scales[term.variable].origin
  }

  row = @rows.size
  var entries: List<Entry> = [Entry { at: row, value: 1.0 }]
  for term in constraint.terms {
    value = F64(term.coefficient) * @scales[term.variable].span / largest
    entries.push(Entry { at: @basis.size + term.variable, value })
    @columns[@basis.size + term.variable].push(Entry { at: row, value })
  }

  least = if constraint.is_exact {
    constraint.right_side
  } else {
    min(program.range(constraint.terms).0, constraint.right_side)
  }

  @variables.push(Variable {
    low: F64(at_origin - constraint.right_side) / largest,
    high: F64(at_origin - least) / largest,
    is_basic: true,
  })

  @entry_count += entries.size
  @rows.push(entries)
}

fn Simplex.set_costs(edit self, program: Program) {
  var largest = 1.0
  for term in program.objective {
    scale = @scales[term.variable]
    cost = F64(term.coefficient) * scale.span
    @variables[@basis.size + term.variable].true_cost = cost
    @base_cost += F64(term.coefficient) * F64(scale.origin)
    largest = max(largest, cost.abs())
  }

  // Together the nudges stay well below 1, the objective's step, unless rounding would swallow
  // them. A large cost gets a larger nudge of its own, so that it doesn't blur the small ones.
  least_nudge = max(0.1 / F64(@scales.size + 1), 1e-14 * largest)
  @dual_tolerance = least_nudge / 100.0
  var rng = random.new(1)
  for edit variable in @variables[@basis.size..] {
    nudge = least_nudge + 1e-8 * variable.true_cost.abs()
    variable.cost = variable.true_cost + nudge * (1.0 + rng.float())
    variable.reduced_cost = variable.cost
  }
}

// `variable` is a number of the program's, and the bounds have to be within the program's.
pub fn Simplex.set_bounds(edit self, variable: Size, low: Int, high: Int) {
  edit scaled = @variables[@basis.size + variable]
  scaled.low = @scales[variable].x_of(low)
  scaled.high = @scales[variable].x_of(high)
}

pub fn Simplex.value(self, variable: Size) -> F64 {
  scale = @scales[variable]
  F64(scale.origin) + scale.span * @variables[@basis.size + variable].value
}

// `unfinished` means that the work ran out, the bound passed the cutoff, or rounding got in the
// way.
pub type Outcome = optimal | infeasible | unfinished

// Goes on from the last basis, which makes it quick after a small change of bounds.
pub fn Simplex.solve(edit self, cutoff: F64, work_limit: Int) -> Outcome {
  @place_variables()
  var scratch = Scratch.new(@basis.size, @variables.size)
  while @leaving_row() is some(row) {
    if @work >= work_limit { return :unfinished }
    if @pivots_since_factorization >= pivots_per_factorization {
      @refactorize()
      if @lower_bound() > cutoff { return :unfinished }
      continue
    }

    if @pivot(row, edit scratch) { continue }
    if @is_impossible(scratch.inverse_row) { return :infeasible }
    if @pivots_since_factorization == 0 { return :unfinished }
    @refactorize()
  }

  :optimal
}

// No solution within the bounds has a lower objective. This is worked out afresh from the true
// costs, and holds for any prices at all, so neither the nudges nor the pivots' rounding can make
// it too high.
pub fn Simplex.lower_bound(self) -> F64 {
  @base_cost - 1e-14 * @base_cost.abs() + @least_priced(@prices(), 1.0)
}

// The least that the costs, times `cost_share`, less the rows at these prices, could add up to.
fn Simplex.least_priced(self, prices: [F64], cost_share: F64) -> F64 {
  var least = 0.0, magnitude = 0.0
  for at, variable in @variables {
    var cost = cost_share * variable.true_cost
    for entry in @columns[at] {
      cost -= entry.value * prices[entry.at]
      magnitude += (entry.value * prices[entry.at]).abs()
    }

    least += min(cost * variable.low, cost * variable.high)
    magnitude += cost.abs()
  }

  least - 1e-12 * magnitude  // This allows for the rounding in these sums.
}

// Whether the rows, mixed in these amounts, can't add up to 0 as every row has to.
fn Simplex.is_impossible(edit self, amounts: [F64]) -> Bool {
  @work += 2 * @entry_count
  @least_priced(amounts, 0.0) > 0.0 or @least_priced(amounts.map(x => -x), 0.0) > 0.0
}

fn Simplex.prices(self) -> List<F64> {
  var prices = @basis.map(at => @variables[at].cost)
  @factors.solve_transposed(edit prices)
  prices
}

// Starts afresh from the basis, to shed the rounding and the steps that the pivots have piled up.
fn Simplex.refactorize(edit self) {
  @factors = factors.factorize(@columns, edit @basis)
  @pivots_since_factorization = 0
  for edit variable in @variables { variable.is_basic = false }
  for at in @basis { @variables[at].is_basic = true }

  prices = @prices()
  for at, edit variable in @variables {
    paid = @columns[at].sum(entry => entry.value * prices[entry.at])
    variable.reduced_cost = if variable.is_basic { 0.0 } else { variable.cost - paid }
  }

  @work += 30 * @factors.size() + 4 * @entry_count
  @place_variables()
}

// Puts each nonbasic variable at a bound, and works out the basic ones from them.
fn Simplex.place_variables(edit self) {
  var remainder = List.filled(@basis.size, 0.0)
  for at, edit variable in @variables {
    if variable.is_basic { continue }
    is_tied = variable.reduced_cost.abs() <= @dual_tolerance
    is_high = if is_tied { variable.value >= variable.high } else { variable.reduced_cost < 0.0 }
    variable.value = if is_high { variable.high } else { variable.low }
    for entry in @columns[at] { remainder[entry.at] -= entry.value * variable.value }
  }

  @factors.solve(edit remainder)
  for row, at in @basis { @variables[at].value = remainder[row] }
  @work += 4 * @entry_count + 2 * @factors.size()
}

// The row whose basic variable is furthest out of bounds, by the steepest edge.
fn Simplex.leaving_row(self) -> Size? {
  var best: Size? = none, best_merit = 0.0
  for row, at in @basis {
    variable = @variables[at]
    excess = max(variable.low - variable.value, variable.value - variable.high)
    if excess > primal_tolerance and excess * excess > best_merit * variable.weight {
      (best, best_merit) = (row, excess * excess / variable.weight)
    }
  }

  best
}
