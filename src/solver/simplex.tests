import ./samples { least_objective, small_program }

fn sum_at(simplex: Simplex, terms: [programs.Term]) -> F64 {
  terms.sum(term => F64(term.coefficient) * simplex.value(term.variable))
}

// A point that's allowed, and that meets a true lower bound, is the optimum.
fn expect_solved(edit simplex: Simplex, program: Program) {
  outcome = simplex.solve(F64.infinity(), Int.max_value())
  whole = least_objective(program)
  if outcome is :infeasible {
    expect whole is none
    return
  }

  expect outcome == :optimal
  for at, variable in program.variables {
    expect F64(variable.low) - 1e-6 <= simplex.value(at) <= F64(variable.high) + 1e-6
  }

  for constraint in program.constraints {
    excess = sum_at(simplex, constraint.terms) - F64(constraint.right_side)
    expect (if constraint.is_exact { excess.abs() } else { excess }) < 1e-6
  }

  expect -1e-6 <= sum_at(simplex, program.objective) - simplex.lower_bound() < 0.25
  if whole is some(least) { expect simplex.lower_bound() <= F64(least) }
}

test "it finds the optimum, and again as each variable is fixed" (seed: u32) {
  var program = small_program(seed).0, simplex = Simplex.new(program)
  expect_solved(edit simplex, program)
  for at in 0..program.variables.size {
    high = program.variables[at].high
    program.variables[at].low = high
    simplex.set_bounds(at, high, high)
    expect_solved(edit simplex, program)
  }
}

test "the bound holds even if no work is allowed" (seed: u32) {
  program = small_program(seed).0
  var simplex = Simplex.new(program)
  expect simplex.solve(F64.infinity(), 0) != :infeasible
  expect least_objective(program) is some(least) and simplex.lower_bound() <= F64(least)
}
