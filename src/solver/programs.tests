import ./samples { all_solutions, small_program }

fn one_constraint(is_exact: Bool) -> Program {
  terms: List<Term> = [Term { coefficient: 2, variable: 0 }, Term { coefficient: 7, variable: 1 }]
  Program {
    variables: [Variable { low: 0, high: 9 }, Variable { low: 0, high: 1 }],
    constraints: [Constraint { terms, right_side: 6, is_exact }],
  }
}

test "a solution keeps the bounds and the constraints" {
  expect one_constraint(each(true, false)).allows([3, 0])
  expect one_constraint(false).allows([2, 0]) and not one_constraint(true).allows([2, 0])
  expect not one_constraint(false).allows(each([4, 0], [-1, 1]))
}

test "a reduction drops what's settled" {
  expect one_constraint(false).reduce().program
    == Program { variables: [Variable { low: 0, high: 3 }] }
}

test "a reduction has the same solutions, at the same cost" (seed: u32) {
  (program, _) = small_program(seed)
  reduction = program.reduce()
  solutions = all_solutions(program)
  shortened = solutions.map(values => reduction.kept.map(at => values[at]))
  expect all_solutions(reduction.program) == shortened
  for at, values in solutions {
    expect evaluate(program.objective, values)
      == evaluate(reduction.program.objective, shortened[at]) + reduction.offset
  }
}
