import ./programs { Constraint, Term }
import ./samples { least_objective, small_program }

test "it finds the least objective, and shows that it's the least" (seed: u32) {
  (program, start) = small_program(seed)
  answer = minimize(program, start, Budget { work: Int.max_value() })
  expect program.allows(answer.values)
  expect least_objective(program) == programs.evaluate(program.objective, answer.values)
  expect least_objective(program) == answer.ending.bound
}

test "a search that's cut short has a solution, and a true bound" (seed: u32, work: u16) {
  (program, start) = small_program(seed)
  answer = minimize(program, start, Budget { work: work % 4000, precision: 1 + seed % 30 })
  expect program.allows(answer.values)
  expect programs.evaluate(program.objective, answer.values)
    <= programs.evaluate(program.objective, start)
  expect least_objective(program) is some(least) and answer.ending.bound <= least
}

// The work is limited, so this limits the memory too.
fn expect_little_held(program: Program, start: [Int]) {
  work = 1_000_000
  reduction = program.reduce()
  var search = Search.new(reduction, reduction.kept.map(at => start[at]), Budget { work })
  _ = search.run()
  expect search.open.unordered().sum(node => node.branches.size) <= work / 10
}

test "a dive that moves two variables a step at a time doesn't fill memory" {
  // In 2x - 2y + z = 1, z can stay at 0 for as long as either x or y may be a half.
  terms = List.filled_by(3, variable => Term { coefficient: [2, -2, 1][variable], variable })
  program = Program {
    variables: [1_000_000, 1_000_000, 1].map(high => Variable { low: 0, high }),
    constraints: [Constraint { terms, right_side: 1, is_exact: true }],
    objective: [terms[2]],
  }

  expect_little_held(program, [0, 0, 1])
}

test "memory stays in proportion to the work, however wide the ranges" (seed: u32) {
  // Few programs lead to a long dive, so each run tries many.
  for variant in 0..50 {
    var (program, start) = small_program(Int(seed) * 50 + variant)
    for edit variable in program.variables {
      if variable.high - variable.low > 1 { variable.high = 1_000_000 }
    }

    expect_little_held(program, start)
  }
}
