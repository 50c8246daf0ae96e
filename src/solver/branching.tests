import ./samples { least_objective, small_program }

test "it finds the least objective, and shows that it's the least" (seed: u32) {
  (program, start) = small_program(seed)
  answer = minimize(program, start, Limits { work: Int.max_value() })
  expect program.allows(answer.values)
  expect least_objective(program) == programs.evaluate(program.objective, answer.values)
  expect least_objective(program) == answer.bound
}

test "a search that's cut short has a solution, and a true bound" (seed: u32, work: u16) {
  (program, start) = small_program(seed)
  answer = minimize(program, start, Limits { work: work % 4000, precision: 1 + seed % 30 })
  expect program.allows(answer.values)
  expect programs.evaluate(program.objective, answer.values)
    <= programs.evaluate(program.objective, start)
  expect least_objective(program) is some(least) and answer.bound <= least
}
