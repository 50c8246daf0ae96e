// Small programs for the solver's tests to share.
import random
import ./programs { Constraint, Program, Term, Variable }

// Returns a program, and one of its solutions.
pub fn small_program(seed: Int) -> (Program, List<Int>) {
  var rng = random.new(seed), program = Program {}, solution = List<Int>()
  for _ in 0..5 {
    low = rng.between(-2, 2)
    high = low + rng.between(0, 4)
    program.variables.push(Variable { low, high, rank: rng.below(2) })
    solution.push(rng.between(low, high))
  }

  for _ in 0..rng.between(0, 5) {
    terms = random_terms(edit rng)
    is_exact = rng.chance(0.2)
    room = if is_exact { 0 } else { rng.between(0, 6) }
    right_side = programs.evaluate(terms, solution) + room
    program.constraints.push(Constraint { terms, right_side, is_exact })
  }

  program.objective = random_terms(edit rng)
  (program, solution)
}

fn random_terms(edit rng: random.Rng) -> List<Term> {
  var terms = List<Term>()
  for variable in 0..5 {
    if rng.chance(0.7) {
      terms.push(Term { coefficient: rng.between(-6, 6), variable })
    }
  }

  terms
}

// Tries every combination of values.
pub fn all_solutions(program: Program) -> List<List<Int>> {
  var points: List<List<Int>> = [[]]
  for variable in program.variables {
    points = points.flat_map(point => {
      List.filled_by(variable.high - variable.low + 1, step => point + [variable.low + step])
    })
  }

  points.filter(point => program.allows(point))
}

pub fn least_objective(program: Program) -> Int? {
  all_solutions(program).map(values => programs.evaluate(program.objective, values)).min()
}
