// An integer program: bounded whole numbers, and linear constraints on them. All of it is exact.

// The search settles the variables of a lower `rank` first.
pub data Variable { low: Int, high: Int, rank: Int = 0 }

pub data Term { coefficient: Int, variable: Size }

// The sum of the terms has to be at most `right_side`, or exactly that. No variable comes twice.
pub data Constraint { terms: List<Term>, right_side: Int, is_exact: Bool = false }

// The aim is the least sum of the `objective` terms.
pub data Program {
  variables: List<Variable> = [],
  constraints: List<Constraint> = [],
  objective: List<Term> = [],
}

pub fn evaluate(terms: [Term], values: [Int]) -> Int {
  terms.sum(term => term.coefficient * values[term.variable])
}

pub fn Program.allows(self, values: [Int]) -> Bool {
  for at, variable in @variables {
    if not (variable.low <= values[at] <= variable.high) { return false }
  }

  @constraints.all(constraint => {
    sum = evaluate(constraint.terms, values)
    if constraint.is_exact { sum == constraint.right_side } else { sum <= constraint.right_side }
  })
}

// The least and the most that the terms could add up to, going by their variables' bounds.
pub fn Program.range(self, terms: [Term]) -> (Int, Int) {
  var least = 0, most = 0
  for term in terms {
    variable = @variables[term.variable]
    (a, b) = (term.coefficient * variable.low, term.coefficient * variable.high)
    least += min(a, b)
    most += max(a, b)
  }

  (least, most)
}

// Whether the terms' sum fits in an Int, whatever their variables' values.
pub fn Program.can_add_up(self, terms: [Term]) -> Bool {
  most = terms.sum(term => {
    variable = @variables[term.variable]
    i128(term.coefficient.abs()) * max(variable.low.abs(), variable.high.abs())
  })

  most <= Int.max_value()
}

// Narrows the bounds to what each constraint leaves room for, and says whether any changed.
fn Program.narrow(edit self) -> Bool {
  var has_changed = false
  for constraint in @constraints {
    (least, most) = @range(constraint.terms)
    for term in constraint.terms {
      edit variable = @variables[term.variable]
      has_changed |= variable.narrow(term.coefficient, constraint.right_side - least)
      if constraint.is_exact {
        has_changed |= variable.narrow(-term.coefficient, most - constraint.right_side)
      }
    }
  }

  has_changed
}

// `room` is how far the variable's term may rise above its least value.
fn Variable.narrow(edit self, coefficient: Int, room: Int) -> Bool {
  require room >= 0

  if coefficient.abs() * (@high - @low) <= room { return false }
  if coefficient > 0 {
    @high = @low + room / coefficient
  } else {
    @low = @high + room / coefficient
  }

  true
}

// A smaller program with the same solutions. `kept` has the original number of each of its
// variables, and its objective is less than the original's by `offset`.
pub data Reduction { program: Program, kept: List<Size>, offset: Int }

// Stopping early only leaves the program larger than it could be.
const narrowing_passes = 8

// Drops the variables that have only one value, and the constraints that can't be broken. The
// program has to have a solution.
pub fn Program.reduce(take self) -> Reduction {
  for _ in 0..narrowing_passes {
    if not @narrow() { break }
  }

  var program = Program {}, kept = List<Size>(), numbers = List<Size?>()
  for at, variable in @variables {
    if variable.low == variable.high {
      numbers.push(none)
    } else {
      numbers.push(kept.size)
      kept.push(at)
      program.variables.push(variable)
    }
  }

  for constraint in @constraints {
    (least, most) = @range(constraint.terms)
    if least == most or (not constraint.is_exact and most <= constraint.right_side) { continue }
    (terms, constant) = @renumber(constraint.terms, numbers)
    program.constraints.push(Constraint {
      terms,
      right_side: constraint.right_side - constant,
      is_exact: constraint.is_exact,
    })
  }

  (objective, offset) = @renumber(@objective, numbers)
  program.objective = objective
  Reduction { program, kept, offset }
}

// Returns the terms whose variables have new numbers, and the sum of the others.
fn Program.renumber(self, terms: [Term], numbers: [Size?]) -> (List<Term>, Int) {
  var remaining = List<Term>(), constant = 0
  for term in terms {
    if numbers[term.variable] is some(variable) {
      if term.coefficient != 0 { remaining.push(Term { ..term, variable }) }
    } else {
      constant += term.coefficient * @variables[term.variable].low
    }
  }

  (remaining, constant)
}
