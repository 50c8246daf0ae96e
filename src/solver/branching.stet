// Finds the best solution of an integer program, by branch and bound.
//
// Floats only guide the search. A solution is kept only if it passes the program's exact check.
import ./programs { Program, Variable }
import ./simplex { Simplex }

// How hard a search tries.
pub data Budget {
  work: Int,
  // With this, the search ignores a solution that would gain less than one part in so many.
  precision: Int? = none,
}

// How far above `objective` a solution may be, and still be close enough.
pub fn tolerance(objective: Int, precision: Int?) -> Int {
  if precision is some(parts) { objective.abs() / parts } else { 0 }
}

// How a search ended. No solution has an objective below `bound`, and `is_finished` is false if the
// work ran out. A finished search may still be above its bound, if rounding got in the way, but it
// would have no use for more work.
pub data Ending { bound: Int, is_finished: Bool }

pub data Answer { values: List<Int>, ending: Ending, work: Int }

// Returns `start`, which has to be a solution, or a better one.
pub fn minimize(take program: Program, start: [Int], budget: Budget) -> Answer {
  require program.allows(start)

  setup_work = 100 * (program.variables.size + program.constraints.size)
  reduction = program.reduce()
  var search = Search.new(reduction, reduction.kept.map(at => start[at]), budget)
  bound = search.run()

  var values = copy start
  for at, original in reduction.kept { values[original] = search.best[at] }
  ending = Ending {
    bound: bound + reduction.offset,
    is_finished: search.simplex.work < budget.work,
  }

  Answer { values, ending, work: setup_work + search.simplex.work }
}

type Side = down | up

// One choice on the way to a node: the variable was at `value`, and is held to one side of it.
data Branch { variable: Size, side: Side, value: F64 }

// `estimate` is the parent's objective with fractions allowed.
data Node { branches: List<Branch>, bound: Int, estimate: F64 }

// A branch is tighter than an earlier one on the same side of its variable, so it takes that one's
// place. Then a node stays small however deep it is.
fn Node.branches_with(self, next: Branch) -> List<Branch> {
  @branches.filter(branch => branch.variable != next.variable or branch.side != next.side) + [next]
}

fn comes_first(a: Node, b: Node) -> Bool { a.estimate < b.estimate }

// How much the objective has risen, on average, for each unit that a branch moved a variable.
type Average { sum: F64 = 0.0, count: Int = 0 }

type Search {
  program: Program,
  offset: Int,  // the part of the objective that the reduction took out
  budget: Budget,
  simplex: Simplex,
  best: List<Int>,
  best_objective: Int,
  open: Heap<Node>,
  closed_bound: Int = Int.max_value(),  // the least bound of the nodes that were dropped
  bounds: List<Variable>,               // at the node that's being visited
  rises: List<[Average; 2]>,            // for each variable and side
  overall_rise: Average = Average {},
}

fn Search.new(reduction: programs.Reduction, take start: List<Int>, budget: Budget) -> Search {
  program = reduction.program
  root = Node { branches: [], bound: program.range(program.objective).0, estimate: 0.0 }
  Search {
    program,
    offset: reduction.offset,
    budget,
    simplex: Simplex.new(program),
    best_objective: programs.evaluate(program.objective, start),
    best: start,
    open: Heap.of([root], comes_first),
    bounds: program.variables,
    rises: List.filled(program.variables.size, [Average {}; 2]),
  }
}

// Dives from the most promising open node, again and again, and returns the bound that's left.
fn Search.run(edit self) -> Int {
  while @simplex.work < @budget.work and @open.pop(comes_first) is some(node) { @dive(node) }

  var bound = min(@best_objective, @closed_bound)
  for node in @open.unordered() { bound = min(bound, node.bound) }
  bound
}

// Goes depth first until it finds a better solution, or has met too many dead ends.
fn Search.dive(edit self, take first: Node) {
  var stack: List<Node> = [first], dead_ends = 0
  objective_before = @best_objective
  while dead_ends < dead_ends_per_dive and @best_objective == objective_before {
    halves = @visit(stack.pop() else break)
    if halves.is_empty() { dead_ends += 1 }
    stack.append(halves)
  }

  for node in take stack { @open.push(node, comes_first) }
}

const dead_ends_per_dive = 8

// The highest objective that's still worth finding.
fn Search.cutoff(self) -> Int {
  @best_objective - 1 - tolerance(@best_objective + @offset, @budget.precision)
}

// Closes the node, or returns its two halves, with the one to visit next at the end.
fn Search.visit(edit self, node: Node) -> List<Node> {
  if node.bound > @cutoff() or @simplex.work >= @budget.work { return @close(node.bound) }

  @move_to(node)
  outcome = @simplex.solve(F64(@cutoff()), @budget.work)
  if outcome is :infeasible { return [] }

  estimate = @simplex.lower_bound()
  bound = max(node.bound, estimate.ceil().to_int() else node.bound)
  if node.branches.last() is some(branch) { @learn(branch, estimate - node.estimate) }
  if outcome is :unfinished or bound > @cutoff() { return @close(bound) }

  choice = @choose_branch() else {
    @try_rounded()
    return @close(bound)
  }

  other = Branch { ..choice, side: if choice.side is :up { :down } else { :up } }
  [other, choice].map(branch => Node { branches: node.branches_with(branch), bound, estimate })
}

fn Search.close(edit self, bound: Int) -> List<Node> {
  @closed_bound = min(@closed_bound, bound)
  []
}

fn Search.move_to(edit self, node: Node) {
  @bounds = @program.variables
  for branch in node.branches {
    match branch.side {
      :down => @bounds[branch.variable].high = whole(branch.value.floor())
      :up => @bounds[branch.variable].low = whole(branch.value.ceil())
    }
  }

  for at, variable in @bounds { @simplex.set_bounds(at, variable.low, variable.high) }
}

fn whole(value: F64) -> Int {
  value.to_int() else panic("a value is within its variable's bounds")
}

fn Branch.distance(self) -> F64 {
  if @side is :down { @value - @value.floor() } else { @value.ceil() - @value }
}

fn Search.learn(edit self, branch: Branch, rise: F64) {
  if branch.distance() < 0.001 { return }
  per_unit = max(rise, 0.0) / branch.distance()
  @rises[branch.variable][Int(branch.side)].add(per_unit)
  @overall_rise.add(per_unit)
}

fn Average.add(edit self, value: F64) {
  @sum += value
  @count += 1
}

fn Average.mean(self) -> F64? {
  if @count > 0 { @sum / F64(@count) } else { none }
}

fn Search.expected_rise(self, branch: Branch) -> F64 {
  per_unit = @rises[branch.variable][Int(branch.side)].mean() else @overall_rise.mean() else 0.0
  (per_unit + 0.001) * branch.distance()
}

const whole_tolerance = 1e-7

// Of the lowest-ranked variables that aren't whole, chooses the one that promises to raise the
// bound most on both sides.
fn Search.choose_branch(self) -> Branch? {
  var best: Branch? = none, best_rank = Int.max_value(), best_merit = 0.0
  for at, variable in @bounds {
    value = @simplex.value(at)
    if variable.rank > best_rank or (value - value.round()).abs() < whole_tolerance { continue }
    if not (F64(variable.low) < value < F64(variable.high)) { continue }

    down = Branch { variable: at, side: :down, value }
    up = Branch { ..down, side: :up }
    merit = @expected_rise(down) * @expected_rise(up)
    if variable.rank < best_rank or merit > best_merit {
      // Rounding up tends to leave a solution within reach, since it makes more available.
      best = if down.distance() < 0.2 { down } else { up }
      (best_rank, best_merit) = (variable.rank, merit)
    }
  }

  best
}

fn Search.try_rounded(edit self) {
  values = List.filled_by(@bounds.size, at => whole(@simplex.value(at).round()))
  if not @program.allows(values) { return }
  objective = programs.evaluate(@program.objective, values)
  if objective < @best_objective { (@best, @best_objective) = (values, objective) }
}
