// The station's rules, notices and aims, as an integer program.
//
// Nothing here is trusted to keep a rule: a solution only becomes a Plan by passing Plan.of.
import ./hours
import ./notices { Restriction }
import ./plans { Aim, Plan, Station }
import ./solver/programs { Constraint, Program, Term, Variable }
import ./units { Activity, Heat, Unit }

// The variables that count one unit's orders over some hours in a row.
pub data Tally { hours: Size, hot_starts: Size, cold_starts: Size, stops: Size }

// The variables of one unit in one hour.
pub data Slot {
  running: Size,             // 0 or 1
  orders: Tally,             // for this hour alone
  longer: List<Tally> = [],  // those that begin with this hour, the shortest first
  extra: Size,               // the output above the unit's minimum
  spare: Size,
}

// The variables of one hour. `cover` is all of the spare capacity, with any that's missing.
pub data Totals { shortfall: Size, surplus: Size, missing_reserve: Size, cover: Size }

// `values` is the solution that stands for the plan which the model was made from.
pub type Model {
  pub readonly station: Station,
  pub readonly program: Program = Program {},
  pub readonly values: List<Int> = [],
  pub readonly slots: List<List<Slot>> = [],  // by unit, and then by hour
  pub readonly totals: List<Totals> = [],
}

// Which units run settles nearly all else, so the search decides that first.
type Rank = running | start | total | output | spare

// A variable that's always 1, for a constraint's constant terms.
const one = 0

pub fn Model.of(plan: Plan) -> Model {
  claim result.station == plan.station

  var model = Model { station: plan.station }
  _ = model.add_variable(1, 1, 1, :running)
  for at, unit in plan.station.fleet {
    slots = model.add_slots(plan, at)
    for hour in 0..slots.size {
      restriction = plan.station.notices.restriction(at, hour)
      model.add_timing_rules(unit, restriction, slots, hour)
      model.add_output_rules(unit, restriction, slots, hour)
    }

    model.slots.push(slots)
  }

  for hour in 0..plan.station.demand.size { model.add_hour(hour, plan.hour(hour)) }
  model
}

fn Model.add_variable(edit self, low: Int, high: Int, value: Int, rank: Rank) -> Size {
  @program.variables.push(Variable { low, high, rank: Int(rank) })
  @values.push(value)
  @values.size - 1
}

fn times(coefficient: Int, variable: Size) -> List<Term> { [Term { coefficient, variable }] }

fn scaled(factor: Int, terms: [Term]) -> List<Term> {
  terms.map(term => Term { ..term, coefficient: factor * term.coefficient })
}

fn Model.at_most(edit self, left: [Term], right: [Term]) {
  @add_constraint(left, right, is_exact: false)
}

fn Model.exactly(edit self, left: [Term], right: [Term]) {
  @add_constraint(left, right, is_exact: true)
}

fn Model.add_constraint(edit self, left: [Term], right: [Term], is_exact: Bool) {
  all_terms = left + scaled(-1, right)
  terms = all_terms.filter(term => term.variable != one)
  right_side = -all_terms.filter(term => term.variable == one).sum(term => term.coefficient)
  @program.constraints.push(Constraint { terms, right_side, is_exact })
}

fn span(unit: Unit) -> Int { unit.max_output - unit.min_output }

// How far above its minimum the unit may go in an hour that has this restriction.
fn headroom(unit: Unit, restriction: Restriction) -> Int {
  (restriction.most - unit.min_output).clamp(0, span(unit))
}

fn Model.add_slots(edit self, plan: Plan, unit_index: Size) -> List<Slot> {
  (unit, schedule) = (plan.station.fleet[unit_index], plan.schedules[unit_index])
  orders = plan.orders_before(unit_index, schedule.size)
  var slots = List<Slot>()
  for hour, activity in schedule {
    action = orders.first_where(order => order.hour == hour)?.action
    is_running = activity is :running(_)
    restriction = plan.station.notices.restriction(unit_index, hour)
    must_run = restriction.must_run
      or (unit.state is :running(hours_on, _) and hours_on + hour < unit.min_on)
    may_run = not restriction.is_out and restriction.most >= unit.min_output
    may_start = not (unit.state is :off(hours_off) and hours_off + hour < unit.min_off)

    // A start that would give no power within the forecast is of no use.
    may_start_hot = may_start and hour + unit.hot_start.warm_up < schedule.size
    may_start_cold = may_start and hour + unit.cold_start.warm_up < schedule.size
    extra = if is_running { activity.output() - unit.min_output } else { 0 }
    (least_extra, most_extra) =
      (max(restriction.least - unit.min_output, 0), headroom(unit, restriction))
    spare = hours.spare(plan.station.rating(unit_index, hour), activity)
    slots.push(Slot {
      running: @add_variable(Int(must_run), Int(may_run), Int(is_running), :running),
      orders: Tally {
        hours: 1,
        hot_starts: @add_variable(0, Int(may_start_hot), Int(action == :start(:hot)), :start),
        cold_starts: @add_variable(0, Int(may_start_cold), Int(action == :start(:cold)), :start),
        stops: @add_variable(0, 1, Int(action == :stop), :start),
      },
      extra: @add_variable(least_extra, most_extra, extra, :output),
      spare: @add_variable(0, min(most_extra, unit.ramp), spare, :spare),
    })
  }

  @add_longer_tallies(edit slots, min(longest_time(unit), slots.size))
  slots
}

fn longest_time(unit: Unit) -> Int {
  warm_up = max(unit.hot_start.warm_up, unit.cold_start.warm_up)
  max(max(unit.min_on, unit.min_off), max(unit.cold_after, warm_up))
}

// The search is quickest if a rule lists each hour that it looks back over. But beyond this many,
// that would take too much memory.
const most_hours_listed = 168

// `reach` is how far the unit's rules look back.
fn Model.add_longer_tallies(edit self, edit slots: [Slot], reach: Int) {
  if reach <= most_hours_listed { return }
  var length = 8
  while length <= reach {
    for stretch in 0..slots.size / length {
      first = stretch * length
      parts = between(slots, first, first + length - 1)
      slots[first].longer.push(Tally {
        hours: length,
        hot_starts: @add_sum(parts.map(tally => tally.hot_starts)),
        cold_starts: @add_sum(parts.map(tally => tally.cold_starts)),
        stops: @add_sum(parts.map(tally => tally.stops)),
      })
    }

    length *= 8
  }
}

fn Model.add_sum(edit self, variables: [Size]) -> Size {
  terms = variables.flat_map(variable => times(1, variable))
  sum = @add_variable(0, @program.range(terms).1, programs.evaluate(terms, @values), :total)
  @exactly(terms, times(1, sum))
  sum
}

// Tallies that count each hour from `first` to `last` once, as far as the forecast has them.
fn between(slots: [Slot], first: Int, last: Int) -> List<Tally> {
  var tallies = List<Tally>(), hour = max(first, 0)
  while hour <= last {
    slot = slots[hour]
    tally = slot.longer.last_where(longer => hour + longer.hours <= last + 1) else slot.orders
    tallies.push(tally)
    hour += tally.hours
  }

  tallies
}

fn Tally.starts(self, heat: Heat) -> Size {
  if heat is :hot { @hot_starts } else { @cold_starts }
}

// How many times the unit comes on in the hours from `first` to `last`.
fn arrivals(unit: Unit, slots: [Slot], first: Int, last: Int) -> List<Term> {
  var terms = List<Term>()
  for heat in Heat.all {
    warm_up = unit.start(heat).warm_up
    for tally in between(slots, first - warm_up, last - warm_up) {
      terms += times(1, tally.starts(heat))
    }
  }

  if unit.state is :warming(hours_left) and first <= hours_left <= last { terms += times(1, one) }
  terms
}

fn warming(unit: Unit, slots: [Slot], hour: Size) -> List<Term> {
  var terms = List<Term>()
  for heat in Heat.all {
    first = hour - unit.start(heat).warm_up + 1
    for tally in between(slots, first, hour) { terms += times(1, tally.starts(heat)) }
  }

  if unit.state is :warming(hours_left) and hour < hours_left { terms += times(1, one) }
  terms
}

fn stops(slots: [Slot], first: Int, last: Int) -> List<Term> {
  between(slots, first, last).map(tally => Term { coefficient: 1, variable: tally.stops })
}

fn running_before(unit: Unit, slots: [Slot], hour: Size) -> List<Term> {
  if hour > 0 { return times(1, slots[hour - 1].running) }
  times(Int(unit.state is :running(_, _)), one)
}

fn extra_before(unit: Unit, slots: [Slot], hour: Size) -> List<Term> {
  if hour > 0 { return times(1, slots[hour - 1].extra) }
  if unit.state is :running(_, output) { times(output - unit.min_output, one) } else { [] }
}

fn Model.add_timing_rules(
  edit self,
  unit: Unit,
  restriction: Restriction,
  slots: [Slot],
  hour: Size,
) {
  slot = slots[hour]
  running = times(1, slot.running)
  (min_on, min_off) = (max(unit.min_on, 1), max(unit.min_off, 1))
  before = running_before(unit, slots, hour)
  @exactly(running + times(1, slot.orders.stops), before + arrivals(unit, slots, hour, hour))

  // A unit that came on lately is running, and one that stopped lately isn't running or warming.
  @at_most(arrivals(unit, slots, hour - min_on + 1, hour), running)
  resting = stops(slots, hour - min_off + 1, hour)
  @at_most(running + warming(unit, slots, hour) + resting, times(1, one))
  if restriction.is_out { @at_most(warming(unit, slots, hour), []) }

  // A start is hot if the unit stopped recently enough, and otherwise cold.
  var recent = stops(slots, hour - unit.cold_after + 1, hour - min_off)
  if unit.state is :off(hours_off) and unit.heat_after(hours_off + hour) is :hot {
    recent += times(1, one)
  }

  @at_most(times(1, slot.orders.hot_starts), recent)
  most_stops = @program.range(recent).1
  @at_most(recent + times(most_stops, slot.orders.cold_starts), times(most_stops, one))
}

// These are worded to be tight when a unit is partly on, which is what keeps the search short.
fn Model.add_output_rules(
  edit self,
  unit: Unit,
  restriction: Restriction,
  slots: [Slot],
  hour: Size,
) {
  slot = slots[hour]
  ramp = min(unit.ramp, span(unit))
  edge = min(unit.edge_output() - unit.min_output, span(unit))
  arrival = arrivals(unit, slots, hour, hour)
  extra = times(1, slot.extra)

  // Whether this is the first or the last hour of a run. A run of one hour is both, but counts
  // once.
  var at_edge = copy arrival
  if unit.min_on > 1 and hour + 1 < slots.size { at_edge += times(1, slots[hour + 1].orders.stops) }

  room = headroom(unit, restriction)
  capacity = times(room, slot.running)
  @at_most(extra + times(1, slot.spare) + scaled(max(room - edge - ramp, 0), at_edge), capacity)
  if ramp < span(unit) { @at_most(times(1, slot.spare), times(ramp, slot.running)) }
  if edge == span(unit) { return }

  before = extra_before(unit, slots, hour)
  @at_most(extra + scaled(max(room - edge, 0), at_edge), capacity)
  @at_most(extra + scaled(ramp - edge, arrival), before + times(ramp, slot.running))
  @at_most(
    before + times(ramp - edge, slot.orders.stops),
    extra + scaled(ramp, running_before(unit, slots, hour)),
  )
}

fn output(unit: Unit, slot: Slot) -> List<Term> {
  times(unit.min_output, slot.running) + times(1, slot.extra)
}

fn Model.add_hour(edit self, hour: Size, planned: hours.Hour) {
  demand = planned.balance.demand
  capacity = @station.fleet.sum(unit => unit.max_output)
  largest = @station.fleet.map(unit => unit.max_output).max() else 0
  missing = planned.trip.missing_reserve()
  planned_spare = @slots.sum(slots => @values[slots[hour].spare])
  totals = Totals {
    shortfall: @add_variable(0, demand, planned.balance.shortfall, :total),
    surplus: @add_variable(0, max(capacity - demand, 0), planned.balance.surplus, :total),
    missing_reserve: @add_variable(0, largest, missing, :total),
    cover: @add_variable(0, largest, min(planned_spare + missing, largest), :total),
  }

  var supply = times(1, totals.shortfall), reserve = times(1, totals.missing_reserve)
  for at, unit in copy @station.fleet {
    slot = @slots[at][hour]
    supply += output(unit, slot)
    reserve += times(1, slot.spare)

    // A trip loses both the unit's output and its own spare capacity.
    @at_most(output(unit, slot) + times(1, slot.spare), times(1, totals.cover))
  }

  @exactly(supply, times(demand, one) + times(1, totals.surplus))
  @at_most(times(1, totals.cover), reserve)
  @totals.push(totals)
}

// The terms that add up to a plan's amount of `aim`, in the hours before `end`.
pub fn Model.amount_before(self, aim: Aim, end: Size) -> List<Term> {
  match aim {
    :shortfall => @totals[..end].flat_map(totals => times(1, totals.shortfall))
    :surplus => @totals[..end].flat_map(totals => times(1, totals.surplus))
    :missing_reserve => @totals[..end].flat_map(totals => times(1, totals.missing_reserve))
    :cost => @cost_before(end)
  }
}

pub fn Model.amount(self, aim: Aim) -> List<Term> { @amount_before(aim, @totals.size) }

fn Model.cost_before(self, end: Size) -> List<Term> {
  var terms = List<Term>()
  for at, unit in @station.fleet {
    for slot in @slots[at][..end] {
      terms += times(unit.running_cost + unit.min_output * unit.energy_cost, slot.running)
      terms += times(unit.energy_cost, slot.extra)
      for heat in Heat.all {
        terms += times(unit.start(heat).cost, slot.orders.starts(heat))
      }
    }
  }

  terms
}

// The program that lessens `aim` in the hours before `end`. Over the whole forecast, it gives up
// nothing of the aims that come before that one.
pub fn Model.program_before(self, aim: Aim, end: Size) -> Program {
  var program = Program { ..@program, objective: @amount_before(aim, end) }
  for earlier in Aim.all[..Int(aim)] {
    terms = @amount(earlier)
    program.constraints.push(Constraint { terms, right_side: programs.evaluate(terms, @values) })
  }

  program
}

pub fn Model.program_for(self, aim: Aim) -> Program { @program_before(aim, @totals.size) }

// Each weight is for one megawatt-hour, where the dearest unit's costs about `dearest_weight`.
const dearest_weight = 1000

table weight(aim: Aim) -> Int {
  :shortfall       => 100_000_000
  :surplus         => 3_000_000
  :missing_reserve => 100_000
  :cost            => 0
}

// The program for `aim`, with the later aims mixed into its objective if their sum fits. Its bounds
// mean nothing, but it leads to good plans sooner, since the cost breaks the many ties between
// units.
pub fn Model.blended_program(self, aim: Aim) -> Program {
  if aim is :cost { return @program_for(aim) }
  dearest = @station.fleet.map(price_of_one_hour).max() else 0
  var objective = @amount(:cost).map(term => {
    coefficient = term.coefficient.mul_div(dearest_weight, dearest + 1, :half_even)
      else panic("that's at most the weight times a unit's output")
    Term { ..term, coefficient }
  })

  for later in Aim.all[Int(aim)..Int(Aim.cost)] {
    objective += scaled(weight(later), @amount(later))
  }

  if not @program.can_add_up(objective) { return @program_for(aim) }
  Program { ..@program_for(aim), objective }
}

// What a megawatt-hour costs if the unit is started for one hour at full load.
fn price_of_one_hour(unit: Unit) -> Int {
  start_cost = max(unit.hot_start.cost, unit.cold_start.cost)
  unit.energy_cost + (unit.running_cost + start_cost) / max(unit.max_output, 1)
}

// The plan that a solution stands for.
pub fn Model.plan(self, values: [Int]) -> Plan {
  var schedules = List<List<Activity>>()
  for at, unit in @station.fleet {
    schedules.push(List.filled_by(@totals.size, hour => activity(unit, @slots[at], hour, values)))
  }

  Plan.of(@station, schedules) else panic("the model allows only what the units can do")
}

fn activity(unit: Unit, slots: [Slot], hour: Size, values: [Int]) -> Activity {
  slot = slots[hour]
  if values[slot.running] == 1 { return :running(unit.min_output + values[slot.extra]) }
  if programs.evaluate(warming(unit, slots, hour), values) > 0 { :warming } else { :off }
}
