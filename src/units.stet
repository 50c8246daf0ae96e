// Generating units, and what each may do from one hour to the next.
part unit_rules

// These ranges are far beyond any real station. They keep the sums from overflowing.
pub type Megawatts = Int where 0 <= it <= 1_000_000
pub type Hours = Int where 0 <= it <= 1_000_000
pub type Cents = Int where 0 <= it <= 100_000_000_000

// What a unit does for one whole hour.
pub type Activity = off | warming | running(Megawatts)

// Where a unit stands between two hours.
pub type State =
  | off(hours: Size)
  | warming(hours_left: Size)
  | running(hours: Size, output: Megawatts)

pub type Heat = hot | cold

// `warm_up` is the time from the order to the first output.
pub data Start { cost: Cents, warm_up: Hours }

pub data Unit {
  name: Text,
  min_output: Megawatts,
  max_output: Megawatts,
  ramp: Megawatts,  // per hour, up or down
  min_on: Hours,
  min_off: Hours,
  energy_cost: Cents,   // per megawatt-hour
  running_cost: Cents,  // per hour, whatever the output
  hot_start: Start,
  cold_start: Start,
  cold_after: Hours,
  state: State,  // just before the forecast's first hour
}
  where min_output <= max_output,
    if state is :running(_, output) { min_output <= output <= max_output } else { true },
    if state is :off(hours) | :running(hours, _) { hours <= 1_000_000 } else { true }

pub fn Activity.output(self) -> Megawatts {
  if self is :running(output) { output } else { 0 }
}

// The most that the unit may give in its first hour of running, or in its last.
pub fn Unit.edge_output(self) -> Megawatts { max(@min_output, @ramp) }

pub fn Unit.heat_after(self, hours_off: Int) -> Heat {
  if hours_off < @cold_after { :hot } else { :cold }
}

pub fn Unit.start(self, heat: Heat) -> Start {
  match heat {
    :hot => @hot_start
    :cold => @cold_start
  }
}

// The state after an hour of `activity`, or none if the unit can't do that next.
pub fn Unit.next_state(self, state: State, activity: Activity) -> State? {
  match state {
    :off(hours) => {
      if activity is :off { return :off(hours + 1) }
      if hours < @min_off { return none }
      @after_warming(@start(@heat_after(hours)).warm_up, activity)
    }
    :warming(hours_left) => @after_warming(hours_left, activity)
    :running(hours, previous) => match activity {
      :off if hours >= @min_on and previous <= @edge_output() => :off(1)
      :running(output) if @can_give(output) and (output - previous).abs() <= @ramp =>
        :running(hours + 1, output)
      else => none
    }
  }
}

// A start can't be called off or held: the unit comes on as soon as it's warm.
fn Unit.after_warming(self, hours_left: Size, activity: Activity) -> State? {
  match activity {
    :warming if hours_left > 0 => :warming(hours_left - 1)
    :running(output) if hours_left == 0 and @can_give(output) and output <= @edge_output() =>
      :running(1, output)
    else => none
  }
}

fn Unit.can_give(self, output: Int) -> Bool { @min_output <= output <= @max_output }

// Whether the unit can do these things, one an hour, from its present state. A start that it's
// ordered to make has to give power before they end.
pub fn Unit.can_follow(self, schedule: [Activity]) -> Bool {
  claim result == keeps_rules(self, schedule)

  var state = @state
  for hour, activity in schedule {
    invariant describes(state, self, schedule, hour)
    invariant every past in 0..hour { keeps_rules_at(self, schedule, past) }

    next = @next_state(state, activity) else return false
    is_late = state is :off(_) and next is :warming(left) and hour + 1 + left >= schedule.size
    if is_late { return false }
    state = next
  }

  true
}
