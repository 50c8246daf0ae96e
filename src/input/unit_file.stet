// Reads the units, and refuses any that can't exist.
import csv
import /src/money { Price }
import /src/units { Hours, Megawatts, Start, State, Unit }
import ./names { name_key }
import ./rows { Invalid, each_row }

// With the `hours` column, these read as "on for 5", "off for 5" and "ready in 5".
type StateName = on | off | ready_in

data UnitRow {
  name: Text,
  min_mw: Megawatts,
  max_mw: Megawatts,
  ramp_mw: Megawatts,
  min_on: Hours,
  min_off: Hours,
  cost_per_mwh: Price,
  cost_per_hour: Price,
  hot_cost: Price,
  hot_warm_up: Hours,
  cold_cost: Price,
  cold_warm_up: Hours,
  cold_after: Hours,
  state: StateName,
  hours: Hours,
  output_mw: Megawatts,
}

UnitRow is csv.Csv

fn UnitRow.problem(self) -> Str? {
  if name_key(@name).is_empty() { return "the unit has no name" }
  if @min_mw > @max_mw { return "min_mw is above max_mw" }
  if @state is :on and not (@min_mw <= @output_mw <= @max_mw) {
    return "the unit is on, so output_mw has to be from min_mw to max_mw"
  }

  if @state is not :on and @output_mw != 0 { return "the unit isn't on, so output_mw has to be 0" }
  none
}

fn UnitRow.unit(self) -> Unit {
  Unit {
    name: @name,
    min_output: @min_mw,
    max_output: @max_mw,
    ramp: @ramp_mw,
    min_on: @min_on,
    min_off: @min_off,
    energy_cost: @cost_per_mwh.cents,
    running_cost: @cost_per_hour.cents,
    hot_start: Start { cost: @hot_cost.cents, warm_up: @hot_warm_up },
    cold_start: Start { cost: @cold_cost.cents, warm_up: @cold_warm_up },
    cold_after: @cold_after,
    state: match @state {
      :on => State.running(@hours, @output_mw)
      :off => State.off(@hours)
      :ready_in => State.warming(@hours)
    },
  }
}

pub fn read_fleet(text: Str) -> List<Unit> {
  var fleet = List<Unit>(), keys = Set<Text>()
  each_row<UnitRow>(text, row => {
    if row.problem() is some(problem) { fail Invalid(problem) }
    if not keys.add(name_key(row.name)) { fail Invalid("an earlier unit has the same name") }

    fleet.push(row.unit())
  })

  if fleet.is_empty() { fail Invalid("there are no units") }
  fleet
}
