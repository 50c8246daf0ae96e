// Reads the units, the forecast and the notices from CSV, and refuses what can't be true.
import csv
import ./input/names { name_key }
import ./input/rows { Invalid, each_row }
import ./money { Price }
import ./notices { Kind, Notice }
import ./units { Hours, Megawatts, Start, State, Unit }

// With the `hours` column, these read as "on for 5", "off for 5" and "ready in 5".
type StateName = on | off | ready_in

data UnitRow {
  name: Text,
  min_mw: Megawatts,
  max_mw: Megawatts,
  ramp_mw: Megawatts,
  min_on: Hours,
  min_off: Hours,
  cost_per_mwh: Price,
  cost_per_hour: Price,
  hot_cost: Price,
  hot_warm_up: Hours,
  cold_cost: Price,
  cold_warm_up: Hours,
  cold_after: Hours,
  state: StateName,
  hours: Hours,
  output_mw: Megawatts,
}

UnitRow is csv.Csv

fn UnitRow.problem(self) -> Str? {
  if name_key(@name).is_empty() { return "the unit has no name" }
  if @min_mw > @max_mw { return "min_mw is above max_mw" }
  if @state is :on and not (@min_mw <= @output_mw <= @max_mw) {
    return "the unit is on, so output_mw has to be from min_mw to max_mw"
  }

  if @state is not :on and @output_mw != 0 { return "the unit isn't on, so output_mw has to be 0" }
  none
}

fn UnitRow.unit(self) -> Unit {
  Unit {
    name: @name,
    min_output: @min_mw,
    max_output: @max_mw,
    ramp: @ramp_mw,
    min_on: @min_on,
    min_off: @min_off,
    energy_cost: @cost_per_mwh.cents,
    running_cost: @cost_per_hour.cents,
    hot_start: Start { cost: @hot_cost.cents, warm_up: @hot_warm_up },
    cold_start: Start { cost: @cold_cost.cents, warm_up: @cold_warm_up },
    cold_after: @cold_after,
    state: match @state {
      :on => State.running(@hours, @output_mw)
      :off => State.off(@hours)
      :ready_in => State.warming(@hours)
    },
  }
}

pub fn read_fleet(text: Str) -> List<Unit> {
  var fleet = List<Unit>(), keys = Set<Text>()
  each_row<UnitRow>(text, row => {
    if row.problem() is some(problem) { fail Invalid(problem) }
    if not keys.add(name_key(row.name)) { fail Invalid("an earlier unit has the same name") }

    fleet.push(row.unit())
  })

  if fleet.is_empty() { fail Invalid("there are no units") }
  fleet
}

data ForecastRow { hour: Text, demand_mw: Megawatts }

ForecastRow is csv.Csv

// Each hour has a label for the sheet, and a demand.
pub data Forecast { labels: List<Text>, demand: List<Megawatts> }

// An hour is named by the clock, which goes round at midnight, or by a number, which doesn't.
type HourName = clock(Hours) | number(Hours)

fn HourName.read(text: Str) -> HourName? {
  digits = text.strip_suffix(":00") else return :number(try Hours.of(try text.parse_digits(10)))
  hour = try digits.parse_digits(10)
  if hour <= 24 { :clock(hour) } else { none }
}

fn HourName.is_later_by(self, first: HourName, hours: Size) -> Bool {
  match (first, self) {
    (:clock(start), :clock(hour)) => (start + hours) % 24 == hour % 24
    (:number(start), :number(hour)) => start + hours == hour
    else => false
  }
}

// The label of the hour that's `hours` after this one, such as "06:00+1" on the next day.
fn HourName.label_after(self, hours: Size) -> Text {
  match self {
    :number(start) => "{start + hours}"
    :clock(start) => {
      days = (start + hours) / 24
      "{((start + hours) % 24).zero_pad(2)}:00" + if days > 0 { "+{days}" } else { "" }
    }
  }
}

// A missing or repeated hour is refused, since it would hide a broken ramp or minimum time.
pub fn read_forecast(text: Str) -> Forecast {
  var forecast = Forecast { labels: [], demand: [] }, first: HourName? = none
  each_row<ForecastRow>(text, row => {
    name =
      HourName.read(row.hour) else fail Invalid("the hour has to be like 06:00, or a whole number")
    start = first else name
    first = start

    label = start.label_after(forecast.demand.size)
    if not name.is_later_by(start, forecast.demand.size) {
      fail Invalid("expected hour {label.cut('+').0} next")
    }

    forecast.labels.push(label)
    forecast.demand.push(row.demand_mw)
  })

  if forecast.demand.is_empty() { fail Invalid("there are no hours") }
  forecast
}

type KindName = out | max | run

data NoticeRow { unit: Text, kind: KindName, from: Text, to: Text, mw: Megawatts? }

NoticeRow is csv.Csv

fn NoticeRow.read_kind(self) -> Kind {
  match (@kind, @mw) {
    (:out, none) => :out
    (:out, some(_)) => fail Invalid("the kind is out, so mw has to be empty")
    (:max, none) => fail Invalid("the kind is max, so mw has to be filled in")
    (:max, some(megawatts)) => :max(megawatts)
    (:run, megawatts) => :run(megawatts)
  }
}

// Labels are compared without their leading zeros, so that 6:00 is 06:00.
fn label_key(label: Str) -> (u64?, Text?) {
  (digits, rest) = label.cut(':')
  (digits.to_u64(), rest)
}

// The position of the hour that has this label, which is written as in a notice.
pub fn Forecast.find_hour(self, label: Str) -> Size? {
  key = label_key(label)
  @labels.find_where(other => label_key(other) == key)
}

// `labels` has the name of each hour of the forecast.
pub fn read_notices(text: Str, fleet: [Unit], labels: [Text]) -> List<Notice> {
  require labels.size > 0

  // A file may have no rows. So if its header was left out, its one notice would be lost unseen.
  rows.require_columns(text, csv.column_names<NoticeRow>())

  unit_numbers = Map.of(List.filled_by(fleet.size, at => at), at => (name_key(fleet[at].name), at))
  hour_numbers = Map.of(List.filled_by(labels.size, at => at), at => (label_key(labels[at]), at))
  (first_label, last_label) = (labels[0], labels[labels.size - 1])
  in_forecast = "has to be one of the forecast's hours, {first_label} to {last_label}"

  var list = List<Notice>()
  each_row<NoticeRow>(text, row => {
    unit = unit_numbers.get(name_key(row.unit)) else fail Invalid("no unit has that name")
    first = hour_numbers.get(label_key(if row.from.is_empty() { first_label } else { row.from }))
      else fail Invalid("from {in_forecast}")
    last = hour_numbers.get(label_key(if row.to.is_empty() { last_label } else { row.to }))
      else fail Invalid("to {in_forecast}")
    if first > last { fail Invalid("from is after to") }
    list.push(Notice { unit, kind: row.read_kind(), first, last })
  })

  list
}
