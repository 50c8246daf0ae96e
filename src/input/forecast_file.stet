// Reads the demand for each hour, and finds the hours that a notice or --until names.
import csv
import /src/units { Megawatts }
import ./labels { Label }
import ./rows { Invalid, each_row }

data ForecastRow { hour: Text, demand_mw: Megawatts }

ForecastRow is csv.Csv

// `demand` has a figure for each hour in a row, from `first` on.
pub data Forecast { first: Label, demand: List<Megawatts> } where demand.size > 0

// A missing or repeated hour is refused, since it would hide a broken ramp or minimum time.
pub fn read_forecast(text: Str) -> Forecast {
  var first: Label? = none, demand = List<Megawatts>()
  each_row<ForecastRow>(text, row => {
    label = Label.read_without_day(row.hour)
      else fail Invalid("the hour has to be like 06:00, or a whole number")
    start = first else label
    first = start

    expected = start.later_by(demand.size).without_day()
    if label.without_day() != expected { fail Invalid("expected hour {expected.text()} next") }
    demand.push(row.demand_mw)
  })

  Forecast { first: first else fail Invalid("there are no hours"), demand }
}

pub fn Forecast.last_hour(self) -> Size { @demand.size - 1 }

pub fn Forecast.label_text(self, hour: Size) -> Text { @first.later_by(hour).text() }

pub fn Forecast.label_texts(self) -> List<Text> {
  List.filled_by(@demand.size, hour => @label_text(hour))
}

// The position of the hour that `text` names. `source` is the column or the option that it's from.
pub fn Forecast.find_hour(self, text: Str, source: Str) -> Size {
  if Label.read(text)?.hours_since(@first) is some(hour) and hour <= @last_hour() { return hour }
  range = "{@label_text(0)} to {@label_text(@last_hour())}"
  fail Invalid("{source} has to be one of the forecast's hours, {range}")
}
