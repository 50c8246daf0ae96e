// Reads the demand for each hour.
import csv
import /src/units { Hours, Megawatts }
import ./rows { Invalid, each_row }

data ForecastRow { hour: Text, demand_mw: Megawatts }

ForecastRow is csv.Csv

// Each hour has a label for the sheet, and a demand.
pub data Forecast { labels: List<Text>, demand: List<Megawatts> }

// An hour is named by the clock, which goes round at midnight, or by a number, which doesn't.
type HourName = clock(Hours) | number(Hours)

fn HourName.read(text: Str) -> HourName? {
  digits = text.strip_suffix(":00") else return :number(try Hours.of(try text.parse_digits(10)))
  hour = try digits.parse_digits(10)
  if hour <= 24 { :clock(hour) } else { none }
}

fn HourName.is_later_by(self, first: HourName, hours: Size) -> Bool {
  match (first, self) {
    (:clock(start), :clock(hour)) => (start + hours) % 24 == hour % 24
    (:number(start), :number(hour)) => start + hours == hour
    else => false
  }
}

// The label of the hour that's `hours` after this one, such as "06:00+1" on the next day.
fn HourName.label_after(self, hours: Size) -> Text {
  match self {
    :number(start) => "{start + hours}"
    :clock(start) => {
      days = (start + hours) / 24
      "{((start + hours) % 24).zero_pad(2)}:00" + if days > 0 { "+{days}" } else { "" }
    }
  }
}

// A missing or repeated hour is refused, since it would hide a broken ramp or minimum time.
pub fn read_forecast(text: Str) -> Forecast {
  var forecast = Forecast { labels: [], demand: [] }, first: HourName? = none
  each_row<ForecastRow>(text, row => {
    name =
      HourName.read(row.hour) else fail Invalid("the hour has to be like 06:00, or a whole number")
    start = first else name
    first = start

    label = start.label_after(forecast.demand.size)
    if not name.is_later_by(start, forecast.demand.size) {
      fail Invalid("expected hour {label.cut('+').0} next")
    }

    forecast.labels.push(label)
    forecast.demand.push(row.demand_mw)
  })

  if forecast.demand.is_empty() { fail Invalid("there are no hours") }
  forecast
}

// Labels are compared without their leading zeros, so that 6:00 is 06:00.
pub fn label_key(label: Str) -> (u64?, Text?) {
  (digits, rest) = label.cut(':')
  (digits.to_u64(), rest)
}

// The position of the hour that has this label, which is written as in a notice.
pub fn Forecast.find_hour(self, label: Str) -> Size? {
  key = label_key(label)
  @labels.find_where(other => label_key(other) == key)
}
