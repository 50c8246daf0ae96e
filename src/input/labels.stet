// What an hour is called. It's text only in the files, on the command line and in what's printed.
import /src/units { Hours }

// An hour goes by the clock or by a number. The clock counts from the start of the forecast's first
// day, so 30 is 06:00+1.
pub type Label = clock(Int) | number(Int)

pub fn Label.text(self) -> Text {
  match self {
    :clock(hour) => "{(hour % 24).zero_pad(2)}:00" + if hour >= 24 { "+{hour / 24}" } else { "" }
    :number(hour) => "{hour}"
  }
}

// Reads a label as the sheet writes it, but with any number of leading zeros.
pub fn Label.read(text: Str) -> Label? {
  (time, day_digits) = text.cut('+')
  digits = time.strip_suffix(":00") else return :number(try text.parse_digits(10))
  hour = try digits.parse_digits(10)
  if hour >= 24 { return none }

  days = day_digits else return :clock(hour)
  if days.starts_with("0") { return none }
  midnight = try (try days.parse_digits(10)).checked_mul(24)
  :clock(try midnight.checked_add(hour))
}

// Reads an hour as a forecast writes it, which is with no day, and may be 24:00.
pub fn Label.read_without_day(text: Str) -> Label? {
  digits = text.strip_suffix(":00") else return :number(try Hours.of(try text.parse_digits(10)))
  hour = try digits.parse_digits(10)
  if hour <= 24 { :clock(hour) } else { none }
}

pub fn Label.without_day(self) -> Label {
  if self is :clock(hour) { :clock(hour % 24) } else { self }
}

pub fn Label.later_by(self, hours: Size) -> Label {
  match self {
    :clock(hour) => :clock(hour + hours)
    :number(hour) => :number(hour + hours)
  }
}

// Returns none if this hour is the earlier one, or if only one of them goes by the clock.
pub fn Label.hours_since(self, first: Label) -> Size? {
  match (first, self) {
    (:clock(start), :clock(hour)) | (:number(start), :number(hour)) => Size.of(hour - start)
    else => none
  }
}
