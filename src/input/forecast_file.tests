import ./sample_files { by_clock, by_number }

test "a spreadsheet's file is read" {
  forecast = read_forecast("\u{feff}Hour; Demand_MW;note\r\n1; 50;x\r\n;;\r\n2;60;\r\n")
  expect forecast.label_texts() == ["1", "2"] and forecast.demand == [50, 60]
}

test "columns may come in any order, with tabs between them" {
  expect read_forecast("demand_mw\thour\n50\t1\n") == Forecast { first: :number(1), demand: [50] }
}

test "the clock goes round at midnight" {
  expect read_forecast("hour,demand_mw\n23:00,1\n{each("00", "24")}:00,2\n1:00,3\n").label_texts()
    == ["23:00", "00:00+1", "01:00+1"]
}

test "a forecast that begins at 24:00 begins on the next day" {
  forecast = read_forecast("hour,demand_mw\n24:00,1\n1:00,2\n")
  expect forecast.label_texts() == ["00:00+1", "01:00+1"] and position(forecast, "0:00+1") == 0
}

fn forecast_problem(rows: Str) -> Text {
  _ = read_forecast("hour,demand_mw\n{rows}") catch e { return e.message }
  "accepted"
}

test "a missing, repeated or misspelled hour is refused" {
  expect forecast_problem("") == "there are no hours"
  expect forecast_problem("1,5\n{each("3", "1", "02:00")},5") == "line 3: expected hour 2 next"
  expect forecast_problem("23:00,5\n01:00,5") == "line 3: expected hour 00:00 next"
  expect forecast_problem("{each("06:30", "25:00", "-1", "noon")},5")
    == "line 2: the hour has to be like 06:00, or a whole number"
}

fn position(forecast: Forecast, text: Str) -> Size? {
  forecast.find_hour(text, "it") catch Invalid(_) { none }
}

test "an hour of the forecast is found by its label, as a notice writes it" {
  expect position(by_clock, "23:00") == 0 and position(by_clock, each("01:00+1", "1:00+1")) == 2
  expect position(by_clock, each("", "00:00", "24:00", "02:00+1", "23", "+23:00", "x")) is none

  expect position(by_number, "00") == 0 and position(by_number, "2") == 2
  expect position(by_number, each("", "3", "-0", "1:00", "99999999999999999999")) is none
}
