import ./sample_files { night }

test "a spreadsheet's file is read" {
  expect read_forecast("\u{feff}Hour; Demand_MW;note\r\n1; 50;x\r\n;;\r\n2;60;\r\n")
    == Forecast { labels: ["1", "2"], demand: [50, 60] }
}

test "columns may come in any order, with tabs between them" {
  expect read_forecast("demand_mw\thour\n50\t1\n") == Forecast { labels: ["1"], demand: [50] }
}

test "the clock goes round at midnight" {
  expect read_forecast("hour,demand_mw\n23:00,1\n{each("00", "24")}:00,2\n1:00,3\n").labels
    == ["23:00", "00:00+1", "01:00+1"]
}

fn forecast_problem(rows: Str) -> Text {
  _ = read_forecast("hour,demand_mw\n{rows}") catch e { return e.message }
  "accepted"
}

test "a missing, repeated or misspelled hour is refused" {
  expect forecast_problem("") == "there are no hours"
  expect forecast_problem("1,5\n{each("3", "1", "02:00")},5") == "line 3: expected hour 2 next"
  expect forecast_problem("23:00,5\n01:00,5") == "line 3: expected hour 00:00 next"
  expect forecast_problem("{each("06:30", "25:00", "-1", "noon")},5")
    == "line 2: the hour has to be like 06:00, or a whole number"
}

test "an hour of the forecast is found by its label, as a notice writes it" {
  by_clock = Forecast { labels: night, demand: [0, 0, 0] }
  expect by_clock.find_hour("23:00") == 0 and by_clock.find_hour(each("01:00+1", "1:00+1")) == 2
  expect by_clock.find_hour(each("", "00:00", "24:00", "02:00+1", "23", "+23:00", "x")) is none

  by_number = Forecast { labels: ["0", "1", "2"], demand: [0, 0, 0] }
  expect by_number.find_hour("00") == 0 and by_number.find_hour("2") == 2
  expect by_number.find_hour(each("", "3", "-0", "1:00", "99999999999999999999")) is none
}
