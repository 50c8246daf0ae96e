import ./sample_files { by_number, notices_header, notices_in }

test "each kind of notice is read, in the file's order, with its empty hours filled in" {
  rows = "Coal 1,out,00:00+1,00:00+1,\nGas,max,,00:00+1,0\nGas,run,00:00+1,,\nGas,run,,,1000000\n"
  expect notices_in(notices_header + rows) == [
    Notice { unit: 1, kind: :out, first: 1, last: 1 },
    Notice { unit: 0, kind: :max(0), first: 0, last: 1 },
    Notice { unit: 0, kind: :run(none), first: 1, last: 2 },
    Notice { unit: 0, kind: :run(1_000_000), first: 0, last: 2 },
  ]
  expect notices_in(each(notices_header, "unit;kind;from;to;mw")).is_empty()
}

test "notices are read like the other files, and name units as duplicates are found" {
  name = each("COAL 1", "Coal 1\u{a0}", "Coal\u{200e} 1")
  expect notices_in("\u{feff}MW; To;From;note;Kind;Unit\r\n;;;;;\r\n ; 23:00 ; ;x; out;{name}\r\n")
    == [Notice { unit: 1, kind: :out, first: 0, last: 0 }]
}

test "an hour's leading zero is optional" {
  expect notices_in(notices_header + "Gas,out,0:00+1,1:00+1,")
    == [Notice { unit: 0, kind: :out, first: 1, last: 2 }]
  expect notices_in(notices_header + "Gas,out,00,01,", by_number)
    == [Notice { unit: 0, kind: :out, first: 0, last: 1 }]
}

fn notices_problem(text: Str) -> Text {
  _ = notices_in(text) catch e { return e.message }
  "accepted"
}

fn row_problem(bad_row: Str) -> Text { notices_problem(notices_header + "Gas,run,,,\n{bad_row}") }

test "an hour that isn't in the forecast is refused" {
  hour =
    each("00:00", "24:00", "23:00+1", "23:00+0", "02:00+1", "23", "0", "23:30", ":00+1", "+23:00")
  expect row_problem("Gas,out,{hour},,")
    == "line 3: from has to be one of the forecast's hours, 23:00 to 01:00+1"
  expect row_problem("Gas,out,,{hour},")
    == "line 3: to has to be one of the forecast's hours, 23:00 to 01:00+1"
}

test "any other bad notice is refused with its line" {
  expect row_problem("{each("Coal", "")},out,,,") == "line 3: no unit has that name"
  expect row_problem("Gas,out,00:00+1,23:00,") == "line 3: from is after to"
  expect row_problem("Gas,out,,,0") == "line 3: the kind is out, so mw has to be empty"
  expect row_problem("Gas,max,,,") == "line 3: the kind is max, so mw has to be filled in"
  expect row_problem(each("Gas,off,,,", "Gas,,,,", "Gas,out")).contains("line 3")
}

test "an mw that isn't whole megawatts up to a million is refused" {
  problem = row_problem("Gas,{each("max", "run")},,,{each("-1", "2.5", "1.000", "1000001", "x")}")
  expect problem.contains("line 3") and problem.contains("mw")
}

test "a header that lacks a column is refused, even with no rows" {
  expect notices_problem(each("Gas,out,23:00,01:00+1,\n", ""))
    == "line 1: the header has no column unit"
  expect notices_problem("unit,kind,from,to\nGas,run,,\n") == "line 1: the header has no column mw"
}

test "damaged notices are read or refused, and never panic" (position: u16, byte: u8) {
  var bytes = copy (notices_header + "Coal 1,max,23:00,01:00+1,50\n").bytes
  bytes[Int(position) % bytes.size] = byte
  _ = notices_in(bytes.utf8_lossy()) catch Invalid(_) { return }
}
