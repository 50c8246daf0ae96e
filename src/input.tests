import random
import ./samples { units_header }

const row = "Coal 1,10,90,20,3,4,5.25,60,700,1,800,2,9,on,12,50\n"

test "each column goes to its own field" {
  expect read_fleet(units_header + row) == [
    Unit {
      name: "Coal 1",
      min_output: 10,
      max_output: 90,
      ramp: 20,
      min_on: 3,
      min_off: 4,
      energy_cost: 525,
      running_cost: 6000,
      hot_start: Start { cost: 70_000, warm_up: 1 },
      cold_start: Start { cost: 80_000, warm_up: 2 },
      cold_after: 9,
      state: :running(12, 50),
    },
  ]
  expect read_fleet(units_header + row.replace("on,12,50", "off,7,0"))[0].state == :off(7)
  expect read_fleet(units_header + row.replace("on,12,50", "ready_in,2,0"))[0].state == :warming(2)
}

fn fleet_problem(rows: Str, separator: Str = ",") -> Text {
  _ = read_fleet(units_header.replace(",", separator) + rows) catch e { return e.message }
  "accepted"
}

test "a unit that can't exist is refused" {
  expect fleet_problem("") == "there are no units"
  expect fleet_problem(row + row) == "line 3: an earlier unit has the same name"
  expect fleet_problem(row.replace("Coal 1", " ")) == "line 2: the unit has no name"
  expect fleet_problem(row.replace(",10,", ",91,")) == "line 2: min_mw is above max_mw"
  expect fleet_problem(row.replace(",50", each(",9", ",91")))
    == "line 2: the unit is on, so output_mw has to be from min_mw to max_mw"
  expect fleet_problem(row.replace("on", each("off", "ready_in")))
    == "line 2: the unit isn't on, so output_mw has to be 0"
}

test "a name that only differs in case, or in what the sheet doesn't show, is the same name" {
  twin = each("COAL 1", "Coal 1\u{a0}", "Coal\u{200e} 1")
  expect fleet_problem(row + row.replace("Coal 1", twin))
    == "line 3: an earlier unit has the same name"
  expect fleet_problem(row.replace("Coal", "\u{e9}") + row.replace("Coal", "e\u{301}"))
    == "line 3: an earlier unit has the same name"
  expect fleet_problem(row.replace("Coal 1", "\u{a0}")) == "line 2: the unit has no name"
}

test "a number that's out of range, or too fine, is refused with its column" {
  expect fleet_problem(row.replace(",20,", each(",-1,", ",2.5,", ",1000001,", ",,")))
    .contains("ramp_mw")
  expect fleet_problem(row.replace("5.25", each("-1", "5.255", "1000000001", "x")))
    .contains("cost_per_mwh")
}

test "a cost of 22.000 isn't read as 22" {
  text = units_header + row.replace("800", "22.000")
  expect read_fleet(text.replace(",", each("\t", ",", ";"))) fails Invalid { .. }
}

test "a figure with marked thousands is refused with its column" {
  column = each(units_header.trim().split(',').list())
  at = units_header.trim().split(',').list().find(column) else panic("it's from the header")
  if column is "name" | "state" { return }

  (separator, mark, last_digits) =
    (each("\t", ",", ";"), each(".", ",", " ", "'"), each("000", "250", "255"))
  var cells = row.trim().split(',').map(cell => copy cell)
  cells[at] = "\"1{mark}{last_digits}\""
  problem = fleet_problem(cells.join(separator), separator)
  expect problem.contains(column) and not problem.contains("RecordOptions")
}

test "a spreadsheet's file is read" {
  expect read_forecast("\u{feff}Hour; Demand_MW;note\r\n1; 50;x\r\n;;\r\n2;60;\r\n")
    == Forecast { labels: ["1", "2"], demand: [50, 60] }
}

test "columns may come in any order, with tabs between them" {
  expect read_forecast("demand_mw\thour\n50\t1\n") == Forecast { labels: ["1"], demand: [50] }
}

test "the clock goes round at midnight" {
  expect read_forecast("hour,demand_mw\n23:00,1\n{each("00", "24")}:00,2\n1:00,3\n").labels
    == ["23:00", "00:00+1", "01:00+1"]
}

fn forecast_problem(rows: Str) -> Text {
  _ = read_forecast("hour,demand_mw\n{rows}") catch e { return e.message }
  "accepted"
}

test "a missing, repeated or misspelled hour is refused" {
  expect forecast_problem("") == "there are no hours"
  expect forecast_problem("1,5\n{each("3", "1", "02:00")},5") == "line 3: expected hour 2 next"
  expect forecast_problem("23:00,5\n01:00,5") == "line 3: expected hour 00:00 next"
  expect forecast_problem("{each("06:30", "25:00", "-1", "noon")},5")
    == "line 2: the hour has to be like 06:00, or a whole number"
}

test "a damaged file is read or refused, and never panics" (position: u16, byte: u8) {
  var bytes = copy (units_header + row).bytes
  bytes[Int(position) % bytes.size] = byte
  _ = read_fleet(bytes.utf8_lossy()) catch Invalid(_) { return }
}

const notices_header = "unit,kind,from,to,mw\n"
const night: List<Text> = ["23:00", "00:00+1", "01:00+1"]

fn notices_in(text: Str, labels: [Text] = night) -> List<Notice> {
  read_notices(text, read_fleet(units_header + row.replace("Coal 1", "Gas") + row), labels)
}

test "each kind of notice is read, in the file's order, with its empty hours filled in" {
  rows = "Coal 1,out,00:00+1,00:00+1,\nGas,max,,00:00+1,0\nGas,run,00:00+1,,\nGas,run,,,1000000\n"
  expect notices_in(notices_header + rows) == [
    Notice { unit: 1, kind: :out, first: 1, last: 1 },
    Notice { unit: 0, kind: :max(0), first: 0, last: 1 },
    Notice { unit: 0, kind: :run(none), first: 1, last: 2 },
    Notice { unit: 0, kind: :run(1_000_000), first: 0, last: 2 },
  ]
  expect notices_in(each(notices_header, "unit;kind;from;to;mw")).is_empty()
}

test "notices are read like the other files, and name units as duplicates are found" {
  name = each("COAL 1", "Coal 1\u{a0}", "Coal\u{200e} 1")
  expect notices_in("\u{feff}MW; To;From;note;Kind;Unit\r\n;;;;;\r\n ; 23:00 ; ;x; out;{name}\r\n")
    == [Notice { unit: 1, kind: :out, first: 0, last: 0 }]
}

test "an hour's leading zero is optional" {
  expect notices_in(notices_header + "Gas,out,0:00+1,1:00+1,")
    == [Notice { unit: 0, kind: :out, first: 1, last: 2 }]
  expect notices_in(notices_header + "Gas,out,00,01,", ["0", "1", "2"])
    == [Notice { unit: 0, kind: :out, first: 0, last: 1 }]
}

test "an hour of the forecast is found by its label, as a notice writes it" {
  by_clock = Forecast { labels: night, demand: [0, 0, 0] }
  expect by_clock.find_hour("23:00") == 0 and by_clock.find_hour(each("01:00+1", "1:00+1")) == 2
  expect by_clock.find_hour(each("", "00:00", "24:00", "02:00+1", "23", "+23:00", "x")) is none

  by_number = Forecast { labels: ["0", "1", "2"], demand: [0, 0, 0] }
  expect by_number.find_hour("00") == 0 and by_number.find_hour("2") == 2
  expect by_number.find_hour(each("", "3", "-0", "1:00", "99999999999999999999")) is none
}

fn notices_problem(text: Str) -> Text {
  _ = notices_in(text) catch e { return e.message }
  "accepted"
}

fn row_problem(bad_row: Str) -> Text { notices_problem(notices_header + "Gas,run,,,\n{bad_row}") }

test "an hour that isn't in the forecast is refused" {
  hour =
    each("00:00", "24:00", "23:00+1", "23:00+0", "02:00+1", "23", "0", "23:30", ":00+1", "+23:00")
  expect row_problem("Gas,out,{hour},,")
    == "line 3: from has to be one of the forecast's hours, 23:00 to 01:00+1"
  expect row_problem("Gas,out,,{hour},")
    == "line 3: to has to be one of the forecast's hours, 23:00 to 01:00+1"
}

test "any other bad notice is refused with its line" {
  expect row_problem("{each("Coal", "")},out,,,") == "line 3: no unit has that name"
  expect row_problem("Gas,out,00:00+1,23:00,") == "line 3: from is after to"
  expect row_problem("Gas,out,,,0") == "line 3: the kind is out, so mw has to be empty"
  expect row_problem("Gas,max,,,") == "line 3: the kind is max, so mw has to be filled in"
  expect row_problem(each("Gas,off,,,", "Gas,,,,", "Gas,out")).contains("line 3")
}

test "an mw that isn't whole megawatts up to a million is refused" {
  problem = row_problem("Gas,{each("max", "run")},,,{each("-1", "2.5", "1.000", "1000001", "x")}")
  expect problem.contains("line 3") and problem.contains("mw")
}

test "a header that lacks a column is refused, even with no rows" {
  expect notices_problem(each("Gas,out,23:00,01:00+1,\n", ""))
    == "line 1: the header has no column unit"
  expect notices_problem("unit,kind,from,to\nGas,run,,\n") == "line 1: the header has no column mw"
}

test "damaged notices are read or refused, and never panic" (position: u16, byte: u8) {
  var bytes = copy (notices_header + "Coal 1,max,23:00,01:00+1,50\n").bytes
  bytes[Int(position) % bytes.size] = byte
  _ = notices_in(bytes.utf8_lossy()) catch Invalid(_) { return }
}

type FileKind = units | forecast | notices

// Row 0 is the header.
fn FileKind.cells(self, at: Size) -> List<Text> {
  line: Text = match self {
    :units => if at == 0 { units_header } else { row.replace("Coal 1", "Unit {at}") }
    :forecast => if at == 0 { "hour,demand_mw" } else { "{at},50" }
    :notices => if at == 0 { notices_header } else { "Gas,max,,,{at}" }
  }

  line.trim().split(',').map(cell => copy cell)
}

fn FileKind.rows_read(self, text: Str) -> Size {
  match self {
    :units => read_fleet(text).size
    :forecast => read_forecast(text).demand.size
    :notices => notices_in(text).size
  }
}

const closed_remarks: List<Text> = ["", "leak", "\"\"", "\"a, b; c\"", "\"6\"\" pipe\""]
const open_remarks: List<Text> = ["\"", "\"", "\"leak", "\"a\nb\"", "\"\r\n\"", "\"a\rb\""]

// Each row has a remark, in any column, and some have nothing else.
fn expect_no_row_lost(kind: FileKind, seed: Int) {
  var rng = random.new(seed), text = "", row_count = 0, first_open_line: Int? = none
  (separator, ending) = ([",", ";", "\t"][rng.below(3)], ["\n", "\r\n"][rng.below(2)])
  column = rng.between(0, kind.cells(0).size)
  for at in 0..rng.between(2, 6) {
    if rng.chance(0.2) { text.add(ending) }
    is_open = rng.chance(0.25)
    if is_open and first_open_line is none { first_open_line = text.count("\n") + 1 }

    var cells = kind.cells(if at == 0 { 0 } else { row_count + 1 })
    if at > 0 and is_open and rng.chance(0.2) { cells = cells.map(_ => "") }
    remarks = if is_open { open_remarks } else { closed_remarks }
    cells.insert(column, remarks[rng.below(remarks.size)])
    text.add(cells.join(separator) + ending)
    if at > 0 { row_count += 1 }
  }

  count = kind.rows_read(text) catch e {
    line = first_open_line else panic("a sound file was refused: {e.message}")
    expect "{e.message} ".replace(":", "").contains("line {line} ")
    return
  }

  expect first_open_line is none and count == row_count
}

test "every row counts, or the first with a cell that runs past its line is refused" (seed: u32) {
  for kind in FileKind.all { expect_no_row_lost(kind, seed) }
}

test "a stray quote is blamed on its own line, though later remarks hold another separator" {
  text = "hour\t\"a, b\"\tdemand_mw\n1\t\"leak\t50\n2\t\"a, b; c\"\t50\n3\t\"a, b; c\"\t50\n"
  expect read_forecast(text) fails Invalid { message: "line 2: a quoted cell holds a line break" }
}

// Unicode's white space, less the two line breaks that no cell may hold.
const spaces = " \t\u{b}\u{c}\u{85}\u{a0}\u{1680}\u{2000}\u{2003}\u{2007}\u{2009}\u{200a}\u{2028}"
  + "\u{2029}\u{202f}\u{205f}\u{3000}"

// Some from each range of Unicode's default ignorable characters.
const invisibles = "\u{ad}\u{34f}\u{61c}\u{115f}\u{17b4}\u{180e}\u{200b}\u{200d}\u{200f}\u{202a}"
  + "\u{202e}\u{2060}\u{2066}\u{3164}\u{fe0f}\u{feff}\u{ffa0}\u{fff0}\u{1bca0}\u{1d173}\u{e0041}"

fn some_of(characters: Str, count: Size, edit rng: random.Rng) -> Text {
  choices = characters.char_list()
  List.filled_by(count, _ => "{choices[rng.below(choices.size)]}").join("")
}

// The same name to the eye, with other spaces in it and around it, and invisibles anywhere.
fn disguised(name: Str, edit rng: random.Rng) -> Text {
  var text = some_of(spaces + invisibles, rng.below(3), edit rng)
  for character in name.chars {
    if character == ' ' {
      text += some_of(spaces, 1, edit rng) + some_of(spaces + invisibles, rng.below(3), edit rng)
    } else {
      text += "{character}" + some_of(invisibles, rng.below(2), edit rng)
    }
  }

  text + some_of(spaces + invisibles, rng.below(3), edit rng)
}

fn rows_named(names: [Text]) -> Text { names.map(name => row.replace("Coal 1", name)).join("") }

const distinct_names: List<Text> = ["Gas 1", "Gas1", "G as 1", "Gas 11", "Ga\u{301}s 1"]

test "names are the same just when they look the same, for units and for notices" (seed: u32) {
  var rng = random.new(seed)
  names = distinct_names.map(name => disguised(name, edit rng))
  rows = rows_named(names)
  fleet = read_fleet(units_header + rows)
  expect fleet.map(unit => unit.name.trim()) == names.map(name => name.trim())

  for at, name in distinct_names {
    twin = disguised(name, edit rng)
    expect fleet_problem(rows + rows_named([twin])) == "line 7: an earlier unit has the same name"
    expect read_notices(notices_header + "{twin},out,,,", fleet, night)[0].unit == at
  }

  expect fleet_problem(rows_named([disguised("", edit rng)])) == "line 2: the unit has no name"
}

test "other control characters all count as one, since the sheet shows them alike" {
  expect fleet_problem(rows_named(["Gas\u{1}1", "Gas\u{2}1"]))
    == "line 3: an earlier unit has the same name"
}
