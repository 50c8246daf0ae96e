import /src/samples { units_header }
import ./sample_files { fleet_problem, row }

test "each column goes to its own field" {
  expect read_fleet(units_header + row) == [
    Unit {
      name: "Coal 1",
      min_output: 10,
      max_output: 90,
      ramp: 20,
      min_on: 3,
      min_off: 4,
      energy_cost: 525,
      running_cost: 6000,
      hot_start: Start { cost: 70_000, warm_up: 1 },
      cold_start: Start { cost: 80_000, warm_up: 2 },
      cold_after: 9,
      state: :running(12, 50),
    },
  ]
  expect read_fleet(units_header + row.replace("on,12,50", "off,7,0"))[0].state == :off(7)
  expect read_fleet(units_header + row.replace("on,12,50", "ready_in,2,0"))[0].state == :warming(2)
}

test "a unit that can't exist is refused" {
  expect fleet_problem("") == "there are no units"
  expect fleet_problem(row + row) == "line 3: an earlier unit has the same name"
  expect fleet_problem(row.replace("Coal 1", " ")) == "line 2: the unit has no name"
  expect fleet_problem(row.replace(",10,", ",91,")) == "line 2: min_mw is above max_mw"
  expect fleet_problem(row.replace(",50", each(",9", ",91")))
    == "line 2: the unit is on, so output_mw has to be from min_mw to max_mw"
  expect fleet_problem(row.replace("on", each("off", "ready_in")))
    == "line 2: the unit isn't on, so output_mw has to be 0"
}

test "a number that's out of range, or too fine, is refused with its column" {
  expect fleet_problem(row.replace(",20,", each(",-1,", ",2.5,", ",1000001,", ",,")))
    .contains("ramp_mw")
  expect fleet_problem(row.replace("5.25", each("-1", "5.255", "1000000001", "x")))
    .contains("cost_per_mwh")
}

test "a cost of 22.000 isn't read as 22" {
  text = units_header + row.replace("800", "22.000")
  expect read_fleet(text.replace(",", each("\t", ",", ";"))) fails Invalid { .. }
}

test "a figure with marked thousands is refused with its column" {
  column = each(units_header.trim().split(',').list())
  at = units_header.trim().split(',').list().find(column) else panic("it's from the header")
  if column is "name" | "state" { return }

  (separator, mark, last_digits) =
    (each("\t", ",", ";"), each(".", ",", " ", "'"), each("000", "250", "255"))
  var cells = row.trim().split(',').map(cell => copy cell)
  cells[at] = "\"1{mark}{last_digits}\""
  problem = fleet_problem(cells.join(separator), separator)
  expect problem.contains(column) and not problem.contains("RecordOptions")
}

test "a damaged file is read or refused, and never panics" (position: u16, byte: u8) {
  var bytes = copy (units_header + row).bytes
  bytes[Int(position) % bytes.size] = byte
  _ = read_fleet(bytes.utf8_lossy()) catch Invalid(_) { return }
}
