import random
import /src/samples { units_header }
import ./forecast_file { read_forecast }
import ./sample_files { notices_header, notices_in, row }
import ./unit_file { read_fleet }

type FileKind = units | forecast | notices

// Row 0 is the header.
fn FileKind.cells(self, at: Size) -> List<Text> {
  line: Text = match self {
    :units => if at == 0 { units_header } else { row.replace("Coal 1", "Unit {at}") }
    :forecast => if at == 0 { "hour,demand_mw" } else { "{at},50" }
    :notices => if at == 0 { notices_header } else { "Gas,max,,,{at}" }
  }

  line.trim().split(',').map(cell => copy cell)
}

fn FileKind.rows_read(self, text: Str) -> Size {
  match self {
    :units => read_fleet(text).size
    :forecast => read_forecast(text).demand.size
    :notices => notices_in(text).size
  }
}

const closed_remarks: List<Text> = ["", "leak", "\"\"", "\"a, b; c\"", "\"6\"\" pipe\""]
const open_remarks: List<Text> = ["\"", "\"", "\"leak", "\"a\nb\"", "\"\r\n\"", "\"a\rb\""]

// Each row has a remark, in any column, and some have nothing else.
fn expect_no_row_lost(kind: FileKind, seed: Int) {
  var rng = random.new(seed), text = "", row_count = 0, first_open_line: Int? = none
  (separator, ending) = ([",", ";", "\t"][rng.below(3)], ["\n", "\r\n"][rng.below(2)])
  column = rng.between(0, kind.cells(0).size)
  for at in 0..rng.between(2, 6) {
    if rng.chance(0.2) { text.add(ending) }
    is_open = rng.chance(0.25)
    if is_open and first_open_line is none { first_open_line = text.count("\n") + 1 }

    var cells = kind.cells(if at == 0 { 0 } else { row_count + 1 })
    if at > 0 and is_open and rng.chance(0.2) { cells = cells.map(_ => "") }
    remarks = if is_open { open_remarks } else { closed_remarks }
    cells.insert(column, remarks[rng.below(remarks.size)])
    text.add(cells.join(separator) + ending)
    if at > 0 { row_count += 1 }
  }

  count = kind.rows_read(text) catch e {
    line = first_open_line else panic("a sound file was refused: {e.message}")
    expect "{e.message} ".replace(":", "").contains("line {line} ")
    return
  }

  expect first_open_line is none and count == row_count
}

test "every row counts, or the first with a cell that runs past its line is refused" (seed: u32) {
  for kind in FileKind.all { expect_no_row_lost(kind, seed) }
}

test "a stray quote is blamed on its own line, though later remarks hold another separator" {
  text = "hour\t\"a, b\"\tdemand_mw\n1\t\"leak\t50\n2\t\"a, b; c\"\t50\n3\t\"a, b; c\"\t50\n"
  expect read_forecast(text) fails Invalid { message: "line 2: a quoted cell holds a line break" }
}
