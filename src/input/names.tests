import random
import /src/samples { units_header }
import ./notice_file { read_notices }
import ./sample_files { by_clock, fleet_problem, notices_header, row }
import ./unit_file { read_fleet }

test "a name that only differs in case, or in what the sheet doesn't show, is the same name" {
  twin = each("COAL 1", "Coal 1\u{a0}", "Coal\u{200e} 1")
  expect fleet_problem(row + row.replace("Coal 1", twin))
    == "line 3: an earlier unit has the same name"
  expect fleet_problem(row.replace("Coal", "\u{e9}") + row.replace("Coal", "e\u{301}"))
    == "line 3: an earlier unit has the same name"
  expect fleet_problem(row.replace("Coal 1", "\u{a0}")) == "line 2: the unit has no name"
}

// Unicode's white space, less the two line breaks that no cell may hold.
const spaces = " \t\u{b}\u{c}\u{85}\u{a0}\u{1680}\u{2000}\u{2003}\u{2007}\u{2009}\u{200a}\u{2028}"
  + "\u{2029}\u{202f}\u{205f}\u{3000}"

// Some from each range of Unicode's default ignorable characters.
const invisibles = "\u{ad}\u{34f}\u{61c}\u{115f}\u{17b4}\u{180e}\u{200b}\u{200d}\u{200f}\u{202a}"
  + "\u{202e}\u{2060}\u{2066}\u{3164}\u{fe0f}\u{feff}\u{ffa0}\u{fff0}\u{1bca0}\u{1d173}\u{e0041}"

fn some_of(characters: Str, count: Size, edit rng: random.Rng) -> Text {
  choices = characters.char_list()
  List.filled_by(count, _ => "{choices[rng.below(choices.size)]}").join("")
}

// The same name to the eye, with other spaces in it and around it, and invisibles anywhere.
fn disguised(name: Str, edit rng: random.Rng) -> Text {
  var text = some_of(spaces + invisibles, rng.below(3), edit rng)
  for character in name.chars {
    if character == ' ' {
      text += some_of(spaces, 1, edit rng) + some_of(spaces + invisibles, rng.below(3), edit rng)
    } else {
      text += "{character}" + some_of(invisibles, rng.below(2), edit rng)
    }
  }

  text + some_of(spaces + invisibles, rng.below(3), edit rng)
}

fn rows_named(names: [Text]) -> Text { names.map(name => row.replace("Coal 1", name)).join("") }

const distinct_names: List<Text> = ["Gas 1", "Gas1", "G as 1", "Gas 11", "Ga\u{301}s 1"]

test "names are the same just when they look the same, for units and for notices" (seed: u32) {
  var rng = random.new(seed)
  names = distinct_names.map(name => disguised(name, edit rng))
  rows = rows_named(names)
  fleet = read_fleet(units_header + rows)
  expect fleet.map(unit => unit.name.trim()) == names.map(name => name.trim())

  for at, name in distinct_names {
    twin = disguised(name, edit rng)
    expect fleet_problem(rows + rows_named([twin])) == "line 7: an earlier unit has the same name"
    expect read_notices(notices_header + "{twin},out,,,", fleet, by_clock)[0].unit == at
  }

  expect fleet_problem(rows_named([disguised("", edit rng)])) == "line 2: the unit has no name"
}

test "other control characters all count as one, since the sheet shows them alike" {
  expect fleet_problem(rows_named(["Gas\u{1}1", "Gas\u{2}1"]))
    == "line 3: an earlier unit has the same name"
}
