// Files of notices: an empty one, several at once, and which fault is reported first.
import random
import server/scenarios { CommandResult, run_command, write_file }
import /src/main { night, night_units, noticed, pair, refusal, with_files, write_notices }

test "a file with no notices only adds a line to the sheet" with scenarios {
  with_files(pair, "1,50\n2,80\n", () => {
    write_notices("")
    plain = run_command("units forecast").stdout
    expect not plain.contains("Notices")
    expect run_command(noticed).stdout
      == plain.replace("Orders: none\n", "Orders: none\n\nNotices: none\n")
  })
}

test "every file of notices counts, and has its own header and separator" with scenarios {
  with_files(night_units, night, () => {
    write_file(
      "outages",
      "unit,kind,from,to,mw,remark\nCoal,out,00:00+1,01:00+1,,\"leak, 6\"\" pipe\"\n",
    )
    write_file("derates", "kind;unit;mw;from;to\nmax;Gas 1;20;;\n")
    stdout = """
      Hourly sheet, in MW
      Hour     Demand  Coal  Gas 1  Oil  Output  Short  Surplus  Secure
      22:00        28    24      2    2      28      0        0     yes
      23:00        25    21      2    2      25      0        0     yes
      00:00+1      24   out     20    4      24      0        0      NO
      01:00+1      26   out     20    6      26      0        0      NO

      Orders
      00:00+1  Coal  stop

      Notices
      Coal   00:00+1 to 01:00+1  out
      Gas 1  22:00 to 01:00+1    at most 20 MW

      Hours that aren't covered: none

      Hours with a surplus: none

      Hours that aren't secure
      00:00+1  a trip could lose 20 MW, and the other units can add 11
      01:00+1  a trip could lose 20 MW, and the other units can add 9

      Fuel for output   3,500.00
      Hours of running    120.00
      Starts                0.00
      Total cost        3,620.00

      The missing reserve of 20 MWh is unavoidable without more shortfall or surplus.
      The cost of 3,620.00 is within 0.01% of the least possible without more shortfall, surplus or missing reserve.

      """
    expect run_command("units forecast --notices outages --notices derates")
      == CommandResult { exit_code: 0, stdout }
  })
}

// The cells of a notice for the night, which may well be impossible to keep beside others.
fn odd_notice(edit rng: random.Rng) -> List<Text> {
  (name, hour) = (["Coal", "Gas 1", "Oil"][rng.below(3)], ["", "23:00", "01:00+1"][rng.below(3)])
  kind = ["out", "max", "max", "run"][rng.below(4)]
  [name, kind, hour, hour, if kind == "out" { "" } else { "{rng.between(0, 15)}" }]
}

// Its separator and the order of its columns are drawn too.
fn notices_file(rows: [List<Text>], edit rng: random.Rng) -> Text {
  (separator, order) = ([",", ";", "\t"][rng.below(3)], rng.sample([0, 1, 2, 3, 4], 5))
  titles: List<List<Text>> = [["unit", "kind", "from", "to", "mw"]]
  (titles + rows).map(row => order.map(at => row[at]).join(separator)).join("\n")
}

test "however notices are split among files, each row counts as if they were one" (seed: u32)
    with scenarios {
  var rng = random.new(seed), rows = List<List<Text>>(), command = "units forecast"
  with_files(night_units, night, () => {
    for file in 0..rng.between(1, 4) {
      own_rows = List.filled_by(rng.below(3), _ => odd_notice(edit rng))
      write_file("part{file}", notices_file(own_rows, edit rng))
      command.add(" --notices part{file}")
      rows += own_rows
    }

    write_file("notices", notices_file(rows, edit rng))
    (split, whole) = (run_command(command), run_command(noticed))
    expect split.exit_code == whole.exit_code and split.stdout == whole.stdout

    // A refusal only differs in the files that it begins with.
    problem = whole.stderr.trim_prefix("generators: notices")
    expect split.stderr.ends_with(problem)
    if split.exit_code == 2 {
      expect problem.contains("can't keep its notices")
    } else {
      expect split.stdout.count(" to ") == rows.size
    }
  })
}

test "notices that clash are refused, though each file could be kept alone" with scenarios {
  with_files(night_units, night, () => {
    write_notices("Coal,out,00:00+1,01:00+1,\n")
    write_file("runs", "unit,kind,from,to,mw\nCoal,run,01:00+1,01:00+1,\n")
    expect run_command("{noticed} --notices runs") == refusal(
      "notices, runs: Coal can't keep its notices: whatever it does, it breaks one by hour 01:00+1"
    )
  })
}

test "a bad row is reported before notices that can't be kept" with scenarios {
  with_files(pair, "1,50\n", () => {
    write_notices("A,run,,,101\nC,out,,,\n")
    expect run_command(noticed) == refusal("notices: line 3: no unit has that name")
    expect run_command("units forecast --notices gone") == refusal("gone: no such file or folder")
  })
}

test "the first file of notices that's missing or bad is refused, before any that can't be kept"
    with scenarios {
  with_files(night_units, night, () => {
    write_notices("Coal,run,,,31\n")
    write_file("bad", "unit,kind,from,to,mw\nWind,out,,,\n")
    (missing, bad) = ("gone: no such file or folder", "bad: line 2: no unit has that name")
    expect run_command("units forecast --notices gone --notices notices") == refusal(missing)
    expect run_command("{noticed} --notices gone --notices bad") == refusal(missing)
    expect run_command("{noticed} --notices bad --notices gone") == refusal(bad)
  })
}
