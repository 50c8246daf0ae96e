// How a notice and --until name an hour, and how any other hour is refused.
import server/scenarios { run_command }
import /src/main {
  evening, evening_units, night, night_units, noticed, pair, refusal, with_files, write_notices,
}

test "an hour after midnight needs its day" with scenarios {
  units = "A,5,30,30,1,1,20,10,50,0,50,0,0,on,5,20\nB,5,30,30,1,1,30,10,50,0,50,0,0,on,5,5\n"
  forecast = "22:00,25\n23:00,25\n00:00,25\n01:00,25\n"
  with_files(units, forecast, () => {
    write_notices("A,max,22:00,23:00,20\nB,out,00:00,01:00,\n")
    expect run_command(noticed)
      == refusal("notices: line 3: from has to be one of the forecast's hours, 22:00 to 01:00+1")
  })
}

test "a notice can't call midnight 24:00" with scenarios {
  units = "A,5,30,30,1,1,20,10,50,0,50,0,0,on,5,20\nB,5,30,30,1,1,30,10,50,0,50,0,0,on,5,5\n"
  with_files(units, "22:00,25\n23:00,25\n00:00,25\n01:00,25\n", () => {
    write_notices("A,max,23:00,24:00,20\n")
    expect run_command("{noticed} --until 23:00")
      == refusal("notices: line 2: to has to be one of the forecast's hours, 22:00 to 01:00+1")
  })
}

test "a notice's hour has to be one of the forecast's, though the sheet ends sooner"
    with scenarios {
  with_files(pair, "1,50\n2,50\n3,50\n4,50\n", () => {
    write_notices("A,out,9,9,\n")
    expect run_command("{noticed} --until 2")
      == refusal("notices: line 2: from has to be one of the forecast's hours, 1 to 4")
  })
}

test "an --until that isn't in the forecast is refused" with scenarios {
  hour = each("02:00", "20:00", "03:00+1", "24:00", "23", "")
  with_files(evening_units, evening, () => {
    expect run_command("units forecast --until={hour}")
      == refusal("--until has to be one of the forecast's hours, 21:00 to 02:00+1")
  })
}

test "an empty --until is refused before the notices are read" with scenarios {
  units = "A,5,30,30,1,1,20,10,50,0,50,0,0,on,5,20\nB,5,30,30,1,1,30,10,50,0,50,0,0,on,5,5\n"
  with_files(units, "22:00,25\n23:00,25\n00:00,25\n01:00,25\n", () => {
    expect run_command("units forecast --notices missing --until=")
      == refusal("--until has to be one of the forecast's hours, 22:00 to 01:00+1")
  })
}

test "any hour that's refused is told the same range, wherever the sheet ends" with scenarios {
  until = each("", "--until 22:00", "--until 0:00+1", "--until 1:00+1")
  (column, row) = each(("from", "Oil,max,9:00,,9"), ("to", "Oil,max,,9:00,9"))
  with_files(night_units, night, () => {
    write_notices(row)
    rule = run_command("units forecast --until 9:00").stderr.trim_prefix("generators: --until ")
    expect run_command("{noticed} {until}") == refusal("notices: line 2: {column} {rule.trim()}")
  })
}
