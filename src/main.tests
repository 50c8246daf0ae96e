// These tests run the real main on a simulated machine. This file has those of the exit code, and
// what the others share. They're in command/, with a file for each subject.
import server/scenarios { CommandResult, run_command, write_file }
import ./samples { units_header }

pub const pair = "A,0,100,100,1,1,10,0,0,0,0,0,0,on,5,50\nB,0,100,100,1,1,20,5,0,0,0,0,0,on,5,0\n"

pub const evening_units = "Coal,5,30,30,1,1,20,10,300,1,600,2,4,on,20,15\n"
  + "Gas,2,30,30,1,1,40,10,20,0,20,0,0,on,5,2\n"
  + "Oil,2,15,15,1,1,60,15,500,0,500,0,0,on,5,2\n"

pub const evening = "21:00,40\n22:00,28\n23:00,25\n00:00,24\n01:00,26\n02:00,42\n"

pub const night_units = evening_units.replace("Gas", "Gas 1")
pub const night = "22:00,28\n23:00,25\n00:00,24\n01:00,26\n"

// Runs the scene beside files named `units` and `forecast`, which have these rows under a header.
pub fn with_files(units: Str, forecast: Str, scene: fn()) {
  scenarios.run(main, autostart: false, () => {
    write_file("units", units_header + units)
    write_file("forecast", "hour,demand_mw\n" + forecast)
    scene()
  })
}

// The rows of a forecast whose hours are numbered from 1.
pub fn numbered(demand: [Int]) -> Text {
  List.filled_by(demand.size, at => "{at + 1},{demand[at]}\n").join("")
}

pub fn write_notices(rows: Str) { write_file("notices", "unit,kind,from,to,mw\n" + rows) }

pub const noticed = "units forecast --notices notices"

pub fn refusal(message: Str) -> CommandResult {
  CommandResult { exit_code: 2, stderr: "generators: {message}\n" }
}

test "a day that's covered exits with 0" with scenarios {
  with_files(pair, numbered([50, 80]), () => {
    result = run_command("units forecast")
    expect result.exit_code == 0 and result.stderr == ""
    expect result.stdout.contains("\n2         80  80  0      80      0        0     yes\n")
    expect result.stdout.contains("\nHours that aren't covered: none\n")
    expect result.stdout.contains("\nTotal cost        1,310.00\n")
  })
}

test "an hour that isn't covered is listed, and exits with 1" with scenarios {
  with_files(pair, numbered([50, 201]), () => {
    result = run_command("units forecast")
    expect result.exit_code == 1
    expect result.stdout.contains("\nHours that aren't covered\n2  1 MW short\n")
    expect result.stdout.contains("\nThe shortfall of 1 MWh is unavoidable.\n")
  })
}

test "bad input names its file, prints no sheet and exits with 2" with scenarios {
  with_files(pair + pair, numbered([50]), () => {
    expect run_command("missing forecast") == refusal("missing: no such file or folder")
    expect run_command("units forecast")
      == refusal("units: line 4: an earlier unit has the same name")
    expect run_command("units").exit_code == 2
    expect run_command("units forecast --effort 0").stderr.contains("--effort")
  })
}
