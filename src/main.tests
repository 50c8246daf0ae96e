// These tests run the real main on a simulated machine.
import server/scenarios { CommandResult, run_command, write_file }

const header = "name,min_mw,max_mw,ramp_mw,min_on,min_off,cost_per_mwh,cost_per_hour,"
  + "hot_cost,hot_warm_up,cold_cost,cold_warm_up,cold_after,state,hours,output_mw\n"

const pair = "A,0,100,100,1,1,10,0,0,0,0,0,0,on,5,50\nB,0,100,100,1,1,20,5,0,0,0,0,0,on,5,0\n"

fn with_files(units: Str, demand: [Int], scene: fn()) {
  var forecast = "hour,demand_mw\n"
  for at, megawatts in demand { forecast.add("{at + 1},{megawatts}\n") }
  scenarios.run(main, autostart: false, () => {
    write_file("units", header + units)
    write_file("forecast", forecast)
    scene()
  })
}

test "a day that's covered exits with 0" with scenarios {
  with_files(pair, [50, 80], () => {
    result = run_command("units forecast")
    expect result.exit_code == 0 and result.stderr == ""
    expect result.stdout.contains("\n2         80  80  0      80      0        0     yes\n")
    expect result.stdout.contains("\nHours that aren't covered: none\n")
    expect result.stdout.contains("\nTotal cost        1,310.00\n")
  })
}

test "an hour that isn't covered is listed, and exits with 1" with scenarios {
  with_files(pair, [50, 201], () => {
    result = run_command("units forecast")
    expect result.exit_code == 1
    expect result.stdout.contains("\nHours that aren't covered\n2  1 MW short\n")
    expect result.stdout.contains("\nThe shortfall of 1 MWh is unavoidable.\n")
  })
}

test "a cost isn't called the least outright, if a surplus would make it less" with scenarios {
  // Running Cheap in place of B would be as secure, and cost 160.00, with a surplus of 10 MW.
  with_files(pair + "Cheap,60,60,60,1,1,1,100,0,0,0,0,0,on,5,60\n", [50], () => {
    expect run_command("units forecast").stdout.lines().last()
      == "The cost of 505.00 is within 0.01% of the least possible"
        + " without more shortfall, surplus or missing reserve."
  })
}

fn refusal(message: Str) -> CommandResult {
  CommandResult { exit_code: 2, stderr: "generators: {message}\n" }
}

test "bad input names its file, prints no sheet and exits with 2" with scenarios {
  with_files(pair + pair, [50], () => {
    expect run_command("missing forecast") == refusal("missing: no such file or folder")
    expect run_command("units forecast")
      == refusal("units: line 4: an earlier unit has the same name")
    expect run_command("units").exit_code == 2
    expect run_command("units forecast --effort 0").stderr.contains("--effort")
  })
}

test "costs that could overflow are refused" with scenarios {
  with_files("A,0,1000000,1,1,1,1000000000,0,0,0,0,0,0,on,5,0\n", List.filled(100, 5), () => {
    expect run_command("units forecast") == refusal("the costs are too large to add up")
  })
}

test "the dearest input that's accepted is priced to the cent" with scenarios {
  unit = "A,1000000,1000000,1,1,1,1000000000,0.01,0,0,0,0,0,on,5,1000000\n"
  hour_count = each(92, 93)
  with_files(unit, List.filled(hour_count, 1_000_000), () => {
    result = run_command("units forecast")
    if hour_count == 92 {
      expect result.stdout.contains("\nTotal cost        92,000,000,000,000,000.92\n")
    } else {
      expect result == refusal("the costs are too large to add up")
    }
  })
}
