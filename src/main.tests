// These tests run the real main on a simulated machine.
import random
import server/scenarios { CommandResult, run_command, write_file }
import ./samples { units_header }

const pair = "A,0,100,100,1,1,10,0,0,0,0,0,0,on,5,50\nB,0,100,100,1,1,20,5,0,0,0,0,0,on,5,0\n"

// Runs the scene beside files named `units` and `forecast`, which have these rows under a header.
fn with_files(units: Str, forecast: Str, scene: fn()) {
  scenarios.run(main, autostart: false, () => {
    write_file("units", units_header + units)
    write_file("forecast", "hour,demand_mw\n" + forecast)
    scene()
  })
}

// The rows of a forecast whose hours are numbered from 1.
fn numbered(demand: [Int]) -> Text {
  List.filled_by(demand.size, at => "{at + 1},{demand[at]}\n").join("")
}

fn write_notices(rows: Str) { write_file("notices", "unit,kind,from,to,mw\n" + rows) }

test "a day that's covered exits with 0" with scenarios {
  with_files(pair, numbered([50, 80]), () => {
    result = run_command("units forecast")
    expect result.exit_code == 0 and result.stderr == ""
    expect result.stdout.contains("\n2         80  80  0      80      0        0     yes\n")
    expect result.stdout.contains("\nHours that aren't covered: none\n")
    expect result.stdout.contains("\nTotal cost        1,310.00\n")
  })
}

test "an hour that isn't covered is listed, and exits with 1" with scenarios {
  with_files(pair, numbered([50, 201]), () => {
    result = run_command("units forecast")
    expect result.exit_code == 1
    expect result.stdout.contains("\nHours that aren't covered\n2  1 MW short\n")
    expect result.stdout.contains("\nThe shortfall of 1 MWh is unavoidable.\n")
  })
}

test "a cost isn't called the least outright, if a surplus would make it less" with scenarios {
  // Running Cheap in place of B would be as secure, and cost 160.00, with a surplus of 10 MW.
  with_files(pair + "Cheap,60,60,60,1,1,1,100,0,0,0,0,0,on,5,60\n", numbered([50]), () => {
    expect run_command("units forecast").stdout.lines().last()
      == "The cost of 505.00 is within 0.01% of the least possible"
        + " without more shortfall, surplus or missing reserve."
  })
}

fn refusal(message: Str) -> CommandResult {
  CommandResult { exit_code: 2, stderr: "generators: {message}\n" }
}

test "bad input names its file, prints no sheet and exits with 2" with scenarios {
  with_files(pair + pair, numbered([50]), () => {
    expect run_command("missing forecast") == refusal("missing: no such file or folder")
    expect run_command("units forecast")
      == refusal("units: line 4: an earlier unit has the same name")
    expect run_command("units").exit_code == 2
    expect run_command("units forecast --effort 0").stderr.contains("--effort")
  })
}

test "costs that could overflow are refused" with scenarios {
  with_files(
    "A,0,1000000,1,1,1,1000000000,0,0,0,0,0,0,on,5,0\n",
    numbered(List.filled(100, 5)),
    () => {
      expect run_command("units forecast") == refusal("the costs are too large to add up")
    },
  )
}

test "the dearest input that's accepted is priced to the cent" with scenarios {
  unit = "A,1000000,1000000,1,1,1,1000000000,0.01,0,0,0,0,0,on,5,1000000\n"
  hour_count = each(92, 93)
  with_files(unit, numbered(List.filled(hour_count, 1_000_000)), () => {
    result = run_command("units forecast")
    if hour_count == 92 {
      expect result.stdout.contains("\nTotal cost        92,000,000,000,000,000.92\n")
    } else {
      expect result == refusal("the costs are too large to add up")
    }
  })
}

const noticed = "units forecast --notices notices"

test "a file with no notices only adds a line to the sheet" with scenarios {
  with_files(pair, "1,50\n2,80\n", () => {
    write_notices("")
    plain = run_command("units forecast").stdout
    expect not plain.contains("Notices")
    expect run_command(noticed).stdout
      == plain.replace("Orders: none\n", "Orders: none\n\nNotices: none\n")
  })
}

test "a bad row is reported before notices that can't be kept" with scenarios {
  with_files(pair, "1,50\n", () => {
    write_notices("A,run,,,101\nC,out,,,\n")
    expect run_command(noticed) == refusal("notices: line 3: no unit has that name")
    expect run_command("units forecast --notices gone") == refusal("gone: no such file or folder")
  })
}

test "a unit comes down for an outage, and goes cold during it" with scenarios {
  units = "Coal,10,40,10,3,1,20,50,200,1,500,2,3,on,20,30\n"
    + "Gas,5,40,40,1,1,50,30,100,0,100,0,0,on,5,5\n"
  forecast = "21:00,35\n22:00,35\n23:00,30\n00:00,25\n01:00,25\n02:00,25\n03:00,30\n04:00,35\n"
    + "05:00,38\n06:00,40\n"
  with_files(units, forecast, () => {
    write_notices("Coal,out,23:00,01:00+1,\n")
    stdout = """
      Hourly sheet, in MW
      Hour     Demand  Coal  Gas  Output  Short  Surplus  Secure
      21:00        35    20   15      35      0        0      NO
      22:00        35    10   25      35      0        0      NO
      23:00        30   out   30      30      0        0      NO
      00:00+1      25   out   25      25      0        0      NO
      01:00+1      25   out   25      25      0        0      NO
      02:00+1      25  warm   25      25      0        0      NO
      03:00+1      30  warm   30      30      0        0      NO
      04:00+1      35    10   25      35      0        0      NO
      05:00+1      38    20   18      38      0        0      NO
      06:00+1      40    30   10      40      0        0     yes

      Orders
      23:00    Coal  stop
      02:00+1  Coal  cold start, on in 2 h

      Notices
      Coal  23:00 to 01:00+1  out

      Hours that aren't covered: none

      Hours with a surplus: none

      Hours that aren't secure
      21:00    a trip could lose 15 MW, and the other units can add 10
      22:00    a trip could lose 25 MW, and the other units can add 10
      23:00    a trip could lose 30 MW, and the other units can add 0
      00:00+1  a trip could lose 25 MW, and the other units can add 0
      01:00+1  a trip could lose 25 MW, and the other units can add 0
      02:00+1  a trip could lose 25 MW, and the other units can add 0
      03:00+1  a trip could lose 30 MW, and the other units can add 0
      04:00+1  a trip could lose 25 MW, and the other units can add 10
      05:00+1  a trip could lose 18 MW, and the other units can add 10

      Fuel for output   13,200.00
      Hours of running     550.00
      Starts               500.00
      Total cost        14,250.00

      The missing reserve of 178 MWh is unavoidable without more shortfall or surplus.
      The cost of 14,250.00 is within 0.01% of the least possible without more shortfall, surplus or missing reserve.

      """
    expect run_command(noticed) == CommandResult { exit_code: 0, stdout }
  })
}

test "a max limits cover as well as output" with scenarios {
  units = "A,5,30,30,1,1,20,10,50,0,50,0,0,on,5,20\nB,5,30,30,1,1,30,10,50,0,50,0,0,on,5,5\n"
  forecast = "08:00,25\n09:00,25\n10:00,25\n11:00,25\n12:00,25\n"
  with_files(units, forecast, () => {
    write_notices("b,max,,,28\nB,max,9:00,10:00,22\nA,max,12:00,,15\nA,max,,,99\n")
    stdout = """
      Hourly sheet, in MW
      Hour   Demand   A   B  Output  Short  Surplus  Secure
      08:00      25  20   5      25      0        0     yes
      09:00      25  20   5      25      0        0      NO
      10:00      25  20   5      25      0        0      NO
      11:00      25  20   5      25      0        0     yes
      12:00      25  15  10      25      0        0      NO

      Orders: none

      Notices
      B  08:00 to 12:00  at most 28 MW
      B  09:00 to 10:00  at most 22 MW
      A  12:00 to 12:00  at most 15 MW
      A  08:00 to 12:00  at most 99 MW

      Hours that aren't covered: none

      Hours with a surplus: none

      Hours that aren't secure
      09:00  a trip could lose 20 MW, and the other units can add 17
      10:00  a trip could lose 20 MW, and the other units can add 17
      12:00  a trip could lose 10 MW, and the other units can add 0

      Fuel for output   2,800.00
      Hours of running    100.00
      Starts                0.00
      Total cost        2,900.00

      The missing reserve of 16 MWh is unavoidable without more shortfall or surplus.
      The cost of 2,900.00 is within 0.01% of the least possible without more shortfall, surplus or missing reserve.

      """
    expect run_command(noticed) == CommandResult { exit_code: 0, stdout }
  })
}

test "a unit is started and raised in time for a run, even into a surplus" with scenarios {
  units = "Hydro,0,30,30,1,1,5,10,20,0,20,0,0,on,9,20\n"
    + "Steam,10,30,10,3,2,40,60,300,1,600,2,4,off,10,0\n"
  forecast = "1,20\n2,20\n3,20\n4,24\n5,22\n6,28\n7,20\n"
  with_files(units, forecast, () => {
    write_notices("Steam,run,5,5,25\nHydro,run,,,\n")
    stdout = """
      Hourly sheet, in MW
      Hour  Demand  Hydro  Steam  Output  Short  Surplus  Secure
      1         20     20   warm      20      0        0      NO
      2         20     20   warm      20      0        0      NO
      3         20     10     10      20      0        0     yes
      4         24      9     15      24      0        0     yes
      5         22      0     25      22      0        3     yes
      6         28     10     18      28      0        0     yes
      7         20     10     10      20      0        0     yes

      Orders
      1  Steam  cold start, on in 2 h

      Notices
      Steam  5 to 5  must run at 25 MW or more
      Hydro  1 to 7  must run

      Hours that aren't covered: none

      Hours with a surplus
      5  3 MW over demand

      Hours that aren't secure
      1  a trip could lose 20 MW, and the other units can add 0
      2  a trip could lose 20 MW, and the other units can add 0

      Fuel for output   3,515.00
      Hours of running    370.00
      Starts              600.00
      Total cost        4,485.00

      The surplus of 3 MWh is unavoidable without more shortfall.
      The missing reserve of 40 MWh is unavoidable without more shortfall or surplus.
      The cost of 4,485.00 is within 0.01% of the least possible without more shortfall, surplus or missing reserve.

      """
    expect run_command(noticed) == CommandResult { exit_code: 0, stdout }
  })
}

test "a unit isn't started if its minimum time on would run into an outage" with scenarios {
  units = "Base,10,30,30,1,1,20,40,100,0,100,0,0,on,8,25\n"
    + "Mid,10,20,20,3,1,45,30,150,1,150,1,0,off,6,0\n"
  forecast = "1,25\n2,38\n3,36\n4,28\n5,27\n6,40\n7,42\n8,29\n"
  with_files(units, forecast, () => {
    write_notices("Mid,out,4,4,\n")
    stdout = """
      Hourly sheet, in MW
      Hour  Demand  Base   Mid  Output  Short  Surplus  Secure
      1         25    25     -      25      0        0      NO
      2         38    30     -      30      8        0      NO
      3         36    30     -      30      6        0      NO
      4         28    28   out      28      0        0      NO
      5         27    27  warm      27      0        0      NO
      6         40    30    10      40      0        0      NO
      7         42    30    12      42      0        0      NO
      8         29    19    10      29      0        0      NO

      Orders
      5  Mid  cold start, on in 1 h

      Notices
      Mid  4 to 4  out

      Hours that aren't covered
      2  8 MW short
      3  6 MW short

      Hours with a surplus: none

      Hours that aren't secure
      1  a trip could lose 25 MW, and the other units can add 0
      2  a trip could lose 30 MW, and the other units can add 0
      3  a trip could lose 30 MW, and the other units can add 0
      4  a trip could lose 28 MW, and the other units can add 0
      5  a trip could lose 27 MW, and the other units can add 0
      6  a trip could lose 30 MW, and the other units can add 10
      7  a trip could lose 30 MW, and the other units can add 8
      8  a trip could lose 19 MW, and the other units can add 10

      Fuel for output   5,820.00
      Hours of running    410.00
      Starts              150.00
      Total cost        6,380.00

      The shortfall of 14 MWh is unavoidable.
      The missing reserve of 191 MWh is unavoidable without more shortfall or surplus.
      The cost of 6,380.00 is within 0.01% of the least possible without more shortfall, surplus or missing reserve.

      """
    expect run_command(noticed) == CommandResult { exit_code: 1, stdout }
  })
}

test "a unit warms up under a max that's below its minimum" with scenarios {
  units = "Base,10,40,40,1,1,20,40,100,0,100,0,0,on,8,25\n"
    + "Mid,10,30,30,1,1,45,30,150,1,400,2,5,on,6,10\n"
  forecast = "1,28\n2,28\n3,28\n4,45\n5,30\n"
  with_files(units, forecast, () => {
    write_notices("Mid,max,2,3,9\n")
    stdout = """
      Hourly sheet, in MW
      Hour  Demand  Base   Mid  Output  Short  Surplus  Secure
      1         28    18    10      28      0        0     yes
      2         28    28     -      28      0        0      NO
      3         28    28  warm      28      0        0      NO
      4         45    35    10      45      0        0      NO
      5         30    20    10      30      0        0     yes

      Orders
      2  Mid  stop
      3  Mid  hot start, on in 1 h

      Notices
      Mid  2 to 3  at most 9 MW

      Hours that aren't covered: none

      Hours with a surplus: none

      Hours that aren't secure
      2  a trip could lose 28 MW, and the other units can add 0
      3  a trip could lose 28 MW, and the other units can add 0
      4  a trip could lose 35 MW, and the other units can add 20

      Fuel for output   3,930.00
      Hours of running    290.00
      Starts              150.00
      Total cost        4,370.00

      The missing reserve of 71 MWh is unavoidable without more shortfall or surplus.
      The cost of 4,370.00 is within 0.01% of the least possible without more shortfall, surplus or missing reserve.

      """
    expect run_command(noticed) == CommandResult { exit_code: 0, stdout }
  })
}

test "an outage that a unit can't come down for is refused" with scenarios {
  units = "Coal,80,200,50,8,6,24,900,9000,2,22000,6,12,on,60,200\n"
    + "Gas,40,160,100,4,2,41,600,5000,1,8000,3,8,on,9,50\n"
  forecast = "06:00,250\n07:00,250\n08:00,250\n09:00,250\n10:00,250\n11:00,250\n"
  with_files(units, forecast, () => {
    write_notices("Coal,out,08:00,10:00,\n")
    expect run_command(noticed) == refusal(
      "notices: Coal can't keep its notices: whatever it does, it breaks one by hour 08:00"
    )
  })
}

test "a run that a unit can't be warm for, after an outage, is refused" with scenarios {
  units = "Coal,80,200,50,8,6,24,900,9000,2,22000,6,12,on,60,200\n"
    + "Turbine,40,160,100,4,2,41,600,5000,1,8000,3,8,off,6,0\n"
  forecast = "1,200\n2,200\n3,200\n4,200\n5,200\n6,200\n7,200\n8,200\n"
  with_files(units, forecast, () => {
    write_notices("Turbine,out,1,2,\nTurbine,run,5,8,\n")
    expect run_command(noticed) == refusal(
      "notices: Turbine can't keep its notices: whatever it does, it breaks one by hour 5"
    )
  })
}

test "an hour after midnight needs its day" with scenarios {
  units = "A,5,30,30,1,1,20,10,50,0,50,0,0,on,5,20\nB,5,30,30,1,1,30,10,50,0,50,0,0,on,5,5\n"
  forecast = "22:00,25\n23:00,25\n00:00,25\n01:00,25\n"
  with_files(units, forecast, () => {
    write_notices("A,max,22:00,23:00,20\nB,out,00:00,01:00,\n")
    expect run_command(noticed)
      == refusal("notices: line 3: from has to be one of the forecast's hours, 22:00 to 01:00+1")
  })
}

const evening_units = "Coal,5,30,30,1,1,20,10,300,1,600,2,4,on,20,15\n"
  + "Gas,2,30,30,1,1,40,10,20,0,20,0,0,on,5,2\n"
  + "Oil,2,15,15,1,1,60,15,500,0,500,0,0,on,5,2\n"

const evening = "21:00,40\n22:00,28\n23:00,25\n00:00,24\n01:00,26\n02:00,42\n"

test "--until ends the sheet and its total, and the evening still allows for the morning"
    with scenarios {
  with_files(evening_units, evening, () => {
    stdout = """
      Hourly sheet, in MW
      Hour   Demand  Coal  Gas  Oil  Output  Short  Surplus  Secure
      21:00      40    30    8    2      40      0        0     yes
      22:00      28    24    2    2      28      0        0     yes
      23:00      25    21    2    2      25      0        0     yes

      Orders: none

      Hours that aren't covered: none

      Hours with a surplus: none

      Hours that aren't secure: none

      Fuel for output   2,340.00
      Hours of running    105.00
      Starts                0.00
      Total cost        2,445.00

      The cost of 4,910.00 for all 6 hours is within 0.01% of the least possible without more shortfall, surplus or missing reserve.

      """
    expect run_command("units forecast --until 23:00") == CommandResult { exit_code: 0, stdout }
  })
}

test "a start that's ordered in the hours shown is charged, though its power comes later"
    with scenarios {
  units = "Coal,10,30,15,3,2,20,40,200,2,400,3,6,off,3,0\n"
    + "Gas,2,25,25,1,1,50,10,30,0,30,0,0,on,5,20\n"
  forecast = "22:00,20\n23:00,20\n00:00,22\n01:00,35\n02:00,45\n03:00,48\n"
  with_files(units, forecast, () => {
    stdout = """
      Hourly sheet, in MW
      Hour   Demand  Coal  Gas  Output  Short  Surplus  Secure
      22:00      20  warm   20      20      0        0      NO
      23:00      20  warm   20      20      0        0      NO

      Orders
      22:00  Coal  hot start, on in 2 h

      Hours that aren't covered: none

      Hours with a surplus: none

      Hours that aren't secure
      22:00  a trip could lose 20 MW, and the other units can add 0
      23:00  a trip could lose 20 MW, and the other units can add 0

      Fuel for output   2,000.00
      Hours of running     20.00
      Starts              200.00
      Total cost        2,220.00

      The missing reserve of 40 MWh is unavoidable without more shortfall or surplus.
      The cost of 6,770.00 for all 6 hours is within 0.01% of the least possible without more shortfall, surplus or missing reserve.

      """
    expect run_command("units forecast --until 23:00") == CommandResult { exit_code: 0, stdout }
  })
}

test "a shortfall after the last hour shown is listed apart, and exits with 0" with scenarios {
  units = "A,2,20,20,1,1,20,10,50,0,50,0,0,on,5,12\n" + "B,2,18,18,1,1,30,10,50,0,50,0,0,on,5,2\n"
  forecast = "1,15\n2,18\n3,16\n4,47\n5,14\n"
  with_files(units, forecast, () => {
    stdout = """
      Hourly sheet, in MW
      Hour  Demand   A  B  Output  Short  Surplus  Secure
      1         15  13  2      15      0        0     yes
      2         18  16  2      18      0        0     yes
      3         16  14  2      16      0        0     yes

      Orders: none

      Hours that aren't covered: none

      Later hours that aren't covered
      4  9 MW short

      Hours with a surplus: none

      Hours that aren't secure: none

      Fuel for output   1,040.00
      Hours of running     60.00
      Starts                0.00
      Total cost        1,100.00

      The cost of 2,380.00 for all 5 hours is within 0.01% of the least possible without more shortfall, surplus or missing reserve.

      """
    expect run_command("units forecast --until 3") == CommandResult { exit_code: 0, stdout }
  })
}

test "a shortfall in the hours shown has its own amount, and exits with 1" with scenarios {
  units = "A,2,20,20,1,1,20,10,50,0,50,0,0,on,5,12\n" + "B,2,16,16,1,1,30,10,50,0,50,0,0,on,5,2\n"
  forecast = "23:00,15\n00:00,41\n01:00,14\n02:00,45\n03:00,12\n"
  with_files(units, forecast, () => {
    stdout = """
      Hourly sheet, in MW
      Hour     Demand   A   B  Output  Short  Surplus  Secure
      23:00        15  13   2      15      0        0     yes
      00:00+1      41  20  16      36      5        0      NO
      01:00+1      14  12   2      14      0        0     yes

      Orders: none

      Hours that aren't covered
      00:00+1  5 MW short

      Later hours that aren't covered
      02:00+1  9 MW short

      Hours with a surplus: none

      Hours that aren't secure
      00:00+1  a trip could lose 20 MW, and the other units can add 0

      Fuel for output   1,500.00
      Hours of running     60.00
      Starts                0.00
      Total cost        1,560.00

      The shortfall of 5 MWh is unavoidable.
      The missing reserve of 20 MWh is unavoidable without more shortfall or surplus.
      The cost of 2,740.00 for all 5 hours is within 0.01% of the least possible without more shortfall, surplus or missing reserve.

      """
    expect run_command("units forecast --until 1:00+1") == CommandResult { exit_code: 1, stdout }
  })
}

test "notices after the last hour shown are kept and listed" with scenarios {
  units = "Coal,10,40,10,3,1,20,50,200,1,500,2,3,on,20,30\n"
    + "Gas,5,40,40,1,1,50,30,100,0,100,0,0,on,5,5\n"
  forecast = "06:00,28\n07:00,19\n08:00,30\n09:00,25\n10:00,25\n"
  with_files(units, forecast, () => {
    write_notices("Coal,out,08:00,10:00,\nGas,max,07:00,09:00,36\n")
    stdout = """
      Hourly sheet, in MW
      Hour   Demand  Coal  Gas  Output  Short  Surplus  Secure
      06:00      28    20    8      28      0        0     yes
      07:00      19    10    9      19      0        0     yes

      Orders: none

      Notices
      Coal  08:00 to 10:00  out
      Gas   07:00 to 09:00  at most 36 MW

      Hours that aren't covered: none

      Hours with a surplus: none

      Hours that aren't secure: none

      Fuel for output   1,450.00
      Hours of running    160.00
      Starts                0.00
      Total cost        1,610.00

      The cost of 5,700.00 for all 5 hours is within 0.01% of the least possible without more shortfall, surplus or missing reserve.

      """
    expect run_command("units forecast --notices notices --until 7:00")
      == CommandResult { exit_code: 0, stdout }
  })
}

test "a surplus and a missing reserve have their amounts in the hours shown" with scenarios {
  units = "Coal,10,40,10,3,1,20,50,200,1,500,2,3,on,20,40\n"
  forecast = "1,22\n2,14\n3,25\n4,30\n"
  with_files(units, forecast, () => {
    stdout = """
      Hourly sheet, in MW
      Hour  Demand  Coal  Output  Short  Surplus  Secure
      1         22    30      22      0        8      NO

      Orders: none

      Hours that aren't covered: none

      Hours with a surplus
      1  8 MW over demand

      Hours that aren't secure
      1  a trip could lose 30 MW, and the other units can add 0

      Fuel for output   600.00
      Hours of running   50.00
      Starts              0.00
      Total cost        650.00

      The surplus of 8 MWh is unavoidable without more shortfall.
      The missing reserve of 30 MWh is unavoidable without more shortfall or surplus.
      The cost of 2,300.00 for all 4 hours is within 0.01% of the least possible without more shortfall, surplus or missing reserve.

      """
    expect run_command("units forecast --until 1") == CommandResult { exit_code: 0, stdout }
  })
}

test "--until the forecast's last hour gives the whole sheet" with scenarios {
  with_files(evening_units, evening, () => {
    stdout = """
      Hourly sheet, in MW
      Hour     Demand  Coal  Gas  Oil  Output  Short  Surplus  Secure
      21:00        40    30    8    2      40      0        0     yes
      22:00        28    24    2    2      28      0        0     yes
      23:00        25    21    2    2      25      0        0     yes
      00:00+1      24    20    2    2      24      0        0     yes
      01:00+1      26    22    2    2      26      0        0     yes
      02:00+1      42    30   10    2      42      0        0     yes

      Orders: none

      Hours that aren't covered: none

      Hours with a surplus: none

      Hours that aren't secure: none

      Fuel for output   4,700.00
      Hours of running    210.00
      Starts                0.00
      Total cost        4,910.00

      The cost of 4,910.00 is within 0.01% of the least possible without more shortfall, surplus or missing reserve.

      """
    expect run_command("units forecast --until 02:00+1") == CommandResult { exit_code: 0, stdout }
    expect run_command("units forecast").stdout == stdout
  })
}

test "an --until that isn't in the forecast is refused" with scenarios {
  hour = each("02:00", "20:00", "03:00+1", "24:00", "23", "")
  with_files(evening_units, evening, () => {
    expect run_command("units forecast --until={hour}")
      == refusal("--until has to be one of the forecast's hours, 21:00 to 02:00+1")
  })
}

test "a shortfall that only saves a larger one later isn't called unavoidable" with scenarios {
  // Coal could run in hours 1 and 2, but would then have to stay off in hours 4 and 5.
  units = "Coal,10,30,30,1,3,20,10,50,0,50,0,0,on,5,10\n"
  with_files(units, "1,10\n2,10\n3,0\n4,30\n5,30\n", () => {
    write_notices("Coal,out,3,3,\n")
    expect run_command(noticed).stdout.contains("\nThe shortfall of 20 MWh is unavoidable.\n")
    result = run_command("{noticed} --until 2")
    expect result.exit_code == 1
    expect result.stdout.ends_with("""
      Total cost        0.00

      The shortfall of 20 MWh might be cut, but not below 0 MWh. Any cut would add as much or more to the later hours.
      The cost of 1,270.00 for all 5 hours is within 0.01% of the least possible without more shortfall, surplus or missing reserve.

      """)
  })
}

test "a surplus that could be put off to a later hour isn't called unavoidable" with scenarios {
  // A could stop in hour 1, but B would then have to run in hour 2, and give 10 MW too much there.
  units = "A,10,10,30,1,2,20,10,50,0,50,0,0,on,5,10\nB,20,30,30,1,1,20,10,50,0,50,0,0,on,5,20\n"
  with_files(units, numbered([20, 10, 10]), () => {
    expect run_command("units forecast --until 1").stdout.contains(
      "\nThe surplus of 10 MWh might be cut, but not below 0 MWh without more shortfall."
        + " Any cut would add as much or more to the later hours.\n"
    )
  })
}

const night_units = evening_units.replace("Gas", "Gas 1")
const night = "22:00,28\n23:00,25\n00:00,24\n01:00,26\n"

test "every file of notices counts, and has its own header and separator" with scenarios {
  with_files(night_units, night, () => {
    write_file(
      "outages",
      "unit,kind,from,to,mw,remark\nCoal,out,00:00+1,01:00+1,,\"leak, 6\"\" pipe\"\n",
    )
    write_file("derates", "kind;unit;mw;from;to\nmax;Gas 1;20;;\n")
    stdout = """
      Hourly sheet, in MW
      Hour     Demand  Coal  Gas 1  Oil  Output  Short  Surplus  Secure
      22:00        28    24      2    2      28      0        0     yes
      23:00        25    21      2    2      25      0        0     yes
      00:00+1      24   out     20    4      24      0        0      NO
      01:00+1      26   out     20    6      26      0        0      NO

      Orders
      00:00+1  Coal  stop

      Notices
      Coal   00:00+1 to 01:00+1  out
      Gas 1  22:00 to 01:00+1    at most 20 MW

      Hours that aren't covered: none

      Hours with a surplus: none

      Hours that aren't secure
      00:00+1  a trip could lose 20 MW, and the other units can add 11
      01:00+1  a trip could lose 20 MW, and the other units can add 9

      Fuel for output   3,500.00
      Hours of running    120.00
      Starts                0.00
      Total cost        3,620.00

      The missing reserve of 20 MWh is unavoidable without more shortfall or surplus.
      The cost of 3,620.00 is within 0.01% of the least possible without more shortfall, surplus or missing reserve.

      """
    expect run_command("units forecast --notices outages --notices derates")
      == CommandResult { exit_code: 0, stdout }
  })
}

test "the first file of notices that's missing or bad is refused, before any that can't be kept"
    with scenarios {
  with_files(night_units, night, () => {
    write_notices("Coal,run,,,31\n")
    write_file("bad", "unit,kind,from,to,mw\nWind,out,,,\n")
    (missing, bad) = ("gone: no such file or folder", "bad: line 2: no unit has that name")
    expect run_command("units forecast --notices gone --notices notices") == refusal(missing)
    expect run_command("{noticed} --notices gone --notices bad") == refusal(missing)
    expect run_command("{noticed} --notices bad --notices gone") == refusal(bad)
  })
}

test "notices that clash are refused, though each file could be kept alone" with scenarios {
  with_files(night_units, night, () => {
    write_notices("Coal,out,00:00+1,01:00+1,\n")
    write_file("runs", "unit,kind,from,to,mw\nCoal,run,01:00+1,01:00+1,\n")
    expect run_command("{noticed} --notices runs") == refusal(
      "notices, runs: Coal can't keep its notices: whatever it does, it breaks one by hour 01:00+1"
    )
  })
}

// The cells of a notice for the night, which may well be impossible to keep beside others.
fn odd_notice(edit rng: random.Rng) -> List<Text> {
  (name, hour) = (["Coal", "Gas 1", "Oil"][rng.below(3)], ["", "23:00", "01:00+1"][rng.below(3)])
  kind = ["out", "max", "max", "run"][rng.below(4)]
  [name, kind, hour, hour, if kind == "out" { "" } else { "{rng.between(0, 15)}" }]
}

// Its separator and the order of its columns are drawn too.
fn notices_file(rows: [List<Text>], edit rng: random.Rng) -> Text {
  (separator, order) = ([",", ";", "\t"][rng.below(3)], rng.sample([0, 1, 2, 3, 4], 5))
  titles: List<List<Text>> = [["unit", "kind", "from", "to", "mw"]]
  (titles + rows).map(row => order.map(at => row[at]).join(separator)).join("\n")
}

test "however notices are split among files, each row counts as if they were one" (seed: u32)
    with scenarios {
  var rng = random.new(seed), rows = List<List<Text>>(), command = "units forecast"
  with_files(night_units, night, () => {
    for file in 0..rng.between(1, 4) {
      own_rows = List.filled_by(rng.below(3), _ => odd_notice(edit rng))
      write_file("part{file}", notices_file(own_rows, edit rng))
      command.add(" --notices part{file}")
      rows += own_rows
    }

    write_file("notices", notices_file(rows, edit rng))
    (split, whole) = (run_command(command), run_command(noticed))
    expect split.exit_code == whole.exit_code and split.stdout == whole.stdout

    // A refusal only differs in the files that it begins with.
    problem = whole.stderr.trim_prefix("generators: notices")
    expect split.stderr.ends_with(problem)
    if split.exit_code == 2 {
      expect problem.contains("can't keep its notices")
    } else {
      expect split.stdout.count(" to ") == rows.size
    }
  })
}

test "ditto marks that would swallow a notice are refused" with scenarios {
  with_files(night_units, night, () => {
    write_file(
      "notices",
      "unit,kind,from,to,mw,remark\nGas 1,max,,,20,cooling water\n"
        + "Oil,max,,,12,\"\nCoal,out,00:00+1,01:00+1,,\"\n",
    )
    expect run_command(noticed) == refusal("notices: line 3: a quoted cell holds a line break")
  })
}

test "ditto marks that would swallow the forecast's last hour are refused" with scenarios {
  with_files(night_units, night, () => {
    write_file("forecast", "hour,demand_mw,note\n1,25,\n2,25,mild\n3,25,\"\n4,90,\"\n")
    expect run_command("units forecast")
      == refusal("forecast: line 4: a quoted cell holds a line break")
  })
}

test "each hour that an outage leaves short is listed, though the sheet ends before it"
    with scenarios {
  forecast = "22:00,28\n23:00,25\n00:00,50\n01:00,40\n02:00,52\n"
  with_files(night_units, forecast, () => {
    write_notices("Coal,out,00:00+1,,\n")
    stdout = """
      Hourly sheet, in MW
      Hour   Demand  Coal  Gas 1  Oil  Output  Short  Surplus  Secure
      22:00      28    24      2    2      28      0        0     yes
      23:00      25    21      2    2      25      0        0     yes

      Orders: none

      Notices
      Coal  00:00+1 to 02:00+1  out

      Hours that aren't covered: none

      Later hours that aren't covered
      00:00+1  5 MW short
      02:00+1  7 MW short

      Hours with a surplus: none

      Hours that aren't secure: none

      Fuel for output   1,300.00
      Hours of running     70.00
      Starts                0.00
      Total cost        1,370.00

      The cost of 7,445.00 for all 5 hours is within 0.01% of the least possible without more shortfall, surplus or missing reserve.

      """
    expect run_command("{noticed} --until 23:00") == CommandResult { exit_code: 0, stdout }
  })
}

test "the later hours that are short are lined up for their own rows" with scenarios {
  with_files(pair, numbered([201, 50, 50, 50, 50, 50, 50, 50, 500, 210]), () => {
    expect run_command("units forecast --until 1").stdout.contains(
      "\nHours that aren't covered\n1  1 MW short\n"
        + "\nLater hours that aren't covered\n9   300 MW short\n10  10 MW short\n"
        + "\nHours with a surplus"
    )
  })
}

test "a unit that's repeated with a no-break space in its name is refused" with scenarios {
  with_files(night_units + "Gas\u{a0}1,2,30,30,1,1,40,10,20,0,20,0,0,on,5,2\n", night, () => {
    expect run_command("units forecast")
      == refusal("units: line 5: an earlier unit has the same name")
  })
}

test "a notice finds its unit, whatever can't be seen in the name" with scenarios {
  rows = "gas\u{a0} 1,max,,,20\nCo\u{200b}al,max,23:00,00:00+1,18\n"
  with_files(night_units, night, () => {
    write_notices(rows)
    stdout = """
      Hourly sheet, in MW
      Hour     Demand  Coal  Gas 1  Oil  Output  Short  Surplus  Secure
      22:00        28    24      2    2      28      0        0     yes
      23:00        25    18      5    2      25      0        0     yes
      00:00+1      24    18      4    2      24      0        0     yes
      01:00+1      26    22      2    2      26      0        0     yes

      Orders: none

      Notices
      Gas 1  22:00 to 01:00+1  at most 20 MW
      Coal   23:00 to 00:00+1  at most 18 MW

      Hours that aren't covered: none

      Hours with a surplus: none

      Hours that aren't secure: none

      Fuel for output   2,640.00
      Hours of running    140.00
      Starts                0.00
      Total cost        2,780.00

      The cost of 2,780.00 is within 0.01% of the least possible without more shortfall, surplus or missing reserve.

      """
    expect run_command(noticed) == CommandResult { exit_code: 0, stdout }
  })
}

test "a notice's hour has to be one of the forecast's, though the sheet ends sooner"
    with scenarios {
  with_files(pair, "1,50\n2,50\n3,50\n4,50\n", () => {
    write_notices("A,out,9,9,\n")
    expect run_command("{noticed} --until 2")
      == refusal("notices: line 2: from has to be one of the forecast's hours, 1 to 4")
  })
}

test "any hour that's refused is told the same range, wherever the sheet ends" with scenarios {
  until = each("", "--until 22:00", "--until 0:00+1", "--until 1:00+1")
  (column, row) = each(("from", "Oil,max,9:00,,9"), ("to", "Oil,max,,9:00,9"))
  with_files(night_units, night, () => {
    write_notices(row)
    rule = run_command("units forecast --until 9:00").stderr.trim_prefix("generators: --until ")
    expect run_command("{noticed} {until}") == refusal("notices: line 2: {column} {rule.trim()}")
  })
}

test "a higher effort isn't advised for a search that ended by itself" with scenarios {
  // Rounding keeps the search from ruling out the last 3 MWh, however long it may take.
  units = "U0,184345,184346,300000,0,2,0,0,0,0,0,0,0,ready_in,0,0\n"
    + "U1,173943,173947,2,0,2,0,0,0,1,0,1,3,on,0,173943\n"
    + "U2,132029,132031,1,3,2,0,0,0,1,0,1,4,off,2,0\n"
  with_files(units, numbered([358295, 305977, 305970, 358295, 132027, 173949, 3, 305974]), () => {
    expect run_command("units forecast --effort {each(1, 1_000_000)}").stdout.lines().last()
      == "The missing reserve of 1,401,629 MWh might be cut, but not below 1,401,626 MWh"
        + " without more shortfall or surplus."
  })
}
