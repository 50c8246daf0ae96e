// How the files are read: their rows and hours, the units' names and the largest prices.
import server/scenarios { CommandResult, run_command, write_file }
import /src/main { night, night_units, noticed, numbered, refusal, with_files, write_notices }

test "a spreadsheet's forecast is planned, with 24:00 for its midnight" with scenarios {
  units = "A,2,20,5,1,1,20,10,50,0,50,0,0,on,5,2\nB,2,20,5,1,1,30,10,50,0,50,0,0,on,5,2\n"
  with_files(units, "", () => {
    write_file(
      "forecast",
      "\u{feff}Demand_MW; Note; Hour\r\n4; mild; 23:00\r\n;;\r\n15;; 24:00\r\n14;\"fog; frost\"; 1:00\r\n",
    )
    stdout = """
      Hourly sheet, in MW
      Hour     Demand  A  B  Output  Short  Surplus  Secure
      23:00         4  3  2       4      0        1     yes
      00:00+1      15  8  7      15      0        0      NO
      01:00+1      14  7  7      14      0        0      NO

      Orders: none

      Hours that aren't covered: none

      Hours with a surplus
      23:00  1 MW over demand

      Hours that aren't secure
      00:00+1  a trip could lose 8 MW, and the other units can add 5
      01:00+1  a trip could lose 7 MW, and the other units can add 5

      Fuel for output   840.00
      Hours of running   60.00
      Starts              0.00
      Total cost        900.00

      The surplus of 1 MWh is unavoidable without more shortfall.
      The missing reserve of 5 MWh is unavoidable without more shortfall or surplus.
      The cost of 900.00 is within 0.01% of the least possible without more shortfall, surplus or missing reserve.

      """
    expect run_command("units forecast") == CommandResult { exit_code: 0, stdout }
  })
}

test "a forecast that skips midnight is refused" with scenarios {
  units = "A,5,30,30,1,1,20,10,50,0,50,0,0,on,5,20\nB,5,30,30,1,1,30,10,50,0,50,0,0,on,5,5\n"
  with_files(units, "22:00,25\n23:00,25\n01:00,25\n", () => {
    expect run_command("units forecast") == refusal("forecast: line 4: expected hour 00:00 next")
  })
}

test "ditto marks that would swallow a notice are refused" with scenarios {
  with_files(night_units, night, () => {
    write_file(
      "notices",
      "unit,kind,from,to,mw,remark\nGas 1,max,,,20,cooling water\n"
        + "Oil,max,,,12,\"\nCoal,out,00:00+1,01:00+1,,\"\n",
    )
    expect run_command(noticed) == refusal("notices: line 3: a quoted cell holds a line break")
  })
}

test "ditto marks that would swallow the forecast's last hour are refused" with scenarios {
  with_files(night_units, night, () => {
    write_file("forecast", "hour,demand_mw,note\n1,25,\n2,25,mild\n3,25,\"\n4,90,\"\n")
    expect run_command("units forecast")
      == refusal("forecast: line 4: a quoted cell holds a line break")
  })
}

test "a unit that's repeated with a no-break space in its name is refused" with scenarios {
  with_files(night_units + "Gas\u{a0}1,2,30,30,1,1,40,10,20,0,20,0,0,on,5,2\n", night, () => {
    expect run_command("units forecast")
      == refusal("units: line 5: an earlier unit has the same name")
  })
}

test "a notice finds its unit, whatever can't be seen in the name" with scenarios {
  rows = "gas\u{a0} 1,max,,,20\nCo\u{200b}al,max,23:00,00:00+1,18\n"
  with_files(night_units, night, () => {
    write_notices(rows)
    stdout = """
      Hourly sheet, in MW
      Hour     Demand  Coal  Gas 1  Oil  Output  Short  Surplus  Secure
      22:00        28    24      2    2      28      0        0     yes
      23:00        25    18      5    2      25      0        0     yes
      00:00+1      24    18      4    2      24      0        0     yes
      01:00+1      26    22      2    2      26      0        0     yes

      Orders: none

      Notices
      Gas 1  22:00 to 01:00+1  at most 20 MW
      Coal   23:00 to 00:00+1  at most 18 MW

      Hours that aren't covered: none

      Hours with a surplus: none

      Hours that aren't secure: none

      Fuel for output   2,640.00
      Hours of running    140.00
      Starts                0.00
      Total cost        2,780.00

      The cost of 2,780.00 is within 0.01% of the least possible without more shortfall, surplus or missing reserve.

      """
    expect run_command(noticed) == CommandResult { exit_code: 0, stdout }
  })
}

test "costs that could overflow are refused" with scenarios {
  with_files(
    "A,0,1000000,1,1,1,1000000000,0,0,0,0,0,0,on,5,0\n",
    numbered(List.filled(100, 5)),
    () => {
      expect run_command("units forecast") == refusal("the costs are too large to add up")
    },
  )
}

test "the dearest input that's accepted is priced to the cent" with scenarios {
  unit = "A,1000000,1000000,1,1,1,1000000000,0.01,0,0,0,0,0,on,5,1000000\n"
  hour_count = each(92, 93)
  with_files(unit, numbered(List.filled(hour_count, 1_000_000)), () => {
    result = run_command("units forecast")
    if hour_count == 92 {
      expect result.stdout.contains("\nTotal cost        92,000,000,000,000,000.92\n")
    } else {
      expect result == refusal("the costs are too large to add up")
    }
  })
}
