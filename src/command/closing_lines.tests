// What the sheet's last lines say of how much better a plan could be.
import server/scenarios { CommandResult, run_command }
import /src/main { noticed, numbered, pair, with_files, write_notices }

test "a plan that's secure and costs nothing has no closing line" with scenarios {
  units = "Gas,5,30,30,1,1,40,10,20,0,20,0,0,off,3,0\n"
  with_files(units, "1,0\n2,0\n", () => {
    write_notices("")
    stdout = """
      Hourly sheet, in MW
      Hour  Demand  Gas  Output  Short  Surplus  Secure
      1          0    -       0      0        0     yes
      2          0    -       0      0        0     yes

      Orders: none

      Notices: none

      Hours that aren't covered: none

      Hours with a surplus: none

      Hours that aren't secure: none

      Fuel for output   0.00
      Hours of running  0.00
      Starts            0.00
      Total cost        0.00


      """
    expect run_command(noticed) == CommandResult { exit_code: 0, stdout }
  })
}

test "a cost isn't called the least outright, if a surplus would make it less" with scenarios {
  // Running Cheap in place of B would be as secure, and cost 160.00, with a surplus of 10 MW.
  with_files(pair + "Cheap,60,60,60,1,1,1,100,0,0,0,0,0,on,5,60\n", numbered([50]), () => {
    expect run_command("units forecast").stdout.lines().last()
      == "The cost of 505.00 is within 0.01% of the least possible"
        + " without more shortfall, surplus or missing reserve."
  })
}

test "a shortfall that only saves a larger one later isn't called unavoidable" with scenarios {
  // Coal could run in hours 1 and 2, but would then have to stay off in hours 4 and 5.
  units = "Coal,10,30,30,1,3,20,10,50,0,50,0,0,on,5,10\n"
  with_files(units, "1,10\n2,10\n3,0\n4,30\n5,30\n", () => {
    write_notices("Coal,out,3,3,\n")
    expect run_command(noticed).stdout.contains("\nThe shortfall of 20 MWh is unavoidable.\n")
    result = run_command("{noticed} --until 2")
    expect result.exit_code == 1
    expect result.stdout.ends_with("""
      Total cost        0.00

      The shortfall of 20 MWh might be cut, but not below 0 MWh. Any cut would add as much or more to the later hours.
      The cost of 1,270.00 for all 5 hours is within 0.01% of the least possible without more shortfall, surplus or missing reserve.

      """)
  })
}

test "hours that are given up for later ones are short, and might be cut" with scenarios {
  units = "Coal,10,30,30,1,3,20,10,50,0,50,0,0,on,5,10\n"
  with_files(units, "1,12\n2,11\n3,0\n4,28\n5,30\n", () => {
    write_notices("Coal,out,3,3,\n")
    stdout = """
      Hourly sheet, in MW
      Hour  Demand  Coal  Output  Short  Surplus  Secure
      1         12     -       0     12        0      NO
      2         11     -       0     11        0      NO

      Orders
      1  Coal  stop

      Notices
      Coal  3 to 3  out

      Hours that aren't covered
      1  12 MW short
      2  11 MW short

      Hours with a surplus: none

      Hours that aren't secure
      1  demand isn't met
      2  demand isn't met

      Fuel for output   0.00
      Hours of running  0.00
      Starts            0.00
      Total cost        0.00

      The shortfall of 23 MWh might be cut, but not below 0 MWh. Any cut would add as much or more to the later hours.
      The cost of 1,230.00 for all 5 hours is within 0.01% of the least possible without more shortfall, surplus or missing reserve.

      """
    expect run_command("{noticed} --until 2") == CommandResult { exit_code: 1, stdout }
  })
}

test "a surplus that could be put off to a later hour isn't called unavoidable" with scenarios {
  // A could stop in hour 1, but B would then have to run in hour 2, and give 10 MW too much there.
  units = "A,10,10,30,1,2,20,10,50,0,50,0,0,on,5,10\nB,20,30,30,1,1,20,10,50,0,50,0,0,on,5,20\n"
  with_files(units, numbered([20, 10, 10]), () => {
    expect run_command("units forecast --until 1").stdout.contains(
      "\nThe surplus of 10 MWh might be cut, but not below 0 MWh without more shortfall."
        + " Any cut would add as much or more to the later hours.\n"
    )
  })
}

test "a higher effort isn't advised for a search that ended by itself" with scenarios {
  // Rounding keeps the search from ruling out the last 3 MWh, however long it may take.
  units = "U0,184345,184346,300000,0,2,0,0,0,0,0,0,0,ready_in,0,0\n"
    + "U1,173943,173947,2,0,2,0,0,0,1,0,1,3,on,0,173943\n"
    + "U2,132029,132031,1,3,2,0,0,0,1,0,1,4,off,2,0\n"
  with_files(units, numbered([358295, 305977, 305970, 358295, 132027, 173949, 3, 305974]), () => {
    expect run_command("units forecast --effort {each(1, 1_000_000)}").stdout.lines().last()
      == "The missing reserve of 1,401,629 MWh might be cut, but not below 1,401,626 MWh"
        + " without more shortfall or surplus."
  })
}
