// What a sheet shows and charges if --until ends it early.
import server/scenarios { CommandResult, run_command }
import /src/main { evening, evening_units, with_files, write_notices }

test "--until ends the sheet and its total, and the evening still allows for the morning"
    with scenarios {
  with_files(evening_units, evening, () => {
    stdout = """
      Hourly sheet, in MW
      Hour   Demand  Coal  Gas  Oil  Output  Short  Surplus  Secure
      21:00      40    30    8    2      40      0        0     yes
      22:00      28    24    2    2      28      0        0     yes
      23:00      25    21    2    2      25      0        0     yes

      Orders: none

      Hours that aren't covered: none

      Hours with a surplus: none

      Hours that aren't secure: none

      Fuel for output   2,340.00
      Hours of running    105.00
      Starts                0.00
      Total cost        2,445.00

      The cost of 4,910.00 for all 6 hours is within 0.01% of the least possible without more shortfall, surplus or missing reserve.

      """
    expect run_command("units forecast --until 23:00") == CommandResult { exit_code: 0, stdout }
  })
}

test "--until the forecast's last hour gives the whole sheet" with scenarios {
  with_files(evening_units, evening, () => {
    stdout = """
      Hourly sheet, in MW
      Hour     Demand  Coal  Gas  Oil  Output  Short  Surplus  Secure
      21:00        40    30    8    2      40      0        0     yes
      22:00        28    24    2    2      28      0        0     yes
      23:00        25    21    2    2      25      0        0     yes
      00:00+1      24    20    2    2      24      0        0     yes
      01:00+1      26    22    2    2      26      0        0     yes
      02:00+1      42    30   10    2      42      0        0     yes

      Orders: none

      Hours that aren't covered: none

      Hours with a surplus: none

      Hours that aren't secure: none

      Fuel for output   4,700.00
      Hours of running    210.00
      Starts                0.00
      Total cost        4,910.00

      The cost of 4,910.00 is within 0.01% of the least possible without more shortfall, surplus or missing reserve.

      """
    expect run_command("units forecast --until 02:00+1") == CommandResult { exit_code: 0, stdout }
    expect run_command("units forecast").stdout == stdout
  })
}

test "a start that's ordered in the hours shown is charged, though its power comes later"
    with scenarios {
  units = "Coal,10,30,15,3,2,20,40,200,2,400,3,6,off,3,0\n"
    + "Gas,2,25,25,1,1,50,10,30,0,30,0,0,on,5,20\n"
  forecast = "22:00,20\n23:00,20\n00:00,22\n01:00,35\n02:00,45\n03:00,48\n"
  with_files(units, forecast, () => {
    stdout = """
      Hourly sheet, in MW
      Hour   Demand  Coal  Gas  Output  Short  Surplus  Secure
      22:00      20  warm   20      20      0        0      NO
      23:00      20  warm   20      20      0        0      NO

      Orders
      22:00  Coal  hot start, on in 2 h

      Hours that aren't covered: none

      Hours with a surplus: none

      Hours that aren't secure
      22:00  a trip could lose 20 MW, and the other units can add 0
      23:00  a trip could lose 20 MW, and the other units can add 0

      Fuel for output   2,000.00
      Hours of running     20.00
      Starts              200.00
      Total cost        2,220.00

      The missing reserve of 40 MWh is unavoidable without more shortfall or surplus.
      The cost of 6,770.00 for all 6 hours is within 0.01% of the least possible without more shortfall, surplus or missing reserve.

      """
    expect run_command("units forecast --until 23:00") == CommandResult { exit_code: 0, stdout }
  })
}

test "a surplus and a missing reserve have their amounts in the hours shown" with scenarios {
  units = "Coal,10,40,10,3,1,20,50,200,1,500,2,3,on,20,40\n"
  forecast = "1,22\n2,14\n3,25\n4,30\n"
  with_files(units, forecast, () => {
    stdout = """
      Hourly sheet, in MW
      Hour  Demand  Coal  Output  Short  Surplus  Secure
      1         22    30      22      0        8      NO

      Orders: none

      Hours that aren't covered: none

      Hours with a surplus
      1  8 MW over demand

      Hours that aren't secure
      1  a trip could lose 30 MW, and the other units can add 0

      Fuel for output   600.00
      Hours of running   50.00
      Starts              0.00
      Total cost        650.00

      The surplus of 8 MWh is unavoidable without more shortfall.
      The missing reserve of 30 MWh is unavoidable without more shortfall or surplus.
      The cost of 2,300.00 for all 4 hours is within 0.01% of the least possible without more shortfall, surplus or missing reserve.

      """
    expect run_command("units forecast --until 1") == CommandResult { exit_code: 0, stdout }
  })
}

test "notices after the last hour shown are kept and listed" with scenarios {
  units = "Coal,10,40,10,3,1,20,50,200,1,500,2,3,on,20,30\n"
    + "Gas,5,40,40,1,1,50,30,100,0,100,0,0,on,5,5\n"
  forecast = "06:00,28\n07:00,19\n08:00,30\n09:00,25\n10:00,25\n"
  with_files(units, forecast, () => {
    write_notices("Coal,out,08:00,10:00,\nGas,max,07:00,09:00,36\n")
    stdout = """
      Hourly sheet, in MW
      Hour   Demand  Coal  Gas  Output  Short  Surplus  Secure
      06:00      28    20    8      28      0        0     yes
      07:00      19    10    9      19      0        0     yes

      Orders: none

      Notices
      Coal  08:00 to 10:00  out
      Gas   07:00 to 09:00  at most 36 MW

      Hours that aren't covered: none

      Hours with a surplus: none

      Hours that aren't secure: none

      Fuel for output   1,450.00
      Hours of running    160.00
      Starts                0.00
      Total cost        1,610.00

      The cost of 5,700.00 for all 5 hours is within 0.01% of the least possible without more shortfall, surplus or missing reserve.

      """
    expect run_command("units forecast --notices notices --until 7:00")
      == CommandResult { exit_code: 0, stdout }
  })
}
