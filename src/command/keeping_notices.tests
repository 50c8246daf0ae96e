// How a plan keeps each kind of notice, and the refusal of those that no plan can keep.
import server/scenarios { CommandResult, run_command }
import /src/main { noticed, refusal, with_files, write_notices }

test "a unit comes down for an outage, and goes cold during it" with scenarios {
  units = "Coal,10,40,10,3,1,20,50,200,1,500,2,3,on,20,30\n"
    + "Gas,5,40,40,1,1,50,30,100,0,100,0,0,on,5,5\n"
  forecast = "21:00,35\n22:00,35\n23:00,30\n00:00,25\n01:00,25\n02:00,25\n03:00,30\n04:00,35\n"
    + "05:00,38\n06:00,40\n"
  with_files(units, forecast, () => {
    write_notices("Coal,out,23:00,01:00+1,\n")
    stdout = """
      Hourly sheet, in MW
      Hour     Demand  Coal  Gas  Output  Short  Surplus  Secure
      21:00        35    20   15      35      0        0      NO
      22:00        35    10   25      35      0        0      NO
      23:00        30   out   30      30      0        0      NO
      00:00+1      25   out   25      25      0        0      NO
      01:00+1      25   out   25      25      0        0      NO
      02:00+1      25  warm   25      25      0        0      NO
      03:00+1      30  warm   30      30      0        0      NO
      04:00+1      35    10   25      35      0        0      NO
      05:00+1      38    20   18      38      0        0      NO
      06:00+1      40    30   10      40      0        0     yes

      Orders
      23:00    Coal  stop
      02:00+1  Coal  cold start, on in 2 h

      Notices
      Coal  23:00 to 01:00+1  out

      Hours that aren't covered: none

      Hours with a surplus: none

      Hours that aren't secure
      21:00    a trip could lose 15 MW, and the other units can add 10
      22:00    a trip could lose 25 MW, and the other units can add 10
      23:00    a trip could lose 30 MW, and the other units can add 0
      00:00+1  a trip could lose 25 MW, and the other units can add 0
      01:00+1  a trip could lose 25 MW, and the other units can add 0
      02:00+1  a trip could lose 25 MW, and the other units can add 0
      03:00+1  a trip could lose 30 MW, and the other units can add 0
      04:00+1  a trip could lose 25 MW, and the other units can add 10
      05:00+1  a trip could lose 18 MW, and the other units can add 10

      Fuel for output   13,200.00
      Hours of running     550.00
      Starts               500.00
      Total cost        14,250.00

      The missing reserve of 178 MWh is unavoidable without more shortfall or surplus.
      The cost of 14,250.00 is within 0.01% of the least possible without more shortfall, surplus or missing reserve.

      """
    expect run_command(noticed) == CommandResult { exit_code: 0, stdout }
  })
}

test "a unit isn't started if its minimum time on would run into an outage" with scenarios {
  units = "Base,10,30,30,1,1,20,40,100,0,100,0,0,on,8,25\n"
    + "Mid,10,20,20,3,1,45,30,150,1,150,1,0,off,6,0\n"
  forecast = "1,25\n2,38\n3,36\n4,28\n5,27\n6,40\n7,42\n8,29\n"
  with_files(units, forecast, () => {
    write_notices("Mid,out,4,4,\n")
    stdout = """
      Hourly sheet, in MW
      Hour  Demand  Base   Mid  Output  Short  Surplus  Secure
      1         25    25     -      25      0        0      NO
      2         38    30     -      30      8        0      NO
      3         36    30     -      30      6        0      NO
      4         28    28   out      28      0        0      NO
      5         27    27  warm      27      0        0      NO
      6         40    30    10      40      0        0      NO
      7         42    30    12      42      0        0      NO
      8         29    19    10      29      0        0      NO

      Orders
      5  Mid  cold start, on in 1 h

      Notices
      Mid  4 to 4  out

      Hours that aren't covered
      2  8 MW short
      3  6 MW short

      Hours with a surplus: none

      Hours that aren't secure
      1  a trip could lose 25 MW, and the other units can add 0
      2  a trip could lose 30 MW, and the other units can add 0
      3  a trip could lose 30 MW, and the other units can add 0
      4  a trip could lose 28 MW, and the other units can add 0
      5  a trip could lose 27 MW, and the other units can add 0
      6  a trip could lose 30 MW, and the other units can add 10
      7  a trip could lose 30 MW, and the other units can add 8
      8  a trip could lose 19 MW, and the other units can add 10

      Fuel for output   5,820.00
      Hours of running    410.00
      Starts              150.00
      Total cost        6,380.00

      The shortfall of 14 MWh is unavoidable.
      The missing reserve of 191 MWh is unavoidable without more shortfall or surplus.
      The cost of 6,380.00 is within 0.01% of the least possible without more shortfall, surplus or missing reserve.

      """
    expect run_command(noticed) == CommandResult { exit_code: 1, stdout }
  })
}

test "a max limits cover as well as output" with scenarios {
  units = "A,5,30,30,1,1,20,10,50,0,50,0,0,on,5,20\nB,5,30,30,1,1,30,10,50,0,50,0,0,on,5,5\n"
  forecast = "08:00,25\n09:00,25\n10:00,25\n11:00,25\n12:00,25\n"
  with_files(units, forecast, () => {
    write_notices("b,max,,,28\nB,max,9:00,10:00,22\nA,max,12:00,,15\nA,max,,,99\n")
    stdout = """
      Hourly sheet, in MW
      Hour   Demand   A   B  Output  Short  Surplus  Secure
      08:00      25  20   5      25      0        0     yes
      09:00      25  20   5      25      0        0      NO
      10:00      25  20   5      25      0        0      NO
      11:00      25  20   5      25      0        0     yes
      12:00      25  15  10      25      0        0      NO

      Orders: none

      Notices
      B  08:00 to 12:00  at most 28 MW
      B  09:00 to 10:00  at most 22 MW
      A  12:00 to 12:00  at most 15 MW
      A  08:00 to 12:00  at most 99 MW

      Hours that aren't covered: none

      Hours with a surplus: none

      Hours that aren't secure
      09:00  a trip could lose 20 MW, and the other units can add 17
      10:00  a trip could lose 20 MW, and the other units can add 17
      12:00  a trip could lose 10 MW, and the other units can add 0

      Fuel for output   2,800.00
      Hours of running    100.00
      Starts                0.00
      Total cost        2,900.00

      The missing reserve of 16 MWh is unavoidable without more shortfall or surplus.
      The cost of 2,900.00 is within 0.01% of the least possible without more shortfall, surplus or missing reserve.

      """
    expect run_command(noticed) == CommandResult { exit_code: 0, stdout }
  })
}

test "a unit warms up under a max that's below its minimum" with scenarios {
  units = "Base,10,40,40,1,1,20,40,100,0,100,0,0,on,8,25\n"
    + "Mid,10,30,30,1,1,45,30,150,1,400,2,5,on,6,10\n"
  forecast = "1,28\n2,28\n3,28\n4,45\n5,30\n"
  with_files(units, forecast, () => {
    write_notices("Mid,max,2,3,9\n")
    stdout = """
      Hourly sheet, in MW
      Hour  Demand  Base   Mid  Output  Short  Surplus  Secure
      1         28    18    10      28      0        0     yes
      2         28    28     -      28      0        0      NO
      3         28    28  warm      28      0        0      NO
      4         45    35    10      45      0        0      NO
      5         30    20    10      30      0        0     yes

      Orders
      2  Mid  stop
      3  Mid  hot start, on in 1 h

      Notices
      Mid  2 to 3  at most 9 MW

      Hours that aren't covered: none

      Hours with a surplus: none

      Hours that aren't secure
      2  a trip could lose 28 MW, and the other units can add 0
      3  a trip could lose 28 MW, and the other units can add 0
      4  a trip could lose 35 MW, and the other units can add 20

      Fuel for output   3,930.00
      Hours of running    290.00
      Starts              150.00
      Total cost        4,370.00

      The missing reserve of 71 MWh is unavoidable without more shortfall or surplus.
      The cost of 4,370.00 is within 0.01% of the least possible without more shortfall, surplus or missing reserve.

      """
    expect run_command(noticed) == CommandResult { exit_code: 0, stdout }
  })
}

test "a unit is started and raised in time for a run, even into a surplus" with scenarios {
  units = "Hydro,0,30,30,1,1,5,10,20,0,20,0,0,on,9,20\n"
    + "Steam,10,30,10,3,2,40,60,300,1,600,2,4,off,10,0\n"
  forecast = "1,20\n2,20\n3,20\n4,24\n5,22\n6,28\n7,20\n"
  with_files(units, forecast, () => {
    write_notices("Steam,run,5,5,25\nHydro,run,,,\n")
    stdout = """
      Hourly sheet, in MW
      Hour  Demand  Hydro  Steam  Output  Short  Surplus  Secure
      1         20     20   warm      20      0        0      NO
      2         20     20   warm      20      0        0      NO
      3         20     10     10      20      0        0     yes
      4         24      9     15      24      0        0     yes
      5         22      0     25      22      0        3     yes
      6         28     10     18      28      0        0     yes
      7         20     10     10      20      0        0     yes

      Orders
      1  Steam  cold start, on in 2 h

      Notices
      Steam  5 to 5  must run at 25 MW or more
      Hydro  1 to 7  must run

      Hours that aren't covered: none

      Hours with a surplus
      5  3 MW over demand

      Hours that aren't secure
      1  a trip could lose 20 MW, and the other units can add 0
      2  a trip could lose 20 MW, and the other units can add 0

      Fuel for output   3,515.00
      Hours of running    370.00
      Starts              600.00
      Total cost        4,485.00

      The surplus of 3 MWh is unavoidable without more shortfall.
      The missing reserve of 40 MWh is unavoidable without more shortfall or surplus.
      The cost of 4,485.00 is within 0.01% of the least possible without more shortfall, surplus or missing reserve.

      """
    expect run_command(noticed) == CommandResult { exit_code: 0, stdout }
  })
}

test "an outage that a unit can't come down for is refused" with scenarios {
  units = "Coal,80,200,50,8,6,24,900,9000,2,22000,6,12,on,60,200\n"
    + "Gas,40,160,100,4,2,41,600,5000,1,8000,3,8,on,9,50\n"
  forecast = "06:00,250\n07:00,250\n08:00,250\n09:00,250\n10:00,250\n11:00,250\n"
  with_files(units, forecast, () => {
    write_notices("Coal,out,08:00,10:00,\n")
    expect run_command(noticed) == refusal(
      "notices: Coal can't keep its notices: whatever it does, it breaks one by hour 08:00"
    )
  })
}

test "a run that a unit can't be warm for, after an outage, is refused" with scenarios {
  units = "Coal,80,200,50,8,6,24,900,9000,2,22000,6,12,on,60,200\n"
    + "Turbine,40,160,100,4,2,41,600,5000,1,8000,3,8,off,6,0\n"
  forecast = "1,200\n2,200\n3,200\n4,200\n5,200\n6,200\n7,200\n8,200\n"
  with_files(units, forecast, () => {
    write_notices("Turbine,out,1,2,\nTurbine,run,5,8,\n")
    expect run_command(noticed) == refusal(
      "notices: Turbine can't keep its notices: whatever it does, it breaks one by hour 5"
    )
  })
}
