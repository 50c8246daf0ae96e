// When units are started and stopped, and what a start is charged.
import server/scenarios { CommandResult, run_command }
import /src/main { with_files }

test "a unit idles overnight if its restart is dear, and stops if it's cheap" with scenarios {
  units = "Coal,5,20,20,1,1,20,10,300,1,600,2,4,on,20,15\n"
    + "Gas,2,20,20,1,1,40,10,20,0,20,0,0,on,5,2\n"
    + "Idler,1,8,8,1,1,50,15,400,0,400,0,0,on,5,1\n"
    + "Peak,1,8,8,1,1,60,15,30,0,90,0,6,on,5,1\n"
  with_files(units, "22:00,34\n23:00,18\n00:00,14\n01:00,15\n02:00,35\n", () => {
    stdout = """
      Hourly sheet, in MW
      Hour     Demand  Coal  Gas  Idler  Peak  Output  Short  Surplus  Secure
      22:00        34    20   12      1     1      34      0        0     yes
      23:00        18    15    2      1     -      18      0        0     yes
      00:00+1      14    11    2      1     -      14      0        0     yes
      01:00+1      15    12    2      1     -      15      0        0     yes
      02:00+1      35    20   13      1     1      35      0        0     yes

      Orders
      23:00    Peak  stop
      02:00+1  Peak  hot start, on at once

      Hours that aren't covered: none

      Hours with a surplus: none

      Hours that aren't secure: none

      Fuel for output   3,170.00
      Hours of running    205.00
      Starts               30.00
      Total cost        3,405.00

      The cost of 3,405.00 is within 0.01% of the least possible without more shortfall, surplus or missing reserve.

      """
    expect run_command("units forecast") == CommandResult { exit_code: 0, stdout }
  })
}

test "a start that's already under way has no order, and isn't charged" with scenarios {
  units = "Small,5,20,20,1,1,20,10,50,0,50,0,0,on,5,20\n"
    + "Large,5,40,40,1,1,30,10,700,2,900,3,4,ready_in,1,0\n"
  with_files(units, "1,18\n2,26\n3,17\n", () => {
    stdout = """
      Hourly sheet, in MW
      Hour  Demand  Small  Large  Output  Short  Surplus  Secure
      1         18     18   warm      18      0        0      NO
      2         26     20      6      26      0        0      NO
      3         17     12      5      17      0        0     yes

      Orders: none

      Hours that aren't covered: none

      Hours with a surplus: none

      Hours that aren't secure
      1  a trip could lose 18 MW, and the other units can add 0
      2  a trip could lose 6 MW, and the other units can add 0

      Fuel for output   1,330.00
      Hours of running     50.00
      Starts                0.00
      Total cost        1,380.00

      The missing reserve of 24 MWh is unavoidable without more shortfall or surplus.
      The cost of 1,380.00 is within 0.01% of the least possible without more shortfall, surplus or missing reserve.

      """
    expect run_command("units forecast --effort 1") == CommandResult { exit_code: 0, stdout }
  })
}
