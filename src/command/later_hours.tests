// Every hour that's short is listed, wherever --until ends the sheet.
import server/scenarios { CommandResult, run_command }
import /src/main { night_units, noticed, numbered, pair, with_files, write_notices }

test "a shortfall after the last hour shown is listed apart, and exits with 0" with scenarios {
  units = "A,2,20,20,1,1,20,10,50,0,50,0,0,on,5,12\n" + "B,2,18,18,1,1,30,10,50,0,50,0,0,on,5,2\n"
  forecast = "1,15\n2,18\n3,16\n4,47\n5,14\n"
  with_files(units, forecast, () => {
    stdout = """
      Hourly sheet, in MW
      Hour  Demand   A  B  Output  Short  Surplus  Secure
      1         15  13  2      15      0        0     yes
      2         18  16  2      18      0        0     yes
      3         16  14  2      16      0        0     yes

      Orders: none

      Hours that aren't covered: none

      Later hours that aren't covered
      4  9 MW short

      Hours with a surplus: none

      Hours that aren't secure: none

      Fuel for output   1,040.00
      Hours of running     60.00
      Starts                0.00
      Total cost        1,100.00

      The cost of 2,380.00 for all 5 hours is within 0.01% of the least possible without more shortfall, surplus or missing reserve.

      """
    expect run_command("units forecast --until 3") == CommandResult { exit_code: 0, stdout }
  })
}

test "a shortfall in the hours shown has its own amount, and exits with 1" with scenarios {
  units = "A,2,20,20,1,1,20,10,50,0,50,0,0,on,5,12\n" + "B,2,16,16,1,1,30,10,50,0,50,0,0,on,5,2\n"
  forecast = "23:00,15\n00:00,41\n01:00,14\n02:00,45\n03:00,12\n"
  with_files(units, forecast, () => {
    stdout = """
      Hourly sheet, in MW
      Hour     Demand   A   B  Output  Short  Surplus  Secure
      23:00        15  13   2      15      0        0     yes
      00:00+1      41  20  16      36      5        0      NO
      01:00+1      14  12   2      14      0        0     yes

      Orders: none

      Hours that aren't covered
      00:00+1  5 MW short

      Later hours that aren't covered
      02:00+1  9 MW short

      Hours with a surplus: none

      Hours that aren't secure
      00:00+1  a trip could lose 20 MW, and the other units can add 0

      Fuel for output   1,500.00
      Hours of running     60.00
      Starts                0.00
      Total cost        1,560.00

      The shortfall of 5 MWh is unavoidable.
      The missing reserve of 20 MWh is unavoidable without more shortfall or surplus.
      The cost of 2,740.00 for all 5 hours is within 0.01% of the least possible without more shortfall, surplus or missing reserve.

      """
    expect run_command("units forecast --until 1:00+1") == CommandResult { exit_code: 1, stdout }
  })
}

test "each hour that an outage leaves short is listed, though the sheet ends before it"
    with scenarios {
  forecast = "22:00,28\n23:00,25\n00:00,50\n01:00,40\n02:00,52\n"
  with_files(night_units, forecast, () => {
    write_notices("Coal,out,00:00+1,,\n")
    stdout = """
      Hourly sheet, in MW
      Hour   Demand  Coal  Gas 1  Oil  Output  Short  Surplus  Secure
      22:00      28    24      2    2      28      0        0     yes
      23:00      25    21      2    2      25      0        0     yes

      Orders: none

      Notices
      Coal  00:00+1 to 02:00+1  out

      Hours that aren't covered: none

      Later hours that aren't covered
      00:00+1  5 MW short
      02:00+1  7 MW short

      Hours with a surplus: none

      Hours that aren't secure: none

      Fuel for output   1,300.00
      Hours of running     70.00
      Starts                0.00
      Total cost        1,370.00

      The cost of 7,445.00 for all 5 hours is within 0.01% of the least possible without more shortfall, surplus or missing reserve.

      """
    expect run_command("{noticed} --until 23:00") == CommandResult { exit_code: 0, stdout }
  })
}

test "the later hours that are short are lined up for their own rows" with scenarios {
  with_files(pair, numbered([201, 50, 50, 50, 50, 50, 50, 50, 500, 210]), () => {
    expect run_command("units forecast --until 1").stdout.contains(
      "\nHours that aren't covered\n1  1 MW short\n"
        + "\nLater hours that aren't covered\n9   300 MW short\n10  10 MW short\n"
        + "\nHours with a surplus"
    )
  })
}
