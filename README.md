# Which Generators to Start

This command is for a power station's control room. From the station's units and a forecast of demand, it
decides which units run each hour and how they share the load. It allows for slow starts, slow ramping and
the spare capacity that's needed if a unit trips.

It prints a sheet for the next shift, with each unit's output, the orders to start and stop, the total cost,
and every hour that's short, in surplus or not secure. An hour is secure if its demand is met and, whichever
unit trips, the other running units could make up that output within an hour.

## Planning a day
Build the program, and give it a file of units and a forecast:

    stet build
    tmp/main example/units.csv example/forecast.csv

That takes under a second, and prints this sheet. Here `...` stands for the lines that are left out.

    Hourly sheet, in MW
    Hour   Demand  Coal1  Coal2  Gas1  Gas2  Peak1  Peak2  Output  Short  Surplus  Secure
    ...
    06:00     360    150    150    60  warm      -      -     360      0        0     yes
    07:00     470    200    190    40    40      -      -     470      0        0     yes
    08:00     540    200    200    90    40     10      -     540      0        0     yes
    ...
    Orders
    04:00  Gas2   cold start, on in 3 h
    08:00  Peak1  cold start, on at once
    ...
    Hours that aren't covered: none
    ...
    Total cost        386,340.00

    The cost of 386,340.00 is within 0.01% of the least possible without more shortfall, surplus or missing reserve.

A unit's column shows its output, or `warm` while it warms up, or `-` while it's off. `Output` is the power
that goes to meet demand, so the units' columns add up to `Output` plus `Surplus`.

The exit code is 0 if demand is met in every hour shown, 1 if it isn't, 2 for bad input, and 3 if the sheet
couldn't be written.

## Planning around an outage, for one shift
`--notices FILE` adds outages, derates and must-run hours. The file example/notices.csv has these:

    unit,kind,from,to,mw
    Coal1,out,16:00,19:00,
    Gas1,max,,,120
    Gas2,run,06:00,09:00,
    Gas2,run,7:00,7:00,80

`--until HOUR` plans the whole forecast as usual, but ends the sheet with that hour:

    tmp/main example/units.csv example/forecast.csv --notices example/notices.csv --until 07:00

Gas2 now starts an hour sooner, and the night shift is warned that the outage will leave the evening short:

    Hourly sheet, in MW
    Hour   Demand  Coal1  Coal2  Gas1  Gas2  Peak1  Peak2  Output  Short  Surplus  Secure
    ...
    06:00     360    180    100    40    40      -      -     360      0        0     yes
    07:00     470    200    150    40    80      -      -     470      0        0     yes

    Orders
    03:00  Gas2  cold start, on in 3 h

    Notices
    Coal1  16:00 to 19:00  out
    ...
    Hours that aren't covered: none

    Later hours that aren't covered
    17:00  30 MW short
    18:00  20 MW short
    ...
    Total cost        90,320.00

    The cost of 440,175.00 for all 24 hours is within 0.01% of the least possible without more shortfall, surplus or missing reserve.

Write the hour as the sheet labels it. One that isn't in the forecast is refused, and the forecast's last
gives the usual sheet.

The table, the orders, the lists of hours and the cost table have only the hours shown. A start that's
ordered in them is charged in full, even if its power comes later. Every notice is still listed. The list
of later hours appears only if one of them is short, and it doesn't change the exit code.

## The input files
Each file is CSV with a header. Power is in whole megawatts and time in whole hours, each up to a
million. Money has at most two decimals, and goes up to a billion.

Each row has to be on one line. A cell may be in quotes, but one that holds a line break is refused, even in
the header or a column that's ignored. Otherwise two ditto marks (`"`) would swallow a row.

Two slips in any file can go unnoticed, so watch for them:
- An unquoted `1,200` is two cells. If the row has a spare column for the `200`, it's read as 1 MW.
- A file that's cut off inside its last figure is read as it stands, so a last demand of 300 can become 30.

### Units
The units file has a row for each unit.

| Column for a unit | Meaning |
|-|-|
| `name` | Its heading on the sheet |
| `min_mw`, `max_mw` | Its output range while it runs |
| `ramp_mw` | How far its output can rise or fall in an hour. It starts and stops at no more than this or `min_mw`, whichever is larger |
| `min_on`, `min_off` | The least time from coming on to a stop, and from a stop to the next start order |
| `cost_per_mwh`, `cost_per_hour` | The cost of its output, and of each hour that it runs at all |
| `hot_cost`, `hot_warm_up` | The cost of a hot start, and the time from the order to the first output |
| `cold_cost`, `cold_warm_up` | The same for a cold start |
| `cold_after` | A start is cold once the unit has been off for this long |
| `state`, `hours`, `output_mw` | How it stands as the forecast's first hour begins. `on,12,150` has run for 12 hours and gives 150 MW, `off,30,0` has been off for 30, and `ready_in,2,0` is warming up with 2 to go |

No two units may have the same name. Case and invisible characters, such as a zero-width space, don't count.
Any run of white space is one space, or nothing at either end, so `Gas1` and `Gas 1` are different. A notice
finds its unit in the same way, and the sheet shows each name as it's written in the units file.

### The forecast
The forecast has the columns `hour` and `demand_mw`, for any number of hours in a row. Name them by the
clock (`06:00`), or by number (1, 2, 3), which also suits a day when the clocks change. The sheet labels a
clock hour after the first midnight with its day, as in `06:00+1`.

The plan sees nothing past the last hour. If the evening's stops should allow for the next morning, add
that morning to the forecast, and keep it off the sheet with `--until`.

### Notices
A notices file has a row for each notice, with the columns `unit`, `kind`, `from`, `to` and `mw`.

| Kind | Meaning |
|-|-|
| `out` | The unit neither runs nor warms up, and its cells show `out`. This counts towards its minimum time off and towards going cold. Leave `mw` empty |
| `max` | It gives at most `mw`, and is cover for a trip only up to that. Below its minimum it can't run, but may warm up |
| `run` | It runs, and gives at least `mw` if that's filled in |

`from` and `to` are hours of the forecast as a sheet labels them, such as `06:00`, `06:00+1` or `7`, and both
are included. Left empty, they're the first hour and the last. Where notices overlap, all of them apply. The
sheet lists them after the orders.

Repeat `--notices` for more files. Each has its own header and separator, and counts as if its rows followed
the previous file's. If any is missing or bad, the first of those is refused by name.

A notice never excuses a unit from its own rules, so the plan brings it down, or starts and raises it, in
time. If a unit can't keep its notices whatever it does, there's no sheet, and the exit code is 2. The
message names the first such unit, and the first hour by which it must have broken one.

## How it decides
Notices come before every aim, even if that means a shortfall or a surplus. Among the plans that keep them,
the program looks for the least shortfall, then the least surplus, then the least missing reserve, and then
the least cost. Each is summed over the forecast. The order is strict, so no gain on a later aim makes up
for any loss on an earlier one. An hour's missing reserve is the power that the other running units couldn't
replace within an hour of the worst trip, which may not be that of the largest unit.

### The closing lines
The search's work is limited, and the sheet has the best plan that it found. So the sheet's closing lines
say whether each amount is unavoidable, or else how much lower it might be. They speak only of the plans
that keep the notices.

With `--until`, the line on cost is about the whole forecast, and says how many hours that is. The other
lines are about the hours shown, though their "without more ..." is about the whole forecast, so a surplus
that prevents a later shortfall is unavoidable. But the plan may also accept a shortfall, a surplus or
missing reserve in those hours to have less of the same later. Then it isn't called unavoidable, and the
line ends with "Any cut would add as much or more to the later hours."

### Effort, time and memory
`--effort N` allows roughly N seconds for each aim that's hard to settle, and is 10 by default. With
`--until`, the shortfall, surplus and missing reserve in the hours shown may each take that long again,
which never changes the plan. The same files and effort give the same sheet. A higher effort can give a
worse plan, so compare the two sheets before you choose one.

A line ends with "A higher --effort searches longer." only if the effort cut its search short. With very large
figures, rounding can leave a gap even after a search that ran to its end, and then there's no such advice.

At the default effort, a day for up to 12 units takes up to half a minute. That nearly always settles all but
the cost, which about one day in four is left with a gap, of up to 11%. With 30 units or more, or a whole week,
a run can take 40 seconds, and often leaves the surplus unsettled if the nights are very low. A higher effort
can cut that a lot, so read the closing lines.

Memory grows with the units times the hours. Six units over a year take about 0.6 GB, and up to 2.5 GB if
their minimum times and their times to go cold are a week long.

## What's proved, and what's tested
Some rules are proved for every input, some are checked on every run, and the rest are only tested.
`stet prove --thorough` checks the proofs, and `stet test --thorough --scripts` runs the tests.

The proofs begin with the units, the demand and the notices as they were read, and end with the figures
that are handed to the sheet. They don't cover reading the command line or the files, printing, or the exit
code. Nor do they say that a run always finishes.

**Proved:**
- The plan is for the units, the demand and the notices that were read.
- Each hour, output plus shortfall equals demand, and the units give exactly the output plus the
  surplus. Neither shortfall nor surplus is negative, and no hour has both.
- An hour is secure exactly when demand is met and, whichever unit trips, the other running units could
  make up its output within an hour. Each is held to its ramp rate, its maximum and that hour's notices.
  Only that hour is looked at, so a unit counts in full even if it's about to stop or go out, or the plan
  needs its ramp for rising demand.
- Where the sheet says what a trip could lose and what the other units can add, both figures are right for
  one unit, and no other unit's trip would leave more power lost.
- Notices are called impossible only if the named unit can't keep both them and its own rules up to the
  named hour.
- A unit's orders are exactly the starts and stops in its schedule, and each start is hot or cold by the
  time that the unit has been off. The first power comes after just that start's warm-up time.
- Ending a plan early changes none of the hours or orders that are left.
- The three parts of the cost, and the total, are what the outputs and orders in the hours shown come to,
  to the cent.
- The total shortfall, surplus and missing reserve are the sums over the hours shown.
- An amount counts as "unavoidable" exactly when it's down to what the search says no plan can go below,
  and the cost as "within 0.01%" exactly when it's that close. That the search is right is only tested.

**Checked on every run:**
- Each unit keeps its output range, ramp rate, minimum times on and off, and warm-up time, counting from
  its present state. It may start or stop at its minimum output even if that's more than its ramp rate.
- Each unit keeps each of its notices.
- No start is called off, held, or ordered too late to give power within the forecast.

That check is proved to refuse just the schedules that break one of these rules. If the search ever
proposed such a plan, the program would stop and print no sheet.

**Only tested:**
- That the search finds the best plan, and that "unavoidable", "not below", "within 0.01%" and "Any cut
  would add as much or more" are true. The search works in floating point, and is compared with:
  - Trying every schedule, for up to three tiny units over five hours.
  - The exact best for a whole day, on three to five units of up to 400 MW, of which at most two are held
    back by their ramp rates. That includes searches that are cut short, and prices that nearly tie.
  - Other plans, for eight units, since no best is known for so large a station.
  - With notices or `--until`, the best for up to three tiny units over six hours, and for three large ones
    over a day.
- That all impossible notices are refused, that the unit and the hour that are named are the first, and
  that any other notices get a plan. Refusals are compared with trying every schedule of a tiny unit over
  16 hours.
- Reading the files, printing the sheet, and the exit code. test/audit.py checks every figure but a
  "not below" against the input files alone, for up to 102 units over a week, and for 500 small stations
  with odd figures. The week and 200 of those are also run with notices.
- That `--until` finds the right hour, leaves the search alone and ends the sheet there. test/audit.py
  compares the sheet with the whole one, for the week and for 200 more small stations.
- That every short hour is listed, wherever the sheet ends. Only the amounts for each hour are proved.
- That every row of every file counts or the input is refused, and that names which look the same are one
  unit. The tests draw files with stray quotes, notices split among files, and disguised names.
- That a higher effort is advised just where the work ran out.
- That the search never stops on an error of its own, and that the sums for an accepted input can't
  overflow.
- That memory stays in proportion to the input and the effort.
