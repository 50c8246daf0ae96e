# Notes

## Open questions
None.

## Rules that must always hold
1. Each hour, output plus shortfall equals demand, in whole megawatts. Surplus is shown separately, and no hour has both.
2. No unit is asked to run outside its range, or to move faster than its ramp rate.
3. No unit is stopped before its minimum time on, or started before its minimum time off, counting the hours before the sheet.
4. No unit gives power before it has warmed up.
5. An hour is marked secure only if the other running units could replace any one that trips, without power that a notice rules out in that hour.
6. The total is what the sheet's own orders and outputs cost, to the cent.
7. The sheet never calls a shortfall or a surplus unavoidable if some schedule that keeps the notices avoids it, other than by trading surplus for shortfall. That includes a schedule that only moves it past the sheet's last hour.
8. No sheet breaks a notice, or breaks a unit's own rules to keep one.
9. Notices are refused as impossible only if no schedule keeps them.
10. With `--until`, the rows and orders are just those that the whole sheet has for those hours, given the same files and effort. Rule 6 is then about the orders and outputs that are shown.
11. Every row of every file given counts, unless it's blank, or else there's no sheet.
12. Every hour that the plan leaves short is listed, wherever the sheet ends.

## Other rules
- The plan makes no guess at the day after the forecast. The user adds the next morning to it.
- The present state is the one as the forecast's first hour begins, and no start is ordered before then.
- Cover for a trip is what the other running units can add within an hour, given their maximums and ramp rates. It has to replace the lost unit's whole output, whichever unit trips. A unit's whole ramp counts, even if the plan also needs it for rising demand.
- An hour with a shortfall is never secure.
- The aims have a strict order, with no price on any: the least shortfall, then the least surplus, then the least missing reserve, each summed over the forecast, and then the least cost. Notices outrank them all.
- If the best plan takes too long to find, the sheet has the best one found, and says what it can't go below.
- Whether the effort cut the search short is judged for each closing line's own aim. With `--until`, that includes the search for the hours shown.
- A unit comes on at up to the larger of its ramp rate and its minimum output, and has to be back down there before it stops.
- Warming up isn't time off. The minimum time off runs from the stop to the next start order.
- A start can't be called off or held. The unit comes on as soon as it's warm.
- A start is hot or cold by how long the unit has been off when it's ordered.
- A start that's under way before the first hour isn't charged. Warming up and stopping cost nothing more.
- No start is ordered that would give its first power after the forecast ends.
- A minimum time on or off may run past the end of the forecast.
- Reserve is kept as far as it can be even in an hour that can't be made secure.
- The trip that's shown for an hour is the one that would leave the most power lost, which may not be the largest unit's.
- An hour with no demand and no output is secure.
- A missing or repeated hour, or a present output outside the unit's range, is refused.
- A name with nothing but white space and invisible characters is no name. Any other control characters in names all count as the same one.
- Input is refused if the dearest conceivable plan would cost more than about 9 × 10^16.
- Clock hours after the first midnight are shown as `06:00+1`.
- Columns may come in any order and case, other columns are ignored unless two share a name, and semicolons or tabs may stand for commas.
- The line breaks that a cell can't hold are LF and CR. Other characters, such as U+2028, don't end a line in CSV, and are accepted.
- Only an hour's own notices limit its cover. A unit that's on its way down to an outage still counts in full.
- A `run` with no `mw` is kept by running at 0 MW, if the unit's minimum is 0.
- A notice can't call off a start that's under way. If that start runs into an outage, the notices are refused.
- A notice's hours have to be the forecast's labels, with or without leading zeros. So `24:00` is refused, and so is `00:00` for `00:00+1`.
- A notices file whose header lacks one of the five columns is refused even if it has no rows, since that line may be a notice.
- Missing files and bad rows are reported before impossible notices. That message begins with the names of all the notices files, and its first unit is the first in the units file.
- `--until` ends the table, the orders, the lists of hours, the cost table and the exit code with its hour. The whole forecast is still planned, and every notice is listed. Later hours that are short have a list of their own, but a later surplus or insecure hour isn't shown.
- A start that's ordered in the hours shown is charged in full, even if its power comes later.
- The closing lines on shortfall, surplus and missing reserve give the amounts in the hours shown, and their "unavoidable" and "not below" are about those hours too. Their "without more ..." is about the whole forecast, so a surplus that prevents a later shortfall is unavoidable.
- The closing line on cost is for the whole forecast, and says how many hours that is if some aren't shown. A plan that costs nothing has no such line.
- The hour of `--until` is matched as a notice's is, but can't be empty. It's checked before the notices are read.
