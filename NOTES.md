# Notes

## Open questions
None.

## Rules that must always hold
1. Each hour, output plus shortfall equals demand, in whole megawatts. Surplus is shown separately, and no hour has both.
2. No unit is asked to run outside its range, or to move faster than its ramp rate while it runs. It comes on at up to the larger of its ramp rate and its minimum output, and has to be back down there before it stops.
3. No unit is stopped before its minimum time on, or started before its minimum time off, counting the hours before the forecast.
4. No unit gives power before it has warmed up.
5. An hour is marked secure only if the other running units could replace any one that trips, without power that a notice rules out in that hour.
6. The total is what the orders and outputs that the sheet shows cost, to the cent.
7. The sheet never calls a shortfall or a surplus unavoidable if some schedule that keeps the notices avoids it, other than by trading surplus for shortfall. That includes a schedule that only moves it past the sheet's last hour.
8. No sheet breaks a notice, or breaks a unit's own rules to keep one.
9. Notices are refused as impossible only if no schedule keeps them.
10. With `--until`, the rows and orders are just those that the whole sheet has for those hours, given the same files and effort.
11. Every row of every file given counts, unless it's blank, or else there's no sheet.
12. Every hour that the plan leaves short is listed, wherever the sheet ends.

## Other rules

### Planning
- No start is ordered before the forecast's first hour.
- A start is hot or cold by how long the unit has been off when it's ordered.
- A start that's under way before the first hour isn't charged. Warming up and stopping cost nothing more.
- A minimum time on or off may run past the end of the forecast.
- Reserve is kept as far as it can be even in an hour that can't be made secure.
- A `run` with no `mw` is kept by running at 0 MW, if the unit's minimum is 0.
- A notice can't call off a start that's under way. If that start runs into an outage, the notices are refused.

### The sheet
- An hour with no demand and no output is secure.
- An aim whose amount is 0 has no closing line, and that includes the cost.
- Whether the effort cut the search short is judged for each closing line's own aim. With `--until`, that includes the search for the hours shown.

### The input
- Columns may come in any order and case, other columns are ignored unless two share a name, and semicolons or tabs may stand for commas.
- The line breaks that a cell can't hold are LF and CR, and not others such as U+2028.
- A missing or repeated hour, or a present output outside the unit's range, is refused.
- A name with nothing but white space and invisible characters is no name. Any other control characters in names all count as the same one.
- Input is refused if the dearest conceivable plan would cost more than about 9 × 10^16.
- An hour in a notice or in `--until` has to be one of the forecast's labels, with or without leading zeros. So `24:00` is refused, and so are `00:00` for `00:00+1` and an empty `--until`.
- A notices file whose header lacks one of the five columns is refused even if it has no rows, since that line may be a notice.
- A bad `--until` is reported before the notices are read, and missing files and bad rows before impossible notices. That last message begins with the names of all the notices files, and its first unit is the first in the units file.
