# Notes

## Open questions
The spec leaves these open. Each has the answer that the program uses today.

1. **How does a unit start if its ramp rate is below its minimum output?** It comes on at up to the larger of the two, and has to be back down there before it stops. Otherwise it could never start.
2. **What can "replace the largest one"?** Only what the other running units can add within an hour, given both their maximum and their ramp rate. It has to cover the lost unit's whole output, whichever unit trips. An hour with a shortfall is never secure.
3. **What comes first when aims conflict?** The least shortfall, then the least surplus, then the least missing reserve, each summed over the forecast, and then the least cost. So any cost is paid for reserve, but no surplus is made for it, and any surplus is made to avoid a shortfall.
4. **Does warming up count as time off?** No. The minimum time off runs from the stop to the next start order, and the warm-up comes on top.
5. **What if the best plan takes too long to find?** The sheet has the best one found. Its shortfall or surplus might then be avoidable, and the sheet says so, with a figure that it can't go below.

## Rules that must always hold
1. Each hour, output plus shortfall equals demand, in whole megawatts. Surplus is shown separately, and no hour has both.
2. No unit is asked to run outside its range, or to move faster than its ramp rate.
3. No unit is stopped before its minimum time on, or started before its minimum time off, counting the hours before the sheet.
4. No unit gives power before it has warmed up.
5. An hour is marked secure only if the other running units could replace any one that trips.
6. The total is what the sheet's own orders and outputs cost, to the cent.
7. The sheet never calls a shortfall or a surplus unavoidable if some schedule avoids it, other than by trading surplus for shortfall.

## Other rules
- A start can't be called off or held. The unit comes on as soon as it's warm.
- A start is hot or cold by how long the unit has been off when it's ordered.
- A start that's under way before the first hour isn't charged. Warming up and stopping cost nothing more.
- No start is ordered that would give its first power after the forecast ends.
- A minimum time on or off may run past the end of the forecast.
- Reserve is kept as far as it can be even in an hour that can't be made secure.
- The trip that's shown for an hour is the one that would leave the most power lost, which may not be the largest unit's.
- An hour with no demand and no output is secure.
- A missing or repeated hour, two units with one name (in any case), or a present output outside the unit's range is refused.
- Input is refused if the dearest conceivable plan would cost more than about 9 × 10^16.
- Clock hours after the first midnight are shown as `06:00+1`.
- Columns may come in any order and case, other columns are ignored, and semicolons or tabs may stand for commas.
