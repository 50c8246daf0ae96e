# Notes

## Open questions
The spec leaves these open. Each has the answer that the program uses today.

1. **Should a plan allow for the day after the forecast?** It doesn't. It may stop a slow unit in the evening that's needed the next morning, and it only idles one overnight if the forecast includes that morning. On 40 generated stations, planning two days one at a time left 9 with more shortfall than planning them together, by up to 2,475 MWh. The program could instead assume that the day repeats, and print only the first.
2. **When is the "present state"?** As the forecast's first hour begins. So for a forecast that arrives in the afternoon and begins at midnight, the user has to give the state that's expected at midnight, or add the hours between. Only then can a start be ordered before midnight. The program could instead take the state's time as an input.
3. **What can "replace the largest one"?** Only what the other running units can add within an hour, given both their maximum and their ramp rate. It has to cover the lost unit's whole output, whichever unit trips. An hour with a shortfall is never secure. But a unit's whole ramp counts, even if the plan also needs it for rising demand: the example's 06:00 is secure, though without Coal1 the planned units could give only 460 of 07:00's 470 MW. A stricter rule would count only the ramp that's left over.
4. **What comes first when aims conflict?** The least shortfall, then the least surplus, then the least missing reserve, each summed over the forecast, and then the least cost. So it will make 1,669 MWh of surplus to avoid 1 MWh of shortfall, and pay 99,999 for 2 MW of reserve in an hour that still isn't secure. It makes no surplus for reserve. The alternative is a price for each.
5. **What if the best plan takes too long to find?** The sheet has the best one found. Its shortfall or surplus might then be avoidable, though the spec speaks only of unavoidable ones, and the sheet says so, with a figure that it can't go below. The alternative is to search on, for however long that takes.
6. **How does a unit start if its ramp rate is below its minimum output?** It comes on at up to the larger of the two, and has to be back down there before it stops. So one with a minimum of 300 MW and a ramp of 10 goes from 0 to 300 in an hour. The alternative is to let it run below its minimum on the way up and down.
7. **Does warming up count as time off?** No. The minimum time off runs from the stop to the next start order, and the warm-up comes on top. If it did count, some shortfalls that the sheet calls unavoidable wouldn't be.

## Rules that must always hold
1. Each hour, output plus shortfall equals demand, in whole megawatts. Surplus is shown separately, and no hour has both.
2. No unit is asked to run outside its range, or to move faster than its ramp rate.
3. No unit is stopped before its minimum time on, or started before its minimum time off, counting the hours before the sheet.
4. No unit gives power before it has warmed up.
5. An hour is marked secure only if the other running units could replace any one that trips.
6. The total is what the sheet's own orders and outputs cost, to the cent.
7. The sheet never calls a shortfall or a surplus unavoidable if some schedule avoids it, other than by trading surplus for shortfall.

## Other rules
- A start can't be called off or held. The unit comes on as soon as it's warm.
- A start is hot or cold by how long the unit has been off when it's ordered.
- A start that's under way before the first hour isn't charged. Warming up and stopping cost nothing more.
- No start is ordered that would give its first power after the forecast ends.
- A minimum time on or off may run past the end of the forecast.
- Reserve is kept as far as it can be even in an hour that can't be made secure.
- The trip that's shown for an hour is the one that would leave the most power lost, which may not be the largest unit's.
- An hour with no demand and no output is secure.
- A missing or repeated hour, two units with one name (in any case), or a present output outside the unit's range is refused.
- Input is refused if the dearest conceivable plan would cost more than about 9 × 10^16.
- Clock hours after the first midnight are shown as `06:00+1`.
- Columns may come in any order and case, other columns are ignored unless two share a name, and semicolons or tabs may stand for commas.
