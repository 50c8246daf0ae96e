# Notes

## Open questions
The spec leaves these open. Each has the answer that the program uses today.

1. **How does a unit start if its ramp rate is below its minimum output?** It comes on at up to the larger of the two, and has to be back down there before it stops. Otherwise it could never start.
2. **What can "replace the largest one"?** Only what the other running units can add within an hour, given both their maximum and their ramp rate. It has to cover the lost unit's whole output, whichever unit trips. An hour with a shortfall is never secure.
3. **What comes first when aims conflict?** The least shortfall, then the least surplus, then the least missing reserve, each summed over the forecast, and then the least cost. So any cost is paid for reserve, but no surplus is made for it, and any surplus is made to avoid a shortfall.
4. **Does warming up count as time off?** No. The minimum time off runs from the stop to the next start order, and the warm-up comes on top.

## Rules that must always hold
1. Each hour, output plus shortfall equals demand, in whole megawatts. Surplus is shown separately, and no hour has both.
2. No unit is asked to run outside its range, or to move faster than its ramp rate.
3. No unit is stopped before its minimum time on, or started before its minimum time off, counting the hours before the sheet.
4. No unit gives power before it has warmed up.
5. An hour is marked secure only if the other running units could replace any one that trips.
6. The total is what the sheet's own orders and outputs cost, to the cent.
7. The sheet never calls a shortfall or a surplus unavoidable if some schedule avoids it.
