# Reviews

## 2027-01-09, of 5e737b2

### Bug: a second `--notices` drops the first file without a word
With `outages.csv`:

    unit,kind,from,to,mw
    Coal1,out,10:00,14:00,

and `derates.csv`:

    unit,kind,from,to,mw
    Gas1,max,,,120

run:

    tmp/main example/units.csv example/forecast.csv --notices outages.csv --notices derates.csv

**The right answer** is a sheet that keeps both files' notices, or a refusal with exit code 2. Rule 8 in
NOTES.md says that no sheet breaks a notice, and nothing tells the user that only one file counts. With both
rows in one file, Coal1 is `out` from 10:00 to 14:00, and those hours aren't secure.

**The program** runs Coal1 at 200 MW all through its outage, marks those five hours secure, and exits with 0
and no message. The only sign is that the sheet lists just Gas1's notice. It does the same if the first file
doesn't exist.

### For the owner to decide
Each of these was seen, and none breaks a rule as it's written.
- **An hour can be secure on a unit that's about to go out.** A gives 100 MW, and B, which could add 100, runs
  at 0 and is `out` from the next hour. The hour is secure, though B's cover ends with it. NOTES.md names this.
- **`--until` gives no hint of a shortfall just past its hour.** With 200 MW of units and demands of 100 and
  500, `--until 1` says "Hours that aren't covered: none" and exits with 0. The ticket asks for that, but the
  shift isn't told that the next hour is 300 MW short.
- **Ditto marks can swallow a notice.** If a file has a column of remarks, and two rows running have just `"`
  in it, the second notice is read as part of the first one's remark. That's valid CSV, so there's no warning.
- **A file that's cut off inside its last figure is accepted.** The example's forecast, less its last two
  bytes, is planned with 30 MW at 23:00 in place of 300.

### What was tried, and found sound
- 5,000 stations of one to three small units, for up to 48 hours, against a separately written exact search,
  with notices and `--until`. Every plan was the best (its cost to 0.01%), every bound was true, and every
  refusal named the right unit and hour. In 2,000 more, scaled up by as much as 30,000, no bound was above a
  known plan.
- 200 more over 170 to 260 hours, with a unit's time longer than a week. At `--effort 1`, six missed the least
  shortfall or surplus, and each said so with a true bound.
- 6,000 stations with extreme figures, and 200 ordinary ones of up to 14 units, under notices that a known
  schedule keeps. None panicked, was refused or failed test/audit.py's checks. Two had 2 MWh of surplus that the
  known schedule avoids, and said that it might be cut.
- 3,000 units for a day (4 s), and 24 units for a year (7 s, 2.2 GB), at `--effort 1`. Six units for a year
  took up to 19 s and 2.5 GB, when all of their minimum times and times to go cold were a week.
- Byte-order marks, CR and CRLF, semicolons, stray quotes, short and long rows, a repeated header, odd prices,
  names and hours, a pipe for a file, and a closed output.

## 2027-01-09, a second review, of c1a3a3a

**No new bug was found.** The one above is still there. This review looked at larger stations, the default
effort, the gaps that the first one didn't list, and other odd input.

### For the owner to decide
Each of these was seen, and none breaks a rule as it's written.
- **A name that only looks the same is a second unit.** In the example, rename Gas1 to `Gas 1`, and repeat its
  row with a no-break space in the name, as pasted text may have. It's accepted, and the sheet has two columns
  headed `Gas 1`. With `Gas 1,out,10:00,14:00,` the second runs through the outage, and those hours are secure.
  A zero-width space does the same. With a plain space, the row is refused.
- **A thousands comma can turn 1,200 MW into 1 MW.** Under `hour,demand_mw,note`, the row `2,1,200` is planned
  as a demand of 1, and exits with 0. Under a notices header that ends in `mw,remark`, `A,run,,,1,200` is "must
  run at 1 MW or more". That's valid CSV. Without the spare column, the forecast's row is refused.
- **A higher `--effort` can give a worse plan.** In 10 of 600 stations, `--effort 2` did worse than
  `--effort 1`. Most differed by under 0.1% in cost, but one had 140 MWh of surplus in place of 125. The sheet
  advises a higher effort, and nothing says to compare the two.

The ticket on notices accepted the rules behind the rest. They're here to show what each can cost.
- **Avoidable surplus is common in large plans.** For 48 demands that a known schedule meets exactly, the
  default effort left a surplus in 32, and always said that it might be cut. That was up to 8,079 MWh for 100
  units over 36 hours, 1,247 for 8 units over a week, and 99,270 for 60 units over a week.
- **1 MWh of surplus outranks a whole shift's security.** A gives 0 to 200 MW. B is on, gives 100 to 400, and has
  a minimum time off of 8. For a demand of 99 and then seven hours of 200, B is stopped, no hour is secure, and the
  exit code is 0. With B kept on, all eight are secure, for 1 MWh of surplus. Likewise, another plan made 3,549 MWh
  of surplus to avoid 1 MWh of shortfall, and a third paid 1,000,000 for a start to gain 1 MW of reserve.
- **A secure hour's cover may be needed for rising demand.** A gives its maximum of 50 MW, and B runs at 0 with a
  ramp of 50. For demands of 50 and 100, the first hour is secure, though without A the second would be 50 short.
- **A shortfall is "unavoidable" even if an order this afternoon would avoid it.** A cold unit with a six-hour
  warm-up is only started in the forecast's first hour, so six hours were short.
- **A start or a stop can exceed the ramp rate.** A unit with a minimum of 300 MW and a ramp of 10 goes from off
  to 300 and back in successive hours.

### What was tried, and found sound
- 600 stations of 4 to 12 units over 24 to 36 hours, each at efforts 1 and 2, and with its units reversed. Half
  had a demand and notices made from a known schedule. Every sheet passed test/audit.py's checks, and no run's
  "unavoidable" or "not below" was beaten by another run, or by the known schedule's lack of shortfall and surplus.
- 88 stations of up to 100 units, for 36 hours to a month, at the default effort. None panicked or took over 45 s.
  None of the 48 with a known schedule had a shortfall.
- The example with its prices times up to 40,000, and with an unused grid tie of up to a million MW at up to a
  billion a MWh. The cost scaled exactly, and the tie's size and price didn't change it.
- At `--effort 1`: 20,000 units for a day (24 s, 4.2 GB), six for five years (20 s, 2.7 GB), and a year with
  100,000 notices (4 s). At the default, a hard year with `--until` took 85 s. `--effort 120` on 14 units took 21 MB.
- Numbers with marks, signs, exponents or units, other encodings, names with control or wide characters, hours
  around midnight, swapped files, a sheet as input, a link, a folder, and an output file that fills up.
