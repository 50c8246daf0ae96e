# Reviews

## 2027-01-09, of 5e737b2

### Bug: a second `--notices` drops the first file without a word
With `outages.csv`:

    unit,kind,from,to,mw
    Coal1,out,10:00,14:00,

and `derates.csv`:

    unit,kind,from,to,mw
    Gas1,max,,,120

run:

    tmp/main example/units.csv example/forecast.csv --notices outages.csv --notices derates.csv

**The right answer** is a sheet that keeps both files' notices, or a refusal with exit code 2. Rule 8 in
NOTES.md says that no sheet breaks a notice, and nothing tells the user that only one file counts. With both
rows in one file, Coal1 is `out` from 10:00 to 14:00, and those hours aren't secure.

**The program** runs Coal1 at 200 MW all through its outage, marks those five hours secure, and exits with 0
and no message. The only sign is that the sheet lists just Gas1's notice. It does the same if the first file
doesn't exist.

### For the owner to decide
Each of these was seen, and none breaks a rule as it's written.
- **An hour can be secure on a unit that's about to go out.** A gives 100 MW, and B, which could add 100, runs
  at 0 and is `out` from the next hour. The hour is secure, though B's cover ends with it. NOTES.md names this.
- **`--until` gives no hint of a shortfall just past its hour.** With 200 MW of units and demands of 100 and
  500, `--until 1` says "Hours that aren't covered: none" and exits with 0. The ticket asks for that, but the
  shift isn't told that the next hour is 300 MW short.
- **Ditto marks can swallow a notice.** If a file has a column of remarks, and two rows running have just `"`
  in it, the second notice is read as part of the first one's remark. That's valid CSV, so there's no warning.
- **A file that's cut off inside its last figure is accepted.** The example's forecast, less its last two
  bytes, is planned with 30 MW at 23:00 in place of 300.

### What was tried, and found sound
- 5,000 stations of one to three small units, for up to 48 hours, against a separately written exact search,
  with notices and `--until`. Every plan was the best (its cost to 0.01%), every bound was true, and every
  refusal named the right unit and hour. In 2,000 more, scaled up by as much as 30,000, no bound was above a
  known plan.
- 200 more over 170 to 260 hours, with a unit's time longer than a week. At `--effort 1`, six missed the least
  shortfall or surplus, and each said so with a true bound.
- 6,000 stations with extreme figures, and 200 ordinary ones of up to 14 units, under notices that a known
  schedule keeps. None panicked, was refused or failed test/audit.py's checks. Two had 2 MWh of surplus that the
  known schedule avoids, and said that it might be cut.
- 3,000 units for a day (4 s), and 24 units for a year (7 s, 2.2 GB), at `--effort 1`. Six units for a year
  took up to 19 s and 2.5 GB, when all of their minimum times and times to go cold were a week.
- Byte-order marks, CR and CRLF, semicolons, stray quotes, short and long rows, a repeated header, odd prices,
  names and hours, a pipe for a file, and a closed output.
