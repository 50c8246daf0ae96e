import ./notices { Notice, Notices }
import ./samples { ample, endings_at, nimble, notice, odd_station, random_plan, schedule }
import ./search { Finding }
import ./units { Start }

const unfinished: List<Aim> = [:missing_reserve, :cost]

fn troubled_day(bounds: [Int], cut_short: [Aim] = unfinished) -> Finding {
  coal = Unit { ..nimble(), name: "Coal", running_cost: 150, state: :running(1, 50) }
  gas = Unit { ..nimble(), name: "Gas", cold_start: Start { cost: 9900, warm_up: 1 } }
  station = Station { fleet: [coal, gas], demand: [50, 60, 70, 10] }
  plan = Plan.of(station, [schedule("50 40 40 -"), schedule("w 20 20 15")]) else panic("allowed")
  Finding { plan, endings: endings_at(bounds, cut_short) }
}

const numbers: List<Text> = ["1", "2", "3", "4"]

test "the sheet shows each hour, the orders, the trouble and the cost" {
  expect render(Excerpt.of(troubled_day([10, 5, 60, 195_340]), 4, 0), numbers) == """
    Hourly sheet, in MW
    Hour  Demand  Coal   Gas  Output  Short  Surplus  Secure
    1         50    50  warm      50      0        0      NO
    2         60    40    20      60      0        0     yes
    3         70    40    20      60     10        0      NO
    4         10     -    15      10      0        5      NO

    Orders
    1  Gas   cold start, on in 1 h
    4  Coal  stop

    Hours that aren't covered
    3  10 MW short

    Hours with a surplus
    4  5 MW over demand

    Hours that aren't secure
    1  a trip could lose 50 MW, and the other units can add 0
    3  demand isn't met
    4  a trip could lose 15 MW, and the other units can add 0

    Fuel for output   1,850.00
    Hours of running      4.50
    Starts               99.00
    Total cost        1,953.50

    The shortfall of 10 MWh is unavoidable.
    The surplus of 5 MWh is unavoidable without more shortfall.
    The missing reserve of 65 MWh might be cut, but not below 60 MWh without more shortfall or surplus. A higher --effort searches longer.
    The cost of 1,953.50 is within 0.01% of the least possible without more shortfall, surplus or missing reserve.

    """
}

test "a sheet that ends early has only those hours, but for its line on the whole cost" {
  whole = troubled_day([10, 5, 60, 195_340])
  excerpt = Excerpt { whole, end: 1, endings: endings_at([0, 0, 50, 195_340], unfinished) }
  expect render(excerpt, ["23:00", "00:00+1", "01:00+1", "02:00+1"]) == """
    Hourly sheet, in MW
    Hour   Demand  Coal   Gas  Output  Short  Surplus  Secure
    23:00      50    50  warm      50      0        0      NO

    Orders
    23:00  Gas  cold start, on in 1 h

    Hours that aren't covered: none

    Later hours that aren't covered
    01:00+1  10 MW short

    Hours with a surplus: none

    Hours that aren't secure
    23:00  a trip could lose 50 MW, and the other units can add 0

    Fuel for output   500.00
    Hours of running    1.50
    Starts             99.00
    Total cost        600.50

    The missing reserve of 50 MWh is unavoidable without more shortfall or surplus.
    The cost of 1,953.50 for all 4 hours is within 0.01% of the least possible without more shortfall, surplus or missing reserve.

    """
}

test "an amount that isn't settled for the hours shown has the bound for those hours" {
  whole = troubled_day([10, 5, 60, 190_000])
  excerpt = Excerpt { whole, end: 3, endings: endings_at([4, 0, 45, 190_000], unfinished) }
  expect render(excerpt, numbers).ends_with("""

    The shortfall of 10 MWh might be cut, but not below 4 MWh. Any cut would add as much or more to the later hours.
    The missing reserve of 50 MWh might be cut, but not below 45 MWh without more shortfall or surplus. A higher --effort searches longer.
    The cost of 1,953.50 for all 4 hours might be cut, but not below 1,900.00 without more shortfall, surplus or missing reserve. A higher --effort searches longer.

    """)
}

test "a higher effort is advised if only the search for the hours shown was cut short" {
  whole = troubled_day([4, 5, 60, 195_340], cut_short: [])
  (work, advice) = each((0, " A higher --effort searches longer."), (ample, ""))
  expect render(Excerpt.of(whole, 3, work), numbers)
    .contains("\nThe shortfall of 10 MWh might be cut, but not below 0 MWh.{advice}\n")
}

test "the sheet shows the hours out, and lists the notices after the orders" {
  list = [
    Notice { ..notice(:out, 1, 2), unit: 1 },
    notice(:max(1200), 0, 1),
    notice(:run(none), 0, 0),
    notice(:run(0), 2, 2),
  ]

  fleet = [Unit { ..nimble(), name: "Gas" }, Unit { ..nimble(), name: "Coal1" }]
  station = Station { fleet, demand: [0, 0, 0], notices: Notices.of(list) }
  plan = Plan.of(station, [schedule("0 0 0"), schedule("- - -")]) else panic("allowed")
  excerpt = Excerpt.of(Finding { plan, endings: endings_at([0, 0, 0, 0]) }, 3, 0)
  expect render(excerpt, ["23:00", "00:00+1", "01:00+1"], lists_notices: true).starts_with("""
    Hourly sheet, in MW
    Hour     Demand  Gas  Coal1  Output  Short  Surplus  Secure
    23:00         0    0      -       0      0        0     yes
    00:00+1       0    0    out       0      0        0     yes
    01:00+1       0    0    out       0      0        0     yes

    Orders
    23:00  Gas  cold start, on at once

    Notices
    Coal1  00:00+1 to 01:00+1  out
    Gas    23:00 to 00:00+1    at most 1200 MW
    Gas    23:00 to 23:00      must run
    Gas    01:00+1 to 01:00+1  must run at 0 MW or more

    Hours that aren't covered: none
    """)
}

// The rows under a heading, each as its words.
fn rows_under(text: Str, heading: Str) -> List<Text> {
  rest = text.cut_text("\n\n{heading}\n").1 else return []
  rest.cut_text("\n\n").0.lines().map(line => line.words().list().join(" "))
}

test "every hour that a plan leaves short is listed, wherever the sheet ends" (seed: u32) {
  plan = random_plan(odd_station(seed, 2, 12), seed)
  labels = List.filled_by(12, hour => "{hour + 1}")
  for end in 1..=12 {
    var shown = List<Text>(), later = List<Text>()
    for hour, demand in plan.station.demand {
      missing = demand - plan.schedules.sum(activities => activities[hour].output())
      if missing <= 0 { continue }
      edit rows = if hour < end { shown } else { later }
      rows.push("{labels[hour]} {missing} MW short")
    }

    text = render(Excerpt.of(Finding { plan, endings: endings_at([0, 0, 0, 0]) }, end, 0), labels)
    expect rows_under(text, "Hours that aren't covered") == shown
    expect rows_under(text, "Later hours that aren't covered") == later
    expect text.contains("Later") == not later.is_empty()
  }
}
