#!/usr/bin/env python3
"""Runs the built program, $PROGRAM, and checks each printed sheet against the input files alone."""
import csv
import math
import os
import random
import re
import subprocess
from collections import namedtuple
from decimal import Decimal
from itertools import groupby
from pathlib import Path

EXAMPLE = Path(__file__).resolve().parent.parent / "example"

# The forecasts that are written here number their hours from 0, so these hours are also their labels.
Notice = namedtuple("Notice", "unit kind first last mw")

# A sheet that has only the first `end` hours of the sheet `whole`.
Cut = namedtuple("Cut", "whole end")


def read_rows(path):
    with open(path, newline="") as file:
        return [
            {key: cell if key in ("name", "state", "hour") else Decimal(cell) for key, cell in row.items()}
            for row in csv.DictReader(file)
        ]


def audit_outputs(unit, cells):
    """Checks the megawatts in one column of the sheet, and returns the costs of fuel and of running."""
    outputs = [int(cell) if cell.isdigit() else None for cell in cells]
    edge = max(unit["ramp_mw"], unit["min_mw"])
    first = unit["output_mw"] if unit["state"] == "on" else None
    fuel, running = 0, 0
    for before, now in zip([first] + outputs, outputs):
        if now is not None:
            assert unit["min_mw"] <= now <= unit["max_mw"]
            fuel += now * unit["cost_per_mwh"]
            running += unit["cost_per_hour"]
        limit = edge if None in (before, now) else unit["ramp_mw"]
        assert abs((now or 0) - (before or 0)) <= limit
    return fuel, running


def audit_spells(unit, cells, hour_count):
    """Checks a column's spells of being on, off or warming, and returns its starts' cost and its orders."""
    state = unit["state"]
    length = 0 if state == "ready_in" else unit["hours"]
    warm_up, hour, cost, orders = unit["hours"], 0, 0, []
    for kind, spell in groupby({"-": "off", "out": "off", "warm": "ready_in"}.get(cell, "on") for cell in cells):
        if kind != state:
            if state == "on":
                assert kind == "off" and length >= unit["min_on"]
                orders.append((hour, "stop"))
            elif state == "off":
                assert length >= unit["min_off"]
                heat = "cold" if length >= unit["cold_after"] else "hot"
                warm_up = unit[f"{heat}_warm_up"]
                assert (kind == "on") == (warm_up == 0)
                assert hour + warm_up < hour_count
                cost += unit[f"{heat}_cost"]
                orders.append((hour, f"{heat} start, on " + (f"in {warm_up} h" if warm_up else "at once")))
            else:
                assert kind == "on" and length == warm_up
            state, length = kind, 0
        hours = len(list(spell))
        length += hours
        hour += hours
    assert state != "ready_in" or length <= warm_up
    return cost, orders


def notices_for(notices, unit, hour):
    return [notice for notice in notices or [] if notice.unit == unit["name"] and notice.first <= hour <= notice.last]


def keeps(notice, cell):
    if notice.kind == "out":
        return cell == "out"
    if notice.kind == "max":
        return not cell.isdigit() or int(cell) <= notice.mw
    return cell.isdigit() and int(cell) >= (notice.mw or 0)


def audit_notices(units, notices, rows):
    """Checks that each cell keeps its notices, and says `out` only in an outage."""
    for at, unit in enumerate(units):
        for hour, row in enumerate(rows):
            applying = notices_for(notices, unit, hour)
            assert all(keeps(notice, row[2 + at]) for notice in applying)
            assert (row[2 + at] == "out") == any(notice.kind == "out" for notice in applying)


def notice_line(notice, forecast):
    run = "must run" if notice.mw is None else f"must run at {notice.mw} MW or more"
    words = {"out": "out", "max": f"at most {notice.mw} MW", "run": run}[notice.kind]
    return [notice.unit, f"{forecast[notice.first]['hour']} to {forecast[notice.last]['hour']}", words]


def derated(unit, notices, hour):
    limits = [notice.mw for notice in notices_for(notices, unit, hour) if notice.kind == "max"]
    return {**unit, "max_mw": min([unit["max_mw"], *limits])}


def trips(units, cells):
    """For each running unit, its output and what the others could add within the hour."""
    running = [(unit, int(cell)) for unit, cell in zip(units, cells) if cell.isdigit()]
    spare = [int(min(unit["max_mw"] - output, unit["ramp_mw"])) for unit, output in running]
    return [(output, sum(spare[:at] + spare[at + 1:])) for at, (_, output) in enumerate(running)]


def audit_hours(units, forecast, notices, rows, not_covered, with_surplus, not_secure):
    """Checks each hour's row and notes, and returns the shortfall, the surplus and the missing reserve."""
    assert [row[0] for row in rows] == [hour["hour"] for hour in forecast]
    assert not_covered == [[row[0], f"{row[-3]} MW short"] for row in rows if row[-3] != "0"]
    assert with_surplus == [[row[0], f"{row[-2]} MW over demand"] for row in rows if row[-2] != "0"]
    assert [line[0] for line in not_secure] == [row[0] for row in rows if row[-1] == "NO"]

    reasons, missing_reserve = dict(not_secure), 0
    for at, (label, demand, *cells, output, short, surplus, secure) in enumerate(rows):
        assert len(cells) == len(units)
        assert int(output) + int(short) == int(demand) == forecast[at]["demand_mw"]
        assert int(output) + int(surplus) == sum(int(cell) for cell in cells if cell.isdigit())
        assert min(int(short), int(surplus)) == 0

        all_trips = trips([derated(unit, notices, at) for unit in units], cells)
        missing = max([0] + [lost - cover for lost, cover in all_trips])
        assert secure == ("yes" if short == "0" and missing == 0 else "NO")
        if missing > 0:
            assert reasons[label] in [
                f"a trip could lose {lost} MW, and the other units can add {cover}"
                for lost, cover in all_trips
                if lost - cover == missing
            ]
        elif short != "0":
            assert reasons[label] == "demand isn't met"
        missing_reserve += missing
    return sum(int(row[-3]) for row in rows), sum(int(row[-2]) for row in rows), missing_reserve


def audit_units(units, rows, orders, costs, hour_count):
    """Checks each unit's column, the orders and the table of costs, and returns the total."""
    fuel, running, starts, expected_orders = 0, 0, 0, []
    for at, unit in enumerate(units):
        cells = [row[2 + at] for row in rows]
        unit_fuel, unit_running = audit_outputs(unit, cells)
        unit_starts, unit_orders = audit_spells(unit, cells, hour_count)
        fuel, running, starts = fuel + unit_fuel, running + unit_running, starts + unit_starts
        expected_orders += [(hour, at, words) for hour, words in unit_orders]
    assert orders == [[rows[hour][0], units[at]["name"], words] for hour, at, words in sorted(expected_orders)]

    total = fuel + running + starts
    parts = {"Fuel for output": fuel, "Hours of running": running, "Starts": starts, "Total cost": total}
    assert costs == [[name, f"{cost:,.2f}"] for name, cost in parts.items()]
    return total


PROVISOS = {
    "shortfall": "",
    "surplus": " without more shortfall",
    "missing reserve": " without more shortfall or surplus",
    "cost": " without more shortfall, surplus or missing reserve",
}

# A search that ends by itself with a gap gives no advice, but none of the stations here has one.
SEARCH_LONGER = "A higher --effort searches longer"


def audit_verdicts(amounts, lines, may_move):
    """Checks that each amount but 0 has its line. Whether a better plan exists isn't known here."""
    unmet = [(aim, amount) for aim, amount in zip(PROVISOS, amounts) if amount > 0]
    for (aim, amount), line in zip(unmet, lines, strict=True):
        subject = f"The {aim} of " + (f"{amount:,.2f} " if aim == "cost" else f"{amount:,} MWh ")
        assert line.startswith(subject)
        verdict = line.removeprefix(subject)
        settled = "is within 0.01% of the least possible" if aim == "cost" else "is unavoidable"
        if verdict != f"{settled}{PROVISOS[aim]}.":
            advice = "Any cut would add as much or more to the later hours" if aim in may_move else SEARCH_LONGER
            bound = re.fullmatch(rf"might be cut, but not below (\S+)( MWh)?{PROVISOS[aim]}\. {advice}\.", verdict)
            assert bound and 0 <= Decimal(bound[1].replace(",", "")) < amount


def table(lines):
    return [re.split(r"  +", line) for line in lines]


def section(lines, title):
    assert lines[0] == (title if lines[1:] else f"{title}: none")
    return table(lines[1:])


def audit_cut(cut, hour_count, rows, orders, verdicts):
    """Checks a sheet that ends early against the whole one, and returns its lines on megawatt-hours."""
    whole_hourly, whole_orders, *_, whole_verdicts = [part.splitlines() for part in cut.whole.split("\n\n")]
    assert rows == table(whole_hourly[2:2 + cut.end])
    shown = {row[0] for row in rows}
    assert orders == [order for order in section(whole_orders, "Orders") if order[0] in shown]

    on_megawatts = [line for line in verdicts if not line.startswith("The cost of ")]
    assert verdicts == on_megawatts + [
        re.sub(r"^The cost of \S+", rf"\g<0> for all {hour_count} hours", line)
        for line in whole_verdicts
        if line.startswith("The cost of ")
    ]
    return on_megawatts


def audit_later_hours(cut, parts):
    """Checks the list of later hours against the whole sheet's table, and returns the other parts."""
    later_rows = table(cut.whole.split("\n\n")[0].splitlines()[2 + cut.end:])
    expected = [[row[0], f"{row[-3]} MW short"] for row in later_rows if row[-3] != "0"]
    if not expected:
        return parts
    *before, later, surplus, insecure, costs, verdicts = parts
    assert section(later, "Later hours that aren't covered") == expected
    return [*before, surplus, insecure, costs, verdicts]


def audit_sheet(units, forecast, notices, sheet, cut=None):
    """`notices` is None for a run without that option, and `cut` for a sheet that has every hour."""
    parts = [part.splitlines() for part in sheet.split("\n\n")]
    hourly, orders, *listed, short, surplus, insecure, costs, verdicts = audit_later_hours(cut, parts) if cut else parts
    header, *rows = section(hourly, "Hourly sheet, in MW")
    assert header == ["Hour", "Demand", *(unit["name"] for unit in units), "Output", "Short", "Surplus", "Secure"]
    expected = [] if notices is None else [[notice_line(notice, forecast) for notice in notices]]
    assert [section(lines, "Notices") for lines in listed] == expected
    audit_notices(units, notices, rows)
    megawatts = audit_hours(
        units,
        forecast[:cut.end] if cut else forecast,
        notices,
        rows,
        section(short, "Hours that aren't covered"),
        section(surplus, "Hours with a surplus"),
        section(insecure, "Hours that aren't secure"),
    )
    orders = section(orders, "Orders")
    total = audit_units(units, rows, orders, table(costs), len(forecast))
    if cut:
        settled = re.findall(r"The (.+) of \S+ MWh is unavoidable", cut.whole)
        audit_verdicts(megawatts, audit_cut(cut, len(forecast), rows, orders, verdicts), may_move=settled)
    else:
        audit_verdicts([*megawatts, total], verdicts, may_move=[])


def audit(units_path, forecast_path, *options, notices=None, cut=None):
    if notices is not None:
        with open("notices.csv", "w", newline="") as file:
            csv.writer(file).writerows([["unit", "kind", "from", "to", "mw"], *notices])
        options += ("--notices", "notices.csv")
    run = subprocess.run(
        [os.environ["PROGRAM"], units_path, forecast_path, *options], capture_output=True, text=True
    )
    assert run.stderr == "", run.stderr
    audit_sheet(read_rows(units_path), read_rows(forecast_path), notices, run.stdout, cut)
    assert run.returncode == (0 if "Hours that aren't covered: none" in run.stdout else 1)
    return run.stdout


def audit_inputs(units, demand, notices=None):
    with open("units.csv", "w", newline="") as file:
        writer = csv.DictWriter(file, units[0].keys())
        writer.writeheader()
        writer.writerows(units)
    with open("forecast.csv", "w") as file:
        file.write("hour,demand_mw\n")
        file.writelines(f"{hour},{megawatts}\n" for hour, megawatts in enumerate(demand))
    return audit("units.csv", "forecast.csv", "--effort", "1", notices=notices)


def audit_until(whole, end, notices=None):
    """Audits the first `end` hours of `whole`, which is the sheet that audit_inputs last gave."""
    cut = Cut(whole, end) if end < len(read_rows("forecast.csv")) else None
    sheet = audit("units.csv", "forecast.csv", "--effort", "1", "--until", str(end - 1), notices=notices, cut=cut)
    assert cut or sheet == whole
    return sheet


def audit_station(copies, hours, low, high, notices=None):
    """Audits copies of the example's units, for a demand that swings between two shares of them."""
    rng, units = random.Random(1), []
    for copy in range(copies):
        for unit in read_rows(EXAMPLE / "units.csv"):
            price = unit["cost_per_mwh"] + Decimal(rng.randrange(300)) / 100
            units.append({**unit, "name": f"{unit['name']}_{copy}", "cost_per_mwh": price})

    capacity = int(sum(unit["max_mw"] for unit in units))
    shares = [low + (high - low) * math.sin(math.pi * hour / 24) ** 2 for hour in range(hours)]
    return audit_inputs(units, [round(capacity * share) for share in shares], notices)


def odd_unit(rng, name, most_mw, most_cents):
    """A unit with any figures that the input allows, and often those at the ends of their ranges."""
    def figure(most):
        return rng.choice([0, most]) if rng.random() < 0.2 else rng.randint(0, most)

    min_mw, max_mw = sorted([figure(most_mw), figure(most_mw)])
    state = rng.choice(["on", "on", "off", "off", "ready_in"])
    return {
        "name": name,
        "min_mw": min_mw,
        "max_mw": max_mw,
        "ramp_mw": figure(most_mw),
        "state": state,
        "hours": figure(9),
        "output_mw": min_mw + figure(max_mw - min_mw) if state == "on" else 0,
        **{time: figure(3) for time in ["min_on", "min_off", "hot_warm_up", "cold_warm_up", "cold_after"]},
        **{
            cost: Decimal(figure(most_cents)) / 100
            for cost in ["cost_per_mwh", "cost_per_hour", "hot_cost", "cold_cost"]
        },
    }


def audit_odd_station(seed):
    rng = random.Random(seed)
    most_mw, most_cents = rng.choice([5, 300, 300, 1_000_000]), rng.choice([5, 10_000, 100_000_000_000])
    units = [odd_unit(rng, f"Unit {at}", most_mw, most_cents) for at in range(rng.randint(1, 5))]
    peak = min(sum(unit["max_mw"] for unit in units), 1_000_000)
    return audit_inputs(units, [rng.randint(0, peak) for _ in range(rng.randint(1, 12))])


def notices_kept_by(sheet, rng, count):
    """Notices that this sheet only just keeps, so that they can't be impossible."""
    header, *rows = table(sheet.split("\n\n")[0].splitlines()[1:])
    notices = []
    for _ in range(count):
        at, first = rng.randrange(2, len(header) - 4), rng.randrange(len(rows))
        last = min(first + rng.randrange(4), len(rows) - 1)
        cells = [row[at] for row in rows[first:last + 1]]
        outputs = [int(cell) for cell in cells if cell.isdigit()]
        choices = [("max", max(outputs, default=0))]
        if len(outputs) == len(cells):
            choices += [("run", min(outputs)), ("run", None)]
        if set(cells) == {"-"}:
            choices += [("out", None)] * 2
        kind, mw = rng.choice(choices)
        notices.append(Notice(header[at], kind, first, last, mw))
    return notices


def audit_odd_notices(seed):
    """Audits an odd station again, with another demand, under notices that its first sheet kept."""
    rng, sheet = random.Random(seed), audit_odd_station(seed)
    demand = [hour["demand_mw"] for hour in reversed(read_rows("forecast.csv"))]
    return audit_inputs(read_rows("units.csv"), demand, notices_kept_by(sheet, rng, rng.randint(0, 20)))


def audit_odd_until(seed):
    """Audits an odd station's first hours, and for every other seed does so under notices."""
    rng, whole, notices = random.Random(seed), audit_odd_station(seed), None
    demand = [hour["demand_mw"] for hour in read_rows("forecast.csv")]
    if seed % 2:
        notices = notices_kept_by(whole, rng, rng.randint(0, 20))
        whole = audit_inputs(read_rows("units.csv"), demand[::-1], notices)
    return audit_until(whole, rng.randint(1, len(demand)), notices)


def expect_every_figure_read(units, forecast, notices, sheet, cut=None):
    """Tests the audit itself, which has to notice a change to any one figure of a sheet."""
    for figure in re.finditer(r"\d+", sheet):
        if re.search(r"not below \S*$", sheet[:figure.start()]):
            continue  # Only a known best plan can check that figure.
        changed = sheet[:figure.start()] + str(int(figure[0]) + 1) + sheet[figure.end():]
        try:
            audit_sheet(units, forecast, notices, changed, cut)
        except AssertionError:
            continue
        raise AssertionError(f"nothing checks the last figure of ...{sheet[:figure.end()][-60:]!r}")


def expect_lost(stdout):
    command = [os.environ["PROGRAM"], EXAMPLE / "units.csv", EXAMPLE / "forecast.csv"]
    lost = subprocess.run(command, stdout=stdout, stderr=subprocess.PIPE, text=True)
    assert lost.returncode == 3 and "the sheet is incomplete" in lost.stderr, lost


example = audit(EXAMPLE / "units.csv", EXAMPLE / "forecast.csv")
assert "NO" not in example and "The cost of 386,340.00 is within 0.01%" in example

if os.path.exists("/dev/full"):
    with open("/dev/full", "w") as full:
        expect_lost(full)

reading_end, writing_end = os.pipe()
os.close(reading_end)
expect_lost(writing_end)

hard_day = audit_station(copies=1, hours=24, low=0.05, high=1.1)
assert re.search(r"The shortfall of \S+ MWh is unavoidable", hard_day)
assert re.search(r"The surplus of \S+ MWh is unavoidable", hard_day)
assert hard_day == audit_station(copies=1, hours=24, low=0.05, high=1.1)
expect_every_figure_read(read_rows("units.csv"), read_rows("forecast.csv"), None, hard_day)
hard_morning = audit_until(hard_day, 12)
assert re.search(r"The shortfall of \S+ MWh is unavoidable", hard_morning)
expect_every_figure_read(read_rows("units.csv"), read_rows("forecast.csv"), None, hard_morning, Cut(hard_day, 12))

day_notices = [
    Notice("Coal1_0", "out", 10, 14, None),
    Notice("Gas1_0", "max", 0, 23, 120),
    Notice("Gas2_0", "run", 6, 9, None),
    Notice("Gas2_0", "run", 7, 7, 80),
]
noticed_day = audit_station(copies=1, hours=24, low=0.3, high=0.7, notices=day_notices)
expect_every_figure_read(read_rows("units.csv"), read_rows("forecast.csv"), day_notices, noticed_day)

assert "NO" not in audit_station(copies=4, hours=48, low=0.35, high=0.8)
week = audit_station(copies=17, hours=168, low=0.35, high=0.8)
assert "aren't covered: none" in week
week_notices = notices_kept_by(week, random.Random(1), 500)
noticed_week = audit_station(copies=17, hours=168, low=0.35, high=0.8, notices=week_notices)
assert "aren't covered: none" in noticed_week
audit_until(noticed_week, 150, week_notices)

odd_sheets = "".join(audit_odd_station(seed) for seed in range(300))
for words in ["hot start, on in", "cold start, on in", "on at once", "stop", "a trip could", "isn't met"]:
    assert words in odd_sheets, f"no sheet had {words!r} to check"

noticed_sheets = "".join(audit_odd_notices(seed) for seed in range(300, 500))
for words in ["Notices: none", "  out  ", "at most", "must run\n", "MW or more"]:
    assert words in noticed_sheets, f"no sheet had {words!r} to check"

cut_sheets = "".join(audit_odd_until(seed) for seed in range(500, 700))

# Few odd stations have an amount that could be put off. This unit stops early, to be back for the peak.
coal = {**read_rows(EXAMPLE / "units.csv")[0], "ramp_mw": 200, "min_off": 3, "hot_warm_up": 0}
outage = [Notice(coal["name"], "out", 2, 2, None)]
cut_sheets += audit_until(audit_inputs([coal], [80, 80, 0, 200, 200], outage), 2, outage)
for words in ["for all", "start, on in", "must run", "is unavoidable", "to the later hours", "Later hours"]:
    assert words in cut_sheets, f"no sheet had {words!r} to check"
