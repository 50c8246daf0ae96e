#!/usr/bin/env python3
"""Runs the built program, $PROGRAM, and checks each printed sheet against the input files alone."""
import csv
import math
import os
import random
import re
import subprocess
from collections import namedtuple
from decimal import Decimal
from pathlib import Path

from sheet_checks import Cut, check_sheet, read_sheet

EXAMPLE = Path(__file__).resolve().parent.parent / "example"

# The forecasts that are written here number their hours from 0, so these hours are also their labels.
Notice = namedtuple("Notice", "unit kind first last mw")


def read_rows(path):
    with open(path, newline="") as file:
        return [
            {key: cell if key in ("name", "state", "hour") else Decimal(cell) for key, cell in row.items()}
            for row in csv.DictReader(file)
        ]


def audit(units_path, forecast_path, *options, notices=None, cut=None):
    if notices is not None:
        with open("notices.csv", "w", newline="") as file:
            csv.writer(file).writerows([["unit", "kind", "from", "to", "mw"], *notices])
        options += ("--notices", "notices.csv")
    run = subprocess.run(
        [os.environ["PROGRAM"], units_path, forecast_path, *options], capture_output=True, text=True
    )
    assert run.stderr == "", run.stderr
    check_sheet(read_rows(units_path), read_rows(forecast_path), notices, run.stdout, cut)
    assert run.returncode == (0 if "Hours that aren't covered: none" in run.stdout else 1)
    return run.stdout


def audit_inputs(units, demand, notices=None):
    with open("units.csv", "w", newline="") as file:
        writer = csv.DictWriter(file, units[0].keys())
        writer.writeheader()
        writer.writerows(units)
    with open("forecast.csv", "w") as file:
        file.write("hour,demand_mw\n")
        file.writelines(f"{hour},{megawatts}\n" for hour, megawatts in enumerate(demand))
    return audit("units.csv", "forecast.csv", "--effort", "1", notices=notices)


def audit_until(whole, end, notices=None):
    """Audits the first `end` hours of `whole`, which is the sheet that audit_inputs last gave."""
    cut = Cut(whole, end) if end < len(read_rows("forecast.csv")) else None
    sheet = audit("units.csv", "forecast.csv", "--effort", "1", "--until", str(end - 1), notices=notices, cut=cut)
    assert cut or sheet == whole
    return sheet


def audit_station(copies, hours, low, high, notices=None):
    """Audits copies of the example's units, for a demand that swings between two shares of them."""
    rng, units = random.Random(1), []
    for copy in range(copies):
        for unit in read_rows(EXAMPLE / "units.csv"):
            price = unit["cost_per_mwh"] + Decimal(rng.randrange(300)) / 100
            units.append({**unit, "name": f"{unit['name']}_{copy}", "cost_per_mwh": price})

    capacity = int(sum(unit["max_mw"] for unit in units))
    shares = [low + (high - low) * math.sin(math.pi * hour / 24) ** 2 for hour in range(hours)]
    return audit_inputs(units, [round(capacity * share) for share in shares], notices)


def odd_unit(rng, name, most_mw, most_cents):
    """A unit with any figures that the input allows, and often those at the ends of their ranges."""
    def figure(most):
        return rng.choice([0, most]) if rng.random() < 0.2 else rng.randint(0, most)

    min_mw, max_mw = sorted([figure(most_mw), figure(most_mw)])
    state = rng.choice(["on", "on", "off", "off", "ready_in"])
    return {
        "name": name,
        "min_mw": min_mw,
        "max_mw": max_mw,
        "ramp_mw": figure(most_mw),
        "state": state,
        "hours": figure(9),
        "output_mw": min_mw + figure(max_mw - min_mw) if state == "on" else 0,
        **{time: figure(3) for time in ["min_on", "min_off", "hot_warm_up", "cold_warm_up", "cold_after"]},
        **{
            cost: Decimal(figure(most_cents)) / 100
            for cost in ["cost_per_mwh", "cost_per_hour", "hot_cost", "cold_cost"]
        },
    }


def audit_odd_station(seed):
    rng = random.Random(seed)
    most_mw, most_cents = rng.choice([5, 300, 300, 1_000_000]), rng.choice([5, 10_000, 100_000_000_000])
    units = [odd_unit(rng, f"Unit {at}", most_mw, most_cents) for at in range(rng.randint(1, 5))]
    peak = min(sum(unit["max_mw"] for unit in units), 1_000_000)
    return audit_inputs(units, [rng.randint(0, peak) for _ in range(rng.randint(1, 12))])


def notices_kept_by(sheet, rng, count):
    """Notices that this sheet only just keeps, so that they can't be impossible."""
    _, header, rows, *_ = read_sheet(sheet)
    notices = []
    for _ in range(count):
        at, first = rng.randrange(2, len(header) - 4), rng.randrange(len(rows))
        last = min(first + rng.randrange(4), len(rows) - 1)
        cells = [row[at] for row in rows[first:last + 1]]
        outputs = [int(cell) for cell in cells if cell.isdigit()]
        choices = [("max", max(outputs, default=0))]
        if len(outputs) == len(cells):
            choices += [("run", min(outputs)), ("run", None)]
        if set(cells) == {"-"}:
            choices += [("out", None)] * 2
        kind, mw = rng.choice(choices)
        notices.append(Notice(header[at], kind, first, last, mw))
    return notices


def audit_odd_notices(seed):
    """Audits an odd station again, with another demand, under notices that its first sheet kept."""
    rng, sheet = random.Random(seed), audit_odd_station(seed)
    demand = [hour["demand_mw"] for hour in reversed(read_rows("forecast.csv"))]
    return audit_inputs(read_rows("units.csv"), demand, notices_kept_by(sheet, rng, rng.randint(0, 20)))


def audit_odd_until(seed):
    """Audits an odd station's first hours, and for every other seed does so under notices."""
    rng, whole, notices = random.Random(seed), audit_odd_station(seed), None
    demand = [hour["demand_mw"] for hour in read_rows("forecast.csv")]
    if seed % 2:
        notices = notices_kept_by(whole, rng, rng.randint(0, 20))
        whole = audit_inputs(read_rows("units.csv"), demand[::-1], notices)
    return audit_until(whole, rng.randint(1, len(demand)), notices)


def expect_every_figure_read(units, forecast, notices, sheet, cut=None):
    """Tests the audit itself, which has to notice a change to any one figure of a sheet."""
    for figure in re.finditer(r"\d+", sheet):
        if re.search(r"not below \S*$", sheet[:figure.start()]):
            continue  # Only a known best plan can check that figure.
        changed = sheet[:figure.start()] + str(int(figure[0]) + 1) + sheet[figure.end():]
        try:
            check_sheet(units, forecast, notices, changed, cut)
        except AssertionError:
            continue
        raise AssertionError(f"nothing checks the last figure of ...{sheet[:figure.end()][-60:]!r}")


def expect_lost(stdout):
    command = [os.environ["PROGRAM"], EXAMPLE / "units.csv", EXAMPLE / "forecast.csv"]
    lost = subprocess.run(command, stdout=stdout, stderr=subprocess.PIPE, text=True)
    assert lost.returncode == 3 and "the sheet is incomplete" in lost.stderr, lost


example = audit(EXAMPLE / "units.csv", EXAMPLE / "forecast.csv")
assert "NO" not in example and "The cost of 386,340.00 is within 0.01%" in example

if os.path.exists("/dev/full"):
    with open("/dev/full", "w") as full:
        expect_lost(full)

reading_end, writing_end = os.pipe()
os.close(reading_end)
expect_lost(writing_end)

hard_day = audit_station(copies=1, hours=24, low=0.05, high=1.1)
assert re.search(r"The shortfall of \S+ MWh is unavoidable", hard_day)
assert re.search(r"The surplus of \S+ MWh is unavoidable", hard_day)
assert hard_day == audit_station(copies=1, hours=24, low=0.05, high=1.1)
expect_every_figure_read(read_rows("units.csv"), read_rows("forecast.csv"), None, hard_day)
hard_morning = audit_until(hard_day, 12)
assert re.search(r"The shortfall of \S+ MWh is unavoidable", hard_morning)
expect_every_figure_read(read_rows("units.csv"), read_rows("forecast.csv"), None, hard_morning, Cut(hard_day, 12))

day_notices = [
    Notice("Coal1_0", "out", 10, 14, None),
    Notice("Gas1_0", "max", 0, 23, 120),
    Notice("Gas2_0", "run", 6, 9, None),
    Notice("Gas2_0", "run", 7, 7, 80),
]
noticed_day = audit_station(copies=1, hours=24, low=0.3, high=0.7, notices=day_notices)
expect_every_figure_read(read_rows("units.csv"), read_rows("forecast.csv"), day_notices, noticed_day)

assert "NO" not in audit_station(copies=4, hours=48, low=0.35, high=0.8)
week = audit_station(copies=17, hours=168, low=0.35, high=0.8)
assert "aren't covered: none" in week
week_notices = notices_kept_by(week, random.Random(1), 500)
noticed_week = audit_station(copies=17, hours=168, low=0.35, high=0.8, notices=week_notices)
assert "aren't covered: none" in noticed_week
audit_until(noticed_week, 150, week_notices)

odd_sheets = "".join(audit_odd_station(seed) for seed in range(300))
for words in ["hot start, on in", "cold start, on in", "on at once", "stop", "a trip could", "isn't met"]:
    assert words in odd_sheets, f"no sheet had {words!r} to check"

noticed_sheets = "".join(audit_odd_notices(seed) for seed in range(300, 500))
for words in ["Notices: none", "  out  ", "at most", "must run\n", "MW or more"]:
    assert words in noticed_sheets, f"no sheet had {words!r} to check"

cut_sheets = "".join(audit_odd_until(seed) for seed in range(500, 700))

# Few odd stations have an amount that could be put off. This unit stops early, to be back for the peak.
coal = {**read_rows(EXAMPLE / "units.csv")[0], "ramp_mw": 200, "min_off": 3, "hot_warm_up": 0}
outage = [Notice(coal["name"], "out", 2, 2, None)]
cut_sheets += audit_until(audit_inputs([coal], [80, 80, 0, 200, 200], outage), 2, outage)
for words in ["for all", "start, on in", "must run", "is unavoidable", "to the later hours", "Later hours"]:
    assert words in cut_sheets, f"no sheet had {words!r} to check"
