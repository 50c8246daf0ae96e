#!/usr/bin/env python3
"""Runs the built program, $PROGRAM, and checks each printed sheet against the input files alone."""
import csv
import math
import os
import random
import re
import subprocess
from decimal import Decimal
from itertools import groupby
from pathlib import Path

EXAMPLE = Path(__file__).resolve().parent.parent / "example"


def read_rows(path):
    with open(path, newline="") as file:
        return [
            {key: cell if key in ("name", "state", "hour") else Decimal(cell) for key, cell in row.items()}
            for row in csv.DictReader(file)
        ]


def audit_unit(unit, cells):
    """Checks one column of the sheet, and returns its cost and its orders by hour."""
    outputs = [int(cell) if cell.isdigit() else None for cell in cells]
    edge = max(unit["ramp_mw"], unit["min_mw"])
    first = unit["output_mw"] if unit["state"] == "on" else None
    cost = 0
    for before, now in zip([first] + outputs, outputs):
        if now is not None:
            assert unit["min_mw"] <= now <= unit["max_mw"]
            cost += unit["cost_per_hour"] + now * unit["cost_per_mwh"]
        limit = edge if None in (before, now) else unit["ramp_mw"]
        assert abs((now or 0) - (before or 0)) <= limit

    # Go through the spells of being on, off or warming, beginning with the present one.
    state = unit["state"]
    length = 0 if state == "ready_in" else unit["hours"]
    warm_up, hour, orders = unit["hours"], 0, []
    for kind, spell in groupby({"-": "off", "warm": "ready_in"}.get(cell, "on") for cell in cells):
        if kind != state:
            if state == "on":
                assert kind == "off" and length >= unit["min_on"]
                orders.append((hour, "stop"))
            elif state == "off":
                assert length >= unit["min_off"]
                heat = "cold" if length >= unit["cold_after"] else "hot"
                warm_up = unit[f"{heat}_warm_up"]
                assert (kind == "on") == (warm_up == 0)
                cost += unit[f"{heat}_cost"]
                orders.append((hour, heat))
            else:
                assert kind == "on" and length == warm_up
            state, length = kind, 0
        hours = len(list(spell))
        length += hours
        hour += hours
    return cost, orders


def is_secure(units, cells, demand):
    running = [(unit, int(cell)) for unit, cell in zip(units, cells) if cell.isdigit()]
    spare = [min(unit["max_mw"] - output, unit["ramp_mw"]) for unit, output in running]
    return sum(output for _, output in running) >= demand and all(
        sum(spare[:at] + spare[at + 1:]) >= output for at, (_, output) in enumerate(running)
    )


def audit(units_path, forecast_path, *options):
    run = subprocess.run(
        [os.environ["PROGRAM"], units_path, forecast_path, *options], capture_output=True, text=True
    )
    assert run.stderr == "", run.stderr
    units, forecast = read_rows(units_path), read_rows(forecast_path)
    sections = [[line.split() for line in part.splitlines()[1:]] for part in run.stdout.split("\n\n")]
    (_, *rows), orders, not_covered, with_surplus, not_secure = sections[:5]
    assert [row[0] for row in rows] == [hour["hour"] for hour in forecast]

    for hour, (_, demand, *cells, output, short, surplus, secure) in zip(forecast, rows):
        assert int(output) + int(short) == int(demand) == hour["demand_mw"]
        assert int(output) + int(surplus) == sum(int(cell) for cell in cells if cell.isdigit())
        assert min(int(short), int(surplus)) == 0
        assert (secure == "yes") == is_secure(units, cells, int(demand))
    assert [line[:2] for line in not_covered] == [[row[0], row[-3]] for row in rows if row[-3] != "0"]
    assert [line[:2] for line in with_surplus] == [[row[0], row[-2]] for row in rows if row[-2] != "0"]
    assert [line[0] for line in not_secure] == [row[0] for row in rows if row[-1] == "NO"]
    assert run.returncode == (1 if not_covered else 0)

    total, expected_orders = 0, []
    for at, unit in enumerate(units):
        cost, unit_orders = audit_unit(unit, [row[2 + at] for row in rows])
        total += cost
        expected_orders += [[rows[hour][0], unit["name"], word] for hour, word in unit_orders]
    assert sorted(line[:3] for line in orders) == sorted(expected_orders)
    assert re.search(r"^Total cost +(\S+)$", run.stdout, re.M)[1] == f"{total:,.2f}"
    return run.stdout


def audit_station(copies, hours, low, high):
    """Audits copies of the example's units, for a demand that swings between two shares of them."""
    rng, units = random.Random(1), []
    for copy in range(copies):
        for unit in read_rows(EXAMPLE / "units.csv"):
            price = unit["cost_per_mwh"] + Decimal(rng.randrange(300)) / 100
            units.append({**unit, "name": f"{unit['name']}_{copy}", "cost_per_mwh": price})
    with open("units.csv", "w", newline="") as file:
        writer = csv.DictWriter(file, units[0].keys())
        writer.writeheader()
        writer.writerows(units)

    capacity = int(sum(unit["max_mw"] for unit in units))
    with open("forecast.csv", "w") as file:
        file.write("hour,demand_mw\n")
        for hour in range(hours):
            share = low + (high - low) * math.sin(math.pi * hour / 24) ** 2
            file.write(f"{hour},{round(capacity * share)}\n")
    return audit("units.csv", "forecast.csv", "--effort", "1")


example = audit(EXAMPLE / "units.csv", EXAMPLE / "forecast.csv")
assert "NO" not in example and "The cost of 386,340.00 is within 0.01%" in example

hard_day = audit_station(copies=1, hours=24, low=0.05, high=1.1)
assert re.search(r"The shortfall of \S+ MWh is unavoidable", hard_day)
assert re.search(r"The surplus of \S+ MWh is unavoidable", hard_day)
assert hard_day == audit_station(copies=1, hours=24, low=0.05, high=1.1)

assert "NO" not in audit_station(copies=4, hours=48, low=0.35, high=0.8)
assert "aren't covered: none" in audit_station(copies=17, hours=168, low=0.35, high=0.8)
