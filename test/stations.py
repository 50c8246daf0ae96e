"""Makes up stations for audit.py. Nothing here runs the program."""
import csv
import math
import random
from collections import namedtuple
from decimal import Decimal
from pathlib import Path

from sheet_checks import read_sheet

EXAMPLE = Path(__file__).resolve().parent.parent / "example"

# The rows of each input file. `notices` is None for a run without that option.
Station = namedtuple("Station", "units forecast notices", defaults=[None])

# The forecasts that are made here number their hours from 0, so these hours are also their labels.
Notice = namedtuple("Notice", "unit kind first last mw")


def read_rows(path):
    with open(path, newline="") as file:
        return [
            {key: cell if key in ("name", "state", "hour") else Decimal(cell) for key, cell in row.items()}
            for row in csv.DictReader(file)
        ]


def example_station():
    return Station(read_rows(EXAMPLE / "units.csv"), read_rows(EXAMPLE / "forecast.csv"))


def numbered_forecast(demand):
    return [{"hour": str(hour), "demand_mw": megawatts} for hour, megawatts in enumerate(demand)]


def swinging_station(copies, hours, low, high, notices=None):
    """Copies of the example's units, for a demand that swings between two shares of them."""
    rng, units = random.Random(1), []
    for copy in range(copies):
        for unit in example_station().units:
            price = unit["cost_per_mwh"] + Decimal(rng.randrange(300)) / 100
            units.append({**unit, "name": f"{unit['name']}_{copy}", "cost_per_mwh": price})

    capacity = int(sum(unit["max_mw"] for unit in units))
    shares = [low + (high - low) * math.sin(math.pi * hour / 24) ** 2 for hour in range(hours)]
    return Station(units, numbered_forecast(round(capacity * share) for share in shares), notices)


def odd_unit(rng, name, most_mw, most_cents):
    """A unit with any figures that the input allows, and often those at the ends of their ranges."""
    def figure(most):
        return rng.choice([0, most]) if rng.random() < 0.2 else rng.randint(0, most)

    min_mw, max_mw = sorted([figure(most_mw), figure(most_mw)])
    state = rng.choice(["on", "on", "off", "off", "ready_in"])
    return {
        "name": name,
        "min_mw": min_mw,
        "max_mw": max_mw,
        "ramp_mw": figure(most_mw),
        "state": state,
        "hours": figure(9),
        "output_mw": min_mw + figure(max_mw - min_mw) if state == "on" else 0,
        **{time: figure(3) for time in ["min_on", "min_off", "hot_warm_up", "cold_warm_up", "cold_after"]},
        **{
            cost: Decimal(figure(most_cents)) / 100
            for cost in ["cost_per_mwh", "cost_per_hour", "hot_cost", "cold_cost"]
        },
    }


def odd_station(seed):
    rng = random.Random(seed)
    most_mw, most_cents = rng.choice([5, 300, 300, 1_000_000]), rng.choice([5, 10_000, 100_000_000_000])
    units = [odd_unit(rng, f"Unit {at}", most_mw, most_cents) for at in range(rng.randint(1, 5))]
    peak = min(sum(unit["max_mw"] for unit in units), 1_000_000)
    return Station(units, numbered_forecast(rng.randint(0, peak) for _ in range(rng.randint(1, 12))))


def notices_kept_by(sheet, rng, count):
    """Notices that this sheet only just keeps, so that they can't be impossible."""
    _, header, rows, *_ = read_sheet(sheet)
    notices = []
    for _ in range(count):
        at, first = rng.randrange(2, len(header) - 4), rng.randrange(len(rows))
        last = min(first + rng.randrange(4), len(rows) - 1)
        cells = [row[at] for row in rows[first:last + 1]]
        outputs = [int(cell) for cell in cells if cell.isdigit()]
        choices = [("max", max(outputs, default=0))]
        if len(outputs) == len(cells):
            choices += [("run", min(outputs)), ("run", None)]
        if set(cells) == {"-"}:
            choices += [("out", None)] * 2
        kind, mw = rng.choice(choices)
        notices.append(Notice(header[at], kind, first, last, mw))
    return notices


def under_odd_notices(station, sheet, rng):
    """The same units with the demand reversed, under notices that the station's sheet kept."""
    forecast = numbered_forecast(hour["demand_mw"] for hour in reversed(station.forecast))
    return Station(station.units, forecast, notices_kept_by(sheet, rng, rng.randint(0, 20)))
