#!/usr/bin/env python3
"""Runs the built program, $PROGRAM, and checks each printed sheet against its input alone.

The checks are in sheet_checks.py, and stations.py makes up the input. To run one test, name it, as in
`audit.py Audit.test_the_example`.
"""
import csv
import os
import random
import re
import subprocess
import unittest
from pathlib import Path
from tempfile import TemporaryDirectory

from sheet_checks import Cut, check_sheet
from stations import (
    EXAMPLE,
    Notice,
    Station,
    example_station,
    notices_kept_by,
    numbered_forecast,
    odd_station,
    swinging_station,
    under_odd_notices,
)

EXAMPLE_FILES = [EXAMPLE / "units.csv", EXAMPLE / "forecast.csv"]


def write_csv(path, header, rows):
    with open(path, "w", newline="") as file:
        csv.writer(file).writerows([header, *rows])
    return path


def write_station(station, folder):
    """Writes the station's files, and returns the arguments that name them."""
    arguments = [
        write_csv(folder / name, rows[0].keys(), [row.values() for row in rows])
        for name, rows in [("units.csv", station.units), ("forecast.csv", station.forecast)]
    ]
    if station.notices is not None:
        header = ["unit", "kind", "from", "to", "mw"]
        arguments += ["--notices", write_csv(folder / "notices.csv", header, station.notices)]
    return arguments


def run_files(station, arguments, cut=None):
    """Runs the program on files that hold the station, checks the sheet and the exit code, and returns the sheet."""
    run = subprocess.run([os.environ["PROGRAM"], *arguments], capture_output=True, text=True)
    assert run.stderr == "", run.stderr
    check_sheet(*station, run.stdout, cut)
    assert run.returncode == (0 if "Hours that aren't covered: none" in run.stdout else 1)
    return run.stdout


def run_station(station, *options, cut=None):
    """Does the same at the least effort, with files that only this run sees."""
    with TemporaryDirectory() as folder:
        return run_files(station, [*write_station(station, Path(folder)), "--effort", "1", *options], cut)


def run_until(station, whole, end):
    """Does the same for the first `end` hours. `whole` is the station's sheet for all of them."""
    cut = Cut(whole, end) if end < len(station.forecast) else None
    sheet = run_station(station, "--until", station.forecast[end - 1]["hour"], cut=cut)
    assert cut or sheet == whole
    return sheet


def expect_every_figure_read(station, sheet, cut=None):
    """Tests the audit itself, which has to notice a change to any one figure of a sheet."""
    for figure in re.finditer(r"\d+", sheet):
        if re.search(r"not below \S*$", sheet[:figure.start()]):
            continue  # Only a known best plan can check that figure.
        changed = sheet[:figure.start()] + str(int(figure[0]) + 1) + sheet[figure.end():]
        try:
            check_sheet(*station, changed, cut)
        except AssertionError:
            continue
        raise AssertionError(f"nothing checks the last figure of ...{sheet[:figure.end()][-60:]!r}")


def expect_lost(stdout):
    command = [os.environ["PROGRAM"], *EXAMPLE_FILES]
    lost = subprocess.run(command, stdout=stdout, stderr=subprocess.PIPE, text=True)
    assert lost.returncode == 3 and "the sheet is incomplete" in lost.stderr, lost


def expect_all_seen(phrases, sheets):
    for words in phrases:
        assert any(words in sheet for sheet in sheets), f"no sheet had {words!r} to check"


class Audit(unittest.TestCase):
    def test_the_example(self):
        sheet = run_files(example_station(), EXAMPLE_FILES)
        assert "NO" not in sheet and "The cost of 386,340.00 is within 0.01%" in sheet

    @unittest.skipUnless(os.path.exists("/dev/full"), "there's no /dev/full")
    def test_a_full_disk_loses_the_sheet(self):
        with open("/dev/full", "w") as full:
            expect_lost(full)

    def test_a_closed_pipe_loses_the_sheet(self):
        reading_end, writing_end = os.pipe()
        os.close(reading_end)
        expect_lost(writing_end)
        os.close(writing_end)

    def test_a_day_with_a_shortfall_and_a_surplus(self):
        station = swinging_station(copies=1, hours=24, low=0.05, high=1.1)
        day = run_station(station)
        assert re.search(r"The shortfall of \S+ MWh is unavoidable", day)
        assert re.search(r"The surplus of \S+ MWh is unavoidable", day)
        assert run_station(station) == day
        expect_every_figure_read(station, day)

        morning = run_until(station, day, 12)
        assert re.search(r"The shortfall of \S+ MWh is unavoidable", morning)
        expect_every_figure_read(station, morning, Cut(day, 12))

    def test_a_day_with_each_kind_of_notice(self):
        notices = [
            Notice("Coal1_0", "out", 10, 14, None),
            Notice("Gas1_0", "max", 0, 23, 120),
            Notice("Gas2_0", "run", 6, 9, None),
            Notice("Gas2_0", "run", 7, 7, 80),
        ]
        station = swinging_station(copies=1, hours=24, low=0.3, high=0.7, notices=notices)
        expect_every_figure_read(station, run_station(station))

    def test_two_days_of_24_units_are_secure(self):
        assert "NO" not in run_station(swinging_station(copies=4, hours=48, low=0.35, high=0.8))

    def test_a_week_of_102_units_with_notices_and_until(self):
        station = swinging_station(copies=17, hours=168, low=0.35, high=0.8)
        week = run_station(station)
        assert "aren't covered: none" in week

        noticed = station._replace(notices=notices_kept_by(week, random.Random(1), 500))
        noticed_week = run_station(noticed)
        assert "aren't covered: none" in noticed_week
        run_until(noticed, noticed_week, 150)

    def test_odd_stations(self):
        sheets = [run_station(odd_station(seed)) for seed in range(300)]
        phrases = ["hot start, on in", "cold start, on in", "on at once", "stop", "a trip could", "isn't met"]
        expect_all_seen(phrases, sheets)

    def test_odd_stations_under_notices(self):
        sheets = []
        for seed in range(300, 500):
            station = odd_station(seed)
            sheets.append(run_station(under_odd_notices(station, run_station(station), random.Random(seed))))
        expect_all_seen(["Notices: none", "  out  ", "at most", "must run\n", "MW or more"], sheets)

    def test_odd_stations_until_any_hour(self):
        sheets = []
        for seed in range(500, 700):
            rng, station = random.Random(seed), odd_station(seed)
            if seed % 2:
                station = under_odd_notices(station, run_station(station), rng)
            sheets.append(run_until(station, run_station(station), rng.randint(1, len(station.forecast))))
        expect_all_seen(["for all", "start, on in", "must run", "is unavoidable", "Later hours"], sheets)

    def test_a_shortfall_that_could_be_put_off(self):
        # Few odd stations have one. This unit stops early, to be back for the peak.
        coal = {**example_station().units[0], "ramp_mw": 200, "min_off": 3, "hot_warm_up": 0}
        outage = [Notice(coal["name"], "out", 2, 2, None)]
        station = Station([coal], numbered_forecast([80, 80, 0, 200, 200]), outage)
        assert "to the later hours" in run_until(station, run_station(station), 2)


if __name__ == "__main__":
    unittest.main()
