"""Checks a printed sheet against its input alone. This repeats the program's rules on purpose."""
import re
from collections import namedtuple
from decimal import Decimal
from itertools import groupby

HOURLY = "Hourly sheet, in MW"
ORDERS = "Orders"
NOTICES = "Notices"
NOT_COVERED = "Hours that aren't covered"
LATER_NOT_COVERED = "Later hours that aren't covered"
WITH_SURPLUS = "Hours with a surplus"
NOT_SECURE = "Hours that aren't secure"

# `sections` has the cells under each title, in the sheet's order. `header` and `rows` are the hourly table's.
Sheet = namedtuple("Sheet", "sections header rows costs verdicts")

# A sheet that has only the first `end` hours of `whole`, which is the text of the whole one.
Cut = namedtuple("Cut", "whole end")


def table(lines):
    return [re.split(r"  +", line) for line in lines]


def read_sheet(text):
    *titled, costs, verdicts = [part.splitlines() for part in text.split("\n\n")]
    sections = {}
    for heading, *lines in titled:
        title = heading.removesuffix(": none")
        assert title not in sections and heading == (title if lines else f"{title}: none")
        sections[title] = table(lines)
    header, *rows = sections[HOURLY]
    return Sheet(sections, header, rows, table(costs), verdicts)


def check_outputs(unit, cells):
    """Checks the megawatts in one column of the sheet, and returns the costs of fuel and of running."""
    outputs = [int(cell) if cell.isdigit() else None for cell in cells]
    edge = max(unit["ramp_mw"], unit["min_mw"])
    first = unit["output_mw"] if unit["state"] == "on" else None
    fuel, running = 0, 0
    for before, now in zip([first] + outputs, outputs):
        if now is not None:
            assert unit["min_mw"] <= now <= unit["max_mw"]
            fuel += now * unit["cost_per_mwh"]
            running += unit["cost_per_hour"]
        limit = edge if None in (before, now) else unit["ramp_mw"]
        assert abs((now or 0) - (before or 0)) <= limit
    return fuel, running


def check_spells(unit, cells, hour_count):
    """Checks a column's spells of being on, off or warming, and returns its starts' cost and its orders."""
    state = unit["state"]
    length = 0 if state == "ready_in" else unit["hours"]
    warm_up, hour, cost, orders = unit["hours"], 0, 0, []
    for kind, spell in groupby({"-": "off", "out": "off", "warm": "ready_in"}.get(cell, "on") for cell in cells):
        if kind != state:
            if state == "on":
                assert kind == "off" and length >= unit["min_on"]
                orders.append((hour, "stop"))
            elif state == "off":
                assert length >= unit["min_off"]
                heat = "cold" if length >= unit["cold_after"] else "hot"
                warm_up = unit[f"{heat}_warm_up"]
                assert (kind == "on") == (warm_up == 0)
                assert hour + warm_up < hour_count
                cost += unit[f"{heat}_cost"]
                orders.append((hour, f"{heat} start, on " + (f"in {warm_up} h" if warm_up else "at once")))
            else:
                assert kind == "on" and length == warm_up
            state, length = kind, 0
        hours = len(list(spell))
        length += hours
        hour += hours
    assert state != "ready_in" or length <= warm_up
    return cost, orders


def notices_for(notices, unit, hour):
    return [notice for notice in notices or [] if notice.unit == unit["name"] and notice.first <= hour <= notice.last]


def keeps(notice, cell):
    if notice.kind == "out":
        return cell == "out"
    if notice.kind == "max":
        return not cell.isdigit() or int(cell) <= notice.mw
    return cell.isdigit() and int(cell) >= (notice.mw or 0)


def check_notices(units, notices, rows):
    """Checks that each cell keeps its notices, and says `out` only in an outage."""
    for at, unit in enumerate(units):
        for hour, row in enumerate(rows):
            applying = notices_for(notices, unit, hour)
            assert all(keeps(notice, row[2 + at]) for notice in applying)
            assert (row[2 + at] == "out") == any(notice.kind == "out" for notice in applying)


def notice_line(notice, forecast):
    run = "must run" if notice.mw is None else f"must run at {notice.mw} MW or more"
    words = {"out": "out", "max": f"at most {notice.mw} MW", "run": run}[notice.kind]
    return [notice.unit, f"{forecast[notice.first]['hour']} to {forecast[notice.last]['hour']}", words]


def derated(unit, notices, hour):
    limits = [notice.mw for notice in notices_for(notices, unit, hour) if notice.kind == "max"]
    return {**unit, "max_mw": min([unit["max_mw"], *limits])}


def trips(units, cells):
    """For each running unit, its output and what the others could add within the hour."""
    running = [(unit, int(cell)) for unit, cell in zip(units, cells) if cell.isdigit()]
    spare = [int(min(unit["max_mw"] - output, unit["ramp_mw"])) for unit, output in running]
    return [(output, sum(spare[:at] + spare[at + 1:])) for at, (_, output) in enumerate(running)]


def shortfall_lines(rows):
    return [[row[0], f"{row[-3]} MW short"] for row in rows if row[-3] != "0"]


def check_hours(units, forecast, notices, sheet):
    """Checks each hour's row and notes, and returns the shortfall, the surplus and the missing reserve."""
    rows, not_secure = sheet.rows, sheet.sections[NOT_SECURE]
    assert [row[0] for row in rows] == [hour["hour"] for hour in forecast]
    assert sheet.sections[NOT_COVERED] == shortfall_lines(rows)
    assert sheet.sections[WITH_SURPLUS] == [[row[0], f"{row[-2]} MW over demand"] for row in rows if row[-2] != "0"]
    assert [line[0] for line in not_secure] == [row[0] for row in rows if row[-1] == "NO"]

    reasons, missing_reserve = dict(not_secure), 0
    for at, (label, demand, *cells, output, short, surplus, secure) in enumerate(rows):
        assert len(cells) == len(units)
        assert int(output) + int(short) == int(demand) == forecast[at]["demand_mw"]
        assert int(output) + int(surplus) == sum(int(cell) for cell in cells if cell.isdigit())
        assert min(int(short), int(surplus)) == 0

        all_trips = trips([derated(unit, notices, at) for unit in units], cells)
        missing = max([0] + [lost - cover for lost, cover in all_trips])
        assert secure == ("yes" if short == "0" and missing == 0 else "NO")
        if missing > 0:
            assert reasons[label] in [
                f"a trip could lose {lost} MW, and the other units can add {cover}"
                for lost, cover in all_trips
                if lost - cover == missing
            ]
        elif short != "0":
            assert reasons[label] == "demand isn't met"
        missing_reserve += missing
    return sum(int(row[-3]) for row in rows), sum(int(row[-2]) for row in rows), missing_reserve


def check_units(units, rows, orders, costs, hour_count):
    """Checks each unit's column, the orders and the table of costs, and returns the total."""
    fuel, running, starts, expected_orders = 0, 0, 0, []
    for at, unit in enumerate(units):
        cells = [row[2 + at] for row in rows]
        unit_fuel, unit_running = check_outputs(unit, cells)
        unit_starts, unit_orders = check_spells(unit, cells, hour_count)
        fuel, running, starts = fuel + unit_fuel, running + unit_running, starts + unit_starts
        expected_orders += [(hour, at, words) for hour, words in unit_orders]
    assert orders == [[rows[hour][0], units[at]["name"], words] for hour, at, words in sorted(expected_orders)]

    total = fuel + running + starts
    parts = {"Fuel for output": fuel, "Hours of running": running, "Starts": starts, "Total cost": total}
    assert costs == [[name, f"{cost:,.2f}"] for name, cost in parts.items()]
    return total


PROVISOS = {
    "shortfall": "",
    "surplus": " without more shortfall",
    "missing reserve": " without more shortfall or surplus",
    "cost": " without more shortfall, surplus or missing reserve",
}

# A search that ends by itself with a gap gives no advice, but none of the stations here has one.
SEARCH_LONGER = "A higher --effort searches longer"


def check_verdicts(amounts, lines, may_move):
    """Checks that each amount but 0 has its line. Whether a better plan exists isn't known here."""
    unmet = [(aim, amount) for aim, amount in zip(PROVISOS, amounts) if amount > 0]
    for (aim, amount), line in zip(unmet, lines, strict=True):
        subject = f"The {aim} of " + (f"{amount:,.2f} " if aim == "cost" else f"{amount:,} MWh ")
        assert line.startswith(subject)
        verdict = line.removeprefix(subject)
        settled = "is within 0.01% of the least possible" if aim == "cost" else "is unavoidable"
        if verdict != f"{settled}{PROVISOS[aim]}.":
            advice = "Any cut would add as much or more to the later hours" if aim in may_move else SEARCH_LONGER
            bound = re.fullmatch(rf"might be cut, but not below (\S+)( MWh)?{PROVISOS[aim]}\. {advice}\.", verdict)
            assert bound and 0 <= Decimal(bound[1].replace(",", "")) < amount


def check_cut(sheet, cut, megawatts):
    """Checks a sheet that ends early against the whole one. `megawatts` has its amounts but the cost."""
    whole = read_sheet(cut.whole)
    assert sheet.rows == whole.rows[:cut.end]
    shown = {row[0] for row in sheet.rows}
    assert sheet.sections[ORDERS] == [order for order in whole.sections[ORDERS] if order[0] in shown]

    on_megawatts = [line for line in sheet.verdicts if not line.startswith("The cost of ")]
    assert sheet.verdicts == on_megawatts + [
        re.sub(r"^The cost of \S+", rf"\g<0> for all {len(whole.rows)} hours", line)
        for line in whole.verdicts
        if line.startswith("The cost of ")
    ]
    settled = re.findall(r"The (.+) of \S+ MWh is unavoidable", cut.whole)
    check_verdicts(megawatts, on_megawatts, may_move=settled)


def check_sections(sheet, forecast, notices, cut):
    """Checks which sections there are and their order, and the two that only some sheets have."""
    listed = None if notices is None else [notice_line(notice, forecast) for notice in notices]
    later = shortfall_lines(read_sheet(cut.whole).rows[cut.end:]) if cut else []
    assert sheet.sections.get(NOTICES) == listed
    assert sheet.sections.get(LATER_NOT_COVERED) == (later or None)

    titles = [HOURLY, ORDERS, NOTICES, NOT_COVERED, LATER_NOT_COVERED, WITH_SURPLUS, NOT_SECURE]
    if listed is None:
        titles.remove(NOTICES)
    if not later:
        titles.remove(LATER_NOT_COVERED)
    assert list(sheet.sections) == titles


def check_sheet(units, forecast, notices, text, cut=None):
    """`notices` is None for a run without that option, and `cut` for a sheet that has every hour."""
    sheet = read_sheet(text)
    check_sections(sheet, forecast, notices, cut)
    names = [unit["name"] for unit in units]
    assert sheet.header == ["Hour", "Demand", *names, "Output", "Short", "Surplus", "Secure"]
    check_notices(units, notices, sheet.rows)
    megawatts = check_hours(units, forecast[:cut.end] if cut else forecast, notices, sheet)
    total = check_units(units, sheet.rows, sheet.sections[ORDERS], sheet.costs, len(forecast))
    if cut:
        check_cut(sheet, cut, megawatts)
    else:
        check_verdicts([*megawatts, total], sheet.verdicts, may_move=[])
