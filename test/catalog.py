#!/usr/bin/env python3
"""Runs a year's catalog through the built program, and checks the printed cards and sessions."""
import os
import random
import re
import subprocess
from collections import Counter
from decimal import Decimal

CLIENTS, LIFTS, WEEKS, GYMS = 300, 6, 52, 20
BARS = [15, 20]
SIZES = [Decimal(size) for size in "25 20 15 10 5 2.5 1.25 0.5".split()]
SHARES = [40, 60, 80]  # A warm-up's repetitions are its percentage, so that its line names it.

rng = random.Random(1)
stock = [{size: rng.randrange(8) for size in SIZES} for _ in range(GYMS)]
bests = [[Decimal(rng.randrange(60, 500)) / 2 for _ in range(LIFTS)] for _ in range(CLIENTS)]
plan = [
    [(Decimal(rng.randrange(100, 200)) / 2, rng.choice([3, 5]), rng.randrange(5)) for _ in range(WEEKS)]
    for _ in range(LIFTS)
]


def write(name, headings, rows):
    with open(name, "w") as out:
        print(headings, *rows, sep="\n", file=out)


def write_gyms():
    rows = []
    for gym, plates in enumerate(stock):
        rows += [f"G{gym},bar,{bar},1" for bar in BARS]
        rows += [f"G{gym},plate,{size},{count}" for size, count in plates.items()]
    write("gyms.csv", "gym,item,weight,count", rows)


def write_clients():
    rows = [
        f"C{client},G{client % GYMS},L{lift},{best}"
        for client in range(CLIENTS)
        for lift, best in enumerate(bests[client])
    ]
    write("clients.csv", "client,gym,lift,best", rows)


def write_plans():
    """plan.csv has warm-ups and two lifts a day, and plain.csv is the same plan with neither."""
    headings = "lift,week,percent,sets,reps,min_reps,max_reps,overshoot_percent"
    warmups = " ".join(["1@bar"] + [f"{share}@{share}" for share in SHARES])
    plain_rows, rows = [], []
    for lift, steps in enumerate(plan):
        for week, (percent, reps, overshoot) in enumerate(steps, 1):
            row = f"L{lift},{week},{percent},3,{reps},{reps - 1},{reps + 2},{overshoot}"
            plain_rows.append(row)
            rows.append(f"{row},{lift // 2 + 1},{warmups}")
    write("plain.csv", headings, plain_rows)
    write("plan.csv", f"{headings},day,warmups", rows)


def run(command, plan_file):
    arguments = [os.environ["PROGRAM"], command, plan_file, "clients.csv", "gyms.csv"]
    return subprocess.run(arguments, check=True, stdout=subprocess.PIPE, text=True).stdout


def cells_of(line):
    return re.split(r"  +", line.strip())


def session_cells(headings, line):
    """Change and Notes may be blank, so the last three cells are found by their headings."""
    each_end, change, notes = (headings.index(name) for name in ["Each end", "Change", "Notes"])
    rest = [line[each_end:change], line[change:notes], line[notes:]]
    return cells_of(line[:each_end]) + [cell.strip() for cell in rest]


def read_plates(text):
    """Returns the single plates in a cell such as "2x25 + 10", in order."""
    if text == "empty":
        return []
    parts = [part.rpartition("x") for part in text.split(" + ")]
    return [Decimal(size) for count, _, size in parts for _ in range(int(count or 1))]


def is_built_right(load, bar, one_end, plates):
    return (
        bar in BARS
        and all(2 * count <= plates[size] for size, count in Counter(one_end).items())
        and load == bar + 2 * sum(one_end)
    )


def buildable(plates):
    totals = set(BARS)
    for size, count in plates.items():
        totals = {total + 2 * pairs * size for total in totals for pairs in range(count // 2 + 1)}
    return sorted(totals)


def check_not_far_under(load, percent, steps, best, totals):
    target = best * percent / 100
    above = next((total for total in totals if total > target), None)
    if load * 10 < target * 9 and above is not None and above - target < target - load:
        limits = [best * other * (100 + over) / 10000 for other, _, over in steps if other >= percent]
        assert above > min(limits), (load, target)


def check_order(weeks):
    """Each of the weeks of one load is (percent, planned, reps, row)."""
    fewest, can_be_in_order = 0, True
    for _, planned in sorted({week[:2] for week in weeks}):
        fewest = max(fewest + 1, planned - 1)
        can_be_in_order &= fewest <= planned + 2

    for percent, planned, reps, row in weeks:
        is_easier = any(other[0] < percent and other[2] > reps for other in weeks)
        assert ("easier than week" in row) == is_easier, row
        if can_be_in_order:
            assert all((other[:2] < (percent, planned)) == (other[2] < reps) for other in weeks), row


def check_table(rows, steps, best, plates, totals):
    assert len(rows) == WEEKS
    loads, by_load = [], {}
    for week, (row, (percent, planned, overshoot)) in enumerate(zip(rows, steps), 1):
        number, _, _, load, reps, bar, each_end = cells_of(row)[:7]
        load = Decimal(load)
        assert int(number) == week, row
        assert is_built_right(load, int(bar), read_plates(each_end), plates), row
        assert load <= best * percent / 100 * (100 + overshoot) / 100, row
        reps = int(reps.removeprefix("3x"))
        assert planned - 1 <= reps <= planned + 2, row
        check_not_far_under(load, percent, steps, best, totals)
        loads.append((percent, load))
        by_load.setdefault(load, []).append((percent, planned, reps, row))

    for weeks in by_load.values():
        check_order(weeks)

    loads.sort()
    for (percent, load), (next_percent, next_load) in zip(loads, loads[1:]):
        assert load == next_load if percent == next_percent else load <= next_load, rows


def follow(change, on_bar):
    if change.startswith("off all"):
        on_bar.clear()
    for verb, plates in re.findall(r"(off|on) ([^;]+)", change.removeprefix("off all")):
        for plate in read_plates(plates):
            if verb == "on":
                on_bar.append(plate)
            else:
                assert on_bar.pop() == plate, change


def check_row(lines, on_card, plates, on_bar):
    """`lines` are the cells of a row's warm-ups, and then its own. They change `on_bar`."""
    _, own_load, _, own_bar = lines[-1][:4]
    assert lines[-1][1:5] == on_card[3:7] and lines[-1][-1] == on_card[-1], (lines, on_card)
    last_load = 0
    for name, load, reps, bar, each_end, change, _ in lines:
        follow(change, on_bar)
        assert on_bar == read_plates(each_end) == sorted(on_bar, reverse=True), lines
        assert is_built_right(Decimal(load), int(bar), on_bar, plates), lines
        assert bar == own_bar and last_load < Decimal(load), lines
        last_load = Decimal(load)
        if name.endswith("warm-up"):
            share = int(reps.removeprefix("1x"))
            assert not on_bar if share == 1 else last_load * 100 <= Decimal(own_load) * share, lines


def check_cards(printed):
    """Returns each client's card, which has the rows of a table for each lift."""
    tables = [table.splitlines() for table in re.findall(r"^Week .*\n((?:.+\n)+)", printed, re.MULTILINE)]
    assert len(tables) == CLIENTS * LIFTS
    cards = [tables[at : at + LIFTS] for at in range(0, len(tables), LIFTS)]
    totals = [buildable(plates) for plates in stock]
    for client, card in enumerate(cards):
        gym = client % GYMS
        for lift, rows in enumerate(card):
            check_table(rows, plan[lift], bests[client][lift], stock[gym], totals[gym])
    return cards


def check_session(session, week, day, card, plates):
    week_number, day_number, headings, body = session
    assert (int(week_number), int(day_number)) == (week + 1, day + 1)
    lines = [session_cells(headings, line) for line in body.splitlines()]
    on_bar = []  # The lifter uses one bar for the whole session.
    for lift in [2 * day, 2 * day + 1]:
        count = [cells[0] for cells in lines].index(f"L{lift}") + 1
        on_card = (cells_of(card[lift][week]) + [""])[:9]
        check_row(lines[:count], on_card, plates, on_bar)
        del lines[:count]
    assert not lines, body


def check_sessions(printed, cards):
    sessions = iter(re.findall(r"^Week (\d+), day (\d+)\n(.+)\n((?:.+\n)+)", printed, re.MULTILINE))
    for client, card in enumerate(cards):
        for week in range(WEEKS):
            for day in range(LIFTS // 2):
                check_session(next(sessions), week, day, card, stock[client % GYMS])
    assert next(sessions, None) is None


def main():
    write_gyms()
    write_clients()
    write_plans()

    printed = run("cards", "plain.csv")
    cards = check_cards(printed)
    assert run("cards", "plan.csv") == printed
    check_sessions(run("sessions", "plan.csv"), cards)


main()
