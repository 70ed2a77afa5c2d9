#!/usr/bin/env python3
"""Runs the built program, $PROGRAM, on long lines, and checks the reports that it prints.

The checks share nothing with the program or the C module, not even the arm's travel times.
"""
import json
import math
import os
import random
import subprocess
from fractions import Fraction

LARGEST = 2**31 - 1


def random_line(bath_count, slack_percent, seed):
    rng = random.Random(seed)
    baths = []
    for number in range(1, bath_count + 1):
        shortest = rng.randint(30, 300)
        longest = shortest + rng.randint(0, shortest * slack_percent // 100)
        baths.append(dict(name=f"B{number}", position_mm=600 * number, shortest_s=shortest, longest_s=longest))
    arm = dict(speed_mm_per_s=1000, acceleration_mm_per_s2=500, lift_s=4, lower_s=4)
    return dict(arm=arm, load_mm=0, baths=baths, unload_mm=600 * (bath_count + 1))


def uneven_line(bath_count, slack_percent, seed):
    """Its arm lifts and lowers in different times, and its stations are in no order."""
    line = random_line(bath_count, slack_percent, seed)
    rng = random.Random(seed)
    line["arm"]["lift_s"], line["arm"]["lower_s"] = rng.sample(range(1, 12), 2)
    line["load_mm"], line["unload_mm"], *positions = rng.sample(range(8000), bath_count + 2)
    for bath, position_mm in zip(line["baths"], positions):
        bath["position_mm"] = position_mm
    return line


def position(line, station):
    if station == 0:
        return line["load_mm"]
    return line["unload_mm"] if station > len(line["baths"]) else line["baths"][station - 1]["position_mm"]


def travel(line, a, b):
    distance = abs(position(line, a) - position(line, b))
    speed, acceleration = line["arm"]["speed_mm_per_s"], line["arm"]["acceleration_mm_per_s2"]
    if distance < Fraction(speed**2, acceleration):
        return math.ceil(math.sqrt(4 * distance / acceleration))
    return math.ceil(Fraction(distance, speed) + Fraction(speed, acceleration))


def carry(line, station):
    return line["arm"]["lift_s"] + travel(line, station, station + 1) + line["arm"]["lower_s"]


def soonest_lifts(line):
    """When one batch leaves each station, if every soak is the shortest."""
    lifts = [0]
    for station, bath in enumerate(line["baths"]):
        lifts.append(lifts[-1] + carry(line, station) + bath["shortest_s"])
    return lifts


def old_period(line):
    last = len(line["baths"])
    return soonest_lifts(line)[-1] + carry(line, last) + travel(line, last + 1, 0)


def is_safe(line, period, starts):
    """`starts` gives each station's move a time in the cycle."""
    order = sorted(range(len(starts)), key=lambda station: starts[station])
    next_starts = [starts[station] for station in order[1:]] + [starts[order[0]] + period]
    for station, following, next_start in zip(order, order[1:] + order[:1], next_starts):
        if starts[station] + carry(line, station) + travel(line, station + 1, following) > next_start:
            return False
    return all(
        bath["shortest_s"] <= (starts[fill + 1] - starts[fill] - carry(line, fill)) % period <= bath["longest_s"]
        for fill, bath in enumerate(line["baths"])
    )


def label(line, station):
    """The words that name a station in the report."""
    if station == 0:
        return ["load"]
    return ["unload"] if station > len(line["baths"]) else [str(station), line["baths"][station - 1]["name"]]


def arm_time(line, order):
    return sum(
        carry(line, station) + travel(line, station + 1, following)
        for station, following in zip(order, order[1:] + order[:1])
    )


def two_places(numerator, denominator):
    whole, hundredths = divmod((200 * numerator + denominator) // (2 * denominator), 100)
    return f"{whole}.{hundredths:02}"


def check_comparison(line, period, starts, soaks_table, output_table, conclusion):
    """Works out every figure below the moves from the moves themselves."""
    soak_rows = [row.split() for row in soaks_table.split("\n")[1:]]
    assert len(soak_rows) == len(line["baths"])
    crossings = 0
    for fill, (bath, row) in enumerate(zip(line["baths"], soak_rows)):
        crosses = starts[fill + 1] < starts[fill]
        soak = starts[fill + 1] + crosses * period - starts[fill] - carry(line, fill)
        figures = [bath["shortest_s"], bath["longest_s"], bath["shortest_s"], soak]
        remark = "crosses into the next cycle".split() if crosses else []
        assert row == label(line, fill + 1) + list(map(str, figures)) + remark
        crossings += crosses

    # The line is fullest when the new batch joins those that were left soaking.
    old, stations = old_period(line), list(range(len(starts)))
    assert [row.split()[-2:] for row in output_table.split("\n")[1:]] == [
        [str(old), str(period)],
        [str(arm_time(line, stations)), str(arm_time(line, sorted(stations, key=starts.__getitem__)))],
        ["1", str(1 + crossings)],
        [two_places(3600, old), two_places(3600, period)],
    ]

    assert conclusion == (
        f"The cycle is {old - period} s shorter, and gives {two_places(old, period)} times the output.\n"
        if period < old
        else "The search found nothing shorter than the old cycle, so output is the same.\n"
    )


def plan(line, *options):
    """Returns the period of the printed cycle, and whether it's called the shortest."""
    command = [os.environ["PROGRAM"], *options, "-"]
    report = subprocess.run(command, input=json.dumps(line), text=True, stdout=subprocess.PIPE, check=True)
    headline, table, _, *comparison = report.stdout.split("\n\n")
    period = int(headline.split()[4])
    rows = [row.split() for row in table.split("\n")[1:]]
    moves = sorted((0 if row[2] == "load" else int(row[2]), int(row[0]), int(row[1])) for row in rows)

    assert [station for station, _, _ in moves] == list(range(len(line["baths"]) + 1))
    assert all(0 <= start and end == start + carry(line, station) <= period for station, start, end in moves)
    starts = [start for _, start, _ in moves]
    assert starts[0] == 0 and is_safe(line, period, starts)
    assert period <= old_period(line)

    order = sorted(range(len(starts)), key=starts.__getitem__)
    assert [row[2:] for row in rows] == [label(line, station) + label(line, station + 1) for station in order]
    check_comparison(line, period, starts, *comparison)
    return period, "No order" in headline


# Where no soak can vary, the period fixes every move, so each period can be tried in turn.
for line in [make(count, 0, seed=count) for make in (random_line, uneven_line) for count in (12, 20, 40)]:
    lifts = soonest_lifts(line)
    periods = range(1, old_period(line) + 1)
    shortest = next(period for period in periods if is_safe(line, period, [lift % period for lift in lifts]))
    assert plan(line) == (shortest, True)

for seed in range(30):
    plan(uneven_line(1 + seed % 10, 200, seed))

# A real bench has up to about 20 baths. The search should finish there.
for bath_count, slack_percent in ((12, 2000), (16, 200), (20, 60)):
    line = random_line(bath_count, slack_percent, seed=1)
    period, is_shortest = plan(line)
    assert is_shortest and 5 * period < old_period(line)

# On a far longer line it's cut short, but still gains.
line = random_line(50, 200, seed=1)
period, is_shortest = plan(line)
assert not is_shortest and 5 * period < old_period(line)

# More effort than the default gets further.
line = random_line(500, 0, seed=1)
assert not plan(line)[1] and plan(line, "--effort", "5000")[1]

plan(random_line(2000, 200, seed=1))

# The largest numbers that a file may hold.
line = random_line(40, 0, seed=1)
line["arm"] = dict(speed_mm_per_s=1, acceleration_mm_per_s2=1, lift_s=LARGEST, lower_s=LARGEST)
for number, bath in enumerate(line["baths"]):
    bath.update(position_mm=LARGEST - number, shortest_s=LARGEST, longest_s=LARGEST)
plan(line)
line["arm"].update(lift_s=1, lower_s=1)
plan(line, "--effort", "50")
