#!/usr/bin/env python3
"""Checks the built program's reports on long lines that have no extra tanks."""
from model import Schedule, old_schedule
from program import plan
from sample_lines import LARGEST, even_line, uneven_line

# Where no soak can vary, the period fixes every move, so each period can be tried in turn.
for line in [make(count, 0, seed=count) for make in (even_line, uneven_line) for count in (12, 20, 40)]:
    old = old_schedule(line)
    shortest = next(period for period in range(1, old.period + 1) if Schedule(line, period, old.lifts).is_safe())
    schedule, is_shortest = plan(line)
    assert is_shortest and schedule.period == shortest

for seed in range(30):
    plan(uneven_line(1 + seed % 10, 200, seed))

# A real bench has up to about 20 baths. The search should finish there.
for bath_count, slack_percent in ((12, 2000), (16, 200), (20, 60)):
    line = even_line(bath_count, slack_percent, seed=1)
    schedule, is_shortest = plan(line)
    assert is_shortest and 5 * schedule.period < old_schedule(line).period

# On a far longer line it's cut short, but still gains.
line = even_line(50, 200, seed=1)
schedule, is_shortest = plan(line)
assert not is_shortest and 5 * schedule.period < old_schedule(line).period

# More effort than the default gets further.
line = even_line(500, 0, seed=1)
assert not plan(line)[1] and plan(line, "--effort", "5000")[1]

plan(even_line(2000, 200, seed=1))

# The largest numbers that a file may hold.
line = even_line(40, 0, seed=1)
line["arm"] = dict(speed_mm_per_s=1, acceleration_mm_per_s2=1, lift_s=LARGEST, lower_s=LARGEST)
for number, bath in enumerate(line["baths"]):
    bath.update(position_mm=LARGEST - number, shortest_s=LARGEST, longest_s=LARGEST)
plan(line)
line["arm"].update(lift_s=1, lower_s=1)
plan(line, "--effort", "50")
