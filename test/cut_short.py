#!/usr/bin/env python3
"""Checks what the built program offers on lines that are too long for its search to finish."""
from model import Schedule
from program import plan, plan_at
from sample_lines import long_line

# The shortest cycle that's found is printed, though on these lines it may use no extra tank.
assert plan(long_line(36, 53, 3, 300))[0].period <= 1120
assert plan(long_line(67, 71, 2, 380))[0].period <= 4322

# More effort doesn't give a longer cycle.
line = long_line(22, 97, 2, 300)
assert plan(line, "--effort", "10")[0].period <= plan(line, "--effort", "5")[0].period

# With these limits, a pause after each cycle keeps any slower pace.
line = long_line(50, 97, 1, twin_from=400)
for bath in line["baths"]:
    bath["longest_s"] = 100_000
assert plan(line)[0].period == 930
for pace in 930, 1023, 1209:
    assert isinstance(plan_at(line, pace), Schedule)
