#!/usr/bin/env python3
"""Checks the built program's reports on lines with extra tanks."""
from model import Schedule, has_fewest_spares, old_schedule, schedules_by_trial, shortest_by_trial
from program import plan, plan_at, plan_both_ways
from sample_lines import LARGEST, line_with_tanks, without_extra_tanks

counts_seen, spares_seen = set(), set()
for seed in range(90):
    bath_count = 1 + seed % 3
    line = line_with_tanks(bath_count, (30, 20, 10)[seed % 3], seed, longest_soak=100 * bath_count)
    schedule, is_shortest = plan_both_ways(line)
    assert is_shortest and schedule.period == shortest_by_trial(line) and has_fewest_spares(line, schedule)
    counts_seen.update(schedule.in_use)
    spares_seen.add(schedule.spares)
assert counts_seen == {1, 2, 3, 4} and spares_seen >= {0, 1}

# A pace is ruled out just where no timing keeps it, and takes extra tanks just where it needs them.
outcomes_seen = set()
for seed in range(30):
    bath_count = 1 + seed % 3
    line = line_with_tanks(bath_count, (30, 20, 10)[seed % 3], seed, longest_soak=100 * bath_count)
    shortest, old = plan(line)[0].period, old_schedule(line).period
    for pace in {shortest - 1, *range(shortest, old, 1 + (old - shortest) // 12), old}:
        outcome = plan_at(line, pace)
        if any(schedules_by_trial(without_extra_tanks(line), pace)):
            assert outcome.cycles == 1
            outcomes_seen.add("kept")
        elif any(schedules_by_trial(line, pace)):
            assert outcome.cycles > 1 and has_fewest_spares(line, outcome)
            outcomes_seen.add("kept with extra tanks")
        else:
            assert "ruled out" in outcome
            outcomes_seen.add("too quick" if pace < shortest else "in a gap")
    assert "longer than the old one" in plan_at(line, old + 1)
assert len(outcomes_seen) == 4

# The search finishes on a bench of a usual size.
patterns_seen = set()
for seed in range(30):
    line = line_with_tanks(4 + seed % 6, 200, seed, longest_soak=900)
    schedule, is_shortest = plan_both_ways(line)
    assert is_shortest
    assert isinstance(plan_at(line, schedule.period), Schedule)
    assert "ruled out" in plan_at(line, schedule.period - 1)
    patterns_seen.add(schedule.cycles)
assert 12 in patterns_seen

# Extra tanks do no harm where it's cut short.
for seed in range(20):
    line = line_with_tanks(16 + seed, 900, seed, longest_soak=2000)
    plan_both_ways(line, "--effort", str(1 + seed % 4))

line = line_with_tanks(1000, 200, seed=1)
assert not plan_both_ways(line, "--effort", "100")[1]
assert "--effort" in plan_at(line, old_schedule(line).period - 1, "--effort", "1")
assert plan_at(line, old_schedule(line).period, "--effort", "1").cycles == 1

# The largest numbers that a file may hold.
line = line_with_tanks(6, 0, seed=2)
line["arm"] = dict(speed_mm_per_s=1, acceleration_mm_per_s2=1, lift_s=LARGEST // 100, lower_s=1)
for number, bath in enumerate(line["baths"]):
    position, *extras = range(LARGEST - 4 * number, LARGEST - 4 * number - 4, -1)
    bath.update(position_mm=position, extra_tanks_mm=extras, shortest_s=LARGEST // 4 * 3, longest_s=LARGEST)
plan_both_ways(line)
line.update(load_mm=LARGEST - 24, unload_mm=LARGEST - 25)
assert plan_both_ways(line)[0].cycles > 1
assert plan_at(line, LARGEST).period == LARGEST
