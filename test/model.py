"""Runs the built program, $PROGRAM, and checks the reports that it prints against a model.

The model follows single batches on one clock, and shares nothing with the program or the C module.
`lifts[s]` is the time from a batch's loading until it's lifted out of station s.
"""
import collections
import functools
import itertools
import json
import math
import os
import random
import subprocess
from fractions import Fraction


def random_line(bath_count, slack, seed, longest_soak=300):
    rng = random.Random(seed)
    free = [300 * slot for slot in range(4 * bath_count + 2)]
    if seed % 2:
        rng.shuffle(free)
    arm = dict(speed_mm_per_s=1000, acceleration_mm_per_s2=500, lift_s=rng.randint(1, 4), lower_s=rng.randint(1, 4))
    line = dict(arm=arm, load_mm=free.pop(), baths=[])
    for number in range(1, bath_count + 1):
        position, *extras = [free.pop() for _ in range(rng.randint(1, 4))]
        shortest = rng.randint(0, longest_soak * (1 + len(extras)) // 4)
        limits = dict(shortest_s=shortest, longest_s=shortest + rng.randint(0, slack))
        line["baths"].append(dict(name=f"B{number}", position_mm=position, extra_tanks_mm=extras, **limits))
    return dict(line, unload_mm=free.pop())


def long_line(bath_count, step, slack_factor, twin_from):
    """The owner's long lines. A bath has a twin if its shortest soak is at least `twin_from`."""
    positions = itertools.count(600, 600)
    baths = []
    for number in range(1, bath_count + 1):
        shortest = 30 + step * number % 370
        position, *extras = itertools.islice(positions, 2 if shortest >= twin_from else 1)
        limits = dict(shortest_s=shortest, longest_s=slack_factor * shortest)
        baths.append(dict(name=f"B{number}", position_mm=position, extra_tanks_mm=extras, **limits))
    arm = dict(speed_mm_per_s=400, acceleration_mm_per_s2=250, lift_s=4, lower_s=4)
    return dict(arm=arm, load_mm=0, baths=baths, unload_mm=next(positions))


def without_extra_tanks(line):
    return dict(line, baths=[dict(bath, extra_tanks_mm=[]) for bath in line["baths"]])


@functools.cache
def travel(speed, acceleration, distance):
    if distance < Fraction(speed**2, acceleration):
        return math.ceil(math.sqrt(4 * distance / acceleration))
    return math.ceil(Fraction(distance, speed) + Fraction(speed, acceleration))


class Schedule:
    def __init__(self, line, period, lifts, in_use=None):
        self.arm, self.baths, self.period, self.lifts = line["arm"], line["baths"], period, lifts
        baths = [[bath["position_mm"], *bath["extra_tanks_mm"]] for bath in self.baths]
        self.tanks = [[line["load_mm"]], *baths, [line["unload_mm"]]]
        self.needed = [1, *(-((fill - drain) // period) for fill, drain in zip(lifts, lifts[1:])), 1]
        self.in_use = in_use or self.needed
        self.spares = sum(self.in_use) - sum(self.needed)
        self.cycles = math.lcm(*self.in_use)

    def trip(self, *stops):
        """Each stop is a station and a batch."""
        a, b = (self.tanks[station][batch % self.in_use[station]] for station, batch in stops)
        return travel(self.arm["speed_mm_per_s"], self.arm["acceleration_mm_per_s2"], abs(a - b))

    def carry(self, station, batch):
        return self.arm["lift_s"] + self.trip((station, batch), (station + 1, batch)) + self.arm["lower_s"]

    def moves(self, cycles):
        """The start, station and batch of every move in the first so many cycles."""
        return sorted(
            (lift % self.period + cycle * self.period, station, cycle - lift // self.period)
            for cycle in range(cycles)
            for station, lift in enumerate(self.lifts)
        )

    def legs(self):
        """The time that the arm has from each move to the next, and the time that it needs."""
        moves = self.moves(self.cycles + 1)[: self.cycles * len(self.lifts) + 1]
        for (start, station, batch), (next_start, *stop) in zip(moves, moves[1:]):
            yield next_start - start, self.carry(station, batch) + self.trip((station + 1, batch), stop)

    def soaks(self, fill):
        return [self.lifts[fill + 1] - self.lifts[fill] - self.carry(fill, batch) for batch in range(self.cycles)]

    def is_safe(self):
        """A tank's next batch is lifted toward it no sooner than its last is lifted out, by `needed`."""
        return (
            all(0 < needed <= count <= len(tanks) for needed, count, tanks in zip(self.needed, self.in_use, self.tanks))
            and all(has >= needs for has, needs in self.legs())
            and all(
                bath["shortest_s"] <= soak <= bath["longest_s"]
                for fill, bath in enumerate(self.baths)
                for soak in self.soaks(fill)
            )
        )

    def label(self, station, batch):
        if not 0 < station <= len(self.baths):
            return ["unload" if station else "load"]
        letter = "abcd"[batch % self.in_use[station]] if len(self.tanks[station]) > 1 else ""
        return [f"{station}{letter}", self.baths[station - 1]["name"]]

    def soak_row(self, station):
        bath, soaks = self.baths[station - 1], self.soaks(station - 1)
        row = f"{station} {bath['name']} {bath['shortest_s']} {bath['longest_s']} {bath['shortest_s']} {min(soaks)}"
        if max(soaks) > min(soaks):
            row += f"-{max(soaks)}"
        if bath["extra_tanks_mm"]:
            row += f" uses {self.in_use[station]} of {len(self.tanks[station])} tanks"
        elif self.lifts[station] // self.period > self.lifts[station - 1] // self.period:
            row += " crosses into the next cycle"
        return row.split()


def plan(line, *options):
    """Returns the printed schedule, and whether it's called the shortest."""
    command = [os.environ["PROGRAM"], *options, "-"]
    report = subprocess.run(command, input=json.dumps(line), text=True, capture_output=True, check=True)
    headline, *tables = report.stdout.split("\n\n")
    moves, _, soaks, output, _ = ([row.split() for row in table.split("\n")[1:]] for table in tables)
    period = int(headline.split()[4])

    # Follow the first batch: it leaves each tank a by the next move out of that tank.
    starts = {}
    for start, _, name, *_ in moves:
        starts.setdefault(name.removesuffix("a"), []).append(int(start))
    span, lifts = period * len(starts["load"]), [0]
    for station in range(1, len(line["baths"]) + 1):
        lifts.append(lifts[-1] + min((start - lifts[-1]) % span for start in starts[str(station)]))

    names = collections.Counter(name.rstrip("abcd") for name in {row[2] for row in moves})
    schedule = Schedule(line, period, lifts, [1, *(names[str(station)] for station in range(1, len(lifts))), 1])
    cycles = schedule.cycles
    assert schedule.is_safe()
    assert headline.split("\n")[1:] == (cycles > 1) * [
        f"Tanks are used in turn, so the moves below cover {cycles} cycles ({cycles * period} s)."
    ]
    assert moves == [
        [str(start), str(start + schedule.carry(station, batch))]
        + schedule.label(station, batch)
        + schedule.label(station + 1, batch)
        for start, station, batch in schedule.moves(cycles)
    ]
    assert soaks == [schedule.soak_row(station) for station in range(1, len(lifts))]

    arm_moving = math.ceil(Fraction(sum(needs for _, needs in schedule.legs()), cycles))
    assert [int(row[-1]) for row in output[:3]] == [period, arm_moving, 1 + lifts[-1] // period]
    assert abs(float(output[3][-1]) - 3600 / period) < 0.0051
    return schedule, "No order" in headline


def plan_both_ways(line, *options):
    schedule, is_shortest = plan(line, *options)
    plain, is_plain_shortest = plan(without_extra_tanks(line), *options)
    if schedule.period < plain.period:
        assert schedule.cycles > 1 or not is_plain_shortest
    else:
        assert (schedule.period, schedule.lifts, schedule.cycles) == (plain.period, plain.lifts, 1)
    return schedule, is_shortest


def plan_at(line, pace, *options):
    """Returns the schedule that's printed for this pace, or else the message."""
    try:
        schedule, is_shortest = plan(line, "--pace", str(pace), *options)
    except subprocess.CalledProcessError as failure:
        assert (failure.returncode, failure.stdout) == (4, "") and f" {pace} s" in failure.stderr
        return failure.stderr
    assert schedule.period == pace and not is_shortest
    return schedule


def schedules_by_trial(line, period):
    """Tries every time between lifts that could give the first batch its soak, with any spare tanks."""
    alone = Schedule(line, 1, range(len(line["baths"]) + 1))
    windows = [
        range(alone.carry(fill, 0) + bath["shortest_s"], alone.carry(fill, 0) + bath["longest_s"] + 1)
        for fill, bath in enumerate(line["baths"])
    ]
    for stays in itertools.product(*windows):
        least = Schedule(line, period, [0, *itertools.accumulate(stays)])
        counts = (range(needed, len(tanks) + 1) for needed, tanks in zip(least.needed, least.tanks))
        schedules = (Schedule(line, period, least.lifts, in_use) for in_use in itertools.product(*counts))
        yield from filter(Schedule.is_safe, schedules)


def has_fewest_spares(line, schedule):
    return not schedule.spares or schedule.spares == min(other.spares for other in schedules_by_trial(line, schedule.period))


def shortest_by_trial(line):
    return next(period for period in itertools.count(1) if any(schedules_by_trial(line, period)))


def old_period(line):
    alone = Schedule(without_extra_tanks(line), 1, range(len(line["baths"]) + 1))
    carries = sum(alone.carry(station, 0) for station in range(len(line["baths"]) + 1))
    return carries + sum(bath["shortest_s"] for bath in line["baths"]) + alone.trip((-1, 0), (0, 0))
