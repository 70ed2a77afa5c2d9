"""A model of the arm, of the old plan, and of which cycles are safe.

It follows single batches on one clock, and shares nothing with the program or the C module, not even
the arm's travel times. `lifts[s]` is the time from a batch's loading until it's lifted out of station s.
"""
import functools
import itertools
import math
from fractions import Fraction


@functools.cache
def travel(speed, acceleration, distance):
    if distance < Fraction(speed**2, acceleration):
        return math.ceil(math.sqrt(4 * distance / acceleration))
    return math.ceil(Fraction(distance, speed) + Fraction(speed, acceleration))


class Trips:
    """The arm's times, with so many tanks in use at each station. By default, that's only tank a."""

    def __init__(self, line, in_use=None):
        baths = [[bath["position_mm"], *bath.get("extra_tanks_mm", [])] for bath in line["baths"]]
        self.arm, self.tanks = line["arm"], [[line["load_mm"]], *baths, [line["unload_mm"]]]
        self.in_use = in_use or [1] * len(self.tanks)

    def trip(self, *stops):
        """Each stop is a station and a batch."""
        a, b = (self.tanks[station][batch % self.in_use[station]] for station, batch in stops)
        return travel(self.arm["speed_mm_per_s"], self.arm["acceleration_mm_per_s2"], abs(a - b))

    def carry(self, station, batch):
        return self.arm["lift_s"] + self.trip((station, batch), (station + 1, batch)) + self.arm["lower_s"]


class Schedule(Trips):
    """A cycle, which needn't be safe. Unless `in_use` says otherwise, it has no spare tank."""

    def __init__(self, line, period, lifts, in_use=None):
        self.baths, self.period, self.lifts = line["baths"], period, lifts
        self.needed = [1, *(-((earlier - later) // period) for earlier, later in zip(lifts, lifts[1:])), 1]
        super().__init__(line, in_use or self.needed)
        self.spares = sum(self.in_use) - sum(self.needed)
        self.cycles = math.lcm(*self.in_use)

    def moves(self, cycles):
        """The start, station and batch of every move in the first so many cycles."""
        return sorted(
            (lift % self.period + cycle * self.period, station, cycle - lift // self.period)
            for cycle in range(cycles)
            for station, lift in enumerate(self.lifts)
        )

    def legs(self):
        """The time that the arm has from each move to the next, and the time that it needs."""
        moves = self.moves(self.cycles + 1)[: self.cycles * len(self.lifts) + 1]
        for (start, station, batch), (next_start, *stop) in zip(moves, moves[1:]):
            yield next_start - start, self.carry(station, batch) + self.trip((station + 1, batch), stop)

    def arm_moving(self):
        return math.ceil(Fraction(sum(needs for _, needs in self.legs()), self.cycles))

    def soaks(self, station):
        between_lifts = self.lifts[station] - self.lifts[station - 1]
        return [between_lifts - self.carry(station - 1, batch) for batch in range(self.cycles)]

    def is_safe(self):
        """A tank's next batch is lifted toward it no sooner than its last is lifted out, by `needed`."""
        return (
            all(0 < needed <= count <= len(tanks) for needed, count, tanks in zip(self.needed, self.in_use, self.tanks))
            and all(has >= needs for has, needs in self.legs())
            and all(
                bath["shortest_s"] <= soak <= bath["longest_s"]
                for station, bath in enumerate(self.baths, 1)
                for soak in self.soaks(station)
            )
        )


def old_schedule(line):
    """One batch goes through the a tanks alone, with every soak at its shortest."""
    trips, last = Trips(line), len(line["baths"])
    stays = (trips.carry(station, 0) + next_bath["shortest_s"] for station, next_bath in enumerate(line["baths"]))
    lifts = [0, *itertools.accumulate(stays)]
    return Schedule(line, lifts[-1] + trips.carry(last, 0) + trips.trip((last + 1, 0), (0, 0)), lifts)


def schedules_by_trial(line, period):
    """Tries every time between lifts that could give the first batch its soak, with any spare tanks."""
    trips = Trips(line)  # The first batch takes tank a in every bath, however many are in use.
    windows = [
        range(trips.carry(station, 0) + next_bath["shortest_s"], trips.carry(station, 0) + next_bath["longest_s"] + 1)
        for station, next_bath in enumerate(line["baths"])
    ]
    for stays in itertools.product(*windows):
        least = Schedule(line, period, [0, *itertools.accumulate(stays)])
        counts = (range(needed, len(tanks) + 1) for needed, tanks in zip(least.needed, least.tanks))
        schedules = (Schedule(line, period, least.lifts, in_use) for in_use in itertools.product(*counts))
        yield from filter(Schedule.is_safe, schedules)


def shortest_by_trial(line):
    return next(period for period in itertools.count(1) if any(schedules_by_trial(line, period)))


def has_fewest_spares(line, schedule):
    return not schedule.spares or schedule.spares == min(other.spares for other in schedules_by_trial(line, schedule.period))
