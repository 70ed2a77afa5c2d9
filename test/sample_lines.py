"""The lines that the scripts give to the program."""
import itertools
import random

LARGEST = 2**31 - 1  # The largest number that a file may hold.


def even_line(bath_count, slack_percent, seed):
    """Its baths stand in order at even spaces, and leave out the field for extra tanks."""
    rng = random.Random(seed)
    baths = []
    for number in range(1, bath_count + 1):
        shortest = rng.randint(30, 300)
        longest = shortest + rng.randint(0, shortest * slack_percent // 100)
        baths.append(dict(name=f"B{number}", position_mm=600 * number, shortest_s=shortest, longest_s=longest))
    arm = dict(speed_mm_per_s=1000, acceleration_mm_per_s2=500, lift_s=4, lower_s=4)
    return dict(arm=arm, load_mm=0, baths=baths, unload_mm=600 * (bath_count + 1))


def uneven_line(bath_count, slack_percent, seed):
    """Its arm lifts and lowers in different times, and its stations are in no order."""
    line = even_line(bath_count, slack_percent, seed)
    rng = random.Random(seed)
    line["arm"]["lift_s"], line["arm"]["lower_s"] = rng.sample(range(1, 12), 2)
    line["load_mm"], line["unload_mm"], *positions = rng.sample(range(8000), bath_count + 2)
    for bath, position_mm in zip(line["baths"], positions):
        bath["position_mm"] = position_mm
    return line


def line_with_tanks(bath_count, slack_s, seed, longest_soak=300):
    """Each bath has one to four tanks. With an odd seed, they stand in no order."""
    rng = random.Random(seed)
    free = [300 * slot for slot in range(4 * bath_count + 2)]
    if seed % 2:
        rng.shuffle(free)
    arm = dict(speed_mm_per_s=1000, acceleration_mm_per_s2=500, lift_s=rng.randint(1, 4), lower_s=rng.randint(1, 4))
    line = dict(arm=arm, load_mm=free.pop(), baths=[])
    for number in range(1, bath_count + 1):
        position, *extras = [free.pop() for _ in range(rng.randint(1, 4))]
        shortest = rng.randint(0, longest_soak * (1 + len(extras)) // 4)
        limits = dict(shortest_s=shortest, longest_s=shortest + rng.randint(0, slack_s))
        line["baths"].append(dict(name=f"B{number}", position_mm=position, extra_tanks_mm=extras, **limits))
    return dict(line, unload_mm=free.pop())


def long_line(bath_count, step, slack_factor, twin_from):
    """The owner's long lines. A bath has a twin if its shortest soak is at least `twin_from`."""
    positions = itertools.count(600, 600)
    baths = []
    for number in range(1, bath_count + 1):
        shortest = 30 + step * number % 370
        position, *extras = itertools.islice(positions, 2 if shortest >= twin_from else 1)
        limits = dict(shortest_s=shortest, longest_s=slack_factor * shortest)
        baths.append(dict(name=f"B{number}", position_mm=position, extra_tanks_mm=extras, **limits))
    arm = dict(speed_mm_per_s=400, acceleration_mm_per_s2=250, lift_s=4, lower_s=4)
    return dict(arm=arm, load_mm=0, baths=baths, unload_mm=next(positions))


def without_extra_tanks(line):
    return dict(line, baths=[dict(bath, extra_tanks_mm=[]) for bath in line["baths"]])
