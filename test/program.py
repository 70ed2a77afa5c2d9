"""Runs the built program, $PROGRAM, and checks each report that it prints against model.py."""
import collections
import json
import os
import subprocess

from model import Schedule, old_schedule
from sample_lines import without_extra_tanks


def plan(line, *options):
    """Returns the printed schedule, and whether it's called the shortest."""
    command = [os.environ["PROGRAM"], *options, "-"]
    report = subprocess.run(command, input=json.dumps(line), text=True, capture_output=True, check=True)
    headline, moves, _, soaks, output, last_line = report.stdout.split("\n\n")

    schedule = read_schedule(line, int(headline.split()[4]), rows_of(moves))
    old = old_schedule(line)
    assert schedule.is_safe() and schedule.period <= old.period
    assert headline.split("\n")[1:] == turns_note(schedule)
    assert rows_of(moves) == move_rows(schedule)
    assert rows_of(soaks) == [soak_row(schedule, station) for station in range(1, len(schedule.lifts))]
    assert [row[-2:] for row in rows_of(output)] == output_figures(old, schedule)
    assert last_line == conclusion(old.period, schedule.period, is_paced="--pace" in options)
    return schedule, "No order" in headline


def plan_both_ways(line, *options):
    """Like `plan`, and also checks that the line does no worse than with only its a tanks."""
    schedule, is_shortest = plan(line, *options)
    a_only, is_a_only_shortest = plan(without_extra_tanks(line), *options)
    if schedule.period < a_only.period:
        assert schedule.cycles > 1 or not is_a_only_shortest
    else:
        assert (schedule.period, schedule.lifts, schedule.cycles) == (a_only.period, a_only.lifts, 1)
    return schedule, is_shortest


def plan_at(line, pace, *options):
    """Returns the schedule that's printed for this pace, or else the message."""
    try:
        schedule, is_shortest = plan(line, "--pace", str(pace), *options)
    except subprocess.CalledProcessError as failure:
        assert (failure.returncode, failure.stdout) == (4, "") and f" {pace} s" in failure.stderr
        return failure.stderr
    assert schedule.period == pace and not is_shortest
    return schedule


def rows_of(table):
    """The words of each row below the heading."""
    return [row.split() for row in table.split("\n")[1:]]


def read_schedule(line, period, moves):
    """Follows the first batch, which leaves each tank a by the next move out of that tank."""
    starts = {}
    for start, _, name, *_ in moves:
        starts.setdefault(name.removesuffix("a"), []).append(int(start))
    span, lifts = period * len(starts["load"]), [0]
    for station in range(1, len(line["baths"]) + 1):
        lifts.append(lifts[-1] + min((start - lifts[-1]) % span for start in starts[str(station)]))

    names = collections.Counter(name.rstrip("abcd") for name in {row[2] for row in moves})
    return Schedule(line, period, lifts, [1, *(names[str(station)] for station in range(1, len(lifts))), 1])


def turns_note(schedule):
    cycles, seconds = schedule.cycles, schedule.cycles * schedule.period
    return [f"Tanks are used in turn, so the moves below cover {cycles} cycles ({seconds} s)."] if cycles > 1 else []


def label(schedule, station, batch):
    """The words that name this batch's tank at a station."""
    if not 0 < station <= len(schedule.baths):
        return ["unload" if station else "load"]
    letter = "abcd"[batch % schedule.in_use[station]] if len(schedule.tanks[station]) > 1 else ""
    return [f"{station}{letter}", schedule.baths[station - 1]["name"]]


def move_rows(schedule):
    return [
        [str(start), str(start + schedule.carry(station, batch))]
        + label(schedule, station, batch)
        + label(schedule, station + 1, batch)
        for start, station, batch in schedule.moves(schedule.cycles)
    ]


def soak_row(schedule, station):
    bath, soaks, tank_count = schedule.baths[station - 1], schedule.soaks(station), len(schedule.tanks[station])
    row = f"{station} {bath['name']} {bath['shortest_s']} {bath['longest_s']} {bath['shortest_s']} {min(soaks)}"
    if max(soaks) > min(soaks):
        row += f"-{max(soaks)}"
    if tank_count > 1:
        row += f" uses {schedule.in_use[station]} of {tank_count} tanks"
    elif schedule.lifts[station] // schedule.period > schedule.lifts[station - 1] // schedule.period:
        row += " crosses into the next cycle"
    return row.split()


def output_figures(old, new):
    """The line is fullest when a new batch joins those that were left soaking."""
    return [
        [str(old.period), str(new.period)],
        [str(old.arm_moving()), str(new.arm_moving())],
        ["1", str(1 + new.lifts[-1] // new.period)],
        [two_decimals(3600, old.period), two_decimals(3600, new.period)],
    ]


def conclusion(old_period, period, is_paced):
    if period < old_period:
        ratio = two_decimals(old_period, period)
        return f"The cycle is {old_period - period} s shorter, and gives {ratio} times the output.\n"
    if is_paced:
        return "The cycle is as long as the old one, so output is the same.\n"
    return "The search found nothing shorter than the old cycle, so output is the same.\n"


def two_decimals(numerator, denominator):
    whole, hundredths = divmod((200 * numerator + denominator) // (2 * denominator), 100)
    return f"{whole}.{hundredths:02}"
