/* The timing checker. It starts from an empty bench and replays a plan, following each batch. */
#include <stdbool.h>
#include <stdlib.h>
#include "wetbench.h"

typedef struct {
  bool is_full;
  size_t station;
  int64_t since;
} tank_state;

/* Times count from the start of the current cycle, so that they don't grow as the replay goes on. */
typedef struct {
  const wb_bench *bench;
  tank_state *tanks; /* By number. */
  size_t cycle, arm_tank, batches;
  int64_t arm_free;
  wb_report *report;
} replay;

static wb_verdict fault(replay *r, wb_verdict verdict, size_t station) {
  r->report->station = station;
  return verdict;
}

/* The number of the tank whose turn it is, for the batch that was loaded `lag` cycles ago. */
static size_t tank_in_turn(const replay *r, size_t station, size_t extras, size_t lag) {
  if (extras == 0) return station;
  size_t in_use = extras + 1, turn = (r->cycle + in_use - lag % in_use) % in_use;
  return turn == 0 ? station : r->bench->stations[station].first_extra + turn - 1;
}

static void record_soak(wb_soaks *soaks, int64_t soak) {
  if (soaks->count == 0 || soak < soaks->least) soaks->least = soak;
  if (soaks->count == 0 || soak > soaks->most) soaks->most = soak;
  soaks->count++;
}

static wb_verdict make_move(replay *r, wb_move move) {
  size_t from = move.station, to = from + 1;
  size_t from_tank = tank_in_turn(r, from, move.from_extras, move.lag);
  size_t to_tank = tank_in_turn(r, to, move.to_extras, move.lag);
  int64_t travel = wb_travel_time(r->bench, r->arm_tank, from_tank);
  int64_t carry = wb_carry_time_between(r->bench, from_tank, to_tank);
  if (r->arm_free + travel > move.start) return fault(r, WB_ARM_LATE, from);
  r->arm_tank = to_tank;
  r->arm_free = move.start + carry;
  r->report->arm_busy += travel + carry;

  if (from == 0) {
    if (++r->batches > r->report->most_batches) r->report->most_batches = r->batches;
  } else {
    /* Until the first batch gets here, the arm makes this move with nothing. */
    if (!r->tanks[from_tank].is_full) return WB_PASSED;
    int64_t soak = move.start - r->tanks[from_tank].since;
    if (soak < r->bench->stations[from].shortest) return fault(r, WB_SOAK_SHORT, from);
    if (soak > r->bench->stations[from].longest) return fault(r, WB_SOAK_LONG, from);
    record_soak(&r->report->soaks[from - 1], soak);
    r->tanks[from_tank].is_full = false;
  }

  if (to == r->bench->station_count - 1) {
    r->batches--;
    r->report->finished++;
  } else {
    if (r->tanks[to_tank].is_full) return fault(r, WB_BATH_FULL, to);
    r->tanks[to_tank] = (tank_state){.is_full = true, .station = to, .since = r->arm_free};
  }
  return WB_PASSED;
}

static wb_verdict run_cycle(replay *r, int64_t period, const wb_move *moves, size_t count) {
  for (size_t i = 0; i < count; i++) {
    wb_verdict verdict = make_move(r, moves[i]);
    if (verdict != WB_PASSED) return verdict;
  }

  r->cycle++;
  r->arm_free -= period;
  for (size_t number = 0; number < r->bench->station_count + r->bench->extra_count; number++) {
    tank_state *tank = &r->tanks[number];
    if (!tank->is_full) continue;
    tank->since -= period;
    if (-tank->since > r->bench->stations[tank->station].longest)
      return fault(r, WB_SOAK_LONG, tank->station);
  }
  return WB_PASSED;
}

/* The least common multiple of the numbers of tanks in use. */
static size_t pattern_cycles(const wb_move *moves, size_t count) {
  size_t cycles = 1;
  for (size_t i = 0; i < count; i++) {
    size_t step = cycles;
    while (cycles % (moves[i].from_extras + 1) || cycles % (moves[i].to_extras + 1)) cycles += step;
  }
  return cycles;
}

static wb_verdict run_pattern(replay *r, int64_t cycles, int64_t period, const wb_move *moves,
                              size_t count) {
  r->report->finished = 0;
  r->report->arm_busy = 0;
  for (int64_t cycle = 0; cycle < cycles; cycle++) {
    wb_verdict verdict = run_cycle(r, period, moves, count);
    if (verdict != WB_PASSED) return verdict;
  }

  r->report->finished /= cycles;
  r->report->arm_busy = (r->report->arm_busy + cycles - 1) / cycles;
  return WB_PASSED;
}

static bool is_well_formed(const wb_bench *bench, int64_t period, const wb_move *moves, size_t count) {
  if (count == 0 || period > INT64_MAX / 2) return false;
  for (size_t i = 0; i < count; i++) {
    if (moves[i].station >= bench->station_count - 1) return false;
    if (moves[i].start < 0 || moves[i].start >= period) return false;
    if (moves[i].from_extras > bench->stations[moves[i].station].extra_count) return false;
    if (moves[i].to_extras > bench->stations[moves[i].station + 1].extra_count) return false;
  }
  return true;
}

wb_verdict wb_check(const wb_bench *bench, int64_t period, const wb_move *moves, size_t count,
                    wb_report *report) {
  *report = (wb_report){.soaks = report->soaks};
  if (!is_well_formed(bench, period, moves, count)) return WB_MALFORMED;
  for (size_t bath = 0; bath < bench->station_count - 2; bath++) report->soaks[bath] = (wb_soaks){0};

  replay r = {.bench = bench, .report = report};
  r.arm_tank = tank_in_turn(&r, moves[0].station, moves[0].from_extras, moves[0].lag);
  r.tanks = calloc(bench->station_count + bench->extra_count, sizeof *r.tanks);
  if (!r.tanks) abort();

  /* A batch advances at least one station in each pattern, so the bench is full before the last. */
  size_t cycles = pattern_cycles(moves, count);
  wb_verdict verdict = WB_PASSED;
  for (size_t pattern = 0; pattern < bench->station_count && verdict == WB_PASSED; pattern++)
    verdict = run_pattern(&r, cycles, period, moves, count);

  free(r.tanks);
  return verdict;
}
