/* The timing checker. It starts from an empty bench and replays a plan, following each batch. */
#include <stdbool.h>
#include <stdlib.h>
#include "wetbench.h"

typedef struct {
  bool is_full;
  int64_t since;
} bath_state;

/* Times count from the start of the current cycle, so that they don't grow as the replay goes on. */
typedef struct {
  const wb_bench *bench;
  bath_state *baths; /* By station. */
  size_t arm_station, batches;
  int64_t arm_free;
  wb_report *report;
} replay;

static wb_verdict fault(replay *r, wb_verdict verdict, size_t station) {
  r->report->station = station;
  return verdict;
}

static wb_verdict make_move(replay *r, wb_move move) {
  size_t from = move.station, to = from + 1;
  int64_t travel = wb_travel_time(r->bench, r->arm_station, from);
  int64_t carry = wb_carry_time(r->bench, from);
  if (r->arm_free + travel > move.start) return fault(r, WB_ARM_LATE, from);
  r->arm_station = to;
  r->arm_free = move.start + carry;
  r->report->arm_busy += travel + carry;

  if (from == 0) {
    if (++r->batches > r->report->most_batches) r->report->most_batches = r->batches;
  } else {
    /* Until the first batch gets here, the arm makes this move with nothing. */
    if (!r->baths[from].is_full) return WB_PASSED;
    int64_t soak = move.start - r->baths[from].since;
    if (soak < r->bench->stations[from].shortest) return fault(r, WB_SOAK_SHORT, from);
    if (soak > r->bench->stations[from].longest) return fault(r, WB_SOAK_LONG, from);
    r->report->soaks[from - 1] = soak;
    r->baths[from].is_full = false;
  }

  if (to == r->bench->station_count - 1) {
    r->batches--;
    r->report->finished++;
  } else {
    if (r->baths[to].is_full) return fault(r, WB_BATH_FULL, to);
    r->baths[to] = (bath_state){.is_full = true, .since = r->arm_free};
  }
  return WB_PASSED;
}

static wb_verdict run_cycle(replay *r, int64_t period, const wb_move *moves, size_t count) {
  r->report->finished = 0;
  r->report->arm_busy = 0;
  for (size_t i = 0; i < count; i++) {
    wb_verdict verdict = make_move(r, moves[i]);
    if (verdict != WB_PASSED) return verdict;
  }

  r->arm_free -= period;
  for (size_t station = 0; station < r->bench->station_count; station++) {
    bath_state *bath = &r->baths[station];
    if (!bath->is_full) continue;
    bath->since -= period;
    if (-bath->since > r->bench->stations[station].longest) return fault(r, WB_SOAK_LONG, station);
  }
  return WB_PASSED;
}

static bool is_well_formed(const wb_bench *bench, int64_t period, const wb_move *moves, size_t count) {
  if (count == 0 || period > INT64_MAX / 2) return false;
  for (size_t i = 0; i < count; i++) {
    if (moves[i].station >= bench->station_count - 1) return false;
    if (moves[i].start < 0 || moves[i].start >= period) return false;
  }
  return true;
}

wb_verdict wb_check(const wb_bench *bench, int64_t period, const wb_move *moves, size_t count,
                    wb_report *report) {
  *report = (wb_report){.soaks = report->soaks};
  if (!is_well_formed(bench, period, moves, count)) return WB_MALFORMED;

  replay r = {.bench = bench, .arm_station = moves[0].station, .report = report};
  r.baths = calloc(bench->station_count, sizeof *r.baths);
  if (!r.baths) abort();

  /* A batch advances at least one station in each cycle, so the bench is full before the last. */
  wb_verdict verdict = WB_PASSED;
  for (size_t cycle = 0; cycle < bench->station_count && verdict == WB_PASSED; cycle++)
    verdict = run_cycle(&r, period, moves, count);

  free(r.baths);
  return verdict;
}
