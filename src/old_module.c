// The C side of old_module.stet, which converts between Stet's records and those of legacy/.
// files: legacy
// cc: -Ilegacy legacy/travel.c legacy/planner.c legacy/checker.c
#include <stdlib.h>
#include "stet.h"
#include "wetbench.h"

static wb_bench bench_of(Layout layout) {
  size_t count = layout.baths.size + 2, extra_count = 0;
  for (size_t i = 0; i < layout.baths.size; i++) extra_count += layout.baths.data[i].extra_tanks_mm.size;

  wb_station *stations = stet_allocate((count + extra_count) * sizeof *stations);
  size_t next_extra = count;
  stations[0].position = layout.load_mm;
  for (size_t i = 0; i < layout.baths.size; i++) {
    Bath bath = layout.baths.data[i];
    stations[i + 1] = (wb_station){
      .position = bath.position_mm,
      .shortest = bath.shortest_s,
      .longest = bath.longest_s,
      .first_extra = next_extra,
      .extra_count = bath.extra_tanks_mm.size,
    };
    for (size_t extra = 0; extra < bath.extra_tanks_mm.size; extra++)
      stations[next_extra++].position = bath.extra_tanks_mm.data[extra];
  }
  stations[count - 1].position = layout.unload_mm;

  return (wb_bench){
    .speed = layout.arm.speed_mm_per_s,
    .acceleration = layout.arm.acceleration_mm_per_s2,
    .lift = layout.arm.lift_s,
    .lower = layout.arm.lower_s,
    .station_count = count,
    .extra_count = extra_count,
    .stations = stations,
  };
}

static ArmTimes old_module_arm_times(Layout layout) {
  wb_bench bench = bench_of(layout);
  ArmTimes times = {0};
  for (size_t from = 0; from < bench.station_count; from++) {
    if (from + 1 < bench.station_count) stet_push(&times.carry, wb_carry_time(&bench, from));

    wb_station station = bench.stations[from];
    IntList extras = {0};
    for (size_t i = 0; i < station.extra_count; i++) stet_push(&extras, station.first_extra + i);
    stet_push(&times.extra_tanks, extras);
  }

  size_t count = bench.station_count + bench.extra_count;
  for (size_t from = 0; from < count; from++) {
    IntList row = {stet_allocate(count * sizeof *row.data), count};
    for (size_t to = 0; to < row.size; to++) row.data[to] = wb_travel_time(&bench, from, to);
    stet_push(&times.empty, row);
  }
  return times;
}

static Plan old_module_plan(Layout layout) {
  wb_bench bench = bench_of(layout);
  size_t count = bench.station_count - 1;
  wb_move *moves = stet_allocate(count * sizeof *moves);
  Plan plan = {.period = wb_plan(&bench, moves)};
  for (size_t i = 0; i < count; i++) {
    Route route = {
      .station = moves[i].station,
      .lag = moves[i].lag,
      .from_tanks = moves[i].from_extras + 1,
      .to_tanks = moves[i].to_extras + 1,
    };
    stet_push(&plan.moves, (Move){.route = route, .start = moves[i].start});
  }
  return plan;
}

static Problem problem_of(wb_verdict verdict) {
  switch (verdict) {
    case WB_MALFORMED: return Problem_malformed;
    case WB_ARM_LATE: return Problem_arm_late;
    case WB_SOAK_SHORT: return Problem_soak_short;
    case WB_SOAK_LONG: return Problem_soak_long;
    case WB_BATH_FULL: return Problem_bath_full;
    case WB_PASSED: break;
  }
  abort();
}

static StetOutcome old_module_check(Layout layout, Plan plan, StetOutcome ok(Measurements result)) {
  wb_bench bench = bench_of(layout);
  wb_move *moves = stet_allocate(plan.moves.size * sizeof *moves);
  for (size_t i = 0; i < plan.moves.size; i++) {
    Move move = plan.moves.data[i];
    moves[i] = (wb_move){
      .station = move.route.station,
      .start = move.start,
      .lag = move.route.lag,
      .from_extras = move.route.from_tanks - 1,
      .to_extras = move.route.to_tanks - 1,
    };
  }

  wb_report report = {.soaks = stet_allocate(layout.baths.size * sizeof *report.soaks)};
  wb_verdict verdict = wb_check(&bench, plan.period, moves, plan.moves.size, &report);
  if (verdict != WB_PASSED) {
    return fail_with_Fault((Fault){.problem = problem_of(verdict), .station = report.station});
  }

  SoaksList soaks = {0};
  for (size_t i = 0; i < layout.baths.size; i++) {
    stet_push(&soaks, (Soaks){.least = report.soaks[i].least, .most = report.soaks[i].most});
  }

  return ok((Measurements){
    .soaks = soaks,
    .most_batches = report.most_batches,
    .finished = report.finished,
    .arm_busy = report.arm_busy,
  });
}
