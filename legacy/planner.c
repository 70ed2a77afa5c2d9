#include "wetbench.h"

/* The arm waits over each bath for its shortest soak, and goes back empty at the end. */
int64_t wb_plan(const wb_bench *bench, wb_move *moves) {
  size_t unload = bench->station_count - 1;
  int64_t now = 0;
  for (size_t station = 0; station < unload; station++) {
    if (station > 0) now += bench->stations[station].shortest;
    moves[station] = (wb_move){.station = station, .start = now};
    now += wb_carry_time(bench, station);
  }
  return now + wb_travel_time(bench, unload, 0);
}
