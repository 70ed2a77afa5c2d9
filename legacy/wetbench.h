/* The old wet bench module. It times the arm, plans for one batch at a time, and checks plans.
 *
 * Station 0 is where batches are loaded, the baths follow in process order, and the last station is
 * where batches are unloaded. Lengths are in millimeters, and times are in whole seconds.
 *
 * A bath's own station is its tank a. Any extra tanks are numbered on from the unloading station, and
 * a trip to or from one is timed by that number. */
#ifndef WETBENCH_H
#define WETBENCH_H

#include <stddef.h>
#include <stdint.h>

typedef struct {
  int32_t position;
  int32_t shortest, longest; /* The limits of the soak. Only a bath has them. */
  size_t first_extra, extra_count; /* The numbers of a bath's extra tanks. */
} wb_station;

typedef struct {
  int32_t speed, acceleration, lift, lower; /* All of these are above zero. */
  size_t station_count, extra_count;
  const wb_station *stations; /* The stations, and then the extra tanks. */
} wb_bench;

/* The arm starts to lift a batch out of a station, to carry it to the next one. Batches take the
 * tanks that are in use in turn, and the batch that's loaded in the first cycle takes tank a. */
typedef struct {
  size_t station;
  int64_t start;
  size_t lag;                    /* The batch was loaded this many cycles before. */
  size_t from_extras, to_extras; /* The extra tanks in use at this station, and at the next. */
} wb_move;

/* The time that the arm takes from standing over one station to standing over another. */
int64_t wb_travel_time(const wb_bench *bench, size_t from, size_t to);

/* The time to lift a batch out of a station, travel to the next one and lower it there. */
int64_t wb_carry_time(const wb_bench *bench, size_t from);

/* The same, between any two tanks. */
int64_t wb_carry_time_between(const wb_bench *bench, size_t from, size_t to);

/* Carries one batch through alone. Writes station_count - 1 moves, and returns the cycle time. */
int64_t wb_plan(const wb_bench *bench, wb_move *moves);

typedef enum {
  WB_PASSED,
  WB_MALFORMED, /* There's no move, or one is outside the bench, its tanks or the cycle. */
  WB_ARM_LATE,
  WB_SOAK_SHORT,
  WB_SOAK_LONG,
  WB_BATH_FULL,
} wb_verdict;

typedef struct {
  size_t count;
  int64_t least, most;
} wb_soaks;

/* A pattern is as many cycles as it takes for the moves to come back to the same tanks. */
typedef struct {
  wb_soaks *soaks;     /* The caller's array, which gets the soaks that were seen in each bath. */
  size_t most_batches; /* The most that were on the bench at once. */
  size_t finished;     /* The batches that were unloaded in a mean cycle of the last pattern. */
  int64_t arm_busy;    /* The time for which the arm moved in that cycle, rounded up. */
  size_t station;      /* Where the plan failed, if it did. */
} wb_report;

/* Replays the moves in order, once every period, and stops at the first fault. */
wb_verdict wb_check(const wb_bench *bench, int64_t period, const wb_move *moves, size_t count,
                    wb_report *report);

#endif
