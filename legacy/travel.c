#include <stdlib.h>
#include "wetbench.h"

static int64_t divide_up(int64_t a, int64_t b) { return a / b + (a % b != 0); }

/* Returns the least number whose square is at least n, for an n of up to 2^34. */
static int64_t square_root_up(int64_t n) {
  int64_t low = 0, high = 1 << 17;
  while (low < high) {
    int64_t middle = (low + high) / 2;
    if (middle * middle >= n) high = middle;
    else low = middle + 1;
  }
  return low;
}

/* The arm speeds up evenly, cruises if there's room, and brakes evenly. Times are rounded up, and
 * worked out in integers, so that no rounding can make a detour look quicker than the direct way. */
int64_t wb_travel_time(const wb_bench *bench, size_t from, size_t to) {
  int64_t distance = llabs((int64_t)bench->stations[from].position - bench->stations[to].position);
  int64_t speed = bench->speed, acceleration = bench->acceleration;

  if (distance * acceleration < speed * speed) /* It has to brake before it's at full speed. */
    return square_root_up(divide_up(4 * distance, acceleration));
  return divide_up(distance * acceleration + speed * speed, speed * acceleration);
}

int64_t wb_carry_time_between(const wb_bench *bench, size_t from, size_t to) {
  return bench->lift + wb_travel_time(bench, from, to) + bench->lower;
}

int64_t wb_carry_time(const wb_bench *bench, size_t from) {
  return wb_carry_time_between(bench, from, from + 1);
}
