// These tests call the real C code.
import ./layout { Amount, Arm, Bath, PositiveAmount }
import ./samples { plan_of, row_of, steady, using, with_tanks }

// The arm's times between three stations at these positions.
fn times_between(arm: Arm, first: Amount, second: Amount, third: Amount) -> ArmTimes {
  bath = Bath { name: "bath", position_mm: second, shortest_s: 0, longest_s: 0 }
  OldModule.arm_times(Layout { arm, load_mm: first, baths: [bath], unload_mm: third })
}

fn travel_time(speed: PositiveAmount, acceleration: PositiveAmount, distance: Amount) -> Int {
  arm = Arm { speed_mm_per_s: speed, acceleration_mm_per_s2: acceleration, lift_s: 1, lower_s: 1 }
  times_between(arm, 0, distance, 0).empty[0][1]
}

test "the arm is timed between every two stations" {
  expect OldModule.arm_times(row_of([(10, 20)])) == ArmTimes {
    carry: [4, 4],
    empty: [[0, 2, 3], [2, 0, 2], [3, 2, 0]],
    extra_tanks: [[], [], []],
  }
}

// No two of its numbers are alike, and the stations are in no order along the track.
fn uneven_layout() -> Layout {
  Layout {
    arm: Arm { speed_mm_per_s: 100, acceleration_mm_per_s2: 50, lift_s: 3, lower_s: 7 },
    load_mm: 900,
    baths: [
      Bath { name: "first", position_mm: 400, shortest_s: 50, longest_s: 60 },
      Bath { name: "second", position_mm: 1500, shortest_s: 70, longest_s: 80 },
    ],
    unload_mm: 1300,
  }
}

test "carrying a batch takes a lift, a trip and a lowering" {
  expect OldModule.arm_times(uneven_layout()) == ArmTimes {
    carry: [3 + 7 + 7, 3 + 13 + 7, 3 + 4 + 7],
    empty: [[0, 7, 8, 6], [7, 0, 13, 11], [8, 13, 0, 4], [6, 11, 4, 0]],
    extra_tanks: [[], [], [], []],
  }
}

test "the arm is timed to and from every extra tank" {
  times = OldModule.arm_times(with_tanks(row_of([(0, 9), (0, 9)]), [[9000], [7000, 4000]]))
  expect times.carry == [4, 4, 4] and times.extra_tanks == [[], [4], [5, 6], []]

  meters = [0, 1, 2, 3, 9, 7, 4]
  expect times.empty.map(row => row.map(time => Int(time)))
    == meters.map(a => meters.map(b => if a == b { 0 } else { (a - b).abs() + 1 }))
}

test "the old plan uses only the a tanks" {
  layout = row_of([(10, 20), (30, 40)])
  expect OldModule.plan(with_tanks(layout, [[9000], [7000, 4000]])) == OldModule.plan(layout)
}

test "the old planner and the checker allow for both the lift and the lowering" {
  layout = uneven_layout()
  moves: List<(Size, Int)> = [(0, 0), (1, 17 + 50), (2, 67 + 23 + 70)]
  expect OldModule.plan(layout) == plan_of(180, moves)
  expect OldModule.check(layout, plan_of(180, moves))
    == Measurements { soaks: steady([50, 70]), most_batches: 1, finished: 1, arm_busy: 60 }
  expect OldModule.check(layout, plan_of(179, moves)) fails Fault { problem: :arm_late, station: 0 }
}

test "travel allows for speeding up and braking, and is rounded up" {
  // This arm needs 5 s and 1,250 mm to reach full speed, and the same to stop.
  expect travel_time(500, 100, 0) == 0
  expect travel_time(500, 100, 400) == 4 and travel_time(500, 100, 401) == 5
  expect travel_time(500, 100, 2500) == 10
  expect travel_time(500, 100, 5000) == 15 and travel_time(500, 100, 5001) == 16
}

// Whether the arm can start, go this far and stop in so many seconds. This works from the time to
// the distance, where the C code goes the other way.
fn can_travel(speed: i128, acceleration: i128, distance: i128, seconds: i128) -> Bool {
  if acceleration * seconds <= 2 * speed { return 4 * distance <= acceleration * seconds * seconds }
  acceleration * distance <= speed * (acceleration * seconds - speed)
}

fn expect_least_travel_time(speed: PositiveAmount, acceleration: PositiveAmount, distance: Amount) {
  seconds = travel_time(speed, acceleration, distance)
  expect can_travel(speed, acceleration, distance, seconds)
  expect seconds == 0 or not can_travel(speed, acceleration, distance, seconds - 1)
}

test "a trip takes the fewest seconds that will do" (arm: Arm, distance: Amount) {
  expect_least_travel_time(arm.speed_mm_per_s, arm.acceleration_mm_per_s2, distance)
}

test "a short trip, where rounding matters most, takes the fewest seconds that will do" {
  (speed, acceleration) = (each(1, 2, 5, 12), each(1, 2, 3, 7))
  for distance in 0..200 { expect_least_travel_time(speed, acceleration, distance) }
}

test "the largest numbers don't overflow the arm's times" {
  most = 2_147_483_647
  expect travel_time(most, most, most) == 2
  expect travel_time(most, 1, most) == 92_682
  expect travel_time(1, most, most) == most + 1

  arm = Arm { speed_mm_per_s: 1, acceleration_mm_per_s2: 1, lift_s: most, lower_s: most }
  expect times_between(arm, 0, most, 0).carry[0] == 3 * most + 1
}

test "a detour is never quicker than the direct way" (arm: Arm, a: Amount, b: Amount, c: Amount) {
  times = times_between(arm, a, b, c)
  expect times.empty[0][2] <= times.empty[0][1] + times.empty[1][2]
  expect times.empty[0][1] < times.carry[0]
}

test "a detour is never quicker among stations that are close together" {
  baths =
    List.filled_by(30, i => Bath { name: "", position_mm: i + 1, shortest_s: 0, longest_s: 0 })
  arm = Arm {
    speed_mm_per_s: each(1, 2, 5, 12),
    acceleration_mm_per_s2: each(1, 2, 3, 7),
    lift_s: 1,
    lower_s: 1,
  }

  empty = OldModule.arm_times(Layout { arm, load_mm: 0, baths, unload_mm: 31 }).empty
  for from in empty {
    for via, first_leg in from {
      for to, direct in from { expect direct <= first_leg + empty[via][to] }
    }
  }
}

test "the old plan waits out each shortest soak, and then goes back" {
  expect OldModule.plan(row_of([(10, 20), (30, 40)])) == plan_of(56, [(0, 0), (1, 14), (2, 48)])
}

test "the checker measures the old plan" {
  layout = row_of([(10, 20), (30, 40)])
  expect OldModule.check(layout, OldModule.plan(layout))
    == Measurements { soaks: steady([10, 30]), most_batches: 1, finished: 1, arm_busy: 16 }
}

test "the checker passes every plan of the old planner" (layout: Layout) {
  expect OldModule.check(layout, OldModule.plan(layout)).soaks
    == steady(layout.baths.map(bath => Int(bath.shortest_s)))
}

// Bath 1 is filled at 4 and emptied at 14. Bath 2 is filled at 18, and emptied at 6 in the next
// cycle.
fn overlapping(period: Int) -> Plan { plan_of(period, [(0, 0), (2, 6), (1, 14)]) }

test "the checker follows a soak from one cycle into the next" {
  layout = row_of([(10, 20), (30, 40)])
  expect OldModule.check(layout, overlapping(42))
    == Measurements { soaks: steady([10, 30]), most_batches: 2, finished: 1, arm_busy: 20 }
  expect OldModule.check(layout, overlapping(52)).soaks == steady([10, 40])
  expect OldModule.check(layout, overlapping(41)) fails Fault { problem: :soak_short, station: 2 }
  expect OldModule.check(layout, overlapping(53)) fails Fault { problem: :soak_long, station: 2 }
}

test "the checker sees a late arm, inside a cycle or between two" {
  layout = row_of([(0, 99), (0, 99)])
  expect OldModule.check(layout, overlapping(21)).finished == 1
  expect OldModule.check(layout, overlapping(20)) fails Fault { problem: :arm_late, station: 0 }
  expect OldModule.check(layout, plan_of(42, [(0, 0), (2, 5), (1, 14)])) fails Fault {
    problem: :arm_late,
    station: 2,
  }
}

test "the checker sees a second batch in a bath, and one that's never taken out" {
  layout = row_of([(0, 50)])
  expect OldModule.check(layout, plan_of(40, [(0, 0), (0, 10), (1, 20)])) fails Fault {
    problem: :bath_full,
    station: 1,
  }

  expect OldModule.check(layout, plan_of(99, [(0, 0)])) fails Fault {
    problem: :soak_long,
    station: 1,
  }
}

test "the checker refuses moves that are outside the line or the cycle" {
  plan = each(
    plan_of(20, []),
    plan_of(20, [(0, 0), (2, 9)]),
    plan_of(20, [(0, -1), (1, 9)]),
    plan_of(20, [(0, 0), (1, 20)]),
    plan_of(Int.max_value(), [(0, 0), (1, 9)]),
  )
  expect OldModule.check(row_of([(0, 50)]), plan) fails Fault { problem: :malformed, .. }
}

// The bath's tanks are at 1 m and 5 m, and unloading is at 2 m. So a batch takes 4 s to carry into
// tank a and 4 s to carry out, and for tank b those take 8 s and 6 s.
fn twin_bath(shortest: Amount, longest: Amount) -> Layout {
  with_tanks(row_of([(shortest, longest)]), [[5000]])
}

test "the checker follows each batch through its own tank" {
  plan = plan_of(40, [(0, 0), (1, 20)], [using(2)])

  // The arm moves for 4 + 5 + 6 + 3 s in one cycle, and for 8 + 5 + 4 + 3 s in the other.
  expect OldModule.check(twin_bath(52, 56), plan) == Measurements {
    soaks: [Soaks { least: 52, most: 56 }],
    most_batches: 2,
    finished: 1,
    arm_busy: 19,
  }

  expect OldModule.check(twin_bath(53, 56), plan) fails Fault { problem: :soak_short, station: 1 }
  expect OldModule.check(twin_bath(52, 55), plan) fails Fault { problem: :soak_long, station: 1 }
}

test "the checker times each empty trip between the tanks that it really joins" {
  layout = twin_bath(0, 99)
  expect OldModule.check(layout, plan_of(22, [(0, 0), (1, 13)], [using(2)])).finished == 1
  expect OldModule.check(layout, plan_of(22, [(0, 0), (1, 12)], [using(2)])) fails Fault {
    problem: :arm_late,
    station: 1,
  }

  expect OldModule.check(layout, plan_of(21, [(0, 0), (1, 13)], [using(2)])) fails Fault {
    problem: :arm_late,
    station: 0,
  }
}

test "the checker sees a second batch in a tank that's never emptied" {
  var plan = plan_of(40, [(0, 0), (1, 20)], [using(2)])
  plan.moves[1].route.from_tanks = 1
  expect OldModule.check(twin_bath(0, 999), plan) fails Fault { problem: :bath_full, station: 1 }
}

test "the checker refuses tanks that a station doesn't have" {
  var plan = plan_of(40, [(0, 0), (1, 20)], [using(2)])
  edit route = plan.moves[each(0, 1)].route
  if each(true, false) { route.from_tanks += 1 } else { route.to_tanks += 1 }
  expect OldModule.check(twin_bath(0, 999), plan) fails Fault { problem: :malformed, .. }
}
