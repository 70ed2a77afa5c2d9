import ./cycle { Cycle }
import ./layout { Amount, Layout }
import ./old_module { OldModule }
import ./samples {
  four_tanks_each, order_of, passes_old_checker, plan_of, row_of, using, with_tanks,
}
import ./tank_use { TankUse }

fn timed(
  layout: Layout,
  stations: [Size],
  wanted: Periods = Periods {},
  uses: [TankUse] = [],
) -> Plan? {
  var steps = 0
  shortest_plan(Line.timed(layout), order_of(stations, uses), wanted, edit steps)
}

test "moves in process order give the old plan" (layout: Layout) {
  order: List<Size> = List.filled_by(layout.baths.size + 1, station => station)
  expect timed(layout, order) == OldModule.plan(layout)
}

test "a soak that crosses into the next cycle sets the period" {
  expect timed(row_of([(10, 20), (30, 40)]), [0, 2, 1]) == plan_of(41, [(0, 0), (2, 7), (1, 14)])
}

test "the period stays in the range that's asked for" {
  layout = row_of([(10, 20), (30, 40)])
  expect timed(layout, [0, 2, 1], Periods { below: 42 })?.period == 41
  expect timed(layout, [0, 2, 1], Periods { below: 41 }) is none
  expect timed(layout, [0, 2, 1], Periods { at_least: 45 })?.period == 45
}

test "an order has no plan if a short soak would be left too long" {
  // The arm needs 9 s to leave bath 1, empty bath 2 and come back.
  expect timed(row_of([(0, 9), (30, 40)]), [0, 2, 1]) is not none
  expect timed(row_of([(0, 8), (30, 40)]), [0, 2, 1]) is none
}

test "an order may leave out the end of the line" {
  expect timed(row_of([(10, 20), (30, 40)]), [0, 1]) == plan_of(21, [(0, 0), (1, 14)])
}

// Tries every timing of three moves, with the shortest periods first.
fn shortest_period_by_trial(
  layout: Layout,
  order: [Size],
  below: Int,
  uses: [TankUse] = [],
) -> Int? {
  timed_line = Frozen.of(Line.timed(layout))
  for period in 1..below {
    for third in 0..period {
      for second in 0..third {
        plan = plan_of(period, [(0, 0), (order[1], second), (order[2], third)], uses)
        if Cycle.checked(timed_line, plan) is not none { return period }
      }
    }
  }

  none
}

test "timing an order finds the same period as trying every start" {
  layout =
    row_of([each((0, 8), (0, 9), (12, 12), (15, 20)), each((0, 8), (0, 9), (11, 11), (18, 25))])
  order: List<Size> = each([0, 1, 2], [0, 2, 1])
  plan = timed(layout, order, Periods { below: 50 })
  expect plan?.period == shortest_period_by_trial(layout, order, 50)
  if plan is some(found) { expect passes_old_checker(layout, found) }
}

test "a soak may last several cycles, and every batch's has to be in its limits" {
  // A batch takes 4 s to reach tank a, and 7 s to reach tank b. It's 8 s from a lift out of tank b
  // until the arm is back at loading.
  expect timed(with_tanks(row_of([(91, 94)]), [[4000]]), [0, 1], uses: [using(2)])
    == plan_of(53, [(0, 0), (1, 45)], [using(2)])
  expect timed(with_tanks(row_of([(91, 93)]), [[4000]]), [0, 1], uses: [using(2)]) is none
}

test "timing an order finds the same period as trying every start, with any numbers of tanks" {
  uses = [using(each(1, 2, 3, 4)), using(each(1, 2, 3, 4))]
  slack = each(3, 20)
  soaks = uses.map(use => (Amount(36 * use.tanks - 25), Amount(36 * use.tanks - 25 + slack)))
  layout = four_tanks_each(soaks)
  order: List<Size> = each([0, 1, 2], [0, 2, 1])
  plan = timed(layout, order, Periods { below: 50 }, uses)
  expect plan?.period == shortest_period_by_trial(layout, order, 50, uses)
  if plan is some(found) { expect passes_old_checker(layout, found) }
}
