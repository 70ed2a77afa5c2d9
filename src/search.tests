import ./layout { Amount, Layout }
import ./old_module { OldModule }
import ./samples {
  busy_layout, every_order, example, layout_for_spares, layout_with_tanks, order_of,
  passes_old_checker, random_layout, row_of,
}
import ./slow_model {
  every_period_by_model, every_use_of_tanks, is_possible, periods_by_model, spare_tanks, spares_in,
}

fn searched(
  layout: Layout,
  budget: Int = 100_000_000,
  widest_sweep: Int = default_widest_sweep,
) -> Found {
  old_cycle = Cycle.checked(Frozen.of(Line.timed(layout)), OldModule.plan(layout))
    else panic("the old plan is safe")

  found = improve(old_cycle, budget, widest_sweep: widest_sweep)
  expect passes_old_checker(layout, found.cycle.plan)
  found
}

fn paced(
  line: Frozen<Line>,
  pace: Int,
  budget: Int = 100_000_000,
  widest_sweep: Int = default_widest_sweep,
) -> AtPace {
  outcome = keep_pace(line, pace, budget, widest_sweep)
  if outcome is :kept(cycle) {
    expect cycle.plan.period == pace and passes_old_checker(line.layout, cycle.plan)
  }

  outcome
}

// Tries every pace up to the old period, by sweeping and by going depth first.
fn expect_paces(line: Frozen<Line>, is_expected: fn(Int) -> Bool) {
  for pace in 1..=OldModule.plan(line.layout).period {
    for widest_sweep in [0, default_widest_sweep] {
      outcome = paced(line, pace, widest_sweep: widest_sweep)
      expect if is_expected(pace) { outcome is :kept(_) } else { outcome is :ruled_out }
    }
  }
}

// The shortest cycle

test "the example keeps several batches soaking" {
  rca_clean = layout.parse(example)
  found = searched(rca_clean)
  expect found.is_shortest and found.cycle.plan.period == 309
  expect OldModule.check(rca_clean, found.cycle.plan).most_batches == 7
}

test "the old plan is kept where the arm can never leave a batch" {
  dips = row_of([(3, 4), (3, 4), (3, 4)])
  found = searched(dips)
  expect found.is_shortest and found.cycle.plan == OldModule.plan(dips)
}

test "any line gets a safe cycle" (any_layout: Layout) {
  expect searched(any_layout, 100_000).cycle.plan.period <= OldModule.plan(any_layout).period
}

test "a search that's cut short gives a safe cycle, and doesn't call it the shortest" {
  rca_clean = layout.parse(example)
  widest_sweep = each(0, 4, default_widest_sweep)
  var previous = OldModule.plan(rca_clean).period
  for budget in 0..60_000 by 500 {
    found = searched(rca_clean, budget, widest_sweep)
    expect found.cycle.plan.period <= previous
    expect found.cycle.plan.period == 309 or not found.is_shortest
    previous = found.cycle.plan.period
  }

  expect previous == 309
}

test "no order works with any shorter period, by a slow model" {
  (seed, bath_count) = (each(0..20), each(1..5))
  small = each(random_layout(seed, bath_count), busy_layout(seed, bath_count))
  times = OldModule.arm_times(small)
  orders = every_order(small.baths.size + 1)
  found = searched(small)
  expect found.is_shortest
  for period in 1..=found.cycle.plan.period {
    expect orders.any(order => is_possible(small, times, order, period))
      == (period == found.cycle.plan.period)
  }
}

test "no order works with any shorter period and any numbers of tanks, by a slow model" {
  small = layout_with_tanks(each(0..50), each(1..4), 3)
  found = searched(small)
  period = found.cycle.plan.period
  expect found.is_shortest and every_period_by_model(found.cycle.line, period).min() == period
}

test "the shortest cycles of the sample lines with extra tanks use every number of tanks" {
  var counts = Set<Int>()
  for seed in 0..50 {
    for move in searched(layout_with_tanks(seed, 3, 3)).cycle.plan.moves {
      counts.add(move.route.to_tanks)
    }
  }

  expect counts.size == 4
}

// Dropping orders early

test "dropping orders early loses no better one, among all 5,040 orders for seven baths" {
  seed = each(0..30)
  seven = each(random_layout(seed, 7), busy_layout(seed, 7))
  found = searched(seven)
  depth_first = searched(seven, widest_sweep: 0)
  expect found.is_shortest and depth_first.is_shortest
  expect depth_first.cycle.plan.period == found.cycle.plan.period

  var steps = 0
  for order in every_order(8) {
    expect timing.shortest_plan(
      found.cycle.line,
      order_of(order),
      Periods { below: found.cycle.plan.period },
      edit steps,
    ) is none
  }
}

test "dropping orders early loses no better one, among all the orders for five baths with extra tanks" {
  set_time_limit(120s)
  five = layout_with_tanks(each(0..50), 5, each(1, 3))
  found = searched(five)
  depth_first = searched(five, widest_sweep: 0)
  expect found.is_shortest and depth_first.is_shortest
  expect depth_first.cycle.plan.period == found.cycle.plan.period

  var steps = 0
  for uses in every_use_of_tanks(five) {
    for stations in every_order(6) {
      (line, order) = (found.cycle.line, order_of(stations, uses))
      expect timing.shortest_plan(
        line,
        order,
        Periods { below: found.cycle.plan.period },
        edit steps,
      ) is none
    }
  }
}

test "going depth first finds the same period as sweeping, where a move has many places" {
  // With the last two seeds, keeping only six of the places loses the shortest cycle.
  ten = busy_layout(each(each(0..30), 154, 208), 10)
  found = searched(ten)
  depth_first = searched(ten, widest_sweep: 0)
  expect found.is_shortest and depth_first.is_shortest
  expect depth_first.cycle.plan.period == found.cycle.plan.period
}

// A pace

test "a line that keeps one pace may fail at a slower one" {
  // A batch leaves bath 2 at 48 s. If batches overlap, that has to be 6 or 7 s into the next cycle.
  line = Frozen.of(Line.timed(row_of([(10, 10), (30, 30)])))
  expect_paces(line, pace => pace is 41 | 42 | 56)
}

test "the search stops once it has kept the pace" {
  // There are far too many orders of 31 moves to try them all.
  line = Frozen.of(Line.timed(row_of(List.filled(30, (Amount(40), Amount(9000))))))
  expect paced(line, 1000, Int.max_value(), each(0, default_widest_sweep)) is :kept(_)
}

test "a search that's cut short doesn't rule out a pace that can be kept" {
  line = Frozen.of(Line.timed(layout.parse(example)))
  (pace, widest_sweep) = (each(309, 360), each(0, 4, default_widest_sweep))
  expect paced(line, pace, 0, widest_sweep) is :cut_short
  for budget in 0..60_000 by 500 {
    expect paced(line, pace, budget, widest_sweep) is not :ruled_out
  }

  expect paced(line, pace, 60_000, widest_sweep) is :kept(_)
}

test "a pace is kept if some order works with it, and else is ruled out, by a slow model" {
  (seed, bath_count) = (each(0..12), each(1..5))
  small = each(random_layout(seed, bath_count), busy_layout(seed, bath_count))
  line = Frozen.of(Line.timed(small))
  orders = every_order(line.move_count())
  expect_paces(line, pace => orders.any(order => is_possible(small, line.times, order, pace)))
}

test "a pace is ruled out only if no numbers of tanks work with it, by a slow model" {
  small = layout_with_tanks(each(0..30), each(1..4), 3)
  line = Frozen.of(Line.timed(small))
  possible = Set.of(every_period_by_model(line, OldModule.plan(small).period))
  expect_paces(line, pace => possible.has(pace))
}

// Spare tanks

test "the shortest cycle, and each paced one, has the fewest spare tanks, by a slow model" {
  set_time_limit(120s)
  var counts_seen = Set<Int>()
  for seed in 0..30 {
    found = searched(layout_for_spares(seed))
    (line, plan) = (found.cycle.line, found.cycle.plan)
    var fewest = Map<Int, Int>()
    for uses in every_use_of_tanks(line.layout).sorted_by(uses => -spares_in(uses)) {
      for order in every_order(line.move_count()) {
        for period in periods_by_model(line, order, uses, plan.period + 40) {
          fewest[period] = spares_in(uses)
        }
      }
    }

    expect found.is_shortest and fewest.keys().min() == plan.period
    expect fewest.get(plan.period) == spare_tanks(plan)
    counts_seen.add(spare_tanks(plan))
    for pace in 1..=plan.period + 40 {
      match paced(line, pace) {
        :kept(cycle) => expect fewest.get(pace) == spare_tanks(cycle.plan)
        :ruled_out => expect not fewest.has(pace)
        :cut_short => panic("the search finishes on three baths")
      }
    }
  }

  expect [0, 1, 2].all(count => counts_seen.has(count))
}
