import random
import ./layout { Amount, Bath, Layout, TankCount }
import ./old_module { OldModule }
import ./samples {
  busy_layout, every_order, example, order_of, passes_old_checker, random_layout, row_of, using,
  with_random_tanks,
}
import ./tank_use { TankUse }

fn searched(
  layout: Layout,
  budget: Int = 100_000_000,
  widest_sweep: Int = default_widest_sweep,
) -> Found {
  old_cycle = Cycle.checked(Frozen.of(Line.timed(layout)), OldModule.plan(layout))
    else panic("the old plan is safe")

  found = improve(old_cycle, budget, widest_sweep: widest_sweep)
  expect passes_old_checker(layout, found.cycle.plan)
  found
}

test "the example keeps several batches soaking" {
  rca_clean = layout.parse(example)
  found = searched(rca_clean)
  expect found.is_shortest and found.cycle.plan.period == 309
  expect OldModule.check(rca_clean, found.cycle.plan).most_batches == 7
}

test "the old plan is kept where the arm can never leave a batch" {
  dips = row_of([(3, 4), (3, 4), (3, 4)])
  found = searched(dips)
  expect found.is_shortest and found.cycle.plan == OldModule.plan(dips)
}

test "a search that's cut short gives a safe cycle, and doesn't call it the shortest" {
  rca_clean = layout.parse(example)
  widest_sweep = each(0, 4, default_widest_sweep)
  var previous = OldModule.plan(rca_clean).period
  for budget in 0..60_000 by 500 {
    found = searched(rca_clean, budget, widest_sweep)
    expect found.cycle.plan.period <= previous
    expect found.cycle.plan.period == 309 or not found.is_shortest
    previous = found.cycle.plan.period
  }

  expect previous == 309
}

test "any line gets a safe cycle" (any_layout: Layout) {
  expect searched(any_layout, 100_000).cycle.plan.period <= OldModule.plan(any_layout).period
}

// A slow model of whether the moves can be made in this order and period. gaps[a][b] is the least
// time from the start of move a to that of move b, and no move can have to start after itself.
fn is_possible(layout: Layout, times: old_module.ArmTimes, order: [Size], period: Int) -> Bool {
  var gaps = List.filled(order.size, List.filled(order.size, 0))
  for a_place, a in order {
    for b_place, b in order {
      gaps[a][b] = times.carry[a]
        + times.empty[a + 1][b]
        - if a_place < b_place { 0 } else { period }
    }
  }

  for from, bath in layout.baths {
    to = from + 1
    wait = if (order.find(Size(from)) else 0) < (order.find(Size(to)) else 0) { 0 } else { period }

    gaps[from][to] = max(gaps[from][to], times.carry[from] + bath.shortest_s - wait)
    gaps[to][from] = max(gaps[to][from], wait - times.carry[from] - bath.longest_s)
  }

  for via in order {
    for a in order {
      for b in order { gaps[a][b] = max(gaps[a][b], gaps[a][via] + gaps[via][b]) }
    }
  }

  order.all(a => gaps[a][a] <= 0)
}

test "no order works with any shorter period, by a slow model" {
  (seed, bath_count) = (each(0..20), each(1..5))
  small = each(random_layout(seed, bath_count), busy_layout(seed, bath_count))
  times = OldModule.arm_times(small)
  orders = every_order(small.baths.size + 1)
  found = searched(small)
  expect found.is_shortest
  for period in 1..=found.cycle.plan.period {
    expect orders.any(order => is_possible(small, times, order, period))
      == (period == found.cycle.plan.period)
  }
}

test "dropping orders early loses no better one, among all 5,040 for seven baths" {
  seed = each(0..30)
  seven = each(random_layout(seed, 7), busy_layout(seed, 7))
  found = searched(seven)
  depth_first = searched(seven, widest_sweep: 0)
  expect found.is_shortest and depth_first.is_shortest
  expect depth_first.cycle.plan.period == found.cycle.plan.period

  var steps = 0
  for order in every_order(8) {
    expect timing.shortest_plan(
      found.cycle.line,
      order_of(order),
      Periods { below: found.cycle.plan.period },
      edit steps,
    ) is none
  }
}

test "going depth first finds the same period as sweeping, where a move has many places" {
  // With the last two seeds, keeping only six of the places loses the shortest cycle.
  ten = busy_layout(each(each(0..30), 154, 208), 10)
  found = searched(ten)
  depth_first = searched(ten, widest_sweep: 0)
  expect found.is_shortest and depth_first.is_shortest
  expect depth_first.cycle.plan.period == found.cycle.plan.period
}

// Extra tanks stand anywhere, and the baths that have them are the slow ones.
fn layout_with_tanks(seed: Int, bath_count: Size, most_extras: Int) -> Layout {
  a_only = if seed % 2 == 0 {
    random_layout(seed, bath_count)
  } else {
    busy_layout(seed, bath_count)
  }

  var layout = with_random_tanks(a_only, seed, most_extras)
  for edit bath in layout.baths {
    more = (seed % 5 + 1) * 8 * bath_count * bath.extra_tanks_mm.size
    bath = Bath {
      ..bath,
      shortest_s: Amount(bath.shortest_s + more),
      longest_s: Amount(bath.longest_s + more),
    }
  }

  layout
}

// Each answer has a use for every bath.
fn every_use_of_tanks(layout: Layout) -> List<List<TankUse>> {
  var choices: List<List<TankUse>> = [[]]
  for bath in layout.baths {
    for uses in replace(edit choices, []) {
      for tanks in 1..=bath.extra_tanks_mm.size + 1 {
        for spares in 0..tanks { choices.push(uses + [using(TankCount(tanks), spares)]) }
      }
    }
  }

  choices
}

fn spares_in(uses: [TankUse]) -> Int { uses.sum(use => use.tanks - use.needed) }

// A slow model of the least time from the start of the move out of station a to that of the move
// out of b, which is `rounds` cycles later. It's the worst of twelve cycles, which cover every
// turn.
fn worst_changeover(line: Line, uses: [TankUse], lags: [Int], a: Int, b: Int, rounds: Int) -> Int {
  times = List.filled_by(12, cycle => {
    from = model_stop(line, uses, a + 1, cycle - lags[a])
    to = model_stop(line, uses, b, cycle + rounds - lags[b])
    model_carry(line, uses, a, cycle - lags[a]) + line.times.empty[from][to]
  })

  times.max() else panic("there are twelve")
}

fn model_stop(line: Line, uses: [TankUse], station: Int, batch: Int) -> Int {
  stops = [Size(station)] + line.times.extra_tanks[station]
  stops[batch.floor_mod(uses.get(station - 1)?.tanks else 1)]
}

fn model_carry(line: Line, uses: [TankUse], station: Int, batch: Int) -> Int {
  (from, to) = (model_stop(line, uses, station, batch), model_stop(line, uses, station + 1, batch))
  line.layout.arm.lift_s + line.times.empty[from][to] + line.layout.arm.lower_s
}

// Like `is_possible`, with so many tanks in use in each bath. Returns the periods that work.
fn periods_by_model(line: Line, order: [Size], uses: [TankUse], most: Int) -> List<Int> {
  places = List.filled_by(order.size, station => order.find(station) else panic("it has them all"))
  var lags = List.filled(order.size, 0)
  for from, use in uses {
    lags[from + 1] = lags[from] + use.needed - Int(places[from] < places[from + 1])
  }

  changeovers = List.filled_by(order.size, a => {
    List.filled_by(
      order.size,
      b => worst_changeover(line, uses, lags, a, b, Int(places[a] >= places[b])),
    )
  })

  carries = List.filled_by(
    uses.size,
    from => List.filled_by(12, batch => model_carry(line, uses, from, batch)),
  )
  var periods = List<Int>()
  for period in 1..=most {
    var gaps = copy changeovers
    for a in order {
      for b in order { gaps[a][b] -= Int(places[a] >= places[b]) * period }
    }

    for from, bath in line.layout.baths {
      wait = (lags[from + 1] - lags[from]) * period
      for carry in carries[from] {
        gaps[from][from + 1] = max(gaps[from][from + 1], carry + bath.shortest_s - wait)
        gaps[from + 1][from] = max(gaps[from + 1][from], wait - carry - bath.longest_s)
      }
    }

    for via in order {
      for a in order {
        for b in order { gaps[a][b] = max(gaps[a][b], gaps[a][via] + gaps[via][b]) }
      }
    }

    if order.all(a => gaps[a][a] <= 0) { periods.push(period) }
  }

  periods
}

fn every_period_by_model(line: Line, most: Int) -> List<Int> {
  every_order(line.move_count()).flat_map(order => {
    every_use_of_tanks(line.layout).flat_map(uses => periods_by_model(line, order, uses, most))
  })
}

test "no order works with any shorter period and any numbers of tanks, by a slow model" {
  small = layout_with_tanks(each(0..50), each(1..4), 3)
  found = searched(small)
  period = found.cycle.plan.period
  expect found.is_shortest and every_period_by_model(found.cycle.line, period).min() == period
}

test "dropping orders early loses no better one, among all for five baths with extra tanks" {
  set_time_limit(120s)
  five = layout_with_tanks(each(0..50), 5, each(1, 3))
  found = searched(five)
  depth_first = searched(five, widest_sweep: 0)
  expect found.is_shortest and depth_first.is_shortest
  expect depth_first.cycle.plan.period == found.cycle.plan.period

  var steps = 0
  for uses in every_use_of_tanks(five) {
    for stations in every_order(6) {
      (line, order) = (found.cycle.line, order_of(stations, uses))
      expect timing.shortest_plan(
        line,
        order,
        Periods { below: found.cycle.plan.period },
        edit steps,
      ) is none
    }
  }
}

test "the lines in those tests need every number of tanks" {
  var counts = Set<Int>()
  for seed in 0..50 {
    for move in searched(layout_with_tanks(seed, 3, 3)).cycle.plan.moves {
      counts.add(move.route.to_tanks)
    }
  }

  expect counts.size == 4
}

fn paced(
  line: Frozen<Line>,
  pace: Int,
  budget: Int = 100_000_000,
  widest_sweep: Int = default_widest_sweep,
) -> AtPace {
  outcome = keep_pace(line, pace, budget, widest_sweep)
  if outcome is :kept(cycle) {
    expect cycle.plan.period == pace and passes_old_checker(line.layout, cycle.plan)
  }

  outcome
}

// Tries every pace up to the old period, by sweeping and by going depth first.
fn expect_paces(line: Frozen<Line>, is_expected: fn(Int) -> Bool) {
  for pace in 1..=OldModule.plan(line.layout).period {
    for widest_sweep in [0, default_widest_sweep] {
      outcome = paced(line, pace, widest_sweep: widest_sweep)
      expect if is_expected(pace) { outcome is :kept(_) } else { outcome is :ruled_out }
    }
  }
}

test "a line that keeps one pace may fail at a slower one" {
  // A batch leaves bath 2 at 48 s. If batches overlap, that has to be 6 or 7 s into the next cycle.
  line = Frozen.of(Line.timed(row_of([(10, 10), (30, 30)])))
  expect_paces(line, pace => pace is 41 | 42 | 56)
}

test "a pace is kept if some order works with it, and else is ruled out, by a slow model" {
  (seed, bath_count) = (each(0..12), each(1..5))
  small = each(random_layout(seed, bath_count), busy_layout(seed, bath_count))
  line = Frozen.of(Line.timed(small))
  orders = every_order(line.move_count())
  expect_paces(line, pace => orders.any(order => is_possible(small, line.times, order, pace)))
}

test "a pace is ruled out only if no numbers of tanks work with it, by a slow model" {
  small = layout_with_tanks(each(0..30), each(1..4), 3)
  line = Frozen.of(Line.timed(small))
  possible = Set.of(every_period_by_model(line, OldModule.plan(small).period))
  expect_paces(line, pace => possible.has(pace))
}

test "a search that's cut short doesn't rule out a pace that can be kept" {
  line = Frozen.of(Line.timed(layout.parse(example)))
  (pace, widest_sweep) = (each(309, 360), each(0, 4, default_widest_sweep))
  expect paced(line, pace, 0, widest_sweep) is :cut_short
  for budget in 0..60_000 by 500 {
    expect paced(line, pace, budget, widest_sweep) is not :ruled_out
  }

  expect paced(line, pace, 60_000, widest_sweep) is :kept(_)
}

test "the search stops once it has kept the pace" {
  // There are far too many orders of 31 moves to try them all.
  line = Frozen.of(Line.timed(row_of(List.filled(30, (Amount(40), Amount(9000))))))
  expect paced(line, 1000, Int.max_value(), each(0, default_widest_sweep)) is :kept(_)
}

// Each bath needs the time from a batch's lift toward it to its lift out, in cycles, rounded up.
fn spare_tanks(plan: Plan) -> Int {
  moves = plan.moves.sorted_by(move => move.route.station)
  lifts = moves.map(move => move.start + move.route.lag * plan.period)
  var spares = 0
  for bath in 1..moves.size {
    spares += moves[bath].route.from_tanks - (lifts[bath] - lifts[bath - 1]).ceil_div(plan.period)
  }

  spares
}

// A row of baths with their extra tanks beside them, and limits so tight that it matters whether
// every trip is equally long.
fn layout_for_spares(seed: Int) -> Layout {
  var rng = random.new(u64(seed)), layout = row_of([(0, 0), (0, 0), (0, 0)]), position_mm = 1000
  for edit bath in layout.baths {
    extra_tanks_mm = List.filled_by(1 + rng.below(2), i => Amount(position_mm + 1000 * (i + 1)))
    shortest_s = if rng.below(2) == 0 { rng.below(20) } else { 60 + rng.below(60) }
    bath = Bath {
      ..bath,
      position_mm,
      extra_tanks_mm,
      shortest_s,
      longest_s: shortest_s + rng.below(3) * rng.below(5),
    }

    position_mm += 1000 * (extra_tanks_mm.size + 1)
  }

  Layout { ..layout, unload_mm: position_mm }
}

test "the shortest cycle, and each paced one, has the fewest spare tanks, by a slow model" {
  set_time_limit(120s)
  var counts_seen = Set<Int>()
  for seed in 0..30 {
    found = searched(layout_for_spares(seed))
    (line, plan) = (found.cycle.line, found.cycle.plan)
    var fewest = Map<Int, Int>()
    for uses in every_use_of_tanks(line.layout).sorted_by(uses => -spares_in(uses)) {
      for order in every_order(line.move_count()) {
        for period in periods_by_model(line, order, uses, plan.period + 40) {
          fewest[period] = spares_in(uses)
        }
      }
    }

    expect found.is_shortest and fewest.keys().min() == plan.period
    expect fewest.get(plan.period) == spare_tanks(plan)
    counts_seen.add(spare_tanks(plan))
    for pace in 1..=plan.period + 40 {
      match paced(line, pace) {
        :kept(cycle) => expect fewest.get(pace) == spare_tanks(cycle.plan)
        :ruled_out => expect not fewest.has(pace)
        :cut_short => panic("the search finishes on three baths")
      }
    }
  }

  expect [0, 1, 2].all(count => counts_seen.has(count))
}
