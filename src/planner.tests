// These go through Comparison.run, so that the old checker sees each cycle that the planner offers.
import ./comparison { Comparison }
import ./layout { Layout }
import ./old_module { OldModule }
import ./pass { steps_per_effort }
import ./periods { Periods }
import ./plan { Plan }
import ./samples { busy_layout, long_layout, plan_of, row_of, using, with_random_tanks, with_tanks }
import ./timing

fn period_at(layout: Layout, effort: Int) -> Int {
  Comparison.run(layout, effort * steps_per_effort).new_trial.cycle.plan.period
}

fn plan_at(layout: Layout, pace: Int, budget: Int = 1_000_000) -> Plan {
  comparison = Comparison.run(layout, budget, pace)
  expect comparison.verdict is :as_asked and comparison.new_trial.cycle.plan.period == pace
  comparison.new_trial.cycle.plan
}

// Whether the plan's moves can keep this pace, in their order and between the same tanks.
fn fits_pace(cycle: Cycle, pace: Int) -> Bool {
  var steps = 0
  order = cycle.plan.moves.map(move => move.route)
  timing.shortest_plan(cycle.line, order, Periods.exactly(pace), edit steps) is not none
}

// The shortest cycle

test "extra tanks change the cycle only to shorten it, wherever the search is cut short" {
  seed = each(0..12)
  a_only = busy_layout(seed, 7)
  for budget in [0, 100, 300, 1000, 3000, 10_000, 30_000, 100_000, 300_000] {
    without = Comparison.run(a_only, budget).new_trial.cycle.plan
    plan = Comparison.run(with_random_tanks(a_only, seed), budget).new_trial.cycle.plan
    expect plan == without or plan.period < without.period
  }
}

test "a cycle with only the a tanks is called the shortest only if it is, whichever search found it" {
  // The extra tank is too far away to be of use.
  a_only = busy_layout(each(0..6), 6)
  layout = with_tanks(a_only, [[], [], [], [], [], [9_000_000]])
  shortest = Comparison.run(a_only, 100_000_000).new_trial.cycle.plan.period
  for budget in 0..40_000 by 500 {
    comparison = Comparison.run(layout, budget)
    (plan, without) =
      (comparison.new_trial.cycle.plan, Comparison.run(a_only, budget).new_trial.cycle.plan)
    expect plan.pattern_cycles() == 1 and (plan == without or plan.period < without.period)
    expect plan.period == shortest or comparison.verdict is :cut_short
  }
}

test "more effort never gives a longer cycle, and nor do extra tanks" {
  set_time_limit(120s)
  seed = each(0..24)
  layout = if seed % 4 == 0 {
    with_random_tanks(busy_layout(seed, 18), seed)
  } else {
    long_layout(seed)
  }

  var previous = Int.max_value()
  for effort in [1, 2, 3, 5, 8, 12] {
    period = period_at(layout, effort)
    expect period <= previous and period <= period_at(layout.without_extra_tanks(), effort)
    previous = period
  }
}

// A pace

test "a pace is kept, or is missed for a reason" {
  layout = row_of([(10, 20), (30, 40)])
  expect plan_at(layout, 45) == plan_of(45, [(0, 0), (2, 6), (1, 14)])
  expect plan_at(layout, 40) fails MissedPace { pace: 40, reason: :ruled_out, .. }
  expect plan_at(layout, 45, budget: 1) fails MissedPace { pace: 45, reason: :cut_short, .. }
}

test "the old cycle keeps its own pace with no search, and no slower pace is offered" (
  any_layout: Layout,
) {
  old_plan = OldModule.plan(any_layout)
  expect plan_at(any_layout, old_plan.period, budget: 0) == old_plan
  expect plan_at(any_layout, old_plan.period + 1) fails MissedPace { reason: :longer_than_old, .. }
}

test "extra tanks keep a pace that's ruled out without them" {
  a_only = row_of([(91, 94)])
  expect plan_at(a_only, 53) fails MissedPace { reason: :ruled_out, .. }
  expect plan_at(with_tanks(a_only, [[4000]]), 53) == plan_of(53, [(0, 0), (1, 45)], [using(2)])
}

test "extra tanks don't change a cycle that keeps the pace without them, at any effort" {
  seed = each(0..6)
  a_only = busy_layout(seed, 6)
  var kept = 0
  for pace in 1..OldModule.plan(a_only).period by 17 {
    for budget in [300, 1000, 3000, 100_000] {
      without = plan_at(a_only, pace, budget) catch MissedPace(_) { continue }
      expect plan_at(with_random_tanks(a_only, seed), pace, budget) == without
      kept += 1
    }
  }

  expect kept > 0
}

// Retiming

test "a pace is kept if the unpaced cycle can be retimed to it, at that effort or a lower one" {
  set_time_limit(120s)
  layout = each(long_layout(each(0..8)), long_layout(each(8..12)).without_extra_tanks())
  var paces = List<Int>()
  for budget in [steps_per_effort, 3 * steps_per_effort] {
    unpaced = Comparison.run(layout, budget).new_trial.cycle
    period = unpaced.plan.period
    paces.extend([period, period + 3, period + 40].filter(pace => fits_pace(unpaced, pace)))
    expect paces.has(period)
    for pace in paces { _ = plan_at(layout, pace, budget) }
  }
}

test "extra tanks don't change a cycle that's retimed without them" {
  set_time_limit(120s)
  (layout, budget) = (long_layout(each(0..12)), steps_per_effort)
  a_only = layout.without_extra_tanks()
  pace = period_at(a_only, 1)
  expect plan_at(layout, pace, budget) == plan_at(a_only, pace, budget)
}
