// Searches a line for its shortest cycle, or for one that keeps a given pace.
//
// A line with no extra tanks takes one pass over the orders of its moves (see pass.stet). A line
// that has some takes two, because spare tanks multiply the orders to try, and seldom help. The
// first pass allows no spare tank, and gets the whole budget. The second allows them, and gets only
// a share.
import ./cycle { Cycle }
import ./line { Line }
import ./pass { Gain, Outcome, has_no_timetable }
import ./periods { Periods }
import ./plan { Plan }
import ./timetable { can_be_retimed, is_out_of_reach, is_unbeaten }
import ./timing

// The most orders that a sweep keeps at a station. Only tests ask for fewer.
const default_widest_sweep = 8192

pub data Found {
  cycle: Cycle,
  is_shortest: Bool,  // Every other order has been ruled out, unless a detour is quicker.
  gains: List<Gain>,
}

// Looks for the shortest cycle, and keeps the old one unless it finds a shorter. `earlier_gains`
// give it a start, and have to come from searches that had at least this budget.
pub fn improve(
  old_cycle: Cycle,
  budget: Int,
  earlier_gains: [Gain] = [],
  widest_sweep: Int = default_widest_sweep,
) -> Found {
  claim result.cycle.line == old_cycle.line
  claim result.cycle.plan == old_cycle.plan or result.cycle.plan.period < old_cycle.plan.period
  claim every gain in result.gains { result.cycle.plan.period <= gain.plan.period }
  claim if result.is_shortest { is_unbeaten(result.cycle.line, result.cycle.plan.period) }

  (line, goal) = (old_cycle.line, Goal.shorter_than(old_cycle.plan.period))
  outcome = run_passes(line, goal, budget, earlier_gains, widest_sweep)
  cycle = if outcome.best_gain is some(best) { cycle_of(line, best.plan) } else { old_cycle }
  Found { cycle, is_shortest: outcome.has_tried_all, gains: outcome.gains }
}

pub type AtPace =
  | kept(Cycle)
  | ruled_out  // No order keeps the pace, unless a detour is quicker.
  | cut_short

// Looks for any cycle whose period is exactly `pace`.
pub fn keep_pace(
  line: Frozen<Line>,
  pace: Int,
  budget: Int,
  widest_sweep: Int = default_widest_sweep,
) -> AtPace {
  claim if result is :kept(cycle) { cycle.line == line and cycle.plan.period == pace }
  claim if result is :ruled_out { is_out_of_reach(line, pace) }

  outcome = run_passes(line, :at_pace(pace), budget, [], widest_sweep)
  if outcome.best_gain is some(best) { return :kept(cycle_of(line, best.plan)) }
  if outcome.has_tried_all { :ruled_out } else { :cut_short }
}

// Makes the plan's moves in their order, and between the same tanks, but at this pace.
pub fn retimed(line: Frozen<Line>, plan: Plan, pace: Int) -> Cycle? {
  claim if result is some(cycle) {
    cycle.line == line and cycle.plan.period == pace
  } else {
    not can_be_retimed(line, plan, pace)
  }

  order = plan.moves.map(move => move.route)
  var steps = 0
  paced = try timing.shortest_plan(line, order, Periods.exactly(pace), edit steps)
  cycle_of(line, paced)
}

fn cycle_of(line: Frozen<Line>, plan: Plan) -> Cycle {
  claim result.line == line and result.plan == plan

  Cycle.checked(line, plan) else panic("the search made an unsafe plan")
}

type Goal = shorter_than(Int) | at_pace(Int)

fn Goal.periods(self) -> Periods {
  match self {
    :shorter_than(period) => Periods { below: period }
    :at_pace(pace) => Periods.exactly(pace)
  }
}

// Makes the one or two passes that the line takes, and gives their outcome as if they were one.
fn run_passes(
  line: Frozen<Line>,
  goal: Goal,
  budget: Int,
  earlier_gains: [Gain],
  widest_sweep: Int,
) -> Outcome {
  claim result.answers(goal.periods())
  claim if result.has_tried_all { has_no_timetable(line, result.periods_left(goal.periods())) }

  wanted = goal.periods()
  if not line.layout.has_extra_tanks() {
    // There's no tank to spare, so allowing for them costs nothing.
    return pass.run(line, wanted, budget, earlier_gains, widest_sweep, may_spare: true)
  }

  first = pass.run(line, wanted, budget, earlier_gains, widest_sweep, may_spare: false)

  // Nothing beats a plan that keeps the pace with no spare tank.
  if goal is :at_pace(_) and first.best_gain is not none {
    return Outcome { ..first, has_tried_all: false }
  }

  share = budget_for_spares(goal, budget, first)
  second = pass.run(line, wanted, share, earlier_gains + first.gains, widest_sweep, may_spare: true)

  // The second pass may have stopped before it took up the first one's best.
  Outcome {
    best_gain: better_of(second.best_gain, first.best_gain),
    gains: first.gains + second.gains,
    steps: first.steps + second.steps,
    has_tried_all: second.has_tried_all,
  }
}

// The second pass's share of the budget. It must never shrink as the budget grows, or be more than
// the budget, or else more effort could give a longer cycle.
fn budget_for_spares(goal: Goal, budget: Int, first: Outcome) -> Int {
  least_share = budget / 16
  if not first.has_tried_all { return least_share }

  // If the first pass finished, the second may too, in a few times as many steps. A pace is worth
  // more patience, since being cut short means searching again with no pace.
  patience = match goal {
    :shorter_than(_) => 2
    :at_pace(_) => 8
  }

  min(budget, max(least_share, patience * first.steps))
}

// A tie goes to `holder`.
fn better_of(holder: Gain?, challenger: Gain?) -> Gain? {
  held = holder else return challenger
  if challenger is some(gain) and gain.beats(held) { challenger } else { holder }
}
