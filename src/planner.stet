// The new planner. It chooses which searches to make for a line, and which of their cycles to
// offer.
import ./cycle { Cycle }
import ./line { Line }
import ./old_module { Disagreement }
import ./search { Found }
import ./timetable { can_be_retimed, every_cycle_has_a_timetable, is_out_of_reach, is_unbeaten }

pub type Reason = ruled_out | cut_short | longer_than_old

// There's no cycle to offer at the pace that was asked for.
pub type MissedPace {
  pub readonly old_cycle: Cycle,
  pub readonly pace: Int,
  pub readonly reason: Reason,
}
  claim (@reason is :longer_than_old) == (@pace > @old_cycle.plan.period)
  claim if @reason is :ruled_out {
    @old_cycle.line.has_no_quicker_detour() and is_out_of_reach(@old_cycle.line, @pace)
  }

// If a pace is called ruled out, no planner could make a safe cycle that keeps it.
pub proof fn no_cycle_keeps_pace(missed: MissedPace, other: Cycle) {
  require missed.reason is :ruled_out, other.line == missed.old_cycle.line

  claim other.plan.period != missed.pace

  every_cycle_has_a_timetable(other)
}

// The line was searched without its extra tanks, with the whole budget. The new cycle is the one
// that this found, unless it's strictly shorter.
pub spec fn is_no_worse_for_tanks(old_cycle: Cycle, new_cycle: Cycle, budget: Int) -> Bool {
  any search.improve(start, given, _, _) returned plain {
    start.line.layout == old_cycle.line.layout.without_extra_tanks()
      and start.plan == old_cycle.plan
      and given == budget
      and (new_cycle.plan == plain.cycle.plan or new_cycle.plan.period < plain.cycle.plan.period)
  }
}

pub spec fn is_shortest_found(cycle: Cycle) -> Bool {
  every search.improve(_, _, _, _) returned found { cycle.plan.period <= found.cycle.plan.period }
}

// The new cycle is the old one, or else the line was searched for this pace without its extra
// tanks, with the whole budget. If that found a cycle, it's the new one.
pub spec fn avoids_extra_tanks(old_cycle: Cycle, new_cycle: Cycle, budget: Int) -> Bool {
  new_cycle.plan == old_cycle.plan or any search.keep_pace(line, pace, given, _) returned plain {
    line.layout == old_cycle.line.layout.without_extra_tanks()
      and pace == new_cycle.plan.period
      and given == budget
      and if plain is :kept(cycle) { new_cycle.plan == cycle.plan }
  }
}

// The line was searched as it is with no pace, and the cycle that this gave can't be retimed to
// keep the pace.
pub spec fn has_tried_retiming(old_cycle: Cycle, pace: Int, budget: Int) -> Bool {
  any search_unpaced(start, given) returned found {
    start == old_cycle
      and given == budget
      and not can_be_retimed(old_cycle.line, found.cycle.plan, pace)
  }
}

pub fn search_unpaced(old_cycle: Cycle, budget: Int) -> Found {
  if old_cycle.line.layout.has_extra_tanks() { return improve_with_tanks(old_cycle, budget) }
  search.improve(old_cycle, budget)
}

// Extra tanks give a search more to try, so one that's cut short could do worse with them. So the
// line is first searched as if it had none, and then a second search has to beat that cycle.
fn improve_with_tanks(old_cycle: Cycle, budget: Int) -> Found {
  claim if succeeds {
    result.cycle.line == old_cycle.line
      and result.cycle.plan.period <= old_cycle.plan.period
      and is_no_worse_for_tanks(old_cycle, result.cycle, budget)
      and is_shortest_found(result.cycle)
      and if result.is_shortest { is_unbeaten(result.cycle.line, result.cycle.plan.period) }
  }

  plain = search.improve(without_extra_tanks(old_cycle), budget)
  found = search.improve(old_cycle, budget, plain.gains)
  is_shorter = found.cycle.plan.period < plain.cycle.plan.period
  Found {
    cycle: if is_shorter { found.cycle } else { with_extra_tanks(old_cycle.line, plain.cycle) },
    is_shortest: found.is_shortest,
    gains: plain.gains + found.gains,
  }
}

pub fn cycle_at_pace(old_cycle: Cycle, pace: Int, budget: Int) -> Cycle {
  claim if succeeds {
    result.line == old_cycle.line
      and result.plan.period == pace <= old_cycle.plan.period
      and avoids_extra_tanks(old_cycle, result, budget)
  }

  claim if fails MissedPace(missed) { missed.old_cycle == old_cycle and missed.pace == pace }
  claim if fails MissedPace(missed) and missed.reason is :cut_short {
    has_tried_retiming(old_cycle, pace, budget)
  }

  // The cycle is never longer than the old one, even if that's asked for.
  if pace > old_cycle.plan.period {
    fail MissedPace { old_cycle, pace, reason: :longer_than_old }
  }

  if pace == old_cycle.plan.period { return old_cycle }

  line = old_cycle.line
  var is_plain_cut_short = false
  if line.layout.has_extra_tanks() {
    plain = search.keep_pace(without_extra_tanks(old_cycle).line, pace, budget)
    if plain is :kept(cycle) { return with_extra_tanks(line, cycle) }
    is_plain_cut_short = plain is :cut_short
  }

  match search.keep_pace(line, pace, budget) {
    :kept(cycle) => {
      // Without its extra tanks, the line would have gone on to this, and may not need them.
      if is_plain_cut_short
          and retime_unpaced(without_extra_tanks(old_cycle), pace, budget) is some(plain) {
        return with_extra_tanks(line, plain)
      }

      cycle
    }
    :cut_short => retime_unpaced(old_cycle, pace, budget)
      else fail MissedPace { old_cycle, pace, reason: :cut_short }
    :ruled_out => {
      if not line.has_no_quicker_detour() { fail Disagreement.quicker_detour }
      fail MissedPace { old_cycle, pace, reason: :ruled_out }
    }
  }
}

// A paced search tries other orders than an unpaced one, so it may be cut short at a pace that the
// unpaced cycle can keep.
fn retime_unpaced(old_cycle: Cycle, pace: Int, budget: Int) -> Cycle? {
  claim if succeeds {
    if result is some(cycle) {
      cycle.line == old_cycle.line and cycle.plan.period == pace
    } else {
      has_tried_retiming(old_cycle, pace, budget)
    }
  }

  // A smaller budget would have ended with one of the gains, so a larger one loses no pace. Those
  // that were found without extra tanks come first.
  found = search_unpaced(old_cycle, budget)
  for plan in found.gains.map(gain => gain.plan) + [found.cycle.plan] {
    if search.retimed(old_cycle.line, plan, pace) is some(cycle) { return cycle }
  }

  none
}

fn without_extra_tanks(old_cycle: Cycle) -> Cycle {
  plain_line = Frozen.of(Line.timed(old_cycle.line.layout.without_extra_tanks()))
  Cycle.checked(plain_line, old_cycle.plan) else fail Disagreement.old_plan_unsafe
}

fn with_extra_tanks(line: Frozen<Line>, plain: Cycle) -> Cycle {
  Cycle.checked(line, plain.plan) else panic("tanks that aren't used don't change a cycle")
}
