// The new planner. It chooses which searches to make for a line, and which of their cycles to
// offer.
//
// Extra tanks give a search more to try, so one that's cut short could do worse with them than
// without. So a line that has some is first searched as if each bath had only its tank a. Below,
// `a_only` stands for that line, or for what's found on it.
import ./cycle { Cycle }
import ./line { Line }
import ./old_module { Disagreement }
import ./search { AtPace, Found }
import ./timetable { can_be_retimed, every_cycle_has_a_timetable, is_out_of_reach, is_unbeaten }

pub type Reason = ruled_out | cut_short | longer_than_old

// There's no cycle to offer at the pace that was asked for.
pub type MissedPace {
  pub readonly old_cycle: Cycle,
  pub readonly pace: Int,
  pub readonly reason: Reason,
}
  claim (@reason is :longer_than_old) == (@pace > @old_cycle.plan.period)
  claim if @reason is :ruled_out {
    @old_cycle.line.has_no_quicker_detour() and is_out_of_reach(@old_cycle.line, @pace)
  }

// If a pace is called ruled out, no planner could make a safe cycle that keeps it.
pub proof fn no_cycle_keeps_pace(missed: MissedPace, other: Cycle) {
  require missed.reason is :ruled_out, other.line == missed.old_cycle.line

  claim other.plan.period != missed.pace

  every_cycle_has_a_timetable(other)
}

// The line was searched without its extra tanks, with the whole budget. The new cycle is the one
// that this found, unless it's strictly shorter.
pub spec fn is_no_worse_for_tanks(old_cycle: Cycle, new_cycle: Cycle, budget: Int) -> Bool {
  any search.improve(start, given, _, _) returned a_only {
    start.line.layout == old_cycle.line.layout.without_extra_tanks()
      and start.plan == old_cycle.plan
      and given == budget
      and (new_cycle.plan == a_only.cycle.plan or new_cycle.plan.period < a_only.cycle.plan.period)
  }
}

pub spec fn is_shortest_found(cycle: Cycle) -> Bool {
  every search.improve(_, _, _, _) returned found { cycle.plan.period <= found.cycle.plan.period }
}

// The new cycle is the old one, or else the line was searched for this pace without its extra
// tanks, with the whole budget. If that found a cycle, it's the new one.
pub spec fn avoids_extra_tanks(old_cycle: Cycle, new_cycle: Cycle, budget: Int) -> Bool {
  new_cycle.plan == old_cycle.plan or any search.keep_pace(line, pace, given, _) returned a_only {
    line.layout == old_cycle.line.layout.without_extra_tanks()
      and pace == new_cycle.plan.period
      and given == budget
      and if a_only is :kept(cycle) { new_cycle.plan == cycle.plan }
  }
}

// The line was searched as it is with no pace, and the cycle that this gave can't be retimed to
// keep the pace.
pub spec fn has_tried_retiming(old_cycle: Cycle, pace: Int, budget: Int) -> Bool {
  any search_unpaced(start, given) returned found {
    start == old_cycle
      and given == budget
      and not can_be_retimed(old_cycle.line, found.cycle.plan, pace)
  }
}

// Looks for the shortest cycle. The one that the a tanks give is kept, unless a second search, with
// all the tanks, finds one that's strictly shorter.
pub fn search_unpaced(old_cycle: Cycle, budget: Int) -> Found {
  claim if succeeds {
    result.cycle.line == old_cycle.line
      and result.cycle.plan.period <= old_cycle.plan.period
      and is_no_worse_for_tanks(old_cycle, result.cycle, budget)
      and is_shortest_found(result.cycle)
      and if result.is_shortest { is_unbeaten(result.cycle.line, result.cycle.plan.period) }
  }

  if not old_cycle.line.layout.has_extra_tanks() { return search.improve(old_cycle, budget) }

  a_only = search.improve(old_cycle_on_a_tanks(old_cycle), budget)
  found = search.improve(old_cycle, budget, a_only.gains)
  is_shorter = found.cycle.plan.period < a_only.cycle.plan.period
  Found {
    cycle: if is_shorter { found.cycle } else { same_cycle_on(old_cycle.line, a_only.cycle) },
    is_shortest: found.is_shortest,
    gains: a_only.gains + found.gains,
  }
}

// Offers the first of these that keeps the pace:
// 1. The old cycle, which takes no search.
// 2. A cycle from `search_paced`, which tries the a tanks before the others.
// 3. If that was cut short, a cycle from the search with no pace, retimed.
pub fn cycle_at_pace(old_cycle: Cycle, pace: Int, budget: Int) -> Cycle {
  claim if succeeds {
    result.line == old_cycle.line
      and result.plan.period == pace <= old_cycle.plan.period
      and avoids_extra_tanks(old_cycle, result, budget)
  }

  claim if fails MissedPace(missed) { missed.old_cycle == old_cycle and missed.pace == pace }
  claim if fails MissedPace(missed) and missed.reason is :cut_short {
    has_tried_retiming(old_cycle, pace, budget)
  }

  // The cycle is never longer than the old one, even if that's asked for.
  if pace > old_cycle.plan.period {
    fail MissedPace { old_cycle, pace, reason: :longer_than_old }
  }

  if pace == old_cycle.plan.period { return old_cycle }

  match search_paced(old_cycle, pace, budget) {
    :kept(cycle) => cycle
    :cut_short => retime_unpaced(old_cycle, pace, budget)
      else fail MissedPace { old_cycle, pace, reason: :cut_short }
    :ruled_out => {
      if not old_cycle.line.has_no_quicker_detour() { fail Disagreement.quicker_detour }
      fail MissedPace { old_cycle, pace, reason: :ruled_out }
    }
  }
}

// Extra tanks mustn't change a cycle that the line would get without them. So where it has some,
// this gives the first of these that keeps the pace:
// 1. A cycle from a search for the pace with only the a tanks.
// 2. If that was cut short, a cycle from their search with no pace, retimed.
// 3. A cycle from a search for the pace with all the tanks.
fn search_paced(old_cycle: Cycle, pace: Int, budget: Int) -> AtPace {
  claim if succeeds and result is :kept(cycle) {
    cycle.line == old_cycle.line and cycle.plan.period == pace
  }

  claim if succeeds and result is :ruled_out { is_out_of_reach(old_cycle.line, pace) }
  claim if succeeds {
    any search.keep_pace(searched, asked, given, _) returned a_only {
      searched.layout == old_cycle.line.layout.without_extra_tanks()
        and asked == pace
        and given == budget
        and if a_only is :kept(first) { result is :kept(cycle) and cycle.plan == first.plan }
    }
  }

  line = old_cycle.line
  if not line.layout.has_extra_tanks() { return search.keep_pace(line, pace, budget) }

  a_only = old_cycle_on_a_tanks(old_cycle)
  match search.keep_pace(a_only.line, pace, budget) {
    :kept(cycle) => :kept(same_cycle_on(line, cycle))
    :ruled_out => search.keep_pace(line, pace, budget)
    :cut_short => {
      // Retiming takes a whole unpaced search, so 3 is run before 2, which it often makes needless.
      // If 3 rules the pace out, no retiming can keep it. If 3 is cut short, the caller's retiming
      // begins with the same cycles as 2.
      all_tanks = search.keep_pace(line, pace, budget)
      if all_tanks is not :kept(_) { return all_tanks }

      retimed = retime_unpaced(a_only, pace, budget) else return all_tanks
      :kept(same_cycle_on(line, retimed))
    }
  }
}

// A paced search tries other orders than an unpaced one, so it may be cut short at a pace that the
// unpaced cycle can keep.
fn retime_unpaced(old_cycle: Cycle, pace: Int, budget: Int) -> Cycle? {
  claim if succeeds {
    if result is some(cycle) {
      cycle.line == old_cycle.line and cycle.plan.period == pace
    } else {
      has_tried_retiming(old_cycle, pace, budget)
    }
  }

  // A smaller budget would have ended with one of the gains, so trying them all means that a larger
  // one loses no pace. Those that were found with only the a tanks come first.
  found = search_unpaced(old_cycle, budget)
  gained_plans = found.gains.map(gain => gain.plan)

  // The final plan is one of those, or else the old plan. But it's the one that the claim is about,
  // and adding it spares the search a proof that it's among the gains.
  for plan in gained_plans + [found.cycle.plan] {
    if search.retimed(old_cycle.line, plan, pace) is some(cycle) { return cycle }
  }

  none
}

// The old plan uses no extra tank, so it's also a cycle for the line without them, once that's
// timed.
fn old_cycle_on_a_tanks(old_cycle: Cycle) -> Cycle {
  a_only = Frozen.of(Line.timed(old_cycle.line.layout.without_extra_tanks()))
  Cycle.checked(a_only, old_cycle.plan) else fail Disagreement.old_plan_unsafe
}

// Takes a cycle that was found with only the a tanks back to the whole line, where it uses no more.
fn same_cycle_on(line: Frozen<Line>, a_only: Cycle) -> Cycle {
  Cycle.checked(line, a_only.plan) else panic("tanks that aren't used don't change a cycle")
}
