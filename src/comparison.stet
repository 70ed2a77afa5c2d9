// The old plan and the new one, each with what the old timing checker measured.
import ./cycle { Cycle }
import ./layout { Layout }
import ./line { Line }
import ./old_module { Disagreement, Measurements, OldModule }
import ./planner {
  MissedPace, avoids_extra_tanks, has_tried_retiming, is_no_worse_for_tanks, is_shortest_found,
}
import ./timetable { every_cycle_has_a_timetable, is_unbeaten }

pub data Trial { cycle: Cycle, measured: Measurements }

// What's known of the new cycle's period.
pub type Verdict = shortest | cut_short | as_asked

pub type Comparison {
  pub readonly old_trial: Trial,
  pub readonly new_trial: Trial,
  pub readonly verdict: Verdict,
}
  claim @new_trial.cycle.line == @old_trial.cycle.line
  claim @new_trial.cycle.plan.period <= @old_trial.cycle.plan.period
  claim if @verdict is :shortest {
    @new_trial.cycle.line.has_no_quicker_detour()
      and is_unbeaten(@new_trial.cycle.line, @new_trial.cycle.plan.period)
  }

// If the new cycle is called the shortest, no planner could make a shorter one that's safe.
pub proof fn no_cycle_is_shorter(compared: Comparison, other: Cycle) {
  require compared.verdict is :shortest, other.line == compared.new_trial.cycle.line

  claim compared.new_trial.cycle.plan.period <= other.plan.period

  every_cycle_has_a_timetable(other)
}

// The old checker has passed this plan for its layout, and these are its measurements of it.
pub spec fn was_checked(trial: Trial) -> Bool {
  any OldModule.check(layout, plan) returned measured {
    layout == trial.cycle.line.layout and plan == trial.cycle.plan and measured == trial.measured
  }
}

// With no pace, the new cycle is the shortest that's found.
pub fn Comparison.run(layout: Layout, budget: Int, pace: Int? = none) -> Comparison {
  // Both cycles are for this layout, with the old module's times for it.
  claim if succeeds { result.old_trial.cycle.line.layout == layout }
  claim if succeeds {
    any OldModule.arm_times(asked) returned times {
      asked == layout and times == result.old_trial.cycle.line.times
    }
  }

  // The old cycle is the old planner's.
  claim if succeeds {
    any OldModule.plan(asked) returned plan {
      asked == layout and plan == result.old_trial.cycle.plan
    }
  }

  claim if succeeds {
    was_checked(result.old_trial) and was_checked(result.new_trial)
  }

  claim if succeeds { (result.verdict is :as_asked) == (pace is not none) }
  claim if succeeds and pace is some(asked) { result.new_trial.cycle.plan.period == asked }
  claim if succeeds and pace is none {
    is_no_worse_for_tanks(result.old_trial.cycle, result.new_trial.cycle, budget)
  }

  // No search finds a shorter cycle than the one that's given.
  claim if succeeds and pace is none { is_shortest_found(result.new_trial.cycle) }

  claim if succeeds and pace is not none {
    avoids_extra_tanks(result.old_trial.cycle, result.new_trial.cycle, budget)
  }

  // A pace that's missed is the one that was asked for, on this layout with all of its tanks.
  claim if fails MissedPace(missed) {
    pace == missed.pace
      and missed.old_cycle.line.layout == layout
      and any OldModule.arm_times(asked) returned times {
        asked == layout and times == missed.old_cycle.line.times
      }
  }

  claim if fails MissedPace(missed) and missed.reason is :cut_short {
    has_tried_retiming(missed.old_cycle, missed.pace, budget)
  }

  old_plan = OldModule.plan(layout)
  old_measured = OldModule.check(layout, old_plan) catch fault {
    fail Disagreement.old_plan_refused(fault)
  }

  old_cycle =
    Cycle.checked(Frozen.of(Line.timed(layout)), old_plan) else fail Disagreement.old_plan_unsafe

  (new_cycle, verdict): (Cycle, Verdict) = if pace is some(asked) {
    (planner.cycle_at_pace(old_cycle, asked, budget), :as_asked)
  } else {
    found = planner.search_unpaced(old_cycle, budget)
    (found.cycle, if found.is_shortest { :shortest } else { :cut_short })
  }

  new_measured = OldModule.check(layout, new_cycle.plan) catch fault {
    fail Disagreement.new_plan_refused(fault)
  }

  // A long line's trips are slow to check, and only ruling out other orders depends on them.
  if verdict is :shortest and not new_cycle.line.has_no_quicker_detour() {
    fail Disagreement.quicker_detour
  }

  Comparison {
    old_trial: Trial { cycle: old_cycle, measured: old_measured },
    new_trial: Trial { cycle: new_cycle, measured: new_measured },
    verdict,
  }
}
