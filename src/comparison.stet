// The old plan and the new one, each with what the old timing checker measured.
import ./cycle { Cycle }
import ./layout { Layout }
import ./line { Line }
import ./old_module { Fault, Measurements, OldModule }
import ./search
import ./timetable { every_cycle_has_a_timetable, is_unbeaten }

pub data Trial { cycle: Cycle, measured: Measurements }

pub type Comparison {
  pub readonly old_trial: Trial,
  pub readonly new_trial: Trial,
  pub readonly is_shortest: Bool,
}
  claim @new_trial.cycle.line == @old_trial.cycle.line
  claim @new_trial.cycle.plan.period <= @old_trial.cycle.plan.period
  claim if @is_shortest {
    @new_trial.cycle.line.has_no_quicker_detour()
      and is_unbeaten(@new_trial.cycle.line, @new_trial.cycle.plan.period)
  }

// If the new cycle is called the shortest, no planner could make a shorter one that's safe.
pub proof fn no_cycle_is_shorter(compared: Comparison, other: Cycle) {
  require compared.is_shortest, other.line == compared.new_trial.cycle.line

  claim compared.new_trial.cycle.plan.period <= other.plan.period

  every_cycle_has_a_timetable(other)
}

// Each of these means that the old module and this program disagree, so one of them has a bug.
pub type Disagreement =
  | old_plan_unsafe
  | old_plan_refused(Fault)
  | new_plan_refused(Fault)
  | quicker_detour

// The old checker has passed this plan for its layout, and these are its measurements of it.
pub spec fn was_checked(trial: Trial) -> Bool {
  any OldModule.check(layout, plan) returned measured {
    layout == trial.cycle.line.layout and plan == trial.cycle.plan and measured == trial.measured
  }
}

pub fn Comparison.run(layout: Layout, budget: Int) -> Comparison {
  // Both cycles are for this layout, with the old module's times for it.
  claim if succeeds { result.old_trial.cycle.line.layout == layout }
  claim if succeeds {
    any OldModule.arm_times(asked) returned times {
      asked == layout and times == result.old_trial.cycle.line.times
    }
  }

  // The old cycle is the old planner's.
  claim if succeeds {
    any OldModule.plan(asked) returned plan {
      asked == layout and plan == result.old_trial.cycle.plan
    }
  }

  claim if succeeds {
    was_checked(result.old_trial) and was_checked(result.new_trial)
  }

  old_plan = OldModule.plan(layout)
  old_measured = OldModule.check(layout, old_plan) catch fault {
    fail Disagreement.old_plan_refused(fault)
  }

  old_cycle =
    Cycle.checked(Frozen.of(Line.timed(layout)), old_plan) else fail Disagreement.old_plan_unsafe

  found = search.improve(old_cycle, budget)
  new_measured = OldModule.check(layout, found.cycle.plan) catch fault {
    fail Disagreement.new_plan_refused(fault)
  }

  // A long line's trips are slow to check, and only the verdict of shortest depends on them.
  if found.is_shortest and not found.cycle.line.has_no_quicker_detour() {
    fail Disagreement.quicker_detour
  }

  Comparison {
    old_trial: Trial { cycle: old_cycle, measured: old_measured },
    new_trial: Trial { cycle: found.cycle, measured: new_measured },
    is_shortest: found.is_shortest,
  }
}
