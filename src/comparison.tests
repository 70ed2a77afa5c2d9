import ./old_module { Fault }
import ./samples { fake_free_trips, fake_quicker_detour, plan_of, row_of, steady }

fn compared() -> Comparison { Comparison.run(row_of([(10, 20), (30, 40)]), 1_000_000) }

test "both plans are measured by the old checker" {
  comparison = compared()
  expect comparison.old_trial.cycle.plan.period == 56
  expect comparison.new_trial.cycle.plan.period == 41 and comparison.verdict is :shortest
  expect comparison.old_trial.measured
    == Measurements { soaks: steady([10, 30]), most_batches: 1, finished: 1, arm_busy: 16 }
  expect comparison.new_trial.measured
    == Measurements { soaks: steady([10, 30]), most_batches: 2, finished: 1, arm_busy: 20 }
}

test "an old plan that its own checker refuses stops the comparison" {
  OldModule.plan.answer_next(plan_of(56, [(0, 0), (1, 13), (2, 48)]))
  expect compared() fails :old_plan_refused(Fault { problem: :soak_short, station: 1 })
}

test "an unsafe old plan stops the comparison, even if its checker passes it" {
  OldModule.plan.answer_next(plan_of(56, [(0, 0), (1, 13), (2, 48)]))
  OldModule.check.answer_next(Measurements {
    soaks: steady([9, 31]),
    most_batches: 1,
    finished: 1,
    arm_busy: 16,
  })

  expect compared() fails :old_plan_unsafe
}

test "a new plan that the old checker refuses stops the comparison" {
  expect Comparison.run(fake_free_trips(), 1_000_000) fails :new_plan_refused(Fault {
    problem: :arm_late,
    ..,
  })
}

test "a paced plan that the old checker refuses stops the comparison" {
  expect Comparison.run(fake_free_trips(), 1_000_000, 40) fails Disagreement.new_plan_refused(_)
}

test "a quicker detour doesn't get a cycle called the shortest when another is shorter" {
  rival = plan_of(28, [(0, 0), (2, 6), (1, 13), (3, 19)])
  expect Cycle.checked(Frozen.of(Line.timed(fake_quicker_detour())), rival) is not none
  expect Comparison.run(fake_quicker_detour(), 1_000_000) fails :quicker_detour
}

test "a quicker detour doesn't get a pace ruled out" {
  expect Comparison.run(fake_quicker_detour(), 1_000_000, 28) fails Disagreement.quicker_detour
}
