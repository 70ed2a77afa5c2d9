import ./layout { Layout }
import ./old_module { OldModule }
import ./samples { passes_old_checker, plan_of, row_of }

fn is_accepted(layout: Layout, plan: Plan) -> Bool {
  Cycle.checked(Frozen.of(Line.timed(layout)), plan) is not none
}

test "the old plan is always accepted" (layout: Layout) {
  expect is_accepted(layout, OldModule.plan(layout))
}

test "a soak that crosses into the next cycle is held to both limits" {
  period = each(41, 42, 52, 53)
  expect is_accepted(row_of([(10, 20), (30, 40)]), plan_of(period, [(0, 0), (2, 6), (1, 14)]))
    == (42 <= period <= 52)
}

test "each move has to be made once, in order and inside the cycle" {
  layout = row_of([(0, 999)])
  expect is_accepted(layout, plan_of(99, [(0, 0), (1, 20)]))

  plan = each(
    plan_of(99, []),
    plan_of(99, [(0, 0)]),
    plan_of(99, [(0, 0), (1, 20), (0, 40)]),
    plan_of(99, [(0, 0), (1, 20), (2, 40)]),
    plan_of(99, [(1, 20), (0, 0)]),
    plan_of(99, [(0, 0), (1, 0)]),
    plan_of(99, [(0, -1), (1, 20)]),
    plan_of(99, [(0, 0), (1, 99)]),
  )
  expect not is_accepted(layout, plan)
}

test "it agrees with the old checker on every short plan for two baths" {
  layout = row_of([(2, 12), (0, 14)])

  // The last number is how many plans with that order are safe, as counted by hand.
  (second, third, safe_plans) = each((Size(1), Size(2), 550), (Size(2), Size(1), 50))
  var accepted = 0
  for period in 1..32 {
    for third_start in 0..period {
      for second_start in 0..=third_start {
        plan = plan_of(period, [(0, 0), (second, second_start), (third, third_start)])
        expect is_accepted(layout, plan) == passes_old_checker(layout, plan)
        accepted += Int(is_accepted(layout, plan))
      }
    }
  }

  expect accepted == safe_plans
}
