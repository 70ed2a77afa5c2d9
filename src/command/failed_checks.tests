// The command when the old module and this program disagree, which ends it with exit code 1.
import json
import ../main { run_on }
import ../old_module { OldModule }
import ../samples { example, fake_free_trips, fake_quicker_detour, plan_of }

with main

test "nothing is printed if the old checker refuses a plan" {
  OldModule.plan.answer_next(plan_of(999, [(0, 0), (1, 20)]))
  expect run_on(example) == 1 and Stdout.out == ""
  expect Log.lines
    == ["one-arm: the old checker refuses the old plan: a soak is too short at station 1"]
}

test "nothing is printed if the old checker passes the old plan and refuses the new one" {
  expect run_on(json.encode(fake_free_trips())) == 1 and Stdout.out == ""
  expect Log.lines
    == ["one-arm: the old checker refuses the new plan: the arm is late at station 1"]
}

test "nothing is printed if the search relied on trips that make a detour quicker" {
  expect run_on(json.encode(fake_quicker_detour())) == 1 and Stdout.out == ""
  expect Log.lines == ["one-arm: the old module's times make a detour quicker than the direct way"]
}
