import ./layout { Amount, Bath, Layout, TankCount }
import ./old_module { Fault, OldModule }
import ./samples {
  busy_layout, four_tanks_each, passes_old_checker, plan_of, row_of, steady, using, with_tanks,
}

fn is_accepted(layout: Layout, plan: Plan) -> Bool {
  Cycle.checked(Frozen.of(Line.timed(layout)), plan) is not none
}

test "the old plan is always accepted" (layout: Layout) {
  expect is_accepted(layout, OldModule.plan(layout))
}

test "a soak that crosses into the next cycle is held to both limits" {
  period = each(41, 42, 52, 53)
  expect is_accepted(row_of([(10, 20), (30, 40)]), plan_of(period, [(0, 0), (2, 6), (1, 14)]))
    == (42 <= period <= 52)
}

test "each move has to be made once, in order and inside the cycle" {
  layout = row_of([(0, 999)])
  expect is_accepted(layout, plan_of(99, [(0, 0), (1, 20)]))

  plan = each(
    plan_of(99, []),
    plan_of(99, [(0, 0)]),
    plan_of(99, [(0, 0), (1, 20), (0, 40)]),
    plan_of(99, [(0, 0), (1, 20), (2, 40)]),
    plan_of(99, [(1, 20), (0, 0)]),
    plan_of(99, [(0, 0), (1, 0)]),
    plan_of(99, [(0, -1), (1, 20)]),
    plan_of(99, [(0, 0), (1, 99)]),
  )
  expect not is_accepted(layout, plan)
}

test "the check of a cycle agrees with the old checker on every short plan for two baths" {
  layout = row_of([(2, 12), (0, 14)])

  // The last number is how many plans with that order are safe, as counted by hand.
  (second, third, safe_plans) = each((Size(1), Size(2), 550), (Size(2), Size(1), 50))
  var accepted = 0
  for period in 1..32 {
    for third_start in 0..period {
      for second_start in 0..=third_start {
        plan = plan_of(period, [(0, 0), (second, second_start), (third, third_start)])
        expect is_accepted(layout, plan) == passes_old_checker(layout, plan)
        accepted += Int(is_accepted(layout, plan))
      }
    }
  }

  expect accepted == safe_plans
}

// A plan for five baths in which the arm never waits. In the second order, a batch takes a cycle
// for each bath that it's in, so a replay that ends early misses the last soaks.
fn each_tight_plan(layout: Layout) -> Plan {
  order: List<Size> = each([0, 1, 2, 3, 4, 5], [5, 4, 3, 2, 1, 0], [0, 3, 1, 5, 4, 2])
  first = each(0..6)
  stations = order[first..] + order[..first]
  times = OldModule.arm_times(layout)
  var moves = List<(Size, Int)>(), now = 0
  for place, station in stations {
    moves.push((station, now))
    now += times.carry[station] + times.empty[station + 1][stations[(place + 1) % 6]]
  }

  plan_of(now, moves)
}

fn with_limits(take layout: Layout, index: Int, shortest: Int, longest: Int) -> Layout {
  layout.baths[index] = Bath {
    ..layout.baths[index],
    shortest_s: Amount(shortest),
    longest_s: Amount(longest),
  }

  layout
}

test "the old and new checks hold each soak on a longer line to the second, whichever move is first" {
  var layout = busy_layout(each(0..3), 5)
  plan = each_tight_plan(layout)
  starts = plan.moves.sorted_by(move => move.route.station).map(move => move.start)
  carry = OldModule.arm_times(layout).carry
  soaks = List.filled_by(
    5,
    index => (starts[index + 1] - starts[index] - carry[index]).floor_mod(plan.period),
  )
  for index, soak in soaks { layout = with_limits(layout, index, soak, soak) }
  expect is_accepted(layout, plan) and OldModule.check(layout, plan).soaks == steady(soaks)

  for index, soak in soaks {
    station = Size(index + 1)
    needs_more = with_limits(layout, index, soak + 1, soak + 1)
    expect not is_accepted(needs_more, plan)
    expect OldModule.check(needs_more, plan) fails Fault { problem: :soak_short, station }

    if soak == 0 { continue }
    needs_less = with_limits(layout, index, 0, soak - 1)
    expect not is_accepted(needs_less, plan)
    expect OldModule.check(needs_less, plan) fails Fault { problem: :soak_long, station }
  }
}

test "the old and new checks refuse a longer line's plan if any one trip is a second short" {
  var layout = busy_layout(each(0..3), 5)
  for index in 0..5 { layout = with_limits(layout, index, 0, 9999) }
  plan = each_tight_plan(layout)
  expect is_accepted(layout, plan) and passes_old_checker(layout, plan)

  for place in 1..=6 {
    var hurried = copy plan
    hurried.period -= 1
    for edit move in hurried.moves[place..] { move.start -= 1 }
    station = plan.moves[place % 6].route.station
    expect not is_accepted(layout, hurried)
    expect OldModule.check(layout, hurried) fails Fault { problem: :arm_late, station }
  }
}

test "the moves have to agree on the tanks in use, which the line has, and on their batches" {
  layout = with_tanks(row_of([(0, 999)]), [[3000]])
  plan = plan_of(99, [(0, 0), (1, 20)], [using(2)])
  expect is_accepted(layout, plan)
    and is_accepted(layout, plan_of(99, [(0, 0), (1, 20)], [using(2, spares: 1)]))
  expect not is_accepted(layout, plan_of(99, [(0, 0), (1, 20)], [using(3)]))

  var altered = copy plan
  match each(0..5) {
    0 => altered.moves[1].route.from_tanks = 1
    1 => altered.moves[1].route.to_tanks = 2
    2 => altered.moves[1].route.lag = 2
    3 => altered.moves[1].route.lag = 3
    else => for edit move in altered.moves { move.route.lag += 1 }
  }

  expect not is_accepted(layout, altered)
}

test "the check of a cycle agrees with the old checker on short plans for two baths, with any numbers of tanks" {
  set_time_limit(120s)
  (first_tanks, second_tanks): (TankCount, TankCount) = (each(1, 2, 3, 4), each(1, 2, 3, 4))
  (second, third) = each((Size(1), Size(2)), (Size(2), Size(1)))
  uses = each(
    [using(first_tanks), using(second_tanks)],
    [using(first_tanks, spares: first_tanks - 1), using(second_tanks, spares: second_tanks / 2)],
  )

  soaks = uses.map(use => (Amount(36 * use.needed - 32), Amount(36 * use.needed - 8)))
  layout = four_tanks_each(soaks)
  line = Frozen.of(Line.timed(layout))
  var accepted = 0
  for period in 28..40 by 4 {
    for third_start in 0..period {
      for second_start in 0..=third_start {
        plan = plan_of(period, [(0, 0), (second, second_start), (third, third_start)], uses)
        is_cycle = Cycle.checked(line, plan) is not none
        expect is_cycle == passes_old_checker(layout, plan)
        accepted += Int(is_cycle)
      }
    }
  }

  expect accepted > 0
}
