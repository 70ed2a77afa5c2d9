import ./samples { busy_layout, every_order, order_of }

test "no bound that drops an order is above the period of a cycle that's built on it" {
  line = Line.timed(busy_layout(each(0..20), 4))
  var steps = 0
  for order in every_order(5) {
    plan = timing.shortest_plan(line, order_of(order), Periods {}, edit steps) else continue
    expect slowest_bath_time(line) <= plan.period
    for size in 1..=5 {
      expect least_arm_time(line, order_of(order).filter(route => route.station < size))
        <= plan.period
    }
  }
}
