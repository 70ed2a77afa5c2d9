// Terms and lemmas for the proof that no timetable breaks pruning.stet's bounds.
part of pruning

// The time that the arm needs from the start of the order until the move at this place.
spec fn tour_time(line: Line, order: [Route], place: Int) -> Int {
  if place <= 0 { return 0 }
  tour_time(line, order, place - 1) + leg_time(line, order, place - 1)
}

spec fn handling_left(line: Line, order: [Route]) -> Int {
  (line.layout.baths.size + 1 - order.size) * (line.layout.arm.lift_s + line.layout.arm.lower_s)
}

pub spec fn whole_tour(line: Line, order: [Route]) -> Int {
  handling_left(line, order) + tour_time(line, order, order.size)
}

proof fn tour_fits(line: Line, order: [Route], rival: Timetable, place: Int) {
  require rival.suits(line), rival.follows(order), 0 <= place <= order.size

  claim tour_time(line, order, place)
    <= if place < order.size { rival.start(order[place].station) } else { rival.period }

  if place > 0 { tour_fits(line, order, rival, place - 1) }
}

// What the next station's move adds to the tour.
spec fn added_time(line: Line, order: [Route], rival: Timetable) -> Int {
  (longer, place) = (with_next(order, rival), place_in(rival, order))
  leg_time(line, longer, place - 1)
    + leg_time(line, longer, place)
    - leg_time(line, order, place - 1)
}

// A new move leaves the tour before it alone, and puts off the rest.
proof fn new_move_changes_tour(line: Line, order: [Route], rival: Timetable, place: Int) {
  require 1 <= place_in(rival, order) <= order.size, 0 <= place <= order.size

  spec longer = with_next(order, rival)
  claim if place < place_in(rival, order) {
    tour_time(line, longer, place) == tour_time(line, order, place)
  } else {
    tour_time(line, longer, place + 1)
      == tour_time(line, order, place) + added_time(line, order, rival)
  }

  if place > 0 { new_move_changes_tour(line, order, rival, place - 1) }
}

// It adds a lift and a lowering or more.
proof fn new_move_adds_handling(line: Line, order: [Route], rival: Timetable) {
  require line.has_no_quicker_detour(), rival.suits(line), rival.follows(order)
  require order.size < line.move_count()

  claim added_time(line, order, rival) >= line.layout.arm.lift_s + line.layout.arm.lower_s

  spec (longer, place) = (with_next(order, rival), place_in(rival, order))
  spec (first, via, second) = (order[place - 1], rival.route(order.size), route_at(order, place))
  detour_takes_longer(
    line,
    first,
    via,
    second,
    first.lag - via.lag,
    via.lag - second.lag + Int(place == order.size),
  )
}

// Add the missing moves one at a time, each where the timetable has it.
proof fn arm_time_fits(line: Line, order: [Route], rival: Timetable) {
  require line.has_no_quicker_detour(), rival.suits(line), rival.follows(order)
  decreases line.layout.baths.size + 1 - order.size

  claim whole_tour(line, order) <= rival.period

  if order.size < line.move_count() {
    new_move_changes_tour(line, order, rival, order.size)
    new_move_adds_handling(line, order, rival)
    arm_time_fits(line, with_next(order, rival), rival)
  } else {
    tour_fits(line, order, rival, order.size)
  }
}

// The timetable has so many tanks in use at the two ends of this move.
spec fn has_same_tanks(rival: Timetable, route: Route) -> Bool {
  route.from_tanks == rival.route(route.station).from_tanks
    and route.to_tanks == rival.route(route.station).to_tanks
}

proof fn extra_tanks_fit(line: Line, rival: Timetable, station: Int) {
  require rival.suits(line), 0 <= station < line.layout.baths.size

  claim (rival.tanks_needed(station) - 1) * rival.period <= line.layout.baths[station].longest_s

  prove line.reaching(
    rival.route(station),
    0,
    rival.route(station + 1),
    0 + rival.ahead(station, station + 1),
  ) <= rival.gap(station, station + 1)
}

proof fn turn_of_tank_fits(
  line: Line,
  rival: Timetable,
  fill_route: Route,
  drain_route: Route,
  least: Int,
  most: Int,
) {
  require rival.suits(line),
    fill_route.station < line.layout.baths.size,
    drain_route.station == fill_route.station + 1
  require has_same_tanks(rival, fill_route),
    has_same_tanks(rival, drain_route),
    line.is_carry_range(fill_route, least, most)

  spec needed = rival.tanks_needed(fill_route.station)
  claim most
      + line.layout.baths[fill_route.station].shortest_s
      + line.longest_reach(drain_route, fill_route, needed)
    <= needed * rival.period

  carry_range_fits(line, rival, fill_route.station, least, most)
  longest_reach_fits(line, rival, drain_route.station, fill_route.station)
}
