// Terms and lemmas for the proof that search.stet drops no order which could beat its best plan.
part of search

spec fn Search.is_beaten_by(self, rival: Timetable) -> Bool {
  @line.has_no_quicker_detour() and rival.suits(@line) and rival.period < @best.period
}

// The timetable has this candidate's moves in the same order, and more besides.
spec fn Candidate.leads_to(self, line: Line, rival: Timetable) -> Bool {
  rival.follows(@order)
    and @order.size < rival.starts.size
    and @period <= rival.period
    and @arm_time == whole_tour(line, @order)
}

spec fn any_leads_to(line: Line, candidates: [Candidate], rival: Timetable) -> Bool {
  any candidate in candidates { candidate.leads_to(line, rival) }
}

// The order with the next station's move put where this timetable has it.
spec fn with_next(order: [Route], rival: Timetable) -> [Route] {
  place = place_in(rival, order)
  if not 0 <= place <= order.size { return order }
  order[..place] + [rival.route(order.size)] + order[place..]
}

// Where this timetable has the next station's move.
spec fn place_in(rival: Timetable, order: [Route]) -> Int {
  order.find_where(route => rival.start(route.station) > rival.start(order.size)) else order.size
}

proof fn next_move_has_a_place(line: Line, order: [Route], rival: Timetable) {
  require rival.suits(line), rival.follows(order), order.size < line.move_count()

  claim 1 <= place_in(rival, order) <= order.size
  claim rival.follows(with_next(order, rival))
}

// The move at this place in an order. After its last move, the arm goes back to its first.
spec fn route_at(order: [Route], place: Int) -> Route {
  order.get(place) else order.first() else Route { station: 0 }
}

// The time that the arm needs from the move at this place to the next.
spec fn leg_time(line: Line, order: [Route], place: Int) -> Int {
  (first, second) = (route_at(order, place), route_at(order, place + 1))
  line.longest_reach(first, second, first.lag - second.lag + Int(place + 1 == order.size))
}

// The time that the arm needs from the start of the order until the move at this place.
spec fn tour_time(line: Line, order: [Route], place: Int) -> Int {
  if place <= 0 { return 0 }
  tour_time(line, order, place - 1) + leg_time(line, order, place - 1)
}

spec fn handling_left(line: Line, order: [Route]) -> Int {
  (line.layout.baths.size + 1 - order.size) * (line.layout.arm.lift_s + line.layout.arm.lower_s)
}

spec fn whole_tour(line: Line, order: [Route]) -> Int {
  handling_left(line, order) + tour_time(line, order, order.size)
}

proof fn tour_fits(line: Line, order: [Route], rival: Timetable, place: Int) {
  require rival.suits(line), rival.follows(order), 0 <= place <= order.size

  claim tour_time(line, order, place)
    <= if place < order.size { rival.start(order[place].station) } else { rival.period }

  if place > 0 { tour_fits(line, order, rival, place - 1) }
}

// What the next station's move adds to the tour.
spec fn added_time(line: Line, order: [Route], rival: Timetable) -> Int {
  (longer, place) = (with_next(order, rival), place_in(rival, order))
  leg_time(line, longer, place - 1)
    + leg_time(line, longer, place)
    - leg_time(line, order, place - 1)
}

// A new move leaves the tour before it alone, and puts off the rest.
proof fn new_move_changes_tour(line: Line, order: [Route], rival: Timetable, place: Int) {
  require 1 <= place_in(rival, order) <= order.size, 0 <= place <= order.size

  spec longer = with_next(order, rival)
  claim if place < place_in(rival, order) {
    tour_time(line, longer, place) == tour_time(line, order, place)
  } else {
    tour_time(line, longer, place + 1)
      == tour_time(line, order, place) + added_time(line, order, rival)
  }

  if place > 0 { new_move_changes_tour(line, order, rival, place - 1) }
}

// It adds a lift and a lowering or more.
proof fn new_move_adds_handling(line: Line, order: [Route], rival: Timetable) {
  require line.has_no_quicker_detour(), rival.suits(line), rival.follows(order)
  require order.size < line.move_count()

  claim added_time(line, order, rival) >= line.layout.arm.lift_s + line.layout.arm.lower_s
}

// Add the missing moves one at a time, each where the timetable has it.
proof fn arm_time_fits(line: Line, order: [Route], rival: Timetable) {
  require line.has_no_quicker_detour(), rival.suits(line), rival.follows(order)
  decreases line.layout.baths.size + 1 - order.size

  claim whole_tour(line, order) <= rival.period

  if order.size < line.move_count() {
    new_move_changes_tour(line, order, rival, order.size)
    new_move_adds_handling(line, order, rival)
    arm_time_fits(line, with_next(order, rival), rival)
  } else {
    tour_fits(line, order, rival, order.size)
  }
}
