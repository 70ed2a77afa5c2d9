// Terms and lemmas for the proof that every cycle has a timetable, and that a timetable's order can
// be built a station at a time.
part of timetable

// The timetable has the cycle's move out of this station, timed from the loading.
spec fn is_copied(cycle: Cycle, rival: Timetable, station: Int) -> Bool {
  (move, loading, route) = (move_from(cycle, station), move_from(cycle, 0), rival.route(station))
  cycle.plan.moves.has(move)
    and move.route.station == station
    and 0 <= move.start < cycle.plan.period
    and 0 <= loading.start < cycle.plan.period
    and rival.period == cycle.plan.period
    and rival.start(station) == time_since_loading(cycle, station)
    and route.station == station
    and route.lag == move.route.lag - Int(move.start < loading.start)
    and route.from_tanks == move.route.from_tanks
    and route.to_tanks == move.route.to_tanks
}

proof fn early_move_lags(cycle: Cycle, station: Int) {
  require 0 <= station <= cycle.line.layout.baths.size

  claim move_from(cycle, station).start >= move_from(cycle, 0).start
    or move_from(cycle, station).route.lag > 0

  if station > 0 { early_move_lags(cycle, station - 1) }
}

proof fn move_is_copied(cycle: Cycle, station: Int) {
  require 0 <= station <= cycle.line.layout.baths.size

  claim is_copied(cycle, timetable_of(cycle), station)

  early_move_lags(cycle, station)
}

proof fn copy_has_time(cycle: Cycle, rival: Timetable, first: Int, second: Int) {
  require is_copied(cycle, rival, first), is_copied(cycle, rival, second)

  claim rival.has_time(cycle.line, first, second)
  claim first == second or rival.start(first) != rival.start(second)

  spec (earlier, later) = (move_from(cycle, first), move_from(cycle, second))
  prove every batch: Int {
    cycle.line.reaching(
      rival.route(first),
      batch,
      rival.route(second),
      batch + rival.ahead(first, second),
    ) <= rival.gap(first, second)
  } by {
    arm_has_time_for_first_turns(cycle, earlier, later, batch, 0)
  }
}

proof fn copy_soaks_within(cycle: Cycle, rival: Timetable, station: Int) {
  require 0 <= station < cycle.line.layout.baths.size
  require is_copied(cycle, rival, station), is_copied(cycle, rival, station + 1)

  spec bath = cycle.line.layout.baths[station]
  claim rival.has_tanks_needed(station)
  claim rival.soaks_within(cycle.line, station, bath)

  spec (earlier, later) = (move_from(cycle, station), move_from(cycle, station + 1))
  prove earlier.start != later.start
  prove 0
    <= later.route.lag - earlier.route.lag - Int(later.start <= earlier.start)
    < earlier.route.to_tanks
  prove rival.between_lifts(station)
    == later.start - earlier.start + (later.route.lag - earlier.route.lag) * rival.period
  prove every batch: Int {
    bath.shortest_s
      <= rival.between_lifts(station) - cycle.line.carrying(rival.route(station), batch)
      <= bath.longest_s
  } by {
    every_batch_soaks(cycle, earlier, later, batch)
  }
}

// Where this timetable has the next station's move.
pub spec fn place_in(rival: Timetable, order: [Route]) -> Int {
  order.find_where(route => rival.start(route.station) > rival.start(order.size)) else order.size
}

// The order with the next station's move put where this timetable has it.
pub spec fn with_next(order: [Route], rival: Timetable) -> [Route] {
  place = place_in(rival, order)
  if not 0 <= place <= order.size { return order }
  order[..place] + [rival.route(order.size)] + order[place..]
}

pub proof fn next_move_has_a_place(line: Line, order: [Route], rival: Timetable) {
  require rival.suits(line), rival.follows(order), order.size < line.move_count()

  claim 1 <= place_in(rival, order) <= order.size
  claim rival.follows(with_next(order, rival))
}
