// Finds the shortest period in which the arm can make its moves in a given order.
//
// Once the order is fixed, each rule only says that one move starts at least so long after another.
// So the moves are put off until all those bounds are met. If a loop of bounds keeps putting its
// own moves off, that loop says how long the period has to be, or that no longer one will help.
part proofs/timing

import ./line { Line }
import ./periods { Periods }
import ./plan { Move, Plan, Route }
import ./timetable { Timetable, carry_range_fits, leg_fits, leg_time }

// The moves that the arm makes in a cycle, beginning with the one out of station 0. It has each of
// the first so many stations once, and the rest of the line is ignored. A move's index in it is its
// place.
pub type Order = List<Route>

// The move out of `to` starts at least `seconds`, plus `periods` periods, after the one out of
// `from`. Either number may be negative.
data Bound { from: Size, to: Size, seconds: Int, periods: Int }

// The sum of the bounds around a loop, which is only met if it comes to zero or less.
data Loop { seconds: Int, periods: Int }

// Adds the work that it does to `steps`. A step is the test of one bound.
pub fn shortest_plan(line: Line, order: Order, wanted: Periods, edit steps: Int) -> Plan? {
  claim if result is some(plan) { wanted.at_least <= plan.period < wanted.below }

  // No period that works for this order is passed over.
  claim every rival: Timetable {
    if rival.suits(line)
        and rival.follows(order)
        and wanted.at_least <= rival.period < wanted.below {
      result is some(plan) and plan.period <= rival.period
    }
  }

  if wanted.is_empty() { return none }
  bounds = bounds_of(line, order)
  var period = wanted.at_least
  while period < wanted.below {
    invariant every rival: Timetable {
      if meets_all(rival, bounds) and wanted.at_least <= rival.period { period <= rival.period }
    }

    match settle(bounds, order.size, period, edit steps) {
      :settled(starts) => {
        moves = order.map(route => Move { route, start: starts[route.station] - starts[0] })
        return Plan { period, moves }
      }
      :endless(unmet) => {
        if unmet.periods >= 0 { return none }

        // The quotient is always the larger. The max lets the compiler prove that this loop ends.
        period = max(period + 1, unmet.seconds.ceil_div(-unmet.periods))
      }
    }
  }

  none
}

// The arm's bounds only join each move to the next. That's enough, because a detour is never
// quicker than the direct way.
fn bounds_of(line: Line, order: Order) -> List<Bound> {
  // They ask no more than the rules do.
  claim every rival: Timetable {
    if rival.suits(line) and rival.follows(order) { meets_all(rival, result) }
  }

  var places = List.filled(order.size, 0), bounds = List<Bound>()
  for place, route in order {
    invariant every listed in order[..place] {
      listed.station < order.size
        and 0 <= places[listed.station] < place
        and order[places[listed.station]].station == listed.station
    }

    places[route.station] = place
  }

  bounds.reserve(3 * order.size)

  for place, route in order {
    invariant every rival: Timetable {
      if rival.suits(line) and rival.follows(order) { meets_all(rival, bounds) }
    }

    if route.station > 0 {
      // The batch that's slowest to arrive gets the shortest soak, and the quickest the longest.
      fill_route = order[places[route.station - 1]]
      crossings = route.lag - fill_route.lag
      bath = line.bath(route.station)
      (quickest, slowest) = line.carry_range(fill_route)
      prove every rival: Timetable {
        if rival.suits(line) and rival.follows(order) {
          gap = rival.start(route.station)
            - rival.start(fill_route.station)
            + crossings * rival.period
          slowest + bath.shortest_s <= gap <= quickest + bath.longest_s
        }
      } by {
        prove fill_route.station == route.station - 1
        prove fill_route == rival.route(fill_route.station)
          and route == rival.route(fill_route.station + 1)
        carry_range_fits(line, rival, fill_route.station, quickest, slowest)
      }

      bounds.push(Bound {
        from: fill_route.station,
        to: route.station,
        seconds: slowest + bath.shortest_s,
        periods: -crossings,
      })

      bounds.push(Bound {
        from: route.station,
        to: fill_route.station,
        seconds: -quickest - bath.longest_s,
        periods: crossings,
      })
    }

    is_last = place == order.size - 1
    arm_bound = Bound {
      from: route.station,
      to: if is_last { order[0].station } else { order[place + 1].station },
      seconds: time_to_next(line, order, place),
      periods: -Int(is_last),
    }

    prove every rival: Timetable {
      if rival.suits(line) and rival.follows(order) { arm_bound.is_met_by(rival) }
    } by {
      leg_fits(line, order, rival, place)
    }

    bounds.push(arm_bound)
  }

  bounds
}

// The least time from the start of the move at this place to the start of the next one. After its
// last move, the arm goes back to its first, in the next cycle.
pub inline fn time_to_next(line: Line, order: Order, place: Size) -> Int {
  claim result == leg_time(line, order, place)

  is_last = place == order.size - 1
  next = if is_last { 0 } else { place + 1 }
  line.changeover(order[place], order[next], order[place].lag - order[next].lag + Int(is_last))
}

type Outcome = settled(starts: List<Int>) | endless(Loop)

// This is the Bellman-Ford algorithm. The starts are by station.
fn settle(bounds: [Bound], move_count: Size, period: Int, edit steps: Int) -> Outcome {
  claim if result is :endless(unmet) { unmet.rules_out(bounds, period) }

  var starts = List.filled(move_count, 0)
  var causes = List<Size?>.filled(move_count, none)  // The bound that last put off each move.
  spec var delays = Delays { period, starts, count: 0, latest: starts }
  loop {
    invariant delays.period == period and delays.starts == starts and delays.explain(bounds, causes)

    var last_delayed: Size? = none
    for index, bound in bounds {
      earliest = starts[bound.from] + bound.seconds + bound.periods * period
      if starts[bound.to] < earliest {
        starts[bound.to] = earliest
        causes[bound.to] = index
        last_delayed = bound.to
        spec delays = delays.with_start(bound.to, earliest)
      }
    }

    steps += bounds.size
    delayed = last_delayed else return :settled(starts)
    if loop_behind(bounds, causes, delayed, proof_only(delays)) is some(unmet) {
      return :endless(unmet)
    }
  }
}

// Follows the causes of a move's delay back, and sums the loop that they lead to, if there is one.
fn loop_behind(
  bounds: [Bound],
  causes: [Size?],
  delayed: Size,
  delays: ProofOnly<Delays>,
) -> Loop? {
  proved require delays.explain(bounds, causes)
  claim if result is some(unmet) { unmet.rules_out(bounds, delays.period) }

  var station = delayed, is_visited = List.filled(causes.size, false)
  while not is_visited[station] {
    is_visited[station] = true
    station = bounds[try causes[station]].from
  }

  // The walk has been here before, so it's on a loop.
  first = station
  var sum = Loop { seconds: 0, periods: 0 }
  loop {
    invariant every rival: Timetable {
      if meets_all(rival, bounds) {
        rival.start(first) >= rival.start(station) + sum.excess(rival.period)
      }
    }

    invariant (station == first and sum == Loop { seconds: 0, periods: 0 })
      or delays.trails(station, first, sum.excess(delays.period))

    bound = bounds[causes[station] else panic("each move on a loop has a cause")]
    sum.seconds += bound.seconds
    sum.periods += bound.periods
    station = bound.from
    if station == first { return sum }
  }
}
