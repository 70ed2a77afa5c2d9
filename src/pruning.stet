// Bounds on the period of any cycle that's built on an order for the start of the line. They're far
// quicker than timing the order, and the search drops it if they leave no period worth having.
part proofs/pruning

import ./layout { TankCount }
import ./line { Line, detour_takes_longer }
import ./periods { Periods }
import ./plan { Route }
import ./tank_use { TankUse, tank_uses, use_at }
import ./timetable {
  Timetable, carry_range_fits, leg_fits, leg_time, longest_reach_fits, place_in, route_at,
  with_next,
}
import ./timing { Order }

// The periods that allow this use of the bath after `station`, which has `from_tanks` in use
// itself. Too few tanks would hold the cycle up, and each extra one that's needed keeps a batch
// there for a whole cycle.
pub fn periods_for_use(line: Line, station: Size, from_tanks: TankCount, use: TankUse) -> Periods {
  claim every rival: Timetable {
    if rival.suits(line)
        and from_tanks == rival.route(station).from_tanks
        and use == use_at(rival, station + 1) {
      result.allow(rival.period)
    }
  } by {
    if station < line.layout.baths.size { extra_tanks_fit(line, rival, station) }
  }

  if line.layout.tank_count(station + 1) == 1 { return Periods {} }

  fill_route = Route { station, from_tanks, to_tanks: use.tanks }
  longest_s = line.bath(station + 1).longest_s
  Periods {
    at_least: bath_time(line, fill_route, use.needed),
    below: if use.needed > 1 { longest_s / (use.needed - 1) + 1 } else { Int.max_value() },
  }
}

// No cycle is shorter than any one bath allows, with the numbers of tanks that suit it best.
pub fn slowest_bath_time(line: Line) -> Int {
  claim every rival: Timetable {
    if rival.suits(line) { result <= rival.period }
  }

  var slowest = 0
  for station in 0..line.layout.baths.size {
    uses = tank_uses(line, station + 1, may_spare: true)
    var least = Int.max_value()
    for from_tanks in 1..line.layout.tank_count(station) + 1 {
      for done, use in uses {
        invariant every rival: Timetable {
          every index, tried in uses {
            if rival.suits(line)
                and tried == use_at(rival, station + 1)
                and (rival.route(station).from_tanks, index) < (from_tanks, done) {
              least <= rival.period
            }
          }
        }

        fill_route = Route { station, from_tanks, to_tanks: use.tanks }
        least = min(least, bath_time(line, fill_route, use.needed))
      }
    }

    slowest = max(slowest, least)
  }

  slowest
}

// The least period for the bath that this route fills. In as many cycles as it needs tanks, a batch
// has to be carried in, soak and be carried out, and the arm has to come back.
fn bath_time(line: Line, fill_route: Route, needed: TankCount) -> Int {
  require fill_route.station < line.layout.baths.size
  claim every rival: Timetable {
    if rival.suits(line)
        and has_same_tanks(rival, fill_route)
        and rival.tanks_needed(fill_route.station) == needed {
      result <= rival.period
    }
  }

  (station, tanks) = (fill_route.station + 1, fill_route.to_tanks)
  (quickest, slowest) = line.carry_range(fill_route)
  var least = Int.max_value()
  for to_tanks in 1..line.layout.tank_count(station + 1) + 1 {
    invariant every rival: Timetable {
      if rival.suits(line)
          and has_same_tanks(rival, fill_route)
          and rival.tanks_needed(fill_route.station) == needed
          and rival.route(station).to_tanks < to_tanks {
        least <= rival.period
      }
    }

    drain_route = Route { station, from_tanks: tanks, to_tanks }
    turn =
      slowest + line.bath(station).shortest_s + line.changeover(drain_route, fill_route, needed)
    prove every rival: Timetable {
      if rival.suits(line)
          and has_same_tanks(rival, fill_route)
          and rival.tanks_needed(fill_route.station) == needed
          and rival.route(station).to_tanks == to_tanks {
        turn.ceil_div(needed) <= rival.period
      }
    } by {
      turn_of_tank_fits(line, rival, fill_route, drain_route, quickest, slowest)
    }

    least = min(least, turn.ceil_div(needed))
  }

  least
}

// The time that the arm needs for these moves if it never waits. Each move that the order still
// lacks will add at least a lift and a lowering.
pub fn least_arm_time(line: Line, order: Order) -> Int {
  claim result == whole_tour(line, order)
  claim every rival: Timetable {
    if line.has_no_quicker_detour() and rival.suits(line) and rival.follows(order) {
      result <= rival.period
    }
  } by {
    arm_time_fits(line, order, rival)
  }

  arm = line.layout.arm
  var time = (line.move_count() - order.size) * (arm.lift_s + arm.lower_s)
  for place in 0..order.size {
    invariant time == handling_left(line, order) + tour_time(line, order, place)

    time += timing.time_to_next(line, order, place)
  }

  time
}

// The least_arm_time of `longer`, which is `order` with the next station's move put at `place`.
// It's worked out from the order's own, since only the trips before and after the new move change.
pub inline fn least_arm_time_with_next(
  line: Line,
  order: Order,
  arm_time: Int,
  longer: Order,
  place: Size,
) -> Int {
  claim every rival: Timetable {
    if line.has_no_quicker_detour()
        and rival.suits(line)
        and rival.follows(order)
        and order.size < line.move_count()
        and arm_time == whole_tour(line, order)
        and place == place_in(rival, order)
        and longer[..] == with_next(order, rival) {
      result == whole_tour(line, longer) and result <= rival.period
    }
  } by {
    new_move_changes_tour(line, order, rival, order.size)
    arm_time_fits(line, longer, rival)
  }

  arm_time
    - (line.layout.arm.lift_s + line.layout.arm.lower_s)
    - timing.time_to_next(line, order, place - 1)
    + timing.time_to_next(line, longer, place - 1)
    + timing.time_to_next(line, longer, place)
}
