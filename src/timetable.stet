// Every way in which the arm could serve a line, whether or not the search would think of it. This
// is what's meant when a cycle is called the shortest, or a pace is ruled out. It's only for
// claims, and uses none of the search's functions, or the check's.
part proofs/timetable

import ./cycle { Cycle }
import ./layout { Bath }
import ./line { Line }
import ./plan { Move, Plan, Route }
import ./safety { arm_has_time_for_first_turns, every_batch_soaks }

// starts[s] is when the arm starts the move out of station s, in each period. routes[s] says which
// batch that move carries, and how many tanks are in use at its two ends.
pub spec data Timetable { period: Int, starts: List<Int>, routes: List<Route> }

pub spec fn Timetable.start(self, station: Int) -> Int { @starts.get(station) else 0 }

pub spec fn Timetable.route(self, station: Int) -> Route {
  @routes.get(station) else Route { station: 0 }
}

// The time from the start of one move until another next starts.
pub spec fn Timetable.gap(self, first: Int, second: Int) -> Int {
  @start(second) - @start(first) + if @start(first) < @start(second) { 0 } else { @period }
}

// How many cycles later that second move's batch was loaded than the first one's.
pub spec fn Timetable.ahead(self, first: Int, second: Int) -> Int {
  @route(first).lag - @route(second).lag + if @start(first) < @start(second) { 0 } else { 1 }
}

// The time from a batch's lift out of this station to its lift out of the next.
pub spec fn Timetable.between_lifts(self, station: Int) -> Int {
  @start(station + 1) - @start(station) + (@route(station + 1).lag - @route(station).lag) * @period
}

// The bath after this station needs that time in cycles, rounded up, as its number of tanks. That
// time has two parts. First comes the `gap` until the next lift out of the bath, which is above
// zero and at most a period, and so rounds up to 1. But the batch that's lifted then was loaded
// `-ahead` cycles before ours, so ours has `-ahead` whole cycles still to wait.
pub spec fn Timetable.tanks_needed(self, station: Int) -> Int { 1 - @ahead(station, station + 1) }

// It may have more in use, which are spare.
pub spec fn Timetable.has_tanks_needed(self, station: Int) -> Bool {
  @route(station + 1).from_tanks == @route(station).to_tanks
    and 1 <= @tanks_needed(station) <= @route(station).to_tanks
}

// After one move, the arm is in time for the other, whichever batch it carried.
pub spec fn Timetable.has_time(self, line: Line, first: Int, second: Int) -> Bool {
  every batch: Int {
    line.reaching(@route(first), batch, @route(second), batch + @ahead(first, second))
      <= @gap(first, second)
  }
}

// Every batch's soak in the bath after this station is in its limits.
pub spec fn Timetable.soaks_within(self, line: Line, station: Int, bath: Bath) -> Bool {
  every batch: Int {
    bath.shortest_s
      <= @between_lifts(station) - line.carrying(@route(station), batch)
      <= bath.longest_s
  }
}

// The period begins with loading, the line has the tanks that are used, the arm has time for its
// moves, and each soak is in its limits.
pub spec fn Timetable.suits(self, line: Line) -> Bool {
  stations = line.layout.baths.size + 1
  @starts.size == stations
    and @start(0) == 0
    and @route(0).lag == 0
    and @route(0).from_tanks == 1
    and (every station in 0..stations {
      0 <= @start(station) < @period
        and @route(station).station == station
        and @route(station).to_tanks <= line.layout.tank_count(station + 1)
    })
    and (every first in 0..stations {
      every second in 0..stations {
        @has_time(line, first, second) and (first == second or @start(first) != @start(second))
      }
    })
    and every station, next_bath in line.layout.baths {
      @has_tanks_needed(station) and @soaks_within(line, station, next_bath)
    }
}

// `order` lists the moves out of the first so many stations, as this timetable makes them.
pub spec fn Timetable.follows(self, order: [Route]) -> Bool {
  0 < order.size <= @starts.size
    and order[0].station == 0
    and (every route in order {
      route.station < order.size and route == @route(route.station)
    })
    and (every station in 0..order.size {
      any route in order { route.station == station }
    })
    and every later in 0..order.size {
      every earlier in 0..later {
        @start(order[earlier].station) < @start(order[later].station)
      }
    }
}

// A move has to allow for whichever batch takes longest to get to the next.
pub proof fn longest_reach_fits(line: Line, rival: Timetable, first: Int, second: Int) {
  require rival.suits(line), 0 <= first < rival.starts.size, 0 <= second < rival.starts.size

  claim line.longest_reach(rival.route(first), rival.route(second), rival.ahead(first, second))
    <= rival.gap(first, second)
}

// The move at this place in an order. After its last move, the arm goes back to its first.
pub spec fn route_at(order: [Route], place: Int) -> Route {
  order.get(place) else order.first() else Route { station: 0 }
}

// The time that the arm needs from the move at this place to the next.
pub spec fn leg_time(line: Line, order: [Route], place: Int) -> Int {
  (first, second) = (route_at(order, place), route_at(order, place + 1))
  line.longest_reach(first, second, first.lag - second.lag + Int(place + 1 == order.size))
}

pub proof fn leg_fits(line: Line, order: [Route], rival: Timetable, place: Int) {
  require rival.suits(line), rival.follows(order), 0 <= place < order.size

  claim rival.start(order[place].station) + leg_time(line, order, place)
    <= if place + 1 < order.size { rival.start(order[place + 1].station) } else { rival.period }

  spec (first, second) = (order[place], route_at(order, place + 1))
  longest_reach_fits(line, rival, first.station, second.station)
}

// A soak has to allow for the batches that are quickest and slowest to arrive.
pub proof fn carry_range_fits(line: Line, rival: Timetable, station: Int, least: Int, most: Int) {
  require rival.suits(line), 0 <= station < line.layout.baths.size
  require line.is_carry_range(rival.route(station), least, most)

  spec bath = line.layout.baths[station]
  claim most + bath.shortest_s <= rival.between_lifts(station) <= least + bath.longest_s
}

// No timetable for the line has a shorter period, as long as no detour is quicker.
pub spec fn is_unbeaten(line: Line, period: Int) -> Bool {
  if line.has_no_quicker_detour() {
    every rival: Timetable {
      if rival.suits(line) { period <= rival.period }
    }
  }
}

// No timetable for the line has exactly this period, as long as no detour is quicker.
pub spec fn is_out_of_reach(line: Line, period: Int) -> Bool {
  if line.has_no_quicker_detour() {
    every rival: Timetable {
      if rival.suits(line) { rival.period != period }
    }
  }
}

// Some timetable with this period makes the plan's moves in their order, between the same tanks.
pub spec fn can_be_retimed(line: Line, plan: Plan, period: Int) -> Bool {
  any rival: Timetable {
    rival.suits(line)
      and rival.follows(plan.moves.map(move => move.route))
      and rival.period == period
  }
}

spec fn move_from(cycle: Cycle, station: Int) -> Move {
  cycle.plan.moves.first_where(move => move.route.station == station)
    else Move { route: Route { station: 0 }, start: 0 }
}

spec fn time_since_loading(cycle: Cycle, station: Int) -> Int {
  time = move_from(cycle, station).start - move_from(cycle, 0).start
  if time < 0 { time + cycle.plan.period } else { time }
}

// A move that comes before the loading in its cycle belongs to the period before.
spec fn route_since_loading(cycle: Cycle, station: Int) -> Route {
  move = move_from(cycle, station)
  if move.start < move_from(cycle, 0).start and move.route.lag > 0 {
    Route { ..move.route, lag: move.route.lag - 1 }
  } else {
    move.route
  }
}

pub spec fn timetable_of(cycle: Cycle) -> Timetable {
  stations = range_list(0, cycle.line.layout.baths.size + 1)
  Timetable {
    period: cycle.plan.period,
    starts: stations.map(station => time_since_loading(cycle, station)),
    routes: stations.map(station => route_since_loading(cycle, station)),
  }
}

// So `suits` leaves out no cycle that's safe, whichever move it begins with.
pub proof fn every_cycle_has_a_timetable(cycle: Cycle) {
  claim timetable_of(cycle).suits(cycle.line)

  spec (rival, line, stations) = (timetable_of(cycle), cycle.line, cycle.line.layout.baths.size + 1)
  prove every station in 0..stations { is_copied(cycle, rival, station) } by {
    move_is_copied(cycle, station)
  }

  prove every first in 0..stations {
    every second in 0..stations {
      rival.has_time(line, first, second)
        and (first == second or rival.start(first) != rival.start(second))
    }
  } by {
    copy_has_time(cycle, rival, first, second)
  }

  prove every station, next_bath in line.layout.baths {
    rival.has_tanks_needed(station) and rival.soaks_within(line, station, next_bath)
  } by {
    copy_soaks_within(cycle, rival, station)
  }
}
