// Every way in which the arm could serve a line, whether or not the search would think of it. This
// is what a cycle is compared with when it's called the shortest. It's only for claims, and uses
// none of the search's functions, or the check's.
import ./cycle { Cycle }
import ./line { Line }
import ./plan { Move, Route }

// starts[s] is when the arm starts the move out of station s, in each period.
pub spec data Timetable { period: Int, starts: List<Int> }

pub spec fn Timetable.start(self, station: Int) -> Int { @starts.get(station) else 0 }

// The time from the start of one move until another next starts.
pub spec fn Timetable.gap(self, first: Int, second: Int) -> Int {
  @start(second) - @start(first) + if @start(first) < @start(second) { 0 } else { @period }
}

// The time to lift a batch from this station, take it to the next and lower it.
pub spec fn carrying(line: Line, station: Int) -> Int {
  line.layout.arm.lift_s + line.travel(station, station + 1) + line.layout.arm.lower_s
}

// The time to make the move out of `first`, and then travel empty to `second`.
pub spec fn reaching(line: Line, first: Int, second: Int) -> Int {
  carrying(line, first) + line.travel(first + 1, second)
}

// The period begins with loading, the arm has time for its moves, and each soak is in its limits.
pub spec fn Timetable.suits(self, line: Line) -> Bool {
  stations = line.layout.baths.size + 1
  @starts.size == stations
    and @start(0) == 0
    and (every station in 0..stations { 0 <= @start(station) < @period })
    and (every first in 0..stations {
      every second in 0..stations {
        @gap(first, second) >= reaching(line, first, second)
          and (first == second or @start(first) != @start(second))
      }
    })
    and every fill, bath in line.layout.baths {
      bath.shortest_s <= @gap(fill, fill + 1) - carrying(line, fill) <= bath.longest_s
    }
}

// `order` lists the first so many stations, in the order that this timetable lifts from them.
pub spec fn Timetable.follows(self, order: [Size]) -> Bool {
  0 < order.size <= @starts.size
    and order[0] == 0
    and (every station in order { station < order.size })
    and (every station in 0..order.size {
      any listed in order { listed == station }
    })
    and every later in 0..order.size {
      every earlier in 0..later { @start(order[earlier]) < @start(order[later]) }
    }
}

// No timetable for the line has a shorter period, as long as no detour is quicker.
pub spec fn is_unbeaten(line: Line, period: Int) -> Bool {
  if line.has_no_quicker_detour() {
    every rival: Timetable {
      if rival.suits(line) { period <= rival.period }
    }
  }
}

spec fn move_from(cycle: Cycle, station: Int) -> Move {
  cycle.plan.moves.first_where(move => move.route.station == station)
    else Move { route: Route { station: 0 }, start: 0 }
}

spec fn time_since_loading(cycle: Cycle, station: Int) -> Int {
  time = move_from(cycle, station).start - move_from(cycle, 0).start
  if time < 0 { time + cycle.plan.period } else { time }
}

pub spec fn timetable_of(cycle: Cycle) -> Timetable {
  stations = range_list(0, cycle.line.layout.baths.size + 1)
  Timetable {
    period: cycle.plan.period,
    starts: stations.map(station => time_since_loading(cycle, station)),
  }
}

// So `suits` leaves out no cycle that's safe, whichever move it begins with.
pub proof fn every_cycle_has_a_timetable(cycle: Cycle) {
  claim timetable_of(cycle).suits(cycle.line)
}
