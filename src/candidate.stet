// The unfinished orders that a pass builds on, and which of them are the most promising.
import ./layout { TankCount }
import ./line { Line }
import ./plan { Route }
import ./pruning { whole_tour }
import ./tank_use { TankUse, tank_uses, use_at }
import ./timetable { Timetable, place_in }
import ./timing { Order }

// An order for the start of the line. No cycle that's built on it is shorter than `period`.
pub data Candidate {
  order: Order,
  period: Int,
  arm_time: Int,
  next_use: TankUse,  // in the bath that the order fills, but doesn't empty yet
  spares: Int,        // in that bath and all before it
}

// The timetable has this candidate's moves in the same order, and more besides.
pub spec fn Candidate.leads_to(self, line: Line, rival: Timetable) -> Bool {
  rival.follows(@order)
    and @order.size < rival.starts.size
    and @next_use == use_at(rival, @order.size)
    and @period <= rival.period
    and @arm_time == whole_tour(line, @order)
}

pub spec fn any_leads_to(line: Line, candidates: [Candidate], rival: Timetable) -> Bool {
  any candidate in candidates { candidate.leads_to(line, rival) }
}

pub fn first_candidates(line: Line, may_spare: Bool) -> List<Candidate> {
  claim every rival: Timetable {
    if may_spare and rival.suits(line) { any_leads_to(line, result, rival) }
  }

  period = pruning.slowest_bath_time(line)
  uses = tank_uses(line, 1, may_spare)
  var candidates = List<Candidate>()
  for done, use in uses {
    invariant every rival: Timetable {
      every earlier in 0..done {
        if rival.suits(line) and uses[earlier] == use_at(rival, 1) {
          any_leads_to(line, candidates, rival)
        }
      }
    }

    order: Order = [Route { station: 0, to_tanks: use.tanks }]
    arm_time = pruning.least_arm_time(line, order)
    candidate = Candidate { order, period, arm_time, next_use: use, spares: use.spares() }
    prove every rival: Timetable {
      if rival.suits(line) and use == use_at(rival, 1) { candidate.leads_to(line, rival) }
    }

    candidates.push(candidate)
  }

  candidates
}

// The next station's move, if it's put at this place in the order, and its bath needs so many
// tanks.
pub fn next_route(order: Order, place: Size, needed: TankCount, to_tanks: TankCount) -> Route {
  claim every line: Line {
    every rival: Timetable {
      if rival.suits(line)
          and rival.follows(order)
          and order.size < line.move_count()
          and place == place_in(rival, order)
          and needed == rival.tanks_needed(order.size - 1)
          and to_tanks == rival.route(order.size).to_tanks {
        result == rival.route(order.size)
      }
    }
  }

  fill_place = order.find_where(route => route.station == order.size - 1)
    else panic("an order has every station so far")

  // A batch stays a cycle longer for each extra tank that's needed, and if the bath is emptied
  // before it's filled.
  fill_route = order[fill_place]
  lag = fill_route.lag + needed - 1 + Int(place <= fill_place)
  Route { station: order.size, lag, from_tanks: fill_route.to_tanks, to_tanks }
}

// Sorts the most promising first.
pub fn Candidate.rank(self) -> (Int, Int) { (@period, @arm_time) }

// Keeps at most `width` candidates. The tightest ones are the most promising, but on a long line
// they often all run into a longest soak further on. So half are the tightest, and half are spread
// evenly over the rest, as far as the loosest.
pub fn thinned(take candidates: List<Candidate>, width: Int) -> List<Candidate> {
  claim if old candidates.size <= width { result == old candidates }

  if candidates.size <= width { return candidates }
  candidates.sort_by(candidate => candidate.rank())
  half = width / 2
  rest = candidates.split_off(half)
  for step in 1..=half { candidates.push(rest[step * rest.size / half - 1]) }
  candidates
}
