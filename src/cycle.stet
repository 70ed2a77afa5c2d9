// A plan that's safe to run on its line. A planner may propose any Plan, but only one that keeps
// the rules can become a Cycle.
import ./line { Line }
import ./plan { Move, Plan }

pub type Cycle { pub readonly line: Frozen<Line>, pub readonly plan: Plan }
  claim is_safe(@line, @plan)

pub fn Cycle.checked(take line: Frozen<Line>, take plan: Plan) -> Cycle? {
  claim (result is not none) == old is_safe(line, plan)
  claim if result is some(cycle) { cycle.line == old line and cycle.plan == old plan }

  if is_safe(line, plan) { Cycle { line, plan } } else { none }
}

fn is_safe(line: Line, plan: Plan) -> Bool {
  makes_each_move_once(line, plan) and plan.moves.all(first => {
    plan.moves.all(second => {
      arm_has_time(line, plan.period, first, second)
        and soak_is_in_limits(line, plan.period, first, second)
    })
  })
}

fn makes_each_move_once(line: Line, plan: Plan) -> Bool {
  moves = plan.moves
  moves.all(move => move.route.station < line.move_count() and 0 <= move.start < plan.period)
    and (every station in 0..line.move_count() { moves.any(move => move.route.station == station) })
    and every later in 0..moves.size {
      every earlier in 0..later {
        moves[earlier].start < moves[later].start
          and moves[earlier].route.station != moves[later].route.station
      }
    }
}

// The time from the start of one move until another next starts, which may be in the next cycle.
fn time_between(period: Int, first: Move, second: Move) -> Int {
  if first.start < second.start {
    second.start - first.start
  } else {
    period - first.start + second.start
  }
}

fn arm_has_time(line: Line, period: Int, first: Move, second: Move) -> Bool {
  time_between(period, first, second) >= line.changeover(first.route.station, second.route.station)
}

// This only asks something of a move that fills a bath and the one that empties it.
fn soak_is_in_limits(line: Line, period: Int, first: Move, second: Move) -> Bool {
  if second.route.station != first.route.station + 1 { return true }
  bath = line.bath(second.route.station)
  soak = time_between(period, first, second) - line.carry(first.route.station)
  bath.shortest_s <= soak <= bath.longest_s
}
