// A plan that's safe to run on its line. A planner may propose any Plan, but only one that keeps
// the rules can become a Cycle.
import ./line { Line }
import ./plan { Move, Plan }

pub type Cycle { pub readonly line: Frozen<Line>, pub readonly plan: Plan }
  claim is_safe(@line, @plan)

pub fn Cycle.checked(take line: Frozen<Line>, take plan: Plan) -> Cycle? {
  claim (result is not none) == old is_safe(line, plan)
  claim if result is some(cycle) { cycle.line == old line and cycle.plan == old plan }

  if is_safe(line, plan) { Cycle { line, plan } } else { none }
}

fn is_safe(line: Line, plan: Plan) -> Bool {
  makes_each_move_once(line, plan) and plan.moves.all(first => {
    plan.moves.all(second => {
      arm_has_time(line, plan.period, first, second)
        and soak_is_in_limits(line, plan.period, first, second)
    })
  })
}

fn makes_each_move_once(line: Line, plan: Plan) -> Bool {
  moves = plan.moves
  moves.all(move => line.has_route(move.route) and 0 <= move.start < plan.period)
    and moves.all(move => move.route.station > 0 or move.route.lag == 0)
    and (every station in 0..line.move_count() { moves.any(move => move.route.station == station) })
    and every later in 0..moves.size {
      every earlier in 0..later {
        moves[earlier].start < moves[later].start
          and moves[earlier].route.station != moves[later].route.station
      }
    }
}

// The time from the start of one move until another next starts, which may be in the next cycle.
fn time_between(period: Int, first: Move, second: Move) -> Int {
  if first.start < second.start {
    second.start - first.start
  } else {
    period - first.start + second.start
  }
}

// The second move comes to each of its tanks in turn, and the arm has to be in time for them all.
fn arm_has_time(line: Line, period: Int, first: Move, second: Move) -> Bool {
  ahead = first.route.lag - second.route.lag + Int(second.start <= first.start)
  every later in 0..second.route.from_tanks {
    time_between(period, first, second) + later * period
      >= line.changeover(first.route, second.route, ahead + later)
  }
}

// This only asks something of a move that fills a bath and the one that empties it. Each extra tank
// that's in use lets a batch stay there for one more cycle. If the batch doesn't, that tank is
// spare.
fn soak_is_in_limits(line: Line, period: Int, first: Move, second: Move) -> Bool {
  if second.route.station != first.route.station + 1 { return true }
  if second.route.from_tanks != first.route.to_tanks { return false }
  whole_cycles = second.route.lag - first.route.lag - Int(second.start <= first.start)
  if not 0 <= whole_cycles < first.route.to_tanks { return false }

  bath = line.bath(second.route.station)
  between_lifts = time_between(period, first, second) + whole_cycles * period
  (quickest, slowest) = line.carry_range(first.route)
  bath.shortest_s <= between_lifts - slowest and between_lifts - quickest <= bath.longest_s
}
