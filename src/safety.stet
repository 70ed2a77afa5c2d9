// What a Cycle means for the wafers, when it's repeated without end. cycle.stet checks one cycle,
// and wraps around at its end. These claims are about one clock that never wraps, and use none of
// that check's functions.
import ./cycle { Cycle }
import ./plan { Move }

// When the arm starts this move, in the given round of the cycle.
pub spec fn lifted_at(cycle: Cycle, move: Move, round: Int) -> Int {
  round * cycle.plan.period + move.start
}

// When it has lifted the batch, taken it to the next station and lowered it there.
pub spec fn lowered_at(cycle: Cycle, move: Move, round: Int) -> Int {
  arm = cycle.line.layout.arm
  travel = cycle.line.travel(move.route.station, move.route.station + 1)
  lifted_at(cycle, move, round) + arm.lift_s + travel + arm.lower_s
}

// Every bath is filled and emptied, so the claims below leave none out.
pub proof fn every_station_is_served(cycle: Cycle, station: Size) {
  require station <= cycle.line.layout.baths.size

  claim any move in cycle.plan.moves { move.route.station == station }
}

// A batch that `fill` lowers into a bath is lifted out by the first `drain` that follows, in
// whichever round that is. Its soak is within the bath's limits.
pub proof fn every_soak_is_in_limits(
  cycle: Cycle,
  fill: Move,
  fill_round: Int,
  drain: Move,
  drain_round: Int,
) {
  require cycle.plan.moves.has(fill),
    cycle.plan.moves.has(drain),
    drain.route.station == fill.route.station + 1
  require lifted_at(cycle, drain, drain_round - 1) < lowered_at(cycle, fill, fill_round)
  require lowered_at(cycle, fill, fill_round) <= lifted_at(cycle, drain, drain_round)

  spec bath = cycle.line.layout.baths[fill.route.station]
  spec soak = lifted_at(cycle, drain, drain_round) - lowered_at(cycle, fill, fill_round)
  claim bath.shortest_s <= soak <= bath.longest_s
}

// Between any two moves into a bath, the first batch is lifted out and lowered somewhere else.
pub proof fn no_bath_holds_two_batches(
  cycle: Cycle,
  first: Move,
  first_round: Int,
  second: Move,
  second_round: Int,
) {
  require cycle.plan.moves.has(first), cycle.plan.moves.has(second)
  require first.route.station == second.route.station,
    first.route.station < cycle.line.layout.baths.size
  require first != second or first_round != second_round
  require lifted_at(cycle, first, first_round) <= lifted_at(cycle, second, second_round)

  claim any drain in cycle.plan.moves {
    drain.route.station == first.route.station + 1 and any round in first_round..=first_round + 1 {
      lowered_at(cycle, first, first_round) <= lifted_at(cycle, drain, round)
        and lowered_at(cycle, drain, round) <= lifted_at(cycle, second, second_round)
    }
  }
}

// After any move, the arm can travel empty to any later one before that starts.
pub proof fn arm_always_has_time(
  cycle: Cycle,
  first: Move,
  first_round: Int,
  second: Move,
  second_round: Int,
) {
  require cycle.plan.moves.has(first), cycle.plan.moves.has(second)
  require first != second or first_round != second_round
  require lifted_at(cycle, first, first_round) <= lifted_at(cycle, second, second_round)

  spec travel = cycle.line.travel(first.route.station + 1, second.route.station)
  claim lowered_at(cycle, first, first_round) + travel <= lifted_at(cycle, second, second_round)
}
