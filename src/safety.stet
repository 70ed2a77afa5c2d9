// What a Cycle means for the wafers, when it's repeated without end. cycle.stet checks one cycle,
// and wraps around at its end. These claims are about one clock that never wraps, and use none of
// that check's functions.
part proofs/safety

import ./cycle { Cycle }
import ./layout { TankCount }
import ./line { every_carry_is_in_range, no_batch_takes_longer }
import ./plan { Move }

// When the arm starts this move, in the given round of the cycle.
pub spec fn lifted_at(cycle: Cycle, move: Move, round: Int) -> Int {
  round * cycle.plan.period + move.start
}

// The batch that it lifts in that round. Batch b is the one that's loaded in round b.
pub spec fn batch_of(move: Move, round: Int) -> Int { round - move.route.lag }

// The tank that it lifts the batch from, and the one that it lowers it into. Tank a is 0.
pub spec fn from_tank(move: Move, round: Int) -> Int {
  batch_of(move, round).floor_mod(move.route.from_tanks)
}

pub spec fn to_tank(move: Move, round: Int) -> Int {
  batch_of(move, round).floor_mod(move.route.to_tanks)
}

// When it has lifted the batch, taken it from the one tank to the other and lowered it there.
pub spec fn lowered_at(cycle: Cycle, move: Move, round: Int) -> Int {
  lifted_at(cycle, move, round) + cycle.line.carrying(move.route, batch_of(move, round))
}

// Every bath is filled and emptied, so the claims below leave none out.
pub proof fn every_station_is_served(cycle: Cycle, station: Size) {
  require station <= cycle.line.layout.baths.size

  claim any move in cycle.plan.moves { move.route.station == station }
}

// The arm only goes to tanks that the line has, and batch 0 is the one that's loaded in round 0.
pub proof fn every_tank_is_real(cycle: Cycle, move: Move, round: Int) {
  require cycle.plan.moves.has(move)

  claim 0 <= from_tank(move, round) < cycle.line.layout.tank_count(move.route.station)
  claim 0 <= to_tank(move, round) < cycle.line.layout.tank_count(move.route.station + 1)
  claim if move.route.station == 0 { batch_of(move, round) == round }
}

// The cycles that the report lists can be repeated without end.
pub proof fn tanks_repeat(cycle: Cycle, move: Move, round: Int) {
  require cycle.plan.moves.has(move)

  spec again = round + cycle.plan.pattern_cycles()
  claim from_tank(move, again) == from_tank(move, round)
  claim to_tank(move, again) == to_tank(move, round)
}

// A batch that `fill` lowers into a tank is lifted out by the first `drain` from that tank that
// follows, in whichever round that is. Its soak is within the bath's limits.
pub proof fn every_soak_is_in_limits(
  cycle: Cycle,
  fill: Move,
  fill_round: Int,
  drain: Move,
  drain_round: Int,
) {
  require cycle.plan.moves.has(fill), cycle.plan.moves.has(drain)
  require drain.route.station == fill.route.station + 1
  require from_tank(drain, drain_round) == to_tank(fill, fill_round)

  // The drain comes back to a tank after as many rounds as there are tanks in use.
  require lifted_at(cycle, drain, drain_round - drain.route.from_tanks)
    < lowered_at(cycle, fill, fill_round)
  require lowered_at(cycle, fill, fill_round) <= lifted_at(cycle, drain, drain_round)

  spec bath = cycle.line.layout.baths[fill.route.station]
  spec soak = lifted_at(cycle, drain, drain_round) - lowered_at(cycle, fill, fill_round)
  claim batch_of(drain, drain_round) == batch_of(fill, fill_round)
  claim bath.shortest_s <= soak <= bath.longest_s

  spec (batch, tanks) = (batch_of(fill, fill_round), fill.route.to_tanks)
  every_batch_soaks(cycle, fill, drain, batch)
  bath_has_tanks_needed(cycle, fill, drain, batch)
  turns_are_apart(batch, batch_of(drain, drain_round), tanks)
}

// The tanks that a bath uses are at least the time from a batch's lift toward it to its lift out,
// in cycles.
pub proof fn bath_has_tanks_needed(cycle: Cycle, fill: Move, drain: Move, batch: Int) {
  require cycle.plan.moves.has(fill), cycle.plan.moves.has(drain)
  require drain.route.station == fill.route.station + 1

  spec tanks = fill.route.to_tanks
  spec between_lifts = lifted_at(cycle, drain, batch + drain.route.lag)
    - lifted_at(cycle, fill, batch + fill.route.lag)
  claim drain.route.from_tanks == tanks
  claim 0 < between_lifts <= tanks * cycle.plan.period
}

// Between any two moves into a tank, the first batch is lifted out and lowered somewhere else.
pub proof fn no_tank_holds_two_batches(
  cycle: Cycle,
  first: Move,
  first_round: Int,
  second: Move,
  second_round: Int,
) {
  require cycle.plan.moves.has(first), cycle.plan.moves.has(second)
  require first.route.station == second.route.station
  require first.route.station < cycle.line.layout.baths.size
  require to_tank(first, first_round) == to_tank(second, second_round)
  require first != second or first_round != second_round
  require lifted_at(cycle, first, first_round) <= lifted_at(cycle, second, second_round)

  claim any drain in cycle.plan.moves {
    round = batch_of(first, first_round) + drain.route.lag
    drain.route.station == first.route.station + 1
      and from_tank(drain, round) == to_tank(first, first_round)
      and lowered_at(cycle, first, first_round) <= lifted_at(cycle, drain, round)
      and lowered_at(cycle, drain, round) <= lifted_at(cycle, second, second_round)
  }

  prove first == second

  spec (batch, tanks) = (batch_of(first, first_round), first.route.to_tanks)
  turns_are_apart(batch, batch_of(second, second_round), tanks)
  later_rounds_are_later(cycle, first, first_round + tanks, second_round)
  if cycle.plan.moves.first_where(move => move.route.station == first.route.station + 1)
      is some(drain) {
    spec round = batch + drain.route.lag
    every_batch_soaks(cycle, first, drain, batch)
    bath_has_tanks_needed(cycle, first, drain, batch)
    arm_always_has_time(cycle, drain, round, second, second_round)
  }
}

// After any move, the arm can travel empty from its tank to that of any later one before that
// starts.
pub proof fn arm_always_has_time(
  cycle: Cycle,
  first: Move,
  first_round: Int,
  second: Move,
  second_round: Int,
) {
  require cycle.plan.moves.has(first), cycle.plan.moves.has(second)
  require first != second or first_round != second_round
  require lifted_at(cycle, first, first_round) <= lifted_at(cycle, second, second_round)

  spec travel = cycle.line.travel(
    cycle.line.destination(first.route, batch_of(first, first_round)),
    cycle.line.source(second.route, batch_of(second, second_round)),
  )
  claim lowered_at(cycle, first, first_round) + travel <= lifted_at(cycle, second, second_round)

  spec (period, batch) = (cycle.plan.period, batch_of(first, first_round))
  spec wrap = Int(second.start <= first.start)
  spec (rounds, tanks) = (second_round - first_round - wrap, second.route.from_tanks)
  spec (ahead, later) = (first.route.lag - second.route.lag + wrap, rounds.floor_mod(tanks))
  turns_come_round(batch + ahead, rounds, tanks)
  arm_has_time_for_first_turns(cycle, first, second, batch, later)
}
