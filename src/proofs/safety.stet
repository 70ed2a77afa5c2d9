// Lemmas that take safety.stet's claims from the one cycle that's checked to all of them.
part of safety

proof fn later_rounds_are_later(cycle: Cycle, move: Move, earlier: Int, later: Int) {
  require cycle.plan.moves.has(move)

  claim if earlier <= later {
    lifted_at(cycle, move, earlier) <= lifted_at(cycle, move, later)
  }
}

proof fn turns_are_apart(first: Int, second: Int, tanks: TankCount) {
  require first.floor_mod(tanks) == second.floor_mod(tanks)

  claim first == second or first + tanks <= second or second + tanks <= first
}

proof fn turns_come_round(batch: Int, rounds: Int, tanks: TankCount) {
  require rounds >= 0

  spec later = rounds.floor_mod(tanks)
  claim 0 <= later < tanks and later <= rounds
  claim (batch + rounds).floor_mod(tanks) == (batch + later).floor_mod(tanks)
}

pub proof fn every_batch_soaks(cycle: Cycle, fill: Move, drain: Move, batch: Int) {
  require cycle.plan.moves.has(fill), cycle.plan.moves.has(drain)
  require drain.route.station == fill.route.station + 1

  spec bath = cycle.line.layout.baths[fill.route.station]
  spec soak = lifted_at(cycle, drain, batch + drain.route.lag)
    - lowered_at(cycle, fill, batch + fill.route.lag)
  claim bath.shortest_s <= soak <= bath.longest_s

  spec wrap = Int(drain.start <= fill.start)
  spec whole_cycles = drain.route.lag - fill.route.lag - wrap
  prove lifted_at(cycle, drain, batch + drain.route.lag)
      - lifted_at(cycle, fill, batch + fill.route.lag)
    == drain.start - fill.start + wrap * cycle.plan.period + whole_cycles * cycle.plan.period
  spec range = cycle.line.carry_range(fill.route)
  every_carry_is_in_range(cycle.line, fill.route, range.0, range.1, batch)
}

// `later` counts the rounds from the next start of the second move.
pub proof fn arm_has_time_for_first_turns(
  cycle: Cycle,
  first: Move,
  second: Move,
  batch: Int,
  later: Int,
) {
  require cycle.plan.moves.has(first), cycle.plan.moves.has(second)
  require 0 <= later < second.route.from_tanks

  spec (period, wrap) = (cycle.plan.period, Int(second.start <= first.start))
  spec ahead = first.route.lag - second.route.lag + wrap + later
  claim cycle.line.reaching(first.route, batch, second.route, batch + ahead)
    <= second.start - first.start + wrap * period + later * period

  prove cycle.line.longest_reach(first.route, second.route, ahead)
    <= second.start - first.start + wrap * period + later * period
  no_batch_takes_longer(cycle.line, first.route, batch, second.route, ahead)
}
