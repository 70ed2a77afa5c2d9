// A plan for the arm, in the form that the old module uses. Nothing says that a Plan is safe.
//
// Station 0 is where batches are loaded, stations 1 to n are the baths, and station n + 1 is where
// batches are unloaded. All times are in whole seconds.
//
// Cycles and batches are numbered alike, so batch b is loaded in cycle b. Batches take the tanks
// that a bath has in use in turn, and batch 0 takes tank a.
import ./layout { TankCount }

// What a move does: it lifts a batch out of `station`, and carries it to the next one.
pub data Route {
  station: Size,
  lag: Size = 0,              // The batch was loaded this many cycles before.
  from_tanks: TankCount = 1,  // in use at this station
  to_tanks: TankCount = 1,    // in use at the next
}

// The arm starts to lift the batch at `start`, which counts from the beginning of the cycle. The
// move into a bath is called its `fill`, and the one out of it its `drain`.
pub data Move { route: Route, start: Int }

// The arm makes the moves in this order, and begins again every `period` seconds.
pub data Plan { period: Int, moves: List<Move> }

// Tank a is 0.
pub fn tank_in_turn(batch: Int, in_use: TankCount) -> Int {
  claim result == batch.floor_mod(in_use)

  // Dividing by a constant is several times quicker.
  match in_use {
    1 => 0
    2 => batch.floor_mod(2)
    3 => batch.floor_mod(3)
    else => batch.floor_mod(4)
  }
}

// A plan's pattern is as many cycles as it takes for its moves to come back to the same tanks. A
// bath has 1 to 4 tanks in use, and each of those numbers divides 12. So 12 batches in a row take
// every combination of tanks that any batch will.
pub const longest_pattern = 12

// Every move is back at the same tanks after so many cycles.
pub fn Plan.repeats_after(self, cycles: Int) -> Bool {
  @moves.all(move => cycles % move.route.from_tanks == 0 and cycles % move.route.to_tanks == 0)
}

// The least common multiple of the numbers of tanks in use. It's 1 if no extra tank is used.
pub fn Plan.pattern_cycles(self) -> Int {
  claim 1 <= result <= longest_pattern and @repeats_after(result)
  claim every fewer in 1..result { not @repeats_after(fewer) }

  for cycles in 1..longest_pattern {
    if @repeats_after(cycles) { return cycles }
  }

  longest_pattern
}
