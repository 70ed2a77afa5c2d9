// A plan for the arm, in the form that the old module uses. Nothing says that a Plan is safe.
//
// Station 0 is where batches are loaded, stations 1 to n are the baths, and station n + 1 is where
// batches are unloaded. All times are in whole seconds.

// The arm starts to lift the batch out of `station`, to carry it to the next one. `start` counts
// from the beginning of the cycle.
pub data Move { station: Size, start: Int }

// The arm makes the moves in this order, and begins again every `period` seconds.
pub data Plan { period: Int, moves: List<Move> }
