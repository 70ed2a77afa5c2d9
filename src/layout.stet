// The line as its owner describes it in a JSON file: the arm, and the baths in the order that a
// batch visits them.
import json { Json }

// The old C module takes these numbers as 32-bit integers.
pub type Amount = Int where 0 <= it <= 2_147_483_647
pub type PositiveAmount = Int where 1 <= it <= 2_147_483_647

pub data Arm {
  speed_mm_per_s: PositiveAmount,
  acceleration_mm_per_s2: PositiveAmount,
  lift_s: PositiveAmount,
  lower_s: PositiveAmount,
}

pub data Bath { name: Text, position_mm: Amount, shortest_s: Amount, longest_s: Amount }
  where shortest_s <= longest_s, "has a shortest soak that's above its longest"

pub type Baths = List<Bath> where it.size > 0, "needs at least one bath"

pub data Layout { arm: Arm, load_mm: Amount, baths: Baths, unload_mm: Amount }

Layout is Json

pub data SharedPosition { position_mm: Int }

// A bath that was listed twice would be planned as two, and could then be given two batches. So no
// bath may share its position, though loading and unloading may.
fn Layout.shared_position(self) -> Int? {
  var taken = Set<Int>.of([@load_mm, @unload_mm])
  for bath in @baths {
    if not taken.add(bath.position_mm) { return bath.position_mm }
  }

  none
}

pub fn parse(source: [u8]) -> Layout {
  claim if succeeds {
    every later in 0..result.baths.size {
      every earlier in 0..later {
        result.baths[earlier].position_mm != result.baths[later].position_mm
      }
    }
  }

  layout = json.decode_strict<Layout>(source)
  if layout.shared_position() is some(position_mm) { fail SharedPosition { position_mm } }
  layout
}
