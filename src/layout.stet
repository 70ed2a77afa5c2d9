// The line as its owner describes it in a JSON file: the arm, and the baths in the order that a
// batch visits them.
import json { Json }

// The old C module takes these numbers as 32-bit integers.
pub type Amount = Int where 0 <= it <= 2_147_483_647
pub type PositiveAmount = Int where 1 <= it <= 2_147_483_647

pub data Arm {
  speed_mm_per_s: PositiveAmount,
  acceleration_mm_per_s2: PositiveAmount,
  lift_s: PositiveAmount,
  lower_s: PositiveAmount,
}

pub data Bath { name: Text, position_mm: Amount, shortest_s: Amount, longest_s: Amount }
  where shortest_s <= longest_s, "has a shortest soak that's above its longest"

pub type Baths = List<Bath> where it.size > 0, "needs at least one bath"

pub data Layout { arm: Arm, load_mm: Amount, baths: Baths, unload_mm: Amount }

Layout is Json

pub data SharedPosition { position_mm: Int }

// A bath that was listed twice would be planned as two, and could then be given two batches. So no
// bath may share its position, though loading and unloading may.
fn Layout.shared_position(self) -> Int? {
  var taken = Set<Int>.of([@load_mm, @unload_mm])
  for bath in @baths {
    if not taken.add(bath.position_mm) { return bath.position_mm }
  }

  none
}

// No bath stands where another bath does, or where batches are loaded or unloaded.
pub spec fn Layout.has_baths_apart(self) -> Bool {
  every later, bath in @baths {
    bath.position_mm != @load_mm
      and bath.position_mm != @unload_mm
      and every earlier in 0..later { @baths[earlier].position_mm != bath.position_mm }
  }
}

pub fn parse(source: [u8]) -> Layout {
  claim if succeeds { result.has_baths_apart() }

  // What the JSON describes is returned as it is, and is refused for no other reason.
  claim if json.decode_strict<Layout>(source) returns described {
    if described.has_baths_apart() {
      succeeds and result == described
    } else {
      fails SharedPosition
    }
  }

  layout = json.decode_strict<Layout>(source)
  if layout.shared_position() is some(position_mm) { fail SharedPosition { position_mm } }
  layout
}
