// The line as its owner describes it in a JSON file: the arm, and the baths in the order that a
// batch visits them.
import json { Json }

// The old C module takes these numbers as 32-bit integers.
pub type Amount = Int where 0 <= it <= 2_147_483_647
pub type PositiveAmount = Int where 1 <= it <= 2_147_483_647

pub data Arm {
  speed_mm_per_s: PositiveAmount,
  acceleration_mm_per_s2: PositiveAmount,
  lift_s: PositiveAmount,
  lower_s: PositiveAmount,
}

pub type ExtraTanks = List<Amount> where it.size <= 3, "can list at most three tanks"

// The tank at `position_mm` is a, and the extra ones are b, c and d.
pub data Bath {
  name: Text,
  position_mm: Amount,
  extra_tanks_mm: ExtraTanks = [],
  shortest_s: Amount,
  longest_s: Amount,
} where shortest_s <= longest_s, "has a shortest soak that's above its longest"

pub type Baths = List<Bath> where it.size > 0, "needs at least one bath"

pub data Layout { arm: Arm, load_mm: Amount, baths: Baths, unload_mm: Amount }

Layout is Json

pub type TankCount = Int where 1 <= it <= 4

// plan.stet says how the stations are numbered. Loading and unloading count as one tank each.
pub fn Layout.tank_count(self, station: Int) -> TankCount {
  if 1 <= station <= @baths.size { 1 + @baths[station - 1].extra_tanks_mm.size } else { 1 }
}

pub fn Layout.has_extra_tanks(self) -> Bool {
  @baths.any(bath => not bath.extra_tanks_mm.is_empty())
}

pub fn Layout.without_extra_tanks(self) -> Layout {
  Layout { ..self, baths: @baths.map(bath => Bath { ..bath, extra_tanks_mm: [] }) }
}

pub data SharedPosition { position_mm: Int }

// A tank that was listed twice would be planned as two, and could then be given two batches. So no
// tank may share its position, though loading and unloading may.
fn Layout.shared_position(self) -> Int? {
  claim (result is none) == @has_tanks_apart()

  var taken = Set<Int>.of([@load_mm, @unload_mm])
  for index, bath in @baths {
    invariant every position_mm: Int { taken.has(position_mm) == @is_taken(position_mm, index) }
    invariant every earlier in 0..index { @stands_apart(earlier) }

    prove if @stands_apart(index) { not @is_taken(bath.position_mm, index) }
    if not taken.add(bath.position_mm) { return bath.position_mm }
    for done, extra in bath.extra_tanks_mm {
      invariant every position_mm: Int {
        taken.has(position_mm)
          == (@is_taken(position_mm, index)
            or position_mm == bath.position_mm
            or any earlier in 0..done { bath.extra_tanks_mm[earlier] == position_mm })
      }

      invariant every later in 0..done {
        position_mm = bath.extra_tanks_mm[later]
        not @is_taken(position_mm, index)
          and position_mm != bath.position_mm
          and every earlier in 0..later { bath.extra_tanks_mm[earlier] != position_mm }
      }

      if not taken.add(extra) {
        prove not @stands_apart(index)
        return extra
      }
    }

    prove @stands_apart(index)
  }

  none
}

spec fn Bath.has_tank_at(self, position_mm: Int) -> Bool {
  @position_mm == position_mm or any extra in @extra_tanks_mm { extra == position_mm }
}

spec fn Bath.has_tanks_apart(self) -> Bool {
  every later, extra in @extra_tanks_mm {
    extra != @position_mm and every earlier in 0..later { @extra_tanks_mm[earlier] != extra }
  }
}

// Batches are loaded or unloaded here, or one of the first so many baths has a tank here.
spec fn Layout.is_taken(self, position_mm: Int, bath_count: Int) -> Bool {
  position_mm == @load_mm
    or position_mm == @unload_mm
    or any index, bath in @baths { index < bath_count and bath.has_tank_at(position_mm) }
}

// This bath's tanks are apart from each other, and from all that's listed before it.
spec fn Layout.stands_apart(self, index: Int) -> Bool {
  @baths.get(index) is some(bath)
    and bath.has_tanks_apart()
    and not @is_taken(bath.position_mm, index)
    and every extra in bath.extra_tanks_mm { not @is_taken(extra, index) }
}

// No tank stands where another tank does, or where batches are loaded or unloaded.
pub spec fn Layout.has_tanks_apart(self) -> Bool {
  every index in 0..@baths.size { @stands_apart(index) }
}

pub fn parse(source: [u8]) -> Layout {
  claim if succeeds { result.has_tanks_apart() }

  // What the JSON describes is returned as it is, and is refused for no other reason.
  claim if json.decode_strict<Layout>(source) returns described {
    if described.has_tanks_apart() {
      succeeds and result == described
    } else {
      fails SharedPosition
    }
  }

  layout = json.decode_strict<Layout>(source)
  if layout.shared_position() is some(position_mm) { fail SharedPosition { position_mm } }
  layout
}
