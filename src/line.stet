// A layout together with the old module's times for its arm. plan.stet says how the stations are
// numbered.
import ./layout { Bath, Layout }
import ./old_module { ArmTimes, OldModule }

pub type Line { pub readonly layout: Layout, pub readonly times: ArmTimes }
  claim @times.carry.size == @layout.baths.size + 1
  claim @times.empty.size >= @layout.baths.size + 2
  claim every row in @times.empty { row.size == @times.empty.size }
  claim @times.extra_tanks.size == @layout.baths.size + 2
  claim every station, places in @times.extra_tanks {
    1 + places.size == @layout.tank_count(station)
      and every place in places { place < @times.empty.size }
  }

  // Carrying a batch is a lift, a trip to the next station and a lowering.
  claim every station, carry in @times.carry {
    carry == @layout.arm.lift_s + @times.empty[station][station + 1] + @layout.arm.lower_s
  }

pub fn Line.timed(take layout: Layout) -> Line {
  claim result.layout == old layout
  claim any OldModule.arm_times(asked) returned times {
    asked == result.layout and times == result.times
  }

  times = OldModule.arm_times(layout)
  Line { layout, times }
}

// A cycle has one move out of the loading station, and one out of each bath.
pub fn Line.move_count(self) -> Int { @layout.baths.size + 1 }

pub fn Line.bath(self, station: Size) -> read Bath {
  require 1 <= station < @move_count()

  @layout.baths[station - 1]
}

// The time to take a batch from this station to the next.
pub fn Line.carry(self, station: Size) -> Int {
  require station < @move_count()

  @times.carry[station]
}

// The least time from the start of the move out of `first` to the start of the one out of `second`.
// The arm has to finish carrying, and then travel empty.
pub fn Line.changeover(self, first: Size, second: Size) -> Int {
  require first < @move_count(), second < @move_count()

  @times.carry[first] + @times.empty[first + 1][second]
}

// The old module's time for a trip between two places, for claims to use.
pub spec fn Line.travel(self, from: Int, to: Int) -> Int {
  row = @times.empty.get(from) else return 0
  row.get(to) else 0
}

// The search relies on this to rule out orders. Its steps are the cube of the places.
pub fn Line.has_no_quicker_detour(self) -> Bool {
  trips = @times.empty
  every from in 0..trips.size {
    every via in 0..trips.size {
      every to in 0..trips.size { trips[from][to] <= trips[from][via] + trips[via][to] }
    }
  }
}
