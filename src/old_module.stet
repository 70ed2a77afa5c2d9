// The old C module, which is in legacy/. old_module.c answers the port.
import ./layout { Layout }
import ./plan { Plan }

// 32-bit distances, speeds and lifting times can't add up to more than this.
pub type TravelTime = Int where 0 <= it <= 1 << 34
pub type CarryTime = Int where 1 <= it <= 1 << 34

pub data ArmTimes {
  carry: List<CarryTime>,  // carry[s] is the time to take a batch from station s to the next.
  empty: List<List<TravelTime>>,  // empty[a][b] is the time to go from station a to b with none.
}

pub port OldModule {
  arm_times(layout: Layout) readonly -> ArmTimes

  // Finishes one batch before it starts another.
  plan(layout: Layout) readonly -> Plan
}
