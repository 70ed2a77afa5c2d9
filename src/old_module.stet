// The old C module, which is in legacy/. old_module.c answers the port.
import ./layout { Layout }
import ./plan { Plan }

// 32-bit distances, speeds and lifting times can't add up to more than this.
pub type TravelTime = Int where 0 <= it <= 1 << 34
pub type CarryTime = Int where 1 <= it <= 1 << 34

// A stop is a tank, or loading or unloading, and each has a number. A station's own number stands
// for its tank a, and the extra tanks are numbered on from unloading.
pub data ArmTimes {
  carry: List<CarryTime>,  // carry[s] is the time to take a batch from station s to the next.
  empty: List<List<TravelTime>>,  // empty[a][b] is the time to go from stop a to b with none.
  extra_tanks: List<List<Size>>,  // extra_tanks[s] has the stops of station s's tanks b, c and d.
}

// Soaks can differ between batches that take different tanks.
pub data Soaks { least: Int, most: Int }

// What the checker saw once the line had filled.
pub data Measurements {
  soaks: List<Soaks>,  // for each bath
  most_batches: Size,  // in the line at once
  finished: Size,      // batches in a cycle
  arm_busy: Int,       // seconds of a mean cycle, rounded up
}

pub table Problem | message: LogLine {
  malformed       | "its moves don't fit the line or the cycle"
  arm_late        | "the arm is late"
  soak_short      | "a soak is too short"
  soak_long       | "a soak is too long"
  bath_full       | "a tank is given a second batch"
}

// A malformed plan has no station at fault, and gives 0.
pub data Fault { problem: Problem, station: Size }

pub Fault is Shown {
  fn text(self) -> LogLine {
    if @problem is :malformed {
      @problem.message
    } else {
      "{@problem.message} at station {@station}"
    }
  }
}

// Each of these means that the old module and this program disagree, so one of them has a bug.
pub type Disagreement =
  | old_plan_unsafe
  | old_plan_refused(Fault)
  | new_plan_refused(Fault)
  | quicker_detour

pub port OldModule {
  arm_times(layout: Layout) readonly -> ArmTimes
    guarded claim result.carry.size == layout.baths.size + 1
    guarded claim result.empty.size
      == layout.baths.size + 2 + layout.baths.sum(bath => bath.extra_tanks_mm.size)
    guarded claim every row in result.empty { row.size == result.empty.size }
    guarded claim result.extra_tanks.size == layout.baths.size + 2
    guarded claim every station, stops in result.extra_tanks {
      1 + stops.size == layout.tank_count(station)
        and every stop in stops { stop < result.empty.size }
    }
    guarded claim every station, carry in result.carry {
      carry == layout.arm.lift_s + result.empty[station][station + 1] + layout.arm.lower_s
    }

  // Finishes one batch before it starts another.
  plan(layout: Layout) readonly -> Plan

  // The timing checker, which replays a plan from an empty line until the line has filled, and
  // follows each batch through its tanks.
  check(layout: Layout, plan: Plan) readonly -> Measurements fails Fault
    guarded claim if succeeds { result.soaks.size == layout.baths.size }
}
