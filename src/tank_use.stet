// The ways in which a cycle can use a bath's tanks.
import ./layout { TankCount }
import ./line { Line }
import ./timetable { Timetable }

// The tanks that a bath has in use, and how many of those its timing needs. The rest are spare.
pub data TankUse { tanks: TankCount, needed: TankCount }

pub fn TankUse.spares(self) -> Int { @tanks - @needed }

// How the timetable uses the tanks at this station. Unloading counts as one tank.
pub spec fn use_at(rival: Timetable, station: Int) -> TankUse {
  needed = if station < rival.starts.size { rival.tanks_needed(station - 1) } else { 1 }
  TankUse { tanks: rival.route(station - 1).to_tanks, needed: TankCount.of(needed) else 1 }
}

// Every use of the tanks at this station, or with `may_spare` false, just those with no spare tank.
pub fn tank_uses(line: Line, station: Size, may_spare: Bool) -> List<TankUse> {
  claim every rival: Timetable {
    if may_spare and rival.suits(line) and 1 <= station <= line.move_count() {
      result.has(use_at(rival, station))
    }
  }

  var uses = List<TankUse>()
  for tanks in 1..line.layout.tank_count(station) + 1 {
    for spares in 0..if may_spare { tanks } else { 1 } {
      invariant every use: TankUse {
        if may_spare and use.needed <= use.tanks and (use.tanks, use.spares()) < (tanks, spares) {
          uses.has(use)
        }
      }

      uses.push(TankUse { tanks, needed: tanks - spares })
    }
  }

  uses
}
