// Lines and plans that several modules' tests use.
import random
import ./layout { Amount, Arm, Bath, ExtraTanks, Layout, TankCount }
import ./old_module { ArmTimes, OldModule, Soaks }
import ./plan { Move, Plan, Route }
import ./tank_use { TankUse }

pub const example: [u8] = embed "../examples/rca-clean.json"
pub const twins: [u8] = embed "../examples/rca-clean-twins.json"

// Baths with these shortest and longest soaks, in a row at even spaces. The arm takes 1 s to lift,
// 1 s to lower and n + 1 s to go n stations along, so it carries a batch to the next in 4 s.
pub fn row_of(soaks: [(Amount, Amount)]) -> Layout {
  baths = List.filled_by(soaks.size, i => Bath {
    name: "bath {i + 1}",
    position_mm: 1000 * (i + 1),
    shortest_s: soaks[i].0,
    longest_s: soaks[i].1,
  })

  Layout {
    arm: Arm { speed_mm_per_s: 1000, acceleration_mm_per_s2: 1000, lift_s: 1, lower_s: 1 },
    load_mm: 0,
    baths,
    unload_mm: 1000 * (soaks.size + 1),
  }
}

// Gives the first so many baths these extra tanks.
pub fn with_tanks(take layout: Layout, extra_tanks: [ExtraTanks]) -> Layout {
  for index, positions in extra_tanks { layout.baths[index].extra_tanks_mm = positions }
  layout
}

// Two baths with these limits, and four tanks each at uneven distances.
pub fn four_tanks_each(soaks: [(Amount, Amount)]) -> Layout {
  with_tanks(row_of(soaks), [[1500, 4000, 500], [200, 2500, 5000]])
}

// The stations are in no order along the track, and the soaks are short enough for the arm to
// matter.
pub fn random_layout(seed: Int, bath_count: Size) -> Layout {
  var rng = random.new(u64(seed))
  var positions = List.filled_by(bath_count + 2, slot => 700 * slot)
  if rng.below(2) == 0 { rng.shuffle(edit positions) }
  slack = 1 + rng.below(60)
  baths = List.filled_by(bath_count, i => {
    shortest_s = rng.below(40)
    Bath {
      name: "",
      position_mm: positions[i + 1],
      shortest_s,
      longest_s: shortest_s + rng.below(slack),
    }
  })

  arm = Arm {
    speed_mm_per_s: 900,
    acceleration_mm_per_s2: 2000,
    lift_s: 1,
    lower_s: 1 + rng.below(2),
  }

  Layout { arm, load_mm: positions[0], baths, unload_mm: positions[bath_count + 1] }
}

// The arm is what limits this line, and the soaks leave room for most orders of its moves. Lifting
// may take far more time than lowering, or far less.
pub fn busy_layout(seed: Int, bath_count: Size) -> Layout {
  var layout = random_layout(seed, bath_count), rng = random.new(u64(seed) + 1000)
  layout.arm.lift_s = 1 + rng.below(9)
  layout.arm.lower_s = 1 + rng.below(9)
  for edit bath in layout.baths {
    shortest_s = rng.below(15 * bath_count)
    bath = Bath { ..bath, shortest_s, longest_s: shortest_s + rng.below(40 * bath_count) }
  }

  layout
}

// Gives each bath up to `most` extra tanks, at free positions among the stations or beyond them.
pub fn with_random_tanks(take layout: Layout, seed: Int, most: Int = 3) -> Layout {
  var rng = random.new(u64(seed) + 2000)
  var free = List.filled_by(3 * layout.baths.size + 3, slot => Amount(300 * slot + 50))
  rng.shuffle(edit free)
  for edit bath in layout.baths {
    bath.extra_tanks_mm = free.split_off(free.size - rng.below(most + 1))
  }

  layout
}

// Extra tanks stand anywhere, and the baths that have them are the slow ones.
pub fn layout_with_tanks(seed: Int, bath_count: Size, most_extras: Int) -> Layout {
  a_only = if seed % 2 == 0 {
    random_layout(seed, bath_count)
  } else {
    busy_layout(seed, bath_count)
  }

  var layout = with_random_tanks(a_only, seed, most_extras)
  for edit bath in layout.baths {
    more = (seed % 5 + 1) * 8 * bath_count * bath.extra_tanks_mm.size
    bath = Bath {
      ..bath,
      shortest_s: Amount(bath.shortest_s + more),
      longest_s: Amount(bath.longest_s + more),
    }
  }

  layout
}

// A row of baths with their extra tanks beside them, and limits so tight that it matters whether
// every trip is equally long.
pub fn layout_for_spares(seed: Int) -> Layout {
  var rng = random.new(u64(seed)), layout = row_of([(0, 0), (0, 0), (0, 0)]), position_mm = 1000
  for edit bath in layout.baths {
    extra_tanks_mm = List.filled_by(1 + rng.below(2), i => Amount(position_mm + 1000 * (i + 1)))
    shortest_s = if rng.below(2) == 0 { rng.below(20) } else { 60 + rng.below(60) }
    bath = Bath {
      ..bath,
      position_mm,
      extra_tanks_mm,
      shortest_s,
      longest_s: shortest_s + rng.below(3) * rng.below(5),
    }

    position_mm += 1000 * (extra_tanks_mm.size + 1)
  }

  Layout { ..layout, unload_mm: position_mm }
}

// A line like the owner's, which is too long for the search to finish. Its slower baths have twins.
pub fn long_layout(seed: Int) -> Layout {
  var rng = random.new(u64(seed) + 3000), baths = List<Bath>(), position_mm = 600
  (step, slack_factor, twin_from) = (40 + rng.below(100), 2 + rng.below(3), 100 + rng.below(280))
  for number in 1..=16 + rng.below(16) {
    shortest_s = 30 + step * number % 370
    extra_tanks_mm: ExtraTanks = if shortest_s >= twin_from { [position_mm + 600] } else { [] }
    longest_s = slack_factor * shortest_s
    baths.push(Bath { name: "", position_mm, extra_tanks_mm, shortest_s, longest_s })
    position_mm += 600 * (1 + extra_tanks_mm.size)
  }

  arm = Arm { speed_mm_per_s: 400, acceleration_mm_per_s2: 250, lift_s: 4, lower_s: 4 }
  Layout { arm, load_mm: 0, baths, unload_mm: position_mm }
}

// Returns a line, and fakes the old module's next times for it. Every trip takes no time, except
// one to the next station, so the search makes a plan that the old checker refuses.
pub fn fake_free_trips() -> Layout {
  OldModule.arm_times.answer_next(ArmTimes {
    carry: [4, 4, 4],
    empty: [[0, 2, 0, 0], [0, 0, 2, 0], [0, 0, 0, 2], [0, 0, 0, 0]],
    extra_tanks: [[], [], [], []],
  })

  row_of([(10, 20), (30, 40)])
}

// Returns a line, and fakes the old module's next times for it. Going from bath 2 straight back to
// loading takes 11 s, but only 5 s by way of bath 1. That hides a safe 28 s cycle from the search.
pub fn fake_quicker_detour() -> Layout {
  layout = row_of([(5, 99), (5, 99), (5, 99)])
  var times = OldModule.arm_times(layout)
  times.empty[2][0] = 11
  OldModule.arm_times.answer_next(times)
  layout
}

// A bath with so many tanks in use, of which so many are spare.
pub fn using(tanks: TankCount, spares: Int = 0) -> TankUse {
  TankUse { tanks, needed: TankCount(tanks - spares) }
}

// Each move is a station and a start. `uses` is for the first so many baths, and the rest use one
// tank.
pub fn plan_of(period: Int, moves: [(Size, Int)], uses: [TankUse] = []) -> Plan {
  station_count = (moves.map(move => move.0).max() else 0) + 2
  station_uses = List.filled_by(station_count, station => uses.get(station - 1) else using(1))
  var lags = List.filled(station_count, 0)
  for station in 1..lags.size {
    (_, fill_start) = moves.first_where(move => move.0 == station - 1) else break
    (_, drain_start) = moves.first_where(move => move.0 == station) else break
    lags[station] = lags[station - 1] + station_uses[station].needed - Int(fill_start < drain_start)
  }

  Plan {
    period,
    moves: moves.map(((station, start)) => Move {
      route: Route {
        station,
        lag: lags[station],
        from_tanks: station_uses[station].tanks,
        to_tanks: station_uses[station + 1].tanks,
      },
      start,
    }),
  }
}

// The moves out of these stations, in this order.
pub fn order_of(stations: [Size], uses: [TankUse] = []) -> List<Route> {
  moves = List.filled_by(stations.size, place => (stations[place], place))
  plan_of(0, moves, uses).moves.map(move => move.route)
}

// Every order of the moves out of so many stations that begins with loading.
pub fn every_order(move_count: Size) -> List<List<Size>> {
  var orders: List<List<Size>> = [[0]]
  for station in 1..move_count {
    orders = orders.flat_map(
      order => List.filled_by(station, i => order[..=i] + [Size(station)] + order[i + 1..])
    )
  }

  orders
}

// The same soaks for every batch.
pub fn steady(soaks: [Int]) -> List<Soaks> { soaks.map(soak => Soaks { least: soak, most: soak }) }

pub fn passes_old_checker(layout: Layout, plan: Plan) -> Bool {
  _ = OldModule.check(layout, plan) catch _ { return false }
  true
}
