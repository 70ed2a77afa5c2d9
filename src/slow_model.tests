// Slow models of which periods a line can keep, which the search is tested against. They call none
// of its functions, and have to stay that way.
import ./layout { Layout, TankCount }
import ./line { Line }
import ./old_module { ArmTimes }
import ./plan { Plan }
import ./samples { every_order, using }
import ./tank_use { TankUse }

// A slow model of whether the moves can be made in this order and period. gaps[a][b] is the least
// time from the start of move a to that of move b, and no move can have to start after itself.
pub fn is_possible(layout: Layout, times: ArmTimes, order: [Size], period: Int) -> Bool {
  var gaps = List.filled(order.size, List.filled(order.size, 0))
  for a_place, a in order {
    for b_place, b in order {
      gaps[a][b] = times.carry[a]
        + times.empty[a + 1][b]
        - if a_place < b_place { 0 } else { period }
    }
  }

  for from, bath in layout.baths {
    to = from + 1
    wait = if (order.find(Size(from)) else 0) < (order.find(Size(to)) else 0) { 0 } else { period }

    gaps[from][to] = max(gaps[from][to], times.carry[from] + bath.shortest_s - wait)
    gaps[to][from] = max(gaps[to][from], wait - times.carry[from] - bath.longest_s)
  }

  for via in order {
    for a in order {
      for b in order { gaps[a][b] = max(gaps[a][b], gaps[a][via] + gaps[via][b]) }
    }
  }

  order.all(a => gaps[a][a] <= 0)
}

// Like `is_possible`, with so many tanks in use in each bath. Returns the periods that work.
pub fn periods_by_model(line: Line, order: [Size], uses: [TankUse], most: Int) -> List<Int> {
  places = List.filled_by(order.size, station => order.find(station) else panic("it has them all"))
  var lags = List.filled(order.size, 0)
  for from, use in uses {
    lags[from + 1] = lags[from] + use.needed - Int(places[from] < places[from + 1])
  }

  changeovers = List.filled_by(order.size, a => {
    List.filled_by(
      order.size,
      b => worst_changeover(line, uses, lags, a, b, Int(places[a] >= places[b])),
    )
  })

  carries = List.filled_by(
    uses.size,
    from => List.filled_by(12, batch => model_carry(line, uses, from, batch)),
  )
  var periods = List<Int>()
  for period in 1..=most {
    var gaps = copy changeovers
    for a in order {
      for b in order { gaps[a][b] -= Int(places[a] >= places[b]) * period }
    }

    for from, bath in line.layout.baths {
      wait = (lags[from + 1] - lags[from]) * period
      for carry in carries[from] {
        gaps[from][from + 1] = max(gaps[from][from + 1], carry + bath.shortest_s - wait)
        gaps[from + 1][from] = max(gaps[from + 1][from], wait - carry - bath.longest_s)
      }
    }

    for via in order {
      for a in order {
        for b in order { gaps[a][b] = max(gaps[a][b], gaps[a][via] + gaps[via][b]) }
      }
    }

    if order.all(a => gaps[a][a] <= 0) { periods.push(period) }
  }

  periods
}

// The periods up to `most` that work with some order and some use of the tanks.
pub fn every_period_by_model(line: Line, most: Int) -> List<Int> {
  every_order(line.move_count()).flat_map(order => {
    every_use_of_tanks(line.layout).flat_map(uses => periods_by_model(line, order, uses, most))
  })
}

// Each answer has a use for every bath.
pub fn every_use_of_tanks(layout: Layout) -> List<List<TankUse>> {
  var choices: List<List<TankUse>> = [[]]
  for bath in layout.baths {
    for uses in replace(edit choices, []) {
      for tanks in 1..=bath.extra_tanks_mm.size + 1 {
        for spares in 0..tanks { choices.push(uses + [using(TankCount(tanks), spares)]) }
      }
    }
  }

  choices
}

pub fn spares_in(uses: [TankUse]) -> Int { uses.sum(use => use.tanks - use.needed) }

// Each bath needs the time from a batch's lift toward it to its lift out, in cycles, rounded up.
pub fn spare_tanks(plan: Plan) -> Int {
  moves = plan.moves.sorted_by(move => move.route.station)
  lifts = moves.map(move => move.start + move.route.lag * plan.period)
  var spares = 0
  for bath in 1..moves.size {
    spares += moves[bath].route.from_tanks - (lifts[bath] - lifts[bath - 1]).ceil_div(plan.period)
  }

  spares
}

// A slow model of the least time from the start of the move out of station a to that of the move
// out of b, which is `rounds` cycles later. It's the worst of twelve cycles, which cover every
// turn.
fn worst_changeover(line: Line, uses: [TankUse], lags: [Int], a: Int, b: Int, rounds: Int) -> Int {
  times = List.filled_by(12, cycle => {
    from = model_stop(line, uses, a + 1, cycle - lags[a])
    to = model_stop(line, uses, b, cycle + rounds - lags[b])
    model_carry(line, uses, a, cycle - lags[a]) + line.times.empty[from][to]
  })

  times.max() else panic("there are twelve")
}

fn model_carry(line: Line, uses: [TankUse], station: Int, batch: Int) -> Int {
  (from, to) = (model_stop(line, uses, station, batch), model_stop(line, uses, station + 1, batch))
  line.layout.arm.lift_s + line.times.empty[from][to] + line.layout.arm.lower_s
}

fn model_stop(line: Line, uses: [TankUse], station: Int, batch: Int) -> Int {
  stops = [Size(station)] + line.times.extra_tanks[station]
  stops[batch.floor_mod(uses.get(station - 1)?.tanks else 1)]
}
