// Terms for the proof that timing.stet passes over no period that works.
part of timing

spec fn Bound.is_met_by(self, rival: Timetable) -> Bool {
  rival.start(@to) >= rival.start(@from) + @seconds + @periods * rival.period
}

spec fn meets_all(rival: Timetable, bounds: [Bound]) -> Bool {
  every bound in bounds { bound.is_met_by(rival) }
}

spec fn Loop.excess(self, period: Int) -> Int { @seconds + @periods * period }

// This loop isn't met at this period, though any timetable that meets the bounds meets it.
spec fn Loop.rules_out(self, bounds: [Bound], period: Int) -> Bool {
  @excess(period) > 0 and every rival: Timetable {
    if meets_all(rival, bounds) { @excess(rival.period) <= 0 }
  }
}

// What `settle` has done so far. Each time that it puts a move off is numbered, from 1 to `count`.
spec data Delays {
  period: Int,
  starts: List<Int>,
  count: Int,
  latest: List<Int>,  // the number of each move's latest delay
}

spec fn Delays.with_start(self, station: Int, start: Int) -> Delays {
  if not 0 <= station < min(@starts.size, @latest.size) { return self }
  Delays {
    period: @period,
    starts: @starts.with_item_at(station, start),
    count: @count + 1,
    latest: @latest.with_item_at(station, @count + 1),
  }
}

// The move out of `to` starts less than `seconds` after the one out of `from`, or else exactly that
// long after, and was put off more recently. No move can trail itself like that unless `seconds` is
// above zero, which is why a loop of causes is never met.
spec fn Delays.trails(self, from: Int, to: Int, seconds: Int) -> Bool {
  0 <= from < @starts.size == @latest.size and 0 <= to < @starts.size and {
    gap = @starts[to] - @starts[from]
    gap < seconds or (gap == seconds and @latest[from] < @latest[to])
  }
}

// Each move trails the one that last put it off.
spec fn Delays.explain(self, bounds: [Bound], causes: [Size?]) -> Bool {
  @latest.size == @starts.size == causes.size
    and (every number in @latest { number <= @count })
    and every station, cause in causes {
      if cause is some(index) {
        bounds.get(index) is some(bound)
          and bound.to == station
          and @trails(bound.from, station, bound.seconds + bound.periods * @period)
      }
    }
}
