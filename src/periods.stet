// A range of periods, in seconds. Either end may be left out.
pub data Periods { at_least: Int = 0, below: Int = Int.max_value() }

pub fn Periods.exactly(period: Int) -> Periods { Periods { at_least: period, below: period + 1 } }

pub fn Periods.is_empty(self) -> Bool { @at_least >= @below }

pub fn Periods.has(self, period: Int) -> Bool { @at_least <= period < @below }

pub fn Periods.overlap(self, other: Periods) -> Periods {
  Periods { at_least: max(@at_least, other.at_least), below: min(@below, other.below) }
}

// In claims, the largest Int stands for no upper limit, since a timetable may have that period.
pub spec fn Periods.allow(self, period: Int) -> Bool {
  @at_least <= period and (period < @below or @below == Int.max_value())
}
