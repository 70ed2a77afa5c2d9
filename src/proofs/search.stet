// Terms and lemmas for the proof that search.stet drops no order which could beat its best plan.
part of search

spec fn Search.is_beaten_by(self, rival: Timetable) -> Bool {
  @may_spare
    and @line.has_no_quicker_detour()
    and rival.suits(@line)
    and @wanted.at_least <= rival.period < @wanted.below
}

spec fn Search.has_no_rival(self) -> Bool {
  every rival: Timetable { not @is_beaten_by(rival) }
}

// The range only shrinks when a plan is found in it. A later plan may tie with that one.
spec fn Search.follows_from(self, earlier: Search) -> Bool {
  @line == earlier.line
    and @wanted.at_least == earlier.wanted.at_least
    and @may_spare == earlier.may_spare
    and ((@wanted.below == earlier.wanted.below and @best_gain == earlier.best_gain)
      or (@best_gain is some(gain)
        and gain.plan.period == @wanted.below
        and @wanted.at_least
          <= @wanted.below
          < earlier.wanted.below + Int(earlier.best_gain is not none)))
}
