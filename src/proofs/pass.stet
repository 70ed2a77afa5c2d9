// Terms for the proof that pass.stet drops no order which could beat its best plan.
part of pass

spec fn Pass.is_beaten_by(self, rival: Timetable) -> Bool {
  @may_spare
    and @line.has_no_quicker_detour()
    and rival.suits(@line)
    and @wanted.at_least <= rival.period < @wanted.below
}

spec fn Pass.has_no_rival(self) -> Bool {
  every rival: Timetable { not @is_beaten_by(rival) }
}

// The range only shrinks when a plan is found in it. A later plan may tie with that one.
spec fn Pass.follows_from(self, earlier: Pass) -> Bool {
  @line == earlier.line
    and @wanted.at_least == earlier.wanted.at_least
    and @may_spare == earlier.may_spare
    and ((@wanted.below == earlier.wanted.below and @best_gain == earlier.best_gain)
      or (@best_gain is some(gain)
        and gain.plan.period == @wanted.below
        and @wanted.at_least
          <= @wanted.below
          < earlier.wanted.below + Int(earlier.best_gain is not none)))
}

// The periods that are still worth having, of those that were wanted.
pub spec fn Outcome.periods_left(self, wanted: Periods) -> Periods {
  if @best_gain is some(best) { Periods { ..wanted, below: best.plan.period } } else { wanted }
}

// The best plan has a period that was wanted, and no gain has a shorter one.
pub spec fn Outcome.answers(self, wanted: Periods) -> Bool {
  (if @best_gain is some(best) { wanted.at_least <= best.plan.period < wanted.below })
    and every gain in @gains { @periods_left(wanted).below <= gain.plan.period }
}

// No timetable for the line has one of these periods, as long as no detour is quicker.
pub spec fn has_no_timetable(line: Line, periods: Periods) -> Bool {
  every rival: Timetable {
    not (line.has_no_quicker_detour()
      and rival.suits(line)
      and periods.at_least <= rival.period < periods.below)
  }
}
