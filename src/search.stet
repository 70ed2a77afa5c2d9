// Searches the orders of the arm's moves for the one with the shortest period, or for one that
// keeps a given pace.
//
// Orders are built a station at a time, by putting the next station's move at each place in an
// order for the stations before it, with each use of the tanks in the bath that it fills. Adding a
// move never shortens the period, so an order that can't beat the best plan so far is dropped, and
// with it all that would be built on it.
//
// That can still leave too many, so a sweep along the line keeps only so many orders at each
// station (a beam search). The sweeps grow wider until one keeps them all. Wide sweeps take a lot
// of memory, so after the widest, the search goes depth first instead.
//
// The budget may only decide where a search stops, and never which way it goes. Then a larger one
// finds all that a smaller one did, and so never gives a longer cycle.
part proofs/search

import ./candidate { Candidate, any_leads_to, first_candidates, next_route, thinned }
import ./cycle { Cycle }
import ./line { Line }
import ./periods { Periods }
import ./plan { Plan }
import ./pruning { whole_tour }
import ./tank_use { TankUse, tank_uses, use_at }
import ./timetable {
  Timetable, can_be_retimed, is_out_of_reach, is_unbeaten, next_move_has_a_place, place_in,
}
import ./timing { Order }

// This is also the least budget that a user can give.
pub const steps_per_effort = 1_000_000

// The most orders that a sweep keeps at a station. Only tests ask for fewer.
const default_widest_sweep = 8192

// A plan that beat a search's best so far, and the steps that the search had taken by then.
pub data Gain { plan: Plan, spares: Int, steps: Int }

pub data Found {
  cycle: Cycle,
  is_shortest: Bool,  // Every other order has been ruled out, unless a detour is quicker.
  gains: List<Gain>,
}

// The budget counts steps (see timing.stet) and not time, so that a line gets the
// same cycle on every machine. `earlier_gains` come from searches with at least that budget.
pub fn improve(
  old_cycle: Cycle,
  budget: Int,
  earlier_gains: [Gain] = [],
  widest_sweep: Int = default_widest_sweep,
) -> Found {
  claim result.cycle.line == old_cycle.line
  claim result.cycle.plan == old_cycle.plan or result.cycle.plan.period < old_cycle.plan.period
  claim every gain in result.gains { result.cycle.plan.period <= gain.plan.period }
  claim if result.is_shortest { is_unbeaten(result.cycle.line, result.cycle.plan.period) }

  wanted = Periods { below: old_cycle.plan.period }
  var search = Search { line: old_cycle.line, budget, wanted }
  is_shortest = search.run(earlier_gains, widest_sweep)
  Found { cycle: search.best_cycle() else old_cycle, is_shortest, gains: search.gains }
}

pub type AtPace =
  | kept(Cycle)
  | ruled_out  // No order keeps the pace, unless a detour is quicker.
  | cut_short

// Looks for any cycle whose period is exactly `pace`.
pub fn keep_pace(
  line: Frozen<Line>,
  pace: Int,
  budget: Int,
  widest_sweep: Int = default_widest_sweep,
) -> AtPace {
  claim if result is :kept(cycle) { cycle.line == line and cycle.plan.period == pace }
  claim if result is :ruled_out { is_out_of_reach(line, pace) }

  // The first plan with no spare tank leaves nothing in this range, which ends the search.
  // It pays to be patient, since being cut short means searching again with no pace.
  var search = Search { line, budget, wanted: Periods.exactly(pace), patience: 8 }
  has_tried_all = search.run([], widest_sweep)
  if search.best_cycle() is some(cycle) { return :kept(cycle) }
  if has_tried_all { :ruled_out } else { :cut_short }
}

// Makes the plan's moves in their order, and between the same tanks, but at this pace.
pub fn retimed(line: Frozen<Line>, plan: Plan, pace: Int) -> Cycle? {
  claim if result is some(cycle) {
    cycle.line == line and cycle.plan.period == pace
  } else {
    not can_be_retimed(line, plan, pace)
  }

  order = plan.moves.map(move => move.route)
  var steps = 0
  paced = try timing.shortest_plan(line, order, Periods.exactly(pace), edit steps)
  Cycle.checked(line, paced) else panic("the search made an unsafe plan")
}

// Looks for the shortest period that's in a range, and for the fewest spare tanks at that period.
// Each plan that it finds lowers the top of the range to that plan's period.
type Search {
  line: Frozen<Line>,
  budget: Int,
  wanted: Periods,
  // Spare tanks may take so many times the steps that it took to finish without.
  patience: Int = 2,
  may_spare: Bool = true,
  best_gain: Gain? = none,
  gains: List<Gain> = [],
  steps: Int = 0,
}
  claim every gain in @gains { @wanted.below <= gain.plan.period }

// Returns true if it tried every order that could beat the best plan.
fn Search.run(edit self, earlier_gains: [Gain], widest_sweep: Int) -> Bool {
  claim @follows_from(old self)
  claim if result { @has_no_rival() }

  if not @line.layout.has_extra_tanks() { return @widen(earlier_gains, widest_sweep) }

  // Spare tanks multiply the orders to try, and seldom help. So the whole budget goes to a first
  // pass that has none, and the second only gets a small share, unless the first finishes.
  // That share must never shrink as the budget grows, or go beyond the budget that `earlier_gains`
  // had.
  var first = Search { line: @line, budget: @budget, wanted: @wanted, may_spare: false }

  in_proportion = if first.widen(earlier_gains, widest_sweep) { @patience * first.steps } else { 0 }
  @budget = min(@budget, max(@budget / 16, in_proportion))

  is_pace_kept = first.wanted.is_empty()
  has_tried_all = not is_pace_kept and @widen(earlier_gains + first.gains, widest_sweep)
  if first.best_gain is some(gain) { @offer(gain) }
  @gains = first.gains + @gains
  has_tried_all
}

// Returns true if it tried every order that could beat the best plan.
fn Search.widen(edit self, earlier_gains: [Gain], widest_sweep: Int) -> Bool {
  claim @follows_from(old self)
  claim if result { @has_no_rival() }

  var width = 2, has_tried_all = false
  while not has_tried_all and not @is_out_of_budget() {
    @take_up(earlier_gains)
    has_tried_all = if width <= widest_sweep { @sweep(width) } else { @go_depth_first() }
    width *= 2
  }

  has_tried_all
}

// A short plan to beat saves a search much work. But an earlier search's last plan depends on the
// budget. So this only takes up those that any budget which has got this far would have found.
fn Search.take_up(edit self, earlier_gains: [Gain]) {
  claim @follows_from(old self)

  for gain in earlier_gains {
    if gain.steps <= max(@steps, steps_per_effort) { @offer(gain) }
  }
}

// Keeps this plan if it beats the best.
fn Search.offer(edit self, gain: Gain) {
  claim @follows_from(old self)

  if @periods_to_gain(gain.spares).has(gain.plan.period) {
    @wanted.below = gain.plan.period
    @best_gain = gain
  }
}

// The periods at which a plan with so many spare tanks would beat the best. With fewer than the
// best has, it only needs to tie.
fn Search.periods_to_gain(self, spares: Int) -> Periods {
  may_tie = @best_gain is some(best) and spares < best.spares
  Periods { ..@wanted, below: @wanted.below + Int(may_tie) }
}

fn Search.best_cycle(self) -> Cycle? {
  Cycle.checked(@line, (try @best_gain).plan) else panic("the search made an unsafe plan")
}

fn Search.is_out_of_budget(self) -> Bool { @steps >= @budget }

// Returns true if it tried every order that could beat the best plan.
fn Search.sweep(edit self, width: Int) -> Bool {
  claim @follows_from(old self)
  claim if result { @has_no_rival() }

  var beam = first_candidates(@line, @may_spare), has_kept_all = true
  while not beam.is_empty() {
    // Until one is thinned out, some candidate leads to each timetable that would beat the best
    // plan.
    invariant every rival: Timetable {
      if has_kept_all and @is_beaten_by(rival) { any_leads_to(@line, beam, rival) }
    }

    var extended = List<Candidate>()
    for done, parent in beam {
      invariant every rival: Timetable {
        if has_kept_all and @is_beaten_by(rival) {
          any_leads_to(@line, extended, rival) or any_leads_to(@line, beam[done..], rival)
        }
      }

      extended.append(@extensions(parent) else return false)
    }

    if extended.size > width { has_kept_all = false }
    beam = thinned(extended, width)
  }

  has_kept_all
}

// Returns true if it tried every order that could beat the best plan.
fn Search.go_depth_first(edit self) -> Bool {
  claim @follows_from(old self)
  claim if result { @has_no_rival() }

  var waiting = first_candidates(@line, @may_spare)
  while waiting.pop() is some(parent) {
    invariant every rival: Timetable {
      if @is_beaten_by(rival) { any_leads_to(@line, waiting, rival) }
    }

    var extended = @extensions(parent) else return false
    extended.sort_by(candidate => candidate.rank())
    waiting.append(extended.reversed())
  }

  true
}

// Tries the next station's move at each place, and with each use of the tanks in the bath that it
// fills. Returns none if the budget runs out first.
fn Search.extensions(edit self, parent: Candidate) -> List<Candidate>? {
  claim @follows_from(old self)
  claim every rival: Timetable {
    if result is some(children) and @is_beaten_by(rival) and parent.leads_to(@line, rival) {
      any_leads_to(@line, children, rival)
    }
  }

  uses = tank_uses(@line, parent.order.size + 1, @may_spare)
  var extended = List<Candidate>()
  for done, use in uses {
    periods = pruning.periods_for_use(@line, parent.order.size, parent.next_use.tanks, use)
    for place in 1..parent.order.size + 1 {
      invariant every rival: Timetable {
        every index, tried in uses {
          if @is_beaten_by(rival)
              and parent.leads_to(@line, rival)
              and tried == use_at(rival, parent.order.size + 1)
              and (index, place_in(rival, parent.order)) < (done, place) {
            any_leads_to(@line, extended, rival)
          }
        }
      }

      if @is_out_of_budget() { return none }
      if @extend(parent, place, use, periods) is some(candidate) { extended.push(candidate) }
    }
  }

  extended
}

// Puts the next station's move at this place in the order. If that completes a better plan, it's
// kept as the best. Returns the longer order if it's still worth building on.
fn Search.extend(
  edit self,
  parent: Candidate,
  place: Size,
  use: TankUse,
  periods: Periods,
) -> Candidate? {
  claim @follows_from(old self)
  claim every rival: Timetable {
    if @is_beaten_by(rival)
        and parent.leads_to(@line, rival)
        and place == place_in(rival, parent.order)
        and use == use_at(rival, parent.order.size + 1)
        and periods.allow(rival.period) {
      result is some(child) and child.leads_to(@line, rival)
    }
  }

  route = next_route(parent.order, place, parent.next_use.needed, use.tanks)
  var order = Order()
  order.reserve(parent.order.size + 1)
  order.extend(parent.order[..place])
  order.push(route)
  order.extend(parent.order[place..])

  arm_time = pruning.least_arm_time_with_next(@line, parent.order, parent.arm_time, order, place)
  prove every rival: Timetable {
    if @is_beaten_by(rival)
        and parent.leads_to(@line, rival)
        and place == place_in(rival, parent.order)
        and use == use_at(rival, parent.order.size + 1) {
      rival.follows(order) and arm_time == whole_tour(@line, order) and arm_time <= rival.period
    }
  } by {
    next_move_has_a_place(@line, parent.order, rival)
  }

  @steps += order.size

  spares = parent.spares + use.spares()
  possible = periods.overlap(Periods { at_least: max(parent.period, arm_time) })
  wanted = possible.overlap(@periods_to_gain(spares))
  plan = try timing.shortest_plan(@line, order, wanted, edit @steps)
  if order.size < @line.move_count() {
    return Candidate { order, period: plan.period, arm_time, next_use: use, spares }
  }

  gain = Gain { plan, spares, steps: @steps }
  @offer(gain)
  @gains.push(gain)
  none
}
