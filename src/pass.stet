// One pass over the orders of the arm's moves. It looks for the shortest period that's in a range,
// and for the fewest spare tanks at that period. search.stet decides which passes to make.
//
// Orders are built a station at a time, by putting the next station's move at each place in an
// order for the stations before it, with each use of the tanks in the bath that it fills. Adding a
// move never shortens the period, so an order that can't beat the best plan so far is dropped, and
// with it all that would be built on it.
//
// That can still leave too many, so a sweep along the line keeps only so many orders at each
// station (a beam search). The sweeps grow wider until one keeps them all. Wide sweeps take a lot
// of memory, so after the widest, the pass goes depth first instead.
//
// The budget counts steps (see timing.stet) and not time, so that a line gets the same cycle on
// every machine. It may only decide where a pass stops, and never which way it goes. Then a larger
// one finds all that a smaller one did, and so never gives a longer cycle.
part proofs/pass

import ./candidate { Candidate, any_leads_to, first_candidates, next_route, thinned }
import ./line { Line }
import ./periods { Periods }
import ./plan { Plan }
import ./pruning { whole_tour }
import ./tank_use { TankUse, tank_uses, use_at }
import ./timetable { Timetable, next_move_has_a_place, place_in }
import ./timing { Order }

// The steps that each unit of --effort buys. This is also the least budget that a user can give.
pub const steps_per_effort = 1_000_000

// A plan that beat a pass's best so far, and the steps that the pass had taken by then.
pub data Gain { plan: Plan, spares: Int, steps: Int }

pub fn Gain.beats(self, other: Gain) -> Bool {
  (@plan.period, @spares) < (other.plan.period, other.spares)
}

pub data Outcome {
  best_gain: Gain?,   // This may be one of the earlier gains that the pass was given.
  gains: List<Gain>,  // Its own, in the order that it found them.
  steps: Int,
  has_tried_all: Bool,  // It tried every order that could beat the best gain.
}

// `earlier_gains` have to come from passes that had at least this budget.
pub fn run(
  line: Frozen<Line>,
  wanted: Periods,
  budget: Int,
  earlier_gains: [Gain],
  widest_sweep: Int,
  may_spare: Bool,
) -> Outcome {
  claim result.answers(wanted)
  claim if may_spare and result.has_tried_all {
    has_no_timetable(line, result.periods_left(wanted))
  }

  var pass = Pass { line, budget, may_spare, wanted }
  has_tried_all = pass.widen(earlier_gains, widest_sweep)
  Outcome { best_gain: pass.best_gain, gains: pass.gains, steps: pass.steps, has_tried_all }
}

type Pass {
  line: Frozen<Line>,
  budget: Int,
  may_spare: Bool,
  wanted: Periods,  // Each gain lowers the top of this range to its own period.
  best_gain: Gain? = none,
  gains: List<Gain> = [],
  steps: Int = 0,
}
  claim every gain in @gains { @wanted.below <= gain.plan.period }

// Returns true if it tried every order that could beat the best plan.
fn Pass.widen(edit self, earlier_gains: [Gain], widest_sweep: Int) -> Bool {
  claim @follows_from(old self)
  claim if result { @has_no_rival() }

  var width = 2, has_tried_all = false
  while not has_tried_all and not @is_out_of_budget() {
    @take_up(earlier_gains)
    has_tried_all = if width <= widest_sweep { @sweep(width) } else { @go_depth_first() }
    width *= 2
  }

  has_tried_all
}

fn Pass.is_out_of_budget(self) -> Bool { @steps >= @budget }

// A short plan to beat saves a pass much work. But an earlier pass's last gain depends on the
// budget. So this only takes up those that any budget which has got this far would have found.
fn Pass.take_up(edit self, earlier_gains: [Gain]) {
  claim @follows_from(old self)

  for gain in earlier_gains {
    if gain.steps <= max(@steps, steps_per_effort) { @offer(gain) }
  }
}

// Keeps this gain if it beats the best.
fn Pass.offer(edit self, gain: Gain) {
  claim @follows_from(old self)

  if @periods_to_gain(gain.spares).has(gain.plan.period) {
    @wanted.below = gain.plan.period
    @best_gain = gain
  }
}

// The periods at which a plan with so many spare tanks would beat the best. With fewer than the
// best has, it only needs to tie.
fn Pass.periods_to_gain(self, spares: Int) -> Periods {
  may_tie = @best_gain is some(best) and spares < best.spares
  Periods { ..@wanted, below: @wanted.below + Int(may_tie) }
}

// Returns true if it tried every order that could beat the best plan.
fn Pass.sweep(edit self, width: Int) -> Bool {
  claim @follows_from(old self)
  claim if result { @has_no_rival() }

  var beam = first_candidates(@line, @may_spare), has_kept_all = true
  while not beam.is_empty() {
    // Until one is thinned out, some candidate leads to each timetable that would beat the best
    // plan.
    invariant every rival: Timetable {
      if has_kept_all and @is_beaten_by(rival) { any_leads_to(@line, beam, rival) }
    }

    var extended = List<Candidate>()
    for done, parent in beam {
      invariant every rival: Timetable {
        if has_kept_all and @is_beaten_by(rival) {
          any_leads_to(@line, extended, rival) or any_leads_to(@line, beam[done..], rival)
        }
      }

      extended.append(@extensions(parent) else return false)
    }

    if extended.size > width { has_kept_all = false }
    beam = thinned(extended, width)
  }

  has_kept_all
}

// Returns true if it tried every order that could beat the best plan.
fn Pass.go_depth_first(edit self) -> Bool {
  claim @follows_from(old self)
  claim if result { @has_no_rival() }

  var waiting = first_candidates(@line, @may_spare)
  while waiting.pop() is some(parent) {
    invariant every rival: Timetable {
      if @is_beaten_by(rival) { any_leads_to(@line, waiting, rival) }
    }

    var extended = @extensions(parent) else return false
    extended.sort_by(candidate => candidate.rank())
    waiting.append(extended.reversed())
  }

  true
}

// Tries the next station's move at each place, and with each use of the tanks in the bath that it
// fills. Returns none if the budget runs out first.
fn Pass.extensions(edit self, parent: Candidate) -> List<Candidate>? {
  claim @follows_from(old self)
  claim every rival: Timetable {
    if result is some(children) and @is_beaten_by(rival) and parent.leads_to(@line, rival) {
      any_leads_to(@line, children, rival)
    }
  }

  uses = tank_uses(@line, parent.order.size + 1, @may_spare)
  var extended = List<Candidate>()
  for done, use in uses {
    periods = pruning.periods_for_use(@line, parent.order.size, parent.next_use.tanks, use)
    for place in 1..parent.order.size + 1 {
      invariant every rival: Timetable {
        every index, tried in uses {
          if @is_beaten_by(rival)
              and parent.leads_to(@line, rival)
              and tried == use_at(rival, parent.order.size + 1)
              and (index, place_in(rival, parent.order)) < (done, place) {
            any_leads_to(@line, extended, rival)
          }
        }
      }

      if @is_out_of_budget() { return none }
      if @extend(parent, place, use, periods) is some(candidate) { extended.push(candidate) }
    }
  }

  extended
}

// Puts the next station's move at this place in the order. If that completes a better plan, it's
// kept as the best. Returns the longer order if it's still worth building on.
fn Pass.extend(
  edit self,
  parent: Candidate,
  place: Size,
  use: TankUse,
  periods: Periods,
) -> Candidate? {
  claim @follows_from(old self)
  claim every rival: Timetable {
    if @is_beaten_by(rival)
        and parent.leads_to(@line, rival)
        and place == place_in(rival, parent.order)
        and use == use_at(rival, parent.order.size + 1)
        and periods.allow(rival.period) {
      result is some(child) and child.leads_to(@line, rival)
    }
  }

  route = next_route(parent.order, place, parent.next_use.needed, use.tanks)
  var order = Order()
  order.reserve(parent.order.size + 1)
  order.extend(parent.order[..place])
  order.push(route)
  order.extend(parent.order[place..])

  arm_time = pruning.least_arm_time_with_next(@line, parent.order, parent.arm_time, order, place)
  prove every rival: Timetable {
    if @is_beaten_by(rival)
        and parent.leads_to(@line, rival)
        and place == place_in(rival, parent.order)
        and use == use_at(rival, parent.order.size + 1) {
      rival.follows(order) and arm_time == whole_tour(@line, order) and arm_time <= rival.period
    }
  } by {
    // The rival makes the next move somewhere after loading, so one of the places is its own.
    next_move_has_a_place(@line, parent.order, rival)
  }

  @steps += order.size

  spares = parent.spares + use.spares()
  possible = periods.overlap(Periods { at_least: max(parent.period, arm_time) })
  wanted = possible.overlap(@periods_to_gain(spares))
  plan = try timing.shortest_plan(@line, order, wanted, edit @steps)
  if order.size < @line.move_count() {
    return Candidate { order, period: plan.period, arm_time, next_use: use, spares }
  }

  gain = Gain { plan, spares, steps: @steps }
  @offer(gain)
  @gains.push(gain)
  none
}
