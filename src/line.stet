// A layout together with the old module's times for its arm. plan.stet says how the stations are
// numbered, and old_module.stet how the stops are.
part proofs/line

import ./layout { Bath, Layout, TankCount }
import ./old_module { ArmTimes, OldModule }
import ./plan { Route, longest_pattern }

pub type Line { pub readonly layout: Layout, pub readonly times: ArmTimes }
  claim @times.carry.size == @layout.baths.size + 1
  claim @times.empty.size >= @layout.baths.size + 2
  claim every row in @times.empty { row.size == @times.empty.size }
  claim @times.extra_tanks.size == @layout.baths.size + 2
  claim every station, stops in @times.extra_tanks {
    1 + stops.size == @layout.tank_count(station)
      and every stop in stops { stop < @times.empty.size }
  }

  // Carrying a batch is a lift, a trip to the next station and a lowering.
  claim every station, carry in @times.carry {
    carry == @layout.arm.lift_s + @times.empty[station][station + 1] + @layout.arm.lower_s
  }

pub fn Line.timed(take layout: Layout) -> Line {
  claim result.layout == old layout
  claim any OldModule.arm_times(asked) returned times {
    asked == result.layout and times == result.times
  }

  times = OldModule.arm_times(layout)
  Line { layout, times }
}

// A cycle has one move out of the loading station, and one out of each bath.
pub fn Line.move_count(self) -> Int { @layout.baths.size + 1 }

pub fn Line.bath(self, station: Size) -> read Bath {
  require 1 <= station < @move_count()

  @layout.baths[station - 1]
}

// Whether the line has this move, and all the tanks that it uses.
pub fn Line.has_route(self, route: Route) -> Bool {
  route.station < @move_count()
    and route.from_tanks <= @layout.tank_count(route.station)
    and route.to_tanks <= @layout.tank_count(route.station + 1)
}

// The stop that this batch goes to at a station that has so many tanks in use.
fn Line.stop(self, station: Size, in_use: TankCount, batch: Int) -> Size {
  claim result == @stop_of(station, in_use, batch)

  tank = plan.tank_in_turn(batch, in_use)
  if tank == 0 { station } else { @times.extra_tanks[station][tank - 1] }
}

// The time to take this batch from its tank to the next.
pub fn Line.carry(self, route: Route, batch: Int) -> Int {
  claim result == @carrying(route, batch)

  from = @stop(route.station, route.from_tanks, batch)
  to = @stop(route.station + 1, route.to_tanks, batch)
  @layout.arm.lift_s + @times.empty[from][to] + @layout.arm.lower_s
}

// The least and the most that it takes to carry a batch on this route.
pub inline fn Line.carry_range(self, route: Route) -> (Int, Int) {
  claim @is_carry_range(route, result.0, result.1)

  if route.from_tanks > 1 or route.to_tanks > 1 { return @carry_range_in_turns(route) }
  (@times.carry[route.station], @times.carry[route.station])
}

fn Line.carry_range_in_turns(self, route: Route) -> (Int, Int) {
  claim @is_carry_range(route, result.0, result.1)

  count = batches_until_repeat(route.from_tanks, route.to_tanks, 1)
  var least = @carry(route, 0), most = least
  for batch in 1..count {
    invariant every done in 0..batch { least <= @carrying(route, done) <= most }
    invariant any done in 0..batch { @carrying(route, done) == least }
    invariant any done in 0..batch { @carrying(route, done) == most }

    time = @carry(route, batch)
    least = min(least, time)
    most = max(most, time)
  }

  prove every batch in 0..longest_pattern { least <= @carrying(route, batch) <= most } by {
    reach_repeats(self, route, route, 0, batch, count)
  }

  (least, most)
}

// The least time from the start of one move to the start of another, whose batch was loaded `ahead`
// cycles later. The arm has to finish carrying, and then travel empty. A move starts at the same
// second in every cycle, so this allows for whichever batch takes longest.
pub inline fn Line.changeover(self, first: Route, second: Route, ahead: Int) -> Int {
  claim result == @longest_reach(first, second, ahead)

  // The search spends much of its time here, so moves with no choice of tank take a shortcut.
  if first.from_tanks > 1 or first.to_tanks > 1 or second.from_tanks > 1 {
    return @changeover_in_turns(first, second, ahead)
  }

  @times.carry[first.station] + @times.empty[first.station + 1][second.station]
}

fn Line.changeover_in_turns(self, first: Route, second: Route, ahead: Int) -> Int {
  claim result == @longest_reach(first, second, ahead)

  count = batches_until_repeat(first.from_tanks, first.to_tanks, second.from_tanks)
  var longest = 0
  for batch in 0..count {
    from = @stop(first.station + 1, first.to_tanks, batch)
    to = @stop(second.station, second.from_tanks, batch + ahead)
    longest = max(longest, @carry(first, batch) + @times.empty[from][to])
  }

  prove every batch in 0..longest_pattern {
    @reaching(first, batch, second, batch + ahead) <= longest
  } by {
    reach_repeats(self, first, second, ahead, batch, count)
  }

  longest
}

// The least common multiple of three numbers of tanks.
fn batches_until_repeat(a: TankCount, b: TankCount, c: TankCount) -> Int {
  claim 1 <= result <= longest_pattern and result % a == 0 and result % b == 0 and result % c == 0

  twos = if a == 4 or b == 4 or c == 4 { 4 } else if a == 2 or b == 2 or c == 2 { 2 } else { 1 }
  if a == 3 or b == 3 or c == 3 { 3 * twos } else { twos }
}

// The old module's time for a trip between two stops, for claims to use.
pub spec fn Line.travel(self, from: Int, to: Int) -> Int {
  row = @times.empty.get(from) else return 0
  row.get(to) else 0
}

// Batches take the tanks that are in use in turn, from the front of the list.
pub spec fn Line.stop_of(self, station: Int, in_use: TankCount, batch: Int) -> Int {
  tank = batch.floor_mod(in_use)
  if tank == 0 { return station }
  stops = @times.extra_tanks.get(station) else return 0
  stops.get(tank - 1) else 0
}

pub spec fn Line.source(self, route: Route, batch: Int) -> Int {
  @stop_of(route.station, route.from_tanks, batch)
}

pub spec fn Line.destination(self, route: Route, batch: Int) -> Int {
  @stop_of(route.station + 1, route.to_tanks, batch)
}

// The time to lift this batch from its tank, take it to the next and lower it.
pub spec fn Line.carrying(self, route: Route, batch: Int) -> Int {
  trip = @travel(@source(route, batch), @destination(route, batch))
  @layout.arm.lift_s + trip + @layout.arm.lower_s
}

pub spec fn Line.is_carry_range(self, route: Route, least: Int, most: Int) -> Bool {
  (every batch in 0..longest_pattern { least <= @carrying(route, batch) <= most })
    and (any batch in 0..longest_pattern { @carrying(route, batch) == least })
    and any batch in 0..longest_pattern { @carrying(route, batch) == most }
}

// The time to carry one batch, and then travel empty to another.
pub spec fn Line.reaching(self, first: Route, batch: Int, second: Route, next_batch: Int) -> Int {
  @carrying(first, batch) + @travel(@destination(first, batch), @source(second, next_batch))
}

// The longest that takes for any batch, if the second move's was loaded `ahead` cycles later.
pub spec fn Line.longest_reach(self, first: Route, second: Route, ahead: Int) -> Int {
  opaque

  claim every batch in 0..longest_pattern {
    @reaching(first, batch, second, batch + ahead) <= result
  }

  claim any batch in 0..longest_pattern { @reaching(first, batch, second, batch + ahead) == result }

  range_list(0, longest_pattern).map(batch => @reaching(first, batch, second, batch + ahead)).max()
    else 0
}

// The batches of the longest pattern take every turn that there is.
pub proof fn no_batch_takes_longer(
  line: Line,
  first: Route,
  batch: Int,
  second: Route,
  ahead: Int,
) {
  claim line.reaching(first, batch, second, batch + ahead)
    <= line.longest_reach(first, second, ahead)

  reach_repeats(line, first, second, ahead, batch, longest_pattern)
}

pub proof fn every_carry_is_in_range(line: Line, route: Route, least: Int, most: Int, batch: Int) {
  require line.is_carry_range(route, least, most)

  claim least <= line.carrying(route, batch) <= most

  reach_repeats(line, route, route, 0, batch, longest_pattern)
}

// Making another move on the way adds a lift and a lowering or more.
pub proof fn detour_takes_longer(
  line: Line,
  first: Route,
  via: Route,
  second: Route,
  ahead: Int,
  further: Int,
) {
  require line.has_no_quicker_detour()
  require first.station < line.move_count(),
    via.station < line.move_count(),
    second.station < line.move_count()

  spec handling = line.layout.arm.lift_s + line.layout.arm.lower_s
  spec detour = line.longest_reach(first, via, ahead) + line.longest_reach(via, second, further)
  claim line.longest_reach(first, second, ahead + further) + handling <= detour

  prove every batch in 0..longest_pattern {
    line.reaching(first, batch, second, batch + (ahead + further)) + handling <= detour
  } by {
    no_batch_takes_longer(line, via, batch + ahead, second, further)
    spec (from, to) = (line.destination(first, batch), line.source(second, batch + ahead + further))
    spec (lift, lower) = (line.source(via, batch + ahead), line.destination(via, batch + ahead))
    direct_is_quickest(line, from, lift, to)
    direct_is_quickest(line, lift, lower, to)
  }
}

// The search relies on this to rule out orders. Its time grows with the cube of the stops.
pub fn Line.has_no_quicker_detour(self) -> Bool {
  trips = @times.empty
  every from in 0..trips.size {
    every via in 0..trips.size {
      every to in 0..trips.size { trips[from][to] <= trips[from][via] + trips[via][to] }
    }
  }
}
