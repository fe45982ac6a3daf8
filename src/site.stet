// What's happening on the ground, and which orders are safe to give. Nothing here trusts the
// planner or the meter.

import ./district { District }
import ./outages { Outages }
import ./pipe_map { Position, max_seconds }
import ./settings { Settings }
import ./supply
import ./urgency
import ./valves { Report, Turn, Valves }

// A turn for the crew to make and report by the time `due`.
pub data Order { valve: Int, position: Position, due: Int }

pub type Site {
  pub readonly district: District,
  pub readonly settings: Settings,
  // The valves as the crew has reported them.
  pub readonly valves: Valves,
  pub readonly outages: Outages,
  // A valve that was ordered shut for a step, and hasn't been reported on since.
  pub readonly unanswered: Int? = none,
  // The order that the crew is working on.
  standing: Order? = none,
}
  claim @settings.are_valid()
  claim @valves.positions.size == @district.map.valves.size
  claim @outages.seconds_off.size == @district.map.streets.size
  claim if @standing is some(order) { order.due <= @outages.now + @settings.valve_time }
  claim if @unanswered is some(valve) {
    0 <= valve < @valves.positions.size
      and @valves.positions[valve] == :open
      and @district.map.valves[valve].original == :open
      and not @valves.is_stuck[valve]
  }

  claim if @standing is some(order) and order.position == :open {
    0 <= order.valve < @valves.positions.size
      and (@valves.awaits(@district.map, order.valve, :open) or @unanswered == order.valve)
  }

pub fn Site.new(take district: District, settings: Settings) -> Site {
  proved require settings.are_valid()

  valves = Valves.new(district.map)
  outages = Outages.new(district.map)
  Site { district, settings, valves, outages }
}

// The valve that the crew has been told to reopen, if it hasn't answered.
pub fn Site.reopening(self) -> Int? {
  if @standing is some(order) and order.position == :open { order.valve } else { none }
}

// The valves as they may be. One counts as shut from when that's ordered, since the crew may turn
// it long before it reports, or lose its radio. So if the step is dropped, it's ordered open again.
pub spec fn Site.worst_positions(self) -> [Position] {
  match @unanswered {
    some(valve) => @valves.positions.with_item_at(valve, :shut)
    none => @valves.positions
  }
}

pub fn Site.worst_case(self) -> Valves {
  claim result.is_stuck == @valves.is_stuck and result.positions == @worst_positions()
  claim result.is_part_way == @valves.is_part_way

  var valves = copy @valves
  if @unanswered is some(valve) { valves.record(valve, :turned(:shut)) }
  valves
}

// How many of the valves that were reported shut have to be reopened.
pub spec fn Site.shut_count(self) -> Int {
  range_list(0, @valves.positions.size).count(v => @valves.awaits(@district.map, v, :open))
}

// Whether it's safe to leave the valves as they are until `time`.
pub spec fn Site.is_safe_wait(self, time: Int) -> Bool {
  reopened_at = time + @shut_count() * @settings.valve_time
  @unanswered is none
    and time > @outages.now
    and @outages.keeps_limits(@district.map, @valves.positions, reopened_at)
}

// Whether a step that shuts these valves could go on from `start`, and be over within the limits of
// all of its streets. A street that still has water loses nothing by waiting until then.
pub spec fn Site.step_keeps_limits(self, step: [Int], start: Int) -> Bool {
  map = @district.map
  to_shut = step.count(v => @valves.positions.get(v) == :open)
  turns = to_shut + (to_shut + @shut_count())
  needed = @settings.settle_time + 2 * @settings.steady_time + turns * @settings.valve_time
  @outages.keeps_limits(map, @valves.positions, start + needed)
    and @outages.keeps_limits(map, @positions_with_shut(step), @outages.now + needed)
}

spec fn Site.positions_with_shut(self, step: [Int]) -> [Position] {
  range_list(0, @valves.positions.size)
    .map(v => if step.has(v) { Position.shut } else { @valves.positions[v] })
}

// Whether an order turns a working valve promptly, and is safe for its purpose. Opening a normally
// shut valve never is.
pub spec fn Site.is_safe_order(self, order: Order) -> Bool {
  if not 0 <= order.valve < @valves.positions.size or @valves.is_stuck[order.valve] { return false }
  if not @outages.now < order.due <= @outages.now + @settings.valve_time { return false }

  map = @district.map
  is_shut = @valves.positions[order.valve] == :shut
  after = @valves.positions.with_item_at(order.valve, order.position)
  match (map.valves[order.valve].original, order.position) {
    (:open, :shut) => not is_shut
      and (@unanswered is none or @unanswered == order.valve)
      and (every pipe in map.pipes {
        if pipe.is_protected { supply.is_fed(map, after, pipe.from) }
      })
      and @outages.keeps_limits(map, after, order.due + (@shut_count() + 1) * @settings.valve_time)
    (:open, :open) => is_shut or @unanswered == order.valve
    (:shut, :shut) => not is_shut
      and @unanswered is none
      and @shut_count() == 0
      and supply.keeps_feeds(map, @valves.is_part_way, @valves.positions, after)
    (:shut, :open) => false
  }
}

pub spec fn Site.is_restored(self) -> Bool {
  @unanswered is none and @valves.is_restored(@district.map, @valves.positions)
}

// Whether the meter now sees what the whole district draws, and nothing else.
pub spec fn Site.is_at_rest(self) -> Bool {
  @is_restored()
    and supply.feeds_all(@district.map, @valves.positions)
    and not supply.is_bypassed(@district.map, @valves.positions)
}

// Whether these turns would put the valves back, and none would take a feed that a pipe needs.
pub spec fn Site.is_closing_plan(self, plan: [Turn]) -> Bool {
  valves.is_harmless(@district.map, @valves.is_stuck, @valves.is_part_way, @worst_positions(), plan)
    and @valves.is_restored(@district.map, valves.after(@worst_positions(), plan))
}

// Whether every street that was off at an earlier state has been charged for all of the time since.
pub spec fn Site.has_counted(self, earlier: Site) -> Bool {
  map = earlier.district.map
  positions = earlier.worst_positions()
  @district == earlier.district
    and @settings == earlier.settings
    and every street in 0..map.streets.size {
      @outages.seconds_off[street] - earlier.outages.seconds_off[street]
        == if outages.is_off(map, positions, street) {
          @outages.now - earlier.outages.now
        } else {
          0
        }
    }
}

// Whether no valve has been taken to have moved since an earlier state, nor an order forgotten.
pub spec fn Site.has_same_valves(self, earlier: Site) -> Bool {
  identical(@valves, earlier.valves)
    and (earlier.unanswered is none or @unanswered == earlier.unanswered)
}

// Moves the clock on.
pub fn Site.advance(edit self, now: Int) {
  proved require @outages.now <= now <= max_seconds
  claim @outages.now == now and @has_counted(old self)
  claim identical(self, Site { ..old self, outages: @outages })

  @outages.advance(@district.map, @worst_case().positions, now)
}

pub fn Site.record(edit self, valve: Int, report: Report) {
  proved require 0 <= valve < @valves.positions.size

  // Once another valve has been shut, that one may have to be reopened first.
  is_newly_shut = report.position() == :shut and @valves.positions[valve] == :open
  if is_newly_shut and @reopening() is not none { @standing = none }

  @valves.record(valve, report)
  if @unanswered == valve { @unanswered = none }
  if @standing?.valve == valve { @standing = none }
}

// Notes what the crew has just been told to do, if anything.
pub fn Site.give(edit self, order: Order?) {
  proved require if order is some(given) { @is_safe_order(given) }

  @standing = order
  given = order else return
  if given.position != @district.map.valves[given.valve].original { @unanswered = given.valve }
}

// The order to shut a valve for a step, or none if that isn't safe now.
pub fn Site.order_to_shut(self, valve: Int) -> Order? {
  require 0 <= valve < @valves.positions.size
  claim if result is some(order) { @is_safe_order(order) }

  map = @district.map
  if not @valves.can_step(map, valve) or (@unanswered else valve) != valve { return none }

  after = supply.with_shut(@valves.positions, valve)
  is_fed = supply.fed_pipes(map, after)
  if any p, pipe in map.pipes { pipe.is_protected and not is_fed[p] } { return none }

  order = @order_for(Turn { valve, position: :shut })
  needed = order.due - @outages.now + @reopening_time() + @settings.valve_time
  proof outages.has_time_matches_spec(@outages, map, after, is_fed, needed)
  if @outages.has_time_for(map, is_fed, needed) { order } else { none }
}

// How long the valves may stay as they are, up to `wanted`, or none if it's time to reopen.
pub fn Site.wait_until(self, wanted: Int) -> Int? {
  claim if result is some(time) { @is_safe_wait(time) }
  claim every time: Int {
    if time <= wanted and @is_safe_wait(time) {
      result is some(latest) and time <= latest <= wanted
    }
  }

  if @unanswered is not none { return none }

  time: i128 = match @outages.deadline(@district.map, @valves.positions) {
    some(deadline) => min(i128(wanted), deadline - @reopening_time())
    none => wanted
  }

  if time > @outages.now { Int(time) } else { none }
}

// Whether the limits leave time to leave a step as it is until `start`, and then to shut the rest
// of its valves, take its reading and reopen them all.
pub fn Site.has_time_for_step(self, step: [Int], start: Int) -> Bool {
  proved require every valve in step { 0 <= valve < @valves.positions.size }
  claim result == @step_keeps_limits(step, start)

  var all_shut = copy @valves.positions
  for at, valve in step {
    invariant every v in 0..all_shut.size {
      all_shut[v] == if step[..at].has(v) { :shut } else { @valves.positions[v] }
    }

    all_shut[valve] = :shut
  }

  prove all_shut == @positions_with_shut(step)
  to_shut = step.count(valve => @valves.positions[valve] == :open)
  map = @district.map
  needed = @settings.step_time(turns: 2 * to_shut + @valves.to_reopen(map).size)

  // Only the streets that are already off need time for the wait as well.
  with_wait = needed + start - @outages.now
  fed_now = @fed_pipes()
  proof outages.has_time_matches_spec(@outages, map, @valves.positions, fed_now, with_wait)
  if not @outages.has_time_for(map, fed_now, with_wait) { return false }

  fed_then = supply.fed_pipes(map, all_shut)
  proof outages.has_time_matches_spec(@outages, map, all_shut, fed_then, needed)
  @outages.has_time_for(map, fed_then, needed)
}

pub fn Site.closing_plan(self) -> List<Turn> {
  claim @is_closing_plan(result)
  claim if @reopening() is some(valve) { result.first() == Turn { valve, position: :open } }

  valves = @worst_case()

  // A crew that's on its way to reopen a valve isn't sent to another just because time has passed.
  first = urgency.first_to_reopen(
    @district.map,
    valves,
    @outages,
    @settings.valve_time,
    under_way: @reopening(),
  )
  valves.closing_plan(@district, first)
}

// The next order of the closing plan, or none if that has been carried out.
pub fn Site.order_to_restore(self) -> Order? {
  claim match result {
    some(order) => @is_safe_order(order) and not @is_restored()
    none => @is_restored()
  }

  // The plan would begin with this one, and the order of the rest can take a while to choose.
  if @reopening() is some(valve) { return @order_for(Turn { valve, position: :open }) }
  @order_for(try @closing_plan().first())
}

pub fn Site.fed_pipes(self) -> List<Bool> { supply.fed_pipes(@district.map, @valves.positions) }

// Asking again doesn't give the crew longer, until it's late.
fn Site.order_for(self, turn: Turn) -> Order {
  fresh = Order {
    valve: turn.valve,
    position: turn.position,
    due: @outages.now + @settings.valve_time,
  }

  order = @standing else return fresh
  is_same = order.valve == turn.valve and order.position == turn.position
  if is_same and order.due > @outages.now { order } else { fresh }
}

fn Site.reopening_time(self) -> i128 {
  i128(@valves.to_reopen(@district.map).size) * @settings.valve_time
}
