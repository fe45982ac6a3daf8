// What's happening on the ground, and which orders are safe to give. Nothing here trusts the
// planner or the meter.

import ./district { District }
import ./outages { Outages }
import ./pipe_map { Position, max_seconds }
import ./settings { Settings }
import ./supply
import ./valves { Turn, Valves }

// A turn for the crew to make and report by the time `due`.
pub data Order { valve: Int, position: Position, due: Int }

pub type Site {
  pub readonly district: District,
  pub readonly settings: Settings,
  pub readonly valves: Valves,
  pub readonly outages: Outages,
  // The order that the crew is working on.
  pub readonly standing: Order? = none,
}
  claim @settings.are_valid()
  claim @valves.positions.size == @district.map.valves.size
  claim @outages.seconds_off.size == @district.map.streets.size
  claim if @standing is some(order) {
    0 <= order.valve < @valves.positions.size and order.due <= @outages.now + @settings.valve_time
  }

pub fn Site.new(take district: District, settings: Settings) -> Site {
  proved require settings.are_valid()

  valves = Valves.new(district.map)
  outages = Outages.new(district.map)
  Site { district, settings, valves, outages }
}

// Whether the streets can bear `positions` until `time`, and then while `count` valves are
// reopened.
spec fn Site.leaves_time(self, positions: [Position], time: Int, count: Int) -> Bool {
  @outages.can_last(@district.map, positions, time + count * @settings.valve_time)
}

spec fn Site.shut_count(self) -> Int {
  range_list(0, @valves.positions.size).count(v => @valves.awaits(@district.map, v, :open))
}

// Whether it's safe to leave the valves as they are until `time`.
pub spec fn Site.is_safe_wait(self, time: Int) -> Bool {
  time > @outages.now and @leaves_time(@valves.positions, time, @shut_count())
}

// Whether an order turns a working valve promptly, and either puts it back once nothing more urgent
// is waiting, or shuts it with every protected customer fed and time to reopen everything.
pub spec fn Site.is_safe_order(self, order: Order) -> Bool {
  map = @district.map
  if not 0 <= order.valve < map.valves.size or @valves.is_stuck[order.valve] { return false }
  if @valves.positions[order.valve] == order.position { return false }
  if not @outages.now < order.due <= @outages.now + @settings.valve_time { return false }

  after = @valves.positions.with_item_at(order.valve, order.position)
  if order.position == map.valves[order.valve].original {
    supply.keeps_supply(map, @valves.positions, after)
      and (order.position == :open or @shut_count() == 0)
  } else {
    order.position == :shut
      and (every pipe in map.pipes {
        if pipe.is_protected { supply.is_fed(map, after, pipe.from) }
      })
      and @leaves_time(after, order.due, @shut_count() + 1)
  }
}

// Moves the clock on. A valve counts as shut from when that's ordered, since the crew may turn it
// long before it reports.
pub fn Site.advance(edit self, now: Int) {
  proved require @outages.now <= now <= max_seconds
  claim @outages.now == now
  claim identical(self, Site { ..old self, outages: @outages })
  claim every street in 0..@district.map.streets.size {
    if outages.is_off(@district.map, @valves.positions, street) {
      @outages.seconds_off[street] == (old @outages).seconds_off[street] + now - (old @outages).now
    } else {
      @outages.seconds_off[street] >= (old @outages).seconds_off[street]
    }
  }

  var positions = copy @valves.positions
  if @standing is some(order) and order.position == :shut { positions[order.valve] = :shut }
  proof supply.opening_keeps_supply(@district.map, positions, @valves.positions)
  @outages.advance(@district.map, positions, now)
}

pub fn Site.record(edit self, valve: Int, position: Position, is_stuck: Bool) {
  proved require 0 <= valve < @valves.positions.size

  @valves.record(valve, position, is_stuck)
  if @standing?.valve == valve { @standing = none }
}

// Notes what the crew has just been told to do, if anything.
pub fn Site.give(edit self, order: Order?) {
  proved require if order is some(given) { @is_safe_order(given) }
  claim identical(self, Site { ..old self, standing: order })

  @standing = order
}

// The order to shut a valve for a step, or none if that isn't safe now.
pub fn Site.order_to_shut(self, valve: Int) -> Order? {
  require 0 <= valve < @valves.positions.size
  claim if result is some(order) { @is_safe_order(order) }

  map = @district.map
  if not @valves.can_step(map, valve) { return none }

  after = supply.with_shut(@valves.positions, valve)
  is_fed = supply.fed_pipes(map, after)
  if any p, pipe in map.pipes { pipe.is_protected and not is_fed[p] } { return none }

  order = @order_for(Turn { valve, position: :shut })
  reopened_at = order.due + @reopening_time() + @settings.valve_time
  if @outages.deadline(map, after) is some(deadline) and reopened_at > deadline { return none }
  order
}

// How long the valves may stay as they are, up to `wanted`, or none if it's time to reopen.
pub fn Site.wait_until(self, wanted: Int) -> Int? {
  claim if result is some(time) { @is_safe_wait(time) }

  time = match @outages.deadline(@district.map, @valves.positions) {
    some(deadline) => min(wanted, deadline - @reopening_time())
    none => wanted
  }

  if time > @outages.now { time } else { none }
}

// The next order of the closing plan, or none if that has been carried out.
pub fn Site.order_to_restore(self) -> Order? {
  claim match result {
    some(order) => @is_safe_order(order)
    none => @valves.is_restored(@district.map, @valves.positions)
  }

  @order_for(try @valves.closing_plan(@district).first())
}

pub fn Site.fed_pipes(self) -> List<Bool> { supply.fed_pipes(@district.map, @valves.positions) }

// Asking again doesn't give the crew longer, until it's late.
fn Site.order_for(self, turn: Turn) -> Order {
  fresh = Order {
    valve: turn.valve,
    position: turn.position,
    due: @outages.now + @settings.valve_time,
  }

  order = @standing else return fresh
  is_same = order.valve == turn.valve and order.position == turn.position
  if is_same and order.due > @outages.now { order } else { fresh }
}

fn Site.reopening_time(self) -> Int { @valves.to_reopen(@district.map).size * @settings.valve_time }
