// Chooses the order in which to reopen valves when there may not be time to take the latest first,
// as after the crew has shut a wrong one. It only proposes: the closing plan is safe in any order.

import ./outages { Outages, streets_off }
import ./pipe_map { PipeMap }
import ./supply
import ./valves { Valves, starting_with }

// Every order is compared if there are no more valves than this. Six have 720 orders.
const max_compared = 6

// What the customers bear while the crew reopens one valve.
data TurnHarm {
  is_protected_dry: Bool = false,
  // The most seconds by which a street that's off is past its limit, when the turn ends.
  overrun: i128 = 0,
}

// A turn's harm depends only on which valves were reopened before it. Bit n of an index says
// whether the nth was.
type TurnHarms = [TurnHarm; 1 << max_compared]

// Returns the valves to reopen before any others, in order. If the crew is on its way to one, that
// stays first.
pub fn first_to_reopen(
  map: PipeMap,
  valves: Valves,
  outages: Outages,
  valve_time: Int,
  under_way: Int?,
) -> List<Int> {
  proved require map.is_well_formed() and valves.positions.size == map.valves.size
  proved require outages.seconds_off.size == map.streets.size
  claim if under_way is some(v) and 0 <= v < map.valves.size and valves.awaits(map, v, :open) {
    result.first() == v
  }

  urgent = most_urgent_valve(map, valves, outages, valve_time)
  first: List<Int> = if (under_way else urgent) is some(valve) { [valve] } else { [] }
  if urgent is none { return first }

  usual = starting_with(valves.to_reopen(map), first)
  if usual.size > max_compared { return first }

  harms = harm_of_each_turn(map, valves, outages, valve_time, usual)
  var best = copy usual, least = total_harm(harms, List.filled_by(usual.size, at => Int(at)))
  for order in every_order(usual.size) {
    reordered = order.map(at => usual[at])
    if under_way is not none and reordered.first() != under_way { continue }
    harm = total_harm(harms, order)
    if harm < least { (best, least) = (reordered, harm) }
  }

  best
}

// Every order of the numbers below `count`, sorted. So of two that are as good, the one that's
// found first keeps to the usual order for longer.
fn every_order(count: Size) -> List<List<Int>> {
  claim every order in result {
    every at in order { 0 <= at < count }
  }

  var orders: List<List<Int>> = [[]]
  for _ in 0..count {
    var longer = List<List<Int>>()
    for order in orders {
      for at in 0..count {
        if not order.has(at) { longer.push(order + [at]) }
      }
    }

    orders = longer
  }

  orders
}

// For how many turns an order leaves a protected customer dry, and its worst overrun of a limit.
fn total_harm(harms: TurnHarms, order: [Int]) -> (Int, i128) {
  proved require every at in order { 0 <= at < max_compared }

  var reopened = 0, protected_turns = 0, overrun = i128(0)
  for at in order {
    if harms[reopened].is_protected_dry { protected_turns += 1 }
    overrun = max(overrun, harms[reopened].overrun)
    reopened |= 1 << at
  }

  (protected_turns, overrun)
}

// Whatever a stuck valve keeps dry in any order is left out, or its overrun would hide the others'.
fn harm_of_each_turn(
  map: PipeMap,
  valves: Valves,
  outages: Outages,
  valve_time: Int,
  shut: [Int],
) -> TurnHarms {
  proved require map.is_well_formed() and valves.positions.size == map.valves.size
  proved require outages.seconds_off.size == map.streets.size
  proved require shut.size <= max_compared and every valve in shut { 0 <= valve < map.valves.size }

  var positions = copy valves.positions
  for valve in shut { positions[valve] = :open }
  can_be_fed = supply.fed_pipes(map, positions)
  is_stranded = streets_off(map, positions)

  var harms = [TurnHarm {}; 1 << max_compared]
  for reopened in 0..1 << shut.size {
    for at, valve in shut {
      positions[valve] = if ((reopened >> at) & 1) == 1 { :open } else { :shut }
    }

    ends_after = i128(shut.count(valve => positions[valve] == :open) + 1) * valve_time

    edit harm = harms[reopened]
    for p, is_fed in supply.fed_pipes(map, positions) {
      if is_fed or not can_be_fed[p] { continue }
      pipe = map.pipes[p]
      if pipe.is_protected { harm.is_protected_dry = true }
      if not is_stranded[pipe.street] {
        harm.overrun = max(harm.overrun, ends_after - outages.seconds_left(map, pipe.street))
      }
    }
  }

  harms
}

// Returns a valve that stands between the water and the pipe that can least afford to wait, or none
// if every dry pipe can wait until all of the valves have been reopened.
fn most_urgent_valve(map: PipeMap, valves: Valves, outages: Outages, valve_time: Int) -> Int? {
  proved require map.is_well_formed() and valves.positions.size == map.valves.size
  proved require outages.seconds_off.size == map.streets.size

  shut = valves.to_reopen(map)
  if shut.size < 2 { return none }

  var positions = copy valves.positions
  is_fed = supply.fed_pipes(map, positions)
  for valve in shut { positions[valve] = :open }
  can_be_fed = supply.fed_pipes(map, positions)

  waiting = List.filled_by(map.pipes.size, p => Int(p)).filter(p => can_be_fed[p] and not is_fed[p])
  urgent = try waiting.min_by(p => {
    (not map.pipes[p].is_protected, outages.seconds_left(map, map.pipes[p].street))
  })

  pipe = map.pipes[urgent]
  can_wait = outages.seconds_left(map, pipe.street) >= i128(shut.size) * valve_time
  if can_wait and not pipe.is_protected { return none }

  // Leave shut each valve that the pipe can do without. Trying the earliest first means that the
  // pipe needs no valve that it wouldn't have waited for with the latest first.
  var needed: Int? = none
  for valve in reverse shut {
    positions[valve] = :shut
    if not supply.fed_pipes(map, positions)[urgent] { (positions[valve], needed) = (:open, valve) }
  }

  needed
}
