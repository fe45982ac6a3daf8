// Chooses the valve to reopen first when there isn't time to take them in the usual order, as after
// the crew has shut a wrong one. It only proposes: the closing plan is safe in any order.

import ./outages { Outages }
import ./pipe_map { PipeMap }
import ./supply
import ./valves { Valves }

// Returns a valve that stands between the water and the pipe that can least afford to wait, or none
// if every dry pipe can wait until all of the valves have been reopened.
pub fn most_urgent_valve(map: PipeMap, valves: Valves, outages: Outages, valve_time: Int) -> Int? {
  proved require map.is_well_formed() and valves.positions.size == map.valves.size
  proved require outages.seconds_off.size == map.streets.size

  shut = valves.to_reopen(map)
  if shut.size < 2 { return none }

  var positions = copy valves.positions
  is_fed = supply.fed_pipes(map, positions)
  for valve in shut { positions[valve] = :open }
  can_be_fed = supply.fed_pipes(map, positions)

  waiting = List.filled_by(map.pipes.size, p => Int(p)).filter(p => can_be_fed[p] and not is_fed[p])
  urgent = try waiting.min_by(p => {
    (not map.pipes[p].is_protected, outages.seconds_left(map, map.pipes[p].street))
  })

  pipe = map.pipes[urgent]
  can_wait = outages.seconds_left(map, pipe.street) >= i128(shut.size) * valve_time
  if can_wait and not pipe.is_protected { return none }

  // Leave shut each valve that the pipe can do without. Trying the earliest first means that the
  // pipe needs no valve that it wouldn't have waited for in the usual order.
  var needed: Int? = none
  for valve in reverse shut {
    positions[valve] = :shut
    if not supply.fed_pipes(map, positions)[urgent] { (positions[valve], needed) = (:open, valve) }
  }

  needed
}
