// A pipe map that has been checked.

import ./pipe_map { PipeMap, Position, max_total_margin }
import ./supply

// Why a map was refused. Each number is a position in the map's lists.
pub type BadMap =
  | no_inlet
  // One of its numbers is out of range, or its margin takes the map's total over 9 * 10^18.
  | bad_pipe(Int)
  | bad_valve(Int)
  | bad_street(Int)
  // It has no water before the test starts. A connection is probably missing from the map, and
  // then nobody can say which valves would cut it off.
  | unfed_pipe(Int)
  // A boundary is open before the test starts, so the meter doesn't see all of the flow.
  | open_boundary

pub type District { pub readonly map: PipeMap }
  claim @map.is_well_formed() and @map.margin() <= max_total_margin
  claim supply.feeds_all(@map, @map.valves.map(valve => valve.original))
  claim not supply.is_bypassed(@map, @map.valves.map(valve => valve.original))

pub spec fn can_be_tested(map: PipeMap) -> Bool {
  positions = map.valves.map(valve => valve.original)
  map.junctions.has(:inlet)
    and map.is_well_formed()
    and map.margin() <= max_total_margin
    and supply.feeds_all(map, positions)
    and not supply.is_bypassed(map, positions)
}

pub fn District.new(map: PipeMap) -> District fails BadMap {
  claim succeeds == can_be_tested(map)
  claim if succeeds { result.map == map }

  if not map.junctions.has(:inlet) { fail :no_inlet }
  if map.pipes.find_where(pipe => not pipe.fits(map)) is some(p) { fail :bad_pipe(p) }
  if map.valves.find_where(valve => not valve.fits(map)) is some(v) { fail :bad_valve(v) }
  if map.streets.find_where(street => not street.fits()) is some(s) { fail :bad_street(s) }

  positions = map.original_positions()
  if supply.fed_pipes(map, positions).find(false) is some(p) { fail :unfed_pipe(p) }
  if supply.bypasses_meter(map, positions) { fail :open_boundary }
  if margins_pass(map, max_total_margin) is some(p) { fail :bad_pipe(p) }
  District { map }
}

// The pipe whose margin takes the total over `limit`, if one does.
fn margins_pass(map: PipeMap, limit: Int) -> Int? {
  proved require map.is_well_formed() and limit >= 0
  claim (result is none) == (map.margin() <= limit)

  var left = limit
  for p, pipe in map.pipes {
    if pipe.use_margin > left { return p }
    left -= pipe.use_margin
  }

  none
}
