// Counts how long each street has been without water.
//
// Here and in site.stet, the code asks `has_time_for…`, and the specs say `…keeps_limits`.

import ./pipe_map { PipeMap, Position, max_seconds }
import ./supply

// A street is off while any of its pipes has no water.
pub spec fn is_off(map: PipeMap, positions: [Position], street: Int) -> Bool {
  any pipe in map.pipes {
    pipe.street == street and not supply.is_fed(map, positions, pipe.from)
  }
}

pub type Outages {
  // The latest time that the caller has given.
  pub readonly now: Int = 0,
  // For each street, its total so far.
  pub readonly seconds_off: List<Int>,
}
  claim 0 <= @now <= max_seconds
  claim every seconds in @seconds_off { 0 <= seconds <= @now }

pub fn Outages.new(map: PipeMap) -> Outages {
  claim result.seconds_off.size == map.streets.size and result.seconds_off.all(off => off == 0)

  Outages { seconds_off: List.filled(map.streets.size, 0) }
}

// Moves on to a later time, with the valves having stood at `positions` in between.
pub fn Outages.advance(edit self, map: PipeMap, positions: [Position], now: Int) {
  proved require map.is_well_formed() and positions.size == map.valves.size
  proved require @seconds_off.size == map.streets.size and @now <= now <= max_seconds
  claim @now == now and @seconds_off.size == map.streets.size
  claim every street in 0..map.streets.size {
    @seconds_off[street]
      == (old @seconds_off)[street]
        + if is_off(map, positions, street) { now - old @now } else { 0 }
  }

  for street, has_no_water in streets_off(map, positions) {
    if has_no_water { @seconds_off[street] += now - @now }
  }

  @now = now
}

// Whether the valves could stay at `positions` until `time` with no street passing its limit.
pub spec fn Outages.keeps_limits(self, map: PipeMap, positions: [Position], time: Int) -> Bool {
  @seconds_off.size == map.streets.size and every s, street in map.streets {
    if is_off(map, positions, s) { @seconds_off[s] + (time - @now) <= street.outage_limit }
  }
}

// Whether the streets of the pipes that aren't fed could all be off for this much longer.
pub fn Outages.has_time_for(self, map: PipeMap, is_fed: [Bool], seconds: i128) -> Bool {
  proved require map.is_well_formed() and is_fed.size == map.pipes.size
  proved require @seconds_off.size == map.streets.size

  every p, pipe in map.pipes { is_fed[p] or @seconds_left(map, pipe.street) >= seconds }
}

// Asking `has_time_for` of the pipes that some valves feed gives just the answer that the spec
// does.
pub proof fn has_time_matches_spec(
  outages: Outages,
  map: PipeMap,
  positions: [Position],
  is_fed: [Bool],
  seconds: i128,
) {
  require map.is_well_formed() and outages.seconds_off.size == map.streets.size
  require is_fed.size == map.pipes.size
    and every p, pipe in map.pipes { is_fed[p] == supply.is_fed(map, positions, pipe.from) }

  claim outages.has_time_for(map, is_fed, seconds)
    == outages.keeps_limits(map, positions, outages.now + seconds)
}

// When the first street would reach its limit if the valves stayed at `positions`, or none if
// every street has water.
pub fn Outages.deadline(self, map: PipeMap, positions: [Position]) -> Int? {
  proved require map.is_well_formed() and positions.size == map.valves.size
  proved require @seconds_off.size == map.streets.size
  claim match result {
    some(time) =>
      @keeps_limits(map, positions, time) and not @keeps_limits(map, positions, time + 1)
    none => every street in 0..map.streets.size { not is_off(map, positions, street) }
  }

  var earliest: Int? = none
  for street, has_no_water in streets_off(map, positions) {
    if not has_no_water { continue }
    time = @now + @seconds_left(map, street)
    earliest = min(earliest else time, time)
  }

  earliest
}

// How much longer a street may be off. It's negative if the street is past its limit.
pub fn Outages.seconds_left(self, map: PipeMap, street: Int) -> Int {
  map.streets[street].outage_limit - @seconds_off[street]
}

pub fn streets_off(map: PipeMap, positions: [Position]) -> List<Bool> {
  proved require map.is_well_formed() and positions.size == map.valves.size
  claim result.size == map.streets.size
  claim every street in 0..result.size { result[street] == is_off(map, positions, street) }

  is_fed = supply.fed_pipes(map, positions)
  var has_no_water = List.filled(map.streets.size, false)
  for at, pipe in map.pipes {
    if not is_fed[at] { has_no_water[pipe.street] = true }
  }

  has_no_water
}
