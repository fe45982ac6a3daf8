// Works out which pipes have water, given the position of each valve.

import ./pipe_map { Junction, PipeMap, Position }

// Where to follow the water from: every inlet and boundary, or just the boundaries.
type Sources = all_water | boundaries

spec fn is_source(junction: Junction, sources: Sources) -> Bool {
  junction == :boundary or (junction == :inlet and sources == :all_water)
}

spec fn links(from: Int, to: Int, a: Int, b: Int) -> Bool {
  (from == a and to == b) or (from == b and to == a)
}

// Whether a pipe or an open valve leads straight from one junction to the other.
spec fn is_joined(map: PipeMap, positions: [Position], a: Int, b: Int) -> Bool {
  (any pipe in map.pipes { links(pipe.from, pipe.to, a, b) }) or any v, valve in map.valves {
    positions.get(v) == :open and links(valve.from, valve.to, a, b)
  }
}

// Whether an open path of at most `hops` pipes and valves leads to a junction from a source.
spec fn has_path(
  map: PipeMap,
  positions: [Position],
  sources: Sources,
  junction: Int,
  hops: Int,
) -> Bool {
  decreases max(hops, 0)

  if not 0 <= junction < map.junctions.size or hops < 0 { return false }
  is_source(map.junctions[junction], sources)
    or (hops > 0 and any previous in 0..map.junctions.size {
      is_joined(map, positions, previous, junction)
        and has_path(map, positions, sources, previous, hops - 1)
    })
}

spec data Hops { count: Int }

// Whether any open path, however long, leads to a junction from a source.
spec fn reaches(map: PipeMap, positions: [Position], sources: Sources, junction: Int) -> Bool {
  any hops: Hops { has_path(map, positions, sources, junction, hops.count) }
}

pub spec fn is_fed(map: PipeMap, positions: [Position], junction: Int) -> Bool {
  reaches(map, positions, :all_water, junction)
}

// Whether water can get in or out past a boundary, so that the meter doesn't see all of the flow.
pub spec fn is_bypassed(map: PipeMap, positions: [Position]) -> Bool {
  (any pipe in map.pipes { reaches(map, positions, :boundaries, pipe.from) })
    or any j, junction in map.junctions {
      junction == :inlet and reaches(map, positions, :boundaries, j)
    }
}

pub spec fn feeds_all(map: PipeMap, positions: [Position]) -> Bool {
  every pipe in map.pipes { is_fed(map, positions, pipe.from) }
}

// Whether each pipe that has water before a change still has it afterward.
pub spec fn keeps_supply(map: PipeMap, before: [Position], after: [Position]) -> Bool {
  every pipe in map.pipes {
    if is_fed(map, before, pipe.from) { is_fed(map, after, pipe.from) }
  }
}

// The same positions, but with each valve that's part way taken as shut.
pub spec fn fully_open(positions: [Position], is_part_way: [Bool]) -> [Position] {
  range_list(0, positions.size)
    .map(v => if is_part_way.get(v) == true { Position.shut } else { positions[v] })
}

// Whether a change takes from no pipe its water, nor its last path that avoids every part-way
// valve.
pub spec fn keeps_feeds(
  map: PipeMap,
  is_part_way: [Bool],
  before: [Position],
  after: [Position],
) -> Bool {
  keeps_supply(map, before, after)
    and keeps_supply(map, fully_open(before, is_part_way), fully_open(after, is_part_way))
}

// Says for each pipe whether it has water. One that hasn't is isolated.
pub fn fed_pipes(map: PipeMap, positions: [Position]) -> List<Bool> {
  proved require map.is_well_formed() and positions.size == map.valves.size
  claim result.size == map.pipes.size
  claim every p, pipe in map.pipes { result[p] == is_fed(map, positions, pipe.from) }

  is_reached = reached(map, positions, :all_water)
  map.pipes.map(pipe => is_reached[pipe.from])
}

// Whether shutting one more valve would take a pipe's last feed, or its last full one.
pub fn takes_a_last_feed(
  map: PipeMap,
  is_part_way: [Bool],
  positions: [Position],
  valve: Int,
) -> Bool {
  proved require map.is_well_formed() and 0 <= valve < positions.size == map.valves.size
  proved require is_part_way.size == positions.size
  claim result == not keeps_feeds(map, is_part_way, positions, positions.with_item_at(valve, :shut))

  full =
    List.filled_by(positions.size, v => if is_part_way[v] { Position.shut } else { positions[v] })
  cuts_off_a_pipe(map, positions, valve)
    or (full != positions and cuts_off_a_pipe(map, full, valve))
}

fn cuts_off_a_pipe(map: PipeMap, positions: [Position], valve: Int) -> Bool {
  proved require map.is_well_formed() and 0 <= valve < positions.size == map.valves.size
  claim result == not keeps_supply(map, positions, positions.with_item_at(valve, :shut))

  before = fed_pipes(map, positions)
  after = fed_pipes(map, with_shut(positions, valve))
  any p in 0..before.size { before[p] and not after[p] }
}

pub fn with_shut(positions: [Position], valve: Int) -> List<Position> {
  proved require 0 <= valve < positions.size
  claim result == positions.with_item_at(valve, :shut)

  var changed = copy positions
  changed[valve] = :shut
  changed
}

pub fn bypasses_meter(map: PipeMap, positions: [Position]) -> Bool {
  proved require map.is_well_formed() and positions.size == map.valves.size
  claim result == is_bypassed(map, positions)

  is_reached = reached(map, positions, :boundaries)
  map.pipes.any(pipe => is_reached[pipe.from])
    or any j, junction in map.junctions { junction == :inlet and is_reached[j] }
}

// Says for each junction whether a neighboring district's water gets to it.
pub fn reached_from_boundaries(map: PipeMap, positions: [Position]) -> List<Bool> {
  proved require map.is_well_formed() and positions.size == map.valves.size

  reached(map, positions, :boundaries)
}

// Says for each junction whether an open path leads to it from a source.
fn reached(map: PipeMap, positions: [Position], sources: Sources) -> List<Bool> {
  proved require map.is_well_formed() and positions.size == map.valves.size
  claim result.size == map.junctions.size
  claim every j in 0..result.size { result[j] == reaches(map, positions, sources, j) }

  is_start = map.junctions.map(junction => match sources {
    :all_water => junction != :plain
    :boundaries => junction == :boundary
  })

  prove every j in 0..is_start.size {
    if is_start[j] { reaches(map, positions, sources, j) }
  }

  neighbors = neighbors_of(map, positions)
  var is_reached = copy is_start, pending = List<Int>()
  for junction, starts in is_start {
    invariant every j in pending { 0 <= j < junction and is_start[j] }

    if starts { pending.push(junction) }
  }

  while pending.pop() is some(junction) {
    invariant every j in pending { 0 <= j < is_reached.size and is_reached[j] }

    // Only a pending junction can have a neighbor that isn't reached, so at the end none has.
    invariant every j in 0..is_reached.size {
      if is_reached[j] and not pending.has(j) {
        every next in neighbors[j] { is_reached[next] }
      }
    }

    for at, next in neighbors[junction] {
      invariant every j in 0..is_reached.size {
        if is_reached[j] { reaches(map, positions, sources, j) }
      }

      invariant every i in 0..at { is_reached[neighbors[junction][i]] }
      invariant every j in 0..is_reached.size {
        if is_reached[j] and j != junction and not pending.has(j) {
          every other in neighbors[j] { is_reached[other] }
        }
      }

      if not is_reached[next] {
        proof reaches_onward(map, positions, sources, junction, next)
        is_reached[next] = true
        pending.push(next)
      }
    }
  }

  prove every hops: Hops {
    every j in 0..is_reached.size {
      if has_path(map, positions, sources, j, hops.count) { is_reached[j] }
    }
  } by {
    stays_inside(map, positions, sources, is_reached, hops.count)
  }

  is_reached
}

fn neighbors_of(map: PipeMap, positions: [Position]) -> List<List<Int>> {
  proved require map.is_well_formed() and positions.size == map.valves.size
  claim result.size == map.junctions.size
  claim every a in 0..result.size {
    every b: Int { result[a].has(b) == is_joined(map, positions, a, b) }
  }

  var neighbors = List.filled(map.junctions.size, List<Int>())
  for at, pipe in map.pipes {
    invariant every a in 0..neighbors.size {
      every b: Int {
        neighbors[a].has(b) == any p in 0..at { links(map.pipes[p].from, map.pipes[p].to, a, b) }
      }
    }

    join(edit neighbors, pipe.from, pipe.to)
  }

  spec by_pipe = neighbors
  for at, valve in map.valves {
    invariant every a in 0..neighbors.size {
      every b: Int {
        neighbors[a].has(b)
          == (by_pipe[a].has(b) or any v in 0..at {
            positions[v] == :open and links(map.valves[v].from, map.valves[v].to, a, b)
          })
      }
    }

    if positions[at] == :open { join(edit neighbors, valve.from, valve.to) }
  }

  neighbors
}

fn join(edit neighbors: [List<Int>], from: Int, to: Int) {
  proved require 0 <= from < neighbors.size and 0 <= to < neighbors.size
  claim every a in 0..neighbors.size {
    every b: Int {
      neighbors[a].has(b) == ((old neighbors)[a].has(b) or links(from, to, a, b))
    }
  }

  neighbors[from].push(to)
  neighbors[to].push(from)
}

// Whether no pipe or open valve leads out of a set of junctions.
spec fn has_no_exit(map: PipeMap, positions: [Position], is_inside: [Bool]) -> Bool {
  every a in 0..is_inside.size {
    every b in 0..is_inside.size {
      if is_inside[a] and is_joined(map, positions, a, b) { is_inside[b] }
    }
  }
}

proof fn reaches_onward(map: PipeMap, positions: [Position], sources: Sources, a: Int, b: Int) {
  require reaches(map, positions, sources, a)
    and is_joined(map, positions, a, b)
    and 0 <= b < map.junctions.size
  claim reaches(map, positions, sources, b)

  prove every hops: Hops {
    if has_path(map, positions, sources, a, hops.count) { reaches(map, positions, sources, b) }
  } by {
    prove has_path(map, positions, sources, b, Hops { count: hops.count + 1 }.count)
  }
}

// No path leaves a set that has every source and no exit.
proof fn stays_inside(
  map: PipeMap,
  positions: [Position],
  sources: Sources,
  is_inside: [Bool],
  hops: Int,
) {
  require is_inside.size == map.junctions.size and has_no_exit(map, positions, is_inside)
  require every j, junction in map.junctions {
    if is_source(junction, sources) { is_inside[j] }
  }

  claim every j in 0..is_inside.size {
    if has_path(map, positions, sources, j, hops) { is_inside[j] }
  }

  if hops > 0 { stays_inside(map, positions, sources, is_inside, hops - 1) }
}

// Opening valves takes the water from nobody.
pub proof fn opening_keeps_supply(map: PipeMap, before: [Position], after: [Position]) {
  require before.size == after.size
  require every v in 0..before.size {
    if before[v] == :open { after[v] == :open }
  }

  claim keeps_supply(map, before, after)

  prove every hops: Hops {
    every j: Int {
      if has_path(map, before, :all_water, j, hops.count) {
        has_path(map, after, :all_water, j, hops.count)
      }
    }
  } by {
    opening_keeps_paths(map, before, after, hops.count)
  }
}

pub proof fn opening_keeps_feeds(
  map: PipeMap,
  is_part_way: [Bool],
  before: [Position],
  after: [Position],
) {
  require before.size == after.size
  require every v in 0..before.size {
    if before[v] == :open { after[v] == :open }
  }

  claim keeps_feeds(map, is_part_way, before, after)

  opening_keeps_supply(map, before, after)

  // A full feed is just a feed with the part-way valves taken as shut.
  opening_keeps_supply(map, fully_open(before, is_part_way), fully_open(after, is_part_way))
}

proof fn opening_keeps_paths(map: PipeMap, before: [Position], after: [Position], hops: Int) {
  require before.size == after.size
  require every v in 0..before.size {
    if before[v] == :open { after[v] == :open }
  }

  claim every j: Int {
    if has_path(map, before, :all_water, j, hops) { has_path(map, after, :all_water, j, hops) }
  }

  if hops > 0 { opening_keeps_paths(map, before, after, hops - 1) }
}
