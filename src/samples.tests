// Maps for the tests, and a slow model of where the water gets to.

import random
import ./pipe_map { Junction, Pipe, PipeMap, Position, Street, Valve }

// Each street's outage limit, unless a test gives another.
const usual_limit = 7200

// Makes a map in which pipe n is all of street n, and runs from junction 2n to 2n + 1. Each pair
// is an open valve from the end of one pipe to the start of another. The inlet is at junction 0.
pub fn streets(count: Size, valves: [(Int, Int)], limit: Int = usual_limit) -> PipeMap {
  PipeMap {
    junctions: List.filled_by(2 * count, j => if j == 0 { Junction.inlet } else { :plain }),
    pipes: List.filled_by(count, p => Pipe {
      from: 2 * p,
      to: 2 * p + 1,
      street: p,
      length: 100,
      night_use: 50,
      is_protected: false,
    }),
    valves: valves.map(((a, b)) => Valve { from: 2 * a + 1, to: 2 * b, original: :open }),
    streets: List.filled(count, Street { outage_limit: limit }),
  }
}

// Streets in a row. Valve n feeds street n + 1.
pub fn line(count: Size, limit: Int = usual_limit) -> PipeMap {
  streets(count, List.filled_by(count - 1, v => (v, v + 1)), limit)
}

// The same, with a last valve that joins the far end to street 0.
pub fn ring(count: Size, limit: Int = usual_limit) -> PipeMap {
  streets(count, List.filled_by(count, v => (v, (v + 1) % count)), limit)
}

// The same streets, with a limit of an hour, and with the inlet at a junction of its own after
// theirs. Each pair is an open valve between two junctions.
pub fn behind_valves(count: Size, valves: [(Int, Int)]) -> PipeMap {
  PipeMap {
    junctions: List.filled(2 * count, Junction.plain) + [Junction.inlet],
    pipes: streets(count, []).pipes,
    valves: valves.map(((from, to)) => Valve { from, to, original: :open }),
    streets: List.filled(count, Street { outage_limit: 3600 }),
  }
}

// A small, connected district, which may have loops, several inlets, valves that are normally
// shut, valves side by side, valves from a junction to itself, streets of several pipes and
// boundaries.
pub fn random_map(edit rng: random.Rng) -> PipeMap {
  size = 2 + rng.below(13)
  street_count = 1 + rng.below(8)
  var map = PipeMap {
    junctions: List.filled_by(size, j => {
      if j == 0 or rng.below(20) == 0 { Junction.inlet } else { :plain }
    }),
    pipes: [],
    valves: [],
    streets: List.filled(street_count, Street { outage_limit: 1_000_000 }),
  }

  for to in 1..size + rng.below(5) {
    is_loop = to >= size
    ends = if is_loop { (rng.below(size), rng.below(size)) } else { (rng.below(to), to) }
    if to == 1 or rng.below(2) == 0 {
      map.pipes.push(Pipe {
        from: ends.0,
        to: ends.1,
        street: rng.below(street_count),
        length: 1 + rng.below(300),
        night_use: rng.below(900),
        is_protected: rng.below(10) == 0,
      })
    } else {
      original: Position = if is_loop and rng.below(3) == 0 { :shut } else { :open }
      map.valves.push(Valve { from: ends.0, to: ends.1, original })
    }
  }

  for _ in 0..rng.below(3) {
    // A boundary is behind a shut valve, and sometimes an open one as well.
    map.valves.push(Valve { from: rng.below(size), to: map.junctions.size, original: :shut })
    if rng.below(3) == 0 {
      map.junctions.push(:plain)
      map.valves.push(Valve {
        from: map.junctions.size,
        to: map.junctions.size - 1,
        original: :open,
      })
    }

    map.junctions.push(:boundary)
  }

  map
}

pub fn wet_pipes(map: PipeMap, positions: [Position]) -> List<Bool> {
  is_wet = spread(map, positions, [:inlet, :boundary])
  map.pipes.map(pipe => is_wet[pipe.to])
}

// Says for each pipe whether water gets to it without passing any of these valves.
pub fn wet_without(map: PipeMap, take positions: List<Position>, valves: [Int]) -> List<Bool> {
  for valve in valves { positions[valve] = :shut }
  wet_pipes(map, positions)
}

// Whether a neighboring district's water gets to a pipe or an inlet.
pub fn mixes_with_neighbor(map: PipeMap, positions: [Position]) -> Bool {
  is_wet = spread(map, positions, [:boundary])
  map.pipes.any(pipe => is_wet[pipe.to])
    or any j, junction in map.junctions { junction is :inlet and is_wet[j] }
}

// Lets the water spread along every pipe and open valve, once for each junction.
fn spread(map: PipeMap, positions: [Position], sources: [Junction]) -> List<Bool> {
  var is_wet = map.junctions.map(junction => sources.has(junction))
  var ways = map.pipes.map(pipe => (pipe.from, pipe.to))
  for v, valve in map.valves {
    if positions[v] is :open { ways.push((valve.from, valve.to)) }
  }

  for _ in 0..map.junctions.size {
    for (a, b) in ways {
      if is_wet[a] or is_wet[b] { (is_wet[a], is_wet[b]) = (true, true) }
    }
  }

  is_wet
}
