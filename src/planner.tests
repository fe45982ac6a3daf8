import random
import ./samples
import ./settings { usual_settings }

fn step_for(map: PipeMap, suspects: [List<Int>], undecided: [List<Bool>] = []) -> List<Int>? {
  areas = suspects.map(pipes => Area { pipes, leak: 1000, was_isolated: false })
  choose_step(map, Valves.new(map), Outages.new(map), areas, usual_settings(), undecided)
}

fn first_step(map: PipeMap) -> List<Int>? { step_for(map, [suspects.whole_district(map, 0).pipes]) }

test "a line is cut in half, by length" {
  var map = samples.line(8)
  expect first_step(map) == [3]
  map.pipes[7].length = 700
  expect first_step(map) == [6]
}

test "only the suspect pipes count" { expect step_for(samples.line(8), [[0, 1, 2, 3]]) == [1] }

test "half of a ring takes two valves" {
  expect first_step(samples.ring(8)) is some([a, b]) and b - a == 4
}

test "of two equal steps, the one that cuts off less is chosen" {
  expect step_for(samples.streets(4, [(0, 1), (1, 2), (0, 3)]), [[1, 3]]) == [2]
}

test "a protected customer keeps a feed" {
  var map = samples.line(8)
  map.pipes[5].is_protected = true
  expect first_step(map) == [5]
  map.pipes[7].is_protected = true
  expect first_step(map) is none
}

test "a street needs time for every valve to be shut and reopened, and for the reading" {
  var line = samples.line(2), ring = samples.ring(2)
  line.streets[1].outage_limit = 540
  ring.streets[1].outage_limit = 900
  expect first_step(line) == [0] and first_step(ring) == [0, 1]
  line.streets[1].outage_limit -= 1
  ring.streets[1].outage_limit -= 1
  expect first_step(line) is none and first_step(ring) is none
}

test "the time that a street has already been off counts against it" {
  map = samples.line(2)
  seconds = each(6660, 6661)
  var outages = Outages.new(map)
  outages.advance(map, [:shut], seconds)
  areas = [suspects.whole_district(map, 1000)]
  step = choose_step(map, Valves.new(map), outages, areas, usual_settings())
  expect (step is none) == (7200 - seconds < 540)
}

test "a step divides one area only, and a later area if the first can't be divided" {
  expect step_for(samples.line(4), [[0, 2], [1, 3]]) == [0]
  expect step_for(samples.line(4), [[1, 2], [0, 3]]) == [2]
}

test "seeds beyond the first round are tried" {
  // Only the spur can be shut off, since the line feeds a protected customer at its far end.
  spur = each(1..5)
  var links = List<(Int, Int)>(), end = 0
  for street in 1..200 {
    links.push((end, street))
    if street != spur { end = street }
  }

  var map = samples.streets(200, links)
  map.pipes[199].is_protected = true
  expect first_step(map) == [spur - 1]
}

// Whether shutting these valves divides the suspects and cuts off no protected customer.
fn is_useful(map: PipeMap, suspects: [Int], shut: [Int]) -> Bool {
  var positions = map.original_positions()
  for valve in shut { positions[valve] = :shut }
  is_wet = samples.wet_pipes(map, positions)
  (every p, pipe in map.pipes { is_wet[p] or not pipe.is_protected })
    and suspects.any(p => is_wet[p])
    and suspects.any(p => not is_wet[p])
}

test "given time, a step is found exactly when some set of valves would do" (seed: u32) {
  var rng = random.new(seed)
  map = samples.random_map(edit rng)
  area = suspects.whole_district(map, 0).pipes.filter(_ => rng.below(3) > 0)
  match step_for(map, [area]) {
    some(shut) => expect is_useful(map, area, shut)
    none => for bits in 0..1 << map.valves.size {
      shut = List.filled_by(map.valves.size, v => Int(v)).filter(v => ((bits >> v) & 1) == 1)
      expect not is_useful(map, area, shut)
    }
  }
}

test "an undecided step's pipes aren't isolated again, even by another valve" {
  // Two valves in a row feed street 1.
  var map = samples.behind_valves(2, [(4, 0), (1, 5), (5, 2)])
  map.junctions.push(:plain)
  expect step_for(map, [[0, 1]]) is not none and step_for(map, [[0, 1]], [[true, false]]) is none
}

// A step that cuts off all that an undecided one did has a wider margin still.
test "undecided steps are never repeated, and only one that holds another is left untried" (
  seed: u32,
) {
  var rng = random.new(seed)
  map = samples.random_map(edit rng)
  area = suspects.whole_district(map, 0).pipes.filter(_ => rng.below(3) > 0)
  var undecided = List<List<Bool>>()
  while step_for(map, [area], undecided) is some(shut) {
    is_wet = samples.wet_without(map, map.original_positions(), shut)
    expect is_useful(map, area, shut) and not undecided.has(is_wet)
    undecided.push(is_wet)
  }

  for bits in 0..1 << map.valves.size {
    shut = List.filled_by(map.valves.size, v => Int(v)).filter(v => ((bits >> v) & 1) == 1)
    if not is_useful(map, area, shut) { continue }
    is_wet = samples.wet_without(map, map.original_positions(), shut)
    expect undecided.any(was_wet => every p in 0..map.pipes.size { was_wet[p] or not is_wet[p] })
  }
}

test "whichever valves are stuck, a step divides exactly one area, with time for it" (seed: u32) {
  var rng = random.new(seed)
  var map = samples.random_map(edit rng)
  for edit street in map.streets { street.outage_limit = 400 + rng.below(2000) }

  // The planner only runs while every pipe has water, and all of it has come through the meter.
  var valves = Valves.new(map)
  for v in 0..map.valves.size {
    var changed = copy valves
    changed.record(v, :stuck(if rng.below(2) == 0 { :open } else { :shut }))
    is_testable = not samples.wet_pipes(map, changed.positions).has(false)
      and not samples.mixes_with_neighbor(map, changed.positions)
    if is_testable and rng.below(4) == 0 { valves = changed }
  }

  var areas = List.filled(3, Area { pipes: [], leak: 1000, was_isolated: false })
  for p in 0..map.pipes.size {
    if rng.below(4) > 0 { areas[rng.below(3)].pipes.push(p) }
  }

  shut = choose_step(map, valves, Outages.new(map), areas, usual_settings()) else return
  var positions = copy valves.positions
  for valve in shut {
    expect not valves.is_stuck[valve] and positions[valve] == :open
    positions[valve] = :shut
  }

  is_wet = samples.wet_pipes(map, positions)
  expect areas.count(area => area.pipes.any(p => is_wet[p]) and area.pipes.any(p => not is_wet[p]))
    == 1
  for p, pipe in map.pipes {
    limit = map.streets[pipe.street].outage_limit
    expect is_wet[p] or (not pipe.is_protected and limit >= 360 * shut.size + 180)
  }
}
