import random
import ./pipe_map { Valve }
import ./samples

test "valves that haven't moved need no plan" {
  map = samples.ring(3)
  expect Valves.new(map).closing_plan(District.new(map)) == []
}

test "the valve that was shut last is reopened first, and stuck ones are left" {
  map = samples.ring(4)
  var valves = Valves.new(map)
  for valve in [1, 3, 0] { valves.record(valve, :shut, is_stuck: false) }
  valves.record(2, :shut, is_stuck: true)
  expect valves.closing_plan(District.new(map)).map(turn => turn.valve) == [0, 3, 1]
}

test "a valve that the crew opened is shut again, unless it's a street's last feed" {
  var map = samples.ring(3)
  map.valves[2].original = :shut
  var valves = Valves.new(map)
  valves.record(1, :shut, is_stuck: false)
  valves.record(2, :open, is_stuck: false)
  expect valves.closing_plan(District.new(map))
    == [Turn { valve: 1, position: :open }, Turn { valve: 2, position: :shut }]

  valves.record(1, :shut, is_stuck: true)
  expect valves.closing_plan(District.new(map)) == []
}

test "after any reports, the plan restores the working valves and cuts nobody off" (seed: u32) {
  var rng = random.new(seed)
  map = samples.random_map(edit rng)
  var valves = Valves.new(map)
  for _ in 0..map.valves.size {
    position: Position = if rng.below(2) == 0 { :open } else { :shut }
    valves.record(rng.below(map.valves.size), position, is_stuck: rng.below(4) == 0)
  }

  var positions = copy valves.positions
  for turn in valves.closing_plan(District.new(map)) {
    expect not valves.is_stuck[turn.valve] and positions[turn.valve] != turn.position
    was_wet = samples.wet_pipes(map, positions)
    positions[turn.valve] = turn.position
    for p, is_wet in samples.wet_pipes(map, positions) { expect is_wet or not was_wet[p] }
  }

  for v, valve in map.valves {
    var restored = copy positions
    restored[v] = valve.original
    wet_now = samples.wet_pipes(map, positions).count(is_wet => is_wet)
    wet_if_restored = samples.wet_pipes(map, restored).count(is_wet => is_wet)
    expect valves.is_stuck[v] or positions[v] == valve.original or wet_if_restored < wet_now
  }
}

test "the plan leaves a boundary open only if no other choice of feeds would do" (seed: u32) {
  var rng = random.new(seed)
  var map = samples.random_map(edit rng)
  for _ in 0..4 {
    (from, to) = (rng.below(map.junctions.size), rng.below(map.junctions.size))
    map.valves.insert(rng.below(map.valves.size + 1), Valve { from, to, original: :shut })
  }

  // Some valves stick shut, and the crew opens others to feed the streets behind them.
  var valves = Valves.new(map), opened = List<Int>()
  for v, valve in map.valves {
    if rng.below(3) == 0 {
      valves.record(v, :shut, is_stuck: true)
    } else if valve.original == :shut {
      valves.record(v, :open, is_stuck: false)
      opened.push(v)
    }
  }

  var planned = copy valves.positions
  for turn in valves.closing_plan(District.new(map)) { planned[turn.valve] = turn.position }
  if not samples.mixes_with_neighbor(map, planned) { return }

  for bits in 0..1 << opened.size {
    var positions = copy valves.positions
    for at, v in opened {
      if ((bits >> at) & 1) == 1 { positions[v] = :shut }
    }

    expect samples.mixes_with_neighbor(map, positions)
      or samples.wet_pipes(map, positions) != samples.wet_pipes(map, planned)
  }
}
