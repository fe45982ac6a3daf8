import random
import ./pipe_map { Valve }
import ./samples

test "valves that haven't moved need no plan" {
  map = samples.ring(3)
  expect Valves.new(map).closing_plan(District.new(map)) == []
}

test "the valve that was shut last is reopened first, and stuck ones are left" {
  map = samples.ring(4)
  var valves = Valves.new(map)
  for valve in [1, 3, 0] { valves.record(valve, :turned(:shut)) }
  valves.record(2, :stuck(:shut))
  expect valves.closing_plan(District.new(map)).map(turn => turn.valve) == [0, 3, 1]
}

test "a valve that the crew opened is shut again, unless it's a street's last feed" {
  var map = samples.ring(3)
  map.valves[2].original = :shut
  var valves = Valves.new(map)
  valves.record(1, :turned(:shut))
  valves.record(2, :turned(:open))
  expect valves.closing_plan(District.new(map))
    == [Turn { valve: 1, position: :open }, Turn { valve: 2, position: :shut }]

  valves.record(1, :stuck(:shut))
  expect valves.closing_plan(District.new(map)) == []
}

test "an opened valve stays open if it's all that joins a street to one that's part way" {
  var map = samples.line(3)
  map.valves.push(Valve { ..map.valves[1], original: :shut })
  var valves = Valves.new(map)
  valves.record(0, :part_way)
  valves.record(2, :turned(:open))
  expect valves.closing_plan(District.new(map)) == [Turn { valve: 2, position: :shut }]
  valves.record(1, :stuck(:shut))
  expect valves.closing_plan(District.new(map)) == []
}

// Whether each pipe would have water, and then whether each would have a full feed.
fn Valves.feeds_at(self, map: PipeMap, positions: [Position]) -> List<Bool> {
  part_way = List.filled_by(positions.size, v => Int(v)).filter(v => @is_part_way[v])
  samples.wet_pipes(map, positions) + samples.wet_without(map, positions, part_way)
}

test "after any reports, the plan restores the working valves and cuts nobody off" (seed: u32) {
  var rng = random.new(seed)
  map = samples.random_map(edit rng)
  var valves = Valves.new(map)
  may_jam = each(false, true)
  for _ in 0..map.valves.size {
    position: Position = if rng.below(2) == 0 { :open } else { :shut }
    valve = rng.below(map.valves.size)
    valves.record(valve, if rng.below(4) == 0 { :stuck(position) } else { :turned(position) })
    if may_jam and rng.below(3) == 0 { valves.record(rng.below(map.valves.size), :part_way) }
  }

  var positions = copy valves.positions
  for turn in valves.closing_plan(District.new(map)) {
    expect not valves.is_stuck[turn.valve] and positions[turn.valve] != turn.position
    had_feed = valves.feeds_at(map, positions)
    positions[turn.valve] = turn.position
    for at, has_feed in valves.feeds_at(map, positions) { expect has_feed or not had_feed[at] }
  }

  for v, valve in map.valves {
    var restored = copy positions
    restored[v] = valve.original
    feeds_now = valves.feeds_at(map, positions).count(has_feed => has_feed)
    feeds_if_restored = valves.feeds_at(map, restored).count(has_feed => has_feed)
    expect valves.is_stuck[v] or positions[v] == valve.original or feeds_if_restored < feeds_now
  }
}

test "the plan leaves a boundary open only if no other choice of feeds would do" (seed: u32) {
  var rng = random.new(seed)
  var map = samples.random_map(edit rng)
  for _ in 0..4 {
    (from, to) = (rng.below(map.junctions.size), rng.below(map.junctions.size))
    map.valves.insert(rng.below(map.valves.size + 1), Valve { from, to, original: :shut })
  }

  // Some valves stick shut or part way, and the crew opens others to feed the streets behind them.
  var valves = Valves.new(map), opened = List<Int>()
  may_jam = each(false, true)
  for v, valve in map.valves {
    if rng.below(3) == 0 {
      valves.record(v, :stuck(:shut))
    } else if valve.original == :shut {
      valves.record(v, :turned(:open))
      opened.push(v)
    } else if may_jam and rng.below(2) == 0 {
      valves.record(v, :part_way)
    }
  }

  var planned = copy valves.positions
  for turn in valves.closing_plan(District.new(map)) { planned[turn.valve] = turn.position }
  if not samples.mixes_with_neighbor(map, planned) { return }

  for bits in 0..1 << opened.size {
    var positions = copy valves.positions
    for at, v in opened {
      if ((bits >> at) & 1) == 1 { positions[v] = :shut }
    }

    expect samples.mixes_with_neighbor(map, positions)
      or valves.feeds_at(map, positions) != valves.feeds_at(map, planned)
  }
}
