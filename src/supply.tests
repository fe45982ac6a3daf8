import random
import ./samples

test "one valve isolates the rest of a line" {
  expect fed_pipes(samples.line(4), [:open, :shut, :open]) == [true, true, false, false]
}

test "a street on a ring is isolated only when it's shut at both ends" {
  ring = samples.ring(3)
  expect fed_pipes(ring, [:shut, :open, :open]) == [true, true, true]
  expect fed_pipes(ring, [:shut, :shut, :open]) == [true, false, true]
}

test "a second inlet or a neighboring district feeds a street too" {
  var map = samples.line(3)
  map.junctions[5] = each(Junction.inlet, :boundary)
  expect fed_pipes(map, [:shut, :open]) == [true, true, true]
  expect fed_pipes(map, [:shut, :shut]) == [true, false, true]
}

test "the meter is bypassed only while a path to a boundary is open" {
  var map = samples.line(2)
  map.junctions.push(:boundary)
  map.valves.push(pipe_map.Valve { from: each(0, 3), to: 4, original: :shut })
  expect not bypasses_meter(map, [:open, :shut])
  expect bypasses_meter(map, [:open, :open])
}

test "a boundary that's open to an inlet bypasses the meter, though it reaches no pipe" {
  var map = samples.line(2)
  map.junctions += [Junction.inlet, :boundary]
  map.valves.push(pipe_map.Valve { from: 4, to: 5, original: :shut })
  expect not bypasses_meter(map, [:open, :shut])
  expect bypasses_meter(map, [:open, :open])
}

test "a boundary that's open to a pipe bypasses the meter, though it reaches no inlet" {
  var map = samples.line(2)
  map.junctions[3] = :boundary
  expect bypasses_meter(map, [:shut])
}

test "agrees with the slow model" (seed: u32) {
  var rng = random.new(seed)
  map = samples.random_map(edit rng)
  positions = map.valves.map(_ => if rng.below(3) == 0 { Position.shut } else { :open })
  expect fed_pipes(map, positions) == samples.wet_pipes(map, positions)
  expect bypasses_meter(map, positions) == samples.mixes_with_neighbor(map, positions)
}
