import ./samples

test "a sound map is accepted" { expect District.new(samples.ring(3)) succeeds }

test "a map needs an inlet" {
  expect District.new(PipeMap { junctions: [], pipes: [], valves: [], streets: [] }) fails :no_inlet
}

test "a pipe's numbers have to be in range" {
  var map = samples.line(3)
  match each(0..6) {
    0 => map.pipes[1].from = each(-1, 6)
    1 => map.pipes[1].to = each(-1, 6)
    2 => map.pipes[1].street = each(-1, 3)
    3 => map.pipes[1].length = each(0, 1_000_000_001)
    4 => map.pipes[1].night_use = each(-1, 1_000_000_001)
    else => map.pipes[1].use_margin = each(-1, 1_000_000_001)
  }

  expect District.new(map) fails :bad_pipe(1)
}

test "so do a valve's" {
  var map = samples.line(3)
  if each(true, false) { map.valves[1].from = each(-1, 6) } else { map.valves[1].to = each(-1, 6) }
  expect District.new(map) fails :bad_valve(1)
}

test "so does an outage limit" {
  var map = samples.line(3)
  map.streets[2].outage_limit = each(-1, Int.max_value())
  expect District.new(map) fails :bad_street(2)
}

test "every pipe has to have water at the start, and only through the meter" {
  var map = samples.line(3)
  map.valves[1].original = :shut
  expect District.new(map) fails :unfed_pipe(2)
  map.junctions[5] = :boundary
  expect District.new(map) fails :open_boundary
}

// The real limit takes nine billion pipes.
test "margins that add up to too much are blamed on the pipe that takes them over" {
  var map = samples.line(3)
  for edit pipe in map.pipes { pipe.use_margin = 10 }
  expect margins_pass(map, 30) is none
  expect margins_pass(map, each(20, 29)) == 2 and margins_pass(map, 9) == 0
}
