import ./samples

test "valves divide a line into sections" {
  map = samples.line(2)
  expect sections_of(map, Valves.new(map)) == [
    Section { pipes: [0], gates: [Gate { valve: 0, neighbor: 1 }], has_inlet: true },
    Section { pipes: [1], gates: [Gate { valve: 0, neighbor: 0 }] },
  ]
}

test "a valve that's stuck open joins its sides, and one that's shut is no way through" {
  map = samples.ring(3)
  var valves = Valves.new(map)
  valves.record(1, :stuck(:open))
  valves.record(2, :stuck(:shut))
  sections = sections_of(map, valves)
  expect sections.size == 2
  expect sections[1] == Section { pipes: [1, 2], gates: [Gate { valve: 0, neighbor: 0 }] }
}
