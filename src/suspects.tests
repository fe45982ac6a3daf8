import ./samples

// Returns none if the step shows nothing. These maps have no margins, so nothing is left open.
fn suspects_after(map: PipeMap, areas: [Area], is_fed: [Bool], drop: Int) -> List<Area>? {
  verdict = divide(map, areas, is_fed, drop, telling_drop: 200)
  expect verdict is :shows_nothing | :divided(Division { set_aside: [], .. })
  if verdict is :divided(left) { left.suspects } else { none }
}

// Isolates the last two of four pipes, which have 1000 l/h of leaks and use 50 l/h each.
fn after_drop(drop: Int) -> List<Area>? {
  map = samples.line(4)
  suspects_after(map, [whole_district(map, 1000)], [true, true, false, false], drop)
}

test "a drop of the whole leak puts it among the isolated pipes" {
  expect after_drop(1100) == [Area { pipes: [2, 3], leak: 1000, was_isolated: true }]
}

test "a drop that's only night use rules them out" {
  expect after_drop(each(100, 299)) == [Area { pipes: [0, 1], leak: 1000, was_isolated: false }]
}

test "a drop of part of the leak means that both sides leak" {
  expect after_drop(300) == [
    Area { pipes: [0, 1], leak: 800, was_isolated: false },
    Area { pipes: [2, 3], leak: 200, was_isolated: true },
  ]
}

test "a rise, or a drop of more than there is to lose, shows nothing" {
  expect after_drop(each(-100, 1300)) is none
  expect after_drop(each(-99, 1299)) is not none
}

test "a step stops the whole leak only if it leaves about nothing for the rest to lose" {
  map = samples.line(4)
  (drop, stopped) =
    each((900, Stopped.too_little), (901, :whole_leak), (1299, :whole_leak), (1300, :too_much))
  expect how_much_stopped(map, [whole_district(map, 1000)], [true, true, false, false], drop, 200)
    == stopped
}

test "another area's leak is allowed for when it's isolated too" {
  near = Area { pipes: [0, 1], leak: 900, was_isolated: false }
  far = Area { pipes: [2, 3], leak: 500, was_isolated: true }
  expect suspects_after(samples.line(4), [near, far], [true, false, false, false], 650)
    == [Area { ..near, pipes: [0] }, far]
}

test "a small error in each of many steps doesn't wear a leak away" {
  map = samples.line(40)
  var areas: List<Area> = [whole_district(map, 1000)]
  for fed in reverse 1..40 {
    drop = 50 * (40 - fed) + 30
    areas = suspects_after(map, areas, List.filled_by(40, p => p < fed), drop) else panic("a miss")
    expect areas.size == 1
  }

  expect areas == [Area { pipes: [0], leak: 1000, was_isolated: false }]
}

test "a loss that has been seen stays suspect, even if neither side has enough of it to tell" {
  map = samples.line(2)
  expect suspects_after(map, [whole_district(map, 300)], [true, false], 200)
    == [Area { pipes: [0], leak: 300, was_isolated: false }]
}

test "a step that divides no area, or two, shows nothing" {
  near = Area { pipes: [0, 1], leak: 900, was_isolated: false }
  far = Area { pipes: [2, 3], leak: 500, was_isolated: true }
  is_fed = each([true, true, true, true], [true, true, false, false], [true, false, true, false])
  expect suspects_after(samples.line(4), [near, far], is_fed, each(0, 600)) is none
}
