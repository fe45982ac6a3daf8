// Whole nights on random districts. Besides what each test expects, `Simulation.run` checks the
// rules that always have to hold.

import random
import /src/pipe_map { PipeMap, Position }
import /src/samples
import /src/settings { usual_settings }
import ./simulation { Draw, HiddenDraw, Simulation, leak_size }

// The pipes that no set of valves can tell from this one without cutting off a protected customer.
fn inseparable_from(map: PipeMap, pipe: Int) -> List<Int> {
  var pipes = List.filled_by(map.pipes.size, p => Int(p))
  for bits in 0..1 << map.valves.size {
    positions = List.filled_by(map.valves.size, v => {
      if ((bits >> v) & 1) == 1 { Position.shut } else { map.valves[v].original }
    })

    is_wet = samples.wet_pipes(map, positions)
    if any p, other in map.pipes { other.is_protected and not is_wet[p] } { continue }
    pipes.retain(p => is_wet[p] == is_wet[pipe])
  }

  pipes
}

test "given time, a leak is narrowed as far as any valves could narrow it" (seed: u32) {
  var rng = random.new(seed)
  map = samples.random_map(edit rng)
  leaking = rng.below(map.pipes.size)
  var night = Simulation.new(map, rng, [leaking])
  expect night.run() == :narrowed
  expect night.session.suspects().map(area => area.pipes) == [inseparable_from(map, leaking)]
  expect (night.session.suspects()[0].leak - leak_size).abs() < 100
}

test "it's narrowed as far if night use is misjudged, and the meter drifts all night" (seed: u32) {
  var rng = random.new(seed)
  map = samples.random_map(edit rng)
  leaking = rng.below(map.pipes.size)
  var night = Simulation.new(map, rng, [leaking])
  night.misjudge_use()
  night.meter_drift = night.rng.below(401) - 200
  expect night.run() == :narrowed
  expect night.session.suspects().map(area => area.pipes) == [inseparable_from(map, leaking)]
}

test "a drift of several times the telling drop doesn't start the search again" {
  var night = Simulation.new(samples.line(32), random.new(1), [each(0, 13, 31)])
  night.meter_drift = each(-600, 600)
  expect night.run() == :narrowed and night.now >= 2400
  expect night.session.suspects().map(area => area.pipes) == [night.leaking_pipes]
  expect night.order_count == 10  // That's five steps, each of which halves the suspects.
}

test "a loss that fades away during the test isn't pinned on a street" {
  // Nothing leaks. A tank in the first street is filling ever more slowly.
  var night = Simulation.new(samples.line(32), random.new(1), [])
  (night.use_errors[0], night.use_drifts[0]) = (500, -600)
  expect night.run() == :inconclusive
}

test "no leak is lost if night use is misjudged, and one street's use drifts" (seed: u32) {
  var rng = random.new(seed)
  map = samples.random_map(edit rng)
  leaking = List.filled_by(1 + rng.below(3), _ => Int(rng.below(map.pipes.size)))
  var night = Simulation.new(map, rng, leaking)
  night.misjudge_use()
  night.use_drifts[night.rng.below(map.pipes.size)] = night.rng.below(401) - 200
  _ = night.run()
}

test "a change in use that the meter shows between steps doesn't mislead the search" (seed: u32) {
  var rng = random.new(seed)
  map = if rng.below(2) == 0 { samples.random_map(edit rng) } else { samples.ring(8) }
  leaking = rng.below(map.pipes.size)
  var night = Simulation.new(map, rng, [leaking])
  size = if night.rng.below(2) == 0 { leak_size } else { 300 + night.rng.below(3000) }

  // It lasts long enough to settle at rest, and ends before the search would start again.
  night.draw = Draw {
    flow: if night.rng.below(2) == 0 { size } else { -size },
    from: 91 + night.rng.below(2000),
    rest_left: 180 + night.rng.below(180),
  }

  expect night.run() == :narrowed
  expect night.session.suspects().map(area => area.pipes) == [inseparable_from(map, leaking)]
}

test "if steps are repeated, nor does a draw of any size within any one take" (seed: u32) {
  var rng = random.new(seed)
  map = if rng.below(2) == 0 { samples.random_map(edit rng) } else { samples.ring(8) }
  leaking = rng.below(map.pipes.size)
  var night = Simulation.new(map, rng, [leaking], repeats_steps: true)
  night.hidden_draw = HiddenDraw {
    flow: if night.rng.below(2) == 0 { leak_size } else { night.rng.below(3000) },
    take_number: 1 + night.rng.below(4),
  }

  expect night.run() == :narrowed
  expect night.session.suspects().map(area => area.pipes) == [inseparable_from(map, leaking)]
}

test "given time, draws that are paused for don't mislead, and only cost the steps they drop" (
  seed: u32,
) {
  var rng = random.new(seed)
  map = if rng.below(2) == 0 {
    samples.random_map(edit rng)
  } else {
    samples.ring(8, limit: 1_000_000)
  }

  leaking = rng.below(map.pipes.size)
  var night = Simulation.new(map, rng, [leaking], repeats_steps: each(false, true))
  var quiet = copy night
  night.add_known_draws(5)
  expect night.run() == :narrowed and quiet.run() == :narrowed
  expect night.session.suspects().map(area => area.pipes) == [inseparable_from(map, leaking)]

  // A take that left the leak running is dropped, with any first take of the same valves.
  var kept = List<List<Position>>(), lost_orders = 0
  for each_take in night.takes {
    kept.push(each_take.positions)
    if each_take.was_paused and samples.wet_pipes(map, each_take.positions)[leaking] {
      shut_count = each_take.positions.count(position => position == :shut)
        - map.valves.count(valve => valve.original == :shut)
      lost_orders += 2 * shut_count * kept.count(positions => positions == each_take.positions)
      kept.retain(positions => positions != each_take.positions)
    }
  }

  expect kept == quiet.takes.map(each_take => each_take.positions)
  expect night.order_count == quiet.order_count + lost_orders
}

test "with use within its margins, a lone leak stays the only suspect area all night" (seed: u32) {
  var rng = random.new(seed)
  var map = if rng.below(2) == 0 { samples.random_map(edit rng) } else { samples.ring(8) }
  for edit pipe in map.pipes { pipe.use_margin = rng.below(pipe.night_use + 1) }

  // The ends of a margin are the likeliest to mislead, and so is a loss that's only just sure.
  var errors = List<Int>()
  for pipe in map.pipes { errors.push(pipe.use_margin * (rng.below(3) - 1)) }
  least = usual_settings().telling_drop + map.pipes.sum(pipe => pipe.use_margin) - errors.sum()
  leak = least + rng.below(2) * rng.below(3000)
  leaking = rng.below(map.pipes.size)
  var night = Simulation.new(map, rng, [leaking], repeats_steps: each(false, true))
  (night.use_errors, night.leak, night.meter_noise) = (errors, leak, 0)

  while night.follow_instruction() is none {
    expect night.session.suspects() is [area] and area.pipes.has(leaking)
  }

  expect night.run() is :narrowed | :inconclusive
  expect night.session.suspects() is [area] and (area.leak - leak).abs() <= area.margin
}

test "on 60 streets whose use is 20% out, margins find the leak in as few steps as ever" {
  var map = samples.line(60)
  for edit pipe in map.pipes { pipe.use_margin = 10 }
  var night = Simulation.new(map, random.new(1), [each(0, 23, 59)])
  night.use_errors = List.filled(60, each(-10, 10))
  expect night.run() == :narrowed and night.take_count <= 6
  expect night.session.suspects().map(area => area.pipes) == [night.leaking_pipes]
}

// A night with short limits, several leaks, and perhaps a silent meter or an early stop.
fn hard_night(seed: u32) -> Simulation {
  var rng = random.new(seed)
  var map = samples.random_map(edit rng)
  for edit street in map.streets { street.outage_limit = 400 + rng.below(2000) }
  leaking = List.filled_by(1 + rng.below(3), _ => Int(rng.below(map.pipes.size)))

  var night = Simulation.new(map, rng, leaking, repeats_steps: each(false, true))
  silent_from = night.rng.below(2000)
  night.silence = (silent_from, silent_from + night.rng.below(2) * night.rng.below(3000))
  if night.rng.below(4) == 0 { night.stop_at = night.rng.below(3000) }
  night
}

test "the rules hold with short limits, stuck valves, a silent meter and several leaks" (
  seed: u32,
) {
  var night = hard_night(seed)
  night.seize_valves()
  _ = night.run()
  expect night.excused == 0
}

test "a late crew takes a street past its limit by no more than its own lateness" (seed: u32) {
  var night = hard_night(seed)
  night.seize_valves()
  night.is_tardy = true
  _ = night.run()
}

test "after a wrong valve, a street is past its limit only for as long as reopening takes" (
  seed: u32,
) {
  var night = hard_night(seed)
  (night.is_tardy, night.mistakes_left) = (night.rng.below(2) == 0, 3)
  _ = night.run()
}

test "the rules hold through pauses, for a prompt crew or a late and careless one" (seed: u32) {
  var night = hard_night(seed)
  night.add_known_draws(3)
  if night.rng.below(2) == 0 { night.seize_valves() } else { night.mistakes_left = 3 }
  night.is_tardy = night.rng.below(2) == 0
  _ = night.run()
}

test "what the meter says in a pause makes no difference to the night" (seed: u32) {
  var night = hard_night(seed)
  night.add_known_draws(3)
  var quiet = copy night
  for edit draw in quiet.known_draws { draw.flow = 0 }
  expect night.run() == quiet.run() and night.now == quiet.now
  expect night.session.suspects() == quiet.session.suspects()
  expect night.session.set_aside() == quiet.session.set_aside()
}

test "given time, a late and careless crew narrows a leak as far as any other" (seed: u32) {
  var rng = random.new(seed)
  map = samples.random_map(edit rng)
  leaking = rng.below(map.pipes.size)
  var night = Simulation.new(map, rng, [leaking])
  (night.is_tardy, night.mistakes_left) = (true, 5)
  expect night.run() == :narrowed
  expect night.session.suspects().map(area => area.pipes) == [inseparable_from(map, leaking)]
}

test "two leaks in a line are both found" {
  (first, second) = (each(0..4), each(4..8))
  var night = Simulation.new(samples.line(8), random.new(1), [first, second])
  expect night.run() == :narrowed
  expect night.session.suspects().map(area => area.pipes).sorted() == [[first], [second]]
}

test "a sound district is left alone" (seed: u32) {
  var night = Simulation.new(samples.ring(6), random.new(seed), [])
  night.misjudge_use()
  expect night.run() == :no_leak and night.now == 90
}
