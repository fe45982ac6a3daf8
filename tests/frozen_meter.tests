// A meter that doesn't answer a valve, when it should have, rules nothing out.

import random
import /src/samples
import /src/suspects { Area }
import ./answers { near_street }
import ./timeline { Timeline }

test "a frozen meter doesn't name a sound street" {
  var night =
    Timeline.new(samples.line(4, limit: 3600), leaking_pipe: 3, repeats_steps: each(false, true))
  night.shown_flow = 1200
  expect night.finish() == (1140, :inconclusive) and night.times_ordered(1, :shut) == [60, 420, 780]
  expect night.session.suspects() == [Area { pipes: [0, 1, 2, 3], leak: 1000, was_isolated: false }]
}

test "a true one still clears streets whose drop is only their use" {
  var night = Timeline.new(samples.line(4, limit: 3600), leaking_pipe: 0)
  expect night.finish() == (780, :narrowed)
  expect night.session.suspects() == [near_street]
}

test "a take shows nothing only if the flow is just the same, and the least use is over the band" {
  (night_use, use_margin, flow, shows_nothing) = each(
    (61, 0, 1120, true),
    (60, 0, 1120, false),
    (71, 10, 1120, true),
    (71, 11, 1120, false),
    (61, 0, 1119, false),
    (61, 0, 1121, false),
    (61, 0, 1100, false),
  )

  var map = samples.line(2, limit: 3600)
  (map.pipes[1].night_use, map.pipes[1].use_margin) = (night_use, use_margin)
  var night = Timeline.starting_at(map, 1100)
  night.take_step(flow, afterward: 1120)
  expect night.session.suspects()[0].pipes == if shows_nothing { [0, 1] } else { [0] }
}

test "a second take that looks frozen leaves its pair showing nothing" {
  var map = samples.line(2, limit: 7200)
  map.pipes[1].night_use = 100
  var night = Timeline.starting_at(map, 1150, repeats_steps: true)
  for _ in 0..3 {
    for flow in [1050, 1150] { night.take_step(flow) }
  }

  expect night.instruction == :done(:inconclusive) and night.session.suspects()[0].pipes == [0, 1]
}

test "whenever the meter freezes, only the leak's area is named, if every pipe's use would show" (
  seed: u32,
) {
  var rng = random.new(seed)
  var map = samples.random_map(edit rng)
  for edit pipe in map.pipes {
    pipe.use_margin = rng.below(20)
    pipe.night_use = 61 + pipe.use_margin + rng.below(100)
  }

  leaking_pipe = rng.below(map.pipes.size)
  var night = Timeline.new(map, leaking_pipe, repeats_steps: each(false, true))
  night.run_to(rng.below(1000))
  night.shown_flow = night.true_flow()
  shows_whole_flow = night.positions == map.original_positions()
  _ = night.finish()

  // A flow that freezes while streets are off looks like a fall in use, which can hide the leak.
  expect night.session.suspects().all(area => area.pipes.has(leaking_pipe))
  expect night.session.suspects().size == 1 or not shows_whole_flow
}
