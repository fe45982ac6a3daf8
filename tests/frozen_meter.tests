// A meter that doesn't answer a valve, when it should have, rules nothing out.

import random
import /src/samples
import /src/suspects { Area }
import ./timeline { Timeline, line }

test "a frozen meter doesn't name a sound street" {
  var night = Timeline.new(line(4), leaking_pipe: 3, repeats_steps: each(false, true))
  night.shown_flow = 1200
  expect night.finish() == (1140, :inconclusive) and night.times_ordered(1, :shut) == [60, 420, 780]
  expect night.session.suspects() == [Area { pipes: [0, 1, 2, 3], leak: 1000, was_isolated: false }]
}

test "a true one still clears streets whose drop is only their use" {
  var night = Timeline.new(line(4), leaking_pipe: 0)
  expect night.finish() == (780, :narrowed)
  expect night.session.suspects() == [Area { pipes: [0], leak: 1000, was_isolated: false }]
}

test "whenever the meter freezes, only the leak's area is named, if every pipe's use would show" (
  seed: u32,
) {
  var rng = random.new(seed)
  var map = samples.random_map(edit rng)
  for edit pipe in map.pipes {
    pipe.use_margin = rng.below(20)
    pipe.night_use = 61 + pipe.use_margin + rng.below(100)
  }

  leaking_pipe = rng.below(map.pipes.size)
  var night = Timeline.new(map, leaking_pipe, repeats_steps: each(false, true))
  night.run_to(rng.below(1000))
  night.shown_flow = night.true_flow()
  shows_whole_flow = night.positions == map.original_positions()
  _ = night.finish()

  // A flow that freezes while streets are off looks like a fall in use, which can hide the leak.
  expect night.session.suspects().all(area => area.pipes.has(leaking_pipe))
  expect night.session.suspects().size == 1 or not shows_whole_flow
}
