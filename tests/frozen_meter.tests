// A meter that doesn't answer a valve, when it should have, rules nothing out.

import /src/suspects { Area }
import ./timeline { Timeline, line }

test "a frozen meter doesn't name a sound street" {
  var night = Timeline.new(line(4), leaking_pipe: 3, repeats_steps: each(false, true))
  night.shown_flow = 1200
  expect night.finish() == (1140, :inconclusive) and night.times_ordered(1, :shut) == [60, 420, 780]
  expect night.session.suspects() == [Area { pipes: [0, 1, 2, 3], leak: 1000, was_isolated: false }]
}

test "a true one still clears streets whose drop is only their use" {
  var night = Timeline.new(line(4), leaking_pipe: 0)
  expect night.finish() == (780, :narrowed)
  expect night.session.suspects() == [Area { pipes: [0], leak: 1000, was_isolated: false }]
}
