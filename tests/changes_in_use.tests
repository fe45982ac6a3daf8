// A lasting change in use doesn't wipe out what the steps have shown.

import /src/samples
import /src/suspects { Area }
import ./answers { near_street }
import ./timeline { Timeline }

fn streets(from: Int, to: Int) -> List<Int> { List.filled_by(to - from + 1, p => from + p) }

test "the last confirmed suspects outlast a search that starts again" {
  var night = Timeline.new(samples.line(16, limit: 3600), leaking_pipe: 11)
  night.run_to(420)
  expect night.session.last_confirmed() == []
  for time in [421, 780] {
    night.run_to(time)
    expect night.session.last_confirmed()
      == [Area { pipes: streets(8, 15), leak: 1000, was_isolated: true }]
  }

  quarter = Area { pipes: streets(8, 11), leak: 1000, was_isolated: false }
  whole = Area { pipes: streets(0, 15), leak: 1200, was_isolated: false }
  night.run_to(781)
  expect night.session.last_confirmed() == [quarter]
  night.run_to(1100)
  night.extra_use = 200
  night.run_to(1620)
  expect night.session.suspects() == [quarter]
  night.run_to(1621)
  expect night.session.suspects() == [whole]
  night.run_to(1800)
  night.stop()
  expect night.finish() == (1860, :stopped)
  expect night.session.suspects() == [whole] and night.session.last_confirmed() == [quarter]
}

test "so do those of two leaks" {
  var night = Timeline.new(samples.line(4, limit: 3600), leaking_pipe: 3)
  night.leaks[0] = 600
  confirmed = [
    Area { pipes: [3], leak: 1000, was_isolated: true },
    Area { pipes: [0, 1], leak: 600, was_isolated: false },
  ]

  whole = Area { pipes: streets(0, 3), leak: 1900, was_isolated: false }
  night.run_to(780)
  expect night.session.last_confirmed() != confirmed
  for time in 781..=1800 {
    night.run_to(time)
    if time == 800 { night.extra_use = 300 }
    expect night.session.last_confirmed() == confirmed
    expect night.session.suspects() == if time <= 1680 { confirmed } else { [whole] }
  }

  night.stop()
  expect night.finish() == (1860, :stopped)
  expect night.session.suspects() == [whole] and night.session.last_confirmed() == confirmed
}

test "a first take confirms nothing" {
  var night = Timeline.new(samples.line(2, limit: 3600), leaking_pipe: 0, repeats_steps: true)
  night.run_to(780)
  expect night.times_ordered(0, :shut) == [60, 420] and night.session.last_confirmed() == []
  expect night.finish() == (780, :narrowed)
  expect night.session.last_confirmed() == [near_street]
}

// Of four streets, the last leaks 400 l/h. The first uses 400, until that falls by 300.
fn with_fall_at(time: Int) -> Timeline {
  var map = samples.line(4, limit: 3600)
  map.pipes[0].night_use = 400
  var night = Timeline.new(map, leaking_pipe: 3, leak: 400)
  night.run_to(time)
  night.extra_use = -300
  night
}

test "a fall in use doesn't clear a leak that a step has confirmed" {
  far_half = Area { pipes: [2, 3], leak: 400, was_isolated: true }
  var night = with_fall_at(500)
  expect night.session.suspects() == [far_half]
  expect night.finish() == (1320, :inconclusive)
  expect night.session.suspects() == [far_half] and night.session.last_confirmed() == [far_half]
}

test "before any step has counted, it still starts the search again" {
  var night = with_fall_at(200)
  expect night.finish() == (990, :no_leak)
  expect night.session.suspects() == [] and night.session.last_confirmed() == []
}

type Time = Int where 421 <= it <= 1500
type Change = Int where -2000 <= it <= 2000

test "once a step has counted, no lasting change in use loses the leak" (
  from: Time,
  change: Change,
) {
  var map = samples.line(16, limit: 3600)
  for edit pipe in map.pipes { pipe.use_margin = 10 }
  var night = Timeline.new(map, leaking_pipe: 11)
  night.run_to(from)
  night.extra_use = change
  expect night.finish().1 is :narrowed | :inconclusive
  for areas in [night.session.suspects(), night.session.last_confirmed()] {
    expect areas.any(area => area.pipes.has(11))
  }
}
