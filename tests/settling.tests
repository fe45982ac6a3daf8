// A flow settles as soon as the latest readings agree, whatever came before them.

import /src/samples
import /src/settings { Settings, usual_settings }
import /src/suspects { Area }
import ./answers { both_streets, far_street, shut }
import ./timeline { Timeline }

test "a step is read at the tail of a falling flow" {
  var night = Timeline.new(samples.line(2, limit: 540), leaking_pipe: 1)
  night.turn_time = 180
  night.show(from: 270, [600, 290, 150, 100, 70, 55])
  night.run_to(600)
  night.shown_flow = none
  expect night.times_ordered(0, :open) == [420] and night.finish() == (720, :narrowed)
  expect night.session.suspects() == [Area { ..far_street, leak: 973 }]
}

test "the search begins on a flow that goes round in a cycle" {
  var night = Timeline.new(samples.line(2, limit: 3600), leaking_pipe: 1)
  night.show(from: 0, [1050, 1100, 1150, 1150])
  night.run_to(91)
  expect night.told == [(0, :wait(60)), (90, shut(0, due: 270))]
  expect night.session.suspects() == [Area { ..both_streets, leak: 1025 }]
}

fn read_every_61_seconds(steady_time: Int) -> Timeline {
  settings = Settings { ..usual_settings(), steady_time }
  var night = Timeline.new(samples.line(2, limit: 3600), leaking_pipe: 1, settings: settings)
  night.reading_interval = 61
  night
}

test "a meter that's read too seldom never settles, and `next` only says to wait" {
  var night = read_every_61_seconds(steady_time: 60)
  night.run_to(3600)
  expect night.told == [(0, :wait(60))] and night.session.next(3600) == :wait(3660)
}

test "a `steady_time` of two of its intervals is enough" {
  var night = read_every_61_seconds(steady_time: 122)
  expect night.finish() == (610, :narrowed) and night.times_ordered(0, :shut) == [122]
  expect night.session.suspects() == [far_street]
}
