// A flow settles as soon as the latest readings agree, whatever came before them.

import /src/samples
import /src/site { Order }
import /src/suspects { Area }
import ./answers { both_streets, far_street }
import ./timeline { Timeline }

// Has the meter show each of these flows in turn, from a time on, and then stay at the last.
fn Timeline.show(edit self, from: Int, flows: [Int]) {
  for at, flow in flows {
    @run_to(from + 30 * at)
    @shown_flow = flow
  }
}

test "a step is read at the tail of a falling flow" {
  var night = Timeline.new(samples.line(2, limit: 540), leaking_pipe: 1)
  night.turn_time = 180
  night.show(from: 270, [600, 290, 150, 100, 70, 55])
  night.run_to(600)
  night.shown_flow = none
  expect night.times_ordered(0, :open) == [420] and night.finish() == (720, :narrowed)
  expect night.session.suspects() == [Area { ..far_street, leak: 973 }]
}

test "the search begins on a flow that goes round in a cycle" {
  var night = Timeline.new(samples.line(2, limit: 3600), leaking_pipe: 1)
  night.show(from: 0, [1050, 1100, 1150, 1150])
  night.run_to(91)
  expect night.orders == [(90, Order { valve: 0, position: :shut, due: 270 })]
  expect night.session.suspects() == [Area { ..both_streets, leak: 1025 }]
}
