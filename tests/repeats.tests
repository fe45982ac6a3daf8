// With `repeats_steps`, a step is taken twice, since a short draw may have hidden its drop.

import /src/pipe_map { PipeMap }
import /src/samples
import /src/suspects { Area }
import ./answers { both_streets, far_street, near_street, shut }
import ./timeline { Timeline }

// The line runs: inlet, street 0, V0, street 1.
const two_streets = samples.line(2, limit: 3600)

fn with_repeats(map: PipeMap) -> Timeline { Timeline.starting_at(map, 1100, repeats_steps: true) }

test "a draw that hides all or part of one take's drop doesn't clear the leaking street" {
  (first, second) = each((1050, 50), (650, 50))
  var night = with_repeats(two_streets)
  night.take_step(first)
  expect night.session.suspects() == [both_streets]
  night.take_step(second)
  expect night.instruction == :done(:narrowed) and night.session.suspects() == [far_street]
}

test "a step that stops the whole leak isn't repeated, nor is any without the setting" {
  (repeats_steps, flow, suspect) = each((true, 50, far_street), (false, 1050, near_street))
  var night = Timeline.starting_at(two_streets, 1100, repeats_steps)
  night.take_step(flow)
  expect night.instruction == :done(:narrowed) and night.session.suspects() == [suspect]
}

test "two takes without a drop clear the street" {
  var night = with_repeats(two_streets)
  for _ in 0..2 { night.take_step(1050) }
  expect night.instruction == :done(:narrowed) and night.session.suspects() == [near_street]
}

test "the larger drop is believed, whichever take it's from" {
  var night = with_repeats(two_streets)
  for flow in each([650, 1050], [1050, 650]) { night.take_step(flow) }
  expect night.instruction == :done(:narrowed)
  expect night.session.suspects()
    == [Area { ..near_street, leak: 600 }, Area { ..far_street, leak: 400 }]
}

test "each take's drop is from the flows at rest on either side of it" {
  var night = with_repeats(two_streets)
  night.take_step(1100, afterward: 1200)
  night.take_step(200, afterward: 1300)
  expect night.session.suspects() == [far_street]
}

test "a second take needs as much time as any step, and without it nothing is ruled out" {
  // The first take uses 480 seconds, and a step is allowed 540.
  limit = each(540, 1019, 1020)
  var night = with_repeats(samples.line(2, limit))
  night.turn_time = 180
  night.take_step(1050)
  if limit == 1020 { night.take_step(1050) }
  expect night.instruction == :done(:narrowed)
  expect night.session.suspects() == [if limit == 1020 { near_street } else { both_streets }]
}

test "one of two valves needs time for both, but only from the streets that it cuts off" {
  // The first take uses 240 seconds, and a step of two valves is allowed 900.
  var map = samples.ring(2)
  limit = each(1139, 1140)
  (map.streets[0].outage_limit, map.streets[1].outage_limit) = (0, limit)
  var night = Timeline.new(map, leaking_pipe: 0, repeats_steps: true)
  night.run_to(541)
  expect night.session.seconds_off() == [0, 240]
  expect night.instruction == if limit == 1140 { shut(0, due: 720) } else { :done(:narrowed) }
}

test "three steps in a row with no time for their second takes end the test" {
  map = samples.streets(5, [(0, 1), (0, 2), (0, 3), (0, 4)], limit: 540)
  var night = with_repeats(map)
  for valve in 0..3 { night.take_step(1050, valve: valve) }
  expect night.instruction == :done(:inconclusive) and night.session.suspects()[0].pipes.size == 5
}

test "a first take that shows nothing isn't repeated, but counts as a step that showed nothing" {
  var night = with_repeats(two_streets)
  for _ in 0..3 { night.take_step(1500) }
  expect night.instruction == :done(:inconclusive)
}

type Failure = flow_rises | meter_is_silent | draw_is_seen

test "a pair whose second take shows nothing counts as one such step" {
  failure = each(Failure.all)
  var night = with_repeats(samples.line(2, limit: 7200))
  for _ in 0..3 {
    night.take_step(1050)
    match failure {
      :flow_rises => night.take_step(1500)
      :meter_is_silent => {
        night.turn(:shut)
        night.next_reading += 660
        night.run_to(night.now + 601)
        night.turn(:open)
        night.watch(1100)
      }
      :draw_is_seen => {
        night.take_step(1050, afterward: 2100)
        night.watch(1100)
      }
    }

    expect night.session.suspects() == [both_streets]
  }

  expect night.instruction == :done(:inconclusive)
}

test "a wrong turn drops both takes, before the second or after it" {
  // The first take is confirmed at 420, and the second is reopened at 660.
  var night = Timeline.new(two_streets, leaking_pipe: 0, repeats_steps: true)
  night.run_to_next_at(each(420, 660))
  night.report_turned(0, :shut)
  night.turn(:open)
  night.watch(1100)
  night.take_step(1050)
  expect night.session.suspects() == [both_streets]
  night.take_step(1050)
  expect night.session.suspects() == [near_street]
}

test "so does a flow that doesn't come back" {
  var night = with_repeats(two_streets)
  night.take_step(1050)
  night.take_step(1050, afterward: 1600)
  night.watch(1600, last: night.now + 540)
  night.take_step(1550, afterward: 1600)
  expect night.session.suspects() == [Area { ..both_streets, leak: 1500 }]
}

test "there's no second take after a stop" {
  var night = Timeline.new(two_streets, leaking_pipe: 0, repeats_steps: true)
  night.run_to_next_at(420)
  night.stop()
  expect night.instruction == :done(:stopped) and night.session.suspects() == [both_streets]
}
