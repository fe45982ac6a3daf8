// With `repeats_steps`, a step is taken twice, since a short draw may have hidden its drop.

import /src/pipe_map { PipeMap }
import /src/samples
import /src/suspects { Area }
import ./answers { both_streets, far_street, near_street }
import ./prompt_crew { Crew }

// The line runs: inlet, street 0, V0, street 1.
const two_streets = samples.line(2, limit: 3600)

fn Crew.new(map: PipeMap, repeats_steps: Bool = true) -> Crew {
  Crew.starting_at(map, 1100, repeats_steps)
}

test "a draw that hides all or part of one take's drop doesn't clear the leaking street" {
  (first, second) = each((1050, 50), (650, 50))
  var crew = Crew.new(two_streets)
  crew.take_step(first)
  expect crew.session.suspects() == [both_streets]
  crew.take_step(second)
  expect crew.next() == :done(:narrowed) and crew.session.suspects() == [far_street]
}

test "a step that stops the whole leak isn't repeated, nor is any without the setting" {
  (repeats_steps, flow, suspect) = each((true, 50, far_street), (false, 1050, near_street))
  var crew = Crew.new(two_streets, repeats_steps)
  crew.take_step(flow)
  expect crew.next() == :done(:narrowed) and crew.session.suspects() == [suspect]
}

test "two takes without a drop clear the street" {
  var crew = Crew.new(two_streets)
  for _ in 0..2 { crew.take_step(1050) }
  expect crew.next() == :done(:narrowed) and crew.session.suspects() == [near_street]
}

test "the larger drop is believed, whichever take it's from" {
  var crew = Crew.new(two_streets)
  for flow in each([650, 1050], [1050, 650]) { crew.take_step(flow) }
  expect crew.next() == :done(:narrowed)
  expect crew.session.suspects()
    == [Area { ..near_street, leak: 600 }, Area { ..far_street, leak: 400 }]
}

test "each take's drop is from the flows at rest on either side of it" {
  var crew = Crew.new(two_streets)
  crew.take_step(1100, afterward: 1200)
  crew.take_step(200, afterward: 1300)
  expect crew.session.suspects() == [far_street]
}

test "a second take needs as much time as any step, and without it nothing is ruled out" {
  // The first take uses 480 seconds, and a step is allowed 540.
  limit = each(540, 1019, 1020)
  var crew = Crew.new(samples.line(2, limit))
  crew.take_step(1050)
  if limit == 1020 { crew.take_step(1050) }
  expect crew.next() == :done(:narrowed)
  expect crew.session.suspects() == [if limit == 1020 { near_street } else { both_streets }]
}

test "three steps in a row with no time for their second takes end the test" {
  map = samples.streets(5, [(0, 1), (0, 2), (0, 3), (0, 4)], limit: 540)
  var crew = Crew.new(map)
  for valve in 0..3 { crew.take_step(1050, valve: valve) }
  expect crew.next() == :done(:inconclusive) and crew.session.suspects()[0].pipes.size == 5
}

test "a first take that shows nothing isn't repeated, but counts as a step that showed nothing" {
  var crew = Crew.new(two_streets)
  for _ in 0..3 { crew.take_step(1500) }
  expect crew.next() == :done(:inconclusive)
}

type Failure = flow_rises | meter_is_silent | draw_is_seen

test "a pair whose second take shows nothing counts as one such step" {
  failure = each(Failure.all)
  var crew = Crew.new(samples.line(2, limit: 7200))
  for _ in 0..3 {
    crew.take_step(1050)
    match failure {
      :flow_rises => crew.take_step(1500)
      :meter_is_silent => {
        crew.turn(:shut)
        crew.now += 600
        crew.turn(:open)
      }
      :draw_is_seen => crew.take_step(1050, afterward: 2100)
    }

    crew.watch(1100)
    expect crew.session.suspects() == [both_streets]
  }

  expect crew.next() == :done(:inconclusive)
}

test "a wrong turn drops both takes, before the second or after it" {
  var crew = Crew.new(two_streets)
  crew.take_step(1050)
  if each(false, true) {
    crew.turn(:shut)
    crew.watch(1050)
    crew.turn(:open)
  }

  crew.session.report_turned(crew.now, 0, :shut)
  crew.turn(:open)
  crew.watch(1100)
  crew.take_step(1050)
  expect crew.session.suspects() == [both_streets]
  crew.take_step(1050)
  expect crew.session.suspects() == [near_street]
}

test "so does a flow that doesn't come back" {
  var crew = Crew.new(two_streets)
  crew.take_step(1050)
  crew.take_step(1050, afterward: 1600)
  for _ in 0..5 { crew.watch(1600) }
  crew.take_step(1550, afterward: 1600)
  expect crew.session.suspects() == [Area { ..both_streets, leak: 1500 }]
}

test "there's no second take after a stop" {
  var crew = Crew.new(two_streets)
  crew.take_step(1050)
  crew.session.stop()
  expect crew.next() == :done(:stopped) and crew.session.suspects() == [both_streets]
}
