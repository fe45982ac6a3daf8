// Night use is only an estimate, so each loss has a margin, and some areas are only set aside.

import /src/pipe_map { PipeMap }
import /src/samples
import /src/suspects { Area }
import ./prompt_crew { Crew }

// Streets in a row, which each use 1,000 l/h. A third is twice as long, so V1 is shut first.
fn line(count: Size, margin: Int = 200) -> PipeMap {
  var map = samples.line(count)
  for edit pipe in map.pipes { (pipe.night_use, pipe.use_margin) = (1000, margin) }
  if count == 3 { map.pipes[2].length = 200 }
  map
}

fn area(pipes: [Int], leak: Int, margin: Int) -> Area {
  Area { pipes, leak, was_isolated: false, margin }
}

test "a district is searched only if its loss is sure" {
  var crew = Crew.starting_at(line(2), 2600)
  expect crew.session.suspects() == [area([0, 1], 600, 400)] and crew.session.set_aside() == []
  crew.turn(:shut)
}

test "one that's neither sure nor clear is set aside whole" {
  (flow, leak) = each((2599, 599), (1800, -200))
  var crew = Crew.starting_at(line(2), flow)
  expect crew.next() == :done(:within_margin)
  expect crew.session.suspects() == [] and crew.session.set_aside() == [area([0, 1], leak, 400)]
}

test "a clear one has no leak" {
  var crew = Crew.starting_at(line(2), each(1799, 1401))
  expect crew.next() == :done(:no_leak)
  expect crew.session.suspects() == [] and crew.session.set_aside() == []
}

test "a flow is too low only if the margin can't account for it" {
  var crew = Crew.starting_at(line(2), 1400)
  expect crew.next() == :done(:flow_too_low)
  expect crew.session.suspects() == [area([0, 1], 0, 0)] and crew.session.set_aside() == []
}
