// Night use is only an estimate, so each loss has a margin, and some areas are only set aside.

import /src/pipe_map { PipeMap }
import /src/samples
import /src/suspects { Area }
import ./prompt_crew { Crew }
import ./timeline { Timeline }

// Streets in a row, which each use 1,000 l/h. A third is twice as long, so V1 is shut first.
fn busy_streets(count: Size, margin: Int = 200) -> PipeMap {
  var map = samples.line(count, limit: 3600)
  for edit pipe in map.pipes { (pipe.night_use, pipe.use_margin) = (1000, margin) }
  if count == 3 { map.pipes[2].length = 200 }
  map
}

fn area(pipes: [Int], leak: Int, margin: Int) -> Area {
  Area { pipes, leak, was_isolated: false, margin }
}

fn isolated(pipes: [Int], leak: Int, margin: Int) -> Area {
  Area { pipes, leak, was_isolated: true, margin }
}

test "a district is searched only if its loss is sure" {
  var crew = Crew.starting_at(busy_streets(2), 2600)
  expect crew.session.suspects() == [area([0, 1], 600, 400)] and crew.session.set_aside() == []
  crew.turn(:shut)
}

test "one that's neither sure nor clear is set aside whole" {
  (flow, leak) = each((2599, 599), (1800, -200))
  var crew = Crew.starting_at(busy_streets(2), flow)
  expect crew.next() == :done(:within_margin)
  expect crew.session.suspects() == [] and crew.session.set_aside() == [area([0, 1], leak, 400)]
}

test "so is one whose flow is negative, and its level is rounded toward 0" {
  var map = samples.line(2, limit: 3600)
  for edit pipe in map.pipes { (pipe.night_use, pipe.use_margin) = (0, 200) }
  var night = Timeline.new(map, leaking_pipe: 0, leak: 0)
  night.show(from: 0, [-101, -100, -100])
  expect night.finish() == (60, :within_margin)
  expect night.session.set_aside() == [area([0, 1], -100, 400)]
}

test "a clear one has no leak" {
  var crew = Crew.starting_at(busy_streets(2), each(1799, 1401))
  expect crew.next() == :done(:no_leak)
  expect crew.session.suspects() == [] and crew.session.set_aside() == []
}

test "a flow is too low only if the margin can't account for it" {
  var crew = Crew.starting_at(busy_streets(2), 1400)
  expect crew.next() == :done(:flow_too_low)
  expect crew.session.suspects() == [area([0, 1], 0, 0)] and crew.session.set_aside() == []
}

test "a sure drop stops the whole leak, and the rest is set aside if it isn't clear" {
  var crew = Crew.starting_at(busy_streets(2), 3100, repeats_steps: each(false, true))
  crew.take_step(800)
  expect crew.next() == :done(:narrowed) and crew.session.suspects() == [isolated([1], 1300, 200)]
  expect crew.session.set_aside() == [area([0], -200, 600)]
}

test "without margins, that drop is more than there is to lose" {
  var crew = Crew.starting_at(busy_streets(2, margin: 0), 3100)
  for _ in 0..3 { crew.take_step(800) }
  expect crew.next() == :done(:inconclusive)
}

test "if only the rest is sure, it keeps the area's figures" {
  var crew = Crew.starting_at(busy_streets(2), 3900)
  flow = each(2700, 2901, 3299)
  crew.take_step(flow)
  expect crew.next() == :done(:narrowed) and crew.session.suspects() == [area([0], 1900, 400)]
  expect crew.session.set_aside() == if flow == 2700 { [isolated([1], 200, 200)] } else { [] }
}

test "if steps are repeated, an isolated part is only set aside after the second take" {
  var crew = Crew.starting_at(busy_streets(2), 3900, repeats_steps: true)
  crew.take_step(2700)
  crew.turn(:shut)
  crew.watch(2700)
  crew.turn(:open)
  expect crew.session.suspects() == [area([0, 1], 1900, 400)] and crew.session.set_aside() == []
  crew.watch(3900)
  expect crew.next() == :done(:narrowed) and crew.session.suspects() == [area([0], 1900, 400)]
  expect crew.session.set_aside() == [isolated([1], 200, 200)]
}

test "a step shows nothing if its drop is too small or too large for the margins" {
  var crew = Crew.starting_at(busy_streets(2), 3900)
  flow = each(3300, 200)
  for _ in 0..3 { crew.take_step(flow) }
  expect crew.next() == :done(:inconclusive)
  expect crew.session.suspects() == [area([0, 1], 1900, 400)] and crew.session.set_aside() == []
}

test "a second leak is followed if it's sure, and then the step didn't stop the whole leak" {
  repeats_steps = each(false, true)
  var crew = Crew.starting_at(busy_streets(2), 5000, repeats_steps)
  crew.take_step(1800)
  if repeats_steps { crew.take_step(1800) }
  expect crew.next() == :done(:narrowed) and crew.session.set_aside() == []
  expect crew.session.suspects() == [isolated([1], 2200, 200), area([0], 800, 600)]
}

test "a second leak that isn't sure is set aside" {
  var crew = Crew.starting_at(busy_streets(2), 5000, repeats_steps: each(false, true))
  crew.take_step(1799)
  expect crew.next() == :done(:narrowed) and crew.session.suspects() == [isolated([1], 2201, 200)]
  expect crew.session.set_aside() == [area([0], 799, 600)]
}

test "only a step that stopped the whole leak stands while the main refills" {
  (flow, stands) = each((1799, true), (1800, false))
  var crew = Crew.starting_at(busy_streets(2), 5000)
  crew.take_step(flow, afterward: 6000)
  crew.watch(5000)
  expect crew.session.suspects()
    == [if stands { isolated([1], 2201, 200) } else { area([0, 1], 3000, 400) }]
}

test "a suspect that's isolated whole adds its margin to the step's" {
  var crew = Crew.starting_at(busy_streets(3), 6500)
  crew.take_step(4000, valve: 1)
  crew.take_step(1000, valve: 0)
  expect crew.next() == :done(:narrowed) and crew.session.set_aside() == [area([0], 0, 1400)]
  expect crew.session.suspects() == [isolated([1], 2000, 600), isolated([2], 1500, 200)]
}

test "the set-aside area that could lose most is listed first, or else the earlier" {
  // Street 2 is set aside at 300 ± 200, and then street 1, with a margin of 400.
  (leak, order) = each((99, [2, 1]), (100, [2, 1]), (101, [1, 2]))
  var crew = Crew.starting_at(busy_streets(3), 6000)
  crew.take_step(4700, valve: 1)
  crew.take_step(4000 - leak, valve: 0)
  expect crew.session.set_aside().flat_map(each => each.pipes) == order
  expect crew.session.set_aside().has(isolated([1], leak, 400))
}

test "an undecided step is taken once, and with no other the test ends" {
  var crew = Crew.starting_at(busy_streets(2), 2600, repeats_steps: each(false, true))
  crew.take_step(1400)
  expect crew.next() == :done(:narrowed)
  expect crew.session.suspects() == [area([0, 1], 600, 400)] and crew.session.set_aside() == []
}

test "it may be taken again once another step has divided its area" {
  var crew = Crew.starting_at(busy_streets(3), 3800)
  crew.take_step(2800, valve: 1)
  crew.take_step(1000, valve: 0)
  expect crew.session.suspects() == [isolated([1, 2], 800, 400)]
  expect crew.session.set_aside() == [area([0], 0, 1000)]
  crew.take_step(2800, valve: 1)
  expect crew.next() == :done(:narrowed) and crew.session.suspects() == [area([1], 800, 400)]
  expect crew.session.set_aside() == [area([0], 0, 1000), isolated([2], 0, 200)]
}

test "but not because another area has been divided" {
  // Street 0 feeds street 1, and also streets 2 and 3 in a row.
  var map = busy_streets(4, margin: 0)
  map.valves[1].from = 1
  map.pipes[3].use_margin = 600
  var crew = Crew.starting_at(map, 7900)
  crew.take_step(3900, valve: 1)
  expect crew.session.suspects() == [isolated([2, 3], 2000, 600), area([0, 1], 1900, 1200)]
  crew.take_step(6200, valve: 2)
  crew.take_step(5000, valve: 0)
  expect crew.next() == :done(:narrowed)
  expect crew.session.suspects() == [isolated([2, 3], 2000, 600), isolated([1], 1900, 0)]
}

test "a step isn't undecided if a change in use puts its reading in doubt" {
  var crew = Crew.starting_at(busy_streets(2), 2600)
  crew.take_step(1400, afterward: 3000)
  crew.watch(2600)
  crew.turn(:shut)
}

test "an undecided step is forgotten when the search starts again" {
  var crew = Crew.starting_at(busy_streets(2), 2600)
  crew.take_step(1400)

  // A wrong turn has the flow at rest read again, before anything is planned.
  crew.session.report_turned(crew.now, 0, :shut)
  crew.turn(:open)
  for _ in 0..6 { crew.watch(3000) }
  crew.turn(:shut)
}

test "a pair of takes is undecided if its larger drop is" {
  var crew = Crew.starting_at(busy_streets(2), 2600, repeats_steps: true)
  for flow in [1700, 1400] { crew.take_step(flow) }
  expect crew.next() == :done(:narrowed) and crew.session.suspects() == [area([0, 1], 600, 400)]
}

test "three undecided steps in a row end the test" {
  var crew = Crew.starting_at(busy_streets(4), 5000)
  for valve in [1, 2, 0] { crew.take_step(1900 + 1000 * valve, valve: valve) }
  expect crew.next() == :done(:inconclusive)
  expect crew.session.suspects() == [area([0, 1, 2, 3], 1000, 800)]
}

// A night on which street 2 has been set aside, and V0 is to be shut next.
fn with_far_street_set_aside() -> Crew {
  var crew = Crew.starting_at(busy_streets(3), 4500)
  crew.take_step(3500, valve: 1)
  expect crew.has_far_street_set_aside()
  crew
}

fn Crew.has_far_street_set_aside(self) -> Bool {
  @session.suspects() == [area([0, 1], 1500, 600)]
    and @session.set_aside() == [isolated([2], 0, 200)]
}

// Takes a step, after which the flow stays at a new level for the longest wait.
fn Crew.step_and_stay_at(edit self, flow: Int, valve: Int = 0) {
  @take_step(1000, afterward: flow, valve: valve)
  for _ in 0..5 { @watch(flow) }
}

test "a flow at rest that changes by less than the district's margin keeps both lists" {
  var crew = with_far_street_set_aside()
  flow = each(3901, 5099)
  crew.step_and_stay_at(flow)
  expect crew.has_far_street_set_aside()
  crew.take_step(1000, afterward: flow)
  expect crew.session.suspects() == [isolated([1], flow - 3000, 400)]
}

test "one that changes by the whole margin starts the search again" {
  var crew = with_far_street_set_aside()
  flow = each(3900, 5100)
  crew.step_and_stay_at(flow)
  expect crew.session.suspects() == [area([0, 1, 2], flow - 3000, 600)]
  expect crew.session.set_aside() == []
}

test "the change is measured from the start, and not from the flow before" {
  var crew = with_far_street_set_aside()
  for flow in [4800, 5100] { crew.step_and_stay_at(flow) }
  expect crew.session.suspects() == [area([0, 1, 2], 2100, 600)]

  // From now on it's measured from the new start.
  crew.step_and_stay_at(5699, valve: 1)
  expect crew.session.suspects() == [area([0, 1, 2], 2100, 600)]
}

test "a change that keeps both lists still counts as a step that showed nothing" {
  var crew = with_far_street_set_aside()
  for flow in [4800, 4500, 4800] { crew.step_and_stay_at(flow) }
  expect crew.next() == :done(:inconclusive) and crew.has_far_street_set_aside()
}

test "even a small change starts the search again if the district is no longer sure" {
  var crew = Crew.starting_at(busy_streets(2), 2800)
  crew.step_and_stay_at(2599)
  expect crew.next() == :done(:within_margin)
  expect crew.session.suspects() == [] and crew.session.set_aside() == [area([0, 1], 599, 400)]
}

test "but once a step has divided an area, that ends the test with both lists kept" {
  // These would start again as within the margin, clear, and too low.
  var crew = with_far_street_set_aside()
  crew.step_and_stay_at(each(3799, 2599, 2200))
  expect crew.next() == :done(:inconclusive) and crew.has_far_street_set_aside()
}

test "that holds even if the search has started again since the step" {
  var crew = with_far_street_set_aside()
  crew.step_and_stay_at(3800)
  crew.step_and_stay_at(2599, valve: 1)
  expect crew.next() == :done(:inconclusive)
  expect crew.session.suspects() == [area([0, 1, 2], 800, 600)]
  expect crew.session.last_confirmed() == [area([0, 1], 1500, 600)]
}

test "a loss has faded only if neither margin can account for it" {
  var crew = Crew.starting_at(busy_streets(2, margin: 20), 2240)
  flow = each(1960, 1961)
  crew.take_step(2240, afterward: 2100)
  crew.take_step(2100, afterward: flow)
  expect crew.session.suspects() == [area([0, 1], 240, 40)]
  if flow == 1960 { expect crew.next() == :done(:inconclusive) } else { crew.turn(:shut) }
}

test "and only once the district is no longer sure" {
  var crew = Crew.starting_at(busy_streets(2, margin: 20), 2600)
  flow = each(2239, 2240)
  crew.take_step(2600, afterward: 2420)
  crew.take_step(2420, afterward: flow)
  if flow == 2239 { expect crew.next() == :done(:inconclusive) } else { crew.turn(:shut) }
}
