// Night use is only an estimate, so each loss has a margin, and some areas are only set aside.

import /src/pipe_map { PipeMap }
import /src/samples
import /src/suspects { Area }
import ./timeline { Timeline }

// Streets in a row, which each use 1,000 l/h. A third is twice as long, so V1 is shut first.
fn busy_streets(count: Size, margin: Int = 200) -> PipeMap {
  var map = samples.line(count, limit: 3600)
  for edit pipe in map.pipes { (pipe.night_use, pipe.use_margin) = (1000, margin) }
  if count == 3 { map.pipes[2].length = 200 }
  map
}

fn area(pipes: [Int], leak: Int, margin: Int) -> Area {
  Area { pipes, leak, was_isolated: false, margin }
}

fn isolated(pipes: [Int], leak: Int, margin: Int) -> Area {
  Area { pipes, leak, was_isolated: true, margin }
}

test "a district is searched only if its loss is sure" {
  var night = Timeline.starting_at(busy_streets(2), 2600)
  expect night.session.suspects() == [area([0, 1], 600, 400)] and night.session.set_aside() == []
  night.turn(:shut)
}

test "one that's neither sure nor clear is set aside whole" {
  (flow, leak) = each((2599, 599), (1800, -200))
  var night = Timeline.starting_at(busy_streets(2), flow)
  expect night.instruction == :done(:within_margin)
  expect night.session.suspects() == [] and night.session.set_aside() == [area([0, 1], leak, 400)]
}

test "so is one whose flow is negative, and its level is rounded toward 0" {
  var map = samples.line(2, limit: 3600)
  for edit pipe in map.pipes { (pipe.night_use, pipe.use_margin) = (0, 200) }
  var night = Timeline.new(map, leaking_pipe: 0, leak: 0)
  night.show(from: 0, [-101, -100, -100])
  expect night.finish() == (60, :within_margin)
  expect night.session.set_aside() == [area([0, 1], -100, 400)]
}

test "a clear one has no leak" {
  var night = Timeline.starting_at(busy_streets(2), each(1799, 1401))
  expect night.instruction == :done(:no_leak)
  expect night.session.suspects() == [] and night.session.set_aside() == []
}

test "a flow is too low only if the margin can't account for it" {
  var night = Timeline.starting_at(busy_streets(2), 1400)
  expect night.instruction == :done(:flow_too_low)
  expect night.session.suspects() == [area([0, 1], 0, 0)] and night.session.set_aside() == []
}

test "a sure drop stops the whole leak, and the rest is set aside if it isn't clear" {
  var night = Timeline.starting_at(busy_streets(2), 3100, repeats_steps: each(false, true))
  night.take_step(800)
  expect night.instruction == :done(:narrowed)
    and night.session.suspects() == [isolated([1], 1300, 200)]
  expect night.session.set_aside() == [area([0], -200, 600)]
}

test "without margins, that drop is more than there is to lose" {
  var night = Timeline.starting_at(busy_streets(2, margin: 0), 3100)
  for _ in 0..3 { night.take_step(800) }
  expect night.instruction == :done(:inconclusive)
}

test "if only the rest is sure, it keeps the area's figures" {
  var night = Timeline.starting_at(busy_streets(2), 3900)
  flow = each(2700, 2901, 3299)
  night.take_step(flow)
  expect night.instruction == :done(:narrowed)
    and night.session.suspects() == [area([0], 1900, 400)]
  expect night.session.set_aside() == if flow == 2700 { [isolated([1], 200, 200)] } else { [] }
}

test "if steps are repeated, an isolated part is only set aside after the second take" {
  var night = Timeline.starting_at(busy_streets(2), 3900, repeats_steps: true)
  night.take_step(2700)
  night.turn(:shut)
  night.watch(2700)
  night.turn(:open)
  expect night.session.suspects() == [area([0, 1], 1900, 400)] and night.session.set_aside() == []
  night.watch(3900)
  expect night.instruction == :done(:narrowed)
    and night.session.suspects() == [area([0], 1900, 400)]
  expect night.session.set_aside() == [isolated([1], 200, 200)]
}

test "a step shows nothing if its drop is too small or too large for the margins" {
  var night = Timeline.starting_at(busy_streets(2), 3900)
  flow = each(3300, 200)
  for _ in 0..3 { night.take_step(flow) }
  expect night.instruction == :done(:inconclusive)
  expect night.session.suspects() == [area([0, 1], 1900, 400)] and night.session.set_aside() == []
}

test "a second leak is followed if it's sure, and then the step didn't stop the whole leak" {
  repeats_steps = each(false, true)
  var night = Timeline.starting_at(busy_streets(2), 5000, repeats_steps)
  night.take_step(1800)
  if repeats_steps { night.take_step(1800) }
  expect night.instruction == :done(:narrowed) and night.session.set_aside() == []
  expect night.session.suspects() == [isolated([1], 2200, 200), area([0], 800, 600)]
}

test "a second leak that isn't sure is set aside" {
  var night = Timeline.starting_at(busy_streets(2), 5000, repeats_steps: each(false, true))
  night.take_step(1799)
  expect night.instruction == :done(:narrowed)
    and night.session.suspects() == [isolated([1], 2201, 200)]
  expect night.session.set_aside() == [area([0], 799, 600)]
}

test "only a step that stopped the whole leak stands while the main refills" {
  (flow, stands) = each((1799, true), (1800, false))
  var night = Timeline.starting_at(busy_streets(2), 5000)
  night.take_step(flow, afterward: 6000)
  night.watch(5000)
  expect night.session.suspects()
    == [if stands { isolated([1], 2201, 200) } else { area([0, 1], 3000, 400) }]
}

test "a suspect that's isolated whole adds its margin to the step's" {
  var night = Timeline.starting_at(busy_streets(3), 6500)
  night.take_step(4000, valve: 1)
  night.take_step(1000, valve: 0)
  expect night.instruction == :done(:narrowed) and night.session.set_aside() == [area([0], 0, 1400)]
  expect night.session.suspects() == [isolated([1], 2000, 600), isolated([2], 1500, 200)]
}

test "the set-aside area that could lose most is listed first, or else the earlier" {
  // Street 2 is set aside at 300 ± 200, and then street 1, with a margin of 400.
  (leak, order) = each((99, [2, 1]), (100, [2, 1]), (101, [1, 2]))
  var night = Timeline.starting_at(busy_streets(3), 6000)
  night.take_step(4700, valve: 1)
  night.take_step(4000 - leak, valve: 0)
  expect night.session.set_aside().flat_map(each => each.pipes) == order
  expect night.session.set_aside().has(isolated([1], leak, 400))
}

test "an undecided step is taken once, and with no other the test ends" {
  var night = Timeline.starting_at(busy_streets(2), 2600, repeats_steps: each(false, true))
  night.take_step(1400)
  expect night.instruction == :done(:narrowed)
  expect night.session.suspects() == [area([0, 1], 600, 400)] and night.session.set_aside() == []
}

test "it may be taken again once another step has divided its area" {
  var night = Timeline.starting_at(busy_streets(3), 3800)
  night.take_step(2800, valve: 1)
  night.take_step(1000, valve: 0)
  expect night.session.suspects() == [isolated([1, 2], 800, 400)]
  expect night.session.set_aside() == [area([0], 0, 1000)]
  night.take_step(2800, valve: 1)
  expect night.instruction == :done(:narrowed) and night.session.suspects() == [area([1], 800, 400)]
  expect night.session.set_aside() == [area([0], 0, 1000), isolated([2], 0, 200)]
}

test "but not because another area has been divided" {
  // Street 0 feeds street 1, and also streets 2 and 3 in a row.
  var map = busy_streets(4, margin: 0)
  map.valves[1].from = 1
  map.pipes[3].use_margin = 600
  var night = Timeline.starting_at(map, 7900)
  night.take_step(3900, valve: 1)
  expect night.session.suspects() == [isolated([2, 3], 2000, 600), area([0, 1], 1900, 1200)]
  night.take_step(6200, valve: 2)
  night.take_step(5000, valve: 0)
  expect night.instruction == :done(:narrowed)
  expect night.session.suspects() == [isolated([2, 3], 2000, 600), isolated([1], 1900, 0)]
}

test "a step isn't undecided if a change in use puts its reading in doubt" {
  var night = Timeline.starting_at(busy_streets(2), 2600)
  night.take_step(1400, afterward: 3000)
  night.watch(2600)
  night.turn(:shut)
}

test "an undecided step is forgotten when the search starts again" {
  var night = Timeline.starting_at(busy_streets(2), 2600)
  night.show(from: 120, [1400])
  night.show(from: 300, [2600])
  night.run_to_next_at(420)

  // A wrong turn has the flow at rest read again, before anything is planned.
  night.report_turned(0, :shut)
  night.turn(:open)
  night.watch(3000, last: night.now + 660)
  night.turn(:shut)
}

test "a pair of takes is undecided if its larger drop is" {
  var night = Timeline.starting_at(busy_streets(2), 2600, repeats_steps: true)
  for flow in [1700, 1400] { night.take_step(flow) }
  expect night.instruction == :done(:narrowed)
    and night.session.suspects() == [area([0, 1], 600, 400)]
}

test "three undecided steps in a row end the test" {
  var night = Timeline.starting_at(busy_streets(4), 5000)
  for valve in [1, 2, 0] { night.take_step(1900 + 1000 * valve, valve: valve) }
  expect night.instruction == :done(:inconclusive)
  expect night.session.suspects() == [area([0, 1, 2, 3], 1000, 800)]
}

// A night on which street 2 has been set aside, and V0 is to be shut next.
fn with_far_street_set_aside() -> Timeline {
  var night = Timeline.starting_at(busy_streets(3), 4500)
  night.take_step(3500, valve: 1)
  expect night.has_far_street_set_aside()
  night
}

fn Timeline.has_far_street_set_aside(self) -> Bool {
  @session.suspects() == [area([0, 1], 1500, 600)]
    and @session.set_aside() == [isolated([2], 0, 200)]
}

// Takes a step, after which the flow stays at a new level for the longest wait.
fn Timeline.step_and_stay_at(edit self, flow: Int, valve: Int = 0) {
  @take_step(1000, afterward: flow, valve: valve)
  @watch(flow, last: @now + 540)
}

test "a flow at rest that changes by less than the district's margin keeps both lists" {
  var night = with_far_street_set_aside()
  flow = each(3901, 5099)
  night.step_and_stay_at(flow)
  expect night.has_far_street_set_aside()
  night.take_step(1000, afterward: flow)
  expect night.session.suspects() == [isolated([1], flow - 3000, 400)]
}

test "one that changes by the whole margin starts the search again" {
  var night = with_far_street_set_aside()
  flow = each(3900, 5100)
  night.step_and_stay_at(flow)
  expect night.session.suspects() == [area([0, 1, 2], flow - 3000, 600)]
  expect night.session.set_aside() == []
}

test "the change is measured from the start, and not from the flow before" {
  var night = with_far_street_set_aside()
  for flow in [4800, 5100] { night.step_and_stay_at(flow) }
  expect night.session.suspects() == [area([0, 1, 2], 2100, 600)]

  // From now on it's measured from the new start.
  night.step_and_stay_at(5699, valve: 1)
  expect night.session.suspects() == [area([0, 1, 2], 2100, 600)]
}

test "a change that keeps both lists still counts as a step that showed nothing" {
  var night = with_far_street_set_aside()
  for flow in [4800, 4500, 4800] { night.step_and_stay_at(flow) }
  expect night.instruction == :done(:inconclusive) and night.has_far_street_set_aside()
}

test "even a small change starts the search again if the district is no longer sure" {
  var night = Timeline.starting_at(busy_streets(2), 2800)
  night.step_and_stay_at(2599)
  expect night.instruction == :done(:within_margin)
  expect night.session.suspects() == [] and night.session.set_aside() == [area([0, 1], 599, 400)]
}

test "but once a step has divided an area, that ends the test with both lists kept" {
  // These would start again as within the margin, clear, and too low.
  var night = with_far_street_set_aside()
  night.step_and_stay_at(each(3799, 2599, 2200))
  expect night.instruction == :done(:inconclusive) and night.has_far_street_set_aside()
}

test "that holds even if the search has started again since the step" {
  var night = with_far_street_set_aside()
  night.step_and_stay_at(3800)
  night.step_and_stay_at(2599, valve: 1)
  expect night.instruction == :done(:inconclusive)
  expect night.session.suspects() == [area([0, 1, 2], 800, 600)]
  expect night.session.last_confirmed() == [area([0, 1], 1500, 600)]
}

test "a loss has faded only if neither margin can account for it" {
  var night = Timeline.starting_at(busy_streets(2, margin: 20), 2240)
  flow = each(1960, 1961)
  night.take_step(2240, afterward: 2100)
  night.take_step(2100, afterward: flow)
  expect night.session.suspects() == [area([0, 1], 240, 40)]
  if flow == 1960 { expect night.instruction == :done(:inconclusive) } else { night.turn(:shut) }
}

test "and only once the district is no longer sure" {
  var night = Timeline.starting_at(busy_streets(2, margin: 20), 2600)
  flow = each(2239, 2240)
  night.take_step(2600, afterward: 2420)
  night.take_step(2420, afterward: flow)
  if flow == 2239 { expect night.instruction == :done(:inconclusive) } else { night.turn(:shut) }
}
