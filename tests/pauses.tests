// The search is paused for a draw that's known to be coming.

import /src/pipe_map { PipeMap, Valve, max_flow, max_seconds }
import /src/samples
import /src/settings { Settings, usual_settings }
import /src/suspects { Area }
import /steptest { Session }
import ./answers { both_streets, far_street, near_street, open, shut }
import ./timeline { Timeline }

// The line runs: inlet, street 0, V0, street 1.
const two_streets = samples.line(2, limit: 3600)

// The same, with V1 beside V0.
fn twin_valves() -> PipeMap {
  var map = copy two_streets
  map.valves.push(Valve { from: 1, to: 2, original: :open })
  map
}

// V0 was ordered shut at 60, and is due at 240.
fn with_v0_ordered(map: PipeMap) -> Timeline {
  night = Timeline.starting_at(map, 1100)
  expect night.told == [(0, :wait(60)), (60, shut(0, due: 240))]
  night
}

// It's 120, and the crew has just shut it.
fn with_v0_shut(map: PipeMap) -> Timeline {
  var night = with_v0_ordered(map)
  night.turn(:shut)
  night
}

fn Timeline.pause_at(edit self, now: Int, until: Int) {
  @run_to(now)
  @pause(until)
}

test "no search begins on the flow in a pause, or until it has settled afterward" {
  var night = Timeline.new(two_streets, leaking_pipe: 1)
  night.pause(600)
  night.watch(3000, last: 570)
  night.watch(1100, last: 690)
  expect night.session.suspects() == [Area { ..both_streets, leak: 0 }]
  night.watch(1100, last: 720)
  expect night.told == [(0, :wait(600)), (600, :wait(660)), (720, shut(0, due: 900))]
  expect night.session.suspects() == [both_streets]
}

test "a later call replaces the pause, and can end it" {
  var night = Timeline.new(two_streets, leaking_pipe: 1)
  night.pause(600)
  night.watch(3000, last: 270)
  expect night.told == [(0, :wait(600))]
  until = each(300, 450, 900)
  night.pause_at(300, until)
  expect night.instruction == :wait(if until == 300 { 360 } else { until })
  night.run_to(until)
  night.watch(1100)
  expect night.told_from(until) == [(until, :wait(until + 60)), (until + 120, shut(0, until + 300))]
  expect night.told.size == if until == 300 { 3 } else { 4 }
}

test "readings that hadn't settled are forgotten" {
  var night = Timeline.new(two_streets, leaking_pipe: 1)
  night.pause_at(40, until: 50)
  night.watch(1100, last: 180)
  expect night.told == [(0, :wait(60)), (40, :wait(50)), (50, :wait(110)), (180, shut(0, due: 360))]
}

test "with no settling time, the first flow that's used is the one at the pause's end" {
  settings = Settings { ..usual_settings(), settle_time: 0 }
  var night = Timeline.new(two_streets, leaking_pipe: 1, settings: settings)
  night.pause(90)
  night.watch(1100, last: 150)
  expect night.told == [(0, :wait(90)), (90, :wait(150)), (150, shut(0, due: 330))]
}

test "a step keeps its valve shut through a pause, and goes on afterward" {
  var night = with_v0_shut(two_streets)
  night.watch(1050, last: 120)
  night.pause_at(150, until: 900)
  night.watch(1050, last: 870)
  expect night.session.isolated_pipes() == [1]
  night.watch(50, last: 1050)
  night.watch(1100, last: 1200)
  expect night.told_from(120) == [
    (120, :wait(720)),
    (150, :wait(900)),
    (900, :wait(1500)),
    (1020, open(0, due: 1200)),
    (1080, :wait(1140)),
    (1200, :done(:narrowed)),
  ]

  expect night.session.suspects() == [far_street] and night.session.seconds_off() == [0, 1020]
}

test "an order to shut stands, and its reading waits for the pause's end" {
  var night = with_v0_ordered(two_streets)
  night.pause_at(90, until: 600)
  night.turn(:shut)
  night.watch(50, last: 720)
  expect night.told_from(90) == [(120, :wait(600)), (600, :wait(1200)), (720, open(0, due: 900))]
}

test "a step's next valve isn't ordered shut until the pause ends" {
  var night = with_v0_ordered(twin_valves())
  night.pause_at(90, until: 600)
  night.watch(1100, last: 600)
  expect night.told_from(90) == [(120, :wait(600)), (600, shut(1, due: 780))]
}

test "nor is one that the crew has answered for, but left open" {
  var night = with_v0_ordered(two_streets)
  night.turn_time = 180
  night.pause_at(90, until: 600)
  night.run_to(120)
  night.report_turned(0, :open)
  night.watch(1100, last: 600)
  expect night.told_from(90) == [(120, :wait(600)), (600, shut(0, due: 780))]
}

test "an order to shut that's late is repeated in a pause, for as long as the limit allows" {
  var night = with_v0_ordered(samples.line(2, limit: 600))
  night.turn_time = 1000
  night.pause_at(90, until: 3000)
  night.watch(1100, last: 420)
  expect night.told_from(90) == [(240, shut(0, due: 420)), (420, open(0, due: 600))]
}

test "a step that has been read is reopened, and is confirmed after the pause" {
  var night = with_v0_shut(two_streets)
  night.watch(50)
  night.pause_at(250, until: 1500)
  night.turn(:open)
  night.watch(2100, last: 1470)
  night.watch(1100, last: 1620)
  expect night.told_from(120) == [
    (120, :wait(720)),
    (240, open(0, due: 420)),
    (300, :wait(1500)),
    (1500, :wait(1560)),
    (1620, :done(:narrowed)),
  ]

  expect night.session.suspects() == [far_street]
}

test "a pause that's called after a draw began doesn't clear the leaking street" {
  var night = Timeline.new(two_streets, leaking_pipe: 1)
  night.run_to(120)
  night.extra_use = 1000
  night.pause_at(250, until: 600)
  night.run_to(570)
  night.extra_use = 0
  expect night.finish() == (1080, :narrowed) and night.times_ordered(0, :shut) == [60, 720]
  expect night.session.suspects() == [far_street] and night.session.seconds_off() == [0, 480]
}

test "with no draw, the same pause costs no second step" {
  var night = Timeline.new(two_streets, leaking_pipe: 1)
  night.pause_at(250, until: 600)
  expect night.finish() == (720, :narrowed) and night.times_ordered(0, :shut) == [60]
  expect night.session.suspects() == [far_street]
}

test "pauses can drop the same step again and again, until its street has no time left" {
  var night = Timeline.new(samples.line(2, limit: 1500), leaking_pipe: 0)
  for reopened_at in 300..=1980 by 420 {
    night.run_to(reopened_at - 1)
    expect night.positions == [:shut]
    night.run_to(reopened_at)
    expect night.positions == [:open]
    night.pause(reopened_at + 60)
  }

  expect night.finish() == (2160, :narrowed)
  expect night.times_ordered(0, :shut) == [60, 480, 900, 1320, 1740]
  expect night.session.suspects() == [both_streets] and night.session.last_confirmed() == []
  expect night.session.seconds_off() == [0, 1200]
}

test "even a pause that ends at once drops a reading that left the leak running" {
  var night = Timeline.new(two_streets, leaking_pipe: 0)
  night.pause_at(310, until: 310)
  expect night.finish() == (810, :narrowed) and night.times_ordered(0, :shut) == [60, 450]
  expect night.session.suspects() == [near_street]
}

test "a drop that looks too large stands while the main refills, but not through a pause" {
  // It's 1,200 over night use from the flow before it, but 1,150 once the flow after it is known.
  var map = copy two_streets
  for edit pipe in map.pipes { pipe.night_use = 500 }
  var night = Timeline.new(map, leaking_pipe: 1)
  is_paused = each(false, true)
  night.show(from: 120, [300])
  night.show(from: 300, [2400])
  night.run_to(310)
  if is_paused { night.pause(420) }
  night.show(from: 450, [1900])
  if is_paused {
    night.run_to(541)
    expect night.session.suspects() == [both_streets] and night.times_ordered(0, :shut) == [60, 540]
  } else {
    expect night.finish() == (510, :narrowed)
    expect night.session.suspects() == [Area { ..far_street, leak: 1150 }]
  }
}

type Street = Int where 0 <= it <= 7
type Start = Int where 61 <= it <= 1000
type Delay = Int where 0 <= it <= 400
type Draw = Int where 0 <= it <= 2000

test "a draw of any size doesn't lose the leak, however late it's paused for" (
  leaking_pipe: Street,
  start: Start,
  delay: Delay,
  draw: Draw,
) {
  var night = Timeline.new(samples.line(8), leaking_pipe, repeats_steps: each(false, true))
  night.run_to(start)
  night.extra_use = each(draw, 1000)
  night.pause_at(start + delay, until: start + 600)
  night.run_to(start + 600)
  night.extra_use = 0
  expect night.finish().1 == :narrowed
  expect night.session.suspects().any(area => area.pipes.has(leaking_pipe))
}

// Shuts V0, sees this flow, reopens it, and pauses for two minutes before the flow has come back.
fn Timeline.read_step_and_pause(edit self, flow: Int) {
  @turn(:shut)
  @watch(flow)
  @turn(:open)
  @pause(@now + 120)
  @watch(1100, last: @now + 240)
}

test "a reading is kept only if it stopped the whole leak, and no more" {
  (flow, is_kept) = each((1050, false), (250, false), (249, true), (-149, true), (-150, false))
  var night = Timeline.starting_at(two_streets, 1100)
  for _ in 0..if is_kept { 1 } else { 3 } { night.read_step_and_pause(flow) }
  expect night.session.suspects()
    == [if is_kept { Area { ..far_street, leak: 1050 - flow } } else { both_streets }]

  // Three that were dropped don't end the test, as three that showed nothing would.
  expect night.instruction == if is_kept { :done(:narrowed) } else { shut(0, due: night.now + 180) }
}

test "a second take that's dropped takes its first with it" {
  var night = Timeline.starting_at(two_streets, 1100, repeats_steps: true)
  night.take_step(1050)
  night.read_step_and_pause(1050)
  for suspect in [both_streets, near_street] {
    night.take_step(1050)
    expect night.session.suspects() == [suspect]
  }
}

test "a first take is kept if its second is under way, but hasn't been read" {
  var night = Timeline.starting_at(two_streets, 1100, repeats_steps: true)
  night.take_step(1050)
  night.turn(:shut)
  night.pause(night.now + 120)
  expect night.instruction == :wait(night.now + 120)
  night.watch(1050, last: night.now + 240)
  night.turn(:open)
  night.watch(1100)
  expect night.session.suspects() == [near_street]
}

test "a stop isn't delayed by a pause" {
  var night = with_v0_shut(two_streets)
  night.pause_at(150, until: 900)
  night.run_to(300)
  night.stop()
  night.turn(:open)
  expect night.told_from(150)
    == [(150, :wait(900)), (300, open(0, due: 480)), (360, :done(:stopped))]
}

test "nor is the end that a part-way valve brings" {
  var night = Timeline.new(samples.line(4, limit: 3600), leaking_pipe: 3)
  night.run_to(500)
  expect night.positions == [:open, :open, :shut]
  night.pause(900)
  night.run_to(600)
  night.report_part_way(0)
  expect night.instruction == open(2, due: 780) and night.finish() == (660, :valve_part_way)
  far_half = Area { pipes: [2, 3], leak: 1000, was_isolated: true }
  expect night.session.suspects() == [far_half] and night.session.last_confirmed() == [far_half]
}

test "a bad pause is refused, and changes nothing" {
  var session = with_v0_shut(two_streets).session
  expect session.pause(130, each(129, max_seconds + 1, Int.min_value())) fails :time_out_of_range
  expect session.pause(119, each(600, 118)) fails :clock_went_back
  expect session.pause(each(-1, max_seconds + 1), 600) fails :time_out_of_range
  expect session.next(125) == :wait(720)
}

test "a bad flow is still refused in a pause, however long" {
  var session = Session.new(two_streets, usual_settings())
  session.pause(0, max_seconds)
  expect session.report_flow(30, max_flow + 1) fails :flow_out_of_range
  session.report_flow(60, max_flow)
  expect session.report_flow(59, 0) fails :clock_went_back
  expect session.next(60) == :wait(max_seconds)
}

test "a step's valve is reopened in time for a limit, though the pause goes on" {
  var night = with_v0_shut(samples.line(2, limit: 600))
  night.turn_time = 180
  night.pause(3000)
  night.watch(50, last: 270)
  night.turn(:open)
  expect night.told_from(120) == [(120, :wait(480)), (120, open(0, due: 300)), (300, :wait(3000))]
  expect night.session.seconds_off() == [0, 240] and night.session.suspects() == [both_streets]
}

fn paused_in_step(until: Int) -> Timeline {
  var night = Timeline.new(two_streets, leaking_pipe: 1)
  night.pause_at(150, until)
  night
}

test "a step that can't be finished after a pause is reopened at once, and taken again" {
  var night = paused_in_step(7200)
  expect night.instruction == open(0, due: 330)
  expect night.finish() == (7680, :narrowed) and night.times_ordered(0, :shut) == [60, 7320]
  expect night.session.suspects() == [far_street] and night.session.seconds_off() == [0, 390]
}

test "one that only just can is kept" {
  expect paused_in_step(3301).instruction == open(0, due: 330)
  var night = paused_in_step(3300)
  expect night.finish() == (3600, :narrowed) and night.times_ordered(0, :open) == [3420]
  expect night.session.suspects() == [far_street]
}

test "a step whose order is unanswered is judged once it's answered" {
  var night = with_v0_ordered(two_streets)
  until = each(3300, 3301)
  night.pause_at(90, until)
  night.turn(:shut)
  expect night.told_from(90) == [(120, if until == 3300 { :wait(3300) } else { open(0, due: 300) })]
}

fn with_late_crew_paused(until: Int) -> Timeline {
  var night = Timeline.new(samples.line(2, limit: 540), leaking_pipe: 1)
  night.turn_time = 200
  night.pause_at(70, until)
  night.run_to(260)
  expect night.positions == [:shut] and night.times_ordered(0, :shut) == [60, 240]
  night
}

test "if the pause has ended by then, it goes on like any other" {
  var night = with_late_crew_paused(until: 100)
  expect night.finish() == (720, :narrowed) and night.times_ordered(0, :open) == [390, 570]
  expect night.session.suspects() == [far_street] and night.session.seconds_off() == [0, 530]
}

test "if the pause has only a moment left, the step still needs all of its time" {
  var night = with_late_crew_paused(until: 270)
  expect night.instruction == open(0, due: 440) and night.finish() == (600, :narrowed)
  expect night.session.suspects() == [both_streets]
}

test "a step is judged again if the pause is made longer, and any first take is dropped with it" {
  var night = Timeline.starting_at(two_streets, 1100, repeats_steps: true)
  night.take_step(1050)
  night.turn(:shut)
  night.pause(night.now + 600)
  expect night.instruction == :wait(night.now + 600)
  night.pause(7200)
  night.turn(:open)
  night.watch(1100, last: 7320)
  night.take_step(1050)
  expect night.session.suspects() == [both_streets]
}

test "a street that still has water needs time for the rest of the step, but not for the pause" {
  // V1 is still to shut, so the step needs 720 seconds. Street 1 counts as off until the answer.
  var map = twin_valves()
  map.streets[1].outage_limit = 900
  var night = with_v0_shut(map)
  night.turn_time = 1000
  night.pause(9000)
  expect night.told_from(120) == [(120, shut(1, due: 300))]
  now = each(300, 301)
  night.run_to(now)
  night.report_turned(1, :open)
  expect night.instruction == if now == 300 { :wait(9000) } else { open(0, due: 481) }
}

test "steps that are dropped for lack of time don't count as showing nothing" {
  // With the longer limit, the same step is taken again. With the shorter, its street has no time.
  (limit, pause_time, turn_time, valves) =
    each((1500, 1200, 60, [0, 0, 0, 0]), (600, 900, 180, [0, 1, 2, 3]))
  var night =
    Timeline.new(samples.streets(5, [(0, 1), (0, 2), (0, 3), (0, 4)], limit), leaking_pipe: 4)
  night.turn_time = turn_time
  night.run_to(61)
  for at, valve in valves[..3] {
    night.turn(:shut, valve)
    (start, until) = (night.now, night.now + pause_time)
    night.pause(until)
    expect night.instruction == open(valve, due: start + 180)
    night.run_to(until + 121)
    expect night.told_from(start + 1) == [
      (start + turn_time, :wait(until)),
      (until, :wait(until + 60)),
      (until + 120, shut(valves[at + 1], due: until + 300)),
    ]
  }

  expect night.finish().1 == :narrowed
  expect night.session.suspects() == [Area { ..far_street, pipes: [4] }]
}

// In the rest of these, the pause comes between a settled flow at rest and the call of `next`.
test "a step that was about to begin waits for the pause's end" {
  var night = Timeline.new(two_streets, leaking_pipe: 1)
  night.run_to_next_at(60)
  night.pause(600)
  night.watch(1100, last: 599)
  night.watch(1100, last: 600)
  expect night.told_from(60) == [(60, :wait(600)), (600, shut(0, due: 780))]
}

test "its valve is reopened if the crew shuts it meanwhile" {
  var night = Timeline.new(two_streets, leaking_pipe: 1)
  night.run_to_next_at(60)
  night.pause(600)
  night.run_to(200)
  night.report_turned(0, :shut)
  expect night.told_from(60) == [(60, :wait(600)), (200, open(0, due: 380))]
}

test "a first take is kept for a second after the pause" {
  var night = Timeline.new(two_streets, leaking_pipe: 0, repeats_steps: true)
  night.run_to_next_at(420)
  night.pause(540)
  expect night.instruction == :wait(540)
  night.watch(3000)
  night.take_step(1050, afterward: 1100)
  expect night.instruction == :done(:narrowed) and night.session.suspects() == [near_street]
}

test "the end isn't delayed if no step is left, or there's no time for a second take" {
  (leaking_pipe, suspect) = each((1, far_street), (0, both_streets))
  var night = Timeline.new(samples.line(2, limit: 540), leaking_pipe, repeats_steps: true)
  night.run_to_next_at(420)
  night.pause(9000)
  expect night.instruction == :done(:narrowed) and night.session.suspects() == [suspect]
}
