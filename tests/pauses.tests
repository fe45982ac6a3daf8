// The search is paused for a draw that's known to be coming.

import /src/pipe_map { PipeMap, Position, Valve, max_flow, max_seconds }
import /src/samples
import /src/settings { Settings, usual_settings }
import /src/suspects { Area }
import /steptest { Instruction, Session }
import ./answers { both_streets, far_street, near_street, open, shut }
import ./prompt_crew { Crew }
import ./timeline { Timeline }

// The line runs: inlet, street 0, V0, street 1.
const two_streets = samples.line(2, limit: 3600)

// The same, with V1 beside V0.
fn twin_valves() -> PipeMap {
  var map = copy two_streets
  map.valves.push(Valve { from: 1, to: 2, original: :open })
  map
}

// A program that reports the flow every 30 seconds, and asks what to do after each call.
data Program { session: Session, next_reading: Int = 0 }

fn Program.new(map: PipeMap, settings: Settings = usual_settings()) -> Program {
  Program { session: Session.new(map, settings) }
}

// Reports this flow up to the time `last`, and returns the instructions, without their repeats.
fn Program.watch(edit self, flow: Int, last: Int) -> List<Instruction> {
  var instructions = List<Instruction>()
  while @next_reading <= last {
    @session.report_flow(@next_reading, flow)
    instructions.push(@session.next(@next_reading))
    @next_reading += 30
  }

  instructions.dedup()
  instructions
}

// The same at rest, where `next` has to ask for another minute at each reading but the last.
fn Program.settle(edit self, flow: Int, last: Int) -> Instruction {
  while @next_reading < last {
    now = @next_reading
    expect @watch(flow, now) == [:wait(now + 60)]
  }

  @watch(flow, last)[0]
}

fn Program.pause(edit self, now: Int, until: Int) -> Instruction {
  @session.pause(now, until)
  @session.next(now)
}

fn Program.turn(edit self, now: Int, position: Position, valve: Int = 0) -> Instruction {
  @session.report_turned(now, valve, position)
  @session.next(now)
}

fn with_v0_ordered(map: PipeMap, settings: Settings = usual_settings()) -> Program {
  var program = Program.new(map, settings)
  expect program.settle(1100, 60) == shut(0, due: 240)
  program
}

fn with_v0_shut(map: PipeMap, settings: Settings = usual_settings()) -> Program {
  var program = with_v0_ordered(map, settings)
  expect program.watch(1100, 90) == [shut(0, due: 240)]
  _ = program.turn(120, :shut)
  program
}

test "no search begins on the flow in a pause, or until it has settled afterward" {
  var program = Program.new(two_streets)
  expect program.pause(0, 600) == :wait(600) and program.watch(3000, 570) == [:wait(600)]
  expect program.settle(1100, 690) == :wait(750)
  expect program.session.suspects() == [Area { ..both_streets, leak: 0 }]
  expect program.settle(1100, 720) == shut(0, due: 900)
  expect program.session.suspects() == [both_streets]
}

test "a later call replaces the pause, and can end it" {
  var program = Program.new(two_streets)
  expect program.pause(0, 600) == :wait(600) and program.watch(3000, 270) == [:wait(600)]
  until = each(300, 450, 900)
  expect program.pause(300, until) == :wait(if until == 300 { 360 } else { until })
  expect program.watch(3000, until - 30).all(instruction => instruction == :wait(until))
  expect program.settle(1100, until + 120) == shut(0, due: until + 300)
}

test "readings that hadn't settled are forgotten" {
  var program = Program.new(two_streets)
  expect program.settle(1100, 30) == :wait(90) and program.pause(40, 50) == :wait(50)
  expect program.settle(1100, 180) == shut(0, due: 360)
}

test "with no settling time, the first flow that's used is the one at the pause's end" {
  var program = Program.new(two_streets, Settings { ..usual_settings(), settle_time: 0 })
  expect program.pause(0, 90) == :wait(90) and program.watch(1100, 60) == [:wait(90)]
  expect program.settle(1100, 150) == shut(0, due: 330)
}

test "a step keeps its valve shut through a pause, and goes on afterward" {
  var program = with_v0_shut(two_streets)
  expect program.watch(1050, 120) == [:wait(720)]
  expect program.pause(150, 900) == :wait(900) and program.watch(1050, 870) == [:wait(900)]
  expect program.session.isolated_pipes() == [1]
  expect program.watch(50, 990) == [:wait(1500)] and program.watch(50, 1050) == [open(0, due: 1200)]
  expect program.turn(1080, :open) == :wait(1140)
  expect program.settle(1100, 1200) == :done(:narrowed)
  expect program.session.suspects() == [far_street] and program.session.seconds_off() == [0, 1020]
}

test "an order to shut stands, and its reading waits for the pause's end" {
  var program = with_v0_ordered(two_streets)
  expect program.pause(90, 600) == shut(0, due: 240)
  expect program.watch(1100, 90) == [shut(0, due: 240)]
  expect program.turn(120, :shut) == :wait(600) and program.watch(50, 570) == [:wait(600)]
  expect program.watch(50, 690) == [:wait(1200)] and program.watch(50, 720) == [open(0, due: 900)]
}

test "a step's next valve isn't ordered shut until the pause ends" {
  var program = with_v0_ordered(twin_valves())
  expect program.pause(90, 600) == shut(0, due: 240)
  expect program.watch(1100, 90) == [shut(0, due: 240)]
  expect program.turn(120, :shut) == :wait(600) and program.watch(1100, 570) == [:wait(600)]
  expect program.watch(1100, 600) == [shut(1, due: 780)]
}

test "nor is one that the crew has answered for, but left open" {
  var program = with_v0_ordered(two_streets)
  expect program.pause(90, 600) == shut(0, due: 240) and program.turn(120, :open) == :wait(600)
  expect program.session.next(600) == shut(0, due: 780)
}

test "an order to shut that's late is repeated in a pause, for as long as the limit allows" {
  var program = with_v0_ordered(samples.line(2, limit: 600))
  expect program.pause(90, 3000) == shut(0, due: 240)
  expect program.session.next(240) == shut(0, due: 420)
  expect program.session.next(420) == open(0, due: 600)
}

test "a step that has been read is reopened, and is confirmed after the pause" {
  var program = with_v0_shut(two_streets)
  expect program.watch(50, 210) == [:wait(720)] and program.watch(50, 240) == [open(0, due: 420)]
  expect program.pause(250, 1500) == open(0, due: 420)
  expect program.watch(50, 270) == [open(0, due: 420)]
  expect program.turn(300, :open) == :wait(1500) and program.watch(2100, 1470) == [:wait(1500)]
  expect program.settle(1100, 1620) == :done(:narrowed)
  expect program.session.suspects() == [far_street]
}

test "a pause that's called after a draw began doesn't clear the leaking street" {
  var night = Timeline.new(two_streets, leaking_pipe: 1)
  night.run_to(120)
  night.extra_use = 1000
  night.run_to(250)
  night.pause(600)
  night.run_to(570)
  night.extra_use = 0
  expect night.finish() == (1080, :narrowed) and night.times_ordered(0, :shut) == [60, 720]
  expect night.session.suspects() == [far_street] and night.session.seconds_off() == [0, 480]
}

test "with no draw, the same pause costs no second step" {
  var night = Timeline.new(two_streets, leaking_pipe: 1)
  night.run_to(250)
  night.pause(600)
  expect night.finish() == (720, :narrowed) and night.times_ordered(0, :shut) == [60]
  expect night.session.suspects() == [far_street]
}

test "pauses can drop the same step again and again, until its street has no time left" {
  var night = Timeline.new(samples.line(2, limit: 1500), leaking_pipe: 0)
  for reopened_at in 300..=1980 by 420 {
    night.run_to(reopened_at - 1)
    expect night.positions == [:shut]
    night.run_to(reopened_at)
    expect night.positions == [:open]
    night.pause(reopened_at + 60)
  }

  expect night.finish() == (2160, :narrowed)
  expect night.times_ordered(0, :shut) == [60, 480, 900, 1320, 1740]
  expect night.session.suspects() == [both_streets] and night.session.last_confirmed() == []
  expect night.session.seconds_off() == [0, 1200]
}

test "even a pause that ends at once drops a reading that left the leak running" {
  var night = Timeline.new(two_streets, leaking_pipe: 0)
  night.run_to(310)
  night.pause(310)
  expect night.finish() == (810, :narrowed) and night.times_ordered(0, :shut) == [60, 450]
  expect night.session.suspects() == [near_street]
}

test "a drop that looks too large stands while the main refills, but not through a pause" {
  // It's 1,200 over night use from the flow before it, but 1,150 once the flow after it is known.
  var map = copy two_streets
  for edit pipe in map.pipes { pipe.night_use = 500 }
  var night = Timeline.new(map, leaking_pipe: 1)
  is_paused = each(false, true)
  night.show(from: 120, [300])
  night.show(from: 300, [2400])
  night.run_to(310)
  if is_paused { night.pause(420) }
  night.show(from: 450, [1900])
  if is_paused {
    night.run_to(541)
    expect night.session.suspects() == [both_streets] and night.times_ordered(0, :shut) == [60, 540]
  } else {
    expect night.finish() == (510, :narrowed)
    expect night.session.suspects() == [Area { ..far_street, leak: 1150 }]
  }
}

type Street = Int where 0 <= it <= 7
type Start = Int where 61 <= it <= 1000
type Delay = Int where 0 <= it <= 400
type Draw = Int where 0 <= it <= 2000

test "a draw of any size doesn't lose the leak, however late it's paused for" (
  leaking_pipe: Street,
  start: Start,
  delay: Delay,
  draw: Draw,
) {
  var night = Timeline.new(samples.line(8), leaking_pipe, repeats_steps: each(false, true))
  night.run_to(start)
  night.extra_use = each(draw, 1000)
  night.run_to(start + delay)
  night.pause(start + 600)
  night.run_to(start + 600)
  night.extra_use = 0
  expect night.finish().1 == :narrowed
  expect night.session.suspects().any(area => area.pipes.has(leaking_pipe))
}

// Shuts V0, sees this flow, reopens it, and pauses for two minutes before the flow has come back.
fn Crew.read_step_and_pause(edit self, flow: Int) {
  @turn(:shut)
  @watch(flow)
  @turn(:open)
  @session.pause(@now, @now + 120)
  for _ in 0..2 { @watch(1100) }
}

test "a reading is kept only if it stopped the whole leak, and no more" {
  (flow, is_kept) = each((1050, false), (250, false), (249, true), (-149, true), (-150, false))
  var crew = Crew.starting_at(two_streets, 1100)
  for _ in 0..if is_kept { 1 } else { 3 } { crew.read_step_and_pause(flow) }
  expect crew.session.suspects()
    == [if is_kept { Area { ..far_street, leak: 1050 - flow } } else { both_streets }]

  // Three that were dropped don't end the test, as three that showed nothing would.
  expect crew.next() == if is_kept { :done(:narrowed) } else { shut(0, due: crew.now + 180) }
}

test "a second take that's dropped takes its first with it" {
  var crew = Crew.starting_at(two_streets, 1100, repeats_steps: true)
  crew.take_step(1050)
  crew.read_step_and_pause(1050)
  for suspect in [both_streets, near_street] {
    crew.take_step(1050)
    expect crew.session.suspects() == [suspect]
  }
}

test "a first take is kept if its second is under way, but hasn't been read" {
  var crew = Crew.starting_at(two_streets, 1100, repeats_steps: true)
  crew.take_step(1050)
  crew.turn(:shut)
  crew.session.pause(crew.now, crew.now + 120)
  expect crew.next() == :wait(crew.now + 120)
  for _ in 0..2 { crew.watch(1050) }
  crew.turn(:open)
  crew.watch(1100)
  expect crew.session.suspects() == [near_street]
}

test "a stop isn't delayed by a pause" {
  var program = with_v0_shut(two_streets)
  expect program.pause(150, 900) == :wait(900)
  program.session.stop()
  expect program.session.next(300) == open(0, due: 480)
  expect program.turn(330, :open) == :done(:stopped)
}

test "nor is the end that a part-way valve brings" {
  var night = Timeline.new(samples.line(4, limit: 3600), leaking_pipe: 3)
  night.run_to(500)
  expect night.positions == [:open, :open, :shut]
  night.pause(900)
  night.run_to(600)
  night.report_part_way(0)
  expect night.instruction == open(2, due: 780) and night.finish() == (660, :valve_part_way)
  far_half = Area { pipes: [2, 3], leak: 1000, was_isolated: true }
  expect night.session.suspects() == [far_half] and night.session.last_confirmed() == [far_half]
}

test "a bad pause is refused, and changes nothing" {
  var session = with_v0_shut(two_streets).session
  expect session.pause(130, each(129, max_seconds + 1, Int.min_value())) fails :time_out_of_range
  expect session.pause(119, each(600, 118)) fails :clock_went_back
  expect session.pause(each(-1, max_seconds + 1), 600) fails :time_out_of_range
  expect session.next(125) == :wait(720)
}

test "a bad flow is still refused in a pause, however long" {
  var session = Program.new(two_streets).session
  session.pause(0, max_seconds)
  expect session.report_flow(30, max_flow + 1) fails :flow_out_of_range
  session.report_flow(60, max_flow)
  expect session.report_flow(59, 0) fails :clock_went_back
  expect session.next(60) == :wait(max_seconds)
}

test "a step's valve is reopened in time for a limit, though the pause goes on" {
  var program = with_v0_shut(samples.line(2, limit: 600))
  expect program.pause(120, 3000) == open(0, due: 300)
  expect program.watch(50, 270) == [open(0, due: 300)]
  expect program.turn(300, :open) == :wait(3000) and program.session.seconds_off() == [0, 240]
  expect program.session.suspects() == [both_streets]
}

fn paused_in_step(until: Int) -> Timeline {
  var night = Timeline.new(two_streets, leaking_pipe: 1)
  night.run_to(150)
  night.pause(until)
  night
}

test "a step that can't be finished after a pause is reopened at once, and taken again" {
  var night = paused_in_step(7200)
  expect night.instruction == open(0, due: 330)
  expect night.finish() == (7680, :narrowed) and night.times_ordered(0, :shut) == [60, 7320]
  expect night.session.suspects() == [far_street] and night.session.seconds_off() == [0, 390]
}

test "one that only just can is kept" {
  expect paused_in_step(3301).instruction == open(0, due: 330)
  var night = paused_in_step(3300)
  expect night.finish() == (3600, :narrowed) and night.times_ordered(0, :open) == [3420]
  expect night.session.suspects() == [far_street]
}

test "a step whose order is unanswered is judged once it's answered" {
  var program = with_v0_ordered(two_streets)
  until = each(3300, 3301)
  expect program.pause(90, until) == shut(0, due: 240)
  expect program.turn(120, :shut) == if until == 3300 { :wait(3300) } else { open(0, due: 300) }
}

fn with_late_crew_paused(until: Int) -> Timeline {
  var night = Timeline.new(samples.line(2, limit: 540), leaking_pipe: 1)
  night.turn_time = 200
  night.run_to(70)
  night.pause(until)
  night.run_to(260)
  expect night.positions == [:shut] and night.times_ordered(0, :shut) == [60, 240]
  night
}

test "if the pause has ended by then, it goes on like any other" {
  var night = with_late_crew_paused(until: 100)
  expect night.finish() == (720, :narrowed) and night.times_ordered(0, :open) == [390, 570]
  expect night.session.suspects() == [far_street] and night.session.seconds_off() == [0, 530]
}

test "if the pause has only a moment left, the step still needs all of its time" {
  var night = with_late_crew_paused(until: 270)
  expect night.instruction == open(0, due: 440) and night.finish() == (600, :narrowed)
  expect night.session.suspects() == [both_streets]
}

test "a step is judged again if the pause is made longer, and any first take is dropped with it" {
  var crew = Crew.starting_at(two_streets, 1100, repeats_steps: true)
  crew.take_step(1050)
  crew.turn(:shut)
  crew.session.pause(crew.now, crew.now + 600)
  expect crew.next() == :wait(crew.now + 600)
  crew.session.pause(crew.now, 7200)
  crew.turn(:open)
  crew.now = 7200
  crew.watch(1100)
  crew.take_step(1050)
  expect crew.session.suspects() == [both_streets]
}

test "a street that still has water needs time for the rest of the step, but not for the pause" {
  // V1 is still to shut, so the step needs 720 seconds. Street 1 counts as off until the answer.
  var map = twin_valves()
  map.streets[1].outage_limit = 900
  var program = with_v0_ordered(map)
  expect program.turn(120, :shut) == shut(1, due: 300)
  expect program.pause(120, 9000) == shut(1, due: 300)
  now = each(300, 301)
  expect program.turn(now, :open, valve: 1)
    == if now == 300 { :wait(9000) } else { open(0, due: 481) }
}

test "pauses that leave their steps too little time don't end the test" {
  map = samples.streets(5, [(0, 1), (0, 2), (0, 3), (0, 4)], limit: 1500)
  var night = Timeline.new(map, leaking_pipe: 4)
  for _ in 0..3 {
    while not night.positions.has(:shut) { expect night.advance(10_000) }
    valve = night.positions.find(:shut) else panic("a valve has just been shut")
    night.pause(night.now + 1200)
    expect night.instruction == open(valve, due: night.now + 180)
    night.run_to(night.now + 1200)
  }

  expect night.finish().1 == :narrowed
  expect night.session.suspects() == [Area { ..far_street, pipes: [4] }]
}

test "steps that are dropped for a pause don't count as showing nothing" {
  map = samples.streets(5, [(0, 1), (0, 2), (0, 3), (0, 4)], limit: 600)
  var program = Program.new(map)
  expect program.settle(1250, 60) == shut(0, due: 240)
  for valve in 0..3 {
    start = 60 + 1020 * valve
    _ = program.turn(start, :shut, valve)
    expect program.pause(start, start + 900) == open(valve, due: start + 180)
    expect program.turn(start + 180, :open, valve) == :wait(start + 900)
    program.next_reading = start + 900
    expect program.settle(1250, start + 1020) == shut(valve + 1, due: start + 1200)
  }
}

// In the rest of these, the pause comes between a settled flow at rest and the call of `next`.
test "a step that was about to begin waits for the pause's end" {
  var crew = Crew.starting_at(two_streets, 1100)
  crew.session.pause(120, 600)
  expect crew.next() == :wait(600) and crew.session.next(599) == :wait(600)
  expect crew.session.next(600) == shut(0, due: 780)
}

test "its valve is reopened if the crew shuts it meanwhile" {
  var crew = Crew.starting_at(two_streets, 1100)
  crew.session.pause(120, 600)
  expect crew.next() == :wait(600)
  crew.session.report_turned(200, 0, :shut)
  expect crew.session.next(200) == open(0, due: 380)
}

test "a first take is kept for a second after the pause" {
  var crew = Crew.starting_at(two_streets, 1100, repeats_steps: true)
  crew.take_step(1050)
  crew.session.pause(crew.now, crew.now + 120)
  expect crew.next() == :wait(crew.now + 120)
  crew.watch(3000)
  crew.take_step(1050)
  expect crew.next() == :done(:narrowed)
  expect crew.session.suspects() == [near_street]
}

test "the end isn't delayed if no step is left, or there's no time for a second take" {
  (flow, suspect) = each((50, far_street), (1050, both_streets))
  var crew = Crew.starting_at(samples.line(2, limit: 540), 1100, repeats_steps: true)
  crew.take_step(flow)
  crew.session.pause(crew.now, 9000)
  expect crew.next() == :done(:narrowed) and crew.session.suspects() == [suspect]
}
