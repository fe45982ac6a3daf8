// Plays a scripted night. The flow is reported every 30 seconds from 0, and is the use and leaks of
// the streets that have water. Each valve is turned and reported 60 seconds after it's first
// ordered. The program asks what to do after each call, and when a wait ends. At the same second, a
// turn comes first, then any other call, and then the flow.

import /src/pipe_map { PipeMap, Position }
import /src/samples
import /src/search { Outcome }
import /src/settings { Settings, usual_settings }
import /steptest { Instruction, Session }

pub data Timeline {
  map: PipeMap,
  session: Session,
  // What each pipe loses.
  leaks: List<Int>,
  // Use that the map doesn't expect, and that no valve cuts off.
  extra_use: Int = 0,
  // What the meter says in place of the true flow.
  shown_flow: Int? = none,
  reading_interval: Int = 30,
  // How long after a turn is first ordered it's made and reported.
  turn_time: Int = 60,
  positions: List<Position>,
  now: Int = 0,
  next_reading: Int = 0,
  instruction: Instruction = :wait(0),
  // When the latest turn was first ordered.
  ordered_at: Int = 0,
  // Each instruction that wasn't a repeat of the one before, and when it was given.
  told: List<(Int, Instruction)> = [],
}

pub fn Timeline.new(
  map: PipeMap,
  leaking_pipe: Int,
  leak: Int = 1000,
  repeats_steps: Bool = false,
  settings: Settings = usual_settings(),
) -> Timeline {
  Timeline {
    map,
    session: Session.new(map, Settings { ..settings, repeats_steps }),
    leaks: List.filled_by(map.pipes.size, p => if p == leaking_pipe { leak } else { 0 }),
    positions: map.original_positions(),
  }
}

// A night on which the meter has shown this flow from the start. It's 60 now, and that has settled.
pub fn Timeline.starting_at(map: PipeMap, flow: Int, repeats_steps: Bool = false) -> Timeline {
  var night = Timeline.new(map, leaking_pipe: 0, leak: 0, repeats_steps)
  night.watch(flow, last: 60)
  night
}

// Goes on to a time, and stops just before any flow that's reported then.
pub fn Timeline.run_to(edit self, time: Int) {
  while @advance(time) {}
}

// Goes on to a time, and stops just before the call of `next` that follows any flow then. So the
// test's own call comes in between.
pub fn Timeline.run_to_next_at(edit self, time: Int) {
  @run_to(time)
  if @next_reading == time { @report_flow() }
}

// Has the meter show this flow up to and including the time `last`, and then asks what to do.
// That's in two minutes unless it's given, which is just long enough for a flow to settle after a
// turn.
pub fn Timeline.watch(edit self, flow: Int, last: Int? = none) {
  @shown_flow = flow
  @run_to_next_at(last else (@now + 120))
  @ask()
}

// Has the meter show each of these flows in turn, from a time on, and then stay at the last.
pub fn Timeline.show(edit self, from: Int, flows: [Int]) {
  for at, flow in flows {
    @run_to(from + at * @reading_interval)
    @shown_flow = flow
  }
}

// Expects an order to turn this valve, and goes on until the crew has reported it.
pub fn Timeline.turn(edit self, position: Position, valve: Int = 0) {
  expect turn_of(@instruction) == (valve, position)
  @run_to(@ordered_at + @turn_time)
  expect @positions[valve] == position
}

// Shuts a valve, shows this flow, reopens it, and shows the flow at rest, which is as it was before
// unless another is given.
pub fn Timeline.take_step(edit self, flow: Int, afterward: Int? = none, valve: Int = 0) {
  at_rest = afterward else @shown_flow else @true_flow()
  @turn(:shut, valve)
  @watch(flow)
  @turn(:open, valve)
  @watch(at_rest)
}

// Returns when and how the test ends.
pub fn Timeline.finish(edit self) -> (Int, Outcome) {
  while @instruction is not :done(_) and @advance(100_000) {}
  some((time, :done(outcome))) = @told.last() else panic("the test never ends")
  (time, outcome)
}

pub fn Timeline.report_turned(edit self, valve: Int, position: Position) {
  @positions[valve] = position
  @session.report_turned(@now, valve, position)
  @ask()
}

pub fn Timeline.report_stuck(edit self, valve: Int, position: Position) {
  @positions[valve] = position
  @session.report_stuck(@now, valve, position)
  @ask()
}

pub fn Timeline.report_part_way(edit self, valve: Int) {
  @positions[valve] = :open
  @session.report_part_way(@now, valve)
  @ask()
}

pub fn Timeline.pause(edit self, until: Int) {
  @session.pause(@now, until)
  @ask()
}

pub fn Timeline.stop(edit self) {
  @session.stop()
  @ask()
}

pub fn Timeline.told_from(self, from: Int) -> List<(Int, Instruction)> {
  @told.filter(((time, _)) => time >= from)
}

// The times at which a valve was ordered to a position.
pub fn Timeline.times_ordered(self, valve: Int, position: Position) -> List<Int> {
  @told.filter(((_, given)) => turn_of(given) == (valve, position)).map(((time, _)) => time)
}

pub fn Timeline.true_flow(self) -> Int {
  var flow = @extra_use
  for p, is_wet in samples.wet_pipes(@map, @positions) {
    if is_wet { flow += @map.pipes[p].night_use + @leaks[p] }
  }

  flow
}

// Makes the next call, or returns false if there's none before the flow at `limit`. The expects
// here and in `ask` fail a library that would otherwise keep the night at one second forever.
fn Timeline.advance(edit self, limit: Int) -> Bool {
  turn_at = @ordered_at + @turn_time
  if @instruction is :turn(order) and turn_at <= min(limit, @next_reading) {
    @now = turn_at
    @report_turned(order.valve, order.position)
    expect turn_of(@instruction) != (order.valve, order.position)
  } else if @instruction is :wait(time) and time < min(limit, @next_reading) {
    @now = time
    @ask()
  } else if @next_reading < limit {
    @report_flow()
    @ask()
  } else {
    @now = limit
    return false
  }

  true
}

fn Timeline.report_flow(edit self) {
  (@now, @next_reading) = (@next_reading, @next_reading + @reading_interval)
  @session.report_flow(@now, @shown_flow else @true_flow())
}

fn Timeline.ask(edit self) {
  instruction = @session.next(@now)
  expect if instruction is :wait(time) { time > @now }
  if turn_of(instruction) != turn_of(@instruction) { @ordered_at = @now }
  if not @is_repeat(instruction) { @told.push((@now, instruction)) }
  @instruction = instruction
}

// At rest, each call of `next` asks for another minute, so that counts as a repeat too.
fn Timeline.is_repeat(self, instruction: Instruction) -> Bool {
  (time, last) = @told.last() else return false
  instruction == if last == :wait(time + 60) { :wait(@now + 60) } else { last }
}

fn turn_of(instruction: Instruction) -> (Int, Position)? {
  if instruction is :turn(order) { (order.valve, order.position) } else { none }
}
