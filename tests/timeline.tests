// A night for the tests, which is followed second by second. The flow is reported every 30 seconds,
// and is the use and leaks of the streets that have water. The program asks what to do after each
// call, and when a wait ends. At the same second, a turn comes first, then any other call, and then
// the flow.

import /src/pipe_map { PipeMap, Position }
import /src/samples
import /src/search { Outcome }
import /src/settings { Settings, usual_settings }
import /src/site { Order }
import /steptest { Instruction, Session }

pub data Timeline {
  map: PipeMap,
  session: Session,
  leaking_pipe: Int,
  leak: Int,
  // Use that the map doesn't expect, and that no valve cuts off.
  extra_use: Int = 0,
  // What the meter says in place of the true flow.
  shown_flow: Int? = none,
  // How long after a turn is first ordered it's made and reported.
  turn_time: Int = 60,
  positions: List<Position>,
  now: Int = 0,
  next_reading: Int = 0,
  instruction: Instruction = :wait(0),
  // Each order, and when it was first given.
  orders: List<(Int, Order)> = [],
}

pub fn Timeline.new(
  map: PipeMap,
  leaking_pipe: Int,
  leak: Int = 1000,
  repeats_steps: Bool = false,
) -> Timeline {
  session = Session.new(map, Settings { ..usual_settings(), repeats_steps })
  Timeline { map, session, leaking_pipe, leak, positions: map.original_positions() }
}

// Goes on to a time, and stops just before any flow that's reported then.
pub fn Timeline.run_to(edit self, time: Int) {
  while @instruction is not :done(_) and @advance(time) {}
}

// Returns when and how the test ends.
pub fn Timeline.finish(edit self) -> (Int, Outcome) {
  @run_to(100_000)
  :done(outcome) = @instruction else panic("the test never ends")
  (@now, outcome)
}

pub fn Timeline.pause(edit self, until: Int) {
  @session.pause(@now, until)
  @ask()
}

pub fn Timeline.stop(edit self) {
  @session.stop()
  @ask()
}

// The times at which a valve was ordered to a position.
pub fn Timeline.times_ordered(self, valve: Int, position: Position) -> List<Int> {
  @orders
    .filter(((_, order)) => order.valve == valve and order.position == position)
    .map(((time, _)) => time)
}

// Makes the next call, or returns false if there's none before the flow at `limit`.
pub fn Timeline.advance(edit self, limit: Int) -> Bool {
  turn_at = (@orders.last()?.0 else 0) + @turn_time
  if @instruction is :turn(order) and turn_at <= min(limit, @next_reading) {
    (@now, @positions[order.valve]) = (turn_at, order.position)
    @session.report_turned(@now, order.valve, order.position)
  } else if @instruction is :wait(time) and time < min(limit, @next_reading) {
    @now = time
  } else if @next_reading < limit {
    (@now, @next_reading) = (@next_reading, @next_reading + 30)
    @session.report_flow(@now, @shown_flow else @true_flow())
  } else {
    @now = limit
    return false
  }

  @ask()
  true
}

fn Timeline.ask(edit self) {
  instruction = @session.next(@now)
  if instruction is :turn(order) and instruction != @instruction { @orders.push((@now, order)) }
  @instruction = instruction
}

pub fn Timeline.true_flow(self) -> Int {
  var flow = @extra_use
  for p, is_wet in samples.wet_pipes(@map, @positions) {
    if is_wet {
      flow += @map.pipes[p].night_use + if p == @leaking_pipe { @leak } else { 0 }
    }
  }

  flow
}
