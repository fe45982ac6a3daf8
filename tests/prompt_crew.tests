// A crew for the tests, which reports each turn when it's due.

import /src/pipe_map { PipeMap, Position }
import /src/settings { Settings, usual_settings }
import /steptest { Instruction, Session }

pub data Crew { session: Session, first_flow: Int, now: Int = 0 }

pub fn Crew.starting_at(map: PipeMap, first_flow: Int, repeats_steps: Bool = false) -> Crew {
  session = Session.new(map, Settings { ..usual_settings(), repeats_steps })
  var crew = Crew { session, first_flow }
  crew.watch(first_flow)
  crew
}

pub fn Crew.next(edit self) -> Instruction { @session.next(@now) }

// Reports a steady flow for two minutes.
pub fn Crew.watch(edit self, flow: Int) {
  for _ in 0..4 {
    @now += 30
    @session.report_flow(@now, flow)
  }
}

// Expects an order to turn this valve, and carries it out.
pub fn Crew.turn(edit self, position: Position, valve: Int = 0) {
  :turn(order) = @next() else panic("no turn was ordered")
  expect order.valve == valve and order.position == position
  @now = order.due
  @session.report_turned(@now, valve, position)
}

// Shuts a valve, sees this flow, reopens it, and watches the flow at rest, which is the first
// flow unless another is given.
pub fn Crew.take_step(edit self, flow: Int, afterward: Int? = none, valve: Int = 0) {
  @turn(:shut, valve)
  @watch(flow)
  @turn(:open, valve)
  @watch(afterward else @first_flow)
}
