// With `repeats_steps`, a step is taken twice, since a short draw may have hidden its drop.

import /src/pipe_map { PipeMap, Position }
import /src/samples
import /src/settings { Settings, usual_settings }
import /src/suspects { Area }
import /steptest { Instruction, Session }

const both_streets = Area { pipes: [0, 1], leak: 1000, was_isolated: false }
const near_street = Area { pipes: [0], leak: 1000, was_isolated: false }
const far_street = Area { pipes: [1], leak: 1000, was_isolated: true }

// A crew that reports each turn when it's due.
type Crew { session: Session, now: Int = 0 }

// The line runs: inlet, street 0, V0, street 1.
fn line(limit: Int = 3600) -> PipeMap {
  var map = samples.line(2)
  map.streets[1].outage_limit = limit
  map
}

fn Crew.new(map: PipeMap, repeats_steps: Bool = true) -> Crew {
  var crew = Crew { session: Session.new(map, Settings { ..usual_settings(), repeats_steps }) }
  crew.watch(1100)
  crew
}

fn Crew.next(edit self) -> Instruction { @session.next(@now) }

// Reports a steady flow for two minutes.
fn Crew.watch(edit self, flow: Int) {
  for _ in 0..4 {
    @now += 30
    @session.report_flow(@now, flow)
  }
}

// Expects an order to turn V0, and carries it out.
fn Crew.turn(edit self, position: Position) {
  :turn(order) = @next() else panic("no turn was ordered")
  expect order.valve == 0 and order.position == position
  @now = order.due
  @session.report_turned(@now, 0, position)
}

// Shuts V0, sees this flow, reopens it, and watches the flow at rest.
fn Crew.take_step(edit self, flow: Int, afterward: Int = 1100) {
  @turn(:shut)
  @watch(flow)
  @turn(:open)
  @watch(afterward)
}

test "a draw that hides all or part of one take's drop doesn't clear the leaking street" {
  (first, second) = each((1050, 50), (650, 50))
  var crew = Crew.new(line())
  crew.take_step(first)
  expect crew.session.suspects() == [both_streets]
  crew.take_step(second)
  expect crew.next() == :done(:narrowed) and crew.session.suspects() == [far_street]
}

test "a step that stops the whole leak isn't repeated, nor is any without the setting" {
  (repeats_steps, flow, suspect) = each((true, 50, far_street), (false, 1050, near_street))
  var crew = Crew.new(line(), repeats_steps)
  crew.take_step(flow)
  expect crew.next() == :done(:narrowed) and crew.session.suspects() == [suspect]
}
