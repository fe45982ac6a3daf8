// A valve jams between open and shut.

import /src/pipe_map { Position }
import /src/samples
import /src/settings { usual_settings }
import /src/site { Order }
import /src/suspects { Area }
import /steptest { Instruction, Session }

fn turn(valve: Int, position: Position, due: Int) -> Instruction {
  :turn(Order { valve, position, due })
}

// The ring runs: inlet, V0, street 0, V1, the clinic, V2, street 2, V3, inlet. V0 has just been
// ordered shut.
fn clinic_ring() -> Session {
  var map = samples.behind_valves(3, [(6, 0), (1, 2), (3, 4), (5, 6)])
  map.pipes[1].is_protected = true
  var session = Session.new(map, usual_settings())
  for now in [0, 30, 60] { session.report_flow(now, 1150) }
  expect session.next(60) == turn(0, :shut, due: 240)
  session
}

test "a valve that's part way passes water, and ends the test for good with the suspects kept" {
  var session = clinic_ring()
  session.report_part_way(120, 0)
  expect session.next(120) is :done(_) and session.isolated_pipes() == []
  expect session.suspects() == [Area { pipes: [0, 1, 2], leak: 1000, was_isolated: false }]
  expect session.report_part_way(120, 4) fails :unknown_valve

  if each(true, false) {
    session.report_turned(200, 0, :open)
  } else {
    session.report_stuck(200, 0, :open)
  }

  expect session.next(200) == :done(:stopped) and session.valves_out_of_place() == []
}

test "if the crew gets it shut after all, it's ordered open" {
  var session = clinic_ring()
  session.report_part_way(120, 0)
  session.report_turned(200, 0, :shut)
  expect session.next(200) == turn(0, :open, due: 380)
}

test "an outage ends when a valve jams on its way open" {
  var session = Session.new(samples.line(2), usual_settings())
  session.report_turned(0, 0, :shut)
  session.report_part_way(100, 0)
  expect session.next(500) is :done(_) and session.seconds_off() == [0, 100]
}

test "a test that was already over keeps its outcome once the valve is freed" {
  var session = Session.new(samples.line(2), usual_settings())
  for now in [0, 30, 60] { session.report_flow(now, 100) }
  session.report_part_way(100, 0)
  session.report_turned(200, 0, :open)
  expect session.next(200) == :done(:no_leak)
}
