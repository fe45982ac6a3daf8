// A valve jams between open and shut.

import /src/pipe_map { Junction, Valve }
import /src/samples
import /src/settings { usual_settings }
import /src/suspects { Area }
import /steptest { Session }
import ./answers { open, shut }
import ./timeline { Timeline }

// The ring runs: inlet, V0, street 0, V1, the clinic, V2, street 2, V3, inlet. V0 has just been
// ordered shut.
fn clinic_ring() -> Session {
  var map = samples.behind_valves(3, [(6, 0), (1, 2), (3, 4), (5, 6)])
  map.pipes[1].is_protected = true
  night = Timeline.starting_at(map, 1150)
  expect night.instruction == shut(0, due: 240)
  night.session
}

test "a valve that's part way passes water, and ends the test for good with the suspects kept" {
  var session = clinic_ring()
  session.report_part_way(120, 0)
  expect session.next(120) is :done(_) and session.isolated_pipes() == []
  expect session.suspects() == [Area { pipes: [0, 1, 2], leak: 1000, was_isolated: false }]
  expect session.report_part_way(120, 4) fails :unknown_valve

  if each(true, false) {
    session.report_turned(200, 0, :open)
  } else {
    session.report_stuck(200, 0, :open)
  }

  expect session.next(200) == :done(:stopped) and session.valves_out_of_place() == []
}

test "if the crew gets it shut after all, it's ordered open" {
  var session = clinic_ring()
  session.report_part_way(120, 0)
  session.report_turned(200, 0, :shut)
  expect session.next(200) == open(0, due: 380)
}

test "an outage ends when a valve jams on its way open" {
  var session = Session.new(samples.line(2), usual_settings())
  session.report_turned(0, 0, :shut)
  session.report_part_way(100, 0)
  expect session.next(500) is :done(_) and session.seconds_off() == [0, 100]
}

test "a test that was already over keeps its outcome once the valve is freed" {
  var session = Timeline.starting_at(samples.line(2), 100).session
  session.report_part_way(100, 0)
  session.report_turned(200, 0, :open)
  expect session.next(200) == :done(:no_leak)
}

test "the crew and the day shift are told of a valve that's part way" {
  var session = clinic_ring()
  session.report_part_way(120, 0)
  expect session.valves_out_of_place() == [0] and session.next(120) == :done(:valve_part_way)
}

test "the step's other valves are reopened first" {
  var session = clinic_ring()
  session.report_turned(120, 0, :shut)
  expect session.next(120) == shut(1, due: 300)
  session.report_part_way(180, 1)
  expect session.isolated_pipes() == [] and session.next(180) == open(0, due: 360)
  session.report_turned(360, 0, :open)
  expect session.next(360) == :done(:valve_part_way) and session.valves_out_of_place() == [1]
}

test "so is one that was ordered shut, if the crew jams another in mistake for it" {
  var session = clinic_ring()
  session.report_part_way(120, 3)
  expect session.next(120) == open(0, due: 300)
}

// One street has V0 to an inlet at one end, and a normally shut V1 to `far_end` at the other.
fn with_spare_feed(far_end: Junction) -> Session {
  var map = samples.behind_valves(1, [(2, 0)])
  map.junctions.push(far_end)
  map.valves.push(Valve { from: 1, to: 3, original: :shut })
  Session.new(map, usual_settings())
}

test "a feed that the crew opened stays open while the street's own is part way" {
  far_end = each(Junction.inlet, :boundary)
  var session = with_spare_feed(far_end)
  session.report_part_way(0, 0)
  session.report_turned(10, 1, :open)
  expect session.closing_plan() == [] and session.valves_out_of_place() == [0, 1]
  expect session.next(10) == :done(if far_end == :inlet { :valve_part_way } else { :boundary_open })
}

test "it's shut again if the street's own is stuck fully open" {
  var session = with_spare_feed(:inlet)
  if each(true, false) { session.report_part_way(0, 0) }
  session.report_stuck(0, 0, :open)
  session.report_turned(10, 1, :open)
  expect session.next(10) == shut(1, due: 190)
}

test "a boundary that's part way is open" {
  var session = with_spare_feed(:boundary)
  session.report_part_way(0, 1)
  expect session.next(0) == :done(:boundary_open) and session.valves_out_of_place() == [1]
}

test "a dry street matters more than a valve that's part way" {
  var session = Session.new(samples.line(3), usual_settings())
  session.report_part_way(0, 0)
  session.report_stuck(0, 1, :shut)
  expect session.next(0) == :done(:supply_lost)
}
