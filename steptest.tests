import ./src/pipe_map { Valve }
import ./src/samples
import ./src/settings { usual_settings }
import ./tests/answers { both_streets, far_street, open, shut }
import ./tests/timeline { Timeline }

fn begin(map: PipeMap) -> Session { Session.new(map, usual_settings()) }

// A district that loses 1,000 l/h. Its first valve was ordered shut at 60, and is due at 240.
fn with_first_ordered(map: PipeMap) -> Timeline {
  Timeline.starting_at(map, 1000 + 50 * map.pipes.size)
}

// It's 120, and the crew has just shut that valve.
fn with_first_shut(map: PipeMap) -> Timeline {
  var night = with_first_ordered(map)
  night.run_to(120)
  expect night.positions.has(:shut)
  night
}

test "one step tells two streets apart" {
  var night = Timeline.new(samples.line(2), leaking_pipe: 1)
  expect night.session.next(0) == :wait(60)
  night.run_to(120)
  expect night.session.isolated_pipes() == [1]
  night.run_to(421)
  expect night.told == [
    (0, :wait(60)),
    (60, shut(0, due: 240)),
    (120, :wait(720)),
    (240, open(0, due: 420)),
    (300, :wait(360)),
    (420, :done(:narrowed)),
  ]

  expect night.session.suspects() == [far_street] and night.session.seconds_off() == [0, 240]
}

test "flows that come before `next` is called don't disturb the step that's due" {
  var session = begin(samples.line(2))
  for now in 0..=150 by 30 {
    session.report_flow(now, if now <= 60 { 1100 } else { 100 })
  }

  expect session.next(150) == shut(0, due: 330) and session.suspects() == [both_streets]
}

test "a reading with only one of a ring's two valves shut isn't used" {
  var night = with_first_shut(samples.ring(2))
  night.turn_time = 180
  night.watch(1100)
  expect night.instruction == shut(1, due: 300) and night.session.isolated_pipes() == []
}

test "a step isn't confirmed while one of its valves is shut, though the water is back" {
  var night = with_first_shut(samples.ring(2))
  night.turn_time = 180
  night.turn(:shut, valve: 1)
  night.watch(50)
  expect night.instruction == open(1, due: 600)
  night.turn(:open, valve: 1)
  night.watch(1100)
  expect night.instruction == open(0, due: 780) and night.session.suspects() == [both_streets]
  night.turn(:open, valve: 0)
  night.watch(1100)
  expect night.instruction == :done(:narrowed) and night.session.suspects() == [far_street]
}

test "after a step, the flow has until the longest wait to come back" {
  // The main is refilling from 300, or somebody has left a tap on.
  var night = with_first_ordered(samples.line(2))
  night.take_step(50, afterward: 1800)
  expect night.instruction == :wait(480)
  time = each(899, 900)
  night.next_reading = time - 60
  night.watch(1800, last: time)
  expect night.instruction == if time < 900 { :wait(time + 60) } else { shut(0, due: 1080) }
  expect night.session.suspects()
    == [Area { ..both_streets, leak: if time < 900 { 1000 } else { 1700 } }]
}

test "a tap that hides a step's drop, and is still running afterward, doesn't clear the leak" {
  // Street 1 leaks 1000 l/h. While it's off, somebody in street 0 starts to draw as much.
  var night = with_first_ordered(samples.line(2))
  night.take_step(1050, afterward: 2100)
  expect night.instruction == :wait(480)
  night.watch(1100)
  expect night.instruction == shut(0, due: 690) and night.session.suspects() == [both_streets]
}

test "readings from when the crew was at a valve don't count, even if it never moved" {
  var night = with_first_ordered(samples.line(2))
  night.run_to(110)
  night.report_stuck(0, :open)
  expect night.finish() == (240, :narrowed)
}

test "with a silent meter, reopening is ordered by the outage limit or the longest wait" {
  var map = samples.line(2)
  (limit, time) = each((600, 480), (7200, 720))
  map.streets[1].outage_limit = limit
  var session = with_first_shut(map).session
  expect session.next(time - 1) == :wait(time)
  expect session.next(time) == open(0, due: time + 180)
}

test "a step is given up if the crew is too late to finish it safely" {
  var map = samples.ring(2)
  map.streets[1].outage_limit = 900
  var session = with_first_shut(map).session
  expect session.next(120) == shut(1, due: 300)
  expect session.next(480) == shut(1, due: 660)
  expect session.next(661) == open(1, due: 841)
  session.report_turned(720, 1, :open)
  expect session.next(720) == open(0, due: 900)
}

test "if a step's valve is stuck open, the others are reopened and nothing is ruled out" {
  var night = with_first_shut(samples.ring(2))
  night.run_to(170)
  night.report_stuck(1, :open)
  expect night.instruction == open(0, due: 350) and night.finish() == (360, :narrowed)
  expect night.session.suspects() == [both_streets]
}

test "a step's reading is thrown away if its valve turns out never to have shut" {
  var night = with_first_shut(samples.line(2))
  night.watch(1050)
  expect night.instruction == open(0, due: 420)
  night.run_to(270)
  night.report_stuck(0, :open)
  night.watch(1100)
  expect night.instruction == :done(:narrowed) and night.session.suspects() == [both_streets]
}

test "a wrong valve that cuts off a protected customer is reopened first" {
  var map = samples.streets(3, [(0, 1), (0, 2)])
  map.pipes[2].is_protected = true
  var session = with_first_shut(map).session
  session.report_turned(170, 1, :shut)
  expect session.next(170) == open(1, due: 350)
}

test "it's reopened first even if the crew shut it in mistake for the one that was ordered" {
  var map = samples.streets(3, [(0, 1), (0, 2)])
  map.pipes[2].is_protected = true
  var session = with_first_ordered(map).session
  expect session.next(60) == shut(0, due: 240)
  session.report_turned(190, 1, :shut)
  expect session.next(190) == open(1, due: 370)
}

test "a wrong valve waits its turn if a street that's already off can't wait for it" {
  var map = samples.streets(3, [(0, 1), (0, 2)])
  map.pipes[1].length = 200
  map.streets[1].outage_limit = 600
  var session = with_first_shut(map).session
  expect session.next(120) == :wait(480)

  // Street 1 has to have water by 660.
  (now, first) = each((300, 1), (301, 0))
  session.report_turned(now, 1, :shut)
  expect session.next(now) == open(first, due: now + 180)
  expect session.closing_plan().map(turn => turn.valve) == [first, 1 - first]

  // The crew isn't sent to the other valve when it's half way to this one.
  expect session.next(now + 179) == open(first, due: now + 180)
  session.report_turned(now + 180, first, :open)
  expect session.next(now + 180) == open(1 - first, due: now + 360)
}

// The loop runs: inlet, V0, street 0, V2, street 1, V1, inlet. The crew has shut V1, V0 and V2.
fn with_loop_shut(limit: Int, is_protected: Bool) -> Session {
  var map = samples.behind_valves(2, [(4, 0), (3, 4), (1, 2)])
  (map.streets[1].outage_limit, map.pipes[1].is_protected) = (limit, is_protected)
  var session = begin(map)
  for valve in [1, 0, 2] {
    session.report_turned(0, valve, :shut)
    _ = session.next(0)
  }

  session
}

// Reopens each valve when it's due, from time 0, and returns them in order.
fn Session.reopen_all(edit self) -> List<Int> {
  var reopened = List<Int>()
  while @next(180 * reopened.size) is :turn(order) {
    reopened.push(order.valve)
    @report_turned(order.due, order.valve, :open)
  }

  reopened
}

test "on a loop, a street that can't wait gets its water back the short way round" {
  (limit, is_protected) = each((300, false), (3600, true))
  var session = with_loop_shut(limit, is_protected)
  expect session.reopen_all() == [1, 2, 0] and session.seconds_off()[1] == 180
}

test "the latest valve is still reopened first if that keeps every limit" {
  var session = with_loop_shut(each(360, 3600), is_protected: false)
  expect session.closing_plan().map(turn => turn.valve) == [2, 0, 1]
  expect session.reopen_all() == [2, 0, 1]
}

test "orders are only compared once there are no more than six valves to reopen" {
  // The last street is one valve from the water, or all of the others the long way round.
  count = each(6, 7)
  var map = samples.ring(count)
  map.pipes[count - 1].is_protected = true
  var session = begin(map)
  for valve in reverse 0..count { session.report_turned(0, valve, :shut) }
  reopened = session.reopen_all()
  expect if count == 6 { reopened == [5, 0, 1, 2, 3, 4] } else { reopened == [0, 6, 1, 2, 3, 4, 5] }
}

test "an order to reopen gives way to a wrong valve that cuts off a protected customer" {
  var map = samples.streets(3, [(0, 1), (0, 2)])
  map.pipes[2].is_protected = true
  var night = with_first_shut(map)
  night.watch(100)
  expect night.instruction == open(0, due: 420)
  night.run_to(290)
  night.report_turned(1, :shut)
  expect night.instruction == open(1, due: 470)
}

test "a street that a stuck valve has cut off doesn't hold up one that can be helped" {
  var map = samples.streets(4, [(0, 1), (0, 2), (0, 3)])
  (map.streets[1].outage_limit, map.streets[2].outage_limit) = (0, 200)
  var session = begin(map)
  session.report_stuck(0, 0, :shut)
  for valve in [1, 2] { session.report_turned(0, valve, :shut) }
  expect session.next(0) == open(1, due: 180)
}

test "news of another valve doesn't give the crew longer to reopen one" {
  var night = with_first_shut(samples.line(3))
  night.watch(100)
  :turn(order) = night.instruction else panic("no order to reopen")
  night.run_to(290)
  night.report_stuck(1 - order.valve, :open)
  expect night.instruction == open(order.valve, due: 420)
}

test "a valve that's shut just after the flow has settled is reopened before any step" {
  var night = Timeline.new(samples.line(3), leaking_pipe: 2)
  night.run_to_next_at(60)
  night.report_turned(1, :shut)
  expect night.instruction == open(1, due: 240)
}

test "a stuck valve drops a step if it's freed, but not if it's reported stuck again" {
  var night = Timeline.new(samples.line(3), leaking_pipe: 2)
  night.report_stuck(1, :open)
  night.run_to(130)
  night.report_stuck(1, :open)
  night.run_to(140)
  night.report_turned(1, :open)
  expect night.told_from(60) == [(60, shut(0, due: 240)), (120, :wait(720)), (140, open(0, 320))]
}

test "a street isn't shut off a fourth time for a meter that never settles" {
  var night = with_first_ordered(samples.line(2))
  for start in [60, 900, 1740] {
    expect night.instruction == shut(0, due: start + 180)
    night.next_reading = start + 720  // The meter is silent until the valve is open again.
    night.run_to(start + 661)
    expect night.instruction == open(0, due: start + 840)
    night.turn(:open)
    night.watch(1100, last: start + 840)
  }

  expect night.instruction == :done(:inconclusive)
}

test "stopping gives the closing plan before it's done" {
  var session = with_first_shut(samples.line(2)).session
  session.stop()
  expect session.closing_plan() == [Turn { valve: 0, position: :open }]
  expect session.next(210) == open(0, due: 390)
  session.report_turned(300, 0, :open)
  expect session.next(300) == :done(:stopped) and session.valves_out_of_place() == []
}

test "a valve that was ordered shut and never reported is ordered open in time" {
  var map = samples.line(2)
  map.streets[1].outage_limit = 600
  var session = with_first_ordered(map).session
  expect session.next(240) == shut(0, due: 420)
  expect session.next(420) == open(0, due: 600)
  expect session.isolated_pipes() == [] and session.seconds_off() == [0, 360]
}

test "stopping while the crew is at a valve isn't done until that's known to be open" {
  var session = with_first_ordered(samples.line(2)).session
  session.stop()
  expect session.closing_plan() == [Turn { valve: 0, position: :open }]
  expect session.next(150) == open(0, due: 330)
  session.report_turned(200, 0, :open)
  expect session.next(200) == :done(:stopped)
}

test "a street that's left dry by a stuck valve is reported, even after a stop" {
  var session = with_first_shut(samples.line(2)).session
  if each(true, false) { session.stop() }
  session.report_stuck(300, 0, :shut)
  expect session.next(300) == :done(:supply_lost)
  expect session.isolated_pipes() == [1] and session.valves_out_of_place() == [0]

  // The crew frees it.
  session.report_turned(900, 0, :open)
  expect session.next(900) == :done(:stopped)
}

test "a valve that's stuck shut is left out of the closing plan, and listed as out of place" {
  var session = begin(samples.ring(3))
  session.report_turned(0, 0, :shut)
  session.report_stuck(0, 1, :shut)
  expect session.closing_plan() == [Turn { valve: 0, position: :open }]
  expect session.valves_out_of_place() == [0, 1]
}

test "an open boundary is shut again, or else ends the test" {
  var map = samples.line(2)
  map.junctions.push(:boundary)
  map.valves.push(Valve { from: 3, to: 4, original: :shut })
  var night = Timeline.new(map, leaking_pipe: 1)
  night.turn_time = 180
  night.report_turned(1, :open)
  night.watch(100)
  expect night.instruction == shut(1, due: 180)
  night.report_stuck(1, :open)
  night.watch(100, last: 300)
  expect night.instruction == :done(:boundary_open) and night.session.suspects()[0].pipes == [0, 1]
}

test "a boundary is shut again if a valve inside the district can feed the street instead" {
  var map = samples.line(2)
  map.junctions.push(:boundary)
  map.valves.push(Valve { from: 0, to: 3, original: :shut })
  map.valves.push(Valve { from: 3, to: 4, original: :shut })
  var session = begin(map)
  session.report_stuck(0, 0, :shut)
  for valve in [1, 2] { session.report_turned(0, valve, :open) }
  expect session.closing_plan() == [Turn { valve: 2, position: :shut }]
}

test "a report that's repeated changes nothing" {
  var session = with_first_shut(samples.line(2)).session
  session.report_turned(140, 0, :shut)
  expect session.next(140) == :wait(720)
}

test "a bad call is refused, and changes nothing" {
  var session = with_first_shut(samples.line(2)).session
  for now in [180, 210] { session.report_flow(now, 50) }
  before = copy session
  expect session.report_turned(220, each(-1, 1), :shut) fails :unknown_valve
  expect session.report_flow(220, each(Int.min_value(), max_flow + 1)) fails :flow_out_of_range
  expect session.next(each(-1, max_seconds + 1)) fails :time_out_of_range
  expect session.report_stuck(119, 0, :open) fails :clock_went_back
  expect session.report_part_way(220, each(-1, 1)) fails :unknown_valve
  expect session.report_part_way(max_seconds + 1, 0) fails :time_out_of_range
  expect session.report_part_way(119, 0) fails :clock_went_back
  expect session.next(119) fails :clock_went_back
  expect session.report_flow(119, 50) fails :clock_went_back
  expect session.site == before.site and session.search == before.search
  expect session.gauge.disturbed_at == 120

  // The two readings so far still count.
  session.report_flow(240, 50)
  expect session.next(240) == open(0, due: 420)
}

test "bad settings and bad maps are refused" {
  var map = samples.line(2)
  expect Session.new(map, Settings { ..usual_settings(), valve_time: 0 }) fails :bad_settings
  map.pipes[1].to = 9
  expect begin(map) fails :bad_map(:bad_pipe(1))
}

test "the largest numbers that are accepted don't overflow" {
  var map = samples.line(2, limit: max_seconds)
  for edit pipe in map.pipes { (pipe.length, pipe.night_use) = (1_000_000_000, 0) }
  settings = Settings {
    valve_time: 86_400,
    settle_time: 0,
    steady_time: 60,
    steady_band: max_flow,
    longest_wait: 86_400,
    telling_drop: max_flow,
  }

  var night = Timeline.new(map, leaking_pipe: 1, settings: settings)
  start = max_seconds - 300
  (night.next_reading, night.instruction) = (start, :wait(start))
  night.watch(max_flow, last: start + 60)
  expect night.instruction == shut(0, due: start + 60 + 86_400)
  night.turn(:shut)
  night.watch(-max_flow, last: start + 180)
  night.turn(:open)
  night.watch(max_flow, last: max_seconds)
  expect night.instruction == shut(0, due: max_seconds + 86_400)
}

// A Night's claims would hold of one that excused everything, so this shows what it counts as late.
test "a street can use all of its limit, and passes it by just as long as the crew is late" {
  var map = samples.line(2)
  map.streets[1].outage_limit = 600
  var night = Night.new(map, usual_settings())
  for now in 30..=90 by 30 { night = night.after(now, :reading(1100)) }
  expect night.instruction == shut(0, due: 270)
  night = night.after(270, :turned).after(510, :nothing)
  expect night.instruction == open(0, due: 690)

  late = each(0, 1, 400)
  night = night.after(690, :nothing).after(690 + late, :turned)
  expect night.seconds_late == late and night.session.seconds_off() == [0, 600 + late]
  expect night.after(2000, :stop).instruction == :done(:stopped)
}
