import ./src/pipe_map { Valve }
import ./src/samples
import ./src/settings { usual_settings }
import ./tests/answers { both_streets, far_street, open, shut }

fn begin(map: PipeMap) -> Session { Session.new(map, usual_settings()) }

// Reports a steady flow for the two minutes after `from`, and asks what to do then.
fn Session.after_steady(edit self, from: Int, flow: Int) -> Instruction {
  for now in from + 30..=from + 120 by 30 { @report_flow(now, flow) }
  @next(from + 120)
}

// A test of a district with a leak of 1000 l/h, whose first valve was shut at time 200.
fn with_first_shut(map: PipeMap) -> Session {
  var session = begin(map)
  :turn(order) = session.after_steady(0, 1000 + 50 * map.pipes.size) else panic("no step")
  session.report_turned(200, order.valve, :shut)
  session
}

test "one step tells two streets apart" {
  var session = begin(samples.line(2))
  expect session.next(0) == :wait(60)
  expect session.after_steady(0, 1100) == shut(0, due: 300)
  session.report_turned(200, 0, :shut)
  expect session.next(200) == :wait(800) and session.isolated_pipes() == [1]
  expect session.after_steady(200, 50) == open(0, due: 500)
  session.report_turned(400, 0, :open)
  expect session.after_steady(400, 1100) == :done(:narrowed)
  expect session.suspects() == [far_street]
  expect session.seconds_off() == [0, 280]
}

test "a reading with only one of a ring's two valves shut isn't used" {
  var session = with_first_shut(samples.ring(2))
  expect session.after_steady(200, 1100) == shut(1, due: 500)
  expect session.isolated_pipes() == []
}

test "a step isn't confirmed while one of its valves is shut, though the water is back" {
  var session = with_first_shut(samples.ring(2))
  session.report_turned(300, 1, :shut)
  expect session.after_steady(300, 50) == open(1, due: 600)
  session.report_turned(500, 1, :open)
  expect session.after_steady(500, 1100) == open(0, due: 800)
  expect session.suspects()[0].pipes == [0, 1]
  session.report_turned(700, 0, :open)
  expect session.after_steady(700, 1100) == :done(:narrowed) and session.suspects()[0].pipes == [1]
}

test "after a step, the flow has until the longest wait to come back" {
  var session = with_first_shut(samples.line(2))
  expect session.after_steady(200, 50) == open(0, due: 500)
  session.report_turned(400, 0, :open)

  // The main is refilling, or somebody has left a tap on.
  expect session.after_steady(400, 1800) == :wait(580)
  time = each(999, 1000)
  for now in time - 60..=time by 30 { session.report_flow(now, 1800) }
  expect session.next(time) == if time < 1000 { :wait(time + 60) } else { shut(0, due: 1180) }
  expect session.suspects()
    == [Area { ..both_streets, leak: if time < 1000 { 1000 } else { 1700 } }]
}

test "a tap that hides a step's drop, and is still running afterward, doesn't clear the leak" {
  // Street 1 leaks 1000 l/h. While it's off, somebody in street 0 starts to draw as much.
  var session = with_first_shut(samples.line(2))
  expect session.after_steady(200, 1050) == open(0, due: 500)
  session.report_turned(400, 0, :open)
  expect session.after_steady(400, 2100) == :wait(580)
  expect session.after_steady(520, 1100) == shut(0, due: 820)
  expect session.suspects()[0].pipes == [0, 1]
}

test "readings from when the crew was at a valve don't count, even if it never moved" {
  var session = begin(samples.line(2))
  expect session.after_steady(0, 1100) == shut(0, due: 300)
  session.report_stuck(200, 0, :open)
  for now in 210..=300 by 30 { session.report_flow(now, 1100) }
  expect session.next(300) == :wait(360)
  session.report_flow(330, 1100)
  expect session.next(330) == :done(:narrowed)
}

test "with a silent meter, reopening is ordered by the outage limit or the longest wait" {
  var map = samples.line(2)
  (limit, time) = each((600, 540), (7200, 800))
  map.streets[1].outage_limit = limit
  var session = with_first_shut(map)
  expect session.next(time - 1) == :wait(time)
  expect session.next(time) == open(0, due: time + 180)
}

test "a step is given up if the crew is too late to finish it safely" {
  var map = samples.ring(2)
  map.streets[1].outage_limit = 900
  var session = with_first_shut(map)
  expect session.next(200) == shut(1, due: 380)
  expect session.next(560) == shut(1, due: 740)
  expect session.next(741) == open(1, due: 921)
  session.report_turned(800, 1, :open)
  expect session.next(800) == open(0, due: 980)
}

test "if a step's valve is stuck open, the others are reopened and nothing is ruled out" {
  var session = with_first_shut(samples.ring(2))
  session.report_stuck(300, 1, :open)
  expect session.next(300) == open(0, due: 480)
  session.report_turned(400, 0, :open)
  expect session.after_steady(400, 1100) == :done(:narrowed)
  expect session.suspects()[0].pipes == [0, 1]
}

test "a step's reading is thrown away if its valve turns out never to have shut" {
  var session = with_first_shut(samples.line(2))
  expect session.after_steady(200, 1050) == open(0, due: 500)
  session.report_stuck(400, 0, :open)
  expect session.after_steady(400, 1100) == :done(:narrowed)
  expect session.suspects()[0].pipes == [0, 1]
}

test "a wrong valve that cuts off a protected customer is reopened first" {
  var map = samples.streets(3, [(0, 1), (0, 2)])
  map.pipes[2].is_protected = true
  var session = with_first_shut(map)
  session.report_turned(250, 1, :shut)
  expect session.next(250) == open(1, due: 430)
}

test "it's reopened first even if the crew shut it in mistake for the one that was ordered" {
  var map = samples.streets(3, [(0, 1), (0, 2)])
  map.pipes[2].is_protected = true
  var session = begin(map)
  expect session.after_steady(0, 1150) == shut(0, due: 300)
  session.report_turned(250, 1, :shut)
  expect session.next(250) == open(1, due: 430)
}

test "a wrong valve waits its turn if a street that's already off can't wait for it" {
  var map = samples.streets(3, [(0, 1), (0, 2)])
  map.pipes[1].length = 200
  map.streets[1].outage_limit = 600
  var session = with_first_shut(map)
  expect session.next(200) == :wait(540)

  // Street 1 has to have water by 720.
  (now, first) = each((360, 1), (361, 0))
  session.report_turned(now, 1, :shut)
  expect session.next(now) == open(first, due: now + 180)
  expect session.closing_plan().map(turn => turn.valve) == [first, 1 - first]

  // The crew isn't sent to the other valve when it's half way to this one.
  expect session.next(now + 179) == open(first, due: now + 180)
  session.report_turned(now + 180, first, :open)
  expect session.next(now + 180) == open(1 - first, due: now + 360)
}

// The loop runs: inlet, V0, street 0, V2, street 1, V1, inlet. The crew has shut V1, V0 and V2.
fn with_loop_shut(limit: Int, is_protected: Bool) -> Session {
  var map = samples.behind_valves(2, [(4, 0), (3, 4), (1, 2)])
  (map.streets[1].outage_limit, map.pipes[1].is_protected) = (limit, is_protected)
  var session = begin(map)
  for valve in [1, 0, 2] {
    session.report_turned(0, valve, :shut)
    _ = session.next(0)
  }

  session
}

// Reopens each valve when it's due, from time 0, and returns them in order.
fn Session.reopen_all(edit self) -> List<Int> {
  var reopened = List<Int>()
  while @next(180 * reopened.size) is :turn(order) {
    reopened.push(order.valve)
    @report_turned(order.due, order.valve, :open)
  }

  reopened
}

test "on a loop, a street that can't wait gets its water back the short way round" {
  (limit, is_protected) = each((300, false), (3600, true))
  var session = with_loop_shut(limit, is_protected)
  expect session.reopen_all() == [1, 2, 0] and session.seconds_off()[1] == 180
}

test "the latest valve is still reopened first if that keeps every limit" {
  var session = with_loop_shut(each(360, 3600), is_protected: false)
  expect session.closing_plan().map(turn => turn.valve) == [2, 0, 1]
  expect session.reopen_all() == [2, 0, 1]
}

test "orders are only compared once there are no more than six valves to reopen" {
  // The last street is one valve from the water, or all of the others the long way round.
  count = each(6, 7)
  var map = samples.ring(count)
  map.pipes[count - 1].is_protected = true
  var session = begin(map)
  for valve in reverse 0..count { session.report_turned(0, valve, :shut) }
  reopened = session.reopen_all()
  expect if count == 6 { reopened == [5, 0, 1, 2, 3, 4] } else { reopened == [0, 6, 1, 2, 3, 4, 5] }
}

test "an order to reopen gives way to a wrong valve that cuts off a protected customer" {
  var map = samples.streets(3, [(0, 1), (0, 2)])
  map.pipes[2].is_protected = true
  var session = with_first_shut(map)
  expect session.after_steady(200, 100) == open(0, due: 500)
  session.report_turned(400, 1, :shut)
  expect session.next(400) == open(1, due: 580)
}

test "a street that a stuck valve has cut off doesn't hold up one that can be helped" {
  var map = samples.streets(4, [(0, 1), (0, 2), (0, 3)])
  (map.streets[1].outage_limit, map.streets[2].outage_limit) = (0, 200)
  var session = begin(map)
  session.report_stuck(0, 0, :shut)
  for valve in [1, 2] { session.report_turned(0, valve, :shut) }
  expect session.next(0) == open(1, due: 180)
}

test "news of another valve doesn't give the crew longer to reopen one" {
  var session = with_first_shut(samples.line(3))
  :turn(order) = session.after_steady(200, 100) else panic("no order to reopen")
  session.report_stuck(400, 1 - order.valve, :open)
  expect session.next(400) == open(order.valve, due: 500)
}

test "a valve that's shut just after the flow has settled is reopened before any step" {
  var session = begin(samples.line(3))
  for now in 30..=90 by 30 { session.report_flow(now, 1150) }
  session.report_turned(90, 1, :shut)
  expect session.next(90) == open(1, due: 270)
}

test "a stuck valve drops a step if it's freed, but not if it's reported stuck again" {
  var session = begin(samples.line(3))
  session.report_stuck(0, 1, :open)
  expect session.after_steady(0, 1150) == shut(0, due: 300)
  session.report_turned(200, 0, :shut)
  session.report_stuck(210, 1, :open)
  expect session.next(210) == :wait(800)
  session.report_turned(220, 1, :open)
  expect session.next(220) == open(0, due: 400)
}

test "a street isn't shut off a fourth time for a meter that never settles" {
  var session = begin(samples.line(2))
  for start in [0, 1000, 2000] {
    expect session.after_steady(start, 1100) == shut(0, due: start + 300)
    session.report_turned(start + 200, 0, :shut)
    expect session.next(start + 800) == open(0, due: start + 980)
    session.report_turned(start + 900, 0, :open)
  }

  expect session.after_steady(3000, 1100) == :done(:inconclusive)
}

test "stopping gives the closing plan before it's done" {
  var session = with_first_shut(samples.line(2))
  session.stop()
  expect session.closing_plan() == [Turn { valve: 0, position: :open }]
  expect session.next(210) == open(0, due: 390)
  session.report_turned(300, 0, :open)
  expect session.next(300) == :done(:stopped) and session.valves_out_of_place() == []
}

test "a valve that was ordered shut and never reported is ordered open in time" {
  var map = samples.line(2)
  map.streets[1].outage_limit = 600
  var session = begin(map)
  expect session.after_steady(0, 1100) == shut(0, due: 300)
  expect session.next(300) == shut(0, due: 480)
  expect session.next(480) == open(0, due: 660)
  expect session.isolated_pipes() == [] and session.seconds_off() == [0, 360]
}

test "stopping while the crew is at a valve isn't done until that's known to be open" {
  var session = begin(samples.line(2))
  expect session.after_steady(0, 1100) == shut(0, due: 300)
  session.stop()
  expect session.closing_plan() == [Turn { valve: 0, position: :open }]
  expect session.next(150) == open(0, due: 330)
  session.report_turned(200, 0, :open)
  expect session.next(200) == :done(:stopped)
}

test "a street that's left dry by a stuck valve is reported, even after a stop" {
  var session = with_first_shut(samples.line(2))
  if each(true, false) { session.stop() }
  session.report_stuck(300, 0, :shut)
  expect session.next(300) == :done(:supply_lost)
  expect session.isolated_pipes() == [1] and session.valves_out_of_place() == [0]

  // The crew frees it.
  session.report_turned(900, 0, :open)
  expect session.next(900) == :done(:stopped)
}

test "a valve that's stuck shut is left out of the closing plan, and listed as out of place" {
  var session = begin(samples.ring(3))
  session.report_turned(0, 0, :shut)
  session.report_stuck(0, 1, :shut)
  expect session.closing_plan() == [Turn { valve: 0, position: :open }]
  expect session.valves_out_of_place() == [0, 1]
}

test "an open boundary is shut again, or else ends the test" {
  var map = samples.line(2)
  map.junctions.push(:boundary)
  map.valves.push(Valve { from: 3, to: 4, original: :shut })
  var session = begin(map)
  session.report_turned(0, 1, :open)
  expect session.after_steady(0, 100) == shut(1, due: 300)
  session.report_stuck(200, 1, :open)
  expect session.after_steady(200, 100) == :done(:boundary_open)
  expect session.suspects()[0].pipes == [0, 1]
}

test "a boundary is shut again if a valve inside the district can feed the street instead" {
  var map = samples.line(2)
  map.junctions.push(:boundary)
  map.valves.push(Valve { from: 0, to: 3, original: :shut })
  map.valves.push(Valve { from: 3, to: 4, original: :shut })
  var session = begin(map)
  session.report_stuck(0, 0, :shut)
  for valve in [1, 2] { session.report_turned(0, valve, :open) }
  expect session.closing_plan() == [Turn { valve: 2, position: :shut }]
}

test "a report that's repeated changes nothing" {
  var session = with_first_shut(samples.line(2))
  session.report_turned(220, 0, :shut)
  expect session.next(220) == :wait(800)
}

test "a bad call is refused, and changes nothing" {
  var session = with_first_shut(samples.line(2))
  for now in [260, 290] { session.report_flow(now, 50) }
  before = copy session
  expect session.report_turned(300, each(-1, 1), :shut) fails :unknown_valve
  expect session.report_flow(300, each(Int.min_value(), max_flow + 1)) fails :flow_out_of_range
  expect session.next(each(-1, max_seconds + 1)) fails :time_out_of_range
  expect session.report_stuck(199, 0, :open) fails :clock_went_back
  expect session.report_part_way(300, each(-1, 1)) fails :unknown_valve
  expect session.report_part_way(max_seconds + 1, 0) fails :time_out_of_range
  expect session.report_part_way(199, 0) fails :clock_went_back
  expect session.next(199) fails :clock_went_back
  expect session.report_flow(199, 50) fails :clock_went_back
  expect session.site == before.site and session.search == before.search
  expect session.gauge.disturbed_at == 200

  // The two readings so far still count.
  session.report_flow(320, 50)
  expect session.next(320) == open(0, due: 500)
}

test "bad settings and bad maps are refused" {
  var map = samples.line(2)
  expect Session.new(map, Settings { ..usual_settings(), valve_time: 0 }) fails :bad_settings
  map.pipes[1].to = 9
  expect begin(map) fails :bad_map(:bad_pipe(1))
}

test "the largest numbers that are accepted don't overflow" {
  var map = samples.line(2, limit: max_seconds)
  for edit pipe in map.pipes { (pipe.length, pipe.night_use) = (1_000_000_000, 0) }
  settings = Settings {
    valve_time: 86_400,
    settle_time: 0,
    steady_time: 60,
    steady_band: max_flow,
    longest_wait: 86_400,
    telling_drop: max_flow,
  }

  var session = Session.new(map, settings)
  start = max_seconds - 1000
  expect session.after_steady(start, max_flow) == shut(0, due: start + 120 + 86_400)
  session.report_turned(start + 200, 0, :shut)
  expect session.after_steady(start + 200, -max_flow) is :turn(Order { position: :open, .. })
  session.report_turned(start + 400, 0, :open)
  expect session.after_steady(max_seconds - 120, max_flow) is :turn(Order { position: :shut, .. })
}

// A Night's claims would hold of one that excused everything, so this shows what it counts as late.
test "a street can use all of its limit, and passes it by just as long as the crew is late" {
  var map = samples.line(2)
  map.streets[1].outage_limit = 600
  var night = Night.new(map, usual_settings())
  for now in 30..=90 by 30 { night = night.after(now, :reading(1100)) }
  expect night.instruction == shut(0, due: 270)
  night = night.after(270, :turned).after(510, :nothing)
  expect night.instruction == open(0, due: 690)

  late = each(0, 1, 400)
  night = night.after(690, :nothing).after(690 + late, :turned)
  expect night.seconds_late == late and night.session.seconds_off() == [0, 600 + late]
  expect night.after(2000, :stop).instruction == :done(:stopped)
}
