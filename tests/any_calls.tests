// Calls in any order, as from a crew that ignores its instructions and a meter that says anything.

import random
import /src/pipe_map { Position }
import /src/samples
import /src/settings { Settings, usual_settings }
import /steptest { Session }

type Seconds = Int where 0 <= it <= 400
type Excess = Int where -2000 <= it <= 4000

type Call =
  | obey
  | ignore
  | sleep(Seconds)
  | steady(Excess)
  | turned(u8, Position)
  | stuck(u8, Position)
  | part_way(u8)
  | pause(Seconds)

test "whatever is reported, the orders are safe and a stop leads to the end" (
  seed: u32,
  repeats_steps: Bool,
  calls: List<Call>,
) {
  var rng = random.new(seed)
  map = samples.random_map(edit rng)
  var session = Session.new(map, Settings { ..usual_settings(), repeats_steps }), now = 0
  var positions = map.valves.map(valve => valve.original)
  var is_stuck = List.filled(map.valves.size, false), part_way = List<Int>()
  var paused_until = 0

  // The first reading starts a search, and the last calls are enough to put every valve back.
  script = [Call.steady(1500)] + calls + List.filled(map.valves.size, Call.obey)
  for at, call in script {
    if at > calls.size { session.stop() }
    instruction = session.next(now)
    was_wet = samples.wet_pipes(map, positions)
    match call {
      :obey => if instruction is :turn(order) {
        expect not is_stuck[order.valve]
        had_full_feed = samples.wet_without(map, positions, part_way)
        positions[order.valve] = order.position
        session.report_turned(now, order.valve, order.position)
        for p, is_wet in samples.wet_pipes(map, positions) {
          expect is_wet or not was_wet[p] or not map.pipes[p].is_protected
        }

        // Only a step may take a pipe's last full feed, and there are none once a valve is part
        // way.
        for p, has_full_feed in samples.wet_without(map, positions, part_way) {
          expect has_full_feed or not had_full_feed[p] or part_way.is_empty()
        }
      }
      :ignore => {}
      :pause(seconds) => {
        paused_until = now + seconds
        session.pause(now, paused_until)
      }
      :sleep(seconds) => now += seconds
      :steady(excess) => for _ in 0..4 {
        var flow = Int(excess)
        for p, pipe in map.pipes {
          if was_wet[p] { flow += pipe.night_use }
        }

        now += 30
        lists = (session.suspects(), session.set_aside())
        session.report_flow(now, flow)
        expect now >= paused_until or (session.suspects(), session.set_aside()) == lists
      }
      :turned(n, position) | :stuck(n, position) => if not map.valves.is_empty() {
        valve = Int(n) % map.valves.size
        (positions[valve], is_stuck[valve]) = (position, call is :stuck(_, _))
        part_way.retain(other => other != valve)
        if is_stuck[valve] {
          session.report_stuck(now, valve, position)
        } else {
          session.report_turned(now, valve, position)
        }
      }
      :part_way(n) => if not map.valves.is_empty() {
        valve = Int(n) % map.valves.size
        (positions[valve], is_stuck[valve]) = (:open, true)
        part_way.push_unique(valve)
        session.report_part_way(now, valve)
      }
    }
  }

  session.stop()
  :done(outcome) = session.next(now) else panic("the test isn't over")
  is_supplied = not samples.wet_pipes(map, positions).has(false)
  expect (outcome == :supply_lost) == not is_supplied and session.closing_plan() == []
  expect (outcome == :boundary_open)
    == (is_supplied and samples.mixes_with_neighbor(map, positions))
  expect (outcome == :valve_part_way)
    == (outcome is not :supply_lost | :boundary_open and not part_way.is_empty())
  for v, valve in map.valves {
    expect session.valves_out_of_place().has(v)
      == (positions[v] != valve.original or part_way.has(v))
  }

  if not is_stuck.has(true) { expect positions == map.valves.map(valve => valve.original) }
}
