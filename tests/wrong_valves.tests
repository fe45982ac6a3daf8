// A crew has shut valves that it wasn't told to. The order in which the library has them reopened
// is compared with every other order.

import random
import /src/pipe_map { PipeMap, Position }
import /src/samples
import /src/settings { usual_settings }
import /steptest { Session }

const valve_time = 180

type Mishap {
  map: PipeMap,
  session: Session,
  now: Int = 0,
  // The valves that the crew shut, the earliest first.
  shut: List<Int> = [],
  seconds_dry: List<Int>,
}

fn Mishap.new(take map: PipeMap, edit rng: random.Rng) -> Mishap {
  for edit street in map.streets { street.outage_limit = rng.below(1500) }
  session = Session.new(map, usual_settings())
  var mishap = Mishap { map, session, seconds_dry: List.filled(map.streets.size, 0) }
  for _ in 0..min(5, map.valves.size) {
    valve = rng.below(map.valves.size)
    if map.valves[valve].original == :shut or mishap.shut.has(valve) { continue }

    seconds = rng.below(100)
    for s in mishap.dry_streets(mishap.shut) { mishap.seconds_dry[s] += seconds }
    mishap.now += seconds
    mishap.shut.push(valve)
    mishap.session.report_turned(mishap.now, valve, :shut)
    _ = mishap.session.next(mishap.now)
  }

  mishap
}

fn Mishap.dry_pipes(self, shut: [Int]) -> List<Int> {
  var positions = @map.original_positions()
  for valve in shut { positions[valve] = Position.shut }
  is_wet = samples.wet_pipes(@map, positions)
  List.filled_by(is_wet.size, p => Int(p)).filter(p => not is_wet[p])
}

fn Mishap.dry_streets(self, shut: [Int]) -> Set<Int> {
  Set.of(@dry_pipes(shut).map(p => @map.pipes[p].street))
}

// The order that the library gives a crew which takes all of its time over each valve.
fn Mishap.order_given(self) -> List<Int> {
  var session = copy @session, now = @now, order = List<Int>()
  while session.next(now) is :turn(turn) {
    expect turn.position == :open and turn.due == now + valve_time
    order.push(turn.valve)
    now = turn.due
    session.report_turned(now, turn.valve, :open)
  }

  expect order.sorted() == @shut.sorted()
  order
}

// How far the worst street would pass its limit, if the valves were reopened in this order.
fn Mishap.overrun(self, order: [Int]) -> Int {
  var seconds_dry = copy @seconds_dry, worst = 0
  for done in 0..order.size {
    for s in @dry_streets(order[done..]) {
      seconds_dry[s] += valve_time
      worst = max(worst, seconds_dry[s] - @map.streets[s].outage_limit)
    }
  }

  worst
}

fn Mishap.turns_with_protected_off(self, order: [Int]) -> Int {
  List
    .filled_by(order.size, done => @dry_pipes(order[done..]))
    .count(dry => dry.any(p => @map.pipes[p].is_protected))
}

fn every_order(valves: [Int]) -> List<List<Int>> {
  if valves.is_empty() { return [[]] }
  valves.flat_map(first => {
    every_order(valves.filter(v => v != first)).map(rest => [first] + rest)
  })
}

fn branched_map(edit rng: random.Rng) -> PipeMap {
  samples.streets(8, List.filled_by(7, v => (Int(rng.below(v + 1)), v + 1)))
}

test "on a branched map, no other order would keep the streets nearer to their limits" (seed: u32) {
  var rng = random.new(seed)
  mishap = Mishap.new(branched_map(edit rng), edit rng)
  expect mishap.overrun(mishap.order_given())
    == every_order(mishap.shut).map(order => mishap.overrun(order)).min()
}

test "nor get the water back to the protected customers sooner" (seed: u32) {
  var rng = random.new(seed)
  var map = branched_map(edit rng)
  for edit pipe in map.pipes { pipe.is_protected = rng.below(4) == 0 }
  mishap = Mishap.new(map, edit rng)
  expect mishap.turns_with_protected_off(mishap.order_given())
    == every_order(mishap.shut).map(order => mishap.turns_with_protected_off(order)).min()
}

test "on any map, it does at least as well as reopening the latest first" (seed: u32) {
  var rng = random.new(seed)
  var map = samples.random_map(edit rng)
  for edit pipe in map.pipes { pipe.is_protected = false }
  mishap = Mishap.new(map, edit rng)
  expect mishap.overrun(mishap.order_given()) <= mishap.overrun(mishap.shut.reversed())
}
