// A crew has shut valves that it wasn't told to. The order in which the library has them reopened
// is compared with every other order.

import random
import /src/pipe_map { PipeMap, Valve }
import /src/samples
import /src/settings { usual_settings }
import /steptest { Session }

const valve_time = 180

type Mishap {
  map: PipeMap,
  session: Session,
  now: Int = 0,
  // The valves that the crew shut, the earliest first.
  shut: List<Int> = [],
  // Valves that were already stuck shut.
  stuck: List<Int>,
  seconds_dry: List<Int>,
}

fn Mishap.new(
  take map: PipeMap,
  edit rng: random.Rng,
  tries: Int = 5,
  stuck: [Int] = [],
) -> Mishap {
  for edit street in map.streets { street.outage_limit = rng.below(1500) }
  session = Session.new(map, usual_settings())
  var mishap = Mishap { map, session, stuck, seconds_dry: List.filled(map.streets.size, 0) }
  for valve in stuck { mishap.session.report_stuck(0, valve, :shut) }
  for _ in 0..min(tries, map.valves.size) {
    if mishap.shut.size == 6 { break }
    valve = rng.below(map.valves.size)
    if map.valves[valve].original == :shut or (mishap.shut + stuck).has(valve) { continue }

    seconds = rng.below(100)
    for s in mishap.dry_streets(mishap.shut) { mishap.seconds_dry[s] += seconds }
    mishap.now += seconds
    mishap.shut.push(valve)
    mishap.session.report_turned(mishap.now, valve, :shut)
    _ = mishap.session.next(mishap.now)
  }

  mishap
}

fn Mishap.pipes_behind(self, shut: [Int]) -> List<Int> {
  is_wet = samples.wet_without(@map, @map.original_positions(), shut)
  List.filled_by(is_wet.size, p => Int(p)).filter(p => not is_wet[p])
}

// These two leave out what a stuck valve keeps dry in any order.
fn Mishap.dry_pipes(self, shut: [Int]) -> List<Int> {
  stranded = @pipes_behind(@stuck)
  @pipes_behind(@stuck + shut).filter(p => not stranded.has(p))
}

fn Mishap.dry_streets(self, shut: [Int]) -> Set<Int> {
  stranded = Set.of(@pipes_behind(@stuck).map(p => @map.pipes[p].street))
  Set.of(@pipes_behind(@stuck + shut).map(p => @map.pipes[p].street)).difference(stranded)
}

// The order that the library gives a crew which takes all of its time over each valve.
fn Mishap.order_given(self) -> List<Int> {
  var session = copy @session, now = @now, order = List<Int>()
  while session.next(now) is :turn(turn) {
    expect turn.position == :open and turn.due == now + valve_time
    order.push(turn.valve)
    now = turn.due
    session.report_turned(now, turn.valve, :open)
  }

  expect order.sorted() == @shut.sorted()
  order
}

// How far the worst street would pass its limit, if the valves were reopened in this order.
fn Mishap.overrun(self, order: [Int]) -> Int {
  var seconds_dry = copy @seconds_dry, worst = 0
  for done in 0..order.size {
    for s in @dry_streets(order[done..]) {
      seconds_dry[s] += valve_time
      worst = max(worst, seconds_dry[s] - @map.streets[s].outage_limit)
    }
  }

  worst
}

fn Mishap.turns_with_protected_off(self, order: [Int]) -> Int {
  List
    .filled_by(order.size, done => @dry_pipes(order[done..]))
    .count(dry => dry.any(p => @map.pipes[p].is_protected))
}

fn every_order(valves: [Int]) -> List<List<Int>> {
  if valves.is_empty() { return [[]] }
  valves.flat_map(first => {
    every_order(valves.filter(v => v != first)).map(rest => [first] + rest)
  })
}

fn branched_map(edit rng: random.Rng) -> PipeMap {
  samples.streets(8, List.filled_by(7, v => (Int(rng.below(v + 1)), v + 1)))
}

test "on a branched map, no other order would keep the streets nearer to their limits" (seed: u32) {
  var rng = random.new(seed)
  mishap = Mishap.new(branched_map(edit rng), edit rng)
  expect mishap.overrun(mishap.order_given())
    == every_order(mishap.shut).map(order => mishap.overrun(order)).min()
}

test "nor get the water back to the protected customers sooner" (seed: u32) {
  var rng = random.new(seed)
  var map = branched_map(edit rng)
  for edit pipe in map.pipes { pipe.is_protected = rng.below(4) == 0 }
  mishap = Mishap.new(map, edit rng)
  expect mishap.turns_with_protected_off(mishap.order_given())
    == every_order(mishap.shut).map(order => mishap.turns_with_protected_off(order)).min()
}

test "on any map, it does at least as well as reopening the latest first" (seed: u32) {
  var rng = random.new(seed)
  var map = samples.random_map(edit rng)
  for edit pipe in map.pipes { pipe.is_protected = false }
  mishap = Mishap.new(map, edit rng)
  expect mishap.overrun(mishap.order_given()) <= mishap.overrun(mishap.shut.reversed())
}

// Some of its streets have several pipes, and some of its customers are protected.
fn looped_map(edit rng: random.Rng) -> PipeMap {
  var map = samples.streets(6, List.filled_by(5, v => (Int(rng.below(v + 1)), v + 1)))
  for _ in 0..1 + rng.below(4) {
    map.valves.push(Valve { from: rng.below(12), to: rng.below(12), original: :open })
  }

  for edit pipe in map.pipes {
    pipe.is_protected = rng.below(5) == 0
    if rng.below(4) == 0 { pipe.street = rng.below(6) }
  }

  map
}

fn Mishap.harm(self, order: [Int]) -> (Int, Int) {
  (@turns_with_protected_off(order), @overrun(order))
}

test "on any map, no order is better for protected customers, or else for the limits" (seed: u32) {
  var rng = random.new(seed)
  map = if rng.below(4) == 0 { samples.random_map(edit rng) } else { looped_map(edit rng) }
  stuck = List.filled_by(map.valves.size, v => Int(v)).filter(_ => rng.below(12) == 0)
  mishap = Mishap.new(map, edit rng, tries: 9, stuck: stuck)
  least = every_order(mishap.shut).map(order => mishap.harm(order)).min()
  expect mishap.harm(mishap.order_given()) == least
  expect mishap.harm(mishap.session.closing_plan().map(turn => turn.valve)) == least
}
