// A crew has shut valves that it wasn't told to. The order in which the library has them reopened
// is compared with every other order.

import random
import /src/pipe_map { PipeMap, Valve }
import /src/samples
import /src/settings { usual_settings }
import /steptest { Session }

const valve_time = 180

type Mishap {
  map: PipeMap,
  session: Session,
  now: Int = 0,
  // The valves that the crew shut, the earliest first.
  shut: List<Int> = [],
  // Valves that were already stuck shut.
  stuck: List<Int>,
  seconds_dry: List<Int>,
}

fn Mishap.new(
  take map: PipeMap,
  edit rng: random.Rng,
  tries: Int = 5,
  stuck: [Int] = [],
) -> Mishap {
  for edit street in map.streets { street.outage_limit = rng.below(1500) }
  session = Session.new(map, usual_settings())
  var mishap = Mishap { map, session, stuck, seconds_dry: List.filled(map.streets.size, 0) }
  for valve in stuck { mishap.session.report_stuck(0, valve, :shut) }
  for _ in 0..min(tries, map.valves.size) {
    if mishap.shut.size == 6 { break }
    valve = rng.below(map.valves.size)
    if map.valves[valve].original == :shut or (mishap.shut + stuck).has(valve) { continue }

    seconds = rng.below(100)
    for s in mishap.dry_streets(mishap.shut) { mishap.seconds_dry[s] += seconds }
    mishap.now += seconds
    mishap.shut.push(valve)
    mishap.session.report_turned(mishap.now, valve, :shut)
    _ = mishap.session.next(mishap.now)
  }

  mishap
}

fn Mishap.pipes_behind(self, shut: [Int]) -> List<Int> {
  is_wet = samples.wet_without(@map, @map.original_positions(), shut)
  List.filled_by(is_wet.size, p => Int(p)).filter(p => not is_wet[p])
}

// These two leave out what a stuck valve keeps dry in any order.
fn Mishap.dry_pipes(self, shut: [Int]) -> List<Int> {
  stranded = @pipes_behind(@stuck)
  @pipes_behind(@stuck + shut).filter(p => not stranded.has(p))
}

fn Mishap.dry_streets(self, shut: [Int]) -> Set<Int> {
  stranded = Set.of(@pipes_behind(@stuck).map(p => @map.pipes[p].street))
  Set.of(@pipes_behind(@stuck + shut).map(p => @map.pipes[p].street)).difference(stranded)
}

// The order that the library gives a crew which takes all of its time over each valve.
fn Mishap.order_given(self) -> List<Int> {
  var session = copy @session, now = @now, order = List<Int>()
  while session.next(now) is :turn(turn) {
    expect turn.position == :open and turn.due == now + valve_time
    order.push(turn.valve)
    now = turn.due
    session.report_turned(now, turn.valve, :open)
  }

  expect order.sorted() == @shut.sorted()
  order
}

// Who has no water while some valves are still shut.
data Dry { streets: List<Int>, has_protected: Bool }

// For how many turns a protected customer would be dry, and how far the worst street would pass its
// limit, if the valves were reopened in this order. `known` saves working out the water again.
fn Mishap.harm(self, order: [Int], edit known: Map<List<Int>, Dry>) -> (Int, Int) {
  var seconds_dry = copy @seconds_dry, protected_turns = 0, overrun = 0
  for done in 0..order.size {
    shut = order[done..].sorted()
    dry = known.get_or_insert_by(shut, () => Dry {
      streets: @dry_streets(shut).keys(),
      has_protected: @dry_pipes(shut).any(p => @map.pipes[p].is_protected),
    })

    if dry.has_protected { protected_turns += 1 }
    for s in dry.streets {
      seconds_dry[s] += valve_time
      overrun = max(overrun, seconds_dry[s] - @map.streets[s].outage_limit)
    }
  }

  (protected_turns, overrun)
}

// The rule: no order is better for protected customers, or else for the limits.
fn Mishap.expect_least_harm(self) {
  var known = Map<List<Int>, Dry>()
  least = every_order(@shut).map(order => @harm(order, edit known)).min()
  expect @harm(@order_given(), edit known) == least
  expect @harm(@session.closing_plan().map(turn => turn.valve), edit known) == least
}

fn every_order(valves: [Int]) -> List<List<Int>> {
  if valves.is_empty() { return [[]] }
  valves.flat_map(first => {
    every_order(valves.filter(v => v != first)).map(rest => [first] + rest)
  })
}

fn branched_map(edit rng: random.Rng) -> PipeMap {
  samples.streets(8, List.filled_by(7, v => (Int(rng.below(v + 1)), v + 1)))
}

// Some of its streets have several pipes, and some of its customers are protected.
fn looped_map(edit rng: random.Rng) -> PipeMap {
  var map = samples.streets(6, List.filled_by(5, v => (Int(rng.below(v + 1)), v + 1)))
  for _ in 0..1 + rng.below(4) {
    map.valves.push(Valve { from: rng.below(12), to: rng.below(12), original: :open })
  }

  for edit pipe in map.pipes {
    pipe.is_protected = rng.below(5) == 0
    if rng.below(4) == 0 { pipe.street = rng.below(6) }
  }

  map
}

// Each kind of map has a test of its own, since one test would draw far fewer maps of each.
test "the order is the best on a branched map" (seed: u32) {
  var rng = random.new(seed)
  Mishap.new(branched_map(edit rng), edit rng).expect_least_harm()
}

test "and on one with protected customers" (seed: u32) {
  var rng = random.new(seed)
  var map = branched_map(edit rng)
  for edit pipe in map.pipes { pipe.is_protected = rng.below(4) == 0 }
  Mishap.new(map, edit rng).expect_least_harm()
}

test "and on any map without them" (seed: u32) {
  var rng = random.new(seed)
  var map = samples.random_map(edit rng)
  for edit pipe in map.pipes { pipe.is_protected = false }
  Mishap.new(map, edit rng).expect_least_harm()
}

test "and with loops, stuck valves and up to six to reopen" (seed: u32) {
  var rng = random.new(seed)
  map = if rng.below(4) == 0 { samples.random_map(edit rng) } else { looped_map(edit rng) }
  stuck = List.filled_by(map.valves.size, v => Int(v)).filter(_ => rng.below(12) == 0)
  Mishap.new(map, edit rng, tries: 9, stuck: stuck).expect_least_harm()
}
