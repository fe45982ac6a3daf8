// Where each valve stands, by the crew's reports, and the plan that puts them all back.

import ./counter
import ./district { District }
import ./pipe_map { PipeMap, Position }
import ./supply

// A valve, and the position to turn it to.
pub data Turn { valve: Int, position: Position }

// What the crew says of a valve.
pub type Report = turned(Position) | stuck(Position) | part_way

// A valve that's part way passes water, so it counts as open.
pub fn Report.position(self) -> Position {
  match self {
    :turned(position) | :stuck(position) => position
    :part_way => :open
  }
}

pub fn Report.is_stuck(self) -> Bool { self is :stuck(_) | :part_way }

pub type Valves {
  pub readonly positions: List<Position>,
  pub readonly is_stuck: List<Bool>,
  // Whether each valve is jammed between open and shut.
  pub readonly is_part_way: List<Bool>,
  // For each valve, the number of the latest report that moved it, or 0.
  last_moved: List<Int>,
  move_count: Int = 0,
}
  claim @is_stuck.size == @positions.size and @last_moved.size == @positions.size
  // A valve that's part way passes water, and can't be turned.
  claim @is_part_way.size == @positions.size and every v in 0..@positions.size {
    if @is_part_way[v] { @positions[v] == :open and @is_stuck[v] }
  }

pub fn Valves.new(map: PipeMap) -> Valves {
  claim result.positions == map.valves.map(valve => valve.original)
  claim not result.is_stuck.has(true) and not result.is_part_way.has(true)

  Valves {
    positions: map.original_positions(),
    is_stuck: List.filled(map.valves.size, false),
    is_part_way: List.filled(map.valves.size, false),
    last_moved: List.filled(map.valves.size, 0),
  }
}

pub fn Valves.record(edit self, valve: Int, report: Report) {
  proved require 0 <= valve < @positions.size
  claim @positions == (old @positions).with_item_at(valve, report.position())
  claim @is_stuck == (old @is_stuck).with_item_at(valve, report.is_stuck())
  claim @is_part_way == (old @is_part_way).with_item_at(valve, report == :part_way)

  if @positions[valve] != report.position() {
    @move_count = counter.one_more(@move_count)
    @last_moved[valve] = @move_count
  }

  @positions[valve] = report.position()
  @is_stuck[valve] = report.is_stuck()
  @is_part_way[valve] = report == :part_way
}

// Whether a valve works, and has to be turned to `position` to be as it was before the test.
pub fn Valves.awaits(self, map: PipeMap, valve: Int, position: Position) -> Bool {
  proved require 0 <= valve < @positions.size and @positions.size == map.valves.size

  not @is_stuck[valve] and map.valves[valve].original == position and @positions[valve] != position
}

// Whether a step may shut this valve, and count on reopening it.
pub fn Valves.can_step(self, map: PipeMap, valve: Int) -> Bool {
  proved require 0 <= valve < @positions.size and @positions.size == map.valves.size

  @positions[valve] == :open and map.valves[valve].original == :open and not @is_stuck[valve]
}

// The working valves that are shut and shouldn't stay so. The latest comes first, since that's
// the one that cut the water off, and the crew is standing at it.
pub fn Valves.to_reopen(self, map: PipeMap) -> List<Int> {
  proved require @positions.size == map.valves.size
  claim every v: Int {
    result.has(v) == (0 <= v < @positions.size and @awaits(map, v, :open))
  }

  claim result.size == range_list(0, @positions.size).count(v => @awaits(map, v, :open))

  var shut = List.filled_by(@positions.size, v => Int(v)).filter(v => @awaits(map, v, :open))
  shut.sort_by_int(v => @last_moved[v])
  shut.reversed()
}

// The working valves that are open and shouldn't stay so. Those that let a neighboring district's
// water in come first, so that if one has to stay open as a feed, it's a metered one if possible.
fn Valves.to_shut(self, map: PipeMap) -> List<Int> {
  proved require map.is_well_formed() and @positions.size == map.valves.size
  claim every v: Int {
    result.has(v) == (0 <= v < @positions.size and @awaits(map, v, :shut))
  }

  opened = List.filled_by(@positions.size, v => Int(v)).filter(v => @awaits(map, v, :shut))
  if opened.size < 2 { return opened }

  restored = List.filled_by(@positions.size, v => {
    if @is_stuck[v] { @positions[v] } else { map.valves[v].original }
  })

  is_outside = supply.reached_from_boundaries(map, restored)
  opened.sorted_by(v => not (is_outside[map.valves[v].from] or is_outside[map.valves[v].to]))
}

// Where the valves stand after some turns.
pub spec fn after(positions: [Position], turns: [Turn]) -> [Position] {
  claim result.size == positions.size

  last = turns.last() else return positions
  before = after(positions, turns[..turns.size - 1])
  if 0 <= last.valve < before.size {
    before.with_item_at(last.valve, last.position)
  } else {
    before
  }
}

// Whether a turn puts a working valve back, without taking a pipe's last feed or last full feed.
pub spec fn may_restore(
  map: PipeMap,
  is_stuck: [Bool],
  is_part_way: [Bool],
  positions: [Position],
  turn: Turn,
) -> Bool {
  0 <= turn.valve < positions.size
    and positions.size == is_stuck.size == map.valves.size
    and not is_stuck[turn.valve]
    and turn.position == map.valves[turn.valve].original
    and supply.keeps_feeds(
      map,
      is_part_way,
      positions,
      positions.with_item_at(turn.valve, turn.position),
    )
}

// Whether that's so for each turn of a plan, when its time comes.
pub spec fn is_harmless(
  map: PipeMap,
  is_stuck: [Bool],
  is_part_way: [Bool],
  positions: [Position],
  plan: [Turn],
) -> Bool {
  last = plan.last() else return true
  earlier = plan[..plan.size - 1]
  is_harmless(map, is_stuck, is_part_way, positions, earlier)
    and may_restore(map, is_stuck, is_part_way, after(positions, earlier), last)
}

// Whether a pipe would lose its water, or its last full feed, if this valve were shut.
spec fn is_last_feed(map: PipeMap, is_part_way: [Bool], positions: [Position], valve: Int) -> Bool {
  0 <= valve < positions.size
    and not supply.keeps_feeds(map, is_part_way, positions, positions.with_item_at(valve, :shut))
}

// Whether each valve is in its original position, or is stuck, or is the last feed of some pipe.
pub spec fn Valves.is_restored(self, map: PipeMap, positions: [Position]) -> Bool {
  positions.size == @positions.size == map.valves.size and every v, valve in map.valves {
    positions[v] == valve.original or @is_stuck[v] or is_last_feed(map, @is_part_way, positions, v)
  }
}

// The turns that put the valves back, with the openings first. Those of the valves in `first` come
// before the others, and in that order.
pub fn Valves.closing_plan(self, district: District, first: [Int] = []) -> List<Turn> {
  proved require @positions.size == district.map.valves.size
  claim is_harmless(district.map, @is_stuck, @is_part_way, @positions, result)
  claim @is_restored(district.map, after(@positions, result))
  claim if result.first() is some(turn) {
    may_restore(district.map, @is_stuck, @is_part_way, @positions, turn)
      and @positions[turn.valve] != turn.position
  }

  claim every v in 0..@positions.size {
    if @awaits(district.map, v, :open) { result.size > 0 and result[0].position == :open }
  }

  claim if first.first() is some(v)
      and 0 <= v < @positions.size
      and @awaits(district.map, v, :open) {
    result[0].valve == v
  }

  map = district.map
  to_reopen = starting_with(@to_reopen(map), first)
  var plan = List<Turn>(), positions = copy @positions
  for at, valve in to_reopen {
    invariant plan.size == at
      and if at > 0 {
        plan[0] == Turn { valve: to_reopen[0], position: :open }
          and may_restore(map, @is_stuck, @is_part_way, @positions, plan[0])
      }

    invariant every v in 0..positions.size {
      positions[v] == if to_reopen[..at].has(v) { :open } else { @positions[v] }
    }

    proof supply.opening_keeps_feeds(
      map,
      @is_part_way,
      positions,
      positions.with_item_at(valve, :open),
    )
    positions[valve] = :open
    plan.push(Turn { valve, position: :open })
  }

  to_shut = @to_shut(map)
  for at, valve in to_shut {
    invariant positions == after(@positions, plan)
      and is_harmless(map, @is_stuck, @is_part_way, @positions, plan)

    invariant every v in 0..positions.size {
      positions[v] == map.valves[v].original
        or @is_stuck[v]
        or (@awaits(map, v, :shut)
          and (to_shut[at..].has(v) or is_last_feed(map, @is_part_way, positions, v)))
    }

    // The crew may have opened this one to feed a street whose own valve has jammed.
    if not supply.takes_a_last_feed(map, @is_part_way, positions, valve) {
      prove every v in 0..positions.size {
        if is_last_feed(map, @is_part_way, positions, v) {
          is_last_feed(map, @is_part_way, positions.with_item_at(valve, :shut), v)
        }
      } by {
        stays_last_feed(map, @is_part_way, positions, valve, v)
      }

      positions[valve] = :shut
      plan.push(Turn { valve, position: :shut })
    }
  }

  plan
}

// Moves any of the valves that are in `first` to the front, in that order.
pub fn starting_with(take valves: List<Int>, first: [Int]) -> List<Int> {
  claim every v: Int { result.has(v) == (old valves).has(v) }
  claim if first.first() is some(v) and (old valves).has(v) { result[0] == v }

  for valve in reverse first {
    at = valves.find(valve) else continue
    valves.remove(at)
    valves.insert(0, valve)
  }

  valves
}

proof fn stays_last_feed(
  map: PipeMap,
  is_part_way: [Bool],
  positions: [Position],
  shut: Int,
  feed: Int,
) {
  require 0 <= shut < positions.size and is_last_feed(map, is_part_way, positions, feed)
  require supply.keeps_feeds(map, is_part_way, positions, positions.with_item_at(shut, :shut))
  claim is_last_feed(map, is_part_way, positions.with_item_at(shut, :shut), feed)

  supply.opening_keeps_feeds(
    map,
    is_part_way,
    positions.with_item_at(shut, :shut).with_item_at(feed, :shut),
    positions.with_item_at(feed, :shut),
  )
}

// The exception for a last feed only arises if a normally open valve is stuck shut or part way.
pub proof fn restores_every_working_valve(
  district: District,
  valves: Valves,
  positions: [Position],
) {
  spec map = district.map

  require valves.is_restored(map, positions)
  require every v, valve in map.valves {
    if valves.is_stuck[v] and valve.original == :open {
      positions[v] == :open and not valves.is_part_way[v]
    }
  }

  claim every v, valve in map.valves { valves.is_stuck[v] or positions[v] == valve.original }

  spec original = map.valves.map(each => each.original)
  prove supply.fully_open(original, valves.is_part_way) == original
  prove every v, valve in map.valves {
    if valve.original == :shut { not is_last_feed(map, valves.is_part_way, positions, v) }
  } by {
    supply.opening_keeps_feeds(map, valves.is_part_way, original, positions.with_item_at(v, :shut))
  }
}
