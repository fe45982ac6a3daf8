// Keeps the parts of the district that may hold a leak, and divides them by what each step shows.

import ./pipe_map { PipeMap }

// Pipes that lose `leak`, give or take `margin`, somewhere among them.
pub data Area {
  pipes: List<Int>,
  // The loss, in liters per hour. It's 0 until the first reading has settled, and may be negative
  // if the area is set aside.
  leak: Int,
  // Whether the flow was seen to drop when these pipes were isolated. If not, they're what was
  // left when the others had been ruled out.
  was_isolated: Bool,
  // How far the real loss may be from `leak` either way.
  margin: Int = 0,
}

pub spec fn is_suspect(areas: [Area], pipe: Int) -> Bool {
  any area in areas { area.pipes.has(pipe) }
}

pub fn whole_district(map: PipeMap, leak: Int, margin: Int = 0) -> Area {
  claim every p: Int { result.pipes.has(p) == (0 <= p < map.pipes.size) }
  claim result.leak == leak and result.margin == margin and not result.was_isolated

  Area { pipes: List.filled_by(map.pipes.size, p => Int(p)), leak, was_isolated: false, margin }
}

// Whether each area is made of the map's pipes, and loses at least `least`.
pub spec fn are_sound(map: PipeMap, areas: [Area], least: Int) -> Bool {
  every area in areas {
    area.leak >= least and every p in area.pipes { 0 <= p < map.pipes.size }
  }
}

// What the customers of the isolated pipes would have been drawing.
pub spec fn night_use_cut_off(map: PipeMap, is_fed: [Bool]) -> Int {
  range_list(0, map.pipes.size)
    .sum(p => if is_fed.get(p) == false { map.pipes[p].night_use } else { 0 })
}

spec fn leaks_cut_off(areas: [Area], is_fed: [Bool]) -> Int {
  areas.sum(area => if area.pipes.all(p => is_fed.get(p) == false) { area.leak } else { 0 })
}

// The part of a drop that neither night use explains, nor the areas that were isolated whole.
pub spec fn excess(map: PipeMap, areas: [Area], is_fed: [Bool], drop: Int) -> Int {
  drop - night_use_cut_off(map, is_fed) - leaks_cut_off(areas, is_fed)
}

// Whether a step's drop accounts for each pipe that has been ruled out. One that was isolated is
// ruled out only if no leak stopped. One that kept its water is ruled out only if the flow dropped
// by more than night use, and by about as much as its area loses.
pub spec fn follows_from(
  map: PipeMap,
  before: [Area],
  after: [Area],
  is_fed: [Bool],
  drop: Int,
  telling_drop: Int,
) -> Bool {
  stopped = excess(map, before, is_fed, drop)
  (every area in after {
    every p in area.pipes { is_suspect(before, p) }
  })
    and every area in before {
      every p in area.pipes {
        is_suspect(after, p)
          or if is_fed.get(p) == false {
            stopped.abs() < telling_drop
          } else {
            drop - night_use_cut_off(map, is_fed) >= telling_drop
              and (stopped - area.leak).abs() < telling_drop
          }
      }
    }
}

// Whether each suspect pipe that a step isolated is still suspect after it.
pub spec fn keeps_isolated(before: [Area], after: [Area], is_fed: [Bool]) -> Bool {
  every area in before {
    every p in area.pipes {
      if is_fed.get(p) == false { is_suspect(after, p) }
    }
  }
}

// Returns the areas that are left, largest leak first, after a step that isolated part of one of
// them, and took `drop` off the flow. Returns none if no leak in that area could explain the drop,
// as when somebody opened a tap during the step.
pub fn divide(
  map: PipeMap,
  areas: [Area],
  is_fed: [Bool],
  drop: Int,
  telling_drop: Int,
) -> List<Area>? {
  proved require map.is_well_formed() and is_fed.size == map.pipes.size
  proved require telling_drop >= 1 and are_sound(map, areas, telling_drop)
  claim if result is some(left) {
    follows_from(map, areas, left, is_fed, drop, telling_drop)
      and are_sound(map, left, telling_drop)
      and not left.is_empty()
      and any area in areas { not area.pipes.all(p => is_fed.get(p) == false) }
  }

  // The planner divides exactly one area, but it isn't proved to. Any other step shows nothing,
  // since a panic here would end the crew's program in the middle of the night.
  at = try areas.find_where(each => is_divided(each, is_fed))
  if areas[at + 1..].any(each => is_divided(each, is_fed)) { return none }

  area = areas[at]
  isolated_leak = leak_stopped(map, areas, is_fed, drop)
  if not -telling_drop < isolated_leak < i128(area.leak) + telling_drop { return none }

  // A drop that's too small to tell is taken as no drop. Taking it off the rest's leak would add up
  // the errors of many steps, until a real leak was lost.
  found = if isolated_leak >= telling_drop { Int(isolated_leak) } else { 0 }
  isolated = Area { pipes: area.pipes.filter(p => not is_fed[p]), leak: found, was_isolated: true }
  rest = Area {
    pipes: area.pipes.filter(p => is_fed[p]),
    leak: area.leak - found,
    was_isolated: false,
  }

  var kept = copy areas
  kept.remove(at)
  if isolated.leak >= telling_drop { kept.push(isolated) }
  if rest.leak >= telling_drop { kept.push(rest) }
  prove every other in areas { other == area or kept.has(other) }
  prove if found >= telling_drop {
    every p in area.pipes { is_fed[p] or is_suspect(kept, p) }
  }

  prove if area.leak - found >= telling_drop {
    every p in area.pipes { not is_fed[p] or is_suspect(kept, p) }
  }

  prove follows_from(map, areas, kept, is_fed, drop, telling_drop)
  spec unsorted = kept
  kept.sort_by(each => -each.leak)
  prove every p: Int { is_suspect(unsorted, p) == is_suspect(kept, p) }
  kept
}

// The harm that matters is to send the diggers away from the leak. With one leak, that can't happen
// while a step's drop is out by less than `telling_drop`, and the leak is twice as large.
pub proof fn keeps_the_leak(
  map: PipeMap,
  area: Area,
  is_fed: [Bool],
  drop: Int,
  telling_drop: Int,
  leaking_pipe: Int,
  leak: Int,
) {
  require map.is_well_formed() and is_fed.size == map.pipes.size
  require telling_drop >= 1 and are_sound(map, [area], telling_drop)
  require area.pipes.has(leaking_pipe) and leak >= 2 * telling_drop

  spec true_drop = night_use_cut_off(map, is_fed) + if is_fed[leaking_pipe] { 0 } else { leak }

  require (drop - true_drop).abs() < telling_drop

  claim if divide(map, [area], is_fed, drop, telling_drop) returns some(left) {
    is_suspect(left, leaking_pipe)
  }
}

// Whether a step's drop is all that the area which it divided has to lose.
pub fn stops_whole_leak(
  map: PipeMap,
  areas: [Area],
  is_fed: [Bool],
  drop: Int,
  telling_drop: Int,
) -> Bool {
  proved require map.is_well_formed() and is_fed.size == map.pipes.size and are_sound(map, areas, 0)

  stopped = leak_stopped(map, areas, is_fed, drop)
  stopped >= telling_drop
    and areas.all(area => not is_divided(area, is_fed) or area.leak - stopped < telling_drop)
}

fn is_divided(area: Area, is_fed: [Bool]) -> Bool {
  proved require every p in area.pipes { 0 <= p < is_fed.size }

  area.pipes.any(p => is_fed[p]) and area.pipes.any(p => not is_fed[p])
}

fn leak_stopped(map: PipeMap, areas: [Area], is_fed: [Bool], drop: Int) -> i128 {
  proved require map.is_well_formed() and is_fed.size == map.pipes.size and are_sound(map, areas, 0)
  claim result == excess(map, areas, is_fed, drop)
  claim result <= drop - night_use_cut_off(map, is_fed) <= drop

  var left = i128(drop)
  for p, pipe in map.pipes {
    if not is_fed[p] { left -= pipe.night_use }
  }

  for area in areas {
    if area.pipes.all(p => not is_fed[p]) { left -= area.leak }
  }

  left
}
