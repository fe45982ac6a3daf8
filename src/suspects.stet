// Keeps the parts of the district that may hold a leak, and divides them by what each step shows.

import ./pipe_map { PipeMap }

// Pipes that lose water somewhere among them.
pub data Area {
  pipes: List<Int>,
  // The loss, in liters per hour. It's 0 until the first reading has settled.
  leak: Int,
  // Whether the flow was seen to drop when these pipes were isolated. If not, they're what was
  // left when the others had been ruled out.
  was_isolated: Bool,
}

pub fn whole_district(map: PipeMap, leak: Int) -> Area {
  Area { pipes: List.filled_by(map.pipes.size, p => Int(p)), leak, was_isolated: false }
}

// Returns the areas that are left, largest leak first, after a step that isolated part of exactly
// one of them, and took `drop` off the flow. Returns none if no leak in that area could explain the
// drop, as when somebody opened a tap during the step.
pub fn divide(
  map: PipeMap,
  areas: [Area],
  is_fed: [Bool],
  drop: Int,
  telling_drop: Int,
) -> List<Area>? {
  var divided = List<Area>(), kept = List<Area>(), isolated_leak = drop
  for p, pipe in map.pipes {
    if not is_fed[p] { isolated_leak -= pipe.night_use }
  }

  for area in areas {
    dry_count = area.pipes.count(p => not is_fed[p])
    if dry_count == area.pipes.size { isolated_leak -= area.leak }
    if 0 < dry_count < area.pipes.size { divided.push(area) } else { kept.push(area) }
  }

  [area] = divided else panic("a step divides exactly one area")
  if not -telling_drop < isolated_leak < area.leak + telling_drop { return none }

  // A drop that's too small to tell is taken as no drop. Taking it off the rest's leak would add up
  // the errors of many steps, until a real leak was lost.
  found = if isolated_leak >= telling_drop { isolated_leak } else { 0 }
  isolated = Area { pipes: area.pipes.filter(p => not is_fed[p]), leak: found, was_isolated: true }
  rest = Area {
    pipes: area.pipes.filter(p => is_fed[p]),
    leak: area.leak - found,
    was_isolated: false,
  }

  for side in [isolated, rest] {
    if side.leak >= telling_drop { kept.push(side) }
  }

  kept.sorted_by(each_area => -each_area.leak)
}
