// Keeps the parts of the district that may hold a leak, and divides them by what each step shows.

import ./estimate { Estimate }
import ./pipe_map { PipeMap }

// Pipes that lose `leak`, give or take `margin`, somewhere among them.
pub data Area {
  pipes: List<Int>,
  // The loss, in liters per hour. It's 0 until the first reading has settled, and may be negative
  // if the area is set aside.
  leak: Int,
  // Whether the flow was seen to drop when these pipes were isolated. If not, they're what was
  // left when the others had been ruled out.
  was_isolated: Bool,
  // How far the real loss may be from `leak` either way.
  margin: Int = 0,
}

pub fn Area.loss(self) -> Estimate { Estimate { leak: @leak, margin: @margin } }

// What a step leaves.
pub data Division {
  // All of the suspects, largest leak first.
  suspects: List<Area>,
  // A part of the divided area that's neither sure nor clear.
  set_aside: Area? = none,
}

pub type Verdict =
  // No leak in the area could explain the drop, as when somebody opened a tap during the step.
  | shows_nothing
  // The margins are too wide to say which side the leak is on.
  | undecided
  | divided(Division)

pub spec fn is_suspect(areas: [Area], pipe: Int) -> Bool {
  any area in areas { area.pipes.has(pipe) }
}

pub fn whole_district(map: PipeMap, leak: Int, margin: Int = 0) -> Area {
  claim every p: Int { result.pipes.has(p) == (0 <= p < map.pipes.size) }
  claim result.leak == leak and result.margin == margin and not result.was_isolated

  Area { pipes: List.filled_by(map.pipes.size, p => Int(p)), leak, was_isolated: false, margin }
}

// Whether each area is made of the map's pipes, and loses at least `least`.
pub spec fn are_sound(map: PipeMap, areas: [Area], least: Int) -> Bool {
  every area in areas {
    area.leak >= least and every p in area.pipes { 0 <= p < map.pipes.size }
  }
}

// What the customers of the isolated pipes would have been drawing.
pub spec fn night_use_cut_off(map: PipeMap, is_fed: [Bool]) -> Int {
  range_list(0, map.pipes.size)
    .sum(p => if is_fed.get(p) == false { map.pipes[p].night_use } else { 0 })
}

spec fn leaks_cut_off(areas: [Area], is_fed: [Bool]) -> Int {
  areas.sum(area => if area.pipes.all(p => is_fed.get(p) == false) { area.leak } else { 0 })
}

// The part of a drop that neither night use explains, nor the areas that were isolated whole.
pub spec fn excess(map: PipeMap, areas: [Area], is_fed: [Bool], drop: Int) -> Int {
  drop - night_use_cut_off(map, is_fed) - leaks_cut_off(areas, is_fed)
}

// Whether a step's drop accounts for each pipe that has been ruled out. One that was isolated is
// ruled out only if no leak stopped. One that kept its water is ruled out only if the flow dropped
// by more than night use, and by about as much as its area loses.
pub spec fn follows_from(
  map: PipeMap,
  before: [Area],
  after: [Area],
  is_fed: [Bool],
  drop: Int,
  telling_drop: Int,
) -> Bool {
  stopped = excess(map, before, is_fed, drop)
  (every area in after {
    every p in area.pipes { is_suspect(before, p) }
  })
    and every area in before {
      every p in area.pipes {
        is_suspect(after, p)
          or if is_fed.get(p) == false {
            stopped.abs() < telling_drop
          } else {
            drop - night_use_cut_off(map, is_fed) >= telling_drop
              and (stopped - area.leak).abs() < telling_drop
          }
      }
    }
}

// Whether each suspect pipe that a step isolated is still suspect after it.
pub spec fn keeps_isolated(before: [Area], after: [Area], is_fed: [Bool]) -> Bool {
  every area in before {
    every p in area.pipes {
      if is_fed.get(p) == false { is_suspect(after, p) }
    }
  }
}

// Judges a step that isolated part of one suspect area, and took `drop` off the flow.
pub fn divide(
  map: PipeMap,
  areas: [Area],
  is_fed: [Bool],
  drop: Int,
  telling_drop: Int,
) -> Verdict {
  proved require map.is_well_formed() and is_fed.size == map.pipes.size
  proved require telling_drop >= 1 and are_sound(map, areas, telling_drop)
  claim if result is :divided(left) {
    follows_from(map, areas, left.suspects, is_fed, drop, telling_drop)
      and are_sound(map, left.suspects, telling_drop)
      and not left.suspects.is_empty()
      and any area in areas { not area.pipes.all(p => is_fed.get(p) == false) }
  }

  // The planner divides exactly one area, but it isn't proved to. Any other step shows nothing,
  // since a panic here would end the crew's program in the middle of the night.
  at = areas.find_where(each => is_divided(each, is_fed)) else return :shows_nothing
  if areas[at + 1..].any(each => is_divided(each, is_fed)) { return :shows_nothing }

  area = areas[at]
  isolated = leak_stopped(map, areas, is_fed, drop)
  var rest = area.loss().less(isolated)
  if isolated.is_impossible(telling_drop) or rest.is_impossible(telling_drop) {
    return :shows_nothing
  }

  if not isolated.is_sure(telling_drop) {
    if not isolated.is_clear(telling_drop) and not rest.is_sure(telling_drop) { return :undecided }

    // A drop that isn't sure is taken as no drop. Taking it off the rest's leak would add up the
    // errors of many steps, until a real leak was lost.
    rest = area.loss()
  }

  var left = Division { suspects: copy areas }
  left.suspects.remove(at)
  left.add(area.pipes.filter(p => not is_fed[p]), isolated, telling_drop, was_isolated: true)
  left.add(area.pipes.filter(p => is_fed[p]), rest, telling_drop, was_isolated: false)
  left.suspects.sort_by(each => -each.leak)
  :divided(left)
}

// Makes a part a suspect, sets it aside or rules it out, by its own figures.
fn Division.add(
  edit self,
  take pipes: List<Int>,
  loss: Estimate,
  telling_drop: Int,
  was_isolated: Bool,
) {
  if loss.is_clear(telling_drop) { return }
  area = Area { pipes, leak: Int(loss.leak), was_isolated, margin: Int(loss.margin) }
  if loss.is_sure(telling_drop) { @suspects.push(area) } else { @set_aside = area }
}

// The harm that matters is to send the diggers away from the leak. With one leak, that can't happen
// while a step's drop is out by less than `telling_drop`, and the leak is twice as large.
pub proof fn keeps_the_leak(
  map: PipeMap,
  area: Area,
  is_fed: [Bool],
  drop: Int,
  telling_drop: Int,
  leaking_pipe: Int,
  leak: Int,
) {
  require map.is_well_formed() and is_fed.size == map.pipes.size
  require telling_drop >= 1 and are_sound(map, [area], telling_drop)
  require area.pipes.has(leaking_pipe) and leak >= 2 * telling_drop

  spec true_drop = night_use_cut_off(map, is_fed) + if is_fed[leaking_pipe] { 0 } else { leak }

  require (drop - true_drop).abs() < telling_drop

  claim if divide(map, [area], is_fed, drop, telling_drop) returns :divided(left) {
    is_suspect(left.suspects, leaking_pipe)
  }
}

// Whether the part that a step isolated is sure to leak, and the rest of its area isn't.
pub fn stops_whole_leak(
  map: PipeMap,
  areas: [Area],
  is_fed: [Bool],
  drop: Int,
  telling_drop: Int,
) -> Bool {
  proved require map.is_well_formed() and is_fed.size == map.pipes.size and are_sound(map, areas, 0)

  stopped = leak_stopped(map, areas, is_fed, drop)
  stopped.is_sure(telling_drop) and not areas.any(area => {
    is_divided(area, is_fed) and area.loss().less(stopped).is_sure(telling_drop)
  })
}

pub fn is_divided(area: Area, is_fed: [Bool]) -> Bool {
  proved require every p in area.pipes { 0 <= p < is_fed.size }

  area.pipes.any(p => is_fed[p]) and area.pipes.any(p => not is_fed[p])
}

fn leak_stopped(map: PipeMap, areas: [Area], is_fed: [Bool], drop: Int) -> Estimate {
  proved require map.is_well_formed() and is_fed.size == map.pipes.size and are_sound(map, areas, 0)
  claim result.leak == excess(map, areas, is_fed, drop)
  claim result.leak <= drop - night_use_cut_off(map, is_fed) <= drop

  var leak = i128(drop), margin = i128(0)
  for p, pipe in map.pipes {
    if not is_fed[p] {
      leak -= pipe.night_use
      margin += pipe.use_margin
    }
  }

  for area in areas {
    if area.pipes.all(p => not is_fed[p]) {
      leak -= area.leak
      margin += area.margin
    }
  }

  Estimate { leak, margin }
}
