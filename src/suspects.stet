// Keeps the parts of the district that may hold a leak, and divides them by what each step shows.

import ./estimate { Estimate }
import ./pipe_map { PipeMap, max_flow }

// Pipes that lose `leak`, give or take `margin`, somewhere among them.
pub data Area {
  pipes: List<Int>,
  // The loss, in liters per hour. It's 0 until the first reading has settled, and may be negative
  // if the area is set aside.
  leak: Int,
  // Whether the loss was measured by isolating these pipes. If not, they're what was left when the
  // others had been isolated.
  was_isolated: Bool,
  // How far the real loss may be from `leak` either way.
  margin: Int = 0,
}

pub fn Area.loss(self) -> Estimate { Estimate { flow: @leak, margin: @margin } }

// What a step leaves.
pub data Division {
  // All of the suspects, largest leak first.
  suspects: List<Area>,
  // Any part of the divided area that's neither sure nor clear.
  set_aside: List<Area> = [],
}

pub type Verdict =
  // No leak in the area could explain the drop, as when somebody opened a tap during the step.
  | shows_nothing
  // The margins are too wide to say which side the leak is on.
  | undecided
  | divided(Division)

// How a step's drop compares with the leak of the area that it divides.
pub type Stopped =
  // The isolated part isn't sure to leak, or the rest is sure to as well.
  | too_little
  | whole_leak
  // It's more than the area had to lose.
  | too_much

pub spec fn is_listed(areas: [Area], pipe: Int) -> Bool {
  any area in areas { area.pipes.has(pipe) }
}

pub spec fn times_listed(areas: [Area], pipe: Int) -> Int {
  claim result >= 0 and (result > 0) == is_listed(areas, pipe)

  areas.sum(area => if area.pipes.has(pipe) { 1 } else { 0 })
}

pub spec fn Division.times_listed(self, pipe: Int) -> Int {
  times_listed(@suspects, pipe) + times_listed(@set_aside, pipe)
}

pub fn whole_district(map: PipeMap, leak: Int, margin: Int = 0) -> Area {
  claim every p: Int { result.pipes.has(p) == (0 <= p < map.pipes.size) }
  claim result.leak == leak and result.margin == margin and not result.was_isolated

  Area { pipes: List.filled_by(map.pipes.size, p => Int(p)), leak, was_isolated: false, margin }
}

// Whether each area is made of the map's pipes, and is sure to lose at least `least`.
pub spec fn are_sound(map: PipeMap, areas: [Area], least: Int) -> Bool {
  every area in areas {
    area.margin >= 0
      and least + area.margin <= area.leak <= 2 * max_flow
      and every p in area.pipes { 0 <= p < map.pipes.size }
  }
}

// What the customers of the isolated pipes would have been drawing.
pub spec fn night_use_cut_off(map: PipeMap, is_fed: [Bool]) -> Int {
  range_list(0, map.pipes.size)
    .sum(p => if is_fed.get(p) == false { map.pipes[p].night_use } else { 0 })
}

spec fn leaks_cut_off(areas: [Area], is_fed: [Bool]) -> Int {
  areas.sum(area => if area.pipes.all(p => is_fed.get(p) == false) { area.leak } else { 0 })
}

// The part of a drop that neither night use explains, nor the areas that were isolated whole.
pub spec fn excess(map: PipeMap, areas: [Area], is_fed: [Bool], drop: Int) -> Int {
  drop - night_use_cut_off(map, is_fed) - leaks_cut_off(areas, is_fed)
}

// How far the isolated pipes' real use may be from what's expected.
pub spec fn use_margin_cut_off(map: PipeMap, is_fed: [Bool]) -> Int {
  range_list(0, map.pipes.size)
    .sum(p => if is_fed.get(p) == false { map.pipes[p].use_margin } else { 0 })
}

spec fn leak_margins_cut_off(areas: [Area], is_fed: [Bool]) -> Int {
  areas.sum(area => if area.pipes.all(p => is_fed.get(p) == false) { area.margin } else { 0 })
}

pub spec fn excess_margin(map: PipeMap, areas: [Area], is_fed: [Bool]) -> Int {
  use_margin_cut_off(map, is_fed) + leak_margins_cut_off(areas, is_fed)
}

// Whether a step is sure that the isolated pipes leak, and leaves about nothing for the rest of
// their area to lose.
pub spec fn stops_whole_leak(
  map: PipeMap,
  areas: [Area],
  is_fed: [Bool],
  drop: Int,
  telling_drop: Int,
) -> Bool {
  (stopped, margin) = (excess(map, areas, is_fed, drop), excess_margin(map, areas, is_fed))
  stopped - margin >= telling_drop and not any area in areas {
    area.pipes.any(p => is_fed.get(p) == true)
      and area.pipes.any(p => is_fed.get(p) == false)
      and (area.leak - stopped).abs() - (area.margin + margin) >= telling_drop
  }
}

// Whether a step's drop accounts for each pipe that's no longer suspect. Its part wasn't sure to
// leak, and has been set aside unless it was clear. If it kept its water, the flow dropped by more
// than night use could explain. If it was isolated and isn't clear, the rest was sure to leak.
pub spec fn follows_from(
  map: PipeMap,
  before: [Area],
  after: [Area],
  set_aside: [Area],
  is_fed: [Bool],
  drop: Int,
  telling_drop: Int,
) -> Bool {
  (stopped, margin) = (excess(map, before, is_fed, drop), excess_margin(map, before, is_fed))
  most_use = night_use_cut_off(map, is_fed) + use_margin_cut_off(map, is_fed)
  (every area in after {
    every p in area.pipes { is_listed(before, p) }
  })
    and every area in before {
      (rest, rest_margin) = (area.leak - stopped, area.margin + margin)
      every p in area.pipes {
        is_listed(after, p)
          or if is_fed.get(p) == false {
            stopped - margin < telling_drop
              and stopped + margin > -telling_drop
              and (stopped + margin < telling_drop
                or (is_listed(set_aside, p) and rest - rest_margin >= telling_drop))
          } else {
            drop - most_use >= telling_drop
              and rest - rest_margin < telling_drop
              and rest + rest_margin > -telling_drop
              and (rest + rest_margin < telling_drop or is_listed(set_aside, p))
          }
      }
    }
}

// Whether each suspect pipe that a step isolated is still suspect after it.
pub spec fn keeps_isolated(before: [Area], after: [Area], is_fed: [Bool]) -> Bool {
  every area in before {
    every p in area.pipes {
      if is_fed.get(p) == false { is_listed(after, p) }
    }
  }
}

// What's known of any step. The district's margin is in range because its loss was sure.
pub spec fn can_judge(
  map: PipeMap,
  areas: [Area],
  is_fed: [Bool],
  drop: Int,
  telling_drop: Int,
) -> Bool {
  map.is_well_formed()
    and map.margin() <= max_flow
    and is_fed.size == map.pipes.size
    and drop.abs() <= 2 * max_flow
    and 1 <= telling_drop <= max_flow
    and are_sound(map, areas, telling_drop)
}

// Judges a step that isolated part of one suspect area, and took `drop` off the flow.
pub fn divide(
  map: PipeMap,
  areas: [Area],
  is_fed: [Bool],
  drop: Int,
  telling_drop: Int,
) -> Verdict {
  proved require can_judge(map, areas, is_fed, drop, telling_drop)
  claim never panics
  claim if result is :divided(left) {
    follows_from(map, areas, left.suspects, left.set_aside, is_fed, drop, telling_drop)
      and are_sound(map, left.suspects, telling_drop)
      and not left.suspects.is_empty()
      and any area in areas { not area.pipes.all(p => is_fed.get(p) == false) }
  }

  claim if result is :divided(left) {
    every p: Int { left.times_listed(p) <= times_listed(areas, p) }
  }

  // The planner divides exactly one area, but it isn't proved to. Any other step shows nothing,
  // since a panic here would end the crew's program in the middle of the night.
  at = areas.find_where(each => is_divided(each, is_fed)) else return :shows_nothing
  if areas[at + 1..].any(each => is_divided(each, is_fed)) { return :shows_nothing }

  area = areas[at]
  proof bounds_of_cut_off(map, areas, is_fed, telling_drop)
  isolated = leak_stopped(map, areas, is_fed, drop)
  var rest = area.loss().less(isolated)
  if isolated.is_impossible(telling_drop) or rest.is_impossible(telling_drop) {
    return :shows_nothing
  }

  if not isolated.is_sure(telling_drop) {
    if not isolated.is_clear(telling_drop) and not rest.is_sure(telling_drop) { return :undecided }

    // A drop that isn't sure is taken as no drop. Taking it off the rest's leak would add up the
    // errors of many steps, until a real leak was lost.
    rest = area.loss()
  }

  var left = Division { suspects: copy areas }
  left.suspects.remove(at)
  prove every p: Int {
    times_listed(left.suspects, p) == times_listed(areas, p) - if area.pipes.has(p) { 1 } else { 0 }
  }

  (dry, wet) = (area.pipes.filter(p => not is_fed[p]), area.pipes.filter(p => is_fed[p]))
  prove every p: Int { dry.has(p) == (area.pipes.has(p) and is_fed.get(p) == false) }
  prove every p: Int { wet.has(p) == (area.pipes.has(p) and is_fed.get(p) == true) }
  left.add(dry, isolated, telling_drop, was_isolated: true)
  left.add(wet, rest, telling_drop, was_isolated: false)
  prove every p: Int { left.times_listed(p) <= times_listed(areas, p) }
  prove every other in areas { other == area or left.suspects.has(other) }
  prove every p in dry {
    isolated.is_clear(telling_drop)
      or is_listed(if isolated.is_sure(telling_drop) { left.suspects } else { left.set_aside }, p)
  }

  prove every p in wet {
    rest.is_clear(telling_drop)
      or is_listed(if rest.is_sure(telling_drop) { left.suspects } else { left.set_aside }, p)
  }

  prove every each in left.suspects {
    every p in each.pipes { is_listed(areas, p) }
  }

  prove follows_from(map, areas, left.suspects, left.set_aside, is_fed, drop, telling_drop)
  prove are_sound(map, left.suspects, telling_drop) and not left.suspects.is_empty()
  prove not area.pipes.all(p => is_fed.get(p) == false)

  spec unsorted = left.suspects
  left.suspects.sort_by(each => -each.leak)
  proof order_is_ignored(unsorted, left.suspects)
  prove every each in left.suspects { unsorted.has(each) }
  prove follows_from(map, areas, left.suspects, left.set_aside, is_fed, drop, telling_drop)
  prove are_sound(map, left.suspects, telling_drop) and not left.suspects.is_empty()
  :divided(left)
}

// Makes a part a suspect, sets it aside or rules it out, by its own figures.
fn Division.add(edit self, pipes: [Int], loss: Estimate, telling_drop: Int, was_isolated: Bool) {
  claim every p: Int {
    @times_listed(p) <= (old self).times_listed(p) + if pipes.has(p) { 1 } else { 0 }
  }

  if loss.is_clear(telling_drop) { return }
  area = Area { pipes, leak: Int(loss.flow), was_isolated, margin: Int(loss.margin) }
  if loss.is_sure(telling_drop) { @suspects.push(area) } else { @set_aside.push(area) }
}

// The harm that matters is to send the diggers away from the leak. With one leak, that can't happen
// while a step's drop is out by less than `telling_drop` plus its margin, and the leak is twice as
// large.
pub proof fn keeps_the_leak(
  map: PipeMap,
  area: Area,
  is_fed: [Bool],
  drop: Int,
  telling_drop: Int,
  leaking_pipe: Int,
  leak: Int,
) {
  require can_judge(map, [area], is_fed, drop, telling_drop)

  spec tolerance = telling_drop + use_margin_cut_off(map, is_fed)

  require area.pipes.has(leaking_pipe) and leak >= 2 * tolerance

  spec true_drop = night_use_cut_off(map, is_fed) + if is_fed[leaking_pipe] { 0 } else { leak }

  require (drop - true_drop).abs() < tolerance

  claim if divide(map, [area], is_fed, drop, telling_drop) returns :divided(left) {
    is_listed(left.suspects, leaking_pipe)
  }
}

// If the drop is within its margin, a lone leak of any size stays in the only suspect area, and
// within that area's figures. So the same goes for the next step.
pub proof fn follows_a_lone_leak(
  map: PipeMap,
  areas: [Area],
  is_fed: [Bool],
  drop: Int,
  telling_drop: Int,
  leaking_pipe: Int,
  leak: Int,
) {
  require can_judge(map, areas, is_fed, drop, telling_drop) and point_to(areas, leaking_pipe, leak)

  spec true_drop = night_use_cut_off(map, is_fed) + if is_fed[leaking_pipe] { 0 } else { leak }

  require (drop - true_drop).abs() <= use_margin_cut_off(map, is_fed)

  claim if divide(map, areas, is_fed, drop, telling_drop) returns :divided(left) {
    point_to(left.suspects, leaking_pipe, leak)
  }
}

// Whether there's one area, which holds this leak and is right about its size.
spec fn point_to(areas: [Area], pipe: Int, leak: Int) -> Bool {
  areas is [area] and area.pipes.has(pipe) and (area.leak - leak).abs() <= area.margin
}

pub fn how_much_stopped(
  map: PipeMap,
  areas: [Area],
  is_fed: [Bool],
  drop: Int,
  telling_drop: Int,
) -> Stopped {
  proved require can_judge(map, areas, is_fed, drop, telling_drop)
  claim (result == :whole_leak) == stops_whole_leak(map, areas, is_fed, drop, telling_drop)

  stopped = leak_stopped(map, areas, is_fed, drop)
  if not stopped.is_sure(telling_drop) { return :too_little }

  var is_too_much = false
  for area in areas {
    if not is_divided(area, is_fed) { continue }
    rest = area.loss().less(stopped)
    if rest.is_sure(telling_drop) { return :too_little }
    if rest.is_impossible(telling_drop) { is_too_much = true }
  }

  if is_too_much { :too_much } else { :whole_leak }
}

pub fn is_divided(area: Area, is_fed: [Bool]) -> Bool {
  proved require every p in area.pipes { 0 <= p < is_fed.size }

  area.pipes.any(p => is_fed[p]) and area.pipes.any(p => not is_fed[p])
}

// What the customers of the isolated pipes would have been drawing.
pub fn use_cut_off(map: PipeMap, is_fed: [Bool]) -> Estimate {
  proved require map.is_well_formed() and is_fed.size == map.pipes.size
  claim result.flow == night_use_cut_off(map, is_fed)
  claim result.margin == use_margin_cut_off(map, is_fed)

  var flow = i128(0), margin = i128(0)
  for p, pipe in map.pipes {
    if not is_fed[p] {
      flow += pipe.night_use
      margin += pipe.use_margin
    }
  }

  Estimate { flow, margin }
}

// The part of a drop that's left for the isolated side of the divided area.
fn leak_stopped(map: PipeMap, areas: [Area], is_fed: [Bool], drop: Int) -> Estimate {
  proved require map.is_well_formed() and is_fed.size == map.pipes.size and are_sound(map, areas, 0)
  claim result.flow == excess(map, areas, is_fed, drop)
  claim result.margin == excess_margin(map, areas, is_fed)

  night_use = use_cut_off(map, is_fed)
  var flow = drop - night_use.flow, margin = night_use.margin
  for area in areas {
    if area.pipes.all(p => not is_fed[p]) {
      flow -= area.leak
      margin += area.margin
    }
  }

  Estimate { flow, margin }
}

// Each suspect's leak is more than its margin. So a drop that adds up can't have taken in so many
// suspects that a part's figures would overflow.
proof fn bounds_of_cut_off(map: PipeMap, areas: [Area], is_fed: [Bool], telling_drop: Int) {
  require map.is_well_formed() and telling_drop >= 1 and are_sound(map, areas, telling_drop)

  spec (leaks, margins) = (leaks_cut_off(areas, is_fed), leak_margins_cut_off(areas, is_fed))

  claim 0 <= night_use_cut_off(map, is_fed) <= max_flow * map.pipes.size
  claim 0 <= use_margin_cut_off(map, is_fed) <= map.margin()
  claim 0 <= margins <= leaks <= 2 * max_flow * areas.size
  claim leaks <= 2 * max_flow * (leaks - margins)
}

pub proof fn order_is_ignored(areas: [Area], sorted: [Area]) {
  require is_permutation(areas, sorted)
  claim every p: Int { times_listed(areas, p) == times_listed(sorted, p) }
  claim every p: Int { is_listed(areas, p) == is_listed(sorted, p) }
}
