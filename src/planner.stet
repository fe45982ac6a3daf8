// Chooses the valves for the next step. It only proposes: each order is checked against the pipe
// map again before the crew is given it.
//
// Finding the best division of a looped network is a hard problem, so this tries a family of good
// ones. For each of several seeds in the suspect area, it imagines filling the network from the
// inlets, and leaving the sections near the seed till last. Whatever is still empty at any moment
// can be shut off without taking the water from anything else. Those regions include the smallest
// that holds the seed, and each one round it that a single valve feeds.

import ./outages { Outages }
import ./pipe_map { PipeMap }
import ./sections { Section, have_valves_of, sections_of }
import ./settings { Settings }
import ./suspects { Area }
import ./valves { Valves }

// More seeds are tried only if none of these gives a step.
const seeds_per_round = 64

type Planner {
  map: read PipeMap,
  areas: [Area],
  settings: Settings,
  sections: List<Section>,
  // For each section, how long it may be off.
  allowances: List<Int>,
  // For each pipe, the suspect area that it's in.
  area_of: List<Int?>,
  // For each undecided step, the pipes that it isolated, in order.
  tried: List<List<Int>>,
}

data Candidate { sections: List<Int>, merit: (F64, Int) }

// Returns the valves to shut so as to divide one suspect area, and no other. It's the earliest
// area for which a safe step is found. No valve may be waiting to be put back. It never leaves
// just the same pipes fed as one of the `undecided` steps did.
pub fn choose_step(
  map: PipeMap,
  valves: Valves,
  outages: Outages,
  areas: [Area],
  settings: Settings,
  undecided: [List<Bool>] = [],
) -> List<Int>? {
  proved require valves.positions.size == map.valves.size
  claim if result is some(step) {
    every valve in step { 0 <= valve < map.valves.size }
  }

  sections = sections_of(map, valves)
  allowances = sections.map(section => allowance(map, outages, section))
  var area_of = List<Int?>.filled(map.pipes.size, none)
  for a, area in areas {
    for p in area.pipes { area_of[p] = a }
  }

  tried =
    undecided.map(is_fed => List.filled_by(is_fed.size, p => Int(p)).filter(p => not is_fed[p]))
  planner = Planner { map, areas, settings, sections, allowances, area_of, tried }
  for target in 0..areas.size {
    if planner.best_for(target) is some(best) { return planner.valves_round(best.sections) }
  }

  none
}

fn allowance(map: PipeMap, outages: Outages, section: Section) -> Int {
  if section.has_inlet or section.pipes.any(p => map.pipes[p].is_protected) { return 0 }
  section.pipes.map(p => outages.seconds_left(map, map.pipes[p].street)).min() else Int.max_value()
}

fn Planner.may_go_dry(self, section: Int) -> Bool {
  @allowances[section] >= @settings.step_time(turns: 2)
}

fn Planner.best_for(self, target: Int) -> Candidate? {
  var seeds = List<Int>()
  for s, section in @sections {
    if @may_go_dry(s) and section.pipes.any(p => @area_of[p] == target) { seeds.push(s) }
  }

  rounds = seeds.size.ceil_div(seeds_per_round)
  for round in 0..rounds {
    var candidates = List<Candidate>()
    for at in round..seeds.size by rounds {
      if @best_round_seed(seeds[at], target) is some(candidate) { candidates.push(candidate) }
    }

    if candidates.max_by(candidate => candidate.merit) is some(best) { return best }
  }

  none
}

// Grows a dry region outward from a seed, and returns it as it was at its best.
fn Planner.best_round_seed(self, seed: Int, target: Int) -> Candidate? {
  order = @filling_order(seed).reversed()
  target_length = @areas[target].pipes.sum(p => @map.pipes[p].length)

  var region = Region.new(@sections.size, @areas.size)
  var best_size = 0, best_merit = (0.0, 0)
  for at, section in order {
    if not @may_go_dry(section) { break }
    @grow(edit region, section, target)
    outage = @settings.step_time(turns: 2 * region.valve_count)
    if region.allowance < outage { continue }
    if region.divided_areas != 1 or not 0 < region.suspect_length < target_length { continue }
    if @was_tried(order[..at + 1], region.pipe_count) { continue }

    // A step also waits for the flow to recover. Between equals, the one that cuts off less wins.
    seconds = Int(outage) + @settings.usual_wait()
    merit = (information(region.suspect_length, target_length) / F64(seconds), -region.length)
    if merit > best_merit { (best_size, best_merit) = (at + 1, merit) }
  }

  if best_size == 0 {
    none
  } else {
    Candidate { sections: order[..best_size], merit: best_merit }
  }
}

// Pipes are compared, since other valves may isolate the same ones.
fn Planner.was_tried(self, region: [Int], pipe_count: Int) -> Bool {
  @tried.any(pipes => {
    pipes.size == pipe_count and pipes == region.flat_map(s => @sections[s].pipes).sorted()
  })
}

// How much is learned, on average, by isolating `part` of a suspect length.
fn information(part: Int, whole: Int) -> F64 {
  share = F64(min(part, whole - part)) / F64(whole)
  -share * share.ln() - (1.0 - share) * (1.0 - share).ln()
}

// Running totals for a set of sections to shut off.
data Region {
  has_section: List<Bool>,
  // For each suspect area, how many of its pipes are inside.
  suspect_counts: List<Int>,
  divided_areas: Int = 0,
  valve_count: Int = 0,
  pipe_count: Int = 0,
  length: Int = 0,
  suspect_length: Int = 0,
  allowance: Int = Int.max_value(),
}

fn Region.new(section_count: Size, area_count: Size) -> Region {
  Region {
    has_section: List.filled(section_count, false),
    suspect_counts: List.filled(area_count, 0),
  }
}

fn Planner.grow(self, edit region: Region, section: Int, target: Int) {
  region.has_section[section] = true
  region.allowance = min(region.allowance, @allowances[section])
  for gate in @sections[section].gates {
    region.valve_count += if region.has_section[gate.neighbor] { -1 } else { 1 }
  }

  region.pipe_count += @sections[section].pipes.size
  for p in @sections[section].pipes {
    region.length += @map.pipes[p].length
    area = @area_of[p] else continue
    if area == target { region.suspect_length += @map.pipes[p].length }
    if region.suspect_counts[area] == 0 { region.divided_areas += 1 }
    region.suspect_counts[area] += 1
    if region.suspect_counts[area] == @areas[area].pipes.size { region.divided_areas -= 1 }
  }
}

// The sections that the inlets feed, each after one that feeds it, and otherwise farthest from the
// seed first.
fn Planner.filling_order(self, seed: Int) -> List<Int> {
  distances = @distances_from(seed)
  var order = List<Int>(), frontier = Heap<(Int, Int)>()
  var is_seen = @sections.map(section => section.has_inlet)
  for s, section in @sections {
    if section.has_inlet { frontier.push((distances[s], s), is_farther) }
  }

  while frontier.pop(is_farther) is some((_, section)) {
    order.push(section)
    for gate in @sections[section].gates {
      if is_seen[gate.neighbor] { continue }
      is_seen[gate.neighbor] = true
      frontier.push((distances[gate.neighbor], gate.neighbor), is_farther)
    }
  }

  order
}

fn is_farther(a: (Int, Int), b: (Int, Int)) -> Bool { a > b }

// Counts the valves from the seed to each section. One that has to keep its water is as far away
// as can be, so that it's filled as early as it can be.
fn Planner.distances_from(self, seed: Int) -> List<Int> {
  far = @sections.size
  var distances = List<Int>.filled(@sections.size, far), queue = Deque<Int>()
  distances[seed] = 0
  queue.push_back(seed)
  while queue.pop_front() is some(section) {
    for gate in @sections[section].gates {
      if distances[gate.neighbor] == far and @may_go_dry(gate.neighbor) {
        distances[gate.neighbor] = distances[section] + 1
        queue.push_back(gate.neighbor)
      }
    }
  }

  distances
}

fn Planner.valves_round(self, region: [Int]) -> List<Int> {
  claim if have_valves_of(@map, @sections) {
    every valve in result { 0 <= valve < @map.valves.size }
  }

  inside = Set.of(region)
  gates = region.flat_map(section => @sections[section].gates)
  gates.filter(gate => not inside.has(gate.neighbor)).map(gate => gate.valve).sorted()
}
