// Groups the pipes into sections, which are the smallest parts that the crew can shut off.

import graph
import ./pipe_map { PipeMap }
import ./valves { Valves }

// A valve that can be shut, and the section on its other side.
pub data Gate { valve: Int, neighbor: Int }

pub data Section { pipes: List<Int> = [], gates: List<Gate> = [], has_inlet: Bool = false }

pub spec fn have_valves_of(map: PipeMap, sections: [Section]) -> Bool {
  every section in sections {
    every gate in section.gates { 0 <= gate.valve < map.valves.size }
  }
}

// The two sides of a valve that's stuck open are one section.
pub fn sections_of(map: PipeMap, valves: Valves) -> List<Section> {
  proved require valves.positions.size == map.valves.size
  claim have_valves_of(map, result)

  var joined = graph.UnionFind.new()
  for pipe in map.pipes { _ = joined.union(pipe.from, pipe.to) }
  for v, valve in map.valves {
    if valves.positions[v] == :open and not valves.can_step(map, v) {
      _ = joined.union(valve.from, valve.to)
    }
  }

  var numbers = Map<Int, Int>(), section_at = List<Int>()
  for junction in 0..map.junctions.size {
    unused = numbers.size
    section_at.push(numbers.get_or_insert(joined.find(junction), unused))
  }

  var sections = List.filled(numbers.size, Section {})
  for p, pipe in map.pipes { sections[section_at[pipe.from]].pipes.push(p) }
  for j, junction in map.junctions {
    if junction == :inlet { sections[section_at[j]].has_inlet = true }
  }

  for v, valve in map.valves {
    (a, b) = (section_at[valve.from], section_at[valve.to])
    if a != b and valves.can_step(map, v) {
      sections[a].gates.push(Gate { valve: v, neighbor: b })
      sections[b].gates.push(Gate { valve: v, neighbor: a })
    }
  }

  sections
}
