// Tells a night crew which water valve to close next to narrow down a leak. The calling program
// keeps the meter link and the clock, and passes on what the crew reports.

import ./src/district { BadMap, District }
import ./src/pipe_map { PipeMap, Position }
import ./src/valves { Turn, Valves }

// Why a call was refused. It has then changed nothing.
pub type BadCall = unknown_valve

// One night's test of one district.
pub type Session { district: District, valves: Valves }
  claim @valves.positions.size == @district.map.valves.size

// Begins a test, with every valve in its original position. The map is copied.
export fn Session.new(map: PipeMap) -> Session fails BadMap {
  Session { district: District.new(map), valves: Valves.new(map) }
}

// Records that the crew has turned a valve, whether or not it was told to. If the valve was stuck,
// it now counts as working.
export fn Session.report_turned(edit self, valve: Int, position: Position) fails BadCall {
  @report_valve(valve, position, is_stuck: false)
}

// Records that a valve won't move. If it jammed part way, or lets water by, it's stuck `open`.
export fn Session.report_stuck(edit self, valve: Int, position: Position) fails BadCall {
  @report_valve(valve, position, is_stuck: true)
}

// The turns that would put the valves back if the test ended now, in order.
export fn Session.closing_plan(self) -> List<Turn> { @valves.closing_plan(@district) }

// The valves that aren't in their original positions. Once the test is over, these are the ones
// for the day shift: each is stuck, or was left open as the last feed of some pipe.
export fn Session.valves_out_of_place(self) -> List<Int> {
  var moved = List<Int>()
  for v, valve in @district.map.valves {
    if @valves.positions[v] != valve.original { moved.push(v) }
  }

  moved
}

fn Session.report_valve(edit self, valve: Int, position: Position, is_stuck: Bool) fails BadCall {
  if not 0 <= valve < @valves.positions.size { fail :unknown_valve }
  @valves.record(valve, position, is_stuck)
}
