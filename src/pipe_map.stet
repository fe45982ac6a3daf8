// The pipe map, as the calling program supplies it. Junctions, pipes, valves and streets are known
// by their positions in these lists, counted from 0.

// The longest time that's accepted, in seconds. It's over 30,000 years, and keeps sums in range.
export const max_seconds = 1_000_000_000_000

// The largest flow that's accepted, in liters per hour.
export const max_flow = 1_000_000_000

// The most that a map's margins may add up to, so that the district's figures fit in an area. It
// takes nine billion pipes to pass it.
pub const max_total_margin = 9_000_000_000_000_000_000

// The longest pipe that's accepted, in meters.
export const max_length = 1_000_000_000

// A point where pipes and valves meet. Water that enters at an `inlet` has passed the district's
// meter. Water at a `boundary` hasn't: that's the far side of a valve to a neighboring district.
pub type Junction = plain | inlet | boundary

// A valve that passes any water at all is `open`.
pub type Position = open | shut

// A length of main between two junctions, with no valve in it. Water can flow either way.
pub data Pipe {
  from: Int,
  to: Int,
  street: Int,
  // In meters, and at least 1. A leak is taken to be as likely in one meter as in another.
  length: Int,
  // What its customers are expected to draw at night, in liters per hour.
  night_use: Int,
  // Whether it serves a customer who must never be cut off.
  is_protected: Bool,
  // How far its real use, with seepage, may be from `night_use` either way, in liters per hour.
  use_margin: Int = 0,
}

// A valve between two junctions, and its position before the test.
pub data Valve { from: Int, to: Int, original: Position }

pub data Street {
  // How long it may be without water over the whole test, in seconds.
  outage_limit: Int,
}

pub data PipeMap {
  junctions: List<Junction>,
  pipes: List<Pipe>,
  valves: List<Valve>,
  streets: List<Street>,
}

// Whether every number in the map is in range.
pub spec fn PipeMap.is_well_formed(self) -> Bool {
  (every pipe in @pipes { pipe.fits(self) })
    and (every valve in @valves { valve.fits(self) })
    and (every street in @streets { street.fits() })
}

pub spec fn PipeMap.night_use(self) -> Int { @pipes.sum(pipe => pipe.night_use) }

pub spec fn PipeMap.margin(self) -> Int { @pipes.sum(pipe => pipe.use_margin) }

pub fn Pipe.fits(self, map: PipeMap) -> Bool {
  0 <= @from < map.junctions.size
    and 0 <= @to < map.junctions.size
    and 0 <= @street < map.streets.size
    and 1 <= @length <= max_length
    and 0 <= @night_use <= max_flow
    and 0 <= @use_margin <= max_flow
}

pub fn Valve.fits(self, map: PipeMap) -> Bool {
  0 <= @from < map.junctions.size and 0 <= @to < map.junctions.size
}

pub fn Street.fits(self) -> Bool { 0 <= @outage_limit <= max_seconds }

pub fn PipeMap.original_positions(self) -> List<Position> { @valves.map(valve => valve.original) }
