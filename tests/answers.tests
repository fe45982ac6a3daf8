// Short ways to write the answers that the tests expect.

import /src/site { Order }
import /src/suspects { Area }
import /steptest { Instruction }

pub fn shut(valve: Int, due: Int) -> Instruction { :turn(Order { valve, position: :shut, due }) }
pub fn open(valve: Int, due: Int) -> Instruction { :turn(Order { valve, position: :open, due }) }

// What a line of two streets can leave suspect, if it loses 1,000 l/h.
pub const both_streets = Area { pipes: [0, 1], leak: 1000, was_isolated: false }
pub const near_street = Area { pipes: [0], leak: 1000, was_isolated: false }
pub const far_street = Area { pipes: [1], leak: 1000, was_isolated: true }
