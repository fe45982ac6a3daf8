// What the calling program knows about its crew and its meter.

import ./pipe_map { max_flow }

// No setting's time may be longer than this, which is a day.
export const max_setting_seconds = 86_400

// Times are in seconds, and flows in liters per hour.
pub data Settings {
  // The longest that the crew needs to get to any valve, turn it and report. At least 1.
  valve_time: Int,
  // Readings are ignored for this long after a valve moves, while the surge dies down.
  settle_time: Int,
  // The flow has settled once the latest three or more readings, over this long, are within
  // `steady_band` of each other. At least 1. Readings have to come at least twice in this time, or
  // a step may run out of time before the flow settles. So for a meter that's read once a minute,
  // set 120 or more.
  steady_time: Int,
  steady_band: Int,
  // How long after a valve moves to give up on a step's reading. At least `usual_wait`, which is
  // settle_time + 2 * steady_time.
  longest_wait: Int,
  // The least flow, beyond expected night use and its margin, that counts as a leak. At least 1.
  // Set it above the meter's noise plus any seepage and error in night use that the pipes' margins
  // don't cover, and under half of the smallest leak that has to be found.
  telling_drop: Int,
  // Whether a step that didn't stop its area's whole leak is taken again before it's believed, in
  // case a short draw hid its drop. That can double the outages and the length of the test.
  repeats_steps: Bool = false,
}

// An example, for a crew that drives between valves, and a meter that's read every few seconds.
export fn usual_settings() -> Settings {
  Settings {
    valve_time: 180,
    settle_time: 60,
    steady_time: 60,
    steady_band: 60,
    longest_wait: 600,
    telling_drop: 200,
  }
}

// The time that a step allows for its reading when it's planned.
pub fn Settings.usual_wait(self) -> Int { @settle_time + 2 * @steady_time }

// The time that a step allows for its reading, and for this many turns of a valve.
pub fn Settings.step_time(self, turns: Int) -> i128 { @usual_wait() + i128(turns) * @valve_time }

pub fn Settings.are_valid(self) -> Bool {
  1 <= @valve_time <= max_setting_seconds
    and 0 <= @settle_time <= max_setting_seconds
    and 1 <= @steady_time <= max_setting_seconds
    and @usual_wait() <= @longest_wait <= max_setting_seconds
    and 0 <= @steady_band <= max_flow
    and 1 <= @telling_drop <= max_flow
}
