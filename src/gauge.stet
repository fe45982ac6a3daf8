// Waits for the meter's readings to settle.

import ./settings { Settings }

// Two readings can agree by chance, on either side of a swing.
const min_readings = 3

// Readings in a row that agree with each other.
data Run { first_at: Int, last_at: Int, lowest: Int, highest: Int, count: Int = 1 }

pub type Gauge {
  // When a valve last moved, if one has.
  pub readonly disturbed_at: Int? = none,
  run: Run? = none,
}

pub fn Gauge.new() -> Gauge { Gauge {} }

// Forgets the readings so far, since a valve has moved.
pub fn Gauge.disturb(edit self, now: Int) { self = Gauge { disturbed_at: now } }

// Takes a reading, and returns the flow if it has now settled. No reading is used twice.
pub fn Gauge.add(edit self, now: Int, flow: Int, settings: Settings) -> Int? {
  if @disturbed_at is some(time) and now < time + settings.settle_time { return none }

  run = @run?.extended(now, flow, settings)
    else Run { first_at: now, last_at: now, lowest: flow, highest: flow }
  has_settled = run.count >= min_readings and now - run.first_at >= settings.steady_time
  @run = if has_settled { none } else { run }
  if has_settled { (run.lowest + run.highest) / 2 } else { none }
}

// Returns none if the reading disagrees, or follows a silence in which anything could have
// happened.
fn Run.extended(self, now: Int, flow: Int, settings: Settings) -> Run? {
  lowest = min(@lowest, flow)
  highest = max(@highest, flow)
  if highest - lowest > settings.steady_band or now - @last_at > settings.steady_time {
    return none
  }

  Run { first_at: @first_at, last_at: now, lowest, highest, count: @count + 1 }
}
