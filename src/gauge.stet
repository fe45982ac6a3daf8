// Waits for the meter's readings to settle.

import ./counter
import ./pipe_map { max_flow, max_seconds }
import ./settings { Settings }

// Two readings can agree by chance, on either side of a swing.
const min_readings = 3

pub data Reading { at: Int, flow: Int }

// Readings in a row that agree with each other.
data Run { first_at: Int, last_at: Int, lowest: Int, highest: Int, count: Int = 1 }

pub type Gauge {
  pub readonly settings: Settings,
  // When a valve last moved, if one has, or the end of a pause if that's later.
  pub readonly disturbed_at: Int? = none,
  // Every reading since then, or since the flow last settled.
  pub readonly readings: ProofOnly<List<Reading>> = proof_only([]),
  run: Run? = none,
}
  claim @settings.are_valid()
  claim if @disturbed_at is some(time) { 0 <= time <= max_seconds }
  claim if @run is some(run) {
    run.sums_up(@readings) and @is_calm(@readings, @readings.size - run.count)
  }

// Whether the readings from `first` on came after the surge, with no silence between them.
spec fn Gauge.is_calm(self, readings: [Reading], first: Int) -> Bool {
  0 <= first and every i in first..readings.size {
    (if @disturbed_at is some(time) { readings[i].at >= time + @settings.settle_time })
      and (i == first or readings[i].at - readings[i - 1].at <= @settings.steady_time)
  }
}

// Whether the readings from `first` on are also within `steady_band` of each other.
spec fn Gauge.agree(self, readings: [Reading], first: Int) -> Bool {
  @is_calm(readings, first) and every i in first..readings.size {
    every j in first..readings.size { readings[i].flow - readings[j].flow <= @settings.steady_band }
  }
}

// Whether there are also three or more of them, over at least `steady_time`.
spec fn Gauge.is_steady(self, readings: [Reading], first: Int) -> Bool {
  @agree(readings, first)
    and readings.size - first >= 3
    and readings[readings.size - 1].at - readings[first].at >= @settings.steady_time
}

// Whether, with one more reading, the flow has settled.
pub spec fn Gauge.settles(self, now: Int, flow: Int) -> Bool {
  any first in 0..@readings.size { @is_steady(@readings + [Reading { at: now, flow }], first) }
}

// Whether it has, and `level` is midway between the extremes of the longest steady run.
pub spec fn Gauge.settles_at(self, now: Int, flow: Int, level: Int) -> Bool {
  readings = @readings + [Reading { at: now, flow }]
  any first in 0..@readings.size {
    @is_steady(readings, first)
      and (every earlier in 0..first { not @is_steady(readings, earlier) })
      and is_midway(readings, first, level)
  }
}

spec fn is_midway(readings: [Reading], first: Int, level: Int) -> Bool {
  0 <= first and any low in first..readings.size {
    any high in first..readings.size {
      level == (readings[low].flow + readings[high].flow) / 2 and every i in first..readings.size {
        readings[low].flow <= readings[i].flow <= readings[high].flow
      }
    }
  }
}

// Whether the only change is one more reading, or a fresh start if that settled the flow.
pub spec fn Gauge.has_taken(self, earlier: Gauge, now: Int, flow: Int) -> Bool {
  @disturbed_at == earlier.disturbed_at
    and if earlier.settles(now, flow) {
      @readings == []
    } else {
      @readings == earlier.readings + [Reading { at: now, flow }]
    }
}

pub fn Gauge.new(settings: Settings) -> Gauge {
  proved require settings.are_valid()
  claim result.settings == settings and result.readings == []

  Gauge { settings }
}

// Forgets the readings so far, since a valve has moved at `time`, or a pause ends then.
pub fn Gauge.disturb(edit self, time: Int) {
  proved require 0 <= time <= max_seconds
  claim @settings == old @settings and @disturbed_at == time and @readings == []

  self = Gauge { settings: @settings, disturbed_at: time }
}

// Takes a reading, and returns the flow if it has now settled. No reading is used twice.
pub fn Gauge.add(edit self, now: Int, flow: Int) -> Int? {
  proved require 0 <= now <= max_seconds and -max_flow <= flow <= max_flow
  claim @settings == old @settings and @disturbed_at == old @disturbed_at
  claim (result is not none) == (old self).settles(now, flow)
  claim match result {
    some(level) =>
      (old self).settles_at(now, flow, level) and -max_flow <= level <= max_flow and @readings == []
    none => @readings == old @readings + [Reading { at: now, flow }]
  }

  run = @run?.extended(now, flow, @settings)
    else Run { first_at: now, last_at: now, lowest: flow, highest: flow }
  is_surging = @disturbed_at is some(time) and now < time + @settings.settle_time
  if is_surging or run.count < min_readings or now - run.first_at < @settings.steady_time {
    @run = if is_surging { none } else { run }
    @readings = proof_only(@readings + [Reading { at: now, flow }])
    return none
  }

  level = (run.lowest + run.highest) / 2

  // The steady readings are the run's.
  prove @is_steady(@readings + [Reading { at: now, flow }], @readings.size + 1 - run.count)
  @run = none
  @readings = proof_only([])
  level
}

// Whether a run has the times and the extremes of the last `count` readings.
spec fn Run.sums_up(self, readings: [Reading]) -> Bool {
  first = readings.size - @count
  0 <= first < readings.size
    and @first_at == readings[first].at
    and 0 <= @first_at <= max_seconds
    and @last_at == readings[readings.size - 1].at
    and 0 <= @last_at <= max_seconds
    and -max_flow <= @lowest <= @highest <= max_flow
    and (every i in first..readings.size { @lowest <= readings[i].flow <= @highest })
    and (any i in first..readings.size { readings[i].flow == @lowest })
    and (any i in first..readings.size { readings[i].flow == @highest })
}

// Returns none if the reading disagrees, or follows a silence in which anything could have
// happened.
fn Run.extended(self, now: Int, flow: Int, settings: Settings) -> Run? {
  lowest = min(@lowest, flow)
  highest = max(@highest, flow)
  if highest - lowest > settings.steady_band or now - @last_at > settings.steady_time {
    return none
  }

  Run { first_at: @first_at, last_at: now, lowest, highest, count: counter.one_more(@count) }
}
