// Waits for the meter's readings to settle.

import ./counter
import ./pipe_map { max_flow, max_seconds }
import ./settings { Settings }

// Two readings can agree by chance, on either side of a swing.
const min_readings = 3

pub data Reading { at: Int, flow: Int }

// Readings in a row that agree with each other.
data Run { first_at: Int, last_at: Int, lowest: Int, highest: Int, count: Int = 1 }

pub type Gauge {
  pub readonly settings: Settings,
  // When a valve last moved, if one has, or the end of a pause if that's later.
  pub readonly disturbed_at: Int? = none,
  // Every reading since then, or since the flow last settled.
  pub readonly readings: ProofOnly<List<Reading>> = proof_only([]),
  // The runs that end at the latest reading, longest first. A reading that ends one may still agree
  // with a shorter. No two have the same extremes, so there are at most `steady_band` + 1.
  runs: List<Run> = [],
}
  claim @settings.are_valid()
  claim if @disturbed_at is some(time) { 0 <= time <= max_seconds }
  claim is_longest_first(@runs) and @are_true(@runs, @readings) and @are_complete(@runs, @readings)
  claim every j in 0..@readings.size {
    every i in 0..j { @readings[i].at <= @readings[j].at }
  }

// Whether the readings from `first` on came after the surge, with no silence between them.
spec fn Gauge.is_calm(self, readings: [Reading], first: Int) -> Bool {
  0 <= first and every i in first..readings.size {
    (if @disturbed_at is some(time) { readings[i].at >= time + @settings.settle_time })
      and (i == first or readings[i].at - readings[i - 1].at <= @settings.steady_time)
  }
}

// Whether the readings from `first` on are also within `steady_band` of each other.
spec fn Gauge.agree(self, readings: [Reading], first: Int) -> Bool {
  @is_calm(readings, first) and every i in first..readings.size {
    every j in first..readings.size { readings[i].flow - readings[j].flow <= @settings.steady_band }
  }
}

// Whether there are also three or more of them, over at least `steady_time`.
spec fn Gauge.is_steady(self, readings: [Reading], first: Int) -> Bool {
  @agree(readings, first)
    and readings.size - first >= 3
    and readings[readings.size - 1].at - readings[first].at >= @settings.steady_time
}

// Whether, with one more reading, the flow has settled.
pub spec fn Gauge.settles(self, now: Int, flow: Int) -> Bool {
  any first in 0..@readings.size { @is_steady(@readings + [Reading { at: now, flow }], first) }
}

// Whether it has, and `level` is midway between the extremes of the longest steady run.
pub spec fn Gauge.settles_at(self, now: Int, flow: Int, level: Int) -> Bool {
  readings = @readings + [Reading { at: now, flow }]
  any first in 0..@readings.size {
    @is_steady(readings, first)
      and (every earlier in 0..first { not @is_steady(readings, earlier) })
      and is_midway(readings, first, level)
  }
}

spec fn is_midway(readings: [Reading], first: Int, level: Int) -> Bool {
  0 <= first and any low in first..readings.size {
    any high in first..readings.size {
      level == (readings[low].flow + readings[high].flow) / 2 and every i in first..readings.size {
        readings[low].flow <= readings[i].flow <= readings[high].flow
      }
    }
  }
}

// Whether the only change is one more reading, or a fresh start if that settled the flow.
pub spec fn Gauge.has_taken(self, earlier: Gauge, now: Int, flow: Int) -> Bool {
  @disturbed_at == earlier.disturbed_at
    and if earlier.settles(now, flow) {
      @readings == []
    } else {
      @readings == earlier.readings + [Reading { at: now, flow }]
    }
}

pub fn Gauge.new(settings: Settings) -> Gauge {
  proved require settings.are_valid()
  claim result.settings == settings and result.readings == []

  Gauge { settings }
}

// Forgets the readings so far, since a valve has moved at `time`, or a pause ends then.
pub fn Gauge.disturb(edit self, time: Int) {
  proved require 0 <= time <= max_seconds
  claim @settings == old @settings and @disturbed_at == time and @readings == []

  self = Gauge { settings: @settings, disturbed_at: time }
}

// Takes a reading, and returns the flow if it has now settled. No reading is used twice.
pub fn Gauge.add(edit self, now: Int, flow: Int) -> Int? {
  proved require 0 <= now <= max_seconds and -max_flow <= flow <= max_flow
  proved require every reading in @readings { reading.at <= now }
  claim @settings == old @settings and @disturbed_at == old @disturbed_at
  claim (result is not none) == (old self).settles(now, flow)
  claim match result {
    some(level) =>
      (old self).settles_at(now, flow, level) and -max_flow <= level <= max_flow and @readings == []
    none => @readings == old @readings + [Reading { at: now, flow }]
  }

  spec readings = @readings + [Reading { at: now, flow }]
  if @disturbed_at is some(time) and now < time + @settings.settle_time {
    (@runs, @readings) = ([], proof_only(readings))
    return none
  }

  runs = @runs_with(now, flow)
  longest = runs[0]
  if longest.count < min_readings or now - longest.first_at < @settings.steady_time {
    (@runs, @readings) = (runs, proof_only(readings))
    return none
  }

  level = (longest.lowest + longest.highest) / 2

  // The steady readings are the longest run's.
  spec first = readings.size - longest.count
  prove @is_steady(readings, first) and is_midway(readings, first, level)
  prove every before in 0..first { not @agree(readings, before) }
  (@runs, @readings) = ([], proof_only([]))
  level
}

// The runs after one more reading, which came after the surge.
fn Gauge.runs_with(self, now: Int, flow: Int) -> List<Run> {
  proved require 0 <= now <= max_seconds and -max_flow <= flow <= max_flow
  proved require if @disturbed_at is some(time) { now >= time + @settings.settle_time }

  spec readings = @readings + [Reading { at: now, flow }]

  claim not result.is_empty() and is_longest_first(result)
  claim @are_true(result, readings) and @are_complete(result, readings)

  var runs = @runs.filter_map(run => run.extended(now, flow, @settings))
  runs.push(Run { first_at: now, last_at: now, lowest: flow, highest: flow })
  prove is_longest_first(runs)
  prove @are_true(runs, readings)
  prove @are_complete(runs, readings)
  without_repeats(runs)
}

// Runs with the same extremes end together, so only the longest of them matters.
fn without_repeats(take runs: List<Run>) -> List<Run> {
  proved require is_longest_first(runs)
  claim is_longest_first(result) and every run in result { (old runs).has(run) }
  claim every run in old runs {
    any kept in result {
      kept.lowest == run.lowest and kept.highest == run.highest and kept.count >= run.count
    }
  }

  runs.dedup_by(run => (run.lowest, run.highest))
  runs
}

spec fn is_longest_first(runs: [Run]) -> Bool {
  every j in 0..runs.size {
    every i in 0..j { runs[i].count > runs[j].count }
  }
}

// Whether each run is of the latest readings, and they agree.
spec fn Gauge.are_true(self, runs: [Run], readings: [Reading]) -> Bool {
  every run in runs {
    run.sums_up(readings)
      and @is_calm(readings, readings.size - run.count)
      and run.highest - run.lowest <= @settings.steady_band
  }
}

// Whether, however many of the latest readings agree, a run has them all and no wider extremes.
spec fn Gauge.are_complete(self, runs: [Run], readings: [Reading]) -> Bool {
  every first in 0..readings.size {
    if @agree(readings, first) {
      any run in runs { run.stands_for(readings, first) }
    }
  }
}

spec fn Run.stands_for(self, readings: [Reading], first: Int) -> Bool {
  0 <= first
    and @count >= readings.size - first
    and (any i in first..readings.size { readings[i].flow == @lowest })
    and (any i in first..readings.size { readings[i].flow == @highest })
}

// Whether a run has the times and the extremes of the last `count` readings.
spec fn Run.sums_up(self, readings: [Reading]) -> Bool {
  first = readings.size - @count
  0 <= first < readings.size
    and @first_at == readings[first].at
    and 0 <= @first_at <= max_seconds
    and @last_at == readings[readings.size - 1].at
    and 0 <= @last_at <= max_seconds
    and -max_flow <= @lowest <= @highest <= max_flow
    and (every i in first..readings.size { @lowest <= readings[i].flow <= @highest })
    and (any i in first..readings.size { readings[i].flow == @lowest })
    and (any i in first..readings.size { readings[i].flow == @highest })
}

// Returns none if the reading disagrees, or follows a silence in which anything could have
// happened.
fn Run.extended(self, now: Int, flow: Int, settings: Settings) -> Run? {
  lowest = min(@lowest, flow)
  highest = max(@highest, flow)
  if highest - lowest > settings.steady_band or now - @last_at > settings.steady_time {
    return none
  }

  Run { first_at: @first_at, last_at: now, lowest, highest, count: counter.one_more(@count) }
}
