import ./settings { usual_settings }

// Gives timed readings to a gauge whose valve moved at time 0, and returns each settled one.
fn settled(readings: [(Int, Int)]) -> List<(Int, Int)> {
  var gauge = Gauge.new(usual_settings()), levels = List<(Int, Int)>()
  gauge.disturb(0)
  for (now, flow) in readings {
    if gauge.add(now, flow) is some(level) { levels.push((now, level)) }
  }

  levels
}

test "three readings that agree for a minute have settled" {
  expect settled([(60, 1000), (90, 1060), (120, 1010)]) == [(120, 1030)]
  expect settled([(60, 1000), (90, 1061), (120, 1010)]) == []
  expect settled([(60, 1000), (90, 1000), (119, 1000)]) == []
  expect settled([(60, 1000), (120, 1000)]) == []
}

test "readings in the surge don't count, however steady they look" {
  expect settled([(0, 500), (30, 500), (59, 500), (90, 500), (120, 500)]) == []
}

test "a flow that's still falling hasn't settled" {
  expect settled(List.filled_by(100, i => (10 * i, 5000 - 11 * i))) == []
}

test "the wait starts again after a spike or a silence" {
  expect settled([(60, 900), (90, 2000), (120, 900), (150, 900), (180, 900)]) == [(180, 900)]
  expect settled([(60, 900), (90, 900), (151, 900), (181, 900), (211, 900)]) == [(211, 900)]
}

test "readings from before a valve moved are forgotten" {
  var gauge = Gauge.new(Settings { ..usual_settings(), settle_time: 0 })
  expect gauge.add(0, 900) is none and gauge.add(30, 900) is none
  gauge.disturb(40)
  expect gauge.add(60, 900) is none
}

type Gap = Int where 0 <= it <= 70
type Wobble = Int where 0 <= it <= 80
type ShortGap = Int where 1 <= it <= 30

test "a steady flow that's read twice a minute settles in the time that a step allows for it" (
  gaps: List<ShortGap>,
) {
  var readings = List<(Int, Int)>(), clock = 0
  for gap in gaps + List.filled(6, 30) {
    clock += gap
    readings.push((clock, 1000))
  }

  expect settled(readings).first() is some((at, 1000)) and at < usual_settings().usual_wait()
}

// Tries every run of the latest readings, from the longest down.
fn settled_slowly(readings: [(Int, Int)]) -> List<(Int, Int)> {
  var levels = List<(Int, Int)>(), unused = 0
  for last, (now, _) in readings {
    for first in unused..=last {
      run = readings[first..last + 1]
      if run.size < 3 or run[0].0 < 60 or now - run[0].0 < 60 { continue }
      if any i in 1..run.size { run[i].0 - run[i - 1].0 > 60 } { continue }
      var lowest = run[0].1, highest = run[0].1
      for (_, flow) in run { (lowest, highest) = (min(lowest, flow), max(highest, flow)) }
      if highest - lowest <= 60 {
        levels.push((now, (lowest + highest) / 2))
        unused = last + 1
        break
      }
    }
  }

  levels
}

test "the flow settles just when, and where, the longest steady run says" (
  changes: List<(Gap, Wobble)>,
) {
  for (start, lowest) in [(0, 1000), (50, 960), (50, -40)] {
    for pace in [1, 5] {
      var readings = List<(Int, Int)>(), clock = start
      for (gap, wobble) in changes {
        clock += gap / pace
        readings.push((clock, lowest + wobble))
      }

      expect settled(readings) == settled_slowly(readings)
    }
  }
}
