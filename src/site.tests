import ./pipe_map { PipeMap }
import ./samples
import ./settings { usual_settings }

fn site_for(map: PipeMap) -> Site { Site.new(District.new(map), usual_settings()) }

test "the last feed of a protected customer is never ordered shut" {
  var map = samples.ring(3)
  map.pipes[1].is_protected = true
  var site = site_for(map)
  expect site.order_to_shut(0) == Order { valve: 0, position: :shut, due: 180 }
  site.record(0, :turned(:shut))
  expect site.order_to_shut(each(1, 2)) is none
}

test "nor is a stuck valve" {
  var site = site_for(samples.line(2))
  site.record(0, :stuck(:open))
  expect site.order_to_shut(0) is none
}

test "a valve is ordered shut only with time to reopen it and all the others" {
  var map = samples.ring(2)
  limit = each(539, 540)
  map.streets[1].outage_limit = limit
  var site = site_for(map)
  site.record(0, :turned(:shut))
  expect (site.order_to_shut(1) is not none) == (limit == 540)
}

test "a wait ends in time to reopen every valve" {
  var map = samples.ring(2)
  map.streets[1].outage_limit = 1000
  var site = site_for(map)
  for valve in 0..2 { site.record(valve, :turned(:shut)) }
  expect site.wait_until(500) == 500 and site.wait_until(5000) == 640
  site.advance(640)
  expect site.wait_until(5000) is none
  expect site.order_to_restore() == Order { valve: 1, position: :open, due: 820 }
}

test "an outage is counted from the order, and an order keeps its time until it's late" {
  var site = site_for(samples.line(2))
  site.give(site.order_to_shut(0))
  site.advance(100)
  expect site.outages.seconds_off == [0, 100] and site.order_to_shut(0)?.due == 180
  site.advance(180)
  expect site.order_to_shut(0)?.due == 360
  site.record(0, :stuck(:open))
  site.advance(1000)
  expect site.outages.seconds_off == [0, 180]
}

test "to finish a step, a street that's already off needs time for the valves still to shut" {
  var site = site_for(samples.streets(3, [(0, 1), (0, 2)]))
  site.record(0, :turned(:shut))

  // The reading and three turns take 720 of street 1's 7,200 seconds.
  expect site.has_time_for_step([0, 1], 6480) and not site.has_time_for_step([0, 1], 6481)
}
