import ./samples

test "a street's outages add up over the night" {
  map = samples.line(3)
  var outages = Outages.new(map)
  outages.advance(map, [:open, :open], 1000)
  outages.advance(map, [:shut, :open], 1300)
  outages.advance(map, [:open, :open], 2000)
  outages.advance(map, [:open, :shut], 2100)
  expect outages.seconds_off == [0, 300, 400]
}

test "a street with several pipes is counted once, while any of them is dry" {
  var map = samples.line(3)
  for edit pipe in map.pipes { pipe.street = 0 }
  var outages = Outages.new(map)
  outages.advance(map, [:shut, :open], 60)
  expect outages.seconds_off == [60, 0, 0]
}

test "the deadline is that of the dry street with the least time left" {
  var map = samples.line(3)
  map.streets[1].outage_limit = 500
  map.streets[2].outage_limit = 600
  var outages = Outages.new(map)
  expect outages.deadline(map, [:open, :open]) is none
  expect outages.deadline(map, [:shut, :open]) == 500
  outages.advance(map, [:open, :shut], 200)
  expect outages.deadline(map, [:shut, :open]) == 600
}
