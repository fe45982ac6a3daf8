import ./src/samples

test "a valve that's stuck shut is left out of the closing plan, and listed as out of place" {
  var session = Session.new(samples.ring(3))
  session.report_turned(0, :shut)
  session.report_stuck(1, :shut)
  expect session.closing_plan() == [Turn { valve: 0, position: :open }]
  expect session.valves_out_of_place() == [0, 1]
}

test "a valve that isn't on the map is refused" {
  var session = Session.new(samples.ring(3))
  expect session.report_turned(each(-1, 3), :shut) fails :unknown_valve
}
