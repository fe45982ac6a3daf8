import ./samples
import ./settings { usual_settings }

// The district has four pipes, which use 200 l/h in all.
fn Search.rest(edit self, flow: Int, has_waited: Bool = false) {
  @rest_at(samples.line(4), flow, has_waited, usual_settings())
}

fn started_at(flow: Int) -> Search {
  var search = Search.new(samples.line(4))
  search.rest(flow)
  search
}

fn Search.isolate_far_half(edit self, flow: Int) {
  @begin_step([1])
  @end_step(Trial { step: Step { valves: [1] }, is_fed: [true, true, false, false], flow })
}

test "the first reading, less night use, says whether there's anything to find" {
  expect started_at(400).phase == :planning and started_at(400).areas[0].leak == 200
  expect started_at(each(1, 399)).phase == :over(:no_leak)
  expect started_at(0).phase == :over(:flow_too_low) and started_at(0).areas[0].pipes.size == 4
}

test "a step counts only once the flow has come back" {
  var search = started_at(1200)
  search.isolate_far_half(100)
  search.rest(1400)
  expect search.phase is :resting(_) and search.areas[0].pipes.size == 4
  search.rest(1220)
  expect search.phase == :planning
  expect search.areas == [Area { pipes: [2, 3], leak: 1010, was_isolated: true }]
}

test "a step shows nothing if a change in use that's seen afterward could account for its reading" {
  // A pause in use could fake a drop, and a draw could hide all or part of one.
  (while_shut, afterward) = each((100, 1000), (1100, 1400), (300, 1400))
  var search = started_at(1200)
  for _ in 0..3 {
    expect search.phase == :planning
    search.isolate_far_half(while_shut)
    search.rest(afterward)
    expect search.phase is :resting(_)
    search.rest(1200)
    expect search.areas == started_at(1200).areas
  }

  expect search.phase == :over(:inconclusive)
}

test "if it doesn't come back, the search starts again from the new flow" {
  var search = started_at(1200)
  search.isolate_far_half(100)
  search.rest(1200)
  search.interrupt()
  search.rest(1900, has_waited: true)
  expect search.areas == [Area { pipes: [0, 1, 2, 3], leak: 1700, was_isolated: false }]
}

test "a slow drift in the flow at rest is followed, however far it goes" {
  var search = started_at(1200)
  for flow in [1350, 1500, 1650] {
    search.interrupt()
    search.rest(flow)
    expect search.phase == :planning
  }

  search.isolate_far_half(550)
  search.rest(1650)
  expect search.areas == [Area { pipes: [2, 3], leak: 1000, was_isolated: true }]
}

test "a drift ends the test once the loss is too small to tell, and well under the leak" {
  (start, end, has_faded) =
    each((700, 400, false), (700, 399, true), (450, 251, false), (450, 250, true))
  var search = started_at(start)
  for flow in [(start + end) / 2, end] {
    expect search.phase == :planning
    search.interrupt()
    search.rest(flow)
  }

  expect search.phase == if has_faded { :over(:inconclusive) } else { :planning }
  expect search.areas == started_at(start).areas
}

test "three steps in a row that show nothing end the test" {
  var search = started_at(1200)
  for _ in 0..3 {
    expect search.phase == :planning
    if each(true, false) { search.miss_step() } else { search.isolate_far_half(1500) }
    search.rest(1200)
  }

  expect search.phase == :over(:inconclusive) and search.areas[0].pipes.size == 4
}

test "so does a flow at rest that changes three times, and doesn't come back" {
  var search = started_at(1200)
  for flow in [1900, 1200, 1900] {
    expect search.phase == :planning
    search.isolate_far_half(100)
    search.rest(flow, has_waited: true)
  }

  expect search.phase == :over(:inconclusive)
}

test "a good step wipes out the misses before it" {
  var search = started_at(1200)
  for _ in 0..2 { search.miss_step() }
  search.isolate_far_half(100)
  search.rest(1200)
  search.miss_step()
  expect search.phase == :resting(none)
}

test "stopping keeps an earlier outcome" {
  var search = started_at(200)
  search.stop()
  expect search.phase == :over(:no_leak)
}
