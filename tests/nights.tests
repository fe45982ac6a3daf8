// Whole nights on random districts. The simulated ground keeps its own record of valves, water and
// outages, and checks the rules against that, whatever the library believes.

import random
import /src/pipe_map { PipeMap, Position }
import /src/samples
import /src/search { Outcome }
import /src/settings { Settings, usual_settings }
import /src/site { Order }
import /steptest { Session }

const reading_interval = 30
const leak_size = 1500

// How a valve behaves when the crew gets to it.
type Fault = works | sticks_open | sticks_shut

// A change in use that begins at any moment, and ends once the crew has waited for `rest_left`
// seconds of it with every valve back. It's negative if a steady user pauses.
data Draw { flow: Int = 0, from: Int = 0, rest_left: Int = 0 }

// Extra use that lasts just while one take's valves are shut, so the meter never shows it at rest.
// Takes are counted from 1.
data HiddenDraw { flow: Int = 0, take_number: Int = 0 }

// Extra use that the crew knows of, and pauses the search for.
data KnownDraw { flow: Int, from: Int, until: Int }

// Where the valves were when a take was read, and whether a pause came before its confirmation.
data Take { positions: List<Position>, was_paused: Bool = false }

type Night {
  map: PipeMap,
  session: Session,
  rng: random.Rng,
  leaking_pipes: List<Int>,
  // What each of them loses.
  leak: Int = leak_size,
  // For each pipe, how far its customers' draw is from the expected night use, and how much that
  // changes in an hour.
  use_errors: List<Int>,
  use_drifts: List<Int>,
  // How much the meter's own error changes in an hour.
  meter_drift: Int = 0,
  // How far each reading may be out, either way.
  meter_noise: Int = 10,
  draw: Draw = Draw {},
  hidden_draw: HiddenDraw = HiddenDraw {},
  // They're in order, and don't overlap.
  known_draws: List<KnownDraw> = [],
  paused_until: Int = 0,
  faults: List<Fault>,
  positions: List<Position>,
  is_wet: List<Bool>,
  seconds_dry: List<Int>,
  now: Int = 0,
  moved_at: Int = -1000,
  order_count: Int = 0,
  take_count: Int = 0,
  takes: List<Take> = [],
  last_ordered: Position = :open,
  // The meter says nothing between these times.
  silence: (Int, Int) = (0, 0),
  stop_at: Int? = none,
  // Whether the crew sometimes misses an order's time, and how many wrong valves it may yet turn.
  is_tardy: Bool = false,
  mistakes_left: Int = 0,
  has_blundered: Bool = false,
  // How far past its limit the crew's own lateness and mistakes could have taken a street.
  excused: Int = 0,
}

fn Night.new(
  map: PipeMap,
  take rng: random.Rng,
  leaking_pipes: [Int],
  repeats_steps: Bool = false,
) -> Night {
  Night {
    map,
    session: Session.new(map, Settings { ..usual_settings(), repeats_steps }),
    rng,
    leaking_pipes,
    use_errors: List.filled(map.pipes.size, 0),
    use_drifts: List.filled(map.pipes.size, 0),
    faults: List.filled(map.valves.size, Fault.works),
    positions: map.valves.map(valve => valve.original),
    is_wet: List.filled(map.pipes.size, true),
    seconds_dry: List.filled(map.streets.size, 0),
  }
}

// Has the district's use be out by up to 150 l/h in all, which `telling_drop` has to allow for.
fn Night.misjudge_use(edit self) {
  for _ in 0..3 {
    @use_errors[@rng.below(@map.pipes.size)] += @rng.below(101) - 50
  }
}

fn Night.add_known_draws(edit self, count: Int) {
  var until = 0
  for _ in 0..count {
    from = until + reading_interval * (1 + @rng.below(30))
    until = from + @rng.below(2000)
    @known_draws.push(KnownDraw { flow: @rng.below(6001) - 3000, from, until })
    until = until.round_up(reading_interval)
  }
}

// The flow has some noise, and for a while after a valve moves it's steady at a wrong level.
fn Night.meter(edit self) -> Int {
  var flow = @rng.below(2 * @meter_noise + 1) - @meter_noise
  if @now - @moved_at < 60 { flow += 700 }
  for p, pipe in @map.pipes {
    if @is_wet[p] {
      flow += pipe.night_use + @use_errors[p] + @use_drifts[p] * @now / 3600
    }
  }

  if samples.mixes_with_neighbor(@map, @positions) { return 0 }
  flow += @meter_drift * @now / 3600
  if @now >= @draw.from and @draw.rest_left > 0 { flow += @draw.flow }
  if @take_count == @hidden_draw.take_number and not @is_at_rest() { flow += @hidden_draw.flow }
  flow += @known_draws.sum(draw => if draw.from <= @now < draw.until { draw.flow } else { 0 })
  flow + @leak * @leaking_pipes.count(p => @is_wet[p])
}

fn Night.is_at_rest(self) -> Bool { @positions == @map.original_positions() }

// Lets time pass, up to the next reading at most.
fn Night.tick(edit self, limit: Int) {
  time = min(limit, (@now + 1).round_up(reading_interval))
  for street in 0..@map.streets.size {
    if any p, pipe in @map.pipes { pipe.street == street and not @is_wet[p] } {
      @seconds_dry[street] += time - @now
    }
  }

  if @known_draws.first_where(draw => @now < draw.from <= time) is some(draw) {
    @session.pause(time, draw.until)
    @paused_until = draw.until
    if @last_ordered == :open and edit @takes.last() is some(latest) { latest.was_paused = true }
  }

  @now = time
  if time % reading_interval == 0 and not @silence.0 <= time < @silence.1 {
    flow = @meter()
    @session.report_flow(time, flow)
  }
}

fn Night.wait(edit self, limit: Int) {
  start = @now
  @tick(limit)
  if start >= @draw.from and @is_at_rest() { @draw.rest_left -= @now - start }
}

// The program asks after each reading, and when an order is due, but the crew is out of earshot.
fn Night.work_until(edit self, time: Int) {
  while @now < time {
    :turn(order) = @session.next(@now) else panic("an order was forgotten")
    @tick(min(time, order.due))
  }
}

fn Night.turn(edit self, valve: Int, position: Position) {
  if @is_at_rest() and position == :shut { @take_count += 1 }
  @positions[valve] = position
  @moved_at = @now
  @is_wet = samples.wet_pipes(@map, @positions)
}

// Now and then, turns any valve at all in place of following an instruction, and reports it.
fn Night.blunders(edit self) -> Bool {
  if @mistakes_left == 0 or @map.valves.is_empty() or @rng.below(8) > 0 { return false }
  (@mistakes_left, @has_blundered) = (@mistakes_left - 1, true)
  valve = @rng.below(@map.valves.size)
  @turn(valve, if @positions[valve] == :open { :shut } else { :open })
  @session.report_turned(@now, valve, @positions[valve])

  // The water may have to stay off while each valve is reopened.
  if @positions[valve] == :shut {
    reopenings = @session.closing_plan().count(turn => turn.position == :open)
    expect reopenings <= 1 + @positions.count(position => position == :shut)
    @excused += reopenings * usual_settings().valve_time
  }

  true
}

// The crew turns the valve at any time before it reports, and often reports at the last moment.
fn Night.carry_out(edit self, order: Order) {
  @order_count += 1
  if @last_ordered == :shut and order.position == :open {
    @takes.push(Take { positions: @positions })
  }

  @last_ordered = order.position
  delay = if @is_tardy and @rng.below(3) == 0 { 1 + @rng.below(500) } else { 0 }
  @excused += delay
  report_at = if delay > 0 or @rng.below(2) == 0 {
    order.due + delay
  } else {
    @now + @rng.below(order.due - @now)
  }

  turn_at = @now + @rng.below(report_at - @now + 1)
  @work_until(turn_at)

  is_stuck = @faults[order.valve]
    == if order.position == :shut { :sticks_open } else { :sticks_shut }
  was_wet = copy @is_wet
  if not is_stuck { @turn(order.valve, order.position) }
  for p, pipe in @map.pipes { expect @is_wet[p] or not was_wet[p] or not pipe.is_protected }
  @work_until(report_at)

  if is_stuck {
    @session.report_stuck(@now, order.valve, @positions[order.valve])
  } else {
    @session.report_turned(@now, order.valve, order.position)
  }

  for p, is_wet in @is_wet { expect @session.isolated_pipes().has(p) == not is_wet }
}

// Runs the test to its end, and checks what has to hold however it went.
fn Night.run(edit self) -> Outcome {
  outcome = @follow_instructions()
  for v, valve in @map.valves {
    expect @positions[v] == valve.original or @faults[v] == :sticks_shut
  }

  expect (outcome == :supply_lost) == @is_wet.has(false)

  // A street that a stuck valve has left dry is beyond the library's help.
  for s, street in @map.streets {
    is_stranded = any p, pipe in @map.pipes { pipe.street == s and not @is_wet[p] }
    expect @seconds_dry[s] <= street.outage_limit + @excused or is_stranded
    expect @seconds_dry[s] <= @session.seconds_off()[s]
  }

  for p in @leaking_pipes { expect @session.suspects().any(area => area.pipes.has(p)) }
  outcome
}

fn Night.follow_instructions(edit self) -> Outcome {
  loop {
    if @follow_instruction() is some(outcome) { return outcome }
  }
}

// Returns the outcome if the test is over.
fn Night.follow_instruction(edit self) -> Outcome? {
  expect @now < 100_000
  if @stop_at is some(time) and @now >= time { @session.stop() }
  instruction = @session.next(@now)

  // Unless the crew has blundered, the last order has been answered, so this one is new.
  if @now < @paused_until and not @has_blundered and instruction is :turn(order) {
    expect order.position == @map.valves[order.valve].original
  }

  match instruction {
    :turn(order) => if not @blunders() { @carry_out(order) }
    :wait(time) => if not @blunders() { @wait(time) }
    :done(outcome) => return outcome
  }

  none
}

// The pipes that no set of valves can tell from this one without cutting off a protected customer.
fn inseparable_from(map: PipeMap, pipe: Int) -> List<Int> {
  var pipes = List.filled_by(map.pipes.size, p => Int(p))
  for bits in 0..1 << map.valves.size {
    positions = List.filled_by(map.valves.size, v => {
      if ((bits >> v) & 1) == 1 { Position.shut } else { map.valves[v].original }
    })

    is_wet = samples.wet_pipes(map, positions)
    if any p, other in map.pipes { other.is_protected and not is_wet[p] } { continue }
    pipes.retain(p => is_wet[p] == is_wet[pipe])
  }

  pipes
}

test "given time, a leak is narrowed as far as any valves could narrow it" (seed: u32) {
  var rng = random.new(seed)
  map = samples.random_map(edit rng)
  leaking = rng.below(map.pipes.size)
  var night = Night.new(map, rng, [leaking])
  expect night.run() == :narrowed
  expect night.session.suspects().map(area => area.pipes) == [inseparable_from(map, leaking)]
  expect (night.session.suspects()[0].leak - leak_size).abs() < 100
}

test "it's narrowed as far if night use is misjudged, and the meter drifts all night" (seed: u32) {
  var rng = random.new(seed)
  map = samples.random_map(edit rng)
  leaking = rng.below(map.pipes.size)
  var night = Night.new(map, rng, [leaking])
  night.misjudge_use()
  night.meter_drift = night.rng.below(401) - 200
  expect night.run() == :narrowed
  expect night.session.suspects().map(area => area.pipes) == [inseparable_from(map, leaking)]
}

test "a drift of several times the telling drop doesn't start the search again" {
  var night = Night.new(samples.line(32), random.new(1), [each(0, 13, 31)])
  night.meter_drift = each(-600, 600)
  expect night.run() == :narrowed and night.now >= 2400
  expect night.session.suspects().map(area => area.pipes) == [night.leaking_pipes]
  expect night.order_count == 10  // That's five steps, each of which halves the suspects.
}

test "a loss that fades away during the test isn't pinned on a street" {
  // Nothing leaks. A tank in the first street is filling ever more slowly.
  var night = Night.new(samples.line(32), random.new(1), [])
  (night.use_errors[0], night.use_drifts[0]) = (500, -600)
  expect night.run() == :inconclusive
}

test "no leak is lost if night use is misjudged, and one street's use drifts" (seed: u32) {
  var rng = random.new(seed)
  map = samples.random_map(edit rng)
  leaking = List.filled_by(1 + rng.below(3), _ => Int(rng.below(map.pipes.size)))
  var night = Night.new(map, rng, leaking)
  night.misjudge_use()
  night.use_drifts[night.rng.below(map.pipes.size)] = night.rng.below(401) - 200
  _ = night.run()
}

test "a change in use that the meter shows between steps doesn't mislead the search" (seed: u32) {
  var rng = random.new(seed)
  map = if rng.below(2) == 0 { samples.random_map(edit rng) } else { samples.ring(8) }
  leaking = rng.below(map.pipes.size)
  var night = Night.new(map, rng, [leaking])
  size = if night.rng.below(2) == 0 { leak_size } else { 300 + night.rng.below(3000) }

  // It lasts long enough to settle at rest, and ends before the search would start again.
  night.draw = Draw {
    flow: if night.rng.below(2) == 0 { size } else { -size },
    from: 91 + night.rng.below(2000),
    rest_left: 180 + night.rng.below(180),
  }

  expect night.run() == :narrowed
  expect night.session.suspects().map(area => area.pipes) == [inseparable_from(map, leaking)]
}

test "if steps are repeated, nor does a draw of any size within any one take" (seed: u32) {
  var rng = random.new(seed)
  map = if rng.below(2) == 0 { samples.random_map(edit rng) } else { samples.ring(8) }
  leaking = rng.below(map.pipes.size)
  var night = Night.new(map, rng, [leaking], repeats_steps: true)
  night.hidden_draw = HiddenDraw {
    flow: if night.rng.below(2) == 0 { leak_size } else { night.rng.below(3000) },
    take_number: 1 + night.rng.below(4),
  }

  expect night.run() == :narrowed
  expect night.session.suspects().map(area => area.pipes) == [inseparable_from(map, leaking)]
}

test "given time, draws that are paused for don't mislead, and only cost the steps they drop" (
  seed: u32,
) {
  var rng = random.new(seed)
  map = if rng.below(2) == 0 {
    samples.random_map(edit rng)
  } else {
    samples.ring(8, limit: 1_000_000)
  }

  leaking = rng.below(map.pipes.size)
  var night = Night.new(map, rng, [leaking], repeats_steps: each(false, true))
  var quiet = copy night
  night.add_known_draws(5)
  expect night.run() == :narrowed and quiet.run() == :narrowed
  expect night.session.suspects().map(area => area.pipes) == [inseparable_from(map, leaking)]

  // A take that left the leak running is dropped, with any first take of the same valves.
  var kept = List<List<Position>>(), lost_orders = 0
  for each_take in night.takes {
    kept.push(each_take.positions)
    if each_take.was_paused and samples.wet_pipes(map, each_take.positions)[leaking] {
      shut_count = each_take.positions.count(position => position == :shut)
        - map.valves.count(valve => valve.original == :shut)
      lost_orders += 2 * shut_count * kept.count(positions => positions == each_take.positions)
      kept.retain(positions => positions != each_take.positions)
    }
  }

  expect kept == quiet.takes.map(each_take => each_take.positions)
  expect night.order_count == quiet.order_count + lost_orders
}

test "with use within its margins, a lone leak stays the only suspect area all night" (seed: u32) {
  var rng = random.new(seed)
  var map = if rng.below(2) == 0 { samples.random_map(edit rng) } else { samples.ring(8) }
  for edit pipe in map.pipes { pipe.use_margin = rng.below(pipe.night_use + 1) }

  // The ends of a margin are the likeliest to mislead, and so is a loss that's only just sure.
  var errors = List<Int>()
  for pipe in map.pipes { errors.push(pipe.use_margin * (rng.below(3) - 1)) }
  least = usual_settings().telling_drop + map.pipes.sum(pipe => pipe.use_margin) - errors.sum()
  leak = least + rng.below(2) * rng.below(3000)
  leaking = rng.below(map.pipes.size)
  var night = Night.new(map, rng, [leaking], repeats_steps: each(false, true))
  (night.use_errors, night.leak, night.meter_noise) = (errors, leak, 0)

  while night.follow_instruction() is none {
    expect night.session.suspects() is [area] and area.pipes.has(leaking)
  }

  expect night.run() is :narrowed | :inconclusive
  expect night.session.suspects() is [area] and (area.leak - leak).abs() <= area.margin
}

test "on 60 streets whose use is 20% out, margins find the leak in as few steps as ever" {
  var map = samples.line(60)
  for edit pipe in map.pipes { pipe.use_margin = 10 }
  var night = Night.new(map, random.new(1), [each(0, 23, 59)])
  night.use_errors = List.filled(60, each(-10, 10))
  expect night.run() == :narrowed and night.take_count <= 6
  expect night.session.suspects().map(area => area.pipes) == [night.leaking_pipes]
}

// A night with short limits, several leaks, and perhaps a silent meter or an early stop.
fn hard_night(seed: u32) -> Night {
  var rng = random.new(seed)
  var map = samples.random_map(edit rng)
  for edit street in map.streets { street.outage_limit = 400 + rng.below(2000) }
  leaking = List.filled_by(1 + rng.below(3), _ => Int(rng.below(map.pipes.size)))

  var night = Night.new(map, rng, leaking, repeats_steps: each(false, true))
  silent_from = night.rng.below(2000)
  night.silence = (silent_from, silent_from + night.rng.below(2) * night.rng.below(3000))
  if night.rng.below(4) == 0 { night.stop_at = night.rng.below(3000) }
  night
}

fn Night.seize_valves(edit self) {
  for v in 0..@map.valves.size {
    @faults[v] = match @rng.below(8) {
      0 => :sticks_open
      1 => :sticks_shut
      else => :works
    }
  }
}

test "the rules hold with short limits, stuck valves, a silent meter and several leaks" (
  seed: u32,
) {
  var night = hard_night(seed)
  night.seize_valves()
  _ = night.run()
  expect night.excused == 0
}

test "a late crew takes a street past its limit by no more than its own lateness" (seed: u32) {
  var night = hard_night(seed)
  night.seize_valves()
  night.is_tardy = true
  _ = night.run()
}

test "after a wrong valve, a street is past its limit only for as long as reopening takes" (
  seed: u32,
) {
  var night = hard_night(seed)
  (night.is_tardy, night.mistakes_left) = (night.rng.below(2) == 0, 3)
  _ = night.run()
}

test "the rules hold through pauses, for a prompt crew or a late and careless one" (seed: u32) {
  var night = hard_night(seed)
  night.add_known_draws(3)
  if night.rng.below(2) == 0 { night.seize_valves() } else { night.mistakes_left = 3 }
  night.is_tardy = night.rng.below(2) == 0
  _ = night.run()
}

test "what the meter says in a pause makes no difference to the night" (seed: u32) {
  var night = hard_night(seed)
  night.add_known_draws(3)
  var quiet = copy night
  for edit draw in quiet.known_draws { draw.flow = 0 }
  expect night.run() == quiet.run() and night.now == quiet.now
  expect night.session.suspects() == quiet.session.suspects()
  expect night.session.set_aside() == quiet.session.set_aside()
}

test "given time, a late and careless crew narrows a leak as far as any other" (seed: u32) {
  var rng = random.new(seed)
  map = samples.random_map(edit rng)
  leaking = rng.below(map.pipes.size)
  var night = Night.new(map, rng, [leaking])
  (night.is_tardy, night.mistakes_left) = (true, 5)
  expect night.run() == :narrowed
  expect night.session.suspects().map(area => area.pipes) == [inseparable_from(map, leaking)]
}

test "two leaks in a line are both found" {
  (first, second) = (each(0..4), each(4..8))
  var night = Night.new(samples.line(8), random.new(1), [first, second])
  expect night.run() == :narrowed
  expect night.session.suspects().map(area => area.pipes).sorted() == [[first], [second]]
}

test "a sound district is left alone" (seed: u32) {
  var night = Night.new(samples.ring(6), random.new(seed), [])
  night.misjudge_use()
  expect night.run() == :no_leak and night.now == 90
}
