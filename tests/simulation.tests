// A night whose crew, meter and valves behave at random. The simulated ground keeps its own record
// of valves, water and outages, and checks the rules against that, whatever the library believes.

import random
import /src/pipe_map { PipeMap, Position }
import /src/samples
import /src/search { Outcome }
import /src/settings { Settings, usual_settings }
import /src/site { Order }
import /steptest { Session }

const reading_interval = 30
pub const leak_size = 1500

// How a valve behaves when the crew gets to it.
pub type Fault = works | sticks_open | sticks_shut

// A change in use that begins at any moment, and ends once the crew has waited for `rest_left`
// seconds of it with every valve back. It's negative if a steady user pauses.
pub data Draw { flow: Int = 0, from: Int = 0, rest_left: Int = 0 }

// Extra use that lasts just while one take's valves are shut, so the meter never shows it at rest.
// Takes are counted from 1.
pub data HiddenDraw { flow: Int = 0, take_number: Int = 0 }

// Extra use that the crew knows of, and pauses the search for.
pub data KnownDraw { flow: Int, from: Int, until: Int }

// Where the valves were when a take was read, and whether a pause came before its confirmation.
pub data Take { positions: List<Position>, was_paused: Bool = false }

pub data Simulation {
  map: PipeMap,
  session: Session,
  rng: random.Rng,
  leaking_pipes: List<Int>,
  // What each of them loses.
  leak: Int = leak_size,
  // For each pipe, how far its customers' draw is from the expected night use, and how much that
  // changes in an hour.
  use_errors: List<Int>,
  use_drifts: List<Int>,
  // How much the meter's own error changes in an hour.
  meter_drift: Int = 0,
  // How far each reading may be out, either way.
  meter_noise: Int = 10,
  draw: Draw = Draw {},
  hidden_draw: HiddenDraw = HiddenDraw {},
  // They're in order, and don't overlap.
  known_draws: List<KnownDraw> = [],
  paused_until: Int = 0,
  faults: List<Fault>,
  positions: List<Position>,
  is_wet: List<Bool>,
  seconds_dry: List<Int>,
  now: Int = 0,
  moved_at: Int = -1000,
  order_count: Int = 0,
  take_count: Int = 0,
  takes: List<Take> = [],
  last_ordered: Position = :open,
  // The meter says nothing between these times.
  silence: (Int, Int) = (0, 0),
  stop_at: Int? = none,
  // Whether the crew sometimes misses an order's time, and how many wrong valves it may yet turn.
  is_tardy: Bool = false,
  mistakes_left: Int = 0,
  has_blundered: Bool = false,
  // How far past its limit the crew's own lateness and mistakes could have taken a street.
  excused: Int = 0,
}

pub fn Simulation.new(
  map: PipeMap,
  take rng: random.Rng,
  leaking_pipes: [Int],
  repeats_steps: Bool = false,
) -> Simulation {
  Simulation {
    map,
    session: Session.new(map, Settings { ..usual_settings(), repeats_steps }),
    rng,
    leaking_pipes,
    use_errors: List.filled(map.pipes.size, 0),
    use_drifts: List.filled(map.pipes.size, 0),
    faults: List.filled(map.valves.size, Fault.works),
    positions: map.valves.map(valve => valve.original),
    is_wet: List.filled(map.pipes.size, true),
    seconds_dry: List.filled(map.streets.size, 0),
  }
}

// Has the district's use be out by up to 150 l/h in all, which `telling_drop` has to allow for.
pub fn Simulation.misjudge_use(edit self) {
  for _ in 0..3 {
    @use_errors[@rng.below(@map.pipes.size)] += @rng.below(101) - 50
  }
}

pub fn Simulation.seize_valves(edit self) {
  for v in 0..@map.valves.size {
    @faults[v] = match @rng.below(8) {
      0 => :sticks_open
      1 => :sticks_shut
      else => :works
    }
  }
}

pub fn Simulation.add_known_draws(edit self, count: Int) {
  var until = 0
  for _ in 0..count {
    from = until + reading_interval * (1 + @rng.below(30))
    until = from + @rng.below(2000)
    @known_draws.push(KnownDraw { flow: @rng.below(6001) - 3000, from, until })
    until = until.round_up(reading_interval)
  }
}

// The flow has some noise, and for a while after a valve moves it's steady at a wrong level.
fn Simulation.meter(edit self) -> Int {
  var flow = @rng.below(2 * @meter_noise + 1) - @meter_noise
  if @now - @moved_at < 60 { flow += 700 }
  for p, pipe in @map.pipes {
    if @is_wet[p] {
      flow += pipe.night_use + @use_errors[p] + @use_drifts[p] * @now / 3600
    }
  }

  if samples.mixes_with_neighbor(@map, @positions) { return 0 }
  flow += @meter_drift * @now / 3600
  if @now >= @draw.from and @draw.rest_left > 0 { flow += @draw.flow }
  if @take_count == @hidden_draw.take_number and not @is_at_rest() { flow += @hidden_draw.flow }
  flow += @known_draws.sum(draw => if draw.from <= @now < draw.until { draw.flow } else { 0 })
  flow + @leak * @leaking_pipes.count(p => @is_wet[p])
}

fn Simulation.is_at_rest(self) -> Bool { @positions == @map.original_positions() }

// Lets time pass, up to the next reading at most.
fn Simulation.tick(edit self, limit: Int) {
  time = min(limit, (@now + 1).round_up(reading_interval))
  for street in 0..@map.streets.size {
    if any p, pipe in @map.pipes { pipe.street == street and not @is_wet[p] } {
      @seconds_dry[street] += time - @now
    }
  }

  if @known_draws.first_where(draw => @now < draw.from <= time) is some(draw) {
    @session.pause(time, draw.until)
    @paused_until = draw.until
    if @last_ordered == :open and edit @takes.last() is some(latest) { latest.was_paused = true }
  }

  @now = time
  if time % reading_interval == 0 and not @silence.0 <= time < @silence.1 {
    flow = @meter()
    @session.report_flow(time, flow)
  }
}

fn Simulation.wait(edit self, limit: Int) {
  start = @now
  @tick(limit)
  if start >= @draw.from and @is_at_rest() { @draw.rest_left -= @now - start }
}

// The program asks after each reading, and when an order is due, but the crew is out of earshot.
fn Simulation.work_until(edit self, time: Int) {
  while @now < time {
    :turn(order) = @session.next(@now) else panic("an order was forgotten")
    @tick(min(time, order.due))
  }
}

fn Simulation.turn(edit self, valve: Int, position: Position) {
  if @is_at_rest() and position == :shut { @take_count += 1 }
  @positions[valve] = position
  @moved_at = @now
  @is_wet = samples.wet_pipes(@map, @positions)
}

// Now and then, turns any valve at all in place of following an instruction, and reports it.
fn Simulation.blunders(edit self) -> Bool {
  if @mistakes_left == 0 or @map.valves.is_empty() or @rng.below(8) > 0 { return false }
  (@mistakes_left, @has_blundered) = (@mistakes_left - 1, true)
  valve = @rng.below(@map.valves.size)
  @turn(valve, if @positions[valve] == :open { :shut } else { :open })
  @session.report_turned(@now, valve, @positions[valve])

  // The water may have to stay off while each valve is reopened.
  if @positions[valve] == :shut {
    reopenings = @session.closing_plan().count(turn => turn.position == :open)
    expect reopenings <= 1 + @positions.count(position => position == :shut)
    @excused += reopenings * usual_settings().valve_time
  }

  true
}

// The crew turns the valve at any time before it reports, and often reports at the last moment.
fn Simulation.carry_out(edit self, order: Order) {
  @order_count += 1
  if @last_ordered == :shut and order.position == :open {
    @takes.push(Take { positions: @positions })
  }

  @last_ordered = order.position
  delay = if @is_tardy and @rng.below(3) == 0 { 1 + @rng.below(500) } else { 0 }
  @excused += delay
  report_at = if delay > 0 or @rng.below(2) == 0 {
    order.due + delay
  } else {
    @now + @rng.below(order.due - @now)
  }

  turn_at = @now + @rng.below(report_at - @now + 1)
  @work_until(turn_at)

  is_stuck = @faults[order.valve]
    == if order.position == :shut { :sticks_open } else { :sticks_shut }
  was_wet = copy @is_wet
  if not is_stuck { @turn(order.valve, order.position) }
  for p, pipe in @map.pipes { expect @is_wet[p] or not was_wet[p] or not pipe.is_protected }
  @work_until(report_at)

  if is_stuck {
    @session.report_stuck(@now, order.valve, @positions[order.valve])
  } else {
    @session.report_turned(@now, order.valve, order.position)
  }

  for p, is_wet in @is_wet { expect @session.isolated_pipes().has(p) == not is_wet }
}

// Runs the test to its end, and checks what has to hold however it went.
pub fn Simulation.run(edit self) -> Outcome {
  outcome = @follow_instructions()
  for v, valve in @map.valves {
    expect @positions[v] == valve.original or @faults[v] == :sticks_shut
  }

  expect (outcome == :supply_lost) == @is_wet.has(false)

  // A street that a stuck valve has left dry is beyond the library's help.
  for s, street in @map.streets {
    is_stranded = any p, pipe in @map.pipes { pipe.street == s and not @is_wet[p] }
    expect @seconds_dry[s] <= street.outage_limit + @excused or is_stranded
    expect @seconds_dry[s] <= @session.seconds_off()[s]
  }

  for p in @leaking_pipes { expect @session.suspects().any(area => area.pipes.has(p)) }
  outcome
}

fn Simulation.follow_instructions(edit self) -> Outcome {
  loop {
    if @follow_instruction() is some(outcome) { return outcome }
  }
}

// Returns the outcome if the test is over.
pub fn Simulation.follow_instruction(edit self) -> Outcome? {
  expect @now < 100_000
  if @stop_at is some(time) and @now >= time { @session.stop() }
  instruction = @session.next(@now)

  // Unless the crew has blundered, the last order has been answered, so this one is new.
  if @now < @paused_until and not @has_blundered and instruction is :turn(order) {
    expect order.position == @map.valves[order.valve].original
  }

  match instruction {
    :turn(order) => if not @blunders() { @carry_out(order) }
    :wait(time) => if not @blunders() { @wait(time) }
    :done(outcome) => return outcome
  }

  none
}
