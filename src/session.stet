// The private helpers of the calls in steptest.stet.

part of steptest

// Moves the clock on, unless the time is refused.
fn Session.advance(edit self, now: Int) fails BadCall {
  claim never panics except [counter.one_more]

  @check_time(now)
  @site.advance(now)
}

fn Session.check_time(self, now: Int) fails BadCall {
  if not 0 <= now <= max_seconds { fail :time_out_of_range }
  if now < @site.outages.now { fail :clock_went_back }
}

fn Session.is_paused(self) -> Bool { @site.outages.now < @paused_until }

fn Session.report_valve(edit self, now: Int, valve: Int, report: Report) fails BadCall {
  if not 0 <= valve < @site.valves.positions.size { fail :unknown_valve }
  @advance(now)

  (position, is_stuck) = (report.position(), report.is_stuck())
  has_moved = @site.valves.positions[valve] != position
  is_news = has_moved or @site.valves.is_stuck[valve] != is_stuck
  if has_moved or @site.unanswered == valve { @gauge.disturb(max(now, @paused_until)) }
  if is_news and (is_stuck or not @expects_turn(valve, position)) { @search.interrupt() }
  if report is :part_way { @search.stop() }
  @site.record(valve, report)
}

// Whether a turn is part of the step that's under way, or of reopening after it.
fn Session.expects_turn(self, valve: Int, position: Position) -> Bool {
  proved require 0 <= valve < @site.valves.positions.size

  match @search.phase {
    :stepping(step) => position == :shut and step.valves.has(valve)
    :resting(_) => position == :open and @site.valves.awaits(@site.district.map, valve, :open)
    :planning | :repeating(_) | :over(_) => false
  }
}

// Begins any step that's due. A pause puts a step off, but if there's none, it doesn't put off the
// end.
fn Session.plan(edit self) {
  claim identical(self, Session { ..old self, search: @search })

  if @search.phase is :repeating(first) {
    needed = @site.settings.step_time(turns: 2 * first.valves.size)
    has_time = @site.outages.has_time_for(@site.district.map, first.is_fed, needed)
    if not has_time or not @is_paused() { @search.repeat_step(has_time) }
  }

  if @search.phase is :planning {
    valves = @choose_step()
    if valves is none or not @is_paused() { @search.begin_step(valves) }
  }
}

fn Session.choose_step(self) -> List<Int>? {
  proved require @site.is_at_rest()

  planner.choose_step(
    @site.district.map, @site.valves, @site.outages, @search.areas, @site.settings,
    @search.undecided,
  )
}

// All that `next` does after planning. The planner isn't proved not to panic, so `next` can't claim
// that. This is a function of its own so that the rest can, which is all that runs while a street
// is off.
fn Session.instruct(edit self) -> Instruction {
  claim never panics except [counter.one_more]
  claim if result is :turn(order) and order.position == :shut { @spares_full_feeds(order.valve) }
  claim @has_given(old @site, result)

  // There's only a step while no valve is part way, and then every feed is a full one.
  prove if @search.phase is :stepping(_) {
    supply.fully_open(@site.valves.positions, @site.valves.is_part_way) == @site.valves.positions
  }

  instruction = @continue_step() else @rest()
  @site.give(if instruction is :turn(order) { order } else { none })
  instruction
}

// The next instruction of the step that's under way. If there's no safe one, the step is given up.
fn Session.continue_step(edit self) -> Instruction? {
  :stepping(step) = @search.phase else return none

  // An order that has been given stands, even in a pause.
  if @is_paused() and @site.unanswered is none { return @hold_step(step.valves) }
  if @first_open(step.valves) is some(valve) {
    if @site.order_to_shut(valve) is some(order) { return :turn(order) }
  } else if @site.wait_until(@give_up_time()) is some(time) {
    return :wait(time)
  }

  @search.miss_step()
  none
}

// Leaves a step's valves as they are through a pause. If the outage limits wouldn't leave time to
// finish it afterward, the step is dropped, and doesn't count as one that showed nothing.
fn Session.hold_step(edit self, valves: [Int]) -> Instruction? {
  proved require every valve in valves { 0 <= valve < @site.valves.positions.size }

  if @site.has_time_for_step(valves, @paused_until) { return :wait(@paused_until) }
  @search.interrupt()
  none
}

// The next instruction between steps, or after the last.
fn Session.rest(edit self) -> Instruction {
  if @site.order_to_restore() is some(order) { return :turn(order) }
  if @trouble() is some(outcome) {
    @search.stop()
    return :done(outcome)
  }

  if @search.phase is :over(outcome) { return :done(outcome) }
  :wait(if @is_paused() { @paused_until } else { @site.outages.now + @site.settings.steady_time })
}

// What rules out any more testing, once the valves are as far back as they'll go.
fn Session.trouble(self) -> Outcome? {
  if @site.fed_pipes().has(false) { return :supply_lost }
  if supply.bypasses_meter(@site.district.map, @site.valves.positions) { return :boundary_open }
  if @site.valves.is_part_way.has(true) { :valve_part_way } else { none }
}

fn Session.first_open(self, valves: [Int]) -> Int? {
  proved require every valve in valves { 0 <= valve < @site.valves.positions.size }

  valves.first_where(valve => @site.valves.positions[valve] == :open)
}

// When to stop waiting for the reading that should follow the last valve's turn, or a pause.
fn Session.give_up_time(self) -> Int { (@gauge.disturbed_at else 0) + @site.settings.longest_wait }
