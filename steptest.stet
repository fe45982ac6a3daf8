// Tells a night crew which water valve to close next to narrow down a leak. The calling program
// keeps the meter link and the clock, and passes on what the crew reports.
//
// Each `now` is in seconds, from 0 to `max_seconds`, on a clock that never goes back.
//
// This file has just what a program can call, and each call's claims. Their helpers are in
// src/session.stet, and the terms that the claims use are in src/session_specs.stet.

part src/session, src/session_specs, whole_night

import ./src/counter
import ./src/district { BadMap, District }
import ./src/gauge { Gauge }
import ./src/outages
import ./src/pipe_map { PipeMap, Position, max_flow, max_seconds }
import ./src/planner
import ./src/search { Outcome, Search, Trial }
import ./src/settings { Settings }
import ./src/site { Order, Site }
import ./src/supply
import ./src/suspects { Area }
import ./src/valves { Report, Turn }

pub type BadStart = bad_settings | bad_map(BadMap)

// Why a call was refused. It has then changed nothing.
pub type BadCall = unknown_valve | flow_out_of_range | time_out_of_range | clock_went_back

// Each instruction replaces the one before.
pub type Instruction =
  // Have the crew turn this valve, and report it turned or stuck. If it's already in that position,
  // report it as turned.
  | turn(Order)
  // Leave the valves alone and keep reporting the flow. Ask again by this time.
  | wait(Int)
  // The test is over, and the closing plan has been carried out.
  | done(Outcome)

// One night's test of one district.
//
// The `every pub method` claims are proved, although the C header marks that form "not proved". So
// each call states the first two again, and a release's header gives their verdicts there.
pub type Session {
  site: Site,
  gauge: Gauge,
  search: Search,
  // The search is paused while the time is before this.
  paused_until: Int = 0,
}
  claim @gauge.settings == @site.settings and 0 <= @paused_until <= max_seconds
  claim every reading in @gauge.readings { reading.at <= @site.outages.now }
  claim @search.fits(@site.district.map, @site.settings)
  // Once a step has divided an area, there are suspects for the rest of the night, and no outcome
  // says that there may be nothing to find.
  claim if not @search.last_confirmed.is_empty() {
    not @search.areas.is_empty()
      and @search.phase is not :over(:no_leak | :within_margin | :flow_too_low)
  }

  // Planning can be slow, so it never happens while a street is off.
  claim if @search.phase is :planning | :repeating(_) { @site.is_at_rest() }
  // No step is taken while a valve is part way.
  claim if @site.valves.is_part_way.has(true) { @search.phase is :over(_) }
  // The flow has to settle after a pause, even if a valve moved during it.
  claim @paused_until <= (@gauge.disturbed_at else 0)
  // A pause hides the flow at rest, which would show a draw that had spoiled a step's reading. So
  // the only reading that waits through one is of a kind that no draw could fake.
  claim if @site.outages.now < @paused_until {
    @search.survives_a_pause(@site.district.map, @site.settings)
  }

  // No time passes uncounted, and the map and the settings never change.
  claim every pub method { @site.has_counted(old @site) }
  // Only the crew's reports change where a valve is taken to be.
  claim every pub method except [report_turned, report_stuck, report_part_way] {
    @site.has_same_valves(old @site)
  }

  claim every pub method except [pause] { @paused_until == old @paused_until }

// Begins a test, with every valve in its original position. The map is copied.
export fn Session.new(map: PipeMap, settings: Settings) -> Session fails BadStart {
  claim never panics
  claim succeeds == (settings.are_valid() and district.can_be_tested(map))
  claim if succeeds {
    result.site.district.map == map
      and result.site.settings == settings
      and result.site.valves.positions == map.valves.map(valve => valve.original)
      and not result.site.valves.is_stuck.has(true)
      and not result.site.valves.is_part_way.has(true)
      and result.site.outages.seconds_off.all(seconds => seconds == 0)
      and result.site.outages.now == 0
      and result.site.unanswered is none
      and result.gauge.readings == []
      and result.paused_until == 0
      and result.search.phase == :resting(none)
      and result.search.baseline is none
      and result.search.set_aside == []
      and result.search.last_confirmed == []
      and every p in 0..map.pipes.size { suspects.is_listed(result.search.areas, p) }
  }

  if not settings.are_valid() { fail :bad_settings }
  checked = District.new(map) catch problem { fail :bad_map(problem) }
  Session { site: Site.new(checked, settings), gauge: Gauge.new(settings), search: Search.new(map) }
}

// Says what to do now. Call it straight after each report, and otherwise by the time that the last
// instruction gave. The outage limits depend on that.
export fn Session.next(edit self, now: Int) -> Instruction fails BadCall {
  claim succeeds == (old self).accepts_time(now)
  claim if succeeds {
    @site.outages.now == now and @is_safe(result)
  } else {
    identical(self, old self)
  }

  claim @site.has_counted(old @site) and @site.has_same_valves(old @site)
  claim if succeeds { @has_given(old @site, result) }

  claim @search.has_same_findings(old @search) and identical(@gauge, old @gauge)
  claim if succeeds and not @search.last_confirmed.is_empty() {
    result is not :done(:no_leak | :within_margin | :flow_too_low)
  }

  // No order leaves a protected customer with only a part-way valve in place of a full feed.
  claim if succeeds and result is :turn(order) and order.position == :shut {
    @spares_full_feeds(order.valve)
  }

  claim if succeeds and now < @paused_until { @keeps_to_pause(old self, result) }

  // Nobody waits out a pause without water, except for a step that can be finished afterward.
  claim if succeeds and now < @paused_until and result is :wait(_) {
    supply.feeds_all(@site.district.map, @site.valves.positions)
      or (@search.phase is :stepping(step) and @site.step_keeps_limits(step.valves, @paused_until))
  }

  // Once the test is over, the only orders are to put valves back.
  claim if succeeds and (old @search).phase is :over(_) {
    @search.phase is :over(_) and match result {
      :turn(order) => order.position == @site.district.map.valves[order.valve].original
      :wait(_) => false
      :done(_) => true
    }
  }

  @advance(now)
  @plan()
  @instruct()
}

// Records a reading of the flow into the district, in liters per hour, over all of its inlets.
export fn Session.report_flow(edit self, now: Int, flow: Int) fails BadCall {
  claim never panics except [counter.one_more]
  claim succeeds == ((old self).accepts_time(now) and -max_flow <= flow <= max_flow)
  claim if succeeds { @site.outages.now == now } else { identical(self, old self) }
  claim @site.has_counted(old @site) and @site.has_same_valves(old @site)
  claim @site.unanswered == (old @site).unanswered and @site.reopening() == (old @site).reopening()
  claim if succeeds and now >= @paused_until { @gauge.has_taken(old @gauge, now, flow) }

  // A flow in a pause leaves no trace, so it can't affect anything later either.
  claim if now < @paused_until { identical(self, Session { ..old self, site: @site }) }

  // Nothing is concluded from a flow that hasn't settled.
  claim identical(@search, old @search) or any level: Int {
    (old @gauge).settles_at(now, flow, level) and @has_used(old @search, level)
  }

  // And one that has is never passed over, if it's what the search is waiting for.
  claim if succeeds and now >= @paused_until and (old self).awaits_flow() {
    not (old @gauge).settles(now, flow) or any level: Int {
      (old @gauge).settles_at(now, flow, level) and @has_used(old @search, level)
    }
  }

  if not -max_flow <= flow <= max_flow { fail :flow_out_of_range }
  @advance(now)
  if @is_paused() { return }

  level = @gauge.add(now, flow) else return
  match @search.phase {
    :stepping(step) => if @first_open(step.valves) is none {
      @search.end_step(Trial { step, is_fed: @site.fed_pipes(), flow: level })
    }
    :resting(_) => if @site.order_to_restore() is none and @trouble() is none {
      has_waited = now >= @give_up_time()
      @search.rest_at(@site.district.map, level, has_waited, @site.settings)
    }
    :planning | :repeating(_) | :over(_) => {}
  }
}

// Records that the crew has turned a valve, whether or not it was told to. If the valve was stuck
// or part way, it now counts as working.
export fn Session.report_turned(edit self, now: Int, valve: Int, position: Position) fails BadCall {
  claim never panics except [counter.one_more]
  claim succeeds == (old self).accepts_report(now, valve)
  claim if succeeds {
    @site.outages.now == now
      and @has_recorded(old self, valve, position, is_stuck: false, is_part_way: false)
  } else {
    identical(self, old self)
  }

  claim @site.has_counted(old @site) and @search.has_same_findings(old @search)
  claim if succeeds { @has_allowed_for(old self, valve) }

  @report_valve(now, valve, :turned(position))
}

// Records that a valve won't move, and is fully open or fully shut. One that's stuck `open` counts
// as a full feed, even for a protected customer. For any other, call `report_part_way`.
export fn Session.report_stuck(edit self, now: Int, valve: Int, position: Position) fails BadCall {
  claim never panics except [counter.one_more]
  claim succeeds == (old self).accepts_report(now, valve)
  claim if succeeds {
    @site.outages.now == now
      and @has_recorded(old self, valve, position, is_stuck: true, is_part_way: false)
  } else {
    identical(self, old self)
  }

  claim @site.has_counted(old @site) and @search.has_same_findings(old @search)
  claim if succeeds { @has_allowed_for(old self, valve) }

  @report_valve(now, valve, :stuck(position))
}

// Records that a valve is jammed between open and shut, or lets water by, and ends the test as
// `stop` does. The valve counts as open, and gets no orders until it's reported turned.
export fn Session.report_part_way(edit self, now: Int, valve: Int) fails BadCall {
  claim never panics except [counter.one_more]
  claim succeeds == (old self).accepts_report(now, valve)
  claim if succeeds {
    @site.outages.now == now
      and @has_recorded(old self, valve, :open, is_stuck: true, is_part_way: true)
  } else {
    identical(self, old self)
  }

  claim @site.has_counted(old @site) and @search.has_same_findings(old @search)
  claim if succeeds { @search.phase is :over(_) }

  @report_valve(now, valve, :part_way)
}

// Pauses the search while the time is before `until`, as for a draw that's known to be coming. No
// flow is used meanwhile, and no step begins or goes further. Keep calling `next`, since valves may
// still have to be turned. This replaces any earlier pause, so an `until` of `now` ends one. A step
// that has been read, but not yet confirmed, is dropped unless it stopped its area's whole leak.
export fn Session.pause(edit self, now: Int, until: Int) fails BadCall {
  claim never panics except [counter.one_more]
  claim succeeds == ((old self).accepts_time(now) and now <= until <= max_seconds)
  claim if succeeds {
    @site.outages.now == now
      and @paused_until == until
      and @gauge.disturbed_at == until
      and @gauge.readings == []
  } else {
    identical(self, old self)
  }

  claim @site.has_counted(old @site) and @site.has_same_valves(old @site)
  claim @site.unanswered == (old @site).unanswered and @site.reopening() == (old @site).reopening()
  claim if succeeds {
    @search.has_paused(old @search, @site.district.map, @site.settings)
  }

  // This can't use `advance`. A bad `now` is the first reason to refuse, so `until` is checked
  // after it, and that has to be before the clock moves, since a refused call changes nothing.
  @check_time(now)
  if not now <= until <= max_seconds { fail :time_out_of_range }
  @site.advance(now)
  @paused_until = until
  @gauge.disturb(until)
  @search.pause(@site.district.map, @site.settings)
}

// Ends the test early. Keep calling `next`, which gives the closing plan one order at a time.
export fn Session.stop(edit self) {
  claim never panics
  claim identical(@site, old @site) and identical(@gauge, old @gauge)
  claim @search.phase is :over(_) and @search.has_same_findings(old @search)

  @search.stop()
}

// The areas that are searched for a leak, largest leak first. See `set_aside` too.
export fn Session.suspects(self) -> List<Area> {
  claim never panics
  claim result == @search.areas

  @search.areas
}

// The suspects as they stood just after the latest step that divided an area, or an empty list if
// no step has. Unlike `suspects`, they're kept when a change in use starts the search again.
export fn Session.last_confirmed(self) -> List<Area> {
  claim never panics
  claim result == @search.last_confirmed

  @search.last_confirmed
}

// The areas that may leak, or may only use more than expected. They aren't searched, and are left
// for the day shift. The largest `leak` + `margin` comes first, and the earlier among equals.
export fn Session.set_aside(self) -> List<Area> {
  claim never panics
  claim result == @search.set_aside
  claim every p: Int {
    not (suspects.is_listed(result, p) and suspects.is_listed(@search.areas, p))
  }

  @search.set_aside
}

// The turns that would put the valves back if the test ended now, in order. If time is short, as
// after a wrong valve was shut, the order of those after the first may change as they're made.
export fn Session.closing_plan(self) -> List<Turn> {
  claim never panics except [counter.one_more]
  claim @site.is_closing_plan(result)

  @site.closing_plan()
}

// The valves that aren't in their original positions, including any that's part way. Once the test
// is over, these are the ones for the day shift: each is jammed, or was left open as some pipe's
// last feed, or its last that avoids every part-way valve.
export fn Session.valves_out_of_place(self) -> List<Int> {
  claim never panics
  spec valves = @site.district.map.valves
  claim every v: Int {
    result.has(v)
      == (0 <= v < valves.size
        and (@site.valves.positions[v] != valves[v].original or @site.valves.is_part_way[v]))
  }

  var moved = List<Int>()
  for v, valve in @site.district.map.valves {
    if @site.valves.positions[v] != valve.original or @site.valves.is_part_way[v] { moved.push(v) }
  }

  moved
}

// The pipes that have no water, by the valves that have been reported.
export fn Session.isolated_pipes(self) -> List<Int> {
  claim never panics
  spec map = @site.district.map
  claim every p in result { 0 <= p < map.pipes.size }
  claim every p, pipe in map.pipes {
    result.has(p) == not supply.is_fed(map, @site.valves.positions, pipe.from)
  }

  var isolated = List<Int>()
  for p, is_fed in @site.fed_pipes() {
    if not is_fed { isolated.push(p) }
  }

  isolated
}

// For each street, the seconds that have been counted against its outage limit.
export fn Session.seconds_off(self) -> List<Int> {
  claim never panics
  claim result == @site.outages.seconds_off and result.size == @site.district.map.streets.size

  @site.outages.seconds_off
}
