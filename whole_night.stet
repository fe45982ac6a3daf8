// The proof that the outage limits hold over a whole night. No C program calls this. A Night makes
// the library's own calls, as a program has to, so its claims hold after any number of them.

part of steptest

// What the program may have to pass on. The crew only touches the valve that it's told to.
pub type Event = nothing | reading(Int) | turned | stuck(Position) | part_way | pause(Int) | stop

pub type Night {
  session: Session,
  pub readonly instruction: Instruction,
  // When the crew has to answer, or the program to ask again. Repeating an order to reopen doesn't
  // put that off.
  pub readonly due: Int,
  // By how much those times have been missed, in all.
  pub readonly seconds_late: Int,
}
  // No street passes its limit by more than that, unless a valve that's stuck shut has cut it off.
  claim every s, street in @session.site.district.map.streets {
    @session.site.outages.seconds_off[s] <= street.outage_limit + @seconds_late
      or is_stranded(@session.site, s)
  }

  // No protected customer is ever without water, even while an order to shut is unanswered.
  claim serves_protected(@session.site)

  // The rest is why those stay true.
  claim 0 <= @seconds_late <= @session.site.outages.now <= @due
  claim has_opened_nothing(@session.site) and is_current(@session.site, @instruction)
  claim can_bear(@session.site, finish_time(@session.site, @instruction, @due), @seconds_late)

pub fn Night.new(map: PipeMap, settings: Settings) -> Night {
  claim succeeds == (settings.are_valid() and district.can_be_tested(map))
  claim if succeeds {
    result.seconds_late == 0 and result.session.site.district.map == map
  }

  session = Session.new(map, settings)
  ask(session, now: 0, reopening: none, due: 0, seconds_late: 0)
}

// Passes on an event, and asks for the next instruction.
pub fn Night.after(self, now: Int, event: Event) -> Night {
  require @session.site.outages.now <= now <= max_seconds
  claim fails == match event {
    :reading(flow) => flow.abs() > max_flow
    :pause(until) => not now <= until <= max_seconds
    else => false
  }

  claim if succeeds { result.seconds_late == @seconds_late + max(now - @due, 0) }

  spec before = @session.site
  var session = copy @session
  (due, seconds_late) = (max(@due, now), @seconds_late + max(now - @due, 0))
  spec finish = finish_time(before, @instruction, @due)

  if @instruction is :turn(order) and event is :turned | :stuck(_) | :part_way {
    if event is :stuck(position) {
      session.report_stuck(now, order.valve, position)
    } else if event is :part_way {
      session.report_part_way(now, order.valve)
    } else {
      session.report_turned(now, order.valve, order.position)
    }

    proof answer_counts(before, session.site, order)
    proof still_bears(
      before,
      session.site,
      finish,
      @seconds_late,
      now + time_to_reopen(session.site),
      seconds_late,
    )
    return ask(session, now, reopening: none, due: now, seconds_late)
  }

  if event is :reading(flow) { session.report_flow(now, flow) }
  if event is :pause(until) { session.pause(now, until) }
  if event is :stop { session.stop() }
  reopening = valve_to_reopen(@instruction)
  proof reopening_takes_time(session.site)
  ask(session, now, reopening, due, seconds_late)
}

// Calls `next`. If the crew is still on its way to reopen a valve, it has until `due`.
fn ask(take session: Session, now: Int, reopening: Int?, due: Int, seconds_late: Int) -> Night {
  proved require session.site.outages.now <= now <= due and 0 <= seconds_late <= now
  proved require serves_protected(session.site) and has_opened_nothing(session.site)
  proved require if reopening is some(valve) { session.site.reopening() == valve }
  proved require can_bear(
    session.site,
    resumed_finish(session.site, now, reopening, due),
    seconds_late,
  )
  claim succeeds == (now <= max_seconds)
  claim if succeeds {
    result.seconds_late == seconds_late
      and result.session.site.district == (old session).site.district
  }

  spec before = session.site
  instruction = session.next(now)
  is_repeated = reopening is not none and valve_to_reopen(instruction) == reopening
  next_due = match instruction {
    :turn(order) => if is_repeated { due } else { order.due }
    :wait(time) => time
    :done(_) => max_seconds
  }

  spec site = session.site
  spec finish = resumed_finish(before, now, reopening, due)
  spec next_finish = finish_time(site, instruction, next_due)
  proof reopening_takes_time(before)
  prove can_bear(site, next_finish, seconds_late) by {
    match instruction {
      :turn(order) => if order.position == :open {
        still_bears(before, site, finish, seconds_late, next_finish, seconds_late)
      }
      :wait(_) => {}
      :done(_) => only_stranded_are_off(site)
    }
  }

  Night { session, instruction, due: next_due, seconds_late }
}

fn valve_to_reopen(instruction: Instruction) -> Int? {
  if instruction is :turn(order) and order.position == :open { order.valve } else { none }
}

// Whether a street would still be off with every working valve in its original position.
spec fn is_stranded(site: Site, street: Int) -> Bool {
  outages.is_off(site.district.map, final_positions(site), street)
}

spec fn final_positions(site: Site) -> [Position] {
  range_list(0, site.valves.positions.size).map(v => {
    if site.valves.is_stuck[v] {
      site.valves.positions[v]
    } else {
      site.district.map.valves[v].original
    }
  })
}

spec fn serves_protected(site: Site) -> Bool {
  every pipe in site.district.map.pipes {
    if pipe.is_protected {
      supply.is_fed(site.district.map, site.worst_positions(), pipe.from)
    }
  }
}

spec fn has_opened_nothing(site: Site) -> Bool {
  every v, valve in site.district.map.valves {
    if valve.original == :shut { site.valves.positions[v] == :shut }
  }
}

// Whether the library is waiting for the answer to this instruction, if it's an order.
spec fn is_current(site: Site, instruction: Instruction) -> Bool {
  :turn(order) = instruction else return true
  if order.position == :open {
    site.reopening() == order.valve
  } else {
    site.unanswered == order.valve
  }
}

spec fn time_to_reopen(site: Site) -> Int {
  (site.shut_count() + if site.unanswered is none { 0 } else { 1 }) * site.settings.valve_time
}

// When every valve could be open again, if an instruction is carried out by `due`.
spec fn finish_time(site: Site, instruction: Instruction, due: Int) -> Int {
  resumed_finish(site, due, valve_to_reopen(instruction), due)
}

// The same if reopening starts now, or if one valve's has started and ends by `due`.
spec fn resumed_finish(site: Site, now: Int, reopening: Int?, due: Int) -> Int {
  time_to_reopen(site) + if reopening is none { now } else { due - site.settings.valve_time }
}

// Whether the streets that are off could stay so until `finish`, and pass their limits by no more
// than `excess`.
spec fn can_bear(site: Site, finish: Int, excess: Int) -> Bool {
  finish >= site.outages.now and every s, street in site.district.map.streets {
    is_off = outages.is_off(site.district.map, site.worst_positions(), s)
    total = site.outages.seconds_off[s] + if is_off { finish - site.outages.now } else { 0 }
    total <= street.outage_limit + excess or is_stranded(site, s)
  }
}

spec fn has_no_more_shut(positions: [Position], earlier: [Position]) -> Bool {
  positions.size == earlier.size and every v in 0..earlier.size {
    if earlier[v] == :open { positions[v] == :open }
  }
}

// Letting time pass and opening valves costs the streets nothing that wasn't allowed for, unless
// the finish is put off.
proof fn still_bears(
  earlier: Site,
  site: Site,
  finish: Int,
  excess: Int,
  new_finish: Int,
  new_excess: Int,
) {
  require can_bear(earlier, finish, excess) and site.has_counted(earlier)
  require earlier.outages.now <= site.outages.now <= new_finish
  require new_excess >= excess + max(new_finish - finish, 0)
  require has_no_more_shut(site.worst_positions(), earlier.worst_positions())
  require has_no_more_shut(final_positions(earlier), final_positions(site))
  claim can_bear(site, new_finish, new_excess)
  claim if serves_protected(earlier) { serves_protected(site) }

  supply.opening_keeps_supply(site.district.map, earlier.worst_positions(), site.worst_positions())
  supply.opening_keeps_supply(site.district.map, final_positions(site), final_positions(earlier))
}

// An answer to an order to reopen leaves one valve fewer to reopen, and any other leaves no more.
proof fn answer_counts(earlier: Site, site: Site, order: Order) {
  spec (valve, was, is_now) = (order.valve, earlier.valves, site.valves)

  require is_current(earlier, :turn(order))
  require site.district == earlier.district and site.settings == earlier.settings
  require is_now.positions == was.positions.with_item_at(valve, is_now.positions[valve])
  require is_now.is_stuck == was.is_stuck.with_item_at(valve, is_now.is_stuck[valve])
  require is_now.is_stuck[valve] or is_now.positions[valve] == order.position
  require site.unanswered == if earlier.unanswered == valve { none } else { earlier.unanswered }

  claim time_to_reopen(site)
    <= time_to_reopen(earlier) - if order.position == :open { site.settings.valve_time } else { 0 }

  count_differs_at(
    range_list(0, was.positions.size),
    valve,
    v => was.awaits(earlier.district.map, v, :open),
    v => is_now.awaits(site.district.map, v, :open),
  )
}

proof fn reopening_takes_time(site: Site) {
  claim time_to_reopen(site) >= if site.reopening() is none { 0 } else { site.settings.valve_time }

  prove if site.reopening() is some(valve) {
    range_list(0, site.valves.positions.size)[valve] == valve
  }
}

proof fn only_stranded_are_off(site: Site) {
  require site.is_restored()
  claim every s in 0..site.district.map.streets.size {
    if outages.is_off(site.district.map, site.worst_positions(), s) { is_stranded(site, s) }
  }

  supply.opening_keeps_supply(site.district.map, final_positions(site), site.valves.positions)
}
