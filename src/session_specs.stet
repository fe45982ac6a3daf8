// The terms that the claims in steptest.stet are stated in. None of this is built.

part of steptest

spec fn Session.accepts_time(self, now: Int) -> Bool { @site.outages.now <= now <= max_seconds }

spec fn Session.accepts_report(self, now: Int, valve: Int) -> Bool {
  @accepts_time(now) and 0 <= valve < @site.district.map.valves.size
}

spec fn Session.is_safe(self, instruction: Instruction) -> Bool {
  match instruction {
    :turn(order) => @site.is_safe_order(order)
    :wait(time) => @site.is_safe_wait(time)
    :done(outcome) => @site.is_restored() and @explains(outcome)
  }
}

// Whether an outcome tells the crew of a dry pipe, or else of an open boundary, or else of a
// part-way valve, if there's one. Otherwise it says no more about leaks than the readings show.
spec fn Session.explains(self, outcome: Outcome) -> Bool {
  (map, positions) = (@site.district.map, @site.valves.positions)
  if not supply.feeds_all(map, positions) { return outcome == :supply_lost }
  if supply.is_bypassed(map, positions) { return outcome == :boundary_open }
  if @site.valves.is_part_way.has(true) { return outcome == :valve_part_way }
  @search.bears_out(outcome, map, @site.settings)
}

// Whether each protected customer who has a path that avoids every part-way valve would still have
// one with this valve shut.
spec fn Session.spares_full_feeds(self, valve: Int) -> Bool {
  map = @site.district.map
  full = supply.fully_open(@site.valves.positions, @site.valves.is_part_way)
  0 <= valve < full.size and every pipe in map.pipes {
    if pipe.is_protected and supply.is_fed(map, full, pipe.from) {
      supply.is_fed(map, full.with_item_at(valve, :shut), pipe.from)
    }
  }
}

// Whether an order is remembered until it's answered. One to reopen a valve isn't changed for
// another.
spec fn Session.has_given(self, earlier: Site, instruction: Instruction) -> Bool {
  :turn(order) = instruction else return @site.unanswered == earlier.unanswered
  is_step = order.position != @site.district.map.valves[order.valve].original
  @site.unanswered == (if is_step { order.valve } else { earlier.unanswered })
    and if order.position == :open {
      @site.reopening() == order.valve and (earlier.reopening() else order.valve) == order.valve
    }
}

// Whether no step has begun, and no new order has been given for one. A wait is for the pause's
// end, and a step that's under way is kept if there's time to finish it.
spec fn Session.keeps_to_pause(self, earlier: Session, instruction: Instruction) -> Bool {
  can_hold_step = earlier.search.phase is :stepping(step)
    and earlier.site.unanswered is none
    and @site.step_keeps_limits(step.valves, @paused_until)
  (if @search.phase is :stepping(_) { @search.phase == earlier.search.phase })
    and (if can_hold_step {
      identical(@search, earlier.search) and instruction is :wait(_)
    })
    and match instruction {
      :turn(order) => order.position == @site.district.map.valves[order.valve].original
        or earlier.site.unanswered == order.valve
      :wait(time) => time == @paused_until
      :done(_) => true
    }
}

spec fn Session.awaits_flow(self) -> Bool {
  match @search.phase {
    :stepping(step) => every valve in step.valves { @site.valves.positions.get(valve) == :shut }
    :resting(_) => @site.is_at_rest()
    :planning | :repeating(_) | :over(_) => false
  }
}

// Whether a settled flow was used for what it can show. It's a step's reading only if all of the
// step's valves are shut, and it's the flow at rest only if they're all back.
spec fn Session.has_used(self, earlier: Search, level: Int) -> Bool {
  (map, positions) = (@site.district.map, @site.valves.positions)
  match earlier.phase {
    :stepping(step) => (every valve in step.valves { positions.get(valve) == :shut })
      and @search.has_same_lists(earlier)
      and @search.baseline == earlier.baseline
      and @search.starting_flow == earlier.starting_flow
      and @search.phase is :resting(some(trial))
      and trial.step == step
      and trial.flow == level
      and every p, pipe in map.pipes {
        trial.is_fed.get(p) == supply.is_fed(map, positions, pipe.from)
      }
    :resting(_) => {
      has_waited = @site.outages.now - (@gauge.disturbed_at else 0) >= @site.settings.longest_wait
      @site.is_at_rest() and @search.has_rested_at(earlier, map, level, has_waited, @site.settings)
    }
    :planning | :repeating(_) | :over(_) => false
  }
}

// Whether this one valve has changed as reported, and no other.
spec fn Session.has_recorded(
  self,
  earlier: Session,
  valve: Int,
  position: Position,
  is_stuck: Bool,
  is_part_way: Bool,
) -> Bool {
  was = earlier.site
  0 <= valve < was.valves.positions.size
    and @site.valves.positions == was.valves.positions.with_item_at(valve, position)
    and @site.valves.is_stuck == was.valves.is_stuck.with_item_at(valve, is_stuck)
    and @site.valves.is_part_way == was.valves.is_part_way.with_item_at(valve, is_part_way)
    and @site.unanswered == if was.unanswered == valve { none } else { was.unanswered }
}

// Whether the readings that a valve's report puts in doubt have been dropped.
spec fn Session.has_allowed_for(self, earlier: Session, valve: Int) -> Bool {
  (was, is_now) = (earlier.site.valves, @site.valves)
  has_moved = is_now.positions.get(valve) != was.positions.get(valve)
  is_found_stuck = is_now.is_stuck.get(valve) == true and was.is_stuck.get(valve) == false
  was_expected = match earlier.search.phase {
    :stepping(step) => step.valves.has(valve) and is_now.positions.get(valve) == :shut
    :resting(_) => is_now.positions.get(valve) == :open
      and @site.district.map.valves.get(valve)?.original == :open
    :planning | :repeating(_) | :over(_) => false
  }

  (if has_moved or earlier.site.unanswered == valve {
    @gauge.disturbed_at == max(@site.outages.now, @paused_until) and @gauge.readings == []
  } else {
    identical(@gauge, earlier.gauge)
  })
    and (@search.phase is :over(_)) == (earlier.search.phase is :over(_))
    and if is_found_stuck or (has_moved and not was_expected) {
      @search.phase is :resting(none) | :over(_)
    }
}
