// The course of the test: a reading with the valves at rest, one with a step's valves shut, and
// then one at rest again. A step counts only if the flow comes back to where it was, since
// otherwise its drop may have been a change in use.

import ./pipe_map { PipeMap, max_flow }
import ./settings { Settings }
import ./suspects { Area }

// The test gives up after this many steps in a row that show nothing, and stops cutting people off.
const max_misses = 3

// Why the test is over.
pub type Outcome =
  // There are suspects, and no safe step was found that would divide them further.
  | narrowed
  // The district loses less than `telling_drop`.
  | no_leak
  // Three steps in a row showed nothing, as the flow didn't settle or add up, or time ran out. Or
  // else the loss faded away during the test, so it may only have been use.
  | inconclusive
  // The meter shows less than the expected night use, so one of them is wrong.
  | flow_too_low
  | stopped
  // A valve is stuck shut, and a street has no water. Somebody has to see to that now.
  | supply_lost
  // A boundary can't be shut, so the meter doesn't see all of the flow.
  | boundary_open
  // A valve is jammed between open and shut, so the streets behind it may be short of water.
  | valve_part_way

// What a step isolated, and the flow that it settled at.
pub data Trial {
  is_fed: List<Bool>,
  flow: Int,
  // Whether a change in use has been seen since, which may have begun before that reading.
  is_in_doubt: Bool = false,
}

pub type Phase =
  // Putting the valves back, and then waiting for a reading. It may confirm a trial.
  | resting(Trial?)
  | planning
  // Shutting these valves, and then waiting for a reading.
  | stepping(List<Int>)
  | over(Outcome)

pub type Search {
  pub readonly phase: Phase = :resting(none),
  pub readonly areas: List<Area>,
  // The flow when the valves were last at rest.
  pub readonly baseline: Int? = none,
  misses: Int = 0,
}

// Whether the suspects and any step are of this map, and the numbers are in range. Once the search
// has begun, and until it's over, each area loses enough to tell. A step is only planned while
// there's a loss to find, and the outcome agrees with the readings.
pub spec fn Search.fits(self, map: PipeMap, settings: Settings) -> Bool {
  is_under_way = @baseline is not none and @phase is not :over(_)
  suspects.are_sound(map, @areas, if is_under_way { settings.telling_drop } else { 0 })
    and (@baseline else 0).abs() <= max_flow
    and not (is_under_way and @areas.is_empty())
    and (0 <= @misses < max_misses or @phase is :over(_))
    and match @phase {
      :resting(some(trial)) => trial.is_fed.size == map.pipes.size and trial.flow.abs() <= max_flow
      :stepping(valves) => every valve in valves { 0 <= valve < map.valves.size }
      :resting(none) => true
      :planning => @has_a_loss_to_find(map, settings)
      :over(outcome) => @bears_out(outcome, map, settings)
    }
}

// Whether the readings support what an outcome says about leaks.
pub spec fn Search.bears_out(self, outcome: Outcome, map: PipeMap, settings: Settings) -> Bool {
  match outcome {
    :narrowed => @has_a_loss_to_find(map, settings)
    :no_leak => @areas == [] and @loss(map) is some(loss) and loss.abs() < settings.telling_drop
    :inconclusive | :flow_too_low | :stopped => true
    // Only the valves can show these.
    :supply_lost | :boundary_open | :valve_part_way => false
  }
}

// Whether there are suspects, and the meter still shows a loss that's large enough to tell, or at
// least about as large as each of theirs.
spec fn Search.has_a_loss_to_find(self, map: PipeMap, settings: Settings) -> Bool {
  loss = @loss(map) else return false
  not @areas.is_empty()
    and (loss >= settings.telling_drop
      or every area in @areas { area.leak - loss < settings.telling_drop })
}

// What the district was losing when the valves were last at rest.
spec fn Search.loss(self, map: PipeMap) -> Int? {
  (try @baseline) - map.pipes.sum(pipe => pipe.night_use)
}

// Whether nothing has been ruled out since an earlier state, and no step's reading has been taken.
pub spec fn Search.has_same_findings(self, earlier: Search) -> Bool {
  @areas == earlier.areas
    and @baseline == earlier.baseline
    and (@phase is not :resting(some(_)) or @phase == earlier.phase)
}

// Whether this is what a settled flow at rest allows. Pipes are ruled out only by a step after
// which the flow came back, or because the whole district loses too little to tell.
pub spec fn Search.has_rested_at(
  self,
  earlier: Search,
  map: PipeMap,
  flow: Int,
  has_waited: Bool,
  settings: Settings,
) -> Bool {
  before = earlier.baseline else return @has_started_at(map, flow, settings)
  if (flow - before).abs() >= settings.telling_drop {
    if has_waited { return @has_started_at(map, flow, settings) }
    return @has_doubted(earlier, map, before, flow, settings)
  }

  is_borne_out = earlier.phase is :resting(some(trial))
    and not trial.is_in_doubt
    and suspects.follows_from(
      map,
      earlier.areas,
      @areas,
      trial.is_fed,
      (before + flow) / 2 - trial.flow,
      settings.telling_drop,
    )

  @baseline == flow and @phase is :planning | :over(_) and (@areas == earlier.areas or is_borne_out)
}

// Whether a flow at rest that isn't what it was has ruled nothing out, and has put any step in
// doubt, unless the flow is higher and the step stopped a leak.
spec fn Search.has_doubted(
  self,
  earlier: Search,
  map: PipeMap,
  before: Int,
  flow: Int,
  settings: Settings,
) -> Bool {
  :resting(some(trial)) = earlier.phase else return identical(self, earlier)
  stopped = suspects.excess(map, earlier.areas, trial.is_fed, before - trial.flow)
  identical(self, Search { ..earlier, phase: :resting(Trial { ..trial, is_in_doubt: true }) })
    or (identical(self, earlier) and flow > before and stopped >= settings.telling_drop)
}

spec fn Search.has_started_at(self, map: PipeMap, flow: Int, settings: Settings) -> Bool {
  loss = flow - map.pipes.sum(pipe => pipe.night_use)
  if loss.abs() < settings.telling_drop { return @areas == [] and @phase == :over(:no_leak) }

  (every p in 0..map.pipes.size { suspects.is_suspect(@areas, p) })
    and if loss < 0 {
      @phase == :over(:flow_too_low)
    } else {
      @baseline == flow and @phase is :planning | :over(:inconclusive)
    }
}

pub fn Search.new(map: PipeMap) -> Search { Search { areas: [suspects.whole_district(map, 0)] } }

// Begins the step that the planner chose, or ends the test if it found none.
pub fn Search.begin_step(edit self, take valves: List<Int>?) {
  claim never panics

  @phase = if take valves is some(chosen) { :stepping(chosen) } else { :over(:narrowed) }
}

// Takes the settled flow with a step's valves shut.
pub fn Search.end_step(edit self, take trial: Trial) { @phase = :resting(trial) }

// Gives up on a step that has run out of time.
pub fn Search.miss_step(edit self) {
  @misses += 1
  @phase = if @misses >= max_misses { :over(:inconclusive) } else { :resting(none) }
}

// Drops any step that's under way or awaits confirmation, since the valves may not have been as it
// supposed.
pub fn Search.interrupt(edit self) {
  if @phase is not :over(_) { @phase = :resting(none) }
}

pub fn Search.stop(edit self) {
  if @phase is not :over(_) { @phase = :over(:stopped) }
}

// Takes a settled flow with the valves at rest. If that isn't what it was, this waits for it to
// come back until `has_waited`. Then it starts again, since the leaks' sizes no longer add up.
pub fn Search.rest_at(edit self, map: PipeMap, flow: Int, has_waited: Bool, settings: Settings) {
  proved require map.is_well_formed() and settings.are_valid() and @fits(map, settings)
  proved require @phase is :resting(_) and -max_flow <= flow <= max_flow
  claim @fits(map, settings) and @has_rested_at(old self, map, flow, has_waited, settings)

  :resting(pending) = @phase else return
  before = @baseline else return @start(map, flow, settings)
  if (flow - before).abs() >= settings.telling_drop {
    if has_waited {
      @misses += 1
      @start(map, flow, settings)
    } else if pending is some(trial) {
      // A higher flow can hide a drop but can't fake one, so a step that stopped the whole leak
      // stands. The main that the leak drained is probably refilling.
      drop = before - trial.flow
      still_stands = flow > before
        and suspects.stops_whole_leak(map, @areas, trial.is_fed, drop, settings.telling_drop)
      if not still_stands { @phase = :resting(Trial { ..trial, is_in_doubt: true }) }
    }

    return
  }

  if pending is some(trial) {
    drop = (before + flow) / 2 - trial.flow
    divided = if trial.is_in_doubt {
      none
    } else {
      suspects.divide(map, @areas, trial.is_fed, drop, settings.telling_drop)
    }

    if take divided is some(areas) { (@areas, @misses) = (areas, 0) } else { @misses += 1 }
  }

  @carry_on(map, flow, settings)
}

fn loss_at(map: PipeMap, flow: Int) -> i128 { flow - map.pipes.sum(pipe => i128(pipe.night_use)) }

fn Search.start(edit self, map: PipeMap, flow: Int, settings: Settings) {
  leak = loss_at(map, flow)
  if leak <= -settings.telling_drop {
    @areas = [suspects.whole_district(map, 0)]
    @phase = :over(:flow_too_low)
    return
  }

  @areas = if leak >= settings.telling_drop {
    [suspects.whole_district(map, Int(leak))]
  } else {
    []
  }

  @carry_on(map, flow, settings)
}

fn Search.carry_on(edit self, map: PipeMap, baseline: Int, settings: Settings) {
  // The loss can drift away by amounts that are each too small to tell. The suspects are kept then,
  // since a fall in use could be hiding a real leak.
  loss = loss_at(map, baseline)
  has_faded =
    loss < settings.telling_drop and @areas.any(area => area.leak - loss >= settings.telling_drop)

  @baseline = baseline
  @phase = if @areas.is_empty() {
    :over(:no_leak)
  } else if has_faded or @misses >= max_misses {
    :over(:inconclusive)
  } else {
    :planning
  }
}
