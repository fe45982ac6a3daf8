// The course of the test: a reading with the valves at rest, one with a step's valves shut, and
// then one at rest again. A step counts only if the flow comes back to where it was, since
// otherwise its drop may have been a change in use. With `repeats_steps`, a step may need two such
// takes.

import ./estimate { Estimate }
import ./pipe_map { PipeMap, max_flow, max_total_margin }
import ./settings { Settings }
import ./suspects { Area, Division, Stopped, Verdict }

// The test gives up after this many steps in a row that show nothing, and stops cutting people off.
const max_misses = 3

// Why the test is over.
pub type Outcome =
  // There are suspects, and no safe step was found that would divide them further.
  | narrowed
  // The district loses less than `telling_drop`, even with its margin added.
  | no_leak
  // The search gave up, with the suspects kept. Either three steps in a row showed nothing, or the
  // loss became too small to be sure of, as it faded or use fell.
  | inconclusive
  // The meter shows less than night use and its margins allow, so one of them is wrong.
  | flow_too_low
  | stopped
  // A valve is stuck shut, and a street has no water. Somebody has to see to that now.
  | supply_lost
  // A boundary can't be shut, so the meter doesn't see all of the flow.
  | boundary_open
  // A valve is jammed between open and shut, so the streets behind it may be short of water.
  | valve_part_way
  // The district's loss may be a leak, or only an error in night use. All of it is set aside.
  | within_margin

pub data Step {
  valves: List<Int>,
  // If this is the step's second take, the drop that the first one showed.
  first_drop: Int? = none,
}

// What a step isolated, and the flow that it settled at.
pub data Trial {
  step: Step,
  is_fed: List<Bool>,
  flow: Int,
  // Whether a change in use has been seen since, which may have begun before that reading.
  is_in_doubt: Bool = false,
}

// A trial after which the flow came back, but which isn't believed until it has been repeated.
pub data FirstTake { valves: List<Int>, is_fed: List<Bool>, drop: Int }

fn FirstTake.again(self) -> Step { Step { valves: @valves, first_drop: @drop } }

// A first take is only kept in the phase, so whatever drops a step drops both of its takes.
pub type Phase =
  // Putting the valves back, and then waiting for a reading. It may confirm a trial.
  | resting(Trial?)
  | planning
  // About to shut the same valves again, if there's time.
  | repeating(FirstTake)
  // Shutting the step's valves, and then waiting for a reading.
  | stepping(Step)
  | over(Outcome)

pub type Search {
  pub readonly phase: Phase = :resting(none),
  // The suspects.
  pub readonly areas: List<Area>,
  // The areas that are neither sure to leak nor clear. They aren't searched. The one that could
  // lose most is first.
  pub readonly set_aside: List<Area> = [],
  // The suspects just after the latest step that divided an area, or empty if no step has.
  pub readonly last_confirmed: List<Area> = [],
  // For each undecided step whose area hasn't been divided since, which pipes kept their water.
  pub readonly undecided: List<List<Bool>> = [],
  // The flow when the valves were last at rest.
  pub readonly baseline: Int? = none,
  // The flow that the search last started with.
  pub readonly starting_flow: Int? = none,
  misses: Int = 0,
}

// Whether the suspects and any step are of this map, no pipe is listed twice, and the numbers are
// in range. Once the search has begun, and until it's over, each suspect is sure to leak. A step is
// only planned while there's a loss to find, and the outcome agrees with the readings.
pub spec fn Search.fits(self, map: PipeMap, settings: Settings) -> Bool {
  is_under_way = @baseline is not none and @phase is not :over(_)
  suspects.are_sound(map, @areas, if is_under_way { settings.telling_drop } else { 0 })
    and @lists_no_pipe_twice()
    and (every is_fed in @undecided { is_fed.size == map.pipes.size })
    and (if is_under_way { map.margin() <= max_flow })
    and (@starting_flow else 0).abs() <= max_flow
    and (@baseline else 0).abs() <= max_flow
    and not (is_under_way and @areas.is_empty())
    and (if not @last_confirmed.is_empty() { @baseline is not none and not @areas.is_empty() })
    and (0 <= @misses < max_misses or @phase is :over(_))
    and match @phase {
      :resting(some(trial)) => trial.is_fed.size == map.pipes.size
        and trial.flow.abs() <= max_flow
        and trial.step.fits(map)
      :stepping(step) => step.fits(map)
      :resting(none) => true
      :planning => @has_a_loss_to_find(map, settings)
      :repeating(first) => first.is_fed.size == map.pipes.size
        and first.again().fits(map)
        and @has_a_loss_to_find(map, settings)
      :over(outcome) => @bears_out(outcome, map, settings)
    }
}

spec fn Search.lists_no_pipe_twice(self) -> Bool {
  every p: Int {
    suspects.times_listed(@areas, p) + suspects.times_listed(@set_aside, p) <= 1
  }
}

spec fn Step.fits(self, map: PipeMap) -> Bool {
  (@first_drop else 0).abs() <= 2 * max_flow
    and every valve in @valves { 0 <= valve < map.valves.size }
}

// Whether the readings support what an outcome says about leaks.
pub spec fn Search.bears_out(self, outcome: Outcome, map: PipeMap, settings: Settings) -> Bool {
  match outcome {
    :narrowed => @has_a_loss_to_find(map, settings)
    :no_leak | :within_margin =>
      @baseline is some(flow) and @has_nothing_to_search(outcome, map, flow, settings)
    :flow_too_low => @last_confirmed.is_empty()
    :inconclusive | :stopped => true
    // Only the valves can show these.
    :supply_lost | :boundary_open | :valve_part_way => false
  }
}

// Whether the district isn't sure to leak at this flow, and has been set aside unless it's clear.
spec fn Search.has_nothing_to_search(
  self,
  outcome: Outcome,
  map: PipeMap,
  flow: Int,
  settings: Settings,
) -> Bool {
  @areas == []
    and least_loss(map, flow) < settings.telling_drop
    and most_loss(map, flow) > -settings.telling_drop
    and if most_loss(map, flow) < settings.telling_drop {
      outcome == :no_leak and @set_aside == []
    } else {
      outcome == :within_margin
        and is_whole_district(@set_aside, map, flow - map.night_use(), map.margin())
    }
}

spec fn is_whole_district(areas: [Area], map: PipeMap, leak: Int, margin: Int) -> Bool {
  areas is [area]
    and area.leak == leak
    and area.margin == margin
    and every p in 0..map.pipes.size { area.pipes.has(p) }
}

// Whether there are suspects, and the meter still shows a loss that's sure, or that could at least
// be about as large as each of theirs.
spec fn Search.has_a_loss_to_find(self, map: PipeMap, settings: Settings) -> Bool {
  flow = @baseline else return false
  not @areas.is_empty()
    and (least_loss(map, flow) >= settings.telling_drop or every area in @areas {
      area.leak - area.margin - most_loss(map, flow) < settings.telling_drop
    })
}

// The least and the most that the district could be losing, if this is its flow at rest.
spec fn least_loss(map: PipeMap, flow: Int) -> Int { flow - map.night_use() - map.margin() }
spec fn most_loss(map: PipeMap, flow: Int) -> Int { flow - map.night_use() + map.margin() }

// Whether any reading that awaits the flow's return stopped its area's whole leak.
pub spec fn Search.survives_a_pause(self, map: PipeMap, settings: Settings) -> Bool {
  :resting(some(trial)) = @phase else return true
  before = @baseline else return false
  suspects.stops_whole_leak(map, @areas, trial.is_fed, before - trial.flow, settings.telling_drop)
}

// Whether any other reading has been dropped, without counting as a miss, and all else has been
// kept.
pub spec fn Search.has_paused(self, earlier: Search, map: PipeMap, settings: Settings) -> Bool {
  if earlier.survives_a_pause(map, settings) {
    identical(self, earlier)
  } else {
    identical(self, Search { ..earlier, phase: :resting(none) })
  }
}

pub spec fn Search.has_same_lists(self, earlier: Search) -> Bool {
  @areas == earlier.areas
    and @set_aside == earlier.set_aside
    and @last_confirmed == earlier.last_confirmed
}

// Whether nothing has been ruled out or set aside since an earlier state, and no step's reading has
// been taken. A second take only begins after its first.
pub spec fn Search.has_same_findings(self, earlier: Search) -> Bool {
  @has_same_lists(earlier)
    and @baseline == earlier.baseline
    and @starting_flow == earlier.starting_flow
    and (@phase == earlier.phase or match @phase {
      :resting(some(_)) | :repeating(_) => false
      :stepping(step) =>
        step.first_drop is none or (earlier.phase is :repeating(first) and step == first.again())
      :resting(none) | :planning | :over(_) => true
    })
}

// What's known whenever a settled flow at rest is taken.
pub spec fn Search.can_rest_at(self, map: PipeMap, flow: Int, settings: Settings) -> Bool {
  map.is_well_formed()
    and map.margin() <= max_total_margin
    and settings.are_valid()
    and @fits(map, settings)
    and @phase is :resting(_)
    and -max_flow <= flow <= max_flow
}

// Whether this is what a settled flow at rest allows. Pipes are ruled out or set aside only by a
// step after which the flow came back, or because the whole district isn't sure to leak before any
// step has divided an area.
pub spec fn Search.has_rested_at(
  self,
  earlier: Search,
  map: PipeMap,
  flow: Int,
  has_waited: Bool,
  settings: Settings,
) -> Bool {
  before = earlier.baseline else return @has_started_at(earlier, map, flow, settings)
  if (flow - before).abs() >= settings.telling_drop {
    if not has_waited { return @has_doubted(earlier, map, before, flow, settings) }
    is_within_margin = earlier.starting_flow is some(first) and (flow - first).abs() < map.margin()
    if is_within_margin and least_loss(map, flow) >= settings.telling_drop {
      return @has_same_lists(earlier)
        and @starting_flow == earlier.starting_flow
        and @baseline == flow
        and @phase is :planning | :over(:inconclusive)
    }

    if least_loss(map, flow) < settings.telling_drop and not earlier.last_confirmed.is_empty() {
      return @has_same_lists(earlier) and @phase == :over(:inconclusive)
    }

    return @has_started_at(earlier, map, flow, settings)
  }

  if @baseline != flow or @starting_flow != earlier.starting_flow { return false }
  if @has_same_lists(earlier) and @phase is :planning | :over(_) { return true }
  earlier.phase is :resting(some(trial))
    and not trial.is_in_doubt
    and trial.could_be_true(map, flow, settings)
    and @has_judged(earlier, map, trial, (before + flow) / 2 - trial.flow, settings)
}

// Whether the meter moved when the valves were reopened, or the least that the isolated pipes use
// could have gone unnoticed.
spec fn Trial.could_be_true(self, map: PipeMap, flow_at_rest: Int, settings: Settings) -> Bool {
  least_use = suspects.night_use_cut_off(map, @is_fed) - suspects.use_margin_cut_off(map, @is_fed)
  @flow != flow_at_rest or least_use <= settings.steady_band
}

// Whether a trial has been kept as a first take, or else its step's larger drop accounts for what
// has been ruled out or set aside. With `repeats_steps`, one take does neither to a pipe that it
// isolated. What was set aside stays so.
spec fn Search.has_judged(
  self,
  earlier: Search,
  map: PipeMap,
  trial: Trial,
  drop: Int,
  settings: Settings,
) -> Bool {
  is_first_of_two = settings.repeats_steps and trial.step.first_drop is none
  if @phase is :repeating(first) {
    return is_first_of_two
      and @has_same_lists(earlier)
      and first.valves == trial.step.valves
      and first.is_fed == trial.is_fed
      and first.drop == drop
  }

  larger = max(drop, trial.step.first_drop else drop)
  @phase is :planning | :over(_)
    and @last_confirmed == @areas
    and not @areas.is_empty()
    and (every area in earlier.set_aside { @set_aside.has(area) })
    and suspects.follows_from(
      map, earlier.areas, @areas, @set_aside, trial.is_fed, larger, settings.telling_drop,
    )
    and if is_first_of_two { suspects.keeps_isolated(earlier.areas, @areas, trial.is_fed) }
}

// Whether a flow at rest that isn't what it was has ruled nothing out, and has put any step in
// doubt, unless the flow is higher and the step stopped a leak.
spec fn Search.has_doubted(
  self,
  earlier: Search,
  map: PipeMap,
  before: Int,
  flow: Int,
  settings: Settings,
) -> Bool {
  :resting(some(trial)) = earlier.phase else return identical(self, earlier)
  stopped = suspects.excess(map, earlier.areas, trial.is_fed, before - trial.flow)
    - suspects.excess_margin(map, earlier.areas, trial.is_fed)
  identical(self, Search { ..earlier, phase: :resting(Trial { ..trial, is_in_doubt: true }) })
    or (identical(self, earlier) and flow > before and stopped >= settings.telling_drop)
}

spec fn Search.has_started_at(
  self,
  earlier: Search,
  map: PipeMap,
  flow: Int,
  settings: Settings,
) -> Bool {
  if @last_confirmed != earlier.last_confirmed { return false }
  if most_loss(map, flow) <= -settings.telling_drop {
    return is_whole_district(@areas, map, 0, 0)
      and @set_aside == []
      and @phase == :over(:flow_too_low)
  }

  if least_loss(map, flow) < settings.telling_drop {
    return @phase is :over(outcome) and @has_nothing_to_search(outcome, map, flow, settings)
  }

  is_whole_district(@areas, map, flow - map.night_use(), map.margin())
    and @set_aside == []
    and @baseline == flow
    and @starting_flow == flow
    and @phase is :planning | :over(:inconclusive)
}

pub fn Search.new(map: PipeMap) -> Search { Search { areas: [suspects.whole_district(map, 0)] } }

// Begins the step that the planner chose, or ends the test if it found none.
pub fn Search.begin_step(edit self, take valves: List<Int>?) {
  claim never panics

  @phase = if take valves is some(chosen) {
    :stepping(Step { valves: chosen })
  } else {
    :over(:narrowed)
  }
}

// Begins a step's second take. Without time for that, the pair counts as a step that showed
// nothing.
pub fn Search.repeat_step(edit self, has_time: Bool) {
  :repeating(first) = @phase else return
  if has_time {
    @phase = :stepping(first.again())
  } else {
    @phase = :planning
    @count_miss()
  }
}

// Takes the settled flow with a step's valves shut.
pub fn Search.end_step(edit self, take trial: Trial) { @phase = :resting(trial) }

// Gives up on a step that has run out of time.
pub fn Search.miss_step(edit self) {
  @interrupt()
  @count_miss()
}

// Counts a step that showed nothing, and ends the test if that's one too many. It comes after
// whatever else follows from the step, since an outcome that the readings give says more. It's
// inline so that the prover sees, at each call, that the count can't overflow.
inline fn Search.count_miss(edit self) {
  @misses += 1
  if @misses >= max_misses { @end(:inconclusive) }
}

// Drops any step that's under way or awaits confirmation, since the valves may not have been as it
// supposed, or can't stay shut through a pause.
pub fn Search.interrupt(edit self) {
  if @phase is not :over(_) { @phase = :resting(none) }
}

// Drops a step whose reading may have been spoiled by the draw that's being paused for. The flow at
// rest would have shown that draw, but won't be used until it's over. A draw can hide a drop but
// can't fake one, so a step that stopped the whole leak stands. One that stopped too much doesn't,
// unlike in `doubt`. That suggests a change in use, which the pause would keep from being seen.
pub fn Search.pause(edit self, map: PipeMap, settings: Settings) {
  proved require map.is_well_formed() and settings.are_valid() and @fits(map, settings)
  claim @fits(map, settings) and @has_paused(old self, map, settings)

  :resting(some(trial)) = @phase else return
  before = @baseline else return @interrupt()
  if @stopped_by(map, trial, before - trial.flow, settings) != :whole_leak { @interrupt() }
}

pub fn Search.stop(edit self) { @end(:stopped) }

// A test that's already over keeps its outcome.
fn Search.end(edit self, outcome: Outcome) {
  if @phase is not :over(_) { @phase = :over(outcome) }
}

// Takes a settled flow with the valves at rest. If that isn't what it was, this waits for it to
// come back until `has_waited`.
pub fn Search.rest_at(edit self, map: PipeMap, flow: Int, has_waited: Bool, settings: Settings) {
  proved require @can_rest_at(map, flow, settings)
  claim @fits(map, settings) and @has_rested_at(old self, map, flow, has_waited, settings)

  :resting(pending) = @phase else return
  before = @baseline else return @start(map, flow, settings)
  if (flow - before).abs() < settings.telling_drop {
    trial = pending else return @carry_on(map, flow, settings)
    @conclude(map, trial, (before + flow) / 2 - trial.flow, flow, settings)
  } else if has_waited {
    @accept_change(map, flow, settings)
  } else if pending is some(trial) {
    @doubt(map, trial, before, flow, settings)
  }
}

// Puts a trial in doubt, since the flow at rest has gone from `before` to `flow`. A higher flow can
// hide a drop but can't fake one, so a step that stopped at least the whole leak stands. The main
// that the leak drained is probably refilling. Even a drop that looks too large may add up, once
// the flow is back and it's measured from both sides.
fn Search.doubt(edit self, map: PipeMap, trial: Trial, before: Int, flow: Int, settings: Settings) {
  proved require @can_rest_at(map, flow, settings) and @phase == :resting(trial)
  proved require @baseline == before

  still_stands =
    flow > before and @stopped_by(map, trial, before - trial.flow, settings) != :too_little
  if not still_stands { @phase = :resting(Trial { ..trial, is_in_doubt: true }) }
}

// Goes on from a flow at rest that has changed for good. Unless the margins account for the change,
// the search starts again, since the leaks' sizes no longer add up. But the test ends rather than
// give up suspects that a step has confirmed for a district that isn't sure to leak.
fn Search.accept_change(edit self, map: PipeMap, flow: Int, settings: Settings) {
  proved require @can_rest_at(map, flow, settings)

  if @can_go_on_from(map, flow, settings) {
    @carry_on(map, flow, settings)
  } else if @last_confirmed.is_empty()
      or Estimate.of_district(map, flow).is_sure(settings.telling_drop) {
    @start(map, flow, settings)
  } else {
    @end(:inconclusive)
  }

  @count_miss()
}

// The change is measured from the start, so that several can't add up to more than the margin.
fn Search.can_go_on_from(self, map: PipeMap, flow: Int, settings: Settings) -> Bool {
  loss = Estimate.of_district(map, flow)
  loss.is_sure(settings.telling_drop)
    and @starting_flow is some(first)
    and (flow - first).abs() < loss.margin
}

// Acts on a trial after which the flow has come back, to `flow`.
fn Search.conclude(
  edit self,
  map: PipeMap,
  trial: Trial,
  drop: Int,
  flow: Int,
  settings: Settings,
) {
  proved require @can_rest_at(map, flow, settings) and @phase == :resting(trial)
  proved require @baseline is not none and drop.abs() <= 2 * max_flow

  match take @judge(map, trial, drop, flow, settings) {
    :divided(division) => if @needs_repeating(map, trial, drop, settings) {
      first = FirstTake { valves: trial.step.valves, is_fed: trial.is_fed, drop }
      @carry_on(map, flow, settings, next: :repeating(first))
    } else {
      @narrow(division)
      @carry_on(map, flow, settings)
    }
    :undecided => {
      @undecided.push(trial.is_fed)
      @carry_on(map, flow, settings)
      @count_miss()
    }
    :shows_nothing => {
      @carry_on(map, flow, settings)
      @count_miss()
    }
  }
}

// Says what a trial shows. A draw can only hide a drop, so of two takes that each show something,
// it's the larger drop that's believed.
fn Search.judge(
  self,
  map: PipeMap,
  trial: Trial,
  drop: Int,
  flow_at_rest: Int,
  settings: Settings,
) -> Verdict {
  proved require suspects.can_judge(map, @areas, trial.is_fed, drop, settings.telling_drop)
  proved require trial.step.fits(map)

  if trial.is_in_doubt or trial.looks_frozen(map, flow_at_rest, settings) { return :shows_nothing }
  verdict = suspects.divide(map, @areas, trial.is_fed, drop, settings.telling_drop)
  if verdict is :divided(_) and trial.step.first_drop is some(first_drop) and first_drop > drop {
    return suspects.divide(map, @areas, trial.is_fed, first_drop, settings.telling_drop)
  }

  verdict
}

// Whether the meter didn't move at all when the valves were reopened, though the isolated pipes'
// use alone should have moved it by more than its noise.
fn Trial.looks_frozen(self, map: PipeMap, flow_at_rest: Int, settings: Settings) -> Bool {
  proved require map.is_well_formed() and @is_fed.size == map.pipes.size

  @flow == flow_at_rest and suspects.use_cut_off(map, @is_fed).least() > settings.steady_band
}

// Whether a take that would divide its area has to be taken again before it's believed.
fn Search.needs_repeating(self, map: PipeMap, trial: Trial, drop: Int, settings: Settings) -> Bool {
  proved require suspects.can_judge(map, @areas, trial.is_fed, drop, settings.telling_drop)

  settings.repeats_steps
    and trial.step.first_drop is none
    and @stopped_by(map, trial, drop, settings) != :whole_leak
}

fn Search.stopped_by(self, map: PipeMap, trial: Trial, drop: Int, settings: Settings) -> Stopped {
  proved require suspects.can_judge(map, @areas, trial.is_fed, drop, settings.telling_drop)

  suspects.how_much_stopped(map, @areas, trial.is_fed, drop, settings.telling_drop)
}

fn Search.narrow(edit self, take division: Division) {
  proved require every is_fed in @undecided {
    every area in @areas {
      every p in area.pipes { 0 <= p < is_fed.size }
    }
  }

  claim identical(self, Search {
    ..old self,
    areas: division.suspects,
    last_confirmed: division.suspects,
    set_aside: @set_aside,
    undecided: @undecided,
    misses: 0,
  })

  claim every is_fed in @undecided { (old @undecided).has(is_fed) }
  claim every area in old @set_aside + division.set_aside { @set_aside.has(area) }
  claim every p: Int {
    suspects.times_listed(@set_aside, p)
      == suspects.times_listed(old @set_aside, p) + suspects.times_listed(division.set_aside, p)
  }

  // An undecided step may be worth taking again once its area has new figures.
  @undecided.retain(is_fed => {
    @areas.any(area => suspects.is_divided(area, is_fed) and division.suspects.has(area))
  })

  (@areas, @last_confirmed, @misses) = (division.suspects, division.suspects, 0)
  @set_aside.extend(division.set_aside)
  spec unsorted = @set_aside
  @set_aside.sort_by(area => -area.loss().most())
  proof suspects.order_is_ignored(unsorted, @set_aside)
}

fn Search.start(edit self, map: PipeMap, flow: Int, settings: Settings) {
  proved require map.is_well_formed() and settings.are_valid() and flow.abs() <= max_flow
  proved require 0 <= @misses < max_misses and (@baseline else 0).abs() <= max_flow
  proved require map.margin() <= max_total_margin
  proved require @last_confirmed.is_empty() or least_loss(map, flow) >= settings.telling_drop
  claim @fits(map, settings) and @has_started_at(old self, map, flow, settings)

  (@areas, @set_aside, @undecided) = ([], [], [])
  @starting_flow = flow
  loss = Estimate.of_district(map, flow)
  if loss.is_impossible(settings.telling_drop) {
    @areas = [suspects.whole_district(map, 0)]
    @phase = :over(:flow_too_low)
    return
  }

  if not loss.is_clear(settings.telling_drop) {
    whole = suspects.whole_district(map, Int(loss.flow), Int(loss.margin))
    if loss.is_sure(settings.telling_drop) { @areas = [whole] } else { @set_aside = [whole] }
  }

  @carry_on(map, flow, settings)
}

// Goes on to the `next` phase from a flow at rest, unless that leaves no loss to find.
fn Search.carry_on(
  edit self,
  map: PipeMap,
  baseline: Int,
  settings: Settings,
  take next: Phase = :planning,
) {
  // The loss can drift away by amounts that are each too small to tell. The suspects are kept then,
  // since a fall in use could be hiding a real leak.
  loss = Estimate.of_district(map, baseline)
  has_faded = not loss.is_sure(settings.telling_drop)
    and @areas.any(area => area.loss().less(loss).is_sure(settings.telling_drop))

  @baseline = baseline
  @phase = if @areas.is_empty() {
    :over(if @set_aside.is_empty() { :no_leak } else { :within_margin })
  } else if has_faded {
    :over(:inconclusive)
  } else {
    next
  }
}
