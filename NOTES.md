# Notes
README.md explains the terms. The spec has no open questions.

## Rules that must always hold
1. The crew is never told to shut a valve that would cut off a protected customer, or take its last full feed.
2. A pipe counts as isolated only when every path that feeds it is shut.
3. The crew is told to reopen early enough that no street is off for longer than its limit, in a second take or
   a pause too.
4. The closing plan returns every working valve to its original position, unless that would take a pipe's last
   feed or last full feed, and the test isn't over until the plan has been carried out. Every valve that isn't
   back, or is part way, is listed as out of place.
5. The flow settles exactly when the latest three or more readings, over at least `steady_time`, are within
   `steady_band`, whatever came before them. They all have to come `settle_time` or more after the last turn or
   pause, with no gap of over `steady_time`, and no reading is used twice. The level is midway between the
   lowest and highest of the longest such run, rounded toward 0. Only a settled flow rules out or sets aside a
   pipe.
6. A drop that's only night use is never taken for a leak, so it neither rules out nor sets aside a pipe that
   kept its water.
7. With `repeats_steps`, no isolated pipe is ruled out or set aside on one take.
8. With one steady leak, a true meter, and each pipe's use steady and within its margin, a search that begins
   keeps the leaking pipe suspect, and never names a second area.
9. No pipe is both suspect and set aside, and none leaves both lists unless its part, or the whole district, was
   clear. With every margin 0, nothing is set aside, and no step is undecided.
10. Once a step has divided an area, the night never ends as `no_leak`.
11. In a pause, no flow that's reported ever affects `suspects` or `set_aside`, no new order is given to shut a
    valve for a step, and `next` never says to wait with a street off for a step that can't be finished within
    the limits.

## Other rules
### Maps and outages
- A map is refused if any pipe has no water at the start, or a boundary is open. One that's otherwise sound is
  refused if its margins add up to over 9 × 10^18, as a `bad_pipe` that names the pipe which takes them over.
- A street is off while any of its pipes is dry, and its limit is its total for the session. A second session on
  the same night needs the first's `seconds_off` taken off its limits.
- A step is allowed `settle_time`, twice `steady_time`, and `valve_time` for each valve to shut and each to
  reopen. It's planned as if its streets were off for all of that, so with the usual settings, two valves need a
  limit of 15 minutes, though 12 would be safe.

### Valves
- A valve that's part way ends the test for good. It counts as open for isolation, outages and boundaries, and
  gets no orders, until another report says where it is. A street that a stuck valve leaves dry also ends the
  test, as does a boundary that's stuck open.
- If a step's order to shut a valve is dropped before it's answered, the valve is ordered open. An order to
  reopen stands until it's answered, or another valve is reported shut.
- Valves are reopened before any that the crew opened is shut again. Of those, the ones that let a neighboring
  district's water in are shut first.
- The latest valve is reopened first, unless a protected customer is dry, or a street can't wait for them all.
  Then the first is one that the protected customer needs, or else the street with the least time left. The
  order is chosen again after each valve, for the streets that are still off, so an overrun that has ended never
  excuses a later one.
- With up to six valves to reopen, that order is kept only if no other is better. The best has the fewest turns
  of `valve_time` with any protected customer dry, and then the least worst overrun of a limit. Whatever a stuck
  valve keeps dry in any order isn't counted.

### The flow at rest
- No search begins until a reading has settled with the valves at rest, however long that takes. If the
  district's loss plus its margin is then −`telling_drop` or less, the outcome is `flow_too_low`, with every
  pipe suspect at 0 ± 0. Otherwise a sure district is searched, and a clear one is `no_leak`.
- If the flow at rest changes by `telling_drop` or more, and comes back within `longest_wait`, the suspects are
  kept, but the step before it shows nothing. The exception is a step that stopped its area's whole leak, or too
  much, and was followed by a higher flow, as when the main refills. That's judged as usual.
- If it doesn't come back, that counts as a step that showed nothing. Both lists are kept if the district is
  still sure, and the new flow is less than the district's margin from the one that the search last started
  with. Otherwise the search starts again from the new flow, and forgets what was set aside. But if the district
  isn't sure, even at a flow that would be too low, and any step of the session has divided an area, the test
  ends as `inconclusive` instead, with both lists kept.
- A slower drift is followed, as a change in use. If the district is then no longer sure, and its loss plus
  margin is `telling_drop` or more under a suspect's leak less margin, the loss has faded. The test ends as
  `inconclusive`, with both lists kept. A leak that grows by `telling_drop` can also end it so, and one that
  shrinks can leave a sound street suspect.

### Steps
- Several leaks are followed separately, largest first. A step is chosen to halve one suspect area by length,
  without allowing for margins or for a second take. One that divides no area, or several, shows nothing.
- A take looks frozen, and shows nothing, if its flow is exactly the flow at rest that follows it, although the
  isolated pipes' total night use less their total margin is more than `steady_band`.
- Otherwise, its isolated part has the margins of every isolated pipe, and of every suspect area that's isolated
  whole. The rest has the area's leak less that part's, and both margins. The first of these that fits applies:
  1. If either part's leak plus margin is −`telling_drop` or less, the step shows nothing. If that's the rest,
     the step stopped *too much*.
  2. If the isolated part is sure, each part goes by its own figures. The step stopped the *whole leak* unless
     the rest is sure too.
  3. If the isolated part is clear, or the rest is sure, the rest stays suspect with the area's old figures, and
     the isolated part goes by its own.
  4. Otherwise the step is *undecided*, and counts as showing nothing. One that's dropped, or that a change in
     use puts in doubt, isn't undecided.
- No step isolates exactly the pipes that an undecided one did, suspect or not, until that area is divided or
  the search starts again. If no other step is found, the test ends as `narrowed`, unless that was the third in
  a row to show nothing.
- With `repeats_steps`, a step that stopped its area's whole leak counts at once, and one that shows nothing
  isn't repeated. Any other is taken again with the same valves. If that take shows nothing, or the limits leave
  no time for it as for any step, the pair is one step that showed nothing.
- Whatever drops a step that's under way or not yet confirmed drops both of its takes. Steps that were already
  confirmed stand.

### Pauses
- A pause lasts while the time is before `until`. Afterward, `settle_time` and `longest_wait` run as if a valve
  had moved at `until`. `pause` checks `now` as any call does, and then refuses an `until` before `now`, or over
  `max_seconds`, as `time_out_of_range`.
- Even if `until` is `now`, a reading that awaits the flow's return is kept only if it stopped the whole leak,
  measured from the flow at rest before it. So one that stopped too much is dropped. A confirmed first take is
  kept if its second hasn't been read.
- A step that's under way is kept only if the limits of all its streets leave time for the rest of it. A street
  that's already off needs time for the pause as well, but one that still has water doesn't.
- A step that a pause drops, in either way, may be taken again, and doesn't count as showing nothing. There's no
  cap on how often that may happen. One that's kept, and still runs out of time, does count.
- An order to shut that's unanswered in a pause is treated as at any other time. If the crew is late, it's
  repeated with a new `due`, or if the limits don't allow that, its step shows nothing. Whether the step is kept
  is decided once the order is answered, and if the pause has ended by then, it goes on like any other.
- A pause doesn't delay `done` after a `stop`, nor if it comes between the last reading and `next`, and no step
  is left. If one is left, it begins at `until`, without a new reading at rest.
