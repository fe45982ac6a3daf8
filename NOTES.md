# Notes

## Rules that must always hold
1. The crew is never told to shut a valve that would cut off a protected customer.
2. A pipe counts as isolated only when every path that feeds it is shut.
3. The crew is told to reopen early enough that no street is off for longer than its limit.
4. The closing plan returns every working valve to its original position, unless that would take a
   pipe's last feed or last full feed, and the test isn't over until the plan has been carried out.
5. No pipe is ruled out or set aside on a reading that hasn't settled. A drop that's only night use is
   never taken for a leak, so it neither rules out nor sets aside a pipe that kept its water.
6. No order to shut takes a protected customer's last full feed, which is a path that avoids every
   part-way valve. Every valve that's part way is listed as out of place.
7. With `repeats_steps`, no isolated pipe is ruled out or set aside on one take. Rule 3 holds for a
   second take too.
8. With one steady leak, a true meter, and each pipe's use steady and within its margin, a search that
   begins keeps the leaking pipe suspect, and never names a second area.
9. No pipe is both suspect and set aside, and none leaves both lists unless its part, or the whole
   district, was clear.
10. With every margin 0, nothing is set aside, no step is undecided, and margins change no answer.
11. No flow that's reported during a pause ever affects either list.
12. No new order to shut a valve for a step is given during a pause.
13. Without a pause, nothing that's there for pauses changes any answer.
14. Once a step has divided an area, the night never ends as `no_leak`.
15. In a pause, `next` never says to wait with a street off for a step that can't be finished within the
    limits.
16. Readings that meet the rule for settling are always taken as settled, and no others are.

## Other rules
- A normally shut valve is never ordered open, since it may divide pressure zones. That holds even
  where feeding from behind would narrow the leak further, and even after `supply_lost`.
- A street is off while any of its pipes is dry, and its limit is its total for the night.
- A step is planned as if its streets were off from its first valve to its last. With the usual
  settings, two valves need a limit of 15 minutes, though 12 would be safe.
- Supply wins over restoring a valve. One that the crew opened stays open while it's a pipe's last
  feed or last full feed, and is listed as out of place.
- A valve that's part way ends the test for good, as `stop` does. It counts as open for isolation,
  outages and boundaries, and gets no orders, until another report says where it is. Meanwhile the
  outcome is `valve_part_way`, unless it's `supply_lost` or `boundary_open`. Stuck open means fully open.
- If a step's order to shut a valve is dropped before it's answered, the valve is ordered open.
- Of the valves that the crew opened, those that let a neighboring district's water in are shut first.
  So a boundary stays open as a feed only if no opened valve inside the district could do the job.
- Valves are reopened before any valve that the crew opened is shut again. The latest comes first,
  unless a protected customer is dry, or a street can't wait for them all. Then the first is one that
  the protected customer needs, or else the street with the least time left.
- With up to six valves to reopen, that order is kept only if no other is better. The best has the
  fewest turns of `valve_time` with a protected customer dry, and then the least worst overrun of a
  limit. Whatever a stuck valve keeps dry in any order isn't counted. A turn counts once, however many
  protected customers are dry.
- That order is chosen again after each valve, for the streets that are still off, so an overrun that
  has ended never excuses a later one.
- An order to reopen stands until it's answered, or another valve is reported shut.
- A turn that wasn't part of the step, or a stuck valve, drops the step that's under way or not yet
  confirmed. Steps that were already confirmed stand.
- A step's isolated part has the margins of every isolated pipe, and of every suspect area that's
  isolated whole. The rest has the area's leak less that part's, and both margins. A set-aside area's
  leak is never allowed for. The first of these that fits applies:
  1. If either part's leak plus margin is −`telling_drop` or less, the step shows nothing.
  2. If the isolated part is sure, each part goes by its own figures. The step stopped the whole leak
     unless the rest is sure too.
  3. If the isolated part is clear, or the rest is sure, the rest stays suspect with the area's old
     figures, and the isolated part goes by its own.
  4. Otherwise the step is undecided, and counts as showing nothing. No step isolates exactly those
     pipes again until that area is divided or the search starts again. If no other is found, the test
     ends as `narrowed`. A step that's dropped, or that a change in use puts in doubt, isn't undecided.
- Before any of those, a take shows nothing if its settled flow is exactly the flow at rest that follows
  it, although the isolated pipes' total night use less their total margin is more than `steady_band`.
- "Exactly those pipes" are all that the undecided step isolated, suspect or not. So a step that cuts
  off the same suspects and some other pipes may be tried.
- An undecided step that's the third in a row to show nothing ends the test as `inconclusive`, whether
  or not another step is left.
- The choice of step doesn't allow for margins, and halves the suspects by length.
- With `repeats_steps`, a step that stopped its area's whole leak counts at once, and one that shows
  nothing isn't repeated. Any other is taken again with the same valves, and the larger drop is judged.
- If that second take shows nothing, or the limits leave no time for it as for any step, the pair is one
  step that showed nothing. Whatever drops an unconfirmed step drops both takes. A first take is
  planned without allowing for a second.
- The flow settles at the first reading at which the latest three or more, over at least `steady_time`,
  are within `steady_band`, whatever came before them. They all have to come `settle_time` or more after
  the last turn or pause, with no gap of over `steady_time`, and no reading is used twice. The level is
  midway between the lowest and highest of the longest such run, rounded toward 0.
- No search begins until a reading has settled with the valves at rest. If the district's loss plus its
  margin is then −`telling_drop` or less, the outcome is `flow_too_low`, with every pipe suspect at
  0 ± 0. Otherwise a sure district is searched, a clear one is `no_leak`, and any other is set aside
  whole, as `within_margin`.
- If the flow at rest changes by `telling_drop` or more between steps, and hasn't come back after
  `longest_wait`, that counts as a step that showed nothing. Both lists are kept if the district is
  still sure, and the new flow is less than the district's margin from the one that the search last
  started with. Otherwise the search starts again from the new flow, and forgets what was set aside.
  But if the district isn't sure, and any step of the session has divided an area, the test ends as
  `inconclusive` instead, with both lists kept. That includes a flow that would be `flow_too_low`.
- If it does come back, the suspects are kept, but the step before it counts as showing nothing. The
  exception is a step that stopped its area's whole leak and was followed by a higher flow, as when the
  main refills.
- A slower drift is followed, as a change in use. If the district is then no longer sure, and its loss
  plus margin is `telling_drop` or more under a suspect's leak less margin, the loss has faded. The test
  ends as `inconclusive`, and both lists are kept. A leak that grows by `telling_drop` can also end it
  so, and one that shrinks can leave a sound street suspect.
- While the valves are at rest, the library waits for the flow to settle for as long as it takes.
- Several leaks are followed separately, largest first. A step divides one suspect area at a time, and
  any other counts as showing nothing.
- A street that's left dry by a stuck valve ends the test, as does a boundary that's stuck open.
- A pause keeps both lists, and a confirmed first take whose second hasn't been read. It keeps a reading
  that awaits the flow's return only if that stopped its area's whole leak, by rule 2 for a step above,
  measured from the flow at rest before it. So a drop that's too large isn't kept. Otherwise the step is
  dropped, with any first take, and may be taken again. That doesn't count as showing nothing.
- That holds even if `until` is `now`, and readings that hadn't settled are forgotten too. Afterward,
  `settle_time` and `longest_wait` run as if a valve had moved at `until`.
- In a pause, `next` keeps a step that's under way only if the limits of all its streets leave time to
  finish it from `until`. That takes `settle_time`, twice `steady_time`, and `valve_time` for each valve
  still to shut and each to reopen. Otherwise it's dropped, with any first take, and that doesn't count
  as showing nothing. One that's kept, and still runs out of time after the pause, does count.
- A street that still has water needs time for the rest of a paused step, but only one that's already off
  needs time for the pause as well.
- There's no cap on how often pauses may drop a step.
- A step whose order to shut is only answered after the pause has ended goes on like any other, and if it
  runs out of time, it shows nothing.
- An order to shut that's unanswered in a pause is treated as at any other time, and its step is judged
  once it's answered. If the crew is late, it's repeated with a new `due`, or if the limits don't allow
  that, its step shows nothing.
- If a pause comes between the last reading and `next`, and no step is left, `done` isn't delayed. If one
  is left, it begins at `until`, without a new reading at rest.
- `pause` checks `now` as any call does. Then an `until` before `now`, or over `max_seconds`, is refused
  as `time_out_of_range`.
- A map is refused if any pipe has no water at the start, or a boundary is open. One that's otherwise
  sound is refused if its margins add up to over 9 × 10^18, as a `bad_pipe` that names the pipe which
  takes them over.
- Outages are counted for one session. A second one on the same night needs the first's
  `seconds_off` taken off its limits.
