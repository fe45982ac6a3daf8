# Night Leak Step Tester
A library for a C program, which tells a night crew which water valve to close next to narrow down a
leak. The program keeps the meter link and the clock. The library waits for the flow to settle,
subtracts expected night use, and picks closures that divide the suspect pipes. After each one it
has the valves reopened, and believes the drop only if the flow comes back.

## Build it, and run the demo
    stet release steptest.stet --lib c -o dist/c
    cc -O2 -iquote dist/c hosts/c/demo.c dist/c/libsteptest.a -pthread -o dist/demo
    dist/demo

The demo is a night in a simulated village, and a caller to start from. `dist/demo 1` moves the leak
behind a stuck valve. With no argument it prints:

           Suspect, losing 1395 l/h: High Street, Mill Lane, Church Road, Park Avenue, Station Road, Orchard Way, Pond Close, Clinic Drive
    01:01  Shut V5
           Off: Orchard Way, Pond Close
    01:05  Open V5
           Suspect, losing 1383 l/h: Orchard Way, Pond Close
    01:09  Shut V6
           Off: Pond Close
    01:13  Open V6
    01:17  Done: no safe step would narrow it further
           Suspect, losing 1383 l/h: Orchard Way

## Calling it
dist/c/steptest.h documents every type and call. A map is four arrays: junctions, pipes and valves
(each joins two junctions), and streets. An id is an index. Flows are in liters per hour, and times
in seconds on a clock that never goes back, such as `CLOCK_MONOTONIC`.

| `steptest_Session_…` | |
|-|-|
| `new` | Checks and copies the map and the settings. Start from `steptest_usual_settings()`. |
| `next` | Says to `turn` a valve by a time, to `wait` until a time, or that the test is `done`, and why. |
| `report_flow`, `report_turned`, `report_stuck`, `report_part_way` | Pass on each reading, and each valve that the crew touches. |
| `pause` | Pauses the search until a time, for a draw that's known to be coming. |
| `stop` | Ends the test, as at dawn. Keep calling `next` until it says `done`. |
| `suspects` | The areas that are searched for a leak, with each one's pipes, and its loss as `leak` ± `margin`. |
| `last_confirmed` | The suspects as they stood just after the latest step that divided an area. It's empty until one has, and is kept if the search starts again. |
| `set_aside` | The areas that the margins leave in doubt, for the day shift. The largest `leak` + `margin` is first, and the earlier among equals. |
| `closing_plan`, `valves_out_of_place`, `isolated_pipes`, `seconds_off` | For the display and the night's record. |

**Call `next` straight after every report, and otherwise by the time that it last gave.** The outage
limits depend on that, and on the crew reporting each turn within `valve_time`. Free each list and
the session with its `steptest_drop_…` function, and use a session on one thread at a time.

**A valve that's reported stuck open counts as a full feed,** even for a protected customer. So if one
jams between open and shut, call `report_part_way`. That ends the test, and lists the valve for the
day shift. Until it's reported turned or stuck, the outcome is `valve_part_way`, unless it's
`supply_lost` or `boundary_open`.

Report the flow at least twice in each `steady_time`, which is every 30 seconds with the usual settings.

**A short draw can hide a step's drop, and clear the leaking street.** To guard against that, set
`repeats_steps`, which is false in the usual settings. A step that shows less than its area's whole leak
is then taken twice, and the larger drop is believed. A draw in both takes still misleads. The cost is
that those steps take twice the turns, time and outage: about 9 more minutes off for a step of one
valve, with the usual settings. If the limits leave no time for the second take, the step rules nothing
out, so short limits may leave more streets suspect.

**After wrong valves are shut,** every order of reopening is compared if there are **up to six** to
reopen. The one that's given leaves protected customers dry for the fewest turns, and among those, has
the least worst overrun of a limit. With more than six, the next valve is one that the most urgent pipe
needs, and on a loop that can pass a limit which another order would have kept.

**A frozen meter is noticed only by a step that cuts off enough use.** A take shows nothing if its flow is
exactly the flow at rest that follows it, although the isolated pipes' night use less their margins is more
than `steady_band`. Three in a row end the test as `inconclusive`. A step that cuts off less than that, or a
dead meter whose readings still wobble, can still clear the leaking street. A meter that freezes while
streets are off can also look like a fall in use. And a true one that reads in coarse steps can look frozen,
so set `steady_band` to at least its step.

**A lasting change in use starts the search again,** as toward dawn, and the whole district is suspect
once more. So give the day shift `last_confirmed` as well as `suspects`. Once a step has divided an area,
a fall that leaves the district not sure to leak ends the test as `inconclusive`, with both lists kept.
The meter can't tell a leak from a use that has since stopped, so those suspects may be sound. And a fall
that comes before any step has counted can still hide a leak, and end the night as `no_leak`.

## Pausing for a known draw
If a draw is coming, such as a dairy washing down for 20 minutes, pause before it starts, and then call
`next` as after a report:

    steptest_Session_pause(session, now, now + 20 * 60);

The pause lasts while the time is before `until`, the last argument. A later call replaces it, so call
again if the draw runs on, or with an `until` of `now` if it ends early. Flows are still checked, but
none is used, and the flow has to settle again afterward. Both lists are kept. No step begins or
goes further, and `next` says to wait until `until`.

- **A step that has been read, but not yet confirmed, is kept only if it stopped its area's whole leak.**
  Any other is dropped and may be taken again, in case the draw had already begun and hid its drop. So
  frequent pauses can use up a street's limit on one step. A pause can still mislead if it ends before the
  draw does, or if a use that stopped faked the whole drop.
- **Keep calling `next`, and keep the crew at hand.** An order that was already given stands. Valves are
  still put back after a step or a `stop`, and `done` isn't delayed.
- **A step that's under way keeps its shut valves shut, and that counts against the outage limits.** If they
  wouldn't leave time to finish the step after `until`, `next` has the valves reopened at once, and the
  step may be taken again. Either way the streets have less time left for other steps. So with short
  limits, pause between steps, while `closing_plan` is empty.

## Choosing margins
A pipe's `use_margin` is how far its real use, with seepage, may be from `night_use` either way. The
district's margin is the sum of its pipes'. Each area is then one of these:

| An area is | If | And it's |
|-|-|-|
| sure | `leak` − `margin` is at least `telling_drop` | a suspect |
| clear | `leak` + `margin` is under `telling_drop` | ruled out |
| set aside | neither holds. Its `leak` may be negative | listed, but not searched |

If the whole district is set aside, the test ends as `within_margin`. With margins of 0, night use is
taken as exact, and nothing is set aside.
- **Cover the real error.** Go by logged nights or customers' meters: if a street has drawn from 40 to
  60 l/h, give it 50 ± 10. Give a large or irregular user's pipe a wide margin, and keep the others
  narrow. Margins that are too narrow bring false second leaks and `inconclusive` nights.
- **Then add them up. A leak under `telling_drop` plus twice the district's margin, or a second leak,
  may only be set aside, and can then mislead later steps.** Its loss isn't allowed for, so a step that
  cuts it off may blame a sound street. With 60 streets at ± 10 l/h and the usual settings, that's a
  leak under 1,400 l/h. To find a smaller one, log the largest users or test a smaller district.
- **Wide margins can also leave a step undecided,** with neither side sure to leak and the isolated
  side not clear. Other steps are then tried, but three in a row that show nothing end the test as
  `inconclusive`, with the suspects kept.
- **`telling_drop` still has to cover the meter's noise,** but not the errors that the margins do.

In 200 simulated nights on 60 such streets, with a leak of 1,500 l/h and use 20% under the estimate,
every night was `inconclusive` without margins. At 20% over, every night named a false second leak.
With margins of 20%, both found the one street every time, in 61 minutes on average, as with exact use.

## What's proved
These hold for every map and every sequence of calls, given that the map and the reports are true.
- **Isolation.** `isolated_pipes` lists a pipe exactly when no open path reaches it from an inlet or
  a neighboring district.
- **Protected customers.** `next` never orders a valve shut if that would cut one off, or take its
  last full feed, which is a path that avoids every part-way valve.
- **Outage limits.** `seconds_off` counts all of the time that a street is off, from when its valve is
  ordered shut. A valve that's shut without an order only counts from its report. `next` says to wait,
  or to shut a valve for a step, only if there would still be time afterward to reopen every working
  valve, one by one, within every dry street's limit.
- **Closing.** `closing_plan` puts every working valve back in its original position, and `next` says
  `done` only once they're back. The exception is a valve that the crew opened and that's now a pipe's
  last feed or last full feed, which can only happen if another is stuck shut or part way. No turn of the
  plan takes such a feed. After `stop` or `report_part_way`, no step is ordered.
- **Trouble at the end.** `done` reports a dry pipe, or else an open boundary, or else a part-way valve,
  exactly when there is one. `valves_out_of_place` lists exactly the valves that aren't back or are
  part way.
- **Settled readings.** Only `report_flow` changes the two lists, `suspects` and `set_aside`, and only when
  the flow settles. The flow settles exactly when the latest three or more unused readings are within
  `steady_band` over at least `steady_time`, with no gap longer than that, and all came `settle_time` or more
  after the last turn or pause. Its level is midway between the extremes of the longest such run. In a step,
  it's used exactly when all of the step's valves are shut. While the search waits for a flow at rest, it's
  used exactly when the valves are back, with every pipe fed and no boundary open.
- **Confirmed steps.** A step counts only if the flow at rest then comes back, to within `telling_drop`.
  Until then, a wrong turn or a valve that's found stuck drops it. No take counts, or is kept for a second,
  if its flow is exactly that flow at rest and the isolated pipes' least use is over `steady_band`.
- **Flows in a pause.** A flow that's reported in a pause never affects either list. `pause` keeps both
  lists, and forgets readings that hadn't settled. It drops a step that awaits the flow's return exactly
  when that didn't stop its area's whole leak, and doesn't count it as showing nothing. It keeps any
  other step or first take.
- **Orders in a pause.** No step begins, and no new order to shut is given for one, though an unanswered
  order may be repeated. If there's no such order, `next` keeps a step that's under way, and says to wait
  until the pause ends, if the limits of all its streets leave time to finish it from then. It never says
  to wait with a street off otherwise. The time allowed is `settle_time`, twice `steady_time`, and
  `valve_time` for each turn that's left, so a flow that's slow to settle can still lose the step.
- **Ruling pipes out.** A step splits an area into the part that it isolated and the rest. A part that's
  sure stays suspect. The isolated part stops being suspect only if it's clear or the rest is sure. The
  rest does only if the flow fell by `telling_drop` more than the isolated pipes' use and margins. Apart
  from steps, pipes stop being suspect only when the whole district isn't sure.
- **What the steps have shown.** A step that rules out or sets aside a pipe leaves `last_confirmed` equal to
  `suspects`, and nothing but a step changes it. Once it isn't empty, there are always suspects, and `done`
  never says `no_leak`, `within_margin` or `flow_too_low`.
- **Setting pipes aside.** No pipe is in both lists, and none leaves both unless its part, or the whole
  district, was clear. If the flow at rest changes, both lists are kept as long as the district is still
  sure, and the flow is less than the district's margin from where the search started.
- **A lone leak.** A search begins with one area, which has every pipe and the district's loss. While the
  leak is in the only area, two things hold for a single step:
  - If the area's `leak` ± `margin` is right, and the drop is right to within the isolated pipes'
    margins, the step leaves one area again, with the leak in it and a size that's right. That's proved
    of the function that judges a step. That the session keeps its answer unchanged is only tested.
  - If the drop is out by less than `telling_drop` plus those margins, a leak of at least twice that sum
    stays suspect.
- **Repeated steps.** With `repeats_steps`, one take never rules out or sets aside a pipe that it
  isolated. That needs a second take of the same valves, and the rules above then apply to the larger
  drop. The outage limits hold for a second take as for any step.
- **Outcomes.** `done` says `no_leak` only if a settled flow at rest showed the district clear, and
  `within_margin` only if it showed it neither clear nor sure. It says `narrowed` only if there are
  suspects, and the loss hadn't faded at the last flow at rest that the search used. The suspects may
  still be the whole district, and it isn't proved that no step was left.
- **Refusals.** A call is refused exactly when its map, settings, time, valve or flow is bad, and it
  has then changed nothing. The reason that it gives is only tested.
- **Panics.** No call panics, except perhaps `next` while it plans a step, which it only does while every
  street has water. This assumes that memory doesn't run out, and fewer than 2^63 reports.

**Over a whole night,** no protected customer loses water, and no street passes its limit by more than
the total time by which the crew and the program were late. The exception to the limit is a street that a
valve stuck shut leaves dry. This needs each of the crew's reports to answer the latest order, and `next`
to be called straight after each report, `pause` and `stop`. It holds for any readings, pauses, and stuck
or part-way valves. whole_night.stet has the proof.

It isn't proved that the choice of step, or the order of reopening, is a good one. Each order to shut is
checked against protected customers and outage limits on every call, and if it fails, the valves are
reopened instead. The proofs rely on Stet's own libraries, and on C passing values that fit their types.

The header lists each call's claims. One from `stet build` marks them all "not proved", since only
`stet release` proves them. Even that marks the `every pub method` claims of `Session` so, although
`stet prove --list-claims` shows that they're proved. The first two are repeated under each call.

## What's only tested
- That a steady flow settles in the time that a step allows, that a good step does narrow the suspects,
  and that the sizes given for leaks are about right.
- That every leak is still among the suspects at the end of a night. That's tested with up to three
  leaks, misjudged night use, a drifting or silent meter, stuck valves, a careless crew, a
  change in use that the meter shows between steps, and a draw that's paused for late.
- That over a whole night, with a true meter and use that's steady and within its margins, a lone leak
  stays in the only suspect area. Just the start and each single step are proved.
- When a step is undecided, and that its pipes aren't isolated again until its area is divided. On small
  random districts with time to spare, the planner only overlooks a step that would cut off all that an
  undecided one did, and more.
- The order of `set_aside`, and that margins of 0 change no answer.
- That with `repeats_steps`, margins of 0 and time to spare, a draw of any size within one take doesn't
  change where a lone leak is found. With margins it can: a take that the draw partly hides may not be
  repeated, which can leave more streets suspect, or the night `inconclusive`.
- When a second take is begun, and how a pair that shows nothing is counted.
- That a step that's dropped in a pause for lack of time doesn't count as one that showed nothing.
- That `next` doesn't drop a reading or a first take that `pause` kept, that the search goes on afterward,
  and that a night without a pause is as it was.
- That a take which looks frozen counts as a step that showed nothing.
- That the limits hold when the crew answers an order that has since been replaced.
- That the closing plan leaves a boundary open only if no other valve that the crew opened would do.
- That the search gets anywhere, and that it and each call end. On small random districts with one
  leak and time to spare, it narrows as far as any set of valves could. With short limits, several
  leaks or wide margins it may stop sooner.
- What happens after a wrong valve, when a limit may be beyond saving. With up to six valves, the order
  of reopening is tested against every other, on branched and looped maps.
- That the planner doesn't panic. A panic, or an enum value that's out of range, aborts the calling
  program.

It hasn't been tried on a real network. It can be misled by a shut valve that lets water by unnoticed,
by a large draw that starts and ends within one step (or each of its takes), or by a leak that changes
with the pressure. Trust a suspect more if its `was_isolated` is set.

On grids of 10,000 streets, `next` took about 5 ms while a valve was shut, and up to 0.1 s to plan a
step. Finding that no step is possible took 9 s there, and 0.5 s for 2,500 streets. Comparing the
orders of six valves took 0.1 s. That's only done when a protected customer is dry, or a street can't
wait for them all.
