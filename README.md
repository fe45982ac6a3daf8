# Night Leak Step Tester
This library tells a night crew which water valve to close next to narrow down a leak. It's written in Stet, for
a C program to call. The program supplies the pipe map, and keeps the meter link and the clock.

The search goes by *steps*. In each, the crew shuts off part of the district, and the library waits for the flow
to settle. If it has dropped by more than those streets' expected night use, they leak. The valves are then
reopened, and the drop is believed only if the flow comes back to what it was *at rest*. Each step is chosen to
halve the suspect pipes, without cutting off a protected customer or passing a street's outage limit.

## Running a night
This program plays a night on two streets, with a pretend meter and crew. Save it as `night.c`.

```c
#include "steptest.h"
#include <stdio.h>

int main(void) {
  // The inlet feeds street 0, and valve 0 joins that to street 1. An id is an index.
  steptest_Junction junctions[4] = {steptest_Junction_inlet};
  steptest_Pipe pipes[] = {{.from = 0, .to = 1, .street = 0, .length = 100, .night_use = 50},
                           {.from = 2, .to = 3, .street = 1, .length = 100, .night_use = 50}};
  steptest_Valve valves[] = {{.from = 1, .to = 2, .original = steptest_Position_open}};
  steptest_Street streets[] = {{.outage_limit = 3600}, {.outage_limit = 3600}};
  steptest_PipeMap map = {{junctions, 4, 0}, {pipes, 2, 0}, {valves, 1, 0}, {streets, 2, 0}};
  steptest_Settings settings = steptest_usual_settings();
  steptest_SessionOrBadStart made = steptest_Session_new(&map, &settings);
  if (made.kind != steptest_SessionOrBadStart_ok) return 1;
  steptest_Session *session = &made.ok;

  bool is_shut = false;
  for (int64_t now = 0;;) {
    steptest_InstructionOrBadCall next = steptest_Session_next(session, now);
    if (next.kind != steptest_InstructionOrBadCall_ok) return 1;
    if (next.ok.kind == steptest_Instruction_done) break;

    steptest_NothingOrBadCall reply;
    if (next.ok.kind == steptest_Instruction_turn) {  // The crew takes a minute.
      steptest_Order order = next.ok.turn;
      is_shut = order.position == steptest_Position_shut;
      printf("At %d s, %s valve %d.\n", (int)now, is_shut ? "shut" : "open", (int)order.valve);
      now += 60;
      reply = steptest_Session_report_turned(session, now, order.valve, order.position);
    } else {  // Wait for the next reading. Street 1 leaks 1,000 l/h.
      now = now + 30 < next.ok.wait ? now + 30 : next.ok.wait;
      reply = steptest_Session_report_flow(session, now, is_shut ? 50 : 1100);
    }
    if (reply.kind != steptest_NothingOrBadCall_ok) return 1;
  }

  steptest_AreaList areas = steptest_Session_suspects(session);
  for (size_t a = 0; a < areas.size; a++) {
    printf("A leak of %d l/h is in these pipes:", (int)areas.data[a].leak);
    for (size_t p = 0; p < areas.data[a].pipes.size; p++) printf(" %d", (int)areas.data[a].pipes.data[p]);
    putchar('\n');
  }
  steptest_drop_AreaList(&areas);
  steptest_drop_Session(session);
}
```

Build the library and run the program, from this folder:

```sh
stet release steptest.stet --lib c -o dist/c
cc -O2 -iquote dist/c night.c dist/c/libsteptest.a -pthread -o dist/night
dist/night
```

It prints:

```text
At 90 s, shut valve 0.
At 270 s, open valve 0.
A leak of 1000 l/h is in these pipes: 1
```

hosts/c/demo.c is a fuller caller to start from, with a village, a noisy meter and a stuck valve. Build it in
the same way. dist/c/steptest.h documents every type, setting, call and outcome. These are the calls:

| `steptest_Session_…` | What it does |
|-|-|
| `new` | Checks and copies the map and the settings. |
| `next` | Says to `turn` a valve by a time, to `wait` until a time, or that the test is `done`, and why. |
| `report_flow`, `report_turned`, `report_stuck`, `report_part_way` | Pass on each reading, and each valve that the crew touches. |
| `pause`, `stop` | Pause the search for a draw that's known to be coming, or end it, as at dawn. |
| `suspects` | Lists the areas that are searched for a leak, with each one's pipes, and its loss as `leak` ± `margin`. |
| `last_confirmed` | Lists the suspects as they stood after the latest step that divided an area, if one has. |
| `set_aside` | Lists the areas that the margins leave in doubt, largest `leak` + `margin` first, and the earlier among equals. |
| `closing_plan`, `valves_out_of_place`, `isolated_pipes`, `seconds_off` | Give what a display and the night's record need. |

**Call `next` straight after every report, `pause` and `stop`, and otherwise by the time that it last gave,
until it says `done`.** The outage limits depend on that, and on the crew reporting each turn within
`valve_time`. Flows are in liters per hour, and times are in seconds on a clock that never goes back. Report the
flow at least twice in each `steady_time`, which is every 30 seconds with the usual settings. Use a session on
one thread at a time, and free it and each list with its `steptest_drop_…` function. Give the day shift all
three lists of areas, and `valves_out_of_place`.

### Allowing for night use
A pipe's `use_margin` is how far its real use, with seepage, may be from `night_use` either way. If a street has
drawn from 40 to 60 l/h, give it 50 ± 10. Give a large or irregular user a wide margin, and keep the others
narrow. The setting `telling_drop` is the least loss that counts, and still has to cover the meter's noise.

An area is *sure*, and stays suspect, if `leak` − `margin` is at least `telling_drop`. It's *clear*, and is
ruled out, if `leak` + `margin` is under that. Otherwise it's *set aside*, and isn't searched. If that's the
whole district, the test ends as `within_margin`. In 200 simulated nights on 60 streets whose use was 20% out,
margins of 20% found a leak of 1,500 l/h every time. Without them, every night was `inconclusive` or named a
false second leak.

### Allowing for draws
If a draw is coming, such as a dairy washing down, call `pause` before it starts, with the time `until` that it
will end. No flow is used meanwhile, and no step begins or goes further. Keep the crew at hand, since an order
that was given stands, and valves are still put back. A later call replaces the pause, so call again if the draw
runs on, or with an `until` of `now` if it ends early.

Against draws that nobody knows of, set `repeats_steps`. A step that shows less than its area's whole leak then
has two *takes*, and the larger drop is believed. Those steps cost twice the turns and outage, which is about 9
more minutes off for a step of one valve, with the usual settings.

## What can mislead it, or waste a night
It hasn't been tried on a real network. Trust a suspect more if its `was_isolated` is set.

**Changes in use**
- A short draw can hide a step's drop, and clear the leaking street. With `repeats_steps`, a draw in both takes
  still does. With margins, a take that a draw partly hides may not be repeated, which can leave more streets
  suspect, or the night `inconclusive`.
- A use that stops during a step fakes a drop, even with `repeats_steps` or a pause. Nor can the meter tell a
  leak from a use that has since stopped, so suspects may be sound.
- A lasting change in use, as toward dawn, can start the search again with the whole district suspect, though
  `last_confirmed` is kept. A fall in use can end the night as `inconclusive`, or if no step has counted yet, it
  can hide the leak and end the night as `no_leak`.

**The meter**
- A meter that can't settle gives no warning, and `next` just goes on saying to wait. It may be read too seldom,
  or be noisy and read too often.
- A frozen meter is noticed only by a step whose pipes' night use, less their margins, is over `steady_band`. A
  smaller step, or a dead meter whose readings still wobble, can clear the leaking street. A meter that freezes
  while streets are off looks like a fall in use.
- A true meter that reads in coarse steps can look frozen, so set `steady_band` to at least its step.

**Leaks and margins**
- Two leaks that are each under `telling_drop` can be named as one, on a sound street. A leak that changes with
  the pressure can also mislead.
- A second leak, or one under `telling_drop` plus twice the sum of all the margins, may end up set aside. Its
  loss isn't allowed for then, so a step that cuts it off may blame a sound street. With 60 streets at ± 10 l/h,
  that's a leak under 1,400 l/h. To find a smaller one, log the largest users or test a smaller district.
- Margins that are too narrow bring false second leaks and `inconclusive` nights. Wide ones can leave a step
  undecided, and three steps in a row that show nothing end the test as `inconclusive`.

**Valves**
- A shut valve that lets water by unnoticed can clear the leaking street.
- A valve that's reported stuck open counts as a full feed, even for a protected customer. So if one jams
  between open and shut, call `report_part_way`, which ends the test.
- A normally shut valve is never ordered open, even for a protected customer who's dry, since it may divide
  pressure zones.
- If the crew shuts wrong valves, and more than six then have to be reopened, their orders aren't all compared.
  On a loop, that can pass a limit which another order would have kept.

**Short limits and pauses**
- With `repeats_steps`, short limits can cut streets off for first takes that are never repeated. Those rule
  nothing out, and can end the night as `inconclusive`.
- A pause drops a step that has been read but not confirmed, unless it stopped its area's whole leak. There's no
  cap on that, so frequent pauses can cut the same streets off again and again, until their limits run out.
- A step that's under way keeps its streets off through a pause, or is dropped if it couldn't be finished
  afterward. Either way they have less time left. So with short limits, pause between steps, while
  `closing_plan` is empty.
- A pause can mislead if it ends before the draw does.
- If a pause comes between a settled flow and `next`, each `next` in it plans again, which can be slow.

**Large maps**
- On grids of 10,000 streets, `next` took about 5 ms while a valve was shut, 0.1 s to compare the orders of six
  valves, and up to 0.1 s to plan a step. Finding that no step is possible took 9 s there, and 0.5 s for 2,500
  streets.

## What's proved
These hold for every map and every sequence of calls, given that the map and the reports are true. NOTES.md
spells out the rules that they mention.

**The water supply**
- `isolated_pipes` lists a pipe exactly when no open path reaches it from an inlet or a neighboring district.
- `next` never orders a valve shut if that would cut off a protected customer, or take its last *full feed*,
  which is a path that avoids every part-way valve.
- `seconds_off` counts all of the time that a street is off, from when its valve is ordered shut, or is reported
  shut without an order. `next` says to wait, or to shut a valve for a step, only if there would still be time
  to reopen every working valve, one by one, within every dry street's limit.
- `closing_plan` puts every working valve back, and `next` says `done` only once they're back. The exception is
  a valve that the crew opened and that's now a pipe's last feed or last full feed, which can only happen if
  another is stuck shut or part way. No turn of the plan takes such a feed. After `stop` or `report_part_way`,
  no step is ordered.
- `done` reports a dry pipe, or else an open boundary, or else a part-way valve, exactly when there is one.
  `valves_out_of_place` lists exactly the valves that aren't back or are part way.
- Over a whole night, no protected customer loses water, and no street passes its limit by more than the total
  time by which the crew and the program were late, unless a valve that's stuck shut leaves it dry. This needs
  each of the crew's reports to answer the latest order, and `next` to be called straight after each call that
  changes anything.

**The search**
- Only a settled flow changes `suspects` or `set_aside`. The flow settles exactly when, and at the level that,
  the rule says. It's used exactly when the search is waiting for it, with a step's valves all shut or the
  district at rest.
- A step counts only if the flow at rest then comes back to within `telling_drop`, and the meter didn't look
  frozen. Until then, a wrong turn or a valve that's found stuck drops it. With `repeats_steps`, one take never
  rules out or sets aside a pipe that it isolated.
- A step splits an area into the part that it isolated and the rest, and a part that's sure stays suspect. The
  isolated part stops being suspect only if it's clear or the rest is sure. The rest does only if the flow fell
  by `telling_drop` more than the isolated pipes' use and margins. Apart from steps, pipes stop being suspect
  only when the whole district isn't sure.
- No pipe is both suspect and set aside, and none leaves both lists unless its part, or the whole district, was
  clear. A change in the flow at rest keeps both lists if the district is still sure, and its margin covers the
  whole change since the search started.
- A step that rules out or sets aside a pipe leaves `last_confirmed` equal to `suspects`, and nothing but a step
  changes it. Once it isn't empty, there are always suspects, and `done` never says `no_leak`, `within_margin`
  or `flow_too_low`.
- `done` says `no_leak` only if a settled flow at rest showed the district clear, and `within_margin` only if it
  showed it neither clear nor sure. It says `narrowed` only if there are suspects, and the loss hadn't faded at
  the last flow at rest that was used. The suspects may still be the whole district.
- A search begins with one area, which has every pipe. If a lone leak is in the only area, and that area's
  figures and a step's drop are right to within their margins, judging the step leaves one area again, with the
  leak in it and the right size. If the drop is out by more, but by less than `telling_drop` plus its margins, a
  leak of at least twice that sum still stays suspect.

**Pauses**
- A flow that's reported in a pause never affects `suspects` or `set_aside`. `pause` forgets readings that
  hadn't settled. It drops a step that awaits the flow's return exactly when that didn't stop its area's whole
  leak, and doesn't count it as showing nothing. It changes nothing else in the search.
- No step begins in a pause, and no new order to shut is given for one, though an unanswered order may be
  repeated. If there's no such order, `next` keeps a step that's under way if its streets have the time that's
  allowed for finishing it after the pause. It never says to wait with a street off otherwise.

**Calls**
- A call is refused exactly when its map, settings, time, valve or flow is bad, and it has then changed nothing.
- No call panics, except perhaps `next` while it plans a step, which it only does while every street has water.
  This assumes that memory doesn't run out, and that there are fewer than 2^63 reports.

It isn't proved that the choice of step or the order of reopening is a good one, or that no step is left at
`narrowed`. Each order to shut is checked against protected customers and outage limits on every call, and if it
fails, the valves are reopened instead. The proofs rely on Stet's own libraries, and on C passing values that
fit their types. A panic, or an enum value that's out of range, aborts the calling program.

The header lists each call's claims, but marks them "not proved" unless it came from `stet release`. Even then
it marks the `every pub method` claims so, although `stet prove --list-claims` shows that they're proved.

## What's only tested
- The search gets somewhere, it and each call end, and the planner doesn't panic. On small random districts with
  one leak and time to spare, it narrows as far as any set of valves could. With short limits, several leaks or
  wide margins it may stop sooner.
- Every leak is still suspect at the end of a night, and a lone one's size is about right. The first is tested
  with up to three leaks, misjudged night use, a drifting or silent meter, stuck valves, a careless crew, a
  change in use that the meter shows between steps, and a draw that's paused for late.
- Over a whole night, with a true meter and steady use that's within its margins, a lone leak stays in the only
  suspect area. Just the start and the judging of each step are proved.
- With `repeats_steps`, margins of 0 and time to spare, a draw of any size within one take doesn't change where
  a lone leak is found.
- A steady flow settles in the time that a step allows. One that's slow to settle can lose the step.
- An undecided step's pipes aren't isolated again until its area is divided. On small random districts with time
  to spare, the planner only overlooks a step that would cut off all that an undecided one did, and more.
- The search goes on after a pause, with any reading or first take that `pause` kept.
- The limits hold when the crew answers an order that has since been replaced. After wrong valves, when a limit
  may be beyond saving, the order of reopening up to six is as good as any other.
- The closing plan leaves a boundary open only if no other valve that the crew opened would do.
- Tests alone also cover when a step is undecided, when a second take is begun, which steps count as showing
  nothing, the order of `set_aside`, that margins of 0 set nothing aside, and the reason that a refused call
  gives.

To check all of this, run `stet prove --thorough` and `stet test --thorough --scripts`. The largest night takes
minutes, so it's in slow/large.sh.
