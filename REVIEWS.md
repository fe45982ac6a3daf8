# Reviews

## 2027-01-08, after `pause` was added
**No bug found.** Several gaps that follow from the rules could hurt a user, and are listed below.

### What was tried
All of it went through the C library, against a separate model of the water.
- 100,000 random nights with up to three known leaks, margins, repeats, pauses, stuck and wrong valves,
  and varied settings. Maps had loops, several inlets, boundaries, normally shut valves and streets of
  several pipes. No leak was lost, and unless a valve was wrong or stuck shut, no limit was passed and
  no protected customer went dry. With one leak, no margins and time to spare, no set of valves could
  have narrowed further (checked for up to eight valves). A quarter were run again with another clock
  and other flows in the pauses, and gave the same orders and lists.
- 20,000 reopenings of up to five wrong valves, each against every other order. None was beaten.
- 15,000 runs of arbitrary calls, with the largest times, flows and margins. None aborted.
- A line of 200,000 streets, a star of 50,000 and a section of 500,000 pipes each planned a step in under 2 s.

### For the owner to decide
Worst first. Unless it says otherwise, the map is inlet, street 0, V0, street 1, with the usual settings.
Each street uses 50 l/h and has a limit of 3,600 s, and street 1 leaks 1,000 l/h. The flow is read every
30 s and a turn takes 60 s, so V0 is ordered shut at 60, and is shut at 120.

1. **A pause that's called late can clear the leaking street.** Street 0 draws 1,000 l/h from 120 to 600.
   With no pause, the flow at rest puts the step in doubt, and the night ends on street 1. If the crew
   hears of the draw and pauses at 250, until 600, it ends as `narrowed` on street 0. The ticket has a
   pause keep a reading that awaits the flow's return. Should it drop that reading instead? A pause that
   ends early does the same: pause from 150 to 900, with a draw from 150 to 1,050. With `repeats_steps`,
   the late pause ended on street 1.
2. **A long pause in a step can use up a street's whole limit for nothing.** At 150, pause until 7,200.
   Street 1 is off for 3,480 s, though it's plain at 150 that the step can't be finished. No time is left
   for another, so the night ends as `narrowed` on both streets. The same pause at 50 finds street 1, with
   240 s off. Should such a step be reopened at once? This is the first open question in NOTES.md.
3. **Pauses can end the night as `inconclusive`,** though the ticket says that a pause isn't a step that
   showed nothing. Streets 1 to 4 each branch off street 0, limits are 1,500 s, and street 4 leaks. Pause
   as each of the first three steps' valves is shut. With pauses of 1,100 or 1,300 s, street 4 is found.
   With 1,200 s, the night ends as `inconclusive` on all five. This is the second open question.
4. **With margins, `repeats_steps` doesn't repeat every step that a draw has spoiled.** Take four streets
   in a line, each ± 100, with the leak on street 3, and a draw of 500 l/h from 120 to 270. The first take
   counts at once, and gives streets 2 and 3 a leak of 500 ± 200. The true drops then don't add up, so
   street 3 is shut off three more times, and the night ends as `inconclusive`. Without the draw, street 3
   is found. On two streets of ± 200, a draw of 700 leaves the only step undecided, and it's never repeated.
   Both follow NOTES.md, and keep the leak suspect. README.md promised more.
5. **A protected customer can stay dry beside a working valve.** Street 1 is protected, and a normally shut
   V1 is beside V0. The crew opens V1, and is told to shut it. V0 is then reported stuck shut, and `next`
   only says to wait. If the crew finishes shutting V1, the answer is `supply_lost`, with no order to open
   it. The owner has settled that a normally shut valve is never ordered open, but this one was just in use.
6. **A use that stops during a step fakes a drop, even with `repeats_steps`.** Street 0 leaks, and the flow
   is 1,000 l/h lower from 120 to 270, as when a pump cuts out. One take names street 1, with
   `was_isolated`. The gaps that README.md names also gave the sound street as `narrowed`: a draw in one
   take without repeats, a draw in both takes, and a shut valve that lets water by.
7. **With seven valves to reopen, a limit can be passed needlessly,** as README.md says. V0 joins streets 0
   and 1, V1 joins 0 and 2, V2 joins 2 and 1, and V3 to V6 feed branches off street 0. All are shut in that
   order at 0, and each takes 180 s to reopen. Street 1 has a limit of 300 s and is off for 360, where 180
   would do.
8. **If a pause comes between a settled flow and `next`, each `next` in it plans again.** On a 100 by 100
   grid with limits of 600 s and one dead end, off street 156, each took 9 to 10 s. No street is off then,
   and a program that calls `next` straight after each report never meets it.

Two other gaps that are named didn't show. A second leak that's set aside blamed no sound street on 6,000
maps of up to five streets, nor did a shrinking leak on a line.

## 2027-01-08, a second look at the same code
**One small bug found:** a flow that has settled can be missed. It costs time or a step, and named no wrong
street. The review above looked at safety, pauses and reopening, so this one looked at the meter, short
limits, earlier versions and the C boundary.

Unless it says otherwise, a map is a line: inlet, street 0, V0, street 1, and so on. The settings are the usual
ones, and each street uses 50 l/h and has a limit of 3,600 s. The flow is read every 30 s, and a turn takes
60 s. At the same second, the flow is reported before `next`.

### Bug: readings that meet the rule for settling aren't always taken as settled
The header, which README.md gives as the documentation, says at `steady_time`: "The flow has settled once
three or more readings, over this long, are within `steady_band` of each other." Each map has two streets.

- **A step is lost.** Street 1 leaks 1,000 l/h and has a limit of 540 s, and the crew reports each turn when
  it's due. The flow is 1,100 at rest, and V0 is shut at 240. From 270 to 420, the flows are 600, 290, 150,
  100, 70 and 55.
  - *Right answer:* the last three are within 45 l/h over 60 s, and after the surge, so the step is read at
    420, and the night ends on street 1. It does so if the 150 is changed to 170, which is further from steady.
  - *What it did:* it reopened V0 without a reading. Street 1 was off for its whole limit, and the night
    ended as `narrowed` on both streets.
- **The search never begins.** The flow goes 1,050, 1,100, 1,150, 1,150, over and over from 0.
  - *Right answer:* the readings at 30, 60 and 90 are within 50 l/h, so V0 is ordered shut at 90.
  - *What it did:* `next` still said to wait after eight hours.
- **Ordinary noise meets it too.** With a reading every 10 s, and random noise with a standard deviation of
  30 l/h, the flow settled later than the rule says in 399 of 1,000 runs. In 54 it hadn't settled in the 540 s
  that a step waits after the surge, against 16 by the rule.

### For the owner to decide
Worst first. None breaks a rule as written, and none is in the list above.

1. **A frozen meter names a sound street.** Of four streets, street 3 leaks 1,000 l/h, and the link keeps
   repeating 1,200. The night ends as `narrowed` on street 0, even with `repeats_steps`, though no step moved
   the flow at all. README.md doesn't list this among the things that mislead it. Should a night in which the
   meter never answered a valve end as `inconclusive`?
2. **A lasting change in use wipes out confirmed steps,** since the search starts again.
   - Of 16 streets, street 11 leaks 1,000 l/h, and streets 8 to 11 are the suspects at 780. Use rises by 200
     from 1,100, as toward dawn, and the crew stops at 1,800. All 16 are suspect again.
   - Of four streets, street 3 leaks 400, and street 0 uses 400. At 420, isolating streets 2 and 3 has confirmed
     their leak. Street 0's use falls by 300 from 500. The night ends as `no_leak`, with both lists empty.

   Should the last confirmed suspects be kept for the day shift?
3. **With `repeats_steps`, short limits can cut streets off for nothing.** Streets 1 to 4 each branch off street
   0, limits are 900 s, turns take 180 s, and street 4 leaks. Streets 1 to 3 are each off for 480 s, with no
   time for a second take, and the night ends as `inconclusive` on all five. Without repeats, street 4 is found.
   On 150 maps of 60 streets, with limits of 1,200 s and turns of 120 s, 84 nights were `inconclusive`, against
   none without repeats. With limits of 2,400 s, none was. Should a first take allow for its second?
4. **A meter that can't settle gives no warning.** If it's read every 61 s, `next` still says to wait after
   eight hours, just as it does in the first minute. Reading a noisy meter more often can do the same. With
   noise of 20 l/h on 30 streets, all 40 nights were `narrowed` at a reading every 30 s, in 37 minutes on
   average. At one a second, 39 hadn't ended after four hours. README.md only gives a least rate.
5. **Two small leaks add up to one on a sound street.** Streets 1 and 2 each branch off street 0, and each
   leaks 150 l/h. Both are ruled out, and the night ends as `narrowed` on street 0, at 300 ± 0. The header asks
   for a `telling_drop` under half of the smallest leak, but the crew can't know that size.

### What was tried, and held
- **Earlier versions.** 6,000 random nights gave the same answer to every call as the library from before
  `pause` (rule 13). So did 6,000 with margins of 0, against the one from before margins (rule 10). They had
  noise, changes in use, late crews, repeats, and wrong, stuck and part-way valves.
- **Whether `narrowed` comes too soon.** 24,000 nights on up to eight streets were checked against every set
  of valves, a third each with short limits, up to three leaks, and stuck valves. No leak was lost. A safe
  step was left in just one, which had short limits, as README.md allows.
- **Noise.** 960 nights, with noise of 10 to 40 l/h and a reading every 1 to 30 s, never lost the leak.
- **The C boundary.** The map was overwritten and freed after `new`. Sessions were moved in memory and passed
  between threads with 128 KB stacks, eight at a time, and memory stayed flat over 1,600 nights. Valgrind and
  the address and undefined-behavior sanitizers found nothing in shorter runs. Empty lists may be null, and
  the header compiles as C99 and C++.
- **README.md's commands** build the release, and the demo prints what's shown.
- **Size.** On 10,000 streets, a night on a ring took 3 s of work, and eight hours with ten leaks took 18 s.
  A line with a protected customer at its end took 9 s to find that no step is possible, as a grid does.
