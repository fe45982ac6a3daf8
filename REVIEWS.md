# Reviews

## 2027-01-08, after `pause` was added
**No bug found.** Several gaps that follow from the rules could hurt a user, and are listed below.

### What was tried
All of it went through the C library, against a separate model of the water.
- 100,000 random nights with up to three known leaks, margins, repeats, pauses, stuck and wrong valves,
  and varied settings. Maps had loops, several inlets, boundaries, normally shut valves and streets of
  several pipes. No leak was lost, and unless a valve was wrong or stuck shut, no limit was passed and
  no protected customer went dry. With one leak, no margins and time to spare, no set of valves could
  have narrowed further (checked for up to eight valves). A quarter were run again with another clock
  and other flows in the pauses, and gave the same orders and lists.
- 20,000 reopenings of up to five wrong valves, each against every other order. None was beaten.
- 15,000 runs of arbitrary calls, with the largest times, flows and margins. None aborted.
- A line of 200,000 streets, a star of 50,000 and a section of 500,000 pipes each planned a step in under 2 s.

### For the owner to decide
Worst first. Unless it says otherwise, the map is inlet, street 0, V0, street 1, with the usual settings.
Each street uses 50 l/h and has a limit of 3,600 s, and street 1 leaks 1,000 l/h. The flow is read every
30 s and a turn takes 60 s, so V0 is ordered shut at 60, and is shut at 120.

1. **A pause that's called late can clear the leaking street.** Street 0 draws 1,000 l/h from 120 to 600.
   With no pause, the flow at rest puts the step in doubt, and the night ends on street 1. If the crew
   hears of the draw and pauses at 250, until 600, it ends as `narrowed` on street 0. The ticket has a
   pause keep a reading that awaits the flow's return. Should it drop that reading instead? A pause that
   ends early does the same: pause from 150 to 900, with a draw from 150 to 1,050. With `repeats_steps`,
   the late pause ended on street 1.
2. **A long pause in a step can use up a street's whole limit for nothing.** At 150, pause until 7,200.
   Street 1 is off for 3,480 s, though it's plain at 150 that the step can't be finished. No time is left
   for another, so the night ends as `narrowed` on both streets. The same pause at 50 finds street 1, with
   240 s off. Should such a step be reopened at once? This is the first open question in NOTES.md.
3. **Pauses can end the night as `inconclusive`,** though the ticket says that a pause isn't a step that
   showed nothing. Streets 1 to 4 each branch off street 0, limits are 1,500 s, and street 4 leaks. Pause
   as each of the first three steps' valves is shut. With pauses of 1,100 or 1,300 s, street 4 is found.
   With 1,200 s, the night ends as `inconclusive` on all five. This is the second open question.
4. **With margins, `repeats_steps` doesn't repeat every step that a draw has spoiled.** Take four streets
   in a line, each ± 100, with the leak on street 3, and a draw of 500 l/h from 120 to 270. The first take
   counts at once, and gives streets 2 and 3 a leak of 500 ± 200. The true drops then don't add up, so
   street 3 is shut off three more times, and the night ends as `inconclusive`. Without the draw, street 3
   is found. On two streets of ± 200, a draw of 700 leaves the only step undecided, and it's never repeated.
   Both follow NOTES.md, and keep the leak suspect. README.md promised more.
5. **A protected customer can stay dry beside a working valve.** Street 1 is protected, and a normally shut
   V1 is beside V0. The crew opens V1, and is told to shut it. V0 is then reported stuck shut, and `next`
   only says to wait. If the crew finishes shutting V1, the answer is `supply_lost`, with no order to open
   it. The owner has settled that a normally shut valve is never ordered open, but this one was just in use.
6. **A use that stops during a step fakes a drop, even with `repeats_steps`.** Street 0 leaks, and the flow
   is 1,000 l/h lower from 120 to 270, as when a pump cuts out. One take names street 1, with
   `was_isolated`. The gaps that README.md names also gave the sound street as `narrowed`: a draw in one
   take without repeats, a draw in both takes, and a shut valve that lets water by.
7. **With seven valves to reopen, a limit can be passed needlessly,** as README.md says. V0 joins streets 0
   and 1, V1 joins 0 and 2, V2 joins 2 and 1, and V3 to V6 feed branches off street 0. All are shut in that
   order at 0, and each takes 180 s to reopen. Street 1 has a limit of 300 s and is off for 360, where 180
   would do.
8. **If a pause comes between a settled flow and `next`, each `next` in it plans again.** On a 100 by 100
   grid with limits of 600 s and one dead end, off street 156, each took 9 to 10 s. No street is off then,
   and a program that calls `next` straight after each report never meets it.

Two other gaps that are named didn't show. A second leak that's set aside blamed no sound street on 6,000
maps of up to five streets, nor did a shrinking leak on a line.
