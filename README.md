# Night Leak Step Tester
A library for a C program, which tells a night crew which water valve to close next to narrow down a
leak. The program keeps the meter link and the clock. The library waits for the flow to settle,
subtracts expected night use, and picks closures that divide the suspect pipes. After each one it
has the valves reopened, and believes the drop only if the flow comes back.

## Build it, and run the demo
    stet release steptest.stet --lib c -o dist/c
    cc -O2 -iquote dist/c hosts/c/demo.c dist/c/libsteptest.a -pthread -o dist/demo
    dist/demo

The demo is a night in a simulated village, and a caller to start from. `dist/demo 1` moves the leak
behind a stuck valve. With no argument it prints:

           Suspect, losing 1395 l/h: High Street, Mill Lane, Church Road, Park Avenue, Station Road, Orchard Way, Pond Close, Clinic Drive
    01:01  Shut V5
           Off: Orchard Way, Pond Close
    01:05  Open V5
           Suspect, losing 1383 l/h: Orchard Way, Pond Close
    01:09  Shut V6
           Off: Pond Close
    01:13  Open V6
    01:17  Done: no safe step would narrow it further
           Suspect, losing 1383 l/h: Orchard Way

## Calling it
dist/c/steptest.h documents every type and call. A map is four arrays: junctions, pipes and valves
(each joins two junctions), and streets. An id is an index. Flows are in liters per hour, and times
in seconds on a clock that never goes back, such as `CLOCK_MONOTONIC`.

| `steptest_Session_…` | |
|-|-|
| `new` | Checks and copies the map and the settings. Start from `steptest_usual_settings()`. |
| `next` | Says to `turn` a valve by a time, to `wait` until a time, or that the test is `done`, and why. |
| `report_flow`, `report_turned`, `report_stuck` | Pass on each reading, and each valve that the crew touches. |
| `stop` | Ends the test, as at dawn. Keep calling `next` until it says `done`. |
| `suspects` | The areas that may leak, with each one's pipes and loss. |
| `closing_plan`, `valves_out_of_place`, `isolated_pipes`, `seconds_off` | For the display and the night's record. |

**Call `next` straight after every report, and otherwise by the time that it last gave.** The outage
limits depend on that, and on the crew reporting each turn within `valve_time`. Free each list and
the session with its `steptest_drop_…` function, and use a session on one thread at a time.

## What's proved
These hold for every map and every sequence of calls, given that the map and the reports are true.
- **Isolation.** `isolated_pipes` lists a pipe exactly when no open path reaches it from an inlet or
  a neighboring district.
- **Protected customers.** `next` never orders a valve shut if that would cut one off.
- **Outage limits.** All of the time that a street is off is counted, from when its valve is ordered
  shut. `next` says to wait, or to shut a valve for a step, only if there would still be time
  afterward to reopen every working valve, one by one, within every dry street's limit.
- **Closing.** `next` says `done` only when every working valve is back in its original position.
  The exception is a valve that the crew opened and that is now a pipe's only feed, which can only
  happen if another is stuck shut. No turn of the closing plan takes the water from any pipe.

The planner itself isn't proved. Each order that it proposes is checked against the second and third
rules on every call, and if one would break them the valves are reopened instead.

## What's only tested
- Settling, subtracting night use, and that the leak is among the suspects.
- That the search gets anywhere, and ends. On small random districts with one leak and time to spare,
  it narrows as far as any set of valves could. With short limits or several leaks it may stop sooner.
- That over a whole night no street passes its limit, unless a valve that's stuck shut leaves it dry.
  That's tested on simulated nights with stuck valves and a silent meter.
- That no call panics. A panic, or an enum value that's out of range, aborts the calling program.

It hasn't been tried on a real network. It knows nothing of pressure, and can be misled by a shut
valve that lets water by unnoticed, or by a large draw that starts and ends within one step. Trust an
area more if its `was_isolated` is set.

On grids of 10,000 streets, `next` took about 5 ms while a valve was shut, and up to 0.1 s to plan a
step. Finding that no step is possible took 9 s there, and 0.5 s for 2,500 streets. Planning only
happens while every street has water.
