# Notes

## Open questions
- **Is a street's outage limit for one outage, or for the night?** It's taken as the total for the
  night. That is the stricter reading, and it stops a street being shut again as soon as it's reopened.
- **What if returning a valve to its original position would cut somebody off?** That happens when
  a valve sticks shut and the crew opens a normally shut one to feed the street another way. The
  spec's promises then disagree, and supply wins: the closing plan leaves that valve open, and the
  library lists it as out of place.

## Rules that must always hold
1. The crew is never told to shut a valve that would cut off a protected customer.
2. A pipe counts as isolated only when every path that feeds it is shut.
3. The crew is told to reopen early enough that no street is off for longer than its limit.
4. The closing plan returns every working valve to its original position, unless that would cut off
   a pipe (see above), and the test isn't over until the plan has been carried out.
5. No pipe is ruled out on a reading that hasn't settled, or on a drop that's only night use.
