# Notes

## Open questions about the spec
None.

## Rules that must always hold
1. A plan never passes if a critical function is stopped for more than its allowed minutes.
2. A plan is judged together with every outage already recorded for that time, even when two
   engineers submit at once.
3. A backup that has lost something it needs is no backup. Two that share a failed dependency both
   count as failed.
4. A standby covers nothing until its switchover is done, and a queue covers no more than its
   minutes.
5. Recording a plan never makes an earlier plan fail, unless the new one is marked unavoidable.
6. Nothing is silently left out of a judgment: a name that isn't stored is refused, and so is
   removing something that's still needed.
7. Only system owners change dependencies, and what was acknowledged survives a crash.
8. No cancellation or change of a component makes a plan that hasn't ended go from passed to failed,
   unless its reply names that plan, or says that the plans weren't checked. Finishing a plan counts as
   a cancellation.
9. An engineer never gets a plan recorded as unavoidable while any of its outages is still to begin.
10. A plan never passes while a minute of its downtime lies in a stretch that's over one of that
    function's budgets, however the stops are split among plans, and in whatever order they're recorded.
11. An opening passes if it's submitted before anything else changes, and no smaller move among those
    asked for would.
12. Finishing a plan leaves its outages exactly as they were up to the end of the current minute, and
    leaves none of them after that.
13. An engineer can never take a minute of outage off the record once that minute has begun.
14. A component never loses its needs or its budgets to a request that doesn't mention them.
15. Nothing that an engineer does makes a critical function count as running in a minute that has begun,
    and in which it was stopped.
16. A report lists every further failure. None is left out to save time.
17. Every error that a route gives has a code and a message, and neither is empty.
18. A `PUT` that's refused changes nothing.

## Other rules
- The allowance is per plan. So with 15 minutes allowed and no budget, four plans a minute apart can
  stop a function for 60 minutes in 63.
- An empty `budgets` is no budget, so any kind may have one. A component that was stored without the
  field is shown without it.
- A `null` for a component's `budgets` or `name` counts as leaving it out, so only `[]` removes budgets.
  A `PUT` that leaves out the description or the allowance still removes it.
- A `PUT` that repeats a field gets `bad_request` with the first repeat's path, ahead of a list that's
  left out, and of an unknown or invalid field. So does one whose text has half of a surrogate pair, if
  that comes earlier in the body.
- A budget counts past stops as today's dependencies would have them. So changing what a function needs
  can add or remove last week's minutes.
- An unavoidable plan "fails already" if it's over any allowance or budget, of any function.
- An opening is about the verdict alone. It may be in the past, and `POST /plans` can still refuse it
  with `owner_needed` or `too_many_outages`. A step is a count of minutes, so across a change of the
  clocks, "the same time on a later night" is an hour off locally.
- Handing back from a standby stops nothing. Where it does interrupt service, the plan has to list
  that as an outage.
- A further failure begins in any minute of the plan's period, and lasts to its end. One just after
  the period isn't listed, even while a queue is still catching up.
- Rule 5 protects an unavoidable plan too, for as long as it passes. So during a long repair, or any
  long plan, the short stops of all other plans share one allowance. Several shorter plans avoid that.
- A full queue hasn't settled. So if a backup with a queue is down for months, two short plans weeks
  apart can share one allowance.
- A queue empties whenever its need is met, even while its own component is stopped.
- Plans don't expire.
- A name has 1 to 64 lower-case letters, digits, `-`, `_` or `.`, and starts with a letter or a digit.
- Dependencies can't form a cycle. Describe systems that need each other as one component.
- Any owner may change any component. That, or canceling or finishing a plan, goes through even if it
  makes a recorded plan fail. Only the reply says so: that plan's author isn't notified.
- Finishing is the only edit of a plan, and can't be undone. If the work goes on, record another plan.
- The current minute is the one in which a change is made, which can be later than its request arrived.
- A plan may be in the past, and may take a function down directly. If an engineer records one that has
  begun by mistake, an owner has to cancel it.
- Rule 15 holds for a breakdown too. One that began before a recorded outage of the same server can move
  its switchover, and then needs an owner. An engineer can still record it from the current minute.
- A past outage of a component that has been removed is ignored.
- Several standbys start their switchovers together, and a later one is released once the earlier
  ones are enough.
- A function's own failure isn't listed among the further failures that would stop it.
- Sizes: 2,000 components with 20,000 names in their needs; 20 needs each, of 50 members and 10
  standbys; a year for any number of minutes; 500 outages in a plan and 100,000 on record; times from
  1970 to 9998; 200 bytes in a title and 1,000 in a description.
- A judgment or a report that needs too much time, or over 512 MB, gets an error and records nothing.
  Recording a plan may take 10 s, and other writes wait for it. A report is never cut short to fit, so
  it can be over 100 MB. README.md gives the sizes at which a report runs out. A judgment can in the
  largest hospital, while one plan's period, or a budget's stretch, covers 100,000 scattered outages.
  The error also comes with a million breaches, even for a breakdown, as when one puts a year's budget
  over for 400 functions in each of 3,000 plans. Raise those budgets first.
