# Notes

## Open questions about the spec
None.

## Rules that must always hold
1. A plan never passes if a critical function is stopped for more than its allowed minutes, or if a
   minute of its downtime lies in a stretch that's over one of that function's budgets. That holds
   however the stretch's stops are split among plans, and in whatever order they're recorded.
2. A plan is judged together with every outage already recorded for that time, even when two
   engineers submit at once.
3. A backup that has lost something it needs is no backup. Two that share a failed dependency both
   count as failed.
4. A standby covers nothing until its switchover is done, and a queue covers no more than its
   minutes.
5. Recording a plan never makes an earlier plan fail, even an unavoidable one, unless the new one is
   marked unavoidable.
6. No cancellation, finish or change of a component makes a plan that hasn't ended go from passed to
   failed, unless its reply names that plan, or says that the plans weren't checked.
7. Nothing is silently left out of a judgment. A name that isn't stored is refused, and so is removing
   something that's still needed. A component never loses its needs or its budgets to a request that
   doesn't mention them.
8. A report lists every further failure. None is left out to save time.
9. An opening passes if it's submitted before anything else changes, and no smaller move among those
   asked for would.
10. Only system owners change dependencies.
11. An engineer never gets a plan recorded as unavoidable while any of its outages is still to begin.
12. Once a minute has begun, nothing that an engineer does takes an outage in it off the record, or
    makes a critical function that was stopped in it count as running.
13. Finishing a plan leaves its outages exactly as they were up to the end of the current minute, and
    leaves none of them after that.
14. What was acknowledged survives a crash.
15. A `PUT` that's refused changes nothing.
16. Every error that a route gives has a code and a message, and neither is empty.

## Other rules

### Components
- A name has 1 to 64 lower-case letters, digits, `-`, `_` or `.`, and starts with a letter or a digit.
- Any owner may change any component.
- An empty `budgets` is no budget, so any kind may have one. A component that was stored without the
  field is shown without it.
- A `PUT` that leaves out the description or the allowance removes it. A `null` for `budgets` or `name`
  counts as leaving it out, so only `[]` removes budgets.
- A `PUT` that repeats a field gets `bad_request` with the first repeat's path, ahead of a list that's
  left out, and of an unknown or invalid field. So does one whose text has half of a surrogate pair, if
  that comes earlier in the body.

### Plans
- A plan may be in the past, and may take a function down directly.
- The current minute is the one in which a change is made, which can be later than its request arrived.
- Finishing can't be undone. If the work goes on, record another plan.
- Rule 12 holds for a breakdown too. One that began before a recorded outage of the same server can move
  its switchover, and then needs an owner. An engineer can still record it from the current minute.
- An opening is about the verdict alone. It may be in the past, and `POST /plans` can still refuse it
  with `owner_needed` or `too_many_outages`. A step is a count of minutes, so across a change of the
  clocks, "the same time on a later night" is an hour off locally.

### Judging
- Several standbys start their switchovers together, and a later one is released once the earlier
  ones are enough. Handing back from a standby stops nothing. Where it does interrupt service, the plan
  has to list that as an outage.
- Rule 5 makes the short stops of all the plans during a long one share one allowance, even if the long
  one stops nothing. Several shorter plans avoid that. A long repair that's unavoidable does the same,
  until it "fails already" by being over any allowance or budget, of any function.
- A full queue hasn't settled. So if a backup with a queue is down for months, two short plans weeks
  apart can share one allowance.
- A further failure begins in any minute of the plan's period. One just after the period isn't listed,
  even while a queue is still catching up. Nor is a function's own failure listed as stopping it.

### Sizes
- There may be 2,000 components, with 20,000 names in their needs. Each may have 20 needs, of 50 members
  and 10 standbys, and a description of 1,000 bytes. Any number of minutes is at most a year.
- A plan may have 500 outages, with times from 1970 to 9998, and a title of 200 bytes.
- Recording a plan may take 10 s, and other writes wait for it. A judgment that needs too much time, or
  over 512 MB, gets an error and records nothing. That can happen in the largest hospital, while one
  plan's period, or a budget's stretch, covers 100,000 scattered outages.
- An error also comes at about 900,000 breaches, even for a breakdown, as when one puts a year's budget
  over for 300 functions in each of 3,000 plans. Raise those budgets first.
