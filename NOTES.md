# Notes

## Open questions about the spec
1. **Allowed minutes of downtime, per what?** Taken as per plan: all of a function's stops in the
   plan's period are added up, whoever's outage causes them. There is no daily or monthly budget, so
   two plans at different times each get the whole allowance. With 15 minutes allowed, four plans a
   minute apart can stop a function for 60 minutes in 63.
2. **Does handing back from a standby stop anything?** Taken as no: only taking over has a delay.
   Where handing back does interrupt service, the plan has to list that as an outage.
3. **How fast does a queue empty?** Taken as one minute of backlog for each minute of service, so an
   outage that closely follows another doesn't get a fresh buffer. It empties whenever the need is
   met, even while the queue's own component is stopped. If it couldn't, some plans that pass would fail.
4. **When does a "further failure" happen, and for how long?** Taken as beginning in any minute of
   the plan's period, and lasting to its end. So one just after the period isn't listed, even while a
   queue is still catching up. The report gives one start that would stop the function, and where a
   switchover is involved, another start may add more minutes. The verdict doesn't depend on this list.
5. **What about an outage that will happen whatever the verdict,** such as a breakdown? It can be
   recorded as `unavoidable`, so that other plans are judged with it. Its own verdict isn't changed.
   Any engineer may mark any plan so. The alternative is to leave that to owners.
6. **Does rule 5 protect an unavoidable plan too?** Taken as yes, for as long as that plan passes. So
   during a long repair, the short stops of all other plans share one allowance. To avoid that, record
   the repair as several shorter plans. If it should give way instead, rule 5 needs an exception.
   Any long plan does the same, even one that stops nothing.
7. **Has a queue "settled" once it's full?** Taken as no. So if a backup with a queue is down for
   months, a plan in that time answers for the later stops of whatever that backup serves, and two short
   plans weeks apart can share one allowance. The alternative is to end a plan's time at a full queue.
8. **May a cancellation make someone else's plan fail?** Taken as yes. If two plans take one server down
   back to back, canceling the first gives the second its switchover. Nobody is told, and it shows only
   in that plan's verdict. The alternative is to refuse it, or to name such plans in the reply.
9. **Should old plans expire?** Taken as no. At 100,000 outages nothing more is recorded, not even a
   breakdown, until some are canceled. One engineer can reach that with 200 plans.

## Rules that must always hold
1. A plan never passes if a critical function is stopped for more than its allowed minutes.
2. A plan is judged together with every outage already recorded for that time, even when two
   engineers submit at once.
3. A backup that has lost something it needs is no backup. Two that share a failed dependency both
   count as failed.
4. A standby covers nothing until its switchover is done, and a queue covers no more than its
   minutes.
5. Recording a plan never makes an earlier plan fail, unless the new one is marked unavoidable.
6. Nothing is silently left out of a judgment: a name that isn't stored is refused, and so is
   removing something that's still needed.
7. Only system owners change dependencies, and what was acknowledged survives a crash.

## Other rules
- A name has 1 to 64 lower-case letters, digits, `-`, `_` or `.`, and starts with a letter or a digit.
- Dependencies can't form a cycle. Describe systems that need each other as one component.
- Any owner may change any component, even if that makes a recorded plan fail. Nobody is notified.
- A plan can't be edited: cancel it and record another. It may be in the past, and may take a function
  down directly.
- A past outage of a component that has been removed is ignored.
- Several standbys start their switchovers together, and a later one is released once the earlier
  ones are enough.
- A function's own failure isn't listed among the further failures that would stop it.
- Sizes: 2,000 components with 20,000 names in their needs; 20 needs each, of 50 members and 10
  standbys; a year for any number of minutes; 500 outages in a plan and 100,000 on record; times from
  1970 to 9998; 200 bytes in a title and 1,000 in a description.
- A judgment or a report that needs too much time or memory gets an error and records nothing. It's
  never cut short to fit, so a report can be over 100 MB. The error comes with hundreds of critical
  functions that each need the last and have a standby, or for any report in the largest hospital
  while one plan's period covers 100,000 scattered outages.
