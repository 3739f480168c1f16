# Reviews

## 2027-01-07, of 11e12a0

**No bug found.** Everything below was tried on the built server.

- About 2,600 random hospitals, each with 22 steps of checking, recording, searching, finishing,
  canceling and changing components, against a minute-by-minute model written for this review. Statuses,
  verdicts, breaches, budgets, timelines, further failures, pages and `newly_failing` all agreed.
- Odd names, titles, times and queries, misspelled and repeated fields, and the years 1970 and 9998.
- Strangers, other engineers, reused idempotency keys, 40 callers at once, and canceling as the minute turns.
- Ten kills during writes, which lost nothing acknowledged, and a linked data folder. A journal that was
  cut short, and a second server on the same data, were both refused at startup.
- 2,000 components with 3,000 plans, a record of 32,000 plans, a full record, and 5,600 hospitals with
  queues of up to a week, whose slowest check took 2 s.

### Gaps for the owner to decide

Each follows from README.md or NOTES.md, but could hurt a user. Times are in minutes from now, `lab` is
a critical function, and nothing needs `printer`.

**A plan passes, or looks safer than it is**
1. **An engineer can still give back minutes that the wards lost,** by adding a past outage. `lab` needs
   `db`, with a standby that takes 10 minutes, and has a budget of 30 per 43,200. Three half-hour breakdowns
   of `db`, at -4,320, -2,880 and -1,440, use it up, so a plan for `db` from 60 to 90 fails, 40 against 30.
   Another engineer records `db` from -4,320 to -1,410, and gets 201. The three switchovers are now one, two
   of the breakdowns show no downtime, and the plan passes with 20 used. No outage left the record, so rule
   13 holds, but this is what the ticket meant to stop. Should a plan that removes past downtime need an owner?
2. **Replacing a server resets the budget.** `lab` needs only `old`, and lost all 30 of its minutes to it
   yesterday, so 30 more fail. Once an owner has it need `new` instead, they pass. The change's reply
   doesn't mention it. In reverse, a removed name that's stored again gets its old outages back: a function
   that was created today was charged 440 minutes for yesterday.
3. **A further failure can look much smaller than it is.** `lab` needs `db` with that standby, and is allowed
   15. A plan takes `lab` down from 100 to 109, and `printer` from 100 to 160. `db` is listed with
   `added_minutes` of 1, but if it fails at 120 it adds 10, which is over the allowance. Also, a plan that
   just fills a 20-minute queue lists no further failure, though one a minute after it stops `lab` at once.
4. **A queue empties while its own function is stopped.** `lab` has a 20-minute queue for `db`, and is
   allowed 20. `db` from 100 to 120, `lab` from 120 to 140 and `db` from 140 to 160 passes. If the real queue
   can't empty meanwhile, the stop is 40 minutes.
5. **With no budget, plans don't add up.** Four 15-minute stops a minute apart all pass an allowance of 15.

**Harmless work is refused**

6. **Any engineer can hold up all work.** An unavoidable outage of what `lab` needs, from 0 for a year,
   gets 201. A check of `printer` during that year then fails.
7. **A long plan makes short ones share an allowance.** `lab` is allowed 15, and two plans 13 days apart each
   stop it for 10. A 30-day outage of `printer` over both gets 409, though it stops nothing. If it's recorded
   first, the second short plan gets 409. So does that plan while a standby with a full queue is down for weeks.
8. **An author isn't told when their plan loses its pass.** One engineer's finish failed another's plan,
   and only the first engineer's reply said so.

**No answer, at extreme sizes**

9. **A breakdown can't always be recorded.** At 100,000 outages it gets 409, even from an owner. It gets
   413 at 900,000 breaches (a year's budget on 300 functions, and 3,000 plans), a little under the million
   in NOTES.md. At 750,000 it's recorded.
10. **One long plan slows every search during it.** Take README.md's 3,000 plans that each stop all 400
    functions, and add a year's outage of `printer`. A search of 60 nights goes from 1 s to 10 s, one of 400
    hours goes from 6 s to a 504, and the long plan's own report gets 507. NOTES.md doesn't list this case.
    Where each plan restarts just one server, all three take under 2 s.
11. **A chain of 300 critical functions,** each with a standby, gets 504 for a check of one outage.
