# Reviews

## 2027-01-07, of 6105e6c (a second look at the same code)

**One bug found.** This review tried, on the built server, what the one below didn't:

- 6,000 reports on 1,000 random hospitals, against a new minute-by-minute model. Every chain was true,
  none was missing, and each named the right plans. `judged_with` accounted for each budget's breach, and
  a sample of the further failures had the right minutes, with and without the plan.
- Hospitals of 200 to 2,000 components with shared power, storage and hosts, under a few months of
  patching. That's where the bug showed.
- Data from three earlier releases, each killed and then upgraded. The answers and idempotency keys were
  kept. The two releases from before budgets wouldn't start on the upgraded data, and left it whole.
- A journal that couldn't grow, which gave 507 and lost nothing acknowledged, and a full record in 48 MB.
  A plan could still be finished in both.
- Recording and finishing a breakdown during six slow checks, paging past 15,000 old plans with tied
  starts while canceling, and empty, shared and malformed token settings.

### Bug: a rolling restart in a small hospital gets no report

**Input.** Store these, with `H` = 20 and `N` = 100. That's 220 components, and no chain has more than 8 apps.
Divisions round down.
- Systems `host-0` to `host-(H-1)`, with no needs.
- Systems `app-i`, for `i` from 0 to `N-1`. Each needs `host-(i % H)`, with the standby
  `host-((i + 1 + i / H) % H)` and a switchover of 5 minutes. Each but `app-0` has three more needs, for `j`
  of 0, 1 and 2: `app-(i / (j + 2))`, with `buffer_minutes` of `[0, 15, 1440][(i + j) % 3]`.
- Critical functions `fn-i`, each allowed 60 minutes, that need `app-i` with `buffer_minutes` of 60.

With nothing on record, send `POST /checks` a plan of 500 outages. The `k`th takes `host-(k % H)` down for
30 minutes, starting `120 * k` minutes after the first.

**Right answer.** 200 and `passed`, with the report, in seconds. SPEC.md promises the timelines, chains and
further failures, and this is about a ninth of the components allowed. NOTES.md lets a report run out of time,
but for hundreds of critical functions in a chain, or 100,000 outages, and this is nothing like those. A
report of the same size (20 MB) takes 0.2 s if the functions have no queue, and 4 s if it's 20 minutes.

**What it did.** 504 `unavailable`, after 30 s, on an idle server. `POST /plans` records the same plan as
`passed` in 0.01 s, but `GET /plans/:id` then gets 504 too, so nobody can see its report.

Plans with few outages get the same 504, with `H` = 40 and `N` = 400 (840 components):
- One plan that restarts each host for 30 minutes, a day apart, so 40 outages.
- With those 40 restarts recorded as separate plans, a check of **one** outage over the same 40 days, of a
  `printer` that nothing needs. For the first 7 days it's answered in 10 s, and for 14 in 23 s.

A scratch build with a longer time limit took 70 s for the first input, 46 s for the 40 outages, and over
6 minutes for the 500 outages among 840 components. Randomly linked hospitals got the 504 as well: one
of 634 components, with eight short plans a day on record, for a spare database that's down for 14 days.

### More gaps for the owner to decide

Each was reproduced. They're numbered on from those of the review below, which still stand.

12. **A change that leaves out `needs` erases them.** An owner who sends only `kind` and a new
    `allowed_downtime_minutes` gets 200 and an empty `newly_failing`. The critical function then needs
    nothing, so ten hours without its only server passes. The only sign is `"needs": []` in the reply.
    Sending back what `GET /components/:name` gave gets 400, for its `name`.
13. **Finishing ignores a body.** `POST /plans/:id/finish` with an `end` an hour from now gets 200, and
    ends the outage in this minute, which can't be undone. Other plans are then judged as if the server
    were back. Elsewhere an unknown field gets 400.
14. **Taking a standby down doesn't count as a risk that the plan creates.** With `lab`'s standby down for
    four hours, its `db` is listed with 240 `added_minutes`, against 5 without the plan. As that isn't 0, it's
    sorted by name among the risks that the plan doesn't change, and there can be thousands of those.
15. **A chain doesn't name the plan that filled a queue.** `lab` has a 20-minute queue for `db`. A recorded
    plan takes `db` down from 0 to 20, and a check of 21 to 38 fails, though alone it would stop nothing. Its
    chain says only `this`. The other plan shows just in `judged_with`.
16. **A token of one letter is accepted.** With `OWNER_TOKENS=olga:x`, the server starts and `x` changes
    components. 3,000 wrong guesses in a row each got 401, and none was held off.

## 2027-01-07, of 11e12a0

**No bug found.** Everything below was tried on the built server.

- About 2,600 random hospitals, each with 22 steps of checking, recording, searching, finishing,
  canceling and changing components, against a minute-by-minute model written for this review. Statuses,
  verdicts, breaches, budgets, timelines, further failures, pages and `newly_failing` all agreed.
- Odd names, titles, times and queries, misspelled and repeated fields, and the years 1970 and 9998.
- Strangers, other engineers, reused idempotency keys, 40 callers at once, and canceling as the minute turns.
- Ten kills during writes, which lost nothing acknowledged, and a linked data folder. A journal that was
  cut short, and a second server on the same data, were both refused at startup.
- 2,000 components with 3,000 plans, a record of 32,000 plans, a full record, and 5,600 hospitals with
  queues of up to a week, whose slowest check took 2 s.

### Gaps for the owner to decide

Each follows from README.md or NOTES.md, but could hurt a user. Times are in minutes from now, `lab` is
a critical function, and nothing needs `printer`.

**A plan passes, or looks safer than it is**
1. **An engineer can still give back minutes that the wards lost,** by adding a past outage. `lab` needs
   `db`, with a standby that takes 10 minutes, and has a budget of 30 per 43,200. Three half-hour breakdowns
   of `db`, at -4,320, -2,880 and -1,440, use it up, so a plan for `db` from 60 to 90 fails, 40 against 30.
   Another engineer records `db` from -4,320 to -1,410, and gets 201. The three switchovers are now one, two
   of the breakdowns show no downtime, and the plan passes with 20 used. No outage left the record, so rule
   13 holds, but this is what the ticket meant to stop. Should a plan that removes past downtime need an owner?
2. **Replacing a server resets the budget.** `lab` needs only `old`, and lost all 30 of its minutes to it
   yesterday, so 30 more fail. Once an owner has it need `new` instead, they pass. The change's reply
   doesn't mention it. In reverse, a removed name that's stored again gets its old outages back: a function
   that was created today was charged 440 minutes for yesterday.
3. **A further failure can look much smaller than it is.** `lab` needs `db` with that standby, and is allowed
   15. A plan takes `lab` down from 100 to 109, and `printer` from 100 to 160. `db` is listed with
   `added_minutes` of 1, but if it fails at 120 it adds 10, which is over the allowance. Also, a plan that
   just fills a 20-minute queue lists no further failure, though one a minute after it stops `lab` at once.
4. **A queue empties while its own function is stopped.** `lab` has a 20-minute queue for `db`, and is
   allowed 20. `db` from 100 to 120, `lab` from 120 to 140 and `db` from 140 to 160 passes. If the real queue
   can't empty meanwhile, the stop is 40 minutes.
5. **With no budget, plans don't add up.** Four 15-minute stops a minute apart all pass an allowance of 15.

**Harmless work is refused**

6. **Any engineer can hold up all work.** An unavoidable outage of what `lab` needs, from 0 for a year,
   gets 201. A check of `printer` during that year then fails.
7. **A long plan makes short ones share an allowance.** `lab` is allowed 15, and two plans 13 days apart each
   stop it for 10. A 30-day outage of `printer` over both gets 409, though it stops nothing. If it's recorded
   first, the second short plan gets 409. So does that plan while a standby with a full queue is down for weeks.
8. **An author isn't told when their plan loses its pass.** One engineer's finish failed another's plan,
   and only the first engineer's reply said so.

**No answer, at extreme sizes**

9. **A breakdown can't always be recorded.** At 100,000 outages it gets 409, even from an owner. It gets
   413 at 900,000 breaches (a year's budget on 300 functions, and 3,000 plans), a little under the million
   in NOTES.md. At 750,000 it's recorded.
10. **One long plan slows every search during it.** Take README.md's 3,000 plans that each stop all 400
    functions, and add a year's outage of `printer`. A search of 60 nights goes from 1 s to 10 s, one of 400
    hours goes from 6 s to a 504, and the long plan's own report gets 507. NOTES.md doesn't list this case.
    Where each plan restarts just one server, all three take under 2 s.
11. **A chain of 300 critical functions,** each with a standby, gets 504 for a check of one outage.
