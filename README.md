# Hospital Downtime Impact Check

An HTTP service that judges planned computer outages against stored dependencies. System owners store
what each hospital function needs. An engineer submits a timed plan, and gets a verdict, each
function's timeline, the causal chains, and the single further failures that would stop something
critical.

## Running it

    stet build
    export OWNER=$(openssl rand -hex 16) ENGINEER=$(openssl rand -hex 16)
    OWNER_TOKENS=olga:$OWNER ENGINEER_TOKENS=ed:$ENGINEER tmp/main &

Each setting is a list of `name:token` pairs, with commas between them. It listens on `HOST` and
`PORT` (127.0.0.1:8080), and keeps its data in the folder `DATA` (data/). If it's called by a host
name, list that in `HOSTS`.

    api=127.0.0.1:8080
    put() { curl -X PUT $api/components/$1 -H "Authorization: Bearer $OWNER" --json "$2"; }
    for name in app-1 app-2 app-3 storage engine; do put $name '{"kind": "system"}'; done
    for name in db-a db-b; do put $name '{"kind": "system", "needs": [{"of": ["storage"]}]}'; done
    put labels '{"kind": "function", "needs": [{"of": ["engine"], "buffer_minutes": 20}]}'
    put lab-results '{"kind": "critical_function", "allowed_downtime_minutes": 15, "needs": [
      {"of": ["app-1", "app-2", "app-3"], "at_least": 2},
      {"of": ["db-a"], "standbys": [{"name": "db-b", "switchover_minutes": 5}]}]}'

    plan='{"title": "Patch db-a", "outages": [
      {"component": "db-a", "start": "2027-03-02T02:00:00Z", "end": "2027-03-02T02:30:00Z"}]}'
    curl $api/checks -H "Authorization: Bearer $ENGINEER" --json "$plan"
    curl $api/plans -H "Authorization: Bearer $ENGINEER" --json "$plan"

That plan passes. Lab results stop for 5 minutes and then run with no backup, and `db-b` is listed as
a further failure that would stop them.

## Routes

| Route | Who | What it does |
|-|-|-|
| `PUT /components/:name` | owner | Stores or replaces a `system`, `function` or `critical_function`. Store what it needs first. It may have a `description`. A critical function needs `allowed_downtime_minutes`, `budgets` or both. If the stored one has `needs` or `budgets`, a body that leaves those out gets 400: send them again, or `[]` to remove them. The body may have the path's `name`, so what `GET` gave can be sent back. The reply is the component, with `newly_failing`. |
| `DELETE /components/:name` | owner | Removes one, unless it's needed or has a recorded outage that isn't over. |
| `GET /components`, `GET /components/:name` | any token | Shows them. |
| `POST /checks` | any token | Returns a plan's report, and saves nothing. |
| `POST /openings` | any token | Finds how much later a plan would pass, and saves nothing. |
| `POST /plans` | any token | Records a plan that passes (201), or refuses it (409). Both give the report's first four fields. With `"unavoidable": true`, as for a breakdown, it's recorded whatever its verdict. An engineer may do that only if every outage starts in or before the current minute, and otherwise gets 403 `owner_needed`. An engineer also gets that, whatever the verdict, if a critical function would no longer be stopped in a minute that has begun, as when a past outage joins or moves switchovers. |
| `GET /plans/:id` | any token | Returns a recorded plan, with its report as things stand now. |
| `GET /plans` | any token | Lists plans by start, with their verdicts now. Look here after a breakdown, or a reply with `plans_unchecked`. It takes `start`, `end`, `limit`, and the last page's `next` as `cursor`. |
| `POST /plans/:id/finish` | its author, or an owner | Cancels the rest of a plan whose work is done. It can only be finished now. The reply is the plan that's left, with `newly_failing`. |
| `DELETE /plans/:id` | its author, or an owner | Cancels a plan, and replies 200 with `newly_failing`. Once any of its outages has begun, only an owner may, and an engineer who wrote it gets 403 `owner_needed`. |
| `GET /healthz` | anyone | Says that the server is up. |

Dependencies can't form a cycle, so describe systems that need each other as one component.

Finishing and the two `DELETE`s take no body, and any but an empty one or `{}` gets 400.

A write that repeats an `idempotency-key` header gets the first reply. If that was over 1 MB, as when a
plan is judged with thousands of others or a change spoils thousands, it gets 409 `already_done`, which
means that the write was saved. An error is `{"error": code, "message": sentence}`, and neither is empty.
One for a field that appears twice also has that field's path as `field`, such as `needs[0].of`.

### Budgets, and finding an opening

The allowance is per plan. So with 15 minutes allowed and no budget, four plans a minute apart can stop a
function for 60 minutes in 63. To limit downtime by the hour or month, give a critical function up to four
`budgets`, each with its own `per_minutes` (at most 525,600) and fewer `minutes` than that.

    put wristbands '{"kind": "critical_function", "needs": [{"of": ["engine"]}], "budgets": [
      {"minutes": 10, "per_minutes": 60}, {"minutes": 45, "per_minutes": 43200}]}'

    curl $api/openings -H "Authorization: Bearer $ENGINEER" --json '{
      "title": "Patch the engine", "step_minutes": 1440, "steps": 60, "outages": [
      {"component": "engine", "start": "2027-03-02T02:00:00Z", "end": "2027-03-02T02:10:00Z"}]}'

A search tries the plan as sent, and then moved later by `step_minutes` (1 to 525,600) at a time, up to
`steps` (1 to 400) times. It leaves out moves beyond the year 9998. For the first that `POST /checks` would
pass, it replies with `"found": true`, `moved_by_minutes` and the moved `outages`. If none would, it
replies `{"found": false}`. A search that runs out of time or memory gets an error. Nothing is reserved.

With 2,000 components, 3,000 short plans in a year and 30-day budgets on 400 functions, a check takes 0.1
to 1.5 s and a search of 60 nights up to about 2 s, even if every plan stops every function.

### When the work ends early

    curl -X POST $api/plans/$id/finish -H "Authorization: Bearer $ENGINEER"

An outage has **begun** if it starts in or before the current minute. Those that have begun end when the
current minute does, unless they ended sooner, and the others are canceled. The reply has the plan's
`id`, `title`, `author` and `unavoidable` as they were, and the `outages` that are left, in their order.
Every answer then uses the shortened plan. A plan can be finished whatever its verdict, and one with
nothing to cut stays as it is. If no outage has begun, the reply is 409 `not_begun`.

### When a change spoils a plan

A plan is canceled or finished, or a component changed, even if other plans then fail. That can happen
with less outage too, as when a later plan counted on a standby having taken over. `newly_failing` lists
each plan that passed just before, fails just after and hasn't ended, with its `id`, `title`, `author`
and `period`, in the order of `GET /plans`. Their authors aren't notified, so tell them.

If the list can't be worked out within 10 seconds and 512 MB, or other writes keep overtaking it, the
change is still made, and the reply has `"plans_unchecked": true` in its place. With 2,000 components
and 3,000 plans to come, it takes about 0.1 s, or a few seconds if every plan stops every function.
These changes take turns, and `POST /plans` waits up to a second for them.

### When the record is full

Plans don't expire. At 100,000 outages on record, `POST /plans` gets 409 `too_many_outages`, even for a
breakdown. To make room, have an owner list the oldest plans with `GET /plans?end=` and a time in the
past, keep a copy of any that are wanted, and cancel those whose outages have all ended. A canceled plan's
stops no longer count against budgets, so keep those that are more recent than the longest `per_minutes`.

## How a plan is judged

Times are whole minutes in RFC 3339, and an outage doesn't include its `end`.

- A component is **stopped** during its own outages, and while any of its needs has failed.
- A need is met while `at_least` of its members are serving, or all of `of` if that's left out.
- A standby is called on while the members before it aren't enough. It serves once it has been both
  called on and running for its `switchover_minutes` without a break.
- An unmet need fails at once, unless it has `buffer_minutes`. Its queue then gains a minute of
  backlog for each unmet minute, and works one off in each met minute. The need fails while it's
  unmet and the queue is full.
- A running component is **degraded** while anything beneath it is stopped or a queue is catching up.
  It has **lost a backup** while a need with spares or standbys has a stopped member, either its own
  need or one in something running beneath it.
- A plan's **period** goes from its first outage's start to its last one's end. A function's
  **downtime** is its stopped minutes in that time, under this plan and all the recorded ones. For each
  function, the time is extended until its queues and switchovers have settled, and then to the whole
  of any stop that it cuts.
- A plan's **use** of a budget is the most minutes that the function is stopped in any stretch of
  `per_minutes` that has a minute of the plan's downtime, or 0 with no downtime. A stretch may begin at
  any minute, and every stop in it counts, earlier or later, ended or unavoidable.
- A plan **fails** if a critical function's downtime is over its allowance, or its use is over a budget's
  `minutes`, even if a recorded outage is the cause. A new plan also fails if it raises an earlier plan's
  downtime or use and leaves that over, unless the earlier one is unavoidable and fails already.

## The report

| Field | What it has |
|-|-|
| `verdict`, `period` | `passed` or `failed`, and the plan's period. |
| `breaches` | Each allowance or budget that's exceeded, with `earlier_plan` if that's in another plan. A budget's has the use as `downtime_minutes`, its `minutes` as `allowed_downtime_minutes`, `per_minutes`, and `during`: from the first stopped minute to the end of the last, in the earliest stretch that gives the use. |
| `judged_with` | The recorded plans that were close enough in time to matter, and then those around the stops that a budget counted. A long plan or a long queue can bring in distant ones. |
| `functions` | Every function, worst first, with `worst_state`, `stops_at`, `downtime_minutes`, `lost_backup`, `timeline` and `chains`. One with `budgets` lists them, each with `used_minutes`. |
| `further_failures` | Each `component` whose failure, from `fails_at` to the period's end, would stop a critical `function` for `added_minutes`. First come the risks that the plan creates, whose `added_minutes_without_plan` is 0, then those that it makes worse, whose `added_minutes` is greater than that, and then the rest. Each group is in order of `component` and then `function`. `fails_at` isn't always the worst time for it. They don't affect the verdict. |

A chain's `path` leads from an outage to the function, and `plans` says whose outage it is: `this`, or
an id. A step is stopped by an `outage`, `need_not_met`, `switching_over` or `queue_full`, or degraded by
`lost_backup`, `queueing` or `relies_on_degraded`. A chain may also begin at a queue that's `catching_up`.

### How long a report takes

A report comes whole or not at all. It gets 504 after 30 seconds, and 507 if it needs over 512 MB. With apps
on standby hosts, and queues from minutes to a day between them, these take:

| Components | 40 nightly restarts | A rolling restart of 500 outages |
|-|-|-|
| 220 | under 0.2 s | 0.2 s, for 20 MB |
| 840 | 0.2 s | 0.6 s, for 80 MB |
| 2,000 | under 1 s | 2 s, for 135 MB |

It's a few times longer if the queues only just outlast a restart. These can still run out:
- **Standbys for things that have queues beneath them,** as when hundreds of apps fail over to other
  apps. 500 outages take about 6 s among 630 such components. Among 2,000, 40 outages take about 13 s, and
  500 get 504.
- **Hundreds of critical functions that each need the last, and have a standby.** One outage takes about
  8 s with 300 of them, and gets 504 with 1,000.
- **Thousands of outages in one plan's period,** if they reach most functions. With 400 functions, 2,000
  outages give 290 MB in 2 s, and 4,000 get 507.

Several shorter plans help with the first and the last. `POST /plans` still gives the verdict, since it
doesn't look for chains or further failures.

One long plan slows every check and search during it. With 3,000 plans that each stop 400 functions with
budgets, a year's outage of a printer takes a search of 60 nights from 1 s to over 10 s. A search of 400
hours then gets 504, and the long plan's own report gets 507. Where each plan restarts just one server,
all three take under 2 s.

## Known limits

- **A queue empties whenever its need is met,** even while its own component is stopped. If a real queue
  can't, a plan that passes may stop a function for longer than its report says.
- **Past downtime can change,** because it's worked out afresh from today's dependencies and the outages
  on record. An owner who changes a need, as when replacing a server, can add or remove last week's
  minutes, and the reply doesn't say that a budget has been given any back. A budget also gets minutes
  back when an owner records a past outage that joins several switchovers into one.
- **A reused name gets its old outages back.** A removed component's past outages are ignored, but they
  stay on record, and count against budgets again if that name is stored again. Give a new server a new name.
- **Any engineer can hold up all work.** A breakdown may be recorded with an end that's a year away. If it
  stops a critical function for too long, every other plan in that time fails, even one for a printer that
  nothing needs. Its author or an owner can finish it.
- **A chain doesn't name the plan that filled a queue.** It names just the plans whose outages are under
  way. If a queue overflows sooner than you'd expect, look for an earlier plan in `judged_with`.
- **Weak tokens are accepted,** even of one letter, with only a warning in the log. Wrong guesses aren't
  slowed down. So use long random tokens, as the example does.

## What's proved and what's tested

**Proved,** of the functions behind a check, a search, a recording, a plan's report and the lists of plans:
- What's loaded for a judgment is exactly what's stored: every recorded plan, and every component with
  its needs, standbys, switchovers, buffers, allowance and budgets.
- A plan that's judged has each outage that was sent, with its times, and names only stored
  components. A component is taken down in just the minutes of the outages that name it.
- A component counts as stopped in exactly the minutes that "How a plan is judged" says. That includes
  a backlog left by an earlier outage, and each standby's own switchover. So it isn't stopped by a need
  that has a standby serving or room in its queue, and nothing stops in a minute with no outage.
- Over any stretch of time, a queue covers no more than its buffer plus a minute for each met minute.
- Backups that share a failed dependency all count as failed, however far down it is and whatever
  else they need, once any queues in between have filled.
- A recorded plan passes just when no critical function's downtime is over its allowance, and no use is
  over its budget. That's under **all** recorded outages, until queues and switchovers settle, and with
  the whole of any stop that's cut. So no stretch that has a minute of a passing plan's downtime is over
  a budget. Leaving out distant plans, or judging a page of them at once, changes no verdict.
- A new plan passes just when it's within those limits and harms no earlier plan, as described above. If
  it passes, every recorded plan that passed before still does, even an unavoidable one.
- If a new plan would leave a critical function running in a minute in which it's stopped without that
  plan, the first such minute is found, with such a function. Otherwise none is.
- An opening is one of the moves asked for, and passes as a new plan. Every smaller move fails. If there's
  no opening, every move that ends before the year 9999 fails.
- Given the data before and after a change, the plans that are found for `newly_failing` are just those
  on record that haven't ended, passed before and fail after.

**Proved of finishing a plan:** its outages stay exactly as they were up to the end of the current
minute, and nothing is left of them after that. Those that have begun keep their order, and the plan's
other fields don't change. So finishing, or canceling a plan that hasn't begun, changes no critical
function's stops in a minute that has.

**Proved of every route's change to the data,** by the server's clock, and checked as it runs too:
- Everything that's needed exists, with no cycle, and a component stays until its outages are over.
- Only an owner changes components, or records an unavoidable plan with an outage that's still to begin.
- A plan is edited only by finishing it, and only its author or an owner finishes or cancels it.
- Only an owner takes a minute of outage off the record once that minute has begun.

These rules take the program's word for who is calling. Whose token it is, whether they're an owner, and
the check for "its author or an owner" are only tested.

**Checked as it runs:**
- No new plan is saved unless it passes or is unavoidable. A plan that this check passes is proved to be
  within its limits and to harm no earlier plan. That the route refuses the others first is only tested.
- No engineer's new plan is saved if it erases a stop that has begun. With one that this check passes, each
  critical function is proved to be still stopped in every minute that it has lost so far. That the route
  gives the others 403 is only tested.
- The library's sort of the components is checked on every call to give each one once, after its needs.

**Where the proofs stop.** They don't cover a call that runs out of time or memory, and they take the
store's word for what it holds. These are only tested:
- That each route hands the stored data to the right function.
- That the plan which a route saves, or replies with, is the one that it judged, moved or finished.
- That a `PUT` keeps needs and budgets that it doesn't mention, and that no write ignores a body.
- That every error has a code and a message, and that a refused `PUT` changes nothing.
- Reading and writing JSON, which plans are on a page, and that valid input isn't refused.
- The rest of `newly_failing`: its order, that it's right for the moment when the change is saved, and that
  the change is still made when the list is given up.

**Only tested,** on random hospitals against a plain minute-by-minute version: each route's verdict
through the server, the plans, functions, minutes and `during` in `breaches`, `used_minutes`, that the
plans in `judged_with` account for those minutes, when a function is degraded or has lost a backup,
timelines, chains and further failures. That none of those failures is missed is tested by trying every
minute, and their order on random hospitals too. The rest of a report is tested by examples. Simulations
test crashes, retries and simultaneous requests. The scripts in test/ run the built server with the most
components, links and outages that it allows, with long histories, plans, reports, budgets and searches,
and with little memory. One of them holds reports on ordinary patching to 10 seconds. The one in slow/,
which is run by hand, finishes and cancels a plan just as the real clock's minute turns.
