# Hospital Downtime Impact Check

Before restarting a server, hospital staff need to know whether laboratory results or label printing
will stop. This HTTP service tells them. System owners store what each hospital function needs, and an
engineer sends a plan of timed outages. The service replies with a verdict on the plan, and says which
functions stop, when and why, and which single further failure would stop something critical.

This page goes through [a first check](#a-first-check), and then has [the rules](#how-a-plan-is-judged),
[the routes](#routes), [the known limits](#known-limits) and
[what's proved and what's only tested](#whats-proved-and-whats-tested). NOTES.md has the finer rules.

## A first check

The examples need `stet`, `openssl`, `jq` and `curl` 7.82 or later. Run them in order, in one shell, from
the project's folder.

### Start the server

This makes a token for an owner named Olga and one for an engineer named Ed, starts the server, and waits
for it to answer.

```sh
stet build
OWNER=$(openssl rand -hex 16) ENGINEER=$(openssl rand -hex 16)
OWNER_TOKENS=olga:$OWNER ENGINEER_TOKENS=ed:$ENGINEER tmp/main &
api=127.0.0.1:8080
curl -s --retry 5 --retry-connrefused $api/healthz
```

Each of the two settings is a list of `name:token` pairs with commas between them, and no token may be in
both. An owner may do all that an engineer may. The server listens on `HOST` and `PORT` (127.0.0.1:8080),
and keeps its data in the folder `DATA` (data/). If it's called by a host name, list that in `HOSTS`.

### Store what the hospital needs

Each thing that's stored is a **component**. It's a `system` such as a server, a hospital `function`, or
a `critical_function`. Only a critical function can make a plan fail. Its **allowance**,
`allowed_downtime_minutes`, is how long it may be stopped during any one plan.

```sh
put() { curl -sS -X PUT $api/components/$1 -H "Authorization: Bearer $OWNER" --json "$2" | jq -c; }

for name in app-1 app-2 app-3 storage engine; do put $name '{"kind": "system"}'; done
for name in db-a db-b; do put $name '{"kind": "system", "needs": [{"of": ["storage"]}]}'; done
put labels '{"kind": "function", "needs": [{"of": ["engine"], "buffer_minutes": 20}]}'
put lab-results '{"kind": "critical_function", "allowed_downtime_minutes": 15, "needs": [
  {"of": ["app-1", "app-2", "app-3"], "at_least": 2},
  {"of": ["db-a"], "standbys": [{"name": "db-b", "switchover_minutes": 5}]}]}'
```

Labels need the interface engine, but have a **queue** that keeps them going for 20 minutes without it.
Lab results have two **needs**. One is for any two of three servers. The other is for `db-a`, whose
**standby** `db-b` takes over after a **switchover** of 5 minutes. Both databases are on the same storage.

### Check a plan

A **plan** is a title and a list of outages. This one takes `db-a` down for half an hour.

```sh
post() { curl -sS $api$1 -H "Authorization: Bearer $ENGINEER" --json "$2" | jq; }

plan='{"title": "Patch db-a", "outages": [
  {"component": "db-a", "start": "2030-03-02T02:00:00Z", "end": "2030-03-02T02:30:00Z"}]}'
post /checks "$plan"
```

The reply is the plan's **report**.

```json
{
  "verdict": "passed",
  "period": {"start": "2030-03-02T02:00:00Z", "end": "2030-03-02T02:30:00Z"},
  "breaches": [],
  "judged_with": [],
  "functions": [
    {
      "name": "lab-results", "kind": "critical_function", "worst_state": "stopped",
      "stops_at": "2030-03-02T02:00:00Z", "downtime_minutes": 5, "allowed_downtime_minutes": 15,
      "lost_backup": [{"start": "2030-03-02T02:05:00Z", "end": "2030-03-02T02:30:00Z"}],
      "timeline": [
        {"start": "2030-03-02T02:00:00Z", "end": "2030-03-02T02:05:00Z", "state": "stopped"},
        {"start": "2030-03-02T02:05:00Z", "end": "2030-03-02T02:30:00Z", "state": "degraded"}
      ],
      "chains": [
        {
          "state": "stopped",
          "during": [{"start": "2030-03-02T02:00:00Z", "end": "2030-03-02T02:05:00Z"}],
          "plans": ["this"],
          "path": [{"component": "db-a", "reason": "outage"},
                   {"component": "lab-results", "reason": "switching_over"}]
        },
        {
          "state": "degraded",
          "during": [{"start": "2030-03-02T02:05:00Z", "end": "2030-03-02T02:30:00Z"}],
          "plans": ["this"],
          "path": [{"component": "db-a", "reason": "outage"},
                   {"component": "lab-results", "reason": "lost_backup"}]
        }
      ]
    },
    {
      "name": "labels", "kind": "function", "worst_state": "working", "downtime_minutes": 0,
      "lost_backup": [],
      "timeline": [{"start": "2030-03-02T02:00:00Z", "end": "2030-03-02T02:30:00Z", "state": "working"}],
      "chains": []
    }
  ],
  "further_failures": [
    {"component": "db-b", "fails_at": "2030-03-02T02:00:00Z", "function": "lab-results",
     "stops_at": "2030-03-02T02:05:00Z", "added_minutes": 25, "added_minutes_without_plan": 0},
    {"component": "storage", "fails_at": "2030-03-02T02:00:00Z", "function": "lab-results",
     "stops_at": "2030-03-02T02:05:00Z", "added_minutes": 25, "added_minutes_without_plan": 30}
  ]
}
```

Read it from the top.
- The plan passed. No limit is exceeded, so `breaches` is empty, and `judged_with` shows that no other
  plan is on record near that time.
- Lab results stop at 02:00 for 5 of their allowed 15 minutes. They then run degraded, with no backup,
  until 02:30. Labels aren't affected.
- Each **chain** gives a cause. The first says that this plan's outage of `db-a` stops lab results while
  they switch over.
- Each **further failure** is one more thing that could go wrong meanwhile. If `db-b` failed, lab results
  would lose 25 more minutes, and without the plan they'd lose none, so the plan creates that risk. A
  failure of `storage` would stop them with or without the plan.

### Record it

A check saves nothing. To have everyone else's plans judged together with this one, record it.

```sh
post /plans "$plan"
```

## How a plan is judged

Times are whole minutes in RFC 3339. They may be sent in any zone, and come back in UTC. An outage doesn't
include its `end`. It has **begun** if it starts in or before the current minute.

### What stops

A component is **stopped** during its own outages, and while any of its needs has failed. A need is met
while `at_least` of its members are serving, or all of `of` if that's left out.

A standby is called on while the members before it aren't enough. It serves once it has been both called
on and running for its `switchover_minutes` without a break.

An unmet need fails at once, unless it has `buffer_minutes`. Its queue then gains a minute of backlog for
each unmet minute, and works one off in each met minute. The need fails while it's unmet and the queue is
full.

A running component is **degraded** while anything beneath it is stopped or a queue is catching up. It has
**lost a backup** while a need with spares or standbys has a stopped member, whether that's its own need
or one in something running beneath it.

### What's counted

A plan's **period** goes from its first outage's start to its last one's end. A function's **downtime** is
its stopped minutes in that time, under this plan and all the recorded ones. For each function, the time
is extended until its queues have emptied and its switchovers are done, which is called settling, and then
to the whole of any stop that it cuts.

The allowance is per plan. So with 15 minutes allowed, four plans a minute apart can stop a function for
60 minutes in 63. To limit downtime by the hour or the month, give a critical function up to four
**budgets**. Each has its own `per_minutes`, of at most 525,600, and fewer `minutes` than that. These
wristbands may be stopped for 10 minutes in any hour, and 45 in any 30 days.

```sh
put wristbands '{"kind": "critical_function", "needs": [{"of": ["engine"]}], "budgets": [
  {"minutes": 10, "per_minutes": 60}, {"minutes": 45, "per_minutes": 43200}]}'
```

A plan's **use** of a budget is the most minutes that the function is stopped in any stretch of
`per_minutes` that has a minute of the plan's downtime, or 0 with no downtime. A stretch may begin at any
minute. Every stop in it counts, whichever plan it comes from, and even if that plan has ended.

### What passes

A plan **fails** if a critical function's downtime is over its allowance, or its use is over a budget's
`minutes`, even if a recorded outage is the cause. Each such excess is a **breach**.

A plan that fails can't be recorded, unless it's marked **unavoidable**. That's for outages that happen
whatever the verdict, such as a breakdown. They count against other plans just as any outages do.

A new plan also fails if it harms an earlier one, by raising that plan's downtime or use and leaving it
over a limit. The exception is an earlier plan that's unavoidable and fails already.

## Routes

| Route | Who may call it | What it does |
|-|-|-|
| `PUT /components/:name` | an owner | Stores or replaces a component. |
| `DELETE /components/:name` | an owner | Removes a component. |
| `GET /components`, `GET /components/:name` | any token | Shows components. |
| `POST /checks` | any token | Gives a plan's report. |
| `POST /openings` | any token | Finds how much later a plan would pass. |
| `POST /plans` | any token | Records a plan. |
| `GET /plans`, `GET /plans/:id` | any token | Shows recorded plans. |
| `POST /plans/:id/finish` | its author, or an owner | Ends a plan early. |
| `DELETE /plans/:id` | its author, or an owner | Cancels a plan. |
| `GET /healthz` | anyone | Says that the server is up. |

### Storing and removing components

Store what a component needs before the component itself. Dependencies can't form a cycle, so describe
systems that need each other as one component. Any component may have a `description`, and a critical
function has to have an allowance, budgets or both. The reply is the component, with the plans that the
change has [spoiled](#when-a-change-spoils-a-plan).

A `PUT` replaces the whole component. If the stored one has `needs` or `budgets`, a body that leaves those
out gets 400. Send them again, or send `[]` to remove them. The body may have the path's `name`, so what a
`GET` gave can be sent back.

A component can't be removed while another needs it, or while it has a recorded outage that isn't over.

### Recording and listing plans

`POST /plans` records a plan that passes, and replies 201 with the plan and its `id`. It refuses one that
fails with 409 `plan_fails`. Both replies have the report's `verdict`, `period`, `breaches` and
`judged_with`. A plan with `"unavoidable": true` is recorded whatever its verdict.

Two kinds of plan need an owner, and an engineer who sends one gets 403 `owner_needed`, whatever the
verdict. One is an unavoidable plan with an outage that hasn't begun. The other would leave a critical
function no longer stopped in a minute that has begun, as when a past outage joins or moves switchovers.

A verdict is worked out each time that it's asked for. `GET /plans/:id` returns a recorded plan with its
report as things stand now. `GET /plans` lists plans by their starts, with their verdicts now, so look
there after a breakdown. It takes `start`, `end`, `limit`, and the last page's `next` as `cursor`.

### Finding an opening

An **opening** is a time at which a plan would pass. This asks for the first night on which `db-b` can be
patched. The answer is 1,440 minutes later, since `db-a` is now recorded as down on the first night.

```sh
post /openings '{"title": "Patch db-b", "step_minutes": 1440, "steps": 60, "outages": [
  {"component": "db-b", "start": "2030-03-02T02:00:00Z", "end": "2030-03-02T02:30:00Z"}]}'
```

A search tries the plan as sent, and then moved later by `step_minutes` (1 to 525,600) at a time, up to
`steps` (1 to 400) times. It leaves out moves beyond the year 9998. For the first that `POST /checks` would
pass, it replies with `"found": true`, `moved_by_minutes` and the moved `outages`. If none would, it
replies `{"found": false}`. A search that runs out of time or memory gets an error. Nothing is saved or
reserved.

### Finishing and canceling

If the work ends early, **finish** the plan, so that the rest of its time is free for others. This records
that the engine has just broken down for four hours, and then that it's mended.

```sh
breakdown=$(jq -n '(now / 60 | floor * 60) as $start | {
  title: "Engine failed", unavoidable: true,
  outages: [{component: "engine", start: ($start | todate), "end": ($start + 4 * 3600 | todate)}]}')
id=$(post /plans "$breakdown" | jq -r .id)
post /plans/$id/finish '{}'
```

A plan can only be finished now. The outages that have begun end when the current minute does, unless they
ended sooner, and the others are canceled. The reply has the plan's `id`, `title`, `author` and
`unavoidable` as they were, and the `outages` that are left, in their order. Every answer then uses the
shortened plan. A plan can be finished whatever its verdict, and one with nothing to cut stays as it is.
If no outage has begun, the reply is 409 `not_begun`. There's no other way to edit a plan.

To take a whole plan off the record, **cancel** it with `DELETE /plans/:id`, which replies 200. Once any of
its outages has begun, only an owner may do that, even if it was recorded by mistake. An engineer who
wrote it gets 403 `owner_needed`.

### When a change spoils a plan

A plan is canceled or finished, or a component changed, even if other plans then fail. That can happen
with less outage too, as when a later plan counted on a standby having taken over. So those three replies
have `newly_failing`. It lists each plan that passed just before, fails just after and hasn't ended, with
its `id`, `title`, `author` and `period`, in the order of `GET /plans`. Their authors aren't notified, so
tell them.

If the list can't be worked out within 10 seconds and 512 MB, or other writes keep overtaking it, the
change is still made, and the reply has `"plans_unchecked": true` in its place. Look through `GET /plans`
after that. These changes take turns, and `POST /plans` waits up to a second for them.

### When the record is full

Plans don't expire. At 100,000 outages on record, `POST /plans` gets 409 `too_many_outages`, even for a
breakdown. To make room, have an owner list the oldest plans with `GET /plans?end=` and a time in the
past, keep a copy of any that are wanted, and cancel those whose outages have all ended. A canceled plan's
stops no longer count against budgets, so keep those that are more recent than the longest `per_minutes`.

### Errors and retries

An error is `{"error": code, "message": sentence}`, and neither is empty. One for a field that appears
twice also has that field's path as `field`, such as `needs[0].of`. Finishing and the two `DELETE`s take no
body, and any but an empty one or `{}` gets 400.

To retry a write safely, give it an `idempotency-key` header. A repeat with the same key gets the first
reply. If that was over 1 MB, as when a plan is judged with thousands of others or a change spoils
thousands, it gets 409 `already_done`, which means that the write was saved. Each caller has their own
keys, and one who reuses a key for a different request gets 409 `key_reused`.

## The report in full

The `verdict` is `passed` or `failed`, and `period` is the plan's period.

`breaches` has each allowance or budget that's exceeded, with `earlier_plan` if that's in another plan. A
budget's breach gives the use as `downtime_minutes` and the budget's minutes as `allowed_downtime_minutes`.
It also has `per_minutes`, and a `during` that goes from the first stopped minute to the end of the last,
in the earliest stretch that gives the use.

`judged_with` lists the recorded plans that were close enough in time to matter, and then those around the
stops that a budget counted. A long plan or a long queue can bring in distant ones.

`functions` has every function, worst first, with the fields that the example shows. One that doesn't
stop has no `stops_at`. One with `budgets` lists them, each with the plan's use as `used_minutes`.

A chain's `path` leads from an outage to the function, and its `plans` says whose outage that is, as `this`
or an id. A step is stopped by an `outage`, `need_not_met`, `switching_over` or `queue_full`, or degraded by
`lost_backup`, `queueing` or `relies_on_degraded`. A chain may also begin at a queue that's `catching_up`,
and then it names no plan.

`further_failures` has each `component` whose failure, from `fails_at` to the period's end, would stop a
critical `function` for `added_minutes` more. They don't affect the verdict. `fails_at` isn't always the
worst time, so the same failure in another minute may add more.

The risks that the plan creates come first, and their `added_minutes_without_plan` is 0. Next come those
that it makes worse, whose `added_minutes` is greater than that, and then the rest. Each group is in order
of `component` and then `function`.

## How long it takes

With 2,000 components, 3,000 short plans in a year and 30-day budgets on 400 functions, a check takes 0.1
to 1.5 s and a search of 60 nights up to about 2 s, even if every plan stops every function. With as many
components and plans to come, `newly_failing` takes about 0.1 s, or a few seconds if every plan stops every
function.

A report comes whole or not at all. It gets 504 after 30 seconds, and 507 if it needs over 512 MB. With apps
on standby hosts, and queues from minutes to a day between them, these take:

| Components | 40 nightly restarts | A rolling restart of 500 outages |
|-|-|-|
| 220 | under 0.2 s | 0.2 s, for 20 MB |
| 840 | 0.2 s | 0.6 s, for 80 MB |
| 2,000 | under 1 s | 2 s, for 135 MB |

It's a few times longer if the queues only just outlast a restart. These can still run out:
- **Standbys for things that have queues beneath them,** as when hundreds of apps fail over to other
  apps. 500 outages take about 6 s among 630 such components. Among 2,000, 40 outages take about 13 s, and
  500 get 504.
- **Hundreds of critical functions that each need the last, and have a standby.** One outage takes about
  8 s with 300 of them, and gets 504 with 1,000.
- **Thousands of outages in one plan's period,** if they reach most functions. With 400 functions, 2,000
  outages give 290 MB in 2 s, and 4,000 get 507.

Several shorter plans help with the first and the last. `POST /plans` still gives the verdict, since it
doesn't look for chains or further failures.

One long plan slows every check and search during it. With 3,000 plans that each stop 400 functions with
budgets, a year's outage of a printer takes a search of 60 nights from 1 s to over 10 s. A search of 400
hours then gets 504, and the long plan's own report gets 507. Where each plan restarts just one server,
all three take under 2 s.

## Known limits

- **A queue empties whenever its need is met,** even while its own component is stopped. If a real queue
  can't, a plan that passes may stop a function for longer than its report says.
- **Past downtime can change,** because it's worked out afresh from today's dependencies and the outages
  on record. An owner who changes a need, as when replacing a server, can add or remove last week's
  minutes, and the reply doesn't say that a budget has been given any back. A budget also gets minutes
  back when an owner records a past outage that joins several switchovers into one.
- **A reused name gets its old outages back.** A removed component's past outages are ignored, but they
  stay on record, and count against budgets again if that name is stored again. Give a new server a new name.
- **Any engineer can hold up all work.** A breakdown may be recorded with an end that's a year away. If it
  keeps a critical function stopped, every other plan in that time fails, even one for a printer that
  nothing needs. Its author or an owner can finish it.
- **A chain doesn't name the plan that filled a queue.** It names just the plans whose outages are under
  way. If a queue overflows sooner than you'd expect, look for an earlier plan in `judged_with`.
- **Weak tokens are accepted,** even of one letter, with only a warning in the log. Wrong guesses aren't
  slowed down. So use long random tokens, as the example does.

## What's proved and what's tested

A proof covers every hospital and every plan, while a test covers just those that it tries.

**The working out of a verdict is proved.** If a plan passes, then lab results and every other critical
function stay within their allowed minutes and budgets during it, with every outage on record counted. If a
failed storage array stops two databases, neither counts as the other's backup. A standby covers nothing
until it has switched over, and a queue covers no more than its minutes in a row. A new plan that passes
never costs a colleague's plan its pass.

**The explanation around the verdict is only tested.** That's the timelines, lost backups, chains and
further failures. Reading a request, telling an owner from an engineer, writing the reply and keeping the
data through a crash are also only tested.

Nothing can check that the stored dependencies match the real hospital. If a need or an outage isn't on
record, no verdict takes it into account.

### What's proved

These are proved of the code behind a check, a search, a recording, a plan's report and the lists of plans:
- What's loaded for a judgment is exactly what's stored: every recorded plan, and every component with
  its needs, standbys, switchovers, buffers, allowance and budgets.
- A plan that's judged has each outage that was sent, with its times, and names only stored
  components. A component is taken down in just the minutes of the outages that name it.
- A component counts as stopped in exactly the minutes that "How a plan is judged" says. That includes
  a backlog left by an earlier outage, and each standby's own switchover. So it isn't stopped by a need
  that has a standby serving or room in its queue, and nothing stops in a minute with no outage.
- Over any stretch of time, a queue covers no more than its buffer plus a minute for each met minute.
- Backups that share a failed dependency all count as failed, however far down it is and whatever
  else they need, once any queues in between have filled.
- A recorded plan passes just when no critical function's downtime is over its allowance, and no use is
  over its budget. That's under **all** recorded outages, until queues and switchovers settle, and with
  the whole of any stop that's cut. So no stretch that has a minute of a passing plan's downtime is over
  a budget. Leaving out distant plans, or judging a page of them at once, changes no verdict.
- A new plan passes just when it's within those limits and harms no earlier plan, as described above. If
  it passes, every recorded plan that passed before still does, even an unavoidable one.
- If a new plan would leave a critical function running in a minute in which it's stopped without that
  plan, the first such minute is found, with such a function. Otherwise none is.
- An opening is one of the moves asked for, and passes as a new plan. Every smaller move fails. If there's
  no opening, every move that ends before the year 9999 fails.
- Given the data before and after a change, the plans that are found for `newly_failing` are just those
  on record that haven't ended, passed before and fail after.

Finishing a plan is proved to leave its outages exactly as they were up to the end of the current
minute, and nothing of them after that. Those that have begun keep their order, and the plan's
other fields don't change. So finishing, or canceling a plan that hasn't begun, changes no critical
function's stops in a minute that has.

These are proved of every route's change to the data, by the server's clock, and checked as it runs too:
- Everything that's needed exists, with no cycle, and a component stays until its outages are over.
- Only an owner changes components, or records an unavoidable plan with an outage that's still to begin.
- A plan is edited only by finishing it, and only its author or an owner finishes or cancels it.
- Only an owner takes a minute of outage off the record once that minute has begun.

These rules take the program's word for who is calling. Whose token it is, whether they're an owner, and
the check for "its author or an owner" are only tested.

### What's checked as it runs

- No new plan is saved unless it passes or is unavoidable. A plan that this check passes is proved to be
  within its limits and to harm no earlier plan. That the route refuses the others first is only tested.
- No engineer's new plan is saved if it erases a stop that has begun. With one that this check passes, each
  critical function is proved to be still stopped in every minute that it has lost so far. That the route
  gives the others 403 is only tested.
- The library's sort of the components is checked on every call to give each one once, after its needs.

### What's only tested

The proofs don't cover a call that runs out of time or memory, and they take the
store's word for what it holds. These are only tested:
- That each route hands the stored data to the right function.
- That the plan which a route saves, or replies with, is the one that it judged, moved or finished.
- That a `PUT` keeps needs and budgets that it doesn't mention, and that no write ignores a body.
- That every error has a code and a message, and that a refused `PUT` changes nothing.
- Reading and writing JSON, which plans are on a page, and that valid input isn't refused.
- The rest of `newly_failing`: its order, that it's right for the moment when the change is saved, and that
  the change is still made when the list is given up.

Tests compare the program with a plain minute-by-minute version of the rules, on random hospitals. That
covers each route's verdict through the server, the plans, functions, minutes and `during` in `breaches`,
`used_minutes`, and that the plans in `judged_with` account for those minutes. It also covers when a
function is degraded or has lost a backup, timelines, chains and further failures. That none of those
failures is missed is tested by trying every minute, and their order is tested on random hospitals too.
The rest of a report is tested by examples.

Simulations test crashes, retries and simultaneous requests. The scripts in test/ run the built server
with the most components, links and outages that it allows, with long histories, plans, reports, budgets
and searches, and with little memory. One of them holds reports on ordinary patching to 10 seconds. The
one in slow/, which is run by hand, finishes and cancels a plan just as the real clock's minute turns.

To run the proofs and the tests, use `stet prove --thorough` and `stet test --thorough --scripts`.
AGENTS.md says where things are in the code.
