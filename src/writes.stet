// Makes the changes that can cost a plan its pass, and names those plans in the reply.
//
// A change that runs out of time or memory is lost. So the reply is written beforehand, in a trial
// on a copy of the data, which can be given up. It's sent only if the data is still the same.
import cores
import error
import json { Json }
import semaphore
import tasks
import server/http { Request, Response, SignedIn }
import ./plan { Recorded }
import ./spans { Span }
import ./spoiled
import ./state { State, database }
import ./times { Interval }

const trial_time = 10s
const trial_memory = 512 << 20
const max_tries = 5
const out_of_date = 412  // It's never sent.

// These changes take turns, so that they don't put each other's trials out of date.
pub locked port Turn = semaphore.Semaphore

// For the routes that call `respond`, so that a trial meets its own limits before the request's. A
// `time_limit`, even the usual one, lifts the limit on a request's total CPU time.
pub const limits = http.Options { time_limit: 30s, memory: 2 * trial_memory }

pub data SpoiledPlan is Json { id: Text, title: Text, author: Text, period: Interval }

pub data Warning is Json { newly_failing: List<SpoiledPlan>? = none, plans_unchecked: Bool? = none }
  where (newly_failing is none) == (plans_unchecked == true)

// The response is shared, so that a long one isn't copied during the change.
data Trial<T> { outcome: T, response: Response, right_during: Span }

// Saves `change`, which is given the caller's name and role and the time, and passes its result to
// `reply`. If what it saves depends on the time, its result has to show that.
pub fn respond<T: Copy + Equal + Owned>(
  request: Request,
  caller: SignedIn<Text>,
  change: pure fn(edit State, Str, Int, Moment) -> T fails error.Error,
  reply: pure fn(T, Warning) -> Response fails error.Error,
) -> Response {
  deadline = Clock.monotonic() + trial_time
  in_turn(() => {
    var tries = 0
    loop {
      (before, now) = (database.state(), Clock.now())
      trial = within_limits(deadline, () => {
        var after = copy before.value

        // allow(lost-edit): It's only a trial.
        outcome = change(edit after, caller.id, caller.role, now)
        named = spoiled.between(before.value, after, now)
        response = reply(outcome, Warning { newly_failing: named.map(view) })
        Trial { outcome, response: response.shared(), right_during: until_one_ends(named, now) }
      })

      tries += 1
      may_retry = tries < max_tries and Clock.monotonic() < deadline
      return database.write(request, caller, (state, tx) => {
        was_overtaken = state.version() != before.version()
        outcome = change(edit state, tx.user_id, tx.role, tx.now)
        is_stale = was_overtaken or is_too_old(trial, now, outcome, tx.now)
        if may_retry and is_stale {
          tx.rollback()  // Otherwise the request couldn't write again.
          fail error.new(out_of_date)
        }

        if trial is some(finished) and not is_stale { return finished.response }
        reply(outcome, Warning { plans_unchecked: true })
      }) catch error.Error { status: writes.out_of_date, .. } {
        continue
      }
    }
  })
}

// Whether the time that has passed calls for another trial, given the change's `outcome` now.
fn is_too_old<T: Equal>(trial: Trial<T>?, tried_at: Moment, outcome: T, now: Moment) -> Bool {
  minute = times.minute_at(now)
  match trial {
    some(finished) => finished.outcome != outcome or not finished.right_during.has(minute)
    none => minute != times.minute_at(tried_at)  // It may have been refused as too early.
  }
}

// A change whose turn doesn't come in time goes ahead without it.
fn in_turn(save: fn() -> Response fails error.Error) -> Response {
  semaphore.with_permit(Turn, trial_time, () => save()) catch tasks.CancelReason(_) { save() }
}

// Gives a trial a moment to finish, since a stream of other writes would put each one out of date.
pub fn give_way() {
  semaphore.with_permit(Turn, 1s, () => {}) catch tasks.CancelReason(_) {}
}

// Returns none if the change is refused, or if the trial takes too much time or memory.
fn within_limits<T: Copy + Owned>(
  deadline: MonotonicTime,
  try_out: pure fn() -> Trial<T> fails error.Error,
) -> Trial<T>? {
  tasks.limit_waits(deadline - Clock.monotonic(), () => {
    tasks.isolated(limits: tasks.Limits { memory: trial_memory }, () => cores.compute(try_out))
  }) catch _ {
    none
  }
}

// The minutes from now until the first of these plans ends. None of them has ended yet.
fn until_one_ends(plans: [Recorded], now: Moment) -> Span {
  end = plans.map(each => each.plan.period().end).min() else Int.max_value()
  Span { start: times.minute_at(now), end }
}

fn view(recorded: Recorded) -> SpoiledPlan {
  Recorded { id, plan } = recorded
  SpoiledPlan { id, title: plan.title, author: plan.author, period: times.interval(plan.period()) }
}
