// Makes the changes that can cost a plan its pass, and names those plans in the reply.
//
// A change that runs out of time or memory is lost. So the plans are found beforehand, in a trial
// on a copy of the data, which can be given up. Its answer is used only if the data is still the
// same.
import cores
import error
import json { Json }
import semaphore
import tasks
import server/http { Request, Response, SignedIn }
import ./plan { Recorded }
import ./spoiled
import ./state { State, database }
import ./times { Interval }

const trial_time = 10s
const trial_memory = 512 << 20
const max_tries = 5
const out_of_date = 412  // It's never sent.

// These changes take turns, so that they don't put each other's trials out of date.
pub locked port Turn = semaphore.Semaphore

// For the routes that call `respond`, so that a trial meets its own limits before the request's. A
// `time_limit`, even the usual one, lifts the limit on a request's total CPU time.
pub const limits = http.Options { time_limit: 30s, memory: 4 * trial_memory }

pub data SpoiledPlan is Json { id: Text, title: Text, author: Text, period: Interval }

pub data Warning is Json { newly_failing: List<SpoiledPlan>? = none, plans_unchecked: Bool? = none }
  where (newly_failing is none) == (plans_unchecked == true)

const unchecked = Warning { plans_unchecked: true }

// Saves `change`, which is given the caller's name and role, and passes its result to `reply`.
pub fn respond<T: Copy + Owned>(
  request: Request,
  caller: SignedIn<Text>,
  change: pure fn(edit State, Str, Int) -> T fails error.Error,
  reply: pure fn(T, Warning) -> Response fails error.Error,
) -> Response {
  deadline = Clock.monotonic() + trial_time
  in_turn(() => {
    var tries = 0
    loop {
      trial = try_out(deadline, state => { _ = change(edit state, caller.id, caller.role) })
      tries += 1
      may_retry = tries < max_tries and Clock.monotonic() < deadline
      return database.write(request, caller, (state, tx) => {
        is_current = trial.is_current(state, tx.now)
        if may_retry and not is_current {
          tx.rollback()  // Otherwise the request couldn't write again.
          fail error.new(out_of_date)
        }

        warning = if is_current { trial.warning(tx.now) } else { unchecked }
        reply(change(edit state, tx.user_id, tx.role), warning)
      }) catch error.Error { status: writes.out_of_date, .. } {
        continue
      }
    }
  })
}

// A change whose turn doesn't come in time goes ahead without it.
fn in_turn(save: fn() -> Response fails error.Error) -> Response {
  semaphore.with_permit(Turn, trial_time, () => save()) catch tasks.CancelReason(_) { save() }
}

// Gives a trial a moment to finish, since a stream of other writes would put each one out of date.
pub fn give_way() {
  semaphore.with_permit(Turn, 1s, () => {}) catch tasks.CancelReason(_) {}
}

// The plans that a change would spoil, if it were made to this version of the data at this time.
// They're none if the change is refused, or if judging them takes too much time or memory.
data Trial { version: (Int, Int), now: Moment, plans: List<Recorded>? }

fn try_out(deadline: MonotonicTime, change: pure fn(edit State) fails error.Error) -> Trial {
  (before, now) = (database.state(), Clock.now())
  plans = tasks.limit_waits(deadline - Clock.monotonic(), () => {
    tasks.isolated(limits: tasks.Limits { memory: trial_memory }, () => cores.compute(() => {
      var after = copy before.value

      // allow(lost-edit): It's only a trial.
      change(edit after)
      spoiled.between(before.value, after, now)
    }))
  }) catch _ {
    none
  }

  Trial { version: before.version(), now, plans }
}

fn Trial.warning(self, now: Moment) -> Warning {
  plans = @plans else return unchecked
  Warning { newly_failing: plans.filter(each => not each.plan.has_ended(now)).map(view) }
}

// If the clock has been set back, a plan that the trial took as over may not be.
fn Trial.is_current(self, state: State, now: Moment) -> Bool {
  @version == state.version() and times.minute_at(@now) <= times.minute_at(now)
}

fn view(recorded: Recorded) -> SpoiledPlan {
  Recorded { id, plan } = recorded
  SpoiledPlan { id, title: plan.title, author: plan.author, period: times.interval(plan.period()) }
}
