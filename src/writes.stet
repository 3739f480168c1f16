// Makes the changes that can cost a plan its pass, and names those plans in the reply.
//
// A change that runs out of time or memory is lost. So the plans are found beforehand, in a trial
// on a copy of the data, which can be given up. Its answer is used only if the data is still the
// same.
import cores
import error
import json { Json }
import tasks
import server/http { Request, Response, SignedIn }
import ./plan { Recorded }
import ./spoiled
import ./state { State, database }
import ./times { Interval }

const trial_time = 10s
const trial_memory = 512 << 20

// For the routes that call `respond`, so that a trial meets its own limits before the request's. A
// `time_limit`, even the usual one, lifts the limit on a request's total CPU time.
pub const limits = http.Options { time_limit: 30s, memory: 4 * trial_memory }

pub data SpoiledPlan is Json { id: Text, title: Text, author: Text, period: Interval }

pub data Warning is Json { newly_failing: List<SpoiledPlan>? = none, plans_unchecked: Bool? = none }
  where (newly_failing is none) == (plans_unchecked == true)

// Saves `change`, which is given the caller's name and role, and passes its result to `reply`.
pub fn respond<T: Copy + Owned>(
  request: Request,
  caller: SignedIn<Text>,
  change: pure fn(edit State, Str, Int) -> T fails error.Error,
  reply: pure fn(T, Warning) -> Response fails error.Error,
) -> Response {
  trial = tasks.limit_waits(trial_time, () => try_out(state => {
    _ = change(edit state, caller.id, caller.role)
  }))

  database.write(request, caller, (state, tx) => {
    warning = warning_from(trial, state, tx.now)
    reply(change(edit state, tx.user_id, tx.role), warning)
  })
}

// The plans that a change would spoil, if it were made to this version of the data at this time.
data Trial { version: (Int, Int), now: Moment, plans: List<Recorded> }

// Returns none if the change is refused, or judging it takes too much.
fn try_out(change: pure fn(edit State) fails error.Error) -> Trial? {
  (before, now) = (database.state(), Clock.now())
  plans = tasks.isolated(limits: tasks.Limits { memory: trial_memory }, () => cores.compute(() => {
    var after = copy before.value

    // allow(lost-edit): It's only a trial.
    change(edit after)
    spoiled.between(before.value, after, now)
  })) catch _ {
    return none
  }

  Trial { version: before.version(), now, plans: try plans }
}

// `state` is the data just before the change.
fn warning_from(trial: Trial?, state: State, now: Moment) -> Warning {
  some(found) = trial else return Warning { plans_unchecked: true }
  if not found.is_current(state, now) { return Warning { plans_unchecked: true } }

  Warning { newly_failing: found.plans.filter(each => not each.plan.has_ended(now)).map(view) }
}

// If the clock has been set back, a plan that the trial took as over may not be.
fn Trial.is_current(self, state: State, now: Moment) -> Bool {
  @version == state.version() and times.minute_at(@now) <= times.minute_at(now)
}

fn view(recorded: Recorded) -> SpoiledPlan {
  Recorded { id, plan } = recorded
  SpoiledPlan { id, title: plan.title, author: plan.author, period: times.interval(plan.period()) }
}
