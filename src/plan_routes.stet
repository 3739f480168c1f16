// The routes by which engineers check and record outage plans.
import error
import format { Flat }
import json { Json }
import time { Timestamp }
import server/http { Request, Response, SignedIn }
import server/verbs { Verbs }
import ./access
import ./batches
import ./body_json
import ./forecast { Forecast }
import ./judgments
import ./model { Model }
import ./new_plans { Decision }
import ./opening { Step, StepCount }
import ./plan { Recorded, all_outages }
import ./plan_json { PlanView, SentPlan, TimedOutage }
import ./reads
import ./refusals
import ./report { Report, Summary, Verdict }
import ./state { database, max_recorded_outages }
import ./verdict
import ./writes { Warning }

// Under a long budget, a plan is judged with years of others. Within the usual limits, a busy
// record could then keep a breakdown from being recorded, or an opening that was just found.
const judging_memory = 512 << 20
const recording = http.Options { cpu: 10s, memory: judging_memory }

pub fn add_routes(edit router: http.Router<Text>) {
  router.with(recording, group => group.write("POST /plans", record))
  router.with(writes.limits, group => {
    group.write("POST /plans/:id/finish", finish)
    group.write("DELETE /plans/:id", cancel)
  })

  // A report on hundreds of outages can take seconds, and should finish on a busy server too.
  router.with(http.Options { slow: :finish, memory: judging_memory }, group => {
    group.read("POST /checks", check_plan)
    group.read("POST /openings", find_opening)
    group.read("GET /plans", list)
    group.read("GET /plans/:id", show)
  })
}

fn check_plan(caller: SignedIn<Text>, request: Request, sent: SentPlan) -> Response {
  reads.respond(request, state => {
    model = state.model()
    plan = sent.to_plan(caller.id, model)
    report.full(model, plan, new_plans.decide(model, plan, state.recorded()).judgment)
  })
}

data Search is Json { plan: Flat<SentPlan>, step_minutes: Step, steps: StepCount }

data SearchResult is Json {
  found: Bool,
  moved_by_minutes: Int? = none,
  outages: List<TimedOutage>? = none,
}

fn find_opening(caller: SignedIn<Text>, request: Request, search: Search) -> Response {
  reads.respond(request, state => {
    model = state.model()
    plan = search.plan.value.to_plan(caller.id, model)
    match opening.find(model, plan, search.step_minutes, search.steps, state.recorded()) {
      some(first) => SearchResult {
        found: true,
        moved_by_minutes: first.moved_by,
        outages: plan_json.timed_outages(first.plan),
      }
      none => SearchResult { found: false }
    }
  })
}

data JudgedPlan is Json { plan: Flat<PlanView>, summary: Flat<Summary> }

// The plan is judged in the change that saves it, so nothing can be recorded in between.
fn record(caller: SignedIn<Text>, request: Request, sent: SentPlan) -> Response {
  writes.give_way()
  database.write(request, caller, (state, tx) => {
    (model, recorded) = (state.model(), state.recorded())
    plan = sent.to_plan(tx.user_id, model)
    if not access.may_submit(tx.role, plan, tx.now) { fail refusals.unavoidable_too_soon() }

    Decision { judgment, first_erased } = new_plans.decide(model, plan, recorded)
    if first_erased is some(stop) and not access.may_erase(tx.role, stop, tx.now) {
      fail refusals.stop_erased(stop.function)
    }

    if recorded.sum(other => other.plan.outages.size) + plan.outages.size > max_recorded_outages {
      fail refusals.too_many_outages()
    }

    summary = report.summary(plan, judgment)
    if not new_plans.may_record(plan, judgment) { return refusals.plan_fails(summary) }

    id = tx.new_id()
    state.plans.insert(id, plan)
    http.json_of(201, JudgedPlan { plan: Flat(plan_json.view(id, plan)), summary: Flat(summary) })
  })
}

type PageSize = Int where 1 <= it <= 200

// `start` and `end` keep the plans whose period overlaps them.
data Wanted is http.Query {
  start: Timestamp?,
  end: Timestamp?,
  cursor: Text = "",
  limit: PageSize = 50,
}

data ListedPlan is Json { plan: Flat<PlanView>, verdict: Verdict }
data Plans is Json { plans: List<ListedPlan>, next: Text? }

fn list(_: SignedIn<Text>, request: Request, wanted: Wanted) -> Response {
  start = wanted.start.map(at => plan_json.minute_in("start", at)) else Int.min_value()
  end = wanted.end.map(at => plan_json.minute_in("end", at)) else Int.max_value()
  reads.respond(request, state => {
    rows = state.plans.all_by(it => it.start).before(end)
    page = rows.page(wanted.cursor, wanted.limit, (id, plan) => {
      if plan.period().end > start { some(Recorded { id, plan }) } else { none }
    })

    Plans { plans: with_verdicts(page.items, state.model(), state.recorded()), next: page.next }
  })
}

fn with_verdicts(page: [Recorded], model: Model, recorded: [Recorded]) -> List<ListedPlan> {
  claim result.size == page.size
  claim every i, item in page { result[i].plan.value.id == item.id }
  claim every whole: Forecast {
    if whole.follows(model, all_outages(recorded)) {
      every i, item in page {
        (result[i].verdict is :passed) == verdict.allows(whole, model, item.plan.period())
      }
    }
  }

  passes = batches.which_pass(page, model, recorded)
  var plans = List<ListedPlan>()
  for i, item in page {
    view = plan_json.view(item.id, item.plan)
    plans.push(ListedPlan { plan: Flat(view), verdict: report.verdict_of(passes[i]) })
  }

  plans
}

data PlanReport is Json { plan: Flat<PlanView>, report: Flat<Report> }

// A verdict is never stored, since dependencies and other outages can change.
fn show(_: SignedIn<Text>, request: Request, id: Str) -> Response {
  reads.respond(request, state => {
    plan = error.found(state.plans.get(id))
    model = state.model()
    judgment = judgments.judge(model, plan, state.recorded_except(id))
    PlanReport {
      plan: Flat(plan_json.view(id, plan)),
      report: Flat(report.full(model, plan, judgment)),
    }
  })
}

data FinishedPlan is Json { plan: Flat<PlanView>, warning: Flat<Warning> }

// Less outage can still cost a plan its pass, as when it leaves that one a switchover of its own.
fn finish(caller: SignedIn<Text>, request: Request, id: Str, body: http.Body) -> Response {
  if not body_json.says_nothing(body) { fail refusals.finish_with_body() }
  writes.respond(
    request,
    caller,
    (state, user, role, now) => {
      plan = error.found(state.plans.get(id))
      if not access.may_manage(user, role, plan) { fail error.forbidden() }
      finished = plan.finished_at(now) else fail refusals.not_begun()
      state.plans.put(id, finished)
      finished
    },
    (finished, warning) => {
      http.json_of(200, FinishedPlan {
        plan: Flat(plan_json.view(id, finished)),
        warning: Flat(warning),
      })
    },
  )
}

fn cancel(caller: SignedIn<Text>, request: Request, id: Str, body: http.Body) -> Response {
  if not body_json.says_nothing(body) { fail refusals.cancel_with_body() }
  writes.respond(
    request,
    caller,
    (state, user, role, now) => {
      plan = error.found(state.plans.get(id))
      if not access.may_manage(user, role, plan) { fail error.forbidden() }
      if not access.may_cancel(role, plan, now) { fail refusals.cancel_too_late() }
      state.plans.remove(id)
    },
    (_, warning) => http.json_of(200, warning),
  )
}
