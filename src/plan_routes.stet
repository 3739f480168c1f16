// The routes by which engineers check and record outage plans.
import error
import format { Flat }
import json { Json }
import server/http { Request, Response, SignedIn }
import server/verbs { Verbs }
import ./access
import ./plan_json { PlanView, SentPlan }
import ./report { Summary }
import ./state { database, max_recorded_outages }
import ./verdict

pub fn add_routes(edit router: http.Router<Text>) {
  router.read("POST /checks", check_plan)
  router.write("POST /plans", record)
  router.read("GET /plans/:id", show)
  router.write("DELETE /plans/:id", cancel)
}

fn check_plan(caller: SignedIn<Text>, request: Request, sent: SentPlan) -> Summary {
  database.read(request, state => {
    model = state.model()
    plan = sent.to_plan(caller.id, model)
    report.summary(plan, verdict.judge_new(model, plan, state.recorded()))
  })
}

data JudgedPlan is Json { plan: Flat<PlanView>, summary: Flat<Summary> }
data Refusal is Json { error: Text, message: Text, summary: Flat<Summary> }

// The plan is judged in the change that saves it, so nothing can be recorded in between.
fn record(caller: SignedIn<Text>, request: Request, sent: SentPlan) -> Response {
  database.write(request, caller, (state, tx) => {
    (model, recorded) = (state.model(), state.recorded())
    plan = sent.to_plan(tx.user_id, model)
    if recorded.sum(other => other.plan.outages.size) + plan.outages.size > max_recorded_outages {
      fail error.conflict(
        "At most {max_recorded_outages} outages may be on record. Delete some old plans.",
        code: "too_many_outages",
      )
    }

    judgment = verdict.judge_new(model, plan, recorded)
    summary = Flat(report.summary(plan, judgment))
    if not verdict.may_record(plan, judgment) {
      message = "A critical function would be stopped for too long."
      return http.json(409, json.encode(Refusal { error: "plan_fails", message, summary }))
    }

    id = tx.new_id()
    state.plans.insert(id, plan)
    http.json_of(201, JudgedPlan { plan: Flat(plan_json.view(id, plan)), summary })
  })
}

// A verdict is never stored, since dependencies and other outages can change.
fn show(_: SignedIn<Text>, request: Request, id: Str) -> JudgedPlan {
  database.read(request, state => {
    plan = error.found(state.plans.get(id))
    judgment = verdict.judge(state.model(), plan, state.recorded_except(id))
    JudgedPlan {
      plan: Flat(plan_json.view(id, plan)),
      summary: Flat(report.summary(plan, judgment)),
    }
  })
}

fn cancel(caller: SignedIn<Text>, request: Request, id: Str) -> Response {
  database.write(request, caller, (state, tx) => {
    plan = error.found(state.plans.get(id))
    if not access.may_cancel(tx.user_id, tx.role, plan.author) { fail error.forbidden() }
    state.plans.remove(id)
    http.empty(204)
  })
}
