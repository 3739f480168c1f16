// The routes by which engineers check and record outage plans.
import server/http { Request, SignedIn }
import server/verbs { Verbs }
import ./plan_json { SentPlan }
import ./report { Summary }
import ./state { database }
import ./verdict

pub fn add_routes(edit router: http.Router<Text>) { router.read("POST /checks", check_plan) }

fn check_plan(caller: SignedIn<Text>, request: Request, sent: SentPlan) -> Summary {
  database.read(request, state => {
    model = state.model()
    plan = sent.to_plan(caller.id, model)
    report.summary(plan, verdict.judge(model, plan, []))
  })
}
