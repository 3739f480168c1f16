// What an engineer is told about a plan.
import json { Json }
import ./plan { Plan }
import ./times { Interval }
import ./verdict { Breach, Judgment }

pub type Verdict = passed | failed

pub fn verdict_of(passes: Bool) -> Verdict {
  if passes { :passed } else { :failed }
}

pub data BreachView is Json {
  function: Text,
  downtime_minutes: Int,
  allowed_downtime_minutes: Int,
  earlier_plan: Text?,
}

pub data OtherPlan is Json { id: Text, title: Text }

pub data Summary is Json {
  verdict: Verdict,
  period: Interval,
  breaches: List<BreachView>,
  judged_with: List<OtherPlan>,
}

pub fn summary(plan: Plan, judgment: Judgment) -> Summary {
  claim (result.verdict is :passed) == judgment.passes()

  Summary {
    verdict: verdict_of(judgment.passes()),
    period: times.interval(plan.period()),
    breaches: judgment.breaches.map(breach_view),
    judged_with: judgment.others.map(other => OtherPlan { id: other.id, title: other.plan.title }),
  }
}

fn breach_view(breach: Breach) -> BreachView {
  BreachView {
    function: breach.function,
    downtime_minutes: breach.downtime,
    allowed_downtime_minutes: breach.allowed,
    earlier_plan: breach.earlier_plan,
  }
}
