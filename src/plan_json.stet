// A plan as the API sends and receives it.
import error
import json { Json }
import time { Timestamp }
import ./model { Model }
import ./plan { Outage, Plan, Title, max_outages }
import ./spans { Span }
import ./times

pub data TimedOutage is Json { component: Text, start: Timestamp, end: Timestamp }

pub type TimedOutages = List<TimedOutage>
  where 1 <= it.size <= max_outages, "must have 1 to 500 outages"

pub data SentPlan is Json { title: Title, unavoidable: Bool = false, outages: TimedOutages }

// Fails with 400 for an outage that couldn't be judged.
pub fn SentPlan.to_plan(self, author: Str, model: Model) -> Plan {
  claim if succeeds {
    result.author == author
      and result.is_unavoidable == @unavoidable
      and result.outages.size == @outages.size
      and every i, outage in result.outages {
        is_read_from(outage, @outages[i]) and model.has(outage.component)
      }
  }

  var outages = List<Outage>()
  for i, sent in @outages {
    field = "outages[{i}]"
    _ = error.check_field(
      "{field}.component",
      model.position(sent.component),
      "isn't a stored component",
    )
    start = minute_in("{field}.start", sent.start)
    end = minute_in("{field}.end", sent.end)
    if end <= start {
      fail error.with_field(error.bad_request("must be after its start"), "{field}.end")
    }

    outages.push(Outage { component: sent.component, span: Span { start, end } })
  }

  Plan { title: @title, author, is_unavoidable: @unavoidable, outages }
}

spec fn is_read_from(outage: Outage, sent: TimedOutage) -> Bool {
  outage.component == sent.component
    and sent.start.to_parts() == (outage.span.start * 60, 0)
    and sent.end.to_parts() == (outage.span.end * 60, 0)
}

pub fn minute_in(field: Str, at: Timestamp) -> Int {
  error.check_field(field, times.minute_of(at), "must be a whole minute in the years 1970 to 9998")
}

pub data PlanView is Json {
  id: Text,
  title: Text,
  author: Text,
  unavoidable: Bool,
  outages: List<TimedOutage>,
}

pub fn view(id: Str, plan: Plan) -> PlanView {
  outages = timed_outages(plan)
  PlanView { id, title: plan.title, author: plan.author, unavoidable: plan.is_unavoidable, outages }
}

pub fn timed_outages(plan: Plan) -> List<TimedOutage> {
  plan.outages.map(outage => TimedOutage {
    component: outage.component,
    start: times.timestamp(outage.span.start),
    end: times.timestamp(outage.span.end),
  })
}
