// Causal chains as the API shows them.
import json { Json }
import ./chains { Cause, Chain, Reason }
import ./judgments { Judgment }
import ./model { Model }
import ./plan { Plan }
import ./spans { Spans }
import ./timeline { Condition, Health }
import ./times { Interval }

pub data ChainView is Json {
  state: Condition,
  during: List<Interval>,
  plans: List<Text>,  // Whose outage it starts from: "this", or a recorded plan's id.
  path: List<LinkView>,
}

pub data LinkView is Json { component: Text, reason: Reason }

// What all of a report's chains are worked out from.
pub type Explainer {
  causes: List<List<Cause>>,
  outages: Map<Text, List<(Text, Spans)>>,  // For each component, the plans that take it down.
}

pub fn Explainer.new(model: Model, plan: Plan, judgment: Judgment, health: [Health]) -> Explainer {
  forecast = judgment.forecast
  causes = chains.causes_of_all(model, forecast.taken_down, forecast.stopped, health)
  var explainer = Explainer { causes, outages: Map() }
  explainer.add_outages("this", plan)
  for other in judgment.judged_with.near() { explainer.add_outages(other.id, other.plan) }

  explainer
}

fn Explainer.add_outages(edit self, id: Str, plan: Plan) {
  for component, outages in plan.outages.group_by(outage => outage.component) {
    @outages.get_or_insert(component, [])
      .push((id, Spans.of_all(outages.map(outage => outage.span))))
  }
}

// The chains behind a function's stops, and then those behind its being degraded, each by time.
pub fn Explainer.explain(self, model: Model, function: Size, health: Health) -> List<ChainView> {
  @views(model, function, health.stopped, :stopped)
    + @views(model, function, health.degraded, :degraded)
}

fn Explainer.views(
  self,
  model: Model,
  function: Size,
  minutes: Spans,
  state: Condition,
) -> List<ChainView> {
  found = chains.behind(function, minutes, @causes).sorted_by(chain => chain.minutes.all[0].start)
  found.map(chain => ChainView {
    state,
    during: times.intervals(chain.minutes),
    plans: @plans_behind(chain, model),
    path: chain.path.map(link => LinkView {
      component: model.nodes[link.node].name,
      reason: link.reason,
    }),
  })
}

fn Explainer.plans_behind(self, chain: Chain, model: Model) -> List<Text> {
  first = chain.path[0]
  if first.reason is not :outage { return [] }

  outages = @outages.get(model.nodes[first.node].name) else panic("an outage comes from a plan")
  outages.filter_map(((id, minutes)) => {
    if minutes.intersection(chain.minutes).is_empty() { none } else { some(copy id) }
  })
}
