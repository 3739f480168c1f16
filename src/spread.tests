import random
import ./plan { Outage }
import ./samples { down }

test "whichever minute of a range a failure begins in, it keeps within the bounds" (seed: u64) {
  var rng = random.new(seed)
  model = Model(samples.random_hosted_components(edit rng))
  outages = List.filled_by(rng.below(8), _ => {
    Outage { component: "c{rng.below(5)}", span: samples.random_span(edit rng, rng.below(80)) }
  })

  (forecast, failing, first) = (Forecast(model, outages), rng.below(6), rng.below(60))
  starts = Span { start: first, end: first + 1 + rng.below(30) }
  baseline = Baseline(model, forecast, Span { start: 0, end: starts.end + rng.below(60) })
  later = List.filled_by(model.nodes.size - failing, i => Size(failing + i))
  spread = Spread(model, Reach { failing, affected: copy later[1..] })
  impact = spread.impact(baseline, starts)

  var added_by_first = List<Bool>()
  for start in starts.start..starts.end {
    failure = down(model.nodes[failing].name, start, baseline.period.end)
    stopped = Forecast(model, outages + [failure]).stopped
    alone = spread.impact(baseline, Span { start, end: start + 1 })
    for i, node in later {
      added = stopped[node].without(forecast.stopped[node])
      expect alone.added(baseline, node) == added
      expect added.without(impact.added(baseline, node)).is_empty()
      if start == first { added_by_first.push(not added.is_empty()) }
      if impact.is_steady(node) { expect added.is_empty() or added_by_first[i] }
    }
  }
}
