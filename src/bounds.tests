import random { Rng }
import ./model { Model }
import ./samples
import ./stops

fn random_minutes(edit rng: Rng) -> Spans {
  Spans.of_all(List.filled_by(rng.below(4), _ => samples.random_span(edit rng, rng.below(20))))
}

fn failed(need: Need, stopped: [Bounds]) -> Bounds {
  unmet(need, member => stopped[member]).overflowing(need.buffer)
}

test "a need's failures are within its bounds, which are exact if its members' are" (seed: u64) {
  var rng = random.new(seed)
  model = Model(samples.random_tight_components(edit rng))
  stopped = model.nodes.map(_ => random_minutes(edit rng))
  loose = stopped.map(minutes => Bounds {
    surely: minutes.without(random_minutes(edit rng)),
    possibly: minutes.union(random_minutes(edit rng)),
  })

  for node in model.nodes {
    for need in node.needs {
      actual = stops.of_need(need, stopped).failed
      expect failed(need, stopped.map(Bounds.exactly)) == Bounds.exactly(actual)
      expect failed(need, loose).surely.without(actual).is_empty()
      expect actual.without(failed(need, loose).possibly).is_empty()
    }
  }
}

test "a queue overflows only where it could, whichever extra minutes are unmet" (seed: u64) {
  var rng = random.new(seed)
  (usual, capacity, length) = (random_minutes(edit rng), rng.below(25), 1 + rng.below(8))
  at_risk = could_overflow(usual, capacity, length)
  for start in -length..60 {
    more = usual.union(Spans.of(Span { start, end: start + length }))
    expect queue.run(more, capacity).overflowing.without(at_risk).is_empty()
  }

  expect could_overflow(usual, capacity, 0) == queue.run(usual, capacity).overflowing
}

test "a queue that just outlasts a restart and a switchover can't overflow" {
  restarts = Spans.of_all([Span { start: 0, end: 30 }, Span { start: 120, end: 150 }])
  expect could_overflow(restarts, 35, 5).is_empty()
  expect not could_overflow(restarts, 34, 5).is_empty()
}
