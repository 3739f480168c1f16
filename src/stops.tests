import random
import ./plain
import ./samples { lab_needing, model_of }
import ./spans { Span }

fn stops_of(name: Str, model: Model, outages: [(Text, Span)]) -> List<Span> {
  var taken_down = List.filled(model.nodes.size, Spans.empty())
  for (down, span) in outages {
    at = model.position(down) else panic("the test names a component")
    taken_down[at] = taken_down[at].union(Spans.of(span))
  }

  of_all(model, taken_down)[model.position(name) else panic("the test names a component")].all
}

fn span(start: Int, end: Int) -> Span { Span { start, end } }

test "any two of three servers are enough" {
  model = lab_needing(`{"of":["a","b","c"],"at_least":2}`)
  expect stops_of("lab", model, [("a", span(0, 30)), ("b", span(30, 60))]) == []
  expect stops_of("lab", model, [("a", span(0, 30)), ("c", span(20, 60))]) == [span(20, 30)]
}

test "two backups that share a failed dependency both fail" {
  for need in [
    `{"of":["a","b"],"at_least":1}`,
    `{"of":["a"],"standbys":[{"name":"b","switchover_minutes":0}]}`,
    `{"of":["c"],"standbys":[{"name":"a","switchover_minutes":0},{"name":"b","switchover_minutes":0}]}`,
  ] {
    outages: List<(Text, Span)> = [("storage", span(10, 20)), ("c", span(0, 30))]
    expect stops_of("lab", lab_needing(need), outages) == [span(10, 20)]
  }
}

test "backups fail together though what they share is one of several needs, or further down" {
  model = model_of(
    `{"power":{"kind":"system"},"host-1":{"kind":"system"},"host-2":{"kind":"system"},`
      + `"storage":{"kind":"system","needs":[{"of":["power"],"buffer_minutes":3}]},`
      + `"a":{"kind":"system","needs":[{"of":["host-1","storage"]}]},`
      + `"b":{"kind":"system","needs":[{"of":["host-2","storage"]}]},`
      + `"lab":{"kind":"function","needs":[`
      + `{"of":["a"],"standbys":[{"name":"b","switchover_minutes":0}]}]}}`
  )

  expect stops_of("lab", model, [("host-1", span(10, 20))]) == []
  expect stops_of("lab", model, [("storage", span(10, 20))]) == [span(10, 20)]
  expect stops_of("lab", model, [("power", span(10, 20))]) == [span(13, 20)]
}

test "a standby takes over after its delay, and starts again if it's interrupted" {
  model = lab_needing(`{"of":["a"],"standbys":[{"name":"c","switchover_minutes":5}]}`)
  expect stops_of("lab", model, [("a", span(0, 30))]) == [span(0, 5)]
  expect stops_of("lab", model, [("a", span(0, 3))]) == [span(0, 3)]
  expect stops_of("lab", model, [("c", span(0, 30))]) == []
  expect stops_of("lab", model, [("a", span(0, 30)), ("c", span(10, 12))])
    == [span(0, 5), span(10, 17)]
}

test "a second standby's switchover starts only when it's called on" {
  model = lab_needing(
    `{"of":["a"],"standbys":[{"name":"b","switchover_minutes":2},{"name":"c","switchover_minutes":5}]}`
  )

  expect stops_of("lab", model, [("a", span(0, 60)), ("b", span(30, 60))])
    == [span(0, 2), span(30, 35)]
  expect stops_of("lab", model, [("a", span(0, 60)), ("b", span(0, 60))]) == [span(0, 5)]
}

test "a queue covers its minutes, and needs as long again to empty" {
  model = lab_needing(`{"of":["a"],"buffer_minutes":20}`)
  expect stops_of("lab", model, [("a", span(0, 20))]) == []
  expect stops_of("lab", model, [("a", span(0, 21))]) == [span(20, 21)]
  expect stops_of("lab", model, [("a", span(0, 20)), ("a", span(25, 45))]) == [span(30, 45)]
  expect stops_of("lab", model, [("a", span(0, 20)), ("a", span(40, 60))]) == []
}

test "a queue can hide a switchover" {
  need = `{"of":["a"],"standbys":[{"name":"c","switchover_minutes":5}],"buffer_minutes":5}`
  expect stops_of("lab", lab_needing(need), [("a", span(0, 30))]) == []
}

test "stops agree with the plain version" (seed: u64) {
  var rng = random.new(seed), outages = List<(Text, Span)>()
  components = samples.random_components(edit rng)
  for _ in 0..1 + rng.below(8) {
    outages.push(("c{rng.below(components.size)}", samples.random_span(edit rng, 0)))
  }

  for name, history in plain.run(components, outages) {
    expected = plain.stretches(history, minute => minute.is_stopped)
    expect stops_of(name, Model(components), outages) == expected
  }
}
