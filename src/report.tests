import random
import ./samples

test "new risks come first, then worse ones, then the rest, each by name" (seed: u64) {
  var rng = random.new(seed)
  for _ in 0..5 {
    model = Model(samples.random_tight_components(edit rng))
    plan = samples.random_plan(edit rng, model.nodes.size)
    recorded = samples.random_recorded(edit rng, model.nodes.size)
    listed = full(model, plan, judgments.judge(model, plan, recorded)).further_failures

    by_name = listed.sorted_by(risk => (risk.component[..], risk.function[..]))
    new = by_name.filter(risk => risk.added_minutes_without_plan == 0)
    worse = by_name.filter(risk => 0 < risk.added_minutes_without_plan < risk.added_minutes)
    rest = by_name.filter(risk => not new.has(risk) and not worse.has(risk))
    expect listed == new + worse + rest
  }
}
