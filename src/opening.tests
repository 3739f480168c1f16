import random
import ./plain
import ./samples { down, plan_of }

test "the opening is the first move that the plain version passes" (seed: u64) {
  var rng = random.new(seed)
  components = samples.random_budgeted_components(edit rng)
  recorded = samples.random_recorded_with_breakdowns(edit rng, components.size)
  outages =
    List.filled_by(2, _ => ("c{rng.below(components.size)}", samples.random_span(edit rng, 0)))
  (step, steps) = (1 + rng.below(12), 1 + rng.below(10))

  moves = List.filled_by(steps + 1, count => {
    moved_by = count * step
    moved = outages.map(((name, span)) => down(name, span.start + moved_by, span.end + moved_by))
    Opening { moved_by, plan: plan_of(moved) }
  })

  others = recorded.map(other => other.plan)
  expect find(Model(components), moves[0].plan, step, steps, recorded)
    == moves.first_where(move => plain.new_plan_passes(components, others, move.plan))
}
