import random
import ./judgments
import ./samples

test "plans judged together get the verdicts that they get one at a time" (seed: u64) {
  var rng = random.new(seed)
  components = samples.random_budgeted_components(edit rng)
  model = Model(components)
  recorded = samples.random_recorded(edit rng, components.size)
  listed = recorded.first_items(3)
  expect which_pass(listed, model, recorded) == listed.map(each => {
    judgments.judge(model, each.plan, recorded.filter(other => other.id != each.id)).passes()
  })
}
