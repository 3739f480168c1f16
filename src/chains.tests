import random
import ./forecast { Forecast }
import ./plain
import ./plan { Outage }
import ./samples { down, lab_needing }
import ./spans { Span }

// The chains for all of a component's stopped minutes, and then for its degraded ones.
fn chains_of(at: Size, model: Model, outages: [Outage]) -> List<Chain> {
  forecast = Forecast(model, outages)
  health = timeline.health_of_all(model, forecast.stopped)
  causes = causes_of_all(model, forecast.taken_down, forecast.stopped, health)
  behind(at, health[at].stopped, causes) + behind(at, health[at].degraded, causes)
}

fn described(model: Model, outages: [Outage]) -> List<Text> {
  chains_of(model.position("lab") else panic("there's a lab"), model, outages).map(chain => {
    links = chain.path.map(link => "{model.nodes[link.node].name} {link.reason.name}")
    "{chain.minutes.all.map(span => "{span.start}-{span.end}").join(" ")}: {links.join(", ")}"
  })
}

test "a chain says why each step is affected" {
  standby = lab_needing(`{"of":["a"],"standbys":[{"name":"c","switchover_minutes":5}]}`)
  expect described(standby, [down("storage", 0, 30), down("c", 25, 30)]) == [
    "25-30: c outage, lab need_not_met",
    "25-30: storage outage, a need_not_met, lab need_not_met",
    "0-5: storage outage, a need_not_met, lab switching_over",
    "5-25: storage outage, a need_not_met, lab lost_backup",
  ]

  expect described(lab_needing(`{"of":["c"],"buffer_minutes":20}`), [down("c", 0, 30)])
    == ["20-30: c outage, lab queue_full", "30-50: lab catching_up", "0-20: c outage, lab queueing"]
}

test "an outage that a backup covers isn't blamed for a stop" {
  model = lab_needing(`{"of":["a","c"],"at_least":1}`)
  expect described(model, [down("c", 0, 10), down("lab", 0, 10)]) == ["0-10: lab outage"]
}

test "every troubled minute has a chain, and every link of a chain is true" (seed: u64) {
  var rng = random.new(seed)
  components = samples.random_components(edit rng)
  model = Model(components)
  plans = [
    samples.random_plan(edit rng, components.size),
    samples.random_plan(edit rng, components.size),
  ]
  outages = plans[0].outages + plans[1].outages
  by_name = plain.run_plans(components, plans)
  histories =
    model.nodes.map(node => copy by_name.get(node.name) else panic("both have every component"))

  for at in 0..model.nodes.size {
    var explained = Spans.empty()
    for chain in chains_of(at, model, outages) {
      explained = explained.union(chain.minutes)
      expect chain.path.last()?.node == at
      for span in chain.minutes.all {
        for now in span.start..span.end { expect_true(chain.path, now, model, outages, histories) }
      }
    }

    expect explained.all
      == plain.stretches(histories[at], minute => minute.is_stopped or minute.is_degraded)
  }
}

fn expect_true(
  path: [Link],
  now: Int,
  model: Model,
  outages: [Outage],
  histories: [plain.History],
) {
  for i, link in path {
    node = model.nodes[link.node]
    minute = histories[link.node][now]
    is_stop = link.reason is :outage | :need_not_met | :switching_over | :queue_full
    expect if is_stop { minute.is_stopped } else { minute.is_degraded }
    expect (i == 0) == (link.reason is :outage | :catching_up)
    if link.reason is :outage {
      expect outages.any(outage => outage.component == node.name and outage.span.has(now))
    }

    if link.reason is :lost_backup { expect minute.has_lost_backup }
    if i > 0 {
      expect node.needs.any(need => need.members().has(path[i - 1].node))
      expect histories[path[i - 1].node][now].is_degraded == (link.reason is :relies_on_degraded)
    }
  }
}
