import random
import ./forecast { Forecast }
import ./plain
import ./samples

test "timelines agree with the plain version" (seed: u64) {
  var rng = random.new(seed)
  components = samples.random_components(edit rng)
  model = Model(components)
  plans = [
    samples.random_plan(edit rng, components.size),
    samples.random_plan(edit rng, components.size),
  ]
  histories = plain.run_plans(components, plans)
  forecast = Forecast(model, plans[0].outages + plans[1].outages)

  for at, health in health_of_all(model, forecast.stopped) {
    history = histories.get(model.nodes[at].name) else panic("both have every component")
    expect health.lost_backup.all == plain.stretches(history, minute => minute.has_lost_backup)

    window = forecast.window(at, plans[0].period())
    expect window == plain.window(history, plans[0])
    var reached = window.start
    for stretch in health.timeline(window) {
      expect stretch.span.start == reached
      reached = stretch.span.end
      for minute in history[stretch.span.start..reached] {
        expect minute.is_stopped == (stretch.condition is :stopped)
        expect minute.is_degraded == (stretch.condition is :degraded)
      }
    }

    expect reached == window.end
  }
}
