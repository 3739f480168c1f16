// POST /checks and POST /plans, for functions whose budgets are shared by several plans.
import tasks
import server/scenarios { kill, start }
import ../main { with_server }
import ../report { BreachView }
import ./bodies { down }
import ./calls { cancel, checked, listed_as, put, record, record_passing, shown }
import ./hospitals { wristbands_with }
import ./minutes { days }
import ./replies { breaches_of, budget_breach, judged_with, newly_failing, refusal, used_minutes }

with scenarios

test "plans within an hour of each other share an hourly budget" {
  with_server(() => {
    hospitals.store_many_budgets()
    a = record_passing([down("print", 0, 10)])
    refused = record("ed", [down("print", 11, 21)])
    own = budget_breach("wristbands", 20, (10, 60), start: 0, end: 21)
    expect refusal(refused) == "409 plan_fails" and judged_with(refused) == [a]
    expect breaches_of(refused) == [own, BreachView { ..own, earlier_plan: a }]
    expect refused.json_at("breaches.1").replace(a, "A")
      == `{"function":"wristbands","downtime_minutes":20,"allowed_downtime_minutes":10,`
        + `"per_minutes":60,"earlier_plan":"A",`
        + `"during":{"start":"2030-01-01T00:00:00Z","end":"2030-01-01T00:21:00Z"}}`

    expect breaches_of(checked([down("print", 59, 60)]))[0].downtime_minutes == 11
    expect breaches_of(checked([down("print", -30, -25)]))[0].downtime_minutes == 15
    later = checked([down("print", 60, 70)])
    expect breaches_of(later) == [] and judged_with(later) == [a]
    expect later.json_at("functions.0.budgets")
      == `[{"minutes":10,"per_minutes":60,"used_minutes":10},`
        + `{"minutes":25,"per_minutes":10080,"used_minutes":20}]`
  })
}

test "a plan that overspends a week is a breach in every plan that has downtime in it" {
  with_server(() => {
    hospitals.store_many_budgets()
    (a, b, c) = hospitals.use_up_wristbands()
    expect used_minutes(shown(c), "wristbands") == [8, 25]

    breaches = breaches_of(checked([down("print", days(5), days(5) + 5)]))
    own = budget_breach("wristbands", 30, (25, 10_080), start: 0, end: days(5) + 5)
    expect breaches.size == 4 and breaches[0] == own
    for id in [a, b, c] { expect breaches.has(BreachView { ..own, earlier_plan: id }) }
  })
}

test "an unavoidable stop uses a budget up, which holds up only plans that have downtime" {
  with_server(() => {
    hospitals.store_many_budgets()
    (repair, same_day, next_night) = (hospitals.use_up_imaging(), days(20), days(21) + 120)
    monthly = budget_breach("imaging", 180, (45, 43_200), start: same_day, end: same_day + 180)
    per_plan = BreachView {
      ..monthly,
      allowed_downtime_minutes: 30,
      per_minutes: none,
      during: none,
    }

    expect repair.status() == 201 and breaches_of(repair) == [per_plan, monthly]
    meanwhile = checked([down("kiosk", same_day + 60, same_day + 70)])
    expect breaches_of(meanwhile) == [per_plan, monthly]

    harmless = checked([down("kiosk", next_night, next_night + 5)])
    expect breaches_of(harmless) == [] and used_minutes(harmless, "imaging") == [0]
    expect judged_with(harmless) == []

    _ = record_passing([down("kiosk", same_day + 720, same_day + 780)])
    more = checked([down("pacs", next_night, next_night + 5)])
    expect breaches_of(more)
      == [budget_breach("imaging", 185, (45, 43_200), start: same_day, end: next_night + 5)]
    expect judged_with(more) == [repair.text_at("id")]
  })
}

test "of two plans sent at once that would together overspend a budget, only one is recorded" {
  with_server(() => {
    hospitals.store_many_budgets()
    first = record_passing([down("feed", 0, 26)])
    expect used_minutes(shown(first), "results") == [6]
    expect breaches_of(checked([down("feed", 720, 745)]))[0]
      == budget_breach("results", 11, (10, 1_440), start: 20, end: 745)

    rivals = [down("feed", 720, 744), down("feed", 1_080, 1_104)]
    for outage in rivals { expect breaches_of(checked([outage])) == [] }
    statuses =
      simulate(only: [], () => tasks.map(rivals, outage => record("ed", [outage]).status()))
    expect statuses.sorted() == [201, 409]
  })
}

test "a plan is judged with one that only filled the queue before a counted stop" {
  with_server(() => {
    hospitals.store_many_budgets()
    filler = record_passing([down("feed", 0, 20)])
    stopper = record_passing([down("feed", 22, 30)])
    reply = checked([down("feed", 720, 741)])
    expect used_minutes(reply, "results") == [7]
    expect judged_with(reply) == [filler, stopper].sorted()
  })
}

test "a lower budget names the plans that it spoils, and a cancellation gives minutes back" {
  with_server(() => {
    hospitals.store_many_budgets()
    (a, b, c) = hospitals.use_up_wristbands()
    expect newly_failing(put("wristbands", wristbands_with([(10, 60), (24, 10_080)]))) == [b, a, c]

    kill()
    start([])
    expect listed_as("failed") == [b, a, c]
    expect newly_failing(cancel("ed", a)) == []
    expect listed_as("passed") == [b, c]
  })
}
