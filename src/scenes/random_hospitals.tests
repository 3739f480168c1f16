// Every route that gives a verdict or changes one, on random hospitals. The proofs stop at each
// function that a route calls, so these check what the routes hand to them.
import json
import random
import server/scenarios { Reply }
import ../component { Component }
import ../main { with_server }
import ../plain
import ../plan { Outage, Plan }
import ../plan_json { TimedOutage }
import ../samples
import ./bodies { down }
import ./calls { cancel, checked, finish, listed_as, plan_count, put, record, shown, signed_in }
import ./hospitals
import ./minutes { minute_of, wait_until }
import ./replies { listed_outages, newly_failing, refusal, verdict_word }

with scenarios

fn store_all(components: Map<Text, Component>) {
  for name, component in components { hospitals.store(name, json.encode(component)) }
}

// A drawn plan's outages, with its minute 0 at the scene's minute `zero`.
fn as_sent(plan: Plan, zero: Int = 0) -> List<TimedOutage> {
  plan.outages.map(
    outage => down(outage.component, zero + outage.span.start, zero + outage.span.end)
  )
}

fn expect_announced(change: fn() -> Reply) {
  passed = listed_as("passed")
  reply = change()
  expect newly_failing(reply) == listed_as("failed").filter(id => passed.has(id))
}

test "every route's verdict agrees with the plain version, as plans come and go" (seed: u64) {
  set_time_limit(120s)
  with_server(() => {
    var rng = random.new(seed), recorded = Map<Text, Plan>()
    components = samples.random_budgeted_components(edit rng)
    store_all(components)

    for _ in 0..6 {
      plan = Plan {
        ..samples.random_plan(edit rng, components.size),
        is_unavoidable: rng.below(3) == 0,
      }

      outages = as_sent(plan, zero: minute_of("1970-01-01T00:00:00Z"))
      passes = plain.new_plan_passes(components, recorded.values(), plan)
      expect checked(outages, plan.is_unavoidable).text_at("verdict") == verdict_word(passes)

      // All of these minutes are long past.
      plans = recorded.values()
      is_owners = plain.given_back(components, plans, plans + [plan], plain.horizon - 1).size > 0
      if is_owners {
        expect refusal(record("ed", outages, plan.is_unavoidable)) == "403 owner_needed"
      }

      reply = record(if is_owners { "olga" } else { "ed" }, outages, plan.is_unavoidable)
      expect reply.text_at("verdict") == verdict_word(passes)
      expect reply.status() == if passes or plan.is_unavoidable { 201 } else { 409 }
      if reply.status() == 201 { recorded[reply.text_at("id")] = plan }

      if rng.below(6) == 0 and recorded.keys().first() is some(id) {
        is_eds = shown(id).text_at("author") == "ed"
        expect refusal(cancel("ed", id))
          == if is_eds { "403 owner_needed" } else { "403 forbidden" }
        expect cancel("olga", id).status() == 200
        _ = recorded.swap_remove(id)
      }
    }

    // Each page has one plan, so that it has to be judged with plans that aren't on the page.
    histories = plain.run_plans(components, recorded.values())
    var cursor = ""
    while recorded.size > 0 {
      page = signed_in("ed").get("/plans?limit=1&cursor={cursor}")
      id = page.text_at("plans.0.id")
      plan = recorded.swap_remove(id) else panic("each recorded plan is listed once")
      expected = verdict_word(plain.breaches(components, histories, plan).is_empty())
      expect page.text_at("plans.0.verdict") == expected
      expect shown(id).text_at("verdict") == expected
      if recorded.size > 0 { cursor = page.text_at("next") }
    }
  })
}

test "no listed plan goes from passed to failed unannounced" (seed: u64) {
  set_time_limit(120s)
  with_server(() => {
    var rng = random.new(seed)
    components = samples.random_budgeted_components(edit rng)
    store_all(components)

    for _ in 0..6 {
      plan = samples.random_plan(edit rng, components.size)
      expect record("olga", as_sent(plan), unavoidable: true).status() == 201
    }

    for name, component in samples.random_budgeted_components(edit rng) {
      whole = Component { ..component, budgets: component.budgets else [] }
      expect_announced(() => put(name, json.encode(whole)))
    }

    for id in listed_as("failed") { expect_announced(() => cancel("olga", id)) }
  })
}

test "finishing plans leaves the plain version's outages and verdicts, and spoils none unannounced" (
  seed: u64,
) {
  set_time_limit(120s)
  with_server(() => {
    var rng = random.new(seed), recorded = Map<Text, Plan>()
    components = samples.random_budgeted_components(edit rng)
    store_all(components)

    for _ in 0..6 {
      plan = Plan { ..samples.random_plan(edit rng, components.size), is_unavoidable: true }
      recorded[record("olga", as_sent(plan), plan.is_unavoidable).text_at("id")] = plan
    }

    minute = rng.below(40)
    wait_until(minute)
    for id, edit plan in recorded {
      if plain.finish(plan, minute) is some(left) {
        expect_announced(() => finish("olga", id))
        plan = left
      } else {
        expect refusal(finish("olga", id)) == "409 not_begun"
      }
    }

    histories = plain.run_plans(components, recorded.values())
    for id, plan in recorded {
      reply = shown(id)
      expect listed_outages(reply) == as_sent(plan)
      expect reply.text_at("verdict")
        == verdict_word(plain.breaches(components, histories, plan).is_empty())
    }
  })
}

test "nothing that an engineer does has a function running in a minute that it lost" (seed: u64) {
  set_time_limit(120s)
  with_server(() => {
    var rng = random.new(seed), recorded = Map<Text, Plan>(), minute = 10
    components = samples.random_tight_components(edit rng)
    store_all(components)

    for _ in 0..16 {
      minute += 1 + rng.below(2)
      wait_until(minute)
      before = recorded.values()
      outage = Outage {
        component: "c{rng.below(3)}",
        span: samples.random_span(edit rng, minute - 10),
      }

      plan = Plan { ..samples.plan_of([outage]), is_unavoidable: outage.span.start <= minute }
      reply = record("ed", as_sent(plan), plan.is_unavoidable)
      functions = plain.given_back(components, before, before + [plan], minute)
      expect (refusal(reply) == "403 owner_needed") == not functions.is_empty()
      if not functions.is_empty() {
        expect functions.any(name => reply.text_at("message").contains(name))
      }

      if reply.status() == 201 { recorded[reply.text_at("id")] = plan }

      if rng.below(3) == 0 and rng.choice(recorded.keys()) is some(id) {
        if cancel("ed", id).status() == 200 {
          _ = recorded.swap_remove(id)
        } else {
          expect finish("ed", id).status() == 200
          edit finished = recorded.get(id) else panic("it's recorded")
          finished = plain.finish(finished, minute) else panic("it has begun")
        }
      }

      expect plan_count() == recorded.size
      expect plain.given_back(components, before, recorded.values(), minute) == []
    }
  })
}
