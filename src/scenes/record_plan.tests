// POST /plans: which plans are recorded, and by whom. See budgets.tests too.
import tasks
import server/scenarios { Reply, power_loss, start }
import ../main { with_server }
import ./bodies { down, plan_body }
import ./calls { cancel, checked, plan_count, record, record_passing, search, shown, signed_in }
import ./hospitals
import ./minutes { days, hours, wait_until }
import ./replies { refusal, used_minutes }

with scenarios

fn record_with_key(i: Int) -> Reply {
  plan = plan_body([down("db", hours(i), hours(i) + 30)])
  signed_in("ed").with_header("idempotency-key", "key-{i}").post("/plans", plan)
}

// The verdict on one more of the lab's switchovers, and its use of the budget.
fn next_switchover() -> (Text, List<Int>) {
  reply = checked([down("db", 60, 90)])
  (reply.text_at("verdict"), used_minutes(reply, "lab"))
}

test "a recorded plan counts against others until it's canceled, even after a power loss" {
  with_server(() => {
    hospitals.store_shared_storage()
    second = [down("app-2", 30, 90)]
    expect checked(second).text_at("verdict") == "passed"
    id = record_passing([down("app-1", 0, 60)])

    power_loss()
    start([])
    expect shown(id).text_at("outages.0.end") == "2030-01-01T01:00:00Z"
    expect shown(id).text_at("author") == "ed"
    expect checked(second).text_at("verdict") == "failed"
    refused = record("eve", second)
    expect refusal(refused) == "409 plan_fails"
    expect refused.int_at("breaches.0.downtime_minutes") == 30
    expect refused.text_at("judged_with.0.id") == id

    expect refusal(cancel("eve", id)) == "403 forbidden"
    expect cancel("ed", id).status() == 200
    expect refusal(shown(id)) == "404 not_found"
    expect cancel("olga", record("eve", second).text_at("id")).status() == 200
  })
}

test "a plan that would make an earlier one fail is refused, and names it" {
  with_server(() => {
    hospitals.store_shared_storage()
    id = record_passing([down("storage", 0, 6), down("storage", 120, 126)])
    between = [down("db-a", 60, 90)]
    expect checked(between).text_at("breaches.0.earlier_plan") == id
    expect refusal(record("eve", between)) == "409 plan_fails"
  })
}

test "of three engineers who each want one of three servers at once, only one gets it" {
  with_server(() => {
    hospitals.store_shared_storage()
    statuses = simulate(only: [], () => tasks.map_index(3, i => {
      record(["ed", "eve", "olga"][i], [down("app-{i + 1}", 0, 60)]).status()
    }))

    expect statuses.sorted() == [201, 409, 409]
  })
}

test "of two plans sent at once that would together fail an earlier one, only one is recorded" {
  with_server(() => {
    hospitals.store_shared_storage()
    id = record_passing([down("storage", 0, 4), down("storage", 240, 244)])
    statuses = simulate(only: [], () => tasks.map_index(2, i => {
      record(["ed", "eve"][i], [down("storage", hours(i + 1), hours(i + 1) + 4)]).status()
    }))

    expect statuses.sorted() == [201, 409]
    expect shown(id).text_at("verdict") == "passed"
  })
}

test "an idempotency key stands for one plan, of one engineer" {
  with_server(() => {
    hospitals.store_critical_queue()
    (plan, other) = (plan_body([down("engine", 0, 20)]), plan_body([down("db", 100, 110)]))
    ed = signed_in("ed").with_header("idempotency-key", "k")
    (first, again) = (ed.post("/plans", plan), ed.post("/plans", plan))
    expect first.status() == 201 and again.status() == 201 and again.body == first.body
    expect refusal(ed.post("/plans", other)) == "409 key_reused" and plan_count() == 1

    eve = signed_in("eve").with_header("idempotency-key", "k")
    expect eve.post("/plans", other).status() == 201 and plan_count() == 2
  })
}

// This runs many times, with a crash, a power loss, a full disk or a failed sync at each step.
test "whatever fails, an acknowledged plan is kept and a retry doesn't record it twice" {
  with_server(() => {
    hospitals.store_servers(["db"])
    replies = simulate(() => tasks.map_index(2, record_with_key))
    for reply in replies {
      if reply.end is :status(201) { expect shown(reply.text_at("id")).status() == 200 }
    }

    for i in 0..2 { expect record_with_key(i).status() == 201 }
    expect plan_count() == 2
  })
}

test "only an owner forces a future outage through, whatever its verdict" {
  with_server(() => {
    hospitals.store_slow_standby()
    hospitals.store_servers(["till"])
    id = record_passing([down("engine", 120, 128)])

    long_job = [down("engine", 60, 660)]
    refused = record("ed", long_job, unavoidable: true)
    expect refusal(refused) == "403 owner_needed"
    expect refused.text_at("message").contains("An owner has to record")
    for (name, expected) in [("till", "403 owner_needed"), ("unknown", "400 bad_request")] {
      expect refusal(record("ed", [down(name, 240, 245)], unavoidable: true)) == expected
    }

    expect plan_count() == 1 and shown(id).text_at("verdict") == "passed"

    checked_job = checked(long_job, unavoidable: true)
    expect checked_job.status() == 200 and checked_job.text_at("verdict") == "failed"
    forced = record("olga", long_job, unavoidable: true)
    expect forced.status() == 201 and forced.text_at("verdict") == "failed"
    expect forced.text_at("breaches.1.earlier_plan") == id
  })
}

test "an engineer records a breakdown once every one of its outages has begun" {
  with_server(() => {
    hospitals.store_slow_standby()
    hospitals.store_servers(["till"])
    till = [down("till", 0, 30)]
    wait_until(-1, seconds: 59)
    expect refusal(record("ed", till, unavoidable: true)) == "403 owner_needed"

    wait_until(0)
    breakdown = record("ed", [down("engine", -10, 120)], unavoidable: true)
    expect breakdown.status() == 201 and breakdown.text_at("verdict") == "failed"
    expect breakdown.int_at("breaches.0.downtime_minutes") == 130
    expect record("ed", till, unavoidable: true).status() == 201

    partly_begun = [down("till", -10, 30), down("till", hours(21), hours(21) + 30)]
    expect refusal(record("ed", partly_begun, unavoidable: true)) == "403 owner_needed"
    expect refusal(record("ed", partly_begun.reversed(), unavoidable: true)) == "403 owner_needed"
    expect plan_count() == 2
  })
}

test "only an owner records a past outage that takes away or moves a stop" {
  with_server(() => {
    hospitals.store_budgeted_switchovers()
    hospitals.use_up_switchovers()
    expect next_switchover() == ("failed", [40])
    over_all = [down("db", days(-3), days(-1) + 30)]
    for refused in [
      record("eve", over_all),
      record("eve", over_all, unavoidable: true),
      record("eve", [down("db", days(-1) - 5, days(-1) + 30)]),
      record("eve", over_all + [down("admit-switch", 0, 60)]),  // It would fail, too.
    ] {
      expect refusal(refused) == "403 owner_needed" and refused.text_at("message").contains("lab")
    }

    expect plan_count() == 3 and checked(over_all).text_at("verdict") == "passed"
    expect search(over_all, step: 1, steps: 1).int_at("moved_by_minutes") == 0
    expect record("eve", [down("db", days(-2) + 10, days(-2) + 80)]).status() == 201
    expect next_switchover() == ("failed", [40])

    expect record("olga", over_all).status() == 201
    expect next_switchover() == ("passed", [20])
    expect record("ed", [down("db", 0, 30)], unavoidable: true).status() == 201
  })
}

test "a stop is an owner's to take away from the minute in which it begins" {
  (seconds, status) = each((59, 201), (60, 403))
  with_server(() => {
    hospitals.store_budgeted_switchovers()
    wait_until(0)
    _ = record_passing([down("db", 1, 30)])
    wait_until(0, seconds)
    expect record("eve", [down("db", -15, 1)]).status() == status
  })
}
