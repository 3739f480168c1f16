// POST /plans/:id/finish.
import json
import tasks
import server/scenarios { anonymous, power_loss, set_disk_fault, start }
import ../main { with_server }
import ./bodies { down, plan_body }
import ./calls { checked, finish, record, record_passing, remove, shown, signed_in }
import ./hospitals
import ./minutes { at, days, wait_until }
import ./replies {
  breaches_of, budget_breach, listed_outages, newly_failing, refusal, used_minutes,
}

with scenarios

// The second plan passes only because the first will have switched the lab to its standby.
fn record_handover() -> (Text, Text) {
  hospitals.store_slow_standby()
  first = record("olga", [down("db-a", 0, 30)], unavoidable: true).text_at("id")
  (first, record_passing([down("db-a", 30, 60)]))
}

test "finishing a breakdown frees the rest of its time and its budget" {
  with_server(() => {
    hospitals.store_many_budgets()
    wait_until(0)
    plan = plan_body([down("pacs", -20, 220)], unavoidable: true, title: "Breakdown")
    breakdown = signed_in("ed").post("/plans", plan)
    expect breakdown.text_at("verdict") == "failed"
    expect checked([down("kiosk", 60, 70)]).text_at("verdict") == "failed"

    id = breakdown.text_at("id")
    finished = finish("ed", id)
    expect finished.status() == 200
    expect finished.body.replace(id, "ID")
      == `{"id":"ID","title":"Breakdown","author":"ed","unavoidable":true,"outages":[`
        + `{"component":"pacs","start":"2029-12-31T23:40:00Z","end":"2030-01-01T00:01:00Z"}],`
        + `"newly_failing":[]}`

    mended = shown(id)
    expect mended.json_at("unavoidable") == "true" and mended.text_at("verdict") == "passed"
    expect mended.text_at("functions.0.name") == "imaging"
    expect mended.int_at("functions.0.downtime_minutes") == 21
    expect checked([down("kiosk", 60, 70)]).text_at("verdict") == "passed"
    tomorrow = checked([down("pacs", days(1), days(1) + 10)])
    expect tomorrow.text_at("verdict") == "passed" and used_minutes(tomorrow, "imaging") == [31]
  })
}

test "its author or an owner finishes a plan, and what has begun stays in order" {
  with_server(() => {
    hospitals.store_many_budgets()
    wait_until(0)
    a = record("ed", [down("pacs", -20, 220)], unavoidable: true).text_at("id")
    expect finish("ed", a).status() == 200
    b = record_passing([down("kiosk", 1, 10), down("kiosk", -5, 30), down("kiosk", -100, -90)])
    expect refusal(finish("eve", b)) == "403 forbidden"
    expect refusal(anonymous().post("/plans/{b}/finish", "")) == "401 bad_key"
    expect refusal(finish("ed", "unknown")) == "404 not_found"

    finished = finish("olga", b)
    expect listed_outages(finished) == [down("kiosk", -5, 1), down("kiosk", -100, -90)]
    expect finished.text_at("author") == "ed"
    expect listed_outages(finish("ed", b)) == listed_outages(finished)
    expect signed_in("ed").get("/plans?start={at(0)}").int_at("plans.size") == 2
    expect signed_in("ed").get("/plans?start={at(1)}").int_at("plans.size") == 0
  })
}

test "a plan isn't finished now if the body asks for later" {
  with_server(() => {
    hospitals.store_budgeted_switchovers()
    wait_until(0)
    id = record_passing([down("till", -20, 220)])
    (ed, path) = (signed_in("ed"), "/plans/{id}/finish")
    for body in [json.object().put("end", at(60)).finish(), "in an hour"] {
      refused = ed.post(path, body)
      expect refusal(refused) == "400 bad_request"
      expect refused.text_at("message").contains("only be finished now")
      expect listed_outages(shown(id)) == [down("till", -20, 220)]
    }

    expect listed_outages(ed.post(path, "\{}")) == [down("till", -20, 1)]
  })
}

test "a plan that still fails is finished too, and stays so after a power loss" {
  with_server(() => {
    hospitals.store_many_budgets()
    wait_until(0)
    id = record("ed", [down("pacs", -60, 60)], unavoidable: true).text_at("id")
    expect listed_outages(finish("ed", id)) == [down("pacs", -60, 1)]

    power_loss()
    start([])
    expect listed_outages(shown(id)) == [down("pacs", -60, 1)]
    expect shown(id).text_at("verdict") == "failed"
    expect shown(id).json_at("breaches.0")
      == `{"function":"imaging","downtime_minutes":61,"allowed_downtime_minutes":30}`
    expect breaches_of(shown(id))[1..]
      == [budget_breach("imaging", 61, (45, 43_200), start: -60, end: 1)]
  })
}

test "a plan is finished even if it couldn't be recorded now" {
  with_server(() => {
    hospitals.store_many_budgets()
    wait_until(0)
    id = record_passing([down("kiosk", -20, -10), down("print", -2, 5)])
    expect remove("kiosk").status() == 204
    expect record("eve", [down("pacs", -60, 60)], unavoidable: true).status() == 201
    expect listed_outages(finish("ed", id)) == [down("kiosk", -20, -10), down("print", -2, 1)]
    expect shown(id).text_at("verdict") == "failed"
  })
}

test "of two who finish a plan at once, one is told of the plan that's left with a switchover" {
  with_server(() => {
    (first, second) = record_handover()
    wait_until(10)
    replies = simulate(only: [], () => tasks.map_index(2, _ => finish("olga", first)))
    for reply in replies { expect listed_outages(reply) == [down("db-a", 0, 11)] }
    expect replies.flat_map(newly_failing) == [second]
    expect shown(second).text_at("verdict") == "failed"
  })
}

test "a finish that waits into the next minute keeps that minute too" {
  with_server(() => {
    (first, second) = record_handover()
    wait_until(10, seconds: 59)
    set_disk_fault(:slow(2s))
    (_, finished) = tasks.all(
      () => record("ed", [down("engine", 120, 128)]),
      () => {
        _ = tasks.sleep(100ms)
        finish("olga", first)
      },
    )

    expect listed_outages(finished) == [down("db-a", 0, 12)] and newly_failing(finished) == [second]
    expect listed_outages(shown(first)) == listed_outages(finished)
  })
}

test "whatever fails, an acknowledged finish is kept, and its retry names the plan that it spoiled" {
  with_server(() => {
    (first, second) = record_handover()
    wait_until(10)
    (olga, path) =
      (signed_in("olga").with_header("idempotency-key", "done"), "/plans/{first}/finish")
    reply = simulate(() => olga.post(path, ""))
    if reply.end is :status(200) { expect listed_outages(shown(first)) == listed_outages(reply) }

    retry = olga.post(path, "")
    expect listed_outages(shown(first)) == listed_outages(retry)
    expect newly_failing(retry) == [second]
  })
}
