// GET /plans and GET /plans/:id: a verdict is worked out each time that it's asked for.
import server/scenarios
import ../main { with_server }
import ./bodies { critical, down, server_needing }
import ./calls { plan_count, put, record, record_passing, shown, signed_in }
import ./hospitals
import ./minutes { at }

with scenarios

test "plans are listed in order of time, each with the verdict that it has now" {
  with_server(() => {
    hospitals.store_shared_storage()
    expect plan_count() == 0
    late = record_passing([down("db-a", 180, 240)])
    early = record_passing([down("app-1", 0, 60)])
    expect put("app-2", server_needing("app-1")).status() == 200

    ed = signed_in("ed")
    first = ed.get("/plans?limit=1")
    expect first.text_at("plans.0.id") == early and first.text_at("plans.0.verdict") == "failed"
    second = ed.get("/plans?limit=1&cursor={first.text_at("next")}")
    expect second.text_at("plans.0.id") == late and second.text_at("plans.0.verdict") == "passed"

    expect ed.get("/plans?start={at(60)}&end={at(180)}").int_at("plans.size") == 0
    expect ed.get("/plans?start={at(59)}&end={at(181)}").int_at("plans.size") == 2
  })
}

test "an unavoidable outage is recorded though it fails, and a verdict follows what's true now" {
  with_server(() => {
    hospitals.store_shared_storage()
    id = record_passing([down("db-a", 0, 60)])
    expect shown(id).text_at("verdict") == "passed"

    breakdown = record("olga", [down("db-b", -60, 120)], unavoidable: true)
    expect breakdown.status() == 201 and breakdown.text_at("verdict") == "failed"
    expect shown(id).text_at("verdict") == "failed"

    expect put("lab-results", critical(allowed: 0, needs: "[]")).status() == 200
    expect shown(id).text_at("verdict") == "passed"
  })
}
