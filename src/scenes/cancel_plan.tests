// DELETE /plans/:id.
import tasks
import server/scenarios { set_disk_fault }
import ../main { with_server }
import ./bodies { down }
import ./calls { cancel, checked, finish, plan_count, record, record_passing, shown, signed_in }
import ./hospitals
import ./minutes { wait_until }
import ./replies { breaches_of, budget_breach, listed_outages, newly_failing, refusal }

with scenarios

test "a plan that hasn't begun can be canceled, but not finished" {
  with_server(() => {
    hospitals.store_many_budgets()
    wait_until(0)
    id = record_passing([down("print", 500, 505)])
    expect refusal(finish("ed", id)) == "409 not_begun"
    expect refusal(finish("eve", id)) == "403 forbidden"
    expect listed_outages(shown(id)) == [down("print", 500, 505)]
    expect cancel("ed", id).status() == 200
  })
}

test "from a plan's first minute, its author is told to finish it and not cancel it" {
  with_server(() => {
    hospitals.store_many_budgets()
    wait_until(0)
    id = record_passing([down("kiosk", 0, 60)])
    refused = cancel("ed", id)
    expect refusal(refused) == "403 owner_needed" and refused.text_at("message").contains("finish")
    expect refusal(cancel("eve", id)) == "403 forbidden"
    expect listed_outages(finish("ed", id)) == [down("kiosk", 0, 1)]
    expect refusal(cancel("ed", id)) == "403 owner_needed"

    next = record_passing([down("kiosk", 1, 60)])
    wait_until(0, seconds: 59)
    expect cancel("ed", next).status() == 200
  })
}

test "an engineer's cancellation is refused if the plan begins while it waits" {
  with_server(() => {
    hospitals.store_many_budgets()
    wait_until(0)
    id = record_passing([down("kiosk", 1, 60)])
    wait_until(0, seconds: 59)
    set_disk_fault(:slow(2s))
    (_, refused) = tasks.all(
      () => record("eve", [down("kiosk", 120, 128)]),
      () => {
        _ = tasks.sleep(100ms)
        cancel("ed", id)
      },
    )

    expect refusal(refused) == "403 owner_needed"
    expect listed_outages(shown(id)) == [down("kiosk", 1, 60)]
  })
}

test "only an owner gives back the minutes of a plan that has ended" {
  with_server(() => {
    hospitals.store_many_budgets()
    wait_until(0)
    id = record_passing([down("print", -15, -5)])
    expect listed_outages(finish("ed", id)) == [down("print", -15, -5)]
    expect refusal(cancel("ed", id)) == "403 owner_needed"
    expect breaches_of(checked([down("print", 5, 15)]))[0]
      == budget_breach("wristbands", 20, (10, 60), start: -15, end: 15)

    canceled = cancel("olga", id)
    expect canceled.status() == 200 and newly_failing(canceled) == []
    expect breaches_of(checked([down("print", 5, 15)])) == []
  })
}

test "a cancellation names the plan that it leaves with a switchover" {
  with_server(() => {
    hospitals.store_slow_standby()
    first = record("olga", [down("db-a", 0, 30)], unavoidable: true)
    expect first.status() == 201 and first.text_at("verdict") == "failed"
    expect first.int_at("breaches.0.downtime_minutes") == 5
    second = record_passing([down("db-a", 30, 60)])

    path = "/plans/{first.text_at("id")}"
    olga = signed_in("olga").with_header("idempotency-key", "cancel")
    canceled = olga.delete(path)
    expect canceled.status() == 200
    expect canceled.body.replace(second, "ID")
      == `{"newly_failing":[{"id":"ID","title":"Patching","author":"ed",`
        + `"period":{"start":"2030-01-01T00:30:00Z","end":"2030-01-01T01:00:00Z"}}]}`
    expect olga.delete(path).body == canceled.body
    expect signed_in("ed").get("/plans").text_at("plans.0.verdict") == "failed"

    last = cancel("ed", second)
    expect last.status() == 200 and newly_failing(last) == []
  })
}

test "a plan that's canceled just as it's finished doesn't come back" {
  with_server(() => {
    hospitals.store_many_budgets()
    wait_until(0)
    id = record_passing([down("kiosk", -5, 60)])
    (finished, canceled) =
      simulate(only: [], () => tasks.all(() => finish("ed", id), () => cancel("olga", id)))

    expect refusal(finished) == "404 not_found"
      or listed_outages(finished) == [down("kiosk", -5, 1)]
    expect canceled.status() == 200 and plan_count() == 0
  })
}
