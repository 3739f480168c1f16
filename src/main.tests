// A scene runs the real server on a simulated network, disk and clock. The ones here are about the
// whole server, and scenes/ has those for each route.
import json
import server/access_test { Customer }
import server/request_search
import server/scenarios { anonymous, main_host, run_command }
import ./scenes/bodies { budgets_of, critical, down, server }
import ./scenes/calls { checked, put, record, search, signed_in }
import ./scenes/minutes { days, minute_of }

with scenarios

pub fn with_server(scenario: fn()) {
  settings: List<Text> = [
    "OWNER_TOKENS=olga:[REDACTED]olga",
    "ENGINEER_TOKENS=ed:[REDACTED]ed,eve:[REDACTED]eve",
  ]

  scenarios.run(main, settings: settings, scenario)
}

test "anyone may ask whether the server is up" {
  with_server(() => { expect anonymous().get("/healthz").status() == 200 })
}

test "a server whose owner and engineer share a token doesn't start, or make a data folder" {
  with_server(() => {
    token = "one-token-for-both"
    ended = run_command("OWNER_TOKENS=olga:{token} ENGINEER_TOKENS=ed:{token} PORT=8091 DATA=other")
    expect ended.exit_code == 2
    expect ended.stderr == "error: ENGINEER_TOKENS: overlaps with OWNER_TOKENS\n"
    expect main_host().edit_disk(disk => disk.is_folder("data") and not disk.is_folder("other"))
  })
}

// Calls the routes that the last two tests need an example of. Everyone works in one hospital, so
// the people are the same whatever the customer's name.
fn new_customer(name: Str) -> Customer {
  (app, db, spare) = ("{name}-app", "{name}-db", "{name}-spare")
  either = json.object().put("of", [app, spare]).put("at_least", 1).put("buffer_minutes", 5)
  standby = json.object().put("name", spare).put("switchover_minutes", 20).finish_raw()
  with_standby = json.object().put("of", [db]).put("standbys", [standby])
  needs = json.encode([either.finish_raw(), with_standby.finish_raw()])
  lab = critical(allowed: 15, budgets: budgets_of([(12, 60), (25, 1_440)]), needs: needs)

  tonight = minute_of("2027-03-02T02:00:00Z")  // The scene's clock is 17 hours short of it.
  replies = [
    put(app, server),
    put(db, server),
    put(spare, server),
    put("{name}-unused", server),
    put("{name}-lab", lab),
    checked([down(db, tonight, tonight + 20)]),
    search([down(db, tonight, tonight + 10)], step: 60, steps: 3),
    record("ed", [down(db, tonight, tonight + 10)]),
    record("ed", [down(app, tonight - days(1), tonight - 60)]),  // It can be finished now.
  ]

  expect replies.all(reply => reply.status() < 300)
  (olga, ed) = (signed_in("olga"), signed_in("ed"))
  Customer { people: [olga, ed], refused: [(ed, "PUT DELETE /components/*")] }
}

// These two find every route by themselves, including any that's added later.
test "no route lets in a stranger, or lets an engineer change a component" {
  set_time_limit(5m)
  access_test.run(with_server, new_customer, [:shared("/*")])
}

test "no sequence of requests breaks a rule or panics" (seed: request_search.Seed) {
  request_search.run(with_server, seed, new_customer)
}
