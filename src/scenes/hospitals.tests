// The hospitals that scenes are played in, each named for what sets it apart.
import server/scenarios { Reply }
import ./bodies { budgets_of, critical, down, need_of, server, server_needing }
import ./calls { put, record, record_passing }
import ./minutes { days, wait_until }

pub fn store(name: Str, body: Str) { expect put(name, body).status() == 201 }

pub fn store_servers(names: [Str]) {
  for name in names { store(name, server) }
}

// Lab results are allowed 15 minutes, and need any two of three servers and a database with a
// standby. Both databases are on one storage array. Labels aren't critical, and can queue for the
// engine for 20 minutes.
pub fn store_shared_storage() {
  store_servers(["app-1", "app-2", "app-3", "storage", "engine"])
  for name in ["db-a", "db-b"] { store(name, server_needing("storage")) }

  needs = `[{"of":["app-1","app-2","app-3"],"at_least":2},`
    + `{"of":["db-a"],"standbys":[{"name":"db-b","switchover_minutes":5}]}]`
  store("lab-results", critical(allowed: 15, needs: needs))
  store("labels", `{"kind":"function","needs":[{"of":["engine"],"buffer_minutes":20}]}`)
}

// The lab is allowed 15 minutes, and can queue for the engine for 20. The viewer isn't critical,
// and needs an app that runs on either of two servers.
pub fn store_critical_queue() {
  store_servers(["db", "spare", "engine"])
  store("app", `{"kind":"system","needs":[{"of":["db","spare"],"at_least":1}]}`)
  store("viewer", `{"kind":"function","needs":[{"of":["app"]}]}`)
  store("lab", critical(allowed: 15, needs: `[{"of":["engine"],"buffer_minutes":20}]`))
}

pub fn labels_allowing(minutes: Int) -> Text {
  critical(allowed: minutes, needs: need_of("engine"))
}

// The lab can't wait for its standby to take over, and labels may stop for 10 minutes.
pub fn store_slow_standby() {
  store_servers(["db-a", "db-b", "engine"])
  needs = `[{"of":["db-a"],"standbys":[{"name":"db-b","switchover_minutes":5}]}]`
  store("lab", critical(allowed: 3, needs: needs))
  store("labels", labels_allowing(10))
}

pub fn wristbands_with(budgets: [(Int, Int)]) -> Text {
  critical(budgets: budgets_of(budgets), needs: need_of("print"))
}

// Wristbands have budgets by the hour and the week. Imaging has an allowance and a monthly budget,
// and results have a queue and a daily one. Nothing has a backup, and nothing needs the kiosk.
pub fn store_many_budgets() {
  store_servers(["print", "pacs", "feed", "kiosk"])
  store("wristbands", wristbands_with([(10, 60), (25, 10_080)]))
  store(
    "imaging",
    critical(allowed: 30, budgets: budgets_of([(45, 43_200)]), needs: need_of("pacs")),
  )
  queued = `[{"of":["feed"],"buffer_minutes":20}]`
  store("results", critical(budgets: budgets_of([(10, 1_440)]), needs: queued))
}

// Records three plans that leave those wristbands with none of their weekly budget. The second
// stops nothing, but its period covers the others.
pub fn use_up_wristbands() -> (Text, Text, Text) {
  (
    record_passing([down("print", 0, 10)]),
    record_passing([down("kiosk", -120, days(14) - 120)]),
    record_passing([down("print", days(2), days(2) + 8), down("print", days(4), days(4) + 7)]),
  )
}

// Records a repair that's over both of that imaging's limits.
pub fn use_up_imaging() -> Reply {
  record("olga", [down("pacs", days(20), days(20) + 180)], unavoidable: true)
}

pub const db_with_standby = `[{"of":["db"],"standbys":[{"name":"spare","switchover_minutes":10}]}]`

// The lab's only limit is a budget of three switchovers a month. Admissions have one server, X-ray
// has either of two, and nothing needs the till.
pub fn store_budgeted_switchovers() {
  store_servers(["admit-switch", "db", "spare", "web-a", "web-b", "till"])
  store("admissions", critical(allowed: 15, needs: need_of("admit-switch")))
  store("xray", critical(allowed: 15, needs: `[{"of":["web-a","web-b"],"at_least":1}]`))
  store("lab", critical(budgets: budgets_of([(30, 43_200)]), needs: db_with_standby))
}

// Waits for minute 0, and spends that lab's budget on breakdowns in each of the three days before.
pub fn use_up_switchovers() {
  wait_until(0)
  for start in [days(-3), days(-2), days(-1)] {
    expect record("ed", [down("db", start, start + 30)], unavoidable: true).status() == 201
  }
}
