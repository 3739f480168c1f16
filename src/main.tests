// These run the real server on a simulated network, disk and clock.
import json
import tasks
import time { Timestamp }
import server/access_test { Customer }
import server/request_search
import server/scenarios {
  Reply, TestClient, anonymous, as_user, day, kill, power_loss, set_disk_fault, start, wait,
}
import ./plan_json { TimedOutage }
import ./times { Interval }

with scenarios

pub fn with_server(scenario: fn()) {
  settings: List<Text> = [
    "OWNER_TOKENS=olga:[REDACTED]olga",
    "ENGINEER_TOKENS=ed:[REDACTED]ed,eve:[REDACTED]eve",
  ]

  scenarios.run(main, settings: settings, scenario)
}

fn signed_in(name: Str) -> TestClient {
  as_user(name).with_header("authorization", "Bearer [REDACTED]{name}")
}

fn put(name: Str, body: Str) -> Reply { signed_in("olga").put("/components/{name}", body) }

const server = `{"kind":"system"}`

fn needing(name: Str) -> Text { `{"kind":"system","needs":[{"of":["` + name + `"]}]}` }

// A time such as "02:00", on the day after the scene starts.
fn at(time: Str) -> Text { "2027-03-02T{time}:00Z" }

fn timestamp(time: Str) -> Timestamp {
  Timestamp.parse(at(time)) catch _ { panic("it's a time") }
}

fn down(component: Str, start: Str, end: Str) -> TimedOutage {
  TimedOutage { component, start: timestamp(start), end: timestamp(end) }
}

fn plan_of(outages: [TimedOutage]) -> Text {
  json.object().put("title", "Patching").put("outages", copy outages).finish()
}

fn checked(outages: [TimedOutage]) -> Reply { signed_in("ed").post("/checks", plan_of(outages)) }

fn record(name: Str, outages: [TimedOutage]) -> Reply {
  signed_in(name).post("/plans", plan_of(outages))
}

fn unavoidable(outages: [TimedOutage]) -> Text {
  json.object()
    .put("title", "Breakdown")
    .put("unavoidable", true)
    .put("outages", copy outages)
    .finish()
}

fn record_unavoidable(name: Str, outages: [TimedOutage]) -> Reply {
  signed_in(name).post("/plans", unavoidable(outages))
}

// Waits until some seconds past a time such as "02:00". A long wait can be up to 1 ms short.
fn wait_until(time: Str, seconds: Int) {
  wait(Moment.from_seconds(timestamp(time).to_parts().0 + seconds) - Clock.now() + 1ms)
}

fn record_passing(outages: [TimedOutage]) -> Text {
  reply = record("ed", outages)
  expect reply.status() == 201 and reply.text_at("verdict") == "passed"
  reply.text_at("id")
}

fn search(plan: Str, step: Int, steps: Int) -> Reply {
  body = "{plan.trim_suffix("}")},\"step_minutes\":{step},\"steps\":{steps}}"
  signed_in("ed").post("/openings", body)
}

// In the scenes on finishing, times are minutes from 02:00, which is when they're played.
fn minute_zero() -> Int { timestamp("02:00").to_parts().0 / 60 }

fn out(component: Str, start: Int, end: Int) -> TimedOutage {
  TimedOutage {
    component,
    start: times.timestamp(minute_zero() + start),
    end: times.timestamp(minute_zero() + end),
  }
}

const lab_needs = `"needs":[{"of":["db"],"standbys":[{"name":"spare","switchover_minutes":10}]}]`

fn set_up_clinic() {
  for name in ["admit-switch", "db", "spare", "web-a", "web-b", "till"] {
    expect put(name, server).status() == 201
  }

  allowed = `"allowed_downtime_minutes":15`
  for (name, fields) in [
    ("admissions", allowed + `,"needs":[{"of":["admit-switch"]}]`),
    ("xray", allowed + `,"needs":[{"of":["web-a","web-b"],"at_least":1}]`),
    ("lab", lab_needs + `,"budgets":[{"minutes":30,"per_minutes":43200}]`),
  ] {
    expect put(name, critical(fields)).status() == 201
  }

  wait_until("02:00", seconds: 0)
}

fn critical(fields: Str) -> Text { `{"kind":"critical_function",` + fields + `}` }

fn set_up_lab() {
  for name in ["db", "spare"] { expect put(name, server).status() == 201 }

  limits = `"allowed_downtime_minutes":15,"budgets":[{"minutes":30,"per_minutes":43200}]`
  expect put("lab", critical(limits + `,"needs":[{"of":["db"]}]`)).status() == 201
}

fn expect_refusal(reply: Reply, status: Int, code: Str) {
  expect reply.status() == status and reply.text_at("error") == code
  expect not reply.text_at("message").is_blank()
}

fn expect_repeated(field: Str, reply: Reply) {
  expect_refusal(reply, 400, "bad_request")
  expect reply.text_at("message") == "{field}: appears twice" and reply.text_at("field") == field
}

// Each way to give one field of this JSON a second time, as that field's path and the new text.
fn with_one_repeat(value: json.Node, again: Str) -> List<(Text, Text)> {
  whole = value.json()
  var found = List<(Text, Text)>(), parts = List<(Text, json.Node)>()
  for member in value.as_object() else json.no_members {
    repeat = "{json.quote(member.name)}:{again}"
    found.push((".{member.name}", "{whole.trim_suffix("}")},{repeat}}"))
    parts.push((".{member.name}", member.value))
  }

  for item in value.as_list() else json.no_items { parts.push(("[{parts.size}]", item)) }

  for (step, part) in parts {
    for (path, text) in with_one_repeat(part, again) {
      found.push((step + path, whole.replace(part.json(), text)))
    }
  }

  found
}

test "every route names a repeated field, wherever it is and whatever it holds" (
  value: json.Sample,
) {
  with_server(() => {
    set_up_lab()
    (olga, original) = (signed_in("olga"), everything_stored())
    lab = critical(
      `"name":"lab","description":"Results","allowed_downtime_minutes":5,`
        + `"budgets":[{"minutes":5,"per_minutes":60},{"minutes":9,"per_minutes":600}],`
        + `"needs":[{"of":["db","spare"],"at_least":1,"buffer_minutes":5},`
        + `{"of":["db"],"standbys":[{"name":"spare","switchover_minutes":10}]}]`
    )
    plan = unavoidable([out("db", 0, 10), out("spare", 20, 30)])
    for (method, path, accepted) in [
      ("PUT", "/components/lab", lab),
      ("POST", "/checks", plan),
      ("POST", "/plans", plan),
      ("POST", "/openings", plan.trim_suffix("}") + `,"step_minutes":60,"steps":3}`),
    ] {
      for (field, body) in with_one_repeat(json.parse(accepted).root(), value.tree().json()) {
        expect_repeated(field.trim_prefix("."), olga.call(method, path, body))
      }
    }

    expect everything_stored() == original
  })
}

// Each route that writes, with a path and a body that it accepts.
fn accepted_writes() -> List<(Text, Text, Text)> {
  begun = record_passing([out("till", -20, 220)])
  [
    ("PUT", "/components/till", server),
    ("POST", "/plans", plan_of([out("till", 600, 610)])),
    ("POST", "/plans/{begun}/finish", "\{}"),
    ("DELETE", "/plans/{begun}", "\{}"),
    ("DELETE", "/components/xray", "\{ }\n"),
  ]
}

fn everything_stored() -> Text {
  signed_in("ed").get("/components").body + signed_in("ed").get("/plans").body
}

test "no write goes ahead with a body that says more than it reads" (value: json.Sample) {
  set_time_limit(120s)
  with_server(() => {
    set_up_clinic()
    (olga, extra) = (signed_in("olga"), value.tree().json())
    for (method, path, accepted) in accepted_writes() {
      original = everything_stored()
      with_field = "{accepted.trim_suffix("}")},\"end\":{extra}}".replace("\{,", "\{")
      for body in [with_field, "[{extra}]", accepted + extra, "null", " ", "end=03:00"] {
        for body_type in [scenarios.BodyType.json, :form] {
          expect olga.call(method, path, body, body_type).status() == 400
        }
      }

      expect everything_stored() == original
      expect olga.call(method, path, accepted).status() < 300
    }
  })
}

// Their three switchovers use up the lab's budget.
fn record_three_breakdowns() {
  set_up_clinic()
  for from in [-4_320, -2_880, -1_440] {
    expect record_unavoidable("ed", [out("db", from, from + 30)]).status() == 201
  }
}

test "each refusal has its code and a message, and changes nothing" {
  with_server(() => {
    record_three_breakdowns()
    begun = "/plans/" + record_passing([out("till", -20, 220)])
    to_come = "/plans/" + record_passing([out("till", 600, 610)])
    original = everything_stored()
    for (caller, method, path, body, status, code) in [
      ("mallory", "GET", "/components", "", 401, "bad_key"),
      ("ed", "GET", "/nowhere", "", 404, "no_route"),
      ("ed", "PATCH", "/components/lab", "", 405, "bad_method"),
      ("ed", "GET", "/components/new", "", 404, "not_found"),
      ("ed", "PUT", "/components/new", server, 403, "forbidden"),
      ("olga", "PUT", "/components/NEW", server, 400, "bad_request"),
      ("olga", "PUT", "/components/new", "not JSON", 400, "bad_request"),
      ("olga", "PUT", "/components/new", critical(lab_needs), 400, "bad_request"),
      ("olga", "PUT", "/components/new", `{"kind":"system","name":"db"}`, 400, "bad_request"),
      ("olga", "PUT", "/components/new", `{"kind":"system","need":[]}`, 400, "unknown_name"),
      ("olga", "PUT", "/components/new", server.pad_end(262_145), 413, "too_large"),
      ("olga", "PUT", "/components/lab", server, 400, "bad_request"),
      ("olga", "PUT", "/components/db", needing("new"), 409, "missing_dependency"),
      ("olga", "PUT", "/components/db", needing("lab"), 409, "dependency_cycle"),
      ("olga", "DELETE", "/components/new", "", 404, "not_found"),
      ("olga", "DELETE", "/components/xray", "[]", 400, "bad_request"),
      ("olga", "DELETE", "/components/spare", "", 409, "missing_dependency"),
      ("olga", "DELETE", "/components/till", "", 409, "outage_recorded"),
      ("ed", "POST", "/checks", plan_of([out("new", 0, 10)]), 400, "bad_request"),
      ("ed", "POST", "/openings", plan_of([out("db", 0, 10)]), 400, "bad_request"),
      ("ed", "POST", "/plans", plan_of([out("db", 10, 10)]), 400, "bad_request"),
      ("ed", "POST", "/plans", plan_of([out("db", 60, 90)]), 409, "plan_fails"),
      ("ed", "POST", "/plans", unavoidable([out("db", 60, 90)]), 403, "owner_needed"),
      ("ed", "POST", "/plans", plan_of([out("db", -4_320, -1_410)]), 403, "owner_needed"),
      ("ed", "GET", "/plans?limit=0", "", 400, "bad_request"),
      ("ed", "GET", "/plans/none", "", 404, "not_found"),
      ("eve", "POST", "{begun}/finish", "", 403, "forbidden"),
      ("ed", "POST", "{begun}/finish", "[]", 400, "bad_request"),
      ("ed", "POST", "{to_come}/finish", "", 409, "not_begun"),
      ("eve", "DELETE", to_come, "", 403, "forbidden"),
      ("ed", "DELETE", to_come, "[]", 400, "bad_request"),
      ("ed", "DELETE", begun, "", 403, "owner_needed"),
    ] {
      expect_refusal(signed_in(caller).call(method, path, body), status, code)
      expect everything_stored() == original
    }
  })
}

// Everyone works in one hospital, so the people are the same whatever the customer's name.
fn set_up_staff(name: Str) -> Customer {
  lab = `{"kind":"critical_function","allowed_downtime_minutes":15,"needs":[`
    + `{"of":["NAME-app","NAME-spare"],"at_least":1,"buffer_minutes":5},`
    + `{"of":["NAME-db"],"standbys":[{"name":"NAME-spare","switchover_minutes":20}]}],`
    + `"budgets":[{"minutes":12,"per_minutes":60},{"minutes":25,"per_minutes":1440}]}`
  set_up = [
    put("{name}-app", server),
    put("{name}-db", server),
    put("{name}-spare", server),
    put("{name}-unused", server),
    put("{name}-lab", lab.replace("NAME", name)),
    checked([down("{name}-db", "02:00", "02:20")]),
    search(plan_of([down("{name}-db", "02:00", "02:10")]), step: 60, steps: 3),
    record("ed", [down("{name}-db", "02:00", "02:10")]),
    record("ed", [out("{name}-app", -1_440, -60)]),  // It's under way, so it can be finished.
  ]

  expect set_up.all(reply => reply.status() < 300)
  (olga, ed) = (signed_in("olga"), signed_in("ed"))
  Customer { people: [olga, ed], refused: [(ed, "PUT DELETE /components/*")] }
}

// These two find every route by themselves, including any that's added later.
test "no route lets in a stranger, or lets an engineer change a component" {
  set_time_limit(5m)
  access_test.run(with_server, set_up_staff, [:shared("/*")])
}

test "no sequence of requests breaks a rule or panics" (seed: request_search.Seed) {
  request_search.run(with_server, seed, set_up_staff)
}
