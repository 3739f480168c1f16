// The requests that scenes make. Olga is an owner, and Ed and Eve are engineers.
import server/scenarios { Reply, TestClient, as_user }
import ../plan_json { TimedOutage }
import ./bodies { plan_body, search_body }

pub fn signed_in(name: Str) -> TestClient {
  as_user(name).with_header("authorization", "Bearer [REDACTED]{name}")
}

pub fn put(name: Str, body: Str) -> Reply { signed_in("olga").put("/components/{name}", body) }

pub fn stored(name: Str) -> Reply { signed_in("ed").get("/components/{name}") }

pub fn remove(name: Str) -> Reply { signed_in("olga").delete("/components/{name}") }

pub fn checked(outages: [TimedOutage], unavoidable: Bool? = none) -> Reply {
  signed_in("ed").post("/checks", plan_body(outages, unavoidable))
}

pub fn search(outages: [TimedOutage], step: Int, steps: Int, unavoidable: Bool? = none) -> Reply {
  signed_in("ed").post("/openings", search_body(plan_body(outages, unavoidable), step, steps))
}

pub fn record(name: Str, outages: [TimedOutage], unavoidable: Bool? = none) -> Reply {
  signed_in(name).post("/plans", plan_body(outages, unavoidable))
}

// Ed records a plan that has to pass, and gets its id.
pub fn record_passing(outages: [TimedOutage]) -> Text {
  reply = record("ed", outages)
  expect reply.status() == 201 and reply.text_at("verdict") == "passed"
  reply.text_at("id")
}

pub fn shown(id: Str) -> Reply { signed_in("eve").get("/plans/{id}") }

pub fn plan_count() -> Int { signed_in("ed").get("/plans").int_at("plans.size") }

// The ids of the plans that have this verdict now.
pub fn listed_as(verdict: Str) -> List<Text> {
  page = signed_in("ed").get("/plans")
  var ids = List<Text>()
  for i in 0..page.int_at("plans.size") {
    if page.text_at("plans.{i}.verdict") == verdict { ids.push(page.text_at("plans.{i}.id")) }
  }

  ids
}

pub fn finish(name: Str, id: Str) -> Reply { signed_in(name).post("/plans/{id}/finish", "") }

pub fn cancel(name: Str, id: Str) -> Reply { signed_in(name).delete("/plans/{id}") }
