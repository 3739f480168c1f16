// What every route's refusals have in common.
import json
import server/scenarios
import ../main { with_server }
import ./bodies { critical, down, plan_body, search_body, server, server_needing, with_field }
import ./calls { record_passing, signed_in }
import ./hospitals { db_with_standby }
import ./minutes { days, wait_until }
import ./replies { refusal }

with scenarios

fn everything_stored() -> Text {
  signed_in("ed").get("/components").body + signed_in("ed").get("/plans").body
}

// A json.Writer would leave out a repeated name. Each value is JSON.
fn object_of(members: [(Text, Text)]) -> Text {
  "\{{members.map(((name, value)) => "{json.quote(name)}:{value}").join(",")}}"
}

// Each way to give one field of this JSON a second time, as that field's path and the new text.
fn with_one_repeat(value: Str, again: Str) -> List<(Text, Text)> {
  doc = json.parse(value)
  var found = List<(Text, Text)>()
  if doc.root().as_object() is some(object) {
    members = object.map(member => (copy member.name, member.value.json()))
    for i, (name, inner) in members {
      found.push((".{name}", object_of(members + [(copy name, copy again)])))
      for (path, changed) in with_one_repeat(inner, again) {
        text = object_of(members[..i] + [(copy name, copy changed)] + members[i + 1..])
        found.push((".{name}{path}", text))
      }
    }
  }

  if doc.root().as_list() is some(list) {
    items = list.map(item => item.json())
    for i, item in items {
      for (path, changed) in with_one_repeat(item, again) {
        text = (items[..i] + [changed] + items[i + 1..]).join(",")
        found.push(("[{i}]{path}", "[{text}]"))
      }
    }
  }

  found
}

test "each refusal has its code and a message, and changes nothing" {
  with_server(() => {
    hospitals.store_budgeted_switchovers()
    hospitals.use_up_switchovers()
    begun = "/plans/" + record_passing([down("till", -20, 220)])
    to_come = "/plans/" + record_passing([down("till", 600, 610)])
    (one_more, over_all) = ([down("db", 60, 90)], [down("db", days(-3), days(-1) + 30)])
    original = everything_stored()
    for (caller, method, path, body, expected) in [
      ("mallory", "GET", "/components", "", "401 bad_key"),
      ("ed", "GET", "/nowhere", "", "404 no_route"),
      ("ed", "PATCH", "/components/lab", "", "405 bad_method"),
      ("ed", "GET", "/components/new", "", "404 not_found"),
      ("ed", "PUT", "/components/new", server, "403 forbidden"),
      ("olga", "PUT", "/components/NEW", server, "400 bad_request"),
      ("olga", "PUT", "/components/new", "not JSON", "400 bad_request"),
      ("olga", "PUT", "/components/new", critical(needs: db_with_standby), "400 bad_request"),
      ("olga", "PUT", "/components/new", `{"kind":"system","name":"db"}`, "400 bad_request"),
      ("olga", "PUT", "/components/new", `{"kind":"system","need":[]}`, "400 unknown_name"),
      ("olga", "PUT", "/components/new", server.pad_end(262_145), "413 too_large"),
      ("olga", "PUT", "/components/lab", server, "400 bad_request"),
      ("olga", "PUT", "/components/db", server_needing("new"), "409 missing_dependency"),
      ("olga", "PUT", "/components/db", server_needing("lab"), "409 dependency_cycle"),
      ("olga", "DELETE", "/components/new", "", "404 not_found"),
      ("olga", "DELETE", "/components/xray", "[]", "400 bad_request"),
      ("olga", "DELETE", "/components/spare", "", "409 missing_dependency"),
      ("olga", "DELETE", "/components/till", "", "409 outage_recorded"),
      ("ed", "POST", "/checks", plan_body([down("new", 0, 10)]), "400 bad_request"),
      ("ed", "POST", "/openings", plan_body([down("db", 0, 10)]), "400 bad_request"),
      ("ed", "POST", "/plans", plan_body([down("db", 10, 10)]), "400 bad_request"),
      ("ed", "POST", "/plans", plan_body(one_more), "409 plan_fails"),
      ("ed", "POST", "/plans", plan_body(one_more, unavoidable: true), "403 owner_needed"),
      ("ed", "POST", "/plans", plan_body(over_all), "403 owner_needed"),
      ("ed", "GET", "/plans?limit=0", "", "400 bad_request"),
      ("ed", "GET", "/plans/none", "", "404 not_found"),
      ("eve", "POST", "{begun}/finish", "", "403 forbidden"),
      ("ed", "POST", "{begun}/finish", "[]", "400 bad_request"),
      ("ed", "POST", "{to_come}/finish", "", "409 not_begun"),
      ("eve", "DELETE", to_come, "", "403 forbidden"),
      ("ed", "DELETE", to_come, "[]", "400 bad_request"),
      ("ed", "DELETE", begun, "", "403 owner_needed"),
    ] {
      expect refusal(signed_in(caller).call(method, path, body)) == expected
      expect everything_stored() == original
    }
  })
}

test "every route names a repeated field, wherever it is and whatever it holds" (
  value: json.Sample,
) {
  with_server(() => {
    hospitals.store_budgeted_switchovers()
    (olga, original) = (signed_in("olga"), everything_stored())
    lab = `{"kind":"critical_function","name":"lab","description":"Results",`
      + `"allowed_downtime_minutes":5,`
      + `"budgets":[{"minutes":5,"per_minutes":60},{"minutes":9,"per_minutes":600}],`
      + `"needs":[{"of":["db","spare"],"at_least":1,"buffer_minutes":5},`
      + `{"of":["db"],"standbys":[{"name":"spare","switchover_minutes":10}]}]}`
    plan = plan_body([down("db", 0, 10), down("spare", 20, 30)], unavoidable: true)
    for (method, path, accepted, field_count) in [
      ("PUT", "/components/lab", lab, 17),
      ("POST", "/checks", plan, 9),
      ("POST", "/plans", plan, 9),
      ("POST", "/openings", search_body(plan, step: 60, steps: 3), 11),
    ] {
      repeats = with_one_repeat(accepted, value.tree().json())
      expect repeats.size == field_count
      for (dotted, body) in repeats {
        (refused, field) = (olga.call(method, path, body), dotted.trim_prefix("."))
        expect refusal(refused) == "400 bad_request" and refused.text_at("field") == field
        expect refused.text_at("message") == "{field}: appears twice"
      }
    }

    expect everything_stored() == original
  })
}

test "no write goes ahead with a body that says more than it reads" (value: json.Sample) {
  set_time_limit(120s)
  with_server(() => {
    hospitals.store_budgeted_switchovers()
    wait_until(0)
    begun = record_passing([down("till", -20, 220)])
    writes: List<(Text, Text, Text)> = [
      ("PUT", "/components/till", server),
      ("POST", "/plans", plan_body([down("till", 600, 610)])),
      ("POST", "/plans/{begun}/finish", "\{}"),
      ("DELETE", "/plans/{begun}", "\{}"),
      ("DELETE", "/components/xray", "\{ }\n"),
    ]

    (olga, extra) = (signed_in("olga"), value.tree().json())
    for (method, path, accepted) in writes {
      original = everything_stored()
      with_end = with_field(accepted, "end", extra)
      for body in [with_end, "[{extra}]", accepted + extra, "null", " ", "end=03:00"] {
        for body_type in [scenarios.BodyType.json, :form] {
          expect olga.call(method, path, body, body_type).status() == 400
        }
      }

      expect everything_stored() == original
      expect olga.call(method, path, accepted).status() < 300
    }
  })
}
