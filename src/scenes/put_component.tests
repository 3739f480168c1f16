// PUT /components/:name: who may store a component, and which bodies are refused.
import json
import server/scenarios { Reply, anonymous, kill, start }
import ../main { with_server }
import ./bodies { budgets_of, critical, need_of, server, server_needing, with_field }
import ./calls { put, remove, signed_in, stored }
import ./hospitals { wristbands_with }
import ./replies { refusal }

with scenarios

test "only a system owner stores a component, and it survives a crash" {
  with_server(() => {
    expect refusal(anonymous().put("/components/db", server)) == "401 bad_key"
    expect refusal(signed_in("mallory").put("/components/db", server)) == "401 bad_key"
    expect refusal(signed_in("ed").put("/components/db", server)) == "403 forbidden"
    expect put("db", server).status() == 201

    kill()
    start([])
    expect put("db", server).status() == 200
  })
}

test "a component that makes no sense is refused" {
  with_server(() => {
    hospitals.store_servers(["a", "b"])
    expect refusal(put("DB", server)) == "400 bad_request"
    expect refusal(put("lab", `{"kind":"function","need":[{"of":["a"]}]}`)) == "400 unknown_name"
    for body in [
      `{"kind":"critical_function"}`,
      `{"kind":"critical_function","allowed_downtime_minutes":-1}`,
      `{"kind":"function","allowed_downtime_minutes":5}`,
      `{"kind":"function","needs":[{"of":[]}]}`,
      `{"kind":"function","needs":[{"of":["a","b"],"at_least":0}]}`,
      `{"kind":"function","needs":[{"of":["a","b"],"at_least":3}]}`,
      `{"kind":"function","needs":[{"of":["a","a"],"at_least":1}]}`,
      `{"kind":"function","needs":[{"of":["a"],"standbys":[{"name":"a","switchover_minutes":1}]}]}`,
      `{"kind":"function","needs":[{"of":["a"],"standbys":[{"name":"b"}]}]}`,
    ] {
      expect refusal(put("lab", body)) == "400 bad_request"
    }
  })
}

test "a description has at most 1,000 bytes, and is removed if it's left out" {
  with_server(() => {
    hospitals.store_critical_queue()
    longest = "é".repeat(500)
    expect put("db", with_field(server, "description", json.quote(longest))).status() == 200
    too_long = with_field(server, "description", json.quote(longest + "x"))
    expect refusal(put("db", too_long)) == "400 bad_request"
    expect stored("db").text_at("description") == longest
    expect put("db", server).status() == 200 and stored("db").text_at("description") == ""
  })
}

test "budgets that make no sense are refused" {
  with_server(() => {
    hospitals.store_servers(["print"])
    bodies: List<Text> = [
      `{"kind":"critical_function"}`,
      `{"kind":"system","budgets":[{"minutes":10,"per_minutes":60}]}`,
      `{"kind":"function","budgets":[{"minutes":10,"per_minutes":60}]}`,
      `{"kind":"critical_function","budgets":[{"minutes":1.5,"per_minutes":60}]}`,
      `{"kind":"critical_function","budgets":[{"minutes":10}]}`,
      wristbands_with([]),
      wristbands_with([(60, 60)]),
      wristbands_with([(-1, 60)]),
      wristbands_with([(10, 525_601)]),
      wristbands_with([(10, 60), (20, 120), (5, 60)]),
      wristbands_with([(1, 10), (1, 20), (1, 30), (1, 40), (1, 50)]),
    ]

    for body in bodies { expect refusal(put("wristbands", body)) == "400 bad_request" }
  })
}

test "budgets are stored, and shown only for a component that has them" {
  with_server(() => {
    hospitals.store_many_budgets()
    kill()
    start([])
    expect stored("wristbands").json_at("budgets")
      == `[{"minutes":10,"per_minutes":60},{"minutes":25,"per_minutes":10080}]`
    expect stored("print").body == `{"name":"print","kind":"system","description":"","needs":[]}`

    widest = [(525_599, 525_600), (0, 1), (5, 7), (5, 6)]
    expect put("wristbands", wristbands_with(widest)).json_at("budgets") == budgets_of(widest)
  })
}

test "a dependency can't be missing, removed or circular" {
  with_server(() => {
    missing = put("app", server_needing("db"))
    expect refusal(missing) == "409 missing_dependency"
    expect missing.text_at("message") == "app would need db, which wouldn't exist."
    standby =
      `{"kind":"system","needs":[{"of":["db"],"standbys":[{"name":"x","switchover_minutes":1}]}]}`
    expect put("db", server).status() == 201
    expect refusal(put("app", standby)) == "409 missing_dependency"

    expect put("app", server_needing("db")).status() == 201
    expect refusal(remove("db")) == "409 missing_dependency"
    expect refusal(put("db", server_needing("app"))) == "409 dependency_cycle"
    expect refusal(put("db", server_needing("db"))) == "409 dependency_cycle"
    expect stored("db").int_at("needs.size") == 0
  })
}

test "a component can be sent back as it was read, but only under its own name" {
  with_server(() => {
    hospitals.store_budgeted_switchovers()
    (lab, xray) = (copy stored("lab").body, copy stored("xray").body)
    expect put("lab", lab).status() == 200 and stored("lab").body == lab
    refused = put("xray", lab)
    expect refusal(refused) == "400 bad_request" and refused.text_at("field") == "name"
    expect stored("xray").body == xray
    expect refusal(put("new", lab)) == "400 bad_request"
    expect refusal(stored("new")) == "404 not_found"
  })
}

test "a PUT that repeats a field is told which, even if it leaves out a list too" {
  with_server(() => {
    hospitals.store_budgeted_switchovers()
    original = copy stored("lab").body
    for (name, body, field) in [
      ("app", `{"kind":"system","needs":[{"of":["db"]}],"needs":[]}`, "needs"),
      ("app", `{"kind":"system","needs":[{"of":["db"],"of":["spare"]}]}`, "needs[0].of"),
      ("lab", `{"kind":"system","kind":"system"}`, "kind"),
    ] {
      refused = put(name, body)
      expect refusal(refused) == "400 bad_request" and refused.text_at("field") == field
      expect refused.text_at("message") == "{field}: appears twice"
    }

    expect refusal(stored("app")) == "404 not_found"
    expect stored("lab").body == original and put("lab", original).status() == 200
  })
}

test "a PUT names its first repeat, even among unknown or invalid fields" {
  with_server(() => {
    hospitals.store_budgeted_switchovers()
    for (body, field) in [
      (`{"kind":"system","\u006bind":"system"}`, "kind"),
      (`{"needs":[{"of":["db"],"of":[]}],"needs":[]}`, "needs[0].of"),
      (`{"needs":[],"needs":[{"of":["db"],"of":[]}]}`, "needs"),
      (`{"kind":"server","needs":[{"of":[]},{"of":["db"],"of":["db"]}]}`, "needs[1].of"),
      (`{"color":"red","kind":"system","kind":"system"}`, "kind"),
      (`{"kind":"system","color":"red","color":"red"}`, "color"),
    ] {
      for name in ["lab", "new", "NEW"] {
        refused = put(name, body)
        expect refusal(refused) == "400 bad_request" and refused.text_at("field") == field
        expect refused.text_at("message") == "{field}: appears twice"
      }
    }
  })
}

test "a PUT names the text that has half a character" {
  with_server(() => {
    hospitals.store_budgeted_switchovers()
    for (body, field) in [
      (`{"kind":"system","description":"\ud83d"}`, "description"),
      (`{"description":"\ud83d\ude00 \ufffd","needs":[{"of":["db","\ude00"]}]}`, "needs[0].of[1]"),
    ] {
      refused = put("lab", body)
      expect refusal(refused) == "400 bad_request" and refused.text_at("field") == field
      expect refused.text_at("message") == "{field}: has half of a surrogate pair"
    }
  })
}

test "a PUT with several faults is refused for them in a fixed order" {
  with_server(() => {
    hospitals.store_budgeted_switchovers()

    // Each has the faults of all those after it.
    unknown_need = `{"kind":"system","needs":[{"of":["new"]}],"budgets":[]}`
    wrong_name = with_field(unknown_need, "name", `"xray"`)
    no_budgets = `{"kind":"system","needs":[{"of":["new"]}],"name":"xray","color":1}`
    for (name, body, message) in [
      (
        "LAB",
        `{"needs":[{"of":["new"]}],"name":"xray","color":1,"color":1}`,
        "color: appears twice",
      ),
      ("LAB", no_budgets, "name: must be 1 to 64"),
      ("lab", no_budgets, "This component has budgets"),
      ("lab", with_field(wrong_name, "color", "1"), "color: isn't a known field"),
      ("lab", wrong_name, "name: must be the name in the path"),
      ("lab", unknown_need, "lab would need new"),
    ] {
      expect put(name, body).text_at("message").starts_with(message)
    }
  })
}
