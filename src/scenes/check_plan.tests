// POST /checks: which plans can be judged, and what a report says. See budgets.tests too.
import json
import time { Timestamp }
import server/scenarios { Reply, anonymous }
import ../chain_json { ChainView }
import ../main { with_server }
import ../plan_json { TimedOutage }
import ../report { RiskView }
import ./bodies { down, plan_body }
import ./calls { checked, record, record_passing, shown, signed_in }
import ./hospitals
import ./minutes { hours }
import ./replies { breaches_of, judged_with, refusal }

with scenarios

// A function's timeline, as in "00:00 stopped 00:05 degraded 01:00".
fn timeline_of(reply: Reply, function: Int) -> Text {
  path = "functions.{function}.timeline"
  var line = copy reply.text_at("{path}.0.start")[11..16]
  for i in 0..reply.int_at("{path}.size") {
    line += " {reply.text_at("{path}.{i}.state")} {reply.text_at("{path}.{i}.end")[11..16]}"
  }

  line
}

// A function's chains, each as in "stopped 00:00-00:05 [this]: db outage, lab switching_over".
fn chains_of(reply: Reply, function: Int) -> List<Text> {
  json.decode<List<ChainView>>(reply.json_at("functions.{function}.chains")).map(chain => {
    during = chain.during.map(each => "{"{each.start}"[11..16]}-{"{each.end}"[11..16]}")
    path = chain.path.map(link => "{link.component} {link.reason.name}")
    "{chain.state.name} {during.join(" ")} [{chain.plans.join(" ")}]: {path.join(", ")}"
  })
}

fn further_failures(reply: Reply) -> List<RiskView> {
  json.decode<List<RiskView>>(reply.json_at("further_failures"))
}

test "a check says whether a plan passes, and why not" {
  with_server(() => {
    hospitals.store_shared_storage()
    expect checked([down("db-a", 0, 60)]).text_at("verdict") == "passed"
    expect checked([down("engine", 0, hours(7))]).text_at("verdict") == "passed"

    reply = checked([down("storage", 0, 16)])
    expect reply.status() == 200 and reply.text_at("verdict") == "failed"
    expect reply.text_at("period.end") == "2030-01-01T00:16:00Z"
    expect reply.json_at("breaches")
      == `[{"function":"lab-results","downtime_minutes":16,"allowed_downtime_minutes":15}]`
  })
}

test "a plan that can't be judged is refused" {
  with_server(() => {
    hospitals.store_shared_storage()
    fine = down("db-a", 0, 60)
    with_seconds = TimedOutage { ..fine, start: Timestamp.parse("2030-01-01T00:00:30Z") }
    for (outage, field) in [
      (down("db-c", 0, 60), "outages[1].component"),
      (down("db-a", 0, 0), "outages[1].end"),
      (with_seconds, "outages[1].start"),
    ] {
      reply = checked([fine, outage])
      expect refusal(reply) == "400 bad_request" and reply.text_at("field") == field
    }

    expect refusal(checked([])) == "400 bad_request"
    expect checked(List.filled(500, fine)).status() == 200
    expect refusal(checked(List.filled(501, fine))) == "400 bad_request"
    expect refusal(anonymous().post("/checks", plan_body([fine]))) == "401 bad_key"
  })
}

test "a title has at most 200 bytes" {
  with_server(() => {
    hospitals.store_critical_queue()
    (ed, outages, longest) = (signed_in("ed"), [down("db", 0, 30)], "é".repeat(100))
    expect ed.post("/checks", plan_body(outages, title: longest)).status() == 200
    expect refusal(ed.post("/checks", plan_body(outages, title: longest + "x")))
      == "400 bad_request"
  })
}

test "times may be sent in any zone, and are given back in UTC" {
  with_server(() => {
    hospitals.store_critical_queue()
    plan = `{"title":"Patching","outages":[`
      + `{"component":"db","start":"2030-01-01T02:00:00+02:00","end":"2029-12-31T19:30:00-05:00"}]}`
    reply = signed_in("ed").post("/checks", plan)
    expect reply.body == checked([down("db", 0, 30)]).body
    expect reply.json_at("period")
      == `{"start":"2030-01-01T00:00:00Z","end":"2030-01-01T00:30:00Z"}`
  })
}

test "a report shows which functions stop, when, and which lose a backup" {
  with_server(() => {
    hospitals.store_shared_storage()
    outages = [down("db-a", 10, 20), down("engine", 0, 30)]
    reply = checked(outages)
    expect reply.text_at("functions.0.name") == "lab-results"
    expect timeline_of(reply, 0) == "00:00 working 00:10 stopped 00:15 degraded 00:20 working 00:30"
    expect reply.json_at("functions.0.lost_backup")
      == `[{"start":"2030-01-01T00:15:00Z","end":"2030-01-01T00:20:00Z"}]`

    expect timeline_of(reply, 1) == "00:00 degraded 00:20 stopped 00:30 degraded 00:50"
    expect reply.text_at("functions.1.stops_at") == "2030-01-01T00:20:00Z"
    expect reply.int_at("functions.1.downtime_minutes") == 10
    expect reply.int_at("functions.1.lost_backup.size") == 0

    expect shown(record_passing(outages)).json_at("functions") == reply.json_at("functions")
  })
}

test "the worst affected functions come first" {
  with_server(() => {
    hospitals.store_shared_storage()
    reply = checked([down("engine", 0, 10)])
    expect reply.text_at("functions.0.name") == "labels" and reply.int_at("functions.size") == 2
    expect reply.text_at("functions.0.worst_state") == "degraded"
    expect reply.text_at("functions.1.worst_state") == "working"
  })
}

test "a stop is traced to this plan's outage and to a recorded one" {
  with_server(() => {
    hospitals.store_shared_storage()
    id = record("eve", [down("app-1", -60, 10)]).text_at("id")
    reply = checked([down("app-2", 0, 30)])
    expect reply.text_at("functions.0.chains.0.state") == "stopped"
    expect reply.json_at("functions.0.chains.0.during")
      == `[{"start":"2030-01-01T00:00:00Z","end":"2030-01-01T00:10:00Z"}]`
    expect reply.json_at("functions.0.chains.0.path")
      == `[{"component":"app-1","reason":"outage"},{"component":"lab-results","reason":"need_not_met"}]`
    expect reply.json_at("functions.0.chains.0.plans") == "[\"{id}\"]"
    expect reply.json_at("functions.0.chains.1.plans") == `["this"]`
    expect reply.text_at("functions.0.chains.2.path.1.reason") == "lost_backup"
    expect reply.int_at("functions.0.chains.size") == 3
      and reply.int_at("functions.1.chains.size") == 0
  })
}

test "a function loses a backup when something beneath it does" {
  with_server(() => {
    hospitals.store_critical_queue()
    reply = checked([down("db", 0, 30)])
    expect reply.text_at("functions.0.name") == "viewer"
    expect reply.text_at("functions.0.worst_state") == "degraded"
    expect timeline_of(reply, 0) == "00:00 degraded 00:30"
    expect reply.json_at("functions.0.lost_backup")
      == `[{"start":"2030-01-01T00:00:00Z","end":"2030-01-01T00:30:00Z"}]`
    expect not reply.json_at("functions.0").contains("stops_at")
    expect chains_of(reply, 0)
      == ["degraded 00:00-00:30 [this]: db outage, app lost_backup, viewer relies_on_degraded"]
  })
}

test "a queue has a chain for overflowing, then for filling, and then for catching up" {
  with_server(() => {
    hospitals.store_critical_queue()
    reply = checked([down("engine", 0, 30)])
    expect reply.text_at("verdict") == "passed" and reply.text_at("functions.0.name") == "lab"
    expect reply.int_at("functions.0.downtime_minutes") == 10
    expect chains_of(reply, 0) == [
      "stopped 00:20-00:30 [this]: engine outage, lab queue_full",
      "degraded 00:00-00:20 [this]: engine outage, lab queueing",
      "degraded 00:30-00:50 []: lab catching_up",
    ]
  })
}

test "the plan that filled a queue is judged with, but no chain names it" {
  with_server(() => {
    hospitals.store_critical_queue()
    filler = record_passing([down("engine", 0, 20)])
    reply = checked([down("engine", 21, 38)])
    breaches = breaches_of(reply)
    expect breaches.map(each => (each.downtime_minutes, each.allowed_downtime_minutes))
      == [(16, 15), (16, 15)]
    expect breaches[0].earlier_plan is none and breaches[1].earlier_plan == filler
    expect timeline_of(reply, 0) == "00:21 degraded 00:22 stopped 00:38 degraded 00:58"
    expect judged_with(reply) == [filler] and not reply.json_at("functions").contains(filler)
  })
}

test "a report lists the further failures that would stop something critical, new ones first" {
  with_server(() => {
    hospitals.store_shared_storage()
    reply = checked([down("app-1", 0, 30)])
    expect further_failures(reply).map(risk => copy risk.component)
      == ["app-2", "app-3", "db-a", "storage"]
    expect reply.json_at("further_failures.0")
      == `{"component":"app-2","fails_at":"2030-01-01T00:00:00Z","function":"lab-results",`
        + `"stops_at":"2030-01-01T00:00:00Z","added_minutes":30,"added_minutes_without_plan":0}`
  })
}

test "a risk that the plan makes worse comes before one that it doesn't change" {
  with_server(() => {
    hospitals.store_budgeted_switchovers()
    reply = checked([down("spare", 600, 840), down("web-a", 600, 840)])
    expect reply.text_at("verdict") == "passed"
    listed = further_failures(reply).map(risk => {
      "{risk.component} {risk.function} {risk.added_minutes} {risk.added_minutes_without_plan}"
    })

    expect listed == ["web-b xray 240 0", "db lab 240 10", "admit-switch admissions 240 240"]
  })
}
