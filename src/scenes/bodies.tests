// The JSON that scenes send.
import json
import ../plan_json { TimedOutage }
import ./minutes { at }

pub const server = `{"kind":"system"}`

// A list of needs, with just this one component.
pub fn need_of(name: Str) -> Text { "[{json.object().texts("of", [name]).finish()}]" }

pub fn server_needing(name: Str) -> Text {
  json.object().put("kind", "system").raw("needs", need_of(name)).finish()
}

// Each budget is its minutes and its per_minutes.
pub fn budgets_of(pairs: [(Int, Int)]) -> Text {
  json.encode(pairs.map(((minutes, per)) => {
    json.object().put("minutes", minutes).put("per_minutes", per).finish_raw()
  }))
}

// A critical function, with only the fields that are given. `budgets` and `needs` are JSON.
pub fn critical(allowed: Int? = none, budgets: Str? = none, needs: Str? = none) -> Text {
  var body = json.object().put("kind", "critical_function")
  if allowed is some(minutes) { body = body.put("allowed_downtime_minutes", minutes) }
  if budgets is some(list) { body = body.raw("budgets", list) }
  if needs is some(list) { body = body.raw("needs", list) }
  body.finish()
}

pub fn down(component: Str, start: Int, end: Int) -> TimedOutage {
  TimedOutage { component, start: at(start), end: at(end) }
}

pub fn plan_body(
  outages: [TimedOutage],
  unavoidable: Bool? = none,
  title: Str = "Patching",
) -> Text {
  var body = json.object().put("title", title)
  if unavoidable is some(flag) { body = body.put("unavoidable", flag) }
  body.put("outages", copy outages).finish()
}

// The object with one more field, whose `value` is JSON.
pub fn with_field(object: Str, name: Str, value: Str) -> Text {
  doc = json.parse(object) catch _ { panic("it's JSON") }
  var changed = json.object()
  for member in doc.root().as_object() else panic("it's an object") {
    changed = changed.raw(member.name, member.value.json())
  }

  changed.raw(name, value).finish()
}

pub fn search_body(plan: Str, step: Int, steps: Int) -> Text {
  with_field(with_field(plan, "step_minutes", "{step}"), "steps", "{steps}")
}
