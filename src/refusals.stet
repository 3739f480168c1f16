// Refusals that the routes share, or whose message has names. Those go to the caller, and not to
// the log.
import error { Error }
import json
import server/http { Request, Response }
import ./model { Fault, max_components, max_links }

// The response to every failure is {"error": code, "message": sentence}.
pub fn respond(request: Request, failure: Error) -> Response {
  (sentence, values) = failure.sentence() else return http.coded_errors(request, failure)
  var message = sentence
  for (name, value) in values { message = message.replace("\{{name}}", value) }

  body = json.object().put("error", http.error_code(request, failure)).put("message", message)
  http.json(failure.status, body.finish())
}

// For a write that reads no body. It can't be undone, so it mustn't go ahead if it was asked for
// something else.
pub fn check_empty(body: http.Body, message: error.Sentence) {
  if body.bytes.is_empty() { return }
  sent = json.parse(body.bytes) catch _ { fail error.bad_request(message) }
  if sent.root().as_object()?.count() != 0 { fail error.bad_request(message) }
}

// A json.Doc refuses a repeated field or half a character without saying where. This finds the
// first of those, and leaves any other failure as it is.
pub fn with_bad_field(take failure: Error, body: http.Body) -> Error {
  options = json.Options { allow_duplicates: true, from_request: true, keep_deeper_raw: true }
  sent = json.parse_with(body.bytes, options) catch _ { return failure }
  check_fields(sent.root()) catch found { return http.json_failure(found) }
  failure
}

fn check_fields(node: json.Node) {
  match node.value() {
    :object(members) => {
      var seen = Set<Text>()
      for member in members {
        if not seen.add(member.name) { fail member.value.error("appears twice") }

        // allow(may-not-terminate): Each call goes a level down, and only 100 are parsed.
        check_fields(member.value)
      }
    }
    :list(items) => for item in items { check_fields(item) }
    :text(_) if json.has_lone_surrogate(node.raw().text()) => {
      fail node.error("has half of a surrogate pair")
    }
    else => {}
  }
}

pub fn outage_recorded(name: Str, plan_id: Str) -> Error {
  error.with_sentence(
    error.conflict(code: "outage_recorded"),
    `Plan {plan} has an outage of {name} that isn't over.`,
    [("plan", plan_id), ("name", name)],
  )
}

pub fn stop_erased(function: Str) -> Error {
  error.with_sentence(
    error.new(403, "a stop that has begun would be erased", code: "owner_needed"),
    `An owner has to record this plan, since {function} would count as running in a minute in which it was stopped.`,
    [("function", function)],
  )
}

pub fn left_out(fields: [Text]) -> Error {
  error.with_sentence(
    error.bad_request("a stored list was left out"),
    `This component has {fields}, which the body leaves out. Send them again, or send [] to remove them.`,
    [("fields", fields.join(" and "))],
  )
}

pub fn for_fault(fault: Fault) -> Error {
  match fault {
    :missing(name, needed_by) => error.with_sentence(
      error.conflict(code: "missing_dependency"),
      `{needed_by} would need {name}, which wouldn't exist.`,
      [("needed_by", needed_by), ("name", name)],
    )
    :cycle(names) => error.with_sentence(
      error.conflict(code: "dependency_cycle"),
      `These would need each other in a circle: {names}.`,
      [("names", names.join(", "))],
    )
    :too_large => error.conflict(
      "There may be at most {max_components} components, with {max_links} names in their needs.",
      code: "too_many_components",
    )
  }
}
