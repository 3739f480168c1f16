// Every refusal that has a code or a sentence of our own. The exception is a bad field's, which is
// worded where that field is read. Names go in by `with_sentence`, which keeps them out of the log.
import error { Error }
import format { Flat }
import json { Json }
import server/http { Request, Response }
import ./model { Fault, max_components, max_links }
import ./report { Summary }
import ./state { max_recorded_outages }

// The response to every failure is {"error": code, "message": sentence}.
pub fn respond(request: Request, failure: Error) -> Response {
  (sentence, values) = failure.sentence() else return http.coded_errors(request, failure)
  var message = sentence
  for (name, value) in values { message = message.replace("\{{name}}", value) }

  body = json.object().put("error", http.error_code(request, failure)).put("message", message)
  http.json(failure.status, body.finish())
}

pub fn left_out(fields: [Text]) -> Error {
  error.with_sentence(
    error.bad_request("a stored list was left out"),
    `This component has {fields}, which the body leaves out. Send them again, or send [] to remove them.`,
    [("fields", fields.join(" and "))],
  )
}

pub fn for_fault(fault: Fault) -> Error {
  match fault {
    :missing(name, needed_by) => error.with_sentence(
      error.conflict(code: "missing_dependency"),
      `{needed_by} would need {name}, which wouldn't exist.`,
      [("needed_by", needed_by), ("name", name)],
    )
    :cycle(names) => error.with_sentence(
      error.conflict(code: "dependency_cycle"),
      `These would need each other in a circle: {names}.`,
      [("names", names.join(", "))],
    )
    :too_large => error.conflict(
      "There may be at most {max_components} components, with {max_links} names in their needs.",
      code: "too_many_components",
    )
  }
}

pub fn outage_recorded(name: Str, plan_id: Str) -> Error {
  error.with_sentence(
    error.conflict(code: "outage_recorded"),
    `Plan {plan} has an outage of {name} that isn't over.`,
    [("plan", plan_id), ("name", name)],
  )
}

// These three writes can't be undone, so they mustn't go ahead if they were asked for something
// else.
pub fn removal_with_body() -> Error {
  error.bad_request("A component can only be removed whole, so send no body.")
}

pub fn finish_with_body() -> Error {
  error.bad_request("A plan can only be finished now, so send no body.")
}

pub fn cancel_with_body() -> Error {
  error.bad_request("A plan can only be canceled whole, so send no body.")
}

fn owner_needed(reason: error.Sentence) -> Error { error.new(403, reason, code: "owner_needed") }

pub fn unavoidable_too_soon() -> Error {
  owner_needed("An owner has to record an unavoidable plan with an outage that hasn't begun.")
}

pub fn stop_erased(function: Str) -> Error {
  error.with_sentence(
    owner_needed("a stop that has begun would be erased"),
    `An owner has to record this plan, since {function} would count as running in a minute in which it was stopped.`,
    [("function", function)],
  )
}

pub fn cancel_too_late() -> Error {
  owner_needed(
    "An owner has to cancel a plan that has begun. If the work is done, finish it with POST /plans/:id/finish."
  )
}

pub fn not_begun() -> Error {
  error.conflict("None of this plan's outages has begun. Cancel it instead.", code: "not_begun")
}

pub fn too_many_outages() -> Error {
  error.conflict(
    "At most {max_recorded_outages} outages may be on record. Delete some old plans.",
    code: "too_many_outages",
  )
}

data PlanFails is Json { error: Text, message: Text, summary: Flat<Summary> }

// It's a whole response, since an Error has no room for the summary.
pub fn plan_fails(take summary: Summary) -> Response {
  message = "A critical function would be stopped for too long."
  http.json(409, json.encode(PlanFails { error: "plan_fails", message, summary: Flat(summary) }))
}
