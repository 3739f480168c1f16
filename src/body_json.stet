// Looks at a request's body as plain JSON, for what reading it as a type wouldn't show.
import error { Error }
import json
import server/http

// Whether it's empty or `{}`.
pub fn says_nothing(body: http.Body) -> Bool {
  if body.bytes.is_empty() { return true }
  sent = json.parse(body.bytes) catch _ { return false }
  sent.root().as_object()?.count() == 0
}

// Refuses what a route's json.Doc parameter would, but names the field that's at fault.
pub fn parse(body: http.Body) -> json.Doc {
  options = json.Options { from_request: true, keep_deeper_raw: true }
  sent = json.parse_with(body.bytes, options) catch failure {
    fail with_bad_field(http.json_failure(failure), body)
  }

  if json.has_lone_surrogate(body.bytes) {
    fail with_bad_field(error.bad_request("has half of a surrogate pair"), body)
  }

  sent
}

// Finds the first repeated field or half a character, and leaves any other failure as it is.
fn with_bad_field(take failure: Error, body: http.Body) -> Error {
  options = json.Options { allow_duplicates: true, from_request: true, keep_deeper_raw: true }
  sent = json.parse_with(body.bytes, options) catch _ { return failure }
  check_fields(sent.root()) catch found { return http.json_failure(found) }
  failure
}

fn check_fields(node: json.Node) {
  match node.value() {
    :object(members) => {
      var seen = Set<Text>()
      for member in members {
        if not seen.add(member.name) { fail member.value.error("appears twice") }

        // allow(may-not-terminate): Each call goes a level down, and only 100 are parsed.
        check_fields(member.value)
      }
    }
    :list(items) => for item in items { check_fields(item) }
    :text(_) if json.has_lone_surrogate(node.raw().text()) => {
      fail node.error("has half of a surrogate pair")
    }
    else => {}
  }
}
