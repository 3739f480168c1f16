// The routes by which system owners store what each function needs.
import error
import format
import json { Json }
import server/http { Request, Response, SignedIn, Staff }
import server/verbs { Verbs }
import ./access
import ./body_json
import ./component { Component, Name }
import ./reads
import ./refusals
import ./state { database }
import ./writes { Warning }

pub fn add_routes(edit router: http.Router<Text>) {
  router.with(writes.limits, group => group.write("PUT /components/:name", put))
  router.read("GET /components", list)
  router.read("GET /components/:name", show)
  router.write("DELETE /components/:name", remove)
}

data NamedComponent is Json { name: Text, component: format.Flat<Component> }

fn named(name: Str, component: Component) -> NamedComponent {
  NamedComponent { name, component: format.Flat(component) }
}

data StoredComponent is Json {
  component: format.Flat<NamedComponent>,
  warning: format.Flat<Warning>,
}

// It may have the name, so that what was read can be sent back.
data SentComponent is Json { name: Text?, component: format.Flat<Component> }

// The body is read only after `fields` has been checked, so that an owner who leaves out a
// function's only budget is told that, and not that it has no limit.
fn put(
  owner: Staff<Text>,
  request: Request,
  name: Str,
  raw: http.Body,
  untyped: http.Later<json.Doc>,
  body: http.Later<SentComponent>,
) -> Response {
  fields = untyped.read() catch failure { fail body_json.with_bad_field(failure, raw) }
  _ = error.check_field("name", Name.of(name), "must be 1 to 64 of a-z, 0-9, '-', '_' and '.'")
  writes.respond(
    request,
    http.caller_of_staff(owner),
    (state, _, role, _) => {
      if not access.may_change_components(role) { fail error.forbidden() }
      if state.components.get(name) is some(stored) { check_mentioned(stored, fields) }

      // allow(mass-assignment): An owner describes the whole of a component.
      sent = body.read()
      if sent.name is some(other) and other != name {
        fail error.with_field(error.bad_request("must be the name in the path"), "name")
      }

      (is_new, component) = (not state.components.has(name), sent.component.value)
      state.components.put(name, component)
      _ = state.try_model() catch fault { fail refusals.for_fault(fault) }
      (is_new, component)
    },
    ((is_new, component), warning) => {
      http.json_of(if is_new { 201 } else { 200 }, StoredComponent {
        component: format.Flat(named(name, component)),
        warning: format.Flat(warning),
      })
    },
  )
}

// A list that's left out would be stored as an empty one, and plans that need it would then pass.
fn check_mentioned(stored: Component, fields: json.Doc) {
  var missing = List<Text>()
  if stored.needs.size > 0 and not fields.at("needs").has_value() { missing.push("needs") }
  if (stored.budgets?.size else 0) > 0 and not fields.at("budgets").has_value() {
    missing.push("budgets")
  }

  if not missing.is_empty() { fail refusals.left_out(missing) }
}

data Components is Json { components: List<NamedComponent> }

fn list(_: SignedIn<Text>, request: Request) -> Response {
  reads.respond(request, state => Components {
    components: state.components.all().map(row => named(row.key(), row.value())),
  })
}

fn show(_: SignedIn<Text>, name: Str) -> NamedComponent {
  named(name, error.found(database.state().components.get(name)))
}

fn remove(owner: Staff<Text>, request: Request, name: Str, body: http.Body) -> Response {
  if not body_json.says_nothing(body) { fail refusals.removal_with_body() }
  database.write(request, owner, (state, tx) => {
    if not state.components.has(name) { fail error.not_found() }
    if state.plan_still_needing(name, tx.now) is some(id) {
      fail refusals.outage_recorded(name, id)
    }

    state.components.remove(name)
    _ = state.try_model() catch fault { fail refusals.for_fault(fault) }
    http.empty(204)
  })
}
