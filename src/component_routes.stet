// The routes by which system owners store what each function needs.
import error
import format { Flat }
import json { Json }
import server/http { Request, Response, SignedIn, Staff }
import server/verbs { Verbs }
import ./access
import ./body_json
import ./component { Component }
import ./component_json { ComponentView, Draft, SentComponent }
import ./reads
import ./refusals
import ./state { State, database }
import ./writes { Warning }

pub fn add_routes(edit router: http.Router<Text>) {
  router.with(writes.limits, group => group.write("PUT /components/:name", put))
  router.read("GET /components", list)
  router.read("GET /components/:name", show)
  router.write("DELETE /components/:name", remove)
}

// `Draft` has the request's checks, in their order, and `store` makes the last one.
//
// The body's bytes show which fields it mentions or repeats. `sent` is the same body as a type,
// which is also what the tests in main.tests make up their requests from.
fn put(
  owner: Staff<Text>,
  request: Request,
  name: Str,
  body: http.Body,
  sent: http.Later<SentComponent>,
) -> Response {
  draft = Draft(name, body, sent)
  writes.respond(
    request,
    http.caller_of_staff(owner),
    (state, _, role, _) => {
      if not access.may_change_components(role) { fail error.forbidden() }
      component = draft.to_component(state.components.get(name))
      store(edit state, name, component)
    },
    (stored, warning) => put_reply(name, stored, warning),
  )
}

data Stored { component: Component, is_new: Bool }

// Fails if the components would no longer fit together.
fn store(edit state: State, name: Str, take component: Component) -> Stored {
  is_new = not state.components.has(name)
  state.components.put(name, component)
  _ = state.try_model() catch fault { fail refusals.for_fault(fault) }
  Stored { component, is_new }
}

data PutReply is Json { component: Flat<ComponentView>, warning: Flat<Warning> }

fn put_reply(name: Str, stored: Stored, warning: Warning) -> Response {
  component = Flat(component_json.view(name, stored.component))
  http.json_of(if stored.is_new { 201 } else { 200 }, PutReply {
    component,
    warning: Flat(warning),
  })
}

data Components is Json { components: List<ComponentView> }

fn list(_: SignedIn<Text>, request: Request) -> Response {
  reads.respond(request, state => Components {
    components: state.components.all().map(row => component_json.view(row.key(), row.value())),
  })
}

fn show(_: SignedIn<Text>, name: Str) -> ComponentView {
  component_json.view(name, error.found(database.state().components.get(name)))
}

fn remove(owner: Staff<Text>, request: Request, name: Str, body: http.Body) -> Response {
  if not body_json.says_nothing(body) { fail refusals.removal_with_body() }
  database.write(request, owner, (state, tx) => {
    if not state.components.has(name) { fail error.not_found() }
    if state.plan_still_needing(name, tx.now) is some(id) {
      fail refusals.outage_recorded(name, id)
    }

    state.components.remove(name)
    _ = state.try_model() catch fault { fail refusals.for_fault(fault) }
    http.empty(204)
  })
}
