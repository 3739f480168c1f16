// The routes by which system owners store what each function needs.
import error
import format
import json { Json }
import server/http { Request, Response, SignedIn, Staff }
import server/verbs { Verbs }
import ./access
import ./component { Component, Name }
import ./reads
import ./refusals
import ./state { database }
import ./writes { Warning }

pub fn add_routes(edit router: http.Router<Text>) {
  // allow(mass-assignment): An owner describes the whole of a component.
  router.with(writes.limits, group => group.write("PUT /components/:name", put))
  router.read("GET /components", list)
  router.read("GET /components/:name", show)
  router.write("DELETE /components/:name", remove)
}

data NamedComponent is Json { name: Text, component: format.Flat<Component> }

fn named(name: Str, component: Component) -> NamedComponent {
  NamedComponent { name, component: format.Flat(component) }
}

data StoredComponent is Json {
  component: format.Flat<NamedComponent>,
  warning: format.Flat<Warning>,
}

fn put(owner: Staff<Text>, request: Request, name: Str, component: Component) -> Response {
  _ = error.check_field("name", Name.of(name), "must be 1 to 64 of a-z, 0-9, '-', '_' and '.'")
  writes.respond(
    request,
    http.caller_of_staff(owner),
    (state, _, role, _) => {
      if not access.may_change_components(role) { fail error.forbidden() }
      is_new = not state.components.has(name)
      state.components.put(name, component)
      _ = state.try_model() catch fault { fail refusals.for_fault(fault) }
      is_new
    },
    (is_new, warning) => {
      http.json_of(if is_new { 201 } else { 200 }, StoredComponent {
        component: format.Flat(named(name, component)),
        warning: format.Flat(warning),
      })
    },
  )
}

data Components is Json { components: List<NamedComponent> }

fn list(_: SignedIn<Text>, request: Request) -> Response {
  reads.respond(request, state => Components {
    components: state.components.all().map(row => named(row.key(), row.value())),
  })
}

fn show(_: SignedIn<Text>, name: Str) -> NamedComponent {
  named(name, error.found(database.state().components.get(name)))
}

fn remove(owner: Staff<Text>, request: Request, name: Str) -> Response {
  database.write(request, owner, (state, tx) => {
    if not state.components.has(name) { fail error.not_found() }
    if state.plan_still_needing(name, tx.now) is some(id) {
      fail refusals.outage_recorded(name, id)
    }

    state.components.remove(name)
    _ = state.try_model() catch fault { fail refusals.for_fault(fault) }
    http.empty(204)
  })
}
