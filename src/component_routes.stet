// The routes by which system owners store what each function needs.
import error
import format
import json { Json }
import server/http { Request, Response, Staff }
import server/verbs { Verbs }
import ./component { Component, Name }
import ./state { database }

pub fn add_routes(edit router: http.Router<Text>) {
  // allow(mass-assignment): An owner describes the whole of a component.
  router.write("PUT /components/:name", put)
}

data NamedComponent is Json { name: Text, component: format.Flat<Component> }

fn named(name: Str, component: Component) -> NamedComponent {
  NamedComponent { name, component: format.Flat(component) }
}

fn put(owner: Staff<Text>, request: Request, name: Str, component: Component) -> Response {
  _ = error.check_field("name", Name.of(name), "must be 1 to 64 of a-z, 0-9, '-', '_' and '.'")
  database.write(request, owner, (state, _) => {
    is_new = not state.components.has(name)
    state.components.put(name, component)
    http.json_of(if is_new { 201 } else { 200 }, named(name, component))
  })
}
