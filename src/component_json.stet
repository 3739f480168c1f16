// A component as the API sends and receives it.
import error
import format { Flat }
import json { Json }
import server/http
import ./body_json
import ./component { Component, Name }
import ./refusals

pub data ComponentView is Json { name: Text, component: Flat<Component> }

pub fn view(name: Str, component: Component) -> ComponentView {
  ComponentView { name, component: Flat(component) }
}

// It may have the name, so that what was read can be sent back.
pub data SentComponent is Json { name: Text?, component: Flat<Component> }

// What a PUT asks to store. One with several faults is refused for the first of these:
// 1. The body isn't JSON, repeats a field or has half a character.
// 2. The path's name isn't a valid one.
// 3. The body leaves out a stored list. So an owner who leaves out a function's only budget is told
//    that, and not that it has no limit.
// 4. The body isn't a component.
// 5. The body has another name.
pub type Draft { name: Str, fields: json.Doc, sent: read http.Later<SentComponent> }

// Looks for the first two, which don't depend on what's stored.
pub fn Draft.new(name: Str, body: http.Body, sent: http.Later<SentComponent>) -> Draft {
  fields = body_json.parse(body)
  _ = error.check_field("name", Name.of(name), "must be 1 to 64 of a-z, 0-9, '-', '_' and '.'")
  Draft { name, fields, sent }
}

// Looks for the other three, given the component that it would replace.
pub fn Draft.to_component(self, stored: read Component?) -> Component {
  if stored is some(replaced) { check_mentioned(replaced, @fields) }

  // allow(mass-assignment): An owner describes the whole of a component.
  sent = @sent.read()
  if sent.name is some(other) and other != @name {
    fail error.with_field(error.bad_request("must be the name in the path"), "name")
  }

  sent.component.value
}

// A list that's left out would be stored as an empty one, and plans that need it would then pass.
fn check_mentioned(stored: Component, fields: json.Doc) {
  var missing = List<Text>()
  if stored.needs.size > 0 and not fields.at("needs").has_value() { missing.push("needs") }
  if (stored.budgets?.size else 0) > 0 and not fields.at("budgets").has_value() {
    missing.push("budgets")
  }

  if not missing.is_empty() { fail refusals.left_out(missing) }
}
