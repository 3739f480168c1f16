// The stored data, and the rules that every change to it has to pass.
import server/saved_state { Tx }
import server/store
import ./access
import ./component { Component }
import ./model { Model }

pub type State { pub components: store.Table<Text, Component> = store.Table() }  // by name
pub State is store.Tables

pub const database = saved_state.Database<State>.new()

// Fails if the components don't fit together, which is never so of a saved State.
pub fn State.try_model(self) -> Model { Model(@components.all().to_map()) }

pub fn State.model(self) -> Model {
  @try_model() catch _ { panic("the rules keep the saved components whole") }
}

fn State.has_model(self) -> Bool {
  _ = @try_model() catch _ { return false }
  true
}

pub State is saved_state.Stored {
  fn rules(before: State, after: State, edit tx: Tx) {
    // A new table won't compile until it's listed here.
    State { components } = after

    by_owner =
      components.all_changes(before.components, (_, _, _) => access.may_change_components(tx.role))
    tx.guard_rule("only a system owner changes components", by_owner)

    same_components = components.all_changes(before.components, (_, _, _) => false)
    tx.guard_rule("every need exists, with no cycle", same_components or after.has_model())
  }
}
