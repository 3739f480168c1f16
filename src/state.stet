// The stored data, and the rules that every change to it has to pass.
import server/saved_state { Tx }
import server/store
import ./access
import ./component { Component }
import ./model { Model }
import ./new_plans { Decision }
import ./plan { Plan, Recorded }
import ./times
import ./verdict

// Every judgment looks through all of the recorded plans.
pub const max_recorded_outages = 100_000

pub type State {
  pub components: store.Table<Text, Component> = store.Table(max_history: 1),  // by name
  // by id
  pub plans: store.Table<Text, Plan, store.InMemory, PlanIndexes> = store.Table(max_history: 1),
}

pub State is store.Tables

pub data PlanIndexes { pub start: store.Index<Int> }

PlanIndexes is store.Indexes<Text, Plan> {
  fn add_keys(edit self, _id: Text, plan: Plan) { @start.add(plan.period().start) }
}

pub const database = saved_state.Database<State>.new()

// It changes with every edit, even one that's still being saved. That's what `max_history` is for.
pub fn State.version(self) -> (Int, Int) { (@components.watch_position(), @plans.watch_position()) }

// Fails if the components don't fit together, which is never so of a saved State.
pub fn State.try_model(self) -> Model {
  claim if succeeds { @has_graph(result) }

  Model(@components.all().to_map())
}

// The model has a node for each stored component, and no other.
spec fn State.has_graph(self, model: Model) -> Bool {
  (every node in model.nodes {
    @components.row(node.name) is some(stored) and node.matches(stored, model.nodes)
  })
    and every name: Text {
      if @components.row(name) is not none { model.has(name) }
    }
}

pub fn State.model(self) -> Model {
  claim @has_graph(result)

  @try_model() catch _ { panic("the rules keep the saved components whole") }
}

fn State.has_model(self) -> Bool {
  _ = @try_model() catch _ { return false }
  true
}

pub fn State.recorded(self) -> List<Recorded> {
  claim every each: Recorded { result.has(each) == (@plans.row(each.id) == each.plan) }

  @plans.all().map(row => Recorded { id: row.key(), plan: row.value() })
}

pub fn State.recorded_except(self, id: Str) -> List<Recorded> {
  claim every each: Recorded {
    result.has(each) == (each.id != id and @plans.row(each.id) == each.plan)
  }

  var others = @recorded()
  others.retain(other => other.id != id)
  others
}

// The plans that are recorded under the same ids as these, in the same order.
pub fn State.look_up(self, wanted: [Recorded]) -> List<Recorded> {
  claim every each: Recorded {
    result.has(each)
      == (@plans.row(each.id) == each.plan and any other in wanted { other.id == each.id })
  }

  wanted.filter_map(each => some(Recorded { id: each.id, plan: try @plans.get(each.id) }))
}

// The plans that haven't ended, in the order of their starts.
pub fn State.not_ended(self, now: Moment) -> List<Recorded> {
  claim every each: Recorded {
    result.has(each) == (@plans.row(each.id) == each.plan and not each.plan.has_ended(now))
  }

  var plans = @plans.all_by(it => it.start).to_list().map(((id, plan)) => Recorded { id, plan })
  plans.retain(each => not each.plan.has_ended(now))
  plans
}

// Returns the id of a plan that takes this component down at some time after `now`.
pub fn State.plan_still_needing(self, name: Str, now: Moment) -> Text? {
  claim if result is some(id) {
    @plans.row(id) is some(found) and still_needs(found, name, now)
  }

  claim every id: Text {
    if @plans.row(id) is some(stored) and still_needs(stored, name, now) { result is not none }
  }

  minute = times.minute_at(now)
  for row in @plans.all() {
    if row.value().outages.any(outage => outage.component == name and outage.span.end > minute) {
      return row.key()
    }
  }

  none
}

spec fn still_needs(plan: Plan, name: Str, now: Moment) -> Bool {
  any outage in plan.outages {
    outage.component == name and outage.span.end * 60 > now.seconds()
  }
}

fn State.admits(self, id: Str, plan: Plan, role: Int, now: Moment) -> Bool {
  claim if result and not plan.is_unavoidable {
    new_plans.is_decided_rightly(true, @try_model(), plan, @recorded_except(id))
      and new_plans.spoils_no_pass(@try_model(), plan, @recorded_except(id))
  }

  claim if result and role < access.owner_role {
    new_plans.keeps_past_stops(@try_model(), plan, @recorded_except(id), now)
  }

  model = @try_model() catch _ { return false }
  if not plan.outages.all(outage => @components.has(outage.component)) { return false }

  Decision { judgment, first_erased } = new_plans.decide(model, plan, @recorded_except(id))
  if first_erased is some(stop) and not access.may_erase(role, stop, now) { return false }
  new_plans.may_record(plan, judgment)
}

pub State is saved_state.Stored {
  fn rules(before: State, after: State, edit tx: Tx) {
    // A new table won't compile until it's listed here.
    State { components, plans } = after

    by_owner =
      components.all_changes(before.components, (_, _, _) => access.may_change_components(tx.role))
    kept_by_owner = tx.keeps_rule("only a system owner changes components", by_owner)
    proved require kept_by_owner

    same_components = components.all_changes(before.components, (_, _, _) => false)
    whole = same_components or after.has_model()
    kept_whole = tx.keeps_rule("every need exists, with no cycle", whole)
    proved require kept_whole

    none_dropped = components.all_changes(before.components, (name, _, kept) => {
      kept is not none or after.plan_still_needing(name, tx.now) is none
    })

    kept_none_dropped =
      tx.keeps_rule("a component stays until its recorded outages are over", none_dropped)
    proved require kept_none_dropped

    by_author = plans.all_changes(
      before.plans,
      (_, old_plan, new_plan) => match (old_plan, new_plan) {
        (none, some(added)) => added.author == tx.user_id
        (some(changed), _) => access.may_manage(tx.user_id, tx.role, changed)
        else => false
      },
    )

    kept_by_author =
      tx.keeps_rule("only its author or an owner finishes or cancels a plan", by_author)
    proved require kept_by_author

    only_finished = plans.all_changes(
      before.plans,
      (_, old_plan, new_plan) => match (old_plan, new_plan) {
        (some(original), some(edited)) => original.finished_at(tx.now) == edited
        else => true
      },
    )

    kept_only_finished = tx.keeps_rule("a plan is edited only by finishing it", only_finished)
    proved require kept_only_finished

    past_stays = plans.all_changes(before.plans, (_, old_plan, new_plan) => {
      access.may_leave(tx.role, old_plan else return true, new_plan?.outages else [], tx.now)
    })

    kept_past_stays =
      tx.keeps_rule("only an owner takes a minute that has begun off the record", past_stays)
    proved require kept_past_stays

    forced_by_owner = plans.all_changes(before.plans, (_, _, new_plan) => {
      access.may_submit(tx.role, new_plan else return true, tx.now)
    })

    kept_forced_by_owner =
      tx.keeps_rule("only an owner marks a future outage as unavoidable", forced_by_owner)
    proved require kept_forced_by_owner

    // These two are one rule, so that a plan is judged once for both.
    admitted = plans.all_changes(before.plans, (id, old_plan, new_plan) => {
      old_plan is not none or after.admits(id, new_plan else return true, tx.role, tx.now)
    })

    tx.guard_rule(
      "a new plan passes or is unavoidable, and only an owner's erases a stop that has begun",
      admitted,
    )
  }
}
