// The stored components as a graph, in which each comes after everything that it needs.
import graph
import ./component { Component, Kind, Minutes }

// These keep the search for further failures, which tries every component, to a few seconds.
pub const max_components = 2_000
pub const max_links = 20_000

// Components are referred to by their position in `nodes`.
pub type Model { pub readonly nodes: List<Node>, positions: Map<Text, Size> }
  claim every at, node in @nodes { @positions.get(node.name) == at }
  claim every name, at in @positions { at < @nodes.size and @nodes[at].name == name }
  claim every at, node in @nodes {
    every need in node.needs { need.is_within(at) }
  }

pub data Node { name: Text, kind: Kind, limits: List<Limit>, needs: List<Need> }
  where (kind is :critical_function) == (limits.size > 0)

// What a critical function is held to. With `per` it's a budget, and without it's the allowance.
pub data Limit { minutes: Minutes, per: Minutes? }

pub data Need { of: List<Size>, at_least: Size, standbys: List<Standby>, buffer: Minutes }
  where 1 <= at_least <= of.size

pub data Standby { node: Size, switchover: Minutes }

pub type Fault = missing(name: Text, needed_by: Text) | cycle(List<Text>) | too_large

pub fn Model.new(components: Map<Text, Component>) -> Model {
  claim if succeeds { result.describes(components) }

  var links = List<(Text, Text)>()
  for name, component in components {
    for needed in component.needed_names() {
      if not components.has(needed) { fail Fault.missing(needed, name) }
      links.push((name, needed))
    }
  }

  if components.size > max_components or links.size > max_links { fail Fault.too_large }

  order = match graph.dependency_order(components.keys(), links) {
    :sorted(names) => names
    :cycle(names) => fail Fault.cycle(names)
  }

  var model = Model { nodes: [], positions: Map() }
  for name in order {
    invariant model.has_only(components)

    model.add(name, components.get(name) else panic("only names were sorted"))
  }

  for name, _ in components {
    if model.position(name) is none { panic("every name was sorted") }
  }

  model
}

fn Model.add(edit self, name: Str, component: Component) {
  require @position(name) is none
  claim @nodes.size == (old @nodes).size + 1 and (old @nodes).is_prefix_of(@nodes)
  claim @nodes[@nodes.size - 1].name == name
  claim @nodes[@nodes.size - 1].matches(component, @nodes)

  needs = component.needs.map(need => Need {
    of: need.of.map(member => @earlier(member)),
    at_least: need.at_least else need.of.size,
    standbys: need.standbys.map(standby => {
      Standby { node: @earlier(standby.name), switchover: standby.switchover_minutes }
    }),
    buffer: need.buffer_minutes,
  })

  @positions[name] = @nodes.size
  @nodes.push(Node { name, kind: component.kind, limits: limits_of(component), needs })
}

// The allowance comes first, and then the budgets in their stored order.
fn limits_of(component: Component) -> List<Limit> {
  claim are_limits_of(component, result)

  var limits = List<Limit>()
  if component.allowed_downtime_minutes is some(minutes) {
    limits.push(Limit { minutes, per: none })
  }

  budgets = component.budgets else return limits
  limits + budgets.map(budget => Limit { minutes: budget.minutes, per: budget.per_minutes })
}

fn Model.earlier(self, name: Str) -> Size {
  @position(name) else panic("a component is added after all that it needs")
}

pub fn Model.position(self, name: Str) -> Size? {
  claim if result is some(at) { at < @nodes.size and @nodes[at].name == name }
  claim every at, node in @nodes {
    if node.name == name { result == at }
  }

  @positions.get(name)
}

pub fn Model.longest_buffer(self) -> Minutes {
  claim every node in @nodes {
    every need in node.needs { need.buffer <= result }
  }

  var longest: Minutes = 0
  for node in @nodes {
    for need in node.needs { longest = max(longest, need.buffer) }
  }

  longest
}

// The length of the longest budget's stretches, or 0 if there are no budgets.
pub fn Model.longest_budget(self) -> Minutes {
  claim every node in @nodes {
    every limit in node.limits { (limit.per else 0) <= result }
  }

  var longest: Minutes = 0
  for node in @nodes {
    for limit in node.limits { longest = max(longest, limit.per else continue) }
  }

  longest
}

pub fn Node.allowance(self) -> Minutes? { @limits.first_where(limit => limit.per is none)?.minutes }

pub fn Need.members(self) -> List<Size> {
  claim every at: Size { result.has(at) == @has_member(at) }

  @of + @standbys.map(standby => standby.node)
}

pub fn Need.has_backup(self) -> Bool { @of.size + @standbys.size > @at_least }

// Its standbys settle one by one, so which are serving depends on only this much of the past.
pub fn Need.delay(self) -> Size { @standbys.sum(standby => standby.switchover) }

pub fn Need.has_any(self, nodes: Set<Size>) -> Bool {
  @of.any(member => nodes.has(member)) or @standbys.any(standby => nodes.has(standby.node))
}

// The rest says what `Model.new` is held to.

// There's a node for each component, and no other.
pub spec fn Model.describes(self, components: Map<Text, Component>) -> Bool {
  @has_only(components) and every name, _ in components { @has(name) }
}

pub spec fn Model.has(self, name: Str) -> Bool {
  any node in @nodes { node.name == name }
}

spec fn Model.has_only(self, components: Map<Text, Component>) -> Bool {
  every node in @nodes {
    components.get(node.name) is some(stored) and node.matches(stored, @nodes)
  }
}

pub spec fn Node.matches(self, stored: Component, nodes: [Node]) -> Bool {
  @kind == stored.kind
    and are_limits_of(stored, @limits)
    and @needs.size == stored.needs.size
    and every i, need in @needs { need.matches(stored.needs[i], nodes) }
}

spec fn are_limits_of(stored: Component, limits: [Limit]) -> Bool {
  every limit: Limit {
    limits.has(limit) == match limit.per {
      none => stored.allowed_downtime_minutes == limit.minutes
      some(per) => stored.budgets is some(budgets) and any budget in budgets {
        budget.minutes == limit.minutes and budget.per_minutes == per
      }
    }
  }
}

spec fn Need.matches(self, stored: component.Need, nodes: [Node]) -> Bool {
  @at_least == (stored.at_least else stored.of.size)
    and @buffer == stored.buffer_minutes
    and @of.size == stored.of.size
    and (every i, member in @of { is_named(nodes, member, stored.of[i]) })
    and @standbys.size == stored.standbys.size
    and (every i, standby in @standbys {
      is_named(nodes, standby.node, stored.standbys[i].name)
        and standby.switchover == stored.standbys[i].switchover_minutes
    })
}

spec fn is_named(nodes: [Node], at: Size, name: Str) -> Bool {
  at < nodes.size and nodes[at].name == name
}

// All of its members are among the first `count` nodes.
pub spec fn Need.is_within(self, count: Int) -> Bool {
  (every member in @of { member < count }) and (every standby in @standbys { standby.node < count })
}

pub spec fn Need.has_member(self, at: Int) -> Bool {
  (any member in @of { member == at }) or (any standby in @standbys { standby.node == at })
}
