// The stored components as a graph, in which each comes after everything that it needs.
import graph
import ./component { Component, Kind, Minutes }

// These keep the search for further failures, which tries every component, to a few seconds.
pub const max_components = 2_000
pub const max_links = 20_000

// Components are referred to by their position in `nodes`.
pub type Model { pub readonly nodes: List<Node>, positions: Map<Text, Size> }

pub data Node { name: Text, kind: Kind, allowed_downtime: Minutes?, needs: List<Need> }

pub data Need { of: List<Size>, at_least: Size, standbys: List<Standby>, buffer: Minutes }
  where 1 <= at_least <= of.size

pub data Standby { node: Size, switchover: Minutes }

pub type Fault = missing(name: Text, needed_by: Text) | cycle(List<Text>) | too_large

pub fn Model.new(components: Map<Text, Component>) -> Model {
  var links = List<(Text, Text)>()
  for name, component in components {
    for needed in component.needed_names() {
      if not components.has(needed) { fail Fault.missing(needed, name) }
      links.push((name, needed))
    }
  }

  if components.size > max_components or links.size > max_links { fail Fault.too_large }

  order = match graph.dependency_order(components.keys(), links) {
    :sorted(names) => names
    :cycle(names) => fail Fault.cycle(names)
  }

  var model = Model { nodes: [], positions: Map() }
  for name in order {
    model.add(name, components.get(name) else panic("only names were sorted"))
  }

  model
}

fn Model.add(edit self, name: Str, component: Component) {
  needs = component.needs.map(need => Need {
    of: need.of.map(member => @earlier(member)),
    at_least: need.at_least else need.of.size,
    standbys: need.standbys.map(standby => {
      Standby { node: @earlier(standby.name), switchover: standby.switchover_minutes }
    }),
    buffer: need.buffer_minutes,
  })

  @positions[name] = @nodes.size
  @nodes.push(Node {
    name,
    kind: component.kind,
    allowed_downtime: component.allowed_downtime_minutes,
    needs,
  })
}

fn Model.earlier(self, name: Str) -> Size {
  @position(name) else panic("a component is added after all that it needs")
}

pub fn Model.position(self, name: Str) -> Size? { @positions.get(name) }

pub fn Model.longest_buffer(self) -> Minutes {
  var longest: Minutes = 0
  for node in @nodes {
    for need in node.needs { longest = max(longest, need.buffer) }
  }

  longest
}

pub fn Need.members(self) -> List<Size> { @of + @standbys.map(standby => standby.node) }

pub fn Need.has_backup(self) -> Bool { @of.size + @standbys.size > @at_least }
