import ./component

fn servers(count: Int) -> Map<Text, Component> {
  var components = Map<Text, Component>()
  for i in 0..count { components["s{i}"] = Component { kind: :system } }

  components
}

fn needing_first(count: Size) -> Component {
  of = List.filled_by(count, i => component.Name.of("s{i}") else panic("it's a name"))
  Component { kind: :system, needs: [component.Need { of }] }
}

test "a component comes after what it needs" {
  var components: Map<Text, Component> = Map.of_pairs([("app", needing_first(1))])
  components["s0"] = Component { kind: :system }
  model = Model(components)
  expect model.nodes.map(node => node.name) == ["s0", "app"]
  expect model.nodes[1].needs == [Need { of: [0], at_least: 1, standbys: [], buffer: 0 }]
}

test "there are limits on components and on links" {
  expect Model(servers(2_000)).nodes.size == 2_000
  expect Model(servers(2_001)) fails :too_large

  var components = servers(50)
  for i in 0..400 { components["app{i}"] = needing_first(50) }
  expect Model(components).nodes.size == 450
  components["one-more"] = needing_first(1)
  expect Model(components) fails :too_large
}
