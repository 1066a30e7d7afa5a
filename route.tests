import ./state { Lock }
import ./tree { Ratios }

// Spells out each route of a device that's behind two switches. A switch is followed by its
// setting.
fn routes(upper_input: Int, lower_input: Int) -> List<Text> {
  var tree = Tree(24_000_000)
  bus = tree.add_divider("bus", 1, tree.crystal(), Ratios { lowest: 1, highest: 4 })
  upper = tree.add_switch("upper", 2, [tree.crystal(), bus])
  lower = tree.add_switch("lower", 3, [upper, bus, tree.crystal()])
  uart = tree.add_device("uart", 4, lower, 24_000_000)
  state = State {
    settings: SideTable { items: [0, 1, upper_input, lower_input] },
    locks: SideTable<Source, Lock>.filled(tree.parts, :unlocked),
    is_running: SideTable<Device, Bool>.filled(tree.devices, true),
  }

  var found = List<Text>()
  each_route(
    tree,
    state,
    uart,
    stages => found.push(stages.map(stage => spell(tree, stage)).join(" ")),
  )
  found
}

fn spell(tree: Tree, stage: Stage) -> Text {
  part = tree.parts[stage.source]
  setting = if part.kind is :switch { "={stage.min_setting}" } else { "" }
  "{part.name}{setting}"
}

test "every route is visited once, beginning with the one in use" {
  expect routes(1, 0) == ["bus upper=1 lower=0", "upper=0 lower=0", "bus lower=1", "lower=2"]
  expect routes(0, 2) == ["lower=2", "upper=0 lower=0", "bus upper=1 lower=0", "bus lower=1"]
}
