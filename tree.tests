const up_to_16 = Ratios { lowest: 1, highest: 16 }
const widest = Ratios { lowest: 1, highest: 0xffff_ffff }

test "a part lists each device that it can feed, once" {
  var tree = Tree(24_000_000)
  left = tree.add_divider("left", 1, tree.crystal(), up_to_16)
  right = tree.add_divider("right", 2, tree.crystal(), up_to_16)
  either = tree.add_switch("either", 3, [left, right])
  uart = tree.add_device("uart", 4, either, 1_000_000)
  timer = tree.add_device("timer", 5, right, 1_000_000)

  expect tree.parts[tree.crystal()].devices == [uart, timer]
  expect tree.parts[left].devices == [uart] and tree.parts[right].devices == [uart, timer]
}

test "a name or a register can't be used twice, and a refusal reserves neither" {
  var tree = Tree(24_000_000)
  bus = tree.add_divider("bus", 1, tree.crystal(), up_to_16)
  expect tree.add_device("bus", 2, bus, 100) fails BadTree { name: "bus", mistake: :name_taken }
  expect tree.add_device("dma", 1, bus, 100) fails BadTree { name: "dma", mistake: :register_taken }
  expect tree.add_device("dma", 2, bus, 100) succeeds
}

test "a switch needs an input" {
  var tree = Tree(24_000_000)
  expect tree.add_switch("idle", 1, []) fails BadTree { mistake: :no_inputs, .. }
}

test "a divider is refused if its rate couldn't be held exactly, by any input of a switch" {
  var tree = Tree(24_000_000)
  first = tree.add_divider("first", 1, tree.crystal(), widest)
  either = tree.add_switch("either", 2, [tree.crystal(), first])
  expect tree.add_divider("second", 3, either, widest) fails BadTree { mistake: :too_fine, .. }
  expect tree.add_divider("second", 3, either, Ratios { lowest: 1, highest: 1 << 30 }) succeeds
}

test "a multiplier is refused if its rate couldn't be held exactly" {
  var tree = Tree(2_000_000_000)
  band = Band { lowest: 1, highest: 4_000_000_000 }
  expect tree.add_multiplier("pll", 1, tree.crystal(), widest, band) fails BadTree {
    mistake: :too_fine,
    ..,
  }
}

expect "{BadTree { name: "idle", mistake: :no_inputs }}" == "idle is a switch with no inputs"
