// No real plan breaks a rule, so these hand the rehearsal plans that do.

import ./state { Lock }
import ./tree { Band, Ratios }

// Rehearses writes, given by their parts' names, for a processor that runs at 10 Hz * 20 / 2.
// Returns the rate that it ends up with, in hertz.
fn rehearsed(steps: [(Str, Int)], hold: Hold = :nothing, is_running: Bool = true) -> Int? {
  var tree = Tree(10)
  ratios = Ratios { lowest: 1, highest: 50 }
  pre = tree.add_divider("pre", 1, tree.crystal(), ratios)
  pll = tree.add_multiplier("pll", 2, pre, ratios, Band { lowest: 1, highest: 500 })
  switch = tree.add_switch("switch", 3, [tree.crystal(), pll])
  post = tree.add_divider("post", 4, switch, ratios)
  cpu = tree.add_device("cpu", 5, post, limit: 150)
  start = State {
    settings: SideTable { items: [0, 1, 20, 1, 2] },
    locks: SideTable<Source, Lock>.filled_by(tree.parts, part => if part.name == "pll" {
      :locked
    } else {
      :unlocked
    }),
    is_running: SideTable<Device, Bool>.filled(tree.devices, is_running),
  }

  writes = steps.map(((name, setting)) => {
    at = tree.parts.find_where(part => part.name == name) else panic("no part is named {name}")
    Write { source: Source.at(tree.parts, at), setting }
  })

  end = try rehearse(tree, start, writes, SideTable.filled(tree.devices, hold))
  (end.device_rate(tree, cpu) else panic("the processor has lost its clock")).floor()
}

test "a safe plan gives the state that it ends in" {
  expect rehearsed([]) == 100
  expect rehearsed([("switch", 0), ("pll", 45), ("post", 3), ("switch", 1)]) == 150
}

test "a plan is refused if it's too fast between two writes" {
  expect rehearsed([("switch", 0), ("pll", 45), ("switch", 1), ("post", 3)]) is none
}

test "a plan is refused if a running device is on a multiplier that has lost its lock" {
  expect rehearsed([("pll", 20)]) is none
  expect rehearsed([("pre", 2)]) is none
  expect rehearsed([("switch", 0), ("pre", 2), ("switch", 1)]) is none
  expect rehearsed([("switch", 0), ("pre", 2), ("pll", 20), ("switch", 1)]) == 50
}

test "a plan is refused if a pinned rate changes, even for a moment" {
  expect rehearsed([("post", 4), ("post", 2)]) == 100
  expect rehearsed([("post", 4), ("post", 2)], hold: :rate) is none
  expect rehearsed([("post", 2)], hold: :rate) == 100
}

test "a plan is refused if a stopped device loses its clock while its pin's holder retunes it" {
  expect rehearsed([("pll", 10)], is_running: false) == 50
  expect rehearsed([("pll", 10)], hold: :clock, is_running: false) is none
  expect rehearsed([("post", 4)], hold: :clock, is_running: false) == 50
}

test "a plan is refused if a register can't hold its setting" {
  expect rehearsed([each(("post", 0), ("post", 51), ("switch", 2), ("crystal", 0))]) is none
}
