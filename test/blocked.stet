// Times requests that a pinned watchdog is in the way of. Each has to be answered within a second.

import clocktree { Band, Chip, Clocks, Hertz, Ppm, Ratios, Tree }
import ../demo/kestrel { Registers, mhz }

// The watchdog's spare is the crystal through a fixed divider.
fn is_quick(divisor: Int, target: Hertz, tolerance: Ppm, expected: Str) -> Bool {
  var tree = Tree(24 * mhz)
  band = Band { lowest: 400 * mhz, highest: 1200 * mhz }
  wide = Ratios { lowest: 1, highest: 65_536 }
  pre = tree.add_divider("pre", 0, tree.crystal(), Ratios { lowest: 1, highest: 8 })
  pll = tree.add_multiplier("pll", 1, pre, Ratios { lowest: 16, highest: 400 }, band)
  first = tree.add_divider("first", 2, pll, wide)
  second = tree.add_divider("second", 3, first, wide)
  source = tree.add_switch("switch", 4, [tree.crystal(), second])
  spare = tree.add_divider("spare", 5, tree.crystal(), Ratios { lowest: divisor, highest: divisor })
  either = tree.add_switch("watchdog switch", 6, [source, spare])
  timer = tree.add_device("timer", 7, source, limit: 24 * mhz)
  watchdog = tree.add_device("watchdog", 8, either, limit: 24 * mhz)

  var registers = Registers { values: Map() }
  for at, value in [1, 25, 1, 1, 0, divisor, 0, 1, 1] { registers.values[u32(at)] = u32(value) }
  with Chip = take registers {
    var clocks = Clocks.attach(tree)
    _ = clocks.pin("holder", watchdog)
    start = Clock.monotonic()
    answer = "{clocks.set_rate("asker", timer, target, tolerance)}" catch refusal { "{refusal}" }
    elapsed = Clock.monotonic() - start
    Console.print("{target} Hz within {tolerance} ppm: {answer}, after {elapsed}")
    answer == expected and elapsed < 1s
  }
}

fn main() -> u8 {
  refused = "watchdog has a pinned rate"
  has_passed = is_quick(750, 32_768, 10_000, refused)
    and is_quick(750, 1000, 100_000, refused)
    and is_quick(750, 10, 500_000, refused)
    and is_quick(1, 1000, 100_000, "1,000 Hz")

  if has_passed { 0 } else { 1 }
}
