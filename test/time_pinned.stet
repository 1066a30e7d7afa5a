// Times requests that a pinned watchdog is in the way of. Each has to be answered within a second.

import clocktree { Chip, Clocks, Hertz, Ppm }
import ../bench/sketch { Sketch }
import ../demo/kestrel { mhz }

// The watchdog's spare is the crystal through a fixed divider.
fn is_quick(divisor: Int, target: Hertz, tolerance: Ppm, expected: Str) -> Bool {
  var sketch = Sketch()
  pre = sketch.divider(sketch.crystal(), (1, 8), set_to: 1)
  pll = sketch.multiplier(pre, (16, 400), set_to: 25, band: (400 * mhz, 1200 * mhz))
  first = sketch.divider(pll, (1, 65_536), set_to: 1)
  second = sketch.divider(first, (1, 65_536), set_to: 1)
  source = sketch.switch([sketch.crystal(), second], set_to: 0)
  spare = sketch.divider(sketch.crystal(), (divisor, divisor), set_to: divisor)
  either = sketch.switch([source, spare], set_to: 0)
  timer = sketch.device("timer", source, 24 * mhz)
  watchdog = sketch.device("watchdog", either, 24 * mhz)

  with Chip = copy sketch.registers {
    var clocks = Clocks.attach(copy sketch.tree)
    _ = clocks.pin("holder", watchdog)
    start = Clock.monotonic()
    answer = "{clocks.set_rate("asker", timer, target, tolerance)}" catch refusal { "{refusal}" }
    elapsed = Clock.monotonic() - start
    Console.print("{target} Hz within {tolerance} ppm: {answer}, after {elapsed}")
    answer == expected and elapsed < 1s
  }
}

fn main() -> u8 {
  refused = "watchdog has a pinned rate"
  has_passed = is_quick(750, 32_768, 10_000, refused)
    and is_quick(750, 1000, 100_000, refused)
    and is_quick(750, 10, 500_000, refused)
    and is_quick(1, 1000, 100_000, "1,000 Hz")

  if has_passed { 0 } else { 1 }
}
