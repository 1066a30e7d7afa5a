// Times requests on the demo's chip while rates are kept, and then while limits change too. Each
// has to be answered within a second.

import clocktree { Chip, Clocks, Device, Hertz, Ppm, Refusal }
import random { Rng }
import ../demo/kestrel { Registers, mhz }

const tolerances: List<Ppm> = [
  0, 1, 10, 30, 100, 300, 1000, 3000, 10_000, 30_000, 100_000, 300_000, 1_000_000,
]

// A device, and the range of rates that are asked for.
data User { name: Text, device: Device, lowest: Hertz, highest: Hertz }

// Each order of magnitude is about as likely as the next, and so is the top of the range.
fn User.random_target(self, edit rng: Rng) -> Hertz {
  var top = @highest
  for _ in 0..rng.below(2) * rng.below(18) {
    if top / 2 > @lowest { top /= 2 }
  }

  rng.between(max(top / 2, @lowest), top)
}

// Half of the limits are as low as the device's present rate allows.
fn change_limit(edit clocks: Clocks, user: User, edit rng: Rng) {
  present = clocks.rate(user.device) else return
  limit = if rng.below(2) == 0 { present.ceil() } else { user.random_target(edit rng) }
  clocks.set_limit(user.device, limit) catch Refusal(_) {}
}

// Returns the time of the slowest answer in a run of random calls, and prints that request.
fn slowest_of_run(edit rng: Rng, so_far: Duration, sets_limits: Bool) -> Duration {
  (tree, devices) = kestrel.describe()
  users = [
    User { name: "card", device: devices.card, lowest: mhz, highest: 208 * mhz },
    User { name: "uart", device: devices.uart, lowest: 400, highest: 48 * mhz },
    User { name: "audio", device: devices.audio, lowest: 100_000, highest: 50 * mhz },
    User { name: "display", device: devices.display, lowest: 2 * mhz, highest: 300 * mhz },
    User { name: "cpu", device: devices.cpu, lowest: 3 * mhz, highest: 1800 * mhz },
    User { name: "cache", device: devices.cache, lowest: 3 * mhz, highest: 600 * mhz },
    User { name: "memory", device: devices.memory, lowest: 400 * mhz, highest: 800 * mhz },
  ]

  var worst = so_far
  with Chip = Registers.after_boot() {
    var clocks = Clocks.attach(tree)
    for _ in 0..40 {
      // The first four share the multiplier that has the most settings.
      user = users[rng.below(if rng.below(4) == 0 { 7 } else { 4 })]
      (target, tolerance) = (user.random_target(edit rng), tolerances[rng.below(tolerances.size)])
      if sets_limits { change_limit(edit clocks, users[rng.below(7)], edit rng) }
      start = Clock.monotonic()
      {
        match rng.below(20) {
          0 => clocks.stop("keeper", user.device)
          1 => clocks.start(user.device)
          2 => if rng.below(2) == 0 { _ = clocks.pin("keeper", user.device) }
          3..=4 => clocks.unpin("keeper", user.device)
          5..=13 => _ = clocks.keep("keeper", user.device, target, tolerance)
          else => _ = clocks.set_rate("asker", user.device, target, tolerance)
        }
      } catch Refusal(_) {}

      elapsed = Clock.monotonic() - start
      if elapsed > worst {
        Console.print("{user.name} at {target} Hz within {tolerance} ppm took {elapsed}")
        worst = elapsed
      }
    }
  }

  worst
}

fn main() -> u8 {
  var rng = random.new(1), worst = 0s
  for sets_limits in [false, true] {
    for _ in 0..500 { worst = slowest_of_run(edit rng, worst, sets_limits) }
  }

  if worst < 1s { 0 } else { 1 }
}
