// Times requests on random chips with wide dividers, where a neighbor leaves the asker few settings
// or none. Each has to be answered within a second.

import clocktree { Chip, Clocks, Device, Hertz, Ppm, Source }
import random { Rng }
import tasks
import ../demo/kestrel { mhz }
import ./sketch { Sketch }

// 600 MHz, by a predivider, a multiplier and a postdivider.
fn synthesizer(edit sketch: Sketch, highest_post: Int) -> Source {
  pre = sketch.divider(sketch.crystal(), (1, 64), set_to: 1)
  pll = sketch.multiplier(pre, (16, 1024), set_to: 25)
  sketch.divider(pll, (1, highest_post), set_to: 1)
}

data Ask { device: Device, target: Hertz, tolerance: Ppm }

// Makes a request, and returns its answer. If it takes over a second, that's printed instead.
fn quick_answer(sketch: Sketch, ask: Ask, kept: Ask? = none) -> Text? {
  tasks.isolated(limits: tasks.Limits { cpu: :total(1s) }, () => {
    with Chip = copy sketch.registers {
      var clocks = Clocks.attach(copy sketch.tree)
      if kept is some(one) {
        _ = clocks.keep("keeper", one.device, one.target, one.tolerance) catch _ {
          panic("it has that rate")
        }
      }

      "{clocks.set_rate("asker", ask.device, ask.target, ask.tolerance)}" catch refusal {
        "{refusal}"
      }
    }
  }) catch tasks.StopReport(_) {
    Console.print("{ask.target} Hz within {ask.tolerance} ppm took over a second")
    return none
  }
}

fn pick(edit rng: Rng, choices: [Int]) -> Int { choices[rng.below(choices.size)] }

// How the watchdog hangs from the timer's switch.
type Hanging = directly | by_divider | with_fast_spare | with_spare_on_route

data Watched { post: Int, bus: Int, slow: Int, hanging: Hanging, limit: Hertz }

fn Watched.answer(self, target: Hertz, tolerance: Ppm) -> Text? {
  var sketch = Sketch()
  crystal = sketch.crystal()
  post = synthesizer(edit sketch, @post)
  bus = sketch.divider(post, (1, @bus), set_to: 1)
  slow = sketch.divider(crystal, (@slow, @slow), set_to: @slow)
  source = sketch.switch([slow, bus], set_to: 0)
  divider = sketch.divider(source, (1, 65_536), set_to: 1)
  input = match @hanging {
    :directly => source
    :by_divider => sketch.divider(source, (1, 2), set_to: 1)
    :with_fast_spare => sketch.switch([source, crystal], set_to: 0)
    :with_spare_on_route => sketch.switch([source, bus], set_to: 0)
  }

  timer = sketch.device("timer", divider, 24 * mhz)
  _ = sketch.device("watchdog", input, @limit)
  quick_answer(sketch, Ask { device: timer, target, tolerance })
}

// The limit is near the least that the bus can give, on one side or the other.
fn are_limits_quick(edit rng: Rng) -> Bool {
  chip = Watched { post: 32, bus: 256, slow: 750, hanging: :directly, limit: 32_768 }
  if chip.answer(9600, 10_000) != "watchdog would be clocked above its limit" { return false }
  for _ in 0..1000 {
    (post, bus) = (pick(edit rng, [8, 32, 128]), pick(edit rng, [64, 256, 512]))
    limit = 400 * mhz / post / bus * rng.between(30, 250) / 100
    hanging = Hanging.all[rng.below(Hanging.all.size)]
    target = limit * 10 / rng.between(5, pick(edit rng, [30, 1000]))
    tolerance = pick(edit rng, [0, 100, 10_000, 100_000, 300_000])
    if Watched { post, bus, slow: 75_000, hanging, limit }.answer(target, tolerance) is none {
      return false
    }
  }

  true
}

// A card that's kept at 100 MHz on the timer's bus. Its spare is a divider that the memory is on.
data Shared {
  factor: Int = 33,
  divisor: Int = 2,
  limit: Hertz = 200 * mhz,
  tolerance: Ppm = 10_000,
  is_memory_running: Bool = true,
  is_card_running: Bool = true,
  timer_divisors: Int = 1,
}

fn Shared.answer(self, target: Hertz, tolerance: Ppm) -> Text? {
  var sketch = Sketch()
  crystal = sketch.crystal()
  post = synthesizer(edit sketch, 128)
  system = sketch.multiplier(crystal, (16, 1024), set_to: @factor)
  spare = sketch.divider(system, (1, 16), set_to: @divisor)
  source = sketch.switch([crystal, post], set_to: 1)
  bus = sketch.divider(source, (1, 512), set_to: 6)
  either = sketch.switch([bus, spare], set_to: 0)
  last = if @timer_divisors == 1 {
    bus
  } else {
    sketch.divider(bus, (1, @timer_divisors), set_to: 1)
  }

  _ = sketch.device("memory", spare, 2400 * mhz, @is_memory_running)
  timer = sketch.device("timer", last, 200 * mhz)
  card = sketch.device("card", either, @limit, @is_card_running)
  kept = Ask { device: card, target: 100 * mhz, tolerance: @tolerance }
  quick_answer(sketch, Ask { device: timer, target, tolerance }, kept)
}

fn are_keeps_quick(edit rng: Rng) -> Bool {
  if Shared {}.answer(mhz, 300_000) != "card has a kept rate" { return false }
  for _ in 0..1000 {
    chip = Shared {
      factor: pick(edit rng, [25, 33, 50, 57]),
      divisor: rng.between(1, 4),
      limit: pick(edit rng, [100, 101, 120, 200, 400]) * mhz,
      tolerance: pick(edit rng, [0, 10_000, 50_000, 200_000]),
      is_memory_running: rng.below(4) > 0,
      is_card_running: rng.below(4) > 0,
      timer_divisors: pick(edit rng, [1, 1, 4, 256]),
    }

    // README.md gives this as slow: an idle spare may be slowed to exactly the card's rate, and
    // stay so.
    if not chip.is_memory_running and 24 * chip.factor % 100 == 0 and chip.limit < 120 * mhz {
      continue
    }

    target = rng.between(100 * mhz, 200 * mhz) >> rng.below(10)
    if chip.answer(target, pick(edit rng, [0, 10_000, 100_000, 300_000])) is none { return false }
  }

  true
}

fn main() -> u8 {
  var rng = random.new(1)
  if are_limits_quick(edit rng) and are_keeps_quick(edit rng) { 0 } else { 1 }
}
