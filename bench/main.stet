// Times requests on the demo's chip, and on trees that are hard for the search.

import clocktree { Band, Chip, Clocks, Device, Hertz, Ppm, Ratios, Tree }
import random
import ../demo/kestrel { Registers, mhz }

const band = Band { lowest: 400 * mhz, highest: 2400 * mhz }

fn up_to(highest: Int) -> Ratios { Ratios { lowest: 1, highest } }

data Load { device: Device, lowest: Hertz, highest: Hertz, tolerance: Ppm, requests: Int }
data Kept { device: Device, target: Hertz, tolerance: Ppm }

// Asks for random rates in a range, and prints the mean and the worst time.
fn time(
  title: Str,
  take tree: Tree,
  take registers: Registers,
  load: Load,
  pin: Device? = none,
  keeps: [Kept] = [],
) {
  with Chip = take registers {
    var clocks = Clocks.attach(tree), rng = random.new(1), met = 0, total = 0s, worst = 0s
    if pin is some(device) { _ = clocks.pin("holder", device) }
    for kept in keeps {
      _ = clocks.keep("keeper", kept.device, kept.target, kept.tolerance)
    }

    for _ in 0..load.requests {
      target = rng.between(load.lowest, load.highest)
      start = Clock.monotonic()
      met += (clocks.set_rate("bench", load.device, target, load.tolerance).floor().sign() catch _ {
        0
      })

      elapsed = Clock.monotonic() - start
      total += elapsed
      worst = max(worst, elapsed)
    }

    mean = total / load.requests
    Console.print("{title.pad_end(24)} {met} of {load.requests} met, mean {mean}, worst {worst}")
  }
}

fn time_kestrel() {
  (tree, devices) = kestrel.describe()
  boot = Registers.after_boot()
  cpu = Load {
    device: devices.cpu,
    lowest: 200 * mhz,
    highest: 1800 * mhz,
    tolerance: 20_000,
    requests: 500,
  }

  time("processor", tree, boot, cpu)
  audio = Load {
    device: devices.audio,
    lowest: mhz,
    highest: 50 * mhz,
    tolerance: 10,
    requests: 500,
  }

  time("audio", tree, boot, audio)
  time("audio, display pinned", tree, boot, audio, pin: devices.display)
  display = Kept { device: devices.display, target: 148_500_000, tolerance: 5000 }
  time("audio, display kept", tree, boot, audio, keeps: [display])
  uart = Load {
    device: devices.uart,
    lowest: 10_000,
    highest: 4 * mhz,
    tolerance: 1,
    requests: 500,
  }

  time("uart", tree, boot, uart)
}

fn registers_of(values: [Int]) -> Registers {
  var registers = Registers { values: Map() }
  for at, value in values { registers.values[u32(at)] = u32(value) }
  registers
}

// Two 16-bit dividers in a row, and a neighbor whose low limit rules out the nearest rates.
fn time_long_division() {
  var tree = Tree(24 * mhz)
  pre = tree.add_divider("pre", 0, tree.crystal(), up_to(64))
  pll = tree.add_multiplier("pll", 1, pre, up_to(1024), band)
  source = tree.add_switch("switch", 2, [tree.crystal(), pll])
  first = tree.add_divider("first", 3, source, up_to(65_536))
  second = tree.add_divider("second", 4, first, up_to(65_536))
  timer = tree.add_device("timer", 5, second, limit: mhz)
  _ = tree.add_device("watchdog", 6, second, limit: 40_000)
  registers = registers_of([1, 25, 0, 1000, 1, 1, 1])
  load = Load { device: timer, lowest: 1000, highest: 40_000, tolerance: 1, requests: 50 }
  time("two 16-bit dividers", tree, registers, load)
  time("those, above a limit", tree, registers, Load {
    ..load,
    lowest: 41_000,
    highest: 70_000,
    tolerance: 500_000,
  })
}

// The same neighbor has a spare now, but that's a multiplier which isn't locked, or is too fast.
fn time_useless_spare() {
  var tree = Tree(24 * mhz)
  pre = tree.add_divider("pre", 0, tree.crystal(), up_to(8))
  pll = tree.add_multiplier("pll", 1, pre, up_to(400), Band { ..band, highest: 1200 * mhz })
  source = tree.add_switch("switch", 2, [tree.crystal(), pll])
  first = tree.add_divider("first", 3, source, up_to(65_536))
  second = tree.add_divider("second", 4, first, up_to(65_536))
  spare_pre = tree.add_divider("spare pre", 5, tree.crystal(), up_to(1000))
  spare = tree.add_multiplier("spare", 6, spare_pre, up_to(100), Band { ..band, lowest: 1 })
  either = tree.add_switch("watchdog switch", 7, [second, spare])
  timer = tree.add_device("timer", 8, second, limit: 10 * mhz)
  _ = tree.add_device("watchdog", 9, either, limit: 100_000)
  registers = registers_of([1, 25, 0, 250, 1, 1000, 50, 0, 1, 1])
  load = Load { device: timer, lowest: 110_000, highest: 300_000, tolerance: 500_000, requests: 10 }
  time("a spare that's unlocked", tree, Registers { ..registers, jammed: 6 }, load)
  time("a spare that's too fast", tree, registers, load)
}

fn time_cascade() {
  var tree = Tree(24 * mhz), source = tree.crystal()
  for n in 0..2 {
    source = tree.add_divider("pre {n}", u32(2 * n), source, up_to(64))
    source = tree.add_multiplier("pll {n}", u32(2 * n + 1), source, up_to(1024), band)
  }

  source = tree.add_divider("post", 4, source, up_to(256))
  radio = tree.add_device("radio", 5, source, limit: 2400 * mhz)
  load = Load { device: radio, lowest: 10 * mhz, highest: 900 * mhz, tolerance: 1, requests: 3 }
  time("two multipliers in a row", tree, registers_of([1, 25, 25, 25, 1, 0]), load)
}

// A fractional multiplier, as a 16-bit predivider and the widest factor that a register holds.
fn time_fractional() {
  var tree = Tree(24 * mhz)
  pre = tree.add_divider("pre", 0, tree.crystal(), up_to(65_536))
  pll = tree.add_multiplier("pll", 1, pre, up_to(0xffff_ffff), band)
  post = tree.add_divider("post", 2, pll, up_to(0xffff_ffff))
  radio = tree.add_device("radio", 3, post, limit: 2400 * mhz)
  load = Load { device: radio, lowest: 1, highest: 900 * mhz, tolerance: 1, requests: 20 }
  time("32-bit registers", tree, registers_of([1, 25, 1, 0]), load)
}

// Every device has to be parked, and brought back.
fn time_crowd(title: Str, is_running: Bool, is_kept: Bool = false) {
  var tree = Tree(24 * mhz), values: List<Int> = [25], devices = List<Device>()
  pll = tree.add_multiplier("pll", 0, tree.crystal(), up_to(100), band)
  for n in 0..300 {
    source = tree.add_switch("switch {n}", u32(3 * n + 1), [tree.crystal(), pll])
    divider = tree.add_divider("divider {n}", u32(3 * n + 2), source, up_to(64))
    devices.push(tree.add_device("device {n}", u32(3 * n + 3), divider, limit: 200 * mhz))
    values.extend([1, 6, Int(is_running)])
  }

  load = Load {
    device: devices[0],
    lowest: 50 * mhz,
    highest: 200 * mhz,
    tolerance: 1000,
    requests: 50,
  }

  keeps = devices[1..]
    .filter(_ => is_kept)
    .map(device => Kept { device, target: 100 * mhz, tolerance: 200_000 })
  time(title, tree, registers_of(values), load, keeps: keeps)
}

fn main() {
  time_kestrel()
  time_long_division()
  time_useless_spare()
  time_cascade()
  time_fractional()
  time_crowd("300 devices on one pll", is_running: true)
  time_crowd("300 stopped devices", is_running: false)
  time_crowd("300 kept devices", is_running: true, is_kept: true)
}
