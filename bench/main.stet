// Times requests on the demo's chip, and on trees that are hard for the search.

import clocktree { Chip, Clocks, Device, Hertz, Ppm }
import random
import ../demo/kestrel { Registers, mhz }
import ./sketch { Sketch }

data Load { device: Device, lowest: Hertz, highest: Hertz, tolerance: Ppm, requests: Int }
data Kept { device: Device, target: Hertz, tolerance: Ppm }

// Asks for random rates in a range, and prints the mean and the worst time.
fn time(title: Str, sketch: Sketch, load: Load, pin: Device? = none, keeps: [Kept] = []) {
  with Chip = copy sketch.registers {
    var clocks = Clocks.attach(copy sketch.tree)
    var rng = random.new(1)
    var met = 0
    var total = 0s
    var worst = 0s
    if pin is some(device) { _ = clocks.pin("holder", device) }
    for kept in keeps {
      _ = clocks.keep("keeper", kept.device, kept.target, kept.tolerance)
    }

    for _ in 0..load.requests {
      target = rng.between(load.lowest, load.highest)
      start = Clock.monotonic()
      met += (clocks.set_rate("bench", load.device, target, load.tolerance).floor().sign() catch _ {
        0
      })

      elapsed = Clock.monotonic() - start
      total += elapsed
      worst = max(worst, elapsed)
    }

    mean = total / load.requests
    Console.print("{title.pad_end(24)} {met} of {load.requests} met, mean {mean}, worst {worst}")
  }
}

fn time_kestrel() {
  (tree, devices) = kestrel.describe()
  booted = Sketch { tree, registers: Registers.after_boot() }
  cpu = Load {
    device: devices.cpu,
    lowest: 200 * mhz,
    highest: 1800 * mhz,
    tolerance: 20_000,
    requests: 500,
  }

  time("processor", booted, cpu)
  audio = Load {
    device: devices.audio,
    lowest: mhz,
    highest: 50 * mhz,
    tolerance: 10,
    requests: 500,
  }

  time("audio", booted, audio)
  time("audio, display pinned", booted, audio, pin: devices.display)
  display = Kept { device: devices.display, target: 148_500_000, tolerance: 5000 }
  time("audio, display kept", booted, audio, keeps: [display])
  uart = Load {
    device: devices.uart,
    lowest: 10_000,
    highest: 4 * mhz,
    tolerance: 1,
    requests: 500,
  }

  time("uart", booted, uart)
}

// Two 16-bit dividers in a row, and a neighbor whose low limit rules out the nearest rates.
fn time_long_division() {
  var sketch = Sketch()
  pre = sketch.divider(sketch.crystal(), (1, 64), set_to: 1)
  pll = sketch.multiplier(pre, (1, 1024), set_to: 25)
  source = sketch.switch([sketch.crystal(), pll], set_to: 0)
  first = sketch.divider(source, (1, 65_536), set_to: 1000)
  second = sketch.divider(first, (1, 65_536), set_to: 1)
  timer = sketch.device("timer", second, mhz)
  _ = sketch.device("watchdog", second, 40_000)
  load = Load { device: timer, lowest: 1000, highest: 40_000, tolerance: 1, requests: 50 }
  time("two 16-bit dividers", sketch, load)
  time("those, above a limit", sketch, Load {
    ..load,
    lowest: 41_000,
    highest: 70_000,
    tolerance: 500_000,
  })
}

// The same neighbor has a spare now, but that's a multiplier which isn't locked, or is too fast.
fn time_useless_spare(title: Str, is_locked: Bool) {
  var sketch = Sketch()
  pre = sketch.divider(sketch.crystal(), (1, 8), set_to: 1)
  pll = sketch.multiplier(pre, (1, 400), set_to: 25, band: (400 * mhz, 1200 * mhz))
  source = sketch.switch([sketch.crystal(), pll], set_to: 0)
  first = sketch.divider(source, (1, 65_536), set_to: 250)
  second = sketch.divider(first, (1, 65_536), set_to: 1)
  spare_pre = sketch.divider(sketch.crystal(), (1, 1000), set_to: 1000)
  spare = sketch.multiplier(spare_pre, (1, 100), set_to: 50, band: (1, 2400 * mhz))
  if not is_locked { sketch.jam() }
  either = sketch.switch([second, spare], set_to: 0)
  timer = sketch.device("timer", second, 10 * mhz)
  _ = sketch.device("watchdog", either, 100_000)
  load = Load { device: timer, lowest: 110_000, highest: 300_000, tolerance: 500_000, requests: 10 }
  time(title, sketch, load)
}

fn time_cascade() {
  var sketch = Sketch(), source = sketch.crystal()
  for divisor in [1, 25] {
    source = sketch.divider(source, (1, 64), set_to: divisor)
    source = sketch.multiplier(source, (1, 1024), set_to: 25)
  }

  source = sketch.divider(source, (1, 256), set_to: 1)
  radio = sketch.device("radio", source, 2400 * mhz, is_running: false)
  load = Load { device: radio, lowest: 10 * mhz, highest: 900 * mhz, tolerance: 1, requests: 3 }
  time("two multipliers in a row", sketch, load)
}

// A fractional multiplier, as a 16-bit predivider and the widest factor that a register holds.
fn time_fractional() {
  var sketch = Sketch()
  pre = sketch.divider(sketch.crystal(), (1, 65_536), set_to: 1)
  pll = sketch.multiplier(pre, (1, 0xffff_ffff), set_to: 25)
  post = sketch.divider(pll, (1, 0xffff_ffff), set_to: 1)
  radio = sketch.device("radio", post, 2400 * mhz, is_running: false)
  load = Load { device: radio, lowest: 1, highest: 900 * mhz, tolerance: 1, requests: 20 }
  time("32-bit registers", sketch, load)
}

// Every device has to be parked, and brought back.
fn time_crowd(title: Str, is_running: Bool, is_kept: Bool = false) {
  var sketch = Sketch(), devices = List<Device>()
  pll = sketch.multiplier(sketch.crystal(), (1, 100), set_to: 25)
  for n in 0..300 {
    source = sketch.switch([sketch.crystal(), pll], set_to: 1)
    divider = sketch.divider(source, (1, 64), set_to: 6)
    devices.push(sketch.device("device {n}", divider, 200 * mhz, is_running))
  }

  load = Load {
    device: devices[0],
    lowest: 50 * mhz,
    highest: 200 * mhz,
    tolerance: 1000,
    requests: 50,
  }

  keeps = devices[1..]
    .filter(_ => is_kept)
    .map(device => Kept { device, target: 100 * mhz, tolerance: 200_000 })
  time(title, sketch, load, keeps: keeps)
}

fn main() {
  time_kestrel()
  time_long_division()
  time_useless_spare("a spare that's unlocked", is_locked: false)
  time_useless_spare("a spare that's too fast", is_locked: true)
  time_cascade()
  time_fractional()
  time_crowd("300 devices on one pll", is_running: true)
  time_crowd("300 stopped devices", is_running: false)
  time_crowd("300 kept devices", is_running: true, is_kept: true)
}
