// Several drivers ask an invented chip for rates. Each request prints the answer and the writes.

import clocktree { Chip, Clocks, Device, Hertz, Ppm }
import ./kestrel { Registers, mhz }

fn ask(
  edit clocks: Clocks,
  edit registers: Registers,
  driver: Str,
  device: Device,
  target: Hertz,
  tolerance: Ppm,
  is_kept: Bool = false,
) {
  verb = if is_kept { "asks to keep" } else { "asks for" }
  Console.print("{driver} {verb} {target.with_commas()} Hz, within {tolerance} ppm")
  registers.writes.clear()
  answer = with Chip = edit registers {
    (if is_kept {
      "got {clocks.keep(driver, device, target, tolerance)}"
    } else {
      "got {clocks.set_rate(driver, device, target, tolerance)}"
    }) catch refusal {
      "refused: {refusal}"
    }
  }

  writes = registers.writes.map(((register, value)) => "0x{register.hex(2)}={value}")
  if not writes.is_empty() { Console.print("  wrote {writes.join(" ")}") }
  Console.print("  {answer}")
}

fn set_limit(edit clocks: Clocks, name: Str, limit: Hertz) {
  Console.print("thermal limits the {name} to {limit.with_commas()} Hz")
  device = clocks.find_device(name) else panic("the Kestrel has no {name}")
  clocks.set_limit(device, limit) catch refusal { Console.print("  refused: {refusal}") }
  Console.print("  its limit is {clocks.limit(device).with_commas()} Hz")
}

fn main() {
  (tree, devices) = kestrel.describe()
  var registers = Registers.after_boot()
  var clocks = with Chip = edit registers { Clocks.attach(tree) }

  // The processor and its cache wait on the crystal while their multiplier locks.
  ask(edit clocks, edit registers, "governor", devices.cpu, 1800 * mhz, 0)
  Console.print("  the cache is at {clocks.rate(devices.cache) else panic("it's running")}")

  // A loose tolerance can be met without disturbing anyone.
  ask(edit clocks, edit registers, "serial", devices.uart, 1_843_200, 20_000)

  // Sound and video share a multiplier, so once one has pinned its rate, the other has to make do.
  ask(edit clocks, edit registers, "sound", devices.audio, 12_288_000, 0)
  Console.print("sound pins {clocks.pin("sound", devices.audio)}")
  ask(edit clocks, edit registers, "video", devices.display, 148_500_000, 100)
  ask(edit clocks, edit registers, "video", devices.display, 148_500_000, 50_000)

  Console.print("the core pll jams")
  registers.jammed = kestrel.core_pll
  ask(edit clocks, edit registers, "governor", devices.cpu, 1608 * mhz, 0)
  Console.print("  the cpu is at {clocks.rate(devices.cpu) else panic("it's running")}")

  keep_rates()
  lower_limits()
}

fn keep_rates() {
  Console.print("the chip is reset")
  (tree, devices) = kestrel.describe()
  var registers = Registers.after_boot()
  var clocks = with Chip = edit registers { Clocks.attach(tree) }

  // Unlike a pinned rate, a kept one can be parked, and can move within its tolerance.
  ask(edit clocks, edit registers, "video", devices.display, 148_500_000, 5000, is_kept: true)
  ask(edit clocks, edit registers, "sound", devices.audio, 12_288_000, 0)
  ask(edit clocks, edit registers, "sound", devices.audio, 12_288_000, 100)
  Console.print("  the display is at {clocks.rate(devices.display) else panic("it's running")}")
  Console.print("video releases the display")
  clocks.release("video", devices.display)
  ask(edit clocks, edit registers, "sound", devices.audio, 12_288_000, 0)

  // A failed lock leaves the cache unmet, until a later request can put it right.
  ask(edit clocks, edit registers, "cache", devices.cache, 600 * mhz, 0, is_kept: true)
  Console.print("the core pll jams, just once")
  for is_jammed in [true, false] {
    registers.jammed = if is_jammed { kestrel.core_pll } else { none }
    ask(edit clocks, edit registers, "governor", devices.cpu, 1800 * mhz, 0)
    Console.print(
      "  the cache is {if clocks.unmet().has(devices.cache) { "unmet" } else { "met" }}"
    )
  }
}

fn lower_limits() {
  Console.print("the chip is reset, and gets hot")
  (tree, devices) = kestrel.describe()
  var registers = Registers.after_boot()
  var clocks = with Chip = edit registers { Clocks.attach(tree) }

  // Setting a limit retunes nothing, so a device that's running above it has to be slowed first.
  set_limit(edit clocks, "cpu", 600 * mhz)
  ask(edit clocks, edit registers, "thermal", devices.cpu, 600 * mhz, 0)
  set_limit(edit clocks, "cpu", 600 * mhz)
  ask(edit clocks, edit registers, "governor", devices.cpu, 1800 * mhz, 0)

  Console.print("the chip cools")
  set_limit(edit clocks, "cpu", 1800 * mhz)
  ask(edit clocks, edit registers, "governor", devices.cpu, 1800 * mhz, 0)
}
