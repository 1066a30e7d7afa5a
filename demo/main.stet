// Several drivers ask an invented chip for rates. Each request prints the answer and the writes.

import clocktree { Chip, Clocks, Device, Hertz, Ppm }
import ./kestrel { Registers, mhz }

fn ask(
  edit clocks: Clocks,
  edit registers: Registers,
  driver: Str,
  device: Device,
  target: Hertz,
  tolerance: Ppm,
) {
  Console.print("{driver} asks for {target.with_commas()} Hz, within {tolerance} ppm")
  registers.writes.clear()
  answer = with Chip = edit registers {
    "got {clocks.set_rate(driver, device, target, tolerance)}" catch refusal {
      "refused: {refusal}"
    }
  }

  writes = registers.writes.map(((register, value)) => "0x{register.hex(2)}={value}")
  if not writes.is_empty() { Console.print("  wrote {writes.join(" ")}") }
  Console.print("  {answer}")
}

fn main() {
  (tree, devices) = kestrel.describe()
  var registers = Registers.after_boot()
  var clocks = with Chip = edit registers { Clocks.attach(tree) }

  // The processor and its cache wait on the crystal while their multiplier locks.
  ask(edit clocks, edit registers, "governor", devices.cpu, 1800 * mhz, 0)
  Console.print("  the cache is at {clocks.rate(devices.cache) else panic("it's running")}")

  // A loose tolerance can be met without disturbing anyone.
  ask(edit clocks, edit registers, "serial", devices.uart, 1_843_200, 20_000)

  // Sound and video share a multiplier, so once one has pinned its rate, the other has to make do.
  ask(edit clocks, edit registers, "sound", devices.audio, 12_288_000, 0)
  Console.print("sound pins {clocks.pin("sound", devices.audio)}")
  ask(edit clocks, edit registers, "video", devices.display, 148_500_000, 100)
  ask(edit clocks, edit registers, "video", devices.display, 148_500_000, 50_000)

  Console.print("the core pll jams")
  registers.jammed = kestrel.core_pll
  ask(edit clocks, edit registers, "governor", devices.cpu, 1608 * mhz, 0)
  Console.print("  the cpu is at {clocks.rate(devices.cpu) else panic("it's running")}")
}
