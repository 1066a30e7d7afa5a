// The Kestrel, an invented chip, and a stand-in for its registers.

import clocktree { Band, Chip, Device, Ratios, Register, Tree }

pub const mhz = 1_000_000

pub const core_pll: Register = 0x10

pub data Devices {
  cpu: Device,
  cache: Device,
  memory: Device,
  card: Device,
  uart: Device,
  audio: Device,
  display: Device,
}

fn up_to(highest: Int) -> Ratios { Ratios { lowest: 1, highest } }

pub fn describe() -> (Tree, Devices) {
  var tree = Tree(24 * mhz)
  crystal = tree.crystal()
  factors = Ratios { lowest: 16, highest: 1024 }
  band = Band { lowest: 400 * mhz, highest: 2400 * mhz }

  core = tree.add_multiplier("core pll", core_pll, crystal, factors, band)
  cpu_source = tree.add_switch("cpu switch", 0x14, [crystal, core])
  cpu = tree.add_divider("cpu divider", 0x18, cpu_source, up_to(8))
  cache = tree.add_divider("cache divider", 0x1c, cpu_source, up_to(8))

  media_input = tree.add_divider("media predivider", 0x20, crystal, up_to(64))
  media_pll = tree.add_multiplier("media pll", 0x24, media_input, factors, band)
  media = tree.add_divider("media postdivider", 0x28, media_pll, up_to(8))
  audio_source = tree.add_switch("audio switch", 0x2c, [crystal, media])
  audio = tree.add_divider("audio divider", 0x30, audio_source, up_to(256))
  display_source = tree.add_switch("display switch", 0x34, [crystal, media])
  display = tree.add_divider("display divider", 0x38, display_source, up_to(16))

  // The memory has no switch, so this multiplier can't be relocked while it runs.
  system = tree.add_multiplier("system pll", 0x40, crystal, factors, band)
  card_source = tree.add_switch("card switch", 0x44, [crystal, system, media])
  card = tree.add_divider("card divider", 0x48, card_source, up_to(64))
  uart_source = tree.add_switch("uart switch", 0x4c, [crystal, system, media])
  uart = tree.add_divider("uart divider", 0x50, uart_source, up_to(65_536))

  devices = Devices {
    cpu: tree.add_device("cpu", 0x80, cpu, limit: 1800 * mhz),
    cache: tree.add_device("cache", 0x84, cache, limit: 600 * mhz),
    memory: tree.add_device("memory", 0x88, system, limit: 800 * mhz),
    card: tree.add_device("card", 0x8c, card, limit: 208 * mhz),
    uart: tree.add_device("uart", 0x90, uart, limit: 48 * mhz),
    audio: tree.add_device("audio", 0x94, audio, limit: 50 * mhz),
    display: tree.add_device("display", 0x98, display, limit: 300 * mhz),
  }

  (tree, devices)
}

// On real hardware, a provider of Chip would read and write memory-mapped registers instead.
pub data Registers {
  values: Map<Register, u32>,
  // The multiplier that won't lock, if there is one.
  jammed: Register? = none,
  writes: List<(Register, u32)> = [],
}

// The chip as its boot loader leaves it, with every device running.
pub fn Registers.after_boot() -> Registers {
  var values = Map<Register, u32>.of_pairs([
    (0x10, 50),
    (0x14, 1),
    (0x18, 1),
    (0x1c, 2),
    (0x20, 1),
    (0x24, 25),
    (0x28, 1),
    (0x2c, 0),
    (0x30, 2),
    (0x34, 1),
    (0x38, 8),
    (0x40, 33),
    (0x44, 1),
    (0x48, 16),
    (0x4c, 0),
    (0x50, 1),
  ])

  for gate in 0x80..=0x98 by 4 { values[u32(gate)] = 1 }
  Registers { values }
}

pub Registers is Chip {
  fn read(self, register: Register) -> u32 {
    @values.get(register) else panic("the Kestrel has no such register")
  }

  fn write(edit self, register: Register, value: u32) {
    @values[register] = value
    @writes.push((register, value))
  }

  fn wait_for_lock(self, register: Register) -> Bool { @jammed != register }
}
