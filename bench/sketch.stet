// Builds a tree and its registers together, for the programs that time requests.

import clocktree { Band, Device, Hertz, Ratios, Register, Source, Tree }
import ../demo/kestrel { Registers, mhz }

// A tree, and what its registers hold. Each part is named after its register.
pub data Sketch { tree: Tree, registers: Registers }

pub fn Sketch.new() -> Sketch {
  Sketch { tree: Tree(24 * mhz), registers: Registers { values: Map() } }
}

pub fn Sketch.crystal(self) -> Source { @tree.crystal() }

fn Sketch.register(edit self, value: Int) -> Register {
  register = u32(@registers.values.size)
  @registers.values[register] = u32(value)
  register
}

pub fn Sketch.multiplier(
  edit self,
  input: Source,
  factors: (Int, Int),
  set_to: Int,
  band: (Hertz, Hertz) = (400 * mhz, 2400 * mhz),
) -> Source {
  at = @register(set_to)
  @tree.add_multiplier("{at}", at, input, ratios(factors), Band { lowest: band.0, highest: band.1 })
}

// Makes the multiplier that was added last fail to lock.
pub fn Sketch.jam(edit self) { @registers.jammed = u32(@registers.values.size - 1) }

pub fn Sketch.divider(edit self, input: Source, divisors: (Int, Int), set_to: Int) -> Source {
  at = @register(set_to)
  @tree.add_divider("{at}", at, input, ratios(divisors))
}

fn ratios(range: (Int, Int)) -> Ratios { Ratios { lowest: range.0, highest: range.1 } }

pub fn Sketch.switch(edit self, inputs: [Source], set_to: Int) -> Source {
  at = @register(set_to)
  @tree.add_switch("{at}", at, inputs)
}

pub fn Sketch.device(
  edit self,
  name: Str,
  input: Source,
  limit: Hertz,
  is_running: Bool = true,
) -> Device {
  at = @register(Int(is_running))
  @tree.add_device(name, at, input, limit)
}
