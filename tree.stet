// The description of a chip's clock tree. It says how the parts are wired and what they can be set
// to, and holds none of their present settings.

import ./rate { Hertz, Rate, Term, max_term }

// A part that gives out a clock. It's only meaningful in the Tree that returned it.
pub type Source = index of Tree.parts

// Something that runs on a clock. It's only meaningful in the Tree that returned it.
pub type Device = index of Tree.devices

// The address of a register.
pub type Register = u32

// A number that a clock can be multiplied or divided by.
pub type Ratio = Int where 1 <= it <= 0xffff_ffff

// The numbers that a multiplier or a divider can be set to. If both ends are the same, it's fixed.
pub data Ratios { lowest: Ratio, highest: Ratio } where lowest <= highest

// The output frequencies at which a multiplier can lock, including both ends.
pub data Band { lowest: Hertz, highest: Hertz } where lowest <= highest

internal type Kind = crystal(Hertz) | multiplier(Band) | divider | switch

// The rate that a working part gives out, for an input and a setting.
internal fn Kind.output(self, input: Rate, setting: Int) -> Rate {
  match self {
    :multiplier(_) => input.scaled(setting, 1)
    :divider => input.scaled(1, setting)
    :crystal(_) | :switch => input
  }
}

internal data Part {
  name: Text,
  kind: Kind,
  // Only the crystal has none.
  register: Register?,
  // Each input was added before this part, so the list of parts runs from the crystal downward.
  inputs: List<Source>,
  // What the register may hold: a factor, a divisor, or a position in `inputs`.
  min_setting: Int,
  max_setting: Int,
  // The largest terms that this part's rate can have, before it's reduced.
  max_numerator: Term,
  max_denominator: Term,
  // Every device that this part feeds under some setting of the switches.
  devices: List<Device> = [],
}

// The part that this one takes its clock from under a setting, or none for the crystal.
internal fn Part.input(self, setting: Int) -> Source? {
  match @kind {
    :crystal(_) => none
    :switch => @inputs[setting]
    :multiplier(_) | :divider => @inputs[0]
  }
}

// Whether this is a divider or a switch that can feed the device, and no other.
internal fn Part.is_own(self, device: Device) -> Bool {
  @kind is :divider | :switch and @devices.size == 1 and @devices[0] == device
}

// The least and the greatest factor at which a multiplier can lock on this input, if any can.
internal fn Part.lockable_factors(self, band: Band, input: Rate) -> (Int, Int)? {
  least = max(Rate.whole(band.lowest).ratio_to(input, :ceiling), @min_setting)
  greatest = min(Rate.whole(band.highest).ratio_to(input, :floor), @max_setting)
  if least <= greatest { (Int(least), Int(greatest)) } else { none }
}

internal spec fn Part.is_well_formed(self) -> Bool {
  if @kind is :crystal(hertz) { return @register is none and @max_numerator == hertz }
  @register is not none and @kind.allows(@inputs.size, @min_setting, @max_setting)
}

spec fn Kind.allows(self, inputs: Int, min_setting: Int, max_setting: Int) -> Bool {
  match self {
    :crystal(_) => false
    :multiplier(_) | :divider => inputs == 1 and 1 <= min_setting <= max_setting <= 0xffff_ffff
    :switch => inputs > 0 and min_setting == 0 and max_setting == inputs - 1
  }
}

internal spec fn Part.has_room_for(self, input: Part) -> Bool {
  factor = if @kind is :multiplier(_) { @max_setting } else { 1 }
  divisor = if @kind is :divider { @max_setting } else { 1 }
  input.max_numerator * factor <= @max_numerator
    and input.max_denominator * divisor <= @max_denominator
}

internal data DeviceInfo { name: Text, gate: Register, input: Source, limit: Hertz }

pub type Tree {
  internal readonly parts: List<Part>,
  internal readonly devices: List<DeviceInfo> = [],
  names: Set<Text>,
  owners: Map<Register, Owner> = Map(),
}
  // There are no loops.
  claim every at, part in @parts {
    every input in part.inputs { Int(input) < at }
  }
  // The crystal comes first, and every part and device is connected.
  claim @parts.size > 0 and @parts[0].kind is :crystal(_)
  claim every part in @parts { part.is_well_formed() }
  claim every info in @devices { Int(info.input) < @parts.size }
  // Each of them has an id.
  claim @parts.size <= 1 << 32 and @devices.size <= 1 << 32
  // A part's largest terms allow for each of its inputs, at its highest setting.
  claim every part in @parts {
    every input in part.inputs {
      @parts.get(Int(input)) is some(feeder) and part.has_room_for(feeder)
    }
  }
  // No register is shared.
  claim every at, part in @parts {
    if part.register is some(register) {
      @owners.get(register) is some(:part(owner)) and owner == at
    }
  }
  claim every at, info in @devices { @owners.get(info.gate) is some(:gate(owner)) and owner == at }

// What a register belongs to, by its position among the parts or the devices.
type Owner = part(Int) | gate(Int)

pub table Mistake | explanation: Str {
  name_taken      | "has a name that's already taken"
  register_taken  | "has a register that's already taken"
  no_inputs       | "is a switch with no inputs"
  too_fine        | "could have a rate whose numerator or denominator is over 2^62"
}

// A part or a device that couldn't be added. The tree is left as it was.
pub data BadTree { name: Text, mistake: Mistake }

pub BadTree is Shown {
  fn text(self) -> Text { "{@name} {@mistake.explanation}" }
}

// Makes a tree that has only its crystal.
pub fn Tree.new(crystal: Hertz) -> Tree {
  part = Part {
    name: "crystal",
    kind: :crystal(crystal),
    register: none,
    inputs: [],
    min_setting: 0,
    max_setting: 0,
    max_numerator: crystal,
    max_denominator: 1,
  }

  Tree { names: Set.of([part.name]), parts: [part] }
}

pub fn Tree.crystal(self) -> Source { Source.at(@parts, 0) }

internal fn Tree.crystal_hertz(self) -> Hertz { @parts[0].max_numerator }

internal spec fn Tree.is_multiplier(self, source: Source) -> Bool {
  @parts.get(Int(source))?.kind is some(:multiplier(_))
}

// Adds a multiplier, such as a PLL, whose register holds its factor. It loses its lock whenever
// that register is written, or that of a part which feeds it.
pub fn Tree.add_multiplier(
  edit self,
  name: Str,
  register: Register,
  input: Source,
  factors: Ratios,
  band: Band,
) -> Source fails BadTree {
  @add_part(name, :multiplier(band), register, [input], factors.lowest, factors.highest)
}

// Adds a divider, whose register holds its divisor.
pub fn Tree.add_divider(
  edit self,
  name: Str,
  register: Register,
  input: Source,
  divisors: Ratios,
) -> Source fails BadTree {
  @add_part(name, :divider, register, [input], divisors.lowest, divisors.highest)
}

// Adds a switch, whose register holds the position of the input that it passes on, counting from 0.
pub fn Tree.add_switch(edit self, name: Str, register: Register, inputs: [Source]) -> Source
    fails BadTree {
  if inputs.is_empty() { fail BadTree { name, mistake: :no_inputs } }
  @add_part(name, :switch, register, inputs, 0, inputs.size - 1)
}

// Adds a device, which mustn't run above its limit. This is its rated one, which a driver may lower
// later. Its gate holds 1 while it runs, and otherwise 0.
pub fn Tree.add_device(edit self, name: Str, gate: Register, input: Source, limit: Hertz) -> Device
    fails BadTree {
  require Int(input) < @parts.size

  @reserve(name, gate, :gate(@devices.size))
  @devices.push(DeviceInfo { name, gate, input, limit })
  device = Device.at(@devices, @devices.size - 1)

  var pending: List<Source> = [input]
  while pending.pop() is some(source) {
    decreases (@parts.count(one => one.devices.last() != device), pending.size)

    edit part = @parts[source]
    if part.devices.last() == device { continue }
    part.devices.push(device)
    pending.extend(part.inputs)
  }

  device
}

// Makes this the tree that would have been built with another limit for one device.
internal fn Tree.set_limit(edit self, device: Device, limit: Hertz) {
  claim @is_relimited(old self, device, limit)

  @devices[device].limit = limit
}

// Whether this is the other tree in all but one device's limit.
internal spec fn Tree.is_relimited(self, other: Tree, device: Device, limit: Hertz) -> Bool {
  identical(@parts, other.parts)
    and identical(@names, other.names)
    and identical(@owners, other.owners)
    and @devices.size == other.devices.size
    and every at, info in other.devices {
      @devices[at] == if at == Int(device) { DeviceInfo { ..info, limit } } else { info }
    }
}

fn Tree.add_part(
  edit self,
  name: Str,
  kind: Kind,
  register: Register,
  inputs: [Source],
  min_setting: Int,
  max_setting: Int,
) -> Source {
  proved require kind.allows(inputs.size, min_setting, max_setting)

  var numerator: i128 = 1, denominator: i128 = 1
  for done, input in inputs {
    invariant every earlier in inputs[..done] {
      @parts.get(Int(earlier)) is some(part)
        and part.max_numerator <= numerator
        and part.max_denominator <= denominator
    }

    numerator = max(numerator, @parts[input].max_numerator)
    denominator = max(denominator, @parts[input].max_denominator)
  }

  if kind is :multiplier(_) { numerator *= max_setting }
  if kind is :divider { denominator *= max_setting }
  if max(numerator, denominator) > max_term { fail BadTree { name, mistake: :too_fine } }

  @reserve(name, register, :part(@parts.size))
  @parts.push(Part {
    name,
    kind,
    register,
    inputs,
    min_setting,
    max_setting,
    max_numerator: Int(numerator),
    max_denominator: Int(denominator),
  })

  Source.at(@parts, @parts.size - 1)
}

// A shared name would make a refusal ambiguous, and a write to a shared register would change a
// clock behind the driver's back.
fn Tree.reserve(edit self, name: Str, register: Register, owner: Owner) {
  if @names.has(name) { fail BadTree { name, mistake: :name_taken } }
  if @owners.has(register) { fail BadTree { name, mistake: :register_taken } }
  @names.add(name)
  @owners[register] = owner
}
