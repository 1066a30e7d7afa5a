// A simulated chip, which panics at any write that breaks one of the spec's rules. It keeps its own
// description of the tree and does its own arithmetic, so that it shares no mistake with the
// driver.

import clocktree { Band, Chip, Clocks, Rate, Ratios, Source, Tree }

pub const mhz = 1_000_000

pub type Kind = crystal(Int) | multiplier(Band) | divider | switch | device(Int)

// A node's position on the board is also the address of its register.
pub data Node { name: Text, kind: Kind, inputs: List<Int>, lowest: Int, highest: Int }

pub data Fraction { top: Int, bottom: Int }

pub fn Fraction.equals(self, other: Fraction) -> Bool {
  i128(@top) * other.bottom == i128(other.top) * @bottom
}

pub fn Fraction.is_above(self, hertz: Int) -> Bool { @top > i128(hertz) * @bottom }
pub fn Fraction.is_below(self, hertz: Int) -> Bool { @top < i128(hertz) * @bottom }

pub data Board {
  nodes: List<Node> = [],
  values: List<Int> = [],
  is_locked: List<Bool> = [],
  // The multipliers that won't lock.
  jammed: List<Text> = [],
  // The devices whose rates mustn't change.
  pinned: List<Text> = [],
  // The one of those whose own driver is retuning it, so that its rate may.
  retuning: Text? = none,
  // Each write so far, such as "bus=2".
  writes: List<Text> = [],
}

pub fn Board.new(crystal: Int) -> Board {
  var board = Board {}
  board.add("crystal", :crystal(crystal), [], (0, 0), 0)
  board
}

// It starts out locked, unless it's set to 0.
pub fn Board.multiplier(
  edit self,
  name: Str,
  from: Str,
  factors: (Int, Int),
  band: (Int, Int),
  set_to: Int,
) {
  @add(name, :multiplier(Band { lowest: band.0, highest: band.1 }), [from], factors, set_to)
}

pub fn Board.divider(edit self, name: Str, from: Str, divisors: (Int, Int), set_to: Int) {
  @add(name, :divider, [from], divisors, set_to)
}

pub fn Board.switch(edit self, name: Str, from: [Str], set_to: Int) {
  @add(name, :switch, from, (0, from.size - 1), set_to)
}

pub fn Board.device(edit self, name: Str, from: Str, limit: Int, is_running: Bool = true) {
  @add(name, :device(limit), [from], (0, 1), Int(is_running))
}

fn Board.add(edit self, name: Str, kind: Kind, from: [Str], range: (Int, Int), value: Int) {
  inputs = from.map(input => @find(input))
  @nodes.push(Node { name, kind, inputs, lowest: range.0, highest: range.1 })
  @values.push(value)
  @is_locked.push(kind is :multiplier(_) and value != 0)
}

pub fn Board.positions(self) -> List<Int> { List.filled_by(@nodes.size, at => at) }

pub fn Board.find(self, name: Str) -> Int {
  @nodes.find_where(node => node.name == name) else panic("no node is named {name}")
}

// Describes the board to a new driver.
pub fn Board.attach(edit self) -> Clocks {
  :crystal(hertz) = @nodes[0].kind else panic("the crystal comes first")
  var tree = Tree(hertz), sources = Map<Int, Source>()
  sources[0] = tree.crystal()
  for at in 1..@nodes.size {
    node = @nodes[at]
    inputs = node.inputs.map(input => sources.get(input) else panic("an input is a source"))
    match node.kind {
      :crystal(_) => panic("there's one crystal")
      :multiplier(band) => {
        sources[at] = tree.add_multiplier(node.name, u32(at), inputs[0], node.ratios(), band)
      }
      :divider => sources[at] = tree.add_divider(node.name, u32(at), inputs[0], node.ratios())
      :switch => sources[at] = tree.add_switch(node.name, u32(at), inputs)
      :device(limit) => _ = tree.add_device(node.name, u32(at), inputs[0], limit)
    }
  }

  with Chip = edit self { Clocks.attach(tree) }
}

fn Node.ratios(self) -> Ratios { Ratios { lowest: @lowest, highest: @highest } }

pub fn Board.input(self, at: Int) -> Int {
  node = @nodes[at]
  node.inputs[if node.kind is :switch { @values[at] } else { 0 }]
}

pub fn Board.is_fed_by(self, at: Int, upstream: Int) -> Bool {
  at == upstream or (at != 0 and @is_fed_by(@input(at), upstream))
}

// What a probe on this node would measure, or none if it has no working clock.
pub fn Board.probe(self, at: Int) -> Fraction? {
  kind = @nodes[at].kind
  if kind is :crystal(hertz) { return Fraction { top: hertz, bottom: 1 } }
  input = try @probe(@input(at))
  if kind is :divider {
    return Fraction { ..input, bottom: input.bottom * @values[at] }
  }

  if kind is not :multiplier(_) { return input }
  if @is_locked[at] { Fraction { ..input, top: input.top * @values[at] } } else { none }
}

pub fn Board.rate(self, name: Str) -> Rate? {
  @probe(@find(name)).map(measured => Rate(measured.top, measured.bottom))
}

// Changes a register, and returns the rule that this breaks, if it does.
pub fn Board.store(edit self, at: Int, value: Int) -> Text? {
  if not @nodes[at].lowest <= value <= @nodes[at].highest { return "the value is out of range" }

  before = @pinned.map(name => @probe(@find(name)))
  @values[at] = value
  for other in 0..@nodes.size {
    if @is_locked[other] and @is_fed_by(other, at) { @is_locked[other] = false }
  }

  for i, name in @pinned {
    now = @probe(@find(name)) else return "the pinned {name} has no working source"
    if @retuning == name { continue }
    is_same = before[i] is some(was) and now.equals(was)
    if not is_same { return "the pinned rate of {name} changed" }
  }

  for other, node in @nodes {
    :device(limit) = node.kind else continue
    if @values[other] == 0 { continue }
    measured = @probe(other) else return "{node.name} has no working source"
    if measured.is_above(limit) { return "{node.name} is above its limit" }
  }

  none
}

// Makes a write that's known to be safe, and to lock if it's to a multiplier.
pub fn Board.replay(edit self, at: Int, value: Int) {
  if @store(at, value) is some(broken) { panic("{broken}") }
  @is_locked[at] = @nodes[at].kind is :multiplier(_)
}

// Whether a multiplier has a working input, and an output that's inside its band.
pub fn Board.can_lock(self, at: Int) -> Bool {
  :multiplier(band) = @nodes[at].kind else return false
  input = @probe(@input(at)) else return false
  output = Fraction { ..input, top: input.top * @values[at] }
  not output.is_below(band.lowest) and not output.is_above(band.highest)
}

pub Board is Chip {
  fn read(self, register: u32) -> u32 { u32(@values[register]) }

  fn write(edit self, register: u32, value: u32) {
    @writes.push("{@nodes[register].name}={value}")
    if @store(register, value) is some(broken) { panic("{broken} after {@writes}") }
  }

  fn wait_for_lock(edit self, register: u32) -> Bool {
    name = @nodes[register].name
    if @writes.last() == "{name}={@values[register]}" {
      if not @can_lock(register) { panic("{name} could never lock after {@writes}") }
      @is_locked[register] = not @jammed.has(name)
    }

    @is_locked[register]
  }
}
