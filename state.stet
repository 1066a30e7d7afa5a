// What the registers hold, and the rates that follow from that.

import ./rate { Rate }
import ./tree { Device, Source, Tree }

// A multiplier's output is only a working clock while it's `locked`. It's `failed` from an attempt
// that didn't lock until one that does.
internal type Lock = locked | unlocked | failed

internal data State {
  settings: SideTable<Source, Int>,
  // Only a multiplier's entry means anything.
  locks: SideTable<Source, Lock>,
  is_running: SideTable<Device, Bool>,
}

// A value for one part's register.
internal data Write { source: Source, setting: Int }

// The part that this one takes its clock from at present, or none for the crystal.
internal fn State.input(self, tree: Tree, source: Source) -> Source? {
  part = tree.parts[source]
  match part.kind {
    :crystal(_) => none
    :switch => part.inputs[@settings[source]]
    :multiplier(_) | :divider => part.inputs[0]
  }
}

// Whether a part's clock comes through `upstream` at present. A part feeds itself.
internal fn State.feeds(self, tree: Tree, upstream: Source, source: Source) -> Bool {
  var at = source
  while at > upstream { at = @input(tree, at) else return false }
  at == upstream
}

// The rate of a part's output, or none if it comes through a multiplier that isn't locked.
internal fn State.rate(self, tree: Tree, source: Source) -> Rate? {
  var factor = 1, divisor = 1, at = source
  loop {
    match tree.parts[at].kind {
      :crystal(hertz) => return Rate.whole(hertz).scaled(factor, divisor)
      :multiplier(_) if @locks[at] != :locked => return none
      :multiplier(_) => factor *= @settings[at]
      :divider => divisor *= @settings[at]
      :switch => {}
    }

    at = @input(tree, at) else panic("only the crystal has no input")
  }
}

// The rate at a device's gate, whether or not the gate is open.
internal fn State.device_rate(self, tree: Tree, device: Device) -> Rate? {
  @rate(tree, tree.devices[device].input)
}
