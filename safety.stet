// The rules that every state of the chip has to meet.

import ./rate { Hertz, Rate }
import ./refusal { Reason, Refusal }
import ./request { Hold }
import ./state { State, Write }
import ./tree { Device, DeviceInfo, Source, Tree }

// What a clock would do to a device that runs on it. A clock of none isn't working.
internal fn running_harm(clock: Rate?, limit: Hertz) -> Reason? {
  rate = clock else return :no_source
  if rate.exceeds(limit) { :too_fast } else { none }
}

internal fn can_start(tree: Tree, state: State, device: Device) -> Bool {
  info = tree.devices[device]
  running_harm(state.rate(tree, info.input), info.limit) is none
}

// Names the first running device that a state harms.
internal fn first_endangered(tree: Tree, state: State) -> Refusal? {
  proved require state.fits(tree)
  claim never panics
  claim (result is none) == is_safe(tree, state)

  for device: Device, info in tree.devices {
    if not state.is_running[device] { continue }
    if running_harm(state.device_rate(tree, device), info.limit) is some(reason) {
      return Refusal { name: info.name, reason }
    }
  }

  none
}

// Whether two clocks are both working, at exactly the same rate.
internal fn is_same(before: Rate?, after: Rate?) -> Bool {
  before is some(was) and after is some(now) and was.equals(now)
}

// Whether going from one state to the other preserves all that the pins hold.
internal fn honors_pins(
  tree: Tree,
  before: State,
  after: State,
  holds: SideTable<Device, Hold>,
) -> Bool {
  proved require before.fits(tree), after.fits(tree), holds.items.size == tree.devices.size
  claim never panics
  claim result == holds_pins(tree, before, after, holds)

  for device: Device, _ in tree.devices {
    is_honored = match holds[device] {
      :nothing => true
      :clock => after.device_rate(tree, device) is not none
      :rate => is_same(before.device_rate(tree, device), after.device_rate(tree, device))
    }

    if not is_honored { return false }
  }

  true
}

// Whether a part, if it's a multiplier, gives a working clock that's inside its band.
fn is_in_band(tree: Tree, state: State, source: Source) -> Bool {
  proved require state.fits(tree), Int(source) < tree.parts.size
  claim never panics
  claim result == is_locked_in_band(tree, state, source)

  :multiplier(band) = tree.parts[source].kind else return true
  rate = state.rate(tree, source) else return false
  not rate.is_below(Rate.whole(band.lowest)) and not rate.exceeds(band.highest)
}

// Tries a whole plan on a copy of the record, so that a mistake in it can't reach the chip. Returns
// the state that it ends in, or none if any of its writes would break a rule.
internal fn rehearse(
  tree: Tree,
  start: State,
  writes: [Write],
  holds: SideTable<Device, Hold>,
) -> State? {
  proved require start.fits(tree), holds.items.size == tree.devices.size
  claim never panics
  claim (result is not none) == is_safe_plan(tree, start, writes, holds)
  claim if result is some(end) {
    identical(end, start.replayed(tree, writes)) and end.fits(tree)
  }

  var state = copy start
  for done, write in writes {
    invariant state.fits(tree)
    invariant identical(state, start.replayed(tree, writes[..done]))
    invariant every at in 0..done { is_safe_step(tree, start, writes, at, holds) }

    if not write.is_in_range(tree) { return none }
    state.apply(tree, write)
    if first_endangered(tree, state) is not none { return none }
    if not honors_pins(tree, start, state, holds) { return none }
    state.assume_lock(tree, write.source)
    if not is_in_band(tree, state, write.source) { return none }
  }

  state
}

// The rules, as the claims state them.

internal spec fn is_safe_plan(
  tree: Tree,
  start: State,
  writes: [Write],
  holds: SideTable<Device, Hold>,
) -> Bool {
  every at in 0..writes.size { is_safe_step(tree, start, writes, at, holds) }
}

spec fn is_safe_step(
  tree: Tree,
  start: State,
  writes: [Write],
  at: Int,
  holds: SideTable<Device, Hold>,
) -> Bool {
  writes.get(at) is some(write)
    and write.is_in_range(tree)
    and is_allowed(tree, start, start.replayed(tree, writes[..at]).written(tree, write), holds)
    and locks_in_band(tree, start.replayed(tree, writes[..at]), write)
}

internal spec fn is_allowed(
  tree: Tree,
  start: State,
  state: State,
  holds: SideTable<Device, Hold>,
) -> Bool {
  is_safe(tree, state) and holds_pins(tree, start, state, holds)
}

internal spec fn can_run(tree: Tree, state: State, info: DeviceInfo) -> Bool {
  state.is_working(tree, info.input)
    and state.numerator(tree, info.input) <= info.limit * state.denominator(tree, info.input)
}

// Whether a write, if it's to a multiplier, finds it a working input and locks it inside its band.
internal spec fn locks_in_band(tree: Tree, state: State, write: Write) -> Bool {
  is_locked_in_band(tree, state.written(tree, write).waited(tree, write.source, true), write.source)
}

spec fn is_locked_in_band(tree: Tree, state: State, source: Source) -> Bool {
  :multiplier(band) = tree.parts.get(Int(source))?.kind else return true
  denominator = state.denominator(tree, source)
  state.is_working(tree, source)
    and band.lowest * denominator <= state.numerator(tree, source) <= band.highest * denominator
}

internal spec fn is_safe(tree: Tree, state: State) -> Bool {
  every at, info in tree.devices {
    if state.is_running.items.get(at) == true { can_run(tree, state, info) }
  }
}

internal spec fn holds_pins(
  tree: Tree,
  before: State,
  after: State,
  holds: SideTable<Device, Hold>,
) -> Bool {
  every at, info in tree.devices {
    match holds.items.get(at) else :nothing {
      :nothing => true
      :clock => after.is_working(tree, info.input)
      :rate => is_unchanged(tree, before, after, info.input)
    }
  }
}

// Whether a device that had a working clock still has one, at the same rate.
internal spec fn preserves_rate(tree: Tree, before: State, after: State, device: Device) -> Bool {
  info = tree.devices.get(Int(device)) else return true
  is_unchanged(tree, before, after, info.input) or not before.is_working(tree, info.input)
}

spec fn is_unchanged(tree: Tree, before: State, after: State, source: Source) -> Bool {
  before.is_working(tree, source)
    and after.is_working(tree, source)
    and before.numerator(tree, source) * after.denominator(tree, source)
      == after.numerator(tree, source) * before.denominator(tree, source)
}
