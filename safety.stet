// The rules that every state of the chip has to meet.

import ./rate { Hertz, Rate }
import ./refusal { Reason, Refusal }
import ./state { State }
import ./tree { Device, DeviceInfo, Source, Tree }

// What a clock would do to a device that runs on it. A clock of none isn't working.
internal fn running_harm(clock: Rate?, limit: Hertz) -> Reason? {
  rate = clock else return :no_source
  if rate.exceeds(limit) { :too_fast } else { none }
}

// Names the first running device that a state harms.
internal fn first_endangered(tree: Tree, state: State) -> Refusal? {
  claim (result is none) == is_safe(tree, state)

  for device: Device, info in tree.devices {
    if not state.is_running[device] { continue }
    if running_harm(state.device_rate(tree, device), info.limit) is some(reason) {
      return Refusal { name: info.name, reason }
    }
  }

  none
}

// Whether two clocks are both working, at exactly the same rate.
internal fn is_same(before: Rate?, after: Rate?) -> Bool {
  before is some(was) and after is some(now) and was.equals(now)
}

// Whether going from one state to the other leaves every pinned rate as it was.
internal fn keeps_pins(
  tree: Tree,
  before: State,
  after: State,
  is_pinned: SideTable<Device, Bool>,
) -> Bool {
  claim result == holds_pins(tree, before, after, is_pinned)

  for device: Device, _ in tree.devices {
    if not is_pinned[device] { continue }
    if not is_same(before.device_rate(tree, device), after.device_rate(tree, device)) {
      return false
    }
  }

  true
}

// The rules, as the claims state them.

internal spec fn can_run(tree: Tree, state: State, info: DeviceInfo) -> Bool {
  state.is_working(tree, info.input)
    and state.numerator(tree, info.input) <= info.limit * state.denominator(tree, info.input)
}

internal spec fn is_safe(tree: Tree, state: State) -> Bool {
  every at, info in tree.devices {
    if state.is_running.items.get(at) == true { can_run(tree, state, info) }
  }
}

internal spec fn holds_pins(
  tree: Tree,
  before: State,
  after: State,
  is_pinned: SideTable<Device, Bool>,
) -> Bool {
  every at, info in tree.devices {
    if is_pinned.items.get(at) == true { is_unchanged(tree, before, after, info.input) }
  }
}

spec fn is_unchanged(tree: Tree, before: State, after: State, source: Source) -> Bool {
  before.is_working(tree, source)
    and after.is_working(tree, source)
    and before.numerator(tree, source) * after.denominator(tree, source)
      == after.numerator(tree, source) * before.denominator(tree, source)
}
