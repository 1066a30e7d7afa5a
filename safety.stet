// The rules that every state of the chip has to meet.

import ./rate { Hertz, Rate }
import ./refusal { Reason, Refusal }
import ./state { State }
import ./tree { Device, Tree }

// What a clock would do to a device that runs on it. A clock of none isn't working.
internal fn running_harm(clock: Rate?, limit: Hertz) -> Reason? {
  rate = clock else return :no_source
  if rate.exceeds(limit) { :too_fast } else { none }
}

// Names the first running device that a state harms.
internal fn first_endangered(tree: Tree, state: State) -> Refusal? {
  for device: Device, info in tree.devices {
    if not state.is_running[device] { continue }
    if running_harm(state.device_rate(tree, device), info.limit) is some(reason) {
      return Refusal { name: info.name, reason }
    }
  }

  none
}

// Whether two clocks are both working, at exactly the same rate.
internal fn is_same(before: Rate?, after: Rate?) -> Bool {
  before is some(was) and after is some(now) and was.equals(now)
}

// Whether going from one state to the other leaves every pinned rate as it was.
internal fn keeps_pins(
  tree: Tree,
  before: State,
  after: State,
  is_pinned: SideTable<Device, Bool>,
) -> Bool {
  for device: Device, _ in tree.devices {
    if not is_pinned[device] { continue }
    if not is_same(before.device_rate(tree, device), after.device_rate(tree, device)) {
      return false
    }
  }

  true
}
