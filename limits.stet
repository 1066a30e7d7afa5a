// What the devices that can't be switched away from a part demand of its rate. No order of writes
// gets around these, so the search needn't plan for settings that break them.

import ./rate { Rate, Term, max_term }
import ./request { Request }
import ./state { State }
import ./tree { Device, Source, Tree }

internal data Limit {
  // Any rate above this many hertz is too fast for some device, even with its dividers at their
  // highest.
  ceiling: Term = max_term,
  // The rate that the part has to keep, because a pinned device hangs from it.
  held: Rate? = none,
}

internal fn of_parts(tree: Tree, state: State, request: Request) -> SideTable<Source, Limit> {
  var limits = SideTable<Source, Limit>.filled(tree.parts, Limit {})
  for device: Device, info in tree.devices {
    is_limited = state.is_running[device] or device == request.device
    var source = info.input, ceiling = if is_limited { info.limit } else { max_term }

    loop {
      edit limit = limits[source]
      limit.ceiling = min(limit.ceiling, ceiling)
      if request.is_pinned[device] { limit.held = state.rate(tree, source) }

      // The device is tied to a divider's input, and to a switch's if every other is too fast.
      part = tree.parts[source]
      input = state.input(tree, source) else break
      if part.kind is :multiplier(_) { break }
      if part.inputs.any(spare => spare != input and tree.parts[spare].min_hertz <= ceiling) {
        break
      }

      if part.kind is :divider {
        ceiling = Int(min(i128(ceiling) * part.max_setting, max_term))
      }

      source = input
    }
  }

  limits
}
