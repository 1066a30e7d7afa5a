// What the devices that can't be switched away from a part demand of its rate. No order of writes
// gets around these, so the search needn't plan for settings that break them.

import ./rate { Rate, Term, max_term }
import ./request { Request }
import ./route { Stage }
import ./state { State, Write }
import ./tree { Device, Source, Tree }

internal data Limit {
  // Any rate above this many hertz is too fast for some device, even with its dividers at their
  // highest.
  ceiling: Term = max_term,
  // The rate that the part has to keep, because a pinned device hangs from it.
  held: Rate? = none,
}

internal type Limits = SideTable<Source, Limit>

internal fn unlimited(tree: Tree) -> Limits { SideTable.filled(tree.parts, Limit {}) }

// The limits while one route is given its settings. They depend on the route, since a multiplier
// that it locks can serve as a spare from then on.
internal fn of_route(tree: Tree, state: State, request: Request, stages: [Stage]) -> Limits {
  // The first pass finds the parts that pins hold, which can't be slowed to make a spare.
  first = of_parts(tree, state, request, floors(tree, state, stages, [], unlimited(tree)))
  of_parts(tree, state, request, floors(tree, state, stages, [], first))
}

// The same limits, with the lower ceilings that follow once the first stages have their settings.
internal fn narrowed(
  tree: Tree,
  state: State,
  request: Request,
  stages: [Stage],
  settled: [Write],
  take limits: Limits,
) -> Limits {
  lower = of_parts(tree, state, request, floors(tree, state, stages, settled, limits))
  for stage in stages { limits[stage.source].ceiling = lower[stage.source].ceiling }
  limits
}

// For each part, a number of hertz that it can't be brought below while the route is given its
// settings, from the point where `settled` have theirs. It's none if the part has no working clock
// in all that time.
fn floors(
  tree: Tree,
  state: State,
  stages: [Stage],
  settled: [Write],
  limits: Limits,
) -> SideTable<Source, Int?> {
  var lowest = SideTable<Source, Int?>.filled(tree.parts, none)
  var output = Rate.whole(tree.crystal_hertz())
  for write in settled {
    output = tree.parts[write.source].kind.output(output, write.setting)
    lowest[write.source] = output.floor()
  }

  for source: Source, part in tree.parts {
    if lowest[source] is not none { continue }
    present = state.rate(tree, source).map(rate => rate.floor())
    is_on_route = stages.any(stage => stage.source == source)
    lowest[source] = present
    if limits[source].held is not none { continue }

    // Off the route, a switch is only moved to park a device, so its clock has to be one that works
    // and that the route can disturb.
    selected = state.input(tree, source) else continue
    if part.kind is :switch and not is_on_route {
      lowest[source] = lowest[selected] else continue
      if not stages.any(stage => state.feeds(tree, stage.source, source)) { continue }
    }

    input = part.inputs.filter_map(one => lowest[one]).min() else continue
    lowest[source] = match part.kind {
      :divider => input / part.max_setting
      :switch => input
      :multiplier(band) if is_on_route => {
        relocked = Int((i128(input) * part.min_setting).clamp(band.lowest, band.highest))
        min(relocked, present else relocked)
      }
      :multiplier(_) | :crystal(_) => present
    }
  }

  lowest
}

fn of_parts(tree: Tree, state: State, request: Request, lowest: SideTable<Source, Int?>) -> Limits {
  var limits = unlimited(tree)
  for device: Device, info in tree.devices {
    is_limited = state.is_running[device] or device == request.device
    var source = info.input, ceiling = if is_limited { info.limit } else { max_term }

    loop {
      edit limit = limits[source]
      limit.ceiling = min(limit.ceiling, ceiling)
      if request.holds[device] == :rate { limit.held = state.rate(tree, source) }

      // The device is tied to a divider's input, and to a switch's if it could run on no other.
      part = tree.parts[source]
      input = state.input(tree, source) else break
      if part.kind is :multiplier(_) { break }
      if part.inputs.any(
        spare => spare != input and lowest[spare] is some(hertz) and hertz <= ceiling
      ) {
        break
      }

      if part.kind is :divider {
        ceiling = Int(min(i128(ceiling) * part.max_setting, max_term))
      }

      source = input
    }
  }

  limits
}
