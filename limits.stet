// What the devices that can't be switched away from a part demand of its rate. No order of writes
// gets around these, so the search needn't plan for settings that break them.

import ./rate { Rate, Term, max_term }
import ./request { Request }
import ./route { Stage }
import ./state { State, Write }
import ./tree { Device, Source, Tree }

internal data Limit {
  // Any rate above this many hertz is too fast for some device, even with its dividers at their
  // highest.
  ceiling: Term = max_term,
  // The rate that the part has to keep, because a pinned device hangs from it.
  held: Rate? = none,
}

internal type Limits = SideTable<Source, Limit>

internal fn unlimited(tree: Tree) -> Limits { SideTable.filled(tree.parts, Limit {}) }

// The limits while one route is given its settings. They depend on the route, since a multiplier
// that it locks can serve as a spare from then on.
internal fn of_route(tree: Tree, state: State, request: Request, stages: [Stage]) -> Limits {
  // The first pass finds the parts that pins hold, which can't be slowed to make a spare.
  first = of_parts(tree, state, request, floors(tree, state, stages, [], unlimited(tree)))
  second = of_parts(tree, state, request, floors(tree, state, stages, [], first))
  narrowed(tree, state, request, stages, [], second)
}

// The same limits, with the ceilings that the stages have to end up under, once the first of them
// have their settings.
internal fn narrowed(
  tree: Tree,
  state: State,
  request: Request,
  stages: [Stage],
  settled: [Write],
  take limits: Limits,
) -> Limits {
  asked = rate.bottom_of(request.target, request.tolerance)
  lower =
    of_parts(tree, state, request, floors(tree, state, stages, settled, limits, asked), stages)

  // A ceiling holds back the stages ahead of it too, even if its device isn't on them yet.
  var ceiling = max_term
  for stage in reverse stages {
    ceiling = min(ceiling, lower[stage.source].ceiling)
    limits[stage.source].ceiling = ceiling
    ceiling = match tree.parts[stage.source].kind {
      :divider => Int(min(i128(ceiling) * stage.max_setting, max_term))
      :multiplier(_) => ceiling.ceil_div(stage.min_setting)
      :crystal(_) | :switch => ceiling
    }
  }

  limits
}

// For each part, a number of hertz that it can't be brought below while the route is given its
// settings, from the point where `settled` have theirs. It's none if the part has no working clock
// in all that time. Given the least that the request `asked` for, it's only for the end of that
// time.
fn floors(
  tree: Tree,
  state: State,
  stages: [Stage],
  settled: [Write],
  limits: Limits,
  asked: Int = 0,
) -> SideTable<Source, Int?> {
  var lowest = SideTable<Source, Int?>.filled(tree.parts, none)
  var output = Rate.whole(tree.crystal_hertz())
  for write in settled {
    output = tree.parts[write.source].kind.output(output, write.setting)
    lowest[write.source] = output.floor()
  }

  for source: Source, part in tree.parts {
    if lowest[source] is not none { continue }
    present = state.rate(tree, source).map(rate => rate.floor())
    stage = stages.first_where(one => one.source == source)
    is_on_route = stage is not none
    lowest[source] = present
    if limits[source].held is not none { continue }

    // Off the route, a switch is only moved to park a device, so its clock has to be one that works
    // and that the route can disturb.
    selected = state.input(tree, source) else continue
    if part.kind is :switch and not is_on_route {
      lowest[source] = lowest[selected] else continue
      if not stages.any(one => state.feeds(tree, one.source, source)) { continue }
    }

    input = part.inputs.filter_map(one => lowest[one]).min() else continue
    reach = match part.kind {
      :divider => input / part.max_setting
      :switch => input
      :multiplier(band) if is_on_route => {
        relocked = Int((i128(input) * part.min_setting).clamp(band.lowest, band.highest))
        min(relocked, present else relocked)
      }
      :multiplier(_) | :crystal(_) => present else continue
    }

    // A stage can't end up too slow for the asker, to make a spare for someone else.
    needed = stage.map(one => i128(asked) * one.rest.min_divisor / one.rest.max_factor) else 0
    lowest[source] = Int(needed.clamp(reach, max_term))
  }

  lowest
}

// Given a route's `stages`, the limits are only for the point where all of those have their
// settings.
fn of_parts(
  tree: Tree,
  state: State,
  request: Request,
  lowest: SideTable<Source, Int?>,
  stages: [Stage] = [],
) -> Limits {
  var limits = unlimited(tree)
  for device: Device, info in tree.devices {
    is_limited = state.is_running[device] or device == request.device
    var source = info.input, ceiling = if is_limited { info.limit } else { max_term }

    loop {
      edit limit = limits[source]
      limit.ceiling = min(limit.ceiling, ceiling)
      if request.holds[device] == :rate { limit.held = state.rate(tree, source) }

      // The device is tied to a divider's input, and to a switch's if it could run on no other.
      part = tree.parts[source]
      input = state.input(tree, source) else break
      if part.kind is :multiplier(_) { break }
      if part.inputs.any(
        spare => spare != input
          and lowest[spare] is some(hertz)
          and hertz <= ceiling
          and not ends_no_slower(stages, spare, input)
      ) {
        break
      }

      if part.kind is :divider {
        ceiling = Int(min(i128(ceiling) * part.max_setting, max_term))
      }

      source = input
    }
  }

  limits
}

// Whether a route leaves one of its parts no slower than another.
fn ends_no_slower(stages: [Stage], first: Source, second: Source) -> Bool {
  earlier = stages.first_where(stage => stage.source == first) else return false
  later = stages.first_where(stage => stage.source == second) else return false
  first < second and earlier.rest.max_factor == later.rest.max_factor
}
