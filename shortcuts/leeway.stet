// How much leeway each part's rate has, given the devices that can't be switched away from it. No
// order of writes gets around that, so the search needn't plan for settings that go beyond it.

part of shortcuts

internal data Leeway {
  // Any rate above this many hertz is too fast for some device, even with its dividers at their
  // highest.
  ceiling: Term = max_term,
  // The rate that the part has to stay at, because a pinned device hangs from it.
  held: Rate? = none,
}

internal type Leeways = SideTable<Source, Leeway>

fn unlimited(tree: Tree) -> Leeways { SideTable.filled(tree.parts, Leeway {}) }

// When a bound has to hold: for as long as the route is being given its settings, or only once it
// has them all. By then the stages have to be fast enough for the asker, so fewer spares will do.
type Period = throughout | at_end

// The leeways before any stage has its setting. They depend on the route, since a multiplier that
// it locks can serve as a spare from then on.
fn Outlook.first_leeways(self) -> Leeways {
  // The first pass finds the parts that pins hold, which can't be slowed to make a spare.
  first = @leeways(:throughout, [], unlimited(@tree))
  @narrowed([], @leeways(:throughout, [], first))
}

// The same leeways, with the ceilings that the stages have to end up under, once the first of them
// have their settings.
fn Outlook.narrowed(self, settled: [Write], take leeways: Leeways) -> Leeways {
  at_end = @leeways(:at_end, settled, leeways)

  // A ceiling holds back the stages ahead of it too, even if its device isn't on them yet.
  var ceiling = max_term
  for stage in reverse @stages {
    ceiling = min(ceiling, at_end[stage.source].ceiling)
    leeways[stage.source].ceiling = ceiling
    ceiling = match @tree.parts[stage.source].kind {
      :divider => Int(min(i128(ceiling) * stage.max_setting, max_term))
      :multiplier(_) => ceiling.ceil_div(stage.min_setting)
      :crystal(_) | :switch => ceiling
    }
  }

  leeways
}

// Follows each device up the tree, as far as it has no spare that could be slow enough for it. The
// `known` leeways say which parts are held.
fn Outlook.leeways(self, period: Period, settled: [Write], known: Leeways) -> Leeways {
  lowest = @floors(period, settled, known)
  var leeways = unlimited(@tree)
  for device: Device, info in @tree.devices {
    is_limited = @state.is_running[device] or device == @request.device
    var source = info.input, ceiling = if is_limited { info.limit } else { max_term }

    loop {
      edit leeway = leeways[source]
      leeway.ceiling = min(leeway.ceiling, ceiling)
      if @request.holds[device] == :rate { leeway.held = @state.rate(@tree, source) }

      // The device is tied to a divider's input, and to a switch's if it could run on no other.
      part = @tree.parts[source]
      input = @state.input(@tree, source) else break
      if part.kind is :multiplier(_) { break }
      if part.inputs.any(
        spare => spare != input
          and lowest[spare] is some(hertz)
          and hertz <= ceiling
          and not (period == :at_end and @ends_no_slower(spare, input))
      ) {
        break
      }

      if part.kind is :divider {
        ceiling = Int(min(i128(ceiling) * part.max_setting, max_term))
      }

      source = input
    }
  }

  leeways
}

// For each part, a number of hertz that it can't be brought below in the period, once `settled`
// have their settings. It's none if the part has no working clock in all that time.
fn Outlook.floors(
  self,
  period: Period,
  settled: [Write],
  known: Leeways,
) -> SideTable<Source, Int?> {
  var lowest = SideTable<Source, Int?>.filled(@tree.parts, none)
  var output = Rate.whole(@tree.crystal_hertz())
  for write in settled {
    output = @tree.parts[write.source].kind.output(output, write.setting)
    lowest[write.source] = output.floor()
  }

  for source: Source, part in @tree.parts {
    if lowest[source] is not none { continue }
    present = @state.rate(@tree, source).map(rate => rate.floor())
    stage = @stages.first_where(one => one.source == source)
    is_on_route = stage is not none
    lowest[source] = present
    if known[source].held is not none { continue }

    // Off the route, a switch is only moved to park a device, so its clock has to be one that works
    // and that the route can disturb.
    selected = @state.input(@tree, source) else continue
    if part.kind is :switch and not is_on_route {
      lowest[source] = lowest[selected] else continue
      if not @stages.any(one => @state.feeds(@tree, one.source, source)) { continue }
    }

    input = part.inputs.filter_map(one => lowest[one]).min() else continue
    reach = match part.kind {
      :divider => input / part.max_setting
      :switch => input
      :multiplier(band) if is_on_route => {
        relocked = Int((i128(input) * part.min_setting).clamp(band.lowest, band.highest))
        min(relocked, present else relocked)
      }
      :multiplier(_) | :crystal(_) => present else continue
    }

    needed = if period == :at_end and stage is some(one) { @needed_by_asker(one) } else { 0 }
    lowest[source] = Int(needed.clamp(reach, max_term))
  }

  lowest
}

// A stage can't end up below this many hertz, even to make a spare for someone else.
fn Outlook.needed_by_asker(self, stage: Stage) -> i128 {
  asked = rate.bottom_of(@request.target, @request.tolerance)
  i128(asked) * stage.rest.min_divisor / stage.rest.max_factor
}

// Whether the route leaves one of its parts no slower than another.
fn Outlook.ends_no_slower(self, first: Source, second: Source) -> Bool {
  earlier = @stages.first_where(stage => stage.source == first) else return false
  later = @stages.first_where(stage => stage.source == second) else return false
  first < second and earlier.rest.max_factor == later.rest.max_factor
}
