// What the devices behind a route's switch demand of the stages ahead of it. Once the switch has
// moved, a pinned device has to be getting exactly its rate by some path, and a running one a
// working clock.

part of shortcuts

// The demands on the stages from `settled` on, given a draft that has settled the earlier ones. A
// device makes none if it may get what it needs whatever those stages are set to.
fn demands_of_moves(draft: Draft, stages: [Stage], settled: Int) -> List<Demand> {
  var demands = List<Demand>()
  for position in settled..stages.size {
    if not has_to_move(draft.tree, draft.state, stages[position]) { continue }
    move = Move(draft, stages[..position + 1], settled)
    stuck = move.stuck_device(draft, stages[position..])
    for device: Device, info in draft.tree.devices {
      if not move.is_at_risk[device] { continue }
      is_held = draft.request.holds[device] == :rate
      rate = if is_held { draft.state.rate(draft.tree, info.input) } else { none }
      need = Need {
        device,
        rate: rate.map(exact => exact.in_lowest_terms()),
        is_stuck: stuck == device,
      }

      var branches = List<Branch>()
      if not move.may_meet(need, info.input, edit branches) { demands.push(Demand { branches }) }
    }
  }

  demands
}

fn has_to_move(tree: Tree, state: State, stage: Stage) -> Bool {
  tree.parts[stage.source].kind is :switch and state.settings[stage.source] != stage.min_setting
}

// The writes that are still to come, up to the move of one switch.
type Move {
  tree: read Tree,
  state: read State,
  request: read Request,
  // The route as far as that switch, and how many of its stages already have their settings.
  stages: [Stage],
  settled: Int,
  // The parts that the rest of those stages feed. No other part's devices can be harmed.
  is_exposed: SideTable<Source, Bool>,
  // The same without the switch itself.
  is_exposed_earlier: SideTable<Source, Bool>,
  // The devices that the planner may have to do something for.
  is_at_risk: SideTable<Device, Bool>,
  // The parts behind a switch that a device at risk isn't on, but may move as it falls back.
  is_loose: SideTable<Source, Bool>,
}

fn Move.new(draft: Draft, stages: [Stage], settled: Int) -> Move {
  sources = stages[settled..].map(stage => stage.source)
  is_exposed = fed_by(draft.tree, draft.state, sources)
  var is_at_risk = SideTable<Device, Bool>.filled(draft.tree.devices, false)
  for device: Device, info in draft.tree.devices {
    is_in_use = draft.state.is_running[device] or draft.request.holds[device] != :nothing
    is_at_risk[device] = is_in_use and is_exposed[info.input]
  }

  Move {
    tree: draft.tree,
    state: draft.state,
    request: draft.request,
    stages,
    settled,
    is_exposed_earlier: fed_by(draft.tree, draft.state, sources[..sources.size - 1]),
    is_loose: fed_by(draft.tree, draft.state, draft.switches_left(is_at_risk)),
    is_exposed,
    is_at_risk,
  }
}

fn fed_by(tree: Tree, state: State, sources: [Source]) -> SideTable<Source, Bool> {
  var is_fed = SideTable<Source, Bool>.filled(tree.parts, false)
  for source in sources { is_fed[source] = true }
  for source: Source, _ in tree.parts {
    if state.input(tree, source) is some(input) and is_fed[input] { is_fed[source] = true }
  }

  is_fed
}

// The paths only show which spares might do. For one device, the planner can often be asked now,
// and this returns it if the answer is that it can't be parked.
fn Move.stuck_device(self, draft: Draft, rest: [Stage]) -> Device? {
  device = try @first_harmed()
  writes = rest.map(stage => Write { source: stage.source, setting: stage.min_setting })
  if draft.may_park(writes, device) { none } else { device }
}

// The first device that the move will have to park, if nothing that the stages are set to can
// change whether it can be parked on a clock that doesn't come from them.
fn Move.first_harmed(self) -> Device? {
  if not @is_isolated() { return none }
  switch = @stages[@stages.size - 1]
  stay = Write { source: switch.source, setting: @state.settings[switch.source] }

  // From any faster rate, the later stages couldn't get down to the tolerance.
  fastest = i128(top_of(@request.target, @request.tolerance)) * switch.rest.max_divisor
  for device in @tree.parts[switch.source].devices {
    if not @is_at_risk[device] { continue }
    info = @tree.devices[device]
    if @request.holds[device] == :rate or @state.rate_after(@tree, stay, info.input) is none {
      return device
    }

    if fastest > info.limit and not @has_own_dividers(device, switch.source) { return none }
  }

  none
}

// Whether the earlier stages reach the devices at risk only by way of the switch, once it's moved.
fn Move.is_isolated(self) -> Bool {
  for device: Device, info in @tree.devices {
    if @is_at_risk[device] and @is_exposed_earlier[info.input] { return false }
  }

  for source: Source, part in @tree.parts {
    if part.inputs.any(input => @is_exposed_earlier[input])
        and not @stages.any(stage => stage.source == source)
        and part.devices.any(device => @is_at_risk[device]) {
      return false
    }
  }

  true
}

// Whether all that's between a switch and a device is dividers that feed nothing else. What's done
// for that device then makes no difference to any other.
fn Move.has_own_dividers(self, device: Device, switch: Source) -> Bool {
  for source: Source, part in @tree.parts {
    if source <= switch or not @state.feeds(@tree, source, @tree.devices[device].input) { continue }
    if part.kind is not :divider or part.devices.size > 1 { return false }
  }

  true
}

// What a device needs of a part on the way up from it: a clock that the path between them can turn
// into `rate`, or any working clock if that's none.
data Need {
  device: Device,
  rate: Rate?,
  path: Gain = Gain {},
  // Until the path has passed a switch, the device can't leave it, so its pin holds each divider.
  is_tied: Bool = true,
  // Whether the planner has found that no clock will do, other than from the stages that are left.
  is_stuck: Bool,
}

// Whether a part may meet a need whatever the stages are set to. If not, this adds the branches by
// which some settings could have it do so.
fn Move.may_meet(self, need: Need, source: Source, edit branches: List<Branch>) -> Bool {
  decreases Int(source)
  claim terminates

  part = @tree.parts[source]
  position = @stages.find_where(stage => stage.source == source)
  if position is some(at) and at >= @settled {
    rate = need.rate else return true
    if @is_exposed_earlier[source] {
      branches.push(Branch { position: at, path: need.path, goal: :exactly(rate) })
      return false
    }

    // This is the switch, so the path has to give the rate just before the move too. A device that
    // can't leave it keeps its old input from being slowed, so the move can't change the rate at
    // all.
    before = @state.input(@tree, source) else panic("only the crystal has no input")
    if need.is_stuck {
      present = @state.rate(@tree, before) else panic("it feeds a pinned device")
      branches.push(Branch {
        position: at,
        path: Gain {},
        goal: :exactly(present.in_lowest_terms()),
      })

      return false
    }

    // allow(deep-input): each level goes one part further up the tree.
    if @may_meet(need, before, edit branches) {
      branches.push(Branch { position: at, path: need.path, goal: :exactly(rate) })
    }

    return false
  }

  // A multiplier off the route isn't relocked until afterward, so it has its present rate or none.
  if position is not none or part.kind is :crystal(_) | :multiplier(_) {
    if need.is_stuck { return false }
    present = @state.rate(@tree, source) else return false
    for stage in @stages[@settled..] {
      if has_to_move(@tree, @state, stage) and @state.feeds(@tree, stage.source, source) {
        return false
      }
    }

    return need.path.can_give(present, need.rate else return true)
  }

  var above = need
  if part.kind is :switch {
    above.is_tied = false
  } else {
    setting = @state.settings[source]
    above.path.min_divisor *= setting
    above.path.max_divisor *= if need.is_tied { setting } else { @highest_before_move(source) }
  }

  for input in part.inputs {
    if @state.input(@tree, source) != input and not @may_move(source, need.device) { continue }

    // allow(deep-input): each level goes one part further up the tree.
    if @may_meet(above, input, edit branches) { return true }
  }

  false
}

// Unless it's loose, a switch is only moved to park a device that's on it. This device may come to
// be on one that it isn't on now, if it's parked for an earlier stage or along with a neighbor.
fn Move.may_move(self, switch: Source, device: Device) -> Bool {
  if @is_loose[switch] { return true }
  input = @tree.devices[device].input
  @is_exposed[switch]
    and (@state.feeds(@tree, switch, input)
      or @is_exposed_earlier[input]
      or @tree.parts[switch].devices.any(other => other != device and @is_at_risk[other]))
}

// The highest setting that a divider may have by the time that the switch moves. It's never tuned
// to a pinned rate. But it may be raised as far as a neighbor's limit calls for, and that can
// happen to give the rate.
fn Move.highest_before_move(self, divider: Source) -> Term {
  part = @tree.parts[divider]
  if @is_loose[divider] or part.devices.any(one => @is_loose[@tree.devices[one].input]) {
    return part.max_setting
  }

  setting = @state.settings[divider]
  neighbors = part.devices.filter(one => @is_at_risk[one] and @request.holds[one] != :rate)
  limit = neighbors.map(one => @tree.devices[one].limit).min() else return setting
  if @is_exposed[divider] { return part.max_setting }
  present = @state.rate(@tree, divider) else return setting
  max(setting, present.divisor_to_reach(limit, setting, part.max_setting))
}
