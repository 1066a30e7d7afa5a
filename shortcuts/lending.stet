// Where a shared divider that's off the route can end up. It's never tuned for a kept device. It's
// only slowed to make a spare, and only stays slow for a device that stays parked on it.

part of shortcuts

// Narrows the ranges of the dividers whose inputs end up as they were.
fn Survey.narrow_divisors(edit self) {
  var is_restored = copy @is_steady
  for source: Source, part in @tree.parts {
    if part.kind is not :divider or @position_of(source) is not none { continue }
    if not is_restored[part.inputs[0]] { continue }
    (setting, highest) = (@state.settings[source], @highest_if_lent(source))
    is_restored[source] = highest == setting or @is_given_back(source, highest)
    @divisors[source] = (setting, if is_restored[source] { setting } else { highest })
  }
}

// The highest setting that a divider may be raised to, to make a spare of it. That's only done for
// a device that its last divider can't save, and only as far as that one's limit calls for.
fn Survey.highest_if_lent(self, divider: Source) -> Int {
  part = @tree.parts[divider]
  setting = @state.settings[divider]
  rate = @state.rate(@tree, divider) else return setting
  is_in_use = @has_own_user(divider)
  var highest = setting
  for device in part.devices {
    // Parking a stopped device upsets no running one.
    if is_in_use and not @state.is_running[device] and @request.holds[device] == :nothing {
      continue
    }

    info = @tree.devices[device]
    last = @tree.parts[info.input]
    is_adjustable = info.input != divider and last.kind is :divider and last.is_own(device)
    slowest = rate.scaled(1, if is_adjustable { last.max_setting } else { 1 })
    highest = max(highest, slowest.divisor_to_reach(info.limit, setting, part.max_setting))
  }

  highest
}

// Whether a part feeds a running device that the route leaves alone.
fn Survey.has_own_user(self, source: Source) -> Bool {
  @tree.parts[source].devices.any(device => {
    input = @tree.devices[device].input
    @state.is_running[device]
      and @state.feeds(@tree, source, input)
      and not @stages.any(stage => @state.feeds(@tree, stage.source, input))
  })
}

// Whether each switch that could be parked on a divider is sure to leave it, if it has been slowed.
fn Survey.is_given_back(self, divider: Source, highest: Int) -> Bool {
  is_needed = @has_own_user(divider)
  var is_behind = SideTable<Source, Bool>.filled(@tree.parts, false)
  for source: Source, part in @tree.parts {
    is_behind[source] = source == divider or part.inputs.any(input => is_behind[input])
    if @is_steady[source] or @position_of(source) is not none { continue }
    for spare in part.inputs {
      if not is_behind[spare] or @state.input(@tree, source) == spare { continue }
      if not @can_go_back(source) { return false }

      // It stays on a spare that gives exactly its old rate, unless another device needs that.
      if not is_needed and (spare != divider or @may_match(divider, highest, source)) {
        return false
      }
    }
  }

  true
}

// Whether a switch is on a stage of the route that will suit all its devices, whatever the asker
// gets.
fn Survey.can_go_back(self, switch: Source) -> Bool {
  input = @state.input(@tree, switch) else panic("only the crystal has no input")
  position = @position_of(input) else return false
  fastest = i128(top_of(@request.target, @request.tolerance)) * @stages[position].rest.max_divisor
  @tree.parts[switch].devices.all(
    device => @request.holds[device] == :nothing and fastest <= @tree.devices[device].limit
  )
}

// Whether slowing a divider may give exactly the rate that a switch has now.
fn Survey.may_match(self, divider: Source, highest: Int, switch: Source) -> Bool {
  input = @state.rate(@tree, @tree.parts[divider].inputs[0]) else return false
  present = @state.rate(@tree, switch) else return false
  Gain { min_divisor: @state.settings[divider], max_divisor: highest }.can_give(input, present)
}
