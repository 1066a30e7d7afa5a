// What the devices behind a route's switch demand of the stages ahead of it. Once the switch has
// moved, a pinned device has to be getting exactly its rate by some path, and a running one a
// working clock. Few settings give an exact rate, so the search can go straight to those.

import ./rate { Rate, Term, max_term }
import ./request { Request }
import ./route { Gain, Stage }
import ./state { State }
import ./tree { Device, Source, Tree }

// A device is only kept if one of these ways is open. With none, no settings will do.
internal data Demand { ways: List<Way> }

// A path of dividers and switches from the stage at `position` to a pinned device. It's open if it
// can turn that stage's output into exactly `rate`.
internal data Way { position: Int, path: Gain, rate: Rate }

// The demands on the stages from `settled` on, given the state once the earlier ones have their
// settings. A device makes none if it may be kept whatever those stages are set to.
internal fn of_route(
  tree: Tree,
  state: State,
  request: Request,
  stages: [Stage],
  settled: Int,
) -> List<Demand> {
  var demands = List<Demand>()
  for position in settled..stages.size {
    if not has_to_move(tree, state, stages[position]) { continue }
    move = Move(tree, state, request, stages[..position + 1], settled)
    for device: Device, info in tree.devices {
      if not move.is_at_risk(device) { continue }
      rate = if request.holds[device] == :rate { state.rate(tree, info.input) } else { none }
      var ways = List<Way>()
      need = Need { device, rate: rate.map(exact => exact.in_lowest_terms()) }
      if not move.may_keep(need, info.input, edit ways) { demands.push(Demand { ways }) }
    }
  }

  demands
}

fn has_to_move(tree: Tree, state: State, stage: Stage) -> Bool {
  tree.parts[stage.source].kind is :switch and state.settings[stage.source] != stage.min_setting
}

// The writes that are still to come, up to the move of one switch.
type Move {
  tree: read Tree,
  state: read State,
  request: read Request,
  // The route as far as that switch, and how many of its stages already have their settings.
  stages: [Stage],
  settled: Int,
  // The parts that the rest of those stages feed. No other part's devices can be harmed.
  is_exposed: SideTable<Source, Bool>,
}

fn Move.new(tree: Tree, state: State, request: Request, stages: [Stage], settled: Int) -> Move {
  var is_exposed = SideTable<Source, Bool>.filled(tree.parts, false)
  for stage in stages[settled..] { is_exposed[stage.source] = true }
  for source: Source, _ in tree.parts {
    if state.input(tree, source) is some(input) and is_exposed[input] { is_exposed[source] = true }
  }

  Move { tree, state, request, stages, settled, is_exposed }
}

// Whether the planner may have to do something for a device.
fn Move.is_at_risk(self, device: Device) -> Bool {
  @is_exposed[@tree.devices[device].input]
    and (@state.is_running[device] or @request.holds[device] != :nothing)
}

// What a device needs of a part on the way up from it: a clock that the path between them can turn
// into `rate`, or any working clock if that's none.
data Need { device: Device, rate: Rate?, path: Gain = Gain {} }

// Whether a part may meet a need whatever the stages are set to. If not, this adds the ways in
// which some settings could have it do so.
fn Move.may_keep(self, need: Need, source: Source, edit ways: List<Way>) -> Bool {
  decreases Int(source)
  claim terminates

  part = @tree.parts[source]
  position = @stages.find_where(stage => stage.source == source)
  if position is some(at) and at >= @settled {
    ways.push(Way { position: at, path: need.path, rate: need.rate else return true })
    return false
  }

  // A multiplier off the route isn't relocked until afterward, so it has its present rate or none.
  if position is not none or part.kind is :crystal(_) | :multiplier(_) {
    present = @state.rate(@tree, source) else return false
    for stage in @stages[@settled..] {
      if has_to_move(@tree, @state, stage) and @state.feeds(@tree, stage.source, source) {
        return false
      }
    }

    return need.path.can_give(present, need.rate else return true)
  }

  var above = need
  if part.kind is :divider {
    above.path.min_divisor *= @state.settings[source]
    above.path.max_divisor *= @highest_divisor(source)
  }

  for input in part.inputs {
    if @state.input(@tree, source) != input and not @may_move(source, need.device) { continue }

    // allow(deep-input): each level goes one part further up the tree.
    if @may_keep(above, input, edit ways) { return true }
  }

  false
}

// A switch is only moved to park a device that's on it. This device may come to be on one that it
// isn't on now, if it's parked for an earlier stage or along with a neighbor.
fn Move.may_move(self, switch: Source, device: Device) -> Bool {
  input = @tree.devices[device].input
  earlier = @stages[@settled..@stages.size - 1]
  @is_exposed[switch]
    and (@state.feeds(@tree, switch, input)
      or earlier.any(stage => @state.feeds(@tree, stage.source, input))
      or @tree.parts[switch].devices.any(other => other != device and @is_at_risk(other)))
}

// A divider is never tuned to a pinned rate. But it may be raised as far as a neighbor's limit
// calls for, and that can happen to give the rate.
fn Move.highest_divisor(self, divider: Source) -> Term {
  part = @tree.parts[divider]
  setting = @state.settings[divider]
  neighbors = part.devices.filter(one => @is_at_risk(one) and @request.holds[one] != :rate)
  limit = neighbors.map(one => @tree.devices[one].limit).min() else return setting
  if @is_exposed[divider] { return part.max_setting }
  present = @state.rate(@tree, divider) else return setting
  max(setting, present.divisor_to_reach(limit, setting, part.max_setting))
}

// What lies between the output of the stage at `position` and the device.
internal fn Way.gain_after(self, stages: [Stage], position: Int) -> Gain {
  (all, beyond) = (stages[position].rest, stages[@position].rest)
  Gain {
    min_factor: all.min_factor / beyond.min_factor,
    max_factor: all.max_factor / beyond.max_factor,
    min_divisor: all.min_divisor / beyond.min_divisor * @path.min_divisor,
    max_divisor: all.max_divisor / beyond.max_divisor * @path.max_divisor,
  }
}

// What the pinned rate is scaled by to give the asker's, if the way is open. It's none if that
// could overflow.
internal fn Way.gain_to_asker(self, stages: [Stage]) -> Gain? {
  rest = stages[@position].rest
  if rest.max_factor > max_term / @path.max_divisor / @rate.numerator { return none }
  if rest.max_divisor > max_term / @rate.denominator { return none }
  Gain {
    ..rest,
    min_factor: rest.min_factor * @path.min_divisor,
    max_factor: rest.max_factor * @path.max_divisor,
  }
}
