// What the kept devices need of a route. These tests are quick, and only rule out settings after
// which no divisors at all could meet a device, so the search needn't plan for those.

import ./keep { Keep }
import ./rate { Rate, Window, max_term }
import ./route { Gain, Stage }
import ./state { State, Write }
import ./tree { Device, Source, Tree }

internal type Room {
  needs: List<Need> = [],
  // The needs leave the asker no rate outside this.
  internal readonly window: Window = Window.widest(),
}

// A device can only end up in its window by one of these branches.
data Need { window: Window, branches: List<Branch> }

// A path of dividers and switches to a kept device, from the output of the stage at `position`.
data Branch { position: Int, path: Gain }

internal fn unlimited() -> Room { Room {} }

// Returns none if a device that's met couldn't be, whatever the route is set to.
internal fn of_route(tree: Tree, state: State, stages: [Stage], keeps: [Keep]) -> Room? {
  var room = Room {}
  if keeps.is_empty() { return room }

  survey = Survey { tree, state, stages, is_steady: steady_parts(tree, state, stages) }
  for keep in keeps {
    if not keep.is_met(tree, state) { continue }
    info = tree.devices[keep.device]
    var need = Need { window: Window(keep.target, keep.tolerance, info.limit), branches: [] }
    if survey.may_meet(keep.device, info.input, Gain {}, edit need) { continue }

    room.window = room.window.overlap(try need.window_for_asker(stages))
    room.needs.push(need)
  }

  room
}

// Whether each need may yet be met, once the first stages have these settings.
internal fn Room.admits(self, tree: Tree, stages: [Stage], settings: [Write]) -> Bool {
  @needs.all(need => need.branches.any(branch => need.is_open(branch, tree, stages, settings)))
}

// Narrows the range of the next stage's settings to those that could meet each need.
internal fn Room.next_settings(
  self,
  tree: Tree,
  stages: [Stage],
  settings: [Write],
  allowed: (Int, Int),
) -> (Int, Int)? {
  position = settings.size
  kind = tree.parts[stages[position].source].kind
  var least: i128 = allowed.0, greatest: i128 = allowed.1
  for need in @needs {
    var lowest: i128 = max_term, highest: i128 = 0
    for branch in need.branches {
      if branch.position < position {
        if need.is_open(branch, tree, stages, settings) { (lowest, highest) = (0, max_term) }
        continue
      }

      gain = route.gain_along(stages, position, branch.position, branch.path)
      for end in [need.window.bottom(), need.window.top()] {
        range = gain.settings_for(kind, output_of(tree, settings), end)
        (lowest, highest) = (min(lowest, range.0), max(highest, range.1))
      }
    }

    (least, greatest) = (max(least, lowest), min(greatest, highest))
  }

  if least <= greatest { (Int(least), Int(greatest)) } else { none }
}

fn Need.is_open(self, branch: Branch, tree: Tree, stages: [Stage], settings: [Write]) -> Bool {
  last = min(branch.position, settings.size - 1)
  route.gain_along(stages, last, branch.position, branch.path)
    .can_reach(output_of(tree, settings[..last + 1]), @window)
}

fn output_of(tree: Tree, settings: [Write]) -> Rate {
  var output = Rate.whole(tree.crystal_hertz())
  for write in settings {
    output = tree.parts[write.source].kind.output(output, write.setting)
  }

  output
}

// Returns none if the need has no branches.
fn Need.window_for_asker(self, stages: [Stage]) -> Window? {
  var all: Window? = none
  for branch in @branches {
    (path, rest) = (branch.path, stages[branch.position].rest)
    window = @window
      .scaled((path.min_divisor, rest.max_divisor), (path.max_divisor, rest.min_divisor))
      .scaled((rest.min_factor, 1), (rest.max_factor, 1))

    all = window.span(all else window)
  }

  all
}

type Survey {
  tree: read Tree,
  state: read State,
  stages: [Stage],
  is_steady: SideTable<Source, Bool>,
}

// Whether a part, followed by `path`, may meet a need whatever the route is set to. If not, this
// adds the branches by which some settings could have it do so.
fn Survey.may_meet(self, device: Device, source: Source, path: Gain, edit need: Need) -> Bool {
  decreases Int(source)
  claim terminates

  if @stages.find_where(stage => stage.source == source) is some(position) {
    need.branches.push(Branch { position, path })
    return false
  }

  part = @tree.parts[source]
  if @is_steady[source] and not part.is_own(device) {
    return @state.rate(@tree, source) is some(present) and path.can_reach(present, need.window)
  }

  // Off the route, one that was working may be relocked at another rate. No other is locked.
  if part.kind is :multiplier(_) { return @state.rate(@tree, source) is not none }

  var longer = path
  if part.kind is :divider {
    longer.min_divisor *= part.min_setting
    longer.max_divisor *= part.max_setting
  }

  for input in part.inputs {
    // allow(deep-input): each level goes one part further up the tree.
    if @may_meet(device, input, longer, edit need) { return true }
  }

  false
}

// The parts whose rates no plan for this route would change, with nothing kept.
fn steady_parts(tree: Tree, state: State, stages: [Stage]) -> SideTable<Source, Bool> {
  var is_steady = SideTable<Source, Bool>.filled(tree.parts, true)
  for stage in stages { is_steady[stage.source] = false }
  for source: Source, _ in tree.parts {
    input = state.input(tree, source) else continue
    if not is_steady[input] or may_be_slowed(tree, state, source) { is_steady[source] = false }
  }

  is_steady
}

// A divider may be raised to make a spare, but only for a device that its last divider can't save.
fn may_be_slowed(tree: Tree, state: State, source: Source) -> Bool {
  part = tree.parts[source]
  rate = state.rate(tree, source) else return false
  part.kind is :divider and part.devices.any(device => {
    info = tree.devices[device]
    last = tree.parts[info.input]
    is_adjustable = info.input != source and last.kind is :divider and last.is_own(device)
    rate.scaled(1, if is_adjustable { last.max_setting } else { 1 }).exceeds(info.limit)
  })
}
