// What the kept devices need of a route. These tests are quick, and only rule out settings after
// which no divisors at all could meet a device, so the search needn't plan for those.

import ./keep { Keep }
import ./rate { Rate, Window, max_term, top_of }
import ./request { Request }
import ./route { Gain, Stage }
import ./state { State, Write }
import ./tree { Device, Source, Tree }

part lending

internal type Room {
  needs: List<Need> = [],
  // The needs leave the asker no rate outside this.
  internal readonly window: Window = Window.widest(),
}

// A device can only end up in its window by one of these branches.
data Need { window: Window, branches: List<Branch> }

// A path of dividers and switches to a kept device, from the output of the stage at `position`.
data Branch { position: Int, path: Gain }

internal fn unlimited() -> Room { Room {} }

// Returns none if a device that's met couldn't be, whatever the route is set to.
internal fn of_route(
  tree: Tree,
  state: State,
  request: Request,
  stages: [Stage],
  keeps: [Keep],
) -> Room? {
  var room = Room {}
  if keeps.is_empty() { return room }

  survey = Survey(tree, state, request, stages)
  for keep in keeps {
    if not keep.is_met(tree, state) { continue }
    info = tree.devices[keep.device]
    var need = Need { window: Window(keep.target, keep.tolerance, info.limit), branches: [] }
    if survey.may_meet(keep.device, info.input, Gain {}, edit need) { continue }

    room.window = room.window.overlap(try need.window_for_asker(stages))
    room.needs.push(need)
  }

  room
}

// Whether each need may yet be met, once the first stages have these settings.
internal fn Room.admits(self, tree: Tree, stages: [Stage], settings: [Write]) -> Bool {
  @needs.all(need => need.branches.any(branch => need.is_open(branch, tree, stages, settings)))
}

// Narrows the range of the next stage's settings to those that could meet each need.
internal fn Room.next_settings(
  self,
  tree: Tree,
  stages: [Stage],
  settings: [Write],
  allowed: (Int, Int),
) -> (Int, Int)? {
  position = settings.size
  kind = tree.parts[stages[position].source].kind
  var least: i128 = allowed.0, greatest: i128 = allowed.1
  for need in @needs {
    var lowest: i128 = max_term, highest: i128 = 0
    for branch in need.branches {
      if branch.position < position {
        if need.is_open(branch, tree, stages, settings) { (lowest, highest) = (0, max_term) }
        continue
      }

      gain = route.gain_along(stages, position, branch.position, branch.path)
      for end in [need.window.bottom(), need.window.top()] {
        range = gain.settings_for(kind, output_of(tree, settings), end)
        (lowest, highest) = (min(lowest, range.0), max(highest, range.1))
      }
    }

    (least, greatest) = (max(least, lowest), min(greatest, highest))
  }

  if least <= greatest { (Int(least), Int(greatest)) } else { none }
}

fn Need.is_open(self, branch: Branch, tree: Tree, stages: [Stage], settings: [Write]) -> Bool {
  last = min(branch.position, settings.size - 1)
  route.gain_along(stages, last, branch.position, branch.path)
    .can_reach(output_of(tree, settings[..last + 1]), @window)
}

fn output_of(tree: Tree, settings: [Write]) -> Rate {
  var output = Rate.whole(tree.crystal_hertz())
  for write in settings {
    output = tree.parts[write.source].kind.output(output, write.setting)
  }

  output
}

// Returns none if the need has no branches.
fn Need.window_for_asker(self, stages: [Stage]) -> Window? {
  var all: Window? = none
  for branch in @branches {
    (path, rest) = (branch.path, stages[branch.position].rest)
    window = @window
      .scaled((path.min_divisor, rest.max_divisor), (path.max_divisor, rest.min_divisor))
      .scaled((rest.min_factor, 1), (rest.max_factor, 1))

    all = window.span(all else window)
  }

  all
}

// What the plans for one route can do to the other parts, with nothing kept.
type Survey {
  tree: read Tree,
  state: read State,
  request: read Request,
  stages: [Stage],
  // The parts whose rates none of them would change.
  is_steady: SideTable<Source, Bool>,
  // The least and the greatest setting that each divider may be left with.
  divisors: SideTable<Source, (Int, Int)>,
}

fn Survey.new(tree: Tree, state: State, request: Request, stages: [Stage]) -> Survey {
  var survey = Survey {
    tree,
    state,
    request,
    stages,
    is_steady: SideTable.filled(tree.parts, true),
    divisors: SideTable.filled_by(tree.parts, part => (part.min_setting, part.max_setting)),
  }

  for source: Source, part in tree.parts {
    input = state.input(tree, source) else continue
    is_steady = survey.is_steady[input]
      and survey.position_of(source) is none
      and (part.kind is not :divider or survey.highest_divisor(source) == state.settings[source])

    survey.is_steady[source] = is_steady
  }

  survey.narrow_divisors()
  survey
}

fn Survey.position_of(self, source: Source) -> Int? {
  @stages.find_where(stage => stage.source == source)
}

// Whether a part, followed by `path`, may meet a need whatever the route is set to. If not, this
// adds the branches by which some settings could have it do so.
fn Survey.may_meet(self, device: Device, source: Source, path: Gain, edit need: Need) -> Bool {
  decreases Int(source)
  claim terminates

  if @position_of(source) is some(position) {
    need.branches.push(Branch { position, path })
    return false
  }

  part = @tree.parts[source]
  if @is_steady[source] and not part.is_own(device) {
    return @state.rate(@tree, source) is some(present) and path.can_reach(present, need.window)
  }

  // Off the route, one that was working may be relocked at another rate. No other is locked.
  if part.kind is :multiplier(_) { return @state.rate(@tree, source) is not none }

  var longer = path
  if part.kind is :divider {
    (lowest, highest) = if part.is_own(device) {
      (part.min_setting, part.max_setting)
    } else {
      @divisors[source]
    }

    longer.min_divisor *= lowest
    longer.max_divisor *= highest
  }

  for input in part.inputs {
    // allow(deep-input): each level goes one part further up the tree.
    if @may_meet(device, input, longer, edit need) { return true }
  }

  false
}
