// What the kept devices demand of a route. These tests are quick, and only rule out settings after
// which no divisors at all could meet a device, so the search needn't plan for those.

part of shortcuts

data Room {
  demands: List<Demand> = [],
  // The demands leave the asker no rate outside this.
  window: Window = Window.widest(),
}

// Returns none if a device that's met couldn't be, whatever the route is set to.
fn Outlook.room_for(self, keeps: [Keep]) -> Room? {
  var room = Room {}
  if keeps.is_empty() { return room }

  survey = Survey(@tree, @state, @request, @stages)
  for keep in keeps {
    if not keep.is_met(@tree, @state) { continue }
    info = @tree.devices[keep.device]
    window = Window(keep.target, keep.tolerance, info.limit)
    var branches = List<Branch>()
    if survey.may_meet(keep.device, window, info.input, Gain {}, edit branches) { continue }

    var for_asker: Window? = none
    for branch in branches {
      by_branch = branch.window_for_asker(@stages, window)
      for_asker = by_branch.span(for_asker else by_branch)
    }

    room.window = room.window.overlap(try for_asker)
    room.demands.push(Demand { branches, is_for_keep: true })
  }

  room
}

// What the plans for one route can do to the other parts, with nothing kept.
type Survey {
  tree: read Tree,
  state: read State,
  request: read Request,
  stages: [Stage],
  // The parts whose rates none of them would change.
  is_steady: SideTable<Source, Bool>,
  // The least and the greatest setting that each divider may be left with.
  divisors: SideTable<Source, (Int, Int)>,
}

fn Survey.new(tree: Tree, state: State, request: Request, stages: [Stage]) -> Survey {
  var survey = Survey {
    tree,
    state,
    request,
    stages,
    is_steady: SideTable.filled(tree.parts, true),
    divisors: SideTable.filled_by(tree.parts, part => (part.min_setting, part.max_setting)),
  }

  for source: Source, part in tree.parts {
    input = state.input(tree, source) else continue
    is_steady = survey.is_steady[input]
      and survey.position_of(source) is none
      and (part.kind is not :divider or survey.highest_if_lent(source) == state.settings[source])

    survey.is_steady[source] = is_steady
  }

  survey.narrow_divisors()
  survey
}

fn Survey.position_of(self, source: Source) -> Int? {
  @stages.find_where(stage => stage.source == source)
}

// Whether a part, followed by `path`, may leave a device in its window whatever the route is set
// to. If not, this adds the branches by which some settings could have it do so.
fn Survey.may_meet(
  self,
  device: Device,
  window: Window,
  source: Source,
  path: Gain,
  edit branches: List<Branch>,
) -> Bool {
  decreases Int(source)
  claim terminates

  if @position_of(source) is some(position) {
    branches.push(Branch { position, path, goal: :within(window) })
    return false
  }

  part = @tree.parts[source]
  if @is_steady[source] and not part.is_own(device) {
    return @state.rate(@tree, source) is some(present) and path.can_reach(present, window)
  }

  // Off the route, one that was working may be relocked at another rate. No other is locked.
  if part.kind is :multiplier(_) { return @state.rate(@tree, source) is not none }

  var longer = path
  if part.kind is :divider {
    (lowest, highest) = if part.is_own(device) {
      (part.min_setting, part.max_setting)
    } else {
      @divisors[source]
    }

    longer.min_divisor *= lowest
    longer.max_divisor *= highest
  }

  for input in part.inputs {
    // allow(deep-input): each level goes one part further up the tree.
    if @may_meet(device, window, input, longer, edit branches) { return true }
  }

  false
}
