// Finds the best settings for a requested rate, by branch and bound. It goes down each route from
// the crystal, and leaves a setting out if nothing below it could beat the best choice so far.

import ./cost { Cost }
import ./keep { Keep }
import ./plan { Blocked, Draft, Obstacle }
import ./rate { Rate, Term, Window, max_term }
import ./request { Request }
import ./route { Gain, Stage }
import ./shortcuts { Branch, Demand, Outlook, Shortcuts }
import ./state { State, Write }
import ./tree { Tree }

// A setting for each part on one route, from the crystal down, and the rate that they give.
internal data Choice { settings: List<Write>, rate: Rate, cost: Cost }

// The best settings that give a rate within the tolerance and at most `cap` hertz, whatever they
// would do to the other devices.
internal fn best_choice(tree: Tree, state: State, request: Request, cap: Term) -> Choice? {
  var search = Search(tree, state, request, cap)
  route.each_route(tree, state, request.device, stages => search.explore(stages))
  search.best
}

// The best settings within the tolerance and the device's limit that the planner finds a safe order
// of writes for, and that leave each of these standing requests met if it was.
internal fn best_safe_choice(tree: Tree, state: State, request: Request, keeps: [Keep]) -> Choice? {
  limit = tree.devices[request.device].limit
  var search = Search { ..Search(tree, state, request, limit), is_planning: true, keeps }
  route.each_route(tree, state, request.device, stages => {
    search.shortcuts = Outlook { tree, state, request, stages }.first_shortcuts(keeps) else return
    search.explore(stages)
  })

  search.best
}

type Search {
  tree: read Tree,
  state: read State,
  request: read Request,
  // The fastest that the asker may be, in hertz.
  cap: Term,
  // Whether the planner has to accept the settings, and the standing requests that it counts in.
  is_planning: Bool = false,
  keeps: [Keep] = [],
  // What the other devices allow the present route.
  shortcuts: Shortcuts,
  // The rates within the tolerance that the present route may give, and the nearest to the target.
  window: Window = Window.widest(),
  aim: Rate,
  // The route that's being explored, and the settings that are being tried on it.
  stages: List<Stage> = [],
  settings: List<Write> = [],
  // What the route costs, by the position of the first stage that's written.
  costs: List<Cost> = [],
  best: Choice? = none,
}

fn Search.new(tree: Tree, state: State, request: Request, cap: Term) -> Search {
  Search {
    tree,
    state,
    request,
    cap,
    shortcuts: shortcuts.unrestricted(tree),
    aim: Rate.whole(request.target),
  }
}

fn Search.explore(edit self, take stages: List<Stage>) {
  @settings = stages.map(stage => Write { source: stage.source, setting: stage.min_setting })
  @costs = cost.by_first_write(@tree, @state, @request.device, stages)
  @stages = stages
  @take_aim()
  first_write = cost.first_sure_write(@tree, @state, @stages)
  if @stages.any(stage => @is_held_out_of_reach(stage, @costs[first_write])) { return }
  _ = @descend(0, Rate.whole(@tree.crystal_hertz()), first_write)
}

// If a pin holds a stage at a rate that won't do, no settings ahead of it can help.
fn Search.is_held_out_of_reach(self, stage: Stage, cost: Cost) -> Bool {
  held = @shortcuts.leeways[stage.source].held else return false
  not @may_improve(stage.rest, held, cost)
}

// The same goes for a branch that has to give an exact rate. A kept device's window is allowed for
// in the asker's.
fn Search.is_worth_taking(self, branch: Branch, cost: Cost) -> Bool {
  :exactly(rate) = branch.goal else return true
  @may_improve(branch.gain_to_asker(@stages, rate) else return true, rate, cost)
}

fn Search.may_improve(self, rest: Gain, output: Rate, cost: Cost) -> Bool {
  @would_improve(rest.nearest(output, @aim), cost) and @has_good_divisor(rest, output, cost)
}

// A rate that the present route can't exceed.
fn Search.route_cap(self) -> Term {
  var cap = @tree.crystal_hertz()
  for stage in @stages {
    kind = @tree.parts[stage.source].kind
    if kind is :multiplier(band) {
      // It may have been found locked above its band.
      present = @state.rate(@tree, stage.source).map(rate => rate.ceil()) else 0
      cap = min(cap * stage.max_setting, max(band.highest, present))
    }

    if kind is :divider { cap = cap.ceil_div(stage.min_setting) }
    cap = min(cap, @shortcuts.leeways[stage.source].ceiling)
  }

  min(cap, @cap)
}

// Tries the settings of the stages from `position` on, given the rate that goes into that stage. It
// gives up if it finds that an earlier stage is blocked, and returns that. `first_write` is the
// position of the first stage that's known to need a write, which may be a later one.
fn Search.descend(edit self, position: Int, input: Rate, first_write: Int) -> Blocked? {
  decreases (max(@stages.size - position, 0), 1)
  claim @stages.size == old @stages.size

  if position == @stages.size { return @consider(input, @costs[first_write]) }

  // The present setting goes first, so that it wins a tie. Ahead of any write it's always allowed,
  // even for a multiplier that was found locked outside its band.
  stage = @stages[position]
  present = @state.settings[stage.source]
  allowed = @allowed_settings(stage, input)
  if position < first_write or (allowed is some((low, high)) and low <= present <= high) {
    // allow(deep-input): each level goes one stage further down the route.
    outcome = @attempt(position, present, input, first_write)
    if outcome is :blocked(blocked) and blocked.position < position { return blocked }
  }

  first_if_written = min(first_write, position)
  (least, greatest) = try @demanded_settings(position, input, try allowed, @costs[first_if_written])
  if not @has_good_fraction(stage, input, greatest, @costs[first_if_written]) { return none }
  pivot = Int(@pivot(stage, input).clamp(least - 1, greatest))
  for (first, step) in [(pivot + 1, 1), (pivot, -1)] {
    var setting = first - step
    while least <= setting + step <= greatest {
      setting += step
      if setting == present { continue }
      match @attempt(position, setting, input, first_if_written) {
        :tried => {}
        :hopeless => break
        :blocked(blocked) if blocked.position < position => return blocked
        :blocked(blocked) => if @stops_every_setting(blocked, least, greatest) { return none }
      }
    }
  }

  none
}

// A relock is the same ordeal whatever the factor. But a device that's too fast, or whose only
// spare is, may be safe under a higher divisor. A kept device may be met under any other setting.
fn Search.stops_every_setting(self, blocked: Blocked, least: Int, greatest: Int) -> Bool {
  source = @stages[blocked.position].source
  if blocked.obstacle.reason == :kept { return false }
  if @tree.parts[source].kind is not :divider { return true }
  if blocked.obstacle.reason != :pinned { return false }

  // Any new divisor changes a pinned rate. But a low one may have a neighbor parked, and slowing a
  // spare for that may make it exact or spoil it. So both ends of the range are tried.
  present = @state.settings[source]
  [least + Int(least == present), greatest - Int(greatest == present)].all(end => {
    var settings = copy @settings, draft = Draft(@tree, @state, @request)
    settings[blocked.position].setting = end
    draft.settle_first(settings, blocked.position + 1)?.obstacle.reason == :pinned
  })
}

// The least and the greatest setting that a stage can have on this input, if it can have any.
fn Search.allowed_settings(self, stage: Stage, input: Rate) -> (Int, Int)? {
  part = @tree.parts[stage.source]
  leeway = @shortcuts.leeways[stage.source]
  var least = stage.min_setting, greatest = stage.max_setting
  if part.kind is :multiplier(band) { (least, greatest) = try part.lockable_factors(band, input) }
  if leeway.held is some(held) {
    // A held switch may still move between equal rates. Any other write would interrupt the rate.
    setting = if part.kind is :switch { least } else { @state.settings[stage.source] }
    if not least <= setting <= greatest { return none }
    return if part.kind.output(input, setting).equals(held) { (setting, setting) } else { none }
  }

  if part.kind is :divider and input.exceeds(leeway.ceiling) {
    least = max(least, input.ceil().ceil_div(leeway.ceiling))
  }

  if least > greatest or part.kind.output(input, least).exceeds(leeway.ceiling) { return none }
  (least, greatest)
}

// Narrows a range of settings to those that could leave a branch open for each demand.
fn Search.demanded_settings(
  self,
  position: Int,
  input: Rate,
  allowed: (Int, Int),
  cost: Cost,
) -> (Int, Int)? {
  kind = @tree.parts[@stages[position].source].kind
  var least: i128 = allowed.0, greatest: i128 = allowed.1
  for demand in @shortcuts.demands {
    var lowest: i128 = max_term, highest: i128 = 0
    for branch in demand.branches {
      if not @is_worth_taking(branch, cost) { continue }
      range = branch.open_settings(@stages, position, kind, input)
      (lowest, highest) = (min(lowest, range.0), max(highest, range.1))
    }

    (least, greatest) = (max(least, lowest), min(greatest, highest))
  }

  if least <= greatest { (Int(least), Int(greatest)) } else { none }
}

// From a multiplier on, the route can only scale its input by a fraction with limited terms. If the
// best of those wouldn't do, there's no need to try the multiplier's factors one by one.
fn Search.has_good_fraction(self, stage: Stage, input: Rate, max_setting: Int, cost: Cost) -> Bool {
  if @tree.parts[stage.source].kind is not :multiplier(_) { return true }
  (first, second) = input.bracket(@aim, max_setting * stage.rest.max_factor, stage.rest.max_divisor)
    else return true

  @would_improve(first, cost) or @would_improve(second, cost)
}

// The same goes for the divisors after a stage, once there's no factor left to choose.
fn Search.has_good_divisor(self, rest: Gain, output: Rate, cost: Cost) -> Bool {
  (faster, slower) = rest.either_side(output, @aim) else return true
  @would_improve(faster, cost) or @would_improve(slower, cost)
}

// A ceiling further down may leave a stage so few rates that the divisors after it step over the
// good ones.
fn Search.has_good_rate_under_ceilings(self, position: Int, output: Rate, cost: Cost) -> Bool {
  for later in position + 1..@stages.size {
    stage = @stages[later]
    gain = route.gain_along(@stages, position, later, Gain {})
    ceiling = Rate.whole(@shortcuts.leeways[stage.source].ceiling)
    if stage.rest.max_factor > 1 or not ceiling.is_below(gain.fastest(output)) { continue }
    slowest = gain.slowest(output)
    if ceiling.is_below(slowest) { return false }
    (faster, slower) =
      stage.rest.either_side_from(slowest, gain.fastest_under(output, ceiling), @aim)
    if not @would_improve(faster, cost) and not @would_improve(slower, cost) { return false }
  }

  true
}

// Up to the pivot, a multiplier's settings are too slow to pass the aim, and a divider's too fast
// to fall short of it. So the bound never improves on the way down from the pivot, or up from the
// next.
fn Search.pivot(self, stage: Stage, input: Rate) -> i128 {
  match @tree.parts[stage.source].kind {
    :multiplier(_) => @aim.ratio_to(stage.rest.fastest(input), :floor)
    :divider => stage.rest.slowest(input).divisor_for(@aim)
    :crystal(_) | :switch => 0
  }
}

// A setting is `hopeless` if those that are further from the pivot needn't be tried either. It's
// `blocked` if this stage or an earlier one is.
type Outcome = tried | hopeless | blocked(Blocked)

fn Search.attempt(
  edit self,
  position: Int,
  setting: Int,
  input: Rate,
  first_write: Int,
) -> Outcome {
  decreases (max(@stages.size - position, 0), 0)
  claim @stages.size == old @stages.size

  stage = @stages[position]
  cost = @costs[first_write]
  output = @tree.parts[stage.source].kind.output(input, setting)
  if not @would_improve(stage.rest.nearest(output, @aim), cost) { return :hopeless }
  if not @has_good_divisor(stage.rest, output, cost) { return :tried }
  if @shortcuts.demands.first_where(demand => not @may_meet(demand, position, output, cost))
      is some(unmet) {
    has_hope = unmet.branches.any(branch => @is_worth_taking(branch, cost))
    return if has_hope { :tried } else { :hopeless }
  }

  @settings[position].setting = setting
  blocked = @go_past(position, output, first_write) else return :tried
  if blocked.position <= position { :blocked(blocked) } else { :tried }
}

fn Search.may_meet(self, demand: Demand, position: Int, output: Rate, cost: Cost) -> Bool {
  demand.branches.any(branch => {
    branch.is_open(@stages, position, output) and @is_worth_taking(branch, cost)
  })
}

// Goes on from a stage that has its setting. That may have made a spare too fast or inexact, which
// leaves less room for the stages that are left.
fn Search.go_past(edit self, position: Int, output: Rate, first_write: Int) -> Blocked? {
  decreases (max(@stages.size - position - 1, 0), 2)
  claim @stages.size == old @stages.size

  next = position + 1
  if not @is_planning or next == @stages.size { return @descend(next, output, first_write) }
  if not @has_good_rate_under_ceilings(position, output, @costs[first_write]) { return none }

  // The lower ceilings may leave nothing to plan for, so an obstacle this far has to be found now.
  var draft = Draft(@tree, @state, @request)
  if draft.settle_first(@settings, next) is some(blocked) { return blocked }

  outlook = Outlook { tree: @tree, state: @state, request: @request, stages: @stages }
  narrower = outlook.next_shortcuts(@shortcuts, draft, @settings[..next], output)
  wider = (replace(edit @shortcuts, narrower), @window, @aim)
  @take_aim()
  outcome = @descend(next, output, first_write)
  (@shortcuts, @window, @aim) = wider
  outcome
}

// Works out the window and the aim, for the present route and shortcuts.
fn Search.take_aim(edit self) {
  cap = @route_cap()
  @window = Window(@request.target, @request.tolerance, cap).overlap(@shortcuts.window)
  @aim = @window.nearest(Rate.whole(min(@request.target, cap)))
}

fn Search.consider(edit self, rate: Rate, cost: Cost) -> Blocked? {
  if not @would_improve(rate, cost) { return none }
  if @is_planning {
    var draft = Draft(@tree, @state, @request)
    if draft.settle_route(@settings) is some(blocked) { return blocked }
    if not @keeps.is_empty() and draft.finish(@keeps) is :loses(at) {
      return @blocked_by(@keeps[at])
    }
  }

  @best = Choice { settings: @settings, rate, cost }
  none
}

// The asker's own dividers at the end of its route make no difference to a kept neighbor. The
// device is always a neighbor, since the room's window is exact for a keep of the asker itself.
fn Search.blocked_by(self, keep: Keep) -> Blocked {
  last = @stages.find_last_where(stage => {
    part = @tree.parts[stage.source]
    part.kind is not :divider or not part.is_own(@request.device)
  })

  Blocked { position: last else -1, obstacle: Obstacle { device: keep.device, reason: :kept } }
}

// The ranking of choices. Any rate within the tolerance will do for the driver that asked, so
// sparing the others comes before nearness.
fn Search.would_improve(self, rate: Rate, cost: Cost) -> Bool {
  if not @window.has(rate) { return false }
  best = @best else return true
  if cost.retries != best.cost.retries { return cost.retries < best.cost.retries }
  if cost.neighbors != best.cost.neighbors { return cost.neighbors < best.cost.neighbors }
  if cost.relocks < best.cost.relocks { return not best.rate.is_nearer(rate, @request.target) }
  rate.is_nearer(best.rate, @request.target)
}
