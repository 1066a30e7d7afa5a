// The routes by which the crystal can reach a device, laid out for the search.

import ./rate { Rate, Term, Window, max_term }
import ./state { State, Write }
import ./tree { Device, Kind, Source, Tree }

part proofs/route

// One part on a route.
internal data Stage {
  source: Source,
  // A switch has just the one setting that keeps it on the route.
  min_setting: Int,
  max_setting: Int,
  // What the stages after this one can do to its rate.
  rest: Gain,
}

// The range of the product of some stages' factors, and of their divisors.
internal data Gain {
  min_factor: Term = 1,
  max_factor: Term = 1,
  min_divisor: Term = 1,
  max_divisor: Term = 1,
}

internal fn Gain.slowest(self, input: Rate) -> Rate { input.scaled(@min_factor, @max_divisor) }
internal fn Gain.fastest(self, input: Rate) -> Rate { input.scaled(@max_factor, @min_divisor) }

// The rate nearest the aim that lies between the slowest and the fastest. No settings get nearer.
internal fn Gain.nearest(self, input: Rate, aim: Rate) -> Rate {
  aim.clamp(@slowest(input), @fastest(input))
}

// With no factor left to choose, the stages come down to one whole divisor. This returns the rates
// of the two divisors on either side of the aim, which is a far closer bound than `nearest`.
internal fn Gain.either_side(self, input: Rate, aim: Rate) -> (Rate, Rate)? {
  if @min_factor != @max_factor { return none }
  undivided = input.scaled(@min_factor, 1)
  divisor = undivided.divisor_for(aim)
  faster = undivided.scaled(1, divisor.clamp(@min_divisor, @max_divisor))
  (faster, undivided.scaled(1, (divisor + 1).clamp(@min_divisor, @max_divisor)))
}

// The same for stages with no factor at all, whose input may be anywhere in a range.
internal fn Gain.either_side_from(self, slowest: Rate, fastest: Rate, aim: Rate) -> (Rate, Rate) {
  divisor = fastest.divisor_for(aim)
  (lower, higher) =
    (divisor.clamp(@min_divisor, @max_divisor), (divisor + 1).clamp(@min_divisor, @max_divisor))
  (aim.clamp(slowest.scaled(1, lower), fastest.scaled(1, lower)), fastest.scaled(1, higher))
}

// No settings give a rate between this and the ceiling, which mustn't be below the slowest.
internal fn Gain.fastest_under(self, input: Rate, ceiling: Rate) -> Rate {
  (faster, slower) = @either_side(input, ceiling) else return ceiling
  if ceiling.is_below(faster) { slower } else { faster }
}

// Whether some settings may give exactly this rate. It's only sure when it says that none do.
internal fn Gain.can_give(self, input: Rate, rate: Rate) -> Bool {
  if rate.is_below(@slowest(input)) or @fastest(input).is_below(rate) { return false }
  undivided = input.scaled(@min_factor, 1)
  @min_factor != @max_factor
    or undivided.ratio_to(rate, :floor) == undivided.ratio_to(rate, :ceiling)
}

// The same for a rate anywhere in a window.
internal fn Gain.can_reach(self, input: Rate, window: Window) -> Bool {
  if @either_side(input, window.top()) is some((faster, slower)) {
    return window.has(slower) or window.has(faster)
  }

  not window.top().is_below(@slowest(input)) and not @fastest(input).is_below(window.bottom())
}

// The range of settings for a part ahead of these stages, outside which they can't give the rate.
internal fn Gain.settings_for(self, kind: Kind, input: Rate, rate: Rate) -> (i128, i128) {
  (slowest, fastest) = (@slowest(input), @fastest(input))
  match kind {
    :multiplier(_) => (rate.ratio_to(fastest, :ceiling), rate.ratio_to(slowest, :floor))
    :divider => (slowest.ratio_to(rate, :ceiling), fastest.ratio_to(rate, :floor))
    :crystal(_) | :switch => (0, max_term)
  }
}

internal fn Gain.including(self, kind: Kind, stage: Stage) -> Gain {
  var gain = self
  if kind is :multiplier(_) {
    gain.min_factor *= stage.min_setting
    gain.max_factor *= stage.max_setting
  } else if kind is :divider {
    gain.min_divisor *= stage.min_setting
    gain.max_divisor *= stage.max_setting
  }

  gain
}

// What lies between the output of the stage at `position` and the end of a path of dividers, which
// leaves the route at the output of the stage at `branch`.
internal fn gain_along(stages: [Stage], position: Int, branch: Int, path: Gain) -> Gain {
  (all, beyond) = (stages[position].rest, stages[branch].rest)
  Gain {
    min_factor: all.min_factor / beyond.min_factor,
    max_factor: all.max_factor / beyond.max_factor,
    min_divisor: all.min_divisor / beyond.min_divisor * path.min_divisor,
    max_divisor: all.max_divisor / beyond.max_divisor * path.max_divisor,
  }
}

// Calls `visit` with the stages of each route, from the crystal down. The route that's in use comes
// first.
internal fn each_route(tree: Tree, state: State, device: Device, visit: fn(take List<Stage>)) {
  // The parts from the device upward, each with the setting that leads to the next.
  var path = List<Write>(), next: Source? = tree.devices[device].input
  while next is some(start) {
    // Each switch on the path comes round to the input in use, so the routes run out.
    invariant every step in path { can_turn(tree, state, step) }
    decreases routes_left(tree, state, path) + routes_from(tree, next)

    spec most = routes_left(tree, state, path) + routes_from(tree, next)
    var at = start
    while state.input(tree, at) is some(input) {
      invariant every step in path { can_turn(tree, state, step) }
      invariant routes_left(tree, state, path) + routes_from(tree, at) <= most

      proof routes_grow(tree, Int(input) + 1, Int(at))
      path.push(Write { source: at, setting: state.settings[at] })
      at = input
    }

    visit(stages_of(tree, path))
    next = turn_off(tree, state, edit path)
  }
}

// Backs up to the last switch with an input that hasn't been tried, and returns that input.
fn turn_off(tree: Tree, state: State, edit path: List<Write>) -> Source? {
  proved require every step in path { can_turn(tree, state, step) }
  claim every step in path { can_turn(tree, state, step) }
  claim routes_left(tree, state, path) + routes_from(tree, result)
    <= routes_left(tree, state, old path)

  while path.pop() is some(last) {
    invariant every step in path { can_turn(tree, state, step) }
    invariant routes_left(tree, state, path) <= routes_left(tree, state, old path)

    part = tree.parts[last.source]
    if part.kind is not :switch { continue }
    setting = (last.setting + 1) % part.inputs.size
    if setting != state.settings[last.source] {
      path.push(Write { ..last, setting })
      proof routes_grow(tree, Int(part.inputs[setting]) + 1, Int(last.source))
      return part.inputs[setting]
    }
  }

  none
}

fn stages_of(tree: Tree, path: [Write]) -> List<Stage> {
  var stages = List<Stage>()
  for step in reverse path {
    part = tree.parts[step.source]
    is_switch = part.kind is :switch
    stages.push(Stage {
      source: step.source,
      min_setting: if is_switch { step.setting } else { part.min_setting },
      max_setting: if is_switch { step.setting } else { part.max_setting },
      rest: Gain {},
    })
  }

  for at in reverse 1..stages.size {
    next = stages[at]
    stages[at - 1].rest = next.rest.including(tree.parts[next.source].kind, next)
  }

  stages
}
