// Finds how near to its target a kept device can be brought by its own parts alone.

import ./keep { Keep }
import ./rate { Hertz, Rate }
import ./route { Gain, Stage }
import ./state { State, Write }
import ./tree { Tree }

// Settings for a device's own parts, from a working source down, and the rate that they give.
internal data Tuning { settings: List<Write>, rate: Rate }

// The best tuning from each source, nearest first. Each is within the device's limit, and is nearer
// than any such rate that it has now. A tie goes to the route that's in use.
internal fn improvements(tree: Tree, state: State, keep: Keep) -> List<Tuning> {
  limit = tree.devices[keep.device].limit
  present = state.rate(tree, tree.devices[keep.device].input)
  var found = List<Tuning>()
  route.each_route(tree, state, keep.device, stages => {
    shared = stages.find_last_where(stage => not tree.parts[stage.source].is_own(keep.device))
    first_own = (shared else -1) + 1
    input = present_output(tree, state, stages[..first_own]) else return

    own = stages[first_own..]
    var tuner = Tuner {
      tree,
      stages: own,
      target: keep.target,
      limit,
      settings: own.map(stage => Write { source: stage.source, setting: stage.min_setting }),
      nearest: if present is some(rate) and not rate.exceeds(limit) { rate } else { none },
    }

    tuner.descend(0, input)
    if tuner.best is some(tuning) { found.push(tuning) }
  })

  found.sort_with((first, second) => first.rate.is_nearer(second.rate, keep.target))
  found
}

// What the first stages of a route give as they are, if they're switched onto it and are working.
fn present_output(tree: Tree, state: State, stages: [Stage]) -> Rate? {
  var source = tree.crystal()
  for stage in stages {
    if state.input(tree, stage.source) != source { return none }
    source = stage.source
  }

  state.rate(tree, source)
}

// A search of one run of dividers and switches.
type Tuner {
  tree: read Tree,
  stages: [Stage],
  target: Hertz,
  limit: Hertz,
  settings: List<Write>,
  // The rate to beat.
  nearest: Rate?,
  best: Tuning? = none,
}

fn Tuner.descend(edit self, position: Int, input: Rate) {
  decreases max(@stages.size - position, 0)
  claim @stages.size == old @stages.size

  if position == @stages.size {
    if @would_improve(input) {
      (@nearest, @best) = (input, Tuning { settings: @settings, rate: input })
    }

    return
  }

  // Outside this range, the later dividers are at their highest or lowest and still miss the aim.
  stage = @stages[position]
  kind = @tree.parts[stage.source].kind
  whole = input.divisor_for(@aim())
  least = (whole / stage.rest.max_divisor).clamp(stage.min_setting, stage.max_setting)
  greatest = (whole / stage.rest.min_divisor + 1).clamp(stage.min_setting, stage.max_setting)
  for setting in least..=greatest {
    if not @may_improve(stage.rest.including(kind, stage), input) { return }
    @settings[position].setting = setting

    // allow(deep-input): each level goes one stage further down the route.
    @descend(position + 1, kind.output(input, setting))
  }
}

fn Tuner.aim(self) -> Rate { Rate.whole(min(@target, @limit)) }

fn Tuner.may_improve(self, dividers: Gain, input: Rate) -> Bool {
  (faster, slower) = dividers.either_side(input, @aim()) else panic("no own part has a factor")
  @would_improve(faster) or @would_improve(slower)
}

fn Tuner.would_improve(self, rate: Rate) -> Bool {
  not rate.exceeds(@limit) and rate.is_nearer(@nearest else return true, @target)
}
