// What another device demands of the route that's being searched. Few settings meet a demand, so
// the search can go straight to those.

part of shortcuts

// A demand is only met if one of its branches is open. With none, no settings will do.
internal data Demand {
  // None of them leaves the route ahead of the stage that's being tried.
  branches: List<Branch>,
  // Whether it comes from a standing request. Otherwise it comes from a switch that has to move.
  is_for_keep: Bool = false,
}

// A path of dividers and switches to a device, from the output of the stage at `position`. It's
// open as long as it may turn that output into a rate that meets the goal.
internal data Branch { position: Int, path: Gain, goal: Goal }

// A pinned device needs exactly its rate, and a kept one any rate in its window.
internal type Goal = exactly(Rate) | within(Window)

// What's left of a demand once the stage at `position` has its output, or none if that has met it.
fn Demand.past(self, stages: [Stage], position: Int, output: Rate) -> Demand? {
  var later = List<Branch>()
  for branch in @branches {
    if branch.position > position {
      later.push(branch)
    } else if branch.is_open(stages, position, output) {
      return none
    }
  }

  Demand { ..self, branches: later }
}

// Whether a branch is still open if the stage at `position` has this output.
internal fn Branch.is_open(self, stages: [Stage], position: Int, output: Rate) -> Bool {
  gain = route.gain_along(stages, position, @position, @path)
  match @goal {
    :exactly(rate) => gain.can_give(output, rate)
    :within(window) => gain.can_reach(output, window)
  }
}

// The range of settings for the stage at `position`, outside which a branch is closed.
internal fn Branch.open_settings(
  self,
  stages: [Stage],
  position: Int,
  kind: Kind,
  input: Rate,
) -> (i128, i128) {
  gain = route.gain_along(stages, position, @position, @path)
  match @goal {
    :exactly(rate) => gain.settings_for(kind, input, rate)
    :within(window) => {
      slow = gain.settings_for(kind, input, window.bottom())
      fast = gain.settings_for(kind, input, window.top())
      (min(slow.0, fast.0), max(slow.1, fast.1))
    }
  }
}

// If a branch gives its device exactly this rate, the asker gets that rate times this gain. It's
// none if that could overflow.
internal fn Branch.gain_to_asker(self, stages: [Stage], rate: Rate) -> Gain? {
  rest = stages[@position].rest
  if rest.max_factor > max_term / @path.max_divisor / rate.numerator { return none }
  if rest.max_divisor > max_term / rate.denominator { return none }
  Gain {
    ..rest,
    min_factor: rest.min_factor * @path.min_divisor,
    max_factor: rest.max_factor * @path.max_divisor,
  }
}

// The same for a rate anywhere in a window. This returns a window that has the asker's rate.
fn Branch.window_for_asker(self, stages: [Stage], window: Window) -> Window {
  rest = stages[@position].rest
  window
    .scaled((@path.min_divisor, rest.max_divisor), (@path.max_divisor, rest.min_divisor))
    .scaled((rest.min_factor, 1), (rest.max_factor, 1))
}
