// The routes by which the crystal can reach a device, laid out for the search.

import ./state { State, Write }
import ./tree { Device, Source, Tree }

// One part on a route.
internal data Stage {
  source: Source,
  // A switch has just the one setting that keeps it on the route.
  min_setting: Int,
  max_setting: Int,
  // The position of the nearest earlier stage that feeds this one at present. It's only other than
  // the previous stage for a switch that has to be moved onto the route.
  fed_by: Int?,
}

// Calls `visit` with the stages of each route, from the crystal down. The route that's in use comes
// first.
internal fn each_route(tree: Tree, state: State, device: Device, visit: fn(take List<Stage>)) {
  // The parts from the device upward, each with the setting that leads to the next.
  var path = List<Write>(), next: Source? = tree.devices[device].input
  while next is some(start) {
    var at = start
    while state.input(tree, at) is some(input) {
      path.push(Write { source: at, setting: state.settings[at] })
      at = input
    }

    visit(stages_of(tree, state, path))
    next = turn_off(tree, state, edit path)
  }
}

// Backs up to the last switch with an input that hasn't been tried, and returns that input.
fn turn_off(tree: Tree, state: State, edit path: List<Write>) -> Source? {
  while path.pop() is some(last) {
    part = tree.parts[last.source]
    if part.kind is not :switch { continue }
    setting = (last.setting + 1) % part.inputs.size
    if setting != state.settings[last.source] {
      path.push(Write { ..last, setting })
      return part.inputs[setting]
    }
  }

  none
}

fn stages_of(tree: Tree, state: State, path: [Write]) -> List<Stage> {
  var stages = List<Stage>()
  for step in reverse path {
    part = tree.parts[step.source]
    is_switch = part.kind is :switch
    stages.push(Stage {
      source: step.source,
      min_setting: if is_switch { step.setting } else { part.min_setting },
      max_setting: if is_switch { step.setting } else { part.max_setting },
      fed_by: stages.find_last_where(stage => state.feeds(tree, stage.source, step.source)),
    })
  }

  stages
}
