// What a choice of settings puts the chip through.

import ./route { Stage }
import ./state { State, Write }
import ./tree { Device, Source, Tree }

internal data Cost {
  // The multipliers on the route whose last attempt to lock failed.
  retries: Int,
  // The other running devices that are fed by a part that has to be written.
  neighbors: Int = 0,
  relocks: Int = 0,
}

// A write disturbs every later stage, since each is fed by it already or is behind a switch that
// has to be moved. So a route's cost only depends on which stage is the first to be written. This
// gives the cost for each position, and then for writing none.
internal fn by_first_write(
  tree: Tree,
  state: State,
  device: Device,
  stages: [Stage],
) -> List<Cost> {
  retries = stages.count(stage => state.locks[stage.source] == :failed)
  var costs = List.filled(stages.size + 1, Cost { retries })
  for other: Device, info in tree.devices {
    if other == device or not state.is_running[other] { continue }
    branches_at = stages.find_last_where(stage => state.feeds(tree, stage.source, info.input))
    costs[branches_at else continue].neighbors += 1
  }

  for position, stage in reverse stages {
    is_multiplier = tree.parts[stage.source].kind is :multiplier(_)
    costs[position].neighbors += costs[position + 1].neighbors
    costs[position].relocks = costs[position + 1].relocks + Int(is_multiplier)
  }

  costs
}

// The position of the first stage that has to be written whatever the rate, because it's a switch
// that's off the route or a multiplier that isn't locked. If there's none, it's the route's length.
internal fn first_sure_write(tree: Tree, state: State, stages: [Stage]) -> Int {
  position = stages.find_where(stage => {
    is_switch = tree.parts[stage.source].kind is :switch
    setting = if is_switch { stage.min_setting } else { state.settings[stage.source] }
    not state.has(tree, Write { source: stage.source, setting })
  })

  position else stages.size
}
