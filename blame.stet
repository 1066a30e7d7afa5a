// Picks the device to name, when a request's best settings can't be planned.

import ./plan { Draft, Obstacle }
import ./request { Request }
import ./state { State, Write }
import ./tree { Tree }

// The first device that a plan runs into may be blameless. It could have been parked or slowed, but
// for another that shares its switch or its divider. So this supposes that each one in turn is
// stopped and unpinned, and returns the one that it takes to clear the way.
internal fn culprit(
  tree: Tree,
  take state: State,
  take request: Request,
  settings: [Write],
  first: Obstacle,
) -> Obstacle {
  var obstacle = first
  for _ in tree.devices {
    state.is_running[obstacle.device] = false
    request.is_pinned[obstacle.device] = false
    var draft = Draft(tree, state, request)
    blocked = draft.settle_route(settings) else return obstacle
    obstacle = blocked.obstacle
  }

  panic("settings within the device's own limit can be planned if nothing runs or is pinned")
}
