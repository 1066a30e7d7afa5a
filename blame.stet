// Picks the device to name, when a request's best settings can't be planned.

import ./plan { Draft, Obstacle }
import ./request { Request }
import ./state { State, Write }
import ./tree { Tree }

// The first device that a plan runs into may be blameless. It could have been parked or slowed, but
// for another that shares its switch or its divider. So this finds a group that would clear the way
// if they all gave way, and returns the first of them that has to.
internal fn culprit(tree: Tree, state: State, request: Request, settings: [Write]) -> Obstacle {
  var group = List<Obstacle>()
  for _ in tree.devices {
    group.push(obstacle_without(tree, state, request, settings, group) else break)
  }

  // A stopped device that's only in the way because of the asker's own pin comes first.
  group.sort_by(one => state.is_running[one.device] or request.holds[one.device] != :clock)
  group.first_where(suspect => {
    others = group.filter(other => other != suspect)
    obstacle_without(tree, state, request, settings, others) is not none
  }) else panic("the last one was found with all the others gone")
}

// What the settings would run into if some devices were stopped and unpinned.
fn obstacle_without(
  tree: Tree,
  start: State,
  asked: Request,
  settings: [Write],
  gone: [Obstacle],
) -> Obstacle? {
  var state = copy start, request = copy asked
  for one in gone {
    state.is_running[one.device] = false
    request.holds[one.device] = :nothing
  }

  var draft = Draft(tree, state, request)
  draft.settle_route(settings)?.obstacle
}
