// Decides which writes a request gets, or why it's refused. The search picks the settings, and the
// planner orders the writes.

import ./blame
import ./keep { Keep }
import ./plan { Draft }
import ./rate { max_term }
import ./refusal { Refusal }
import ./request { Request }
import ./search { Choice }
import ./state { State, Write }
import ./tree { Tree }

// Plans a request as if nothing were kept. Whenever that would leave a kept device unmet, it
// searches again with the standing requests up to that one counted in. The plan before suited all
// the earlier ones, so if the search finds nothing, this is the first that makes the request
// impossible.
internal fn writes_for(tree: Tree, state: State, request: Request, keeps: [Keep]) -> List<Write>
    fails Refusal {
  var draft = safe_draft(tree, state, request)
  for _ in 0..=keeps.size {
    match draft.finish(keeps) {
      :planned(writes) => return writes
      :loses(at) => {
        draft = best_draft(tree, state, request, keeps[..at + 1])
          else fail refusal.about(tree, keeps[at].device, :kept)
      }
    }
  }

  panic("each search counts in more standing requests than the last")
}

// The best settings are usually safe, and it's much quicker to plan for those alone than for each
// candidate. If they aren't, and no others are either, the device in their way is the one to name.
fn safe_draft(tree: Tree, state: State, request: Request) -> Draft fails Refusal {
  best = favorite(tree, state, request)
  var draft = Draft(tree, state, request)
  if draft.settle_route(best.settings) is none { return draft }
  best_draft(tree, state, request, []) else {
    culprit = blame.culprit(tree, state, request, best.settings)
    fail refusal.about(tree, culprit.device, culprit.reason)
  }
}

// Settles the best route that's safe, and that leaves room for these standing requests.
fn best_draft(tree: Tree, state: State, request: Request, keeps: [Keep]) -> Draft? {
  choice = try search.best_safe_choice(tree, state, request, keeps)
  var draft = Draft(tree, state, request)
  if draft.settle_route(choice.settings) is not none { panic("the search planned this once") }
  draft
}

// The settings that would be picked if no device were in the way.
fn favorite(tree: Tree, state: State, request: Request) -> Choice fails Refusal {
  best = search.best_choice(tree, state, request, max_term)
    else fail refusal.about(tree, request.device, :out_of_reach)

  limit = tree.devices[request.device].limit
  if not best.rate.exceeds(limit) { return best }
  search.best_choice(tree, state, request, limit)
    else fail refusal.about(tree, request.device, :too_fast)
}
