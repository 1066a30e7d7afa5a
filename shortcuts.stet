// Lets the search pass over settings that the planner would turn down, without planning for them.
//
// The planner alone decides what's safe. A shortcut only predicts it, and has to err one way: it
// may let bad settings through, which costs time, but if it rules out good ones, a request gets a
// wrong answer. clocktree.tests compares the search with one that plans for every setting.
//
// There are two kinds of prediction, and each has its files in shortcuts/:
// - A *leeway* bounds one part's rate, for the devices that can't be moved off it (leeway.stet).
// - A *demand* lists the branches by which a device could still get its rate (demands.stet). It
//   comes from a switch on the route that has to move (moves.stet), or from a kept device
//   (room.stet, with lending.stet for the dividers that it shares).
//
// They rely on these habits of the planner. If you change one, look at the files that are named.
// - It settles a route from the crystal down, and never writes a settled stage again. (All.)
// - It only raises a divider off the route for a device's limit, and no further than that calls
//   for. It never tunes one to a pinned rate. (moves, lending)
// - It only moves a switch off the route to park a device that a write would harm, or to let a
//   parked one fall back on a spare that it had at the start. (leeway, moves, room)
// - It locks no multiplier off the route until the route is settled, and then only one that was
//   working. (leeway, moves, room)
// - It parks running and pinned devices in the order that they were added. (moves)
// - It parks a stopped device only where that changes no running one's rate. (lending)
// - Afterward it brings each part back toward its old rate if that's safe, but leaves a switch on a
//   spare that gives exactly that rate, unless the spare's own devices need it. (lending)
// - It puts a kept device right by that device's own parts alone. (room)

import ./keep { Keep }
import ./plan { Draft }
import ./rate { Rate, Term, Window, max_term, top_of }
import ./request { Request }
import ./route { Gain, Stage }
import ./state { State, Write }
import ./tree { Device, Kind, Source, Tree }

part shortcuts/leeway, shortcuts/demands, shortcuts/moves, shortcuts/room, shortcuts/lending

// A request, and one route that's being tried for it.
internal data Outlook { tree: read Tree, state: read State, request: read Request, stages: [Stage] }

// What the other devices allow the stages of a route that have yet to get their settings.
internal type Shortcuts {
  internal readonly leeways: Leeways,
  internal readonly demands: List<Demand> = [],
  // The kept devices leave the asker no rate outside this.
  internal readonly window: Window = Window.widest(),
}

// The shortcuts of a search that leaves the other devices out of account.
internal fn unrestricted(tree: Tree) -> Shortcuts { Shortcuts { leeways: unlimited(tree) } }

// The shortcuts before any stage has its setting. It's none if a kept device rules the route out.
internal fn Outlook.first_shortcuts(self, keeps: [Keep]) -> Shortcuts? {
  room = try @room_for(keeps)
  Shortcuts {
    leeways: @first_leeways(),
    demands: demands_of_moves(Draft(@tree, @state, @request), @stages, 0) + room.demands,
    window: room.window,
  }
}

// The shortcuts once one more stage has its setting, and so its output. That may have made a spare
// too fast or inexact, which leaves less for the later stages. The draft has made all of `settled`.
internal fn Outlook.next_shortcuts(
  self,
  earlier: Shortcuts,
  draft: Draft,
  settled: [Write],
  output: Rate,
) -> Shortcuts {
  // The draft may have parked devices, so what the moves demand is worked out afresh.
  var demands = demands_of_moves(draft, @stages, settled.size)
  for demand in earlier.demands {
    if demand.is_for_keep and demand.past(@stages, settled.size - 1, output) is some(left) {
      demands.push(left)
    }
  }

  Shortcuts { leeways: @narrowed(settled, earlier.leeways), demands, window: earlier.window }
}
