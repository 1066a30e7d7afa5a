// Random chips with switches in a row. A device that has a spare gets the good of it, whatever else
// has been parked on the way.

import random
import ../helpers/random_asks { random_ask_for }
import ../helpers/random_chips { nested_board, with_bypasses }
import ../helpers/rig { Rig }

test "a running device with a bypass of its own never gets a request refused" (seed: u32) {
  var rng = random.new(seed)
  for _ in 0..100 {
    var board = with_bypasses(nested_board(edit rng), edit rng)

    // The asker never has to be slowed, which a neighbor's multiplier may rule out.
    board.nodes[board.find("device 0")].kind = :device(1_000_000)
    ask = random_ask_for(board, "device 0", edit rng)
    var alone = copy board
    for at in board.find("device 1")..board.nodes.size { alone.values[at] = 0 }
    var rig = Rig(alone)
    _ = rig.set_rate(ask.name, ask.target, ask.tolerance) catch _ { continue }
    rig = Rig(board)
    expect rig.set_rate(ask.name, ask.target, ask.tolerance) succeeds
  }
}
