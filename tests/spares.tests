// Random chips with switches in a row. A device that has a spare gets the good of it, whatever else
// has been parked on the way.

import random { Rng }
import ./board { Board }
import ./model
import ./rig { Rig }

// Each device but the first gets a bypass to the crystal, and then a switch to any other part.
fn with_bypasses(board: Board, edit rng: Rng) -> Board {
  parts = board.nodes.count(node => node.kind is not :device(_))
  var larger = copy board
  larger.nodes.truncate(parts)
  larger.values.truncate(parts)
  larger.is_locked.truncate(parts)
  for node in board.nodes[parts + 1..] {
    bypass = "{node.name} bypass"
    larger.switch(bypass, ["crystal", board.nodes[node.inputs[0]].name], set_to: 1)
    larger.switch("{node.name} switch", [bypass, board.nodes[rng.below(parts)].name], set_to: 0)
  }

  for n, node in board.nodes[parts..] {
    from = if n == 0 { copy board.nodes[node.inputs[0]].name } else { "{node.name} switch" }
    larger.device(node.name, from, max(model.limit_of(board, parts + n), 24))
  }

  larger
}

test "a running device with a bypass of its own never gets a request refused" (seed: u32) {
  var rng = random.new(seed)
  for _ in 0..100 {
    board = with_bypasses(model.nested_board(edit rng), edit rng)
    ask = model.random_ask_for(board, "device 0", edit rng)
    var alone = copy board
    for at in board.find("device 1")..board.nodes.size { alone.values[at] = 0 }
    var rig = Rig(alone)
    _ = rig.set_rate(ask.name, ask.target, ask.tolerance) catch _ { continue }
    rig = Rig(board)
    expect rig.set_rate(ask.name, ask.target, ask.tolerance) succeeds
  }
}
