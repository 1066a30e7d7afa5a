// Random requests to random chips. The board itself panics at any write that overclocks a running
// device, changes a pinned rate or leaves a running device without a working source.

import clocktree { Refusal }
import random { Rng }
import ./model { Ask }
import ./rig { Rig }

test "no run of requests, pins and failed locks breaks a rule" (seed: u32) {
  var rng = random.new(seed)
  for _ in 0..20 {
    var rig = Rig(model.random_board(edit rng))
    for _ in 0..12 {
      take_random_step(edit rig, edit rng)
      for node in rig.board.nodes {
        if node.kind is not :device(_) { continue }
        expect rig.clocks.rate(rig.device(node.name)) == rig.board.rate(node.name)
      }
    }
  }
}

fn take_random_step(edit rig: Rig, edit rng: Rng) {
  name = model.random_device(rig.board, edit rng)
  is_pinned = rig.board.pinned.has(name)
  match rng.below(10) {
    0 => rig.start(name) catch refusal { expect refusal.name == name }
    1 => if is_pinned { expect rig.stop(name) fails Refusal { .. } } else { rig.stop(name) }
    2 => if rig.board.rate(name) is not none { rig.pin(name) }
    3 => rig.unpin(name)
    4 => rig.board.jammed = rig.board.nodes.filter(_ => rng.below(3) == 0).map(node => node.name)
    else => rig.check_request(model.random_ask(rig.board, edit rng))
  }
}

test "a device that asks for the rate that it has gets it, with nothing written" (seed: u32) {
  var rng = random.new(seed)
  for _ in 0..40 {
    var rig = Rig(model.random_board(edit rng))
    name = model.random_device(rig.board, edit rng)
    present = rig.board.rate(name) else continue
    if present.denominator != 1 { continue }
    expect rig.set_rate(name, present.numerator, rng.below(2) * 500_000) == present
    expect rig.board.writes == []
  }
}
