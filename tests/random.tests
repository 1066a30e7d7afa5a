// Random requests to random chips. The board itself panics at any write that overclocks a running
// device, changes a pinned rate or leaves a running device without a working source.

import clocktree { Refusal }
import random { Rng }
import ./model { Ask }
import ./rig { Rig }

test "no run of requests, pins and failed locks breaks a rule" (seed: u32) {
  var rng = random.new(seed)
  for _ in 0..10 {
    var rig = Rig(model.random_board(edit rng))
    for _ in 0..12 {
      take_random_step(edit rig, edit rng)
      for node in rig.board.nodes {
        if node.kind is not :device(_) { continue }
        expect rig.clocks.rate(rig.device(node.name)) == rig.board.rate(node.name)
      }
    }
  }
}

fn take_random_step(edit rig: Rig, edit rng: Rng) {
  name = model.random_device(rig.board, edit rng)
  is_pinned = rig.board.pinned.has(name)
  match rng.below(10) {
    0 => rig.start(name) catch refusal { expect refusal.name == name }
    1 => if is_pinned { expect rig.stop(name) fails Refusal { .. } } else { rig.stop(name) }
    2 => if rig.board.rate(name) is not none { rig.pin(name) }
    3 => rig.unpin(name)
    4 => rig.board.jammed = rig.board.nodes.filter(_ => rng.below(3) == 0).map(node => node.name)
    else => check_request(edit rig, model.random_ask(rig.board, edit rng))
  }
}

fn check_request(edit rig: Rig, ask: Ask) {
  at = rig.board.find(ask.name)
  is_in_reach = model.candidates(rig.board, at).any(candidate => ask.is_met_by(candidate.rate))
  _ = rig.set_rate(ask.name, ask.target, ask.tolerance) catch refusal {
    expect (refusal.reason == :out_of_reach) == not is_in_reach
    expect rig.board.writes.is_empty() == (refusal.reason != :no_lock)
    is_running = rig.board.values[rig.board.find(refusal.name)] == 1
    expect match refusal.reason {
      :out_of_reach => refusal.name == ask.name
      :pinned => rig.board.pinned.has(refusal.name)
      :too_fast => is_running or refusal.name == ask.name
      :no_source => is_running
      :no_lock => rig.board.jammed.has(refusal.name)
      :bad_setting => false
    }

    return
  }

  :device(limit) = rig.board.nodes[at].kind else panic("only devices are asked about")
  expect rig.board.probe(at) is some(rate) and ask.is_met_by(rate) and not rate.is_above(limit)
}
