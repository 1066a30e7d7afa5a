// Random requests to random chips. The board itself panics at any write that overclocks a running
// device, changes a pinned rate or leaves a running or pinned device without a working source.

import clocktree { Refusal }
import random { Rng }
import ../helpers/board { Board }
import ../helpers/random_asks { random_ask, random_device }
import ../helpers/random_chips { crowded_board, nested_board, random_board }
import ../helpers/rig { Rig }

test "no run of requests, pins and failed locks breaks a rule" (seed: u32) {
  var rng = random.new(seed)
  for _ in 0..20 {
    var rig = Rig(random_board(edit rng))
    for _ in 0..12 {
      take_random_step(edit rig, edit rng)
      for node in rig.board.nodes {
        if node.kind is not :device(_) { continue }
        expect rig.clocks.rate(rig.device(node.name)) == rig.board.rate(node.name)
      }
    }
  }
}

// Any multiplier may be off and hold anything, whatever the ones behind it report.
test "no request on a chip that's accepted breaks a rule, or locks a multiplier outside its band" (
  seed: u32,
) {
  var rng = random.new(seed)
  for _ in 0..100 {
    var board = nested_board(edit rng)
    for at, node in copy board.nodes {
      if node.kind is :multiplier(_) and rng.below(3) == 0 {
        board.is_locked[at] = false
        board.values[at] = [0, board.values[at], 0xffff_ffff][rng.below(3)]
      }

      if node.kind is :device(_) and (board.probe(at) is none or rng.below(2) == 0) {
        board.values[at] = 0
      }
    }

    var rig = Rig(board)
    for _ in 0..4 { take_random_step(edit rig, edit rng) }
  }
}

test "a stopped device never loses its clock to the driver that pinned it" (seed: u32) {
  var rng = random.new(seed)
  for _ in 0..100 {
    var rig = Rig(random_board(edit rng))
    ask = random_ask(rig.board, edit rng)
    if rig.board.rate(ask.name) is none { continue }
    rig.stop(ask.name)
    rig.pin(ask.name)
    rig.board.jammed = rig.board.nodes.filter(_ => rng.below(3) == 0).map(node => node.name)
    rig.check_request(ask, driver: "holder")
  }
}

fn take_random_step(edit rig: Rig, edit rng: Rng) {
  name = random_device(rig.board, edit rng)
  is_pinned = rig.board.pinned.has(name)
  match rng.below(10) {
    0 => rig.start(name) catch refusal { expect refusal.name == name }
    1 => if is_pinned { expect rig.stop(name) fails Refusal { .. } } else { rig.stop(name) }
    2 => if rig.board.rate(name) is not none { rig.pin(name) }
    3 => rig.unpin(name)
    4 => rig.board.jammed = rig.board.nodes.filter(_ => rng.below(3) == 0).map(node => node.name)
    5..=6 => rig.check_request(random_ask(rig.board, edit rng), driver: "holder")
    else => rig.check_request(random_ask(rig.board, edit rng))
  }
}

test "a device that asks for the rate that it has gets it, with nothing written" (seed: u32) {
  var rng = random.new(seed)
  for _ in 0..40 {
    var rig = Rig(random_board(edit rng))
    name = random_device(rig.board, edit rng)
    present = rig.board.rate(name) else continue
    if present.denominator != 1 { continue }
    expect rig.set_rate(name, present.numerator, rng.below(2) * 500_000) == present
    expect rig.board.writes == []
  }
}

test "a device that shares no retuned part keeps its rate, unless it's needed as a spare" (
  seed: u32,
) {
  var rng = random.new(seed)
  for _ in 0..100 {
    before = crowded_board(edit rng)
    ask = random_ask(before, edit rng)
    var rig = Rig(before)
    _ = rig.set_rate(ask.name, ask.target, ask.tolerance) catch Refusal(_) { continue }

    after = rig.board
    retuned = after.writes
      .map(write => after.find(write.cut('=').0))
      .filter(part => after.is_fed_by(after.find(ask.name), part))

    for at, node in before.nodes {
      if node.kind is not :device(_) or retuned.any(part => before.is_fed_by(at, part)) { continue }
      if node.name == ask.name or after.rate(node.name) == before.rate(node.name) { continue }
      expect hosts_stranded_branch(before, after, at)
    }
  }
}

// Whether a switch was moved onto a part that's been slowed for this device, and has to stay. It
// also stays for a stopped device, if that spare gives it exactly its old rate.
fn hosts_stranded_branch(before: Board, after: Board, device: Int) -> Bool {
  changed = after.positions().filter(at => after.values[at] != before.values[at])

  changed.any(switch => {
    var undone = copy after
    name = after.nodes[switch].name
    may_stay = after.values[device] == 0 and after.rate(name) == before.rate(name)
    after.nodes[switch].kind is :switch
      and changed.any(part => after.is_fed_by(device, part) and after.is_fed_by(switch, part))
      and (may_stay or undone.store(switch, before.values[switch]) is not none)
  })
}
