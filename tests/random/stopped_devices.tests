// Stopped devices on random chips. They're owed a spare when a lock fails, at no cost to any device
// that's running or pinned.

import clocktree { Refusal }
import random { Rng }
import ../helpers/board { Board }
import ../helpers/model { Ask }
import ../helpers/random_asks { random_ask }
import ../helpers/random_chips { nested_board, random_board, with_bypasses }
import ../helpers/rig { Rig }

// A random chip with more of its devices stopped, a few pinned, and some multipliers jammed.
fn idle_board(edit rng: Rng) -> Board { made_idle(random_board(edit rng), edit rng) }

fn made_idle(take board: Board, edit rng: Rng) -> Board {
  for at, node in copy board.nodes {
    if node.kind is :multiplier(_) and rng.below(2) == 0 { board.jammed.push(node.name) }
    if node.kind is not :device(_) { continue }
    if rng.below(2) == 0 { board.values[at] = 0 }
    if rng.below(8) == 0 and board.probe(at) is not none { board.pinned.push(node.name) }
  }

  board
}

// The board after a request, and the refusal if there was one.
data Outcome { board: Board, refusal: Refusal? }

fn outcome(board: Board, ask: Ask) -> Outcome {
  var rig = Rig(board)
  for name in board.pinned { rig.pin(name) }
  _ = rig.set_rate(ask.name, ask.target, ask.tolerance) catch refusal {
    return Outcome { board: rig.board, refusal }
  }

  Outcome { board: rig.board, refusal: none }
}

fn devices(board: Board) -> List<Int> {
  board.positions().filter(at => board.nodes[at].kind is :device(_))
}

fn is_in_use(board: Board, device: Int) -> Bool {
  board.values[device] == 1 or board.pinned.has(board.nodes[device].name)
}

fn can_start(board: Board, device: Int) -> Bool {
  board.nodes[device].kind is :device(limit)
    and board.probe(device) is some(rate)
    and not rate.is_above(limit)
}

fn written_parts(board: Board) -> List<Int> {
  board.writes.map(write => board.find(write.cut('=').0))
}

fn locks_tried(board: Board) -> List<Text> {
  board.writes.filter(write => board.nodes[board.find(write.cut('=').0)].kind is :multiplier(_))
}

fn has_same_users(first: Board, second: Board) -> Bool {
  devices(first).filter(at => is_in_use(first, at)).all(at => {
    first.rate(first.nodes[at].name) == second.rate(first.nodes[at].name)
  })
}

test "after a failed lock, a stopped device can start if a spare would have upset nobody" (
  seed: u32,
) {
  var rng = random.new(seed)
  for _ in 0..200 {
    before = idle_board(edit rng)
    ask = random_ask(before, edit rng)
    after = outcome(before, ask)
    if after.refusal?.reason != :no_lock { continue }
    for device in devices(before) {
      if not can_start(before, device) or can_start(after.board, device) { continue }

      // The asker's own route comes first, since it may have been settled before the lock failed.
      var failed = copy after.board
      if before.nodes[device].name != ask.name { failed.pinned.push(ask.name) }
      expect not has_idle_spare(failed, device)
      expect not would_be_parked_if_running(before, ask, failed, device)
    }
  }
}

test "after a failed lock, a stopped device can start if it had a harmless spare at the start" (
  seed: u32,
) {
  var rng = random.new(seed)
  for _ in 0..200 {
    var board = nested_board(edit rng)
    if rng.below(2) == 0 { board = with_bypasses(board, edit rng) }
    before = made_idle(board, edit rng)
    ask = random_ask(before, edit rng)
    after = outcome(before, ask)
    if after.refusal?.reason != :no_lock { continue }
    for device in devices(before) {
      if not can_start(before, device) or can_start(after.board, device) { continue }
      expect not had_spare(before, after.board, device, asker: before.find(ask.name))
    }
  }
}

// Whether the idle parts could give a device a clock within its limit, with at most one of its
// switches moved from where it was at the start, and at no cost to another that can be started. The
// asker's route may have been settled before the lock failed, so that has to stay as it is.
fn had_spare(before: Board, after: Board, device: Int, asker: Int) -> Bool {
  idle = after.positions().filter(at => at > 0 and not is_busy(after, at))
  switches = idle.filter(at => after.nodes[at].kind is :switch)
  var unmoved = copy after
  for at in switches { unmoved.values[at] = before.values[at] }
  var wirings: List<Board> = [unmoved]
  for at in switches {
    for setting in 0..=after.nodes[at].highest {
      var moved = copy unmoved
      moved.values[at] = setting
      wirings.push(moved)
    }
  }

  wirings.any(wiring => {
    var trial = copy after
    for at in idle {
      if not wiring.is_fed_by(device, at) { continue }
      if device != asker and after.is_fed_by(asker, at) {
        if wiring.values[at] != after.values[at] { return false }
      } else if after.nodes[at].kind is :switch {
        trial.values[at] = wiring.values[at]
      } else if after.nodes[at].kind is :divider {
        trial.values[at] = after.nodes[at].highest
      }
    }

    devices(after).all(at => can_start(trial, at) or (at != device and not can_start(after, at)))
  })
}

// Whether a part feeds a device that's in use, or a multiplier that is or was to be locked.
fn is_busy(board: Board, part: Int) -> Bool {
  written = written_parts(board)
  board.positions().any(at => {
    board.is_fed_by(at, part) and match board.nodes[at].kind {
      :device(_) => is_in_use(board, at)
      :multiplier(_) => board.is_locked[at] or written.has(at)
      else => false
    }
  })
}

// Whether one switch, with any dividers that it takes, could still put the device on a clock that
// the request never touched.
fn has_idle_spare(board: Board, device: Int) -> Bool {
  written = written_parts(board)
  for switch, node in board.nodes {
    if node.kind is not :switch or not board.is_fed_by(device, switch) { continue }
    for setting, spare in node.inputs {
      if spare == board.input(switch) or written.any(part => board.is_fed_by(spare, part)) {
        continue
      }

      var trial = copy board
      for at in reverse board.positions() {
        if not trial.is_fed_by(device, at) or is_busy(board, at) { continue }
        if at == switch { trial.values[at] = setting }
        if board.nodes[at].kind is :divider { trial.values[at] = board.nodes[at].highest }
      }

      if trial.values[switch] == setting and can_start(trial, device) { return true }
    }
  }

  false
}

// Whether the device would have come through the same locks if it had been running, with each busy
// part left just as it is.
fn would_be_parked_if_running(before: Board, ask: Ask, after: Board, device: Int) -> Bool {
  var started = copy before
  started.values[device] = 1
  twin = outcome(started, ask).board
  locks_tried(twin) == locks_tried(after)
    and twin.is_locked == after.is_locked
    and after.positions().all(at => twin.values[at] == after.values[at] or not is_busy(after, at))
}

test "stopped devices change no answer, no lock and no rate that's in use" (seed: u32) {
  var rng = random.new(seed)
  for _ in 0..200 {
    before = idle_board(edit rng)
    ask = random_ask(before, edit rng)

    // The same chip, with the stopped bystanders out of the way on the crystal.
    var without = copy before
    for device in devices(before) {
      if not is_in_use(before, device) and before.nodes[device].name != ask.name {
        without.nodes[device].inputs = [0]
      }
    }

    (ours, theirs) = (outcome(before, ask), outcome(without, ask))
    expect ours.refusal == theirs.refusal
    expect locks_tried(ours.board) == locks_tried(theirs.board)
    expect ours.board.is_locked == theirs.board.is_locked
    expect has_same_users(ours.board, theirs.board)
    expect ours.refusal is not none or ours.board.rate(ask.name) == theirs.board.rate(ask.name)
  }
}

// Whether a request is granted once each of some devices is kept at the rate that it has.
fn is_granted_with_keeps(board: Board, ask: Ask, kept: [Ask]) -> Bool {
  var rig = Rig(Board { ..board, jammed: [], pinned: [] })
  for one in kept { _ = rig.keep(one.name, one.target, one.tolerance) }
  _ = rig.set_rate(ask.name, ask.target, ask.tolerance) catch Refusal(_) { return false }
  expect rig.unmet() == []
  true
}

test "a stopped device that isn't kept never costs a kept one its rate" (seed: u32) {
  var rng = random.new(seed)
  for _ in 0..200 {
    before = idle_board(edit rng)
    ask = random_ask(before, edit rng)
    var without = copy before, kept = List<Ask>()
    for device in devices(before) {
      name = before.nodes[device].name
      rate = before.rate(name) else continue
      if name == ask.name or not can_start(before, device) { continue }
      if rate.denominator == 1 and rng.below(2) == 0 {
        kept.push(Ask { name, target: rate.numerator, tolerance: rng.below(3) * 250_000 })
      } else if before.values[device] == 0 {
        // With this limit it can't be started, so it isn't parked. Its parts are still shared.
        without.nodes[device].kind = :device(1)
      }
    }

    (ours, theirs) =
      (is_granted_with_keeps(before, ask, kept), is_granted_with_keeps(without, ask, kept))
    expect ours or not theirs
  }
}
