// Random chips whose numbers are as large as a tree allows, where an overflow would be a panic.
// Each register has only a few settings, so that a search is still quick.

import clocktree { BadTree, Refusal }
import random { Rng }
import ../helpers/board { Board, mhz }
import ../helpers/random_asks { random_ask }
import ../helpers/random_chips { late_position }
import ../helpers/rig { Rig }

const terahertz = 1_000_000 * mhz
const widest = 0xffff_ffff

// Every order of magnitude is as likely as the next, and the top of the range is likelier.
fn any_size(edit rng: Rng, most: Int) -> Int { min(rng.between(1, 1 << rng.below(44)), most) }

fn wide_board(edit rng: Rng) -> Board {
  var board = Board(any_size(edit rng, terahertz))
  for n in 0..8 {
    var larger = copy board
    add_wide_part(edit larger, edit rng, "part {n}")
    _ = larger.attach() catch BadTree { mistake: :too_fine, .. } { continue }
    board = larger
  }

  // The multipliers are locked last, since the board can only work out a rate that a tree accepts.
  parts = board.nodes.size
  for at in 0..parts {
    if board.nodes[at].kind is not :multiplier(_) { continue }
    board.values[at] = board.nodes[at].highest
    board.is_locked[at] = board.can_lock(at) and rng.below(4) > 0

    // One that's off may hold anything.
    if not board.is_locked[at] { board.values[at] = rng.below(2) * widest }
  }

  for n in 0..rng.between(1, 3) {
    at = late_position(edit rng, parts)
    present = board.probe(at).map(rate => rate.top.ceil_div(rate.bottom))
    limit = min(max(present else 1, any_size(edit rng, terahertz)), terahertz)
    is_running = present is some(hertz) and hertz <= limit and rng.below(4) > 0
    board.device("device {n}", copy board.nodes[at].name, limit, is_running)
  }

  board
}

fn add_wide_part(edit board: Board, edit rng: Rng, name: Str) {
  names = board.nodes.map(node => copy node.name)
  from = names[late_position(edit rng, names.size)]
  highest = any_size(edit rng, widest)
  lowest = max(highest - rng.below(3), 1)
  value = rng.between(lowest, highest)
  match rng.below(3) {
    0 => board.multiplier(name, from, (lowest, highest), (1, terahertz), set_to: 0)
    1 => board.divider(name, from, (lowest, highest), value)
    else => board.switch(name, [from, names[rng.below(names.size)]], rng.below(2))
  }
}

test "no request overflows, or misses a rate that's in reach" (seed: u32) {
  var rng = random.new(seed)
  for _ in 0..5 {
    var rig = Rig(wide_board(edit rng))
    for _ in 0..8 {
      var ask = random_ask(rig.board, edit rng)
      ask.target = if rng.below(4) == 0 {
        any_size(edit rng, terahertz)
      } else {
        min(ask.target, terahertz)
      }

      rig.check_request(ask)
      if rng.below(8) == 0 and rig.board.rate(ask.name) is not none { rig.pin(ask.name) }
    }
  }
}

test "no request overflows while rates are kept" (seed: u32) {
  var rng = random.new(seed)
  for _ in 0..5 {
    var rig = Rig(wide_board(edit rng))
    for _ in 0..12 {
      ask = random_ask(rig.board, edit rng)
      (target, tolerance) = (min(ask.target, terahertz), ask.tolerance)
      _ = (if rng.below(2) == 0 {
        rig.keep(ask.name, target, tolerance)
      } else {
        rig.set_rate(ask.name, target, tolerance)
      }) catch Refusal(_) {}

      expect rig.unmet() == []
    }
  }
}

test "no request overflows while limits change, from a hertz to a terahertz" (seed: u32) {
  var rng = random.new(seed)
  for _ in 0..5 {
    var rig = Rig(wide_board(edit rng))
    for _ in 0..12 {
      ask = random_ask(rig.board, edit rng)
      (target, tolerance) = (min(ask.target, terahertz), ask.tolerance)
      {
        match rng.below(6) {
          0 => rig.stop(ask.name)
          1 => rig.set_limit(ask.name, any_size(edit rng, terahertz))
          2 => rig.set_limit(ask.name, target)
          3 => _ = rig.keep(ask.name, target, tolerance)
          else => _ = rig.set_rate(ask.name, target, tolerance)
        }
      } catch Refusal(_) {}

      expect rig.unmet() == []
    }
  }
}
