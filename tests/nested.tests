// Devices with two switches in a row, whose nearest spare doesn't last until the lock.

import clocktree { Rate }
import ./board { Board, mhz }
import ./rig { Rig }

const band = (400 * mhz, 2400 * mhz)

// Parking the cpu unlocks the card's multiplier, and the card's nearest spare is the cpu's.
fn card_behind_cpu(is_card_first: Bool) -> Rig {
  var board = Board(24 * mhz)
  board.multiplier("pll", "crystal", (16, 100), band, set_to: 25)
  board.switch("cpu switch", ["crystal", "pll"], set_to: 1)
  board.divider("ref", "cpu switch", (1, 64), set_to: 25)
  board.multiplier("io pll", "ref", (16, 100), band, set_to: 20)
  board.switch("bypass", ["crystal", "io pll"], set_to: 1)
  board.switch("card switch", ["bypass", "pll"], set_to: 0)
  board.divider("card divider", "card switch", (1, 64), set_to: 10)
  if is_card_first { board.device("card", "card divider", 100 * mhz) }
  board.device("cpu", "cpu switch", 1200 * mhz)
  if not is_card_first { board.device("card", "card divider", 100 * mhz) }
  Rig(board)
}

test "a running device ends up parked on the spare that outlasts the relock" {
  var rig = card_behind_cpu(is_card_first: each(false, true))
  target = each(1200, 408, 792) * mhz
  expect rig.set_rate("cpu", target) == Rate(target)
  expect rig.board.rate("card") == Rate(48 * mhz)
}
