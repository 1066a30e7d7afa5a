// Which settings are chosen, when several are within the tolerance.

import clocktree { Rate, Refusal }
import ./helpers/board { Board, mhz }
import ./helpers/rig { Rig }

// A card that can take either of two multipliers, both at 600 MHz. It's on the main one, which also
// feeds a processor. The processor can be parked.
fn card_reader() -> Board {
  var board = Board(24 * mhz)
  board.multiplier("main", "crystal", (10, 50), (400 * mhz, 1200 * mhz), set_to: 25)
  board.multiplier("aux", "crystal", (10, 30), (400 * mhz, 720 * mhz), set_to: 25)
  board.switch("cpu switch", ["crystal", "main"], set_to: 1)
  board.device("cpu", "cpu switch", 1200 * mhz)
  board.switch("card switch", ["main", "aux", "crystal"], set_to: 0)
  board.divider("card divider", "card switch", (1, 8), set_to: 6)
  board.device("card", "card divider", 208 * mhz)
  board
}

test "nothing is written if the rate is already right" {
  var rig = Rig(card_reader())
  expect rig.set_rate("card", 100 * mhz) == Rate(100 * mhz)
  expect rig.board.writes == []
}

test "a multiplier isn't relocked if a divider does as well" {
  var rig = Rig(card_reader())
  expect rig.set_rate("card", 120 * mhz) == Rate(120 * mhz)
  expect rig.board.writes == ["card divider=5"]
}

test "a rate that disturbs nobody beats a nearer one that does" {
  var rig = Rig(card_reader())
  expect rig.set_rate("card", 111 * mhz, tolerance: 10_000) == Rate(110_400_000)
  expect rig.board.rate("cpu") == Rate(600 * mhz)
  expect rig.set_rate("card", 111 * mhz) == Rate(111 * mhz)
  expect rig.board.writes.has("main=37")
}

test "a multiplier that failed to lock is a last resort" {
  var rig = Rig(card_reader())
  rig.board.jammed = ["aux"]
  expect rig.set_rate("card", 112 * mhz) fails Refusal { name: "aux", reason: :no_lock }
  expect rig.set_rate("card", 112 * mhz) == Rate(112 * mhz)
  expect rig.board.writes.has("main=28")
}

test "if the best settings are blocked, the next best are used" {
  var board = card_reader()
  board.device("radio", "aux", 600 * mhz, is_running: false)
  var rig = Rig(board)
  rig.pin("radio")
  expect rig.set_rate("card", 112 * mhz) == Rate(112 * mhz)
  expect rig.board.writes.has("main=28")

  // With both multipliers held, it's the device on the better one that's named.
  rig = Rig(board)
  rig.pin("radio")
  rig.pin("cpu")
  expect rig.set_rate("card", 116 * mhz) fails Refusal { name: "radio", reason: :pinned }
}

test "a device is held to its own limit, even while it's stopped" {
  var rig = Rig(card_reader())
  if each(true, false) { rig.stop("card") }
  expect rig.set_rate("card", 216 * mhz) fails Refusal { name: "card", reason: :too_fast }
  expect rig.set_rate("card", 216 * mhz, tolerance: 100_000) == Rate(208 * mhz)
}
