// Devices that are stopped while their multiplier is relocked.

import clocktree { Rate, Refusal }
import ./board { Board, mhz }
import ./rig { Rig }

const band = (400 * mhz, 1200 * mhz)

// A processor and two stopped devices, on one multiplier. The camera has no spare.
fn card_and_camera() -> Board {
  var board = Board(24 * mhz)
  board.multiplier("pll", "crystal", (16, 50), band, set_to: 25)
  board.switch("cpu switch", ["crystal", "pll"], set_to: 1)
  board.device("cpu", "cpu switch", 1200 * mhz)
  board.switch("card switch", ["crystal", "pll"], set_to: 1)
  board.divider("card divider", "card switch", (1, 64), set_to: 12)
  board.device("card", "card divider", 50 * mhz, is_running: false)
  board.divider("camera divider", "pll", (1, 16), set_to: 10)
  board.device("camera", "camera divider", 100 * mhz, is_running: false)
  board
}

test "a stopped device that its driver has pinned needs a spare for its own request" {
  var rig = Rig(card_and_camera())
  rig.pin("camera")
  expect rig.set_rate("camera", 64 * mhz, driver: "holder") fails Refusal {
    name: "camera",
    reason: :no_source,
  }

  expect rig.board.writes == []
  expect rig.set_rate("camera", 75 * mhz, driver: "holder") == Rate(75 * mhz)
  expect rig.board.writes == ["camera divider=8"]
  rig.unpin("camera")
  expect rig.set_rate("camera", 64 * mhz, driver: "holder") == Rate(64 * mhz)
}

test "if it's parked and the lock fails, its pin holds the parked rate" {
  var rig = Rig(card_and_camera())
  rig.pin("card")
  rig.board.jammed = ["pll"]
  expect rig.set_rate("card", 49 * mhz, driver: "holder") fails Refusal {
    name: "pll",
    reason: :no_lock,
  }

  expect rig.board.rate("card") == Rate(2 * mhz)
  rig.board.jammed = []
  expect rig.set_rate("cpu", 1200 * mhz) == Rate(1200 * mhz)
  expect rig.board.rate("card") == Rate(2 * mhz)
}
