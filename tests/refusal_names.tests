// Which device a refusal names.

import clocktree { Rate, Refusal }
import ./helpers/board { Board, mhz }
import ./helpers/rig { Rig }

test "a device isn't blamed for its own limit if a rate within that is only held up by a pin" {
  var board = Board(1200 * mhz)
  board.divider("bus", "crystal", (1, 8), set_to: 2)
  board.device("radio", "bus", 600 * mhz)
  board.divider("divider", "bus", (1, 4), set_to: 4)
  board.device("card", "divider", 190 * mhz)
  var rig = Rig(board)
  rig.pin("radio")

  // Within 10%, the divider alone only gives 200 MHz.
  expect rig.set_rate("card", 185 * mhz, tolerance: 100_000) fails Refusal {
    name: "radio",
    reason: :pinned,
  }

  rig.unpin("radio")
  expect rig.set_rate("card", 185 * mhz, tolerance: 100_000) == Rate(1200 * mhz, 7)
}

test "a device that has a spare isn't blamed if it's a pin that keeps it from that spare" {
  var board = Board(24 * mhz)
  board.multiplier("pll", "crystal", (10, 50), (400 * mhz, 1200 * mhz), set_to: 25)
  board.switch("switch", ["crystal", "pll"], set_to: 1)
  board.device("cpu", "switch", 1200 * mhz)
  board.device("cache", "switch", 1200 * mhz)
  var rig = Rig(board)
  rig.pin("cache")
  expect rig.set_rate("cpu", 960 * mhz) fails Refusal { name: "cache", reason: :pinned }
  rig.unpin("cache")
  expect rig.set_rate("cpu", 960 * mhz) == Rate(960 * mhz)
}

test "of two devices that are each in the way, the first is named" {
  var board = Board(24 * mhz)
  board.multiplier("pll", "crystal", (10, 50), (400 * mhz, 1200 * mhz), set_to: 25)
  board.device("memory", "pll", 1200 * mhz)
  board.device("cpu", "pll", 1200 * mhz)
  var rig = Rig(board)
  rig.pin("memory")
  expect rig.set_rate("cpu", 960 * mhz) fails Refusal { name: "memory", reason: :pinned }
}

// Two running devices that share a divider.
fn shared_bus() -> Rig {
  var board = Board(120 * mhz)
  board.divider("bus", "crystal", (1, 8), set_to: 4)
  board.device("dma", "bus", 120 * mhz)
  board.device("flash", "bus", 40 * mhz)
  Rig(board)
}

test "the device that would be too fast is named" {
  var rig = shared_bus()
  expect rig.set_rate("dma", 60 * mhz) fails Refusal { name: "flash", reason: :too_fast }
  expect rig.board.writes == []
  rig.stop("flash")
  expect rig.set_rate("dma", 60 * mhz) == Rate(60 * mhz)
}

test "the device that's pinned is named, even if it's stopped" {
  var rig = shared_bus()
  rig.stop("flash")
  rig.pin("flash")
  expect rig.set_rate("dma", 20 * mhz) fails Refusal { name: "flash", reason: :pinned }
  expect rig.set_rate("dma", 30 * mhz) == Rate(30 * mhz)
  rig.unpin("flash")
  expect rig.set_rate("dma", 20 * mhz) == Rate(20 * mhz)
}

test "a driver's own pin only gives way when it retunes that very device" {
  var rig = shared_bus()
  _ = rig.clocks.pin("disk", rig.device("flash"))
  expect rig.set_rate("dma", 20 * mhz, driver: "disk") fails Refusal { reason: :pinned, .. }
  expect rig.set_rate("flash", 20 * mhz, driver: "disk") == Rate(20 * mhz)
  expect rig.set_rate("flash", 30 * mhz) fails Refusal { name: "flash", reason: :pinned }
}
