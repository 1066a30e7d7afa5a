// The order of the writes, where no multiplier has to lock.

import clocktree { Rate, Refusal }
import ./helpers/board { Board, mhz }
import ./helpers/rig { Rig }

// A bus at 30 MHz, and a flash that's two dividers further down.
fn flash_behind_dividers(flash_limit: Int) -> Board {
  var board = Board(120 * mhz)
  board.divider("bus", "crystal", (1, 8), set_to: 4)
  board.device("dma", "bus", 120 * mhz)
  board.divider("bridge", "bus", (1, 2), set_to: 1)
  board.divider("serial", "bridge", (1, 3), set_to: 2)
  board.device("flash", "serial", flash_limit)
  board
}

test "a neighbor's divider is raised before the clock that it shares" {
  var rig = Rig(flash_behind_dividers(40 * mhz))
  expect rig.set_rate("dma", 120 * mhz) == Rate(120 * mhz)
  expect rig.board.writes == ["serial=3", "bus=1", "bridge=2"]
}

test "if a neighbor's own divider can't slow it enough, the next one up is raised too" {
  var rig = Rig(flash_behind_dividers(20 * mhz))
  _ = rig.set_rate("dma", 120 * mhz)
  expect rig.board.writes == ["serial=3", "bridge=2", "bus=1"]
}

test "if a neighbor's dividers can't slow it enough together, nothing is written" {
  var rig = Rig(flash_behind_dividers(20 * mhz - 1))
  expect rig.set_rate("dma", 120 * mhz) fails Refusal { name: "flash", reason: :too_fast }
  expect rig.board.writes == []
}

test "a pinned rate isn't interrupted, even if it could be made up afterward" {
  var rig = Rig(flash_behind_dividers(40 * mhz))
  rig.pin("flash")
  expect rig.set_rate("dma", 60 * mhz) fails Refusal { name: "flash", reason: :pinned }
}

test "a device is slowed before it's switched to a faster source" {
  var board = Board(10 * mhz)
  board.multiplier("pll", "crystal", (21, 21), (mhz, 1000 * mhz), set_to: 21)
  board.switch("switch", ["crystal", "pll"], set_to: 0)
  board.divider("divider", "switch", (1, 8), set_to: 1)
  board.device("card", "divider", 50 * mhz)
  var rig = Rig(board)
  _ = rig.set_rate("card", 42 * mhz)
  expect rig.board.writes == ["divider=5", "switch=1"]

  // On the way back, the divider is lowered last.
  _ = rig.set_rate("card", 10 * mhz)
  expect rig.board.writes == ["switch=0", "divider=1"]
}

// The adc's divider also feeds the video's multiplier, which may be off.
fn adc_ahead_of_pll(is_pll_in_use: Bool) -> Rig {
  factor = if is_pll_in_use { 50 } else { 0 }
  var board = Board(24 * mhz)
  board.divider("bus", "crystal", (1, 2), set_to: 2)
  board.device("dma", "bus", 24 * mhz)
  board.divider("adc divider", "bus", (1, 2), set_to: 1)
  board.device("adc", "adc divider", 12 * mhz)
  board.multiplier("pll", "adc divider", (16, 100), (400 * mhz, 2400 * mhz), set_to: factor)
  board.switch("video switch", ["crystal", "pll"], set_to: Int(is_pll_in_use))
  board.device("video", "video switch", 1200 * mhz)
  Rig(board)
}

test "no divider is raised if that would unlock a multiplier that's in use" {
  var rig = adc_ahead_of_pll(is_pll_in_use: true)
  expect rig.set_rate("dma", 24 * mhz) fails Refusal { name: "adc", reason: :too_fast }
  expect rig.board.writes == []

  rig = adc_ahead_of_pll(is_pll_in_use: false)
  expect rig.set_rate("dma", 24 * mhz) == Rate(24 * mhz)
  expect rig.board.writes == ["adc divider=2", "bus=1"]
}
