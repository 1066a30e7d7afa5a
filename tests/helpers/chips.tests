// The chips that several files of tests share.

import clocktree { Refusal }
import ./board { Board, mhz }
import ./rig { Rig }

// The Kestrel, as its boot loader leaves it.
pub fn kestrel() -> Rig {
  factors = (16, 1024)
  band = (400 * mhz, 2400 * mhz)
  var board = Board(24 * mhz)
  board.multiplier("core pll", "crystal", factors, band, set_to: 50)
  board.switch("cpu switch", ["crystal", "core pll"], set_to: 1)
  board.divider("cpu divider", "cpu switch", (1, 8), set_to: 1)
  board.divider("cache divider", "cpu switch", (1, 8), set_to: 2)
  board.divider("media predivider", "crystal", (1, 64), set_to: 1)
  board.multiplier("media pll", "media predivider", factors, band, set_to: 25)
  board.divider("media", "media pll", (1, 8), set_to: 1)
  board.switch("audio switch", ["crystal", "media"], set_to: 0)
  board.divider("audio divider", "audio switch", (1, 256), set_to: 2)
  board.switch("display switch", ["crystal", "media"], set_to: 1)
  board.divider("display divider", "display switch", (1, 16), set_to: 8)
  board.multiplier("system pll", "crystal", factors, band, set_to: 33)
  board.switch("card switch", ["crystal", "system pll", "media"], set_to: 1)
  board.divider("card divider", "card switch", (1, 64), set_to: 16)
  board.switch("uart switch", ["crystal", "system pll", "media"], set_to: 0)
  board.divider("uart divider", "uart switch", (1, 65_536), set_to: 1)
  board.device("cpu", "cpu divider", 1800 * mhz)
  board.device("cache", "cache divider", 600 * mhz)
  board.device("memory", "system pll", 800 * mhz)
  board.device("card", "card divider", 208 * mhz)
  board.device("uart", "uart divider", 48 * mhz)
  board.device("audio", "audio divider", 50 * mhz)
  board.device("display", "display divider", 300 * mhz)
  Rig(board)
}

// The cache is kept at 600 MHz, and has been left on the crystal by a lock that failed.
pub fn with_unmet_cache() -> Rig {
  var rig = kestrel()
  _ = rig.keep("cache", 600 * mhz)
  rig.board.jammed = ["core pll"]
  expect rig.keep("cpu", 1800 * mhz, driver: "governor") fails Refusal {
    name: "core pll",
    reason: :no_lock,
  }

  expect rig.unmet() == ["cache"]
  rig.board.jammed = []
  rig
}

// A crystal, a predivider named "pre", and a multiplier named "pll" that's locked at this factor.
pub fn board_with_pll(factor: Int = 25) -> Board {
  var board = Board(24 * mhz)
  board.divider("pre", "crystal", (1, 8), set_to: 1)
  board.multiplier("pll", "pre", (16, 400), (400 * mhz, 1200 * mhz), set_to: factor)
  board
}

// Two dividers in a row, named "first" and "second", which have four billion settings between them.
pub fn add_16_bit_dividers(edit board: Board, from: Str, set_to: (Int, Int)) {
  board.divider("first", from, (1, 65_536), set_to.0)
  board.divider("second", "first", (1, 65_536), set_to.1)
}

// The two dividers are behind a switch between the crystal and the multiplier, which is set to the
// crystal.
pub fn dividers_behind_switch(set_to: (Int, Int), factor: Int = 25) -> Board {
  var board = board_with_pll(factor)
  board.switch("switch", ["crystal", "pll"], set_to: 0)
  add_16_bit_dividers(edit board, "switch", set_to)
  board
}

// A timer's switch is set to the crystal, while the multiplier and the two dividers on its other
// input are idle.
pub fn timer_on_crystal() -> Board {
  var board = board_with_pll()
  add_16_bit_dividers(edit board, "pll", set_to: (1, 1))
  board.switch("switch", ["crystal", "second"], set_to: 0)
  board.device("timer", "switch", 24 * mhz)
  board
}

// A timer with billions of settings, and a stopped watchdog on the same clock. The watchdog's spare
// is too fast to be of any use.
pub fn long_division() -> Rig {
  var board = dividers_behind_switch(set_to: (1000, 1))
  board.device("timer", "second", mhz, is_running: false)
  board.switch("watchdog switch", ["second", "crystal"], set_to: 0)
  board.device("watchdog", "watchdog switch", 40_000, is_running: false)
  Rig(board)
}

// Adds a pinned watchdog, which can leave the timer's switch for the part that's named "spare".
pub fn with_watchdog(take board: Board, is_running: Bool = true) -> Rig {
  board.switch("watchdog switch", ["switch", "spare"], set_to: 0)
  board.device("watchdog", "watchdog switch", 24 * mhz, is_running)
  var rig = Rig(board)
  rig.pin("watchdog")
  rig
}
