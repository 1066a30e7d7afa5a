// Requests whose route is behind a switch that a pinned device may keep from moving. A search that
// tried the settings ahead of that switch one at a time would run into the test's time limit.

import clocktree { Rate, Refusal }
import ./board { Board, mhz }
import ./rig { Rig }

// A timer on the crystal, whose other input has billions of settings.
fn timer() -> Board {
  var board = Board(24 * mhz)
  board.divider("pre", "crystal", (1, 8), set_to: 1)
  board.multiplier("pll", "pre", (16, 400), (400 * mhz, 1200 * mhz), set_to: 25)
  board.divider("first", "pll", (1, 65_536), set_to: 1)
  board.divider("second", "first", (1, 65_536), set_to: 1)
  board.switch("switch", ["crystal", "second"], set_to: 0)
  board.device("timer", "switch", 24 * mhz)
  board
}

// Adds a pinned watchdog, which can leave the timer's switch for the part that's named "spare".
fn with_watchdog(take board: Board, is_running: Bool = true) -> Rig {
  board.switch("watchdog switch", ["switch", "spare"], set_to: 0)
  board.device("watchdog", "watchdog switch", 24 * mhz, is_running)
  var rig = Rig(board)
  rig.pin("watchdog")
  rig
}

fn expect_refusals(edit rig: Rig) {
  for (target, tolerance) in [(32_768, 10_000), (1000, 100_000), (10, 500_000)] {
    expect rig.set_rate("timer", target, tolerance) fails Refusal {
      name: "watchdog",
      reason: :pinned,
    }

    expect rig.board.writes == []
  }
}

test "a request is refused at once if the pinned device's spare is slow enough, but not exact" {
  var board = timer()
  board.divider("spare", "crystal", (750, 750), set_to: 750)
  var rig = with_watchdog(board)
  expect_refusals(edit rig)
}

test "it's met at once if the spare is exact" {
  var board = timer()
  board.divider("spare", "crystal", (1, 1), set_to: 1)
  var rig = with_watchdog(board)
  expect rig.set_rate("timer", 1000, tolerance: 100_000) == Rate(1000)
  expect rig.board.rate("watchdog") == Rate(24 * mhz)
}
