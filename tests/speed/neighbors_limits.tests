// Requests for which a neighbor's limit rules out most of the settings. A search that tried those
// settings one at a time would run into the test's time limit.

import clocktree { Rate, Refusal }
import ../helpers/board { Board, mhz }
import ../helpers/chips {
  add_16_bit_dividers, board_with_pll, dividers_behind_switch, long_division,
}
import ../helpers/rig { Rig }

test "millions of settings that a neighbor rules out are passed over" {
  var rig = long_division()
  rig.start("watchdog")
  expect rig.set_rate("timer", 60_000, tolerance: 500_000) == Rate(40_000)
  rig.pin("watchdog")
  expect rig.set_rate("timer", 10_000, tolerance: 500_000) fails Refusal { reason: :pinned, .. }
}

// Why the watchdog can't run on its spare.
type Flaw = unlocked | too_fast | pinned | switched_off | switched_to_fast

// A timer and a watchdog that both run at 96 kHz. Under other settings, the watchdog's spare
// would be slow enough for it.
fn useless_spare(flaw: Flaw) -> Rig {
  var board = dividers_behind_switch(set_to: (250, 1))
  board.device("timer", "second", 10 * mhz)

  board.divider("slow", "crystal", (1, 1000), set_to: 100)
  board.device("beeper", "slow", mhz)
  board.multiplier(
    "spare pll",
    "slow",
    (1, 100),
    (1, 100 * mhz),
    set_to: Int(flaw is :too_fast | :switched_to_fast),
  )
  board.switch("spare switch", ["spare pll", "slow"], set_to: 0)
  spare = match flaw {
    :unlocked | :too_fast => "spare pll"
    :pinned => "slow"
    :switched_off | :switched_to_fast => "spare switch"
  }

  board.switch("watchdog switch", ["second", spare], set_to: 0)
  board.device("watchdog", "watchdog switch", 100_000)
  var rig = Rig(board)
  if flaw == :pinned { rig.pin("beeper") }
  rig
}

test "settings that a neighbor rules out are passed over if it has a spare that it can't use" {
  var rig = useless_spare(each(Flaw.all))
  expect rig.set_rate("timer", 150_000, tolerance: 500_000) == Rate(96_000)
  expect rig.set_rate("timer", 196_000, tolerance: 500_000) == Rate(100_000)
  expect rig.set_rate("timer", 300_000, tolerance: 100_000) fails Refusal {
    name: "watchdog",
    reason: :too_fast,
  }

  expect rig.set_rate("timer", 300_000, tolerance: 500_000) fails Refusal {
    name: "watchdog",
    reason: :too_fast,
  }
}

// The watchdog's spare is a fixed share of the multiplier, and is slow enough up to 600 MHz.
test "settings are passed over if it's the request's own multiplier that makes a spare too fast" {
  var board = dividers_behind_switch(set_to: (24_000, 10), factor: 50)
  board.device("timer", "second", mhz)
  board.divider("spare", "pll", (6_000_000, 6_000_000), set_to: 6_000_000)
  board.switch("watchdog switch", ["second", "spare"], set_to: 0)
  board.device("watchdog", "watchdog switch", 100)
  var rig = Rig(board)
  expect rig.set_rate("timer", 300, tolerance: 500_000) == Rate(300)
}

test "a spare that's too fast is passed over, whichever part of the route it comes from" {
  // Each starts at 200 Hz, which is twice what the watchdog can take.
  (spare_input, divisor) = each(("pre", 120_000), ("pll", 6_000_000), ("bus", 6_000_000))
  var board = board_with_pll(factor: 50)
  board.divider("bus", "pll", (1, 4), set_to: 1)
  board.switch("switch", ["crystal", "bus"], set_to: 0)
  add_16_bit_dividers(edit board, "switch", set_to: (24_000, 10))
  board.device("timer", "second", mhz)
  board.divider("spare", spare_input, (divisor, divisor), set_to: divisor)
  board.switch("watchdog switch", ["second", "spare"], set_to: 0)
  board.device("watchdog", "watchdog switch", 100)
  var rig = Rig(board)
  expect rig.set_rate("timer", 300, tolerance: each(10_000, 500_000)) == Rate(300)
}

// The watchdog can only be kept slow by dividers that put the timer out of reach, so no complete
// settings are ever planned.
test "a multiplier that can't be relocked isn't tried a factor at a time" {
  var board = Board(24 * mhz)
  board.divider("pre", "crystal", (1, 64), set_to: 1)
  board.multiplier("pll", "pre", (16, 4000), (400 * mhz, 1200 * mhz), set_to: 24)
  board.device("memory", "pll", 1200 * mhz)
  add_16_bit_dividers(edit board, "pll", set_to: (156, 250))
  board.device("timer", "second", mhz)
  board.switch("watchdog switch", ["second", "first"], set_to: 0)
  board.device("watchdog", "watchdog switch", 20_000)
  var rig = Rig(board)
  expect rig.set_rate("timer", 200_000, tolerance: 500_000) fails Refusal {
    name: "watchdog",
    reason: :too_fast,
  }
}

// The watchdog shares the timer's switch, whose other input can't go below 48 kHz.
test "a route that can't get under a limit further down isn't tried a setting at a time" {
  var board = Board(24 * mhz)
  board.divider("pre", "crystal", (1, 64), set_to: 1)
  board.multiplier("pll", "pre", (16, 1024), (400 * mhz, 2400 * mhz), set_to: 25)
  board.divider("post", "pll", (1, 32), set_to: 1)
  board.divider("bus", "post", (1, 256), set_to: 1)
  board.divider("slow", "crystal", (750, 750), set_to: 750)
  board.switch("switch", ["slow", "bus"], set_to: 0)
  board.divider("timer divider", "switch", (1, 65_536), set_to: 1)
  board.device("timer", "timer divider", 24 * mhz)
  board.device("watchdog", "switch", 24 * mhz)
  var rig = Rig(board)
  rig.set_limit("watchdog", 32_768)
  expect rig.set_rate("timer", 9600, 10_000) fails Refusal { name: "watchdog", reason: :too_fast }
  expect rig.board.writes == []
  rig.set_limit("watchdog", 57_600)
  expect rig.set_rate("timer", 9600, 10_000) == Rate(9600)
  expect rig.board.rate("watchdog") == Rate(57_600)
}
