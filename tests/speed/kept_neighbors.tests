// Requests for which a kept rate rules out most of the settings. A search that tried those settings
// one at a time would run into the test's time limit.

import clocktree { Rate, Refusal }
import ../helpers/board { Board, mhz }
import ../helpers/chips { long_division }
import ../helpers/rig { Rig }

test "millions of settings that a kept neighbor rules out are passed over" {
  var rig = long_division()
  if each(true, false) { rig.start("watchdog") }
  expect rig.keep("watchdog", 24_000, 100) == Rate(24_000)
  expect rig.set_rate("timer", 16_000, tolerance: 600_000).is_within(24_000, 100)
  expect rig.set_rate("timer", 10_000, tolerance: 500_000) fails Refusal {
    name: "watchdog",
    reason: :kept,
  }
}

test "another driver's request goes straight to the edge of the keeper's tolerance" {
  var rig = long_division()
  _ = rig.keep("timer", 1001, 500)
  (target, edge) = each((600, 10_004_995), (3000, 10_015_005))
  achieved = rig.set_rate("timer", target, tolerance: 900_000)
  expect (achieved.numerator * 10_000 / achieved.denominator - edge).abs() <= 1
  expect rig.unmet() == []
}

// The crystal would give the card its rate, but a shared switch isn't moved for a kept device. The
// timer needs a relock, since its dividers alone can't make it slow enough.
test "the asker's own dividers aren't tried one by one, once a plan has left a neighbor unmet" {
  var board = Board(24 * mhz)
  board.multiplier("pll", "crystal", (26, 50), (400 * mhz, 1200 * mhz), set_to: 50)
  board.divider("bus", "pll", (25, 25), set_to: 25)
  board.switch("switch", ["crystal", "bus"], set_to: 1)
  board.divider("divider", "switch", (1, 2), set_to: 2)
  board.divider("first", "pll", (1, 28_000), set_to: 1)
  board.divider("second", "first", (1, 28_000), set_to: 1)
  board.device("dma", "switch", 1200 * mhz)
  board.device("card", "divider", 1200 * mhz)
  board.device("timer", "second", 1200 * mhz, is_running: false)
  var rig = Rig(board)
  _ = rig.keep("card", 24 * mhz)
  expect rig.set_rate("timer", 1, tolerance: 500_000) fails Refusal { name: "card", reason: :kept }
}

// The card's spare is slowed to 198 MHz to park it, and would have to be at 99 MHz to meet it.
fn card_on_timers_bus() -> Rig {
  band = (400 * mhz, 2400 * mhz)
  var board = Board(24 * mhz)
  board.divider("pre", "crystal", (1, 64), set_to: 1)
  board.multiplier("pll", "pre", (16, 1024), band, set_to: 25)
  board.divider("post", "pll", (1, 128), set_to: 1)
  board.multiplier("system", "crystal", (16, 1024), band, set_to: 33)
  board.divider("system divider", "system", (1, 16), set_to: 2)
  board.switch("bus switch", ["crystal", "post"], set_to: 1)
  board.divider("bus", "bus switch", (1, 512), set_to: 6)
  board.switch("card switch", ["bus", "system divider"], set_to: 0)
  board.device("memory", "system divider", 400 * mhz)
  board.device("timer", "bus", 200 * mhz)
  board.device("card", "card switch", 200 * mhz)
  var rig = Rig(board)
  expect rig.keep("card", 100 * mhz, 10_000) == Rate(100 * mhz)
  rig
}

test "a shared spare that would never be left at a kept rate isn't counted on" {
  var rig = card_on_timers_bus()
  expect rig.set_rate("timer", mhz, 300_000) fails Refusal { name: "card", reason: :kept }
  expect rig.board.writes == []
  rig.release("card")
  expect rig.set_rate("timer", mhz, 300_000) == Rate(mhz)
}

test "a rate that suits a kept device with a shared spare is found" {
  var rig = card_on_timers_bus()
  expect rig.set_rate("timer", 99 * mhz) == Rate(99 * mhz)
  expect rig.board.rate("card") == Rate(99 * mhz) and rig.unmet() == []
}
