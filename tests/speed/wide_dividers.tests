// Requests with billions of settings to choose from. A search that tried those settings one at a
// time would run into the test's time limit.

import clocktree { Rate, Refusal }
import ../helpers/board { Board, mhz }
import ../helpers/chips { long_division, timer_on_crystal }
import ../helpers/rig { Rig }

test "a rate is found among billions of settings" {
  var rig = long_division()
  expect rig.set_rate("timer", 7) == Rate(7)
  expect rig.set_rate("timer", 32_771, tolerance: 1).is_within(32_771, 1)
  expect rig.set_rate("timer", 32_771) fails Refusal { reason: :out_of_reach, .. }
}

// A timer and a watchdog that run on the crystal, while their multiplier and its dividers are idle.
test "a route that's behind a shared switch isn't searched a setting at a time" {
  var board = timer_on_crystal()
  board.device("watchdog", "switch", 24 * mhz)
  var rig = Rig(board)
  expect rig.set_rate("timer", 10, tolerance: 500_000) == Rate(10)
}

// Whatever a route is bound to cost, such as a switch that has to move or a multiplier that has to
// lock, a search that has found an exact rate mustn't go on through the settings ahead of that.
test "a wide tolerance is quick, wherever the switch and the multiplier are" {
  var order: List<Str> = ["first", "second"]
  order.insert(each(0..=2), "pll")
  order.insert(each(0..=3), "switch")
  factor = each(0, 1)

  var board = Board(24 * mhz), from: Str = "crystal"
  for name in order {
    match name {
      "pll" => board.multiplier(name, from, (1, 20_000), (1, 1200 * mhz), set_to: factor)
      "switch" => board.switch(name, ["crystal", from], set_to: 0)
      else => board.divider(name, from, (1, 65_536), set_to: 1)
    }

    from = name
  }

  board.device("timer", from, 1200 * mhz, is_running: false)
  board.device("watchdog", "switch", 1200 * mhz, is_running: each(true, false))
  var rig = Rig(board)
  expect rig.set_rate("timer", 10, tolerance: 500_000) == Rate(10)
}
