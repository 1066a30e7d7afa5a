// Requests whose route is behind a switch that a pinned device may keep from moving. A search that
// tried the settings ahead of that switch one at a time would run into the test's time limit.

import clocktree { Rate, Refusal }
import ../helpers/board { Board, mhz }
import ../helpers/chips { add_16_bit_dividers, board_with_pll, timer_on_crystal, with_watchdog }
import ../helpers/rig { Rig }

fn expect_refusals(edit rig: Rig) {
  for (target, tolerance) in [(32_768, 10_000), (1000, 100_000), (10, 500_000)] {
    expect rig.set_rate("timer", target, tolerance) fails Refusal {
      name: "watchdog",
      reason: :pinned,
    }

    expect rig.board.writes == []
  }
}

test "a request is refused at once if the pinned device's spare is slow enough, but not exact" {
  var board = timer_on_crystal()
  board.divider("spare", "crystal", (750, 750), set_to: 750)
  var rig = with_watchdog(board)
  expect_refusals(edit rig)
}

test "a request is met at once if the pinned device's spare is exact" {
  var board = timer_on_crystal()
  board.divider("spare", "crystal", (1, 1), set_to: 1)
  var rig = with_watchdog(board)
  expect rig.set_rate("timer", 1000, tolerance: 100_000) == Rate(1000)
  expect rig.board.rate("watchdog") == Rate(24 * mhz)
}

// Each is too slow, however fast the route runs.
test "a spare that's never exact is passed over, wherever it comes from" {
  var board = timer_on_crystal()
  (from, divisor) = each(("pre", 2), ("pll", 51), ("first", 750), ("second", 750), ("switch", 2))
  board.divider("spare", from, (each(1, divisor), 65_536), set_to: divisor)
  var rig = with_watchdog(board, is_running: each(true, false))
  expect_refusals(edit rig)
}

// What keeps a spare from giving the watchdog its rate.
type Flaw = unslowed | unswitched | unlocked | relocked | too_near

test "a spare that would only be exact if it were prepared is passed over" {
  var board = timer_on_crystal()
  match each(Flaw.all) {
    :unslowed => {
      board.multiplier("spare pll", "crystal", (20, 20), (mhz, 1200 * mhz), set_to: 20)
      board.divider("spare", "spare pll", (1, 64), set_to: 1)
    }
    :unswitched => {
      board.divider("slow", each("crystal", "pll", "second", "switch"), (750, 750), set_to: 750)
      board.switch("spare", ["slow", "crystal"], set_to: 0)
    }
    :unlocked => board.multiplier("spare", "crystal", (1, 1), (mhz, 1200 * mhz), set_to: 0)
    :relocked => board.multiplier("spare", "switch", (1, 1), (1, 1200 * mhz), set_to: 1)
    // It's exact only while the timer is at 24 MHz too.
    :too_near => board.divider("spare", "second", (1, 1), set_to: 1)
  }

  var rig = with_watchdog(board, is_running: each(true, false))
  expect_refusals(edit rig)
}

test "a route whose switch feeds a pinned device through a multiplier is passed over" {
  var board = timer_on_crystal()
  board.multiplier("watchdog pll", "switch", (1, 1), (1, 1200 * mhz), set_to: 1)
  board.device("watchdog", "watchdog pll", 24 * mhz, is_running: each(true, false))
  var rig = Rig(board)
  rig.pin("watchdog")
  expect_refusals(edit rig)
}

test "if only a few settings make a pinned device's spare exact, the search goes straight to them" {
  var board = timer_on_crystal()
  (from, divisor) = each(("pre", 1), ("pll", 25), ("pll", 49), ("first", 1), ("first", 7))
  board.divider("spare", from, (divisor, divisor), set_to: divisor)
  var rig = with_watchdog(board, is_running: each(true, false))
  (target, tolerance) = each((32_771, 10_000), (3001, 100_000))
  expect rig.set_rate("timer", target, tolerance).is_within(target, 1000)
}

test "two pinned devices whose spares are never exact together are found out at once" {
  var board = timer_on_crystal()
  board.divider("spare", "first", (1, 1), set_to: 1)
  board.divider("other spare", "first", (2, 2), set_to: 2)
  board.switch("beeper switch", ["switch", "other spare"], set_to: 0)
  board.device("beeper", "beeper switch", 24 * mhz)
  var rig = with_watchdog(board)
  rig.pin("beeper")
  expect rig.set_rate("timer", 1000, tolerance: 100_000) fails Refusal { reason: :pinned, .. }
}

// The watchdog shares its switch with a beeper, and their spare is at twice their rate.
fn with_beeper(beeper_limit: Int, is_beeper_first: Bool) -> Rig {
  var board = timer_on_crystal()
  board.multiplier("spare pll", "crystal", (2, 2), (mhz, 1200 * mhz), set_to: 2)
  board.divider("spare", "spare pll", (1, 64), set_to: 1)
  board.switch("watchdog switch", ["switch", "spare"], set_to: 0)
  for name in if is_beeper_first { ["beeper", "watchdog"] } else { ["watchdog", "beeper"] } {
    board.device(name, "watchdog switch", if name == "beeper" { beeper_limit } else { 24 * mhz })
  }

  var rig = Rig(board)
  rig.pin("watchdog")
  rig
}

test "a spare that's slowed for a neighbor is still used if that makes it exact" {
  var rig = with_beeper(24 * mhz, is_beeper_first: true)
  expect rig.set_rate("timer", 1000, tolerance: 100_000) == Rate(1000)
}

test "a spare is passed over if it wouldn't be slowed to a pinned rate in time, or far enough" {
  (limit, is_first) = each((24 * mhz, false), (48 * mhz, true))
  var rig = with_beeper(limit, is_first)
  expect_refusals(edit rig)
}

test "a running device whose multiplier is behind the route's switch is found out at once" {
  var board = timer_on_crystal()
  board.multiplier("video pll", "switch", (20, 20), (1, 1200 * mhz), set_to: 20)
  board.divider("slow", "video pll", (48, 48), set_to: 48)

  // Its only spare is too fast for it, or shares its fate.
  board.switch("video switch", ["slow", each("crystal", "video pll")], set_to: 0)
  board.device("video", "video switch", 10 * mhz)
  var rig = Rig(board)
  expect rig.set_rate("timer", 1000, tolerance: 100_000) fails Refusal {
    name: "video",
    reason: :no_source,
  }
}

test "a divider that a pinned device can't leave isn't counted on to make a spare exact" {
  var board = timer_on_crystal()
  board.multiplier("spare", "crystal", (2, 2), (mhz, 1200 * mhz), set_to: 2)
  board.switch("watchdog switch", ["switch", "spare"], set_to: 0)
  board.divider("divider", "watchdog switch", (1, 65_536), set_to: 24_000)
  board.device("beeper", "divider", 1000)
  board.device("watchdog", "divider", 1000)
  var rig = Rig(board)
  rig.pin("watchdog")
  expect_refusals(edit rig)
}

test "a spare that would only be exact once the route's switch had moved isn't counted on" {
  var board = timer_on_crystal()
  board.divider("bus", "switch", (24_000, 24_000), set_to: 24_000)
  board.divider("spare", "switch", (1, 65_536), set_to: 1)
  board.switch("watchdog switch", ["bus", "spare"], set_to: 0)
  board.device("watchdog", "watchdog switch", 1000)
  board.device("beeper", "watchdog switch", 1000, is_running: each(false, true))
  var rig = Rig(board)
  rig.pin("watchdog")
  expect_refusals(edit rig)
}

// A timer at 1 kHz, behind two 16-bit dividers. Its switch has a spare that's slow enough.
fn timer_with_spare() -> Board {
  var board = board_with_pll()
  add_16_bit_dividers(edit board, "pll", set_to: (600, 1000))
  board.divider("spare", "crystal", (1, 65_536), set_to: 24_000)
  board.switch("switch", ["second", "spare"], set_to: 0)
  board.device("timer", "switch", mhz)
  board
}

test "a request for a device that another driver has pinned is refused at once" {
  var rig = Rig(timer_with_spare())
  rig.pin("timer")
  expect rig.set_rate("timer", 100, tolerance: 100_000) fails Refusal {
    name: "timer",
    reason: :pinned,
  }
}

test "a pin rules out a route at once, whichever device has it and wherever its spare comes from" {
  var board = timer_with_spare()
  spare_input = each("crystal", "pre", "pll", "first")
  board.divider("other spare", spare_input, (1, 65_536), set_to: 65_536)
  board.switch("lower switch", ["switch", "other spare"], set_to: each(0, 1))
  board.device("counter", "lower switch", mhz)
  board.divider("last", "lower switch", (1, 4), set_to: 1)
  board.device("beeper", "last", mhz)
  var rig = Rig(board)
  pinned = each("counter", "beeper")
  rig.pin(pinned)
  expect rig.set_rate("beeper", 20_000, tolerance: 100_000) fails Refusal {
    name: pinned,
    reason: :pinned,
  }
}
