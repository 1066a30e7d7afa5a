// Kept devices whose own parts are more than a switch and a divider.

import clocktree { Rate, Refusal }
import ./helpers/board { Board, mhz }
import ./helpers/rig { Rig }

// A bus at 600 MHz, whose divider the dma's requests change.
fn bus() -> Board {
  var board = Board(1200 * mhz)
  board.divider("bus", "crystal", (1, 64), set_to: 2)
  board
}

fn with_dma(take board: Board) -> Rig {
  board.device("dma", "bus", 1200 * mhz)
  Rig(board)
}

test "an idle divider is set before the switch that would be too fast without it" {
  var board = bus()
  board.divider("spare", "crystal", (1, 16), set_to: 1)
  board.switch("switch", ["bus", "spare"], set_to: 0)
  board.device("card", "switch", 600 * mhz)
  var rig = with_dma(board)
  _ = rig.keep("card", 600 * mhz)
  _ = rig.set_rate("dma", 400 * mhz)
  expect rig.board.writes == ["bus=3", "spare=2", "switch=1"]
}

test "the later of two switches goes first, if the earlier one would make the device too fast" {
  var board = bus()
  board.switch("first", ["bus", "crystal"], set_to: 0)
  board.divider("half", "first", (2, 2), set_to: 2)
  board.switch("second", ["first", "half"], set_to: 0)
  board.device("card", "second", 600 * mhz)
  var rig = with_dma(board)
  _ = rig.keep("card", 600 * mhz)
  _ = rig.set_rate("dma", 400 * mhz)
  expect rig.board.writes == ["bus=3", "second=1", "first=1"]
}

test "a device is parked while a divider that feeds its multiplier is retuned" {
  var board = bus()
  board.divider("slow", "crystal", (24, 24), set_to: 24)
  board.divider("pre", "bus", (1, 16), set_to: 1)
  board.multiplier("pll", "pre", (7, 7), (mhz, 10_000 * mhz), set_to: 7)
  board.divider("post", "pll", (50, 50), set_to: 50)
  board.switch("switch", ["slow", "pre", "post"], set_to: 2)
  board.device("card", "switch", 100 * mhz)
  var rig = with_dma(board)
  expect rig.keep("card", 84 * mhz, 100_000) == Rate(84 * mhz)
  _ = rig.set_rate("dma", 400 * mhz)
  expect rig.board.writes.last_items(3) == ["switch=0", "pre=5", "switch=1"]
  expect rig.board.rate("card") == Rate(80 * mhz)
}

test "two 16-bit dividers are brought to the nearest rate" {
  var board = bus()
  board.divider("first", "bus", (1, 65_536), set_to: 1)
  board.divider("second", "first", (1, 65_536), set_to: 1)
  board.device("timer", "second", 600 * mhz)
  var rig = with_dma(board)
  expect rig.keep("timer", 1, 1000) == Rate(1)
  _ = rig.set_rate("dma", 109_090_909, 1)

  // The ideal divisor is 109,090,909 1/11, but no two settings give the whole number nearest that.
  expect rig.board.rate("timer") == Rate(1200 * mhz, 11 * 109_090_910)
}

test "a kept device isn't left on a spare for the sake of a stopped one that shares its switch" {
  var board = Board(24 * mhz)
  board.multiplier("pll", "crystal", (10, 50), (400 * mhz, 1200 * mhz), set_to: 25)
  board.switch("switch", ["crystal", "pll"], set_to: 1)
  board.divider("divider", "switch", (1, 8), set_to: 2)
  board.device("cpu", "pll", 1200 * mhz, is_running: false)
  board.device("camera", "switch", 600 * mhz, is_running: false)
  board.device("card", "divider", 300 * mhz, is_running: false)
  var rig = Rig(board)
  _ = rig.keep("card", 300 * mhz)

  if each(true, false) {
    expect rig.set_rate("cpu", 1200 * mhz) == Rate(1200 * mhz)
    expect rig.unmet() == []
  } else {
    // Both are still parked for the lock.
    rig.board.jammed = ["pll"]
    expect rig.set_rate("cpu", 1200 * mhz) fails Refusal { reason: :no_lock, .. }
    expect rig.start("camera") succeeds
    expect rig.start("card") succeeds
  }
}

test "a divider that a switch could pass to another device isn't retuned for a kept one" {
  (debug_input, last_cache_rate) = each(("debug switch", 400 * mhz), ("crystal", 600 * mhz))
  var board = Board(24 * mhz)
  board.multiplier("pll", "crystal", (16, 100), (400 * mhz, 2400 * mhz), set_to: 50)
  board.switch("switch", ["crystal", "pll"], set_to: 1)
  board.divider("cpu divider", "switch", (1, 8), set_to: 1)
  board.device("cpu", "cpu divider", 1800 * mhz)
  board.divider("cache divider", "switch", (1, 8), set_to: 2)
  board.device("cache", "cache divider", 600 * mhz)
  if debug_input != "crystal" {
    board.switch(debug_input, ["crystal", "cache divider"], set_to: 0)
  }

  board.device("debug", debug_input, 1800 * mhz, is_running: false)
  var rig = Rig(board)
  _ = rig.keep("cache", 600 * mhz, 350_000)
  expect rig.set_rate("cpu", 408 * mhz) == Rate(408 * mhz)
  expect rig.board.rate("cache") == Rate(408 * mhz)
  expect rig.set_rate("cpu", 1200 * mhz) == Rate(1200 * mhz)
  expect rig.board.rate("cache") == Rate(last_cache_rate)
}

// The card's spare is the idle device's switch, which only gives 48 MHz once that has been parked.
fn kept_card_beside_idle_device() -> Rig {
  var board = Board(48 * mhz)
  board.multiplier("pll", "crystal", (1, 3), (1, 1000 * mhz), set_to: 1)
  board.switch("idle switch", ["crystal", "pll"], set_to: 1)
  board.switch("cpu switch", ["pll", "crystal"], set_to: 0)
  board.switch("card switch", ["cpu switch", "idle switch"], set_to: 0)
  board.device("card", "card switch", 248 * mhz, is_running: false)
  board.device("idle", "idle switch", 48 * mhz, is_running: false)
  board.device("cpu", "cpu switch", 248 * mhz)
  var rig = Rig(board)
  _ = rig.keep("card", 48 * mhz, 125_000)
  rig
}

test "a kept device is put right from what a stopped one's parking leaves" {
  var rig = kept_card_beside_idle_device()
  expect rig.set_rate("cpu", 144 * mhz) == Rate(144 * mhz)
  expect rig.board.rate("card") == Rate(48 * mhz)

  // With this limit it couldn't be started, so it isn't parked.
  rig = kept_card_beside_idle_device()
  rig.set_limit("idle", 47 * mhz)
  expect rig.set_rate("cpu", 144 * mhz) fails Refusal { name: "card", reason: :kept }
  expect rig.board.writes == []
}
