// Devices with two switches in a row, whose nearest spare doesn't last until the lock.

import clocktree { Rate, Refusal }
import ./helpers/board { Board, mhz }
import ./helpers/rig { Rig }

const band = (400 * mhz, 2400 * mhz)

// Parking the cpu unlocks the card's multiplier, and the card's nearest spare is the cpu's.
fn card_behind_cpu(is_card_first: Bool) -> Rig {
  var board = Board(24 * mhz)
  board.multiplier("pll", "crystal", (16, 100), band, set_to: 25)
  board.switch("cpu switch", ["crystal", "pll"], set_to: 1)
  board.divider("ref", "cpu switch", (1, 64), set_to: 25)
  board.multiplier("io pll", "ref", (16, 100), band, set_to: 20)
  board.switch("bypass", ["crystal", "io pll"], set_to: 1)
  board.switch("card switch", ["bypass", "pll"], set_to: 0)
  board.divider("card divider", "card switch", (1, 64), set_to: 10)
  if is_card_first { board.device("card", "card divider", 100 * mhz) }
  board.device("cpu", "cpu switch", 1200 * mhz)
  if not is_card_first { board.device("card", "card divider", 100 * mhz) }
  Rig(board)
}

test "a running device ends up parked on the spare that outlasts the relock" {
  var rig = card_behind_cpu(is_card_first: each(false, true))
  target = each(1200, 408, 792) * mhz
  expect rig.set_rate("cpu", target) == Rate(target)
  expect rig.board.rate("card") == Rate(48 * mhz)
}

test "a stopped device can be started on the spare that outlasts a failed lock" {
  var rig = card_behind_cpu(is_card_first: each(false, true))
  rig.stop("card")
  rig.board.jammed = ["pll"]
  expect rig.set_rate("cpu", 1200 * mhz) fails Refusal { name: "pll", reason: :no_lock }
  expect rig.board.rate("cpu") == Rate(24 * mhz) and rig.board.rate("card") == Rate(2_400_000)
  expect rig.start("card") succeeds
}

// The adc's nearest spare is the multiplier's own input, which has to be too fast for it at the
// lock.
fn adc_beside_pll() -> Rig {
  var board = Board(24 * mhz)
  board.divider("ref", "crystal", (1, 2), set_to: 1)
  board.divider("pre", "ref", (1, 2), set_to: 2)
  board.multiplier("pll", "pre", (16, 50), band, set_to: 50)
  board.switch("cpu switch", ["crystal", "pll"], set_to: 1)
  board.switch("far switch", ["crystal", "pll"], set_to: 1)
  board.divider("adc divider", "far switch", (1, 64), set_to: 60)
  board.switch("near switch", ["adc divider", "pre"], set_to: 0)
  board.device("cpu", "cpu switch", 1200 * mhz)
  board.device("adc", "near switch", 12 * mhz, is_running: false)
  Rig(board)
}

test "a stopped device isn't left on a spare that's sped up for the lock" {
  var rig = adc_beside_pll()
  rig.board.jammed = ["pll"]
  expect rig.set_rate("cpu", 1200 * mhz) fails Refusal { name: "pll", reason: :no_lock }
  expect rig.board.rate("cpu") == Rate(24 * mhz)
  expect rig.start("adc") succeeds
}

test "a stopped device whose spare is sped up for the lock can be started after a good lock" {
  var rig = adc_beside_pll()
  expect rig.set_rate("cpu", 1200 * mhz) == Rate(1200 * mhz)
  expect rig.start("adc") succeeds
}

// The card's spare is the cpu's switch, which is only of use once the cpu has been parked.
fn card_with_cpu_as_spare(names: [Str]) -> Rig {
  var board = Board(24 * mhz)
  board.multiplier("pll", "crystal", (16, 100), band, set_to: 25)
  board.switch("cpu switch", ["crystal", "pll"], set_to: 1)
  board.switch("card switch", ["cpu switch", "pll"], set_to: 1)
  for name in names { board.device(name, "{name} switch", 1200 * mhz) }
  Rig(board)
}

test "the order in which the devices were added can decide a request" {
  var rig = card_with_cpu_as_spare(["cpu", "card"])
  expect rig.set_rate("cpu", 1200 * mhz) == Rate(1200 * mhz)
  expect rig.board.rate("card") == Rate(1200 * mhz)

  rig = card_with_cpu_as_spare(["card", "cpu"])
  expect rig.set_rate("cpu", 1200 * mhz) fails Refusal { name: "card", reason: :no_source }
  expect rig.board.writes == []
}
