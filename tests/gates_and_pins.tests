// Starting, stopping and pinning a device.

import clocktree { Rate, Refusal }
import ./helpers/board { Board, mhz }
import ./helpers/rig { Rig }

// Three stopped devices: one exactly at its limit, one just over it, and one with no clock.
fn stopped_devices() -> Rig {
  var board = Board(24 * mhz)
  board.multiplier("pll", "crystal", (10, 50), (400 * mhz, 1200 * mhz), set_to: 0)
  board.device("timer", "crystal", 24 * mhz, is_running: false)
  board.device("sensor", "crystal", 24 * mhz - 1, is_running: false)
  board.device("gpu", "pll", 1200 * mhz, is_running: false)
  Rig(board)
}

test "a device starts and stops by its gate" {
  var rig = stopped_devices()
  rig.start("timer")
  expect rig.clocks.is_running(rig.device("timer"))
  rig.stop("timer")
  expect not rig.clocks.is_running(rig.device("timer"))
  expect rig.board.writes == ["timer=1", "timer=0"]
}

test "a device isn't started on a clock that's too fast or isn't working" {
  var rig = stopped_devices()
  expect rig.start("sensor") fails Refusal { name: "sensor", reason: :too_fast }
  expect rig.start("gpu") fails Refusal { name: "gpu", reason: :no_source }
  expect rig.board.writes == []
}

test "only the driver that pinned a device can stop it" {
  var rig = stopped_devices()
  rig.start("timer")
  rig.pin("timer")
  expect rig.stop("timer") fails Refusal { name: "timer", reason: :pinned }
  expect rig.stop("timer", driver: "holder") succeeds
}

test "a rate stays pinned until every driver that pinned it lets go" {
  var rig = stopped_devices()
  timer = rig.device("timer")
  for driver in ["ann", "bo", "bo"] { expect rig.clocks.pin(driver, timer) == Rate(24 * mhz) }

  rig.clocks.unpin("bo", timer)
  rig.clocks.unpin("stranger", timer)
  rig.clocks.unpin("ann", rig.device("sensor"))
  expect rig.stop("timer") fails Refusal { reason: :pinned, .. }
  rig.clocks.unpin("ann", timer)
  expect rig.stop("timer") succeeds
}

test "a device with no clock has no rate to pin" {
  var rig = stopped_devices()
  expect rig.pin("gpu") fails Refusal { name: "gpu", reason: :no_source }

  // The refusal leaves no pin behind, to take hold once there is one.
  for target in [480 * mhz, 720 * mhz] { expect rig.set_rate("gpu", target) == Rate(target) }
}
