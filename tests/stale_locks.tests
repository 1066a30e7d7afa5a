// A multiplier that still reports a lock at the start, though the one that feeds it is off.

import clocktree { Chip, Rate, Refusal }
import ./helpers/board { Board, mhz }
import ./helpers/rig { Rig }

const band = (400 * mhz, 1200 * mhz)

fn video_behind_ref(ref_holds: Int) -> Rig {
  var board = Board(24 * mhz)
  board.multiplier("ref", "crystal", (16, 200), band, set_to: ref_holds)
  board.is_locked[board.find("ref")] = false
  board.divider("mid", "ref", (1, 64), set_to: 25)
  board.multiplier("video", "mid", (16, 100), band, set_to: 25)
  board.divider("uart divider", "crystal", (1, 256), set_to: 1)
  board.device("uart", "uart divider", 48 * mhz)
  board.device("display", "video", 1200 * mhz, is_running: false)
  board.device("adc", "crystal", 24 * mhz, is_running: false)
  Rig(board)
}

test "a request that doesn't use a multiplier with a stale lock leaves it and its input alone" {
  var rig = video_behind_ref(ref_holds: each(0, 200, 25))
  if each(true, false) { rig.board.jammed = ["ref"] }
  waits_at_attach = Chip.wait_for_lock.calls.size
  expect rig.set_rate("uart", 12 * mhz) == Rate(12 * mhz)
  expect rig.board.writes == ["uart divider=2"]
  expect Chip.wait_for_lock.calls.size == waits_at_attach
}

test "a device behind a stale lock has no clock, until its own request locks both multipliers" {
  var rig = video_behind_ref(ref_holds: each(0, 200, 25))
  expect rig.set_rate("uart", 12 * mhz) == Rate(12 * mhz)
  expect rig.start("display") fails Refusal { name: "display", reason: :no_source }
  expect rig.set_rate("display", 600 * mhz) == Rate(600 * mhz)
  expect rig.start("display") succeeds
}

test "a chip is refused if a running device is on a stale lock" {
  wide_band = (400 * mhz, 2400 * mhz)
  var board = Board(24 * mhz)
  board.multiplier("ref", "crystal", (16, 100), wide_band, set_to: 0)
  board.divider("mid", "ref", (1, 64), set_to: 25)
  board.multiplier("video", "mid", (16, 100), wide_band, set_to: 25)
  board.device("display", "video", 1200 * mhz)
  expect board.attach() fails Refusal { name: "display", reason: :no_source }
  expect board.writes == []
}
