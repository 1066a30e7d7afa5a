// Which rates a device can be given, when no other device is in the way.

import clocktree { Rate, Refusal }
import ./helpers/board { Board, mhz }
import ./helpers/rig { Rig }

// A stopped codec that has a multiplier to itself, and can also take the crystal.
fn lone_codec() -> Rig {
  var board = Board(24 * mhz)
  board.divider("pre", "crystal", (1, 25), set_to: 1)
  board.multiplier("pll", "pre", (16, 400), (300 * mhz, 800 * mhz), set_to: 25)
  board.switch("switch", ["crystal", "pll"], set_to: 0)
  board.divider("post", "switch", (1, 64), set_to: 2)
  board.device("codec", "post", 800 * mhz, is_running: false)
  Rig(board)
}

test "an exact rate is found through every kind of part" {
  var rig = lone_codec()
  expect rig.set_rate("codec", 12_288_000) == Rate(12_288_000)
  expect rig.board.writes == ["pre=5", "pll=64", "switch=1", "post=25"]
}

test "the nearest rate is returned as an exact fraction" {
  var board = Board(100 * mhz)
  board.divider("divider", "crystal", (1, 8), set_to: 1)
  board.device("uart", "divider", 100 * mhz)
  var rig = Rig(board)
  expect rig.set_rate("uart", 30 * mhz, tolerance: 500_000) == Rate(100 * mhz, 3)
  expect rig.set_rate("uart", 29 * mhz, tolerance: 500_000) == Rate(25 * mhz)
}

test "a multiplier is only set inside its band" {
  var rig = lone_codec()
  expect rig.set_rate("codec", 792 * mhz) == Rate(792 * mhz)
  expect rig.set_rate("codec", 816 * mhz) fails Refusal { name: "codec", reason: :out_of_reach }
  expect rig.board.writes == []
}

test "a device that's straight on the crystal has just that rate" {
  var board = Board(32_768)
  board.device("watch", "crystal", 32_768)
  var rig = Rig(board)
  expect rig.set_rate("watch", 32_769, tolerance: 31) == Rate(32_768)
  expect rig.set_rate("watch", 32_769, tolerance: 30) fails Refusal { reason: :out_of_reach, .. }
}

test "the widest registers and the extreme targets overflow nothing" {
  terahertz = 1_000_000 * mhz
  var board = Board(1000 * mhz)
  board.multiplier("pll", "crystal", (1, 0xffff_ffff), (1, terahertz), set_to: 1)
  board.divider("fine", "pll", (1, 0xffff_ffff), set_to: 0xffff_ffff)
  board.divider("coarse", "fine", (1, 1 << 30), set_to: 1 << 30)
  board.device("probe", "coarse", terahertz, is_running: false)
  var rig = Rig(board)
  (target, tolerance) = each((1, 0), (1, 1_000_000), (terahertz, 0), (terahertz - 1, 1_000_000))
  expect rig.set_rate("probe", target, tolerance) == Rate(if target == 1 { 1 } else { terahertz })
}

test "a multiplier that was found locked outside its band can stay as it is" {
  var board = Board(24 * mhz)
  board.multiplier("pll", "crystal", (10, 50), (400 * mhz, 1200 * mhz), set_to: 16)
  board.divider("divider", "pll", (4, 8), set_to: 4)
  board.device("card", "divider", 100 * mhz)
  var rig = Rig(board)
  expect rig.set_rate("card", 96 * mhz) == Rate(96 * mhz)
  expect rig.board.writes == []
  expect rig.set_rate("card", 48 * mhz) == Rate(48 * mhz)
  expect rig.board.writes == ["divider=8"]
}
