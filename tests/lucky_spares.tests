// Pinned devices whose spare only gives their exact rate because of what's done for a neighbor. The
// search has to find those settings, though nothing aims at them.

import clocktree { Rate }
import ./helpers/board { Board, mhz }
import ./helpers/chips { timer_on_crystal, with_watchdog }
import ./helpers/rig { Rig }

test "a spare counts if it's only made exact by settings that are too fast for a neighbor" {
  var board = Board(120)
  board.divider("slow", "crystal", (12, 12), set_to: 12)
  board.divider("divider", "crystal", (1, 24), set_to: 1)
  board.switch("switch", ["slow", "divider"], set_to: 0)
  board.device("timer", "switch", 120)
  board.divider("fast", "crystal", (1, 12), set_to: 1)
  board.switch("beeper switch", ["switch", "fast"], set_to: 0)
  board.device("beeper", "beeper switch", 20)
  board.divider("spare", "fast", (2, 2), set_to: 2)
  var rig = with_watchdog(board)
  expect rig.set_rate("timer", 20, tolerance: 250_000) == Rate(24)
}

test "a spare counts if it's only made exact by settings that have a neighbor parked" {
  var board = timer_on_crystal()
  board.switch("spare", ["pll", "crystal"], set_to: 0)
  board.device("cpu", "spare", 1200 * mhz)
  var rig = with_watchdog(board)
  expect rig.set_rate("timer", 1000, tolerance: 100_000) == Rate(1000)
}

test "a spare counts if it's exact under a lower shared divisor, which has a neighbor parked" {
  var board = Board(24)
  board.divider("bus", "crystal", (1, 6), set_to: 3)
  board.divider("timer divider", "bus", (1, 2), set_to: 1)
  board.divider("spare", "crystal", (1, 8), set_to: 2)
  board.switch("beeper switch", ["bus", "spare"], set_to: 0)
  board.device("timer", "timer divider", 48)
  board.device("beeper", "beeper switch", 10)
  board.switch("watchdog switch", ["bus", "spare"], set_to: 0)
  board.device("watchdog", "watchdog switch", 8)
  var rig = Rig(board)
  rig.pin("watchdog")
  expect rig.set_rate("timer", 6) == Rate(6)
}

test "a higher shared divisor is tried if parking a neighbor would spoil a pinned device's spare" {
  var board = Board(24)
  board.divider("bus", "crystal", (1, 6), set_to: 4)
  board.divider("timer divider", "bus", (1, 3), set_to: 1)
  board.divider("fast", "crystal", (1, 8), set_to: 2)
  board.divider("spare", "fast", (2, 2), set_to: 2)
  board.switch("beeper switch", ["bus", "fast"], set_to: 0)
  board.device("timer", "timer divider", 48)
  board.device("beeper", "beeper switch", 6)
  board.switch("watchdog switch", ["bus", "spare"], set_to: 0)
  board.device("watchdog", "watchdog switch", 8)
  var rig = Rig(board)
  rig.pin("watchdog")
  expect rig.set_rate("timer", 4) == Rate(4)
}
