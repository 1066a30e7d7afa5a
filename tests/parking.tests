// Running and pinned devices that are moved to a spare source, so that a write can't harm them.

import clocktree { Rate, Refusal }
import ./helpers/board { Board, mhz }
import ./helpers/rig { Rig }

const band = (400 * mhz, 1200 * mhz)

// A processor at 600 MHz, which can be switched to the crystal.
fn processor() -> Board {
  var board = Board(24 * mhz)
  board.multiplier("pll", "crystal", (10, 50), band, set_to: 25)
  board.switch("cpu switch", ["crystal", "pll"], set_to: 1)
  board.device("cpu", "cpu switch", 1200 * mhz)
  board
}

test "a branch is parked while its multiplier locks" {
  var rig = Rig(processor())
  expect rig.set_rate("cpu", 960 * mhz) == Rate(960 * mhz)
  expect rig.board.writes == ["cpu switch=0", "pll=40", "cpu switch=1"]
}

test "if a multiplier fails to lock, its branch stays parked, and a later request can try again" {
  var rig = Rig(processor())
  rig.board.jammed = ["pll"]
  expect rig.set_rate("cpu", 960 * mhz) fails Refusal { name: "pll", reason: :no_lock }
  expect rig.board.writes == ["cpu switch=0", "pll=40"]
  expect rig.clocks.rate(rig.device("cpu")) == Rate(24 * mhz)

  rig.board.jammed = []
  expect rig.set_rate("cpu", 960 * mhz) == Rate(960 * mhz)
  expect rig.board.writes == ["pll=40", "cpu switch=1"]
}

test "a running device with no spare source prevents a relock" {
  var board = processor()
  board.device("memory", "pll", 1200 * mhz)
  var rig = Rig(board)
  expect rig.set_rate("cpu", 960 * mhz) fails Refusal { name: "memory", reason: :no_source }
  expect rig.board.writes == []
  rig.stop("memory")
  expect rig.set_rate("cpu", 960 * mhz) == Rate(960 * mhz)
}

test "a stopped device can't be started on a multiplier that failed to lock" {
  var board = processor()
  board.device("memory", "pll", 1200 * mhz, is_running: false)
  board.jammed = ["pll"]
  var rig = Rig(board)
  expect rig.set_rate("cpu", 960 * mhz) fails Refusal { reason: :no_lock, .. }
  expect rig.start("memory") fails Refusal { name: "memory", reason: :no_source }
}

test "a pin whose device would have lost its clock to a failed lock still holds its rate" {
  var board = processor()
  board.device("memory", "pll", 1200 * mhz, is_running: false)
  board.jammed = ["pll"]
  var rig = Rig(board)
  _ = rig.clocks.pin("ram", rig.device("memory"))
  expect rig.set_rate("memory", 960 * mhz, driver: "ram") fails Refusal {
    name: "memory",
    reason: :no_source,
  }

  rig.board.jammed = []
  expect rig.set_rate("cpu", 720 * mhz) fails Refusal { name: "memory", reason: :pinned }
}

// Adds a UART at 600 MHz / 25, with a second multiplier as its spare.
fn with_uart(take board: Board, spare_factor: Int, spare_divisor: Int) -> Board {
  board.multiplier("spare", "crystal", (10, 50), band, set_to: spare_factor)
  board.divider("from pll", "pll", (1, 64), set_to: 25)
  board.divider("from spare", "spare", (1, 64), set_to: spare_divisor)
  board.switch("uart switch", ["from pll", "from spare"], set_to: 0)
  board.device("uart", "uart switch", 48 * mhz)
  board
}

test "a spare that's too fast is divided down first" {
  var rig = Rig(with_uart(processor(), 20, 1))
  _ = rig.set_rate("cpu", 960 * mhz)
  expect rig.board.writes[..4] == ["cpu switch=0", "from spare=10", "uart switch=1", "pll=40"]
}

test "a multiplier that isn't locked is no spare" {
  var rig = Rig(with_uart(processor(), 0, 20))
  expect rig.set_rate("cpu", 960 * mhz) fails Refusal { name: "uart", reason: :no_source }
}

test "a pinned device is parked on a spare of exactly its rate" {
  var rig = Rig(with_uart(processor(), 20, 20))
  rig.pin("uart")
  expect rig.set_rate("cpu", 960 * mhz) == Rate(960 * mhz)
  expect rig.board.rate("uart") == Rate(24 * mhz)
}

test "a pinned device is never parked on a spare that's only close to its rate" {
  var rig = Rig(with_uart(processor(), 49, 50))
  rig.pin("uart")
  expect rig.set_rate("cpu", 960 * mhz) fails Refusal { name: "uart", reason: :pinned }
}

test "a device can be parked on the divider in front of its multiplier while that's changed" {
  var board = Board(24 * mhz)
  board.divider("pre", "crystal", (1, 4), set_to: 1)
  board.multiplier("pll", "pre", (10, 200), band, set_to: 25)
  board.switch("bypass", ["pll", "pre"], set_to: 0)
  board.device("cpu", "bypass", 1200 * mhz)
  var rig = Rig(board)
  expect rig.set_rate("cpu", 606 * mhz) == Rate(606 * mhz)
  expect rig.board.writes == ["bypass=1", "pre=4", "pll=101", "bypass=0"]
}

test "a divisor that makes the only spare too fast doesn't rule out a higher one" {
  var board = Board(48)
  board.divider("pre", "crystal", (2, 6), set_to: 6)
  board.multiplier("pll", "pre", (2, 2), (9, 171), set_to: 2)
  board.switch("bypass", ["pll", "pre"], set_to: 0)
  board.device("sensor", "bypass", 16)
  board.divider("post", "pre", (4, 12), set_to: 4)
  board.device("timer", "post", 100)
  var rig = Rig(board)
  expect rig.set_rate("timer", 4) == Rate(4)
  expect rig.board.writes == ["bypass=1", "pre=3", "pll=2"]
}

test "a multiplier's branches are parked when the one that feeds it relocks" {
  var board = processor()
  board.divider("link", "pll", (25, 25), set_to: 25)
  board.multiplier("video pll", "link", (10, 50), band, set_to: 20)
  board.switch("video switch", ["video pll", "crystal"], set_to: 0)
  board.device("video", "video switch", 1200 * mhz)
  var rig = Rig(board)
  _ = rig.set_rate("cpu", 960 * mhz)
  expect rig.board.writes[..3] == ["cpu switch=0", "video switch=1", "pll=40"]
}

test "an unlocked multiplier is a spare for a route that locks it" {
  var board = Board(120)
  board.multiplier("pll", "crystal", (2, 2), (1, 1000), set_to: 0)
  board.divider("slow", "pll", (24, 24), set_to: 24)
  board.switch("switch", ["crystal", "pll"], set_to: 0)
  board.divider("divider", "switch", (1, 12), set_to: 12)
  board.device("timer", "divider", 1000)
  board.switch("watchdog switch", ["divider", "slow"], set_to: 0)
  board.device("watchdog", "watchdog switch", 10)
  var rig = Rig(board)
  expect rig.set_rate("timer", 60) == Rate(60)
  expect rig.board.writes == ["pll=2", "watchdog switch=1", "switch=1", "divider=4"]
}
