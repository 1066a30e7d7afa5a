// Where the other devices end up, once a request is done.

import clocktree { Rate, Refusal }
import ./helpers/board { Board, mhz }
import ./helpers/rig { Rig }

const band = (400 * mhz, 1200 * mhz)

// A processor at 600 MHz and a bus at a sixth of that. Each can be parked on the crystal.
fn processor_and_bus(bus_limit: Int) -> Board {
  var board = Board(24 * mhz)
  board.multiplier("pll", "crystal", (10, 50), band, set_to: 25)
  board.switch("cpu switch", ["crystal", "pll"], set_to: 1)
  board.device("cpu", "cpu switch", 1200 * mhz)
  board.switch("bus switch", ["crystal", "pll"], set_to: 1)
  board.divider("bus divider", "bus switch", (1, 12), set_to: 6)
  board.device("bus", "bus divider", bus_limit)
  board
}

test "a parked neighbor comes back at its old rate, if its divider can give that" {
  var rig = Rig(processor_and_bus(100 * mhz))
  _ = rig.set_rate("cpu", 1200 * mhz)
  expect rig.board.writes
    == ["cpu switch=0", "bus switch=0", "pll=50", "cpu switch=1", "bus divider=12", "bus switch=1"]

  expect rig.board.rate("bus") == Rate(100 * mhz)
  _ = rig.set_rate("cpu", 600 * mhz)
  expect rig.board.rate("bus") == Rate(100 * mhz)
}

test "a parked neighbor that can't have its old rate comes back near it, and within its limit" {
  (limit, divisor) = each((200 * mhz, 7), (100 * mhz, 8))
  var rig = Rig(processor_and_bus(limit))
  _ = rig.set_rate("cpu", 720 * mhz)
  expect rig.board.rate("bus") == Rate(720 * mhz, divisor)
}

test "a neighbor stays parked if its old source has become too fast for it" {
  var board = processor_and_bus(100 * mhz)
  board.switch("cache switch", ["crystal", "pll"], set_to: 1)
  board.device("cache", "cache switch", 600 * mhz)
  var rig = Rig(board)
  _ = rig.set_rate("cpu", 720 * mhz)
  expect rig.board.rate("cache") == Rate(24 * mhz)
}

test "a neighbor that a failed lock left on a switch of its own isn't brought back by a good one" {
  var rig = Rig(processor_and_bus(100 * mhz))
  rig.board.jammed = ["pll"]
  expect rig.set_rate("cpu", 1200 * mhz) fails Refusal { name: "pll", reason: :no_lock }
  rig.board.jammed = []
  _ = rig.set_rate("cpu", 600 * mhz)
  expect rig.board.rate("bus") == Rate(4 * mhz)
  _ = rig.set_rate("bus", 100 * mhz)
  expect rig.board.writes == ["bus switch=1"]
}

test "a stopped neighbor's divider is retuned toward its old rate" {
  var rig = Rig(processor_and_bus(100 * mhz))
  rig.stop("bus")
  _ = rig.set_rate("cpu", 1200 * mhz)
  expect rig.board.rate("bus") == Rate(100 * mhz)
}

fn with_video(take board: Board) -> Board {
  board.divider("link", "pll", (25, 25), set_to: 25)
  board.multiplier("video pll", "link", (10, 50), band, set_to: 20)
  board.switch("video switch", ["video pll", "crystal"], set_to: 0)
  board.device("video", "video switch", 1200 * mhz)
  board
}

test "a multiplier that lost its lock along the way is locked again" {
  var rig = Rig(with_video(processor_and_bus(100 * mhz)))
  _ = rig.set_rate("cpu", 1200 * mhz)
  expect rig.board.writes.last_items(2) == ["video pll=10", "video switch=0"]
  expect rig.board.rate("video") == Rate(480 * mhz)
}

test "a neighbor's multiplier that fails to relock is named, and its branch stays parked" {
  var rig = Rig(with_video(processor_and_bus(100 * mhz)))
  rig.board.jammed = ["video pll"]
  expect rig.set_rate("cpu", 1200 * mhz) fails Refusal { name: "video pll", reason: :no_lock }
  expect rig.board.rate("video") == Rate(24 * mhz)
}

// A UART at 24 MHz, whose spare is a divider that an Ethernet port runs on, at 480 MHz.
fn with_shared_spare(take board: Board, uart_limit: Int) -> Board {
  board.multiplier("spare pll", "crystal", (10, 50), band, set_to: 20)
  board.divider("spare", "spare pll", (1, 64), set_to: 1)
  board.device("ethernet", "spare", 480 * mhz)
  board.divider("from pll", "pll", (1, 64), set_to: 25)
  board.switch("uart switch", ["from pll", "spare"], set_to: 0)
  board.device("uart", "uart switch", uart_limit)
  board
}

// At the lower limit, the slowed spare happens to give the UART exactly its old rate.
test "a spare that was slowed for a neighbor is sped up again once that has left it" {
  var rig = Rig(with_shared_spare(processor_and_bus(100 * mhz), each(48, 24) * mhz))
  _ = rig.set_rate("cpu", 960 * mhz)
  expect rig.board.rate("uart") == Rate(24 * mhz)
  expect rig.board.rate("ethernet") == Rate(480 * mhz)
}

test "a spare that only a parked neighbor runs on isn't retuned under it" {
  var board = Board(36 * mhz)
  board.divider("bus", "crystal", (1, 2), set_to: 2)
  board.device("dma", "bus", 36 * mhz)
  board.divider("spare", "bus", (2, 4), set_to: 2)
  board.switch("switch", ["bus", "spare"], set_to: 0)
  board.device("flash", "switch", 18 * mhz)
  var rig = Rig(board)
  _ = rig.set_rate("dma", 36 * mhz)
  expect rig.board.rate("flash") == Rate(18 * mhz)
}

test "a neighbor stays on a spare that gives its old rate once another has left it" {
  var board = processor_and_bus(100 * mhz)
  board.multiplier("spare pll", "crystal", (10, 50), band, set_to: 25)
  board.divider("spare", "spare pll", (1, 64), set_to: 1)
  board.device("ethernet", "spare", 600 * mhz)
  board.switch("gpu switch", ["pll", "spare"], set_to: 0)
  board.device("gpu", "gpu switch", 1200 * mhz)
  board.divider("from pll", "pll", (1, 64), set_to: 25)
  board.switch("uart switch", ["from pll", "spare"], set_to: 0)
  board.device("uart", "uart switch", 48 * mhz)
  var rig = Rig(board)
  _ = rig.set_rate("cpu", 960 * mhz)
  expect rig.board.rate("gpu") == Rate(600 * mhz) and rig.board.rate("ethernet") == Rate(600 * mhz)
}

test "a spare stays slowed for as long as a neighbor stays parked on it" {
  var board = Board(24 * mhz)
  board.divider("uart divider", "crystal", (1, 8), set_to: 1)
  board.device("uart", "uart divider", 24 * mhz)
  board.divider("timer divider", "crystal", (1, 8), set_to: 8)
  board.device("timer", "timer divider", 24 * mhz)
  board.switch("adc switch", ["timer divider", "uart divider"], set_to: 0)
  board.device("adc", "adc switch", 3 * mhz)
  var rig = Rig(board)
  expect rig.set_rate("timer", 6 * mhz) == Rate(6 * mhz)
  expect rig.board.writes == ["uart divider=8", "adc switch=1", "timer divider=4"]
  expect rig.set_rate("timer", 3 * mhz) == Rate(3 * mhz)
  expect rig.board.writes == ["timer divider=8"]
  expect rig.board.rate("uart") == Rate(3 * mhz) and rig.board.rate("adc") == Rate(3 * mhz)
}

test "the asker has its new rate already if it's a neighbor's multiplier that fails to lock" {
  wide_band = (400 * mhz, 2400 * mhz)
  var board = Board(24 * mhz)
  board.multiplier("first pll", "crystal", (16, 100), wide_band, set_to: 25)
  board.divider("link", "first pll", (1, 64), set_to: 25)
  board.multiplier("second pll", "link", (16, 100), wide_band, set_to: 25)
  board.switch("cpu switch", ["crystal", "first pll"], set_to: 1)
  board.device("cpu", "cpu switch", 1200 * mhz)
  board.switch("video switch", ["crystal", "second pll"], set_to: 1)
  board.device("video", "video switch", 600 * mhz)
  board.jammed = ["second pll"]
  var rig = Rig(board)
  expect rig.set_rate("cpu", 1200 * mhz) fails Refusal { name: "second pll", reason: :no_lock }
  expect rig.clocks.rate(rig.device("cpu")) == Rate(1200 * mhz)
  expect rig.clocks.rate(rig.device("video")) == Rate(24 * mhz)
}
