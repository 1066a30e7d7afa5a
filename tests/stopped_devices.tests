// Devices that are stopped while their multiplier is relocked.

import clocktree { Rate, Refusal }
import ./helpers/board { Board, mhz }
import ./helpers/rig { Rig }

const band = (400 * mhz, 1200 * mhz)

// A processor and two stopped devices, on one multiplier. The camera has no spare.
fn card_and_camera() -> Board {
  var board = Board(24 * mhz)
  board.multiplier("pll", "crystal", (16, 50), band, set_to: 25)
  board.switch("cpu switch", ["crystal", "pll"], set_to: 1)
  board.device("cpu", "cpu switch", 1200 * mhz)
  board.switch("card switch", ["crystal", "pll"], set_to: 1)
  board.divider("card divider", "card switch", (1, 64), set_to: 12)
  board.device("card", "card divider", 50 * mhz, is_running: false)
  board.divider("camera divider", "pll", (1, 16), set_to: 10)
  board.device("camera", "camera divider", 100 * mhz, is_running: false)
  board
}

test "a stopped device that its driver has pinned needs a spare for its own request" {
  var rig = Rig(card_and_camera())
  rig.pin("camera")
  expect rig.set_rate("camera", 64 * mhz, driver: "holder") fails Refusal {
    name: "camera",
    reason: :no_source,
  }

  expect rig.board.writes == []
  expect rig.set_rate("camera", 75 * mhz, driver: "holder") == Rate(75 * mhz)
  expect rig.board.writes == ["camera divider=8"]
  rig.unpin("camera")
  expect rig.set_rate("camera", 64 * mhz, driver: "holder") == Rate(64 * mhz)
}

test "if a stopped, pinned asker is parked and the lock fails, its pin holds the parked rate" {
  var rig = Rig(card_and_camera())
  rig.pin("card")
  rig.board.jammed = ["pll"]
  expect rig.set_rate("card", 49 * mhz, driver: "holder") fails Refusal {
    name: "pll",
    reason: :no_lock,
  }

  expect rig.board.rate("card") == Rate(2 * mhz)
  rig.board.jammed = []
  expect rig.set_rate("cpu", 1200 * mhz) == Rate(1200 * mhz)
  expect rig.board.rate("card") == Rate(2 * mhz)
}

test "a stopped, pinned asker with no spare is named, even if another device is in the way too" {
  var rig = Rig(card_and_camera())
  rig.pin("cpu")
  rig.pin("camera")
  expect rig.set_rate("camera", 64 * mhz, driver: "holder") fails Refusal {
    name: "camera",
    reason: :no_source,
  }
}

test "a spare that's above its limit is of no use to a stopped, pinned asker" {
  var board = card_and_camera()
  board.divider("sensor divider", "pll", (60, 60), set_to: 60)
  board.switch("sensor switch", ["sensor divider", "crystal"], set_to: 0)
  board.device("sensor", "sensor switch", 10 * mhz, is_running: false)
  var rig = Rig(board)
  rig.pin("sensor")
  expect rig.set_rate("sensor", 8 * mhz, driver: "holder") fails Refusal {
    name: "sensor",
    reason: :no_source,
  }
}

test "a stopped device that was pinned above its limit can still be retuned" {
  var board = card_and_camera()
  board.values[board.find("card divider")] = 1
  var rig = Rig(board)
  rig.pin("card")
  target = each(50, 49) * mhz
  expect rig.set_rate("card", target, driver: "holder") == Rate(target)
}

test "a stopped, pinned asker may be too fast for a moment, where no lock can fail" {
  var board = Board(120 * mhz)
  board.divider("bus", "crystal", (1, 4), set_to: 4)
  board.divider("divider", "bus", (1, 8), set_to: 1)
  board.device("card", "divider", 30 * mhz, is_running: false)
  var rig = Rig(board)
  rig.pin("card")
  expect rig.set_rate("card", 24 * mhz, driver: "holder") == Rate(24 * mhz)
  expect rig.board.writes == ["bus=1", "divider=5"]
}

test "a failed lock leaves a stopped device on its spare, if it has one" {
  var rig = Rig(card_and_camera())
  rig.board.jammed = ["pll"]
  expect rig.set_rate("cpu", 1200 * mhz) fails Refusal { name: "pll", reason: :no_lock }
  expect rig.board.writes == ["cpu switch=0", "card switch=0", "pll=50"]
  expect rig.board.rate("cpu") == Rate(24 * mhz) and rig.board.rate("card") == Rate(2 * mhz)
  expect rig.start("card") succeeds
  expect rig.board.rate("camera") is none
  expect rig.start("camera") fails Refusal { name: "camera", reason: :no_source }
}

test "a good lock brings a stopped device back from its spare" {
  var rig = Rig(card_and_camera())
  expect rig.set_rate("cpu", 1200 * mhz) == Rate(1200 * mhz)
  expect rig.board.rate("card") == Rate(50 * mhz) and rig.board.rate("camera") == Rate(75 * mhz)
  expect rig.board.is_fed_by(rig.board.find("card"), rig.board.find("pll"))
}

test "a stopped device is parked for its own request" {
  var rig = Rig(card_and_camera())
  rig.board.jammed = ["pll"]
  expect rig.set_rate("card", 49 * mhz) fails Refusal { name: "pll", reason: :no_lock }
  expect rig.board.rate("card") == Rate(2 * mhz)

  rig = Rig(card_and_camera())
  expect rig.set_rate("card", 49 * mhz) == Rate(49 * mhz)
}

// Adds a stopped sensor, whose spare is too fast for it until the port's divider is raised.
fn with_port_and_sensor(take board: Board, is_port_running: Bool) -> Board {
  board.divider("port divider", "crystal", (1, 8), set_to: 1)
  board.device("port", "port divider", 24 * mhz, is_port_running)
  board.divider("sensor divider", "pll", (60, 60), set_to: 60)
  board.switch("sensor switch", ["sensor divider", "port divider"], set_to: 0)
  board.device("sensor", "sensor switch", 10 * mhz, is_running: false)
  board
}

test "a stopped device isn't parked if that would slow one that's running or pinned" {
  is_running = each(true, false)
  var rig = Rig(with_port_and_sensor(card_and_camera(), is_running))

  // The board watches the port after every write, even if the driver knows of no pin.
  if is_running { rig.board.pinned.push("port") } else { rig.pin("port") }
  rig.board.jammed = ["pll"]
  expect rig.set_rate("cpu", 1200 * mhz) fails Refusal { name: "pll", reason: :no_lock }
  expect rig.board.rate("port") == Rate(24 * mhz)
  expect rig.board.rate("sensor") is none
  expect rig.start("card") succeeds
}

test "an idle spare is slowed for a stopped device, and sped up again after a good lock" {
  board = with_port_and_sensor(card_and_camera(), is_port_running: false)
  var rig = Rig(board)
  _ = rig.set_rate("cpu", 480 * mhz)
  expect rig.board.rate("sensor") == Rate(8 * mhz) and rig.board.rate("port") == Rate(24 * mhz)
  expect rig.board.writes.has("port divider=3")

  rig = Rig(board)
  rig.board.jammed = ["pll"]
  expect rig.set_rate("cpu", 480 * mhz) fails Refusal { reason: :no_lock, .. }
  expect rig.start("sensor") succeeds
}

test "a spare isn't slowed for a stopped device if that would cost another multiplier its lock" {
  var board = with_port_and_sensor(card_and_camera(), is_port_running: false)
  board.multiplier("idle pll", "port divider", (16, 50), band, set_to: 20)
  board.jammed = ["idle pll"]
  var rig = Rig(board)
  expect rig.set_rate("cpu", 480 * mhz) == Rate(480 * mhz)
  expect rig.board.rate("idle pll") == Rate(480 * mhz)
}

test "a stopped device comes back within its limit, or else stays parked" {
  var board = card_and_camera()
  board.switch("cache switch", ["crystal", "pll"], set_to: 1)
  board.device("cache", "cache switch", 600 * mhz, is_running: false)
  var rig = Rig(board)
  _ = rig.set_rate("cpu", 720 * mhz)
  expect rig.board.rate("card") == Rate(48 * mhz) and rig.board.rate("cache") == Rate(24 * mhz)
}

test "a stopped device doesn't stop a running one from going back through its switch" {
  var board = card_and_camera()
  board.switch("bus switch", ["crystal", "pll"], set_to: 1)
  board.device("cache", "bus switch", 600 * mhz, is_running: false)
  board.switch("gpu switch", ["crystal", "bus switch"], set_to: 1)
  board.device("gpu", "gpu switch", 1200 * mhz)
  var rig = Rig(board)
  _ = rig.set_rate("cpu", 720 * mhz)
  expect rig.board.writes.has("bus switch=0") and rig.board.rate("gpu") == Rate(720 * mhz)
}

test "a stopped device that can't use a spare doesn't hold up another on the same switch" {
  var board = card_and_camera()
  board.divider("slow", "pll", (60, 60), set_to: 60)
  board.switch("sensor switch", ["slow", "crystal"], set_to: 0)
  board.device("sensor", "sensor switch", 10 * mhz, is_running: false)
  board.divider("modem divider", "sensor switch", (1, 4), set_to: 1)
  board.device("modem", "modem divider", 10 * mhz, is_running: false)
  board.jammed = ["pll"]
  var rig = Rig(board)
  expect rig.set_rate("cpu", 720 * mhz) fails Refusal { reason: :no_lock, .. }
  expect rig.board.rate("modem") == Rate(8 * mhz)
}

test "a stopped device that couldn't have been started is left where it is" {
  var board = card_and_camera()
  board.values[board.find("card divider")] = 11
  board.jammed = ["pll"]
  var rig = Rig(board)
  expect rig.set_rate("cpu", 720 * mhz) fails Refusal { reason: :no_lock, .. }
  expect rig.board.writes == ["cpu switch=0", "pll=30"]
}

test "a stopped device that's ahead of the multiplier isn't left too fast by a failed lock" {
  var board = Board(24 * mhz)
  board.divider("pre", "crystal", (1, 2), set_to: 2)
  board.multiplier("pll", "pre", (16, 50), band, set_to: 50)
  board.switch("cpu switch", ["crystal", "pll"], set_to: 1)
  board.device("cpu", "cpu switch", 1200 * mhz)
  board.divider("sensor divider", "pre", (1, 4), set_to: 1)
  board.device("sensor", "sensor divider", 12 * mhz, is_running: false)
  board.jammed = ["pll"]
  var rig = Rig(board)
  expect rig.set_rate("cpu", 1200 * mhz) fails Refusal { reason: :no_lock, .. }
  expect rig.start("sensor") succeeds
}
