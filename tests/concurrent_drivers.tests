// Several drivers that share one chip, each in a task of its own.

import clocktree { Rate, Refusal }
import tasks
import ./helpers/board { Board, mhz }
import ./helpers/rig { Rig }

port Driver {
  claim_rate(device: Str, target: Int) -> Rate?
  keep_rate(device: Str, target: Int) -> Rate?
  measure(device: Str) -> Rate?
  release(device: Str)
  cap(device: Str, limit: Int) -> Bool
}

shared type SharedRig { rig: Rig }

// Each driver goes by its device's name.
SharedRig is Driver {
  fn claim_rate(edit self, device: Str, target: Int) -> Rate? {
    achieved = @rig.set_rate(device, target, driver: device) catch refusal {
      expect refusal.reason == :pinned and @rig.board.pinned.has(refusal.name)
      return none
    }

    @rig.pin(device) catch _ { panic("it has just been given a rate") }
    achieved
  }

  fn keep_rate(edit self, device: Str, target: Int) -> Rate? {
    @rig.keep(device, target, driver: device) catch refusal {
      expect refusal.reason == :kept and refusal.name != device
      return none
    }
  }

  fn measure(self, device: Str) -> Rate? { @rig.board.rate(device) }

  fn release(edit self, device: Str) {
    @rig.unpin(device)
    @rig.release(device, driver: device)
  }

  // If the limit is refused, this tries to slow the device for the next attempt.
  fn cap(edit self, device: Str, limit: Int) -> Bool {
    @rig.set_limit(device, limit) catch refusal {
      expect refusal == Refusal { name: device, reason: :too_fast }
      _ = @rig.set_rate(device, limit / 2, 1_000_000, "thermal") catch _ { return false }
      return false
    }

    true
  }
}

fn three_on_one_multiplier() -> SharedRig {
  var board = Board(24 * mhz)
  board.multiplier("pll", "crystal", (17, 50), (400 * mhz, 1200 * mhz), set_to: 25)
  for name in ["audio", "video", "card"] {
    board.switch("{name} switch", ["crystal", "pll"], set_to: 1)
    board.divider("{name} divider", "{name} switch", (1, 16), set_to: 6)
    board.device(name, "{name} divider", 150 * mhz)
  }

  SharedRig { rig: Rig(board) catch _ { panic("the board breaks no rule") } }
}

test "drivers that compete for a multiplier each get their rate, and have it while it's pinned" {
  simulate(only: [], () => with Driver = three_on_one_multiplier() {
    // No one factor suits any two of these.
    _ = tasks.map(
      [("audio", 87 * mhz), ("video", 93 * mhz), ("card", 111 * mhz)],
      ((name, target)) => {
        while Driver.claim_rate(name, target) is none { _ = tasks.sleep(1ms) }
        _ = tasks.sleep(5ms)
        expect Driver.measure(name) == Rate(target)
        Driver.release(name)
      },
    )
  })
}

test "drivers that compete for a multiplier each get their rate, and have it while it's kept" {
  simulate(only: [], () => with Driver = three_on_one_multiplier() {
    // One factor suits the first two of these.
    _ = tasks.map(
      [("audio", 87 * mhz), ("video", 116 * mhz), ("card", 111 * mhz)],
      ((name, target)) => {
        while Driver.keep_rate(name, target) is none { _ = tasks.sleep(1ms) }
        _ = tasks.sleep(5ms)
        expect Driver.measure(name) == Rate(target)
        Driver.release(name)
      },
    )
  })
}

test "a thermal driver's limit holds while other drivers compete for a multiplier" {
  simulate(only: [], () => with Driver = three_on_one_multiplier() {
    _ = tasks.map(
      [("audio", 87 * mhz), ("video", 93 * mhz), ("card", 60 * mhz)],
      ((name, hertz)) => {
        if name == "card" {
          while not Driver.cap(name, hertz) { _ = tasks.sleep(1ms) }
        } else {
          while Driver.claim_rate(name, hertz) is none { _ = tasks.sleep(1ms) }
        }

        _ = tasks.sleep(5ms)
        Driver.release(name)
      },
    )

    expect Driver.measure("card") is some(rate) and rate.ceil() <= 60 * mhz
  })
}
