// A driver that's attached to a simulated chip, so that tests can go by the devices' names.

import clocktree { Chip, Clocks, Device, Rate }
import ./board { Board }
import ./model { Ask }

pub type Rig { pub board: Board, pub clocks: Clocks }

pub fn Rig.new(take board: Board) -> Rig {
  clocks = board.attach()
  Rig { board, clocks }
}

pub fn Rig.device(self, name: Str) -> Device {
  @clocks.find_device(name) else panic("no device is named {name}")
}

pub fn Rig.set_rate(
  edit self,
  name: Str,
  target: Int,
  tolerance: Int = 0,
  driver: Str = "asker",
) -> Rate {
  @request(Ask { name, target, tolerance }, driver, is_keep: false)
}

pub fn Rig.keep(
  edit self,
  name: Str,
  target: Int,
  tolerance: Int = 0,
  driver: Str = "keeper",
) -> Rate {
  @request(Ask { name, target, tolerance }, driver, is_keep: true)
}

// Makes a request, and checks its answer against the board, whose `writes` are then this request's.
pub fn Rig.request(edit self, ask: Ask, driver: Str, is_keep: Bool) -> Rate {
  device = @device(ask.name)
  @board.writes.clear()
  @board.retuning = if driver == "holder" { ask.name } else { none }
  achieved = with Chip = edit @board {
    if is_keep {
      @clocks.keep(driver, device, ask.target, ask.tolerance)
    } else {
      @clocks.set_rate(driver, device, ask.target, ask.tolerance)
    }
  }

  expect achieved == @board.rate(ask.name)
  achieved
}

pub fn Rig.release(edit self, name: Str, driver: Str = "keeper") {
  @clocks.release(driver, @device(name))
}

pub fn Rig.unmet(self) -> List<Text> {
  names = @board.nodes.filter(node => node.kind is :device(_)).map(node => copy node.name)
  @clocks.unmet().map(device => copy names[Int(device)])
}

pub fn Rig.limit(self, name: Str) -> Int { @clocks.limit(@device(name)) }

// Sets a limit, and has the board watch it if it's granted. The driver is given no chip to write
// to.
pub fn Rig.set_limit(edit self, name: Str, limit: Int) {
  @clocks.set_limit(@device(name), limit)
  at = @board.find(name)
  @board.nodes[at].kind = :device(limit)
}

pub fn Rig.start(edit self, name: Str) {
  device = @device(name)
  with Chip = edit @board { @clocks.start(device) }
}

pub fn Rig.stop(edit self, name: Str, driver: Str = "asker") {
  device = @device(name)
  with Chip = edit @board { @clocks.stop(driver, device) }
}

// Pins a rate for the driver "holder", and has the board watch it.
pub fn Rig.pin(edit self, name: Str) {
  held = @clocks.pin("holder", @device(name))
  expect held == @board.rate(name)
  @board.pinned.push_unique(name)
}

pub fn Rig.unpin(edit self, name: Str) {
  @clocks.unpin("holder", @device(name))
  @board.pinned.retain(other => other != name)
}

// Makes a request that may be refused, and checks that the answer or the refusal is a fair one.
pub fn Rig.check_request(edit self, ask: Ask, driver: Str = "asker") {
  at = @board.find(ask.name)
  is_in_reach = model.candidates(@board, at).any(candidate => ask.is_met_by(candidate.rate))
  _ = @set_rate(ask.name, ask.target, ask.tolerance, driver) catch refusal {
    expect (refusal.reason == :out_of_reach) == not is_in_reach
    expect @board.writes.is_empty() == (refusal.reason != :no_lock)
    is_running = @board.values[@board.find(refusal.name)] == 1
    is_own_pin = @board.retuning == refusal.name and @board.pinned.has(refusal.name)
    expect match refusal.reason {
      :out_of_reach => refusal.name == ask.name
      :pinned => @board.pinned.has(refusal.name) and not is_own_pin
      :too_fast => is_running or refusal.name == ask.name
      :no_source => is_running or is_own_pin
      :no_lock => @board.jammed.has(refusal.name)
      :bad_setting | :kept => false
    }

    return
  }

  :device(limit) = @board.nodes[at].kind else panic("only devices are asked about")
  expect @board.probe(at) is some(rate) and ask.is_met_by(rate) and not rate.is_above(limit)
}
