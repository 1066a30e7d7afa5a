// Gets devices out of the way of a write that would harm them. A device is slowed by its dividers
// if that's enough, and otherwise it's parked: a switch is moved, to put it on a spare source.
//
// There are three ways to add a write, and each builds on the one before.
// - `record` adds just that write, for a caller that knows it to be safe.
// - `add_safely` first protects the devices that it would harm. It parks each by the nearest switch
//   that has a spare for this one write.
// - `add_to_route` is for the route's own writes, where an obstacle would rule out the settings. It
//   also lets a device whose spare this write would spoil fall back on another that it had at the
//   start.

part of plan

// Adds one of the route's writes, and doesn't give up on a device that's been parked already while
// it has a spare to fall back on.
fn Draft.add_to_route(edit self, write: Write) -> Obstacle? {
  // Each round may park more devices, which then need a round of their own.
  for _ in @tree.devices {
    obstacle = try @add_safely(write)
    made = @writes.size
    for device in @parked_devices() {
      if @harm(write, device) is none { continue }
      _ = @park_on_old_spare(device, trial => trial.slow_down(write, device) is none)
    }

    if @writes.size == made { return obstacle }
  }

  @add_safely(write)
}

// Adds a write, after whatever writes it takes to make that one safe.
fn Draft.add_safely(edit self, write: Write) -> Obstacle? {
  decreases (room_below(write), 3)

  if @protect_from(write) is some(obstacle) { return obstacle }
  @record(write)
  none
}

// Slows or parks each device that a write would harm, but doesn't add the write itself.
fn Draft.protect_from(edit self, write: Write) -> Obstacle? {
  decreases (room_below(write), 2)

  for device in @tree.parts[write.source].devices {
    reason = @slow_down(write, device) else continue

    // allow(may-not-terminate): `stet prove` shows that it ends, which takes the tree's claims.
    if not @park(write, device) { return Obstacle { device, reason } }
  }

  // Parking one device may have moved another back in harm's way.
  @obstacle(write)
}

// Parking comes to an end, since it only ever changes a switch that's further from the crystal.
spec fn room_below(write: Write) -> Int { (1 << 32) - Int(write.source) }

// Moves a device out of a write's way by a switch between the two, and says whether it could. It
// uses the switch that's nearest the device, so that as few others as possible are moved with it.
fn Draft.park(edit self, write: Write, device: Device) -> Bool {
  decreases (room_below(write), 1)

  var source = @tree.devices[device].input
  while source != write.source {
    is_movable = @tree.parts[source].kind is :switch and not @is_reserved[source]
    if is_movable and @park_by(source, write, device) { return true }
    source = @state.input(@tree, source) else panic("a write only harms the devices that it feeds")
  }

  false
}

// Moves one switch to a spare on which the write will be safe for the device, if it has one.
fn Draft.park_by(edit self, switch: Source, write: Write, device: Device) -> Bool {
  require switch > write.source
  decreases (room_below(write), 0)

  var trials = List<Draft>()
  for setting in 0..@tree.parts[switch].inputs.size {
    if setting == @state.settings[switch] { continue }
    var trial = copy self
    if trial.add_safely(Write { source: switch, setting }) is none
        and trial.slow_down(write, device) is none {
      trials.push(trial)
    }
  }

  @adopt_shortest(trials)
}

// Puts a device on one of the sources that it had at the start, if `make_safe` can finish the job
// there. `park` can't reach them all, once the device has left the switches further up its old
// route.
fn Draft.park_on_old_spare(edit self, device: Device, make_safe: fn(edit Draft) -> Bool) -> Bool {
  var trials = List<Draft>()
  for wiring in @wirings_at_start(device) {
    var trial = copy self
    if trial.rewire(wiring) and make_safe(edit trial) { trials.push(trial) }
  }

  @adopt_shortest(trials)
}

// Of the spares that would do, the first that takes the fewest writes is used. Says whether there
// was one.
fn Draft.adopt_shortest(edit self, take trials: List<Draft>) -> Bool {
  shortest = trials.find_min_by(trial => trial.writes.size) else return false
  @adopt(trials.swap_remove(shortest))
  true
}

// Slows a device that a write would make too fast. Returns the harm that the write would still do
// to it, and in that case adds nothing.
fn Draft.slow_down(edit self, write: Write, device: Device) -> Reason? {
  reason = try @harm(write, device)
  if reason == :too_fast and @raise_dividers(write, device) { none } else { reason }
}

// Raises the dividers that a device will be behind after a write, nearest first, until its clock
// will be within its limit. If it can't be, this adds nothing and returns false.
fn Draft.raise_dividers(edit self, write: Write, device: Device) -> Bool {
  info = @tree.devices[device]
  var rate = @state.rate_after(@tree, write, info.input) else return false
  var raises = List<Write>(), source = info.input
  while rate.exceeds(info.limit) {
    part = @tree.parts[source]

    // Raising a divider above a multiplier would cost that its lock.
    if part.kind is :multiplier(_) { break }
    setting = if source == write.source { write.setting } else { @state.settings[source] }
    if part.kind is :divider and source != write.source and not @is_reserved[source] {
      raise = Write {
        source,
        setting: rate.divisor_to_reach(info.limit, setting, part.max_setting),
      }

      if raise.setting > setting and @obstacle(raise) is none {
        raises.push(raise)
        rate = rate.redivided(setting, raise.setting)
      }
    }

    source = part.input(setting) else break
  }

  if rate.exceeds(info.limit) { return false }
  for raise in raises { @record(raise) }
  true
}

// A setting for each switch on a device's path, from the crystal down.
type Wiring = List<Write>

fn Draft.rewire(edit self, wiring: Wiring) -> Bool {
  for write in wiring {
    if not @state.has(@tree, write) and @add_safely(write) is not none { return false }
  }

  true
}

// The wiring that a device had at the start, and then each that's one move from it, by the
// nearest switch first.
fn Draft.wirings_at_start(self, device: Device) -> List<Wiring> {
  old_wiring = @old_wiring_to(@tree.devices[device].input)
  var wirings: List<Wiring> = [old_wiring]
  for at, write in reverse old_wiring {
    for setting, spare in @tree.parts[write.source].inputs {
      if setting == write.setting { continue }
      wirings.push(@old_wiring_to(spare) + [Write { ..write, setting }] + old_wiring[at + 1..])
    }
  }

  wirings
}

// The settings that the switches ahead of a part had at the start, from the crystal down. It goes
// no further up than a reserved part, or a multiplier, which a move would unlock.
fn Draft.old_wiring_to(self, end: Source) -> Wiring {
  var wiring = List<Write>(), source = end
  while not @is_reserved[source] and @tree.parts[source].kind is :divider | :switch {
    if @tree.parts[source].kind is :switch {
      wiring.insert(0, Write { source, setting: @start.settings[source] })
    }

    source = @start.input(@tree, source) else panic("only the crystal has no input")
  }

  wiring
}

// The devices that have been parked so far: a switch that fed them at the start has been moved, and
// isn't reserved.
fn Draft.parked_devices(self) -> List<Device> {
  var was_parked = SideTable<Source, Bool>.filled(@tree.parts, false)
  for write in @writes {
    was_parked[write.source] =
      @tree.parts[write.source].kind is :switch and not @is_reserved[write.source]
  }

  for source: Source, _ in @tree.parts {
    if @start.input(@tree, source) is some(input) and was_parked[input] {
      was_parked[source] = true
    }
  }

  var parked = List<Device>()
  for device: Device, info in @tree.devices {
    if was_parked[info.input] { parked.push(device) }
  }

  parked
}

// The search's shortcuts ask these two what parking could do.

// Whether a device could be parked for the first of the writes that a route has left. It may, if
// the part feeds one that could fall back first.
internal fn Draft.may_park(self, rest: [Write], device: Device) -> Bool {
  var trial = copy self
  trial.turn_to(rest)
  trial.parked_devices().any(one => @state.feeds(@tree, rest[0].source, @tree.devices[one].input))
    or trial.park(rest[0], device)
}

// The switches that some devices aren't on now, but may move if they fall back.
internal fn Draft.switches_left(self, counts: SideTable<Device, Bool>) -> List<Source> {
  var switches = List<Source>()
  if @parked_devices().is_empty() { return switches }
  for device: Device, info in @tree.devices {
    if not counts[device] { continue }
    for wiring in @wirings_at_start(device) {
      for write in wiring {
        if not @state.has(@tree, write) and not @state.feeds(@tree, write.source, info.input) {
          switches.push(write.source)
        }
      }
    }
  }

  switches
}
