// Parking takes the nearest spare that's safe for one write, and a later write may spoil it. By
// then the device has left the switches further up its old route, and perhaps a spare that would
// last. This is the way back to those.

part of plan

// Adds one of the route's writes as `change` does, but doesn't give up on a device that's been
// parked already while it has a spare to fall back on.
fn Draft.settle(edit self, write: Write) -> Obstacle? {
  // Each round may park more devices, which then need a round of their own.
  for _ in @tree.devices {
    obstacle = try @change(write)
    made = @writes.size
    for device in @parked_devices() {
      if @harm(write, device) is none { continue }
      _ = @fall_back(device, trial => trial.slow_down(write, device) is none)
    }

    if @writes.size == made { return obstacle }
  }

  @change(write)
}

// The devices that have been parked so far: a switch that fed them at the start has been moved, and
// isn't settled.
fn Draft.parked_devices(self) -> List<Device> {
  var was_parked = SideTable<Source, Bool>.filled(@tree.parts, false)
  for write in @writes {
    was_parked[write.source] =
      @tree.parts[write.source].kind is :switch and not @is_settled[write.source]
  }

  for source: Source, _ in @tree.parts {
    if @start.input(@tree, source) is some(input) and was_parked[input] {
      was_parked[source] = true
    }
  }

  var parked = List<Device>()
  for device: Device, info in @tree.devices {
    if was_parked[info.input] { parked.push(device) }
  }

  parked
}

// The switches that some devices aren't on now, but may move if they fall back.
internal fn Draft.switches_left(self, counts: SideTable<Device, Bool>) -> List<Source> {
  var switches = List<Source>()
  if @parked_devices().is_empty() { return switches }
  for device: Device, info in @tree.devices {
    if not counts[device] { continue }
    for way in @ways_at_start(device) {
      for write in way {
        if not @state.has(@tree, write) and not @state.feeds(@tree, write.source, info.input) {
          switches.push(write.source)
        }
      }
    }
  }

  switches
}

// Puts a device on one of the sources that it had at the start, and says whether any would do. Of
// those that `make_safe` can finish with, it picks the one that takes the fewest writes.
fn Draft.fall_back(edit self, device: Device, make_safe: fn(edit Draft) -> Bool) -> Bool {
  var best: Draft? = none
  for way in @ways_at_start(device) {
    var trial = copy self
    if not trial.switch_to(way) or not make_safe(edit trial) { continue }
    if best is some(other) and other.writes.size <= trial.writes.size { continue }
    best = trial
  }

  parked = best else return false
  (@state, @writes) = (parked.state, parked.writes)
  true
}

fn Draft.switch_to(edit self, way: [Write]) -> Bool {
  for write in way {
    if not @state.has(@tree, write) and @change(write) is not none { return false }
  }

  true
}

// The switch settings of a device's old route, and then of each that's one move from it, by the
// nearest switch first.
fn Draft.ways_at_start(self, device: Device) -> List<List<Write>> {
  old_way = @old_way_to(@tree.devices[device].input)
  var ways: List<List<Write>> = [old_way]
  for at, write in reverse old_way {
    for setting, spare in @tree.parts[write.source].inputs {
      if setting == write.setting { continue }
      ways.push(@old_way_to(spare) + [Write { ..write, setting }] + old_way[at + 1..])
    }
  }

  ways
}

// The settings that the switches ahead of a part had at the start, from the crystal down. It goes
// no further up than a settled part, or a multiplier, which a move would unlock.
fn Draft.old_way_to(self, end: Source) -> List<Write> {
  var way = List<Write>(), source = end
  while not @is_settled[source] and @tree.parts[source].kind is :divider | :switch {
    if @tree.parts[source].kind is :switch {
      way.insert(0, Write { source, setting: @start.settings[source] })
    }

    source = @start.input(@tree, source) else panic("only the crystal has no input")
  }

  way
}
