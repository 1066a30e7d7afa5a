// Orders the register writes that take the chip to a route's new settings. Nothing here touches the
// chip: each write is tried on a draft of its state.

import ./keep { Keep }
import ./rate { Rate }
import ./refusal { Reason }
import ./request { Request }
import ./safety
import ./state { State, Write }
import ./tree { Band, Device, Source, Tree }
import ./tuning { Tuning }

part fallback, plan/restore, plan/shelter, plan/mend

// A device that a write would harm, whatever was done for it first, or a kept one that it would
// leave unmet.
internal data Obstacle { device: Device, reason: Reason }
  where reason is :too_fast | :pinned | :no_source | :kept

// The obstacle to one part of a route. It's there whatever the later parts are set to.
internal data Blocked { position: Int, obstacle: Obstacle }

// A plan that's being made. Each write to a multiplier includes the wait for it to lock.
internal type Draft {
  internal readonly tree: read Tree,
  internal readonly request: read Request,
  // The state before the first write, and the one that the writes so far lead to.
  start: read State,
  internal readonly state: State,
  // The parts that have their final setting, which nothing may change again.
  is_settled: SideTable<Source, Bool>,
  // Whether the route has yet to lock a multiplier, so that the writes may stop short.
  is_lock_ahead: Bool = false,
  internal readonly writes: List<Write> = [],
}

internal fn Draft.new(tree: Tree, start: State, request: Request) -> Draft {
  Draft { tree, request, start, state: start, is_settled: SideTable.filled(tree.parts, false) }
}

// Gives each part of a route its setting, from the crystal down. If there's an obstacle, the draft
// is of no further use.
internal fn Draft.settle_route(edit self, settings: [Write]) -> Blocked? {
  @settle_first(settings, settings.size)
}

// The same for the first `count` parts alone.
internal fn Draft.settle_first(edit self, settings: [Write], count: Int) -> Blocked? {
  for position, write in settings[..count] {
    @turn_to(settings[position..])
    if @state.has(@tree, write) { continue }
    if @settle(write) is some(obstacle) { return Blocked { position, obstacle } }
  }

  none
}

// Whether a device could be parked for the first of the writes that a route has left. It may, if
// the part feeds one that could fall back first.
internal fn Draft.may_park(self, rest: [Write], device: Device) -> Bool {
  var trial = copy self
  trial.turn_to(rest)
  trial.parked_devices().any(one => @state.feeds(@tree, rest[0].source, @tree.devices[one].input))
    or trial.park(rest[0], device)
}

// Gets ready for the first of the writes that a route has left.
fn Draft.turn_to(edit self, rest: [Write]) {
  @is_settled[rest[0].source] = true
  @is_lock_ahead = rest.any(write => @tree.parts[write.source].kind is :multiplier(_))
}

// Adds a write, after whatever writes it takes to make that one safe.
fn Draft.change(edit self, write: Write) -> Obstacle? {
  decreases (room_below(write), 3)

  if @make_way(write) is some(obstacle) { return obstacle }
  @record(write)
  none
}

// The same without the write itself.
fn Draft.make_way(edit self, write: Write) -> Obstacle? {
  decreases (room_below(write), 2)

  for device in @tree.parts[write.source].devices {
    reason = @slow_down(write, device) else continue

    // allow(may-not-terminate): `stet prove` shows that it ends, which takes the tree's claims.
    if not @park(write, device) { return Obstacle { device, reason } }
  }

  // Parking one device may have moved another back in harm's way.
  @obstacle(write)
}

// Parking comes to an end, since it only ever changes a switch that's further from the crystal.
spec fn room_below(write: Write) -> Int { (1 << 32) - Int(write.source) }

// Moves a device out of a write's way by a switch between the two, and says whether it could. It
// uses the switch that's nearest the device, so that as few others as possible are moved with it.
fn Draft.park(edit self, write: Write, device: Device) -> Bool {
  decreases (room_below(write), 1)

  var source = @tree.devices[device].input
  while source != write.source {
    is_movable = @tree.parts[source].kind is :switch and not @is_settled[source]
    if is_movable and @parked_by(source, write, device) is some(parked) {
      (@state, @writes) = (parked.state, parked.writes)
      return true
    }

    source = @state.input(@tree, source) else panic("a write only harms the devices that it feeds")
  }

  false
}

// The draft with a switch moved to a spare input, so that the write will be safe for the device. It
// picks the spare that takes the fewest writes.
fn Draft.parked_by(self, switch: Source, write: Write, device: Device) -> Draft? {
  require switch > write.source
  decreases (room_below(write), 0)

  var best: Draft? = none
  for setting in 0..@tree.parts[switch].inputs.size {
    if setting == @state.settings[switch] { continue }
    var trial = copy self
    if trial.change(Write { source: switch, setting }) is not none { continue }
    if trial.slow_down(write, device) is not none { continue }
    if best is some(other) and other.writes.size <= trial.writes.size { continue }
    best = trial
  }

  best
}

// Slows a device that a write would make too fast. Returns the harm that the write would still do
// to it, and in that case adds nothing.
fn Draft.slow_down(edit self, write: Write, device: Device) -> Reason? {
  reason = try @harm(write, device)
  if reason == :too_fast and @raise_dividers(write, device) { none } else { reason }
}

// Raises the dividers that a device will be behind after a write, nearest first, until its clock
// will be within its limit. If it can't be, this adds nothing and returns false.
fn Draft.raise_dividers(edit self, write: Write, device: Device) -> Bool {
  info = @tree.devices[device]
  var rate = @state.rate_after(@tree, write, info.input) else return false
  var raises = List<Write>(), source = info.input
  while rate.exceeds(info.limit) {
    part = @tree.parts[source]

    // Raising a divider above a multiplier would cost that its lock.
    if part.kind is :multiplier(_) { break }
    setting = if source == write.source { write.setting } else { @state.settings[source] }
    if part.kind is :divider and source != write.source and not @is_settled[source] {
      raise = Write {
        source,
        setting: rate.divisor_to_reach(info.limit, setting, part.max_setting),
      }

      if raise.setting > setting and @obstacle(raise) is none {
        raises.push(raise)
        rate = rate.redivided(setting, raise.setting)
      }
    }

    source = part.input(setting) else break
  }

  if rate.exceeds(info.limit) { return false }
  for raise in raises { @record(raise) }
  true
}

fn Draft.record(edit self, write: Write) {
  @writes.push(write)
  @state.apply(@tree, write)
  @state.assume_lock(@tree, write.source)
}

// The first device that a write would harm if it came next.
fn Draft.obstacle(self, write: Write) -> Obstacle? {
  for device in @tree.parts[write.source].devices {
    if @harm(write, device) is some(reason) { return Obstacle { device, reason } }
  }

  none
}

fn Draft.harm(self, write: Write, device: Device) -> Reason? {
  info = @tree.devices[device]
  next = @state.rate_after(@tree, write, info.input)
  hold = @request.holds[device]
  if hold == :rate and not safety.is_same(@state.rate(@tree, info.input), next) { return :pinned }
  if @state.is_running[device] { return safety.running_harm(next, info.limit) }
  if hold != :clock { return none }

  // A stopped device may be too fast for a moment, but not where a failed lock could leave it
  // pinned.
  if @is_lock_ahead and safety.can_start(@tree, @state, device) {
    return safety.running_harm(next, info.limit)
  }

  if next is none { :no_source } else { none }
}

// A whole plan, or the position of the first standing request that it would take from met to unmet.
internal type Ending = planned(List<Write>) | loses(Int)

// Completes a plan whose route is settled.
internal fn Draft.finish(edit self, keeps: [Keep]) -> Ending {
  route_size = @writes.size
  @restore()
  usual = sheltered(@tree, @start, @request, @writes, route_size)
  if keeps.is_empty() { return :planned(usual) }

  whole = mended(@tree, @start, @request, usual, keeps)
  lost = whole.first_lost(keeps) else return :planned(whole.writes)
  if usual == @writes { return :loses(lost) }

  // It may be a stopped device's parking that has cost a kept one its rate. Then that gives way.
  bare = mended(@tree, @start, @request, @writes, keeps)
  if bare.first_lost(keeps) is some(at) { return :loses(max(lost, at)) }
  owed = keeps.filter(keep => keep.is_met(@tree, @start)).map(keep => keep.device)
  plan = sheltered(@tree, @start, @request, bare.writes, route_size, owed)
  :planned(mended(@tree, @start, @request, plan, keeps).writes)
}
