// Orders the register writes that take the chip to a route's new settings. Nothing here touches the
// chip: each write is tried on a draft of its state.

import ./refusal { Reason }
import ./request { Request }
import ./safety
import ./state { State, Write }
import ./tree { Device, Source, Tree }

// A device that a write would harm, whatever was done for it first.
internal data Obstacle { device: Device, reason: Reason }

// A plan that's being made. Each write to a multiplier includes the wait for it to lock.
internal type Draft {
  tree: read Tree,
  request: read Request,
  // The state that the writes so far lead to.
  state: State,
  // The parts that have their final setting, which nothing may change again.
  is_settled: SideTable<Source, Bool>,
  internal readonly writes: List<Write> = [],
}

internal fn Draft.new(tree: Tree, state: State, request: Request) -> Draft {
  Draft { tree, request, state, is_settled: SideTable.filled(tree.parts, false) }
}

// Gives a part its final setting. The parts of a route have to be settled from the crystal down.
internal fn Draft.settle(edit self, write: Write) -> Obstacle? {
  @is_settled[write.source] = true
  if @state.has(@tree, write) { return none }
  @change(write)
}

// Adds a write, after whatever writes it takes to make that one safe. If there's an obstacle, the
// draft is of no further use.
fn Draft.change(edit self, write: Write) -> Obstacle? {
  for device in @tree.parts[write.source].devices {
    if @slow_down(write, device) is some(reason) { return Obstacle { device, reason } }
  }

  @record(write)
  none
}

// If a write would make a device too fast, raises the dividers that it will then be behind, nearest
// first. Returns the harm that the write would still do to it, and in that case adds nothing.
fn Draft.slow_down(edit self, write: Write, device: Device) -> Reason? {
  reason = try @harm(write, device)
  if reason != :too_fast { return reason }

  info = @tree.devices[device]
  var rate = @state.rate_after(@tree, write, info.input) else panic("it's too fast, so it works")
  var raises = List<Write>(), source = info.input
  while rate.exceeds(info.limit) {
    part = @tree.parts[source]

    // Raising a divider above a multiplier would cost that its lock.
    if part.kind is :multiplier(_) { break }
    setting = if source == write.source { write.setting } else { @state.settings[source] }
    if part.kind is :divider and source != write.source and not @is_settled[source] {
      raise = Write {
        source,
        setting: rate.divisor_to_reach(info.limit, setting, part.max_setting),
      }

      if raise.setting > setting and @obstacle(raise) is none {
        raises.push(raise)
        rate = rate.redivided(setting, raise.setting)
      }
    }

    source = part.input(setting) else break
  }

  if rate.exceeds(info.limit) { return :too_fast }
  for raise in raises { @record(raise) }
  none
}

fn Draft.record(edit self, write: Write) {
  @writes.push(write)
  @state.apply(@tree, write)
  if @tree.parts[write.source].kind is :multiplier(_) { @state.locks[write.source] = :locked }
}

// The first device that a write would harm if it came next.
fn Draft.obstacle(self, write: Write) -> Obstacle? {
  for device in @tree.parts[write.source].devices {
    if @harm(write, device) is some(reason) { return Obstacle { device, reason } }
  }

  none
}

fn Draft.harm(self, write: Write, device: Device) -> Reason? {
  info = @tree.devices[device]
  next = @state.rate_after(@tree, write, info.input)
  if @request.is_pinned[device] and not safety.is_same(@state.rate(@tree, info.input), next) {
    return :pinned
  }

  if @state.is_running[device] { safety.running_harm(next, info.limit) } else { none }
}
