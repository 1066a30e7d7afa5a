// Orders the register writes that take the chip to a route's new settings. Nothing here touches the
// chip: each write is tried on a draft of its state.

import ./refusal { Reason }
import ./request { Request }
import ./safety
import ./state { State, Write }
import ./tree { Device, Tree }

// A device that a write would harm, whatever was done for it first.
internal data Obstacle { device: Device, reason: Reason }

// A plan that's being made. Each write to a multiplier includes the wait for it to lock.
internal type Draft {
  tree: read Tree,
  request: read Request,
  // The state that the writes so far lead to.
  state: State,
  internal readonly writes: List<Write> = [],
}

internal fn Draft.new(tree: Tree, state: State, request: Request) -> Draft {
  Draft { tree, request, state }
}

// Gives a part its final setting. The parts of a route have to be settled from the crystal down.
internal fn Draft.settle(edit self, write: Write) -> Obstacle? {
  if @state.has(@tree, write) { return none }
  @change(write)
}

fn Draft.change(edit self, write: Write) -> Obstacle? {
  if @obstacle(write) is some(obstacle) { return obstacle }
  @record(write)
  none
}

fn Draft.record(edit self, write: Write) {
  @writes.push(write)
  @state.apply(@tree, write)
  if @tree.parts[write.source].kind is :multiplier(_) { @state.locks[write.source] = :locked }
}

// The first device that a write would harm if it came next.
fn Draft.obstacle(self, write: Write) -> Obstacle? {
  for device in @tree.parts[write.source].devices {
    if @harm(write, device) is some(reason) { return Obstacle { device, reason } }
  }

  none
}

fn Draft.harm(self, write: Write, device: Device) -> Reason? {
  info = @tree.devices[device]
  next = @state.rate_after(@tree, write, info.input)
  if @request.is_pinned[device] and not safety.is_same(@state.rate(@tree, info.input), next) {
    return :pinned
  }

  if @state.is_running[device] { safety.running_harm(next, info.limit) } else { none }
}
