// Orders the register writes that take the chip to a route's new settings. Nothing here touches the
// chip: each write is tried on a draft of its state. A plan is made in four steps.
//
// 1. The route is settled, from the crystal down. A running or pinned device that a write would
//    harm is first slowed, or parked on a spare source (plan/parking.stet).
// 2. The other parts are brought back toward their old rates (plan/restore.stet).
// 3. Writes are woven in that keep stopped devices able to start (plan/shelter.stet).
// 4. Kept devices are put right by their own parts (plan/mend.stet).
//
// `settle_route` is the first step, and `finish` is the other three (plan/finish.stet).

import ./keep { Keep }
import ./rate { Rate }
import ./refusal { Reason }
import ./request { Request }
import ./safety
import ./state { State, Write }
import ./tree { Band, Device, Source, Tree }
import ./tuning { Tuning }

part plan/parking, plan/restore, plan/shelter, plan/mend, plan/finish

// A device that a write would harm, whatever was done for it first, or a kept one that it would
// leave unmet.
internal data Obstacle { device: Device, reason: Reason }
  where reason is :too_fast | :pinned | :no_source | :kept

// The obstacle to one part of a route. It's there whatever the later parts are set to.
internal data Blocked { position: Int, obstacle: Obstacle }

// A plan that's being made. Each write to a multiplier includes the wait for it to lock.
internal type Draft {
  internal readonly tree: read Tree,
  internal readonly request: read Request,
  // The state before the first write, and the one that the writes so far lead to.
  start: read State,
  internal readonly state: State,
  // The devices that each write has to leave on a working clock within their limits. They're the
  // running ones, except in a draft that shelters the stopped ones.
  is_protected: SideTable<Device, Bool>,
  // The parts that mustn't be written to park, slow or bring back a device. Each stage of a route
  // is reserved as it's settled.
  is_reserved: SideTable<Source, Bool>,
  // Whether the route has yet to lock a multiplier, so that the writes may stop short.
  is_lock_ahead: Bool = false,
  internal readonly writes: List<Write> = [],
}

internal fn Draft.new(tree: Tree, start: State, request: Request) -> Draft {
  Draft {
    tree,
    request,
    start,
    state: start,
    is_protected: start.is_running,
    is_reserved: SideTable.filled(tree.parts, false),
  }
}

// Gives each part of a route its setting, from the crystal down. If there's an obstacle, the draft
// is of no further use.
internal fn Draft.settle_route(edit self, settings: [Write]) -> Blocked? {
  @settle_first(settings, settings.size)
}

// The same for the first `count` parts alone.
internal fn Draft.settle_first(edit self, settings: [Write], count: Int) -> Blocked? {
  for position, write in settings[..count] {
    @turn_to(settings[position..])
    if @state.has(@tree, write) { continue }
    if @add_to_route(write) is some(obstacle) { return Blocked { position, obstacle } }
  }

  none
}

// Gets ready for the first of the writes that a route has left.
fn Draft.turn_to(edit self, rest: [Write]) {
  @is_reserved[rest[0].source] = true
  @is_lock_ahead = rest.any(write => @tree.parts[write.source].kind is :multiplier(_))
}

// Adds a write as it is. The caller has to know that it's safe.
fn Draft.record(edit self, write: Write) {
  @writes.push(write)
  @state.apply(@tree, write)
  @state.assume_lock(@tree, write.source)
}

// Takes over the writes that a copy of this draft has added.
fn Draft.adopt(edit self, take trial: Draft) { (@state, @writes) = (trial.state, trial.writes) }

// The first device that a write would harm if it came next.
fn Draft.obstacle(self, write: Write) -> Obstacle? {
  for device in @tree.parts[write.source].devices {
    if @harm(write, device) is some(reason) { return Obstacle { device, reason } }
  }

  none
}

fn Draft.harm(self, write: Write, device: Device) -> Reason? {
  info = @tree.devices[device]
  next = @state.rate_after(@tree, write, info.input)
  hold = @request.holds[device]
  if hold == :rate and not safety.is_same(@state.rate(@tree, info.input), next) { return :pinned }
  if @is_protected[device] { return safety.running_harm(next, info.limit) }
  if hold != :clock { return none }

  // A stopped device may be too fast for a moment, but not where a failed lock could leave it
  // pinned.
  if @is_lock_ahead and safety.can_start(@tree, @state, device) {
    return safety.running_harm(next, info.limit)
  }

  if next is none { :no_source } else { none }
}
