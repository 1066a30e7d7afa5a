// Keeps stopped devices able to start if a multiplier fails to lock. A plan is made without regard
// to them, and their parking is then woven into it, on the parts that it isn't using at the time.
// So they can't change its settings, or the rate of any running or pinned device after any write.

part of plan

// A stretch of a plan. From its end on, the devices that it serves have to get just the clocks that
// the plan gives them.
data Leg { writes: List<Write>, serves: List<Device> }

type Shelter {
  // The plan with the extra writes. It protects the wards that haven't been given up on, and
  // reserves the parts that the plan is using.
  draft: Draft,
  // The state that the plan's own writes have led to so far.
  planned: State,
  // The devices that have to get just the clocks that the plan gives them.
  is_user: SideTable<Device, Bool>,
  // The stopped devices that could have been started, including any that have been given up on.
  wards: List<Device>,
  // The wards whose multiplier, if they have one, stays locked throughout the plan. They're only
  // looked after while there's a lock left that could fail.
  bystanders: List<Device>,
}

// Returns the writes of all the legs, with the stopped devices parked and brought back.
fn sheltered(tree: Tree, start: State, request: Request, legs: [Leg]) -> List<Write> {
  plan = legs.flat_map(leg => leg.writes)
  var is_user = copy start.is_running, wards = List<Device>()
  for device: Device, _ in tree.devices {
    if request.holds[device] != :nothing { is_user[device] = true }
    if not is_user[device] and safety.can_start(tree, start, device) { wards.push(device) }
  }

  if wards.is_empty() or plan.is_empty() { return plan }

  // The plan sees to the running and the pinned devices, and nothing is added on their parts.
  unheld = Request { ..request, holds: SideTable.filled(tree.devices, :nothing) }
  var draft = Draft(tree, start, unheld)
  for edit is_protected in draft.is_protected.items { is_protected = false }
  for ward in wards { draft.is_protected[ward] = true }

  bystanders = uninterrupted(tree, start, plan, wards)
  var shelter = Shelter { draft, planned: start, is_user, wards, bystanders }
  var locks_left = plan.count(write => tree.parts[write.source].kind is :multiplier(_))
  for leg in legs {
    for write in leg.writes {
      if locks_left == 0 { shelter.dismiss_bystanders() }
      shelter.follow(write)
      if tree.parts[write.source].kind is :multiplier(_) { locks_left -= 1 }
    }

    shelter.hand_over(leg.serves)
  }

  if shelter.draft.writes == plan { return plan }
  shelter.dismiss_bystanders()
  shelter.bring_back()
  shelter.draft.writes
}

// Those of the devices whose clock would outlast a plan if no multiplier were locked again.
fn uninterrupted(tree: Tree, start: State, plan: [Write], devices: [Device]) -> List<Device> {
  var cut = copy start
  for write in plan {
    cut.apply(tree, Write { ..write, setting: start.settings[write.source] })
  }

  devices.filter(device => cut.rate(tree, tree.devices[device].input) is not none)
}

fn Shelter.dismiss_bystanders(edit self) {
  for device in @bystanders { @draft.is_protected[device] = false }
}

// Leaves these devices to the plan from now on, and makes the writes for them that have waited.
fn Shelter.hand_over(edit self, devices: [Device]) {
  if devices.is_empty() { return }
  for device in devices { @is_user[device] = true }
  @catch_up(@parts_in_use(@planned))
}

// Makes the plan's next write. One that nothing depends on yet can wait, if it doesn't suit the
// stopped devices.
fn Shelter.follow(edit self, write: Write) {
  tree = @draft.tree
  before = copy @planned
  @planned.apply(tree, write)
  @draft.is_reserved = @parts_in_use(State { ..before, locks: @planned.locks })
  @planned.assume_lock(tree, write.source)

  var is_due = @parts_in_use(@planned)
  if @planned.locks.items != before.locks.items
      or (before.rate(tree, write.source) == @draft.state.rate(tree, write.source)
        and @draft.obstacle(write) is none) {
    is_due[write.source] = true
  }

  @catch_up(is_due)
}

// The parts that feed a user or a locked multiplier. A multiplier counts, since it would have to
// be locked again, and a request could then fail on account of a stopped device.
fn Shelter.parts_in_use(self, state: State) -> SideTable<Source, Bool> {
  tree = @draft.tree
  var is_in_use = SideTable<Source, Bool> { items: state.locks.items.map(lock => lock == :locked) }
  for device: Device, info in tree.devices {
    if @is_user[device] { is_in_use[info.input] = true }
  }

  for source: Source, _ in reverse tree.parts {
    if is_in_use[source] and state.input(tree, source) is some(input) { is_in_use[input] = true }
  }

  is_in_use
}

// Gives some parts the settings that the plan has for them, from the crystal down.
fn Shelter.catch_up(edit self, is_due: SideTable<Source, Bool>) {
  for source: Source, _ in @draft.tree.parts {
    if not is_due[source] { continue }
    @draft.is_reserved[source] = true
    write = Write { source, setting: @planned.settings[source] }
    if @draft.state.has(@draft.tree, write) { continue }
    @draft.protect_or_give_up(write)
    if @draft.tree.parts[source].kind is :multiplier(_) { @prepare_for_failure(write) }
    @draft.record(write)
  }
}

// The next write may fail to lock, and be the last. So however they came to be given up on, the
// wards that it would leave unable to start are tried on each spare that they had.
fn Shelter.prepare_for_failure(edit self, lock: Write) {
  // The wards and their spares have to be judged by what a failure would leave, which is the write
  // made and the lock lost. It's only recorded once they've been moved, so that it comes after
  // their writes. Making it a second time then changes nothing.
  @draft.state.apply(@draft.tree, lock)
  for ward in @wards {
    @draft.is_protected[ward] = safety.can_start(@draft.tree, @draft.state, ward)
  }

  for ward in @wards {
    if @draft.is_protected[ward] { continue }
    is_saved = @draft.park_on_old_spare(ward, trial => trial.raise_dividers(lock, ward))
    @draft.is_protected[ward] = is_saved
  }
}

fn Shelter.bring_back(edit self) {
  @draft.is_reserved = @parts_in_use(@planned)
  for source: Source, part in @draft.tree.parts {
    if part.kind is :multiplier(_) { @draft.is_reserved[source] = true }
  }

  @draft.restore()
}

// Protects the devices from a write, and gives up on each one that it can't be made safe for.
fn Draft.protect_or_give_up(edit self, write: Write) {
  harmed = @tree.parts[write.source].devices.filter(device => @harm(write, device) is not none)
  if harmed.is_empty() { return }

  // Each is tried alone, so that one with no spare can't hold up others that share its switch.
  for device in harmed { @is_protected[device] = false }
  movable = harmed.filter(device => {
    var trial = copy self
    trial.is_protected[device] = true
    trial.slow_down(write, device) is none or trial.park(write, device)
  })

  for device in movable { @is_protected[device] = true }
  for _ in 0..=@tree.devices.size {
    var trial = copy self
    obstacle = trial.protect_from(write) else {
      @adopt(trial)
      return
    }

    @is_protected[obstacle.device] = false
  }

  panic("a write is safe once no device is left to harm")
}
