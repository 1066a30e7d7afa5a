// Once the route is settled, brings the other parts back toward the rates that they had at the
// start, as far as that's safe. That's what ends the parking of a neighbor.

part of plan

// Restores each part, from the crystal down.
internal fn Draft.restore(edit self) {
  if @writes.is_empty() { return }

  // A divider that's lent as a spare may not be safe to lower until the parked devices have left.
  // So it waits for a second pass, along with all that it feeds.
  var is_waiting = SideTable<Source, Bool>.filled(@tree.parts, false), needed = List<Source>()
  for source: Source, part in @tree.parts {
    old_input = @start.input(@tree, source) else continue
    if @is_reserved[source] { continue }
    is_lent = part.kind is :divider and @is_off_rate(source) and @users(source).has_parked
    if is_lent and @users(source).has_own { needed.push(source) }
    if is_lent or is_waiting[old_input] or @awaits_spare(source, is_waiting) {
      is_waiting[source] = true
      continue
    }

    // A branch leaves a spare that's needed by its own devices, even if that gives it its old rate.
    if part.kind is :switch and needed.any(spare => @state.feeds(@tree, spare, source)) {
      @restore_switch(Write { source, setting: @start.settings[source] })
    } else {
      @restore_part(source)
    }

    is_waiting[source] = @state.input(@tree, source) is some(input) and is_waiting[input]
  }

  for source: Source, _ in @tree.parts {
    if is_waiting[source] { @restore_part(source) }
  }
}

// Whether a switch is parked on a spare that will give it exactly its old rate, once that's
// restored.
fn Draft.awaits_spare(self, source: Source, is_waiting: SideTable<Source, Bool>) -> Bool {
  @state.input(@tree, source) is some(spare)
    and is_waiting[spare]
    and safety.is_same(@start.rate(@tree, spare), @start.rate(@tree, source))
}

fn Draft.is_off_rate(self, source: Source) -> Bool {
  not safety.is_same(@start.rate(@tree, source), @state.rate(@tree, source))
}

// The protected devices that a part feeds. Its own were there at the start, and the rest are
// parked.
data Users { has_own: Bool = false, has_parked: Bool = false, has_parked_at_old_rate: Bool = false }

fn Draft.users(self, source: Source) -> Users {
  var users = Users {}
  for device in @tree.parts[source].devices {
    input = @tree.devices[device].input
    if not @is_protected[device] or not @state.feeds(@tree, source, input) { continue }
    if @start.feeds(@tree, source, input) {
      users.has_own = true
    } else {
      users.has_parked = true
      if not @is_off_rate(input) { users.has_parked_at_old_rate = true }
    }
  }

  users
}

fn Draft.restore_part(edit self, source: Source) {
  wanted = @start.rate(@tree, source) else return
  if not @is_off_rate(source) { return }
  match @tree.parts[source].kind {
    :crystal(_) => panic("the crystal's rate never changes")
    :multiplier(band) => @restore_multiplier(source, band, wanted)
    // A change would only upset the devices that are parked on it.
    :divider if @users(source) is Users { has_own: false, has_parked_at_old_rate: true, .. } => {}
    :divider => @restore_divider(source, wanted)
    :switch => @restore_switch(Write { source, setting: @start.settings[source] })
  }
}

// The multiplier has lost its lock, so no device that's running or pinned depends on it.
fn Draft.restore_multiplier(edit self, source: Source, band: Band, wanted: Rate) {
  part = @tree.parts[source]
  input = @state.rate(@tree, part.inputs[0]) else return
  (least, greatest) = part.lockable_factors(band, input) else return
  @record(Write { source, setting: Int(wanted.ratio_to(input, :half_even).clamp(least, greatest)) })
}

fn Draft.restore_divider(edit self, source: Source, wanted: Rate) {
  part = @tree.parts[source]
  input = @state.rate(@tree, part.inputs[0]) else return
  present = @state.settings[source]
  var setting = Int(input.ratio_to(wanted, :half_even).clamp(part.min_setting, part.max_setting))
  if setting < present {
    // The present divisor is safe, so this finds the least one that is.
    ideal = setting
    setting += (present - ideal).partition_point(step => {
      @obstacle(Write { source, setting: ideal + step }) is not none
    })
  }

  write = Write { source, setting }
  if setting != present and @obstacle(write) is none { @record(write) }
}

fn Draft.restore_switch(edit self, write: Write) {
  if @state.has(@tree, write) { return }
  var trial = copy self
  if trial.add_safely(write) is none { @adopt(trial) }
}
