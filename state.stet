// What the registers hold, and the rates that follow from that.

import ./rate { Rate }
import ./tree { Device, Part, Source, Tree }

part proofs/state

// A multiplier's output is only a working clock while it's `locked`. It's `failed` from an attempt
// that didn't lock until one that does.
internal type Lock = locked | unlocked | failed

internal data State {
  settings: SideTable<Source, Int>,
  // Only a multiplier's entry means anything.
  locks: SideTable<Source, Lock>,
  is_running: SideTable<Device, Bool>,
}

// A value for one part's register.
internal data Write { source: Source, setting: Int }

// Whether the part has a register, and that can hold the setting.
internal fn Write.is_in_range(self, tree: Tree) -> Bool {
  part = tree.parts.get(Int(@source)) else return false
  part.register is not none and part.min_setting <= @setting <= min(part.max_setting, 0xffff_ffff)
}

// The part that this one takes its clock from at present, or none for the crystal.
internal fn State.input(self, tree: Tree, source: Source) -> Source? {
  tree.parts[source].input(@settings[source])
}

// Whether a part's clock comes through `upstream` at present. A part feeds itself.
internal fn State.feeds(self, tree: Tree, upstream: Source, source: Source) -> Bool {
  claim result == is_fed_by(tree, @settings.items, Int(source), Int(upstream))

  var at = source
  while at > upstream {
    invariant is_fed_by(tree, @settings.items, Int(source), Int(upstream))
      == is_fed_by(tree, @settings.items, Int(at), Int(upstream))
    invariant at <= source

    at = @input(tree, at) else return false
  }

  at == upstream
}

// The rate of a part's output, or none if it comes through a multiplier that isn't locked.
internal fn State.rate(self, tree: Tree, source: Source) -> Rate? {
  claim (result is not none) == @is_working(tree, source)
  claim if result is some(rate) {
    rate.numerator == @numerator(tree, source) and rate.denominator == @denominator(tree, source)
  }

  var factor = 1, divisor = 1, at = source
  loop {
    // The clock is that of `at`, scaled by the parts that have been passed on the way up.
    invariant @is_working(tree, source) == @is_working(tree, at)
    invariant @numerator(tree, source) == factor * @numerator(tree, at)
    invariant @denominator(tree, source) == divisor * @denominator(tree, at)

    // The tree has left room for the rest of the way, so nothing overflows.
    invariant if @fits(tree) and Int(source) < tree.parts.size {
      at <= source and has_room(tree.parts[source], tree.parts[at], factor, divisor)
    }

    match tree.parts[at].kind {
      :crystal(hertz) => return Rate.whole(hertz).scaled(factor, divisor)
      :multiplier(_) if @locks[at] != :locked => return none
      :multiplier(_) => factor *= @settings[at]
      :divider => divisor *= @settings[at]
      :switch => {}
    }

    at = @input(tree, at) else panic("only the crystal has no input")
  }
}

// The rate at a device's gate, whether or not the gate is open.
internal fn State.device_rate(self, tree: Tree, device: Device) -> Rate? {
  proved require @fits(tree), Int(device) < tree.devices.size
  claim never panics

  @rate(tree, tree.devices[device].input)
}

// What `rate` would return just after a write, without making it.
internal fn State.rate_after(self, tree: Tree, write: Write, source: Source) -> Rate? {
  var factor = 1, divisor = 1, at = source, has_passed_multiplier = false
  loop {
    part = tree.parts[at]
    if part.kind is :multiplier(_) {
      if @locks[at] != :locked { return none }
      has_passed_multiplier = true
    }

    if at == write.source and has_passed_multiplier { return none }
    setting = if at == write.source { write.setting } else { @settings[at] }
    match part.kind {
      :crystal(hertz) => return Rate.whole(hertz).scaled(factor, divisor)
      :multiplier(_) => factor *= setting
      :divider => divisor *= setting
      :switch => {}
    }

    at = part.input(setting) else panic("only the crystal has no input")
  }
}

// Whether a part already has this setting, and is locked if it's a multiplier.
internal fn State.has(self, tree: Tree, write: Write) -> Bool {
  is_multiplier = tree.parts[write.source].kind is :multiplier(_)
  @settings[write.source] == write.setting
    and (not is_multiplier or @locks[write.source] == :locked)
}

// Makes a write, which costs each multiplier that the part feeds its lock.
internal fn State.apply(edit self, tree: Tree, write: Write) {
  claim identical(self, (old self).written(tree, write))

  @settings[write.source] = write.setting
  for source: Source, _ in tree.parts {
    invariant @locks.items.size == (old @locks).items.size
    invariant every at, lock in (old @locks).items {
      @locks.items[at]
        == if at < Int(source) { lock_after(tree, @settings.items, write, at, lock) } else { lock }
    }

    if @locks[source] == :locked and @feeds(tree, write.source, source) {
      @locks[source] = :unlocked
    }
  }
}

// Supposes that a part which has just been written goes on to lock, if it's a multiplier.
internal fn State.assume_lock(edit self, tree: Tree, source: Source) {
  claim identical(self, (old self).waited(tree, source, true))

  if tree.parts[source].kind is :multiplier(_) { @locks[source] = :locked }
}

// A multiplier may go on reporting a lock after its input has stopped. It gives no clock, so it's
// recorded like any other that's off.
internal fn State.clear_stale_locks(edit self, tree: Tree) {
  proved require @fits(tree)
  claim @fits(tree) and @is_cleared(tree, old self)

  reported = copy self
  for source: Source, _ in tree.parts {
    if reported.rate(tree, source) is none { @locks[source] = :unlocked }
  }
}

// Whether this is the other state, less the locks of the parts that have no working clock.
internal spec fn State.is_cleared(self, tree: Tree, other: State) -> Bool {
  @settings.items == other.settings.items
    and @is_running.items == other.is_running.items
    and every source: Source {
      if Int(source) < tree.parts.size {
        @locks.get(source)
          == if other.is_working(tree, source) { other.locks.get(source) } else { :unlocked }
      }
    }
}

// Whether there's an entry for each part and device, and each setting is in its range. A multiplier
// that isn't locked may hold anything.
internal spec fn State.fits(self, tree: Tree) -> Bool {
  @settings.items.size == tree.parts.size
    and @locks.items.size == tree.parts.size
    and @is_running.items.size == tree.devices.size
    and every at, part in tree.parts {
      part.kind is :crystal(_)
        or (part.kind is :multiplier(_) and @locks.items[at] != :locked)
        or part.min_setting <= @settings.items[at] <= part.max_setting
    }
}

// Whether any rate of `upstream` can be scaled like this, within the largest terms of `part`.
spec fn has_room(part: Part, upstream: Part, factor: Int, divisor: Int) -> Bool {
  factor >= 1
    and factor * upstream.max_numerator <= part.max_numerator
    and divisor >= 1
    and divisor * upstream.max_denominator <= part.max_denominator
}

// A gate changes no clock.
internal spec fn State.gated(self, device: Device, is_open: Bool) -> State {
  if Int(device) >= @is_running.items.size { return self }
  State {
    ..self,
    is_running: SideTable { items: @is_running.items.with_item_at(Int(device), is_open) },
  }
}

// What the claims take a write to do to a chip. It changes one setting and no gate, and each locked
// multiplier that the part feeds loses its lock.
internal spec fn State.written(self, tree: Tree, write: Write) -> State {
  settings = range_list(0, @settings.items.size)
    .map(at => if at == Int(write.source) { write.setting } else { @settings.items[at] })
  locks = range_list(0, @locks.items.size)
    .map(at => lock_after(tree, settings, write, at, @locks.items[at]))
  State { ..self, settings: SideTable { items: settings }, locks: SideTable { items: locks } }
}

// The state after some writes, if each multiplier among them locks.
internal spec fn State.replayed(self, tree: Tree, writes: [Write]) -> State {
  last = writes.last() else return self
  @replayed(tree, writes[..writes.size - 1]).written(tree, last).waited(tree, last.source, true)
}

// The state once the wait for a multiplier is over. Any other part has no wait.
internal spec fn State.waited(self, tree: Tree, source: Source, has_locked: Bool) -> State {
  if not tree.is_multiplier(source) or Int(source) >= @locks.items.size { return self }
  lock: Lock = if has_locked { :locked } else { :failed }
  State { ..self, locks: SideTable { items: @locks.items.with_item_at(Int(source), lock) } }
}

spec fn lock_after(tree: Tree, settings: [Int], write: Write, at: Int, lock: Lock) -> Lock {
  if lock == :locked and at < tree.parts.size and is_fed_by(tree, settings, at, Int(write.source)) {
    :unlocked
  } else {
    lock
  }
}

spec fn is_fed_by(tree: Tree, settings: [Int], at: Int, upstream: Int) -> Bool {
  decreases at
  claim if result { upstream <= at }

  at == upstream
    or (feeder(tree, settings, at) is some(input)
      and is_fed_by(tree, settings, Int(input), upstream))
}

// The claims define a part's clock like this, one part at a time.

internal spec fn State.is_working(self, tree: Tree, source: Source) -> Bool {
  decreases Int(source)

  kind = tree.parts.get(Int(source))?.kind else return false
  if kind is :crystal(_) { return true }
  if kind is :multiplier(_) and @locks.get(source) != :locked { return false }
  feeder(tree, @settings.items, Int(source)) is some(input) and @is_working(tree, input)
}

internal spec fn State.numerator(self, tree: Tree, source: Source) -> Int {
  decreases Int(source)

  kind = tree.parts.get(Int(source))?.kind else return 0
  if kind is :crystal(hertz) { return hertz }
  input = feeder(tree, @settings.items, Int(source)) else return 0
  factor = if kind is :multiplier(_) { @setting_of(source) } else { 1 }
  @numerator(tree, input) * factor
}

internal spec fn State.denominator(self, tree: Tree, source: Source) -> Int {
  decreases Int(source)

  kind = tree.parts.get(Int(source))?.kind else return 1
  input = feeder(tree, @settings.items, Int(source)) else return 1
  divisor = if kind is :divider { @setting_of(source) } else { 1 }
  @denominator(tree, input) * divisor
}

internal spec fn State.has_same_clock(self, before: Tree, after: Tree, source: Source) -> Bool {
  @is_working(after, source) == @is_working(before, source)
    and @numerator(after, source) == @numerator(before, source)
    and @denominator(after, source) == @denominator(before, source)
}

spec fn feeder(tree: Tree, settings: [Int], at: Int) -> Source? {
  part = try tree.parts.get(at)
  if part.kind is :crystal(_) { return none }
  input = try part.inputs.get(if part.kind is :switch { settings.get(at) else 0 } else { 0 })
  if 0 <= Int(input) < at { input } else { none }
}

spec fn State.setting_of(self, source: Source) -> Int { @settings.get(source) else 0 }
