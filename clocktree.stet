// A clock driver. It finds settings that give a device the frequency that its driver asks for, and
// writes them in an order that's safe for the other devices.

pub module

must terminate

import ./decide
import ./keep { Keep }
import ./rate
import ./refusal
import ./request { Hold, Request }
import ./safety
import ./state { Lock, State, Write }
import ./tree { DeviceInfo, Part }

part reading

pub type Hertz = rate.Hertz
pub type Ppm = rate.Ppm
pub type Term = rate.Term
pub type Rate = rate.Rate

pub type Tree = tree.Tree
pub type Source = tree.Source
pub type Device = tree.Device
pub type Register = tree.Register
pub type Ratio = tree.Ratio
pub type Ratios = tree.Ratios
pub type Band = tree.Band
pub type BadTree = tree.BadTree
pub type Mistake = tree.Mistake

pub type Refusal = refusal.Refusal
pub type Reason = refusal.Reason

// The chip's clock registers, which the program that imports this package provides.
pub port Chip {
  read(register: Register) -> u32

  // The write has to have taken effect by the time this returns.
  write(register: Register, value: u32)

  // Polls the multiplier that has this register for as long as it may take to lock, and says
  // whether it did.
  wait_for_lock(register: Register) -> Bool
}

// The driver of one chip. It remembers what the registers hold, so nothing else may write them,
// and it can't be copied.
pub unique type Clocks {
  // It has the limits that now stand.
  tree: Tree,
  // The limits that the tree was built with.
  rated: SideTable<Device, Hertz>,
  state: State,
  pins: List<Pin> = [],
  // The standing requests, in the order of their devices.
  keeps: List<Keep> = [],
}
  // After every call, even one that fails, each running device has a working clock within its
  // limit.
  claim safety.is_safe(@tree, @state)
  claim @state.fits(@tree)
  claim every pin in @pins { Int(pin.device) < @tree.devices.size }
  // A pinned device always has a working clock, even if it's stopped.
  claim pins_have_clocks(@tree, @state, @pins)
  // No limit is above its rated one, and those never change.
  claim @rated.items.size == @tree.devices.size
  claim every at, info in @tree.devices { info.limit <= @rated.items[at] }
  claim every method { @rated.items == (old @rated).items }
  // Only `set_limit` changes the tree, and only `pin` and `unpin` change who has pinned what.
  claim every method except [set_limit] { identical(@tree, old @tree) }
  claim every method except [pin, unpin] { @pins == old @pins }
  // Only a request changes a rate.
  claim every pub method except [set_rate, keep] {
    every other: Device { safety.preserves_rate(@tree, old @state, @state, other) }
  }
  // A device has at most one keeper.
  claim every standing in @keeps { Int(standing.device) < @tree.devices.size }
  claim every later in 0..@keeps.size {
    every earlier in 0..later { @keeps[earlier].device < @keeps[later].device }
  }
  claim every method except [set_rate, keep, release] { @keeps == old @keeps }
  // While a request stands, no call takes its device from met to unmet, unless a lock fails in it.
  // Each end of the call is judged by the limits that stand then.
  claim every pub method {
    Chip.wait_for_lock returned false or every standing in @keeps {
      standing.is_satisfied(@tree, @state) or not standing.is_satisfied(old @tree, old @state)
    }
  }
  // The record of each register is the last value that was written to it.
  claim every method { follows(@tree, old @state, @state, Chip.write.calls) }

// A driver goes by any name that it likes, as long as no other driver uses it.
data Pin { driver: Text, device: Device }

spec fn Pin.is_of(self, driver: Str, device: Device) -> Bool {
  @driver == driver and @device == device
}

spec fn pins_have_clocks(tree: Tree, state: State, pins: [Pin]) -> Bool {
  every pin in pins {
    tree.devices.get(Int(pin.device)) is some(info) and state.is_working(tree, info.input)
  }
}

// Takes over a chip as it is, without writing to it. It refuses a chip that already breaks a rule,
// since no promise could hold from there.
pub fn Clocks.attach(take tree: Tree) -> Clocks fails Refusal uses Chip {
  claim Chip.write never called
  claim if succeeds {
    any read_state(_) returned answered {
      was_read(result.tree, answered) and result.state.is_cleared(result.tree, answered)
    }
  }

  claim if succeeds { identical(result.tree, old tree) and result.pins.is_empty() }
  claim if succeeds { result.keeps.is_empty() }
  claim if succeeds {
    every at, info in result.tree.devices { result.rated.items[at] == info.limit }
  }

  var state = read_state(tree)
  state.clear_stale_locks(tree)
  if safety.first_endangered(tree, state) is some(problem) { fail problem }
  rated = SideTable<Device, Hertz>.filled_by(tree.devices, info => info.limit)
  Clocks { tree, rated, state }
}

pub fn Clocks.find_device(self, name: Str) -> Device? {
  Device.at(@tree.devices, try @tree.devices.find_where(info => info.name == name))
}

// The rate that a device runs at, or would if it were started. It's none if the device's clock
// comes through a multiplier that isn't locked.
pub fn Clocks.rate(self, device: Device) -> Rate? {
  spec input = @tree.devices[device].input

  require Int(device) < @tree.devices.size
  claim never panics
  claim (result is not none) == @state.is_working(@tree, input)
  claim if result is some(told) {
    told.numerator * @state.denominator(@tree, input)
      == @state.numerator(@tree, input) * told.denominator
  }

  @state.device_rate(@tree, device).map(exact => exact.in_lowest_terms())
}

pub fn Clocks.is_running(self, device: Device) -> Bool { @state.is_running[device] }

// The limit that was last granted for a device, or else the rated one that the tree gave it.
pub fn Clocks.limit(self, device: Device) -> Hertz {
  require Int(device) < @tree.devices.size
  claim never panics

  @tree.devices[device].limit
}

// Lowers a device's limit, or raises it again as far as its rated one. Nothing is retuned, so a
// device that's running, or is kept and met, has to be within the new limit already.
pub fn Clocks.set_limit(edit self, device: Device, limit: Hertz) fails Refusal {
  spec info = (old @tree).devices[device]
  spec is_exceeded = (old @state).is_working(old @tree, info.input)
    and not safety.can_run(old @tree, old @state, DeviceInfo { ..info, limit })
  spec was_met = any standing in old @keeps {
    standing.device == device and standing.is_satisfied(old @tree, old @state)
  }

  require Int(device) < @tree.devices.size
  claim never panics

  // It's refused in just these two cases.
  claim if limit > @rated[device] or (is_exceeded and @state.is_running[device]) {
    fails Refusal { reason: :too_fast, .. }
  } else if is_exceeded and was_met {
    fails Refusal { reason: :kept, .. }
  } else {
    succeeds
  }

  claim if fails problem { problem.name == info.name and identical(@tree, old @tree) }

  // If it's granted, that one limit is all that changes.
  claim if succeeds {
    @limit(device) == limit and @tree.is_relimited(old @tree, device, limit)
  }

  claim Chip.write never called and identical(@state, old @state)
  claim every source: Source { @state.has_same_clock(old @tree, @tree, source) }

  if limit > @rated[device] { fail refusal.about(@tree, device, :too_fast) }
  if @state.device_rate(@tree, device) is some(present) and present.exceeds(limit) {
    if @state.is_running[device] { fail refusal.about(@tree, device, :too_fast) }
    if @keeps.any(
      standing => standing.device == device and standing.accepts(present, @limit(device))
    ) {
      fail refusal.about(@tree, device, :kept)
    }
  }

  @tree.set_limit(device, limit)
}

// Retunes the chip so that a device gets a rate within `tolerance` of `target`, and returns that
// rate. Each kept device that's met is still met at the end. If the driver has pinned this device
// itself, its pin moves to the new rate, and the device has to have a working clock throughout,
// even if it's stopped. If the driver was keeping this device, a request that's granted ends that.
//
// A refusal leaves the chip untouched, unless its reason is :no_lock. Then the writes have stopped
// at that multiplier, and the branches that were parked stay on their spare sources.
pub fn Clocks.set_rate(
  edit self,
  driver: Str,
  device: Device,
  target: Hertz,
  tolerance: Ppm,
) -> Rate fails Refusal uses Chip {
  claim if succeeds { result.is_within(target, tolerance) }
  claim if succeeds { @rate(device) == result }

  // The device gets a working clock within the tolerance and its limit. A stopped device takes no
  // harm from a rate above its limit, but could never be started on it.
  claim if succeeds {
    Keep { driver, device, target, tolerance }.is_satisfied(@tree, @state)
  }

  // Every write is safe, leaves each pinned device a clock, and leaves the pinned rates as they
  // were at the start of the call. So does the whole call, however it ends.
  claim never uses Chip except [Clocks.write_part]
  claim before Clocks.write_part(clocks, write) {
    safety.is_safe(old @tree, clocks.state.written(old @tree, write))
      and pins_have_clocks(old @tree, clocks.state.written(old @tree, write), old @pins)
      and (old self).honors_pins_in(clocks.state.written(old @tree, write), driver, device)
  }

  claim (old self).honors_pins_in(@state, driver, device)

  // No multiplier is locked outside its band.
  claim before Clocks.write_part(clocks, write) {
    safety.locks_in_band(old @tree, clocks.state, write)
  }

  // It ends the driver's own standing request on this device if it's granted, and no other.
  claim if fails { @keeps == old @keeps }
  claim if succeeds { is_released(old @keeps, @keeps, driver, device) }

  // No device is started or stopped.
  claim @state.is_running.items == (old @state).is_running.items

  // Nothing is written before a refusal, or after a multiplier has failed to lock.
  claim succeeds or Chip.write never called or Chip.wait_for_lock returned false
  claim before Chip.write(_, _) { not Chip.wait_for_lock returned false }
  claim Chip.write called or identical(@state, old @state)

  // A failed lock is always reported, and nothing else is reported as one.
  claim (fails Refusal { reason: :no_lock, .. }) == Chip.wait_for_lock returned false

  // The record changes in `carry_out` alone, so it holds no lock that the chip didn't report.
  claim before Clocks.carry_out(clocks) { identical(clocks.state, old @state) }
  claim every Clocks.carry_out(clocks) returned _ { identical(@state, clocks.state) }
  claim every Clocks.carry_out(clocks) failed _ { identical(@state, clocks.state) }

  // Whatever could panic comes before `carry_out`, so that it can't leave a branch parked.
  claim never uses Clocks.write_part except [Clocks.carry_out]
  claim Clocks.carry_out.calls.size <= 1

  request = Request { device, target, tolerance, holds: @pins_against(driver, device) }
  others = @keeps.filter(other => not other.is_of(driver, device))
  writes = decide.writes_for(@tree, @state, request, others)
  end = safety.rehearse(@tree, @state, writes, request.holds) else panic("a plan breaks a rule")
  exact = end.device_rate(@tree, device) else panic("a plan leaves its device on a working clock")
  achieved = exact.in_lowest_terms()
  if not achieved.is_within(target, tolerance) { panic("a plan missed its tolerance") }
  if exact.exceeds(@tree.devices[device].limit) { panic("a plan is too fast for its own device") }
  if not keep.stay_met(@tree, @state, end, others) { panic("a plan leaves a kept device unmet") }

  proof rate.within_alike(achieved, exact, target, tolerance)
  prove safety.holds_pins(@tree, @state, @state, request.holds)
  @carry_out(writes, request.holds)
  @release(driver, device)
  achieved
}

// Makes a request as `set_rate` does. If it's granted, the target and the tolerance stand until
// this driver releases the device, or is granted another request for it. A device has just one
// keeper.
pub fn Clocks.keep(edit self, driver: Str, device: Device, target: Hertz, tolerance: Ppm) -> Rate
    fails Refusal uses Chip {
  spec standing = Keep { driver, device, target, tolerance }

  // Another driver's keep is refused at once. Any other is one call of `set_rate`.
  claim if any other in old @keeps { other.device == device and other.driver != driver } {
    fails Refusal { reason: :kept, .. } and Clocks.set_rate never called
  } else {
    Clocks.set_rate.calls.size == 1
  }

  claim never uses Chip except [Clocks.set_rate]
  claim before Clocks.set_rate(_, asker, asked, hertz, ppm) {
    standing.is_of(asker, asked) and hertz == target and ppm == tolerance
  }

  claim if succeeds { @rate(device) == result }

  // If it's granted, it stands and is met, in place of the driver's own earlier request.
  claim if succeeds {
    @keeps.has(standing) and standing.is_satisfied(@tree, @state)
  }

  claim every other in old @keeps { other.is_of(driver, device) or @keeps.has(other) }
  claim every other in @keeps { other == standing or (old @keeps).has(other) }
  claim if fails { @keeps == old @keeps }

  if @keeps.any(other => other.device == device and other.driver != driver) {
    fail refusal.about(@tree, device, :kept)
  }

  achieved = @set_rate(driver, device, target, tolerance)
  position = @keeps.find_where(other => other.device > device) else @keeps.size
  @keeps.insert(position, Keep { driver, device, target, tolerance })
  achieved
}

// Ends this driver's standing request on a device, if it has one.
pub fn Clocks.release(edit self, driver: Str, device: Device) {
  claim never panics
  claim is_released(old @keeps, @keeps, driver, device)
  claim Chip.write never called and identical(@state, old @state)

  @keeps.retain(standing => not standing.is_of(driver, device))
}

spec fn is_released(before: [Keep], after: [Keep], driver: Str, device: Device) -> Bool {
  (every standing in before { standing.is_of(driver, device) or after.has(standing) })
    and every standing in after { before.has(standing) and not standing.is_of(driver, device) }
}

// The kept devices that have no clock, or a rate outside their tolerance or above their limit, in
// the order that they were added to the tree.
pub fn Clocks.unmet(self) -> List<Device> {
  claim every device: Device {
    result.has(device) == any standing in @keeps {
      standing.device == device and not standing.is_satisfied(@tree, @state)
    }
  }

  claim every later in 0..result.size {
    every earlier in 0..later { result[earlier] < result[later] }
  }

  @keeps.filter(standing => not standing.is_met(@tree, @state)).map(standing => standing.device)
}

// Every pin holds its rate against a request, except the driver's own on the device that it's
// retuning.
fn Clocks.pins_against(self, driver: Str, device: Device) -> SideTable<Device, Hold> {
  claim result.items.size == @tree.devices.size
  claim every at, hold in result.items {
    (hold != :nothing) == (any pin in @pins { Int(pin.device) == at })
      and (hold == :rate)
        == (any pin in @pins { Int(pin.device) == at and not pin.is_of(driver, device) })
  }

  var holds = SideTable<Device, Hold>.filled(@tree.devices, :nothing)
  for pin in @pins {
    is_own = pin.device == device and pin.driver == driver
    holds[pin.device] = if is_own and holds[pin.device] != :rate { :clock } else { :rate }
  }

  holds
}

// Whether another state gives the same rate to each device whose pin holds against this request.
spec fn Clocks.honors_pins_in(self, other: State, driver: Str, device: Device) -> Bool {
  every pin in @pins {
    if not pin.is_of(driver, device) { safety.preserves_rate(@tree, @state, other, pin.device) }
  }
}

// Makes the writes of a plan that has been rehearsed, until a multiplier fails to lock. Only the
// claims read `_holds`: it's what the plan was rehearsed against, so it lets them say that every
// write leaves the pins what they hold.
fn Clocks.carry_out(edit self, writes: [Write], _holds: SideTable<Device, Hold>) fails Refusal {
  proved require safety.is_safe_plan(@tree, @state, writes, _holds)
  proved require safety.holds_pins(@tree, @state, @state, _holds)
  proved require every pin in @pins { _holds.get(pin.device) is some(:clock | :rate) }
  claim never panics
  claim terminates

  // The writes are made in order, and the record is the result of those that were made.
  claim before Clocks.write_part(clocks, write) {
    writes.get(Clocks.write_part.calls.size) == write
      and identical(
        clocks.state,
        (old @state).replayed(old @tree, writes[..Clocks.write_part.calls.size]),
      )
  }

  claim before Clocks.write_part(clocks, write) {
    safety.is_allowed(old @tree, old @state, clocks.state.written(old @tree, write), _holds)
      and safety.locks_in_band(old @tree, clocks.state, write)
  }

  claim if succeeds {
    Clocks.write_part.calls.size == writes.size
      and identical(@state, (old @state).replayed(@tree, writes))
  }

  claim if fails {
    made = Clocks.write_part.calls.size - 1
    writes.get(made) is some(write)
      and identical(
        @state,
        (old @state).replayed(@tree, writes[..made])
          .written(@tree, write)
          .waited(@tree, write.source, false),
      )
  }

  claim safety.holds_pins(@tree, old @state, @state, _holds)
  claim fails == Chip.wait_for_lock returned false
  claim if fails problem { problem.reason == :no_lock }
  claim Chip.write called or identical(@state, old @state)

  for done, write in writes {
    invariant safety.holds_pins(@tree, old @state, @state, _holds)
    invariant follows(@tree, old @state, @state, Chip.write.calls)
    invariant @pins == old @pins
    invariant identical(@tree, old @tree) and Clocks.write_part.calls.size == done
    invariant identical(@state, (old @state).replayed(@tree, writes[..done]))

    @write_part(write)
  }
}

// The only place where a part's register is written.
fn Clocks.write_part(edit self, write: Write) fails Refusal {
  spec checked = (old @state).written(old @tree, write)

  proved require write.is_in_range(@tree), safety.is_safe(@tree, checked)
  proved require pins_have_clocks(@tree, checked, @pins)
  claim never panics
  claim terminates

  // It makes that one write, and then waits if it was to a multiplier.
  claim before Chip.write(register, value) {
    (old @tree).parts[write.source].register == register and value == write.setting
  }

  claim Chip.write.calls.size == 1
  claim Chip.wait_for_lock.calls.size == Int((old @tree).is_multiplier(write.source))
  claim before Chip.wait_for_lock(register) { Chip.write(register) called }
  claim fails == Chip.wait_for_lock returned false

  // The record becomes the state that was checked, with the outcome of the wait.
  claim identical(@state, checked.waited(old @tree, write.source, succeeds))
  claim every source: Source { state.carries_over(@tree, checked, @state, source) }
  claim if fails { not @state.is_working(@tree, write.source) }
  claim if fails problem {
    problem.reason == :no_lock and problem.name == @tree.parts[write.source].name
  }

  part = @tree.parts[write.source]
  register = part.register else never
  Chip.write(register, u32(write.setting))
  @state.apply(@tree, write)
  if part.kind is not :multiplier(_) { return }

  has_locked = Chip.wait_for_lock(register)
  @state.locks[write.source] = if has_locked { :locked } else { :failed }
  proof state.clocks_carry_over(@tree, checked, @state)
  if not has_locked { fail Refusal { name: part.name, reason: :no_lock } }
}

// Opens a device's gate, if its clock is working and within its limit.
pub fn Clocks.start(edit self, device: Device) fails Refusal uses Chip {
  require Int(device) < @tree.devices.size
  claim never panics
  claim succeeds == safety.can_run(@tree, old @state, @tree.devices[device])
  claim if fails { Chip.write never called and identical(@state, old @state) }

  // It writes a 1 to this device's gate, and records just that.
  claim before Chip.write(register, value) {
    register == (old @tree).devices[device].gate and value == 1
  }

  claim if succeeds {
    Chip.write.calls.size == 1 and identical(@state, (old @state).gated(device, true))
  }

  info = @tree.devices[device]
  if safety.running_harm(@state.device_rate(@tree, device), info.limit) is some(reason) {
    fail refusal.about(@tree, device, reason)
  }

  Chip.write(info.gate, 1)
  @state.is_running[device] = true
}

// Closes a device's gate, unless another driver has pinned its rate.
pub fn Clocks.stop(edit self, driver: Str, device: Device) fails Refusal uses Chip {
  require Int(device) < @tree.devices.size
  claim never panics
  claim succeeds == every pin in old @pins { pin.device != device or pin.driver == driver }
  claim if fails { Chip.write never called and identical(@state, old @state) }

  // It writes a 0 to this device's gate, and records just that.
  claim before Chip.write(register, value) {
    register == (old @tree).devices[device].gate and value == 0
  }

  claim if succeeds {
    Chip.write.calls.size == 1 and identical(@state, (old @state).gated(device, false))
  }

  if @pins.any(pin => pin.device == device and pin.driver != driver) {
    fail refusal.about(@tree, device, :pinned)
  }

  Chip.write(@tree.devices[device].gate, 0)
  @state.is_running[device] = false
}

// Holds a device at its present rate, which it returns, until this driver unpins it. Several
// drivers may pin one device, and pinning it twice is the same as pinning it once.
pub fn Clocks.pin(edit self, driver: Str, device: Device) -> Rate fails Refusal {
  require Int(device) < @tree.devices.size
  claim never panics
  claim if succeeds {
    @pins.any(pin => pin.driver == driver and pin.device == device)
  }

  claim if fails { @pins == old @pins }
  claim every pin in old @pins { @pins.has(pin) }
  claim every pin in @pins { (old @pins).has(pin) or pin.is_of(driver, device) }
  claim succeeds == @state.is_working(@tree, @tree.devices[device].input)
  claim if succeeds { @rate(device) == result }
  claim identical(@state, old @state)

  present = @rate(device) else fail refusal.about(@tree, device, :no_source)
  @pins.push_unique(Pin { driver, device })
  present
}

// Drops this driver's pin on a device, if it has one.
pub fn Clocks.unpin(edit self, driver: Str, device: Device) {
  claim never panics
  claim every pin in old @pins { pin.is_of(driver, device) or @pins.has(pin) }
  claim every pin in @pins { (old @pins).has(pin) and not pin.is_of(driver, device) }
  claim identical(@state, old @state)

  @pins.retain(pin => pin.driver != driver or pin.device != device)
}

spec fn follows(tree: Tree, before: State, after: State, calls: [CallOf<Chip.write>]) -> Bool {
  (every at, part in tree.parts {
    if part.register is some(register) {
      after.settings.items.get(at)
        == (last_written(calls, register).map(value => Int(value))
          else before.settings.items.get(at))
    }
  })
    and every at, info in tree.devices {
      after.is_running.items.get(at)
        == (last_written(calls, info.gate).map(value => value != 0)
          else before.is_running.items.get(at))
    }
}

spec fn last_written(calls: [CallOf<Chip.write>], register: Register) -> u32? {
  call = try calls.last()
  if call.args.register == register { return call.args.value }
  last_written(calls[..calls.size - 1], register)
}
