// A request that stands after it has been granted.

import ./rate { Hertz, Ppm, Rate }
import ./safety
import ./state { State }
import ./tree { Device, Tree }

internal data Keep { driver: Text, device: Device, target: Hertz, tolerance: Ppm }

internal fn Keep.is_of(self, driver: Str, device: Device) -> Bool {
  @driver == driver and @device == device
}

// Whether the device is getting what its keeper asked for, or would if it were started.
internal fn Keep.is_met(self, tree: Tree, state: State) -> Bool {
  claim result == @is_satisfied(tree, state)

  info = tree.devices[@device]
  state.rate(tree, info.input) is some(rate) and @accepts(rate, info.limit)
}

internal fn Keep.accepts(self, rate: Rate, limit: Hertz) -> Bool {
  rate.is_within(@target, @tolerance) and not rate.exceeds(limit)
}

// Whether going from one state to the other leaves each of these met, if it was.
internal fn stay_met(tree: Tree, before: State, after: State, keeps: [Keep]) -> Bool {
  claim result == every keep in keeps { keep.survives(tree, before, after) }

  keeps.all(keep => keep.is_met(tree, after) or not keep.is_met(tree, before))
}

// The rule, as the claims state it: a working clock that's within the limit and the tolerance.
internal spec fn Keep.is_satisfied(self, tree: Tree, state: State) -> Bool {
  info = tree.devices.get(Int(@device)) else return false
  actual = state.numerator(tree, info.input)
  wanted = @target * state.denominator(tree, info.input)
  safety.can_run(tree, state, info)
    and max(actual - wanted, wanted - actual) * 1_000_000 <= wanted * @tolerance
}

internal spec fn Keep.survives(self, tree: Tree, before: State, after: State) -> Bool {
  @is_satisfied(tree, after) or not @is_satisfied(tree, before)
}
