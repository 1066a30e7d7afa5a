// A request that stands after it has been granted.

import ./rate { Hertz, Ppm, Rate }
import ./state { State }
import ./tree { Device, Tree }

internal data Keep { driver: Text, device: Device, target: Hertz, tolerance: Ppm }

internal fn Keep.is_of(self, driver: Str, device: Device) -> Bool {
  @driver == driver and @device == device
}

// Whether the device is getting what its keeper asked for, or would if it were started.
internal fn Keep.is_met(self, tree: Tree, state: State) -> Bool {
  info = tree.devices[@device]
  state.rate(tree, info.input) is some(rate)
    and rate.is_within(@target, @tolerance)
    and not rate.exceeds(info.limit)
}
