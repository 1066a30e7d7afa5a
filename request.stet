// What a driver has asked for.

import ./rate { Hertz, Ppm }
import ./tree { Device }

internal data Request {
  device: Device,
  target: Hertz,
  tolerance: Ppm,
  holds: SideTable<Device, Hold>,
}

// What a device's pins hold against a request. A driver's own pin on the device that it's retuning
// gives up the rate, but still holds a working clock.
internal type Hold = nothing | clock | rate
