// What a driver has asked for.

import ./rate { Hertz, Ppm }
import ./tree { Device }

internal data Request {
  device: Device,
  target: Hertz,
  tolerance: Ppm,
  // The devices whose rates this request mustn't change.
  is_pinned: SideTable<Device, Bool>,
}
