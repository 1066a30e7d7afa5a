// A clock driver. It finds settings that give a device the frequency that its driver asks for, and
// writes them in an order that's safe for the other devices.

pub module

import ./rate

pub type Term = rate.Term

pub type Hertz = rate.Hertz
pub type Ppm = rate.Ppm
pub type Rate = rate.Rate
