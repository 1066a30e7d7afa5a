// A clock driver. It finds settings that give a device the frequency that its driver asks for, and
// writes them in an order that's safe for the other devices.

pub module

import ./rate
import ./tree

pub type Term = rate.Term

pub type Hertz = rate.Hertz
pub type Ppm = rate.Ppm
pub type Rate = rate.Rate

pub type Tree = tree.Tree
pub type Source = tree.Source
pub type Device = tree.Device
pub type Register = tree.Register
pub type Ratio = tree.Ratio
pub type Ratios = tree.Ratios
pub type Band = tree.Band
pub type BadTree = tree.BadTree
pub type Mistake = tree.Mistake
