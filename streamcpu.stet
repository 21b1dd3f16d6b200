// Emulates a processor whose stream registers walk sorted lists, and measures its programs against
// ordinary compare-and-branch loops.

pub module

import ./core/hardware
import ./core/memory

pub type Positive = hardware.Positive

pub type Entry = memory.Entry
pub type Memory = memory.Memory
pub type OutOfOrder = memory.OutOfOrder
pub type Hardware = hardware.Hardware
