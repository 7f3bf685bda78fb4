// A heap that outlasts a processor reset.

pub module

import ./memory

pub type Address = memory.Address

pub type Memory = memory.Memory
