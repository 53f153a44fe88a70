// Named ranges of the guest's virtual memory.
pub module

// `last` is the address of the last byte, so that a region can reach the top of memory.
pub data Region { name: Text, first: u64, last: u64 } where first <= last
