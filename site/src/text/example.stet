// The texts that an author can start from.

pub const water_and_nets: Str = embed "example.txt"
