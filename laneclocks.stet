// Vector clocks that are stored as small offsets from a shared base, packed into words.

pub module
