// The only panics that a call can reach. Each is at a limit of the package's 32-bit numbers, which
// takes tens of gigabytes to get to, or at the last of its ids.

// Every id is below this. A million new entries a second would take over 1,000 years to get there.
pub const id_count = 1 << 55

// There are over 4 billion entries or different symbols, billions of remainders, or no ids left.
pub fn too_large() -> never { panic("the dictionary is too large") }

pub fn too_many_edits() -> never { panic("a match is over 4 billion edits away") }
