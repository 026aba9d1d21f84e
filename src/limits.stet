// The only panics that a call can reach. Each is at a limit of the package's 32-bit numbers, which
// takes tens of gigabytes to get to.

// There are over 4 billion entries or different symbols, or billions of remainders.
pub fn too_large() -> never { panic("the dictionary is too large") }

pub fn too_many_edits() -> never { panic("a match is over 4 billion edits away") }
