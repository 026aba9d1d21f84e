// Holds a short sequence in one vector, with a byte for each code.

import ./remainders { Code }

pub const capacity = 16

// The bytes after the sequence are 0.
pub type Packed = [u8; capacity]

// No packed sequence has this code or a larger one.
const other: u8 = 255

// Returns none if the sequence is too long, or has too large a code.
pub fn pack(codes: [Code]) -> Packed? {
  if codes.size > capacity { return none }
  var bytes = [u8(0); capacity], largest: Code = 0
  for at, code in codes {
    bytes[at] = u8.wrap(code)
    largest = max(largest, code)
  }

  if largest < other { bytes } else { none }
}

pub fn size_of(bytes: Packed) -> Size {
  (bytes.load_le64(0).bit_width() + 7) / 8 + (bytes.load_le64(8).bit_width() + 7) / 8
}
