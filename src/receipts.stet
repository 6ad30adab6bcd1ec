// A receipt is the field of an ACK that says which version of a data packet was stored.
//
// Plain Kermit has to repeat a packet exactly, since an ACK may be for any copy of it. So a long
// packet that's in flight when the line turns bad may never get through. With receipts, each retry
// can be a shorter start of the same bytes, and the sender goes on from the end of the one that was
// stored.

import ./packets { longest_long, to_characters, to_number }

// Keeps a receipt apart from the X or Z that declines a file.
const receipt_mark = '='

// `size` is that of the field that was stored.
pub fn write(size: Size) -> [u8; 3] {
  require size <= longest_long
  claim read(result) == size

  digits = to_characters(size)
  [receipt_mark, digits[0], digits[1]]
}

pub fn read(field: [u8]) -> Size? {
  [mark, high, low] = field else return none
  if mark == receipt_mark { to_number(high, low) } else { none }
}
