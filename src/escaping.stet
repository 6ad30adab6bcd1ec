// Turns any bytes into printable characters and back, with Kermit's prefixes.
//
// A data field is a row of units, and each unit is
// `[repeat count] [eighth_bit] [control] character`.

// The characters from ? to _ are left out, since after the control prefix they stand for control
// characters.
pub type Prefix = u8 where 33 <= it <= 62 or 96 <= it <= 126

// The prefixes for one direction of a transfer. One that's none wasn't agreed.
pub data Prefixes { control: Prefix = '#', eighth_bit: Prefix? = none, repeat: Prefix? = none }
  where eighth_bit != control and repeat != control and (repeat is none or repeat != eighth_bit)

// A data field, and how many bytes it stands for.
pub data Escaped { field: List<u8>, count: Size }

// A field with this much room can hold any one unit.
pub const longest_unit = 5

// A count has to fit in one printable character.
const longest_run = 94

// A shorter run takes no less room with a count than without one.
const shortest_run = 4

type RunLength = Int where 1 <= it <= longest_run

// Whether a line may take this byte for a control character. Many ignore the eighth bit.
pub fn is_control(byte: u8) -> Bool { byte % 128 < 32 or byte % 128 == 127 }

// Escapes as many of the first bytes as fit in `room` characters. It never splits a unit.
pub fn escape(bytes: [u8], prefixes: Prefixes, room: Size) -> Escaped {
  var field = List<u8>(), count: Size = 0
  while count < bytes.size {
    length = if prefixes.repeat is none { 1 } else { run_length(bytes[count..]) }
    size_before = field.size
    put_unit(edit field, bytes[count], length, prefixes)
    if field.size > room {
      field.truncate(size_before)
      break
    }

    count += length
  }

  Escaped { field, count }
}

// Returns how many of the first bytes to send as one unit.
fn run_length(bytes: [u8]) -> RunLength {
  var length: RunLength = 1
  while length < min(bytes.size, longest_run) and bytes[length] == bytes[0] { length += 1 }
  if length >= shortest_run { length } else { 1 }
}

fn put_unit(edit field: List<u8>, byte: u8, length: RunLength, prefixes: Prefixes) {
  if length > 1 and prefixes.repeat is some(prefix) {
    field.push(prefix)
    field.push(u8(32 + length))
  }

  var character = byte
  if byte >= 128 and prefixes.eighth_bit is some(prefix) {
    field.push(prefix)
    character -= 128
  }

  if is_control(character) {
    field.push(prefixes.control)
    character ^= 64
  } else if prefixes.has(character % 128) {
    field.push(prefixes.control)
  }

  field.push(character)
}

fn Prefixes.has(self, character: u8) -> Bool {
  character == @control or character == @eighth_bit or character == @repeat
}

// Returns the bytes that a field stands for, or none if it ends inside a unit or has a bad count.
pub fn unescape(field: [u8], prefixes: Prefixes) -> List<u8>? {
  var bytes = List<u8>(), at: Size = 0
  while at < field.size {
    unit = try first_unit(field[at..], prefixes)
    bytes.grow_by(unit.length, unit.byte)
    at += unit.size
  }

  bytes
}

// `size` characters that stand for `length` copies of `byte`.
data Unit { byte: u8, length: RunLength, size: Size }

fn first_unit(field: [u8], prefixes: Prefixes) -> Unit? {
  var at: Size = 0, length: RunLength = 1
  if (try field.get(at)) == prefixes.repeat {
    length = try RunLength.of(Int(try field.get(at + 1)) - 32)
    at += 2
  }

  has_eighth_bit = (try field.get(at)) == prefixes.eighth_bit
  if has_eighth_bit { at += 1 }

  is_quoted = (try field.get(at)) == prefixes.control
  if is_quoted { at += 1 }

  var byte = try field.get(at)
  if is_quoted and '?' <= byte % 128 <= '_' { byte ^= 64 }
  if has_eighth_bit { byte |= 128 }
  Unit { byte, length, size: at + 1 }
}
