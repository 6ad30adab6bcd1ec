// Turns any bytes into printable characters and back, with Kermit's prefixes.
//
// A data field is a row of units, and each unit is
// `[repeat count] [eighth_bit] [control] character`.

// The characters from ? to _ are left out, since after the control prefix they stand for control
// characters.
pub type Prefix = u8 where 33 <= it <= 62 or 96 <= it <= 126

// The prefixes for one direction of a transfer. One that's none wasn't agreed.
pub data Prefixes { control: Prefix = '#', eighth_bit: Prefix? = none, repeat: Prefix? = none }
  where eighth_bit != control and repeat != control and (repeat is none or repeat != eighth_bit)

// A data field, and how many bytes it stands for.
pub data Escaped { field: List<u8>, count: Size }

// A field with this much room can hold any one unit.
pub const longest_unit = 5

// A count has to fit in one printable character.
const longest_run = 94

// A shorter run takes no less room with a count than without one.
const shortest_run = 4

type RunLength = Int where 1 <= it <= longest_run
type UnitSize = Int where 1 <= it <= longest_unit

// Whether a line may take this byte for a control character. Many ignore the eighth bit.
pub fn is_control(byte: u8) -> Bool { byte % 128 < 32 or byte % 128 == 127 }

// Escapes as many of the first bytes as fit in `room` characters. It never splits a unit.
pub fn escape(bytes: [u8], prefixes: Prefixes, room: Size) -> Escaped {
  claim result.count <= bytes.size and result.field.size <= room
  claim if room >= longest_unit and not bytes.is_empty() { result.count > 0 }
  claim is_whole(result.field, prefixes)
    and meaning(result.field, prefixes) == bytes[..result.count]

  // **Nothing for the line to swallow.**
  claim every character in result.field { 32 <= character % 128 <= 126 }
  claim if prefixes.eighth_bit is not none or bytes[..result.count].all(byte => byte < 128) {
    every character in result.field { character < 128 }
  }

  var field = List<u8>(), count: Size = 0
  while count < bytes.size {
    // The field so far stands for the bytes so far.
    invariant is_whole(field, prefixes) and meaning(field, prefixes) == bytes[..count]

    length = if prefixes.repeat is none { 1 } else { run_length(bytes[count..]) }
    unit = escape_run(bytes[count], length, prefixes)
    if unit.size > room - field.size { break }

    proof fields_join(field, unit, prefixes)
    field.extend(unit)
    count += length
  }

  Escaped { field, count }
}

// Returns how many of the first bytes to send as one unit.
fn run_length(bytes: [u8]) -> RunLength {
  require not bytes.is_empty()
  claim result <= bytes.size and every i in 0..result { bytes[i] == bytes[0] }

  var length: RunLength = 1
  while length < min(bytes.size, longest_run) and bytes[length] == bytes[0] { length += 1 }
  if length >= shortest_run { length } else { 1 }
}

fn escape_run(byte: u8, length: RunLength, prefixes: Prefixes) -> List<u8> {
  require length == 1 or prefixes.repeat is not none
  claim 1 <= result.size <= longest_unit
  claim first_unit_of(result, prefixes) is some(unit)
    and unit.byte == byte
    and unit.length == length
    and unit.size == result.size
  claim every character in result { 32 <= character % 128 <= 126 }
  claim if prefixes.eighth_bit is not none or byte < 128 {
    every character in result { character < 128 }
  }

  var unit = List<u8>(), character = byte
  if length > 1 and prefixes.repeat is some(prefix) { unit.extend([prefix, u8(32 + length)]) }
  if byte >= 128 and prefixes.eighth_bit is some(prefix) {
    unit.push(prefix)
    character -= 128
  }

  if is_control(character) {
    unit.push(prefixes.control)
    character ^= 64
  } else if prefixes.has(character % 128) {
    unit.push(prefixes.control)
  }

  unit.push(character)
  unit
}

fn Prefixes.has(self, character: u8) -> Bool {
  character == @control or character == @eighth_bit or character == @repeat
}

// Returns the bytes that a field stands for, or none if it ends inside a unit or has a bad count.
pub fn unescape(field: [u8], prefixes: Prefixes) -> List<u8>? {
  claim (result is not none) == is_whole(field, prefixes)
  claim if result is some(bytes) { bytes == meaning(field, prefixes) }

  var bytes = List<u8>(), at: Size = 0
  while at < field.size {
    decreases field.size - at
    invariant at <= field.size and is_whole(field[at..], prefixes) == is_whole(field, prefixes)

    // What's been read and what's left add up to the whole.
    invariant bytes + meaning(field[at..], prefixes) == meaning(field, prefixes)

    unit = try first_unit(field[at..], prefixes)
    bytes.grow_by(unit.length, unit.byte)
    at += unit.size
  }

  bytes
}

// `size` characters that stand for `length` copies of `byte`.
data Unit { byte: u8, length: RunLength, size: UnitSize }

fn first_unit(field: [u8], prefixes: Prefixes) -> Unit? {
  claim result == first_unit_of(field, prefixes)

  var at: Size = 0, length: RunLength = 1
  if (try field.get(at)) == prefixes.repeat {
    length = try RunLength.of(Int(try field.get(at + 1)) - 32)
    at += 2
  }

  has_eighth_bit = (try field.get(at)) == prefixes.eighth_bit
  if has_eighth_bit { at += 1 }

  is_quoted = (try field.get(at)) == prefixes.control
  if is_quoted { at += 1 }

  var byte = try field.get(at)
  if is_quoted and '?' <= byte % 128 <= '_' { byte ^= 64 }
  if has_eighth_bit { byte |= 128 }
  Unit { byte, length, size: at + 1 }
}

// **Exact bytes.** Unescaping restores whatever was escaped.
pub proof fn round_trip(bytes: [u8], prefixes: Prefixes, room: Size) {
  spec escaped = escape(bytes, prefixes, room)
  claim unescape(escaped.field, prefixes) is some(restored) and restored == bytes[..escaped.count]
}

// The bytes that a field's whole units stand for.
pub spec fn meaning(field: [u8], prefixes: Prefixes) -> [u8] {
  decreases field.size

  unit = first_unit_of(field, prefixes) else return []
  List.filled(unit.length, unit.byte) + meaning(field[unit.size..], prefixes)
}

// Whether a field is made of whole units.
pub spec fn is_whole(field: [u8], prefixes: Prefixes) -> Bool {
  decreases field.size

  unit = first_unit_of(field, prefixes) else return field.is_empty()
  is_whole(field[unit.size..], prefixes)
}

spec fn first_unit_of(field: [u8], prefixes: Prefixes) -> Unit? {
  claim if result is some(unit) { unit.size <= field.size }

  is_run = field.size > 0 and field[0] == prefixes.repeat
  if is_run and not (field.size > 1 and 33 <= field[1] <= 126) { return none }

  high_at = if is_run { 2 } else { 0 }
  is_high = high_at < field.size and field[high_at] == prefixes.eighth_bit
  quote_at = if is_high { high_at + 1 } else { high_at }
  is_quoted = quote_at < field.size and field[quote_at] == prefixes.control
  at = if is_quoted { quote_at + 1 } else { quote_at }
  if at >= field.size { return none }

  low = if is_quoted and 63 <= field[at] % 128 <= 95 { field[at] ^ 64 } else { field[at] }
  Unit {
    byte: if is_high { low | 128 } else { low },
    length: if is_run { field[1] - 32 } else { 1 },
    size: at + 1,
  }
}

proof fn fields_join(first: [u8], second: [u8], prefixes: Prefixes) {
  require is_whole(first, prefixes)
  decreases first.size
  claim is_whole(first + second, prefixes) == is_whole(second, prefixes)
  claim meaning(first + second, prefixes) == meaning(first, prefixes) + meaning(second, prefixes)

  if first_unit_of(first, prefixes) is some(unit) {
    prove first_unit_of(first + second, prefixes) == unit
    fields_join(first[unit.size..], second, prefixes)
  }
}
