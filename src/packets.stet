// Writes and reads Kermit's packets, which have a short form and a long one:
//
//     mark length sequence kind field check terminator
//     mark space sequence kind length length header_check field check terminator

import crc
import ./escaping { is_control }

pub type Sequence = Int where 0 <= it <= 63
pub type ControlCharacter = u8 where 1 <= it <= 31

// A number that fits in one printable character.
pub type Digit = Int where 0 <= it <= 94

// A packet's length counts what follows its length character, to the end of its check.
pub type ShortLimit = Int where shortest_limit <= it <= longest_short
pub type LongLimit = Int where shortest_limit <= it <= longest_long

// The least that an end may ask for. It leaves room for any one unit beside any check.
pub const shortest_limit = 10
pub const longest_short = 94
pub const longest_long = 9024

const short_header = 2
const long_header = 5

pub table Kind | letter: u8 {
  send_init    | 'S'
  confirmation | 'P'  // The library's own, with a letter that Kermit doesn't use.
  file_name    | 'F'
  file_data    | 'D'
  end_of_file  | 'Z'
  end_of_batch | 'B'
  ack          | 'Y'
  nak          | 'N'
  error        | 'E'
  unknown      | '?'
}

// Kermit's block checks, from the weakest to the strongest.
pub type Check = sum6 | sum12 | crc16

// How many characters a check takes, which is also the number that Kermit knows it by.
pub table Check.size(self) -> Int {
  :sum6  => 1
  :sum12 => 2
  :crc16 => 3
}

// Whether ordinary line noise may pass this check.
pub fn Check.is_weak(self) -> Bool { self is not :crc16 }

pub data Packet { sequence: Sequence, kind: Kind, field: List<u8> = [] }
  where field.size <= longest_long

// How packets are written for the other end. The defaults are Kermit's, for an end that hasn't yet
// said what it wants.
pub data Format {
  check: Check = :sum6,
  short_limit: ShortLimit = 80,
  long_limit: LongLimit? = none,
  padding: Digit = 0,
  pad_character: u8 = 0,
  terminator: ControlCharacter = '\r',
}

// The longest field that fits in a packet.
pub fn Format.room(self) -> Size {
  limit = @long_limit else return @short_room()
  max(@short_room(), limit - long_header - @check.size())
}

fn Format.short_room(self) -> Size { @short_limit - short_header - @check.size() }

pub fn next_sequence(sequence: Sequence) -> Sequence { (sequence + 1) % 64 }
pub fn previous_sequence(sequence: Sequence) -> Sequence { (sequence + 63) % 64 }

pub fn to_character(digit: Digit) -> u8 { u8(digit + 32) }
pub fn to_digit(character: u8) -> Digit? { Digit.of(Int(character) - 32) }

// Writes a number in base 95.
pub fn to_characters(number: Int) -> [u8; 2] {
  require 0 <= number <= longest_long

  [to_character(number / 95), to_character(number % 95)]
}

pub fn to_number(high: u8, low: u8) -> Size? { (try to_digit(high)) * 95 + (try to_digit(low)) }

// Returns a packet as it goes on the line, with its padding and its terminator.
pub fn write(packet: Packet, mark: ControlCharacter, format: Format) -> List<u8> {
  require packet.field.size <= format.room()
  claim result == framed(packet, mark, format)

  // **Only what was accepted.** A space in place of the length begins a long packet.
  spec written = result[format.padding + 1..result.size - 1]
  claim result.size >= format.padding + 6
  claim if written[0] == ' ' {
    format.long_limit is some(limit) and written.size - 1 <= limit
  } else {
    written.size - 1 <= format.short_limit
  }

  // **Nothing for the line to swallow.** All that's added to the field is printable ASCII.
  claim every character in written { 32 <= character <= 126 or packet.field.has(character) }

  var body = header(packet, format)
  body.extend(packet.field)
  body.extend(check_of(body, format.check))
  List.filled(format.padding, format.pad_character) + [mark] + body + [format.terminator]
}

fn header(packet: Packet, format: Format) -> List<u8> {
  require packet.field.size <= format.room()

  rest = packet.field.size + format.check.size()
  sequence = to_character(packet.sequence)
  if packet.field.size <= format.short_room() {
    return [to_character(short_header + rest), sequence, packet.kind.letter]
  }

  length = to_characters(rest)
  start: List<u8> = [' ', sequence, packet.kind.letter, length[0], length[1]]
  start + check_of(start, :sum6)
}

// Returns the packet that begins at the line's last mark, or none if it's damaged.
pub fn read(line: [u8], mark: ControlCharacter, agreed: Check) -> Packet? {
  claim result == packet_in(line, mark, agreed)

  body = line[(try line.find_last(mark)) + 1..]
  [length, sequence, letter, ..] = body else return none
  kind = Kind.all.first_where(each_kind => each_kind.letter == letter) else Kind.unknown

  // The opening packet is written before a check is agreed, and may be repeated afterward.
  check = if kind is :send_init { Check.sum6 } else { agreed }
  (start, end) = if length == ' ' {
    (1 + long_header, 1 + long_header + (try long_length(body)))
  } else {
    (1 + short_header, 1 + (try to_digit(length)))
  }

  // A packet that goes on past its length has a damaged length, which a weak check might miss.
  if body.get(end) is some(following) and not is_control(following) { return none }

  check_start = end - check.size()
  if check_start < start or end > body.size { return none }
  if check_of(body[..check_start], check) != body[check_start..end] { return none }
  Packet { sequence: try Sequence.of(Int(sequence) - 32), kind, field: body[start..check_start] }
}

// Whether the packet at the line's last mark says that it's of this kind, even if it's damaged.
pub fn looks_like(line: [u8], mark: ControlCharacter, kind: Kind) -> Bool {
  line.find_last(mark) is some(start) and line.get(start + 3) == kind.letter
}

fn long_length(body: [u8]) -> Size? {
  [_, _, _, high, low, header_check, ..] = body else return none
  if check_of(body[..long_header], :sum6) != [header_check] { return none }
  to_number(high, low)
}

const kermit_crc = crc.Crc.of(0x8408)

fn check_of(bytes: [u8], check: Check) -> List<u8> {
  claim result == block_check(bytes, check)
  claim result.size == check.size() and every character in result { 32 <= character <= 95 }

  match check {
    :sum6 => {
      sum = sum_of(bytes)
      [six_bits(sum + sum / 64 % 4)]
    }
    :sum12 => {
      sum = sum_of(bytes)
      [six_bits(sum / 64), six_bits(sum)]
    }
    :crc16 => {
      sum = kermit_crc.update_raw(0, bytes)
      [six_bits(sum / 4096), six_bits(sum / 64), six_bits(sum)]
    }
  }
}

// The low 16 bits of the bytes' sum, which are more than a check uses.
fn sum_of(bytes: [u8]) -> u32 {
  claim result == bytes.sum() % 65536

  var sum: u16 = 0
  for byte in bytes { sum +%= u16(byte) }
  sum
}

fn six_bits(number: u32) -> u8 { to_character(number % 64) }

// The rest of this file defines Kermit's packets for the claims, independently of the code above.

spec fn block_check(bytes: [u8], check: Check) -> [u8] {
  opaque

  claim result.size == check.size() and every character in result { 32 <= character <= 95 }

  sum = bytes.sum()
  register = crc.Crc.register_after(0, 0x8408, bytes, bytes.size)
  match check {
    :sum6 => [u8(32 + (sum + sum % 256 / 64) % 64)]
    :sum12 => [u8(32 + sum / 64 % 64), u8(32 + sum % 64)]
    :crc16 => [u8(32 + register / 4096 % 64), u8(32 + register / 64 % 64), u8(32 + register % 64)]
  }
}

// `rest` counts the field and the check.
spec fn header_of(sequence: Sequence, letter: u8, rest: Int, is_long: Bool) -> [u8] {
  require 0 <= rest <= if is_long { 9024 } else { 92 }

  if not is_long { return [u8(32 + 2 + rest), u8(32 + sequence), letter] }
  start: [u8] = [' ', u8(32 + sequence), letter, u8(32 + rest / 95), u8(32 + rest % 95)]
  start + block_check(start, :sum6)
}

spec fn body_of(packet: Packet, format: Format) -> [u8] {
  require packet.field.size <= format.room()

  rest = packet.field.size + format.check.size()
  start = header_of(packet.sequence, packet.kind.letter, rest, 2 + rest > format.short_limit)
    + packet.field
  start + block_check(start, format.check)
}

// A packet as it goes on the line.
pub spec fn framed(packet: Packet, mark: ControlCharacter, format: Format) -> [u8] {
  require packet.field.size <= format.room()

  List.filled(format.padding, format.pad_character)
    + [mark]
    + body_of(packet, format)
    + [format.terminator]
}

// The sound packet that begins at a line's last mark, if there is one.
pub spec fn packet_in(line: [u8], mark: ControlCharacter, agreed: Check) -> Packet? {
  opaque

  packet_starting(line[(try line.find_last(mark)) + 1..], agreed)
}

// A packet is sound if it has just the header and the check that it would be written with, and is
// followed by nothing or by a control character.
spec fn packet_starting(body: [u8], agreed: Check) -> Packet? {
  is_long = body.size > 0 and body[0] == ' '
  start = if is_long { 6 } else { 3 }
  if body.size < start or not 32 <= body[1] <= 95 { return none }

  sequence = body[1] - 32
  check = if body[2] == 'S' { Check.sum6 } else { agreed }
  rest = if is_long { (body[3] - 32) * 95 + body[4] - 32 } else { body[0] - 32 - 2 }
  end = start + rest
  if not check.size() <= rest <= (if is_long { 9024 } else { 92 }) or end > body.size {
    return none
  }

  field = body[start..end - check.size()]
  is_sound = body[..start] == header_of(sequence, body[2], rest, is_long)
    and body[end - check.size()..end] == block_check(body[..end - check.size()], check)
    and (end == body.size or not 32 <= body[end] % 128 <= 126)
  if is_sound { Packet { sequence, kind: kind_of(body[2]), field } } else { none }
}

spec fn kind_of(letter: u8) -> Kind {
  match letter {
    'S' => :send_init
    'P' => :confirmation
    'F' => :file_name
    'D' => :file_data
    'Z' => :end_of_file
    'B' => :end_of_batch
    'Y' => :ack
    'N' => :nak
    'E' => :error
    else => :unknown
  }
}

// What's written is read back, after any noise, and with or without its terminator.
pub proof fn reads_back(packet: Packet, mark: ControlCharacter, format: Format, noise: [u8]) {
  require packet.field.size <= format.room() and not packet.field.has(mark)
  require packet.kind is not :send_init or format.check is :sum6

  spec line = noise + framed(packet, mark, format)
  claim packet_in(line[..line.size - 1], mark, format.check) == packet
  claim if format.terminator != mark { packet_in(line, mark, format.check) == packet }
}
