// What an end says that it can handle, in the opening packet or in the answer to it.

import ./escaping { Prefix, is_control }
import ./packets {
  Check, ControlCharacter, Digit, LongLimit, ShortLimit, longest_short, to_character, to_characters,
  to_digit, to_number,
}
import ./settings { Seconds, Settings }

pub type EighthBitOffer = asks(Prefix) | willing | unwilling

// The defaults are what Kermit assumes of an end that leaves a field out.
pub data Offer {
  short_limit: ShortLimit = 80,
  timeout_seconds: Seconds? = none,
  padding: Digit = 0,
  pad_character: u8 = 0,
  terminator: ControlCharacter = '\r',
  control: Prefix = '#',
  eighth_bit: EighthBitOffer = :unwilling,
  check: Check = :sum6,
  repeat: Prefix? = none,
  long_limit: LongLimit? = none,
  shorter_retries: Bool = false,
  confirmation: Bool = false,
}

// The fields that come before the capabilities, each of which is one character.
const basic_fields = 9

// Bits of the first capability character. The lowest bit of each says that another follows.
const more_capabilities = 1
const long_packets = 2

// Bits of the second capability character, which Kermit leaves unassigned.
const shorter_retries = 32
const confirmation = 16

// What Kermit assumes of an end that offers long packets and gives no length.
const default_long_limit = 500

pub fn Offer.of(settings: Settings) -> Offer {
  // The other end is told what this one needs. `offers_keep_to_settings` covers the features.
  claim result.padding == settings.padding and result.pad_character == 0
  claim result.terminator == settings.terminator
  claim result.timeout_seconds == settings.timeout_seconds

  length = settings.max_packet_length
  Offer {
    short_limit: min(length, longest_short),
    timeout_seconds: settings.timeout_seconds,
    padding: settings.padding,
    terminator: settings.terminator,
    eighth_bit: match settings.eighth_bit {
      :required => :asks('&')
      :if_asked => :willing
      :refused => :unwilling
    },
    check: settings.best_check,
    repeat: if settings.allows_repeat_counts { '~' } else { none },
    long_limit: if length > longest_short { length } else { none },
    shorter_retries: settings.allows_shorter_retries,
    confirmation: settings.allows_confirmation,
  }
}

// Returns the offer as a packet's field. If it doesn't fit in `room`, its last features are left
// out.
pub fn Offer.field(self, room: Size) -> List<u8> {
  claim result.size <= room
  claim if @pad_character == 0 {
    every character in result { 32 <= character <= 126 }
  }

  // The other end reads the same offer, apart from the features that didn't fit.
  claim if @pad_character == 0 and room >= 7 { offer_in(result) == @cut_to(room) }

  var field: List<u8> = [
    to_character(@short_limit),
    to_character(@timeout_seconds else 0),
    to_character(@padding),
    @pad_character ^ 64,
    to_character(@terminator),
    @control,
    match @eighth_bit {
      :asks(prefix) => prefix
      :willing => 'Y'
      :unwilling => 'N'
    },
    u8('0' + @check.size()),
    @repeat else ' ',
  ]

  // The capabilities go whole or not at all, since without its length, one would mean the default.
  if @fits(room) { field.extend(@capability_fields()) }
  field.truncate(room)
  field
}

// Whether a field of `room` characters holds the whole offer.
pub fn Offer.fits(self, room: Size) -> Bool { @capability_fields().size <= room - basic_fields }

fn Offer.capability_fields(self) -> List<u8> {
  first = if @long_limit is none { 0 } else { long_packets }
  second = (if @shorter_retries { shorter_retries } else { 0 })
    + (if @confirmation { confirmation } else { 0 })
  var fields: List<u8> = if second != 0 {
    [to_character(first + more_capabilities), to_character(second)]
  } else {
    [to_character(first)]
  }

  if @long_limit is some(limit) {
    window_size = 1
    fields.push(to_character(window_size))
    fields.extend(to_characters(limit))
  }

  fields
}

// Returns none if the offer can't be honored: its packets are too short to hold a byte, or its
// control prefix is one that can't be read back. A feature that isn't understood is left unused.
pub fn Offer.read(field: [u8]) -> Offer? {
  claim result == offer_in(field)

  var offer = Offer {}
  if given(field, 0) is some(length) { offer.short_limit = try ShortLimit.of(try to_digit(length)) }
  if digit_at(field, 1) is some(seconds) { offer.timeout_seconds = Seconds.of(seconds) }
  if digit_at(field, 2) is some(padding) { offer.padding = padding }
  if given(field, 3) is some(pad) and is_control(pad ^ 64) and pad < 128 {
    offer.pad_character = pad ^ 64
  }

  if digit_at(field, 4) is some(code) and ControlCharacter.of(code) is some(terminator) {
    offer.terminator = terminator
  }

  if given(field, 5) is some(control) { offer.control = try Prefix.of(control) }
  if given(field, 6) is some(choice) { offer.eighth_bit = read_eighth_bit(choice) }
  if given(field, 7) is some(choice) { offer.check = read_check(choice) }
  if given(field, 8) is some(repeat) { offer.repeat = Prefix.of(repeat) }
  offer.long_limit = read_long_limit(field)
  if has_capability(field, basic_fields, more_capabilities) {
    offer.shorter_retries = has_capability(field, basic_fields + 1, shorter_retries)
    offer.confirmation = has_capability(field, basic_fields + 1, confirmation)
  }

  offer
}

// A field that's blank counts as left out.
fn given(field: [u8], at: Int) -> u8? {
  character = try field.get(at)
  if character == ' ' { none } else { character }
}

fn digit_at(field: [u8], at: Int) -> Digit? { to_digit(try field.get(at)) }

fn has_capability(field: [u8], at: Int, bit: Int) -> Bool {
  digit_at(field, at) is some(bits) and (bits & bit) != 0
}

fn read_eighth_bit(choice: u8) -> EighthBitOffer {
  if Prefix.of(choice) is some(prefix) { return :asks(prefix) }
  if choice == 'Y' { :willing } else { :unwilling }
}

table read_check(choice: u8) -> Check {
  '3'  => :crc16
  '2'  => :sum12
  else => :sum6
}

fn read_long_limit(field: [u8]) -> LongLimit? {
  if not has_capability(field, basic_fields, long_packets) { return none }

  var last_capability = basic_fields
  while last_capability < field.size and has_capability(field, last_capability, more_capabilities) {
    last_capability += 1
  }

  // The window size comes between the capabilities and the length.
  high = field.get(last_capability + 2) else return default_long_limit
  LongLimit.of(try to_number(high, try field.get(last_capability + 3)))
}

// The rest of this file defines Kermit's offers for the claims, independently of the code above.

// **Only what was accepted.** The offer that a field makes, if it's usable. A feature is there only
// if its own character asks for it.
pub spec fn offer_in(field: [u8]) -> Offer? {
  opaque

  length = character_at(field, 0)
  control = character_at(field, 5)
  if length != ' ' and not 32 + 10 <= length <= 126 { return none }
  if control != ' ' and not is_prefix(control) { return none }

  seconds = number_at(field, 1)
  pad = character_at(field, 3)
  terminator = number_at(field, 4)
  eighth_bit = character_at(field, 6)
  repeat = character_at(field, 8)
  Offer {
    short_limit: if length == ' ' { 80 } else { length - 32 },
    timeout_seconds: if seconds == 0 { none } else { seconds },
    padding: number_at(field, 2),
    pad_character: if '?' <= pad <= '_' { pad ^ 64 } else { 0 },
    terminator: if 1 <= terminator <= 31 { u8(terminator) } else { 13 },
    control: if control == ' ' { '#' } else { control },
    eighth_bit: match eighth_bit {
      'Y' => :willing
      else => if is_prefix(eighth_bit) { :asks(eighth_bit) } else { :unwilling }
    },
    check: match character_at(field, 7) {
      '3' => :crc16
      '2' => :sum12
      else => :sum6
    },
    repeat: if is_prefix(repeat) { repeat } else { none },
    long_limit: if number_at(field, 9) / 2 % 2 == 1 { long_limit_from(field, 9) } else { none },
    shorter_retries: number_at(field, 9) % 2 == 1 and number_at(field, 10) / 32 % 2 == 1,
    confirmation: number_at(field, 9) % 2 == 1 and number_at(field, 10) / 16 % 2 == 1,
  }
}

// `at` is that of a capability character. The last of those is even, and is followed by the window
// size and the length.
spec fn long_limit_from(field: [u8], at: Int) -> LongLimit? {
  decreases field.size - at

  if number_at(field, at) % 2 == 1 { return long_limit_from(field, at + 1) }
  if at + 2 >= field.size { return 500 }
  if at + 3 >= field.size or at < 0 { return none }
  if not (32 <= field[at + 2] <= 126 and 32 <= field[at + 3] <= 126) { return none }
  limit = (field[at + 2] - 32) * 95 + field[at + 3] - 32
  if limit >= 10 { limit } else { none }
}

spec fn character_at(field: [u8], at: Int) -> u8 {
  if 0 <= at < field.size { field[at] } else { ' ' }
}

spec fn number_at(field: [u8], at: Int) -> Int {
  character = character_at(field, at)
  if 32 <= character <= 126 { character - 32 } else { 0 }
}

spec fn is_prefix(character: u8) -> Bool { 33 <= character <= 62 or 96 <= character <= 126 }

// What's left of an offer in a field of `room` characters. Fourteen hold any offer.
pub spec fn Offer.cut_to(self, room: Int) -> Offer {
  whole_size = 10
    + (if @shorter_retries or @confirmation { 1 } else { 0 })
    + (if @long_limit is none { 0 } else { 3 })
  Offer {
    ..self,
    check: if room >= 8 { @check } else { :sum6 },
    repeat: if room >= 9 { @repeat } else { none },
    long_limit: if room >= whole_size { @long_limit } else { none },
    shorter_retries: room >= whole_size and @shorter_retries,
    confirmation: room >= whole_size and @confirmation,
  }
}
