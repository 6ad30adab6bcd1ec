// What the caller chooses for its own end of a transfer.

import ./packets { Check, ControlCharacter, Digit, longest_long }

// Enough for the opening packet, which is sent before anything is agreed.
pub const opening_length = 20

pub type PacketLength = Int where opening_length <= it <= longest_long
pub type Seconds = Int where 1 <= it <= 94

// When to send the eighth bit of a byte as a prefix.
pub type EighthBit =
  // The line may lose the eighth bit, so it's never relied on.
  | required
  // The line carries all eight bits, unless the other end says otherwise.
  | if_asked
  // This end never uses the prefix.
  | refused

// When a receiver asks for a packet twice, and compares the copies. Any check but the CRC is weak.
pub type TwoCopies =
  | never
  // Under a weak check, for the next 100 packets after damage, once the offer has been answered.
  | auto
  // For every packet under a weak check, and for the offer under any.
  | always

// The most that this end accepts. A transfer uses only what both ends accept.
pub data Settings {
  // Counts what follows a packet's length character. Above 94, it offers long packets, which are
  // faster on a clean line. But a plain Kermit may never get one across a noisy line.
  max_packet_length: PacketLength = 94,
  best_check: Check = :crc16,
  eighth_bit: EighthBit = :required,
  allows_repeat_counts: Bool = true,
  // Whether a data packet may be shorter when it's sent again. This is the library's own addition
  // to Kermit, so other Kermits decline it.
  allows_shorter_retries: Bool = true,
  // Whether the ends confirm that they have the same terms, before any file. This is the library's
  // other addition, so turn both off to make a plain Kermit offer.
  allows_confirmation: Bool = true,
  // Only a receiver uses this. Unless it's `never`, it declines shorter retries under a weak check.
  two_copies: TwoCopies = :auto,
  // How long the other end should wait for this one. It's also how long this end waits, until the
  // other asks for something else.
  timeout_seconds: Seconds = 10,
  // How many errors in a row are put up with. One more stops the transfer.
  max_retries: Size = 20,
  // How many zero bytes this end needs before each packet.
  padding: Digit = 0,
  // Begins each packet. It can't be negotiated, so set it at both ends if the line swallows it.
  mark: ControlCharacter = 1,
  // What this end needs after each packet. It also ends this end's packets until terms are agreed,
  // so set it at both ends.
  terminator: ControlCharacter = '\r',
} where mark != terminator
