// Works out what two offers have in common.

import ./escaping { Prefix, Prefixes }
import ./offers { Offer }
import ./packets { Check, ControlCharacter, Format, Packet, framed, packet_in }
import ./settings { Seconds, Settings, opening_length }

// The terms of a transfer, as one end sees them. The defaults hold until both offers are known.
pub data Terms {
  format: Format = Format {},
  outgoing: Prefixes = Prefixes {},
  incoming: Prefixes = Prefixes {},
  // Whether a byte above 127 would get across, either with a prefix or as it is.
  carries_eighth_bit: Bool = false,
  // Whether a data packet may be shorter when it's sent again. Its ACK then holds a receipt.
  shorter_retries: Bool = false,
  // Whether the ends confirm these terms before any file.
  confirmation: Bool = false,
  // How long the other end asked this one to wait for it.
  timeout_seconds: Seconds? = none,
}

pub fn agree(mine: Offer, theirs: Offer) -> Terms {
  // **Only what was accepted.**
  claim result.is_accepted_by(mine) and result.is_accepted_by(theirs)
  claim result.outgoing.control == mine.control and result.incoming.control == theirs.control
  claim result.format.terminator == theirs.terminator and result.format.padding == theirs.padding
  claim result.format.pad_character == theirs.pad_character

  // A bare eighth bit is never trusted to a line that either end has doubts about.
  claim if result.carries_eighth_bit and result.outgoing.eighth_bit is none {
    mine.eighth_bit is not :asks(_) and theirs.eighth_bit is not :asks(_)
  }

  eighth_bit = shared_eighth_bit(mine, theirs)
  repeat = shared_repeat(mine, theirs)
  is_line_narrow = mine.eighth_bit is :asks(_) or theirs.eighth_bit is :asks(_)
  Terms {
    format: Format {
      check: if mine.check == theirs.check { mine.check } else { :sum6 },
      short_limit: min(mine.short_limit, theirs.short_limit),
      long_limit: match (mine.long_limit, theirs.long_limit) {
        (some(my_limit), some(their_limit)) => min(my_limit, their_limit)
        else => none
      },
      padding: theirs.padding,
      pad_character: theirs.pad_character,
      terminator: theirs.terminator,
    },
    outgoing: Prefixes { control: mine.control, eighth_bit, repeat },
    incoming: Prefixes { control: theirs.control, eighth_bit, repeat },
    carries_eighth_bit: eighth_bit is not none or not is_line_narrow,
    shorter_retries: mine.shorter_retries and theirs.shorter_retries,
    confirmation: mine.confirmation and theirs.confirmation,
    timeout_seconds: theirs.timeout_seconds,
  }
}

fn shared_eighth_bit(mine: Offer, theirs: Offer) -> Prefix? {
  prefix = match (mine.eighth_bit, theirs.eighth_bit) {
    (:asks(asked), :willing) | (:willing, :asks(asked)) => asked
    (:asks(asked), :asks(other)) if asked == other => asked
    else => return none
  }

  if prefix == mine.control or prefix == theirs.control { none } else { prefix }
}

fn shared_repeat(mine: Offer, theirs: Offer) -> Prefix? {
  prefix = try mine.repeat
  is_taken =
    prefix == mine.control or prefix == theirs.control or prefix == shared_eighth_bit(mine, theirs)
  if prefix == theirs.repeat and not is_taken { prefix } else { none }
}

// Returns a receiver's answer to a sender's offer. Kermit uses a check or a prefix only if both
// ends name the same one, so the answer names the sender's wherever the settings allow it.
pub fn answer(settings: Settings, theirs: Offer) -> Offer {
  mine = Offer.of(settings)
  var offer = copy mine
  offer.check = if theirs.check.size() <= mine.check.size() { theirs.check } else { :sum6 }
  if theirs.eighth_bit is :asks(prefix) and mine.eighth_bit is not :unwilling {
    offer.eighth_bit = if prefix == mine.control { :unwilling } else { :willing }
  }

  // A shorter retry would never match the copy before it.
  may_compare_copies = offer.check.is_weak() and settings.two_copies is not :never
  offer.shorter_retries = mine.shorter_retries and theirs.shorter_retries and not may_compare_copies
  if mine.repeat is not none { offer.repeat = theirs.repeat }
  offer.repeat = shared_repeat(offer, theirs)

  // Damage may have taken confirmation out of the sender's offer, so the answer offers it anyway,
  // unless that would leave no room for the other capabilities.
  room = Format { short_limit: theirs.short_limit }.room()
  offer.confirmation = mine.confirmation and offer.fits(room)
  offer
}

// A receiver's answer as it's sent, and the terms that follow from it.
pub data Reply { field: List<u8>, offer: Offer, terms: Terms }

pub fn Reply.to(theirs: Offer, settings: Settings) -> Reply {
  mine = answer(settings, theirs)
  field = mine.field(Format { short_limit: min(mine.short_limit, theirs.short_limit) }.room())

  // The answer may have been cut to fit, and the sender knows only what's left of it.
  offer = Offer.read(field) else panic("our own offer is usable")
  Reply { field, offer, terms: agree(offer, theirs) }
}

// Whether both ends offer to confirm, but the other's offer must have been damaged, since this
// library makes none like it. Confirming wouldn't show that: a packet so short may not hold the
// terms, and such a prefix leaves both ends without one.
pub fn is_garbled(theirs: Offer, settings: Settings) -> Bool {
  settings.allows_confirmation
    and theirs.confirmation
    and (theirs.short_limit < opening_length or theirs.eighth_bit == :asks(theirs.control))
}

// Whether the end that made `offer` has accepted every length and feature in these terms.
pub spec fn Terms.is_accepted_by(self, offer: Offer) -> Bool {
  @format.short_limit <= offer.short_limit
    and (if @format.long_limit is some(limit) { offer.long_limit is some(most) and limit <= most })
    and (@format.check is :sum6 or @format.check == offer.check)
    and (not @shorter_retries or offer.shorter_retries)
    and (not @confirmation or offer.confirmation)
    and are_accepted_by(@outgoing, offer)
    and are_accepted_by(@incoming, offer)
}

spec fn are_accepted_by(prefixes: Prefixes, offer: Offer) -> Bool {
  (prefixes.repeat is none or prefixes.repeat == offer.repeat)
    and if prefixes.eighth_bit is some(prefix) {
      offer.eighth_bit is :willing or offer.eighth_bit == :asks(prefix)
    }
}

// From the same two offers, each end reads with the prefixes and the check that the other writes
// with.
pub proof fn ends_agree(sender: Offer, receiver: Offer) {
  claim agree(sender, receiver).outgoing == agree(receiver, sender).incoming
  claim agree(sender, receiver).format.check == agree(receiver, sender).format.check
  claim agree(sender, receiver).shorter_retries == agree(receiver, sender).shorter_retries
}

// Whether these terms use only what the caller's settings allow.
pub spec fn Terms.keep_to(self, settings: Settings) -> Bool {
  @format.short_limit <= settings.max_packet_length
    and (if @format.long_limit is some(limit) { max(limit, 95) <= settings.max_packet_length })
    and @format.check.size() <= settings.best_check.size()
    and (if @shorter_retries { settings.allows_shorter_retries })
    and (if @confirmation { settings.allows_confirmation })
    and (if @outgoing.repeat is not none { settings.allows_repeat_counts })
    and (if @outgoing.eighth_bit is not none { settings.eighth_bit is not :refused })
    and (if @trusts_eighth_bit() { settings.eighth_bit is not :required })
}

// What the other end can read before it has heard this one's answer.
pub spec fn Terms.without_features(self) -> Terms {
  Terms { format: Format { ..@format, check: :sum6, long_limit: none } }
}

// Whether a byte above 127 may go on the line as it is.
pub spec fn Terms.trusts_eighth_bit(self) -> Bool {
  @carries_eighth_bit and @outgoing.eighth_bit is none
}

// Whatever the other end offers, neither a sender nor a receiver goes beyond its own settings.
pub proof fn offers_keep_to_settings(settings: Settings, theirs: Offer) {
  claim agree(Offer.of(settings), theirs).keep_to(settings)
  claim agree(reply_to(theirs, settings), theirs).keep_to(settings)
}

// **Same terms.** Damage to one opening packet can't talk both ends out of confirming, so long as
// the answer has room. The end that reads the other packet still insists.
pub proof fn one_end_insists(sender: Settings, receiver: Settings, misread: Offer) {
  require sender.allows_confirmation and receiver.allows_confirmation

  spec offer = Offer.of(sender)
  claim agree(reply_to(offer, receiver), offer).confirmation
  claim if misread.short_limit >= 17 { agree(offer, reply_to(misread, receiver)).confirmation }
}

// A plain Kermit repeats a packet whole, so a long one may never cross a noisy line.
pub proof fn defaults_keep_packets_short(theirs: Offer) {
  claim agree(Offer.of(Settings {}), theirs).format.long_limit is none
  claim agree(reply_to(theirs, Settings {}), theirs).format.long_limit is none
}

// A receiver's answer, as far as it fits in a short packet that both ends accept.
pub spec fn reply_to(theirs: Offer, settings: Settings) -> Offer {
  mine = answer(settings, theirs)
  mine.cut_to(min(mine.short_limit, theirs.short_limit) - 3)
}

// **Nothing for the line to swallow.** Whether these characters may go on the line.
pub spec fn Terms.can_pass(self, characters: [u8]) -> Bool {
  every character in characters {
    32 <= character % 128 <= 126 and (character < 128 or @trusts_eighth_bit())
  }
}

// The packet that these bytes are, if they're exactly one packet, written by these terms.
pub spec fn Terms.written(self, bytes: [u8], mark: ControlCharacter) -> Packet? {
  opaque

  if bytes.is_empty() { return none }
  packet = try packet_in(bytes[..bytes.size - 1], mark, @format.check)
  is_by_terms = packet.field.size <= @format.room()
    and @can_pass(packet.field)
    and (packet.kind is not :send_init or @format.check is :sum6)
    and bytes == framed(packet, mark, @format)
  if is_by_terms { packet } else { none }
}

// What `written` means on the line.
pub proof fn written_suits_the_line(terms: Terms, bytes: [u8], mark: ControlCharacter) {
  require terms.written(bytes, mark) is not none

  spec format = terms.format
  spec body = bytes[format.padding + 1..bytes.size - 1]

  claim bytes.size >= format.padding + 6
  claim bytes[..format.padding].all(byte => byte == format.pad_character)
  claim bytes[format.padding] == mark and bytes[bytes.size - 1] == format.terminator
  claim terms.can_pass(body)

  // A space in place of the length begins a long packet.
  claim if body[0] == ' ' {
    format.long_limit is some(limit) and body.size - 1 <= limit
  } else {
    body.size - 1 <= format.short_limit
  }
}

// An end that reads with another check may miss a packet or misread its field, but never takes it
// for another kind or number.
pub proof fn reads_as_written(terms: Terms, bytes: [u8], mark: ControlCharacter, check: Check) {
  claim if terms.written(bytes, mark) is some(packet) {
    bytes.size > 0
      and if check == terms.format.check or packet.kind is :send_init {
        packet_in(bytes[..bytes.size - 1], mark, check) == packet
      } else {
        if packet_in(bytes[..bytes.size - 1], mark, check) is some(misread) {
          misread.kind == packet.kind and misread.sequence == packet.sequence
        }
      }
  }
}
