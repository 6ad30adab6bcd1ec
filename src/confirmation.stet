// Lets two ends of this library check that they have the same terms, before any file.
//
// The opening packets have only the six-bit check, and an answer doesn't say which offer it's for.
// So the sender's next packet lists its terms, under the agreed check, and the ACK of that lists
// the receiver's. Both ends compare them, since the ACK may be left from an earlier sender.

import ./packets { to_character, to_characters }
import ./terms { Terms }

// Lists an end's terms, apart from the padding, terminator and timeout, which each end has its own
// of.
pub fn write(terms: Terms) -> [u8; 12] {
  claim every character in result { 32 <= character <= 126 }

  long_limit = to_characters(terms.format.long_limit else 0)
  [
    terms.outgoing.control,
    terms.outgoing.eighth_bit else ' ',
    terms.outgoing.repeat else ' ',
    terms.incoming.control,
    terms.incoming.eighth_bit else ' ',
    terms.incoming.repeat else ' ',
    if terms.carries_eighth_bit { 'Y' } else { 'N' },
    u8('0' + terms.format.check.size()),
    to_character(terms.format.short_limit),
    long_limit[0],
    long_limit[1],
    if terms.shorter_retries { 'Y' } else { 'N' },
  ]
}

// Whether the other end's list matches this end's terms.
pub fn confirms(field: [u8], terms: Terms) -> Bool {
  field == write(Terms { ..terms, outgoing: terms.incoming, incoming: terms.outgoing })
}

// **Same terms.**
pub proof fn confirms_just_the_same_terms(mine: Terms, theirs: Terms) {
  claim confirms(write(theirs), mine)
    == (mine.outgoing == theirs.incoming
      and mine.incoming == theirs.outgoing
      and mine.carries_eighth_bit == theirs.carries_eighth_bit
      and mine.format.check == theirs.format.check
      and mine.format.short_limit == theirs.format.short_limit
      and mine.format.long_limit == theirs.format.long_limit
      and mine.shorter_retries == theirs.shorter_retries)
}
