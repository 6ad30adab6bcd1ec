// What a sender and a receiver have in common: the terms that they write by, and a count of errors.

import ./escaping { Prefixes, escape, is_whole, meaning, unescape }
import ./packets { Format, Kind, Packet, Sequence, packet_in, reads_back }
import ./settings { Settings, opening_length }
import ./steps { Event, Problem }
import ./terms { Terms }

pub type Link { pub readonly settings: Settings, pub terms: Terms, errors_in_a_row: Size = 0 }

// Until the other end has made its offer, it's taken to need what this one does, and is sent
// nothing longer than an opening packet.
pub fn Link.new(settings: Settings) -> Link {
  claim result.settings == settings and result.has_initial_terms()
  claim result.retries_left() == settings.max_retries

  format = Format {
    short_limit: opening_length,
    padding: settings.padding,
    terminator: settings.terminator,
  }

  Link { settings, terms: Terms { format } }
}

pub fn Link.timeout_seconds(self) -> Int { @terms.timeout_seconds else @settings.timeout_seconds }

pub fn Link.room(self) -> Size { @terms.format.room() }

pub fn Link.can_carry(self, bytes: [u8]) -> Bool {
  @terms.carries_eighth_bit or bytes.all(byte => byte < 128)
}

pub fn Link.write(self, sequence: Sequence, kind: Kind, field: [u8] = []) -> List<u8> {
  require field.size <= @room()
  proved require @terms.can_pass(field)
  proved require kind is not :send_init or @terms.format.check is :sum6
  claim @written(result) == Packet { sequence, kind, field }

  proof reads_back(Packet { sequence, kind, field }, @settings.mark, @terms.format, [])
  packets.write(Packet { sequence, kind, field }, @settings.mark, @terms.format)
}

// Writes a short packet with the six-bit check. Whatever was agreed before, the sender of an offer
// reads no other until it has heard the answer.
pub fn Link.write_plain(self, sequence: Sequence, kind: Kind, field: [u8] = []) -> List<u8> {
  require field.size <= Format { short_limit: @terms.format.short_limit }.room()
  proved require @terms.without_features().can_pass(field)
  claim @terms.without_features().written(result, @settings.mark)
    == Packet { sequence, kind, field }

  format = Format { ..@terms.format, check: :sum6, long_limit: none }
  Link { ..self, terms: Terms { format } }.write(sequence, kind, field)
}

// Returns the packet that arrived, if one did and it's sound.
pub fn Link.read(self, event: Event) -> Packet? {
  claim result == @arrived(event)

  :packet(line) = event else return none
  packets.read(line, @settings.mark, @terms.format.check)
}

// Counts an error, and returns whether to try again.
pub fn Link.retry(edit self) -> Bool {
  if @errors_in_a_row >= @settings.max_retries { return false }
  @errors_in_a_row += 1
  true
}

pub fn Link.clear_errors(edit self) { @errors_in_a_row = 0 }

// Returns the packet that tells the other end why this one stopped, as far as that fits. An end
// that has itself stopped is sent nothing.
pub fn Link.write_problem(self, sequence: Sequence, problem: Problem) -> List<u8> {
  claim if problem is :other_end(_) {
    result.is_empty()
  } else {
    @written(result) is some(packet)
      and packet.kind is :error
      and is_whole(packet.field, @terms.outgoing)
      and meaning(packet.field, @terms.outgoing).is_prefix_of(problem.message())
  }

  if problem is :other_end(_) { return [] }
  @write(sequence, :error, escape(problem.message(), @terms.outgoing, @room()).field)
}

// The message will reach someone's terminal, so only printable characters are kept.
pub fn Link.read_problem(self, field: [u8]) -> Problem {
  // Some Kermits don't escape their messages.
  bytes = unescape(field, @terms.incoming) else copy field
  :other_end(bytes.map(byte => if ' ' <= byte <= '~' { byte } else { '?' }).utf8_lossy())
}

// Whether the terms are still those that any Kermit accepts.
pub spec fn Link.has_initial_terms(self) -> Bool {
  plain = Prefixes { control: '#', eighth_bit: none, repeat: none }
  @terms == Terms {
    format: Format {
      check: :sum6,
      short_limit: 20,
      long_limit: none,
      padding: @settings.padding,
      pad_character: 0,
      terminator: @settings.terminator,
    },
    outgoing: plain,
    incoming: plain,
    carries_eighth_bit: false,
    shorter_retries: false,
    confirmation: false,
    timeout_seconds: none,
  }
}

pub spec fn Link.arrived(self, event: Event) -> Packet? {
  :packet(line) = event else return none
  @packet_on(line)
}

pub spec fn Link.packet_on(self, line: [u8]) -> Packet? {
  packet_in(line, @settings.mark, @terms.format.check)
}

pub spec fn Link.written(self, bytes: [u8]) -> Packet? { @terms.written(bytes, @settings.mark) }

// How many more errors in a row will be put up with.
pub spec fn Link.retries_left(self) -> Int { @settings.max_retries - @errors_in_a_row }
