// The end of a transfer that sends files. It has one packet in flight at a time.

import ./confirmation { confirms }
import ./escaping { escape, is_whole, meaning }
import ./link { Link }
import ./offers { Offer, offer_in }
import ./pacing { Pacer }
import ./packets { Kind, Packet, Sequence, next_sequence }
import ./receipts
import ./settings { Settings }
import ./steps { Event, FileAction, Problem, Status, Step }
import ./terms { agree, is_garbled }

// Why a call was refused. It has changed nothing.
pub type Refusal =
  // The sender's status asks for another call.
  | out_of_turn
  | empty_name
  // The name doesn't fit in a packet of the agreed length.
  | name_too_long
  // The name has a byte above 127, which neither the line nor a prefix can carry.
  | name_needs_eighth_bit

// Describes the refusal to a person.
export fn Refusal.message(self) -> Text {
  match self {
    :out_of_turn => "the sender isn't ready for that call"
    :empty_name => "the name is empty"
    :name_too_long => "the name doesn't fit in a packet"
    :name_needs_eighth_bit => "can't send an 8-bit name without an eighth-bit prefix"
  }
}

// A data packet, whose field of `size` characters holds `count` bytes of the file.
data Piece { size: Size, count: Size }
type Versions = List<Piece> where not it.is_empty()

// The packet that's in flight. For a piece, it lists each version that was sent, longest first.
type Flight = offer | confirmation | name | piece(Versions) | ending | abandonment | goodbye

type Phase =
  | unstarted
  | awaiting_ack(Flight)
  | between_files
  | awaiting_data
  | finished
  | stopped(Problem)

// What the caller has supplied of the current file. The receiver has the bytes before
// `acknowledged`.
type Backlog { bytes: List<u8> = [], acknowledged: Size = 0, is_ended: Bool = false }
  where acknowledged <= bytes.size

fn Backlog.unsent(self) -> [u8] { @bytes[@acknowledged..] }

// Sends one batch of files. `status` says which call it needs next.
pub type Sender {
  internal readonly link: Link,
  phase: Phase = :unstarted,
  internal readonly sequence: Sequence = 0,
  last_packet: List<u8> = [],
  backlog: Backlog = Backlog {},
  pacer: Pacer = Pacer.new(),
  has_ignored_ack: Bool = false,
  internal readonly is_batch_declined: Bool = false,
}
  claim if @phase is :awaiting_ack(flight) { flight.suits(@backlog) }

  // **Only what was accepted.** `handle` says where the terms come from.
  claim every pub method { @link.settings == old @link.settings }
  claim every pub method except [handle] { @link.terms == old @link.terms }
  claim @link.terms.keep_to(@link.settings)
  claim if @phase is :unstarted | :awaiting_ack(:offer) {
    @link.has_initial_terms() and @backlog.bytes.is_empty()
  }

  // **Same terms.** `handle` says what settles them.
  claim every pub method except [handle] {
    if @is_settled() { (old self).is_settled() }
  }

  // What's in flight is written by those terms, and is the packet that its phase calls for.
  claim if @phase is :awaiting_ack(flight) {
    @link.written(@last_packet) is some(packet)
      and packet.sequence == @sequence
      and flight.is_carried_by(packet, @link, @unsent())
  }

  // **Nothing for the line to swallow.**
  claim @link.can_carry(@backlog.bytes)

  // **Exact bytes.** No other call touches the backlog, and one that's refused changes nothing.
  claim every pub method except [begin_file, supply, handle] { @unsent() == (old self).unsent() }
  claim every pub method except [end_file] {
    if @backlog.is_ended { old @backlog.is_ended }
  }
  claim every pub method except [handle] { @sequence == old @sequence }
  claim every pub method {
    if fails { self == old self }
  }

  // **Errors shrink packets.** A new data packet keeps to the size that the errors have left.
  claim every pub method {
    if @in_flight() is some(packet)
        and packet.kind is :file_data
        and @in_flight() != (old self).in_flight() {
      packet.field.size <= @data_size()
    }
  }

  // Only `begin_file` enters a file, and nothing undoes the end of a transfer.
  claim every pub method except [begin_file] {
    if @is_in_file() { (old self).is_in_file() }
  }
  claim every pub method {
    if old @phase is :finished | :stopped(_) { @phase == old @phase }
  }

  // **No false finish.** `handle` says what finishes a transfer.
  claim every pub method except [handle] { @is_finished() == (old self).is_finished() }

internal spec fn Sender.is_started(self) -> Bool { @phase is not :unstarted }
internal spec fn Sender.is_finished(self) -> Bool { @phase is :finished }
internal spec fn Sender.is_stopped(self) -> Bool { @phase is :stopped(_) }
internal spec fn Sender.is_ended(self) -> Bool { @backlog.is_ended }
internal spec fn Sender.unsent(self) -> [u8] { @backlog.bytes[@backlog.acknowledged..] }

// Whether the sender takes files under its terms.
spec fn Sender.is_settled(self) -> Bool {
  @phase is not :unstarted | :awaiting_ack(:offer | :confirmation) | :stopped(_)
}

internal spec fn Sender.in_flight(self) -> Packet? {
  if @phase is :awaiting_ack(_) { @link.written(@last_packet) } else { none }
}

// Whether this field is a version of the data packet in flight, and stands for the next bytes.
internal spec fn Sender.has_sent(self, field: [u8]) -> Bool {
  @phase is :awaiting_ack(:piece(versions)) and is_version(field, versions, @link, @unsent())
}

// Whether an ACK says that the receiver stored this version of the data packet.
internal spec fn Sender.was_stored(self, field: [u8], ack: Packet) -> Bool {
  @has_sent(field)
    and ack.field.first() is not some('X' | 'Z')
    and if @link.terms.shorter_retries { receipts.read(ack.field) == field.size }
}

// **No false success.** A plain ending is sent only once the caller has ended the file, and every
// byte that it supplied has been acknowledged.
spec fn Flight.suits(self, backlog: Backlog) -> Bool {
  match self {
    :ending => backlog.is_ended and backlog.acknowledged == backlog.bytes.size
    :piece(versions) => every piece in versions {
      backlog.acknowledged + piece.count <= backlog.bytes.size
    }
    :offer | :confirmation | :name | :abandonment | :goodbye => true
  }
}

spec fn Flight.is_carried_by(self, packet: Packet, link: Link, unsent: [u8]) -> Bool {
  match self {
    :offer => packet.kind is :send_init and offer_in(packet.field) == Offer.of(link.settings)
    :confirmation => packet.kind is :confirmation
      and link.terms.confirmation
      and packet.field == confirmation.write(link.terms)
    :name => packet.kind is :file_name and is_whole(packet.field, link.terms.outgoing)
    :piece(versions) => packet.kind is :file_data
      and is_version(packet.field, versions, link, unsent)
      and packet.field.size == versions[versions.size - 1].size
      and (versions.size == 1 or link.terms.shorter_retries)
      and every later in 0..versions.size {
        every earlier in 0..later { versions[earlier].size > versions[later].size }
      }
    :ending => packet.kind is :end_of_file and packet.field.is_empty()
    :abandonment => packet.kind is :end_of_file and packet.field == ['D']
    :goodbye => packet.kind is :end_of_batch and packet.field.is_empty()
  }
}

// **Exact bytes.** Whether a field stands for the next bytes, and is listed with their true count.
spec fn is_version(field: [u8], versions: [Piece], link: Link, unsent: [u8]) -> Bool {
  bytes = meaning(field, link.terms.outgoing)
  is_whole(field, link.terms.outgoing)
    and bytes.size > 0
    and bytes.is_prefix_of(unsent)
    and versions.any(piece => piece.size == field.size and piece.count == bytes.size)
}

// Whether a call may have returned this step. Its only packets are the one that's in flight, and
// the error that a sender stops with.
spec fn Sender.may_return(self, step: Step) -> Bool {
  step.packet.is_empty() or match @phase {
    :awaiting_ack(_) => step.packet == @last_packet
    :stopped(_) => @link.written(step.packet)?.kind == :error
    :unstarted | :between_files | :awaiting_data | :finished => false
  }
}

// **No false success.** A file gets its outcome in the step that leaves it, and in no other.
spec fn Sender.reports(self, file: FileAction, before: Sender) -> Bool {
  if before.is_in_file() and not @is_in_file() {
    file is :complete | :interrupted
  } else {
    file is :nothing
  }
}

internal spec fn Sender.is_in_file(self) -> Bool {
  @phase is not :unstarted
    | :awaiting_ack(:offer | :confirmation | :goodbye)
    | :between_files
    | :finished
    | :stopped(_)
}

export fn Sender.new(settings: Settings) -> Sender { Sender { link: Link.new(settings) } }

export fn Sender.status(self) -> Status {
  // **No false finish.**
  claim (result is :finished) == (@phase is :finished)
  claim every problem: Problem {
    (result == :stopped(problem)) == (@phase == :stopped(problem))
  }

  match @phase {
    :unstarted => :needs_start
    :awaiting_ack(_) => :needs_event
    :between_files => :needs_file
    :awaiting_data => :needs_data
    :finished => :finished
    :stopped(problem) => :stopped(problem)
  }
}

// How long to wait for a packet before the caller reports a timeout.
export fn Sender.timeout_seconds(self) -> Int { @link.timeout_seconds() }

// The most characters of escaped data that the next packet may hold. It follows the line's errors.
export fn Sender.data_size(self) -> Size { min(@pacer.size, @link.room()) }

// Opens the transfer, by offering this end's settings. First discard whatever the port has
// received, since an answer that's left from an earlier transfer would be taken for this one's.
export fn Sender.start(edit self) -> Step fails Refusal {
  claim if succeeds { @may_return(result) and @reports(result.file, old self) }

  if @phase is not :unstarted { fail :out_of_turn }
  @send(:offer, :send_init, Offer.of(@link.settings).field(@link.room()))
}

// Begins a file. If its name is refused, try another, or go on to the next file.
export fn Sender.begin_file(edit self, name: [u8]) -> Step fails Refusal {
  claim if succeeds { @may_return(result) and @reports(result.file, old self) }

  // The whole name is sent, and nothing is left of an earlier file.
  claim if succeeds {
    @is_in_file()
      and not (old self).is_in_file()
      and @in_flight() is some(packet)
      and packet.kind is :file_name
      and is_whole(packet.field, @link.terms.outgoing)
      and meaning(packet.field, @link.terms.outgoing) == name
      and @unsent().is_empty()
      and not @backlog.is_ended
  }

  if @phase is not :between_files { fail :out_of_turn }
  if name.is_empty() { fail :empty_name }
  if not @link.can_carry(name) { fail :name_needs_eighth_bit }

  escaped = escape(name, @link.terms.outgoing, @link.room())
  if escaped.count < name.size { fail :name_too_long }
  @backlog = Backlog {}
  @send(:name, :file_name, escaped.field)
}

// Takes a copy of the file's next bytes, of which there may be any number.
export fn Sender.supply(edit self, bytes: [u8]) -> Step fails Refusal {
  claim if succeeds { @may_return(result) and @reports(result.file, old self) }
  claim if succeeds { result.file is not :complete }
  claim succeeds == (old @phase is :awaiting_data)
  claim if succeeds {
    if @link.terms.carries_eighth_bit or bytes.all(byte => byte < 128) {
      @unsent() == (old self).unsent() + bytes and @phase is not :stopped(_)
    } else {
      @phase is :stopped(:eighth_bit_unavailable)
    }
  }

  if @phase is not :awaiting_data { fail :out_of_turn }
  if not @link.can_carry(bytes) { return @stop(:eighth_bit_unavailable) }

  @backlog = Backlog { bytes: @backlog.unsent() + bytes }
  @continue_file()
}

// Says that all of the file has been supplied. A later step says whether it all arrived.
export fn Sender.end_file(edit self) -> Step fails Refusal {
  claim if succeeds { @may_return(result) and @reports(result.file, old self) }
  claim if succeeds { result.file is not :complete }

  if @phase is not :awaiting_data { fail :out_of_turn }
  @backlog.is_ended = true
  @continue_file()
}

// Says that the rest of the file can't be read. Both ends report it interrupted, and the batch goes
// on.
export fn Sender.abandon_file(edit self) -> Step fails Refusal {
  claim if succeeds { @may_return(result) and @reports(result.file, old self) }
  claim if succeeds { result.file is not :complete }

  if @phase is not :awaiting_data { fail :out_of_turn }
  @send_abandonment()
}

// Ends the batch.
export fn Sender.finish(edit self) -> Step fails Refusal {
  claim if succeeds { @may_return(result) and @reports(result.file, old self) }

  if @phase is not :between_files { fail :out_of_turn }
  @send(:goodbye, :end_of_batch)
}

// Stops the transfer at once.
export fn Sender.cancel(edit self) -> Step {
  claim @may_return(result) and @reports(result.file, old self)
  claim result.file is not :complete
  claim if old @phase is not :finished | :stopped(_) { @status() is :stopped(:canceled) }

  @stop(:canceled)
}

// Takes an event from the line. With no packet in flight, only the other end's error matters.
export fn Sender.handle(edit self, event: Event) -> Step {
  spec ack = (old self).ack_in(event)
  spec is_error =
    old @phase is :awaiting_ack(_) and (old @link).arrived(event)?.kind is none | some(:nak)
  claim @may_return(result) and @reports(result.file, old self)

  // **Only what was accepted.** The terms change only when the offer is answered.
  claim @link.terms
    == if old @phase is :awaiting_ack(:offer)
        and ack is some(answer)
        and offer_in(answer.field) is some(theirs) {
          agree(Offer.of(@link.settings), theirs)
        } else {
          old @link.terms
        }

  // **Same terms.** If confirming was agreed, no file is begun until the receiver has listed the
  // same terms.
  claim if @link.terms.confirmation and @is_settled() {
    (old self).is_settled() or (old @phase is :awaiting_ack(:confirmation) and ack is not none)
  }

  claim if old @phase is :awaiting_ack(:confirmation) and ack is some(packet) {
    @status()
      == if confirms(packet.field, @link.terms) { :needs_file } else { :stopped(:mismatched_terms) }
  }

  // **Exact bytes.** The backlog loses just the bytes of the version that was stored.
  claim every field: List<u8> {
    if ack is some(packet) and (old self).was_stored(field, packet) {
      (old self).unsent() == meaning(field, @link.terms.outgoing) + @unsent()
        and @sequence == (old @sequence + 1) % 64
        and @phase is :awaiting_data | :awaiting_ack(:piece(_) | :ending)
    }
  }

  // Only an ACK moves the sender on, and until then it can still account for each version.
  claim @sequence == old @sequence or (ack is not none and @sequence == (old @sequence + 1) % 64)
  claim if @sequence == old @sequence or old @phase is not :awaiting_ack(:piece(_)) {
    @unsent() == (old self).unsent()
  }

  claim every field: List<u8> {
    if (old self).has_sent(field) and @sequence == old @sequence {
      @has_sent(field) or @phase is :stopped(_)
    }
  }

  // A piece is left behind only if it was declined, or a receipt that was agreed names a version.
  claim if old @phase is :awaiting_ack(:piece(versions)) and @sequence != old @sequence {
    @phase is :awaiting_ack(:abandonment)
      or not @link.terms.shorter_retries
      or versions.any(piece => ack is some(packet) and receipts.read(packet.field) == piece.size)
  }

  // **No false success.** A file is complete only when its plain ending is acknowledged, by an ACK
  // that doesn't decline it.
  claim (result.file is :complete)
    == (old @phase is :awaiting_ack(:ending)
      and ack is some(packet)
      and packet.field.first() is not some('X' | 'Z'))

  // **No false finish.** Only the ACK of the batch's end finishes a transfer, unless it was
  // declined.
  claim if old @phase is :awaiting_ack(:goodbye) and ack is not none {
    @status() == if old @is_batch_declined { :stopped(:declined) } else { :finished }
  } else {
    @is_finished() == (old self).is_finished()
  }

  claim @is_batch_declined
    == (old @is_batch_declined
      or (old @phase is :awaiting_ack(:piece(_) | :ending | :abandonment)
        and ack is some(packet)
        and packet.field.first() == 'Z'))

  claim if old @phase is not :finished | :stopped(_) {
    (@status() is :stopped(:other_end(_))) == ((old @link).arrived(event)?.kind == :error)
  }

  // A file with a piece that was declined is abandoned.
  claim if old @phase is :awaiting_ack(:piece(_))
      and ack is some(packet)
      and packet.field.first() is some('X' | 'Z') {
    @phase is :awaiting_ack(:abandonment) and @unsent() == (old self).unsent()
  }

  // **Errors shrink packets,** once the offer is answered. With receipts, that includes the retry.
  claim if is_error and @phase is :awaiting_ack(flight) and flight is not :offer {
    @data_size() <= max(16, (old self).data_size() / 2)
      and if flight is :piece(_) and @link.terms.shorter_retries {
        @in_flight() is some(packet) and packet.field.size <= @data_size()
      }
  }

  // **A dead line ends the transfer.** Each error uses up a retry, and only progress restores them.
  claim if is_error {
    if (old @link).retries_left() > 0 {
      @phase is :awaiting_ack(_)
        and result.packet == @last_packet
        and @link.retries_left() == (old @link).retries_left() - 1
    } else {
      @phase is :stopped(:too_many_retries)
    }
  }

  claim if @sequence == old @sequence {
    @link.retries_left() <= (old @link).retries_left()
  } else {
    @link.retries_left() == @link.settings.max_retries
  }

  arrived = @link.read(event)
  if arrived is some(packet) and packet.kind is :error {
    return @stop(@link.read_problem(packet.field))
  }

  :awaiting_ack(flight) = @phase else return Step {}
  packet = arrived else return @send_again()
  match packet.kind {
    :ack if packet.sequence == @sequence => @take_ack(flight, packet.field)
    :ack => @take_stale_ack()

    // Kermit lets a NAK of the next packet stand for an ACK. But the lost ACK may have declined the
    // file, so it's asked for again.
    :nak => @send_again()

    // Only a line that echoes would bring the others to a sender.
    else => Step {}
  }
}

// The ACK of the packet in flight, if that's what arrived.
internal spec fn Sender.ack_in(self, event: Event) -> Packet? {
  packet = try @link.arrived(event)
  if packet.kind is :ack and packet.sequence == @sequence { packet } else { none }
}

fn Sender.take_ack(edit self, flight: Flight, field: [u8]) -> Step {
  proved require @phase == :awaiting_ack(flight)

  // A receiver declines the file with an X, and the whole batch with a Z. The answers to an offer
  // and to a name hold other things, which may begin with those letters.
  is_declined = flight is :piece(_) | :ending | :abandonment and field.first() is some('X' | 'Z')
  if flight is :piece(versions) and not is_declined {
    piece = @stored_version(versions, field) else return @send_again()
    @backlog.acknowledged += piece.count
    @pacer.note_success(piece.size, @link.room())
  }

  // Nothing is in flight now.
  @phase = if flight is :offer | :confirmation | :goodbye { :between_files } else { :awaiting_data }
  if is_declined and field[0] == 'Z' { @is_batch_declined = true }
  @sequence = next_sequence(@sequence)
  @link.clear_errors()

  match flight {
    :offer => @take_answer(field)
    :confirmation => if confirms(field, @link.terms) { Step {} } else { @stop(:mismatched_terms) }
    :piece(_) if is_declined => @send_abandonment()
    :name | :piece(_) => @continue_file()
    :ending if not is_declined => Step { ..@leave_file(), file: :complete }
    :ending | :abandonment => Step { ..@leave_file(), file: :interrupted }
    :goodbye => {
      @phase = if @is_batch_declined { :stopped(:declined) } else { :finished }
      Step {}
    }
  }
}

// Returns none if the ACK's receipt names no version, which is damage that a weak check missed.
fn Sender.stored_version(self, versions: Versions, field: [u8]) -> Piece? {
  if not @link.terms.shorter_retries { return versions[0] }
  size = try receipts.read(field)
  versions.first_where(piece => piece.size == size)
}

fn Sender.take_answer(edit self, field: [u8]) -> Step {
  proved require @phase is :between_files and @backlog.bytes.is_empty()

  theirs = Offer.read(field) else return @stop(:unusable_offer)
  @link.terms = agree(Offer.of(@link.settings), theirs)
  if is_garbled(theirs, @link.settings) { return @stop(:mismatched_terms) }
  if not @link.terms.confirmation { return Step {} }
  @send(:confirmation, :confirmation, confirmation.write(@link.terms))
}

// A packet that was sent twice is acknowledged twice, and answering each would double every packet
// from then on. But some receivers repeat their last ACK in place of a NAK, so every second one
// counts.
fn Sender.take_stale_ack(edit self) -> Step {
  if @has_ignored_ack { return @send_again() }
  @has_ignored_ack = true
  Step {}
}

// Sends the file's next piece or its ending, or else waits for enough of it to fill a packet.
fn Sender.continue_file(edit self) -> Step {
  if @backlog.unsent().size < @data_size() and not @backlog.is_ended {
    @phase = :awaiting_data
    return Step {}
  }

  if @backlog.unsent().is_empty() { @send(:ending, :end_of_file) } else { @send_piece([]) }
}

fn Sender.send_piece(edit self, earlier_versions: [Piece]) -> Step {
  proved require not @unsent().is_empty()
  proved require earlier_versions.is_empty()
    or (@link.terms.shorter_retries
      and @phase is :awaiting_ack(:piece(versions))
      and versions == earlier_versions
      and versions.all(piece => piece.size > @data_size()))

  escaped = escape(@backlog.unsent(), @link.terms.outgoing, @data_size())
  piece = Piece { size: escaped.field.size, count: escaped.count }
  @send(:piece(earlier_versions + [piece]), :file_data, escaped.field)
}

fn Sender.send_abandonment(edit self) -> Step { @send(:abandonment, :end_of_file, "D") }

fn Sender.leave_file(edit self) -> Step {
  if @is_batch_declined { return @send(:goodbye, :end_of_batch) }
  @phase = :between_files
  Step {}
}

fn Sender.send(edit self, flight: Flight, kind: Kind, field: [u8] = []) -> Step {
  require field.size <= @link.room()
  proved require flight.suits(@backlog) and @link.terms.can_pass(field)
  proved require flight.is_carried_by(Packet { sequence: @sequence, kind, field }, @link, @unsent())
  proved require if flight is :offer { @phase is :unstarted }

  @last_packet = @link.write(@sequence, kind, field)
  @phase = :awaiting_ack(flight)
  @has_ignored_ack = false
  Step { packet: @last_packet }
}

fn Sender.send_again(edit self) -> Step {
  if not @link.retry() { return @stop(:too_many_retries) }
  @has_ignored_ack = false

  // Until the offer is answered, an error most likely means that the receiver hasn't been started.
  if @phase is not :awaiting_ack(:offer) { @pacer.note_error(@link.room()) }
  if @link.terms.shorter_retries
      and @phase is :awaiting_ack(:piece(versions))
      and versions.all(piece => piece.size > @data_size()) {
    return @send_piece(versions)
  }

  Step { packet: @last_packet }
}

fn Sender.stop(edit self, take problem: Problem) -> Step {
  if @phase is :finished | :stopped(_) { return Step {} }

  is_in_file = @phase is :awaiting_data | :awaiting_ack(:name | :piece(_) | :ending | :abandonment)
  step = Step {
    file: if is_in_file { :interrupted } else { :nothing },
    packet: @link.write_problem(@sequence, problem),
  }

  @phase = :stopped(problem)
  step
}
