// The end of a transfer that receives files. The rules that `handle` claims are in
// receiver_rules.stet.

part receiver_rules

import ./confirmation { confirms }
import ./escaping { is_whole, meaning, unescape }
import ./link { Link }
import ./offers { Offer, offer_in }
import ./packets { Check, Kind, Packet, Sequence, next_sequence, packet_in, previous_sequence }
import ./receipts
import ./settings { Settings, opening_length }
import ./steps { Event, FileAction, Problem, Status, Step }
import ./terms { Reply, Terms, agree, is_garbled, reads_as_written, reply_to }

// How many packets need two copies after damage, with the setting `auto`.
const wary_span = 100

// What becomes of the open file's data.
type Intake =
  | storing
  // The caller has skipped the file, but no data has come since.
  | skipping
  // Some data has been declined, so the file can never be complete.
  | cut_short

type Phase =
  | awaiting_offer
  // The offer has been answered, but nothing since then shows that the sender has heard. Packet 1
  // is the confirmation if that was agreed, and otherwise begins the batch.
  | answered
  // The sender has listed the same terms, and packet 2 begins the batch.
  | confirmed
  | in_file(Intake)
  | between_files
  | finished
  | stopped(Problem)

// What a sender's packet is to the receiver, if it's sound and isn't an offer or an error.
type Role =
  | out_of_order
  // The packet that was taken last has come again.
  | repeat
  // It's in its turn, but its field makes no sense, which is damage that a weak check missed.
  | unreadable
  | same_terms
  | other_terms
  // It's the batch's next packet, and its field stands for these bytes.
  | of_batch(List<u8>)

// What happened to one file. If both are above 0, damage may have got into it unseen.
pub data FileCounts {
  // The damaged packets that were met while it was open.
  damaged: u64 = 0,
  // How many of its packets, from name to ending, were taken on one copy under a weak check.
  taken_on_one_copy: u64 = 0,
}

// Receives one batch of files.
pub type Receiver {
  internal readonly link: Link,
  phase: Phase = :awaiting_offer,
  internal readonly expected: Sequence = 0,
  // The answer to the packet before the expected one, in case that comes again.
  last_ack: List<u8> = [],
  // Each different answer that has been given to an offer. The sender may have read any of them.
  internal readonly answers: List<Offer> = [],
  // The field of the offer that was taken last.
  last_offer: List<u8>? = none,
  // The first copy of a packet that needs two.
  internal readonly held: Packet? = none,
  // How many more packets have to be taken before the latest damage is forgotten.
  wary_for: Size = 0,
  // Whether the latest offer is still short of a copy, and its sender would escape bytes otherwise.
  internal readonly doubts_prefixes: Bool = false,
  // No line could ever fill these. They saturate only because no call may panic.
  counts: FileCounts = FileCounts {},
}
  // **Only what was accepted.** `handle` says where the terms come from.
  claim every pub method { @link.settings == old @link.settings }
  claim every pub method except [handle] { @has_terms_of(old self) }
  claim @link.terms.keep_to(@link.settings)
  claim if @last_offer is some(field) {
    @phase is not :awaiting_offer
      and offer_in(field) is some(theirs)
      and @link.terms == agree(reply_to(theirs, @link.settings), theirs)
  }

  // **Two copies.** The sender may not shorten a packet whose copies might be compared.
  claim if @link.terms.shorter_retries {
    @link.terms.format.check is :crc16 or @link.settings.two_copies is :never
  }

  // **Skipped means skipped,** until the file ends. **Only that file** is, since `handle` opens
  // each one for storing.
  claim every pub method {
    if (old self).is_skipped() and @is_in_file() { @is_skipped() }
  }
  claim every pub method except [skip_file] {
    if @is_skipped() { (old self).is_skipped() }
  }

  claim if @phase is :awaiting_offer {
    @link.has_initial_terms() and @expected == 0 and @answers.is_empty()
  }
  claim if @phase is :awaiting_offer and @held is some(packet) { packet.sequence == 0 }
  claim if @phase is :answered { @expected == 1 }
  claim if @awaits_confirmation() { @link.terms.format.short_limit >= opening_length }
  claim if @phase is :confirmed {
    @link.terms.confirmation
      and @expected == 2
      and @last_answer() is some(ack)
      and ack.field == confirmation.write(@link.terms)
  }

  claim if @phase is not :awaiting_offer | :stopped(_) {
    @last_answer() is some(packet)
      and packet.kind is :ack
      and (packet.sequence + 1) % 64 == @expected
  }

internal spec fn Receiver.awaits_offer(self) -> Bool { @phase is :awaiting_offer }

internal spec fn Receiver.awaits_confirmation(self) -> Bool {
  @phase is :answered and @link.terms.confirmation
}

// Whether the receiver takes files under its terms.
spec fn Receiver.is_settled(self) -> Bool {
  (@phase is :answered | :confirmed and not @awaits_confirmation()) or @is_past_opening()
}

internal spec fn Receiver.is_past_opening(self) -> Bool {
  @phase is :in_file(_) | :between_files | :finished
}

internal spec fn Receiver.is_in_file(self) -> Bool { @phase is :in_file(_) }
spec fn Receiver.is_skipped(self) -> Bool { @phase is :in_file(:skipping | :cut_short) }
internal spec fn Receiver.is_finished(self) -> Bool { @phase is :finished }
internal spec fn Receiver.is_stopped(self) -> Bool { @phase is :stopped(_) }

spec fn Receiver.has_terms_of(self, before: Receiver) -> Bool {
  @link.terms == before.link.terms
    and @answers == before.answers
    and @is_eighth_bit_at_risk() == before.is_eighth_bit_at_risk()
}

// The packet that `last_ack` is.
internal spec fn Receiver.last_answer(self) -> Packet? {
  if @phase is :answered { @answer_in(@last_ack) } else { @link.written(@last_ack) }
}

// The answer to an offer is a short packet with the six-bit check, since the sender doesn't yet
// know of anything better.
spec fn Receiver.answer_in(self, bytes: [u8]) -> Packet? {
  @link.terms.without_features().written(bytes, @link.settings.mark)
}

// Makes a receiver, which waits for the sender to speak first.
export fn Receiver.new(settings: Settings) -> Receiver {
  claim result.held is none and result.wary_for == 0
  claim result.file_counts() == FileCounts { damaged: 0, taken_on_one_copy: 0 }

  Receiver { link: Link.new(settings) }
}

// This is `needs_event` until the transfer has finished or stopped.
export fn Receiver.status(self) -> Status {
  // **No false finish.**
  claim (result is :finished) == (@phase is :finished)
  claim every problem: Problem {
    (result == :stopped(problem)) == (@phase == :stopped(problem))
  }

  match @phase {
    :awaiting_offer | :answered | :confirmed => :needs_event
    :in_file(_) | :between_files => :needs_event
    :finished => :finished
    :stopped(problem) => :stopped(problem)
  }
}

// How long to wait for a packet before the caller reports a timeout.
export fn Receiver.timeout_seconds(self) -> Int {
  if @phase is not :finished { return @link.timeout_seconds() }

  // No NAK prompts a repeat now, so this has to outlast the wait that the sender was asked for.
  max(@link.timeout_seconds(), @link.settings.timeout_seconds) + 1
}

// Whether a finished receiver's wait should start again after this event. It should for whatever
// may be a repeat of the batch's end, even a damaged one, but not for the next batch's offer or an
// echo.
export fn Receiver.may_be_repeat(self, event: Event) -> Bool {
  :packet(line) = event else return event is :damaged
  not [Kind.send_init, :ack, :nak].any(kind => packets.looks_like(line, @link.settings.mark, kind))
}

// Whether either end asked for an eighth-bit prefix, and none was agreed. A file can then lose
// those bits and still be complete, so warn the user. It's false until there are terms.
export fn Receiver.is_eighth_bit_at_risk(self) -> Bool {
  // `handle` says what it is once an offer has been answered.
  claim if @answers.is_empty() { not result }

  not @answers.is_empty() and not @link.terms.carries_eighth_bit
}

// Whether the next packet is taken only once two copies of it match. The sender then uses a retry
// on every packet, so tell the user to raise its retry limit if it gives up.
export fn Receiver.needs_two_copies(self) -> Bool {
  claim result
    == (@status() is :needs_event
      and @link.terms.format.check is :sum6 | :sum12
      and (@link.settings.two_copies is :always
        or (@link.settings.two_copies is :auto and @wary_for > 0)))

  if @phase is :finished | :stopped(_) { return false }

  // Until the offer is answered, the terms have the six-bit check.
  @link.terms.format.check.is_weak() and match @link.settings.two_copies {
    :never => false
    :auto => @wary_for > 0
    :always => true
  }
}

// The counts for the file that's open, or that last ended. Both are 0 before any file.
export fn Receiver.file_counts(self) -> FileCounts { @counts }

// Takes an event from the line. A receiver that has finished still answers a repeat of the last
// packet, so keep calling this until a timeout, in case its answer was lost. `may_be_repeat` says
// what puts off that timeout.
export fn Receiver.handle(edit self, event: Event) -> Step {
  spec call = Call { before: old self, event, step: result }
  claim only_what_was_accepted(call, self)
  claim @may_return(result)
  claim same_terms(call, self)
  claim a_risk_to_eighth_bits_is_known(call, self)
  claim exact_bytes(call, self)
  claim stored_once(call, self)
  claim skipped_means_skipped(call, self)
  claim only_that_file(call, self)
  claim no_false_success(call, self)
  claim no_false_finish(call, self)
  claim echoes_change_nothing(call, self)
  claim a_dead_line_ends_the_transfer(call, self)
  claim two_copies(call, self)
  claim true_counts(call, self)

  if @phase is :stopped(_) { return Step {} }

  packet = @link.read(event) else {
    if @is_early_echo(event) { return Step {} }
    if event is not :timeout { @note_damage() }
    return @ask_again()
  }

  match packet.kind {
    // Only a line that echoes would bring these to a receiver.
    :ack | :nak => Step {}
    :error => @stop(@link.read_problem(packet.field))
    :send_init => @take_offer(packet)
    :confirmation | :file_name | :file_data | :end_of_file | :end_of_batch | :unknown =>
      @take_in_order(packet)
  }
}

// Stores no more of the open file, and declines each new data packet of it, so that the sender ends
// it and goes on with the batch. The file still gets its outcome from a later step. This does
// nothing if no file is open, or if it's already skipped.
export fn Receiver.skip_file(edit self) {
  claim @is_skipped() == (old self).is_in_file()
  claim self == Receiver { ..old self, phase: @phase }
  claim @phase == if old @phase is :in_file(:storing) { :in_file(:skipping) } else { old @phase }

  if @phase is :in_file(:storing) { @phase = :in_file(:skipping) }
}

// Stops the transfer, as when the disk is full or the user gives up.
export fn Receiver.cancel(edit self) -> Step {
  claim @may_return(result)
  claim result.file == if old @phase is :in_file(_) { :interrupted } else { :nothing }
  claim @counts == old @counts
  claim @phase
    == if old @phase is :finished | :stopped(_) { old @phase } else { :stopped(:canceled) }

  @stop(:canceled)
}

fn Receiver.is_opening(self) -> Bool { @phase is :awaiting_offer | :answered | :confirmed }

// Whether this is the echo of a packet that the receiver wrote with a check that it has since left.
fn Receiver.is_early_echo(self, event: Event) -> Bool {
  // Only a sound ACK or NAK is excused from being an error.
  claim if result {
    event is :packet(line) and any check: Check {
      packet_in(line, @link.settings.mark, check)?.kind is some(:ack | :nak)
    }
  }

  :packet(line) = event else return false
  mark = @link.settings.mark

  // The answer to an offer has the six-bit check, and so does a NAK that comes before it.
  if packets.read(line, mark, :sum6) is some(plain) {
    if plain.kind is :nak and plain.field.is_empty() { return true }
    if plain.kind is :ack and Offer.read(plain.field) is some(reply) and @answers.has(reply) {
      return true
    }
  }

  // A restarted sender may have given up the check of an earlier answer.
  @answers.any(earlier => packets.read(line, mark, earlier.check)?.kind is some(:ack | :nak))
}

// Whether another copy has to come before this packet may have any effect.
fn Receiver.lacks_copy(self, packet: Packet) -> Bool {
  is_needed =
    @needs_two_copies() or (packet.kind is :send_init and @link.settings.two_copies is :always)
  is_needed and @held != packet
}

// Any Kermit repeats a packet after a NAK.
fn Receiver.hold(edit self, packet: Packet) -> Step {
  proved require if @phase is :awaiting_offer { packet.sequence == 0 }

  if @held is not none {
    @note_damage()
    if not @link.retry() { return @stop(:too_many_retries) }
  }

  @held = packet
  @ask_for(packet.sequence, packet.kind)
}

fn Receiver.note_damage(edit self) {
  if @phase is not :awaiting_offer and @link.terms.format.check.is_weak() { @wary_for = wary_span }
  if @phase is :in_file(_) { @counts.damaged = @counts.damaged.saturating_add(1) }
}

fn Receiver.note_taken(edit self) {
  @held = none
  if @wary_for > 0 { @wary_for -= 1 }
}

// A repeated offer is answered afresh, since the sender may have been restarted with other
// settings.
fn Receiver.take_offer(edit self, packet: Packet) -> Step {
  if not @is_opening() or packet.sequence != 0 { return @ask_again() }
  if @last_offer != packet.field {
    if @lacks_copy(packet) { return @hold_offer(packet) }
    @note_taken()
  }

  @doubts_prefixes = false
  theirs = Offer.read(packet.field) else return @stop(:unusable_offer)
  if is_garbled(theirs, @link.settings) { return @stop(:mismatched_terms) }

  reply = Reply.to(theirs, @link.settings)
  if @has_given_other_terms(theirs, reply.terms) { return @stop(:changed_offer) }
  @answer_offer(packet.field, reply)
}

// Nothing in an answer says which offer it's for, so the sender may go by an earlier one.
fn Receiver.has_given_other_terms(self, theirs: Offer, terms: Terms) -> Bool {
  @answers.any(earlier => agree(earlier, theirs) != terms)
}

fn Receiver.answer_offer(edit self, offer: [u8], reply: Reply) -> Step {
  proved require @is_opening()
  proved require offer_in(offer) is some(theirs)
    and not is_garbled(theirs, @link.settings)
    and reply == Reply.to(theirs, @link.settings)

  // A late copy of the offer doesn't undo a confirmation, which the sender wouldn't send again.
  stays_confirmed = @phase is :confirmed and reply.terms == @link.terms

  @last_offer = offer
  @answers.push_unique(reply.offer)
  @link.terms = reply.terms
  @link.clear_errors()
  ack = @link.write_plain(0, :ack, reply.field)
  if not stays_confirmed {
    @last_ack = ack
    @expected = 1
    @phase = :answered
  }

  Step { packet: ack }
}

// The sender of a lone offer may go by an earlier answer, and so never repeat it.
fn Receiver.hold_offer(edit self, packet: Packet) -> Step {
  proved require packet.sequence == 0

  @doubts_prefixes = @would_change_prefixes(packet.field)
  @hold(packet)
}

// Whether a sender that made this offer, and read an earlier answer, would write with other
// prefixes than this end reads with.
fn Receiver.would_change_prefixes(self, field: [u8]) -> Bool {
  theirs = Offer.read(field) else return false
  @answers.any(earlier => agree(earlier, theirs).incoming != @link.terms.incoming)
}

fn Receiver.take_in_order(edit self, packet: Packet) -> Step {
  match @role_of(packet) {
    :out_of_order => @ask_again()
    :repeat => @acknowledge_again()
    :unreadable => {
      @note_damage()
      @ask_again()
    }

    // The rest would have an effect.
    _ if @lacks_copy(packet) => @hold(packet)
    :other_terms => @stop(:mismatched_terms)
    :same_terms => @acknowledge(:confirmed, :nothing, confirmation.write(@link.terms))
    :of_batch(bytes) => @continue_batch(packet, bytes)
  }
}

fn Receiver.role_of(self, packet: Packet) -> Role {
  if @phase is :awaiting_offer { return :out_of_order }
  if @shows_other_terms(packet) { return :other_terms }
  if packet.sequence == previous_sequence(@expected) { return :repeat }
  if packet.sequence != @expected { return :out_of_order }
  if @phase is :answered and @link.terms.confirmation { return :same_terms }
  bytes = unescape(packet.field, @link.terms.incoming) else return :unreadable
  :of_batch(bytes)
}

// The packet after the offer has to confirm the terms just if that was agreed. A repeat of it is
// compared too, since it may be from a restarted sender.
fn Receiver.shows_other_terms(self, packet: Packet) -> Bool {
  if not @is_opening() or packet.sequence != 1 { return false }
  if not @link.terms.confirmation { return packet.kind is :confirmation }
  packet.kind is not :confirmation or not confirms(packet.field, @link.terms)
}

// `bytes` are what the packet's field stands for.
fn Receiver.continue_batch(edit self, packet: Packet, take bytes: List<u8>) -> Step {
  match (@phase, packet.kind) {
    // A restarted sender may have gone by an earlier answer, and so never repeated its offer.
    (:answered, :file_name) if @doubts_prefixes => @stop(:changed_offer)
    (:answered | :confirmed | :between_files, :file_name) =>
      @acknowledge(:in_file(:storing), :open(bytes))
    (:answered | :confirmed | :between_files, :end_of_batch) => @acknowledge(:finished, :nothing)
    (:in_file(:storing), :file_data) if @link.terms.shorter_retries =>
      @acknowledge(:in_file(:storing), :store(bytes), receipts.write(packet.field.size))
    (:in_file(:storing), :file_data) => @acknowledge(:in_file(:storing), :store(bytes))

    // Kermit declines a file with an X.
    (:in_file(:skipping | :cut_short), :file_data) =>
      @acknowledge(:in_file(:cut_short), :nothing, "X")

    // This sender has missed or ignored every X, and would take an empty ACK for success.
    (:in_file(:cut_short), :end_of_file) if packet.field.is_empty() =>
      @acknowledge(:between_files, :interrupted, "X")

    // Kermit abandons a file with a D here. Anything else that's here is no promise of a whole
    // file.
    (:in_file(_), :end_of_file) =>
      @acknowledge(:between_files, if packet.field.is_empty() { :complete } else { :interrupted })
    else => @stop(:unexpected_packet)
  }
}

fn Receiver.acknowledge(
  edit self,
  take phase: Phase,
  take file: FileAction,
  field: [u8] = [],
) -> Step {
  require field.size <= @link.room()
  proved require @link.terms.can_pass(field)
  proved require phase is :in_file(_) | :between_files | :finished
    or (phase is :confirmed and @awaits_confirmation() and field == confirmation.write(@link.terms))

  if file is :open(_) { @counts = FileCounts {} }
  is_of_file = file is :open(_) or @phase is :in_file(_)
  if is_of_file and @link.terms.format.check.is_weak() and not @needs_two_copies() {
    @counts.taken_on_one_copy = @counts.taken_on_one_copy.saturating_add(1)
  }

  @note_taken()
  @last_ack = @link.write(@expected, :ack, field)
  @expected = next_sequence(@expected)
  @phase = phase
  @link.clear_errors()
  Step { file, packet: @last_ack }
}

fn Receiver.acknowledge_again(edit self) -> Step {
  @link.clear_errors()
  Step { packet: @last_ack }
}

fn Receiver.ask_again(edit self) -> Step {
  if @phase is :finished { return Step {} }
  if not @link.retry() { return @stop(:too_many_retries) }
  @ask_for(@expected, none)
}

// Returns the NAK of a packet. Its kind is known if a copy of it has just come.
fn Receiver.ask_for(self, sequence: Sequence, kind: Kind?) -> Step {
  // A NAK is never mistaken for an ACK, which would restore the retries.
  claim @answer_in(result.packet)?.kind != :ack and @link.written(result.packet)?.kind != :ack

  if kind == :send_init { return Step { packet: @link.write_plain(0, :nak) } }

  // A sender that missed the answer would take NAK 1 for an empty one, and go on under other terms.
  // NAK 0 brings its offer again, or its next packet if it did hear. Only these kinds show that it
  // did, since any other packet 1 may be a damaged repeat of the offer.
  may_lack_answer =
    @phase is :answered and kind is not some(:confirmation | :file_name | :end_of_batch)
  Step { packet: @link.write(if may_lack_answer { 0 } else { sequence }, :nak) }
}

fn Receiver.stop(edit self, take problem: Problem) -> Step {
  if @phase is :finished | :stopped(_) { return Step {} }

  step = Step {
    file: if @phase is :in_file(_) { :interrupted } else { :nothing },
    packet: @link.write_problem(@expected, problem),
  }

  @phase = :stopped(problem)
  step
}
