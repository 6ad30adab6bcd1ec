// The rules that `Receiver.handle` is proved to keep, each under its name in README.md. The claims
// below `Receiver` itself say that its other methods don't undo them.

part of receiver

// ---- The words that the rules share ----

// One call of `handle`. Each rule is also given the receiver as it is afterward.
spec data Call { before: Receiver, event: Event, step: Step }

spec fn Call.arrived(self) -> Packet? { @before.link.arrived(@event) }

spec fn Call.is_held_back(self) -> Bool {
  @arrived() is some(packet) and @before.holds_back(packet)
}

spec fn Call.is_taken(self) -> Bool {
  @arrived() is some(packet) and @before.is_new(packet) and not @is_held_back()
}

spec fn Call.is_damage(self) -> Bool { @before.is_damage(@event) }
spec fn Call.is_weak(self) -> Bool { @before.link.terms.format.check is not :crc16 }

// The packet that arrived, if it's the open file's next and needs no further copy.
spec fn Call.next_in_file(self) -> Packet? {
  packet = try @arrived()
  is_next = @before.is_in_file() and packet.sequence == @before.expected and not @is_held_back()
  if is_next { packet } else { none }
}

spec fn Call.is_next_data(self) -> Bool {
  @next_in_file() is some(packet)
    and packet.kind is :file_data
    and is_whole(packet.field, @before.link.terms.incoming)
}

spec fn Call.is_plain_ending(self) -> Bool {
  @next_in_file() is some(packet) and packet.kind is :end_of_file and packet.field.is_empty()
}

spec fn Call.was_cut_short(self) -> Bool { @before.phase is :in_file(:cut_short) }

spec fn Call.is_declined(self) -> Bool {
  (@is_next_data() and @before.is_skipped()) or (@is_plain_ending() and @was_cut_short())
}

spec fn Call.is_echo(self) -> Bool {
  packet = @arrived() else return @before.is_early_echo(@event)
  packet.kind is :ack | :nak
}

// The offer that arrived, if it's usable, comes before any file and needs no further copy.
spec fn Call.offer(self) -> Offer? {
  packet = try @arrived()
  is_due = @before.phase is :awaiting_offer | :answered | :confirmed
    and packet.kind is :send_init
    and packet.sequence == 0
    and not @is_held_back()
  if is_due { offer_in(packet.field) } else { none }
}

// That offer, if it's to be answered. It isn't if it's garbled, or if an earlier answer would give
// its sender other terms.
spec fn Call.accepted_offer(self) -> Offer? {
  theirs = try @offer()
  settings = @before.link.settings
  terms = agree(reply_to(theirs, settings), theirs)
  is_accepted = not is_garbled(theirs, settings)
    and @before.answers.all(earlier => agree(earlier, theirs) == terms)
  if is_accepted { theirs } else { none }
}

internal spec fn Receiver.needs_copies_of(self, kind: Kind) -> Bool {
  @needs_two_copies() or (kind is :send_init and @link.settings.two_copies is :always)
}

// Whether a packet is a sound copy of something new, and so neither a repeat nor out of order.
spec fn Receiver.is_new(self, packet: Packet) -> Bool {
  if @phase is :finished | :stopped(_) or packet.kind is :ack | :nak | :error { return false }
  if packet.kind is :send_init {
    return not @is_past_opening() and packet.sequence == 0 and @last_offer != packet.field
  }

  if @phase is :awaiting_offer { return false }
  if not @is_past_opening()
      and packet.sequence == 1
      and (@link.terms.confirmation or packet.kind is :confirmation) {
    return not (@phase is :confirmed
      and packet.kind is :confirmation
      and confirms(packet.field, @link.terms))
  }

  packet.sequence == @expected and is_whole(packet.field, @link.terms.incoming)
}

// Whether a packet has to wait for another copy.
internal spec fn Receiver.holds_back(self, packet: Packet) -> Bool {
  @is_new(packet) and @needs_copies_of(packet.kind) and @held != packet
}

spec fn Receiver.is_damage(self, event: Event) -> Bool {
  packet = @link.arrived(event) else return event is not :timeout and not @is_early_echo(event)
  if @is_new(packet) { return @holds_back(packet) and @held is not none }

  // If it's in its turn, it can't be unescaped.
  packet.kind is not :ack | :nak | :error | :send_init and packet.sequence == @expected
}

// ---- Only what was accepted ----

// The terms change only when an offer is answered, and are then those of the offer that was read
// and the answer that was written.
spec fn only_what_was_accepted(call: Call, after: Receiver) -> Bool {
  Call { before, step, .. } = call
  theirs = call.accepted_offer() else return after.has_terms_of(before)
  mine = reply_to(theirs, after.link.settings)

  is_answered = after.answer_in(step.packet) is some(reply)
    and reply.kind is :ack
    and reply.sequence == 0
    and offer_in(reply.field) == mine
  is_recorded = after.answers
    == if before.answers.has(mine) { before.answers } else { before.answers + [mine] }
  is_answered and is_recorded and after.link.terms == agree(mine, theirs)
}

// The rest of the rule is that a call returns only these packets, written by the terms: the last
// ACK, the answer to an offer, a NAK, and the error that a receiver stops with. A NAK is of the
// packet that's wanted or held, or else is NAK 0 while the sender may lack the answer.
spec fn Receiver.may_return(self, step: Step) -> Bool {
  written = @link.written(step.packet)
  if step.packet.is_empty() { return true }
  if @phase is :stopped(_) { return written?.kind == :error }
  written
      == Packet { sequence: if @phase is :answered { 0 } else { @expected }, kind: :nak, field: [] }
    or @asks_for_held(step.packet)
    or (@phase is not :awaiting_offer and step.packet == @last_ack)
    or (@phase is :confirmed
      and @answer_in(step.packet) is some(reply)
      and reply.kind is :ack
      and reply.sequence == 0)
}

// ---- Same terms ----

spec fn same_terms(call: Call, after: Receiver) -> Bool {
  stops_at_a_refused_offer(call, after)
    and starts_again_at_an_accepted_offer(call, after)
    and compares_the_confirmation(call, after)
    and opens_no_file_until_settled(call, after)
}

// Whichever answer the sender reads, the two ends get matching terms, or else this one stops.
spec fn stops_at_a_refused_offer(call: Call, after: Receiver) -> Bool {
  if call.offer() is some(theirs) and call.accepted_offer() is none {
    if is_garbled(theirs, after.link.settings) {
      after.phase is :stopped(:mismatched_terms)
    } else {
      after.phase is :stopped(:changed_offer)
    }
  }
}

// Only a confirmation of the very same terms outlasts an offer.
spec fn starts_again_at_an_accepted_offer(call: Call, after: Receiver) -> Bool {
  Call { before, step, .. } = call
  if call.accepted_offer() is none { return true }
  if before.phase is :confirmed and after.link.terms == before.link.terms {
    after.phase is :confirmed and after.last_ack == before.last_ack
  } else {
    after.phase is :answered and step.packet == after.last_ack
  }
}

// A list that matches is answered with this end's own, and any other stops the transfer.
spec fn compares_the_confirmation(call: Call, after: Receiver) -> Bool {
  Call { before, step, .. } = call
  if before.phase is :answered | :confirmed
      and call.arrived() is some(packet)
      and packet.kind is :confirmation
      and packet.sequence == 1
      and not call.is_held_back() {
    if after.link.terms.confirmation and confirms(packet.field, after.link.terms) {
      after.phase is :confirmed and step.packet == after.last_ack
    } else {
      after.status() is :stopped(:mismatched_terms)
    }
  }
}

// If confirming was agreed, no file is opened until the sender has listed the same terms.
spec fn opens_no_file_until_settled(call: Call, after: Receiver) -> Bool {
  Call { before, step, .. } = call
  is_listed = call.arrived() is some(packet)
    and packet.kind is :confirmation
    and confirms(packet.field, after.link.terms)

  (if before.is_past_opening() { after.is_past_opening() or after.is_stopped() })
    and (if step.file is :open(_) { before.is_settled() })
    and (if after.link.terms.confirmation and after.is_settled() {
      after.link.terms == before.link.terms and (before.is_settled() or is_listed)
    })
}

// ---- A risk to eighth bits is known ----

// Like the terms, the risk changes only when an offer is answered.
spec fn a_risk_to_eighth_bits_is_known(call: Call, after: Receiver) -> Bool {
  is_at_risk = after.is_eighth_bit_at_risk()
  theirs = call.accepted_offer() else return is_at_risk == call.before.is_eighth_bit_at_risk()
  is_asked = after.link.settings.eighth_bit is :required or theirs.eighth_bit is :asks(_)
  is_at_risk == (is_asked and after.link.terms.incoming.eighth_bit is none)
}

// ---- Exact bytes ----

spec fn exact_bytes(call: Call, after: Receiver) -> Bool {
  passes_on_the_name(call, after) and stores_the_data(call, after)
}

spec fn passes_on_the_name(call: Call, after: Receiver) -> Bool {
  if call.step.file is :open(name) {
    call.arrived() is some(packet)
      and packet.kind is :file_name
      and packet.sequence == call.before.expected
      and name == meaning(packet.field, after.link.terms.incoming)
  }
}

// The ACK has a receipt for what was stored if those were agreed, and is otherwise empty.
spec fn stores_the_data(call: Call, after: Receiver) -> Bool {
  Call { before, step, .. } = call
  if step.file is :store(bytes) and call.arrived() is some(packet) {
    bytes == meaning(packet.field, before.link.terms.incoming)
      and step.packet == after.last_ack
      and after.last_answer() is some(ack)
      and if after.link.terms.shorter_retries {
        receipts.read(ack.field) == packet.field.size
      } else {
        ack.field.is_empty()
      }
  }
}

// ---- Stored once ----

// Only the next data packet is stored, and then it's no longer the next.
spec fn stored_once(call: Call, after: Receiver) -> Bool {
  Call { before, step, .. } = call
  (step.file is :store(_)) == (call.is_next_data() and not before.is_skipped())
    and (if step.file is :store(_) { after.expected == (before.expected + 1) % 64 })
    and answers_a_repeat_as_before(call, after)
}

// None of these kinds is a repeat of a confirmation.
spec fn answers_a_repeat_as_before(call: Call, after: Receiver) -> Bool {
  Call { before, step, .. } = call
  if before.phase is not :awaiting_offer | :confirmed | :stopped(_)
      and call.arrived() is some(packet)
      and packet.kind is :file_name | :file_data | :end_of_file | :end_of_batch
      and (packet.sequence + 1) % 64 == before.expected {
    step.file is :nothing
      and step.packet == before.last_ack
      and after.phase == before.phase
      and after.expected == before.expected
      and after.last_ack == before.last_ack
  }
}

// This is the rule as the caller sees it. Whatever the receiver has been through, if it stores a
// packet, then the same packet again gets the same answer and stores nothing.
pub fn stores_a_repeat_once(edit receiver: Receiver, event: Event) -> Bool {
  claim result

  first = receiver.handle(event)
  second = receiver.handle(event)
  first.file is not :store(_) or (second.file is :nothing and second.packet == first.packet)
}

// ---- Skipped means skipped ----

// A skipped file's data is declined, and then so is a plain ending. `stored_once` says that none of
// it is stored.
spec fn skipped_means_skipped(call: Call, after: Receiver) -> Bool {
  Call { before, step, .. } = call
  is_cut_short = after.phase is :in_file(:cut_short)
  has_x = step.packet == after.last_ack
    and after.last_answer() == Packet { sequence: before.expected, kind: :ack, field: ['X'] }

  (if call.is_declined() {
    has_x and if call.is_next_data() { is_cut_short } else { step.file is :interrupted }
  }) and (if after.is_in_file() { is_cut_short == (call.was_cut_short() or call.is_declined()) })
}

// ---- Only that file ----

// A name or an ending gets an empty ACK, unless it's the ending that a skip declines.
spec fn only_that_file(call: Call, after: Receiver) -> Bool {
  step = call.step
  if step.file is :open(_) | :complete | :interrupted
      and not after.is_stopped()
      and not call.is_declined() {
    step.packet == after.last_ack and after.last_answer() is some(ack) and ack.field.is_empty()
  }
}

// ---- No false success ----

// Only a plain ending, in its turn, completes a file, and only if none of its data was declined.
// Every other way out of one interrupts it.
spec fn no_false_success(call: Call, after: Receiver) -> Bool {
  Call { before, step, .. } = call
  (step.file is :complete) == (call.is_plain_ending() and not call.was_cut_short())
    and (step.file is :complete | :interrupted) == (before.is_in_file() and not after.is_in_file())
    and (step.file is :open(_)) == (not before.is_in_file() and after.is_in_file())
}

// ---- No false finish ----

// A finish or a stop is final. Only the batch's end, in its turn and outside a file, finishes a
// transfer, and the other end's error always stops it.
spec fn no_false_finish(call: Call, after: Receiver) -> Bool {
  before = call.before
  if before.phase is :finished | :stopped(_) { return after.phase == before.phase }

  is_end_of_batch = before.is_settled()
    and not before.is_in_file()
    and call.arrived()?.kind == :end_of_batch
    and call.arrived()?.sequence == before.expected
  (if after.status() is :finished { is_end_of_batch })
    and (after.status() is :stopped(:other_end(_))) == (call.arrived()?.kind == :error)
}

// ---- Echoes change nothing ----

spec fn echoes_change_nothing(call: Call, after: Receiver) -> Bool {
  if call.is_echo() { call.step == Step {} and after == call.before }
}

// ---- A dead line ends the transfer ----

spec fn a_dead_line_ends_the_transfer(call: Call, after: Receiver) -> Bool {
  each_error_uses_a_retry(call, after) and only_an_ack_restores_retries(call, after)
}

spec fn each_error_uses_a_retry(call: Call, after: Receiver) -> Bool {
  Call { before, step, .. } = call
  if call.arrived() is none and not call.is_echo() and before.phase is not :finished | :stopped(_) {
    if before.link.retries_left() > 0 {
      after.phase == before.phase
        and after.link.written(step.packet)?.kind == :nak
        and after.link.retries_left() == before.link.retries_left() - 1
    } else {
      after.phase is :stopped(:too_many_retries)
    }
  }
}

spec fn only_an_ack_restores_retries(call: Call, after: Receiver) -> Bool {
  Call { before, step, .. } = call
  if not step.packet.is_empty()
      and (step.packet == after.last_ack or after.answer_in(step.packet)?.kind == :ack)
      and after.phase is not :awaiting_offer | :stopped(_) {
    after.link.retries_left() == after.link.settings.max_retries
  } else {
    after.link.retries_left() <= before.link.retries_left()
  }
}

// ---- Two copies ----

// `needs_two_copies` claims when they're needed.
spec fn two_copies(call: Call, after: Receiver) -> Bool {
  takes_nothing_on_one_copy(call, after)
    and holds_the_latest_copy(call, after)
    and is_wary_after_damage(call, after)
}

// While two are needed, nothing is agreed, opened, stored, completed or finished but by a packet
// that matches the held copy.
spec fn takes_nothing_on_one_copy(call: Call, after: Receiver) -> Bool {
  Call { before, step, .. } = call
  if call.arrived() is some(packet)
      and before.needs_copies_of(packet.kind)
      and packet != before.held {
    after.link.terms == before.link.terms
      and after.expected == before.expected
      and ((step.file is :nothing and after.phase == before.phase) or after.is_stopped())
      and step.file is :nothing | :interrupted
  }
}

// A first copy is held for free, and one that differs is an error.
spec fn holds_the_latest_copy(call: Call, after: Receiver) -> Bool {
  Call { before, step, .. } = call
  if call.is_held_back() {
    if before.held is none or before.link.retries_left() > 0 {
      after.held == call.arrived()
        and after.asks_for_held(step.packet)
        and after.phase == before.phase
        and after.link.retries_left()
          == before.link.retries_left() - (if before.held is none { 0 } else { 1 })
    } else {
      after.phase is :stopped(:too_many_retries)
    }
  } else if not after.is_stopped() {
    after.held == if call.is_taken() { none } else { before.held }
  }
}

// Whether these bytes are a NAK of the held copy. That of an offer is plain, as its answer is.
spec fn Receiver.asks_for_held(self, bytes: [u8]) -> Bool {
  held = @held else return false
  written = if held.kind is :send_init { @answer_in(bytes) } else { @link.written(bytes) }
  is_doubtful = @phase is :answered and held.kind is not :confirmation | :file_name | :end_of_batch
  written == Packet { sequence: if is_doubtful { 0 } else { held.sequence }, kind: :nak, field: [] }
}

spec fn is_wary_after_damage(call: Call, after: Receiver) -> Bool {
  before = call.before
  if after.status() is :needs_event {
    after.wary_for
      == if call.is_damage() and call.is_weak() and before.phase is not :awaiting_offer {
        100
      } else if call.is_taken() {
        max(before.wary_for - 1, 0)
      } else {
        before.wary_for
      }
  }
}

// ---- True counts ----

// The counts start again with each file, and change only while it's open.
spec fn true_counts(call: Call, after: Receiver) -> Bool {
  Call { before, step, .. } = call
  counts = before.counts
  is_one_copy = call.is_weak() and not before.needs_two_copies()
  after.file_counts()
    == if step.file is :open(_) {
      FileCounts { damaged: 0, taken_on_one_copy: if is_one_copy { 1 } else { 0 } }
    } else if before.is_in_file() and call.is_damage() {
      FileCounts { ..counts, damaged: counts.damaged.saturating_add(1) }
    } else if before.is_in_file() and call.is_taken() and is_one_copy and not after.is_stopped() {
      FileCounts { ..counts, taken_on_one_copy: counts.taken_on_one_copy.saturating_add(1) }
    } else {
      counts
    }
}

// ---- A lost answer spoils nothing ----

// A Kermit that's still waiting for the answer would take NAK 1 for an empty one. Whatever check it
// reads with, it gets none until it has sent a packet that only follows an answer.
pub fn never_naks_past_the_offer(edit receiver: Receiver, event: Event, check: Check) -> Bool {
  claim result

  sent = receiver.handle(event).packet
  if sent.is_empty() or receiver.phase is not :awaiting_offer | :answered { return true }

  mark = receiver.link.settings.mark
  proof reads_as_written(receiver.link.terms, sent, mark, check)
  proof reads_as_written(receiver.link.terms.without_features(), sent, mark, check)
  reply = packets.read(sent[..sent.size - 1], mark, check) else return true
  reply.kind is not :nak
    or reply.sequence == 0
    or receiver.held?.kind is some(:confirmation | :file_name | :end_of_batch)
}
