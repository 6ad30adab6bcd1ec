// Proves the rules of a whole batch, by joining a real sender and a real receiver. It's no part of
// the library that's built.
//
// A Transfer keeps the record that the two callers would, and has a method for each call that they
// can make. Its claims hold after any calls in any order. An end may be given almost any event, so
// the line can lose, repeat, delay, echo, damage and invent packets. What it can't do is forge the
// packet that an end is waiting for, by damage that passes the check or by holding an old packet
// until its number comes round again. That's the `proved require` of each `tell_` method.

import ./confirmation { confirms }
import ./escaping { is_whole, meaning }
import ./link { Link }
import ./offers { Offer, offer_in }
import ./packets { Packet }
import ./receiver { Receiver }
import ./sender { Sender }
import ./settings { Settings }
import ./steps { Event, Step }
import ./terms { agree, is_garbled, reads_as_written, reply_to }

// The file that was begun last, as the sender's caller gave it.
pub data Given { name: List<u8> = [], bytes: List<u8> = [], is_ended: Bool = false }

// What the receiver's caller has been told since that file was begun.
pub data Taken { name: List<u8>? = none, bytes: List<u8> = [], is_complete: Bool = false }

pub type Transfer {
  pub readonly sender: Sender,
  pub readonly receiver: Receiver,
  pub readonly given: Given = Given {},
  pub readonly taken: Taken = Taken {},
  // Whether the sender has reported the file complete.
  pub readonly is_reported_complete: Bool = false,
  // What each end has written since the sender last moved on, as the other would read it undamaged.
  packets: ProofOnly<List<Packet>> = proof_only([]),
  answers: ProofOnly<List<Packet>> = proof_only([]),
  last_stored: ProofOnly<List<u8>> = proof_only([]),
}
  // **Exact bytes** and **Stored once.**
  claim @taken.name is none or @taken.name == @given.name
  claim @taken.bytes.is_prefix_of(@given.bytes)

  // **No false success.**
  claim if @taken.is_complete {
    @given.is_ended and @taken.name == @given.name and @taken.bytes == @given.bytes
  }
  claim if @is_reported_complete { @taken.is_complete }

  // **No false finish.**
  claim if @sender.is_finished() { @receiver.is_finished() }

  // The rest say why those stay true.
  claim @sender.link.settings.mark == @receiver.link.settings.mark
  claim not @sender.is_batch_declined
  claim if not @receiver.is_stopped() { @is_receiver_ready() and @are_packets_harmless() }
  claim if not @sender.is_stopped() {
    @do_terms_match() and @is_file_tracked() and @are_packets_current() and @is_in_step()
  }
  claim if not @sender.is_stopped() and not @receiver.is_stopped() { @do_stages_match() }

pub fn Transfer.new(sender: Settings, receiver: Settings) -> Transfer {
  require sender.mark == receiver.mark

  Transfer { sender: Sender.new(sender), receiver: Receiver.new(receiver) }
}

pub fn Transfer.start(edit self) -> Step {
  step = @sender.start()
  @packets = proof_only(@packets + reading(step, @receiver.link))
  step
}

pub fn Transfer.begin_file(edit self, name: [u8]) -> Step {
  step = @sender.begin_file(name)
  @given = Given { name }
  @taken = Taken {}
  @is_reported_complete = false
  @packets = proof_only(@packets + reading(step, @receiver.link))
  step
}

pub fn Transfer.supply(edit self, bytes: [u8]) -> Step {
  step = @sender.supply(bytes)
  @given.bytes.extend(bytes)
  @packets = proof_only(@packets + reading(step, @receiver.link))
  step
}

pub fn Transfer.end_file(edit self) -> Step {
  step = @sender.end_file()
  @given.is_ended = true
  @packets = proof_only(@packets + reading(step, @receiver.link))
  step
}

pub fn Transfer.abandon_file(edit self) -> Step {
  step = @sender.abandon_file()
  @packets = proof_only(@packets + reading(step, @receiver.link))
  step
}

pub fn Transfer.finish(edit self) -> Step {
  step = @sender.finish()
  @packets = proof_only(@packets + reading(step, @receiver.link))
  step
}

pub fn Transfer.skip_file(edit self) { @receiver.skip_file() }

// The error packets of these two aren't recorded, since an end may be given an error at any time.
pub fn Transfer.cancel_sender(edit self) -> Step { @sender.cancel() }
pub fn Transfer.cancel_receiver(edit self) -> Step { @receiver.cancel() }

pub fn Transfer.tell_sender(edit self, event: Event) -> Step {
  proved require if @sender.ack_in(event) is some(ack) { @answers.has(ack) }
  spec flight = (old @sender).in_flight()
  claim @receiver == old @receiver

  // An error brings a retry that the receiver can read, and an ACK moves the sender on.
  claim if flight is not none
      and (old @sender).link.arrived(event)?.kind is none | some(:nak)
      and (old @sender).link.retries_left() > 0
      and not @receiver.is_stopped() {
    @sender.sequence == old @sender.sequence
      and @sender.in_flight() is some(retry)
      and retry.kind == flight?.kind
      and (retry == flight or @sender.link.terms.shorter_retries)
      and @sender.link.retries_left() == (old @sender).link.retries_left() - 1
      and reading(result, @receiver.link) == [retry]
      and @packets.has(retry)
  }

  claim if flight is not none and (old @sender).ack_in(event) is not none {
    @sender.sequence == (old @sender.sequence + 1) % 64 and not @sender.is_stopped()
  }

  spec sequence = @sender.sequence
  step = @sender.handle(event)
  if step.file is :complete { @is_reported_complete = true }

  spec has_moved_on = @sender.sequence != sequence
  proof reads_as_written(
    @sender.link.terms, step.packet, @sender.link.settings.mark, @receiver.link.terms.format.check,
  )
  prove every packet in reading(step, @receiver.link) { packet.sequence == @sender.sequence }
  prove every packet in reading(step, @receiver.link) {
    if @sender.is_stopped() {
      packet.kind is :error
    } else {
      packet.kind == @sender.in_flight()?.kind
    }
  }

  prove if has_moved_on { (old self).is_ahead() and not (old @sender).is_stopped() }
  prove if not @receiver.is_stopped() and not @sender.is_stopped() {
    every packet in reading(step, @receiver.link) { packet == @sender.in_flight() }
  }

  prove if not @sender.is_stopped()
      and @receiver.expected == @sender.sequence
      and @sender.is_in_file() {
    @given.bytes == @taken.bytes + @sender.unsent()
  }

  @packets = proof_only((if has_moved_on { [] } else { @packets }) + reading(step, @receiver.link))
  @answers = proof_only(if has_moved_on { [] } else { @answers })
  step
}

pub fn Transfer.tell_receiver(edit self, event: Event) -> Step {
  proved require if @receiver.link.arrived(event) is some(packet) { not @is_forged(packet) }
  spec arrived = (old @receiver).link.arrived(event)
  spec is_in_flight = arrived is not none
    and arrived == (old @sender).in_flight()
    and not (old @receiver).is_stopped()
  spec is_held_back = arrived is some(packet) and (old @receiver).holds_back(packet)
  spec is_answered = is_in_flight and not is_held_back
  claim @sender == old @sender

  // The packet in flight is either held, or gets an ACK that the sender can read.
  claim if is_in_flight and is_held_back and (old @receiver).link.retries_left() > 0 {
    not @receiver.is_stopped()
      and @receiver.held == arrived
      and not @sender.link.terms.shorter_retries
      and not result.packet.is_empty()
      and reading(result, @sender.link).all(answer => answer.kind is :nak)
  }

  claim if is_answered {
    not @receiver.is_stopped()
      and reading(result, @sender.link) is [ack]
      and ack.kind is :ack
      and ack.sequence == @sender.sequence
      and @answers.has(ack)
  }

  prove if is_in_flight
      and arrived is some(packet)
      and packet.kind is not :send_init | :confirmation {
    is_whole(packet.field, @receiver.link.terms.incoming)
  }

  prove not is_garbled(@offer(), @receiver.link.settings)
  prove if @sender.in_flight()?.kind == :confirmation and not @receiver.is_stopped() {
    @receiver.link.terms.confirmation
      and confirms(confirmation.write(@sender.link.terms), @receiver.link.terms)
      and confirms(confirmation.write(@receiver.link.terms), @sender.link.terms)
  }

  step = @receiver.handle(event)
  prove if is_answered { not @receiver.is_stopped() and @is_ahead() }
  match step.file {
    :open(name) => @taken.name = name
    :store(bytes) => {
      @taken.bytes.extend(bytes)
      @last_stored = proof_only(arrived?.field else [])
    }
    :complete => @taken.is_complete = true
    :nothing | :interrupted => {}
  }

  proof reads_as_written(
    @receiver.link.terms, step.packet, @sender.link.settings.mark, @sender.link.terms.format.check,
  )
  proof reads_as_written(
    @receiver.link.terms.without_features(),
    step.packet,
    @sender.link.settings.mark,
    @sender.link.terms.format.check,
  )
  prove if is_answered {
    reading(step, @sender.link) is [ack] and ack == @receiver.last_answer()
  }

  @answers = proof_only(@answers + reading(step, @sender.link))
  step
}

// Ends that did nothing would keep the rules too. But whatever has gone before, one retry over a
// clean line gets the sender's packet across, and neither it nor its answer counts as forged. If it
// needs two copies, the receiver's NAK brings the second.
pub fn Transfer.retry_cleanly(edit self) {
  proved require @sender.in_flight() is not none and @sender.link.retries_left() > 0
  proved require if @sender.in_flight() is some(packet) and @receiver.needs_copies_of(packet.kind) {
    @sender.link.retries_left() > 1 and @receiver.link.retries_left() > 0
  }

  proved require not @receiver.is_stopped()
  claim @sender.sequence == (old @sender.sequence + 1) % 64
  claim not @sender.is_stopped() and not @receiver.is_stopped()

  sequence = @sender.sequence
  retry = @tell_sender(:timeout).packet
  answer = @tell_receiver(:packet(retry[..retry.size - 1])).packet
  second_retry = @tell_sender(:packet(answer[..answer.size - 1])).packet
  if @sender.sequence != sequence { return }

  second_answer = @tell_receiver(:packet(second_retry[..second_retry.size - 1])).packet
  _ = @tell_sender(:packet(second_answer[..second_answer.size - 1]))
}

spec fn Transfer.is_forged(self, packet: Packet) -> Bool {
  match packet.kind {
    :ack | :nak | :error => false
    :send_init => not @sender.is_started() or offer_in(packet.field) != @offer()
    else => packet.sequence == @receiver.expected and not @packets.has(packet)
  }
}

// What an end reads from a step's packet, if the line passes it unchanged.
spec fn reading(step: Step, reader: Link) -> [Packet] {
  if step.packet.is_empty() { return [] }
  packet = reader.packet_on(step.packet[..step.packet.size - 1]) else return []
  [packet]
}

spec fn Transfer.offer(self) -> Offer { Offer.of(@sender.link.settings) }
spec fn Transfer.reply(self) -> Offer { reply_to(@offer(), @receiver.link.settings) }

// Whether the receiver has taken the packet that's in flight.
spec fn Transfer.is_ahead(self) -> Bool { @receiver.expected == (@sender.sequence + 1) % 64 }

spec fn Transfer.is_receiver_ready(self) -> Bool {
  if @receiver.doubts_prefixes { return false }
  if @receiver.awaits_offer() { return @sender.sequence == 0 }
  @receiver.link.terms == agree(@reply(), @offer())
    and @receiver.answers == [@reply()]
    and if @receiver.is_in_file() { @taken.name is not none and not @taken.is_complete }
}

// Whether the receiver may take any packet that's on its way, even if the sender has since stopped.
spec fn Transfer.are_packets_harmless(self) -> Bool {
  every packet in @packets {
    packet.sequence == @sender.sequence
      and if packet.sequence == @receiver.expected { @is_harmless(packet) }
  }
}

spec fn Transfer.is_harmless(self, packet: Packet) -> Bool {
  bytes = meaning(packet.field, @receiver.link.terms.incoming)
  match packet.kind {
    :file_name => bytes == @given.name and not @taken.is_complete
    :file_data => (@taken.bytes + bytes).is_prefix_of(@given.bytes)
    :end_of_file if packet.field.is_empty() => @given.is_ended and @taken.bytes == @given.bytes
    else => true
  }
}

spec fn Transfer.do_terms_match(self) -> Bool {
  if not @sender.is_started() or @sender.in_flight()?.kind == :send_init {
    @sender.sequence == 0 and not @receiver.is_past_opening() and @given == Given {}
  } else {
    @sender.link.terms == agree(@offer(), @reply())
      and (@receiver.is_past_opening()
        or @receiver.is_stopped()
        or @sender.sequence == 1
        or (@sender.sequence == 2 and @sender.link.terms.confirmation))
  }
}

spec fn Transfer.is_file_tracked(self) -> Bool {
  if not @sender.is_in_file() { return not @receiver.is_in_file() }
  if @sender.is_ended() != @given.is_ended { return false }

  flight = @sender.in_flight() else return not @given.is_ended
  if flight.kind is :file_name {
    @given.bytes.is_empty()
      and not @given.is_ended
      and meaning(flight.field, @sender.link.terms.outgoing) == @given.name
  }
}

// Whether each packet that's on its way is a version of the one in flight.
spec fn Transfer.are_packets_current(self) -> Bool {
  flight = @sender.in_flight()
  @receiver.is_stopped() or every packet in @packets {
    if packet.kind is :file_data { @sender.has_sent(packet.field) } else { packet == flight }
  }
}

// Whether the receiver is either waiting for the sender's packet, or has truly acknowledged it.
spec fn Transfer.is_in_step(self) -> Bool {
  if not @is_ahead() {
    return @receiver.expected == @sender.sequence
      and not @answers.any(answer => answer.kind is :ack and answer.sequence == @sender.sequence)
      and if @sender.is_in_file() { @given.bytes == @taken.bytes + @sender.unsent() }
  }

  @sender.in_flight() is not none
    and (@receiver.is_stopped() or (@receiver.last_answer() is some(ack) and @is_truthful(ack)))
    and every answer in @answers {
      if answer.kind is :ack and answer.sequence == @sender.sequence { @is_truthful(answer) }
    }
}

// Whether the receiver is at the stage that suits the sender's next packet.
spec fn Transfer.do_stages_match(self) -> Bool {
  kind = @sender.in_flight()?.kind
  if @is_ahead() {
    return @receiver.is_in_file() == (kind is some(:file_name | :file_data))
      and @receiver.is_finished() == (kind == :end_of_batch)
      and @receiver.is_past_opening() == (kind is not some(:send_init | :confirmation))
  }

  @receiver.is_in_file() == (@sender.is_in_file() and kind != :file_name)
    and @receiver.is_finished() == @sender.is_finished()
    and @receiver.awaits_confirmation() == (kind == :confirmation)
}

// Whether the sender may believe this ACK of the packet in flight.
spec fn Transfer.is_truthful(self, ack: Packet) -> Bool {
  flight = @sender.in_flight() else return false
  match flight.kind {
    :send_init => offer_in(ack.field) == @reply()
    :confirmation => confirms(ack.field, @sender.link.terms)
    :file_data if ack.field == ['X'] => @given.bytes == @taken.bytes + @sender.unsent()
    :file_data => @sender.was_stored(@last_stored, ack)
      and @given.bytes
        == @taken.bytes
          + @sender.unsent()[meaning(@last_stored, @sender.link.terms.outgoing).size..]
    :file_name => @taken.bytes.is_empty() and @sender.unsent().is_empty()
    :end_of_file => not @receiver.is_in_file()
      and (ack.field == ['X']
        or (ack.field.is_empty() and if flight.field.is_empty() { @taken.is_complete }))
    :end_of_batch => @receiver.is_finished()
    else => true
  }
}
