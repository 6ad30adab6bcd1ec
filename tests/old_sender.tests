// Plays an old Kermit that sends a file to the bench's receiver. It fills every packet, and never
// shrinks one.

import ../src/escaping { escape }
import ../src/offers { Offer }
import ../src/packets { Check, Kind, Packet, next_sequence }
import ../src/terms { Terms, agree }
import ./bench { Bench, File }

pub type Fate = arrives | lost | damaged

pub data OldSender {
  bench: Bench,
  // What becomes of the next packets, whichever way they go, on top of what the bench's line does.
  fates: List<Fate> = [],
  // Without one, it sends nothing more until it hears from the receiver.
  has_timer: Bool = true,
  // Whether it takes a NAK of its next packet for an empty ACK, even after its offer.
  takes_nak_for_ack: Bool = false,
  // The test fails if one packet takes more tries than this.
  max_tries: Size? = none,
  terms: Terms = Terms {},
  count: Size = 0,
}

pub fn OldSender.send_offer(edit self, offer: [u8]) {
  answer = @deliver(:send_init, offer)
  @terms = agree(Offer.read(offer) else panic("usable"), Offer.read(answer) else panic("usable"))
}

// Sends the file, and then ends the batch.
pub fn OldSender.send_file(edit self, file: File) {
  _ = @deliver(:file_name, escape(file.name, @terms.outgoing, @terms.format.room()).field)
  var sent: Size = 0
  while sent < file.bytes.size {
    piece = escape(file.bytes[sent..], @terms.outgoing, @terms.format.room())
    _ = @deliver(:file_data, piece.field)
    sent += piece.count
  }

  _ = @deliver(:end_of_file)
  _ = @deliver(:end_of_batch)
}

// Sends one packet until it seems to be acknowledged, or the receiver is done. Returns the ACK's
// field.
fn OldSender.deliver(edit self, kind: Kind, field: [u8] = []) -> List<u8> {
  sent = Packet { sequence: @count % 64, kind, field }
  @count += 1
  var is_due = true, tries = 0
  while @bench.receiver.status() is :needs_event {
    tries += 1
    expect tries <= (@max_tries else tries)
    line = if is_due { @carry(packets.write(sent, 1, @terms.format)) } else { none }
    step = @bench.receiver.handle(if line is some(bytes) { :packet(bytes) } else { :timeout })
    @bench.follow_receiver(step)

    is_due = @has_timer
    written = @bench.to_sender.pop_front() else continue
    answer = @meet_fate(written) else continue
    if @takes_nak_for_ack and nak_in(answer)?.sequence == next_sequence(sent.sequence) { return [] }

    reply = packets.read(answer, 1, @terms.format.check)
    if reply is some(ack) and ack.kind is :ack and ack.sequence == sent.sequence {
      return ack.field
    }

    if reply?.kind != :ack { is_due = true }
  }

  []
}

fn OldSender.carry(edit self, packet: [u8]) -> List<u8>? {
  @meet_fate(try @bench.carry(packet).first())
}

fn OldSender.meet_fate(edit self, take packet: List<u8>) -> List<u8>? {
  match if @fates.is_empty() { Fate.arrives } else { @fates.remove(0) } {
    :arrives => packet
    :lost => none
    :damaged => packet[..packet.size - 2] + "~\r"  // No check has that character.
  }
}

// A NAK has no field, so its length says which check it has.
fn nak_in(line: [u8]) -> Packet? {
  Check.all
    .filter_map(check => packets.read(line, 1, check))
    .first_where(reply => reply.kind is :nak and reply.field.is_empty())
}
