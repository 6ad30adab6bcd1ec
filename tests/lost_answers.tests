// Transfers from an old Kermit that has no timer, and takes a NAK of its next packet for an empty
// ACK, even after its offer.

import kermit { Settings, TwoCopies }
import ../src/escaping { escape }
import ../src/offers { Offer }
import ../src/packets { Check, Format, Kind, Packet, next_sequence }
import ../src/terms { agree }
import ./bench { Bench, File, on_default_line }

type Fate = arrives | lost | damaged

// The sender, and what becomes of the next packets on its line, whichever way they go.
type OldKermit { bench: Bench, fates: List<Fate>, format: Format = Format {}, count: Size = 0 }

fn OldKermit.carry(edit self, take packet: List<u8>) -> List<u8>? {
  match if @fates.is_empty() { Fate.arrives } else { @fates.remove(0) } {
    :arrives => packet
    :lost => none
    :damaged => packet[..packet.size - 2] + "~\r"  // No check has that character.
  }
}

// Sends one packet until it seems to be acknowledged, and returns the ACK's field.
fn OldKermit.deliver(edit self, kind: Kind, field: [u8] = []) -> List<u8> {
  sent = Packet { sequence: @count % 64, kind, field }
  @count += 1
  var is_due = true, tries = 0
  loop {
    tries += 1
    expect tries <= 20 and @bench.receiver.status() is :needs_event
    line = if is_due { @carry(packets.write(sent, 1, @format)) } else { none }
    step = @bench.receiver.handle(if line is some(bytes) { :packet(bytes) } else { :timeout })
    @bench.follow_receiver(step)
    if @bench.receiver.status() is :finished { return [] }

    is_due = false
    answer = @carry(step.packet) else continue

    // A NAK has no field, so its length says which check it has.
    nak = Check.all
      .filter_map(check => packets.read(answer, 1, check))
      .first_where(reply => reply.kind is :nak and reply.field.is_empty())
    if nak?.sequence == next_sequence(sent.sequence) { return [] }

    reply = packets.read(answer, 1, @format.check)
    if reply is some(ack) and ack.kind is :ack and ack.sequence == sent.sequence {
      return ack.field
    }

    is_due = reply?.kind != :ack
  }
}

// The fates begin with that of the receiver's answer.
fn expect_arrival(contents: Str, offer: [u8], receiver: Settings, fates: [Fate]) {
  before_answer = List.filled(if receiver.two_copies is :always { 3 } else { 1 }, Fate.arrives)
  var sender = OldKermit { bench: Bench([], receiver: receiver), fates: before_answer + fates }
  answer = sender.deliver(:send_init, offer)
  agreed = agree(Offer.read(offer) else panic("usable"), Offer.read(answer) else panic("usable"))
  sender.format = agreed.format

  _ = sender.deliver(:file_name, escape("A.C", agreed.outgoing, agreed.format.room()).field)
  var sent: Size = 0
  while sent < contents.size {
    piece = escape(contents.bytes[sent..], agreed.outgoing, agreed.format.room())
    _ = sender.deliver(:file_data, piece.field)
    sent += piece.count
  }

  _ = sender.deliver(:end_of_file)
  _ = sender.deliver(:end_of_batch)
  expect sender.bench.stored == [File { name: "A.C".bytes, bytes: contents.bytes }]
  expect sender.bench.receivers_outcomes == [:complete]
}

test "a file arrives exactly if the answer to the offer is lost or damaged, or the name is" {
  (offer, contents) = each(("p! @-#Y1", "x = a&b;"), ("~% @-#Y1~", "~mask"))
  mishaps: List<List<Fate>> = [
    [:lost],
    [:damaged, :damaged],
    [:arrives, :lost],
    [:arrives, :damaged],
  ]
  expect_arrival(contents, offer, Settings { two_copies: each(TwoCopies.all) }, mishaps[each(0..4)])
}

test "whatever an old Kermit offers, and whichever packets are spoiled, its file arrives exactly" (
  drawn: Offer,
  receiver: Settings,
  first: Fate,
  later: [Fate; 8],
) {
  offer = Offer {
    ..drawn,
    pad_character: 0,
    terminator: '\r',
    shorter_retries: false,
    confirmation: false,
  }

  every_character = List.filled_by(128, byte => u8(byte)).utf8_lossy()
  expect_arrival(every_character, offer.field(17), on_default_line(receiver), [first] + later)
}
