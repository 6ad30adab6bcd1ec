// Transfers from an old Kermit that fills every packet, and never shrinks one.

import ../src/escaping { escape }
import ../src/offers { Offer }
import ../src/packets { Format, Kind, LongLimit, Packet }
import ../src/terms { agree }
import ./bench { Bench, File, Line }

// Sends one packet until it's acknowledged, or the receiver stops.
fn deliver(edit bench: Bench, format: Format, count: Size, kind: Kind, field: [u8] = []) {
  sent = Packet { sequence: count % 64, kind, field }
  while bench.receiver.status() is :needs_event {
    for bytes in bench.carry(packets.write(sent, 1, format)) {
      bench.follow_receiver(bench.receiver.handle(:packet(bytes)))
    }

    answer = bench.to_sender.pop_front() else continue
    if packets.read(answer, 1, format.check)?.kind == :ack { return }
  }
}

// Whether a default receiver gets a source file, over a line that spoils one byte in 500.
fn crosses_noisy_line(long_limit: LongLimit, lines: Size, seed: u64) -> Bool {
  file = File { name: ['A'], bytes: "\tMOVE A,#1 ; x & y\r\n".repeat(lines).bytes }
  var bench = Bench([], Line { drops_byte: 1000, flips_bit: 1000 }, seed: seed)

  offer = Offer { short_limit: 94, eighth_bit: :willing, check: :crc16, long_limit }
  opening = Packet { sequence: 0, kind: :send_init, field: offer.field(17) }
  step = bench.receiver.handle(:packet(packets.write(opening, 1, Format {})))
  answer = packets.read(step.packet, 1, :sum6) else panic("the offer is answered")
  agreed = agree(offer, Offer.read(answer.field) else panic("the answer is usable"))

  deliver(edit bench, agreed.format, 1, :file_name, file.name)
  var count: Size = 2, sent: Size = 0
  while sent < file.bytes.size {
    piece = escape(file.bytes[sent..], agreed.outgoing, agreed.format.room())
    deliver(edit bench, agreed.format, count, :file_data, piece.field)
    sent += piece.count
    count += 1
  }

  deliver(edit bench, agreed.format, count, :end_of_file)
  bench.stored == [file] and bench.receivers_outcomes == [:complete]
}

test "an old Kermit with packets of 1000 gets 100 kB to a default receiver over a noisy line" {
  expect crosses_noisy_line(1000, 5000, u64(each(0..20)))
}

test "whatever length an old Kermit offers, the defaults get its file over a noisy line" (
  long_limit: LongLimit,
  seed: u64,
) {
  expect crosses_noisy_line(long_limit, 500, seed)
}
