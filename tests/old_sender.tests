// Transfers from an old Kermit that fills every packet, and never shrinks one.

import kermit { Settings, TwoCopies }
import ../src/escaping { escape }
import ../src/offers { Offer }
import ../src/packets { Format, Kind, LongLimit, Packet }
import ../src/terms { agree }
import ./bench { Bench, File, Line }

// Sends one packet until it's acknowledged, or the receiver stops.
fn deliver(edit bench: Bench, format: Format, count: Size, kind: Kind, field: [u8] = []) {
  sent = Packet { sequence: count % 64, kind, field }
  while bench.receiver.status() is :needs_event {
    for bytes in bench.carry(packets.write(sent, 1, format)) {
      bench.follow_receiver(bench.receiver.handle(:packet(bytes)))
    }

    answer = bench.to_sender.pop_front() else continue
    reply = packets.read(answer, 1, format.check) else continue
    if reply.kind is :ack and reply.sequence == sent.sequence { return }
  }
}

fn source_file(lines: Size) -> File {
  File { name: ['A'], bytes: "\tMOVE A,#1 ; x & y\r\n".repeat(lines).bytes }
}

// Sends a file over a line that spoils one byte in 500, once the offer has been answered.
fn send_over_noisy_line(file: File, offer: Offer, receiver: Settings, seed: u64) -> Bench {
  var bench = Bench([], Line { drops_byte: 1000, flips_bit: 1000 }, receiver: receiver, seed: seed)

  opening = Packet { sequence: 0, kind: :send_init, field: offer.field(17) }
  line = packets.write(opening, 1, Format {})
  if bench.receiver.needs_two_copies() { _ = bench.receiver.handle(:packet(line)) }
  step = bench.receiver.handle(:packet(line))
  answer = packets.read(step.packet, 1, :sum6) else panic("the offer is answered")
  agreed = agree(offer, Offer.read(answer.field) else panic("the answer is usable"))

  deliver(edit bench, agreed.format, 1, :file_name, file.name)
  var count: Size = 2, sent: Size = 0
  while sent < file.bytes.size {
    piece = escape(file.bytes[sent..], agreed.outgoing, agreed.format.room())
    deliver(edit bench, agreed.format, count, :file_data, piece.field)
    sent += piece.count
    count += 1
  }

  deliver(edit bench, agreed.format, count, :end_of_file)
  bench
}

// Whether a default receiver gets a source file from a Kermit that has the CRC.
fn crosses_noisy_line(long_limit: LongLimit, lines: Size, seed: u64) -> Bool {
  file = source_file(lines)
  offer = Offer { short_limit: 94, eighth_bit: :willing, check: :crc16, long_limit }
  bench = send_over_noisy_line(file, offer, Settings {}, seed)
  bench.stored == [file] and bench.receivers_outcomes == [:complete]
}

test "an old Kermit with packets of 1000 gets 100 kB to a default receiver over a noisy line" {
  expect crosses_noisy_line(1000, 5000, u64(each(0..20)))
}

test "whatever length an old Kermit offers, the defaults get its file over a noisy line" (
  long_limit: LongLimit,
  seed: u64,
) {
  expect crosses_noisy_line(long_limit, 500, seed)
}

test "with the six-bit check, noise spoils some files of 100 kB unless copies are compared" {
  set_time_limit(120s)
  two_copies = each(TwoCopies.all)
  file = source_file(5000)
  offer = Offer { short_limit: 94, eighth_bit: :willing }
  var spoiled = 0, stopped = 0
  for seed in 0..20 {
    bench = send_over_noisy_line(file, offer, Settings { two_copies }, u64(seed))
    if bench.receivers_outcomes != [:complete] {
      // Damage can turn a D into an E and pass the check, and an error needs only one copy.
      stopped += 1
      expect bench.receiver.status() is :stopped(:other_end(message)) and message.contains("MOVE")
    } else if bench.stored != [file] {
      spoiled += 1
      counts = bench.receiver.file_counts()
      expect counts.damaged > 0 and counts.taken_on_one_copy > 0
    }
  }

  expect (spoiled > 0) == (two_copies is :never) and stopped <= 1
}
