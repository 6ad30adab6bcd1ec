// Transfers from an old Kermit over a noisy line.

import kermit { Settings, TwoCopies }
import ../src/offers { Offer }
import ../src/packets { LongLimit }
import ./bench { Bench, File, Line }
import ./old_sender { OldSender }

fn source_file(lines: Size) -> File {
  File { name: ['A'], bytes: "\tMOVE A,#1 ; x & y\r\n".repeat(lines).bytes }
}

// Sends a file over a line that spoils one byte in 500, once the offer has been answered.
fn send_over_noisy_line(file: File, offer: Offer, receiver: Settings, seed: u64) -> Bench {
  var sender = OldSender { bench: Bench([], receiver: receiver, seed: seed) }
  sender.send_offer(offer.field(17))
  sender.bench.line = Line { drops_byte: 1000, flips_bit: 1000 }
  sender.send_file(file)
  sender.bench
}

// Whether a default receiver gets a source file from a Kermit that has the CRC.
fn crosses_noisy_line(long_limit: LongLimit, lines: Size, seed: u64) -> Bool {
  file = source_file(lines)
  offer = Offer { short_limit: 94, eighth_bit: :willing, check: :crc16, long_limit }
  bench = send_over_noisy_line(file, offer, Settings {}, seed)
  bench.stored == [file] and bench.receivers_outcomes == [:complete]
}

test "an old Kermit with packets of 1000 gets 100 kB to a default receiver over a noisy line" {
  expect crosses_noisy_line(1000, 5000, u64(each(0..20)))
}

test "whatever length an old Kermit offers, the defaults get its file over a noisy line" (
  long_limit: LongLimit,
  seed: u64,
) {
  expect crosses_noisy_line(long_limit, 500, seed)
}

test "with the six-bit check, noise spoils some files of 100 kB unless copies are compared" {
  set_time_limit(120s)
  two_copies = each(TwoCopies.all)
  file = source_file(5000)
  offer = Offer { short_limit: 94, eighth_bit: :willing }
  var spoiled = 0, stopped = 0
  for seed in 0..20 {
    bench = send_over_noisy_line(file, offer, Settings { two_copies }, u64(seed))
    if bench.receivers_outcomes != [:complete] {
      // Damage can turn a D into an E and pass the check, and an error needs only one copy.
      stopped += 1
      expect bench.receiver.status() is :stopped(:other_end(message)) and message.contains("MOVE")
    } else if bench.stored != [file] {
      spoiled += 1
      counts = bench.receiver.file_counts()
      expect counts.damaged > 0 and counts.taken_on_one_copy > 0
    }
  }

  expect (spoiled > 0) == (two_copies is :never) and stopped <= 1
}
