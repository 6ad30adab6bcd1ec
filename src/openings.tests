// Spoils the opening of a transfer between the library's two ends, and compares their terms. It's
// in src/ because callers can't see those.

import ../tests/bench { Bench, File, Line, on_default_line, with_matching_check }
import ./packets
import ./settings { Settings }
import ./terms { Terms }

const file = File {
  name: ['A'],
  bytes: concat(["START:\tMOVE A,#1 ; x&y ~z\r\n", List.filled_by(256, byte => u8(byte))]),
}

fn confirming(settings: Settings) -> Settings {
  Settings { ..on_default_line(settings), allows_confirmation: true }
}

fn do_terms_match(senders: Terms, receivers: Terms) -> Bool {
  senders.outgoing == receivers.incoming
    and senders.incoming == receivers.outgoing
    and senders.carries_eighth_bit == receivers.carries_eighth_bit
    and senders.format.check == receivers.format.check
    and senders.format.short_limit == receivers.format.short_limit
    and senders.format.long_limit == receivers.format.long_limit
    and senders.shorter_retries == receivers.shorter_retries
}

// Each change of one byte, and each pair of flipped bits.
fn damaged_copies(packet: [u8]) -> List<List<u8>> {
  var copies = List<List<u8>>()
  for at in 0..packet.size {
    for change in 1..256 { copies.push(flipped(packet, at, change)) }
    for later in at + 1..packet.size {
      for bits in 0..64 {
        copies.push(flipped(flipped(packet, at, 1 << (bits / 8)), later, 1 << (bits % 8)))
      }
    }
  }

  copies
}

fn flipped(take packet: List<u8>, at: Int, bits: Int) -> List<u8> {
  packet[at] ^= u8(bits)
  packet
}

type Opening = offer | answer

// Returns a transfer that has come as far as this packet, and the packet, which is off the line.
fn intercept(opening: Opening, sender: Settings, receiver: Settings) -> (Bench, List<u8>) {
  var bench = Bench([file], sender: sender, receiver: receiver)
  offer = bench.sender.start().packet
  if opening is :offer { return (bench, offer) }
  if bench.receiver.needs_two_copies() { _ = bench.receiver.handle(:packet(offer)) }
  answer = bench.receiver.handle(:packet(offer)).packet
  (bench, answer)
}

fn resume(take bench: Bench, opening: Opening, packet: [u8]) -> Bench {
  match opening {
    :offer => bench.to_receiver.push_back(packet)
    :answer => bench.to_sender.push_back(packet)
  }

  bench.run()
  bench
}

// Either no file is opened, or the terms match and the file fares as it would without the damage.
fn expect_no_harm(bench: Bench, undamaged: Bench) {
  if bench.stored.is_empty() {
    expect not (bench.senders_outcomes + bench.receivers_outcomes).has(:complete)
    expect bench.sender.status() is :stopped(_) and bench.receiver.status() is :stopped(_)
  } else {
    expect do_terms_match(bench.sender.link.terms, bench.receiver.link.terms)
    expect bench.is_intact() == undamaged.is_intact()
  }
}

test "no changed byte or pair of flipped bits in a default opening does harm, whatever the check" {
  set_time_limit(120s)
  opening = each(Opening.all)
  is_check_mended = each(false, true)
  (bench, packet) = intercept(opening, Settings {}, Settings {})
  undamaged = resume(bench, opening, packet)
  expect undamaged.is_intact()
  for damaged in damaged_copies(packet) {
    arrived = if is_check_mended { with_matching_check(damaged) } else { damaged }
    expect_no_harm(resume(bench, opening, arrived), undamaged)
  }
}

test "between any ends that confirm, no such damage that passes the check does harm" (
  opening: Opening,
  sender: Settings,
  receiver: Settings,
) {
  set_time_limit(120s)
  (bench, padded) = intercept(opening, confirming(sender), confirming(receiver))
  packet = padded[padded.find_or_end(1)..]
  undamaged = resume(bench, opening, packet)
  for damaged in damaged_copies(packet) {
    if packets.read(damaged, 1, :sum6) is none { continue }
    expect_no_harm(resume(bench, opening, damaged), undamaged)
  }
}

test "a restarted sender whose offer is lost gets no file opened under other terms" (
  earlier: Settings,
  sender: Settings,
  receiver: Settings,
) {
  var bench = Bench([file], sender: confirming(sender), receiver: confirming(receiver))
  bench.hear_earlier_sender(on_default_line(earlier))
  _ = bench.sender.start()
  bench.run()
  expect bench.stored.is_empty()
    or do_terms_match(bench.sender.link.terms, bench.receiver.link.terms)
}
