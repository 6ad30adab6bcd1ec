// Whole transfers between the library's two ends.

import kermit { PacketLength, Sender, Settings, TwoCopies }
import ./bench { Bench, File, Line, kinds_of, on_default_line, sample_file, with_matching_check }

const noisy = Line {
  drops_byte: 600,
  flips_bit: 600,
  loses_packet: 20,
  repeats_packet: 10,
  times_out_early: 30,
  is_seven_bit: true,
}

const short_packets = Settings { max_packet_length: 60 }
const long_packets = Settings { max_packet_length: 1000 }
const ampersands = File { name: ['A'], bytes: "a && b".bytes }

fn batch(seed: u64) -> List<File> {
  line_endings = File { name: "ENDS.TXT".bytes, bytes: "a\rb\nc\r\nd\n\re\r\0\u{1a}".bytes }
  [sample_file(3000, seed), File { name: "EMPTY".bytes, bytes: [] }, line_endings]
}

// What a packet's length counts: all that follows its mark and its length character.
fn length_of(packet: [u8], mark: u8) -> Int {
  packet.size - (packet.find(mark) else panic("a packet has a mark")) - 3
}

test "any two ends that share a mark pass a batch, within what both accept" (
  sender: Settings,
  chosen: Settings,
  seed: u64,
) {
  receiver = Settings { ..chosen, mark: sender.mark, terminator: sender.terminator }
  refuses_prefix = sender.eighth_bit is :refused or receiver.eighth_bit is :refused
  needs_prefix = sender.eighth_bit is :required or receiver.eighth_bit is :required
  line = Line { is_seven_bit: needs_prefix, passes: [sender.mark, sender.terminator] }
  var bench = Bench([sample_file(3000, seed)], line, sender, receiver, seed)
  bench.run()

  if receiver.two_copies is :always and sender.max_retries == 0 {
    expect bench.sender.status() == :stopped(:too_many_retries) and bench.stored.is_empty()
  } else if needs_prefix and refuses_prefix {
    expect bench.sender.status() == :stopped(:eighth_bit_unavailable)
    expect bench.receivers_outcomes == [:interrupted]
  } else {
    expect bench.is_intact()
    expect bench.sender.status() == :finished and bench.receiver.status() == :finished
  }

  limit = min(sender.max_packet_length, receiver.max_packet_length)
  for packet in bench.senders_packets + bench.receivers_packets {
    expect length_of(packet, sender.mark) <= limit
  }
}

test "repeat counts are used only if both ends allow them" {
  sender = Settings { allows_repeat_counts: each(true, false) }
  receiver = Settings { allows_repeat_counts: each(true, false) }
  file = File { name: ['A'], bytes: List.filled(40, u8('a')) }
  var bench = Bench([file], sender: sender, receiver: receiver)
  bench.run()
  expect bench.is_intact()
  expect bench.senders_packets[3].contains("~Ha")
    == (sender.allows_repeat_counts and receiver.allows_repeat_counts)
}

test "a batch crosses a noisy seven-bit line intact" (allows_shorter_retries: Bool, seed: u64) {
  sender = each(Settings {}, long_packets)
  var bench = Bench(batch(seed), noisy, sender, Settings { ..sender, allows_shorter_retries }, seed)
  bench.run()
  expect bench.is_intact()
}

test "copies that are compared get a batch across a line that loses, repeats and delays packets" (
  allows_confirmation: Bool,
  seed: u64,
) {
  // Two flipped bits can forge an answer or an error under a weak check, and no copy covers those.
  line = Line { ..noisy, flips_bit: 0 }
  sender = Settings { best_check: :sum12, allows_confirmation }
  receiver = Settings { two_copies: each(TwoCopies.auto, :always) }
  var bench = Bench(batch(seed), line, sender, receiver, seed)
  bench.run()
  expect bench.is_intact()
}

test "packets grow on a clean line, shrink when errors rise, and grow again" {
  var bench = Bench([sample_file(100_000)], sender: long_packets, receiver: long_packets)
  bench.run_until_stored(30_000)
  expect bench.sender.data_size() == 1000 - 5 - 3

  bench.line.drops_byte = 1000
  bench.run_until_stored(60_000)
  expect bench.sender.data_size() < 250

  bench.line.drops_byte = 0
  bench.run()
  expect bench.sender.data_size() == 1000 - 5 - 3
  expect bench.is_intact()
}

test "the longest packet gets through a line that turns bad, if both ends allow shorter retries" {
  sender = Settings { max_packet_length: 9024, allows_shorter_retries: each(true, false) }
  receiver = Settings { max_packet_length: 9024, allows_shorter_retries: each(true, false) }
  var bench = Bench([sample_file(280_000)], sender: sender, receiver: receiver)
  bench.run_until_stored(250_000)
  expect bench.sender.data_size() == 9024 - 5 - 3

  bench.line.drops_byte = 200
  bench.run()
  if sender.allows_shorter_retries and receiver.allows_shorter_retries {
    expect bench.is_intact()
  } else {
    expect bench.senders_outcomes == [:interrupted] and bench.receivers_outcomes == [:interrupted]
  }
}

test "one repeated packet doesn't double all that follow" {
  var calm = Bench(batch(1), sender: short_packets)
  var bench = Bench(batch(1), sender: short_packets)
  calm.run()
  bench.run_until_stored(100)
  bench.follow_sender(bench.sender.handle(:timeout))
  bench.run()
  expect bench.is_intact()
  expect bench.senders_packets.size < calm.senders_packets.size + 15
}

test "a finished receiver outwaits a sender that has to repeat the batch's end" (
  sender: Settings,
  receiver: Settings,
) {
  var bench = Bench([], sender: on_default_line(sender), receiver: on_default_line(receiver))
  bench.run()
  expect bench.receiver.status() == :finished
  expect bench.receiver.timeout_seconds() > bench.sender.timeout_seconds()
}

type Interruption = line_dies | answers_are_lost | sender_cancels | receiver_cancels

test "wherever a transfer is interrupted, only whole files are complete" (
  interruption: Interruption,
  seed: u64,
) {
  files = [sample_file(150, 1), sample_file(0, 2), sample_file(100, 3)]
  for moment in 0..120 by 3 {
    var bench = Bench(files, noisy, short_packets, seed: seed)
    for _ in 0..moment + Int(seed % 3) { bench.advance() }
    match interruption {
      :line_dies => bench.line.loses_packet = 1
      :answers_are_lost => bench.line.loses_every_answer = true
      :sender_cancels => bench.follow_sender(bench.sender.cancel())
      :receiver_cancels => bench.follow_receiver(bench.receiver.cancel())
    }

    bench.run()

    // Every file that was opened has an outcome.
    expect bench.receivers_outcomes.size == bench.stored.size
    for at, file in bench.stored {
      expect files[at].bytes.starts_with(file.bytes)
      if bench.receivers_outcomes[at] is :complete { expect file == files[at] }
    }

    for at, outcome in bench.senders_outcomes {
      if outcome is :complete { expect bench.receivers_outcomes[at] == :complete }
    }
  }
}

test "a restarted sender that reads the answer to the earlier offer doesn't spoil a file" {
  file = File { name: ['A'], bytes: "if (a && b) x = &y;\n".bytes }
  var bench = Bench([file], sender: Settings { eighth_bit: :if_asked })
  bench.hear_earlier_sender(Settings {})
  bench.run()
  expect bench.stored == [] and bench.senders_outcomes != [:complete]
  expect bench.receiver.status() == :stopped(:changed_offer)
}

test "whichever earlier answer a restarted sender reads, nothing wrong is stored" (
  earlier_senders: List<Settings>,
  sender: Settings,
  receiver: Settings,
  lost_answers: u8,
) {
  file = File { name: ['A'], bytes: "a && b ~#c      \r\n\u{e9}".bytes }
  var bench = Bench([file], sender: on_default_line(sender), receiver: on_default_line(receiver))
  for earlier in earlier_senders { bench.hear_earlier_sender(on_default_line(earlier)) }
  for _ in 0..Int(lost_answers) % (earlier_senders.size + 1) { _ = bench.to_sender.pop_front() }
  bench.run()

  for stored in bench.stored { expect file.bytes.starts_with(stored.bytes) }
  if (bench.senders_outcomes + bench.receivers_outcomes).has(:complete) { expect bench.is_intact() }
}

test "a restarted sender that reads the earlier answer, and so offers only once, spoils no file" {
  plain = Settings { allows_confirmation: false, two_copies: :always }
  var bench = Bench([ampersands], Line {}, plain, Settings { ..plain, eighth_bit: :if_asked })
  bench.hear_earlier_sender(Settings { ..plain, eighth_bit: :refused })
  bench.run()
  expect bench.stored == [] and bench.senders_outcomes == [:interrupted]
  expect bench.receiver.status() == :stopped(:changed_offer)
}

test "a sender that's restarted with the same features passes its batch" (
  earlier: Settings,
  max_packet_length: PacketLength,
) {
  first = Settings { ..on_default_line(earlier), eighth_bit: :required }
  var bench = Bench(batch(1), sender: Settings { ..first, max_packet_length, timeout_seconds: 3 })
  bench.hear_earlier_sender(first)
  bench.run()
  expect bench.is_intact()
}

test "a restarted sender whose offer is lost goes by the earlier answer only if the terms match" {
  sender = each(Settings {}, Settings { eighth_bit: :if_asked })
  var bench = Bench([ampersands], sender: sender)
  bench.hear_earlier_sender(Settings {})
  _ = bench.sender.start()
  bench.run()
  expect if sender == Settings {} { bench.is_intact() } else { bench.says_to_start_again() }
}

test "an offer whose control prefix is changed, and which passes its check, stops both ends" {
  settings = each(Settings {}, long_packets)
  var bench = Bench([File { name: ['A'], bytes: "of\ta\r".bytes }], Line {}, settings, settings)
  bench.advance()
  edit opening = bench.to_receiver[0]
  opening[opening.find('#') else panic("the offer names its control prefix")] = 'f'
  opening = with_matching_check(opening)
  bench.run()
  expect bench.says_to_start_again()
}

test "confirming takes one exchange, and only if both ends allow it" (
  sender: Settings,
  receiver: Settings,
) {
  var bench = Bench([ampersands], Line {}, on_default_line(sender), on_default_line(receiver))
  bench.run()
  kinds = if sender.allows_confirmation and receiver.allows_confirmation {
    "SPFDZB"
  } else {
    "SFDZB"
  }

  has_crc = sender.best_check is :crc16 and receiver.best_check is :crc16
  var sent = "", answered = ""
  for kind in kinds.chars {
    is_doubled = receiver.two_copies is :always and (kind == 'S' or not has_crc)
    sent.add(if is_doubled { "{kind}{kind}" } else { "{kind}" })
    answered.add(if is_doubled { "NY" } else { "Y" })
  }

  expect kinds_of(bench.senders_packets) == sent and kinds_of(bench.receivers_packets) == answered
}

type Mishap = lost | damaged | repeated

test "a transfer survives a mishap to any one of its twelve packets" (seed: u64) {
  count = each(1..=12)
  var bench = Bench([ampersands], seed: seed)
  while bench.senders_packets.size + bench.receivers_packets.size < count { bench.advance() }

  edit line = if count % 2 == 1 { bench.to_receiver } else { bench.to_sender }
  packet = line.pop_front() else panic("the packet is on the line")
  match each(Mishap.all) {
    :lost => {}
    :damaged => line.push_back(packet[..3] + packet[4..])
    :repeated => for _ in 0..2 { line.push_back(packet) }
  }

  bench.run()
  expect bench.is_intact()
  expect bench.sender.status() == :finished and bench.receiver.status() == :finished
}

// Two default ends that have confirmed their terms, and done no more.
fn confirmed_bench() -> Bench {
  var bench = Bench([ampersands])
  while bench.sender.status() is not :needs_file { bench.advance() }
  bench
}

test "a late copy of the offer doesn't undo the confirmation" {
  var bench = confirmed_bench()
  bench.to_receiver.push_back(bench.senders_packets[0])
  bench.run()
  expect bench.is_intact()
}

test "a sender that's restarted after confirming can confirm again" {
  var bench = confirmed_bench()
  bench.sender = Sender(each(Settings {}, short_packets))
  bench.run()
  expect bench.is_intact()
}

test "an earlier sender's confirmation doesn't vouch for other terms, at either end" {
  var bench = confirmed_bench()
  bench.sender = Sender(Settings { eighth_bit: :if_asked })
  _ = bench.sender.start()

  // The new sender reads the old answer, and perhaps the old confirmation's ACK.
  bench.follow_sender(bench.sender.handle(:packet(bench.receivers_packets[0])))
  reads_old_ack = each(true, false)
  if reads_old_ack {
    bench.follow_sender(bench.sender.handle(:packet(bench.receivers_packets[1])))
  }

  bench.run()
  expect bench.says_to_start_again()
  expect bench.receiver.status() == :stopped(:mismatched_terms)
  expect (bench.sender.status() == :stopped(:mismatched_terms)) == reads_old_ack
}

test "every byte arrives, with shorter retries unless copies may be compared under a weak check" {
  sender = each(Settings {}, Settings { best_check: :sum12 })
  two_copies = each(TwoCopies.all)
  file = File { name: ['A'], bytes: List.filled_by(256, byte => u8(byte)) }
  var bench = Bench([file], sender: sender, receiver: Settings { two_copies })
  bench.run()
  expect bench.is_intact()

  has_receipts = bench.receivers_packets.any(packet => packet[3..].starts_with("Y="))
  expect has_receipts == (sender == Settings {} or two_copies is :never)
}
