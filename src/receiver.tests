import ./old_kermit { offer, packet }
import ./packets { Format, Kind }
import ./settings { EighthBit, TwoCopies }

const weak_offer = "p! @-#Y1"
const crc_offer = "p! @-#Y3"
const weak_answer = "~* @-#&1 !0"

const always_twice = Settings { two_copies: :always }
const never_twice = Settings { two_copies: :never }

// Its check is that of the data "two".
const failing_packet = packet(3, "D", "two").replace("two", "twp")

fn with_crc(sequence: Sequence, kind: Kind, field: Str = "") -> List<u8> {
  packets.write(Packet { sequence, kind, field: field.bytes }, 1, Format { check: :crc16 })
}

fn answered(field: Str) -> Step { Step { packet: packet(0, "Y", field) } }
fn nak(sequence: Int) -> Step { Step { packet: packet(sequence, "N") } }

fn ack(sequence: Int, take file: FileAction = :nothing) -> Step {
  Step { file, packet: packet(sequence, "Y") }
}

fn declined(sequence: Int, take file: FileAction = :nothing) -> Step {
  Step { file, packet: packet(sequence, "Y", "X") }
}

fn Receiver.hear(edit self, sequence: Int, kind: Str, field: Str = "") -> Step {
  @handle(:packet(packet(sequence, kind, field)))
}

// Expects the first copy to get only a NAK, and returns the step for the second.
fn Receiver.hear_twice(edit self, sequence: Int, kind: Str, field: Str = "") -> Step {
  expect @hear(sequence, kind, field) == nak(sequence)
  @hear(sequence, kind, field)
}

// Gives as many copies as the settings call for on a clean line with the six-bit check.
fn Receiver.hear_enough(edit self, sequence: Int, kind: Str, field: Str) -> Step {
  if @link.settings.two_copies is :always { return @hear_twice(sequence, kind, field) }
  @hear(sequence, kind, field)
}

// Expects the file B, and then the batch's end, to be received as usual.
fn Receiver.hear_last_file(edit self, first: Int) {
  expect @hear(first, "F", "B") == ack(first, :open(['B']))
  expect @hear(first + 1, "D", "b") == ack(first + 1, :store(['b']))
  expect @hear(first + 2, "Z") == ack(first + 2, :complete)
  expect @hear(first + 3, "B") == ack(first + 3) and @status() == :finished
}

fn receiver_after_offer(
  settings: Settings = Settings {},
  field: Str = weak_offer,
  answer: Str = weak_answer,
) -> Receiver {
  var receiver = Receiver.new(settings)
  expect receiver.hear_enough(0, "S", field) == answered(answer)
  receiver
}

// It has opened A, and expects packet 2.
fn receiver_in_file(
  settings: Settings = Settings {},
  field: Str = weak_offer,
  answer: Str = weak_answer,
) -> Receiver {
  var receiver = receiver_after_offer(settings, field, answer)
  expect receiver.hear_enough(1, "F", "A") == ack(1, :open(['A']))
  receiver
}

// It has stored "one" in A before the skip, and expects packet 3.
fn receiver_after_skip() -> Receiver {
  var receiver = receiver_in_file()
  expect receiver.hear(2, "D", "one") == ack(2, :store("one".bytes))
  receiver.skip_file()
  receiver
}

// ---- A batch and its files ----

test "a batch is received from an old machine" {
  var receiver = Receiver.new(Settings {})
  expect receiver.timeout_seconds() == 10
  expect receiver.hear(0, "S", offer) == Step { packet: packet(0, "Y", "~* @-#&1 !0") }
  expect receiver.timeout_seconds() == 8
  expect receiver.hear(1, "F", "MOON.DOC") == ack(1, :open("MOON.DOC".bytes))
  expect receiver.hear(2, "D", "a&~#M#J") == ack(2, :store("a&~\r\n".bytes))
  expect receiver.hear(3, "Z") == ack(3, :complete)
  expect receiver.hear(4, "F", "EMPTY") == ack(4, :open("EMPTY".bytes))
  expect receiver.hear(5, "Z") == ack(5, :complete)
  expect receiver.status() == :needs_event
  expect receiver.hear(6, "B") == ack(6)
  expect receiver.status() == :finished
}

test "a repeated packet is acknowledged again and stored once, as the numbers wrap around" {
  var receiver = receiver_in_file(Settings { max_retries: 2 }, offer)
  expect receiver.hear(1, "F", "A") == ack(1)
  for count in 2..130 {
    expect receiver.hear(count % 64, "D", "x") == ack(count % 64, :store(['x']))
    for _ in 0..4 {
      expect receiver.hear(count % 64, "D", "x") == ack(count % 64)
    }
  }

  expect receiver.hear(2, "Z") == ack(2, :complete)
  expect receiver.hear(2, "Z") == ack(2)
}

test "a repeat of another length gets the receipt of what was stored" {
  var receiver = receiver_in_file(never_twice, offer + "N1 !@", "~* @-#&1 !P")
  receipt = packet(2, "Y", "= $")
  expect receiver.hear(2, "D", "ab#M") == Step { file: :store("ab\r".bytes), packet: receipt }
  expect receiver.hear(2, "D", "a") == Step { packet: receipt }
}

test "a file that the sender abandons is interrupted, and the batch goes on" {
  var receiver = receiver_in_file()
  expect receiver.hear(2, "Z", each("D", "?")) == ack(2, :interrupted)
  expect receiver.hear(3, "F", "B") == ack(3, :open(['B']))
}

// ---- Offers ----

test "what's left of an earlier transfer doesn't start one" {
  var receiver = Receiver.new(Settings {})
  expect receiver.hear(each(0, 63), "D", "x") == nak(0)
  expect receiver.hear(5, "S", offer) == nak(0)
}

test "a sender that restarts with another offer gets new terms" {
  var receiver = Receiver.new(Settings {})
  _ = receiver.hear(0, "S", "~* @-#Y3~")
  _ = receiver.hear(0, "S", offer)
  expect receiver.hear(1, "F", "~$A") == ack(1, :open("~$A".bytes))
}

test "an offer that would get other terms from any earlier answer stops the transfer" {
  var receiver = Receiver.new(Settings {})
  _ = receiver.hear(0, "S", offer + "Y")
  _ = receiver.hear(0, "S", offer + "&")

  // The second answer agrees to any prefix, but the first asks for an ampersand.
  expect receiver.hear(0, "S", offer + "%")
    == Step { packet: packet(1, "E", "the offer changed, so start both ends") }
  expect receiver.status() == :stopped(:changed_offer)
}

test "an answer that's cut to fit the sender's packets agrees only to what it says" {
  var receiver = Receiver.new(Settings {})
  expect receiver.hear(0, "S", "** @-#Y3~").packet == packet(0, "Y", "~* @-#&")
  expect receiver.hear(1, "F", "~$&A") == ack(1, :open(['~', '$', 0xc1]))
}

test "an offer of long packets is taken up only on request" {
  (settings, field) =
    each((Settings {}, "~* @-#&3~!0"), (Settings { max_packet_length: 1000 }, "~* @-#&3~#0!*R"))

  var receiver = Receiver.new(settings)
  expect receiver.hear(0, "S", "~% @-#Y3~\"!*R").packet == packet(0, "Y", field)
}

test "an unusable offer stops the transfer" {
  var receiver = Receiver.new(Settings {})
  expect receiver.hear(0, "S", "%") == Step { packet: packet(0, "E", "unusable offer") }
  expect receiver.status() == :stopped(:unusable_offer)
}

// ---- Confirming ----

test "a confirmation that's left out, or that wasn't agreed, stops the transfer" {
  (capabilities, kind, field) = each(("!0", "F", "A"), ("!0", "B", ""), ("", "P", "#& #& Y1H  N"))
  var receiver = Receiver.new(Settings {})
  _ = receiver.hear(0, "S", offer + "Y1 " + capabilities)
  expect receiver.hear(1, kind, field)
    == Step { packet: packet(1, "E", "the terms differ, so start both ends ") }
  expect receiver.status() == :stopped(:mismatched_terms)
}

test "confirmation is left out of the answer if it's turned off, or would crowd out long packets" {
  (allows_confirmation, length) = each((false, "~"), (true, "0"))
  var receiver = Receiver.new(Settings { max_packet_length: 1000, allows_confirmation })
  expect receiver.hear(0, "S", length + "* @-#Y1 \"!*R").packet == packet(0, "Y", "~* @-#&1 \"!*R")
}

test "a confirmation needs two copies, so one that's damaged doesn't stop the transfer" {
  var receiver = receiver_after_offer(always_twice, weak_offer + " !0")
  confirmed = Step { packet: packet(1, "Y", "#& #& Y1p  N") }
  expect receiver.hear(1, "P", "f& #& Y1p  N") == nak(1)
  expect receiver.hear_twice(1, "P", "#& #& Y1p  N") == confirmed
  expect receiver.hear(1, "P", "#& #& Y1p  N") == confirmed
  _ = receiver.hear_twice(1, "P", "f& #& Y1p  N")
  expect receiver.status() == :stopped(:mismatched_terms)
}

// ---- Errors and echoes ----

test "damage, silence and a packet out of order are asked for again" {
  var receiver = receiver_in_file(Settings { max_retries: 2 }, offer)
  lines = [copy "noise".bytes, packet(3, "D", "x"), packet(2, "D", "x#"), packet(0, "S", offer)]
  event = each(Event.damaged, :timeout)
  at = each(0..4)
  expect receiver.handle(event) == nak(2)
  expect receiver.handle(:packet(lines[at])) == nak(2)

  is_damage = event is :damaged or at is 0 | 2
  expect receiver.needs_two_copies() == is_damage
  if is_damage { expect receiver.hear(2, "D", "x") == nak(2) }
  expect receiver.hear(2, "D", "x") == ack(2, :store(['x']))
  expect receiver.handle(:timeout) == nak(3)
}

test "an echo of the receiver's own packet is ignored" {
  var receiver = receiver_in_file()
  expect receiver.hear(1, each("Y", "N")) == Step {}
}

test "the echo of the answer gets no reply, uses no retry and isn't damage, whatever the check" {
  (field, check) = each(("~% @-#Y3", Check.crc16), ("~% @-#Y2", Check.sum12))
  var receiver = Receiver.new(Settings { max_retries: 0 })
  echo = receiver.hear(0, "S", field).packet
  expect receiver.handle(:packet(echo)) == Step {}
  expect receiver.status() == :needs_event and not receiver.needs_two_copies()

  name = packets.write(Packet { sequence: 1, kind: :file_name, field: ['A'] }, 1, Format { check })
  expect receiver.handle(:packet(name)).file == :open(['A'])
}

// ---- Stops ----

test "a dead line interrupts the file, and a late ending doesn't complete it" {
  var receiver = receiver_in_file(Settings { max_retries: 2 }, offer)
  for _ in 0..2 { expect receiver.handle(:timeout) == nak(2) }
  expect receiver.handle(:timeout)
    == Step { file: :interrupted, packet: packet(2, "E", "too many retries") }
  expect receiver.hear(2, "Z") == Step {}
  expect receiver.status() == :stopped(:too_many_retries)
}

test "a new name or the batch's end in the middle of a file interrupts it" {
  var receiver = receiver_in_file()
  expect receiver.hear(2, each("F", "B", "A"))
    == Step { file: :interrupted, packet: packet(2, "E", "unexpected packet") }
}

test "data after a file's ending stops the transfer, though the file is complete" {
  var receiver = receiver_in_file()
  expect receiver.hear(2, "D", "one") == ack(2, :store("one".bytes))
  expect receiver.hear(3, "Z") == ack(3, :complete)
  expect receiver.hear(4, "D", "two") == Step { packet: packet(4, "E", "unexpected packet") }
  expect receiver.status() == :stopped(:unexpected_packet)
}

test "the sender's error interrupts the file, and its message is made safe to print" {
  var receiver = receiver_in_file()
  expect receiver.hear(40, "E", "disk#[error") == Step { file: :interrupted }
  expect receiver.status() == :stopped(:other_end("disk?error"))
}

test "an error message that wasn't escaped is kept as it came" {
  var receiver = receiver_in_file()
  _ = receiver.hear(2, "E", "bad block #")
  expect receiver.status() == :stopped(:other_end("bad block #"))
}

test "canceling interrupts the file once, and tells the sender" {
  var receiver = receiver_in_file()
  expect receiver.cancel() == Step { file: :interrupted, packet: packet(2, "E", "canceled") }
  expect receiver.cancel() == Step {}
}

// ---- A finished receiver ----

test "a finished receiver answers only a repeat of the last packet" {
  var receiver = receiver_after_offer(Settings {}, offer)
  expect receiver.hear(1, "B") == ack(1)
  expect receiver.hear(1, "B") == ack(1)
  expect receiver.handle(:timeout) == Step {} and receiver.cancel() == Step {}
  expect receiver.hear(2, "F", "A") == Step {} and receiver.status() == :finished
}

test "a finished receiver waits longer after a repeat or damage, but not an offer or an echo" {
  var receiver = receiver_after_offer(Settings {}, offer)
  _ = receiver.hear(1, "B")
  expect receiver.may_be_repeat(:damaged) and not receiver.may_be_repeat(:timeout)
  for line in [packet(1, "B"), packet(0, "S", offer), packet(1, "Y"), packet(0, "N")] {
    arrived = if each(false, true) { line } else { line[..line.size - 2] }
    expect receiver.may_be_repeat(:packet(arrived)) == (line == packet(1, "B"))
  }
}

// ---- Eighth bits ----

// This is a limit of Kermit's, which README.md describes.
test "with no prefix for them, two eighth bits that the line strips pass the six-bit check" {
  var receiver = receiver_in_file(Settings {}, offer)
  stripped = packet(2, "D", "caf\u{e9}").map(byte => byte % 128)
  expect receiver.handle(:packet(stripped)) == ack(2, :store("cafC)".bytes))
  expect receiver.hear(3, "Z") == ack(3, :complete)
  expect receiver.is_eighth_bit_at_risk()
}

test "eighth bits are at risk if a prefix was asked for and not agreed, even after a stop" {
  (eighth_bit, choice, is_at_risk) = each(
    (EighthBit.required, "", true),
    (EighthBit.required, "Y", false),
    (EighthBit.if_asked, "N", false),
    (EighthBit.refused, "Y", false),
    (EighthBit.refused, "&", true),
  )

  var receiver = Receiver.new(Settings { eighth_bit })
  _ = receiver.hear(0, "S", offer + choice)
  expect receiver.is_eighth_bit_at_risk() == is_at_risk
  _ = receiver.cancel()
  expect receiver.is_eighth_bit_at_risk() == is_at_risk
}

test "eighth bits aren't at risk before there are terms" (settings: Settings) {
  var receiver = Receiver.new(settings)
  expect not receiver.is_eighth_bit_at_risk()
  _ = receiver.cancel()
  expect not receiver.is_eighth_bit_at_risk()
}

// ---- When two copies are needed ----

test "with always, each packet is taken on its second copy, and the first costs no retry" {
  var receiver = receiver_in_file(Settings { ..always_twice, max_retries: 0 })
  expect receiver.hear_twice(2, "D", "one") == ack(2, :store("one".bytes))
  expect receiver.hear_twice(3, "Z") == ack(3, :complete)
  expect receiver.hear(4, "B") == nak(4) and receiver.status() == :needs_event
  expect receiver.hear(4, "B") == ack(4) and receiver.status() == :finished
  expect not receiver.needs_two_copies() and receiver.hear(5, "F", "B") == Step {}
  expect receiver.file_counts() == FileCounts { damaged: 0, taken_on_one_copy: 0 }
}

test "by default, damage makes packets need two copies, which catches what the check misses" {
  var receiver = receiver_after_offer()
  expect receiver.handle(:timeout) == nak(0) and receiver.hear(1, "F", "A") == ack(1, :open(['A']))
  expect receiver.handle(:timeout) == nak(2)
  expect receiver.hear(2, "D", "one") == ack(2, :store("one".bytes))
  expect not receiver.needs_two_copies()

  expect receiver.handle(:packet(failing_packet)) == nak(3) and receiver.needs_two_copies()
  expect packet(3, "D", "uvo") == packet(3, "D", "two").replace("two", "uvo")
  expect receiver.hear(3, "D", "uvo") == nak(3) and receiver.hear(3, "D", "two") == nak(3)
  expect receiver.handle(:timeout) == nak(3)
  expect receiver.hear(3, "D", "two") == ack(3, :store("two".bytes))
  expect receiver.hear(3, "D", "two") == ack(3)
  expect receiver.hear_twice(4, "Z") == ack(4, :complete)
  expect receiver.hear_twice(5, "B") == ack(5) and receiver.status() == :finished
  expect receiver.file_counts() == FileCounts { damaged: 2, taken_on_one_copy: 2 }
}

test "the 100 packets after the latest damage need two copies, unless it came before the offer" {
  (damaged_after, last_doubled) = each((0, 100), (60, 160))
  var receiver = Receiver.new(Settings {})
  expect receiver.handle(:damaged) == nak(0)
  expect receiver.hear(0, "S", weak_offer) == answered(weak_answer)
  expect receiver.hear(1, "F", "A") == ack(1, :open(['A']))
  expect receiver.handle(:damaged) == nak(2)
  for count in 1..=last_doubled + 1 {
    sequence = (count + 1) % 64
    expect receiver.needs_two_copies() == (count <= last_doubled)
    if count <= last_doubled { expect receiver.hear(sequence, "D", "x") == nak(sequence) }
    expect receiver.hear(sequence, "D", "x") == ack(sequence, :store(['x']))
    expect receiver.hear(sequence, "D", "x") == ack(sequence)
    if count == damaged_after { _ = receiver.handle(:damaged) }
  }
}

test "under the CRC, only the offer needs two copies, and only with always" {
  two_copies = each(TwoCopies.all)
  var receiver = Receiver.new(Settings { two_copies })
  expect receiver.needs_two_copies() == (two_copies is :always)
  if two_copies is :always { expect receiver.hear(0, "S", crc_offer) == nak(0) }
  expect receiver.hear(0, "S", crc_offer) == answered("~* @-#&3 !0")
  expect receiver.handle(:damaged).packet == with_crc(0, :nak) and not receiver.needs_two_copies()
  expect receiver.handle(:packet(with_crc(1, :file_name, "A"))).file == :open(['A'])
  expect receiver.handle(:damaged).packet == with_crc(2, :nak) and not receiver.needs_two_copies()
  expect receiver.handle(:packet(with_crc(2, :file_data, "a"))).file == :store(['a'])
  expect receiver.handle(:packet(with_crc(3, :end_of_file))).file == :complete
  expect receiver.file_counts() == FileCounts { damaged: 1, taken_on_one_copy: 0 }
}

// ---- The held copy ----

test "copies that never agree interrupt the file" {
  var receiver = receiver_in_file(Settings { ..always_twice, max_retries: 2 })
  for field in ["a", "b", "c"] { expect receiver.hear(2, "D", field) == nak(2) }
  expect receiver.hear(2, "D", "d")
    == Step { file: :interrupted, packet: packet(2, "E", "too many retries") }
  expect receiver.status() == :stopped(:too_many_retries) and not receiver.needs_two_copies()
  expect receiver.file_counts() == FileCounts { damaged: 3, taken_on_one_copy: 0 }
}

test "a first copy restores no retry" {
  var receiver = receiver_in_file(Settings { ..always_twice, max_retries: 1 })
  expect receiver.handle(:timeout) == nak(2) and receiver.hear(2, "D", "a") == nak(2)
  expect receiver.handle(:timeout).file == :interrupted
}

test "silence, damage, a repeat and a packet out of order leave the held copy in place" {
  var receiver = receiver_in_file(Settings { ..always_twice, max_retries: 9 })
  expect receiver.hear(2, "D", "one") == nak(2)
  expect receiver.handle(:timeout) == nak(2) and receiver.handle(:damaged) == nak(2)
  expect receiver.hear(2, "D", "on#") == nak(2) and receiver.hear(3, "D", "two") == nak(2)
  expect receiver.hear(1, "F", "A") == ack(1)
  expect receiver.hear(2, "D", "one") == ack(2, :store("one".bytes))
}

test "copies differ if their kinds or fields do, even where they stand for the same bytes" {
  (kind, field) = each(("Z", "a"), ("F", "a"), ("?", "a"), ("D", "#a"))
  var receiver = receiver_in_file(Settings { ..always_twice, max_retries: 1 })
  expect receiver.hear(2, kind, field) == nak(2)
  expect receiver.hear_twice(2, "D", "a") == ack(2, :store(['a']))
}

test "a repeat of the offer that passes its check as packet 1 is held, and gets NAK 0" {
  var receiver = receiver_after_offer(always_twice)
  damaged = packet(0, "S", weak_offer).replace(" S", "!R")
  expect damaged == packet(1, "R", weak_offer) and receiver.handle(:packet(damaged)) == nak(0)
  expect receiver.hear(0, "S", weak_offer) == answered(weak_answer)
  expect receiver.hear_twice(1, "F", "A") == ack(1, :open(['A']))
}

test "as packet 1, a held end of the batch gets NAK 1, and held data gets NAK 0" {
  var receiver = receiver_after_offer(always_twice, "pz @-#Y1")

  var misled = copy receiver
  expect receiver.hear_twice(1, "B") == ack(1) and receiver.status() == :finished
  expect misled.hear(1, "D", "x") == nak(0)
  expect misled.hear(1, "D", "x") == Step { packet: packet(1, "E", "unexpected packet") }
  expect misled.status() == :stopped(:unexpected_packet)
}

// ---- Offers that need two copies ----

test "a damaged offer isn't agreed to, and the sender's error needs only one copy" {
  var receiver = Receiver.new(always_twice)
  expect receiver.hear(0, "S", each("p! @-fY1", "%")) == nak(0)
  expect receiver.hear_twice(0, "S", weak_offer) == answered(weak_answer)
  expect receiver.hear(0, "S", weak_offer) == answered(weak_answer)
  expect receiver.hear_twice(1, "F", "A") == ack(1, :open(['A']))
  expect receiver.hear_twice(2, "D", "#I") == ack(2, :store(['\t']))
  expect receiver.hear(3, "Z") == nak(3)
  expect receiver.hear(3, "E", "disk") == Step { file: :interrupted }
  expect receiver.status() == :stopped(:other_end("disk"))
}

test "a different offer needs its own two copies, and gets a NAK that its sender can read" {
  var receiver = Receiver.new(always_twice)
  _ = receiver.hear_twice(0, "S", each(weak_offer, crc_offer))
  expect receiver.hear(0, "S", offer) == nak(0) and receiver.timeout_seconds() == 1
  expect receiver.hear(0, "S", offer) == answered(weak_answer) and receiver.timeout_seconds() == 8
}

test "after damage, a default receiver needs two copies of a different offer, but not of a repeat" {
  var receiver = receiver_after_offer()
  expect receiver.handle(:damaged) == nak(0)
  expect receiver.hear(0, "S", weak_offer) == answered(weak_answer)
  expect receiver.hear_twice(0, "S", offer) == answered(weak_answer)
}

test "one copy of another offer changes no terms, and a name after it needs its own two copies" {
  var receiver = receiver_after_offer(always_twice)
  expect receiver.hear(0, "S", each("H( @-#Y3", "%")) == nak(0)
  expect receiver.hear_twice(1, "F", "#I") == ack(1, :open(['\t']))
}

test "a lone offer with other prefixes stops the first name, unless the first offer returns" {
  (eighth_bit, first, answer, lone) = each(
    (EighthBit.required, weak_offer, weak_answer, "p! @-!Y1"),
    (EighthBit.if_asked, weak_offer, "~* @-#Y1 !0", "p! @-fY1"),
    (EighthBit.if_asked, "p! @-#N1", "~* @-#Y1 !0", "p! @-#&1"),
    (EighthBit.if_asked, "p! @-#Y1~", "~* @-#Y1~!0", weak_offer),
  )

  two_copies = each(TwoCopies.always, :auto)
  var receiver = receiver_after_offer(Settings { two_copies, eighth_bit }, first, answer)
  if two_copies is :auto { _ = receiver.handle(:damaged) }
  expect receiver.hear(0, "S", lone) == nak(0)

  is_first_repeated = each(false, true)
  if is_first_repeated {
    expect receiver.hear(0, "S", first) == answered(answer)
    expect receiver.hear_twice(1, "F", "A") == ack(1, :open(['A']))
  } else {
    expect receiver.hear_twice(1, "F", "A")
      == Step { packet: packet(1, "E", "the offer changed, so start both ends again") }
    expect receiver.status() == :stopped(:changed_offer)
  }
}

test "a lone offer with another control prefix stops nothing if the ends then confirm" {
  var receiver = receiver_after_offer(always_twice, "pz @-#Y1 !0")
  expect receiver.hear(0, "S", "pz @-!Y1 !0") == nak(0)
  expect receiver.hear_twice(1, "P", "#& #& Y1p  N")
    == Step { packet: packet(1, "Y", "#& #& Y1p  N") }
  expect receiver.hear_twice(2, "F", "A") == ack(2, :open(['A']))
  expect receiver.status() == :needs_event
}

// ---- A file's counts ----

test "with never, damage is only counted" {
  var receiver = receiver_in_file(never_twice)
  _ = receiver.hear(2, "D", "one")
  expect receiver.handle(:packet(failing_packet)) == nak(3) and not receiver.needs_two_copies()
  expect receiver.hear(3, "D", "uvo") == ack(3, :store("uvo".bytes))
  for _ in 0..3 { expect receiver.hear(3, "D", "two") == ack(3) }
  expect receiver.hear(4, "Z") == ack(4, :complete)
  expect receiver.file_counts() == FileCounts { damaged: 1, taken_on_one_copy: 4 }
}

test "the counts are those of one file, and last until the next is opened" {
  var receiver = receiver_after_offer(never_twice)
  _ = receiver.handle(:damaged)
  expect receiver.file_counts() == FileCounts { damaged: 0, taken_on_one_copy: 0 }

  _ = receiver.hear(1, "F", "A")
  _ = receiver.hear(2, "D", "x#")
  _ = receiver.hear(2, "Z", each("", "D"))
  _ = receiver.handle(:damaged)
  expect receiver.file_counts() == FileCounts { damaged: 1, taken_on_one_copy: 2 }

  _ = receiver.hear(3, "F", "B")
  expect receiver.file_counts() == FileCounts { damaged: 0, taken_on_one_copy: 1 }
}

// ---- Skipping ----

test "a file that's skipped, once or again, has its data declined, and the batch goes on" {
  var receiver = receiver_after_skip()
  if each(false, true) { receiver.skip_file() }
  expect receiver.hear(3, "D", "two") == declined(3)
  expect receiver.hear(3, "D", "two") == declined(3)
  expect receiver.hear(4, "Z", "D") == ack(4, :interrupted)
  receiver.hear_last_file(5)
}

test "skipping with no file open does nothing" {
  var receiver = Receiver.new(Settings {})
  receiver.skip_file()
  expect receiver.hear(0, "S", weak_offer) == answered(weak_answer)
  receiver.skip_file()
  expect receiver.hear(1, "F", "A") == ack(1, :open(['A']))
  expect receiver.hear(2, "D", "one") == ack(2, :store("one".bytes))
  expect receiver.hear(3, "Z") == ack(3, :complete)
  receiver.skip_file()
  receiver.hear_last_file(4)
  receiver.skip_file()
  expect receiver.hear(7, "B") == ack(7) and receiver.status() == :finished
}

test "a repeat of what was stored before a skip gets the same answer as before" {
  var receiver = receiver_after_skip()
  expect receiver.hear(2, "D", "one") == ack(2)
  expect receiver.hear(3, "D", "two") == declined(3)
}

test "with always, a skipped file's data is declined on its second copy" {
  var receiver = receiver_in_file(Settings { ..always_twice, max_retries: 0 })
  is_skipped_between_copies = each(false, true)
  if not is_skipped_between_copies { receiver.skip_file() }
  expect receiver.hear(2, "D", "one") == nak(2)
  if is_skipped_between_copies { receiver.skip_file() }
  expect receiver.hear(2, "D", "one") == declined(2)
  expect receiver.hear_twice(3, "Z", "D") == ack(3, :interrupted)
}

test "declined data gets just an X, even where receipts were agreed" {
  var receiver = receiver_in_file(never_twice, offer + "N1 !@", "~* @-#&1 !P")
  receiver.skip_file()
  expect receiver.hear(2, "D", "ab#M") == declined(2) and receiver.hear(2, "D", "a") == declined(2)
}

test "a sender that ignores the X can't complete the file, and is told so" {
  var receiver = receiver_after_skip()
  for sequence in 3..6 {
    expect receiver.hear(sequence, "D", "two") == declined(sequence)
  }

  if each(false, true) { receiver.skip_file() }
  expect receiver.hear(6, "Z") == declined(6, :interrupted)
  expect receiver.hear(6, "Z") == declined(6)
  receiver.hear_last_file(7)
}

test "a file that's skipped after its last data ends as it would have" {
  (field, outcome) = each(("", FileAction.complete), ("D", FileAction.interrupted))
  var receiver = receiver_after_skip()
  expect receiver.hear(3, "Z", field) == ack(3, outcome)
  receiver.hear_last_file(4)
}

test "a skipped file's damage and packets are counted, and a stop interrupts it" {
  var receiver = receiver_after_skip()
  expect receiver.hear(3, "D", "two") == declined(3)
  expect receiver.hear(4, "D", "x#") == nak(4) and receiver.needs_two_copies()
  expect receiver.cancel() == Step { file: :interrupted, packet: packet(4, "E", "canceled") }
  expect receiver.file_counts() == FileCounts { damaged: 1, taken_on_one_copy: 3 }
}
