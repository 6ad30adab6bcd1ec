import ./old_kermit { offer, packet }

fn Sender.hear(edit self, sequence: Int, kind: Str, field: Str = "") -> Step {
  @handle(:packet(packet(sequence, kind, field)))
}

fn sends(sequence: Int, kind: Str, field: Str = "") -> Step {
  Step { packet: packet(sequence, kind, field) }
}

// The old machine's packets have room for 37 characters.
const full_piece = "x".repeat(37)

fn sender_between_files() -> Sender {
  var sender = Sender.new(Settings { max_retries: 2 })
  _ = sender.start()
  _ = sender.hear(0, "Y", offer)
  sender
}

fn sender_in_file() -> Sender {
  var sender = sender_between_files()
  _ = sender.begin_file("A")
  _ = sender.hear(1, "Y")
  sender
}

// Packet 2 is in flight, and holds the whole file.
fn sender_with_last_piece() -> Sender {
  var sender = sender_in_file()
  _ = sender.supply("x")
  _ = sender.end_file()
  sender
}

test "a batch is sent to an old machine" {
  var sender = Sender.new(Settings {})
  expect sender.status() == :needs_start
  expect sender.start() == sends(0, "S", "~* @-#&3~!P")
  expect sender.hear(0, "Y", offer) == Step {} and sender.status() == :needs_file
  expect sender.timeout_seconds() == 8
  expect sender.begin_file("ZORK.MUD") == sends(1, "F", "ZORK.MUD")
  expect sender.hear(1, "Y", "ZORK.MUD") == Step {} and sender.status() == :needs_data
  expect sender.supply(full_piece + "&~") == sends(2, "D", full_piece)
  expect sender.hear(2, "Y") == Step {} and sender.status() == :needs_data
  expect sender.supply("\r\n") == Step {} and sender.supply("") == Step {}
  expect sender.end_file() == sends(3, "D", "&~#M#J")
  expect sender.hear(3, "Y") == sends(4, "Z")
  expect sender.hear(4, "Y") == Step { file: :complete }
  expect sender.finish() == sends(5, "B") and sender.status() == :needs_event
  expect sender.hear(5, "Y") == Step {} and sender.status() == :finished
}

test "a call out of turn is refused, and changes nothing" {
  var sender = sender_with_last_piece()
  expect sender.start() fails :out_of_turn
  expect sender.begin_file("B") fails :out_of_turn
  expect sender.supply("x") fails :out_of_turn
  expect sender.end_file() fails :out_of_turn
  expect sender.abandon_file() fails :out_of_turn
  expect sender.finish() fails :out_of_turn
  expect sender == sender_with_last_piece()
}

test "a name that can't be sent whole is refused, and another can be tried" {
  var sender = sender_between_files()
  expect sender.begin_file("") fails :empty_name
  expect sender.begin_file(full_piece + "x") fails :name_too_long
  expect sender.begin_file("é") fails :name_needs_eighth_bit
  expect sender.begin_file(full_piece) == sends(1, "F", full_piece)
}

test "an eighth bit that can't be carried stops the transfer" {
  var sender = sender_in_file()
  expect sender.supply([0x80])
    == Step { ..sends(2, "E", "can't send 8-bit data without an eigh"), file: :interrupted }
  expect sender.status() == :stopped(:eighth_bit_unavailable)
}

test "an eighth bit is found however late it comes" {
  bytes = concat(["x".repeat(each(1, 100, 20_000)), [0x80], "x".repeat(each(0, 100))])
  var sender = sender_in_file()
  expect sender.supply(bytes).file == :interrupted
  expect sender.status() == :stopped(:eighth_bit_unavailable)
}

test "damage, silence and any NAK bring the same packet again" {
  var sender = sender_with_last_piece()
  expect sender.handle(each(Event.damaged, :timeout, :packet("noise"))) == sends(2, "D", "x")
  expect sender.hear(each(2, 3), "N") == sends(2, "D", "x")
  expect sender.hear(2, "Y") == sends(3, "Z")
  expect sender.handle(:timeout) == sends(3, "Z")
}

test "an echo and one stale ACK are ignored, and a second stale ACK counts as a NAK" {
  var sender = sender_with_last_piece()
  expect sender.hear(2, "D", "x") == Step {}
  expect sender.hear(1, "Y") == Step {}
  expect sender.hear(1, "Y") == sends(2, "D", "x")
  expect sender.hear(1, "Y") == Step {}
}

test "a file whose ending is never acknowledged is interrupted" {
  var sender = sender_with_last_piece()
  _ = sender.hear(2, "Y")
  for _ in 0..2 { expect sender.hear(4, "N") == sends(3, "Z") }
  expect sender.handle(:timeout) == Step { ..sends(3, "E", "too many retries"), file: :interrupted }
  expect sender.hear(3, "Y") == Step {} and sender.status() == :stopped(:too_many_retries)
}

test "an abandoned file is interrupted, and none of it reaches the next file" {
  var sender = sender_in_file()
  _ = sender.supply("stale")
  expect sender.abandon_file() == sends(2, "Z", "D")
  expect sender.hear(2, "Y") == Step { file: :interrupted }
  _ = sender.begin_file("B")
  _ = sender.hear(3, "Y")
  expect sender.end_file() == sends(4, "Z")
}

test "a file that the receiver declines is interrupted, and the batch goes on" {
  var sender = sender_with_last_piece()
  is_late = each(false, true)
  expect sender.hear(2, "Y", if is_late { "" } else { "X" })
    == sends(3, "Z", if is_late { "" } else { "D" })
  expect sender.hear(3, "Y", if is_late { "X" } else { "" }) == Step { file: :interrupted }
  expect sender.status() == :needs_file
}

test "a batch that the receiver declines is ended" {
  var sender = sender_with_last_piece()
  expect sender.hear(2, "Y", "Z") == sends(3, "Z", "D")
  expect sender.hear(3, "Y") == Step { ..sends(4, "B"), file: :interrupted }
  expect sender.hear(4, "Y") == Step {} and sender.status() == :stopped(:declined)
}

test "the receiver's error interrupts the file" {
  var sender = if each(true, false) { sender_in_file() } else { sender_with_last_piece() }
  expect sender.hear(9, "E", "disk full") == Step { file: :interrupted }
  expect sender.status() == :stopped(:other_end("disk full"))
}

// Each stage that a file goes through, from its name to its ending.
type Stage = name | data_wanted | piece | ending | abandonment

fn sender_at(stage: Stage) -> Sender {
  var sender = sender_between_files()
  _ = sender.begin_file("A")
  if stage is not :name { _ = sender.hear(1, "Y") }
  match stage {
    :name | :data_wanted => {}
    :piece => _ = sender.supply(full_piece)
    :ending => _ = sender.end_file()
    :abandonment => _ = sender.abandon_file()
  }

  sender
}

test "a file that was begun is interrupted once, at whatever stage the sender stops" {
  var sender = sender_at(each(Stage.all))
  step = if each(true, false) { sender.cancel() } else { sender.hear(9, "E", "disk full") }
  expect step.file == :interrupted
  expect sender.cancel() == Step {}
}

test "a dead line interrupts a file at every stage that has a packet in flight" {
  var sender = sender_at(each(Stage.name, :piece, :ending, :abandonment))
  for _ in 0..2 { expect sender.handle(:timeout).file == :nothing }
  expect sender.handle(:timeout).file == :interrupted
}

test "the opening packet has this end's own padding, mark and terminator" {
  var sender = Sender.new(Settings { padding: 3, mark: 2, terminator: '\n' })
  body = packet(0, "S", "~*#@*#&3~!P")[1..].trim_end()
  expect sender.start().packet == concat([[0, 0, 0, 2], body, "\n"])
}

test "an unusable answer stops the transfer" {
  var sender = Sender.new(Settings {})
  _ = sender.start()
  _ = sender.hear(0, "Y", "%")
  expect sender.status() == :stopped(:unusable_offer)
}

test "canceling between files interrupts nothing" {
  var sender = sender_between_files()
  expect sender.cancel() == sends(1, "E", "canceled")
  expect sender.cancel() == Step {}
}

test "an error shrinks the next piece, but an old machine gets the same one again" {
  var sender = sender_in_file()
  expect sender.supply("x".repeat(200)) == sends(2, "D", full_piece)
  expect sender.handle(each(Event.damaged, :timeout)) == sends(2, "D", full_piece)
  expect sender.hear(2, "Y") == sends(3, "D", "x".repeat(18))
}

test "waiting for the receiver to start shrinks nothing" {
  var sender = Sender.new(Settings {})
  _ = sender.start()
  _ = sender.handle(:timeout)
  _ = sender.hear(0, "Y", offer)
  expect sender.data_size() == full_piece.size
}

// Packet 2 is in flight with 37 bytes of a longer file, and has been sent again with 18 of them.
fn sender_with_two_versions() -> Sender {
  var sender = Sender.new(Settings {})
  _ = sender.start()
  _ = sender.hear(0, "Y", offer + "N1 !@")
  _ = sender.begin_file("A")
  _ = sender.hear(1, "Y")
  expect sender.supply(digits) == sends(2, "D", digits[..37])
  expect sender.handle(:timeout) == sends(2, "D", digits[..18])
  sender
}

const digits = "0123456789".repeat(10)

test "the sender goes on from the end of the version that was stored" {
  var sender = sender_with_two_versions()
  (receipt, stored) = each(("= E", 37), ("= 2", 18))
  expect sender.hear(2, "Y", receipt) == sends(3, "D", digits[stored..stored + 18])
}

test "an ACK whose receipt names no version counts as damage" {
  var sender = sender_with_two_versions()
  expect sender.hear(2, "Y", each("", "= 3", "+ E")) == sends(2, "D", digits[..16])
}

test "a batch can be declined in the answer to an abandonment" {
  var sender = sender_at(:abandonment)
  expect sender.hear(2, "Y", "Z") == Step { ..sends(3, "B"), file: :interrupted }
}

test "each new packet has one stale ACK ignored" {
  var sender = sender_with_last_piece()
  expect sender.hear(1, "Y") == Step {}
  expect sender.hear(2, "Y") == sends(3, "Z")
  expect sender.hear(2, "Y") == Step {}
}

test "a sender waits through 20 errors for the receiver to start" {
  var sender = Sender.new(Settings {})
  opening = sender.start()
  for _ in 0..20 { expect sender.handle(:timeout) == opening }
  expect sender.handle(:timeout) == sends(0, "E", "too many retries")
}

test "packets have the receiver's padding and terminator, but the sender's control prefix" {
  var sender = Sender.new(Settings { max_packet_length: 20, padding: 5 })
  _ = sender.start()
  _ = sender.hear(0, "Y", "H(\"?*!")
  padded = concat([[127, 127], packet(1, "F", "!##").trim_end(), "\n"])
  expect sender.begin_file("!#") == Step { packet: padded }
}

test "a Kermit that claims shorter retries by mistake gets its file interrupted" {
  var sender = sender_with_two_versions()
  for _ in 0..19 { expect sender.hear(2, "Y").file == :nothing }
  expect sender.hear(2, "Y").file == :interrupted
}

test "by default no packet is longer than 94, though the receiver has long ones" {
  var sender = Sender.new(Settings {})
  _ = sender.start()
  _ = sender.hear(0, "Y", "~% @-#Y3~\"!*R")
  var step = sender.begin_file("A"), longest = 0
  for stage in [Stage.name, :piece, :ending] {
    if stage is :piece { step = sender.supply(digits.repeat(1000)) }
    if stage is :ending { step = sender.end_file() }
    while not step.packet.is_empty() {
      longest = max(longest, step.packet.size - 3)
      ack = Packet { sequence: sender.sequence, kind: :ack }
      step = sender.handle(:packet(packets.write(ack, 1, packets.Format { check: :crc16 })))
    }
  }

  expect step.file == :complete and longest == 94
}

test "a plain Kermit is sent only Kermit's own kinds of packet" {
  var sender = Sender.new(Settings {})
  expect sender.start() == sends(0, "S", "~* @-#&3~!P")
  expect sender.hear(0, "Y", "p! @-#Y1") == Step {}
  expect sender.begin_file("A") == sends(1, "F", "A")
  expect sender.hear(1, "Y") == Step {} and sender.supply("a && b") == Step {}
  expect sender.end_file() == sends(2, "D", "a #&#& b")
  expect sender.hear(2, "Y") == sends(3, "Z")
  expect sender.hear(3, "Y") == Step { file: :complete }
  expect sender.finish() == sends(4, "B")
  expect sender.hear(4, "Y") == Step {} and sender.status() == :finished
}

test "no file can begin until an ACK lists the same terms" {
  var sender = Sender.new(Settings {})
  _ = sender.start()
  expect sender.hear(0, "Y", offer + "Y1 !0") == sends(1, "P", "#& #& Y1H  N")
  expect sender.begin_file("A") fails :out_of_turn

  var misled = copy sender
  expect sender.hear(1, "Y", "#& #& Y1H  N") == Step {} and sender.status() == :needs_file
  expect misled.hear(1, "Y", each("", "#& #& Y1G  N"))
    == sends(2, "E", "the terms differ, so start both ends ")
  expect misled.status() == :stopped(:mismatched_terms)
}

test "an answer that offers to confirm, but that this library wouldn't make, stops the sender" {
  var sender = Sender.new(Settings {})
  _ = sender.start()
  _ = sender.hear(0, "Y", each("3* @-#Y1 !0", "~* @-##1 !0"))
  expect sender.status() == :stopped(:mismatched_terms)
}
