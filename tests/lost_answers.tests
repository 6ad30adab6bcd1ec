// Transfers from an old Kermit that has no timer, and takes a NAK of its next packet for an empty
// ACK, even after its offer.

import kermit { Settings, TwoCopies }
import ../src/offers { Offer }
import ./bench { Bench, File, Line, on_default_line }
import ./old_sender { Fate, OldSender }

// The fates begin with that of the receiver's answer.
fn expect_arrival(contents: Str, offer: [u8], receiver: Settings, fates: [Fate]) {
  before_answer = List.filled(if receiver.two_copies is :always { 3 } else { 1 }, Fate.arrives)
  var sender = OldSender {
    bench: Bench([], Line { passes: [0, 1, '\r'] }, receiver: receiver),
    fates: before_answer + fates,
    has_timer: false,
    takes_nak_for_ack: true,
    max_tries: 20,
  }

  file = File { name: "A.C".bytes, bytes: contents.bytes }
  sender.send_offer(offer)
  sender.send_file(file)
  expect sender.bench.stored == [file] and sender.bench.receivers_outcomes == [:complete]
  expect sender.bench.receiver.status() == :finished
}

test "a file arrives exactly if the answer to the offer is lost or damaged, or the name is" {
  (offer, contents) = each(("p! @-#Y1", "x = a&b;"), ("~% @-#Y1~", "~mask"))
  mishaps: List<List<Fate>> = [
    [:lost],
    [:damaged, :damaged],
    [:arrives, :lost],
    [:arrives, :damaged],
  ]
  expect_arrival(contents, offer, Settings { two_copies: each(TwoCopies.all) }, mishaps[each(0..4)])
}

test "whatever an old Kermit offers, and whichever packets are spoiled, its file arrives exactly" (
  drawn: Offer,
  receiver: Settings,
  first: Fate,
  later: [Fate; 8],
) {
  offer = Offer {
    ..drawn,
    pad_character: 0,
    terminator: '\r',
    shorter_retries: false,
    confirmation: false,
  }

  every_character = List.filled_by(128, byte => u8(byte)).utf8_lossy()
  expect_arrival(every_character, offer.field(17), on_default_line(receiver), [first] + later)
}
