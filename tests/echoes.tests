// Gives a receiver its own packets back, as a half-duplex line does.

import kermit { Sender, Settings, Step }
import ./bench { Bench, Line, on_default_line, sample_file }

// However late an echo is, and whatever check it was written with, it changes nothing.
fn expect_echoes_ignored(bench: Bench) {
  for echo in bench.receivers_packets {
    var receiver = copy bench.receiver
    expect receiver.handle(:packet(echo)) == Step {}
    expect receiver == bench.receiver
  }
}

test "a receiver ignores each packet that it has sent, even from before the sender restarted" (
  earlier: Settings,
  sender: Settings,
  receiver: Settings,
  seed: u64,
) {
  line = Line { loses_packet: 5, drops_byte: 100 }
  var bench = Bench([], line, on_default_line(earlier), on_default_line(receiver), seed)
  for _ in 0..Int(seed % 12) {
    bench.advance()
    expect_echoes_ignored(bench)
  }

  bench.files = [sample_file(50, seed)]
  best_check = sender.best_check
  bench.sender = Sender(on_default_line(each(sender, Settings { ..earlier, best_check })))
  for _ in 0..60 {
    bench.advance()
    expect_echoes_ignored(bench)
  }
}
