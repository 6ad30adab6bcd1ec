// Transfers between the library's two ends, in which the receiver's caller skips files.

import kermit { Settings }
import ./bench { Bench, File, Line, kinds_of, on_default_line, sample_file, with_matching_check }

const every_byte = File { name: ['B'], bytes: List.filled_by(256, byte => u8(byte)) }

fn skip_first_file(edit bench: Bench) {
  while bench.stored.is_empty() { bench.advance() }
  bench.receiver.skip_file()
}

test "a file of 100 kB that's skipped as it opens costs one data packet" {
  var bench = Bench([File { ..sample_file(100_000), name: ['A'] }, every_byte])
  skip_first_file(edit bench)
  bench.run()
  expect kinds_of(bench.senders_packets).starts_with("SPFDZF")
  expect bench.senders_outcomes == [:interrupted, :complete]
  expect bench.receivers_outcomes == [:interrupted, :complete]
  expect bench.stored == [File { name: ['A'], bytes: [] }, every_byte]
  expect bench.sender.status() == :finished and bench.receiver.status() == :finished
}

test "neither end completes a skipped file if damage that passes the check hides the X" {
  plain = Settings { best_check: :sum6, allows_shorter_retries: false }
  var bench = Bench([File { name: ['A'], bytes: "one".bytes }, every_byte], sender: plain)
  skip_first_file(edit bench)
  while bench.to_sender.first()?.get(4) != 'X' { bench.advance() }
  bench.to_sender[0][4] = 'x'
  bench.to_sender[0] = with_matching_check(bench.to_sender[0])
  bench.run()
  expect bench.senders_outcomes == [:interrupted, :complete]
  expect bench.receivers_outcomes == [:interrupted, :complete]
  expect bench.stored == [File { name: ['A'], bytes: [] }, every_byte]
}

test "whenever a skip comes on a bad line, its file gets no more, and the others are whole" (
  sender: Settings,
  receiver: Settings,
  seed: u64,
) {
  files = [sample_file(150, 1), sample_file(0, 2), sample_file(100, 3)]
  line = Line { loses_packet: 20, repeats_packet: 10, times_out_early: 30 }
  ends = [sender, receiver].map(end => Settings { ..on_default_line(end), eighth_bit: :required })
  for moment in 0..120 by 3 {
    var bench = Bench(files, line, ends[0], ends[1], seed)
    for _ in 0..moment + Int(seed % 3) { bench.advance() }

    var expected = copy files
    open = bench.receivers_outcomes.size
    if bench.stored.get(open) is some(so_far) { expected[open] = so_far }
    bench.receiver.skip_file()
    bench.run()

    expect bench.stored == expected and bench.senders_outcomes == bench.receivers_outcomes
    for at, file in files {
      expect (bench.receivers_outcomes[at] is :complete) == (expected[at] == file)
    }

    expect bench.receiver.status() == :finished
  }
}
