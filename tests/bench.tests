// Joins a sender and a receiver by a simulated serial line, and plays the caller at both ends.

import kermit { Receiver, Sender, Settings, Step }
import random

// Each rate is one in so many, or 0 for never. Like a real line, it never reorders.
pub data Line {
  drops_byte: Size = 0,
  flips_bit: Size = 0,
  loses_packet: Size = 0,
  repeats_packet: Size = 0,
  times_out_early: Size = 0,
  loses_every_answer: Bool = false,
  is_seven_bit: Bool = false,
  // The only control characters that it doesn't swallow.
  passes: List<u8> = [1, '\r'],
}

pub data File { name: List<u8>, bytes: List<u8> }
pub type Outcome = complete | interrupted

pub data Bench {
  sender: Sender,
  receiver: Receiver,
  line: Line,
  rng: random.Rng,
  files: List<File>,
  // How much of the current file the sender has been given.
  supplied: Size = 0,
  to_receiver: Deque<List<u8>> = Deque(),
  to_sender: Deque<List<u8>> = Deque(),
  // What each end wrote, before the line got at it.
  senders_packets: List<List<u8>> = [],
  receivers_packets: List<List<u8>> = [],
  senders_outcomes: List<Outcome> = [],
  receivers_outcomes: List<Outcome> = [],
  stored: List<File> = [],
}

pub fn Bench.new(
  take files: List<File>,
  take line: Line = Line {},
  sender: Settings = Settings {},
  receiver: Settings = Settings {},
  seed: u64 = 1,
) -> Bench {
  Bench { sender: Sender(sender), receiver: Receiver(receiver), line, rng: random.new(seed), files }
}

// Bytes of every value, with runs among them.
pub fn sample_file(size: Size, seed: u64 = 1) -> File {
  var rng = random.new(seed), bytes = List<u8>()
  while bytes.size < size {
    bytes.grow_by(if rng.below(50) == 0 { rng.below(120) } else { 1 }, u8(rng.below(256)))
  }

  File { name: "FILE{seed % 100}.BIN".bytes, bytes: bytes[..size] }
}

// Mends the six-bit check of a damaged packet that has no padding.
pub fn with_matching_check(packet: [u8]) -> List<u8> {
  sum = packet[1..packet.size - 2].sum(byte => Int(byte))
  packet[..packet.size - 2] + [u8(32 + (sum + sum / 64 % 4) % 64)] + packet.last_items(1)
}

// The letter of a packet that has the usual mark.
fn kind_of(packet: [u8]) -> u8 { packet[packet.find_or_end(1) + 3] }

pub fn kinds_of(packets: [List<u8>]) -> Text { packets.map(packet => kind_of(packet)).utf8_lossy() }

// Keeps the features, and gives every end the same mark and terminator, and some patience.
pub fn on_default_line(settings: Settings) -> Settings {
  Settings { ..settings, mark: 1, terminator: '\r', max_retries: 20 }
}

// Gives the receiver the offer of a sender that was then killed. The answer is left on the line.
pub fn Bench.hear_earlier_sender(edit self, settings: Settings) {
  var earlier = Sender(settings)
  offer = earlier.start().packet
  var step = @receiver.handle(:packet(offer))
  if not step.packet.is_empty() and kind_of(step.packet) == 'N' {
    step = @receiver.handle(:packet(offer))
  }

  @follow_receiver(step)
}

pub fn Bench.run(edit self) {
  while not @is_over() { @advance() }
}

pub fn Bench.run_until_stored(edit self, size: Size) {
  while not @is_over() and @stored.sum(file => file.bytes.size) < size { @advance() }
}

pub fn Bench.is_intact(self) -> Bool {
  all_complete = List.filled(@files.size, Outcome.complete)
  @stored == @files and @senders_outcomes == all_complete and @receivers_outcomes == all_complete
}

// Whether both ends stopped before any file, and at least one tells its user what to do.
pub fn Bench.says_to_start_again(self) -> Bool {
  @stored.is_empty()
    and @senders_outcomes.is_empty()
    and @sender.status() is :stopped(senders)
    and @receiver.status() is :stopped(receivers)
    and [senders, receivers].any(problem => problem.message().contains("start both ends again"))
}

fn Bench.is_over(self) -> Bool {
  @sender.status() is :finished | :stopped(_) and @receiver.status() is :finished | :stopped(_)
}

// Does one thing at one end. Either end may be the first to time out when the line is idle.
pub fn Bench.advance(edit self) {
  is_idle = @to_receiver.is_empty() and @to_sender.is_empty()
  is_senders_turn = @happens(2)
  if @answer_sender() is some(step) {
    @follow_sender(step)
  } else if is_idle or @happens(@line.times_out_early) {
    if is_senders_turn {
      @follow_sender(@sender.handle(:timeout))
    } else {
      @follow_receiver(@receiver.handle(:timeout))
    }
  } else if is_senders_turn {
    if @to_sender.pop_front() is some(bytes) { @follow_sender(@sender.handle(:packet(bytes))) }
  } else if @to_receiver.pop_front() is some(bytes) {
    @follow_receiver(@receiver.handle(:packet(bytes)))
  }
}

// Gives the sender what it needs from its caller, if it needs anything.
fn Bench.answer_sender(edit self) -> Step? {
  match @sender.status() {
    :needs_start => @sender.start()
    :needs_file => {
      @supplied = 0
      file = @files.get(@senders_outcomes.size) else return @sender.finish()
      @sender.begin_file(file.name)
    }
    :needs_data => {
      chunk = @files[@senders_outcomes.size].bytes[@supplied..].first_items(1 + @rng.below(700))
      @supplied += chunk.size
      if chunk.is_empty() { @sender.end_file() } else { @sender.supply(chunk) }
    }
    :needs_event | :finished | :stopped(_) => none
  }
}

pub fn Bench.follow_sender(edit self, step: Step) {
  match step.file {
    :nothing => {}
    :complete => @senders_outcomes.push(:complete)
    :interrupted => @senders_outcomes.push(:interrupted)
    :open(_) | :store(_) => panic("a sender stores nothing")
  }

  if step.packet.is_empty() { return }
  @senders_packets.push(step.packet)
  for bytes in @carry(step.packet) { @to_receiver.push_back(bytes) }
}

pub fn Bench.follow_receiver(edit self, step: Step) {
  match step.file {
    :nothing => {}
    :open(name) => @stored.push(File { name, bytes: [] })
    :store(bytes) => @stored[@receivers_outcomes.size].bytes.extend(bytes)
    :complete => @receivers_outcomes.push(:complete)
    :interrupted => @receivers_outcomes.push(:interrupted)
  }

  if step.packet.is_empty() { return }
  @receivers_packets.push(step.packet)
  if @line.loses_every_answer { return }
  for bytes in @carry(step.packet) { @to_sender.push_back(bytes) }
}

// Returns the copies of a packet that reach the other end.
pub fn Bench.carry(edit self, packet: [u8]) -> List<List<u8>> {
  if @happens(@line.loses_packet) { return [] }

  var bytes = List<u8>()
  for sent in packet {
    var byte = if @line.is_seven_bit { sent % 128 } else { sent }
    if @happens(@line.flips_bit) { byte ^= u8(1 << @rng.below(7)) }
    is_swallowed = not 32 <= byte % 128 <= 126 and not @line.passes.has(byte)
    if not is_swallowed and not @happens(@line.drops_byte) { bytes.push(byte) }
  }

  List.filled(if @happens(@line.repeats_packet) { 2 } else { 1 }, bytes)
}

fn Bench.happens(edit self, rate: Size) -> Bool { rate > 0 and @rng.below(rate) == 0 }
