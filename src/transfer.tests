// Passes a step's packet to the receiver and its answer back, until the sender has no more to send.
fn Transfer.carry(edit self, step: Step) {
  var packet = step.packet
  while not packet.is_empty() {
    answer = @tell_receiver(:packet(packet))
    packet = @tell_sender(:packet(answer.packet)).packet
  }
}

// The claims are about this record, so they'd say nothing if it stayed empty.
test "a transfer's record follows each file of a batch" {
  var transfer = Transfer.new(Settings {}, Settings {})
  transfer.carry(transfer.start())
  transfer.carry(transfer.begin_file("A"))
  transfer.carry(transfer.supply("a\r\n"))
  transfer.carry(transfer.end_file())
  expect transfer.given == Given { name: ['A'], bytes: "a\r\n".bytes, is_ended: true }
  expect transfer.taken == Taken { name: "A".bytes, bytes: "a\r\n".bytes, is_complete: true }
  expect transfer.is_reported_complete

  transfer.carry(transfer.begin_file("B"))
  transfer.carry(transfer.abandon_file())
  expect transfer.taken == Taken { name: "B".bytes } and not transfer.is_reported_complete

  transfer.carry(transfer.finish())
  expect transfer.sender.status() == :finished and transfer.receiver.status() == :finished
}
