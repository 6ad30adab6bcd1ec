// Chooses how much to put in each data packet, from how the line has been behaving.
//
// The size starts small, halves at each error, and grows by a quarter after a few clean packets. So
// it settles where about one packet in thirteen is lost, and is large only on a line that has
// earned it.

// Below this, a packet is mostly overhead, and shrinking it further gains nothing.
const smallest_size = 16
const first_size = 64
const clean_packets_to_grow = 4

// Sizes count the characters of a packet's field. A field is also limited by the agreed terms.
pub type Pacer { pub readonly size: Size = first_size, clean_packets: Size = 0 }
  where size >= smallest_size and clean_packets < clean_packets_to_grow

pub fn Pacer.new() -> Pacer { Pacer {} }

// `room` is the most that the terms allow.
pub fn Pacer.note_error(edit self, room: Size) {
  // **Errors shrink packets.**
  claim @size == smallest_size or @size <= min(old @size, room) / 2

  @size = max(min(@size, room) / 2, smallest_size)
  @clean_packets = 0
}

// Notes that a data packet with a field of `sent` characters was acknowledged.
pub fn Pacer.note_success(edit self, sent: Size, room: Size) {
  claim old @size <= @size <= max(old @size, room)

  // A small packet, such as the last of a file, says little about large ones.
  if sent < @size / 2 { return }

  if @clean_packets + 1 < clean_packets_to_grow {
    @clean_packets += 1
  } else {
    @size = max(@size, min(@size + @size / 4, room))
    @clean_packets = 0
  }
}
