const soh: ControlCharacter = 1

fn line(body: Str) -> List<u8> { concat([[soh], body, "\r"]) }

fn data_packet(size: Size) -> Packet {
  Packet { sequence: 63, kind: :file_data, field: List.filled_by(size, i => u8(33 + i % 90)) }
}

test "the packets of a classic Kermit session are written and read" {
  (body, sequence, kind, field) = each(
    (") SH( @-#^", 0, Kind.send_init, "H( @-#"),
    (") YH( @-#%", 0, Kind.ack, "H( @-#"),
    ("+!FMOON.DOC2", 1, Kind.file_name, "MOON.DOC"),
    ("#!Y?", 1, Kind.ack, ""),
    ("#\"N5", 2, Kind.nak, ""),
  )

  packet = Packet { sequence, kind, field: field.bytes }
  expect write(packet, soh, Format {}) == line(body)
  expect read(line(body), soh, :sum6) == packet
}

test "the stronger checks have their published values" {
  expect check_of("123456789", :sum12) == "'=".bytes    // The sum is 477.
  expect check_of("123456789", :crc16) == "\"&)".bytes  // CRC-16/KERMIT is 0x2189.
}

test "padding, the mark and the terminator are as asked" {
  format = Format { padding: 2, pad_character: 127, terminator: '\n' }
  expect write(Packet { sequence: 1, kind: :ack }, 2, format) == concat([[127, 127, 2], "#!Y?\n"])
}

test "the long form is used only for a field that doesn't fit the short one" {
  format = Format { short_limit: 40, long_limit: 500 }
  expect write(data_packet(37), soh, format).starts_with(concat([[soh], "H_D!"]))
  expect write(data_packet(38), soh, format).starts_with(concat([[soh], " _D G"]))
  expect write(data_packet(format.room()), soh, format).size == 2 + 500 + 1
}

test "a packet of any size reads back" {
  format = Format { check: each(Check.all), short_limit: 94, long_limit: longest_long }
  packet = data_packet(each(0, 1, 89, 90, 91, 92, 93, 95, 1000, format.room()))
  expect read(write(packet, soh, format), soh, format.check) == packet
}

test "a dropped byte or a flipped bit is always noticed" {
  format = Format { check: each(Check.all), long_limit: 200 }
  whole = write(data_packet(each(0, 30, 120)), soh, format)
  for at in 0..whole.size - 1 {
    expect read(whole[..at] + whole[at + 1..], soh, format.check) is none
    for bit in 0..8 {
      var flipped = copy whole
      flipped[at] ^= u8(1 << bit)
      expect read(flipped, soh, format.check) is none
    }
  }
}

test "a long packet whose header has the wrong check is refused, even if its last check is right" {
  check = each(Check.all)
  start = " !D {Char(u8(32 + 1 + check.size()))}"
  for header_check in u8(32)..=126 {
    body = concat([start, [header_check], "x"])
    packet = read(concat([[soh], body, check_of(body, check)]), soh, check)
    expect (packet is not none) == ([header_check] == check_of(start, :sum6))
  }
}

test "noise and half a packet before the mark are skipped, and the terminator is optional" {
  ack = Packet { sequence: 1, kind: :ack }
  expect read(concat(["login: ", [soh], "+!FMO", line("#!Y?"), "\n>"]), soh, :sum6) == ack
  expect read(concat([[soh], "#!Y?"]), soh, :sum6) == ack
  expect read(line("#!Y?more"), soh, :sum6) is none
  expect read(each("", "#!Y?"), soh, :sum6) is none
}

test "a repeated opening packet is read with the weakest check" {
  expect read(line(") SH( @-#^"), soh, :crc16)?.kind == :send_init
}

test "a kind of packet that this library lacks isn't taken for damage" {
  expect read(line("#!A'"), soh, :sum6)?.kind == :unknown
}

test "a packet that's cut short anywhere is damaged" {
  whole = write(data_packet(each(30, 120)), soh, Format { long_limit: 200 })
  for size in 0..whole.size - 1 { expect read(whole[..size], soh, :sum6) is none }
}

// README.md gives the limits that the rest of these tests measure.

const source_text = "      DO 10 I = 1, N#M#J   10 TOTAL = TOTAL + X(I)#M#J      END#M#J"

// Flips each pair of bits in a field of source text, and returns how many in 1000 go unnoticed.
fn missed_pairs_per_thousand(check: Check) -> Int {
  packet = Packet { sequence: 2, kind: :file_data, field: source_text.bytes }
  whole = write(packet, soh, Format { check })
  field_start = 2 + short_header
  var pairs = 0, missed = 0
  for first in 0..7 * source_text.size {
    for second in 0..first {
      var damaged = copy whole
      for bit in [first, second] { damaged[field_start + bit / 7] ^= u8(1 << (bit % 7)) }
      pairs += 1
      if read(damaged, soh, check) is not none { missed += 1 }
    }
  }

  (1000 * missed).ceil_div(pairs)
}

test "the sums often miss two flipped bits in source text, and the CRC doesn't" {
  expect Check.all.map(check => missed_pairs_per_thousand(check)) == [77, 59, 0]
}

test "only the six-bit check can miss one changed byte in a field" {
  (check, expected) = each((Check.sum6, 67), (Check.sum12, 0), (Check.crc16, 0))
  packet = Packet { sequence: 2, kind: :file_data, field: source_text.bytes }
  whole = write(packet, soh, Format { check })
  var missed = 0
  for at in 2 + short_header..2 + short_header + source_text.size {
    for byte in u8(0)..128 {
      var damaged = copy whole
      damaged[at] = byte
      if damaged != whole and read(damaged, soh, check) is not none { missed += 1 }
    }
  }

  expect missed == expected  // Of about 8500 changes.
}

test "the CRC misses two flipped bits that are 32767 bits apart" {
  var damaged = write(data_packet(5000), soh, Format { check: :crc16, long_limit: longest_long })
  for bit in [0, 32767] { damaged[10 + bit / 8] ^= u8(1 << (bit % 8)) }
  expect read(damaged, soh, :crc16) is not none
}
