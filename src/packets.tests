const soh: ControlCharacter = 1

fn line(body: Str) -> List<u8> { concat([[soh], body, "\r"]) }

fn data_packet(size: Size) -> Packet {
  Packet { sequence: 63, kind: :file_data, field: List.filled_by(size, i => u8(33 + i % 90)) }
}

test "the packets of a classic Kermit session are written and read" {
  (body, sequence, kind, field) = each(
    (") SH( @-#^", 0, Kind.send_init, "H( @-#"),
    (") YH( @-#%", 0, Kind.ack, "H( @-#"),
    ("+!FMOON.DOC2", 1, Kind.file_name, "MOON.DOC"),
    ("#!Y?", 1, Kind.ack, ""),
    ("#\"N5", 2, Kind.nak, ""),
  )

  packet = Packet { sequence, kind, field: field.bytes }
  expect write(packet, soh, Format {}) == line(body)
  expect read(line(body), soh, :sum6) == packet
}

test "the stronger checks have their published values" {
  expect check_of("123456789", :sum12) == "'=".bytes    // The sum is 477.
  expect check_of("123456789", :crc16) == "\"&)".bytes  // CRC-16/KERMIT is 0x2189.
}

test "padding, the mark and the terminator are as asked" {
  format = Format { padding: 2, pad_character: 127, terminator: '\n' }
  expect write(Packet { sequence: 1, kind: :ack }, 2, format) == concat([[127, 127, 2], "#!Y?\n"])
}

test "the long form is used only for a field that doesn't fit the short one" {
  format = Format { short_limit: 40, long_limit: 500 }
  expect write(data_packet(37), soh, format).starts_with(concat([[soh], "H_D!"]))
  expect write(data_packet(38), soh, format).starts_with(concat([[soh], " _D G"]))
  expect write(data_packet(format.room()), soh, format).size == 2 + 500 + 1
}

test "a packet of any size reads back" {
  format = Format { check: each(Check.all), short_limit: 94, long_limit: longest_long }
  packet = data_packet(each(0, 1, 89, 90, 91, 92, 93, 95, 1000, format.room()))
  expect read(write(packet, soh, format), soh, format.check) == packet
}

test "a dropped byte or a flipped bit is always noticed" {
  format = Format { check: each(Check.all), long_limit: 200 }
  whole = write(data_packet(each(0, 30, 120)), soh, format)
  for at in 0..whole.size - 1 {
    expect read(whole[..at] + whole[at + 1..], soh, format.check) is none
    for bit in 0..8 {
      var flipped = copy whole
      flipped[at] ^= u8(1 << bit)
      expect read(flipped, soh, format.check) is none
    }
  }
}

test "a long packet whose header has the wrong check is refused, even if its last check is right" {
  check = each(Check.all)
  start = " !D {Char(u8(32 + 1 + check.size()))}"
  for header_check in u8(32)..=126 {
    body = concat([start, [header_check], "x"])
    packet = read(concat([[soh], body, check_of(body, check)]), soh, check)
    expect (packet is not none) == ([header_check] == check_of(start, :sum6))
  }
}

test "noise and half a packet before the mark are skipped, and the terminator is optional" {
  ack = Packet { sequence: 1, kind: :ack }
  expect read(concat(["login: ", [soh], "+!FMO", line("#!Y?"), "\n>"]), soh, :sum6) == ack
  expect read(concat([[soh], "#!Y?"]), soh, :sum6) == ack
  expect read(line("#!Y?more"), soh, :sum6) is none
  expect read(each("", "#!Y?"), soh, :sum6) is none
}

test "a repeated opening packet is read with the weakest check" {
  expect read(line(") SH( @-#^"), soh, :crc16)?.kind == :send_init
}

test "a kind of packet that this library lacks isn't taken for damage" {
  expect read(line("#!A'"), soh, :sum6)?.kind == :unknown
}

test "a packet that's cut short anywhere is damaged" {
  whole = write(data_packet(each(30, 120)), soh, Format { long_limit: 200 })
  for size in 0..whole.size - 1 { expect read(whole[..size], soh, :sum6) is none }
}
