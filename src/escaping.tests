const control_only = Prefixes {}
const all_prefixes = Prefixes { eighth_bit: '&', repeat: '~' }

fn escaped(bytes: [u8], prefixes: Prefixes) -> List<u8> { escape(bytes, prefixes, 1000).field }

test "control characters and prefixes are quoted as Kermit quotes them" {
  expect escaped("A\r\n", control_only) == "A#M#J".bytes
  expect escaped([0, 127], control_only) == "#@#?".bytes
  expect escaped("#&~", control_only) == "##&~".bytes
  expect escaped("#&~", all_prefixes) == "###&#~".bytes
}

test "the eighth bit gets a prefix only if one was agreed" {
  expect escaped([0xc1, 0x8d, 0xa3, 0xff], all_prefixes) == "&A&#M&##&#?".bytes
  expect escaped([0xc1, 0x8d, 0xa3], control_only) == [0xc1, '#', 0xcd, '#', 0xa3]
}

test "a run gets a count only if one was agreed" {
  expect escaped("aaabbbb", all_prefixes) == "aaa~$b".bytes
  expect escaped(List.filled(120, u8(0)), all_prefixes) == "~~#@~:#@".bytes
  expect escaped("bbbb", control_only) == "bbbb".bytes
}

test "a unit is never split between fields" {
  expect escape("ab\rc", control_only, 3) == Escaped { field: ['a', 'b'], count: 2 }
  expect escape(List.filled(9, u8(0x80)), all_prefixes, longest_unit).count == 9
}

test "a field that ends inside a unit or has a bad count is refused" {
  field = each("a#", "&", "&#", "~", "~$", "~$&#", "~ a")
  expect unescape(field, all_prefixes) is none
}

test "what other Kermits may send is understood" {
  expect unescape("~\"a\t#a", all_prefixes) == copy "aa\ta".bytes
}

test "every byte and every old line ending comes back" {
  prefixes = each(control_only, all_prefixes)
  bytes = concat([List.filled_by(256, i => u8(i)), "a\rb\nc\r\nd\n\re\r\0", [0x8d, 0x9b, 0x1a]])
  expect unescape(escaped(bytes, prefixes), prefixes) == bytes
}

test "runs come back with any prefixes and any room" (
  runs: List<(u8, u8)>,
  prefixes: Prefixes,
  room: u8,
) {
  bytes = runs.flat_map(((byte, length)) => List.filled(length, byte))
  Escaped { field, count } = escape(bytes, prefixes, room)
  expect field.size <= room
  expect unescape(field, prefixes) == copy bytes[..count]
}
