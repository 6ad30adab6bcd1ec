// The packets of an old machine's Kermit, for tests. They're made without the library's own code.

// A short packet with the six-bit check.
pub fn packet(sequence: Int, kind: Str, field: Str = "") -> List<u8> {
  body = concat([[u8(32 + field.size + 3), u8(32 + sequence)], kind, field])
  sum = body.sum(byte => Int(byte))
  concat([[1], body, [u8(32 + ((sum + ((sum & 192) >> 6)) & 63))], "\r"])
}

// Packets of up to 40 characters, a timeout of 8 seconds, and no other features.
pub const offer = "H( @-#"
