// Damaged copies of what was sent, for the tests of the readers.

// Every way to replace one byte, with any byte.
pub fn with_a_byte_damaged(sent: [u8]) -> List<List<u8>> {
  var damaged = List<List<u8>>()
  for at in 0..sent.size {
    for byte in 0..=255 {
      damaged.push(concat([sent[..at], [u8(byte)], sent[at + 1..]]))
    }
  }

  damaged
}

// Every way to replace one character of an ASCII text, with any ASCII character.
pub fn with_a_character_damaged(sent: Str) -> List<Text> {
  var damaged = List<Text>()
  for at in 0..sent.size {
    for byte in 0..128 { damaged.push("{sent[..at]}{Char(u8(byte))}{sent[at + 1..]}") }
  }

  damaged
}
