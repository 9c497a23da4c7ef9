// Damaged copies of what was sent, for the tests of the readers.

// Checks every way to replace one byte, with any byte.
pub fn with_each_byte_damaged(sent: [u8], check: fn([u8])) {
  for at in 0..sent.size {
    for byte in 0..=255 { check(concat([sent[..at], [u8(byte)], sent[at + 1..]])) }
  }
}

// Checks every way to replace one character of an ASCII text, with any ASCII character.
pub fn with_each_character_damaged(sent: Str, check: fn(Str)) {
  for at in 0..sent.size {
    for byte in 0..128 { check("{sent[..at]}{Char(u8(byte))}{sent[at + 1..]}") }
  }
}
