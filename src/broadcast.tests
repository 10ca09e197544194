// Makes captures for tests. It's written from README.md, and calls nothing of the decoder's.

pub fn with_parity(value: u8) -> u8 {
  ones = value.to_radix(2).count("1")
  if ones % 2 == 1 { value } else { value + 128 }
}

pub fn padded(text: Str) -> Text { text.pad_end(40) }

pub fn packet(magazine: u8, row: u8, text: Str) -> List<u8> {
  concat([[magazine, row], padded(text)]).map(with_parity)
}

// Flips one bit, so that the byte fails its parity check.
pub fn damaged(take bytes: List<u8>, at: Int) -> List<u8> {
  bytes[at] ^= 1
  bytes
}

// Like `packet`, but each ~ is a byte that fails its parity check.
pub fn noisy(magazine: u8, row: u8, text: Str) -> List<u8> {
  var bytes = packet(magazine, row, text)
  for at, byte in text.bytes {
    if byte == '~' { bytes = damaged(bytes, at + 2) }
  }

  bytes
}
