// Makes captures for tests. It's written from README.md, and calls nothing of the decoder's.

pub fn with_parity(value: u8) -> u8 {
  ones = value.to_radix(2).count("1")
  if ones % 2 == 1 { value } else { value + 128 }
}

pub fn padded(text: Str) -> Text { text.pad_end(40) }

pub fn packet(magazine: u8, row: u8, text: Str) -> List<u8> {
  concat([[magazine, row], padded(text)]).map(with_parity)
}

// Flips one bit, so that the byte fails its parity check.
pub fn damaged(take bytes: List<u8>, at: Int) -> List<u8> {
  bytes[at] ^= 1
  bytes
}

// Like `packet`, but each ~ is a byte that fails its parity check.
pub fn noisy(magazine: u8, row: u8, text: Str) -> List<u8> {
  var bytes = packet(magazine, row, text)
  for at, byte in text.bytes {
    if byte == '~' { bytes = damaged(bytes, at + 2) }
  }

  bytes
}

// Packets as their magazine, their row and the text that `noisy` takes.
pub type Script = List<(u8, u8, Text)>

pub fn capture_of(script: Script) -> List<u8> {
  script.flat_map(((magazine, row, text)) => noisy(magazine, row, text))
}

// Three pages in two magazines. One is shown four times, once with a damaged label.
pub const repeats: Script = [
  (2, 0, "P101"),
  (1, 0, "P102 19:00"),
  (1, 1, "R~in"),
  (2, 1, "Draw"),
  (1, 0, "P101 19:01"),
  (1, 1, "News"),
  (1, 0, "P102 19:02"),
  (1, 1, "~~in"),
  (1, 0, "P1~2 19:03"),
  (1, 1, "Snow"),
  (1, 0, "P102 19:04"),
  (1, 1, "~ai~"),
]

// P100 is shown three times, but is once misread as P103. P110 is shown four times, once with a
// damaged label.
pub const with_ghost: Script = [
  (1, 0, "P100"),
  (1, 1, "News"),
  (1, 0, "P110"),
  (1, 1, "R~in"),
  (1, 0, "P103"),
  (1, 1, "News"),
  (1, 0, "P110"),
  (1, 1, "~ain"),
  (1, 0, "P100"),
  (1, 1, "Ne~s"),
  (1, 0, "P1~0"),
  (1, 1, "Rain"),
  (1, 0, "P110"),
  (1, 1, "Rai~"),
]

// One showing, which sends each of its rows twice.
pub const sent_twice: Script = [
  (1, 0, "P100"),
  (1, 1, "News"),
  (1, 1, "~~~~"),
  (1, 2, "R~in"),
  (1, 2, "~ain"),
  (1, 3, "old"),
  (1, 3, "n~w"),
]

// Three pages in two magazines, among everything that can go wrong in a capture.
pub fn evening() -> List<u8> {
  concat([
    packet(1, 5, "before any header"),
    packet(1, 0, "NEWS"),
    packet(2, 5, "before its own header"),
    packet(1, 2, "first copy"),
    packet(2, 0, "SPORT"),
    damaged(packet(1, 1, "rainXtoday"), 6),
    packet(2, 1, "=1+1, \"a draw\""),
    damaged(packet(2, 2, "no address"), 0),
    packet(1, 2, "second copy"),
    packet(1, 0, "WEATHER"),
    packet(2, 10, "still sport"),
    "cut",
  ])
}

// What CSV, JSON, a spreadsheet or a Postgres array might take for something other than text.
pub table Words | text: Str {
  blank         | ""
  formula       | "=1;-a,@b"
  quoted        | `'=a "b", 'c'`
  escapes       | `\N \. \\ {NULL} %s $1`
  indented      | "   007"
}
