// The broadcast's format. A capture is a run of packets, and a packet is a magazine number, a row
// number and forty characters. Every byte is seven bits of value under a bit of odd parity.

pub const row_width = 40
const address_size = 2
pub const packet_size = address_size + row_width

pub type SevenBits = Int where 0 <= it <= 127

pub type Magazine = SevenBits
pub type RowNumber = SevenBits
pub type RowText = Text where it.size == row_width and it.bytes.all(byte => ' ' <= byte <= '~')

pub const header_row = 0

// `is_readable` says which of the text's bytes passed parity, and so tells a space that was sent
// from one that stands for a damaged byte.
pub data Packet {
  magazine: Magazine,
  row: RowNumber,
  text: RowText,
  is_readable: [Bool; row_width],
}

// The packets that could be read, in the order they arrived, and how much couldn't be.
pub data Reading { packets: List<Packet>, unreadable_packets: Int, trailing_bytes: Int }

spec fn passes_parity(byte: u8) -> Bool {
  ones = byte % 2
    + byte / 2 % 2
    + byte / 4 % 2
    + byte / 8 % 2
    + byte / 16 % 2
    + byte / 32 % 2
    + byte / 64 % 2
    + byte / 128
  ones % 2 == 1
}

// Returns none if the byte fails its parity check.
fn value_of(byte: u8) -> SevenBits? {
  claim (result is not none) == passes_parity(byte)
  claim if result is some(value) { value == byte % 128 }

  if byte.count_ones() % 2 == 1 { Int(byte % 128) } else { none }
}

spec fn shown_as(byte: u8) -> u8 {
  if passes_parity(byte) and 32 <= byte % 128 <= 126 { byte % 128 } else { ' ' }
}

// A control code takes up one place on the screen and shows nothing, so it's a space too.
fn character_of(byte: u8) -> u8 {
  claim result == shown_as(byte)

  if value_of(byte) is some(value) and ' ' <= value <= '~' { u8(value) } else { ' ' }
}

fn read_text(bytes: [u8]) -> RowText {
  require bytes.size == row_width
  claim result.size == 40
  claim every at in 0..40 { result.bytes[at] == shown_as(bytes[at]) }

  var text = ""
  for byte in bytes { text.push(character_of(byte)) }
  text
}

fn check_parity(bytes: [u8]) -> [Bool; row_width] {
  require bytes.size == row_width

  var is_readable = [false; row_width]
  for at, byte in bytes { is_readable[at] = value_of(byte) is not none }
  is_readable
}

spec fn has_sound_address(bytes: [u8]) -> Bool {
  bytes.size == 42 and passes_parity(bytes[0]) and passes_parity(bytes[1])
}

spec fn is_read_from(packet: Packet, bytes: [u8]) -> Bool {
  has_sound_address(bytes)
    and packet.magazine == bytes[0] % 128
    and packet.row == bytes[1] % 128
    and every at in 0..40 { packet.text.bytes[at] == shown_as(bytes[at + 2]) }
    and every at in 0..40 { packet.is_readable[at] == passes_parity(bytes[at + 2]) }
}

// Returns none if the address is damaged, since a guess could put the row on the wrong page.
fn read_packet(bytes: [u8]) -> Packet? {
  require bytes.size == packet_size
  claim (result is not none) == has_sound_address(bytes)
  claim if result is some(packet) { is_read_from(packet, bytes) }

  Packet {
    magazine: try value_of(bytes[0]),
    row: try value_of(bytes[1]),
    text: read_text(bytes[address_size..]),
    is_readable: check_parity(bytes[address_size..]),
  }
}

pub fn read(capture: [u8]) -> Reading {
  claim result.packets
    == range_list(0, capture.size / 42).filter_map(n => read_packet(capture[n * 42..n * 42 + 42]))

  // Every byte is accounted for.
  claim (result.packets.size + result.unreadable_packets) * 42 + result.trailing_bytes
    == capture.size
  claim 0 <= result.trailing_bytes < 42

  var packets = List<Packet>(), unreadable_packets = 0
  for index in 0..capture.size / packet_size {
    start = index * packet_size
    match read_packet(capture[start..start + packet_size]) {
      some(packet) => packets.push(packet)
      none => unreadable_packets += 1
    }
  }

  Reading { packets, unreadable_packets, trailing_bytes: capture.size % packet_size }
}
