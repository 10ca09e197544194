import ./broadcast { damaged, packet, padded, with_parity }

test "packets are read in order, with their addresses and text" {
  expect read(packet(1, 0, "NEWS") + packet(127, 127, "~")) == Reading {
    packets: [
      Packet { magazine: 1, row: 0, text: padded("NEWS"), is_readable: [true; 40] },
      Packet { magazine: 127, row: 127, text: padded("~"), is_readable: [true; 40] },
    ],
    unreadable_packets: 0,
    trailing_bytes: 0,
  }
}

test "a byte that fails its parity check is a space, and its neighbors keep their places" {
  at = each(0..40)
  [found] = read(damaged(packet(1, 1, "x".repeat(40)), at + 2)).packets else panic("one packet")
  expect found.text == "x".repeat(at) + " " + "x".repeat(39 - at)
}

test "only a byte that fails its parity check is unreadable, and not a space or a control code" {
  at = each(0..40)
  [found] = read(damaged(packet(1, 1, "a \u{7}\u{7f}"), at + 2)).packets else panic("one packet")
  for place, is_readable in found.is_readable { expect is_readable == (place != at) }
}

test "every byte is shown as its character, or else as a space" {
  for value in u8(0)..=127 {
    expect character_of(with_parity(value)) == if value < 32 or value == 127 { ' ' } else { value }
    for bit in 0..8 { expect character_of(with_parity(value) ^ (1 << bit)) == ' ' }
  }
}

test "a packet with a damaged address is counted, and the next is still read" {
  reading = read(damaged(packet(1, 1, "lost"), each(0, 1)) + packet(2, 3, "kept"))
  expect reading.unreadable_packets == 1
  expect reading.packets
    == [Packet { magazine: 2, row: 3, text: padded("kept"), is_readable: [true; 40] }]
}

test "a packet that's cut short is counted in bytes" {
  size = each(0, 1, 41)
  reading = read(concat([packet(1, 0, "whole"), packet(1, 1, "cut")[..size]]))
  expect reading.packets.size == 1 and reading.trailing_bytes == size
}

expect read([]) == Reading { packets: [], unreadable_packets: 0, trailing_bytes: 0 }
