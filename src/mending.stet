// Mends a row from its copies, which come in the capture's order. A page may change between
// two copies, so one version of the row is chosen first, and only its copies are used.
import sql { Row }
import ./packets { Packet, RowText, row_width }

// `lost` counts the places where none of the copies that were used is readable.
pub data Mended { text: RowText, copies: Int, used: Int, lost: Int }
pub Mended is Row

// A place in a row's text, counted from 0.
type Offset = Int where 0 <= it < row_width

// The packet's character at that offset, or none if it's unreadable.
spec fn read_at(packet: Packet, offset: Int) -> u8? {
  if 0 <= offset < 40 and packet.is_readable[offset] { packet.text.bytes[offset] } else { none }
}

spec fn votes_for(copies: [Packet], offset: Int, character: u8) -> Int {
  copies.count(packet => read_at(packet, offset) == character)
}

// Whether the copy at `at` has a commonest character, and is the latest that does.
spec fn decides(copies: [Packet], offset: Int, at: Int) -> Bool {
  0 <= at < copies.size
    and read_at(copies[at], offset) is some(own)
    and every other in 0..copies.size {
      if read_at(copies[other], offset) is some(rival) {
        votes_for(copies, offset, rival) < votes_for(copies, offset, own)
          or (votes_for(copies, offset, rival) == votes_for(copies, offset, own) and other <= at)
      }
    }
}

spec fn wins(copies: [Packet], offset: Int, character: u8) -> Bool {
  any at in 0..copies.size {
    decides(copies, offset, at) and read_at(copies[at], offset) == character
  }
}

spec fn stays(packet: Packet, copies: [Packet], offset: Int) -> Bool {
  if read_at(packet, offset) is some(character) { wins(copies, offset, character) }
}

// The copies that remain after the first `end` places.
spec fn remaining(copies: [Packet], end: Int) -> [Packet] {
  if end <= 0 { return copies }
  before = remaining(copies, end - 1)
  before.filter(packet => stays(packet, before, end - 1))
}

spec fn agree(copies: [Packet], end: Int) -> Bool {
  every one in copies {
    every other in copies {
      every offset in 0..end {
        if read_at(one, offset) is some(a) and read_at(other, offset) is some(b) { a == b }
      }
    }
  }
}

spec fn is_lost(copies: [Packet], offset: Int) -> Bool {
  every packet in copies { read_at(packet, offset) is none }
}

// Whether the text has every readable character of these copies, and a space everywhere else.
spec fn is_made_from(text: [u8], copies: [Packet]) -> Bool {
  text.size == 40 and every offset in 0..40 {
    (if is_lost(copies, offset) { text[offset] == ' ' }) and every packet in copies {
      if read_at(packet, offset) is some(sent) { text[offset] == sent }
    }
  }
}

pub spec fn is_mended_from(row: Mended, copies: [Packet]) -> Bool {
  used = remaining(copies, 40)
  is_made_from(row.text.bytes, used)
    and row.copies == copies.size
    and row.used == used.size
    and row.lost == range_list(0, 40).count(offset => is_lost(used, offset))
}

// Returns the commonest readable character at that offset, and of tied ones, the latest.
fn winner_at(copies: [Packet], offset: Offset) -> u8? {
  claim match result {
    some(character) => wins(copies, offset, character)
    none => is_lost(copies, offset)
  }

  var votes = [0; 128], winner: u8? = none, most = 0
  spec var latest = 0
  for at, packet in copies {
    invariant every each in 0..128 { votes[each] == votes_for(copies[..at], offset, u8(each)) }
    invariant if winner is none { most == 0 and is_lost(copies[..at], offset) }
    invariant if winner is some(best) {
      0 <= latest < at
        and read_at(copies[latest], offset) == best
        and best < 128
        and votes[best] == most
    }

    // No character is ahead of the winner, and none has drawn level since its latest copy.
    invariant every each in 0..128 { votes[each] <= most }
    invariant every later in latest + 1..at {
      if read_at(copies[later], offset) is some(rival) { rival < 128 and votes[rival] < most }
    }

    if not packet.is_readable[offset] { continue }
    character = packet.text.bytes[offset]
    votes[character] += 1
    if votes[character] >= most {
      winner = character
      most = votes[character]
      spec latest = at
    }
  }

  winner
}

fn drop_losers(edit copies: List<Packet>, offset: Offset) {
  claim identical(copies, (old copies).filter(packet => stays(packet, old copies, offset)))
  claim if (old copies).size > 0 { copies.size > 0 }
  claim every packet in copies { (old copies).has(packet) }
  claim every one in copies {
    every other in copies {
      if read_at(one, offset) is some(a) and read_at(other, offset) is some(b) { a == b }
    }
  }

  winner = winner_at(copies, offset) else return
  copies.retain(packet => not packet.is_readable[offset] or packet.text.bytes[offset] == winner)
}

fn one_version(take copies: List<Packet>) -> List<Packet> {
  claim identical(result, remaining(old copies, 40))
  claim agree(result, 40) and every packet in result { (old copies).has(packet) }
  claim if (old copies).size > 0 { result.size > 0 }

  for offset in 0..row_width { drop_losers(edit copies, offset) }

  copies
}

// Returns the text, and how many of its places are lost.
fn merge(copies: [Packet]) -> (RowText, Int) {
  claim if agree(copies, 40) { is_made_from(result.0.bytes, copies) }
  claim result.1 == range_list(0, 40).count(offset => is_lost(copies, offset))

  var text = "", lost = 0
  for offset in 0..row_width {
    invariant text.size == offset
    invariant every done in 0..offset {
      if is_lost(copies, done) {
        text.bytes[done] == ' '
      } else {
        any packet in copies { read_at(packet, done) == text.bytes[done] }
      }
    }

    match copies.first_where(packet => packet.is_readable[offset]) {
      some(packet) => text.push(packet.text.bytes[offset])
      none => {
        text.push(' ')
        lost += 1
      }
    }
  }

  (text, lost)
}

pub fn mend(take copies: List<Packet>) -> Mended {
  claim is_mended_from(result, old copies)

  // Two versions are never spliced together: the text comes from some of the copies, and at least
  // one, which don't contradict each other.
  spec kept = remaining(old copies, 40)
  claim is_made_from(result.text.bytes, kept) and agree(kept, 40)
  claim every packet in kept { (old copies).has(packet) }
  claim if (old copies).size > 0 { kept.size > 0 }

  count = copies.size
  used = one_version(copies)
  (text, lost) = merge(used)
  Mended { text, copies: count, used: used.size, lost }
}
