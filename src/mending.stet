// Mends a row from its copies, which come in the order of their showings. A page may change between
// two showings, so one version of the row is chosen first, and only its copies are used.
import sql { Row }
import ./packets { Packet, RowText, row_width }

// `lost` counts the places where none of the copies that were used is readable.
pub data Mended { text: RowText, copies: Int, used: Int, lost: Int }
pub Mended is Row

type Place = Int where 0 <= it < row_width

// Returns the commonest readable character at that place, and of tied ones, the latest.
fn winner_at(copies: [Packet], place: Place) -> u8? {
  var votes = [0; 128], winner: u8? = none, most = 0
  for packet in copies {
    if not packet.is_readable[place] { continue }
    character = packet.text.bytes[place]
    votes[character] += 1
    if votes[character] >= most {
      winner = character
      most = votes[character]
    }
  }

  winner
}

fn one_version(take copies: List<Packet>) -> List<Packet> {
  for place in 0..row_width {
    winner = winner_at(copies, place) else continue
    copies.retain(packet => not packet.is_readable[place] or packet.text.bytes[place] == winner)
  }

  copies
}

pub fn mend(take copies: List<Packet>) -> Mended {
  count = copies.size
  used = one_version(copies)
  var text = "", lost = 0
  for place in 0..row_width {
    match used.first_where(packet => packet.is_readable[place]) {
      some(packet) => text.push(packet.text.bytes[place])
      none => {
        text.push(' ')
        lost += 1
      }
    }
  }

  Mended { text, copies: count, used: used.size, lost }
}
