// A slow, plain model of an edition. It's written from the rules in README.md, and calls nothing of
// the program's. A row is its text, with a ~ for each byte that fails its parity check.
import ./broadcast { padded }

pub data Row { text: Text, copies: Int, used: Int, lost: Int }

fn readable_at(rows: [Text], place: Int) -> List<u8> {
  rows.map(row => row.bytes[place]).filter(byte => byte != '~')
}

pub fn mended(copies: [Text]) -> Row {
  var remaining = copies.map(row => padded(row.replace("\u{7}", " ")))
  for place in 0..40 {
    seen = readable_at(remaining, place)
    most = seen.map(byte => seen.count(other => other == byte)).max() else continue
    winner = seen.last_where(byte => seen.count(other => other == byte) == most) else panic("seen")
    remaining = remaining.filter(row => row.bytes[place] == winner or row.bytes[place] == '~')
  }

  found = List.filled_by(40, place => readable_at(remaining, place))
  Row {
    text: found.map(bytes => bytes.first() else ' ').utf8_lossy(),
    copies: copies.size,
    used: remaining.size,
    lost: found.count(bytes => bytes.is_empty()),
  }
}
