// A slow, plain model of an edition. It's written from the rules in README.md, and calls nothing of
// the program's. A row is its text, with a ~ for each byte that fails its parity check.
import random
import ./broadcast { Script, padded }

pub data Row { text: Text, copies: Int, used: Int, lost: Int }

fn readable_at(rows: [Text], place: Int) -> List<u8> {
  rows.map(row => row.bytes[place]).filter(byte => byte != '~')
}

pub fn mended(copies: [Text]) -> Row {
  var remaining = copies.map(row => padded(row.replace("\u{7}", " ")))
  for place in 0..40 {
    seen = readable_at(remaining, place)
    most = seen.map(byte => seen.count(other => other == byte)).max() else continue
    winner = seen.last_where(byte => seen.count(other => other == byte) == most) else panic("seen")
    remaining = remaining.filter(row => row.bytes[place] == winner or row.bytes[place] == '~')
  }

  found = List.filled_by(40, place => readable_at(remaining, place))
  Row {
    text: found.map(bytes => bytes.first() else ' ').utf8_lossy(),
    copies: copies.size,
    used: remaining.size,
    lost: found.count(bytes => bytes.is_empty()),
  }
}

pub data Page { magazine: Int, label: Text, sources: List<Int>, rows: List<(Int, Row)> }
pub data Edition { pages: List<Page>, unlabeled: Int }

data Showing { number: Int, magazine: Int, label: Text, packets: Script }

fn showings_in(script: Script, from: Int, to: Int) -> List<Showing> {
  var showings = List<Showing>()
  for at, (magazine, row, text) in script {
    if row != 0 { continue }
    later = script[at + 1..].filter(each => each.0 == magazine)
    showings.push(Showing {
      number: showings.size + 1,
      magazine,
      label: padded(text.replace("\u{7}", " "))[from - 1..to],
      packets: [script[at]] + later[..later.find_where(each => each.1 == 0) else later.size],
    })
  }

  showings
}

pub fn edition(script: Script, from: Int, to: Int, min_showings: Int = 1) -> Edition {
  showings = showings_in(script, from, to)
  labeled = showings.filter(showing => {
    alike =
      showings.count(other => other.magazine == showing.magazine and other.label == showing.label)
    not showing.label.contains("~") and alike >= min_showings
  })

  var pages = List<Page>()
  for (magazine, label) in Set.of(labeled.map(each => (each.magazine, each.label)))
      .keys()
      .sorted() {
    own = labeled.filter(showing => showing.magazine == magazine and showing.label == label)
    var rows = List<(Int, Row)>()
    for number in 0..128 {
      having = own.count(showing => showing.packets.any(each => each.1 == number))
      copies = own.flat_map(showing => showing.packets).filter(each => each.1 == number)
      if having >= own.size - having { rows.push((number, mended(copies.map(each => each.2)))) }
    }

    pages.push(Page { magazine, label, sources: own.map(showing => showing.number), rows })
  }

  Edition { pages, unlabeled: showings.size - labeled.size }
}

// Draws a broadcast with so few magazines, rows and characters that they often meet. A generated
// list is usually too short to show a page three times.
pub fn draw_script(edit rng: random.Rng) -> Script {
  var script = List<(u8, u8, Text)>()
  for _ in 0..rng.below(60) {
    (magazine, row) = ([2, 2, 10][rng.below(3)], [0, 0, 1, 1, 2, 127][rng.below(6)])
    text = List.filled_by(3, _ => "aaaaaB \u{7}~~".bytes[rng.below(10)]).utf8_lossy()
    script.push((u8(magazine), u8(row), text))
  }

  script
}
