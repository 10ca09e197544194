import random
import ./broadcast { Script, capture_of, repeats, with_ghost }
import ./plain_edition

fn made(script: Script, from: Place = 1, to: Place = 4, min_showings: MinShowings = 1) -> Edition {
  edition_of(capture_of(script), Places { from, to }, min_showings)
}

// Each page as its magazine, its label and its sources.
fn outline(edition: Edition) -> List<Text> {
  edition.pages.map(page => "{page.magazine} '{page.label}' {page.sources}")
}

// Each row as its number, its text, and its copies, used and lost.
fn rows_of(page: Page) -> List<Text> {
  page.rows.map(row => {
    Mended { text, copies, used, lost } = row.mended
    "{row.number} '{text.trim_end()}' {copies} {used} {lost}"
  })
}

test "showings with one magazine and label make one page, unless the label is damaged" {
  edition = made(repeats)
  expect outline(edition) == ["1 'P101' [3]", "1 'P102' [2, 4, 6]", "2 'P101' [1]"]
  expect edition.unlabeled == 1
  expect rows_of(edition.pages[1]) == ["0 'P102 19:04' 3 1 0", "1 'Rain' 3 3 0"]
}

test "damage outside the label leaves no showing out" {
  edition = made(repeats, 1, 2)
  expect outline(edition) == ["1 'P1' [2, 3, 4, 5, 6]", "2 'P1' [1]"] and edition.unlabeled == 0
  expect rows_of(edition.pages[0])[1] == "1 ' ain' 5 2 1"
}

test "labels aren't trimmed, a control code in one is a space, and they're in ASCII order" {
  edition = made([(10, 0, "A"), (9, 0, "a"), (9, 0, "B"), (9, 0, " a"), (9, 0, "\u{7}a")], 1, 2)
  expect outline(edition) == ["9 ' a' [4, 5]", "9 'B ' [3]", "9 'a ' [2]", "10 'A ' [1]"]
}

test "a label may be the last place, or the whole header" {
  script: Script = [(1, 0, "x".repeat(39) + "1"), (1, 0, "x".repeat(39) + "~")]
  expect outline(made(script, 40, 40)) == ["1 '1' [1]"]
  expect outline(made(script, 1, 40)) == ["1 '{script[0].2}' [1]"]
}

test "each row is mended by itself, from the showings that have it" {
  [page] = made([
    (1, 0, "P100"),
    (1, 1, "a b"),
    (1, 2, "1-0"),
    (1, 3, "~k"),
    (1, 0, "P100"),
    (1, 1, "a\u{7}b"),
    (1, 2, "1-1"),
    (1, 3, "~k"),
    (1, 0, "P100"),
    (1, 1, "axb"),
  ]).pages else panic("one page")
  expect rows_of(page) == ["0 'P100' 3 3 0", "1 'a b' 3 2 0", "2 '1-1' 2 1 0", "3 ' k' 2 2 1"]
}

test "a page has the rows that half of its showings have, and a replaced copy counts" {
  [page] = made([
    (1, 0, "P100"),
    (1, 1, "old"),
    (1, 1, "n~w"),
    (1, 2, "aab"),
    (1, 3, "half"),
    (1, 9, "stray"),
    (1, 0, "P100"),
    (1, 2, "aba"),
    (1, 3, "half"),
    (1, 0, "P100"),
    (1, 1, "n~w"),
    (1, 2, "baa"),
    (1, 0, "P100"),
  ]).pages else panic("one page")
  expect rows_of(page) == ["0 'P100' 4 4 0", "1 'n w' 3 2 1", "2 'aba' 3 1 0", "3 'half' 2 2 0"]
}

test "one showing in three isn't half, however often it repeats the row" {
  edition = made([(1, 0, "P100"), (1, 1, "a"), (1, 1, "a"), (1, 0, "P100"), (1, 0, "P100")])
  expect rows_of(edition.pages[0]) == ["0 'P100' 3 3 0"]
}

test "showings of a label that's seen too seldom are unlabeled, and join no other page" {
  edition = made(with_ghost, min_showings: 2)
  expect outline(edition) == ["1 'P100' [1, 5]", "1 'P110' [2, 4, 7]"] and edition.unlabeled == 2
  expect rows_of(edition.pages[0]) == ["0 'P100' 2 2 0", "1 'News' 2 2 0"]
}

test "the pages that are kept are those of the whole edition with enough showings" (seed: u64) {
  var rng = random.new(seed)
  script = plain_edition.draw_script(edit rng)
  whole = made(script, 1, 1)
  for min_showings in [2, 3, 4, 5, 1_000_000] {
    edition = made(script, 1, 1, min_showings)
    expect edition.pages == whole.pages.filter(page => page.sources.size >= min_showings)
    expect edition.unlabeled + edition.pages.sum(page => page.sources.size)
      == script.count(sent => sent.1 == 0)
  }
}

expect made([]) == Edition { pages: [], unlabeled: 0 }

test "it agrees with the plain model" (seed: u64) {
  var rng = random.new(seed)
  script = plain_edition.draw_script(edit rng)
  from = 1 + rng.below(3)
  to = from + rng.below(2)
  min_showings = each(1, 2, 3)

  edition = made(script, from, to, min_showings)
  pages = edition.pages.map(page => {
    rows: List<(Int, plain_edition.Row)> = page.rows.map(row => {
      Mended { text, copies, used, lost } = row.mended
      (Int(row.number), plain_edition.Row { text, copies, used, lost })
    })

    plain_edition.Page { magazine: page.magazine, label: page.label, sources: page.sources, rows }
  })

  expect plain_edition.Edition { pages, unlabeled: edition.unlabeled }
    == plain_edition.edition(script, from, to, min_showings)
}
