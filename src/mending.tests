import ./broadcast { noisy, padded }
import ./plain_edition

fn mended(copies: [Text]) -> Mended {
  mend(packets.read(copies.flat_map(text => noisy(1, 1, text))).packets)
}

fn row(text: Str, copies: Int, used: Int, lost: Int) -> Mended {
  Mended { text: padded(text), copies, used, lost }
}

test "copies fill each other's gaps, and a place that none has is lost" {
  expect mended(["R~in", "~~in", "~ai~"]) == row("Rain", 3, 3, 0)
  expect mended(["~k", "~k"]) == row(" k", 2, 2, 1)
  expect mended(["~".repeat(40)]) == row("", 1, 1, 40)
}

test "a copy that drops out gives nothing to the text, even where it had won" {
  expect mended(["~~in", "Snow", "~ai~", "~ain"]) == row(" ain", 4, 3, 1)
}

test "a space or a control code that was sent counts, and they're the same" {
  expect mended(["a b", "a\u{7}b", "axb"]) == row("a b", 3, 2, 0)
  expect mended(["a~b", "a~b", "axb"]) == row("axb", 3, 3, 0)
}

test "a tie goes to the latest copy that remains and has one of the tied characters" {
  expect mended(["1-0", "1-1"]) == row("1-1", 2, 1, 0)
  expect mended(["a", "b", "b", "a", "c", "~"]) == row("a", 6, 3, 0)
  expect mended(["aab", "aba", "baa"]) == row("aba", 3, 1, 0)
}

test "the last place counts like any other" {
  (first, second) = ("x".repeat(39) + "1", "x".repeat(39) + "2")
  expect mended([first, first, second]) == row(first, 3, 2, 0)
}

// With so few characters, generated copies often agree, and often tie.
table Cell | text: Str {
  a        | "a"
  b        | "b"
  space    | " "
  control  | "\u{7}"
  damaged  | "~"
}

test "it agrees with the plain model" (cells: List<(Cell, Cell, Cell)>) {
  copies = cells.map(((first, second, last)) => "{first.text}{second.text}".pad_end(39) + last.text)
  plain = plain_edition.mended(copies)
  expect mended(copies) == row(plain.text, plain.copies, plain.used, plain.lost)
}
