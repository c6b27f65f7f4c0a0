import random
import /tests/helpers { replacement }

expect between("same\n", "same\n").is_empty()
expect between("", "text") == [replacement("", "text")]
expect between("text", "text\n") == [replacement("", "\n")]
expect between("a\nb\n", "a\nnew\nb\n") == [replacement("", "new\n")]
expect between("a\nb\n", "a\r\nb\r\n") == [replacement("\n", "\r\n")]
expect between("total 100", "total 101") == [replacement("100", "101")]

test "a replacement is listed once, wherever and however often it's made" {
  quotes: List<Replacement> = [replacement(`"`, "'")]
  expect between(`say "hi"`, "say 'hi'") == quotes
  expect between("a: \"x\", b: \"y\"\nc\nd: \"z\"\n", "a: 'x', b: 'y'\nc\nd: 'z'\n") == quotes
}

test "a change of indentation is only that" {
  before = "a \{\n  b \{\n    c \{\n      d\n    }\n  }\n}\n"
  expect between(before, before.replace("  ", "    "))
    .all(made => { made.removed.is_empty() and made.added.is_blank() })
}

test "a field that's added after a closing brace is one insertion" {
  before = "\{\n  a: \{\n    b: 1\n  }\n}\n"
  after = "\{\n  a: \{\n    b: 1\n  },\n  v: 2\n}\n"
  expect between(before, after) == [replacement("", ",\n  v: 2")]
}

test "a long text with a change on every line has one replacement" {
  before = List.filled_by(3000, n => "row: {n % 7}, {n % 3}\n").join("")
  expect between(before, before.replace(":", " =")) == [replacement(":", " =")]
}

// Whether `before` can be made into `after` by keeping bytes and making the listed replacements.
// It tries every way, and knows nothing of lines or words.
fn can_become(before: [u8], after: [u8], allowed: [Replacement]) -> Bool {
  var reached = Set.of([(0, 0)]), next = 0
  while next < reached.size {
    (i, j) = reached.key_at(next)
    next += 1
    if i < before.size and j < after.size and before[i] == after[j] { reached.add((i + 1, j + 1)) }
    for made in allowed {
      if before[i..].starts_with(made.removed) and after[j..].starts_with(made.added) {
        reached.add((i + made.removed.size, j + made.added.size))
      }
    }
  }

  reached.has((before.size, after.size))
}

expect not can_become("a: 1", "a = 2", [replacement(":", " =")])

fn expect_nothing_hidden(before: Str, after: Str) {
  found = between(before, after)
  expect found.is_empty() == (before == after)
  expect can_become(before, after, found)
}

test "no difference between two texts is left out" (before: Text, after: Text) {
  expect_nothing_hidden(before, after)
}

// With so few pieces, two texts usually have lines and words in common.
table Piece | text: Str {
  word      | "a"
  other     | "é"
  accent    | "\u{301}"
  mark      | ":"
  space     | " "
  line_feed | "\n"
  crlf      | "\r\n"
}

test "no difference between two similar texts is left out" (
  pieces: List<(Piece, Piece?)>,
  tail: List<Piece>,
) {
  before = pieces.map(((piece, _)) => piece.text).join("")
  after = pieces.map(((piece, swapped)) => (swapped else piece).text).join("")
  longer = after + tail.map(piece => piece.text).join("")
  expect_nothing_hidden(before, longer)
  expect_nothing_hidden(longer, before)
}

// A wrong answer from the diff library would panic, so these try it where it does unusual things.

test "characters that join their neighbors are compared like any others" {
  joiners = [
    "\u{301}",
    "\u{200d}",
    "\u{fe0f}",
    "\u{600}",
    "\u{94d}",
    "👍",
    "\u{1f1fa}",
    "\r",
    "\n",
    "春",
    "a",
    " ",
  ]
  for left in joiners {
    for right in joiners {
      for middle in joiners {
        expect_nothing_hidden(left + right, left + middle + right)
        expect_nothing_hidden(left + middle + right, middle + right + left)
      }
    }
  }
}

test "texts with too many changes for a shortest diff are still compared" (seed: u8) {
  separator = each(" ", "\n")
  var rng = random.new(seed)
  before = List.filled_by(700, _ => "w{rng.below(300)}").join(separator)
  after = List.filled_by(800, _ => "w{rng.below(300)}").join(separator)
  found = between(before, after)
  expect not found.is_empty()
  expect found.all(made => before.contains(made.removed) and after.contains(made.added))
}
