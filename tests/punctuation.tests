// Outputs whose lines keep their indentation and their words.
import approvals { Ledger, Pattern, Replacement, Review }
import ./helpers {
  approved, id, only_group, output, replacement, replacements_between, review_of, run_on,
  tests_by_group,
}

const flat = "\{\n  a: 1\n}\n"
const flat_with_commas = "\{\n  a: 1,\n}\n"
const nested = "\{\n  a: \{\n    b: \{\n      c: 1\n    }\n  },\n  d: 2\n}\n"
const nested_with_commas = "\{\n  a: \{\n    b: \{\n      c: 1,\n    },\n  },\n  d: 2,\n}\n"

fn patterns(review: Review) -> List<Pattern> { review.groups.map(group => group.pattern) }

test "turning on trailing commas is one group" {
  review = review_of([("a", flat, flat_with_commas), ("b", nested, nested_with_commas)])
  expect patterns(review) == [:changed([replacement("", ",")])]
  expect tests_by_group(review) == [["a", "b"]]
}

test "turning off trailing commas is one group" {
  review = review_of([("a", flat_with_commas, flat), ("b", nested_with_commas, nested)])
  expect patterns(review) == [:changed([replacement(",", "")])]
  expect tests_by_group(review) == [["a", "b"]]
}

test "changing braces to square brackets is one group" {
  review = review_of([
    ("a", flat, "[\n  a: 1\n]\n"),
    (
      "b",
      "\{\n  a: [\n    \{\n      b: 1\n    }\n  ]\n}\n",
      "[\n  a: [\n    [\n      b: 1\n    ]\n  ]\n]\n",
    ),
  ])

  expect patterns(review) == [:changed([replacement("\{", "["), replacement("}", "]")])]
  expect tests_by_group(review) == [["a", "b"]]
}

test "removing commas doesn't move a value that's repeated" {
  before = "\{\n  \"email\": [\n    true\n  ],\n  \"items\": [\n    true,\n    null,\n    true\n"
    + "  ],\n  \"city\": 93.7,\n  \"count\": 460,\n  \"price\": 97.0,\n  \"level\": \"user\"\n}\n"
  review = review_of([("a", before, before.replace(",", ""))])
  expect patterns(review) == [:changed([replacement(",", "")])]
}

test "trailing commas on a new platform are one group, and leave the old platform alone" {
  ledger = Ledger.of([approved("a", "linux", flat), approved("b", "linux", nested)])
  run = run_on("mac", [output("a", flat_with_commas), output("b", nested_with_commas)])
  group = only_group(ledger, run)
  expect group.pattern == :ported(from: "linux", replacements: [replacement("", ",")])
  expect group.changes.keys() == [id("a"), id("b")]

  updated = ledger.accept(group)
  expect updated.expected(id("a"), "linux") == flat
  expect updated.expected(id("b"), "linux") == nested
  expect updated.expected(id("b"), "mac") == nested_with_commas
}

test "a changed value is kept out of the group of trailing commas" {
  review = review_of([
    ("a", flat, flat_with_commas),
    ("b", nested, nested_with_commas),
    ("c", nested, nested_with_commas.replace("d: 2,", "d: 3,")),
  ])

  expect tests_by_group(review) == [["a", "b"], ["c"]]
}

test "lines that moved up are not compared by position" {
  review = review_of([("a", "a\nb\nc\n", "b\nc\nd\n")])
  expect patterns(review) == [:changed([replacement("", "d\n"), replacement("a\n", "")])]
}

test "a field that's added is one group, whatever it comes after" {
  review = review_of([
    ("a", flat, "\{\n  a: 1,\n  v: 2\n}\n"),
    ("b", "\{\n  a: \{\n    b: 1\n  }\n}\n", "\{\n  a: \{\n    b: 1\n  },\n  v: 2\n}\n"),
  ])

  expect patterns(review) == [:changed([replacement("", ",\n  v: 2")])]
  expect tests_by_group(review) == [["a", "b"]]
}

// There are few of everything, so that a changed line often looks like one of its neighbors.
type Depth = Int where 0 <= it <= 3

table Word | text: Str {
  nothing  | ""
  latin    | "a"
  accented | "e\u{301}"
}

table Mark | text: Str {
  comma    | ","
  brace    | "}"
  call_end | ");"
  wide     | "，"
  check    | "✔\u{fe0f}"
}

table Ending | text: Str {
  line_feed  | "\n"
  crlf       | "\r\n"
}

data Line { depth: Depth, word: Word, mark: Mark? }

fn Line.text(self) -> Text { "  ".repeat(@depth) + @word.text + (@mark?.text else "") }

// Returns a text without and with a mark at the ends of the chosen lines, and of a first one.
fn unmarked_and_marked(lines: [(Line, Bool)], mark: Mark, ending: Ending) -> (Text, Text) {
  var unmarked = "first", marked = "first" + mark.text
  for (line, is_chosen) in lines {
    unmarked.add(ending.text + line.text())
    marked.add(ending.text + line.text() + if is_chosen { mark.text } else { "" })
  }

  (unmarked, marked)
}

test "a mark that's added to or removed from the ends of lines is the only replacement" (
  lines: List<(Line, Bool)>,
  mark: Mark,
  ending: Ending,
) {
  (unmarked, marked) = unmarked_and_marked(lines, mark, ending)
  for (before, after, made) in [
    (unmarked, marked, replacement("", mark.text)),
    (marked, unmarked, replacement(mark.text, "")),
  ] {
    ledger = Ledger.of([approved("a", "linux", before)])
    expect only_group(ledger, run_on("linux", [output("a", after)])).pattern == :changed([made])
    expect only_group(ledger, run_on("mac", [output("a", after)])).pattern
      == :ported(from: "linux", replacements: [made])
  }
}

test "a mark on some of several equal lines is the only replacement" {
  review = review_of([("a", "first\r\né\r\né\r\né", "first,\r\né,\r\né\r\né,")])
  expect patterns(review) == [:changed([replacement("", ",")])]
}

test "a mark is found before any line ending, but a comma inside a number isn't one" {
  review = review_of([("a", "x\r\ny\nz", "x;\r\ny;\nz;"), ("b", "1,000\n", "1000\n")])
  expect patterns(review)
    == [:changed([replacement("", ";")]), :changed([replacement("1,000", "1000")])]
}

test "a mark may be all that a last line has" {
  review = review_of([("a", flat, flat_with_commas + ","), ("b", nested, nested_with_commas + ",")])
  expect patterns(review) == [:changed([replacement("", ",")])]
  expect patterns(review_of([("b", nested_with_commas + ",", nested)]))
    == [:changed([replacement(",", "")])]
}

test "a mark that starts with a space may be all that a line has" {
  review = review_of([
    ("a", "x\n", "x ;\n"),
    ("b", "x\n\n\ny\n", "x\n ;\n\ny ;\n"),
    ("c", "\n\n", " ;\n\n ;"),
  ])
  expect patterns(review) == [:changed([replacement("", " ;")])]
}

test "a comma after an end-of-verse sign is in the group of trailing commas" {
  review = review_of([("a", "x\n", "x,\n"), ("b", "آية \u{6dd}\n", "آية \u{6dd},\n")])
  expect patterns(review) == [:changed([replacement("", ",")])]
}

test "a mark that clings to the end of a word is one group, whatever the words are" {
  review = review_of([("a", "one\u{200c}\n", "one\n"), ("b", "two\u{200c}\n", "two\n")])
  expect patterns(review) == [:changed([replacement("\u{200c}", "")])]
}

test "a space after a carriage return is the same mark, and the carriage return is none" {
  gains_return: (Str, Str, Str) = ("c", "done\n", "done\r\n")
  trimmed = review_of([("a", "done \n", "done\n"), ("b", "50%\r \n", "50%\r\n"), gains_return])
  expect tests_by_group(trimmed) == [["a", "b"], ["c"]]
  expect patterns(trimmed)
    == [:changed([replacement(" ", "")]), :changed([replacement("\n", "\r\n")])]

  padded = review_of([("a", "done\n", "done \n"), ("b", "50%\r\n", "50%\r \n"), gains_return])
  expect tests_by_group(padded) == [["a", "b"], ["c"]]
  expect patterns(padded)[0] == :changed([replacement("", " ")])
}

test "any mark on any of three short lines is the only replacement" {
  mark = each(",", "'", "},", "...", " ", "\t", " \\", " //", "。")
  ending = each("\n", "\r\n")
  starts: List<Text> = ["", "  ", "1", "  }", "1\r", mark]
  for picks in 0..starts.size.pow(3) {
    lines = List.filled_by(3, at => starts[picks / starts.size.pow(at) % starts.size])
    unmarked = lines.join(ending)
    for chosen in 1..8 {
      marked = List.filled_by(3, at => lines[at] + mark.repeat((chosen >> at) & 1)).join(ending)
      expect replacements_between(unmarked, marked) == [replacement("", mark)]
      expect replacements_between(marked, unmarked) == [replacement(mark, "")]
    }
  }
}

// Punctuation of each kind that Unicode may join to a neighbor, and two that stand alone.
table Clinging | text: Str {
  comma        | ","
  space        | " "
  verse_end    | "\u{6dd}"
  joiner       | "\u{200d}"
  emoji        | "👍"
  skin_tone    | "\u{1f3fd}"
  half_a_flag  | "\u{1f1fa}"
}

fn spelled(parts: [Clinging]) -> Text { parts.map(part => part.text).join("") }

test "a mark is the only replacement, whatever it could cling to" (
  lines: List<(Word, List<Clinging>, Bool, Bool)>,
  first: Clinging,
  rest: List<Clinging>,
  ending: Ending,
) {
  mark = first.text + spelled(rest)
  var unmarked = "first", marked = "first" + mark
  for (word, tail, has_return, is_chosen) in lines {
    line = ending.text + word.text + spelled(tail) + if has_return { "\r" } else { "" }
    unmarked.add(line)
    marked.add(if is_chosen { line + mark } else { line })
  }

  expect replacements_between(unmarked, marked) == [replacement("", mark)]
  expect replacements_between(marked, unmarked) == [replacement(mark, "")]
}

test "a mark that clings is one group, at the end of a line or inside one" {
  (was, now) = each(("✔", "✔\u{fe0f}"), ("👍", "👍\u{1f3fd}"), ("a\u{200c}", "a"))
  review = review_of([("a", "x {was}\n", "x {now}\n"), ("b", "{was} y\n", "{now} y\n")])
  expect tests_by_group(review) == [["a", "b"]]
}

test "an accent that a word gains is a change to that word" {
  expect replacements_between("cafe\n", "cafe\u{301}\n") == [replacement("cafe", "cafe\u{301}")]
}

test "an empty line that moves past a brace isn't taken for a mark" {
  review = review_of([("a", "x\n\n  }\n", "x\n  }\n\n"), ("b", "y\n\n    }\n", "y\n    }\n\n")])
  expect tests_by_group(review) == [["a", "b"]]
}

test "a last line may gain or lose its ending as the punctuation changes" {
  expect patterns(review_of([("b", nested.trim(), nested_with_commas)]))
    == [:changed([replacement("", "\n"), replacement("", ",")])]
  expect patterns(review_of([("b", nested, nested_with_commas.trim())]))
    == [:changed([replacement("", ","), replacement("\n", "")])]
}

type FurtherChange = word | indentation | other_mark | line_ending | new_line | lost_line

test "an output with a further change is kept out of a mark's group" (
  above: List<(Line, Bool)>,
  below: List<(Line, Bool)>,
  mark: Mark,
  further: FurtherChange,
) {
  (top, marked_top) = unmarked_and_marked(above, mark, :line_feed)
  (bottom, marked_bottom) = unmarked_and_marked(below, mark, :line_feed)
  middle = match further {
    :word => "  x: 2\n"
    :indentation => "    x: 1\n"
    :other_mark => "  x= 1\n"
    :line_ending => "  x: 1\r\n"
    :new_line => "  x: 1\n\n"
    :lost_line => ""
  }

  before = "{top}\n  x: 1\n{bottom}"
  review = review_of([
    ("a", "x", "x" + mark.text),
    ("b", before, "{marked_top}\n  x: 1\n{marked_bottom}"),
    ("c", before, "{marked_top}\n{middle}{marked_bottom}"),
  ])

  expect tests_by_group(review) == [["a", "b"], ["c"]]
}

// The marks on either side of a line's word, and what ends the line.
data Punctuation { left: Mark?, right: Mark?, ending: Ending }

fn Punctuation.around(self, depth: Depth, word: Word, indent: Str) -> Text {
  indent.repeat(depth) + (@left?.text else "") + word.text + (@right?.text else "") + @ending.text
}

test "new punctuation makes just the replacements that each line makes alone" (
  lines: List<(Depth, Word, Punctuation, Punctuation)>,
) {
  indent = each("", "  ", "\t")
  var before = "", after = "", made = Set<Replacement>()
  for (depth, word, was, now) in lines {
    old_line = was.around(depth, word, indent)
    new_line = now.around(depth, word, indent)
    before.add(old_line)
    after.add(new_line)
    made.extend(replacements_between(old_line, new_line))
  }

  expect replacements_between(before, after) == made.into_list().sorted()
}

test "lines that moved up are an insertion and a deletion, if their words or indentation differ" {
  lines = each(
    "а|б|в|г",
    "春|夏|秋|冬",
    "١|٢|٣|٤",
    "क|कि|की|कु",
    "_|__|___|____",
    "abc|a.bc|ab.c|a.b.c",
    "}|\t]|\t\t)|\t\t\t>",
    "| }| }]| }])",
  )
    .split('|')
    .map(line => line + "\n")

  expect replacements_between(lines[..3].join(""), lines[1..].join(""))
    == [replacement("", lines[3]), replacement(lines[0], "")]
}
