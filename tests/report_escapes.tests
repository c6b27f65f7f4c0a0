// How a report shows characters that can't be seen, or that a terminal would obey.
import approvals { Ledger, Replacement, Review }
import ./helpers { approved, only_group, output, report_of_new, review_of, rewrite_named, run_on }
import ./report_reader { Piece, as_seen, replacements_in }

test "a change of line endings can be seen" {
  report = review_of([("a", "x\n", "x\r\n")]).groups[0].report()
  expect report.contains(`"\n" with "\r\n"`) and report.contains(`+x\r`)
}

test "an escape sequence is shown and not obeyed" {
  expect review_of([("a", "x", "\u{1b}[2Kx")]).groups[0].report().contains(`+\u{1b}[2Kx`)
}

test "a zero-width space can't pass for part of a formatting change" {
  report = review_of([("a", "x: 1\n", "x =\u{200b} 1\n")]).groups[0].report()
  expect report.contains(`":" with " =\u{200b}"`) and report.contains(`+x =\u{200b} 1`)
}

test "a replacement's two sides don't look the same" {
  (before, after, shown) = each(
    ("1 000", "1\u{a0}000", `" " with "\u{a0}"`),
    ("text", "\u{feff}text", `"" with "\u{feff}"`),
    ("caf\u{e9}", "cafe\u{301}", `"café" with "cafe\u{301}"`),
  )

  expect review_of([("a", before, after)]).groups[0].report().contains(shown)
}

test "a blank Braille cell and a new text's trailing space can be seen" {
  run = run_on("linux", [
    output("chart", "a\u{2800}b\n"),
    output("pad", "x  \n"),
    output("plain", "x\n"),
  ])
  review = Review.of(Ledger.of([approved("chart", "linux", "a b\n")]), run)
  [chart, pad, plain] =
    review.groups.map(group => group.report()) else panic("expected three groups")
  expect chart.contains(`" " with "\u{2800}"`)
  expect chart.contains("\nIn chart:\n  @@ -1 +1 @@\n  -a b\n  +a\u{2800}b\n")
  expect pad.contains("\nIn pad, with escapes:\n  @@ -0,0 +1 @@\n  +x \\u\{20}\n")
  expect plain.contains("\nIn plain:\n  @@ -0,0 +1 @@\n  +x\n")
}

test "a trailing space is escaped only in a text that's new on every platform" {
  expect report_of_new("a\\ \n \nb ").contains([`+a\\\u{20}`, `+\u{20}`, `+b\u{20}`].join("\n  "))

  ledger = Ledger.of([approved("a", "linux", "\tx\n")])
  report = only_group(ledger, run_on(each("linux", "mac"), [output("a", "\tx \n")])).report()
  expect report.contains(`"" with " "`) and report.contains("+\\tx \n")
}

test "emoji and scripts that need joiners stay whole, except in a replacement" {
  text = each("❤\u{fe0f}\u{200d}🔥", "می\u{200c}روم")
  report = review_of([(text, "", text)]).groups[0].report()
  expect report.contains("In {text}:") and report.contains("+{text}")
  expect replacements_in(report) == [Replacement { removed: "", added: text }]
}

test "a new text with a tab doesn't look like one that spells the tab's escape" {
  expect report_of_new("\"a\tb\"\n") != report_of_new(`"a\tb"` + "\n")
}

test "an example that has escapes says so, and doubles its backslashes" {
  expect report_of_new("C:\\temp\n\tend") == """
    1 new
    In a, with escapes:
      @@ -0,0 +1,2 @@
      +C:\\\\temp
      +\\tend
      \\ No newline at end of file
    Snapshots:
      a
    """
}

test "a rewrite's name and its example are escaped like any others" {
  rewrite = rewrite_named("tab\u{1b}\u{200b}\n", " ", "\t")
  review = review_of([("a", "x y\n", "x\ty\n"), ("b", "x y\n", "x\tz\n")], [rewrite])
  [explained, other] = review.groups.map(group => group.report()) else panic("expected two groups")
  expect [explained, other].all(report => report.contains(`  tab\u{1b}\u{200b}\n altered 1`))
  expect explained.contains(`In a, by tab\u{1b}\u{200b}\n, with escapes:`)
  expect explained.contains(`+x\ty`)
}

test "no name or text puts a control character in a report" (
  name: Text,
  platform: Text,
  before: Text,
  after: Text,
) {
  ledger = Ledger.of([approved(name, platform, before)])
  review = Review.of(ledger, run_on(each(platform, platform + "2"), [output(name, after)]))
  shown = review.summary() + review.groups.map(group => group.report()).join("")
  expect shown.char_list().all(char => char == '\n' or not char.is_unsafe_to_print())
}

test "a report's replacements read back as exactly the group's" (
  lines: List<(List<Piece>, List<Piece>)>,
) {
  var before = "first: 1\n", after = "first: 2\n"
  for at, (was, now) in lines {
    before.add("line {at} " + was.map(piece => piece.text).join("") + "\n")
    after.add("line {at} " + now.map(piece => piece.text).join("") + "\n")
  }

  ledger = Ledger.of([approved("a", "linux", before)])
  group = only_group(ledger, run_on(each("linux", "mac"), [output("a", after)]))
  :changed(made) | :ported(_, made) = group.pattern else panic("expected replacements")
  expect replacements_in(group.report()) == made
}

test "no two new texts have the same report, though spaces at the ends of its lines aren't seen" {
  pieces = Piece.all.map(piece => piece.text) + [""]
  var texts_by_report = Map<Text, Text>()
  for first in pieces {
    for second in pieces {
      for third in pieces {
        text = first + second + third
        report = report_of_new(text)
        seen = report.lines().map(line => line.trim_end()).join("\n")
        expect texts_by_report.get_or_insert(seen, text) == text
      }
    }
  }
}

// Unicode's first two planes, and the one with tags and variation selectors.
fn common_chars() -> List<Char> {
  (
    List.filled_by(0x20000, code => code) + List.filled_by(0x1000, code => 0xe0000 + code)
  ).filter_map(code => Char.of(u32(code)))
}

test "any character can be read from a report's replacements" {
  for chars in common_chars().chunks(1000) {
    added = chars.map(char => "e{char}").join("")
    expect replacements_in(review_of([("a", "", added)]).groups[0].report())
      == [Replacement { removed: "", added }]
  }
}

test "a character that isn't drawn can be seen in a new text, a name or a platform" {
  unseen = common_chars().filter(char => char != ' ' and as_seen("{char}") is "" | " ")
  for chars in unseen.chunks(1000) {
    text = chars.map(char => "x{char}").join("")

    // An example keeps its blank Braille cells, so that charts stay readable.
    review = Review.of(Ledger.new(), run_on(text, [output(text, text.replace("\u{2800}", ""))]))
    shown = review.summary() + review.groups[0].report()
    expect as_seen(shown) == shown
  }
}
