import approvals { Ledger, Output, Replacement, Review, Rewrites, Run, Snapshot, SnapshotId }
import unicode
import ./helpers {
  approved, euro, id, only_group, output, review_of, rewrite_named, run_on, thousands,
}

fn report_of_new(text: Str) -> Text {
  only_group(Ledger.new(), run_on("linux", [output("a", text)])).report()
}

test "the summary counts every status" {
  review = review_of([("a", "1", "1"), ("b", "1", "2"), ("c", "1", "3")])
  expect review.summary() == "linux: 1 matching, 0 new, 2 changed, 0 obsolete, 0 unchecked"
}

test "a group's report has its replacements, an example and its snapshots" {
  review = review_of([("a", "# a\nx: 1\n", "# a\nx = 1\n"), ("b", "y: 2\n", "y = 2\n")])
  expect review.groups[0].report() == """
    2 changed, by replacing:
      ":" with " ="
    In a:
      @@ -1,2 +1,2 @@
       # a
      -x: 1
      +x = 1
    Snapshots:
      a
      b
    """
}

test "new, ported and obsolete groups say what they are" {
  ledger = Ledger.of([
    approved("gone", "windows", "text"),
    approved("path", "linux", "a/b\n"),
    approved("same", "linux", "text"),
  ])

  review = Review.of(ledger, Run {
    platform: "windows",
    outputs: [
      output("empty", ""),
      output("new", "hi\n"),
      output("path", "a\\b\n"),
      output("same", "text"),
    ],
    finished: ["empty", "gone", "new", "path", "same"],
  })

  expect review.groups.map(group => group.report()) == [
    "1 new\nThe text of empty is empty.\nSnapshots:\n  empty",
    "1 obsolete\nSnapshots:\n  gone",
    "1 new\nIn new:\n  @@ -0,0 +1 @@\n  +hi\nSnapshots:\n  new",
    """
      1 new, as on linux but replacing:
        "/" with "\\\\"
      In path:
        @@ -1 +1 @@
        -a/b
        +a\\b
      Snapshots:
        path
      """,
    "1 new, the same as on linux\nSnapshots:\n  same",
  ]
}

test "a ported example starts from the other platform's text, whichever snapshot is shown" {
  ledger = Ledger.of([approved("a", "linux", "src/a\n"), approved("b", "linux", "doc/b\n")])
  group = only_group(ledger, run_on("windows", [output("a", "src:a\n"), output("b", "doc:b\n")]))
  expect group.report().contains("In a:\n  @@ -1 +1 @@\n  -src/a\n  +src:a\n")
  expect group.without([id("a")]).report().contains("In b:\n  @@ -1 +1 @@\n  -doc/b\n  +doc:b\n")
  expect group.without([id("a")]) == only_group(ledger, run_on("windows", [output("b", "doc:b\n")]))
}

test "an explained group's report counts and shows each rewrite, whatever is left out" {
  group = review_of(
    [("a", "1300\n", "1,300\n"), ("b", "$5\n", "€5\n"), ("c", "$1200\n", "€1,200\n")],
    [thousands(), euro()],
  ).groups[0]

  expect group.report() == """
    3 changed, explained by rewriting:
      thousands altered 2
      euro altered 2
    In a, by thousands:
      @@ -1 +1 @@
      -1300
      +1,300
    In b, by euro:
      @@ -1 +1 @@
      -$5
      +€5
    Snapshots:
      a
      b
      c
    """

  expect group.without([id("a")]).report() == """
    2 changed, explained by rewriting:
      thousands altered 1
      euro altered 2
    In c, by thousands:
      @@ -1 +1 @@
      -$1200
      +$1,200
    In b, by euro:
      @@ -1 +1 @@
      -$5
      +€5
    Snapshots:
      b
      c
    """

  expect not group.without([id("a"), id("c")]).report().contains("thousands")
  expect group.without([id("a"), id("b")])
    .report()
    .contains("In c, by euro:\n  @@ -1 +1 @@\n  -$1,200\n  +€1,200\n")
  expect group.without([id("a"), id("b"), id("c")]).report()
    == "0 changed, explained by rewriting:\nSnapshots:"
}

test "any other rewritten group's report counts the rewrites, and shows only what remains" {
  group = review_of(
    [("a", "$1200\nred\n", "€1,200\nblue\n"), ("b", "red 3400\n", "blue 3,400\n")],
    [rewrite_named("unused", "?", "!"), thousands(), euro()],
  ).groups[0]

  expect group.report() == """
    2 changed, by rewriting, and then replacing:
      "red" with "blue"
    Rewrites:
      thousands altered 2
      euro altered 1
    In a:
      @@ -1,2 +1,2 @@
       €1,200
      -red
      +blue
    Snapshots:
      a
      b
    """

  expect group.without([id("a")])
    .report()
    .contains("Rewrites:\n  thousands altered 1\nIn b:\n  @@ -1 +1 @@\n  -red 3,400\n")
}

test "a rewritten ported group's report names the platform too" {
  ledger = Ledger.of([approved("a", "mac", "1200\n"), approved("b", "mac", "3400 M\n")])
  run = run_on("linux", [output("a", "1,200\n"), output("b", "3,400 L\n")])
  review = Review.of(ledger, run, Rewrites.of([thousands()]))
  expect review.groups.map(group => group.report()) == [
    """
      1 new, as on mac but explained by rewriting:
        thousands altered 1
      In a, by thousands:
        @@ -1 +1 @@
        -1200
        +1,200
      Snapshots:
        a
      """,
    """
      1 new, as on mac but rewriting, and then replacing:
        "M" with "L"
      Rewrites:
        thousands altered 1
      In b:
        @@ -1 +1 @@
        -3,400 M
        +3,400 L
      Snapshots:
        b
      """,
  ]
}

test "a rewrite counts even if a later one undoes it" {
  rewrites = [rewrite_named("there", "x", "y"), rewrite_named("back", "y", "x"), euro()]
  report = review_of([("a", "x $\n", "x €\n")], rewrites).groups[0].report()
  expect report.contains("\n  there altered 1\n  back altered 1\n  euro altered 1\n")
  expect report.contains("In a, by back:\n  @@ -1 +1 @@\n  -y $\n  +x $\n")
}

test "a rewrite's name and its example are escaped like any others" {
  rewrite = rewrite_named("tab\u{1b}\u{200b}\n", " ", "\t")
  review = review_of([("a", "x y\n", "x\ty\n"), ("b", "x y\n", "x\tz\n")], [rewrite])
  [explained, other] = review.groups.map(group => group.report()) else panic("expected two groups")
  expect [explained, other].all(report => report.contains(`  tab\u{1b}\u{200b}\n altered 1`))
  expect explained.contains(`In a, by tab\u{1b}\u{200b}\n, with escapes:`)
  expect explained.contains(`+x\ty`)
}

test "a change of line endings can be seen" {
  report = review_of([("a", "x\n", "x\r\n")]).groups[0].report()
  expect report.contains(`"\n" with "\r\n"`) and report.contains(`+x\r`)
}

test "an escape sequence is shown and not obeyed" {
  expect review_of([("a", "x", "\u{1b}[2Kx")]).groups[0].report().contains(`+\u{1b}[2Kx`)
}

test "a zero-width space can't pass for part of a formatting change" {
  report = review_of([("a", "x: 1\n", "x =\u{200b} 1\n")]).groups[0].report()
  expect report.contains(`":" with " =\u{200b}"`) and report.contains(`+x =\u{200b} 1`)
}

test "a replacement's two sides don't look the same" {
  (before, after, shown) = each(
    ("1 000", "1\u{a0}000", `" " with "\u{a0}"`),
    ("text", "\u{feff}text", `"" with "\u{feff}"`),
    ("caf\u{e9}", "cafe\u{301}", `"café" with "cafe\u{301}"`),
  )

  expect review_of([("a", before, after)]).groups[0].report().contains(shown)
}

test "a blank Braille cell and a new text's trailing space can be seen" {
  run = run_on("linux", [
    output("chart", "a\u{2800}b\n"),
    output("pad", "x  \n"),
    output("plain", "x\n"),
  ])
  review = Review.of(Ledger.of([approved("chart", "linux", "a b\n")]), run)
  [chart, pad, plain] =
    review.groups.map(group => group.report()) else panic("expected three groups")
  expect chart.contains(`" " with "\u{2800}"`)
  expect chart.contains("\nIn chart:\n  @@ -1 +1 @@\n  -a b\n  +a\u{2800}b\n")
  expect pad.contains("\nIn pad, with escapes:\n  @@ -0,0 +1 @@\n  +x \\u\{20}\n")
  expect plain.contains("\nIn plain:\n  @@ -0,0 +1 @@\n  +x\n")
}

test "a trailing space is escaped only in a text that's new on every platform" {
  expect report_of_new("a\\ \n \nb ").contains([`+a\\\u{20}`, `+\u{20}`, `+b\u{20}`].join("\n  "))

  ledger = Ledger.of([approved("a", "linux", "\tx\n")])
  report = only_group(ledger, run_on(each("linux", "mac"), [output("a", "\tx \n")])).report()
  expect report.contains(`"" with " "`) and report.contains("+\\tx \n")
}

test "emoji and scripts that need joiners stay whole, except in a replacement" {
  text = each("❤\u{fe0f}\u{200d}🔥", "می\u{200c}روم")
  report = review_of([(text, "", text)]).groups[0].report()
  expect report.contains("In {text}:") and report.contains("+{text}")
  expect replacements_in(report) == [Replacement { removed: "", added: text }]
}

test "a new text with a tab doesn't look like one that spells the tab's escape" {
  expect report_of_new("\"a\tb\"\n") != report_of_new(`"a\tb"` + "\n")
}

test "an example that has escapes says so, and doubles its backslashes" {
  expect report_of_new("C:\\temp\n\tend") == """
    1 new
    In a, with escapes:
      @@ -0,0 +1,2 @@
      +C:\\\\temp
      +\\tend
      \\ No newline at end of file
    Snapshots:
      a
    """
}

test "no name or text puts a control character in a report" (
  name: Text,
  platform: Text,
  before: Text,
  after: Text,
) {
  ledger = Ledger.of([approved(name, platform, before)])
  review = Review.of(ledger, run_on(each(platform, platform + "2"), [output(name, after)]))
  shown = review.summary() + review.groups.map(group => group.report()).join("")
  expect shown.char_list().all(char => char == '\n' or not char.is_unsafe_to_print())
}

test "a group with everything left out still has a report" {
  group = only_group(Ledger.new(), run_on("linux", [output("a", "text")]))
  expect group.without([id("a")]).report() == "0 new\nSnapshots:"
}

// These are the pieces that a report's quoting could mix up.
table Piece | text: Str {
  letter    | "n"
  backslash | `\`
  quote     | `"`
  line_feed | "\n"
  carriage  | "\r"
  tab       | "\t"
  escape    | "\u{1b}"
  spelled   | `u{1b}`
  separator | `" with "`
  space     | " "
  no_break  | "\u{a0}"
  joiner    | "\u{200d}"
  accent    | "\u{301}"
  emoji     | "👍"
}

// What a screen makes of a report. Some characters aren't drawn, spaces and blank Braille cells
// look alike, and so do the ways of spelling an accented letter.
fn as_seen(report: Str) -> Text {
  var drawn = ""
  for char in report.chars {
    if unicode.is_default_ignorable(char) { continue }
    match unicode.category(char) {
      :space_separator => drawn.add(" ")
      :other_symbol if char == '\u{2800}' => drawn.add(" ")
      :format | :private_use | :unassigned => {}
      else => drawn.push_char(char)
    }
  }

  unicode.nfc(drawn)
}

// Reads one character or escape, as a person would, and moves past it.
fn read_char(edit rest: Str) -> Char {
  if rest.strip_prefix(`\u{`) is some(escape) and escape.cut('}') is (digits, some(after)) {
    rest = after
    return Char.of(u32(digits.parse_digits(16) else panic("expected hex")))
      else panic("no such code")
  }

  escapes: List<(Str, Char)> = [(`\\`, '\\'), (`\"`, '"'), (`\n`, '\n'), (`\r`, '\r'), (`\t`, '\t')]
  if escapes.first_where(((written, _)) => rest.starts_with(written)) is some((_, meant)) {
    rest = rest[2..]
    return meant
  }

  (char, size) = rest.bytes.decode_char(0) else panic("expected more text")
  rest = rest[size..]
  char
}

// Reads the quoted text that `rest` starts with, and moves past it.
fn read_quoted(edit rest: Str) -> Text {
  rest = rest.strip_prefix(`"`) else panic("expected a quote")
  var text = ""
  while not rest.starts_with(`"`) { text.push_char(read_char(edit rest)) }
  rest = rest[1..]
  text
}

fn replacements_in(report: Str) -> List<Replacement> {
  var listed = List<Replacement>()
  seen = as_seen(report)
  for line in seen.lines()[1..] {
    var rest = line.strip_prefix("  ") else break
    removed = read_quoted(edit rest)
    rest = rest.strip_prefix(" with ") else panic("expected two texts")
    listed.push(Replacement { removed, added: read_quoted(edit rest) })
    expect rest.is_empty()
  }

  listed
}

test "a report's replacements read back as exactly the group's" (
  lines: List<(List<Piece>, List<Piece>)>,
) {
  var before = "first: 1\n", after = "first: 2\n"
  for at, (was, now) in lines {
    before.add("line {at} " + was.map(piece => piece.text).join("") + "\n")
    after.add("line {at} " + now.map(piece => piece.text).join("") + "\n")
  }

  ledger = Ledger.of([approved("a", "linux", before)])
  group = only_group(ledger, run_on(each("linux", "mac"), [output("a", after)]))
  :changed(made) | :ported(_, made) = group.pattern else panic("expected replacements")
  expect replacements_in(group.report()) == made
}

test "no two new texts have the same report, though spaces at the ends of its lines aren't seen" {
  pieces = Piece.all.map(piece => piece.text) + [""]
  var texts_by_report = Map<Text, Text>()
  for first in pieces {
    for second in pieces {
      for third in pieces {
        text = first + second + third
        report = report_of_new(text)
        seen = report.lines().map(line => line.trim_end()).join("\n")
        expect texts_by_report.get_or_insert(seen, text) == text
      }
    }
  }
}

// Unicode's first two planes, and the one with tags and variation selectors.
fn common_chars() -> List<Char> {
  (
    List.filled_by(0x20000, code => code) + List.filled_by(0x1000, code => 0xe0000 + code)
  ).filter_map(code => Char.of(u32(code)))
}

test "any character can be read from a report's replacements" {
  for chars in common_chars().chunks(1000) {
    added = chars.map(char => "e{char}").join("")
    expect replacements_in(review_of([("a", "", added)]).groups[0].report())
      == [Replacement { removed: "", added }]
  }
}

test "a character that isn't drawn can be seen in a new text, a name or a platform" {
  unseen = common_chars().filter(char => char != ' ' and as_seen("{char}") is "" | " ")
  for chars in unseen.chunks(1000) {
    text = chars.map(char => "x{char}").join("")

    // An example keeps its blank Braille cells, so that charts stay readable.
    review = Review.of(Ledger.new(), run_on(text, [output(text, text.replace("\u{2800}", ""))]))
    shown = review.summary() + review.groups[0].report()
    expect as_seen(shown) == shown
  }
}

test "a long report leaves out no replacement and no snapshot" {
  before = List.filled_by(300, n => "{n}: old{n}\n").join("")
  ids = List.filled_by(300, n => id("page", n.zero_pad(3)))
  ledger = Ledger.of(ids.map(page => Snapshot { id: page, platform: "linux", text: before }))
  outputs = ids.map(page => Output { id: page, text: before.replace("old", "new") })

  report = only_group(ledger, run_on("linux", outputs)).report()
  expect Set.of(replacements_in(report))
    == Set.of(List.filled_by(300, n => Replacement { removed: "old{n}", added: "new{n}" }))
  expect report.ends_with("\nSnapshots:" + ids.map(page => "\n  page / {page.name}").join(""))
}

test "a long new text is shown in full" {
  lines = List.filled_by(3000, n => "line {n}") + ["wide ".repeat(3000)]
  shown = lines.map(line => "  +{line}\n").join("").replace(" \n", `\u{20}` + "\n")
  expect report_of_new(lines.join("\n") + "\n")
    == "1 new\nIn a, with escapes:\n  @@ -0,0 +1,3001 @@\n{shown}Snapshots:\n  a"
}

// The report of new snapshots that all have one text, and whose tests all finish or all don't.
fn report_of_ids(ids: [SnapshotId], has_finished: Bool = true) -> Text {
  run = run_on("linux", ids.map(member => Output { id: member, text: "x\n" }))
  only_group(Ledger.new(), if has_finished { run } else { Run { ..run, finished: [] } }).report()
}

test "a test with a slash in its name isn't listed like another test's snapshot" {
  expect report_of_ids([id("a / b"), id("a", "b"), id("ui/login", "first page")]) == """
    3 new
    In a / b:
      @@ -0,0 +1 @@
      +x
    Snapshots:
      a / b
      "a / b"
      ui/login / first page
    """
}

test "a name that could be mistaken is quoted, wherever it's shown" {
  (name, shown) = each(
    ("a / b", `"a / b"`),
    ("a ", `"a "`),
    (`"a"`, `"\"a\""`),
    ("a\tb", `"a\tb"`),
    (`a\tb`, `"a\\tb"`),
    ("a\u{2800}b", `"a\u{2800}b"`),
    ("cafe\u{301}", `"cafe\u{301}"`),
    ("a (test didn't finish)", `"a (test didn't finish)"`),
    ("a, with escapes", `"a, with escapes"`),
    ("a, by euro", `"a, by euro"`),
  )

  expect report_of_ids([id(name, "b")]).contains("\nIn {shown} / b:\n")
  expect report_of_ids([id("b", name)]).ends_with("\n  b / {shown}")
  expect review_of([(name, "$", "€")], [euro()]).groups[0].report().contains("In {shown}, by euro:")
  expect only_group(Ledger.new(), run_on("linux", [output(name, "")])).report()
    == "1 new\nThe text of {shown} is empty.\nSnapshots:\n  {shown}"
}

test "an ordinary name isn't quoted" {
  name = each("ui/login", "GET /a/", "/", `ui\login`, `says "hi"`, "a, b (2)", "café", "а", "春")
  expect report_of_ids([id(name, name)]).ends_with("\n  {name} / {name}")
}

// Reads a snapshot's line as a person would. Returns it, and whether its test finished.
fn read_listed(line: Str) -> (SnapshotId, Bool) {
  seen = as_seen(line)
  var rest = seen.trim().trim_suffix(" (test didn't finish)"), names = List<Text>()
  has_finished = rest == seen.trim()
  loop {
    if rest.starts_with(`"`) {
      names.push(read_quoted(edit rest))
    } else {
      plain = rest.cut_text(" / ").0
      names.push(plain.trim())
      rest = rest[plain.size..]
    }

    rest = rest.strip_prefix(" / ") else break
  }

  expect rest.is_empty() and names.size <= 2
  (id(names[0], names.get(1) else ""), has_finished)
}

test "each line of a report's list reads back as its own snapshot, so no two are the same" {
  pieces = Piece.all.map(piece => piece.text) + ["", "/", " / ", "ń", "(test didn't finish)"]

  // A joiner is kept, and so isn't seen, after a character that isn't ASCII.
  var names = pieces.map(piece => piece.replace("\u{200d}", "n\u{200d}"))
  names = names.flat_map(first => names.map(second => first + second))

  has_finished = each(true, false)
  for test in names {
    ids = Set.of(names.map(name => id(test, name))).into_list().sorted()
    report = report_of_ids(ids, has_finished)
    for at, line in report.lines().last_items(ids.size) {
      expect read_listed(line) == (ids[at], has_finished)
    }
  }
}
