// What a report says, and how it's laid out.
import approvals { Group, Ledger, Output, Replacement, Review, Rewrites, Run, Snapshot }
import ./helpers {
  approved, euro, id, only_group, output, report_of_new, review_of, rewrite_named, run_on,
  thousands,
}
import ./report_reader { replacements_in }

test "the summary counts every status" {
  review = review_of([("a", "1", "1"), ("b", "1", "2"), ("c", "1", "3")])
  expect review.summary() == "linux: 1 matching, 0 new, 2 changed, 0 obsolete, 0 unchecked"
}

test "a group's report has its replacements, an example and its snapshots" {
  review = review_of([("a", "# a\nx: 1\n", "# a\nx = 1\n"), ("b", "y: 2\n", "y = 2\n")])
  expect review.groups[0].report() == """
    2 changed, by replacing:
      ":" with " ="
    In a:
      @@ -1,2 +1,2 @@
       # a
      -x: 1
      +x = 1
    Snapshots:
      a
      b
    """
}

test "new, ported and obsolete groups say what they are" {
  ledger = Ledger.of([
    approved("gone", "windows", "text"),
    approved("path", "linux", "a/b\n"),
    approved("same", "linux", "text"),
  ])

  review = Review.of(ledger, Run {
    platform: "windows",
    outputs: [
      output("empty", ""),
      output("new", "hi\n"),
      output("path", "a\\b\n"),
      output("same", "text"),
    ],
    finished: ["empty", "gone", "new", "path", "same"],
  })

  expect review.groups.map(group => group.report()) == [
    "1 new\nThe text of empty is empty.\nSnapshots:\n  empty",
    "1 obsolete\nSnapshots:\n  gone",
    "1 new\nIn new:\n  @@ -0,0 +1 @@\n  +hi\nSnapshots:\n  new",
    """
      1 new, as on linux but replacing:
        "/" with "\\\\"
      In path:
        @@ -1 +1 @@
        -a/b
        +a\\b
      Snapshots:
        path
      """,
    "1 new, the same as on linux\nSnapshots:\n  same",
  ]
}

test "a ported example starts from the other platform's text, whichever snapshot is shown" {
  ledger = Ledger.of([approved("a", "linux", "src/a\n"), approved("b", "linux", "doc/b\n")])
  group = only_group(ledger, run_on("windows", [output("a", "src:a\n"), output("b", "doc:b\n")]))
  expect group.report().contains("In a:\n  @@ -1 +1 @@\n  -src/a\n  +src:a\n")
  expect group.without([id("a")]).report().contains("In b:\n  @@ -1 +1 @@\n  -doc/b\n  +doc:b\n")
  expect group.without([id("a")]) == only_group(ledger, run_on("windows", [output("b", "doc:b\n")]))
}

test "an explained group's report counts and shows each rewrite, whatever is left out" {
  group = review_of(
    [("a", "1300\n", "1,300\n"), ("b", "$5\n", "€5\n"), ("c", "$1200\n", "€1,200\n")],
    [thousands(), euro()],
  ).groups[0]

  expect group.report() == """
    3 changed, explained by rewriting:
      thousands altered 2
      euro altered 2
    In a, by thousands:
      @@ -1 +1 @@
      -1300
      +1,300
    In b, by euro:
      @@ -1 +1 @@
      -$5
      +€5
    Snapshots:
      a
      b
      c
    """

  expect group.without([id("a")]).report() == """
    2 changed, explained by rewriting:
      thousands altered 1
      euro altered 2
    In c, by thousands:
      @@ -1 +1 @@
      -$1200
      +$1,200
    In b, by euro:
      @@ -1 +1 @@
      -$5
      +€5
    Snapshots:
      b
      c
    """

  expect not group.without([id("a"), id("c")]).report().contains("thousands")
  expect group.without([id("a"), id("b")])
    .report()
    .contains("In c, by euro:\n  @@ -1 +1 @@\n  -$1,200\n  +€1,200\n")
  expect group.without([id("a"), id("b"), id("c")]).report()
    == "0 changed, explained by rewriting:\nSnapshots:"
}

test "any other rewritten group's report counts the rewrites, and shows only what remains" {
  group = review_of(
    [("a", "$1200\nred\n", "€1,200\nblue\n"), ("b", "red 3400\n", "blue 3,400\n")],
    [rewrite_named("unused", "?", "!"), thousands(), euro()],
  ).groups[0]

  expect group.report() == """
    2 changed, by rewriting, and then replacing:
      "red" with "blue"
    Rewrites:
      thousands altered 2
      euro altered 1
    In a:
      @@ -1,2 +1,2 @@
       €1,200
      -red
      +blue
    Snapshots:
      a
      b
    """

  expect group.without([id("a")])
    .report()
    .contains("Rewrites:\n  thousands altered 1\nIn b:\n  @@ -1 +1 @@\n  -red 3,400\n")
}

test "a rewritten ported group's report names the platform too" {
  ledger = Ledger.of([approved("a", "mac", "1200\n"), approved("b", "mac", "3400 M\n")])
  run = run_on("linux", [output("a", "1,200\n"), output("b", "3,400 L\n")])
  review = Review.of(ledger, run, Rewrites.of([thousands()]))
  expect review.groups.map(group => group.report()) == [
    """
      1 new, as on mac but explained by rewriting:
        thousands altered 1
      In a, by thousands:
        @@ -1 +1 @@
        -1200
        +1,200
      Snapshots:
        a
      """,
    """
      1 new, as on mac but rewriting, and then replacing:
        "M" with "L"
      Rewrites:
        thousands altered 1
      In b:
        @@ -1 +1 @@
        -3,400 M
        +3,400 L
      Snapshots:
        b
      """,
  ]
}

test "a rewrite counts even if a later one undoes it" {
  rewrites = [rewrite_named("there", "x", "y"), rewrite_named("back", "y", "x"), euro()]
  report = review_of([("a", "x $\n", "x €\n")], rewrites).groups[0].report()
  expect report.contains("\n  there altered 1\n  back altered 1\n  euro altered 1\n")
  expect report.contains("In a, by back:\n  @@ -1 +1 @@\n  -y $\n  +x $\n")
}

test "a group with everything left out still has a report" {
  group = only_group(Ledger.new(), run_on("linux", [output("a", "text")]))
  expect group.without([id("a")]).report() == "0 new\nSnapshots:"
}

test "a long report leaves out no replacement and no snapshot" {
  before = List.filled_by(300, n => "{n}: old{n}\n").join("")
  ids = List.filled_by(300, n => id("page", n.zero_pad(3)))
  ledger = Ledger.of(ids.map(page => Snapshot { id: page, platform: "linux", text: before }))
  outputs = ids.map(page => Output { id: page, text: before.replace("old", "new") })

  report = only_group(ledger, run_on("linux", outputs)).report()
  expect Set.of(replacements_in(report))
    == Set.of(List.filled_by(300, n => Replacement { removed: "old{n}", added: "new{n}" }))
  expect report.ends_with("\nSnapshots:" + ids.map(page => "\n  page / {page.name}").join(""))
}

test "a long new text is shown in full" {
  lines = List.filled_by(3000, n => "line {n}") + ["wide ".repeat(3000)]
  shown = lines.map(line => "  +{line}\n").join("").replace(" \n", `\u{20}` + "\n")
  expect report_of_new(lines.join("\n") + "\n")
    == "1 new\nIn a, with escapes:\n  @@ -0,0 +1,3001 @@\n{shown}Snapshots:\n  a"
}

// Two outputs that lost their last lines. The test "b" stopped early.
fn cut_off_group() -> Group {
  ledger = Ledger.of([approved("a", "linux", "one\ndone\n"), approved("b", "linux", "two\ndone\n")])
  outputs = [output("a", "one\n"), output("b", "two\n")]
  only_group(ledger, Run { platform: "linux", outputs, finished: ["a"] })
}

test "a report points out a snapshot whose test didn't finish" {
  report = cut_off_group().report()
  expect report.starts_with("2 changed, by replacing:")
  expect report.ends_with(
    "\n" + """
      Warning: 1 from tests that didn't finish
      Snapshots:
        a
        b (test didn't finish)
      """
  )
}

test "the warning counts the snapshots that are still in the group" {
  expect not cut_off_group().without([id("b")]).report().contains("finish")
  expect cut_off_group()
    .without([id("a")])
    .report()
    .ends_with("\nWarning: 1 from tests that didn't finish\nSnapshots:\n  b (test didn't finish)")
}
