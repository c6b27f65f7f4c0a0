import approvals { Ledger, Review, Run }
import ./helpers { approved, id, only_group, output, review_of, run_on }

test "the summary counts every status" {
  review = review_of([("a", "1", "1"), ("b", "1", "2"), ("c", "1", "3")])
  expect review.summary() == "linux: 1 matching, 0 new, 2 changed, 0 obsolete, 0 unchecked"
}

test "a group's report has its replacements, an example and its snapshots" {
  review = review_of([("a", "# a\nx: 1\n", "# a\nx = 1\n"), ("b", "y: 2\n", "y = 2\n")])
  expect review.groups[0].report() == """
    2 changed, by replacing:
      ":" with " ="
    In a:
      @@ -1,2 +1,2 @@
       # a
      -x: 1
      +x = 1
    Snapshots:
      a
      b
    """
}

test "new, ported and obsolete groups say what they are" {
  ledger = Ledger.of([
    approved("gone", "windows", "text"),
    approved("path", "linux", "a/b\n"),
    approved("same", "linux", "text"),
  ])

  review = Review.of(ledger, Run {
    platform: "windows",
    outputs: [
      output("empty", ""),
      output("new", "hi\n"),
      output("path", "a\\b\n"),
      output("same", "text"),
    ],
    finished: ["gone"],
  })

  expect review.groups.map(group => group.report()) == [
    "1 new\nThe text of empty is empty.\nSnapshots:\n  empty",
    "1 obsolete\nSnapshots:\n  gone",
    "1 new\nIn new:\n  @@ -0,0 +1 @@\n  +hi\nSnapshots:\n  new",
    """
      1 new, as on linux but replacing:
        "/" with "\\\\"
      In path:
        @@ -0,0 +1 @@
        +a\\b
      Snapshots:
        path
      """,
    "1 new, the same as on linux\nSnapshots:\n  same",
  ]
}

test "a change of line endings can be seen" {
  report = review_of([("a", "x\n", "x\r\n")]).groups[0].report()
  expect report.contains(`"\n" with "\r\n"`) and report.contains(`+x\r`)
}

test "an escape sequence is shown and not obeyed" {
  expect review_of([("a", "x", "\u{1b}[2Kx")]).groups[0].report().contains(`+\u{1b}[2Kx`)
}

test "no name or text puts a control character in a report" (
  name: Text,
  platform: Text,
  before: Text,
  after: Text,
) {
  ledger = Ledger.of([approved(name, platform, before)])
  review = Review.of(ledger, run_on(each(platform, platform + "2"), [output(name, after)]))
  shown = review.summary() + review.groups.map(group => group.report()).join("")
  expect shown.char_list().all(char => char == '\n' or not char.is_unsafe_to_print())
}

test "a group with everything left out still has a report" {
  group = only_group(Ledger.new(), run_on("linux", [output("a", "text")]))
  expect group.without([id("a")]).report() == "0 new\nSnapshots:"
}
