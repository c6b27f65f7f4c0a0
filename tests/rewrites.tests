import approvals { DuplicateRewrite, Ledger, Pattern, Replacement, Review, Rewrites, StaleReview }
import ./helpers {
  approved, commas, euro, id, output, review_of, rewrite_named, run_on, tests_by_group, thousands,
}

fn changed_by(removed: Str, added: Str) -> Pattern { :changed([Replacement { removed, added }]) }

// Three receipts that gain thousands separators. The last one's output is given.
fn receipts(oil: Str) -> List<(Str, Str, Str)> {
  [
    ("a", "tea 1200\n", "tea 1,200\n"),
    ("b", "jam 3450\nnut 7\n", "jam 3,450\nnut 7\n"),
    ("c", "oil 5600\n", oil),
  ]
}

test "outputs that follow a rewrite are one explained group" {
  review = review_of(receipts("oil 5,600\n"), [thousands()])
  expect tests_by_group(review) == [["a", "b", "c"]]
  expect review.groups[0].is_explained() and review.groups[0].pattern == :changed([])
  expect review.summary() == "linux: 0 matching, 0 new, 3 changed, 0 obsolete, 0 unchecked"

  plain = review_of(receipts("oil 5,600\n"))
  expect tests_by_group(plain) == [["a"], ["b"], ["c"]]
  expect plain.groups.all(group => not group.is_rewritten)
  expect plain.summary() == review.summary()
}

test "a wrong digit is all that remains, and accepting it stores the output" {
  review = review_of(receipts("oil 5,900\n"), [thousands()])
  expect tests_by_group(review) == [["a", "b"], ["c"]]
  expect review.groups[0].is_explained()

  wrong = review.groups[1]
  expect wrong.is_rewritten and not wrong.is_explained()
  expect wrong.pattern == changed_by("600", "900")
  expect wrong.report().contains("\n  -oil 5,600\n  +oil 5,900\n")

  ledger = Ledger.of([approved("c", "linux", "oil 5600\n")])
  expect ledger.accept(wrong).expected(id("c"), "linux") == "oil 5,900\n"
}

test "explained outputs are one group, whichever rewrites altered each" {
  review = review_of(
    [("a", "1300\n", "1,300\n"), ("b", "$5\n", "€5\n"), ("c", "$1200\n", "€1,200\n")],
    [thousands(), euro()],
  )

  expect tests_by_group(review) == [["a", "b", "c"]]
  expect review.groups[0].is_explained() and review.groups[0].without([id("a")]).is_explained()
}

test "each rewrite is given the last one's result" {
  first = rewrite_named("first", "x", "y")
  second = rewrite_named("second", "y", "z")
  expect review_of([("a", "x\n", "z\n")], [first, second]).groups[0].is_explained()

  group = review_of([("a", "x\n", "z\n")], [second, first]).groups[0]
  expect group.is_rewritten and group.pattern == changed_by("y", "z")
}

test "two rewrites with one name are refused" {
  first = rewrite_named("letters", "x", "y")
  second = each(rewrite_named("letters", "y", "z"), first)
  expect review_of([("a", "x\n", "z\n")], [first, euro(), second]) fails DuplicateRewrite {
    name: "letters",
  }
}

test "a rewritten snapshot doesn't share a group with one that isn't" {
  review =
    review_of([("a", "1200 red\n", "1,200 blue\n"), ("b", "12 red\n", "12 blue\n")], [thousands()])
  expect tests_by_group(review) == [["a"], ["b"]]
  expect review.groups.all(group => group.pattern == changed_by("red", "blue"))
  expect review.groups.map(group => group.is_rewritten) == [true, false]
}

test "a text isn't rewritten if one rewrite undoes another" {
  tests: List<(Str, Str, Str)> = [("a", "x red\n", "x blue\n"), ("b", "red\n", "blue\n")]
  expect review_of(tests, [rewrite_named("there", "x", "y"), rewrite_named("back", "y", "x")])
    == review_of(tests)
}

test "a rewrite tells a comma inside a line from the trailing ones" {
  tests: List<(Str, Str, Str)> = [
    ("a", "x\ny\n", "x,\ny,\n"),
    ("b", "eat Grandma\n", "eat, Grandma,\n"),
  ]
  expect tests_by_group(review_of(tests)) == [["a", "b"]]

  review = review_of(tests, [commas()])
  expect tests_by_group(review) == [["a"], ["b"]]
  expect review.groups[0].is_explained()
  expect review.groups[1].is_rewritten and review.groups[1].pattern == changed_by("", ",")
}

test "replacements that are one space apart split a group, unless a rewrite explains them" {
  tests: List<(Str, Str, Str)> = [("a", "foo foo\n", "bar bar\n"), ("b", "foo x\n", "bar x\n")]
  expect review_of(tests).groups.map(group => group.pattern)
    == [changed_by("foo foo", "bar bar"), changed_by("foo", "bar")]

  review = review_of(tests, [rewrite_named("bar", "foo", "bar")])
  expect tests_by_group(review) == [["a", "b"]] and review.groups[0].is_explained()
}

test "an explained group is accepted for other platforms, or is stale, like any other" {
  snapshots = [
    approved("a", "linux", "1200\n"),
    approved("a", "mac", "1200\n"),
    approved("b", "mac", "3400 M\n"),
  ]

  ledger = Ledger.of(snapshots + [approved("b", "linux", "3400\n")])
  run = run_on("linux", [output("a", "1,200\n"), output("b", "3,400\n")])
  [group] = Review.of(ledger, run, Rewrites.of([thousands()])).groups else panic("expected a group")
  expect group.is_explained()

  updated = ledger.accept(group, also_for: ["mac"])
  expect updated.expected(id("a"), "mac") == "1,200\n"
  expect updated.expected(id("b"), "mac") == "3400 M\n"

  since = Ledger.of(snapshots + [approved("b", "linux", "9\n")])
  expect since.accept(group) fails StaleReview { id: stale, .. } and stale == id("b")
}

fn three_ports() -> Ledger {
  Ledger.of([
    approved("a", "linux", "1200 L\n"),
    approved("a", "mac", "1200 M\n"),
    approved("b", "linux", "3400\n"),
    approved("b", "mac", "3400\n"),
    approved("c", "linux", "5600\n"),
    approved("c", "mac", "5,600\n"),
  ])
}

test "a ported snapshot prefers the same text, and then one that the rewrites explain" {
  ledger = three_ports()
  run = run_on("windows", [
    output("a", "1,200 M\n"),
    output("b", "3,400\n"),
    output("c", "5,600\n"),
  ])
  review = Review.of(ledger, run, Rewrites.of([thousands()]))
  expect tests_by_group(review) == [["a"], ["b"], ["c"]]
  expect review.groups.map(group => (group.pattern, group.is_rewritten, group.is_explained())) == [
    (:ported(from: "mac", replacements: []), true, true),
    (:ported(from: "linux", replacements: []), true, true),
    (:ported(from: "mac", replacements: []), false, false),
  ]

  var updated = ledger
  for group in review.groups { updated = updated.accept(group) }
  expect Review.of(updated, run).is_clean()
  for snapshot in ledger.ids() {
    for platform in ["linux", "mac"] {
      expect updated.expected(snapshot, platform) == ledger.expected(snapshot, platform)
    }
  }

  plain = Review.of(ledger, run).groups[0]
  expect plain.pattern is :ported(from: "linux", replacements: _)
  expect plain.report().contains("In a:\n  @@ -1 +1 @@\n  -1200 L\n  +1,200 M\n")
}

test "a ported snapshot that nothing explains is compared with the first platform's rewritten text" {
  run = run_on("windows", [output("a", "1,200 W\n")])
  group = Review.of(three_ports(), run, Rewrites.of([thousands()])).groups[0]
  expect group.is_rewritten and not group.is_explained()
  expect group.pattern
    == :ported(from: "linux", replacements: [Replacement { removed: "L", added: "W" }])
  expect group.report().contains("In a:\n  @@ -1 +1 @@\n  -1,200 L\n  +1,200 W\n")
}

test "a platform's very same text isn't rewritten, though the rewrites would alter it" {
  run = run_on("windows", [output("a", "1200 M\n")])
  expect Review.of(three_ports(), run, Rewrites.of([thousands()])) == Review.of(three_ports(), run)
}

test "explained ported snapshots stay apart from explained changed ones" {
  ledger = Ledger.of([approved("a", "linux", "1200\n"), approved("b", "mac", "3400\n")])
  run = run_on("mac", [output("a", "1,200\n"), output("b", "3,400\n")])
  review = Review.of(ledger, run, Rewrites.of([thousands()]))
  expect tests_by_group(review) == [["a"], ["b"]]
  expect review.groups.all(group => group.is_explained())
}

test "a matching snapshot that the change didn't reach is missed, and an unchecked one isn't" {
  ledger = Ledger.of([
    approved("a", "linux", "1200 red\n"),
    approved("b", "linux", "12 red\n"),
    approved("c", "linux", "1300\n"),
    approved("d", "linux", "1400\n"),
  ])

  rewrites = Rewrites.of([thousands()])
  outputs = [output("a", "1,200 blue\n"), output("b", "12 blue\n"), output("c", "1300\n")]
  review = Review.of(ledger, run_on("linux", outputs), rewrites)
  expect review.missed == [id("c")] and review.marked(:matching) == [id("c")]
  expect review.marked(:unchecked) == [id("d")]
  expect tests_by_group(review) == [["a"], ["b"]]

  alone = Review.of(ledger, run_on("linux", [output("c", "1300\n")]), rewrites)
  expect alone.is_clean() and alone.missed == [id("c")]
}

test "missed snapshots are in order, and leave out those that the rewrites leave as they were" {
  review = review_of(
    [("d", "1400", "1400"), ("c", "x", "x"), ("b", "14", "14"), ("a", "1300", "1300")],
    [thousands(), rewrite_named("there", "x", "y"), rewrite_named("back", "y", "x")],
  )

  expect review.missed == [id("a"), id("d")]
}
