import approvals { Change, Ledger, Replacement, Review, Run }
import ./helpers { approved, id, only_group, output, review_of, run_on, tests_by_group }

test "one formatting change to three hundred different outputs is one group" {
  texts =
    List.filled_by(300, n => List.filled_by(n % 9 + 1, row => "key{row}: {n * row}\n").join(""))
  ledger = Ledger.of(List.filled_by(300, n => approved("t{n}", "linux", texts[n])))
  outputs = List.filled_by(300, n => output("t{n}", texts[n].replace(":", " =")))

  [group] = Review.of(ledger, run_on("linux", outputs)).groups else panic("expected one group")
  expect group.changes.size == 300
  expect group.pattern == :changed([Replacement { removed: ":", added: " =" }])
  expect group.changes[id("t0")] == Change { before: "key0: 0\n", after: "key0 = 0\n" }
}

test "an output with one more difference is kept out of the group" {
  review = review_of([
    ("a", "sum: 5", "sum = 6"),
    ("b", "x: 1", "x = 1"),
    ("c", "y: 2\nz: 3", "y = 2\nz = 3"),
    ("d", "same", "same"),
  ])

  expect tests_by_group(review) == [["b", "c"], ["a"]]
}

test "a change and its opposite are not alike" {
  expect tests_by_group(review_of([("b", "on", "off"), ("a", "off", "on")])) == [["a"], ["b"]]
}

test "new snapshots are alike only if their texts are equal" {
  run = run_on("linux", [output("a", "ok"), output("b", "fine"), output("c", "ok")])
  review = Review.of(Ledger.new(), run)
  expect tests_by_group(review) == [["a", "c"], ["b"]]
  expect review.groups[0].pattern == :new("ok")
}

test "obsolete snapshots are one group, without the unchecked or the emptied ones" {
  ledger = Ledger.of(["a", "b", "c", "d"].map(name => approved(name, "linux", name)))
  run = Run { platform: "linux", outputs: [output("d", "")], finished: ["a", "c", "d"] }
  review = Review.of(ledger, run)
  expect tests_by_group(review) == [["a", "c"], ["d"]]
  expect review.groups[0].pattern == :obsolete
}

test "the order in which the tests ran makes no difference" {
  tests: List<(Str, Str, Str)> = [
    ("a", "1", "2"),
    ("b", "3", "4"),
    ("c", "1", "2"),
    ("d", "5", "6"),
  ]
  expect tests_by_group(review_of(tests)) == [["a", "c"], ["b"], ["d"]]
  expect tests_by_group(review_of(tests.reversed())) == [["a", "c"], ["b"], ["d"]]
}

test "the first run on a platform is grouped by how it differs from another platform" {
  ledger = Ledger.of([
    approved("a", "linux", "src/a"),
    approved("b", "linux", "doc/en/b"),
    approved("c", "linux", "plain"),
    approved("d", "linux", "simple"),
    approved("e", "linux", "Linux"),
    approved("e", "mac", "Other"),
  ])

  review = Review.of(ledger, run_on("windows", [
    output("a", `src\a`),
    output("b", `doc\en\b`),
    output("c", "plain"),
    output("d", "simple"),
    output("e", "Other"),
  ]))

  expect review.marked(:new).size == 5
  expect tests_by_group(review) == [["a", "b"], ["c", "d"], ["e"]]
  expect review.groups.map(group => group.pattern) == [
    :ported(from: "linux", replacements: [Replacement { removed: "/", added: `\` }]),
    :ported(from: "linux", replacements: []),
    :ported(from: "mac", replacements: []),
  ]
}

test "a ported snapshot is compared with the first platform by name, unless one has its text" {
  snapshots = [
    approved("a", "wasm", "x: 2"),
    approved("a", "mac", "x: 2"),
    approved("a", "linux", "x: 1"),
    approved("a", "bsd", "x: 1"),
  ]

  ledger = Ledger.of(if each(true, false) { snapshots.reversed() } else { copy snapshots[..] })
  expect only_group(ledger, run_on("windows", [output("a", "x: 3")])).pattern
    == :ported(from: "bsd", replacements: [Replacement { removed: "1", added: "3" }])
  expect only_group(ledger, run_on("windows", [output("a", "x: 2")])).pattern
    == :ported(from: "mac", replacements: [])
}

test "changes are alike whatever order they make their replacements in" {
  review =
    review_of([("a", "x: on\ny; 1\n", "x: off\ny, 1\n"), ("b", "y; 1\nx: on\n", "y, 1\nx: off\n")])
  expect tests_by_group(review) == [["a", "b"]]
}
