// How a report names snapshots, so that none passes for another.
import approvals { Ledger, Output, Run, SnapshotId }
import ./helpers { approved, euro, id, only_group, output, review_of, run_on }
import ./report_reader { Piece, read_listed }

// The report of new snapshots that all have one text, and whose tests all finish or all don't.
fn report_of_ids(ids: [SnapshotId], has_finished: Bool = true) -> Text {
  run = run_on("linux", ids.map(member => Output { id: member, text: "x\n" }))
  only_group(Ledger.new(), if has_finished { run } else { Run { ..run, finished: [] } }).report()
}

test "a test with a slash in its name isn't listed like another test's snapshot" {
  expect report_of_ids([id("a / b"), id("a", "b"), id("ui/login", "first page")]) == """
    3 new
    In a / b:
      @@ -0,0 +1 @@
      +x
    Snapshots:
      a / b
      "a / b"
      ui/login / first page
    """
}

test "a name that could be mistaken is quoted, wherever it's shown" {
  (name, shown) = each(
    ("a / b", `"a / b"`),
    ("a ", `"a "`),
    (`"a"`, `"\"a\""`),
    ("a\tb", `"a\tb"`),
    (`a\tb`, `"a\\tb"`),
    ("a\u{2800}b", `"a\u{2800}b"`),
    ("cafe\u{301}", `"cafe\u{301}"`),
    ("a (test didn't finish)", `"a (test didn't finish)"`),
    ("a, with escapes", `"a, with escapes"`),
    ("a, by euro", `"a, by euro"`),
  )

  expect report_of_ids([id(name, "b")]).contains("\nIn {shown} / b:\n")
  expect report_of_ids([id("b", name)]).ends_with("\n  b / {shown}")
  expect review_of([(name, "$", "€")], [euro()]).groups[0].report().contains("In {shown}, by euro:")
  expect only_group(Ledger.new(), run_on("linux", [output(name, "")])).report()
    == "1 new\nThe text of {shown} is empty.\nSnapshots:\n  {shown}"
}

test "an ordinary name isn't quoted" {
  name = each("ui/login", "GET /a/", "/", `ui\login`, `says "hi"`, "a, b (2)", "café", "а", "春")
  expect report_of_ids([id(name, name)]).ends_with("\n  {name} / {name}")
}

test "a platform's name is escaped like a test's, but isn't quoted" {
  ledger = Ledger.of([approved("a\tb", "my\tbox", "x \n")])
  run = Run { platform: "linux", outputs: [output("a\tb", "x \n")], finished: [] }
  expect only_group(ledger, run).report() == """
    1 new, the same as on my\\tbox
    Warning: 1 from tests that didn't finish
    Snapshots:
      "a\\tb" (test didn't finish)
    """
}

test "each line of a report's list reads back as its own snapshot, so no two are the same" {
  pieces = Piece.all.map(piece => piece.text) + ["", "/", " / ", "ń", "(test didn't finish)"]

  // A joiner is kept, and so isn't seen, after a character that isn't ASCII.
  var names = pieces.map(piece => piece.replace("\u{200d}", "n\u{200d}"))
  names = names.flat_map(first => names.map(second => first + second))

  has_finished = each(true, false)
  for test in names {
    ids = Set.of(names.map(name => id(test, name))).into_list().sorted()
    report = report_of_ids(ids, has_finished)
    for at, line in report.lines().last_items(ids.size) {
      expect read_listed(line) == (ids[at], has_finished)
    }
  }
}
