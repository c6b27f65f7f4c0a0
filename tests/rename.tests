import approvals {
  ConflictingSnapshots, Ledger, Output, Replacement, Review, Run, Snapshot, SnapshotId, StaleReview,
  UnknownTest,
}
import ./helpers { approved, id, only_group, output, run_on }

fn named(test: Str, name: Str, platform: Str, text: Str) -> Snapshot {
  Snapshot { id: id(test, name), platform, text }
}

fn login() -> Ledger {
  Ledger.of([
    named("login", "page", "linux", "Hello\n"),
    named("login", "page", "mac", "Hello\r\n"),
    named("login", "mail", "linux", "Dear you\n"),
  ])
}

fn run_with_new_mail(test: Str) -> Run {
  run_on("linux", [
    Output { id: id(test, "page"), text: "Hello\n" },
    Output { id: id(test, "mail"), text: "Hi you\n" },
  ])
}

test "a renamed test keeps its snapshots, on every platform" {
  renamed = login().rename_test("login", "sign_in")
  expect renamed.ids() == [id("sign_in", "mail"), id("sign_in", "page")]
  expect renamed.expected(id("sign_in", "mail"), "linux") == "Dear you\n"
  expect renamed.expected(id("sign_in", "page"), "linux") == "Hello\n"
  expect renamed.expected(id("sign_in", "page"), "mac") == "Hello\r\n"
  expect renamed.expected(id("sign_in", "mail"), "mac") is none
}

test "a renamed test's outputs are compared with the texts that it had" {
  review = Review.of(login().rename_test("login", "sign_in"), run_with_new_mail("sign_in"))
  expect review.summary() == "linux: 1 matching, 0 new, 1 changed, 0 obsolete, 0 unchecked"
  expect review.groups.map(group => group.pattern)
    == [:changed([Replacement { removed: "Dear", added: "Hi" }])]
}

test "only the test with exactly the old name is renamed" {
  others = [
    approved("login", "linux", "2"),
    approved("Log", "linux", "3"),
    named("shop", "log", "linux", "4"),
  ]

  expect Ledger.of(others + [approved("log", "linux", "1")]).rename_test("log", "audit")
    == Ledger.of(others + [approved("audit", "linux", "1")])
}

test "a test that's folded into another adds its snapshots to that one's" {
  ledger = Ledger.of([
    named("cart", "total", "linux", "9\n"),
    named("cart_tax", "tax", "linux", "1\n"),
    named("cart_tax", "tax", "mac", "1\n"),
  ])

  folded = ledger.rename_test("cart_tax", "cart")
  expect folded.ids() == [id("cart", "tax"), id("cart", "total")]
  expect folded == Ledger.of([
    named("cart", "total", "linux", "9\n"),
    named("cart", "tax", "linux", "1\n"),
    named("cart", "tax", "mac", "1\n"),
  ])
}

test "two snapshots of one name become one, if no platform has two texts for it" {
  ledger = Ledger.of([
    approved("a", "linux", "both"),
    approved("a", "mac", "only a"),
    approved("b", "linux", "both"),
    approved("b", "windows", "only b"),
  ])

  expect ledger.rename_test("a", "b") == Ledger.of([
    approved("b", "linux", "both"),
    approved("b", "mac", "only a"),
    approved("b", "windows", "only b"),
  ])
}

test "a rename that would replace an approved text is refused, and moves nothing" {
  snapshots = [
    named("a", "mail", "linux", "free to move"),
    named("a", "page", "linux", "same"),
    named("a", "page", "mac", "Hello\n"),
    named("b", "page", "linux", "same"),
    named("b", "page", "mac", each("Hello\r\n", "")),
  ]

  var ledger = Ledger.of(snapshots)
  expect ledger.rename_test("a", "b") fails ConflictingSnapshots {
    id: SnapshotId { test: "b", name: "page" },
    platform: "mac",
  }

  ledger = ledger.rename_test("a", "b") catch _ { ledger }
  expect ledger == Ledger.of(snapshots)
}

test "an old name with no snapshots is refused, whatever the new one is" {
  expect login().rename_test("logon", each("sign_in", "logon", "login")) fails UnknownTest {
    test: "logon",
  }
}

test "renaming a test to its own name changes nothing" {
  expect login().rename_test("login", "login") == login()
}

test "a rename keeps an empty text, and leaves no trace in the saved ledger" {
  ledger = Ledger.of([approved("a", "mac", "")])
  renamed = ledger.rename_test("a", "b")
  expect renamed.expected(id("b"), "mac") == ""
  expect Ledger.from_json(renamed.to_json()) == renamed
  expect renamed.rename_test("b", "a").to_json() == ledger.to_json()
}

test "a change that was reviewed before a rename is stale" {
  group = only_group(login(), run_with_new_mail("login"))
  expect login().rename_test("login", "sign_in").accept(group) fails StaleReview {
    id: SnapshotId { test: "login", name: "mail" },
    platform: "linux",
  }
}

test "an addition or a removal that was reviewed before a rename doesn't reach the new name" {
  renamed = login().rename_test("login", "sign_in")
  removal = only_group(login(), Run { platform: "linux", outputs: [], finished: ["login"] })
  expect renamed.accept(removal) == renamed

  addition = only_group(login(), run_on("wasm", [output("login", "new")]))
  expect renamed.accept(addition).ids() == [id("login")] + renamed.ids()
}

test "a removal that was reviewed under the new name takes an equal text that has moved in" {
  ledger = Ledger.of([
    named("cart", "tax", "linux", "1\n"),
    named("cart_tax", "tax", "linux", "1\n"),
    named("cart_tax", "tax", "mac", "1\n"),
  ])

  removal = only_group(ledger, Run { platform: "linux", outputs: [], finished: ["cart"] })
  expect ledger.rename_test("cart_tax", "cart").accept(removal)
    == Ledger.of([named("cart", "tax", "mac", "1\n")])
}
