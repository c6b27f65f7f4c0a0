import approvals { Ledger, Review, Run, StaleReview }
import ./helpers { approved, id, only_group, output, run_on }

test "accepting one group leaves the others to be reviewed" {
  ledger = Ledger.of(["a", "b", "c"].map(name => approved(name, "linux", "{name}: 1")))
  run = run_on("linux", [output("a", "a = 1"), output("b", "b = 1"), output("c", "c: 2")])
  review = Review.of(ledger, run)

  updated = ledger.accept(review.groups[0])
  expect Review.of(updated, run).statuses.values() == [:matching, :matching, :changed]
  expect ledger.expected(id("a"), "linux") == "a: 1"
  expect Review.of(updated.accept(review.groups[1]), run).is_clean()
}

test "a change that's accepted on one platform makes a variant, and the others catch up" {
  var ledger = Ledger.of([approved("a", "linux", "old"), approved("a", "mac", "old")])
  ledger = ledger.accept(only_group(ledger, run_on("linux", [output("a", "new")])))
  expect ledger == Ledger.of([approved("a", "linux", "new"), approved("a", "mac", "old")])
  expect ledger.variants(id("a")).size == 2

  ledger = ledger.accept(only_group(ledger, run_on("mac", [output("a", "new")])))
  expect ledger.variants(id("a")).size == 1
}

test "a new snapshot isn't approved for other platforms" {
  ledger = Ledger.new().accept(only_group(Ledger.new(), run_on("linux", [output("a", "text")])))
  expect ledger == Ledger.of([approved("a", "linux", "text")])
}

test "an obsolete snapshot goes one platform at a time, and leaves nothing behind" {
  var ledger = Ledger.of([approved("a", "linux", "text"), approved("a", "mac", "text")])
  ledger =
    ledger.accept(only_group(ledger, Run { platform: "linux", outputs: [], finished: ["a"] }))
  expect ledger == Ledger.of([approved("a", "mac", "text")])

  ledger = ledger.accept(only_group(ledger, Run { platform: "mac", outputs: [], finished: ["a"] }))
  expect ledger == Ledger.new()
}

test "an old review can't overwrite or remove what was approved since" {
  reviewed = Ledger.of(if each(true, false) { [approved("a", "linux", "old")] } else { [] })
  mine = only_group(reviewed, run_on("linux", [output("a", "mine")]))
  theirs = reviewed.accept(only_group(reviewed, run_on("linux", [output("a", "theirs")])))
  expect theirs.accept(mine) fails StaleReview { platform: "linux", .. }

  removal = only_group(theirs, Run { platform: "linux", outputs: [], finished: ["a"] })
  expect reviewed.accept(mine).accept(removal) fails StaleReview { .. }
}

test "an old review can't bring back what was removed since" {
  ledger = Ledger.of([approved("a", "linux", "old")])
  group = only_group(ledger, run_on("linux", [output("a", "new")]))
  expect Ledger.new().accept(group) fails StaleReview { .. }
}

test "reviews of two platforms can be accepted in either order, or twice" {
  ledger = Ledger.of([approved("a", "linux", "old"), approved("a", "mac", "old")])
  linux = only_group(ledger, run_on("linux", [output("a", "one")]))
  mac = only_group(ledger, run_on("mac", [output("a", "two")]))

  both = Ledger.of([approved("a", "linux", "one"), approved("a", "mac", "two")])
  expect ledger.accept(linux).accept(mac) == both
  expect ledger.accept(mac).accept(linux).accept(mac) == both
}

test "the platforms that are named follow a change, unless they have a variant" {
  ledger = Ledger.of([
    approved("a", "linux", "a/b"),
    approved("a", "mac", "a/b"),
    approved("a", "bsd", "a/b"),
    approved("a", "windows", `a\b`),
  ])

  group = only_group(ledger, run_on("linux", [output("a", "./a/b")]))
  expect ledger.accept(group, also_for: ["linux", "mac", "windows", "wasm"]) == Ledger.of([
    approved("a", "linux", "./a/b"),
    approved("a", "mac", "./a/b"),
    approved("a", "bsd", "a/b"),
    approved("a", "windows", `a\b`),
  ])
}

test "a new snapshot goes to the named platforms that have none" {
  ledger = Ledger.of([approved("a", "windows", "theirs")])
  group = only_group(ledger, run_on("linux", [output("a", "ours")]))
  expect ledger.accept(group, also_for: ["mac", "windows"]) == Ledger.of([
    approved("a", "linux", "ours"),
    approved("a", "mac", "ours"),
    approved("a", "windows", "theirs"),
  ])
}

test "a removal doesn't spread to a platform where the test may not have run" {
  ledger = Ledger.of([approved("a", "linux", "text"), approved("a", "mac", "text")])
  group = only_group(ledger, Run { platform: "linux", outputs: [], finished: ["a"] })
  expect ledger.accept(group, also_for: ["mac"]) == Ledger.of([approved("a", "mac", "text")])
}

test "a snapshot that's left out of a group stays as it was" {
  ledger = Ledger.of([approved("count", "linux", "1 item"), approved("version", "linux", "v 1")])
  group = only_group(ledger, run_on("linux", [output("count", "2 item"), output("version", "v 2")]))
  expect ledger.accept(group.without([id("count"), id("unknown")]))
    == Ledger.of([approved("count", "linux", "1 item"), approved("version", "linux", "v 2")])

  expect ledger.accept(group.without(group.changes.keys())) == ledger
}

test "accepting stores an output even if its test didn't finish" {
  ledger = Ledger.of([approved("a", "linux", "one\ndone\n"), approved("b", "linux", "two\ndone\n")])
  outputs = [output("a", "one\n"), output("b", "two\n")]
  expect ledger.accept(only_group(ledger, Run { platform: "linux", outputs, finished: ["a"] }))
    == Ledger.of([approved("a", "linux", "one\n"), approved("b", "linux", "two\n")])
}
