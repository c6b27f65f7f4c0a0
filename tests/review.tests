import approvals { ConflictingOutputs, Ledger, Output, Review, Run, Snapshot, SnapshotId }
import ./helpers { approved, id, output, run_on }

test "each snapshot gets its mark, in order" {
  ledger = Ledger.of(["e", "d", "b", "a"].map(name => approved(name, "linux", "old")))
  review = Review.of(ledger, Run {
    platform: "linux",
    outputs: [output("c", "first"), output("b", "other"), output("a", "old")],
    finished: ["a", "b", "c", "d"],
  })

  expect review.statuses.keys() == [id("a"), id("b"), id("c"), id("d"), id("e")]
  expect review.statuses.values() == [:matching, :changed, :new, :obsolete, :unchecked]
  expect review.marked(:obsolete) == [id("d")]
  expect not review.is_clean()
}

test "a test that stopped early has its outputs compared, and the rest left unchecked" {
  ledger = Ledger.of(["1", "2", "3"].map(name => {
    Snapshot { id: id("steps", name), platform: "linux", text: "old" }
  }))

  outputs: List<Output> = [
    Output { id: id("steps", "1"), text: "old" },
    Output { id: id("steps", "2"), text: "other" },
  ]

  stopped = Review.of(ledger, Run { platform: "linux", outputs, finished: [] })
  expect stopped.statuses.values() == [:matching, :changed, :unchecked]

  finished = Review.of(ledger, Run { platform: "linux", outputs, finished: ["steps"] })
  expect finished.statuses.values() == [:matching, :changed, :obsolete]
}

test "a run in which nothing finished makes nothing obsolete" {
  review = Review.of(Ledger.of([approved("a", "linux", "old")]), run_on("linux", []))
  expect review.marked(:unchecked) == [id("a")]
  expect review.is_clean()
}

test "another platform's snapshot is neither obsolete nor a match here" {
  ledger = Ledger.of([approved("a", "mac", "text"), approved("b", "mac", "text")])
  run = Run { platform: "linux", outputs: [output("a", "text")], finished: ["a", "b"] }
  expect Review.of(ledger, run).statuses == Map.of_pairs([(id("a"), :new)])
}

test "texts are compared exactly" {
  ledger = Ledger.of([approved("a", "linux", "café\n")])
  text = each("café", "café\r\n", "café \n", "Café\n", "cafe\u{301}\n", "")
  expect Review.of(ledger, run_on("linux", [output("a", text)])).marked(:changed) == [id("a")]
}

test "an empty output is an output" {
  ledger = Ledger.of([approved("a", "linux", "")])
  review = Review.of(ledger, run_on("linux", [output("a", ""), output("b", "")]))
  expect review.statuses.values() == [:matching, :new]
}

test "a retried test may repeat an output, but not contradict it" {
  repeated = run_on("linux", [output("a", "one"), output("a", "one")])
  expect Review.of(Ledger.new(), repeated).marked(:new) == [id("a")]

  flaky = run_on("linux", [output("a", "one"), output("a", "two")])
  expect Review.of(Ledger.new(), flaky) fails ConflictingOutputs {
    id: SnapshotId { test: "a", .. },
  }
}
