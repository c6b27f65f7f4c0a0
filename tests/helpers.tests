import approvals { Group, Ledger, Output, Review, Run, Snapshot, SnapshotId }

pub fn id(test: Str, name: Str = "") -> SnapshotId { SnapshotId { test, name } }

pub fn approved(test: Str, platform: Str, text: Str) -> Snapshot {
  Snapshot { id: id(test), platform, text }
}

pub fn output(test: Str, text: Str) -> Output { Output { id: id(test), text } }

// A run in which the tests that finished are those that produced an output.
pub fn run_on(platform: Str, outputs: [Output]) -> Run {
  Run { platform, outputs, finished: outputs.map(produced => produced.id.test) }
}

// Reviews a run on linux of tests that each have a name, an approved text and an output.
pub fn review_of(tests: [(Str, Str, Str)]) -> Review {
  ledger = Ledger.of(tests.map(((name, before, _)) => approved(name, "linux", before)))
  Review.of(ledger, run_on("linux", tests.map(((name, _, after)) => output(name, after))))
}

pub fn tests_by_group(review: Review) -> List<List<Text>> {
  review.groups.map(group => group.changes.map((member, _) => member.test))
}

pub fn only_group(ledger: Ledger, run: Run) -> Group {
  [group] = Review.of(ledger, run).groups else panic("expected one group")
  group
}
