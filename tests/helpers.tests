import approvals { Output, Run, Snapshot, SnapshotId }

pub fn id(test: Str, name: Str = "") -> SnapshotId { SnapshotId { test, name } }

pub fn approved(test: Str, platform: Str, text: Str) -> Snapshot {
  Snapshot { id: id(test), platform, text }
}

pub fn output(test: Str, text: Str) -> Output { Output { id: id(test), text } }

// A run in which the tests that finished are those that produced an output.
pub fn run_on(platform: Str, outputs: [Output]) -> Run {
  Run { platform, outputs, finished: outputs.map(produced => produced.id.test) }
}
