import approvals { Snapshot, SnapshotId }

pub fn id(test: Str, name: Str = "") -> SnapshotId { SnapshotId { test, name } }

pub fn approved(test: Str, platform: Str, text: Str) -> Snapshot {
  Snapshot { id: id(test), platform, text }
}
