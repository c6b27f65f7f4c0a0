// Compares test outputs with approved snapshots, and manages their review.
//
// The package reads and writes nothing itself. README.md has an example.

pub module

import ./core/ledger

pub type SnapshotId = ledger.SnapshotId
pub type Snapshot = ledger.Snapshot
pub type Variant = ledger.Variant
pub type Ledger = ledger.Ledger
pub type ConflictingSnapshots = ledger.ConflictingSnapshots
