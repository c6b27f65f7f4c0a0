// Compares test outputs with approved snapshots, and manages their review.
//
// The package reads and writes nothing itself. README.md has an example.

pub module

// A panic would lose a whole test run's review, so each index and sum has to be proved.
must only panic explicitly

import ./core/comparison
import ./core/groups
import ./core/ledger
import ./core/review
import ./core/rewrites

pub type SnapshotId = ledger.SnapshotId
pub type Snapshot = ledger.Snapshot
pub type Variant = ledger.Variant
pub type Ledger = ledger.Ledger
pub type ConflictingSnapshots = ledger.ConflictingSnapshots
pub type StaleReview = ledger.StaleReview
pub type UnknownTest = ledger.UnknownTest
pub type UnsavedText = ledger.UnsavedText

pub type Output = review.Output
pub type Run = review.Run
pub type Status = review.Status
pub type Review = review.Review
pub type ConflictingOutputs = review.ConflictingOutputs

pub type Rewrite = rewrites.Rewrite
pub type Rewrites = rewrites.Rewrites
pub type DuplicateRewrite = rewrites.DuplicateRewrite

pub type Group = groups.Group
pub type Pattern = groups.Pattern
pub type Change = groups.Change
pub type Replacement = comparison.Replacement
