// The ways in which a ledger's calls can fail.

part of ledger

// One snapshot was given two different texts for the same platform.
pub data ConflictingSnapshots { id: SnapshotId, platform: Text }

pub ConflictingSnapshots is Shown {
  fn text(self) -> Text { "{@id} has two different approved texts for {@platform}" }
}

// A file gives a snapshot and platform a text that `to_json` didn't write for them.
pub data UnsavedText { id: SnapshotId, platform: Text }

pub UnsavedText is Shown {
  fn text(self) -> Text {
    "{@id} has a text that wasn't saved for {@platform}, so the file was merged or edited"
  }
}

// A snapshot in the group has been given another text, or removed, since the review.
pub data StaleReview { id: SnapshotId, platform: Text }

pub StaleReview is Shown {
  fn text(self) -> Text { "{@id} has changed for {@platform} since it was reviewed" }
}

// A test that was to be renamed has no snapshot on any platform, so its name may be mistyped.
pub data UnknownTest { test: Text }

pub UnknownTest is Shown {
  fn text(self) -> Text { "no test named \"{@test}\" has a snapshot" }
}
