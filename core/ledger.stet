// The approved texts. Only this module can change one.

import json
import ./groups { Change, Group }
import ./saved

// A test may have several snapshots, which it tells apart by name.
pub data SnapshotId { test: Text, name: Text = "" }

pub SnapshotId is Ordered

pub SnapshotId is Shown {
  fn text(self) -> Text {
    if @name.is_empty() { @test } else { "{@test} / {@name}" }
  }
}

// The text that a test has to reproduce on one platform.
pub data Snapshot { id: SnapshotId, platform: Text, text: Text }

// Holds each snapshot's text by platform. There's no default text for other platforms to fall back
// on, since approving one would change what they expect.
pub type Ledger { texts: Map<SnapshotId, Map<Text, Text>> }

pub Ledger is Equal

// One snapshot was given two different texts for the same platform.
pub data ConflictingSnapshots { id: SnapshotId, platform: Text }

pub ConflictingSnapshots is Shown {
  fn text(self) -> Text { "{@id} has two different approved texts for {@platform}" }
}

pub fn Ledger.new() -> Ledger {
  claim every id: SnapshotId, platform: Text { result.expected(id, platform) is none }

  Ledger { texts: Map() }
}

// Makes a ledger from snapshots that are already approved.
pub fn Ledger.of(snapshots: [Snapshot]) -> Ledger fails ConflictingSnapshots {
  var ledger = Ledger.new()
  for snapshot in snapshots {
    if ledger.expected(snapshot.id, snapshot.platform) is some(text) and text != snapshot.text {
      fail ConflictingSnapshots { id: snapshot.id, platform: snapshot.platform }
    }

    ledger.set(snapshot.id, snapshot.platform, snapshot.text)
  }

  ledger
}

// Reads what `to_json` wrote.
pub fn Ledger.from_json(source: [u8]) -> Ledger fails json.Error | ConflictingSnapshots {
  saved.decode(source)
}

// Equal ledgers give equal text, whatever order their snapshots were accepted in.
pub fn Ledger.to_json(self) -> Text { saved.encode(self) }

// Returns the text that's approved for a platform, if there is one.
pub fn Ledger.expected(self, id: SnapshotId, platform: Str) -> Str? {
  (try @texts.get(id)).get(platform)
}

// Lists the snapshots that any platform has a text for, in order.
pub fn Ledger.ids(self) -> List<SnapshotId> { @texts.keys().sorted() }

// The platforms that agree on one text for a snapshot.
pub data Variant { platforms: List<Text>, text: Text }

// Lists a snapshot's different texts, in order of their platforms' names.
pub fn Ledger.variants(self, id: SnapshotId) -> List<Variant> {
  texts = @texts.get(id) else return []
  var platforms_by_text = Map<Str, List<Text>>()
  for platform in texts.keys().sorted() {
    platforms_by_text.get_or_insert(texts[platform], []).push(platform)
  }

  platforms_by_text.map((text, platforms) => Variant { platforms, text })
}

// A snapshot in the group has been given another text, or removed, since the review.
pub data StaleReview { id: SnapshotId, platform: Text }

pub StaleReview is Shown {
  fn text(self) -> Text { "{@id} has changed for {@platform} since it was reviewed" }
}

// Returns the ledger with all of a group's changes made, for the platform that was reviewed. A
// change that has already been made is no obstacle, so a group can be accepted twice.
//
// A platform in `also_for` gets a new text too, wherever it expected what the reviewed one did.
// Where it differed, it keeps its variant. It never loses a snapshot, since only a run on that
// platform can show that one is obsolete there.
pub fn Ledger.accept(take self, group: Group, also_for: [Text] = []) -> Ledger fails StaleReview {
  for id, change in group.changes {
    current = @expected(id, group.platform)
    if current != change.before and current != change.after {
      fail StaleReview { id, platform: group.platform }
    }
  }

  for id, change in group.changes { @apply(id, change, group.platform, also_for) }
  self
}

fn Ledger.apply(edit self, id: SnapshotId, change: Change, platform: Str, also_for: [Text]) {
  text = change.after else return @remove(id, platform)
  for other in also_for {
    if @expected(id, other) == change.before { @set(id, other, text) }
  }

  @set(id, platform, text)
}

fn Ledger.set(edit self, id: SnapshotId, platform: Str, text: Str) {
  @texts.get_or_insert(id, Map())[platform] = text
}

fn Ledger.remove(edit self, id: SnapshotId, platform: Str) {
  edit texts = @texts.get(id) else return
  texts.swap_remove(platform)
  if texts.is_empty() { @texts.swap_remove(id) }
}
