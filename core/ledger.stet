// The approved texts: how they're stored, looked up and saved. Only this module and its parts can
// change one, and they let a caller do so only by accepting or renaming.

part ledger/accepting, ledger/renaming, ledger/refusals, ledger/equality

import json
import ./groups { Change, Group }
import ./saved

// A test may have several snapshots, which it tells apart by name.
pub data SnapshotId { test: Text, name: Text = "" }

pub SnapshotId is Ordered

pub SnapshotId is Shown {
  fn text(self) -> Text {
    if @name.is_empty() { @test } else { "{@test} / {@name}" }
  }
}

// The text that a test has to reproduce on one platform.
pub data Snapshot { id: SnapshotId, platform: Text, text: Text }

// The platforms that agree on one text for a snapshot.
pub data Variant { platforms: List<Text>, text: Text }

// Holds each snapshot's text by platform. There's no default text for other platforms to fall back
// on, since approving one would change what they expect.
//
// Copies of a ledger share their texts, since a caller who catches a refusal makes one per call.
pub type Ledger { texts: Map<SnapshotId, Frozen<Map<Text, Text>>> }
  // An entry with no text would make two ledgers unequal though they expect the same.
  claim every _, by_platform in @texts { not by_platform.is_empty() }

pub Ledger is Equal

// Returns the text that's approved for a platform, if there is one.
pub fn Ledger.expected(self, id: SnapshotId, platform: Str) -> Str? {
  (try @texts.get(id)).get(platform)
}

// `set` and `remove` have to stay private, since they change a text without a review.
fn Ledger.set(edit self, id: SnapshotId, platform: Str, text: Str) {
  @texts.get_or_insert_by(id, () => Frozen.of(Map())).edit_value(texts => texts.set(platform, text))
}

fn Ledger.remove(edit self, id: SnapshotId, platform: Str) {
  edit texts = @texts.get(id) else return
  _ = texts.edit_value(by_platform => by_platform.swap_remove(platform))
  if texts.is_empty() { @texts.swap_remove(id) }
}

pub fn Ledger.new() -> Ledger {
  claim every id: SnapshotId, platform: Text { result.expected(id, platform) is none }

  Ledger { texts: Map() }
}

// Makes a ledger from snapshots that are already approved.
pub fn Ledger.of(snapshots: [Snapshot]) -> Ledger fails ConflictingSnapshots {
  claim fails == any a in snapshots {
    any b in snapshots {
      a.id == b.id and a.platform == b.platform and a.text != b.text
    }
  }

  claim if fails ConflictingSnapshots { id, platform } {
    any a in snapshots {
      a.id == id
        and a.platform == platform
        and any b in snapshots { b.id == id and b.platform == platform and a.text != b.text }
    }
  }

  claim if succeeds { holds_exactly(result, snapshots) }

  var ledger = Ledger.new()
  for at, snapshot in snapshots {
    invariant holds_exactly(ledger, snapshots[..at])

    if ledger.expected(snapshot.id, snapshot.platform) is some(text) and text != snapshot.text {
      fail ConflictingSnapshots { id: snapshot.id, platform: snapshot.platform }
    }

    ledger.set(snapshot.id, snapshot.platform, snapshot.text)
  }

  ledger
}

spec fn holds_exactly(ledger: Ledger, snapshots: [Snapshot]) -> Bool {
  (every given in snapshots { ledger.expected(given.id, given.platform) == given.text })
    and every id: SnapshotId, platform: Text {
      ledger.expected(id, platform) is none
        or any given in snapshots { given.id == id and given.platform == platform }
    }
}

// Lists the snapshots that any platform has a text for, in order.
pub fn Ledger.ids(self) -> List<SnapshotId> {
  claim every id: SnapshotId {
    result.has(id) == any platform: Text { @expected(id, platform) is not none }
  }

  prove every id, texts in @texts { @expected(id, texts.key_at(0)) is not none }
  @texts.keys().sorted()
}

// Lists a snapshot's different texts, in order of their platforms' names.
pub fn Ledger.variants(self, id: SnapshotId) -> List<Variant> {
  // Each platform is listed with its own text, and none that has a text is left out.
  claim every variant in result {
    not variant.platforms.is_empty()
      and every platform in variant.platforms { @expected(id, platform) == variant.text }
  }

  claim every platform: Text {
    @expected(id, platform) is none or any variant in result { variant.platforms.has(platform) }
  }

  texts = @texts.get(id) else return []
  var platforms_by_text = Map<Str, List<Text>>()
  names = texts.keys().sorted()
  for at, platform in names {
    invariant every text, platforms in platforms_by_text {
      not platforms.is_empty() and every listed in platforms { texts.get(listed) == text }
    }

    invariant every done in names[..at] {
      texts.get(done) is some(text)
        and platforms_by_text.get(text) is some(platforms)
        and platforms.has(done)
    }

    platforms_by_text.get_or_insert(texts[platform], []).push(platform)
  }

  platforms_by_text.map((text, platforms) => Variant { platforms, text })
}

// Equal ledgers give equal text, whatever order their snapshots were accepted in.
pub fn Ledger.to_json(self) -> Text { saved.encode(self) }

// Reads what `to_json` wrote, or a merge of such files that leaves each text where it was saved.
pub fn Ledger.from_json(source: [u8]) -> Ledger
    fails json.Error | ConflictingSnapshots | UnsavedText {
  claim if succeeds { saved.is_file_of(source, result) }

  saved.decode(source)
}
