// The approved texts. Only this module can change one.

import json
import ./groups { Change, Group }
import ./saved

// A test may have several snapshots, which it tells apart by name.
pub data SnapshotId { test: Text, name: Text = "" }

pub SnapshotId is Ordered

pub SnapshotId is Shown {
  fn text(self) -> Text {
    if @name.is_empty() { @test } else { "{@test} / {@name}" }
  }
}

// The text that a test has to reproduce on one platform.
pub data Snapshot { id: SnapshotId, platform: Text, text: Text }

// Holds each snapshot's text by platform. There's no default text for other platforms to fall back
// on, since approving one would change what they expect.
//
// Copies of a ledger share their texts, since a caller who catches a refusal makes one per call.
pub type Ledger { texts: Map<SnapshotId, Frozen<Map<Text, Text>>> }
  // An entry with no text would make two ledgers unequal though they expect the same.
  claim every _, by_platform in @texts { not by_platform.is_empty() }

pub Ledger is Equal

// Two ledgers that expect the same texts are equal, however they were made.
pub proof fn equal_by_texts(a: Ledger, b: Ledger) {
  require every id: SnapshotId, platform: Text {
    a.expected(id, platform) == b.expected(id, platform)
  }

  claim a == b

  entries_match(a, b)
  entries_match(b, a)
}

proof fn entries_match(a: Ledger, b: Ledger) {
  require every id: SnapshotId, platform: Text {
    a.expected(id, platform) == b.expected(id, platform)
  }

  claim every id, texts in a.texts {
    b.texts.get(id) is some(others)
      and every platform, text in texts { others.get(platform) == text }
  }

  prove every id, texts in a.texts { b.expected(id, texts.key_at(0)) is not none }
}

// One snapshot was given two different texts for the same platform.
pub data ConflictingSnapshots { id: SnapshotId, platform: Text }

pub ConflictingSnapshots is Shown {
  fn text(self) -> Text { "{@id} has two different approved texts for {@platform}" }
}

pub fn Ledger.new() -> Ledger {
  claim every id: SnapshotId, platform: Text { result.expected(id, platform) is none }

  Ledger { texts: Map() }
}

// Makes a ledger from snapshots that are already approved.
pub fn Ledger.of(snapshots: [Snapshot]) -> Ledger fails ConflictingSnapshots {
  claim fails == any a in snapshots {
    any b in snapshots {
      a.id == b.id and a.platform == b.platform and a.text != b.text
    }
  }

  claim if fails ConflictingSnapshots { id, platform } {
    any a in snapshots {
      a.id == id
        and a.platform == platform
        and any b in snapshots { b.id == id and b.platform == platform and a.text != b.text }
    }
  }

  claim if succeeds { holds_exactly(result, snapshots) }

  var ledger = Ledger.new()
  for at, snapshot in snapshots {
    invariant holds_exactly(ledger, snapshots[..at])

    if ledger.expected(snapshot.id, snapshot.platform) is some(text) and text != snapshot.text {
      fail ConflictingSnapshots { id: snapshot.id, platform: snapshot.platform }
    }

    ledger.set(snapshot.id, snapshot.platform, snapshot.text)
  }

  ledger
}

spec fn holds_exactly(ledger: Ledger, snapshots: [Snapshot]) -> Bool {
  (every given in snapshots { ledger.expected(given.id, given.platform) == given.text })
    and every id: SnapshotId, platform: Text {
      ledger.expected(id, platform) is none
        or any given in snapshots { given.id == id and given.platform == platform }
    }
}

// A file gives a snapshot and platform a text that `to_json` didn't write for them.
pub data UnsavedText { id: SnapshotId, platform: Text }

pub UnsavedText is Shown {
  fn text(self) -> Text {
    "{@id} has a text that wasn't saved for {@platform}, so the file was merged or edited"
  }
}

// Reads what `to_json` wrote, or a merge of such files that leaves each text where it was saved.
pub fn Ledger.from_json(source: [u8]) -> Ledger
    fails json.Error | ConflictingSnapshots | UnsavedText {
  claim if succeeds { saved.is_file_of(source, result) }

  saved.decode(source)
}

// Equal ledgers give equal text, whatever order their snapshots were accepted in.
pub fn Ledger.to_json(self) -> Text { saved.encode(self) }

// Returns the text that's approved for a platform, if there is one.
pub fn Ledger.expected(self, id: SnapshotId, platform: Str) -> Str? {
  (try @texts.get(id)).get(platform)
}

// Lists the snapshots that any platform has a text for, in order.
pub fn Ledger.ids(self) -> List<SnapshotId> {
  claim every id: SnapshotId {
    result.has(id) == any platform: Text { @expected(id, platform) is not none }
  }

  prove every id, texts in @texts { @expected(id, texts.key_at(0)) is not none }
  @texts.keys().sorted()
}

// The platforms that agree on one text for a snapshot.
pub data Variant { platforms: List<Text>, text: Text }

// Lists a snapshot's different texts, in order of their platforms' names.
pub fn Ledger.variants(self, id: SnapshotId) -> List<Variant> {
  // Each platform is listed with its own text, and none that has a text is left out.
  claim every variant in result {
    not variant.platforms.is_empty()
      and every platform in variant.platforms { @expected(id, platform) == variant.text }
  }

  claim every platform: Text {
    @expected(id, platform) is none or any variant in result { variant.platforms.has(platform) }
  }

  texts = @texts.get(id) else return []
  var platforms_by_text = Map<Str, List<Text>>()
  names = texts.keys().sorted()
  for at, platform in names {
    invariant every text, platforms in platforms_by_text {
      not platforms.is_empty() and every listed in platforms { texts.get(listed) == text }
    }

    invariant every done in names[..at] {
      texts.get(done) is some(text)
        and platforms_by_text.get(text) is some(platforms)
        and platforms.has(done)
    }

    platforms_by_text.get_or_insert(texts[platform], []).push(platform)
  }

  platforms_by_text.map((text, platforms) => Variant { platforms, text })
}

// A snapshot in the group has been given another text, or removed, since the review.
pub data StaleReview { id: SnapshotId, platform: Text }

pub StaleReview is Shown {
  fn text(self) -> Text { "{@id} has changed for {@platform} since it was reviewed" }
}

// Returns the ledger with all of a group's changes made, for the platform that was reviewed. A
// change that has already been made is no obstacle, so a group can be accepted twice.
//
// A platform in `also_for` gets a new text too, wherever it expected what the reviewed one did.
// Where it differed, it keeps its variant. It never loses a snapshot, since only a run on that
// platform can show that one is obsolete there.
pub fn Ledger.accept(take self, group: Group, also_for: [Text] = []) -> Ledger fails StaleReview {
  claim fails == any id, change in group.changes {
    (old self).expected(id, group.platform) != change.before
      and (old self).expected(id, group.platform) != change.after
  }

  // A refusal names a snapshot that really is stale, so a caller knows which to leave out.
  claim if fails StaleReview { id, platform } {
    current = (old self).expected(id, platform)
    platform == group.platform
      and group.changes.get(id) is some(change)
      and current != change.before
      and current != change.after
  }

  claim if succeeds {
    every id, change in group.changes {
      every platform: Text {
        had = (old self).expected(id, platform)
        result.expected(id, platform) == accepted(change, group.platform, also_for, platform, had)
      }
    }
  }

  // Nothing changes outside the group, or for a platform that wasn't named.
  claim if succeeds {
    every id: SnapshotId, platform: Text {
      if not group.changes.has(id) or (platform != group.platform and not also_for.has(platform)) {
        result.expected(id, platform) == (old self).expected(id, platform)
      }
    }
  }

  for id, change in group.changes {
    current = @expected(id, group.platform)
    if current != change.before and current != change.after {
      fail StaleReview { id, platform: group.platform }
    }
  }

  for id, change in group.changes {
    invariant every done: SnapshotId, platform: Text {
      had = (old self).expected(done, platform)
      if group.changes.get(done) is some(made) and not _rest.has(done) {
        @expected(done, platform) == accepted(made, group.platform, also_for, platform, had)
      } else {
        @expected(done, platform) == had
      }
    }

    @apply(id, change, group.platform, also_for)
  }

  self
}

// What a platform expects once a change has been accepted, given the text that it had.
spec fn accepted(
  change: Change,
  reviewed: Str,
  also_for: [Text],
  platform: Str,
  had: Str?,
) -> Str? {
  follows = also_for.has(platform) and had == change.before and change.after is not none
  if platform == reviewed or follows { change.after } else { had }
}

fn Ledger.apply(edit self, id: SnapshotId, change: Change, reviewed: Str, also_for: [Text]) {
  claim every any_id: SnapshotId, platform: Text {
    had = (old self).expected(any_id, platform)
    now = @expected(any_id, platform)
    if any_id == id {
      now == accepted(change, reviewed, also_for, platform, had)
    } else {
      now == had
    }
  }

  text = change.after else return @remove(id, reviewed)
  for at, other in also_for {
    invariant every any_id: SnapshotId, platform: Text {
      had = (old self).expected(any_id, platform)
      has_followed = any_id == id and also_for[..at].has(platform) and had == change.before
      @expected(any_id, platform) == if has_followed { change.after } else { had }
    }

    if @expected(id, other) == change.before { @set(id, other, text) }
  }

  @set(id, reviewed, text)
}

// A test that was to be renamed has no snapshot on any platform, so its name may be mistyped.
pub data UnknownTest { test: Text }

pub UnknownTest is Shown {
  fn text(self) -> Text { "no test named \"{@test}\" has a snapshot" }
}

// Returns the ledger with all of a test's snapshots under a new name, on every platform.
//
// A test that already has that name keeps its own snapshots too. If both have a text for one
// snapshot and platform, those have to be the same, since only an acceptance may replace one.
pub fn Ledger.rename_test(take self, from: Str, to: Str) -> Ledger
    fails UnknownTest | ConflictingSnapshots {
  // Each text of the old name is approved under the new one, for the same snapshot and platform.
  claim if succeeds {
    every id: SnapshotId, platform: Text {
      if id.test == from and (old self).expected(id, platform) is some(text) {
        result.expected(SnapshotId { test: to, name: id.name }, platform) == text
      }
    }
  }

  // No other test loses a text or has one replaced, not even the one with the new name.
  claim if succeeds {
    every id: SnapshotId, platform: Text {
      if id.test != from and (old self).expected(id, platform) is some(text) {
        result.expected(id, platform) == text
      }
    }
  }

  // Nothing is left under the old name, the new one gains nothing else, and no other test changes.
  claim if succeeds {
    every id: SnapshotId, platform: Text {
      result.expected(id, platform) == renamed(old self, from, to, id, platform)
    }
  }

  // The old name is unknown exactly when it has no text at all.
  claim (fails UnknownTest { .. }) == every id: SnapshotId, platform: Text {
    id.test != from or (old self).expected(id, platform) is none
  }

  claim if fails UnknownTest { test } { test == from }

  // The only other refusal is for a text that would be lost, and it says which.
  claim if fails ConflictingSnapshots { id, platform } {
    id.test == to
      and (old self).expected(SnapshotId { test: from, name: id.name }, platform) is some(moved)
      and (old self).expected(id, platform) is some(kept)
      and moved != kept
  }

  moving = @texts.filter_map((id, _) => if id.test == from { id } else { none })
  if moving.is_empty() { fail UnknownTest { test: from } }

  // Any one text shows that the old name is known.
  prove moving[0].test == from and @expected(moving[0], @texts[moving[0]].key_at(0)) is not none
  if from == to { return self }

  // A refusal drops this half-renamed ledger. A caller who still uses theirs has passed a copy.
  for at, source in moving {
    invariant every id: SnapshotId, platform: Text {
      has_moved = moving[..at].has(SnapshotId { test: from, name: id.name })
      had = (old self).expected(id, platform)
      now = @expected(id, platform)
      now == (if has_moved { renamed(old self, from, to, id, platform) } else { had })
        and (id.test == from or had is none or now == had)
    }

    @move(source, SnapshotId { test: to, name: source.name })
  }

  self
}

// What a platform expects once a test has been renamed.
spec fn renamed(ledger: Ledger, from: Str, to: Str, id: SnapshotId, platform: Str) -> Str? {
  had = ledger.expected(id, platform)
  if id.test == to {
    ledger.expected(SnapshotId { test: from, name: id.name }, platform) else had
  } else if id.test == from {
    none
  } else {
    had
  }
}

fn Ledger.move(edit self, source: SnapshotId, target: SnapshotId) fails ConflictingSnapshots {
  require source != target
  claim if succeeds {
    every id: SnapshotId, platform: Text {
      had = (old self).expected(id, platform)
      now = @expected(id, platform)
      if id == target {
        now == ((old self).expected(source, platform) else had) and (had is none or now == had)
      } else {
        now == if id == source { none } else { had }
      }
    }
  }

  claim if fails ConflictingSnapshots { id, platform } {
    id == target
      and (old self).expected(source, platform) is some(moved)
      and (old self).expected(target, platform) is some(kept)
      and moved != kept
  }

  texts = @texts.swap_remove(source) else return
  if not @texts.has(target) {
    @texts[target] = texts
    return
  }

  for platform, text in texts.value {
    invariant every id: SnapshotId, other: Text {
      had = (old self).expected(id, other)
      now = @expected(id, other)
      if id == target and texts.has(other) and not _rest.has(other) {
        now == texts.get(other) and (had is none or now == had)
      } else {
        now == if id == source { none } else { had }
      }
    }

    if @expected(target, platform) is some(kept) and kept != text {
      fail ConflictingSnapshots { id: target, platform }
    }

    @set(target, platform, text)
  }
}

fn Ledger.set(edit self, id: SnapshotId, platform: Str, text: Str) {
  @texts.get_or_insert_by(id, () => Frozen.of(Map())).edit_value(texts => texts.set(platform, text))
}

fn Ledger.remove(edit self, id: SnapshotId, platform: Str) {
  edit texts = @texts.get(id) else return
  _ = texts.edit_value(by_platform => by_platform.swap_remove(platform))
  if texts.is_empty() { @texts.swap_remove(id) }
}
