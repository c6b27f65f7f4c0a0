// Renaming a test, which moves its texts and never loses one.

part of ledger

// Returns the ledger with all of a test's snapshots under a new name, on every platform.
//
// A test that already has that name keeps its own snapshots too. If both have a text for one
// snapshot and platform, those have to be the same, since only an acceptance may replace one.
pub fn Ledger.rename_test(take self, from: Str, to: Str) -> Ledger
    fails UnknownTest | ConflictingSnapshots {
  // Each text of the old name is approved under the new one, for the same snapshot and platform.
  claim if succeeds {
    every id: SnapshotId, platform: Text {
      if id.test == from and (old self).expected(id, platform) is some(text) {
        result.expected(SnapshotId { test: to, name: id.name }, platform) == text
      }
    }
  }

  // No other test loses a text or has one replaced, not even the one with the new name.
  claim if succeeds {
    every id: SnapshotId, platform: Text {
      if id.test != from and (old self).expected(id, platform) is some(text) {
        result.expected(id, platform) == text
      }
    }
  }

  // Nothing is left under the old name, the new one gains nothing else, and no other test changes.
  claim if succeeds {
    every id: SnapshotId, platform: Text {
      result.expected(id, platform) == renamed(old self, from, to, id, platform)
    }
  }

  // The old name is unknown exactly when it has no text at all.
  claim (fails UnknownTest { .. }) == every id: SnapshotId, platform: Text {
    id.test != from or (old self).expected(id, platform) is none
  }

  claim if fails UnknownTest { test } { test == from }

  // The only other refusal is for a text that would be lost, and it says which.
  claim if fails ConflictingSnapshots { id, platform } {
    id.test == to
      and (old self).expected(SnapshotId { test: from, name: id.name }, platform) is some(moved)
      and (old self).expected(id, platform) is some(kept)
      and moved != kept
  }

  moving = @texts.filter_map((id, _) => if id.test == from { id } else { none })
  if moving.is_empty() { fail UnknownTest { test: from } }

  // Any one text shows that the old name is known.
  prove moving[0].test == from and @expected(moving[0], @texts[moving[0]].key_at(0)) is not none
  if from == to { return self }

  // A refusal drops this half-renamed ledger. A caller who still uses theirs has passed a copy.
  for at, source in moving {
    invariant every id: SnapshotId, platform: Text {
      has_moved = moving[..at].has(SnapshotId { test: from, name: id.name })
      had = (old self).expected(id, platform)
      now = @expected(id, platform)
      now == (if has_moved { renamed(old self, from, to, id, platform) } else { had })
        and (id.test == from or had is none or now == had)
    }

    @move(source, SnapshotId { test: to, name: source.name })
  }

  self
}

fn Ledger.move(edit self, source: SnapshotId, target: SnapshotId) fails ConflictingSnapshots {
  require source != target
  claim if succeeds {
    every id: SnapshotId, platform: Text {
      had = (old self).expected(id, platform)
      now = @expected(id, platform)
      if id == target {
        now == ((old self).expected(source, platform) else had) and (had is none or now == had)
      } else {
        now == if id == source { none } else { had }
      }
    }
  }

  claim if fails ConflictingSnapshots { id, platform } {
    id == target
      and (old self).expected(source, platform) is some(moved)
      and (old self).expected(target, platform) is some(kept)
      and moved != kept
  }

  texts = @texts.swap_remove(source) else return
  if not @texts.has(target) {
    @texts[target] = texts
    return
  }

  for platform, text in texts.value {
    invariant every id: SnapshotId, other: Text {
      had = (old self).expected(id, other)
      now = @expected(id, other)
      if id == target and texts.has(other) and not _rest.has(other) {
        now == texts.get(other) and (had is none or now == had)
      } else {
        now == if id == source { none } else { had }
      }
    }

    if @expected(target, platform) is some(kept) and kept != text {
      fail ConflictingSnapshots { id: target, platform }
    }

    @set(target, platform, text)
  }
}

// What a platform expects once a test has been renamed.
spec fn renamed(ledger: Ledger, from: Str, to: Str, id: SnapshotId, platform: Str) -> Str? {
  had = ledger.expected(id, platform)
  if id.test == to {
    ledger.expected(SnapshotId { test: from, name: id.name }, platform) else had
  } else if id.test == from {
    none
  } else {
    had
  }
}
