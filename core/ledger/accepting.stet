// Accepting a group, which is the only way to replace or remove an approved text.

part of ledger

// Returns the ledger with all of a group's changes made, for the platform that was reviewed. A
// change that has already been made is no obstacle, so a group can be accepted twice.
//
// A platform in `also_for` gets a new text too, wherever it expected what the reviewed one did.
// Where it differed, it keeps its variant. It never loses a snapshot, since only a run on that
// platform can show that one is obsolete there.
pub fn Ledger.accept(take self, group: Group, also_for: [Text] = []) -> Ledger fails StaleReview {
  claim fails == any id, change in group.changes {
    (old self).expected(id, group.platform) != change.before
      and (old self).expected(id, group.platform) != change.after
  }

  // A refusal names a snapshot that really is stale, so a caller knows which to leave out.
  claim if fails StaleReview { id, platform } {
    current = (old self).expected(id, platform)
    platform == group.platform
      and group.changes.get(id) is some(change)
      and current != change.before
      and current != change.after
  }

  claim if succeeds {
    every id, change in group.changes {
      every platform: Text {
        had = (old self).expected(id, platform)
        result.expected(id, platform) == accepted(change, group.platform, also_for, platform, had)
      }
    }
  }

  // Nothing changes outside the group, or for a platform that wasn't named.
  claim if succeeds {
    every id: SnapshotId, platform: Text {
      if not group.changes.has(id) or (platform != group.platform and not also_for.has(platform)) {
        result.expected(id, platform) == (old self).expected(id, platform)
      }
    }
  }

  for id, change in group.changes {
    current = @expected(id, group.platform)
    if current != change.before and current != change.after {
      fail StaleReview { id, platform: group.platform }
    }
  }

  for id, change in group.changes {
    invariant every done: SnapshotId, platform: Text {
      had = (old self).expected(done, platform)
      if group.changes.get(done) is some(made) and not _rest.has(done) {
        @expected(done, platform) == accepted(made, group.platform, also_for, platform, had)
      } else {
        @expected(done, platform) == had
      }
    }

    @apply(id, change, group.platform, also_for)
  }

  self
}

fn Ledger.apply(edit self, id: SnapshotId, change: Change, reviewed: Str, also_for: [Text]) {
  claim every any_id: SnapshotId, platform: Text {
    had = (old self).expected(any_id, platform)
    now = @expected(any_id, platform)
    if any_id == id {
      now == accepted(change, reviewed, also_for, platform, had)
    } else {
      now == had
    }
  }

  text = change.after else return @remove(id, reviewed)
  for at, other in also_for {
    invariant every any_id: SnapshotId, platform: Text {
      had = (old self).expected(any_id, platform)
      has_followed = any_id == id and also_for[..at].has(platform) and had == change.before
      @expected(any_id, platform) == if has_followed { change.after } else { had }
    }

    if @expected(id, other) == change.before { @set(id, other, text) }
  }

  @set(id, reviewed, text)
}

// What a platform expects once a change has been accepted, given the text that it had.
spec fn accepted(
  change: Change,
  reviewed: Str,
  also_for: [Text],
  platform: Str,
  had: Str?,
) -> Str? {
  follows = also_for.has(platform) and had == change.before and change.after is not none
  if platform == reviewed or follows { change.after } else { had }
}
