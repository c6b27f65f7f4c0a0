// Laws about several calls. This file is only here for its proofs, and the package's users can't
// import it.
import ./approvals { Group, Ledger, Review, Rewrites, Run, SnapshotId, StaleReview }
import ./core/comparison { accounts_for }
import ./core/ledger { equal_by_texts }
import ./core/rewrites { applied }

// A caller who accepts every group unread approves the whole run, but can't harm what the run had
// no say in. The rewrites make no difference to that.
pub fn accept_everything(ledger: Ledger, run: Run, rewrites: Rewrites, also_for: [Text]) -> Ledger {
  // Accepting one group never makes another of the same review stale.
  claim never fails StaleReview

  // Every output is then the approved text, and a finished test has no other snapshots here.
  claim if succeeds {
    every output in run.outputs { result.expected(output.id, run.platform) == output.text }
  }

  claim if succeeds {
    every id: SnapshotId {
      if run.finished.has(id.test) and not run.outputs.any(output => output.id == id) {
        result.expected(id, run.platform) is none
      }
    }
  }

  // A snapshot that a skipped or stopped test didn't produce is kept as it was, on every platform.
  claim if succeeds {
    every id: SnapshotId, platform: Text {
      if not run.finished.has(id.test) and not run.outputs.any(output => output.id == id) {
        result.expected(id, platform) == ledger.expected(id, platform)
      }
    }
  }

  claim if succeeds {
    every id: SnapshotId, platform: Text {
      if platform != run.platform and not also_for.has(platform) {
        result.expected(id, platform) == ledger.expected(id, platform)
      }
    }
  }

  var updated = ledger
  review = Review.of(ledger, run, rewrites)
  groups = review.groups
  for at, group in groups {
    invariant every done in groups[..at] {
      every id, change in done.changes { updated.expected(id, run.platform) == change.after }
    }

    invariant every id: SnapshotId {
      updated.expected(id, run.platform) == ledger.expected(id, run.platform)
        or any done in groups[..at] { done.changes.has(id) }
    }

    updated = updated.accept(group, also_for)
  }

  prove every output in run.outputs {
    updated.expected(output.id, run.platform) == output.text
  } by {
    prove review.statuses.get(output.id) is some(:matching | :new | :changed)
    prove every group in groups {
      if group.changes.get(output.id) is some(change) { change.after == output.text }
    }
  }

  prove every id: SnapshotId {
    if run.finished.has(id.test) and not run.outputs.any(output => output.id == id) {
      updated.expected(id, run.platform) is none
    }
  } by {
    prove review.statuses.get(id) is none | some(:obsolete)

    // A group can only remove such a snapshot.
    prove every group in groups {
      if group.changes.get(id) is some(change) { change.after is none }
    }
  }

  updated
}

// A reviewer reads only a group's pattern and whether it's rewritten, leaves some snapshots out,
// and accepts the rest into a ledger that may have changed since the review.
pub fn accept_by_pattern(
  reviewed: Ledger,
  run: Run,
  rewrites: Rewrites,
  pick: Size,
  left_out: [SnapshotId],
  current: Ledger,
  also_for: [Text],
) -> (Group, Ledger)? {
  // On any platform, a text is either as it was or has changed just as the pattern said.
  claim if succeeds and result is some((group, updated)) {
    every id: SnapshotId, platform: Text {
      had = current.expected(id, platform)
      now = updated.expected(id, platform)
      now == had
        or (not left_out.has(id) and match group.pattern {
          :changed(made) => had is some(before)
            and now is some(after)
            and accounts_for(made, compared(group, rewrites, before), after)
          :new(text) => had is none and now == text
          :ported(from, made) => had is none
            and reviewed.expected(id, from) is some(model)
            and now is some(after)
            and accounts_for(made, compared(group, rewrites, model), after)
          :obsolete => now is none and platform == run.platform and run.finished.has(id.test)
        })
    }
  }

  review = Review.of(reviewed, run, rewrites)
  picked = (try review.groups.get(pick)).without(left_out)
  (picked, current.accept(picked, also_for))
}

spec fn compared(group: Group, rewrites: Rewrites, text: Str) -> Str {
  require text.size <= Size.max_items()

  if group.is_rewritten { applied(rewrites.in_order, text) } else { text }
}

// A reviewer who trusts the rewrites accepts an explained group unread.
pub fn explained_means_rewrites_give_output(
  ledger: Ledger,
  run: Run,
  rewrites: Rewrites,
  pick: Size,
  left_out: [SnapshotId],
) -> Group? {
  // The rewrites turn the approved text, or the named platform's, into exactly the output.
  claim if succeeds and result is some(group) and group.is_explained() {
    source = if group.pattern is :ported(from, _) { from } else { run.platform }
    every id, _ in group.changes {
      ledger.expected(id, source) is some(text) and any output in run.outputs {
        output.id == id and output.text == applied(rewrites.in_order, text)
      }
    }
  }

  // A changed snapshot that they do explain is never put in any other kind of group.
  claim if succeeds and result is some(group) {
    every _, change in group.changes {
      if change.before is some(text) and change.after == applied(rewrites.in_order, text) {
        group.is_explained() and group.pattern is :changed(_)
      }
    }
  }

  review = Review.of(ledger, run, rewrites)
  whole = try review.groups.get(pick)
  prove every id, change in whole.changes {
    change.after is none
      or any output in run.outputs { output.id == id and change.after == output.text }
  }

  prove if whole.is_explained() {
    from = if whole.pattern is :ported(other, _) { other } else { run.platform }
    every id, change in whole.changes {
      ledger.expected(id, from) is some(text) and change.after == applied(rewrites.in_order, text)
    }
  }

  whole.without(left_out)
}

// The same run is reviewed with and without rewrites.
pub fn rewrites_change_no_status(ledger: Ledger, run: Run, rewrites: Rewrites) -> (Review, Review) {
  claim if succeeds {
    every id: SnapshotId { result.0.statuses.get(id) == result.1.statuses.get(id) }
  }

  (Review.of(ledger, run, rewrites), Review.of(ledger, run))
}

// A saved ledger is never refused, and reads back with every text exactly as it was.
pub fn save_and_read(ledger: Ledger) -> Ledger {
  claim succeeds
  claim if succeeds { result == ledger }

  read_back = Ledger.from_json(ledger.to_json())
  proof equal_by_texts(read_back, ledger)
  read_back
}
