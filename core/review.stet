// Compares one run of the tests with the ledger.

import ./groups { Change, Group }
import ./ledger { Ledger, SnapshotId }
import ./report
import ./rewrites { Rewrites, applied }

// A text that a test produced.
pub data Output { id: SnapshotId, text: Text }

// One run of some or all of the tests, on one platform. `finished` names the tests that ran to
// their end, and so produced every output that they have. Leave out a test that was skipped,
// filtered out or stopped early.
pub data Run { platform: Text, outputs: List<Output>, finished: List<Text> }

// A snapshot with no output is `:obsolete` if its test finished, and `:unchecked` if it didn't.
pub table Status | needs_review: Bool {
  matching       | false
  new            | true
  changed        | true
  obsolete       | true
  unchecked      | false
}

// A run gave two different texts for one snapshot, so there's no telling which to review.
pub data ConflictingOutputs { id: SnapshotId }

pub ConflictingOutputs is Shown {
  fn text(self) -> Text { "the run has two different outputs for {@id}" }
}

pub type Review {
  pub readonly platform: Text,
  // Every snapshot that the run produced or the platform expects, in order.
  pub readonly statuses: Map<SnapshotId, Status>,
  // Every snapshot that's new, changed or obsolete is in one of these. The largest comes first.
  pub readonly groups: List<Group>,
  // The matching snapshots whose texts are rewritten, in order. The change didn't reach them.
  pub readonly missed: List<SnapshotId>,
}

// Rewrites affect how changes are grouped, and never a status or what accepting stores.
pub fn Review.of(ledger: Ledger, run: Run, rewrites: Rewrites = Rewrites.new()) -> Review
    fails ConflictingOutputs {
  claim fails == has_conflict(run.outputs)
  claim if fails ConflictingOutputs { id } { has_two_texts(run.outputs, id) }
  claim if succeeds { result.platform == run.platform }
  claim if succeeds {
    every id: SnapshotId { is_marked_right(ledger, run, id, result.statuses.get(id)) }
  }

  // A test that was skipped or stopped early has nothing obsolete, and nothing up for removal.
  claim if succeeds {
    every id, status in result.statuses { status != :obsolete or run.finished.has(id.test) }
  }

  claim if succeeds {
    every group in result.groups {
      every id, change in group.changes { change.after is not none or run.finished.has(id.test) }
    }
  }

  // The groups offer all that needs review and nothing else, with the ledger's and the run's texts.
  claim if succeeds {
    every id, status in result.statuses {
      (status is :new | :changed | :obsolete)
        == any group in result.groups { group.changes.has(id) }
    }
  }

  claim if succeeds {
    every group in result.groups {
      group.platform == run.platform and every id, change in group.changes {
        result.statuses.has(id) and is_true_to(ledger, run, id, change)
      }
    }
  }

  // No difference hides in a group.
  claim if succeeds {
    every group in result.groups { group.hides_nothing(ledger, rewrites) }
  }

  // A group's report is given just those of its snapshots whose tests didn't finish.
  claim if succeeds {
    every group in result.groups {
      every id: SnapshotId {
        group.is_unfinished(id) == (group.changes.has(id) and not run.finished.has(id.test))
      }
    }
  }

  // No snapshot is in two groups, and changes that are alike are never split up.
  claim if succeeds { groups.are_apart(result.groups) }
  claim if succeeds { groups.is_largest_first(result.groups) }

  claim if succeeds {
    every id: SnapshotId {
      result.missed.has(id) == is_missed(ledger, rewrites, run.platform, result.statuses, id)
    }
  }

  // A run passes exactly when nothing in it needs review.
  claim if succeeds {
    result.is_clean() == every _, status in result.statuses { status is :matching | :unchecked }
  }

  outputs = outputs_by_id(run.outputs)
  finished = Set.of(run.finished)

  var statuses = Map<SnapshotId, Status>(), changes = Map<SnapshotId, Change>()
  ids = Set.of(ledger.ids() + outputs.keys()).into_list().sorted()
  for at, id in ids {
    invariant every done in ids[..at] { is_marked_right(ledger, run, done, statuses.get(done)) }
    invariant every done, status in statuses {
      is_marked_right(ledger, run, done, status) and changes.has(done) == status.needs_review
    }

    invariant every done, change in changes {
      statuses.has(done) and is_true_to(ledger, run, done, change)
    }

    before = ledger.expected(id, run.platform)
    after = outputs.get(id)
    status = status_of(before, after, finished.has(id.test)) else continue
    statuses[id] = status
    if status.needs_review { changes[id] = Change { before, after } }
  }

  // Only an obsolete snapshot is offered with no new text.
  prove every id, change in changes { change.after is not none or run.finished.has(id.test) }
  gathered = groups.gather(ledger, rewrites, run.platform, changes, finished)

  // Any one member of a group shows that the run isn't clean.
  prove if gathered.first() is some(group) {
    statuses.get(group.changes.key_at(0)) is some(:new | :changed | :obsolete)
  }

  missed = find_missed(ledger, rewrites, run.platform, statuses)
  Review { platform: run.platform, statuses, groups: gathered, missed }
}

// Lists the snapshots that have a status, in order.
pub fn Review.marked(self, status: Status) -> List<SnapshotId> {
  claim every id: SnapshotId { result.has(id) == (@statuses.get(id) == status) }

  @statuses.filter_map((id, given) => if given == status { id } else { none })
}

// Whether nothing is new, changed or obsolete. Some snapshots may still be unchecked.
pub fn Review.is_clean(self) -> Bool { @groups.is_empty() }

// One line that counts the snapshots of each status.
pub fn Review.summary(self) -> Text { report.summary(self) }

// An output may be repeated with the same text, as it is when a test is retried.
fn outputs_by_id(outputs: [Output]) -> Map<SnapshotId, Text> {
  claim fails == has_conflict(outputs)
  claim if fails ConflictingOutputs { id } { has_two_texts(outputs, id) }
  claim if succeeds {
    every id: SnapshotId { is_output(outputs, id, result.get(id)) }
  }

  var texts = Map<SnapshotId, Text>()
  for at, output in outputs {
    invariant every id: SnapshotId { is_output(outputs[..at], id, texts.get(id)) }

    if texts.get(output.id) is some(text) and text != output.text {
      fail ConflictingOutputs { id: output.id }
    }

    texts[output.id] = output.text
  }

  texts
}

// Returns none for a snapshot that only other platforms have.
fn status_of(approved: Str?, received: Str?, has_finished: Bool) -> Status? {
  match (approved, received) {
    (some(before), some(after)) => if before == after { :matching } else { :changed }
    (none, some(_)) => :new
    (some(_), none) => if has_finished { :obsolete } else { :unchecked }
    (none, none) => none
  }
}

fn find_missed(
  ledger: Ledger,
  rewrites: Rewrites,
  platform: Str,
  statuses: Map<SnapshotId, Status>,
) -> List<SnapshotId> {
  claim every id: SnapshotId {
    result.has(id) == is_missed(ledger, rewrites, platform, statuses, id)
  }

  if rewrites.in_order.is_empty() { return [] }

  statuses.filter_map((id, status) => {
    if status != :matching { return none }
    if rewrites.rewrite(try ledger.expected(id, platform)) is none { none } else { id }
  })
}

// The claims above are written in these terms.

spec fn has_conflict(outputs: [Output]) -> Bool {
  any a in outputs {
    any b in outputs { a.id == b.id and a.text != b.text }
  }
}

spec fn has_two_texts(outputs: [Output], id: SnapshotId) -> Bool {
  any a in outputs {
    any b in outputs { a.id == id and b.id == id and a.text != b.text }
  }
}

spec fn is_produced(outputs: [Output], id: SnapshotId) -> Bool {
  any output in outputs { output.id == id }
}

// Whether `text` is what was produced for a snapshot, where none means that nothing was.
spec fn is_output(outputs: [Output], id: SnapshotId, text: Str?) -> Bool {
  (text is not none) == is_produced(outputs, id)
    and every output in outputs { output.id != id or text == output.text }
}

spec fn is_true_to(ledger: Ledger, run: Run, id: SnapshotId, change: Change) -> Bool {
  change.before == ledger.expected(id, run.platform) and is_output(run.outputs, id, change.after)
}

spec fn is_marked_right(ledger: Ledger, run: Run, id: SnapshotId, status: Status?) -> Bool {
  expected = ledger.expected(id, run.platform)
  is_approved = expected is not none
  has_output = is_produced(run.outputs, id)
  match status {
    some(:matching) => is_approved and is_output(run.outputs, id, expected)
    some(:changed) => is_approved and has_output and not is_output(run.outputs, id, expected)
    some(:new) => not is_approved and has_output
    some(:obsolete) => is_approved and not has_output and run.finished.has(id.test)
    some(:unchecked) => is_approved and not has_output and not run.finished.has(id.test)
    none => not is_approved and not has_output
  }
}

spec fn is_missed(
  ledger: Ledger,
  rewrites: Rewrites,
  platform: Str,
  statuses: Map<SnapshotId, Status>,
  id: SnapshotId,
) -> Bool {
  statuses.get(id) == :matching
    and ledger.expected(id, platform) is some(text)
    and applied(rewrites.in_order, text) != text
}
