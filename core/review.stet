// Compares one run of the tests with the ledger.

import ./groups { Change, Group }
import ./ledger { Ledger, SnapshotId }
import ./report

// A text that a test produced.
pub data Output { id: SnapshotId, text: Text }

// One run of some or all of the tests, on one platform. `finished` names the tests that ran to
// their end, and so produced every output that they have. Leave out a test that was skipped,
// filtered out or stopped early.
pub data Run { platform: Text, outputs: List<Output>, finished: List<Text> }

// A snapshot with no output is `:obsolete` if its test finished, and `:unchecked` if it didn't.
pub table Status | needs_review: Bool {
  matching       | false
  new            | true
  changed        | true
  obsolete       | true
  unchecked      | false
}

// A run gave two different texts for one snapshot, so there's no telling which to review.
pub data ConflictingOutputs { id: SnapshotId }

pub ConflictingOutputs is Shown {
  fn text(self) -> Text { "the run has two different outputs for {@id}" }
}

pub type Review {
  pub readonly platform: Text,
  // Every snapshot that the run produced or the platform expects, in order.
  pub readonly statuses: Map<SnapshotId, Status>,
  // Every snapshot that's new, changed or obsolete is in one of these. The largest comes first.
  pub readonly groups: List<Group>,
}

pub fn Review.of(ledger: Ledger, run: Run) -> Review fails ConflictingOutputs {
  outputs = outputs_by_id(run.outputs)
  finished = Set.of(run.finished)

  var statuses = Map<SnapshotId, Status>(), changes = Map<SnapshotId, Change>()
  for id in Set.of(ledger.ids() + outputs.keys()).into_list().sorted() {
    before = ledger.expected(id, run.platform)
    after = outputs.get(id)
    status = status_of(before, after, finished.has(id.test)) else continue
    statuses[id] = status
    if status.needs_review { changes[id] = Change { before, after } }
  }

  Review { platform: run.platform, statuses, groups: groups.gather(ledger, run.platform, changes) }
}

// Lists the snapshots that have a status, in order.
pub fn Review.marked(self, status: Status) -> List<SnapshotId> {
  @statuses.filter_map((id, given) => if given == status { id } else { none })
}

// Whether nothing is new, changed or obsolete. Some snapshots may still be unchecked.
pub fn Review.is_clean(self) -> Bool { @groups.is_empty() }

// One line that counts the snapshots of each status.
pub fn Review.summary(self) -> Text { report.summary(self) }

// An output may be repeated with the same text, as it is when a test is retried.
fn outputs_by_id(outputs: [Output]) -> Map<SnapshotId, Text> {
  var texts = Map<SnapshotId, Text>()
  for output in outputs {
    if texts.get(output.id) is some(text) and text != output.text {
      fail ConflictingOutputs { id: output.id }
    }

    texts[output.id] = output.text
  }

  texts
}

// Returns none for a snapshot that only other platforms have.
fn status_of(approved: Str?, received: Str?, has_finished: Bool) -> Status? {
  match (approved, received) {
    (some(before), some(after)) => if before == after { :matching } else { :changed }
    (none, some(_)) => :new
    (some(_), none) => if has_finished { :obsolete } else { :unchecked }
    (none, none) => none
  }
}
