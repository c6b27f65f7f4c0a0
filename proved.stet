// Laws about several calls. This file is only here for its proofs, and the package's users can't
// import it.
import ./approvals { Ledger, Review, Run, SnapshotId }
import ./core/ledger { equal_by_texts }

// Even a caller who accepts every group unread can't harm what the run had no say in.
pub fn accept_everything(ledger: Ledger, run: Run, also_for: [Text]) -> Ledger {
  // A snapshot that a skipped or stopped test didn't produce is kept as it was, on every platform.
  claim if succeeds {
    every id: SnapshotId, platform: Text {
      if not run.finished.has(id.test) and not run.outputs.any(output => output.id == id) {
        result.expected(id, platform) == ledger.expected(id, platform)
      }
    }
  }

  claim if succeeds {
    every id: SnapshotId, platform: Text {
      if platform != run.platform and not also_for.has(platform) {
        result.expected(id, platform) == ledger.expected(id, platform)
      }
    }
  }

  var updated = ledger
  for group in Review.of(ledger, run).groups { updated = updated.accept(group, also_for) }

  updated
}

// A saved ledger is never refused, and reads back with every text exactly as it was.
pub fn save_and_read(ledger: Ledger) -> Ledger {
  claim succeeds
  claim if succeeds {
    every id: SnapshotId, platform: Text {
      result.expected(id, platform) == ledger.expected(id, platform)
    }
  }

  claim if succeeds { result == ledger }

  read_back = Ledger.from_json(ledger.to_json())
  proof equal_by_texts(read_back, ledger)
  read_back
}
