// The ledger as JSON, laid out for version control. Everything is in order, platforms that agree
// share one text, and each line of a text is a line of the file.

import json { Json }
import ./ledger { ConflictingSnapshots, Ledger, Snapshot, SnapshotId }

type Version = Int where it == 1, "must be 1"

data SavedLedger { version: Version, snapshots: List<SavedSnapshot> }
data SavedSnapshot { test: Text, name: Text, variants: List<SavedVariant> }

// A text that ends with a line feed has an empty last line.
data SavedVariant { platforms: List<Text>, lines: List<Text> }

SavedLedger is Json { is_saved = true }

internal fn encode(ledger: Ledger) -> Text {
  snapshots = ledger.ids().map(id => {
    variants = ledger.variants(id).map(variant => SavedVariant {
      platforms: variant.platforms,
      lines: variant.text.split('\n').map(line => copy line),
    })

    SavedSnapshot { test: id.test, name: id.name, variants }
  })

  json.pretty(json.encode(SavedLedger { version: 1, snapshots })) + "\n"
}

// Unknown fields are refused, since the next save would drop them.
internal fn decode(source: [u8]) -> Ledger fails json.Error | ConflictingSnapshots {
  var snapshots = List<Snapshot>()
  for saved in json.decode_strict<SavedLedger>(source).snapshots {
    id = SnapshotId { test: saved.test, name: saved.name }
    for variant in saved.variants {
      text = variant.lines.join("\n")
      for platform in variant.platforms { snapshots.push(Snapshot { id, platform, text }) }
    }
  }

  Ledger.of(snapshots)
}
