// The ledger as JSON, laid out for version control. Everything is in order, platforms that agree
// share one text, and each line of a text is a line of the file.

import json { Json }
import ./ledger { ConflictingSnapshots, Ledger, Snapshot, SnapshotId }

type Version = Int where it == 1, "must be 1"

data SavedLedger { version: Version, snapshots: List<SavedSnapshot> }
data SavedSnapshot { test: Text, name: Text, variants: List<SavedVariant> }

// A text that ends with a line feed has an empty last line.
data SavedVariant { platforms: List<Text>, lines: List<Text> }

SavedLedger is Json { is_saved = true }

internal fn encode(ledger: Ledger) -> Text {
  claim any file: SavedLedger {
    json.means_strictly(result, file) and describes(file, ledger)
  }

  file = laid_out(ledger)
  text = json.pretty(json.encode(file)) + "\n"

  // `decode` would refuse such a file, and `pretty` isn't proved never to write one.
  if json.has_lone_surrogate(text) { panic("json.pretty wrote half a surrogate pair") }
  text
}

// Unknown fields are refused, since the next save would drop them.
internal fn decode(source: [u8]) -> Ledger fails json.Error | ConflictingSnapshots {
  Ledger.of(snapshots_in(json.decode_strict<SavedLedger>(source)))
}

fn laid_out(ledger: Ledger) -> SavedLedger {
  claim describes(result, ledger)

  snapshots = ledger.ids().map(id => {
    variants = ledger.variants(id)
      .map(variant => SavedVariant { platforms: variant.platforms, lines: lines_of(variant.text) })

    SavedSnapshot { test: id.test, name: id.name, variants }
  })

  SavedLedger { version: 1, snapshots }
}

fn lines_of(text: Str) -> List<Text> {
  claim result.join("\n") == text

  lines = text.split('\n').map(line => copy line)

  // `parts` is the term that the lemma below has for them.
  prove lines == text.parts('\n')

  // Joining undoes splitting, since empty parts are kept.
  proof parts_rejoin(text, lines, "\n")
  lines
}

fn snapshots_in(file: SavedLedger) -> List<Snapshot> {
  claim every snapshot in result {
    lists(file.snapshots, snapshot.id, snapshot.platform, snapshot.text)
  }

  claim every saved in file.snapshots {
    every variant in saved.variants {
      every platform in variant.platforms {
        any snapshot in result {
          snapshot.id.test == saved.test
            and snapshot.id.name == saved.name
            and snapshot.platform == platform
            and snapshot.text == variant.lines.join("\n")
        }
      }
    }
  }

  var snapshots = List<Snapshot>()
  for saved in file.snapshots {
    id = SnapshotId { test: saved.test, name: saved.name }
    for variant in saved.variants {
      text = variant.lines.join("\n")
      for platform in variant.platforms { snapshots.push(Snapshot { id, platform, text }) }
    }
  }

  snapshots
}

// Whether the file gives this text for a snapshot and a platform.
spec fn lists(snapshots: [SavedSnapshot], id: SnapshotId, platform: Str, text: Str) -> Bool {
  any saved in snapshots {
    saved.test == id.test and saved.name == id.name and any variant in saved.variants {
      variant.platforms.has(platform) and variant.lines.join("\n") == text
    }
  }
}

// Whether the file has all of the ledger's texts, and no others.
spec fn describes(file: SavedLedger, ledger: Ledger) -> Bool {
  (every saved in file.snapshots {
    every variant in saved.variants {
      every platform in variant.platforms {
        ledger.expected(SnapshotId { test: saved.test, name: saved.name }, platform) is some(text)
          and text == variant.lines.join("\n")
      }
    }
  })
    and every id: SnapshotId, platform: Text {
      if ledger.expected(id, platform) is some(text) { lists(file.snapshots, id, platform, text) }
    }
}
