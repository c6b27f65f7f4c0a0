// The ledger as JSON, laid out for version control. Everything is in order, platforms that agree
// share one text, and each line of a text is a line of the file.
//
// A merge can move those lines under another name, or mix two texts. So each platform's text has a
// checksum, which is one line, and so can only come whole from one of the merged files.

import json { Json }
import xxh
import ./ledger { ConflictingSnapshots, Ledger, Snapshot, SnapshotId, UnsavedText }

type Version = Int where 1 <= it <= 2, "must be 1 or 2"

// The version before this one has no checksums, and is only read.
const version_with_checksums: Version = 2

data SavedLedger { version: Version, snapshots: List<SavedSnapshot> }
data SavedSnapshot { test: Text, name: Text, variants: List<SavedVariant> }

// A text that ends with a line feed has an empty last line.
data SavedVariant { platforms: List<Text>, checksums: List<Text> = [], lines: List<Text> }

SavedLedger is Json { is_saved = true }

// Each part's hash is the seed of the next. Saved files depend on exactly how this is worked out.
fn checksum(id: SnapshotId, platform: Str, text: Str) -> Text {
  xxh.xxh64(text, xxh.xxh64(platform, xxh.xxh64(id.name, xxh.xxh64(id.test)))).hex(16)
}

internal fn encode(ledger: Ledger) -> Text {
  claim any file: SavedLedger {
    json.means_strictly(result, file)
      and file.has_just_texts_of(ledger)
      and file.promises_checksums()
      and file.has_all_checksums_of(ledger)
      and file.has_no_checksums_beyond(ledger)
  }

  file = laid_out(ledger)
  text = json.pretty(json.encode(file)) + "\n"

  // `decode` would refuse such a file, and `pretty` isn't proved never to write one.
  if json.has_lone_surrogate(text) { panic("json.pretty wrote half a surrogate pair") }
  text
}

fn laid_out(ledger: Ledger) -> SavedLedger {
  claim result.has_just_texts_of(ledger)
  claim result.promises_checksums()
  claim result.has_all_checksums_of(ledger) and result.has_no_checksums_beyond(ledger)

  snapshots = ledger.ids().map(id => {
    variants = ledger.variants(id).map(variant => SavedVariant {
      platforms: variant.platforms,
      checksums: variant.platforms.map(platform => checksum(id, platform, variant.text)),
      lines: lines_of(variant.text),
    })

    SavedSnapshot { test: id.test, name: id.name, variants }
  })

  file = SavedLedger { version: version_with_checksums, snapshots }

  // Each of the ledger's texts is in a variant that lists its platform.
  prove file.has_just_texts_of(ledger)

  // Each platform that's listed has its checksum beside it.
  prove every saved in file.snapshots {
    every variant in saved.variants {
      every platform in variant.platforms {
        id = SnapshotId { test: saved.test, name: saved.name }
        ledger.expected(id, platform) is some(text)
          and variant.checksums.has(checksum(id, platform, text))
      }
    }
  }

  file
}

fn lines_of(text: Str) -> List<Text> {
  claim result.join("\n") == text

  lines = text.split('\n').map(line => copy line)

  // `parts` is the term that the lemma below has for them.
  prove lines == text.parts('\n')

  // Joining undoes splitting, since empty parts are kept.
  proof parts_rejoin(text, lines, "\n")
  lines
}

// Unknown fields are refused, since the next save would drop them.
internal fn decode(source: [u8]) -> Ledger fails json.Error | ConflictingSnapshots | UnsavedText {
  ledger_in(json.decode_strict<SavedLedger>(source))
}

fn ledger_in(file: SavedLedger) -> Ledger fails ConflictingSnapshots | UnsavedText {
  claim if succeeds { file.has_just_texts_of(result) }
  claim if succeeds and file.promises_checksums() { file.has_all_checksums_of(result) }
  claim if fails UnsavedText { id, platform } {
    any text: Text {
      file.has_text(id, platform, text) and not file.has_checksum(checksum(id, platform, text))
    }
  }

  claim if fails ConflictingSnapshots { id, platform } {
    any a: Text, b: Text {
      a != b and file.has_text(id, platform, a) and file.has_text(id, platform, b)
    }
  }

  snapshots = snapshots_in(file)
  checksums = checksums_in(file)
  if is_checked(file.version, checksums) {
    for snapshot in snapshots {
      if not checksums.has(checksum(snapshot.id, snapshot.platform, snapshot.text)) {
        fail UnsavedText { id: snapshot.id, platform: snapshot.platform }
      }
    }
  }

  Ledger.of(snapshots)
}

// A merge or an edit that only brings back the old version's number doesn't turn the check off.
fn is_checked(version: Version, checksums: Set<Text>) -> Bool {
  version >= version_with_checksums or not checksums.is_empty()
}

// A checksum covers its snapshot's and platform's names, so it counts wherever it is in the file,
// and reordering the platforms does no harm. It's only written beside them so that changes to
// different snapshots touch different parts of the file.
fn checksums_in(file: SavedLedger) -> Set<Text> {
  claim every sum: Text { result.has(sum) == file.has_checksum(sum) }

  Set.of(file.snapshots.flat_map(saved => saved.variants.flat_map(variant => variant.checksums)))
}

fn snapshots_in(file: SavedLedger) -> List<Snapshot> {
  claim every snapshot in result { file.has_text(snapshot.id, snapshot.platform, snapshot.text) }

  claim every saved in file.snapshots {
    every variant in saved.variants {
      every platform in variant.platforms {
        any snapshot in result {
          snapshot.id.test == saved.test
            and snapshot.id.name == saved.name
            and snapshot.platform == platform
            and snapshot.text == variant.lines.join("\n")
        }
      }
    }
  }

  var snapshots = List<Snapshot>()
  for saved in file.snapshots {
    id = SnapshotId { test: saved.test, name: saved.name }
    for variant in saved.variants {
      text = variant.lines.join("\n")
      for platform in variant.platforms { snapshots.push(Snapshot { id, platform, text }) }
    }
  }

  snapshots
}

// The claims above are written in these terms.

// Whether the source is a file with just the ledger's texts, and any checksums that it promises.
internal spec fn is_file_of(source: [u8], ledger: Ledger) -> Bool {
  any file: SavedLedger {
    json.means_strictly(json.unmarked(source), file)
      and file.has_just_texts_of(ledger)
      and (not file.promises_checksums() or file.has_all_checksums_of(ledger))
  }
}

spec fn SavedLedger.has_text(self, id: SnapshotId, platform: Str, text: Str) -> Bool {
  any saved in @snapshots {
    saved.test == id.test and saved.name == id.name and any variant in saved.variants {
      variant.platforms.has(platform) and variant.lines.join("\n") == text
    }
  }
}

spec fn SavedLedger.has_just_texts_of(self, ledger: Ledger) -> Bool {
  (every saved in @snapshots {
    every variant in saved.variants {
      every platform in variant.platforms {
        ledger.expected(SnapshotId { test: saved.test, name: saved.name }, platform) is some(text)
          and text == variant.lines.join("\n")
      }
    }
  })
    and every id: SnapshotId, platform: Text {
      if ledger.expected(id, platform) is some(text) { @has_text(id, platform, text) }
    }
}

// This doesn't use the code's constant, so that a slip there can't change the claims too.
spec fn SavedLedger.promises_checksums(self) -> Bool { @version >= 2 }

spec fn SavedLedger.has_checksum(self, sum: Str) -> Bool {
  any saved in @snapshots {
    any variant in saved.variants { variant.checksums.has(sum) }
  }
}

spec fn SavedLedger.has_all_checksums_of(self, ledger: Ledger) -> Bool {
  every id: SnapshotId, platform: Text {
    if ledger.expected(id, platform) is some(text) { @has_checksum(checksum(id, platform, text)) }
  }
}

spec fn SavedLedger.has_no_checksums_beyond(self, ledger: Ledger) -> Bool {
  every sum: Text {
    if @has_checksum(sum) {
      any id: SnapshotId, platform: Text {
        ledger.expected(id, platform) is some(text) and sum == checksum(id, platform, text)
      }
    }
  }
}
