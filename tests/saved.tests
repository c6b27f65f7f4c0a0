import approvals { ConflictingSnapshots, Ledger, Snapshot, SnapshotId, UnsavedText }
import json
import ./helpers { approved }

const file = """
  \{
    "version": 2,
    "snapshots": [
      \{
        "test": "path",
        "name": "",
        "variants": [
          \{
            "platforms": [
              "linux",
              "mac"
            ],
            "checksums": [
              "d76b082f1eaab839",
              "8e214b453297a27c"
            ],
            "lines": [
              "a/b",
              ""
            ]
          },
          \{
            "platforms": [
              "windows"
            ],
            "checksums": [
              "07a684b42d2d2df6"
            ],
            "lines": [
              "a/b\\r",
              ""
            ]
          }
        ]
      }
    ]
  }

  """

const version_1 = `{"version":1,"snapshots":[{"test":"path","name":"","variants":[`
  + `{"platforms":["linux","mac"],"lines":["a/b",""]},`
  + `{"platforms":["windows"],"lines":["a/b\r",""]}]}]}`

test "the file has each variant once, line by line" {
  ledger = Ledger.of([
    approved("path", "windows", "a/b\r\n"),
    approved("path", "mac", "a/b\n"),
    approved("path", "linux", "a/b\n"),
  ])

  expect ledger.to_json() == file
  expect Ledger.from_json(file) == ledger
}

test "a file of version 1 is read, and saved as version 2" {
  expect Ledger.from_json(version_1).to_json() == file
}

test "a file that mixes the two versions is checked" {
  mixed = each(
    version_1.replace(`"version":1`, `"version":2`),
    file.replace(`"version": 2`, `"version": 1`).replace("a/b", "a/c"),
  )

  expect Ledger.from_json(mixed) fails UnsavedText { platform: "linux", .. }
}

test "a refusal names the snapshot and platform that weren't saved with their text" {
  (edited, test, name, platform) = each(
    (file.replace(`a/b\r`, "a/b"), "path", "", "windows"),
    (file.replace(`"mac"`, `"mac", "wasm"`), "path", "", "wasm"),
    (file.replace(`"path"`, `"pa"`).replace(`"name": ""`, `"name": "th"`), "pa", "th", "linux"),
  )

  _ = Ledger.from_json(edited) catch UnsavedText(refusal) {
    expect refusal == UnsavedText { id: SnapshotId { test, name }, platform }
    return
  }

  panic("expected a refusal")
}

test "a checkout that changes the file's line endings changes no snapshot" {
  expect Ledger.from_json(file.replace("\n", "\r\n")) == Ledger.from_json(file)
}

test "awkward texts read back" {
  text = each("", "\n", "\n\n", "\r", "a\r\nb", " a ", "\u{0}\u{1b}", "\u{feff}a", "\u{2028}", `"\`)
  ledger = Ledger.of([approved(text, text, text)])
  expect Ledger.from_json(ledger.to_json()) == ledger
}

test "a text that only looks like an escape reads back" {
  text = each(`\ud83d`, `\\ud83d`, `\ud83d\ude00`, "\u{1f600}", "\u{fffd}", `\n`, `\`)
  ledger = Ledger.of([approved(text, text, text)])
  expect Ledger.from_json(ledger.to_json()) == ledger
}

test "any ledger reads back, and its file doesn't depend on order" (
  entries: List<(SnapshotId, List<(Text, Text)>)>,
) {
  var snapshots = List<Snapshot>()
  for id, texts in Map.of_pairs(entries) {
    for platform, text in Map.of_pairs(texts) { snapshots.push(Snapshot { id, platform, text }) }
  }

  written = Ledger.of(snapshots).to_json()
  expect written == Ledger.of(snapshots.reversed()).to_json()

  read_back = Ledger.from_json(written)
  expect read_back == Ledger.of(snapshots)
  expect snapshots.all(
    snapshot => read_back.expected(snapshot.id, snapshot.platform) == snapshot.text
  )
}

test "a file that's cut short is never read as a smaller ledger" {
  for size in 0..file.size - 1 {
    expect Ledger.from_json(file[..size]) fails json.Error { .. }
  }
}

test "a later version, or a field that would be lost, is refused" {
  expect Ledger.from_json(file.replace(`"version": 2`, `"version": 3`)) fails json.Error {
    path: "version",
    ..,
  }

  expect Ledger.from_json(file.replace(`"name"`, `"note": "", "name"`)) fails json.Error { .. }
}

test "a bad merge that gives a platform two texts is refused" {
  expect Ledger.from_json(file.replace("windows", "mac")) fails UnsavedText { platform: "mac", .. }
  expect Ledger.from_json(version_1.replace("windows", "mac")) fails ConflictingSnapshots {
    platform: "mac",
    ..,
  }
}

test "two texts for one platform are refused, even if each was saved for it" {
  other = Ledger.of([approved("path", "mac", "a:b\n")]).to_json()
  both = file.cut_last(']').0 + "," + (other.cut('[').1 else panic("expected a list"))
  expect Ledger.from_json(both) fails ConflictingSnapshots { platform: "mac", .. }
}

test "a file is refused if reading it would drop or alter a text" {
  damaged =
    each(file.replace(`"lines": [`, `"lines": ["lost"], "lines": [`), file.replace("a/b", `\ud83d`))

  expect Ledger.from_json(damaged) fails json.Error { .. }
  expect Ledger.from_json(file.bytes.replace("a/b", [0xff])) fails json.Error { .. }
}
