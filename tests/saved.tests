// Saved files: their layout, version 1, and those that were edited by hand or damaged.
import approvals { ConflictingSnapshots, Ledger, Snapshot, SnapshotId, UnsavedText }
import json
import ./helpers { approved, expect_only_saved_texts }

const file = """
  \{
    "version": 2,
    "snapshots": [
      \{
        "test": "path",
        "name": "",
        "variants": [
          \{
            "platforms": [
              "linux",
              "mac"
            ],
            "checksums": [
              "d76b082f1eaab839",
              "8e214b453297a27c"
            ],
            "lines": [
              "a/b",
              ""
            ]
          },
          \{
            "platforms": [
              "windows"
            ],
            "checksums": [
              "07a684b42d2d2df6"
            ],
            "lines": [
              "a/b\\r",
              ""
            ]
          }
        ]
      }
    ]
  }

  """

test "the file has each variant once, line by line" {
  ledger = Ledger.of([
    approved("path", "windows", "a/b\r\n"),
    approved("path", "mac", "a/b\n"),
    approved("path", "linux", "a/b\n"),
  ])

  expect ledger.to_json() == file
  expect Ledger.from_json(file) == ledger
}

test "an empty ledger's file is read after a byte-order mark, but not with version 0" {
  empty = Ledger.new().to_json()
  expect empty == "\{\n  \"version\": 2,\n  \"snapshots\": []\n}\n"
  expect Ledger.from_json("\u{feff}" + empty) == Ledger.new()
  expect Ledger.from_json(empty.replace("2", "0")) fails json.Error { path: "version", .. }
}

test "a checkout that changes the file's line endings changes no snapshot" {
  expect Ledger.from_json(file.replace("\n", "\r\n")) == Ledger.from_json(file)
}

test "awkward texts read back" {
  text = each("", "\n", "\n\n", "\r", "a\r\nb", " a ", "\u{0}\u{1b}", "\u{feff}a", "\u{2028}", `"\`)
  ledger = Ledger.of([approved(text, text, text)])
  expect Ledger.from_json(ledger.to_json()) == ledger
}

test "a text that only looks like an escape reads back" {
  text = each(`\ud83d`, `\\ud83d`, `\ud83d\ude00`, "\u{1f600}", "\u{fffd}", `\n`, `\`)
  ledger = Ledger.of([approved(text, text, text)])
  expect Ledger.from_json(ledger.to_json()) == ledger
}

test "any ledger reads back, and its file doesn't depend on order" (
  entries: List<(SnapshotId, List<(Text, Text)>)>,
) {
  var snapshots = List<Snapshot>()
  for id, texts in Map.of_pairs(entries) {
    for platform, text in Map.of_pairs(texts) { snapshots.push(Snapshot { id, platform, text }) }
  }

  written = Ledger.of(snapshots).to_json()
  expect written == Ledger.of(snapshots.reversed()).to_json()

  read_back = Ledger.from_json(written)
  expect read_back == Ledger.of(snapshots)
  expect snapshots.all(
    snapshot => read_back.expected(snapshot.id, snapshot.platform) == snapshot.text
  )
}

// Version 1, which has no checksums.

const version_1 = `{"version":1,"snapshots":[{"test":"path","name":"","variants":[`
  + `{"platforms":["linux","mac"],"lines":["a/b",""]},`
  + `{"platforms":["windows"],"lines":["a/b\r",""]}]}]}`

test "a file of version 1 is read, and saved as version 2" {
  expect Ledger.from_json(version_1).to_json() == file
}

test "a file that mixes the two versions is checked" {
  mixed = each(
    version_1.replace(`"version":1`, `"version":2`),
    file.replace(`"version": 2`, `"version": 1`).replace("a/b", "a/c"),
  )

  expect Ledger.from_json(mixed) fails UnsavedText { platform: "linux", .. }
}

test "a text for no platform is dropped, and one with no lines is empty" {
  ledger = Ledger.from_json(
    `{"version":1,"snapshots":[{"test":"b","name":"","variants":[{"platforms":[],"lines":["x"]}]},`
      + `{"test":"a","name":"","variants":[{"platforms":["linux"],"lines":[]}]}]}`
  )
  expect ledger == Ledger.of([approved("a", "linux", "")])
}

test "a file of version 1 is read, and once it's saved again a changed platform is refused" {
  ledger = Ledger.from_json(
    `{"version":1,"snapshots":[{"test":"path","name":"","variants":[`
      + `{"platforms":["linux","mac"],"lines":["a/b",""]}]}]}`
  )
  expect ledger == Ledger.of(["linux", "mac"].map(platform => approved("path", platform, "a/b\n")))

  saved = ledger.to_json().replace("\n", each("\n", "\r\n"))
  expect Ledger.from_json(saved) == ledger
  expect Ledger.from_json(saved.replace("mac", "windows")) fails UnsavedText {
    id: SnapshotId { test: "path", name: "" },
    platform: "windows",
  }
}

// Files that were edited by hand or damaged.

test "a line that's changed by hand is refused" {
  edited = Ledger.of([approved("page", "linux", "a\nb\nc\nd\ne\n")]).to_json().replace(`"c"`, `"C"`)
  expect Ledger.from_json(edited) fails UnsavedText {
    id: SnapshotId { test: "page", name: "" },
    platform: "linux",
  }
}

test "a refusal names the snapshot and platform that weren't saved with their text" {
  (edited, test, name, platform) = each(
    (file.replace(`a/b\r`, "a/b"), "path", "", "windows"),
    (file.replace(`"mac"`, `"mac", "wasm"`), "path", "", "wasm"),
    (file.replace(`"path"`, `"pa"`).replace(`"name": ""`, `"name": "th"`), "pa", "th", "linux"),
  )

  expect Ledger.from_json(edited) fails UnsavedText(refusal)
    and refusal == UnsavedText { id: SnapshotId { test, name }, platform }
}

// Returns a file that lists the first one's snapshots, and then the second's.
fn spliced(first: Str, second: Str) -> Text {
  first.cut_last(']').0 + "," + (second.cut('[').1 else panic("expected a list"))
}

test "snapshots and platforms may be reordered, while the checksums stay put" {
  a: List<Snapshot> = [approved("a", "linux", "x\n"), approved("a", "mac", "x\n")]
  b: List<Snapshot> = [approved("b", "linux", "y\n")]
  swapped = Ledger.of(a).to_json().replace(`"mac"`, `"linux"`).replace(`"linux",`, `"mac",`)

  ledger = Ledger.from_json(spliced(Ledger.of(b).to_json(), swapped))
  expect ledger == Ledger.of(a + b)
  expect ledger.to_json() == Ledger.of(a + b).to_json()
}

test "no run of lines that's cut from a file, or replaced by another line, gives an unsaved text" {
  ledger = Ledger.of([
    approved("a", "linux", "one\ntwo\n"),
    approved("a", "mac", "one\ntwo\n"),
    approved("a", "windows", "three\n"),
    Snapshot { id: SnapshotId { test: "b", name: "page" }, platform: "mac", text: "four" },
  ])

  saved = ledger.to_json()
  lines = saved.lines()
  for from in 0..lines.size {
    for to in from..lines.size {
      for put in Set.of(lines + [""]) {
        expect_only_saved_texts(lines[..from].join("") + put + lines[to..].join(""), [ledger])
      }
    }
  }
}

test "a file that's cut short is never read as a smaller ledger" {
  for size in 0..file.size - 1 {
    expect Ledger.from_json(file[..size]) fails json.Error { .. }
  }
}

test "a later version, or a field that would be lost, is refused" {
  expect Ledger.from_json(file.replace(`"version": 2`, `"version": 3`)) fails json.Error {
    path: "version",
    ..,
  }

  expect Ledger.from_json(file.replace(`"name"`, `"note": "", "name"`)) fails json.Error { .. }
}

test "a bad merge that gives a platform two texts is refused" {
  expect Ledger.from_json(file.replace("windows", "mac")) fails UnsavedText { platform: "mac", .. }
  expect Ledger.from_json(version_1.replace("windows", "mac")) fails ConflictingSnapshots {
    platform: "mac",
    ..,
  }
}

test "two texts for one platform are refused, even if each was saved for it" {
  other = Ledger.of([approved("path", "mac", "a:b\n")]).to_json()
  expect Ledger.from_json(spliced(file, other)) fails ConflictingSnapshots { platform: "mac", .. }
}

test "a file is refused if reading it would drop or alter a text" {
  damaged =
    each(file.replace(`"lines": [`, `"lines": ["lost"], "lines": [`), file.replace("a/b", `\ud83d`))

  expect Ledger.from_json(damaged) fails json.Error { .. }
  expect Ledger.from_json(file.bytes.replace("a/b", [0xff])) fails json.Error { .. }
}
