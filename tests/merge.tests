// Saved ledgers that were merged line by line, as git does it. A merge may conflict, so each test
// says what reading the file gives if it doesn't.
import approvals { Ledger, Snapshot, SnapshotId, UnsavedText }
import diff
import random
import ./helpers { approved, expect_only_saved_texts, only_group, output, run_on }

fn accepting(ledger: Ledger, test: Str, platform: Str, text: Str) -> Ledger {
  ledger.accept(only_group(ledger, run_on(platform, [output(test, text)])))
}

// Returns none if the merge conflicts.
fn merged(base: Ledger, ours: Ledger, theirs: Ledger) -> List<u8>? {
  diff.merge(base.to_json(), ours.to_json(), theirs.to_json()).text()
}

test "a merge doesn't give one platform's new text to another" {
  base = Ledger.of([approved("lunch", "linux", "Soup $6\nTotal $6\n")])
  ours = accepting(base, "lunch", "mac", "Soup $6\nTotal $6\n")
  theirs = accepting(base, "lunch", "linux", "Soup €6\nTotal €6\n")
  expect merged(base, ours, theirs) is not some(file)
    or Ledger.from_json(file) fails UnsavedText {
      id: SnapshotId { test: "lunch", name: "" },
      platform: "mac",
    }
}

fn forbidden() -> Ledger {
  Ledger.of(["admin", "guest"].map(test => approved(test, "linux", "403 Forbidden\n")))
}

test "a merge with a rename doesn't give one test's new text to another" {
  ours = accepting(forbidden(), "admin", "linux", "200 OK\n")
  expect merged(forbidden(), ours, forbidden().rename_test("admin", "staff")) is not some(file)
    or Ledger.from_json(file) fails UnsavedText { .. }
}

test "branches that change different snapshots merge, and are read" {
  ours = accepting(forbidden(), "admin", "linux", "200 OK\n")
  theirs = accepting(forbidden(), "guest", "linux", "401 Unauthorized\n")
  file = merged(forbidden(), ours, theirs) else panic("expected no conflict")
  expect Ledger.from_json(file) == accepting(ours, "guest", "linux", "401 Unauthorized\n")
}

fn page(text: Str) -> Ledger { Ledger.of([approved("page", "linux", text)]) }

test "a merge doesn't combine two changes to one text" {
  merge = merged(page("a\nb\nc\nd\ne\n"), page("A\nb\nc\nd\ne\n"), page("a\nb\nc\nd\nE\n"))
  expect merge is not some(file)
    or Ledger.from_json(file) fails UnsavedText {
      id: SnapshotId { test: "page", name: "" },
      platform: "linux",
    }
}

// There are few of everything, so that one part of a file often looks like another.
const tests: List<Text> = ["a", "b", "c"]
const platforms: List<Text> = ["linux", "mac", "windows"]

fn drawn_text(edit rng: random.Rng) -> Text {
  List.filled_by(3, at => if rng.below(4) == 0 { "changed\n" } else { "line {at}\n" }).join("")
}

fn drawn_snapshots(edit rng: random.Rng) -> List<Snapshot> {
  var snapshots = List<Snapshot>()
  for test in tests {
    for platform in platforms {
      if rng.below(2) == 0 {
        snapshots.push(approved(test, platform, drawn_text(edit rng)))
      }
    }
  }

  snapshots
}

// Renames a test, or else removes, changes or adds one text.
fn drawn_branch(edit rng: random.Rng, base: [Snapshot]) -> Ledger {
  test = tests[rng.below(tests.size)]
  platform = platforms[rng.below(platforms.size)]
  others = base.filter(snapshot => snapshot.id.test != test or snapshot.platform != platform)
  match rng.below(4) {
    0 if others.size < base.size => Ledger.of(base).rename_test(test, "renamed")
    1 => Ledger.of(others)
    else => Ledger.of(others + [approved(test, platform, drawn_text(edit rng))])
  }
}

test "no merge is read with a text that neither branch had there" {
  var rng = random.new(1)
  for _ in 0..3000 {
    base = drawn_snapshots(edit rng)
    ours = drawn_branch(edit rng, base)
    theirs = drawn_branch(edit rng, base)
    merge = diff.merge(Ledger.of(base).to_json(), ours.to_json(), theirs.to_json())

    // Whoever settles the conflicts picks either side of each.
    parts = merge.chunks.map(chunk => match chunk {
      :resolved(lines) => copy lines
      :conflict(sides) => if rng.below(2) == 0 { copy sides.ours } else { copy sides.theirs }
    })

    expect_only_saved_texts(parts.join([]), [ours, theirs])
  }
}

fn gained_lines(base: [Snapshot], branch: [Snapshot]) -> Set<Text> {
  had = Ledger.of(base).to_json()
  has = Ledger.of(branch).to_json()
  Set.of(Set.of(has.lines()).difference(Set.of(had.lines())).map(line => copy line))
}

test "drawn branches that change different snapshots' texts merge, and are read" {
  var rng = random.new(2)
  for _ in 0..1000 {
    base = drawn_snapshots(edit rng)
    our_tests = tests.filter(_ => rng.below(2) == 0)
    var ours = copy base, theirs = copy base, both = copy base
    for at, snapshot in base {
      if rng.below(2) == 0 { continue }
      edit side = if our_tests.has(snapshot.id.test) { ours } else { theirs }
      side[at].text = drawn_text(edit rng)
      both[at] = side[at]
    }

    if merged(Ledger.of(base), Ledger.of(ours), Ledger.of(theirs)) is some(file) {
      expect Ledger.from_json(file) == Ledger.of(both)
    } else {
      // Unlike git, `diff.merge` may conflict if both sides gain the same line, however far apart.
      expect gained_lines(base, ours).has_any(gained_lines(base, theirs))
    }
  }
}
