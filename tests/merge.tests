// Saved ledgers that were merged line by line, as git does it, or edited by hand.
import approvals { Ledger }
import diff
import ./helpers { approved, id, only_group, output, run_on }

fn accepting(ledger: Ledger, test: Str, platform: Str, text: Str) -> Ledger {
  ledger.accept(only_group(ledger, run_on(platform, [output(test, text)])))
}

// Returns none if the merge conflicts.
fn merged(base: Ledger, ours: Ledger, theirs: Ledger) -> List<u8>? {
  diff.merge(base.to_json(), ours.to_json(), theirs.to_json()).text()
}

fn refusal_of(file: [u8]) -> Text? {
  _ = Ledger.from_json(file) catch e { return "{e}" }
  none
}

test "a merge doesn't give one platform's new text to another" {
  base = Ledger.of([approved("lunch", "linux", "Soup $6\nTotal $6\n")])
  ours = accepting(base, "lunch", "mac", "Soup $6\nTotal $6\n")
  theirs = accepting(base, "lunch", "linux", "Soup €6\nTotal €6\n")
  file = merged(base, ours, theirs) else return
  expect refusal_of(file) is some(why) and why.contains("lunch") and why.contains("mac")
}

fn forbidden() -> Ledger {
  Ledger.of(["admin", "guest"].map(test => approved(test, "linux", "403 Forbidden\n")))
}

test "a merge with a rename doesn't give one test's new text to another" {
  ours = accepting(forbidden(), "admin", "linux", "200 OK\n")
  file = merged(forbidden(), ours, forbidden().rename_test("admin", "staff")) else return
  expect refusal_of(file) is not none
}

test "branches that change different snapshots merge, and are read" {
  ours = accepting(forbidden(), "admin", "linux", "200 OK\n")
  theirs = accepting(forbidden(), "guest", "linux", "401 Unauthorized\n")
  file = merged(forbidden(), ours, theirs) else panic("expected no conflict")
  expect Ledger.from_json(file) == accepting(ours, "guest", "linux", "401 Unauthorized\n")
}

fn page(text: Str) -> Ledger { Ledger.of([approved("page", "linux", text)]) }

test "a merge doesn't combine two changes to one text" {
  file =
    merged(page("a\nb\nc\nd\ne\n"), page("A\nb\nc\nd\ne\n"), page("a\nb\nc\nd\nE\n")) else return
  expect refusal_of(file) is some(why) and why.contains("page") and why.contains("linux")
}

test "a line that's changed by hand is refused" {
  file = page("a\nb\nc\nd\ne\n").to_json().replace(`"c"`, `"C"`)
  expect refusal_of(file) is some(why) and why.contains("page") and why.contains("linux")
}

test "a file of version 1 is read, and once it's saved again a changed platform is refused" {
  ledger = Ledger.from_json(
    `{"version":1,"snapshots":[{"test":"path","name":"","variants":[`
      + `{"platforms":["linux","mac"],"lines":["a/b",""]}]}]}`
  )
  expect ledger == Ledger.of(["linux", "mac"].map(platform => approved("path", platform, "a/b\n")))

  file = ledger.to_json().replace("\n", each("\n", "\r\n"))
  expect Ledger.from_json(file) == ledger
  expect refusal_of(file.replace("mac", "windows")) is some(why)
    and why.contains("path")
    and why.contains("windows")
}
