// The wording of refusals. When a call is refused is tested with the rest of that call.
import approvals {
  ConflictingOutputs, ConflictingSnapshots, DuplicateRewrite, Ledger, Snapshot, StaleReview,
  UnknownTest, UnsavedText,
}
import ./helpers { id }

test "a refusal names the snapshot and the platform" {
  title = id("page", "title")
  expect "{ConflictingSnapshots { id: title, platform: "mac" }}"
    == "page / title has two different approved texts for mac"
  expect "{ConflictingOutputs { id: title }}"
    == "the run has two different outputs for page / title"
  expect "{StaleReview { id: title, platform: "mac" }}"
    == "page / title has changed for mac since it was reviewed"
}

test "a refusal names the test or the rewrite" {
  expect "{UnknownTest { test: "logon" }}" == `no test named "logon" has a snapshot`
  expect "{DuplicateRewrite { name: "letters" }}" == "two rewrites are named letters"
}

test "the refusal of an edited file, unlike a report, quotes no name" {
  ledger = Ledger.of([Snapshot { id: id("a / b", "title"), platform: "mac", text: "Hello\n" }])
  expect Ledger.from_json(ledger.to_json().replace("Hello", "Hi")) fails UnsavedText(refusal)
    and "{refusal}"
      == "a / b / title has a text that wasn't saved for mac, so the file was merged or edited"
}
