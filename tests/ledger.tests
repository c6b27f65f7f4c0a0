import approvals { ConflictingSnapshots, Ledger, Snapshot, Variant }
import ./helpers { approved, id }

test "a platform expects only what was approved for it" {
  ledger = Ledger.of([approved("path", "linux", "a/b"), approved("path", "windows", `a\b`)])
  expect ledger.expected(id("path"), "linux") == "a/b"
  expect ledger.expected(id("path"), "windows") == `a\b`
  expect ledger.expected(id("path"), "mac") is none
  expect ledger.expected(id("path", "other"), "linux") is none
}

test "platforms that agree share a variant" {
  ledger = Ledger.of([
    approved("path", "windows", `a\b`),
    approved("path", "mac", "a/b"),
    approved("path", "linux", "a/b"),
  ])

  expect ledger.variants(id("path")) == [
    Variant { platforms: ["linux", "mac"], text: "a/b" },
    Variant { platforms: ["windows"], text: `a\b` },
  ]

  expect ledger.variants(id("other")).is_empty()
}

test "a snapshot may be repeated, but not with another text" {
  once = approved("a", "linux", "one")
  expect Ledger.of([once, once]) == Ledger.of([once])
  expect Ledger.of([once, approved("a", "linux", "two")]) fails ConflictingSnapshots {
    platform: "linux",
    ..,
  }
}

test "ids are in order, and two that print alike stay apart" {
  ids = [id("a / b"), id("a", "b"), id("a")]
  ledger = Ledger.of(ids.map(each_id => Snapshot { id: each_id, platform: "linux", text: "" }))
  expect ledger.ids() == [id("a"), id("a", "b"), id("a / b")]
}
