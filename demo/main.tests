import approvals { StaleReview }
import system { FakeDisk }

with Fs, Disk, FileInfo, FileControl = FakeDisk.new()

const file: Path = "snapshots.json"

fn groups_for(platform: Str, sign: Str) -> List<Group> {
  Review.of(load(file), run_tests(platform, sign)).groups
}

test "a new currency sign is one group, and is accepted for one platform" {
  for platform in ["linux", "mac"] {
    for group in groups_for(platform, "$") { accept_and_save(file, group) }
  }

  [group] = groups_for("linux", "€") else panic("expected one group")
  accept_and_save(file, group)
  expect groups_for("linux", "€").is_empty()
  expect groups_for("mac", "$").is_empty()
}

test "the slower of two reviewers can't overwrite the other's acceptance" {
  for group in groups_for("linux", "$") { accept_and_save(file, group) }
  euros = groups_for("linux", "€")[0]
  pounds = groups_for("linux", "£")[0]

  accept_and_save(file, euros)
  expect accept_and_save(file, pounds) fails StaleReview { .. }
  expect groups_for("linux", "€").is_empty()
}
