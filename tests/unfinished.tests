// Outputs of tests that stopped early, which may be cut off.
import approvals { Group, Ledger, Run }
import ./helpers { approved, id, only_group, output }

fn ledger() -> Ledger {
  Ledger.of([approved("a", "linux", "one\ndone\n"), approved("b", "linux", "two\ndone\n")])
}

fn cut_off_group() -> Group {
  outputs = [output("a", "one\n"), output("b", "two\n")]
  only_group(ledger(), Run { platform: "linux", outputs, finished: ["a"] })
}

test "a report points out a snapshot whose test didn't finish" {
  report = cut_off_group().report()
  expect report.starts_with("2 changed, by replacing:")
  expect report.ends_with(
    "\n" + """
      Warning: 1 from tests that didn't finish
      Snapshots:
        a
        b (test didn't finish)
      """
  )
}

test "the warning counts the snapshots that are still in the group" {
  expect not cut_off_group().without([id("b")]).report().contains("finish")
  expect cut_off_group()
    .without([id("a")])
    .report()
    .ends_with("\nWarning: 1 from tests that didn't finish\nSnapshots:\n  b (test didn't finish)")
}

test "accepting stores an output even if its test didn't finish" {
  expect ledger().accept(cut_off_group())
    == Ledger.of([approved("a", "linux", "one\n"), approved("b", "linux", "two\n")])
}
