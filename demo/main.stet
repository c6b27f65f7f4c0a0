// A small test runner that uses the package. Its tests print receipts, and it asks about each group
// of differences. Run it again with another currency sign to see a formatting change as one group.
import approvals { Group, Ledger, Output, Review, Run, SnapshotId }
import io

const orders: List<(Text, List<(Text, Int)>)> = [
  ("breakfast", [("Coffee", 3), ("Toast", 4)]),
  ("lunch", [("Soup", 6)]),
  ("dinner", [("Salad", 7), ("Risotto", 15), ("Sorbet", 5)]),
]

fn receipt(items: [(Text, Int)], sign: Str) -> Text {
  lines = items.map(((dish, price)) => "{dish} {sign}{price}\n")
  lines.join("") + "Total {sign}{items.sum(((_, price)) => price)}\n"
}

fn run_tests(platform: Str, sign: Str) -> Run {
  var run = Run { platform, outputs: [], finished: [] }
  for (name, items) in orders {
    run.outputs.push(Output { id: SnapshotId { test: name }, text: receipt(items, sign) })
    run.finished.push(name)  // This comes last, so that a test that stops early isn't listed.
  }

  run
}

// Only a missing file is an empty ledger. If a damaged one were too, the next save would erase it.
fn load(file: Path) -> Ledger {
  Ledger.from_json(io.read(file) catch io.Error { reason: :missing, .. } { return Ledger.new() })
}

// Reads the file again, since another reviewer may have saved it while this one was deciding.
fn accept_and_save(file: Path, group: Group) {
  io.update(file, had => {
    ledger = if had is some(saved) { Ledger.from_json(saved) } else { Ledger.new() }
    ledger.accept(group).to_json().into_bytes()
  })
}

fn main() -> u8 {
  [file_name, platform, sign] =
    Env.args() else return io.report(2, "usage: demo LEDGER_FILE PLATFORM CURRENCY_SIGN")

  file: Path = "{file_name}"
  review = Review.of(load(file), run_tests(platform, sign))
  Console.print(review.summary())

  var answers = io.stdin(), is_all_accepted = true
  for group in review.groups {
    Console.print("\n{group.report()}\nAccept? [y/N]")
    if answers.read_line() is some(answer) and answer == "y" {
      accept_and_save(file, group)
    } else {
      is_all_accepted = false
    }
  }

  if is_all_accepted { 0 } else { 1 }
}
