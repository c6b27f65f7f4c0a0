import approvals {
  Group, Ledger, Output, Replacement, Review, Rewrite, Rewrites, Run, Snapshot, SnapshotId,
}

pub fn id(test: Str, name: Str = "") -> SnapshotId { SnapshotId { test, name } }

pub fn approved(test: Str, platform: Str, text: Str) -> Snapshot {
  Snapshot { id: id(test), platform, text }
}

pub fn output(test: Str, text: Str) -> Output { Output { id: id(test), text } }

// A run in which the tests that finished are those that produced an output.
pub fn run_on(platform: Str, outputs: [Output]) -> Run {
  Run { platform, outputs, finished: outputs.map(produced => produced.id.test) }
}

// Reviews a run on linux of tests that each have a name, an approved text and an output.
pub fn review_of(tests: [(Str, Str, Str)], rewrites: [Rewrite] = []) -> Review {
  ledger = Ledger.of(tests.map(((name, before, _)) => approved(name, "linux", before)))
  run = run_on("linux", tests.map(((name, _, after)) => output(name, after)))
  Review.of(ledger, run, Rewrites.of(rewrites))
}

pub fn tests_by_group(review: Review) -> List<List<Text>> {
  review.groups.map(group => group.changes.map((member, _) => member.test))
}

pub fn only_group(ledger: Ledger, run: Run) -> Group {
  [group] = Review.of(ledger, run).groups else panic("expected one group")
  group
}

pub fn report_of_new(text: Str) -> Text {
  only_group(Ledger.new(), run_on("linux", [output("a", text)])).report()
}

pub fn replacement(removed: Str, added: Str) -> Replacement { Replacement { removed, added } }

// Lists the replacements that a review with no rewrites finds between two texts.
pub fn replacements_between(before: Str, after: Str) -> List<Replacement> {
  match review_of([("a", before, after)]).groups.map(group => group.pattern) {
    [] if before == after => []
    [:changed(made)] => made
    else => panic("expected one changed group")
  }
}

// Expects a file to be refused, or else to give only texts that one of the ledgers has there.
pub fn expect_only_saved_texts(file: [u8], saved: [Ledger]) {
  ledger = Ledger.from_json(file) catch _ { return }
  for id in ledger.ids() {
    for variant in ledger.variants(id) {
      for platform in variant.platforms {
        expect saved.any(source => source.expected(id, platform) == variant.text)
      }
    }
  }
}

fn replaced(text: Str, removed: Str, added: Str) -> Text { text.replace(removed, added) }

pub fn rewrite_named(name: Str, removed: Str, added: Str) -> Rewrite {
  Rewrite { name, apply: replaced(_, removed, added) }
}

// Puts a comma after the first digit of each run of exactly four digits.
fn with_thousands(text: Str) -> Text {
  runs = text.bytes.chunks_by(byte => byte.is_digit()).map(run => {
    if run.size == 4 and run[0].is_digit() { concat([run[..1], ",", run[1..]]) } else { copy run }
  })

  runs.join([]).utf8_lossy()
}

pub fn thousands() -> Rewrite { Rewrite { name: "thousands", apply: with_thousands } }
pub fn euro() -> Rewrite { rewrite_named("euro", "$", "€") }
pub fn commas() -> Rewrite { rewrite_named("commas", "\n", ",\n") }
