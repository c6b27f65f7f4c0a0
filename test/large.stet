// Runs the package on a suite far larger than three hundred snapshots, and prints how long it took.
import approvals { Ledger, Output, Review, Rewrite, Rewrites, Run, Snapshot, SnapshotId }

const suite_size = 10_000
const rename_count = 300
const platforms: List<Text> = ["linux", "mac", "windows"]

fn page(seed: Int, rows: Int) -> Text {
  List.filled_by(rows, row => "  field_{row}: \"value {seed * 31 + row}\",\n").join("")
}

// Objects inside one another. At every third depth, a field follows the inner object.
fn nested(seed: Int, depth: Int) -> Text {
  var text = ""
  for level in 0..depth { text.add("  ".repeat(level) + "field_{level}: \{\n") }
  text.add("  ".repeat(depth) + "value: {seed}\n")
  for level in reverse 0..depth {
    indent = "  ".repeat(level)
    text.add(
      if (seed + level) % 3 == 0 { "{indent}},\n{indent}more: true\n" } else { "{indent}}\n" }
    )
  }

  text
}

fn with_trailing_commas(text: Str) -> Text {
  text.lines()
    .map(line => if line.ends_with("\{") or line.ends_with(",") { "{line}\n" } else { "{line},\n" })
    .join("")
}

fn id_of(number: Int) -> SnapshotId { SnapshotId { test: "test {number}" } }

fn ledger_of(texts: [Text], id_for: fn(Int) -> SnapshotId) -> Ledger {
  var snapshots = List<Snapshot>()
  for number, text in texts {
    for platform in platforms {
      snapshots.push(Snapshot { id: id_for(number), platform, text })
    }
  }

  Ledger.of(snapshots)
}

// Reviews a change to every text, accepts all of it, and saves and reads the ledger.
fn try_change(title: Str, texts: [Text], group_count: Int, change: fn(Str) -> Text) {
  var ledger = ledger_of(texts, id_of)
  outputs = List.filled_by(texts.size, at => Output { id: id_of(at), text: change(texts[at]) })
  run = Run { platform: "linux", outputs, finished: [] }

  started = Clock.monotonic()
  review = Review.of(ledger, run)
  reviewed = Clock.monotonic()
  for group in review.groups { ledger = ledger.accept(group, also_for: ["mac"]) }
  accepted = Clock.monotonic()
  read_back = Ledger.from_json(ledger.to_json())
  saved = Clock.monotonic()

  Console.print(
    "{title}: review {reviewed - started}, accept {accepted - reviewed}, save and read {saved - accepted}"
  )

  if review.groups.size != group_count { panic("there are {review.groups.size} groups") }
  if not Review.of(read_back, run).is_clean() { panic("a change wasn't accepted") }
  for number, text in texts {
    if read_back.expected(id_of(number), "windows") != text { panic("another platform changed") }
  }
}

fn replaced(text: Str, removed: Str, added: Str) -> Text { text.replace(removed, added) }

// Reviews a change to every text with the rewrites that it follows, as changed and as ported, and
// writes the reports. One output in a hundred has a mistake of its own.
fn try_rewrites(title: Str, texts: [Text], rewrites: [Rewrite]) {
  ledger = ledger_of(texts, id_of)
  outputs = List.filled_by(texts.size, at => {
    var text = copy texts[at]
    for rewrite in rewrites { text = rewrite.apply(text) }
    Output { id: id_of(at), text: if at % 100 == 99 { "{text}{at}" } else { text } }
  })

  for platform in ["linux", "wasm"] {
    run = Run { platform, outputs: copy outputs, finished: [] }
    started = Clock.monotonic()
    review = Review.of(ledger, run, Rewrites.of(rewrites))
    reviewed = Clock.monotonic()
    reports = review.groups.map(group => group.report())
    reported = Clock.monotonic()
    Console.print(
      "{title} on {platform}: review {reviewed - started}, report {reported - reviewed}"
    )

    mistakes = texts.size / 100
    if reports.size != 1 + mistakes { panic("there are {reports.size} groups") }
    explained =
      review.groups.sum(group => if group.is_explained() { group.changes.size } else { 0 })
    if explained != texts.size - mistakes { panic("{explained} are explained") }
  }
}

// Renames three hundred tests, one after another. It does so again as a caller who would carry on
// after a refusal, and so needs the old ledger until each call returns.
fn try_renames(title: Str, texts: [Text]) {
  var ledger = ledger_of(texts, id_of)
  started = Clock.monotonic()
  for number in 0..rename_count {
    ledger = ledger.rename_test("test {number}", "renamed {number}")
  }

  renamed = Clock.monotonic()
  for number in 0..rename_count {
    ledger = (copy ledger).rename_test("renamed {number}", "final {number}") catch _ { continue }
  }

  Console.print("{title}: {renamed - started}, catching refusals {Clock.monotonic() - renamed}")

  if ledger.ids().size != texts.size { panic("there are {ledger.ids().size} snapshots") }
  for number, text in texts {
    id = if number < rename_count { SnapshotId { test: "final {number}" } } else { id_of(number) }
    if platforms.any(platform => ledger.expected(id, platform) != text) { panic("{id} is wrong") }
  }
}

// Renames three hundred times a test that has every snapshot.
fn try_renaming_all(title: Str, texts: [Text]) {
  var ledger = ledger_of(texts, number => SnapshotId { test: "test 0", name: "page {number}" })
  started = Clock.monotonic()
  for number in 0..rename_count {
    ledger = ledger.rename_test("test {number}", "test {number + 1}")
  }

  Console.print("{title}: {Clock.monotonic() - started}")
  moved = ledger.ids().count(id => id.test == "test {rename_count}")
  if moved != texts.size { panic("{moved} were moved") }
}

fn main() {
  suite = List.filled_by(suite_size, seed => page(seed, 20 + seed % 30))
  try_change("no change", suite, 0, text => text)
  try_change("new quotes", suite, 1, text => text.replace(`"`, "'"))
  try_change("a different change to each", suite, suite_size, text => text + text.lines()[0])

  try_change("one long text", [page(1, 100_000)], 1, text => text.replace(":", " ="))

  one_liners = List.filled_by(10, seed => page(seed, 1000 * (seed + 1)).replace("\n", ""))
  try_change("long lines", one_liners, 1, text => text.replace(`"`, "'"))

  trees = List.filled_by(suite_size, seed => nested(seed, 1 + seed % 20)) + [nested(0, 1000)]
  try_change("trailing commas", trees, 1, with_trailing_commas)
  try_change("no commas", trees.map(with_trailing_commas), 1, text => text.replace(",", ""))
  try_change("square brackets", trees, 1, text => text.replace("\{", "[").replace("}", "]"))

  digits = List.filled_by(10, n => Rewrite { name: "digit {n}", apply: replaced(_, "{n}", "{n}_") })
  try_rewrites("ten rewrites", suite, digits)
  try_rewrites("one long text, rewritten", [page(1, 100_000)], digits[..1])

  try_renames("renames", suite)
  try_renaming_all("renames of one large test", suite)
}
