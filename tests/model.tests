// Plays out histories in which reviews from several platforms pile up and are accepted in any
// order, while tests are renamed, against a plain table that's written from the spec.
import approvals {
  Change, ConflictingSnapshots, Group, Ledger, Output, Pattern, Review, Rewrite, Rewrites, Run,
  SnapshotId, StaleReview, Status, UnknownTest,
}
import ./helpers { replacements_between }

// There are few of everything, so that steps often meet.
type Platform = linux | mac | windows
type Wording = plain | quoted | longer
type TestName = a | b | c  // No run has the test c, so only a rename gives it snapshots.
type Edit = quote | unquote | lengthen | only_first

table Slot | test: Str | label: Str {
  first    | "a"       | "1"
  second   | "a"       | "2"
  third    | "b"       | "1"
}

type Step =
  | run_tests(Platform, List<(Slot, Wording)>, finished: List<Slot>, edits: List<Edit>)
  | accept_group(pick: u8, also_for: List<Platform>, left_out: Slot?)
  | rename(from: TestName, to: TestName)
  | save_and_load

fn Slot.id(self) -> SnapshotId { SnapshotId { test: @test, name: @label } }

// A rename can give a snapshot an id that no run produces.
fn all_ids() -> List<SnapshotId> {
  TestName.all.flat_map(test => ["1", "2"].map(name => SnapshotId { test: test.name, name }))
}

// The slots have different texts that change in the same ways.
fn text_of(slot: Slot, wording: Wording) -> Text {
  match wording {
    :plain => "{slot.name}\n"
    :quoted => "'{slot.name}'\n"
    :longer => "{slot.name}\nmore\n"
  }
}

// These turn some wordings into others, undo one another, and leave some texts alone.
fn edited(text: Str, change: Edit) -> Text {
  match change {
    :quote => "'" + text.replace("\n", "'\n")
    :unquote => text.replace("'", "")
    :lengthen => text + "more\n"
    :only_first => text.replace("first\n", "'first'\n")
  }
}

fn rewritten(text: Str, edits: [Edit]) -> Text {
  var result: Text = text
  for change in edits { result = edited(result, change) }
  result
}

type Model = Map<(SnapshotId, Text), Text>

fn model_status(model: Model, run: Run, id: SnapshotId) -> Status? {
  produced = run.outputs.first_where(output => output.id == id)
  if not model.has((id, run.platform)) {
    return if produced is none { none } else { :new }
  }

  if produced is some(output) {
    return if output.text == model[(id, run.platform)] { :matching } else { :changed }
  }

  if run.finished.has(id.test) { :obsolete } else { :unchecked }
}

// Returns the pattern of an output's group, and the text that's rewritten for it, if one is.
fn model_group(model: Model, platform: Str, output: Output, edits: [Edit]) -> (Pattern, Text?) {
  texts = Platform.all
    .map(other => other.name)
    .sorted()
    .filter_map(name => model.get((output.id, name)).map(text => (copy name, copy text)))
  if texts.first_where(((_, text)) => text == output.text) is some((from, _))
      and not model.has((output.id, platform)) {
    return (:ported(from, replacements: []), none)
  }

  (source, original) = texts.first_where(((name, _)) => name == platform)
    else texts.first_where(((_, text)) => rewritten(text, edits) == output.text)
    else texts.first()
    else return (:new(output.text), none)
  compared = rewritten(original, edits)
  made = replacements_between(compared, output.text)
  (
    if source == platform { :changed(made) } else { :ported(from: source, replacements: made) },
    if compared == original { none } else { original },
  )
}

fn expect_group(group: Group, model: Model, edits: [Edit]) {
  var originals = List<Text>()
  for id, change in group.changes {
    text = change.after else continue
    (pattern, original) = model_group(model, group.platform, Output { id, text }, edits)
    expect group.pattern == pattern and group.is_rewritten == (original is not none)
    expect group.is_explained() == (original is some(was) and rewritten(was, edits) == text)
    if original is some(was) { originals.push(was) }
  }

  report = group.report()
  for at, change in edits {
    count = originals.count(was => rewritten(was, edits[..at]) != rewritten(was, edits[..at + 1]))
    expect report.contains("\n  {change.name} altered {count}\n") == (count > 0)
    expect report.contains("\n  {change.name} altered") == (count > 0)
    expect report.contains(", by {change.name}:\n") == (count > 0 and group.is_explained())
  }
}

// The report ends by pointing out just the group's snapshots whose tests didn't finish.
fn expect_warning(group: Group, run: Run) {
  count = group.changes.count((id, _) => not run.finished.has(id.test))
  var ending = if count == 0 { "" } else { "\nWarning: {count} from tests that didn't finish" }
  ending.add("\nSnapshots:")
  for id, _ in group.changes {
    ending.add("\n  {id.test} / {id.name}")
    if not run.finished.has(id.test) { ending.add(" (test didn't finish)") }
  }

  report = group.report()
  expect report.ends_with(ending)
  expect not report.trim_suffix(ending).contains("finish")
}

fn expect_review(review: Review, model: Model, run: Run, edits: [Edit]) {
  for id in all_ids() {
    status = model_status(model, run, id)
    expect review.statuses.get(id) == status

    offered = review.groups.filter_map(group => group.changes.get(id).map(change => copy change))
    if status is some(:new | :changed | :obsolete) {
      after = run.outputs.first_where(output => output.id == id).map(output => copy output.text)
      expect offered == [Change { before: model.get((id, run.platform)), after }]
    } else {
      expect offered.is_empty()
    }
  }

  kinds = review.groups.map(group => (group.pattern, group.is_rewritten))
  expect Set.of(kinds).size == review.groups.size
  for group in review.groups {
    expect_group(group, model, edits)
    expect_warning(group, run)
    for id, _ in group.changes { expect_warning(group.without([id]), run) }
  }

  expect review.missed == Slot.all.map(slot => slot.id()).filter(id => {
    model_status(model, run, id) == :matching
      and rewritten(model[(id, run.platform)], edits) != model[(id, run.platform)]
  })
}

// Returns none if the group is out of date.
fn model_accept(model: Model, group: Group, also_for: [Text]) -> Model? {
  var updated = copy model
  for id, change in group.changes {
    current = model.get((id, group.platform))
    if current != change.before and current != change.after { return none }

    if change.after is some(text) {
      followers = also_for.filter(platform => model.get((id, platform)) == change.before)
      for platform in followers + [group.platform] { updated[(id, platform)] = text }
    } else {
      updated.swap_remove((id, group.platform))
    }
  }

  updated
}

// Returns none if the old name has no snapshots, or if a text would be lost.
fn model_rename(model: Model, from: Str, to: Str) -> Model? {
  if not model.any(((id, _), _) => id.test == from) { return none }

  var updated = Model()
  for (id, platform), text in model {
    key = (if id.test == from { SnapshotId { test: to, name: id.name } } else { id }, platform)
    if updated.get(key) is some(other) and other != text { return none }
    updated[key] = text
  }

  updated
}

test "any history of runs, acceptances and renames agrees with a plain table" (steps: List<Step>) {
  var ledger = Ledger.new(), model = Model(), pending = List<Group>()
  for step in steps {
    match step {
      :run_tests(platform, produced, finished, drawn) => {
        run = Run {
          platform: platform.name,
          outputs: Map.of_pairs(produced)
            .map((slot, wording) => { Output { id: slot.id(), text: text_of(slot, wording) } }),
          finished: finished.map(slot => copy slot.test),
        }

        edits = Set.of(drawn).into_list()
        rewrites = edits.map(change => Rewrite { name: change.name, apply: edited(_, change) })
        review = Review.of(ledger, run, Rewrites.of(rewrites))
        expect_review(review, model, run, edits)
        pending = review.groups + pending
      }
      :accept_group(pick, others, left_out) => {
        if pending.is_empty() { continue }
        whole = pending[Int(pick) % pending.size]
        group = if left_out is some(slot) { whole.without([slot.id()]) } else { whole }
        also_for = others.map(platform => copy platform.name)
        if model_accept(model, group, also_for) is some(updated) {
          model = updated
          ledger = ledger.accept(group, also_for)
        } else {
          expect ledger.accept(group, also_for) fails StaleReview { .. }
        }
      }
      :rename(from, to) => {
        if model_rename(model, from.name, to.name) is some(updated) {
          model = updated
          ledger = ledger.rename_test(from.name, to.name)
        } else if model.any(((id, _), _) => id.test == from.name) {
          expect ledger.rename_test(from.name, to.name) fails ConflictingSnapshots { .. }
        } else {
          expect ledger.rename_test(from.name, to.name) fails UnknownTest { .. }
        }
      }
      :save_and_load => ledger = Ledger.from_json(ledger.to_json())
    }

    for id in all_ids() {
      for platform in Platform.all {
        expect ledger.expected(id, platform.name) == model.get((id, platform.name))
      }
    }

    expect Set.of(ledger.ids()) == Set.of(model.keys().map(((id, _)) => id))
  }
}
