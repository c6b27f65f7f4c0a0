// Plays out histories in which reviews from several platforms pile up and are accepted in any
// order, against a plain table that's written from the spec.
import approvals { Change, Group, Ledger, Output, Review, Run, SnapshotId, StaleReview, Status }

// There are few of everything, so that steps often meet.
type Platform = linux | mac | windows
type Wording = plain | quoted | longer

table Slot | test: Str | label: Str {
  first    | "a"       | "1"
  second   | "a"       | "2"
  third    | "b"       | "1"
}

type Step =
  | run_tests(Platform, List<(Slot, Wording)>, finished: List<Slot>)
  | accept_group(pick: u8, also_for: List<Platform>, left_out: Slot?)
  | save_and_load

fn Slot.id(self) -> SnapshotId { SnapshotId { test: @test, name: @label } }

// The slots have different texts that change in the same ways.
fn text_of(slot: Slot, wording: Wording) -> Text {
  match wording {
    :plain => "{slot.name}\n"
    :quoted => "'{slot.name}'\n"
    :longer => "{slot.name}\nmore\n"
  }
}

type Model = Map<(SnapshotId, Text), Text>

fn model_status(model: Model, run: Run, id: SnapshotId) -> Status? {
  produced = run.outputs.first_where(output => output.id == id)
  if not model.has((id, run.platform)) {
    return if produced is none { none } else { :new }
  }

  if produced is some(output) {
    return if output.text == model[(id, run.platform)] { :matching } else { :changed }
  }

  if run.finished.has(id.test) { :obsolete } else { :unchecked }
}

fn expect_review(review: Review, model: Model, run: Run) {
  for slot in Slot.all {
    id = slot.id()
    status = model_status(model, run, id)
    expect review.statuses.get(id) == status

    offered = review.groups.filter_map(group => group.changes.get(id).map(change => copy change))
    if status is some(:new | :changed | :obsolete) {
      after = run.outputs.first_where(output => output.id == id).map(output => copy output.text)
      expect offered == [Change { before: model.get((id, run.platform)), after }]
    } else {
      expect offered.is_empty()
    }
  }

  expect Set.of(review.groups.map(group => group.pattern)).size == review.groups.size
}

// Returns none if the group is out of date.
fn model_accept(model: Model, group: Group, also_for: [Text]) -> Model? {
  var updated = copy model
  for id, change in group.changes {
    current = model.get((id, group.platform))
    if current != change.before and current != change.after { return none }

    if change.after is some(text) {
      followers = also_for.filter(platform => model.get((id, platform)) == change.before)
      for platform in followers + [group.platform] { updated[(id, platform)] = text }
    } else {
      updated.swap_remove((id, group.platform))
    }
  }

  updated
}

test "any history of runs and acceptances agrees with a plain table" (steps: List<Step>) {
  var ledger = Ledger.new(), model = Model(), pending = List<Group>()
  for step in steps {
    match step {
      :run_tests(platform, produced, finished) => {
        run = Run {
          platform: platform.name,
          outputs: Map.of_pairs(produced)
            .map((slot, wording) => { Output { id: slot.id(), text: text_of(slot, wording) } }),
          finished: finished.map(slot => copy slot.test),
        }

        review = Review.of(ledger, run)
        expect_review(review, model, run)
        pending = review.groups + pending
      }
      :accept_group(pick, others, left_out) => {
        if pending.is_empty() { continue }
        whole = pending[Int(pick) % pending.size]
        group = if left_out is some(slot) { whole.without([slot.id()]) } else { whole }
        also_for = others.map(platform => copy platform.name)
        if model_accept(model, group, also_for) is some(updated) {
          model = updated
          ledger = ledger.accept(group, also_for)
        } else {
          expect ledger.accept(group, also_for) fails StaleReview { .. }
        }
      }
      :save_and_load => ledger = Ledger.from_json(ledger.to_json())
    }

    for slot in Slot.all {
      for platform in Platform.all {
        expect ledger.expected(slot.id(), platform.name) == model.get((slot.id(), platform.name))
      }
    }

    expect Set.of(ledger.ids()) == Set.of(model.keys().map(((id, _)) => id))
  }
}
