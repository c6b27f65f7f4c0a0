// Lays out plain text for the person who reviews. Every name and text goes through escapes.stet.

import diff
import ./escapes { Example }
import ./groups { Group, Member }
import ./comparison { Replacement }
import ./ledger { SnapshotId }
import ./review { Review, Status }

const context_lines = 2
const unfinished_note = "(test didn't finish)"

// What a report puts after a test's name or a snapshot's.
const notation: List<Text> = [" / ", unfinished_note, ", by ", ", with escapes"]

internal fn summary(review: Review) -> Text {
  counts = Status.all.map(status => "{review.marked(status).size} {status.name}")
  "{escapes.for_platform(review.platform)}: {counts.join(", ")}"
}

internal fn describe(group: Group) -> Text {
  var lines = what_changed(group)
  unfinished = group.members.count(member => not member.has_finished)
  if unfinished > 0 {
    lines.push("Warning: {unfinished} from tests that didn't finish")
  }

  lines.push("Snapshots:")
  for at, member in group.members {
    name = name_of(group.changes.key_at(at))
    lines.push(if member.has_finished { "  {name}" } else { "  {name} {unfinished_note}" })
  }

  lines.join("\n")
}

fn what_changed(group: Group) -> List<Text> {
  count = group.changes.size
  how = if group.is_rewritten { "rewriting, and then replacing" } else { "replacing" }
  match group.pattern {
    :changed(_) if group.is_explained() =>
      ["{count} changed, explained by rewriting:"] + explanation(group)
    :changed(made) => ["{count} changed, by {how}:"] + remainder(group, made)
    :new(_) => ["{count} new"] + example(group)
    :ported(from, made) => {
      platform = escapes.for_platform(from)
      if group.is_explained() {
        ["{count} new, as on {platform} but explained by rewriting:"] + explanation(group)
      } else if made.is_empty() {
        ["{count} new, the same as on {platform}"]
      } else {
        ["{count} new, as on {platform} but {how}:"] + remainder(group, made)
      }
    }
    :obsolete => ["{count} obsolete"]
  }
}

fn name_of(id: SnapshotId) -> Text {
  test = escapes.for_snapshot(id.test, notation)
  if id.name.is_empty() { test } else { "{test} / {escapes.for_snapshot(id.name, notation)}" }
}

// Shows what each rewrite did, one at a time.
fn explanation(group: Group) -> List<Text> {
  effects = effects_on(group)
  examples = effects.flat_map(effect => {
    name = "{name_of(effect.first)}, by {escapes.for_rewrite(effect.name)}"
    diff_lines(name, effect.before, effect.after, escapes.for_example)
  })

  counted(effects) + examples
}

// Shows only the differences that no rewrite made.
fn remainder(group: Group, made: [Replacement]) -> List<Text> {
  var lines = listed(made)
  if group.is_rewritten { lines += ["Rewrites:"] + counted(effects_on(group)) }
  lines + example(group)
}

fn listed(made: [Replacement]) -> List<Text> {
  made.map(replacement => {
    removed = escapes.for_replacement(replacement.removed)
    "  {removed} with {escapes.for_replacement(replacement.added)}"
  })
}

fn counted(effects: [Effect]) -> List<Text> {
  effects.map(effect => "  {escapes.for_rewrite(effect.name)} altered {effect.count}")
}

// Shows the group's first output as a diff from the text that it was compared with. A reviewer may
// have left every change out.
fn example(group: Group) -> List<Text> {
  if group.changes.is_empty() { return [] }

  id = group.changes.key_at(0)
  change = group.changes.value_at(0)
  compared = group.members[0].basis.compared_text(change)
  diff_lines(name_of(id), compared, change.after else "", lines => {
    if group.pattern is :new(_) {
      escapes.for_new_example(lines)
    } else {
      escapes.for_example(lines)
    }
  })
}

// `name` is already escaped.
fn diff_lines(name: Str, before: Str, after: Str, escape: fn([Str]) -> Example) -> List<Text> {
  hunks = diff.unified(before, after, context_lines).utf8_lossy()
  if hunks.is_empty() { return ["The text of {name} is empty."] }

  shown = escape(hunks.trim_suffix("\n").split('\n').list())
  heading = if shown.has_escapes { "In {name}, with escapes:" } else { "In {name}:" }
  [heading] + shown.lines.map(line => "  " + line)
}

// How many of a group's snapshots a rewrite altered, and what it did to the first of them.
data Effect { place: Int, name: Text, count: Int, first: SnapshotId, before: Text, after: Text }

// Lists the rewrites that altered any snapshot that's still in the group, in their own order.
fn effects_on(group: Group) -> List<Effect> {
  var effects = Map<Int, Effect>()
  for at, member in group.members {
    :rewritten(rewritten) = member.basis else continue
    for alteration in rewritten.alterations {
      place = alteration.place
      if effects.has(place) { continue }

      effects[place] = Effect {
        place,
        name: alteration.name,
        count: group.members.count(other => is_altered_by(other, place)),
        first: group.changes.key_at(at),
        before: alteration.before,
        after: rewritten.text_after(alteration),
      }
    }
  }

  effects.values().sorted_by(effect => effect.place)
}

fn is_altered_by(member: Member, place: Int) -> Bool {
  member.basis is :rewritten(rewritten) and rewritten.alterations.any(made => made.place == place)
}
