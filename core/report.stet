// Plain text for the person who reviews. Outputs may hold anything, so characters that could move
// a terminal's cursor and cover up a difference are written as escapes.

import diff
import ./groups { Group }
import ./comparison { Replacement }
import ./review { Review, Status }

const context_lines = 2

internal fn summary(review: Review) -> Text {
  counts = Status.all.map(status => "{review.marked(status).size} {status.name}")
  "{visible(review.platform)}: {counts.join(", ")}"
}

internal fn describe(group: Group) -> Text {
  count = group.changes.size
  var lines: List<Text> = match group.pattern {
    :changed(made) => ["{count} changed, by replacing:"] + listed(made) + example(group)
    :new(_) => ["{count} new"] + example(group)
    :ported(from, made) if made.is_empty() => ["{count} new, the same as on {visible(from)}"]
    :ported(from, made) =>
      ["{count} new, as on {visible(from)} but replacing:"] + listed(made) + example(group)
    :obsolete => ["{count} obsolete"]
  }

  lines.push("Snapshots:")
  for id, _ in group.changes { lines.push("  " + visible("{id}")) }
  lines.join("\n")
}

fn listed(made: [Replacement]) -> List<Text> {
  made.map(replacement => "  {quoted(replacement.removed)} with {quoted(replacement.added)}")
}

// Shows the group's first change as a diff. A reviewer may have left every change out.
fn example(group: Group) -> List<Text> {
  if group.changes.is_empty() { return [] }

  name = visible("{group.changes.key_at(0)}")
  change = group.changes.value_at(0)
  hunks = diff.unified(change.before else "", change.after else "", context_lines).utf8_lossy()
  if hunks.is_empty() { return ["The text of {name} is empty."] }
  ["In {name}:"] + hunks.trim_suffix("\n").split('\n').map(line => "  " + visible(line))
}

fn quoted(text: Str) -> Text {
  `"` + visible(text.replace(`\`, `\\`).replace(`"`, `\"`)) + `"`
}

fn visible(text: Str) -> Text {
  var shown = ""
  for char in text.chars {
    match char {
      '\n' => shown.add(`\n`)
      '\r' => shown.add(`\r`)
      '\t' => shown.add(`\t`)
      _ if char.is_unsafe_to_print() => shown.add("\\u\{{Int(char).hex(1)}}")
      else => shown.push_char(char)
    }
  }

  shown
}
