// Says how a text changed, in a form that's equal for texts that changed in the same way.

import diff

// Either side is empty for a plain insertion or deletion.
pub data Replacement { removed: Text, added: Text }

pub Replacement is Ordered

// Lists the different replacements that turn `before` into `after`, in order. It leaves out where
// and how often each is made, since those vary among the texts that one formatting change touches.
pub fn between(before: Str, after: Str) -> List<Replacement> {
  all_old = lines_with_endings(before)
  all_new = lines_with_endings(after)
  (old_lines, new_lines) = without_equal_ends(all_old, all_new)
  var found = Set<Replacement>(), removed = List<Str>(), added = List<Str>()

  // Lines are lined up without their outer spaces. Otherwise a change of indentation would pair a
  // closing brace with one from another depth.
  for change in diff.items(old_lines.map(line => line.trim()), new_lines.map(line => line.trim())) {
    match change {
      :removed(old_at) => removed.push(old_lines[old_at])
      :added(new_at) => added.push(new_lines[new_at])
      :same(old_at, new_at) => {
        compare_blocks(edit found, removed, added)
        removed.clear()
        added.clear()
        compare_words(edit found, old_lines[old_at], new_lines[new_at])
      }
    }
  }

  compare_blocks(edit found, removed, added)
  found.into_list().sorted()
}

// Sets aside the first and last lines that are exactly equal, so that none of them is lined up with
// a line that only looks like it once it's trimmed.
fn without_equal_ends(before: [Str], after: [Str]) -> ([Str], [Str]) {
  shortest = min(before.size, after.size)
  var head = 0, tail = 0
  while head < shortest and before[head] == after[head] { head += 1 }
  while head + tail < shortest and before[before.size - 1 - tail] == after[after.size - 1 - tail] {
    tail += 1
  }

  (before[head..before.size - tail], after[head..after.size - tail])
}

// Compares line by line where it can, since a word diff gets coarse when it has many changes.
fn compare_blocks(edit found: Set<Replacement>, removed: [Str], added: [Str]) {
  if removed.size == added.size {
    for at, line in removed { compare_words(edit found, line, added[at]) }
  } else {
    compare_words(edit found, removed.join(""), added.join(""))
  }
}

fn compare_words(edit found: Set<Replacement>, before: Str, after: Str) {
  if before == after { return }

  segments = diff.words(before, after)
  for stretch in segments.split_where(segment => segment.kind == :same) {
    if stretch.is_empty() { continue }
    found.add(Replacement { removed: text_of(stretch, :removed), added: text_of(stretch, :added) })
  }
}

fn text_of(segments: [diff.Segment], kind: diff.ChangeKind) -> Text {
  segments.filter(segment => segment.kind == kind).map(segment => segment.text).join("")
}

fn lines_with_endings(text: Str) -> List<Str> {
  var lines = List<Str>(), start = 0
  for at, byte in text.bytes {
    if byte == '\n' {
      lines.push(text[start..at + 1])
      start = at + 1
    }
  }

  if start < text.size { lines.push(text[start..]) }
  lines
}
