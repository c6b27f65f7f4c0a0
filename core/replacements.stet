// Says how a text changed, in a form that's equal for texts that changed in the same way.

import diff
import unicode

// Either side is empty for a plain insertion or deletion.
pub data Replacement { removed: Text, added: Text }

pub Replacement is Ordered

// Lists the different replacements that turn `before` into `after`, in order. It leaves out where
// and how often each is made, since those vary among the texts that one formatting change touches.
pub fn between(before: Str, after: Str) -> List<Replacement> {
  old_lines = lines_with_endings(before)
  new_lines = lines_with_endings(after)
  var found = Set<Replacement>()
  if pair_by_position(old_lines, new_lines) is some(pairs) {
    for (old_line, new_line) in pairs { compare_words(edit found, old_line, new_line) }
  } else {
    line_up_and_compare(edit found, old_lines, new_lines)
  }

  found.into_list().sorted()
}

// Pairs each line with the one in its position, if they all keep their indentation and their words.
// A line diff would go wrong there, since a `}` that gains a comma looks like some other `},`.
fn pair_by_position(before: [Str], after: [Str]) -> List<(Str, Str)>? {
  // A last line that's only a mark, with no ending, comes from an empty line or becomes one.
  if before.size != after.size and count_endings(before) != count_endings(after) { return none }

  var pairs = List<(Str, Str)>()
  for at in 0..max(before.size, after.size) {
    old_line = before.get(at) else ""
    new_line = after.get(at) else ""
    if not keeps_indentation_and_words(old_line, new_line) { return none }
    pairs.push((old_line, new_line))
  }

  pairs
}

fn count_endings(lines: [Str]) -> Int { lines.count(line => line.ends_with("\n")) }

fn keeps_indentation_and_words(before: Str, after: Str) -> Bool {
  if before == after { return true }
  if indentation(before) != indentation(after) { return false }

  var old_rest = before, new_rest = after
  loop {
    old_word = next_word(edit old_rest)
    if old_word != next_word(edit new_rest) { return false }
    if old_word.is_empty() { return true }
  }
}

fn indentation(line: Str) -> Str {
  unicode.split_prefix_where(line, char => char.is_space() and char is not '\r' | '\n').0
}

// Moves past the next word, and returns it, or "" if there's none. A word is a run of letters,
// digits and underscores, with their accents.
fn next_word(edit rest: Str) -> Str {
  (_, from_word) = unicode.split_prefix_where(rest, char => not starts_word(char))
  (word, after_word) =
    unicode.split_prefix_where(from_word, char => starts_word(char) or is_accent(char))
  rest = after_word
  word
}

fn starts_word(char: Char) -> Bool {
  unicode.is_letter(char) or unicode.is_digit(char) or char == '_'
}

fn is_accent(char: Char) -> Bool {
  unicode.category(char) is :nonspacing_mark | :spacing_mark | :enclosing_mark
}

// Works out which lines were kept, removed and added, and compares those that correspond.
fn line_up_and_compare(edit found: Set<Replacement>, before: [Str], after: [Str]) {
  (old_lines, new_lines) = without_equal_ends(before, after)
  var removed = List<Str>(), added = List<Str>()

  // Lines are lined up without their outer spaces. Otherwise a change of indentation would pair a
  // closing brace with one from another depth.
  for change in diff.items(old_lines.map(line => line.trim()), new_lines.map(line => line.trim())) {
    match change {
      :removed(old_at) => removed.push(old_lines[old_at])
      :added(new_at) => added.push(new_lines[new_at])
      :same(old_at, new_at) => {
        compare_blocks(edit found, removed, added)
        removed.clear()
        added.clear()
        compare_words(edit found, old_lines[old_at], new_lines[new_at])
      }
    }
  }

  compare_blocks(edit found, removed, added)
}

// Sets aside the first and last lines that are exactly equal, so that none of them is lined up with
// a line that only looks like it once it's trimmed.
fn without_equal_ends(before: [Str], after: [Str]) -> ([Str], [Str]) {
  shortest = min(before.size, after.size)
  var head = 0, tail = 0
  while head < shortest and before[head] == after[head] { head += 1 }
  while head + tail < shortest and before[before.size - 1 - tail] == after[after.size - 1 - tail] {
    tail += 1
  }

  (before[head..before.size - tail], after[head..after.size - tail])
}

// Compares line by line where it can, since a word diff gets coarse when it has many changes.
fn compare_blocks(edit found: Set<Replacement>, removed: [Str], added: [Str]) {
  if removed.size == added.size {
    for at, line in removed { compare_words(edit found, line, added[at]) }
  } else {
    compare_words(edit found, removed.join(""), added.join(""))
  }
}

fn compare_words(edit found: Set<Replacement>, before: Str, after: Str) {
  if before == after { return }

  segments = diff.words(before, after)
  for stretch in segments.split_where(segment => segment.kind == :same) {
    if stretch.is_empty() { continue }
    found.add(Replacement { removed: text_of(stretch, :removed), added: text_of(stretch, :added) })
  }
}

fn text_of(segments: [diff.Segment], kind: diff.ChangeKind) -> Text {
  segments.filter(segment => segment.kind == kind).map(segment => segment.text).join("")
}

fn lines_with_endings(text: Str) -> List<Str> {
  var lines = List<Str>(), start = 0
  for at, byte in text.bytes {
    if byte == '\n' {
      lines.push(text[start..at + 1])
      start = at + 1
    }
  }

  if start < text.size { lines.push(text[start..]) }
  lines
}
