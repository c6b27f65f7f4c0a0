// Says how a text changed, in a form that's equal for texts that changed in the same way.

import diff
import ./comparison {
  Comparison, Replacement, accounts_for, equal_needs_nothing_listed, has_gained,
  nothing_listed_means_equal,
}
import ./lines { count_endings, joined, keeps_indentation_and_words, line_at, lines_with_endings }
import ./marks

// Lists the different replacements that turn `before` into `after`, in order. It leaves out where
// and how often each is made, since those vary among the texts that one formatting change touches.
pub fn between(before: Str, after: Str) -> List<Replacement> {
  claim accounts_for(result, before, after)
  claim result.is_empty() == (before == after)

  if before == after {
    proof equal_needs_nothing_listed(before)
    return []
  }

  old_lines = lines_with_endings(before)
  new_lines = lines_with_endings(after)
  var found = Comparison.new()
  if can_pair_by_position(old_lines, new_lines) {
    compare_by_position(edit found, old_lines, new_lines)
  } else {
    compare_by_line_diff(edit found, old_lines, new_lines)
  }

  made = found.finish()
  prove if made.is_empty() { before == after } by { nothing_listed_means_equal(before, after) }
  made
}

// Whether only punctuation and line endings differ. A line diff would go wrong there, since a `}`
// that gains a comma looks like some other `},`.
fn can_pair_by_position(before: [Str], after: [Str]) -> Bool {
  // A last line that's only a mark, with no ending, comes from an empty line or becomes one.
  if before.size != after.size and count_endings(before) != count_endings(after) { return false }

  // On a blank line, a mark that starts with a space looks like a change of indentation.
  all_keep_indentation_and_words(before, after) or marks.differ_by_one_mark(before, after)
}

fn all_keep_indentation_and_words(before: [Str], after: [Str]) -> Bool {
  for at in 0..max(before.size, after.size) {
    if not keeps_indentation_and_words(line_at(before, at), line_at(after, at)) { return false }
  }

  true
}

fn compare_by_position(edit found: Comparison, before: [Str], after: [Str]) {
  claim has_gained(found, old found, joined(before), joined(after))

  for at in 0..max(before.size, after.size) {
    invariant has_gained(
      found,
      old found,
      joined(before[..min(at, before.size)]),
      joined(after[..min(at, after.size)]),
    )

    compare_words(edit found, line_at(before, at), line_at(after, at))
  }
}

fn compare_by_line_diff(edit found: Comparison, before: [Str], after: [Str]) {
  claim has_gained(found, old found, joined(before), joined(after))

  (head, tail) = count_equal_ends(before, after)
  compare_by_position(edit found, before[..head], after[..head])
  old_end = before.size - tail
  new_end = after.size - tail
  line_up_and_compare(edit found, before[head..old_end], after[head..new_end])
  compare_by_position(edit found, before[old_end..], after[new_end..])
}

// Works out which lines were kept, and compares the blocks between them.
fn line_up_and_compare(edit found: Comparison, before: [Str], after: [Str]) {
  claim has_gained(found, old found, joined(before), joined(after))

  var old_next = 0, new_next = 0

  // Lines are lined up without their outer spaces. Otherwise a change of indentation would pair a
  // closing brace with one from another depth.
  for change in diff.items(before.map(line => line.trim()), after.map(line => line.trim())) {
    invariant 0 <= old_next <= before.size and 0 <= new_next <= after.size
    invariant has_gained(found, old found, joined(before[..old_next]), joined(after[..new_next]))

    :same(old_at, new_at) = change else continue
    if not (old_next <= old_at < before.size and new_next <= new_at < after.size) {
      panic("diff.items gave a line that's out of order")
    }

    compare_blocks(edit found, before[old_next..old_at], after[new_next..new_at])
    compare_words(edit found, before[old_at], after[new_at])
    old_next = old_at + 1
    new_next = new_at + 1
  }

  compare_blocks(edit found, before[old_next..], after[new_next..])
}

// Counts the first and last lines that are exactly equal. They're set aside, so that none of them
// is lined up with a line that only looks like it once it's trimmed.
fn count_equal_ends(before: [Str], after: [Str]) -> (Size, Size) {
  claim result.0 + result.1 <= min(before.size, after.size)

  shortest = min(before.size, after.size)
  var head = 0, tail = 0
  while head < shortest and before[head] == after[head] { head += 1 }
  while head + tail < shortest and before[before.size - 1 - tail] == after[after.size - 1 - tail] {
    tail += 1
  }

  (head, tail)
}

// Compares line by line where it can, since a word diff gets coarse when it has many changes.
fn compare_blocks(edit found: Comparison, removed: [Str], added: [Str]) {
  claim has_gained(found, old found, joined(removed), joined(added))

  if removed.size == added.size {
    compare_by_position(edit found, removed, added)
  } else {
    // The claim is about the lines, and each block is compared as one text.
    proof join_is_joined(removed)
    proof join_is_joined(added)
    compare_words(edit found, removed.join(""), added.join(""))
  }
}

// The word diff isn't proved, so each of its segments is checked against the texts.
fn compare_words(edit found: Comparison, before: Str, after: Str) {
  claim has_gained(found, old found, before, after)

  if before == after { return found.keep(before) }
  if marks.compare_as_mark(edit found, before, after) { return }

  var old_rest = before, new_rest = after, removed = "", added = ""
  for segment in diff.words(before, after) {
    invariant found.before() + removed + old_rest == (old found).before() + before
    invariant found.after() + added + new_rest == (old found).after() + after

    if segment.kind != :added {
      old_rest = old_rest.strip_prefix(segment.text) else bad_word_diff()
    }

    if segment.kind != :removed {
      new_rest = new_rest.strip_prefix(segment.text) else bad_word_diff()
    }

    match segment.kind {
      :removed => removed.add(segment.text)
      :added => added.add(segment.text)
      :same | :collapsed => {
        marks.replace_run(edit found, removed, added)
        found.keep(segment.text)
        removed.clear()
        added.clear()
      }
    }
  }

  if not (old_rest.is_empty() and new_rest.is_empty()) { bad_word_diff() }
  marks.replace_run(edit found, removed, added)
}

fn bad_word_diff() -> never {
  panic("the segments from diff.words don't make up the texts")
}

proof fn join_is_joined(lines: [Str]) { claim lines.join("") == joined(lines) }
