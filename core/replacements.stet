// Says how a text changed, in a form that's equal for texts that changed in the same way.

import diff
import unicode
import ./comparison {
  Comparison, Replacement, accounts_for, equal_needs_nothing_listed, nothing_listed_means_equal,
}

// Lists the different replacements that turn `before` into `after`, in order. It leaves out where
// and how often each is made, since those vary among the texts that one formatting change touches.
pub fn between(before: Str, after: Str) -> List<Replacement> {
  claim accounts_for(result, before, after)
  claim result.is_empty() == (before == after)

  if before == after {
    proof equal_needs_nothing_listed(before)
    return []
  }

  old_lines = lines_with_endings(before)
  new_lines = lines_with_endings(after)
  var found = Comparison.new()
  if can_pair_by_position(old_lines, new_lines) {
    compare_by_position(edit found, old_lines, new_lines)
  } else {
    (head, tail) = count_equal_ends(old_lines, new_lines)
    compare_by_position(edit found, old_lines[..head], new_lines[..head])
    old_end = old_lines.size - tail
    new_end = new_lines.size - tail
    line_up_and_compare(edit found, old_lines[head..old_end], new_lines[head..new_end])
    compare_by_position(edit found, old_lines[old_end..], new_lines[new_end..])
  }

  made = found.finish()
  prove if made.is_empty() { before == after } by { nothing_listed_means_equal(before, after) }
  made
}

// Whether only punctuation and line endings differ. A line diff would go wrong there, since a `}`
// that gains a comma looks like some other `},`.
fn can_pair_by_position(before: [Str], after: [Str]) -> Bool {
  // A last line that's only a mark, with no ending, comes from an empty line or becomes one.
  if before.size != after.size and count_endings(before) != count_endings(after) { return false }

  for at in 0..max(before.size, after.size) {
    if not keeps_indentation_and_words(line_at(before, at), line_at(after, at)) {
      // On a blank line, a mark that starts with a space looks like a change of indentation.
      return only_gains_one_mark(before, after) or only_gains_one_mark(after, before)
    }
  }

  true
}

// Whether the lines that differ all have the same punctuation added at their ends.
fn only_gains_one_mark(before: [Str], after: [Str]) -> Bool {
  var mark = ""[..]
  for at in 0..max(before.size, after.size) {
    gained = added_at_end(line_at(before, at), line_at(after, at)) else return false
    if mark.is_empty() { mark = gained }
    if not gained.is_empty() and gained != mark { return false }
  }

  next_word(edit mark).is_empty()
}

// Returns what a line has gained just before its ending, or none if it changed in some other way.
fn added_at_end(before: Str, after: Str) -> Str? {
  (content, ending) = cut_ending(before, after)
  (try after.strip_prefix(content)).strip_suffix(ending)
}

// A carriage return is part of the ending only if the marked line has it there too. Otherwise the
// mark may come between it and the line feed.
fn cut_ending(line: Str, marked: Str) -> (Str, Str) {
  is_crlf = line.ends_with("\r\n") and marked.ends_with("\r\n")
  content = line.trim_suffix(if is_crlf { "\r\n" } else { "\n" })
  (content, line[content.size..])
}

fn line_at(lines: [Str], at: Int) -> Str { lines.get(at) else "" }

fn count_endings(lines: [Str]) -> Int { lines.count(line => line.ends_with("\n")) }

fn keeps_indentation_and_words(before: Str, after: Str) -> Bool {
  before == after or (indentation(before) == indentation(after) and keeps_words(before, after))
}

fn keeps_words(before: Str, after: Str) -> Bool {
  var old_rest = before, new_rest = after
  loop {
    decreases old_rest.size

    old_word = next_word(edit old_rest)
    if old_word != next_word(edit new_rest) { return false }
    if old_word.is_empty() { return true }
  }
}

fn indentation(line: Str) -> Str {
  unicode.split_prefix_where(line, char => char.is_space() and char is not '\r' | '\n').0
}

// Moves past the next word, and returns it, or "" if there's none. A word is a run of letters,
// digits and underscores, with their accents.
fn next_word(edit rest: Str) -> Str {
  claim rest.size + result.size <= old rest.size

  (_, from_word) = unicode.split_prefix_where(rest, char => not starts_word(char))
  (word, after_word) =
    unicode.split_prefix_where(from_word, char => starts_word(char) or is_accent(char))
  rest = after_word
  word
}

fn starts_word(char: Char) -> Bool {
  unicode.is_letter(char) or unicode.is_digit(char) or char == '_'
}

fn is_accent(char: Char) -> Bool {
  unicode.category(char) is :nonspacing_mark | :spacing_mark | :enclosing_mark
}

fn compare_by_position(edit found: Comparison, before: [Str], after: [Str]) {
  claim has_gained(found, old found, joined(before), joined(after))

  for at in 0..max(before.size, after.size) {
    invariant has_gained(
      found,
      old found,
      joined(before[..min(at, before.size)]),
      joined(after[..min(at, after.size)]),
    )

    compare_words(edit found, line_at(before, at), line_at(after, at))
  }
}

// Works out which lines were kept, and compares the blocks between them.
fn line_up_and_compare(edit found: Comparison, before: [Str], after: [Str]) {
  claim has_gained(found, old found, joined(before), joined(after))

  var old_next = 0, new_next = 0

  // Lines are lined up without their outer spaces. Otherwise a change of indentation would pair a
  // closing brace with one from another depth.
  for change in diff.items(before.map(line => line.trim()), after.map(line => line.trim())) {
    invariant 0 <= old_next <= before.size and 0 <= new_next <= after.size
    invariant has_gained(found, old found, joined(before[..old_next]), joined(after[..new_next]))

    :same(old_at, new_at) = change else continue
    if not (old_next <= old_at < before.size and new_next <= new_at < after.size) {
      panic("diff.items gave a line that's out of order")
    }

    compare_blocks(edit found, before[old_next..old_at], after[new_next..new_at])
    compare_words(edit found, before[old_at], after[new_at])
    old_next = old_at + 1
    new_next = new_at + 1
  }

  compare_blocks(edit found, before[old_next..], after[new_next..])
}

// Counts the first and last lines that are exactly equal. They're set aside, so that none of them
// is lined up with a line that only looks like it once it's trimmed.
fn count_equal_ends(before: [Str], after: [Str]) -> (Size, Size) {
  claim result.0 + result.1 <= min(before.size, after.size)

  shortest = min(before.size, after.size)
  var head = 0, tail = 0
  while head < shortest and before[head] == after[head] { head += 1 }
  while head + tail < shortest and before[before.size - 1 - tail] == after[after.size - 1 - tail] {
    tail += 1
  }

  (head, tail)
}

// Compares line by line where it can, since a word diff gets coarse when it has many changes.
fn compare_blocks(edit found: Comparison, removed: [Str], added: [Str]) {
  claim has_gained(found, old found, joined(removed), joined(added))

  if removed.size == added.size {
    compare_by_position(edit found, removed, added)
  } else {
    // The claim is about the lines, and each block is compared as one text.
    proof join_is_joined(removed)
    proof join_is_joined(added)
    compare_words(edit found, removed.join(""), added.join(""))
  }
}

// The word diff isn't proved, so each of its segments is checked against the texts.
fn compare_words(edit found: Comparison, before: Str, after: Str) {
  claim has_gained(found, old found, before, after)

  if before == after { return found.keep(before) }
  if compare_as_mark(edit found, before, after) { return }

  var old_rest = before, new_rest = after, removed = "", added = ""
  for segment in diff.words(before, after) {
    invariant found.before() + removed + old_rest == (old found).before() + before
    invariant found.after() + added + new_rest == (old found).after() + after

    if segment.kind != :added {
      old_rest = old_rest.strip_prefix(segment.text) else bad_word_diff()
    }

    if segment.kind != :removed {
      new_rest = new_rest.strip_prefix(segment.text) else bad_word_diff()
    }

    match segment.kind {
      :removed => removed.add(segment.text)
      :added => added.add(segment.text)
      :same | :collapsed => {
        replace_run(edit found, removed, added)
        found.keep(segment.text)
        removed.clear()
        added.clear()
      }
    }
  }

  if not (old_rest.is_empty() and new_rest.is_empty()) { bad_word_diff() }
  replace_run(edit found, removed, added)
}

// A mark inside a line has to give the same replacement as it does at the end of one.
fn replace_run(edit found: Comparison, removed: Str, added: Str) {
  claim has_gained(found, old found, removed, added)

  if not compare_as_mark(edit found, removed, added) { found.replace(removed, added) }
}

// If one text is the other with punctuation added at its end, records just that, and returns true.
// The word diff would include the word or symbol before it, wherever Unicode joins the two.
fn compare_as_mark(edit found: Comparison, before: Str, after: Str) -> Bool {
  claim if result {
    has_gained(found, old found, before, after)
  } else {
    has_gained(found, old found, "", "")
  }

  (unmarked, marked) = if before.size < after.size { (before, after) } else { (after, before) }
  removed = added_at_end(unmarked, before) else return false
  added = added_at_end(unmarked, after) else return false
  if has_ending(removed) or has_ending(added) or not keeps_words(before, after) { return false }

  (content, ending) = cut_ending(unmarked, marked)
  found.keep(content)
  found.replace(removed, added)
  found.keep(ending)
  true
}

fn has_ending(text: Str) -> Bool { text.has('\r') or text.has('\n') }

fn bad_word_diff() -> never {
  panic("the segments from diff.words don't make up the texts")
}

fn lines_with_endings(text: Str) -> List<Str> {
  claim joined(result) == text

  var lines = List<Str>(), start = 0
  for at, byte in text.bytes {
    invariant 0 <= start <= at and joined(lines) == text.bytes[..start]

    if byte == '\n' {
      lines.push(text[start..at + 1])
      start = at + 1
    }
  }

  if start < text.size { lines.push(text[start..]) }
  lines
}

// The claims above are written in these terms.

spec fn joined(lines: [Str]) -> [u8] { lines.flat_map(line => line.bytes) }

// Whether just these two texts have been compared since `earlier`.
spec fn has_gained(found: Comparison, earlier: Comparison, before: [u8], after: [u8]) -> Bool {
  found.before() == earlier.before() + before and found.after() == earlier.after() + after
}

proof fn join_is_joined(lines: [Str]) { claim lines.join("") == joined(lines) }
