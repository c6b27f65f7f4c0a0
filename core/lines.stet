// Cuts a text into lines, and a line into its indentation and its words.

import unicode

internal fn lines_with_endings(text: Str) -> List<Str> {
  claim joined(result) == text

  var lines = List<Str>(), start = 0
  for at, byte in text.bytes {
    invariant 0 <= start <= at and joined(lines) == text.bytes[..start]

    if byte == '\n' {
      lines.push(text[start..at + 1])
      start = at + 1
    }
  }

  if start < text.size { lines.push(text[start..]) }
  lines
}

internal spec fn joined(lines: [Str]) -> [u8] { lines.flat_map(line => line.bytes) }

// The empty line after a last line feed isn't in the list.
internal fn line_at(lines: [Str], at: Int) -> Str { lines.get(at) else "" }

internal fn count_endings(lines: [Str]) -> Int { lines.count(line => line.ends_with("\n")) }

internal fn keeps_indentation_and_words(before: Str, after: Str) -> Bool {
  before == after or (indentation(before) == indentation(after) and keeps_words(before, after))
}

internal fn keeps_words(before: Str, after: Str) -> Bool {
  var old_rest = before, new_rest = after
  loop {
    decreases old_rest.size

    old_word = next_word(edit old_rest)
    if old_word != next_word(edit new_rest) { return false }
    if old_word.is_empty() { return true }
  }
}

internal fn has_word(text: Str) -> Bool {
  var rest = text
  not next_word(edit rest).is_empty()
}

fn indentation(line: Str) -> Str {
  unicode.split_prefix_where(line, char => char.is_space() and char is not '\r' | '\n').0
}

// Moves past the next word, and returns it, or "" if there's none. A word is a run of letters,
// digits and underscores, with their accents.
fn next_word(edit rest: Str) -> Str {
  claim rest.size + result.size <= old rest.size

  (_, from_word) = unicode.split_prefix_where(rest, char => not starts_word(char))
  (word, after_word) =
    unicode.split_prefix_where(from_word, char => starts_word(char) or is_accent(char))
  rest = after_word
  word
}

fn starts_word(char: Char) -> Bool {
  unicode.is_letter(char) or unicode.is_digit(char) or char == '_'
}

fn is_accent(char: Char) -> Bool {
  unicode.category(char) is :nonspacing_mark | :spacing_mark | :enclosing_mark
}
