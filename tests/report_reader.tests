// Reads a report back as a person at a screen would. It shares no code with what wrote the report.
import approvals { Replacement, SnapshotId }
import unicode
import ./helpers { id }

// These are the pieces that a report's quoting could mix up.
pub table Piece | text: Str {
  letter        | "n"
  backslash     | `\`
  quote         | `"`
  line_feed     | "\n"
  carriage      | "\r"
  tab           | "\t"
  escape        | "\u{1b}"
  spelled       | `u{1b}`
  separator     | `" with "`
  space         | " "
  no_break      | "\u{a0}"
  joiner        | "\u{200d}"
  accent        | "\u{301}"
  emoji         | "👍"
}

// What a screen makes of a report. Some characters aren't drawn, spaces and blank Braille cells
// look alike, and so do the ways of spelling an accented letter.
pub fn as_seen(report: Str) -> Text {
  var drawn = ""
  for char in report.chars {
    if unicode.is_default_ignorable(char) { continue }
    match unicode.category(char) {
      :space_separator => drawn.add(" ")
      :other_symbol if char == '\u{2800}' => drawn.add(" ")
      :format | :private_use | :unassigned => {}
      else => drawn.push_char(char)
    }
  }

  unicode.nfc(drawn)
}

pub fn replacements_in(report: Str) -> List<Replacement> {
  var listed = List<Replacement>()
  seen = as_seen(report)
  for line in seen.lines()[1..] {
    var rest = line.strip_prefix("  ") else break
    removed = read_quoted(edit rest)
    rest = rest.strip_prefix(" with ") else panic("expected two texts")
    listed.push(Replacement { removed, added: read_quoted(edit rest) })
    expect rest.is_empty()
  }

  listed
}

// Reads a snapshot's line as a person would. Returns it, and whether its test finished.
pub fn read_listed(line: Str) -> (SnapshotId, Bool) {
  seen = as_seen(line)
  var rest = seen.trim().trim_suffix(" (test didn't finish)"), names = List<Text>()
  has_finished = rest == seen.trim()
  loop {
    if rest.starts_with(`"`) {
      names.push(read_quoted(edit rest))
    } else {
      plain = rest.cut_text(" / ").0
      names.push(plain.trim())
      rest = rest[plain.size..]
    }

    rest = rest.strip_prefix(" / ") else break
  }

  expect rest.is_empty() and names.size <= 2
  (id(names[0], names.get(1) else ""), has_finished)
}

// Reads the quoted text that `rest` starts with, and moves past it.
fn read_quoted(edit rest: Str) -> Text {
  rest = rest.strip_prefix(`"`) else panic("expected a quote")
  var text = ""
  while not rest.starts_with(`"`) { text.push_char(read_char(edit rest)) }
  rest = rest[1..]
  text
}

// Reads one character or escape, as a person would, and moves past it.
fn read_char(edit rest: Str) -> Char {
  if rest.strip_prefix(`\u{`) is some(escape) and escape.cut('}') is (digits, some(after)) {
    rest = after
    return Char.of(u32(digits.parse_digits(16) else panic("expected hex")))
      else panic("no such code")
  }

  escapes: List<(Str, Char)> = [(`\\`, '\\'), (`\"`, '"'), (`\n`, '\n'), (`\r`, '\r'), (`\t`, '\t')]
  if escapes.first_where(((written, _)) => rest.starts_with(written)) is some((_, meant)) {
    rest = rest[2..]
    return meant
  }

  (char, size) = rest.bytes.decode_char(0) else panic("expected more text")
  rest = rest[size..]
  char
}
