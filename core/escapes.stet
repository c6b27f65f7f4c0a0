// Makes text safe to show in a report, with one function for each kind of text. Outputs may hold
// anything, so characters that can't be seen, or could move a terminal's cursor and cover up a
// difference, are written as escapes.

import unicode

// Puts one side of a replacement in quotes.
internal fn for_replacement(side: Str) -> Text { quoted(side) }

// A platform's name or a rewrite's is never quoted.
internal fn for_platform(name: Str) -> Text { escaped(name, :bare_name) }
internal fn for_rewrite(name: Str) -> Text { escaped(name, :bare_name) }

// Leaves a test's name or a snapshot's as it is, or quotes it if it could be mistaken. `notation`
// is what the report itself may put after such a name.
internal fn for_snapshot(name: Str, notation: [Text]) -> Text {
  has_unclear_ends = name.is_empty()
    or [" ", "/ ", `"`].any(start => name.starts_with(start))
    or [" ", " /"].any(end => name.ends_with(end))
  needs_escapes = escaped(name, :bare_name) != name or unicode.nfc(name) != name
  is_unclear = has_unclear_ends
    or needs_escapes
    or spells_an_escape(name)
    or notation.any(text => name.contains(text))
  if is_unclear { quoted(name) } else { name }
}

// The lines of a diff, ready to print.
internal data Example { lines: List<Text>, has_escapes: Bool }

internal fn for_example(diff: [Str]) -> Example {
  escaped_diff(diff, line => escaped(line, :example))
}

// A new text has no list of replacements to show that one of its lines ends with a space.
internal fn for_new_example(diff: [Str]) -> Example {
  escaped_diff(diff, line => {
    start = line.strip_suffix(" ") else return escaped(line, :example)
    escaped(start, :example) + escape(' ')
  })
}

fn escaped_diff(diff: [Str], escape_line: fn(Str) -> Text) -> Example {
  has_escapes = diff.any(line => escape_line(line) != line)

  // Backslashes are then doubled, so that none passes for an escape. A line that starts with one is
  // the diff's own note about a missing line feed.
  lines = diff.map(line => {
    if not has_escapes or line.starts_with(`\`) { return copy line }
    escape_line(line.replace(`\`, `\\`))
  })

  Example { lines, has_escapes }
}

fn quoted(text: Str) -> Text {
  `"` + with_unusual_spellings_escaped(escaped(text, :quotes)) + `"`
}

// Where a text is shown, and which unseen characters are kept there. Escaping every joiner would
// break up emoji and some scripts, and terminal charts are full of blank Braille cells. But a
// replacement may be all that a reviewer sees of a change, so nothing is kept between quotes.
table Setting | keeps_joiners: Bool | keeps_blank_braille: Bool {
  quotes      | false               | false
  bare_name   | true                | false
  example     | true                | true
}

fn escaped(text: Str, setting: Setting) -> Text {
  var shown = "", can_join = false
  shown.reserve(text.size)
  for char in text.chars {
    if setting == :quotes and char is '\\' | '"' { shown.push('\\') }
    is_kept = not is_unseen(char)
      or (setting.keeps_joiners and can_join and is_joiner(char))
      or (setting.keeps_blank_braille and char == blank_braille)
    if is_kept { shown.push_char(char) } else { shown.add(escape(char)) }
    can_join = is_kept and not is_ascii(char)
  }

  shown
}

// An `e` and a separate accent look just like the usual `é`.
fn with_unusual_spellings_escaped(text: Str) -> Text {
  if unicode.nfc(text) == text { return text }

  var shown = ""
  for letter in unicode.graphemes(text) {
    is_usual = unicode.nfc(letter) == letter
    for char in letter.chars {
      if is_usual or is_ascii(char) { shown.push_char(char) } else { shown.add(escape(char)) }
    }
  }

  shown
}

const blank_braille: Char = '\u{2800}'

// Whether a character may be drawn as nothing, pass for a space or control the terminal.
fn is_unseen(char: Char) -> Bool {
  if char is ' '..='~' { return false }
  char == blank_braille
    or char.is_unsafe_to_print()
    or not unicode.is_printable(char)
    or unicode.is_default_ignorable(char)
}

// The zero-width non-joiner and joiner, and the selectors of a symbol's text and emoji styles.
fn is_joiner(char: Char) -> Bool { char is '\u{200c}' | '\u{200d}' | '\u{fe0e}' | '\u{fe0f}' }

fn is_ascii(char: Char) -> Bool { char.utf8_size() == 1 }

fn escape(char: Char) -> Text {
  match char {
    '\n' => `\n`
    '\r' => `\r`
    '\t' => `\t`
    else => "\\u\{{Int(char).hex(1)}}"
  }
}

fn spells_an_escape(text: Str) -> Bool {
  text.has('\\') and [`\n`, `\r`, `\t`, `\u{`].any(start => text.contains(start))
}
