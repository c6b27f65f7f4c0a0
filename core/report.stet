// Plain text for the person who reviews. Outputs may hold anything, so characters that can't be
// seen, or could move a terminal's cursor and cover up a difference, are written as escapes.

import diff
import unicode
import ./groups { Group, Member }
import ./comparison { Replacement }
import ./ledger { SnapshotId }
import ./review { Review, Status }

const context_lines = 2
const unfinished_note = "(test didn't finish)"

// This passes for a space, but terminal charts are full of it.
const blank_braille: Char = '\u{2800}'

internal fn summary(review: Review) -> Text {
  counts = Status.all.map(status => "{review.marked(status).size} {status.name}")
  "{visible_name(review.platform)}: {counts.join(", ")}"
}

internal fn describe(group: Group) -> Text {
  count = group.changes.size
  how = if group.is_rewritten { "rewriting, and then replacing" } else { "replacing" }
  var lines: List<Text> = match group.pattern {
    :changed(_) if group.is_explained() =>
      ["{count} changed, explained by rewriting:"] + explanation(group)
    :changed(made) => ["{count} changed, by {how}:"] + remainder(group, made)
    :new(_) => ["{count} new"] + example(group)
    :ported(from, _) if group.is_explained() =>
      ["{count} new, as on {visible_name(from)} but explained by rewriting:"] + explanation(group)
    :ported(from, made) if made.is_empty() => ["{count} new, the same as on {visible_name(from)}"]
    :ported(from, made) =>
      ["{count} new, as on {visible_name(from)} but {how}:"] + remainder(group, made)
    :obsolete => ["{count} obsolete"]
  }

  unfinished = group.members.count(member => not member.has_finished)
  if unfinished > 0 {
    lines.push("Warning: {unfinished} from tests that didn't finish")
  }

  lines.push("Snapshots:")
  for at, member in group.members {
    name = name_of(group.changes.key_at(at))
    lines.push(if member.has_finished { "  {name}" } else { "  {name} {unfinished_note}" })
  }

  lines.join("\n")
}

fn name_of(id: SnapshotId) -> Text {
  test = quoted_if_unclear(id.test)
  if id.name.is_empty() { test } else { "{test} / {quoted_if_unclear(id.name)}" }
}

// What a report puts after a name, and how its escapes start.
const own_notation: List<Text> = [
  " / ",
  unfinished_note,
  ", by ",
  ", with escapes",
  `\n`,
  `\r`,
  `\t`,
  `\u{`,
]

fn quoted_if_unclear(name: Str) -> Text {
  has_unclear_ends = name.is_empty()
    or [" ", "/ ", `"`].any(start => name.starts_with(start))
    or [" ", " /"].any(end => name.ends_with(end))
  needs_escapes = visible_name(name) != name or unicode.nfc(name) != name
  is_unclear = has_unclear_ends or needs_escapes or own_notation.any(text => name.contains(text))
  if is_unclear { quoted(name) } else { name }
}

// Shows what each rewrite did, one at a time.
fn explanation(group: Group) -> List<Text> {
  effects = effects_on(group)
  examples = effects.flat_map(effect => {
    name = "{name_of(effect.first)}, by {visible_name(effect.name)}"
    diff_lines(name, effect.before, effect.after)
  })

  counted(effects) + examples
}

// Shows only the differences that no rewrite made.
fn remainder(group: Group, made: [Replacement]) -> List<Text> {
  var lines = listed(made)
  if group.is_rewritten { lines += ["Rewrites:"] + counted(effects_on(group)) }
  lines + example(group)
}

fn counted(effects: [Effect]) -> List<Text> {
  effects.map(effect => "  {visible_name(effect.name)} altered {effect.count}")
}

// How many of a group's snapshots a rewrite altered, and what it did to the first of them.
data Effect { place: Int, name: Text, count: Int, first: SnapshotId, before: Text, after: Text }

// Lists the rewrites that altered any snapshot that's still in the group, in their own order.
fn effects_on(group: Group) -> List<Effect> {
  var effects = Map<Int, Effect>()
  for at, member in group.members {
    :rewritten(rewritten) = member.basis else continue
    for alteration in rewritten.alterations {
      place = alteration.place
      if effects.has(place) { continue }

      effects[place] = Effect {
        place,
        name: alteration.name,
        count: group.members.count(other => is_altered_by(other, place)),
        first: group.changes.key_at(at),
        before: alteration.before,
        after: rewritten.text_after(alteration),
      }
    }
  }

  effects.values().sorted_by(effect => effect.place)
}

fn is_altered_by(member: Member, place: Int) -> Bool {
  member.basis is :rewritten(rewritten) and rewritten.alterations.any(made => made.place == place)
}

fn listed(made: [Replacement]) -> List<Text> {
  made.map(replacement => "  {quoted(replacement.removed)} with {quoted(replacement.added)}")
}

// Shows the group's first output as a diff from the text that it was compared with. A reviewer may
// have left every change out.
fn example(group: Group) -> List<Text> {
  if group.changes.is_empty() { return [] }

  id = group.changes.key_at(0)
  change = group.changes.value_at(0)
  compared = group.members[0].basis.compared_text(change)
  diff_lines(name_of(id), compared, change.after else "", is_new: group.pattern is :new(_))
}

// `name` is already escaped.
fn diff_lines(name: Str, before: Str, after: Str, is_new: Bool = false) -> List<Text> {
  hunks = diff.unified(before, after, context_lines).utf8_lossy()
  if hunks.is_empty() { return ["The text of {name} is empty."] }

  lines = hunks.trim_suffix("\n").split('\n').list()
  if lines.all(line => visible_line(line, is_new) == line) {
    ["In {name}:"] + lines.map(line => "  " + line)
  } else {
    ["In {name}, with escapes:"] + lines.map(line => "  " + escaped_diff_line(line, is_new))
  }
}

// Doubles the text's backslashes, so that none passes for an escape. A line that starts with one
// is the diff's own note about a missing line feed.
fn escaped_diff_line(line: Str, is_new: Bool) -> Text {
  if line.starts_with(`\`) { line } else { visible_line(line.replace(`\`, `\\`), is_new) }
}

// A new text has no list of replacements to show that one of its lines ends with a space.
fn visible_line(line: Str, is_new: Bool) -> Text {
  if is_new and line.strip_suffix(" ") is some(start) {
    return with_unseen_escaped(start) + escape(' ')
  }

  with_unseen_escaped(line)
}

fn visible_name(name: Str) -> Text {
  with_unseen_escaped(name.replace("{blank_braille}", escape(blank_braille)))
}

// A replacement may be all that a reviewer sees of a change, so even a joiner is escaped here.
fn quoted(text: Str) -> Text {
  var shown = ""
  for char in text.chars {
    if char is '\\' | '"' { shown.push('\\') }
    if is_unseen(char) or char == blank_braille {
      shown.add(escape(char))
    } else {
      shown.push_char(char)
    }
  }

  `"` + with_unusual_spellings_escaped(shown) + `"`
}

// An `e` and a separate accent look just like the usual `é`.
fn with_unusual_spellings_escaped(text: Str) -> Text {
  if unicode.nfc(text) == text { return text }

  var shown = ""
  for letter in unicode.graphemes(text) {
    is_usual = unicode.nfc(letter) == letter
    for char in letter.chars {
      if is_usual or is_ascii(char) { shown.push_char(char) } else { shown.add(escape(char)) }
    }
  }

  shown
}

// For names and whole lines, where escaping every joiner would break up emoji and some scripts.
fn with_unseen_escaped(text: Str) -> Text {
  var shown = "", can_join = false
  for char in text.chars {
    is_kept = not is_unseen(char) or (can_join and is_joiner(char))
    if is_kept { shown.push_char(char) } else { shown.add(escape(char)) }
    can_join = is_kept and not is_ascii(char)
  }

  shown
}

// Whether a character may be drawn as nothing, pass for a space or control the terminal.
fn is_unseen(char: Char) -> Bool {
  if char is ' '..='~' { return false }
  char.is_unsafe_to_print() or not unicode.is_printable(char) or unicode.is_default_ignorable(char)
}

// The zero-width non-joiner and joiner, and the selectors of a symbol's text and emoji styles.
fn is_joiner(char: Char) -> Bool { char is '\u{200c}' | '\u{200d}' | '\u{fe0e}' | '\u{fe0f}' }

fn is_ascii(char: Char) -> Bool { char.utf8_size() == 1 }

fn escape(char: Char) -> Text {
  match char {
    '\n' => `\n`
    '\r' => `\r`
    '\t' => `\t`
    else => "\\u\{{Int(char).hex(1)}}"
  }
}
