// A mark is punctuation that's added at or removed from the end of a line, such as a trailing
// comma. It has to give the same replacement wherever it is, which neither the line diff nor the
// word diff would do.

import ./comparison { Comparison, has_gained }
import ./lines { has_word, keeps_words, line_at }

// Whether the lines that differ all gain the same mark, or all lose it.
internal fn differ_by_one_mark(before: [Str], after: [Str]) -> Bool {
  only_gains_one_mark(before, after) or only_gains_one_mark(after, before)
}

fn only_gains_one_mark(unmarked: [Str], marked: [Str]) -> Bool {
  var mark = ""[..]
  for at in 0..max(unmarked.size, marked.size) {
    line = cut_at_mark(line_at(unmarked, at), line_at(marked, at)) else return false
    if mark.is_empty() { mark = line.mark }
    if not line.mark.is_empty() and line.mark != mark { return false }
  }

  not has_word(mark)
}

// If one text is the other with a mark at its end, records just that, and returns true. The word
// diff would include the word or symbol before it, wherever Unicode joins the two.
internal fn compare_as_mark(edit found: Comparison, before: Str, after: Str) -> Bool {
  claim if result {
    has_gained(found, old found, before, after)
  } else {
    has_gained(found, old found, "", "")
  }

  is_added = before.size < after.size
  (unmarked, marked) = if is_added { (before, after) } else { (after, before) }
  line = cut_at_mark(unmarked, marked) else return false
  if line.mark.has('\r') or line.mark.has('\n') or not keeps_words(before, after) { return false }

  found.keep(line.content)
  if is_added { found.replace("", line.mark) } else { found.replace(line.mark, "") }
  found.keep(line.ending)
  true
}

// Records a run that the word diff says was replaced. A mark inside a line has to give the same
// replacement as it does at the end of one.
internal fn replace_run(edit found: Comparison, removed: Str, added: Str) {
  claim has_gained(found, old found, removed, added)

  if not compare_as_mark(edit found, removed, added) { found.replace(removed, added) }
}

data MarkedLine { content: Str, mark: Str, ending: Str }

// Finds what a line has gained just before its ending, which may be nothing, or more than
// punctuation. Returns none if it changed in some other way.
fn cut_at_mark(unmarked: Str, marked: Str) -> MarkedLine? {
  // A carriage return is part of the ending only if the marked line has it there too. Otherwise the
  // mark may come between it and the line feed.
  is_crlf = unmarked.ends_with("\r\n") and marked.ends_with("\r\n")
  content = unmarked.trim_suffix(if is_crlf { "\r\n" } else { "\n" })
  ending = unmarked[content.size..]
  mark = try (try marked.strip_prefix(content)).strip_suffix(ending)
  MarkedLine { content, mark, ending }
}
