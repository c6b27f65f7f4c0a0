// The formatting changes that a reviewer says were made, as code that makes them.

// `apply` is a named function, or a call with `_` for the text. It's trusted: a review shows that
// outputs follow it, and not that it's right.
pub data Rewrite { name: Text, apply: fn(Str) -> Text }

// Two rewrites have one name, so a report couldn't tell them apart.
pub data DuplicateRewrite { name: Text }

pub DuplicateRewrite is Shown {
  fn text(self) -> Text { "two rewrites are named {@name}" }
}

// Rewrites to apply in turn, each to the last one's result. They're checked here, so that a review
// has no new way to fail for a caller who gives none.
pub type Rewrites { pub readonly in_order: List<Rewrite> }

pub fn Rewrites.new() -> Rewrites { Rewrites { in_order: [] } }

pub fn Rewrites.of(rewrites: [Rewrite]) -> Rewrites fails DuplicateRewrite {
  claim fails == any rewrite in rewrites { is_used_twice(rewrites, rewrite.name) }
  claim if fails DuplicateRewrite { name } { is_used_twice(rewrites, name) }
  claim if succeeds { identical(result.in_order[..], rewrites) }

  for at, rewrite in rewrites {
    if rewrites[..at].any(earlier => earlier.name == rewrite.name) {
      fail DuplicateRewrite { name: rewrite.name }
    }
  }

  Rewrites { in_order: rewrites }
}

// What the rewrites made of a text, and the steps that led there.
internal data Rewritten { text: Text, alterations: List<Alteration> }

// A rewrite that altered a text, its place among the rewrites, and the text that it was given.
internal data Alteration { place: Int, name: Text, before: Text }

// Returns the text as one of the alterations left it.
internal fn Rewritten.text_after(self, alteration: Alteration) -> Str {
  @alterations.first_where(next => next.place > alteration.place)?.before else @text
}

// Returns none if the text isn't rewritten, which is also so if one rewrite undoes another.
internal fn Rewrites.rewrite(self, original: Str) -> Rewritten? {
  claim (result is not none) == (applied(@in_order, original) != original)
  claim if result is some(rewritten) { rewritten.text == applied(@in_order, original) }

  if @in_order.is_empty() { return none }

  var text: Text = original, alterations = List<Alteration>()
  for place, rewrite in @in_order {
    // The text is what the rewrites so far make of the original.
    invariant text == applied(@in_order[..place], original)

    altered = rewrite.apply(text)
    if altered != text {
      alterations.push(Alteration { place, name: rewrite.name, before: text })
    }

    text = altered
  }

  if text == original { none } else { Rewritten { text, alterations } }
}

// What some rewrites make of a text. The limit is that on any text in a running program.
pub spec fn applied(rewrites: [Rewrite], text: Str) -> Str {
  require text.size <= Size.max_items()
  claim result.size <= Size.max_items()

  last = rewrites.last() else return text
  last.apply(applied(rewrites[..rewrites.size - 1], text))
}

spec fn is_used_twice(rewrites: [Rewrite], name: Str) -> Bool {
  any i, a in rewrites {
    any j, b in rewrites { i != j and a.name == name and b.name == name }
  }
}
