// Collects the replacements between two texts, piece by piece, and says what it means for them to
// leave no difference out.

// Either side is empty for a plain insertion or deletion.
pub data Replacement { removed: Text, added: Text }

pub Replacement is Ordered

// Two texts, cut into as many pieces as each other. A piece that's kept has two equal sides.
pub spec data Cuts { pieces: List<Replacement> }

// Whether `before` becomes `after` by making each of these replacements at least once, and keeping
// every other byte.
pub spec fn accounts_for(made: [Replacement], before: [u8], after: [u8]) -> Bool {
  opaque
  any cuts: Cuts { is_shown_by(cuts, made, before, after) }
}

spec fn is_shown_by(cuts: Cuts, made: [Replacement], before: [u8], after: [u8]) -> Bool {
  cuts.pieces.flat_map(piece => piece.removed.bytes) == before
    and cuts.pieces.flat_map(piece => piece.added.bytes) == after
    and (every piece in cuts.pieces { piece.removed == piece.added or made.has(piece) })
    and every replacement in made {
      replacement.removed != replacement.added and cuts.pieces.has(replacement)
    }
}

// A group that lists no replacements really has the same texts.
pub proof fn nothing_listed_means_equal(before: [u8], after: [u8]) {
  require accounts_for([], before, after)
  claim before == after
}

pub proof fn equal_needs_nothing_listed(text: Str) {
  require text.size <= Size.max_items()
  claim accounts_for([], text, text)

  prove is_shown_by(Cuts { pieces: [Replacement { removed: text, added: text }] }, [], text, text)
}

// No byte appears or vanishes unless a replacement has it.
pub proof fn every_new_or_lost_byte_is_listed(made: [Replacement], before: [u8], after: [u8]) {
  require accounts_for(made, before, after)
  claim every byte in after {
    before.has(byte) or any replacement in made { replacement.added.bytes.has(byte) }
  }

  claim every byte in before {
    after.has(byte) or any replacement in made { replacement.removed.bytes.has(byte) }
  }
}

// The starts of two texts, as far as they've been compared.
pub type Comparison { found: Set<Replacement>, pieces: ProofOnly<List<Replacement>> }
  claim every piece in @pieces { piece.removed == piece.added or @found.has(piece) }
  claim every made in @found { made.removed != made.added and @pieces.has(made) }

pub spec fn Comparison.before(self) -> [u8] { @pieces.flat_map(piece => piece.removed.bytes) }
pub spec fn Comparison.after(self) -> [u8] { @pieces.flat_map(piece => piece.added.bytes) }

// Whether just these two texts have been compared since `earlier`.
internal spec fn has_gained(
  found: Comparison,
  earlier: Comparison,
  before: [u8],
  after: [u8],
) -> Bool {
  found.before() == earlier.before() + before and found.after() == earlier.after() + after
}

pub fn Comparison.new() -> Comparison {
  claim result.before() == "" and result.after() == ""

  Comparison { found: Set(), pieces: proof_only([]) }
}

// Adds a piece that comes next in both texts.
pub fn Comparison.keep(edit self, text: Str) {
  claim @before() == (old self).before() + text and @after() == (old self).after() + text

  @pieces = proof_only(@pieces + [Replacement { removed: text, added: text }])
}

// Adds the next piece of each text. They're a replacement unless they're equal.
pub fn Comparison.replace(edit self, removed: Str, added: Str) {
  claim @before() == (old self).before() + removed and @after() == (old self).after() + added

  if removed != added { @found.add(Replacement { removed, added }) }
  @pieces = proof_only(@pieces + [Replacement { removed, added }])
}

// Lists the different replacements, in order.
pub fn Comparison.finish(take self) -> List<Replacement> {
  claim accounts_for(result, (old self).before(), (old self).after())

  spec cuts = Cuts { pieces: @pieces }
  spec was = self
  made = @found.into_list().sorted()
  prove is_shown_by(cuts, made, was.before(), was.after())
  made
}
