// Gathers the changes that are alike, so that they can be reviewed and accepted together.

import ./ledger { Ledger, SnapshotId, Variant }
import ./comparison { Replacement, accounts_for, equal_needs_nothing_listed }
import ./replacements
import ./report
import ./rewrites { Basis, Rewrites, applied }

// What accepting would do to one snapshot. `before` is none if it's new, and `after` is none if
// it's obsolete.
pub data Change { before: Text?, after: Text? }

// What a group's changes have in common.
pub type Pattern =
  | changed(List<Replacement>)  // Each makes all of these replacements, and no others.
  | new(Text)                   // Each is new on every platform, and has this text.
  // Each is new on this platform, and is that other platform's text with these replacements.
  | ported(from: Text, replacements: List<Replacement>)
  | obsolete

// Callers can't build a group or add to one, so all that they can accept is what a review found.
pub type Group {
  pub readonly platform: Text,
  pub readonly pattern: Pattern,
  // Whether the outputs were compared with rewritten texts. If so, the pattern's replacements are
  // just those that remain.
  pub readonly is_rewritten: Bool,
  pub readonly changes: Map<SnapshotId, Change>,
  // Any snapshot may come to be the report's example, once others are left out.
  internal bases: Map<SnapshotId, Basis>,
  // The snapshots whose tests didn't finish, so that their outputs may be cut off.
  internal unfinished: Set<SnapshotId>,
}

pub Group is Equal

// Whether each output is exactly what the rewrites make of the text that it's compared with.
pub fn Group.is_explained(self) -> Bool {
  @is_rewritten and (@pattern is :changed([]) | :ported(_, []))
}

// Says what the changes have in common, shows one of them, and names them all.
pub fn Group.report(self) -> Text { report.describe(self) }

// Leaves some snapshots out, so that the rest can be accepted without them.
pub fn Group.without(self, ids: [SnapshotId]) -> Group {
  claim result.platform == @platform and result.pattern == @pattern
  claim result.is_rewritten == @is_rewritten
  claim every id: SnapshotId {
    if ids.has(id) {
      not result.changes.has(id)
    } else {
      result.changes.get(id) == @changes.get(id)
    }
  }

  claim every id: SnapshotId {
    result.unfinished.has(id) == (@unfinished.has(id) and not ids.has(id))
  }

  left_out = Set.of(ids)
  Group {
    platform: @platform,
    pattern: @pattern,
    is_rewritten: @is_rewritten,
    changes: @changes.filter((id, _) => not left_out.has(id)),
    bases: @bases.filter((id, _) => not left_out.has(id)),
    unfinished: @unfinished.difference(left_out),
  }
}

// What puts two changes in the same group.
internal data Kind { pattern: Pattern, is_rewritten: Bool }

internal spec fn Group.kind(self) -> Kind {
  Kind { pattern: @pattern, is_rewritten: @is_rewritten }
}

// Returns the largest group first. Ties, and each group's changes, keep the order of `changes`.
internal fn gather(
  ledger: Ledger,
  rewrites: Rewrites,
  platform: Str,
  changes: Map<SnapshotId, Change>,
  finished: Set<Text>,
) -> List<Group> {
  claim every id, _ in changes {
    any group in result { group.changes.has(id) }
  }

  claim every group in result {
    group.platform == platform and every id, change in group.changes { changes.get(id) == change }
  }

  claim every group in result {
    every id, change in group.changes { is_true_of(group.kind(), ledger, rewrites, id, change) }
  }

  claim every group in result {
    every id: SnapshotId {
      group.unfinished.has(id) == (group.changes.has(id) and not finished.has(id.test))
    }
  }

  claim are_apart(result)
  claim every group in result { not group.changes.is_empty() }
  claim is_largest_first(result)

  var alike = Map<Kind, Map<SnapshotId, Change>>(), bases = Map<SnapshotId, Basis>()
  for id, change in changes {
    invariant every done, _ in changes {
      _rest.has(done) or any _, members in alike { members.has(done) }
    }

    invariant every _, members in alike {
      not members.is_empty()
        and every done, made in members { changes.get(done) == made and not _rest.has(done) }
    }

    invariant every kind, members in alike {
      every done, made in members { is_true_of(kind, ledger, rewrites, done, made) }
    }

    invariant every kind, members in alike {
      every other, other_members in alike {
        other == kind or every done, _ in members { not other_members.has(done) }
      }
    }

    Finding { pattern, is_rewritten, basis } = examine(ledger, rewrites, id, change)
    alike.get_or_insert(Kind { pattern, is_rewritten }, Map())[id] = change
    if basis is some(found) { bases[id] = found }
  }

  var groups = alike.map((kind, members) => Group {
    platform,
    pattern: kind.pattern,
    is_rewritten: kind.is_rewritten,
    changes: members,
    bases: Map(),
    unfinished: Set.of(members.keys().filter(id => not finished.has(id.test))),
  })

  for edit group in groups { group.bases = take_bases(edit bases, group.changes) }
  prove are_apart(groups)
  groups.sort_by(group => -group.changes.size)
  groups
}

// Moves one group's bases out of the whole review's.
fn take_bases(
  edit bases: Map<SnapshotId, Basis>,
  members: Map<SnapshotId, Change>,
) -> Map<SnapshotId, Basis> {
  var taken = Map<SnapshotId, Basis>()
  for id, _ in members {
    if bases.swap_remove(id) is some(basis) { taken[id] = basis }
  }

  taken
}

// How one snapshot changed.
data Finding { pattern: Pattern, is_rewritten: Bool = false, basis: Basis? = none }

fn examine(ledger: Ledger, rewrites: Rewrites, id: SnapshotId, change: Change) -> Finding {
  claim is_true_of(
    Kind { pattern: result.pattern, is_rewritten: result.is_rewritten },
    ledger,
    rewrites,
    id,
    change,
  )

  after = change.after else return Finding { pattern: :obsolete }
  before = change.before else return examine_new(ledger.variants(id), rewrites, after)
  rewritten = rewrites.rewrite(before)
  made = replacements.between(rewritten?.text else before, after)
  Finding { pattern: :changed(made), is_rewritten: rewritten is not none, basis: rewritten }
}

// Comparing with another platform's text keeps the first run on a platform from making a group for
// every snapshot.
fn examine_new(variants: [Variant], rewrites: Rewrites, text: Str) -> Finding {
  proved require every variant in variants { not variant.platforms.is_empty() }

  if variants.first_where(variant => variant.text == text) is some(same) {
    proof equal_needs_nothing_listed(text)
    return Finding { pattern: :ported(from: same.platforms[0], replacements: []) }
  }

  model = variants.first_where(variant => rewrites.rewrite(variant.text)?.text == text)
    else variants.first()
    else return Finding { pattern: :new(text) }
  rewritten = rewrites.rewrite(model.text)
  is_rewritten = rewritten is not none
  basis = rewritten else Basis { text: model.text }
  made = replacements.between(basis.text, text)
  Finding { pattern: :ported(from: model.platforms[0], replacements: made), is_rewritten, basis }
}

// Whether a group's pattern, with the rewrites if it's rewritten, tells the whole of one change.
internal spec fn is_true_of(
  kind: Kind,
  ledger: Ledger,
  rewrites: Rewrites,
  id: SnapshotId,
  change: Change,
) -> Bool {
  after = change.after else return kind.pattern is :obsolete and not kind.is_rewritten
  match kind.pattern {
    :changed(made) => change.before is some(before)
      and is_compared_right(kind.is_rewritten, made, rewrites, before, after)
    :new(text) => change.before is none
      and not kind.is_rewritten
      and after == text
      and every platform: Text { ledger.expected(id, platform) is none }
    :ported(from, made) => change.before is none
      and ledger.expected(id, from) is some(model)
      and if model == after {
        made.is_empty() and not kind.is_rewritten and accounts_for(made, model, after)
      } else {
        is_compared_right(kind.is_rewritten, made, rewrites, model, after)
      }
    :obsolete => false
  }
}

// Whether `made` is all that remains between what the rewrites make of a text and an output.
spec fn is_compared_right(
  is_rewritten: Bool,
  made: [Replacement],
  rewrites: Rewrites,
  original: Str,
  output: Str,
) -> Bool {
  compared = applied(rewrites.in_order, original)
  is_rewritten == (compared != original)
    and accounts_for(made, compared, output)
    and made.is_empty() == (compared == output)
}

// Whether no two of the groups are of the same kind, or have a snapshot in common.
internal spec fn are_apart(groups: [Group]) -> Bool {
  every i, group in groups {
    every j, other in groups {
      i == j
        or (group.kind() != other.kind()
          and every id, _ in group.changes { not other.changes.has(id) })
    }
  }
}

internal spec fn is_largest_first(groups: [Group]) -> Bool {
  every i in 1..groups.size { groups[i - 1].changes.size >= groups[i].changes.size }
}
