// Gathers the changes that are alike, so that they can be reviewed and accepted together.

import ./ledger { Ledger, SnapshotId, Variant }
import ./comparison { Replacement, accounts_for, equal_needs_nothing_listed }
import ./replacements
import ./report
import ./rewrites { Rewrites, Rewritten, applied }

// What accepting would do to one snapshot. `before` is none if it's new, and `after` is none if
// it's obsolete.
pub data Change { before: Text?, after: Text? }

// What a group's changes have in common.
pub type Pattern =
  | changed(List<Replacement>)  // Each makes all of these replacements, and no others.
  | new(Text)                   // Each is new on every platform, and has this text.
  // Each is new on this platform, and is that other platform's text with these replacements.
  | ported(from: Text, replacements: List<Replacement>)
  | obsolete

// The text that an output was compared with. One that's already in the snapshot's Change isn't kept
// a second time.
internal type Basis =
  | approved              // This platform's own text, which counts as empty if there's none.
  | same_as_output        // Another platform's text, which equals the output.
  | ported(Text)          // Another platform's text, which doesn't.
  | rewritten(Rewritten)  // What the rewrites made of this platform's text, or of another's.

internal fn Basis.compared_text(self, change: Change) -> Str {
  match self {
    :approved => change.before else ""
    :same_as_output => change.after else ""
    :ported(text) => text
    :rewritten(rewritten) => rewritten.text
  }
}

// What a report needs to know of a snapshot, besides its Change. Each keeps its basis, since any
// may come to be the example once others are left out.
internal data Member { basis: Basis, has_finished: Bool }

// Callers can't build a group or add to one, so all that they can accept is what a review found.
pub type Group {
  pub readonly platform: Text,
  pub readonly pattern: Pattern,
  // Whether the outputs were compared with rewritten texts. If so, the pattern's replacements are
  // just those that remain.
  pub readonly is_rewritten: Bool,
  pub readonly changes: Map<SnapshotId, Change>,
  // One for each of the changes, in the same order. Only `add` writes to either.
  internal readonly members: List<Member>,
}
  claim @members.size == @changes.size

pub Group is Equal

fn Group.empty(platform: Str, pattern: Pattern, is_rewritten: Bool) -> Group {
  Group { platform, pattern, is_rewritten, changes: Map(), members: [] }
}

fn Group.reserve(edit self, count: Size) {
  @changes.reserve(count)
  @members.reserve(count)
}

fn Group.add(edit self, take id: SnapshotId, take change: Change, take member: Member) {
  proved require not @changes.has(id)
  claim @is_unfinished(old id) == not (old member).has_finished
  claim every other: SnapshotId {
    other == old id or @is_unfinished(other) == (old self).is_unfinished(other)
  }

  @changes.put(id, change)
  @members.push(member)
}

// Whether each output is exactly what the rewrites make of the text that it's compared with.
pub fn Group.is_explained(self) -> Bool {
  @is_rewritten and (@pattern is :changed([]) | :ported(_, []))
}

// Says what the changes have in common, shows one of them, and names them all.
pub fn Group.report(self) -> Text { report.describe(self) }

// Leaves some snapshots out, so that the rest can be accepted without them.
pub fn Group.without(self, ids: [SnapshotId]) -> Group {
  claim result.platform == @platform and result.pattern == @pattern
  claim result.is_rewritten == @is_rewritten
  claim every id: SnapshotId {
    if ids.has(id) {
      not result.changes.has(id)
    } else {
      result.changes.get(id) == @changes.get(id)
    }
  }

  claim every id: SnapshotId {
    result.is_unfinished(id) == (@is_unfinished(id) and not ids.has(id))
  }

  left_out = Set.of(ids.filter_map(id => @changes.position(id)))
  var rest = Group.empty(@platform, @pattern, @is_rewritten)
  rest.reserve(max(@changes.size - left_out.size, 0))
  for at, member in @members {
    invariant every id: SnapshotId {
      if @changes.position(id) is some(place) and place < at and not ids.has(id) {
        rest.changes.get(id) == @changes.get(id) and rest.is_unfinished(id) == @is_unfinished(id)
      } else {
        not rest.changes.has(id)
      }
    }

    if not left_out.has(at) { rest.add(@changes.key_at(at), @changes.value_at(at), member) }
  }

  rest
}

// Returns the largest group first. Ties, and each group's changes, keep the order of `changes`.
internal fn gather(
  ledger: Ledger,
  rewrites: Rewrites,
  platform: Str,
  changes: Map<SnapshotId, Change>,
  finished: Set<Text>,
) -> List<Group> {
  claim every id, _ in changes {
    any group in result { group.changes.has(id) }
  }

  claim every group in result {
    group.platform == platform and every id, change in group.changes { changes.get(id) == change }
  }

  claim every group in result { group.hides_nothing(ledger, rewrites) }
  claim every group in result {
    every id: SnapshotId {
      group.is_unfinished(id) == (group.changes.has(id) and not finished.has(id.test))
    }
  }

  claim are_apart(result)
  claim every group in result { not group.changes.is_empty() }
  claim is_largest_first(result)

  // Changes are alike if they have the same pattern, and both or neither are rewritten.
  var alike = Map<(Pattern, Bool), Group>()
  for id, change in changes {
    invariant every done, _ in changes {
      _rest.has(done) or any _, group in alike { group.changes.has(done) }
    }

    invariant every key, group in alike {
      key.0 == group.pattern and key.1 == group.is_rewritten and group.platform == platform
    }

    invariant every _, group in alike {
      not group.changes.is_empty()
        and every done, made in group.changes { changes.get(done) == made and not _rest.has(done) }
    }

    invariant every _, group in alike { group.hides_nothing(ledger, rewrites) }
    invariant every _, group in alike {
      every done, _ in group.changes { group.is_unfinished(done) == not finished.has(done.test) }
    }

    invariant every key, group in alike {
      every other_key, other in alike {
        other_key == key or every done, _ in group.changes { not other.changes.has(done) }
      }
    }

    (pattern, basis) = examine(ledger, rewrites, id, change)
    key = (pattern, basis is :rewritten(_))
    edit group =
      alike.get_or_insert_by(key, () => Group.empty(platform, pattern: key.0, is_rewritten: key.1))
    group.add(id, change, Member { basis, has_finished: finished.has(id.test) })
  }

  var groups = into_values(alike)
  prove are_apart(groups)
  groups.sort_by(group => -group.changes.size)
  groups
}

// `Map.values` would copy every text in every group.
fn into_values(take alike: Map<(Pattern, Bool), Group>) -> List<Group> {
  claim identical(result, (old alike).values())

  var groups = List<Group>()
  for (_, group) in take alike.into_list() { groups.push(group) }
  groups
}

// Says how one snapshot changed, and what it was compared with.
fn examine(ledger: Ledger, rewrites: Rewrites, id: SnapshotId, change: Change) -> (Pattern, Basis) {
  claim is_true_of(result.0, result.1 is :rewritten(_), ledger, rewrites, id, change)

  after = change.after else return (:obsolete, :approved)
  before = change.before else return examine_new(ledger.variants(id), rewrites, after)
  rewritten = rewrites.rewrite(before)
  made = replacements.between(rewritten?.text else before, after)
  (:changed(made), if take rewritten is some(found) { :rewritten(found) } else { :approved })
}

// Comparing with another platform's text keeps the first run on a platform from making a group for
// every snapshot.
fn examine_new(variants: [Variant], rewrites: Rewrites, text: Str) -> (Pattern, Basis) {
  proved require every variant in variants { not variant.platforms.is_empty() }

  if variants.first_where(variant => variant.text == text) is some(same) {
    proof equal_needs_nothing_listed(text)
    return (:ported(from: same.platforms[0], replacements: []), :same_as_output)
  }

  model = variants.first_where(variant => rewrites.rewrite(variant.text)?.text == text)
    else variants.first()
    else return (:new(text), :approved)
  rewritten = rewrites.rewrite(model.text)
  made = replacements.between(rewritten?.text else model.text, text)
  (
    :ported(from: model.platforms[0], replacements: made),
    if take rewritten is some(found) { :rewritten(found) } else { :ported(model.text) },
  )
}

// The claims above are written in these terms.

// Whether the group has the snapshot, and records that its test didn't finish.
internal spec fn Group.is_unfinished(self, id: SnapshotId) -> Bool {
  @changes.position(id) is some(at) and not @members[at].has_finished
}

internal spec fn Group.hides_nothing(self, ledger: Ledger, rewrites: Rewrites) -> Bool {
  every id, change in @changes {
    is_true_of(@pattern, @is_rewritten, ledger, rewrites, id, change)
  }
}

// Whether a group's pattern, with the rewrites if it's rewritten, tells the whole of one change.
spec fn is_true_of(
  pattern: Pattern,
  is_rewritten: Bool,
  ledger: Ledger,
  rewrites: Rewrites,
  id: SnapshotId,
  change: Change,
) -> Bool {
  after = change.after else return pattern is :obsolete and not is_rewritten
  match pattern {
    :changed(made) => change.before is some(before)
      and is_compared_right(is_rewritten, made, rewrites, before, after)
    :new(text) => change.before is none
      and not is_rewritten
      and after == text
      and every platform: Text { ledger.expected(id, platform) is none }
    :ported(from, made) => change.before is none
      and ledger.expected(id, from) is some(model)
      and if model == after {
        made.is_empty() and not is_rewritten and accounts_for(made, model, after)
      } else {
        is_compared_right(is_rewritten, made, rewrites, model, after)
      }
    :obsolete => false
  }
}

// Whether `made` is all that remains between what the rewrites make of a text and an output.
spec fn is_compared_right(
  is_rewritten: Bool,
  made: [Replacement],
  rewrites: Rewrites,
  original: Str,
  output: Str,
) -> Bool {
  compared = applied(rewrites.in_order, original)
  is_rewritten == (compared != original)
    and accounts_for(made, compared, output)
    and made.is_empty() == (compared == output)
}

// Whether no two of the groups could have been one, or have a snapshot in common.
internal spec fn are_apart(groups: [Group]) -> Bool {
  every i, group in groups {
    every j, other in groups {
      i == j
        or ((group.pattern != other.pattern or group.is_rewritten != other.is_rewritten)
          and every id, _ in group.changes { not other.changes.has(id) })
    }
  }
}

internal spec fn is_largest_first(groups: [Group]) -> Bool {
  every i in 1..groups.size { groups[i - 1].changes.size >= groups[i].changes.size }
}
