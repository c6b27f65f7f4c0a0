# approvals
This Stet package compares test outputs with approved texts, and manages their review. When one
formatting change alters three hundred outputs, you review and accept them a group at a time. The
package reads and writes no files, so it fits any test runner.

- A *snapshot* is a saved text that a test has to reproduce. A test may have several, by name.
- The *ledger* holds the approved snapshots. Each platform, such as linux or mac, expects only the
  texts that were approved for it.
- A *run* is what the tests produced on one platform, along with the list of those that finished.
- A *review* compares a run with the ledger, and puts the changes that are alike in *groups*.
- A snapshot is *ported* if it's new on the run's platform, but another platform has a text for it.

## Review, accept and save
Add the package to your project with `stet add DIR scope/approvals`, where DIR is this folder. Then
put this program in src/main.stet, and run it with `stet run src/main.stet`.

```stet
import scope/approvals { Ledger, Output, Review, Run, Snapshot, SnapshotId }

fn main() {
  size = SnapshotId { test: "config", name: "size" }
  color = SnapshotId { test: "config", name: "color" }
  var ledger = Ledger.of([
    Snapshot { id: size, platform: "linux", text: "size: 3\n" },
    Snapshot { id: color, platform: "linux", text: "color: red\n" },
  ])

  run = Run {
    platform: "linux",
    outputs: [Output { id: size, text: "size = 3\n" }, Output { id: color, text: "color = red\n" }],
    finished: ["config"],  // List only the tests that ran to their end.
  }

  review = Review.of(ledger, run)
  Console.print(review.summary())
  for group in review.groups {
    Console.print(group.report())
    ledger = ledger.accept(group)  // A real runner asks a person first.
  }

  // A real runner keeps this text in a file, and reads it for the next run.
  saved = ledger.to_json()
  Console.print(Review.of(Ledger.from_json(saved), run).summary())
}
```

It prints this. Both snapshots changed in the same way, so they share one report.

```text
linux: 0 matching, 0 new, 2 changed, 0 obsolete, 0 unchecked
2 changed, by replacing:
  ":" with " ="
In config / color:
  @@ -1 +1 @@
  -color: red
  +color = red
Snapshots:
  config / color
  config / size
linux: 2 matching, 0 new, 0 changed, 0 obsolete, 0 unchecked
```

demo/main.stet is a small runner that does ask about each group. Answer `y` to its three new
receipts, and then change their currency:

    stet build demo/main.stet -o tmp/demo
    tmp/demo tmp/snapshots.json linux '$'
    tmp/demo tmp/snapshots.json linux '€'

## Reviewing
`Review.of(ledger, run)` gives each snapshot a status. It fails with `ConflictingOutputs` if the run
has two different outputs for one snapshot.

| Approved for this platform | Output | Test finished | Status |
|-|-|-|-|
| yes | exactly the same | either | `:matching` |
| yes | different | either | `:changed` |
| no | any | either | `:new` |
| yes | none | yes | `:obsolete` |
| yes | none | no | `:unchecked` |

You can read them with the review's `statuses`, `marked(status)` or `summary()`. `is_clean()` says
that nothing is new, changed or obsolete, though some snapshots may be unchecked.

A deleted test looks just like a skipped one, so its snapshots are unchecked, and are kept. To drop
them, list the test in `finished`, and accept the obsolete group. To retire a platform, do that for
all of its tests.

### Groups
`review.groups` lists the groups, largest first. Each has its `changes`, with both texts, a
`report()`, and a `pattern` that all of its snapshots share.

| Pattern | What its snapshots have in common |
|-|-|
| `:changed(replacements)` | Each makes all of these replacements and no others, such as `":"` with `" ="`. |
| `:ported(from, replacements)` | Each is new here, and is platform `from`'s text with these replacements, if any. |
| `:new(text)` | Each is new on every platform, and has this text. |
| `:obsolete` | Accepting removes them. |

Replacements are of whole words or punctuation, and where or how often each is made is ignored. So
if a version goes from 1 to 2 and a count wrongly does too, they share a group. When a replacement
is that general, look through the group's `changes` before you accept it.

If an output has as many lines as the text that it's compared with, and each keeps its indentation
and its words, then each is compared with the old line in the same position. A word is a run of
letters, digits and underscores, in any script. So outputs that only gain or lose one punctuation
mark at the ends of lines are one group, however deeply they're nested.

Otherwise the package has to guess which lines correspond, and one change may be split among several
groups. Replacements that touch, or are one space apart, may become one, which splits a group too.
So `foo foo` to `bar bar` isn't grouped with `foo x` to `bar x`.

### Reports
The output of a test that didn't finish may be cut off, but it's grouped and accepted like any other.
So a report adds `(test didn't finish)` to each such snapshot in its list, and counts them in a
warning above the list. Leave them out when you accept, unless you've checked them.

A report lists a snapshot as `test / name`, and puts either name in double quotes if it could be
mistaken, as the test `"a / b"` could. Look-alike letters are printed as they are, and so is a joiner
after a character that isn't ASCII, so two different lines can still look the same on a screen.

## Accepting
`ledger.accept(group)` returns the updated ledger, which is changed only for the reviewed platform.
To leave some snapshots out, accept `group.without(ids)`.

`ledger.accept(group, also_for: ["mac"])` also updates those platforms, wherever they expected the
same as the reviewed one, or like it had no text. It never removes their snapshots.

A snapshot is *stale* if it now has neither its old text nor its new one on the reviewed platform.
Then nothing is accepted, and the call fails with `StaleReview`. That names only one snapshot, so if
many are stale, review again instead of leaving them out one by one.

## Rewrites
If a change differs from one output to the next, as thousands separators do, it makes many groups.
So state it as a *rewrite*, which is a function that makes the same change, and see only what that
doesn't explain.

```stet
fn with_separators(text: Str) -> Text {
  words = text.split(' ').map(word => word.to_int()?.with_commas() else copy word)
  words.join(" ")
}

fn review_separators(ledger: Ledger, run: Run) -> Review {
  Review.of(ledger, run, Rewrites.of([Rewrite { name: "thousands", apply: with_separators }]))
}
```

`apply` is a named function, or a call with `_` for the text, such as `with_sign(_, "€")`. Two
rewrites with one name fail with `DuplicateRewrite`. Rewrites are applied in turn, each to the last
one's result. A text is *rewritten* if the final result differs from it, so not if one rewrite undoes
another. The output is then compared with that result.
- If they're equal, the snapshot is *explained*. Its group `is_explained()`, and lists no
  replacements. All such changed snapshots are one group.
- If they differ, it's grouped by the replacements that remain.
- But if the snapshot is matching, the change didn't reach it, and `review.missed` lists it, in
  order. It's in no group, and the review can still be clean.

Snapshots whose texts are rewritten never share a group with the others, so read a group's
`is_rewritten` along with its `pattern`. Such a group's report names each rewrite that altered any of
its snapshots, and says how many. If it's explained, it shows the first snapshot that each altered,
before and after. Any other report's example goes from the text that was compared to the output.

A ported snapshot is compared with a platform that has the very same text, which is then not
rewritten. Next comes the first platform by name whose rewritten text equals the output, and last
the first by name. In those two cases, the rewrites are applied to its text.

**A rewrite is trusted.** The package shows that outputs follow it, not that it's right. If it has
the same mistake as the code under test, the wrong outputs are explained too, so read its example.

## Renaming a test
When you rename a test in your code, call `ledger.rename_test("login", "sign_in")`, which returns
the updated ledger. Each snapshot keeps its own name, its platforms and its texts, and no trace of
the old name is left. If the old name has no snapshot on any platform, the call fails with
`UnknownTest`. Otherwise, renaming a test to its own name changes nothing.

If the new name already has snapshots, it gets those of both tests. Two with the same name become
one, with the platforms of both. But if a platform has a different text under each, nothing is moved,
and the call fails with `ConflictingSnapshots`. That names the snapshot, under the new name, and the
platform. To settle it, accept a change to one of the two, or its removal, and rename again.

Accept a pending review before you rename, or review again afterward, since its groups still speak
of the old name. If you accept them after the rename, its changed snapshots are stale, its obsolete
ones are already gone from the old name, and its new ones are stored there. If it found a snapshot
obsolete under the new name, accepting that can remove an equal text that has just moved in.

## Saving and merging ledgers
`Ledger.new()` makes an empty ledger. `Ledger.of(snapshots)` makes one from approved texts, and fails
with `ConflictingSnapshots` if a snapshot has two different ones for a platform. You can look into a
ledger with `expected(id, platform)`, `ids()` and `variants(id)`. A *variant* is a text and the
platforms that share it.

`to_json` writes a sorted file that suits version control. It has a checksum for each snapshot and
platform, which covers their names and their text. If a merge or a hand edit gives them a text that
wasn't saved for them, `from_json` fails with `UnsavedText`, which names one such snapshot and
platform. Branches that only change different snapshots' texts merge and are read, within the limits
below.

**To recover from a refusal or a conflict,** don't mend the file by hand. Restore a whole file that
the package saved, such as your own side's, with `git checkout COMMIT -- snapshots.json`. Redo the
other side's renames. Then run the tests on each platform that it changed, and review what differs.

The limits are:
- A dropped text isn't noticed. Its snapshot shows up as new in the next run that produces it.
- Forgery isn't noticed, since anyone can work out a checksum. Nor is an older text that's put back
  along with its checksum. A checksum has 64 bits, so a match by chance is possible, but remote.
- A file of version 1 has no checksums, so it's read unchecked, and is saved as version 2 with
  whatever texts it had. Older releases of this package can't read version 2.
- Save and commit such a file once before you branch. If the branches upgrade it separately, or one
  still writes version 1, their merge is likely to conflict or be refused.
- Git can take one snapshot's lines for another's, if their texts are nearly the same and a branch
  splits or joins variants. Then even changes to different snapshots may conflict or be refused.

## What's proved
These hold for every ledger, run and list of rewrites, for calls that return.

**Statuses.** Each snapshot gets the status in the table above, whatever the rewrites, so none is
obsolete unless its test is listed as finished. `is_clean` and `marked` agree with those statuses. A
review is refused exactly when it has conflicting outputs, and names a snapshot that has them.

**Groups.** Each new, changed or obsolete snapshot is in one group, with the ledger's and the run's
exact texts, and no other snapshot is in any. Larger groups come first, and no two have the same
pattern unless just one of them is rewritten. `without` leaves out just those that it's given. A
group records exactly which of its snapshots' tests didn't finish, after `without` too.

**No difference hides from a pattern.** Each output is the text that it was compared with, with every
listed replacement made at least once, and every other byte kept. That text is the approved one, or
platform `from`'s, after the rewrites if the group is rewritten. In a new group, each output is the
group's text, and no platform had a text for the snapshot.

**Rewrites.** A changed snapshot is explained exactly when the rewrites turn its approved text into
its output, and a ported one only if they do so to platform `from`'s text. The snapshot's group is
rewritten exactly when that text is, unless the text already equals the output. `missed` holds just
the matching snapshots whose texts are rewritten. `Rewrites.of` keeps the rewrites in order, refuses
them exactly when two have one name, and gives such a name.

**Accepting.** The group's snapshots get the reviewed texts, and the platforms in `also_for` follow as
described above. No other snapshot or platform changes. Every text that changes does so as the
pattern says, after the rewrites if the group is rewritten, even if the ledger has changed since the
review. A group is refused exactly when one of its snapshots is stale, and the refusal names one.

**Accepting a whole review,** in order and into the ledger that was reviewed, is never refused. Every
output is then the approved text, and the obsolete snapshots are gone from the reviewed platform. A
snapshot that an unfinished test didn't produce is kept as it was, on every platform.

**Renaming.** Each text of the old name moves to the new one, exactly, for the same snapshot and
platform. The new name keeps every text that it had and gains no others, and no other test changes.
A rename is refused exactly when the old name has no text, or the two tests have different texts for
one snapshot and platform. The refusal names that test, or such a snapshot and platform.

**The ledger.** `Ledger.of` holds exactly the snapshots that it's given, or else names one that has
two texts. `ids` lists just those that have a text, and `variants` lists just the platforms that have
one, each with its own text.

**Saving.** `from_json` accepts whatever `to_json` returns, and gives an equal ledger. This rests on
the claims of Stet's JSON library. `to_json` writes version 2, with the checksum of each text for its
snapshot and platform, and no other. From any file of version 2, `from_json` gives a text only if the
file has that checksum, and `UnsavedText` names a snapshot and platform whose text has none.

**Panics.** No index or sum in the package can fail, and its only panics are the checks below. This
doesn't cover the code inside Stet's libraries, your rewrites, running out of memory, or the demo.

## What's checked on every call
The proofs need three facts that Stet's libraries don't claim. If one were false, the call would
panic, and not give a wrong answer. That it doesn't happen is only tested.
- The segments of a word diff make up both texts.
- The lines that a line diff matches up exist, and are in order.
- Indenting the saved JSON adds no escape for half a surrogate pair, which `from_json` would refuse.

## What's only tested
- Changes that are alike get the same pattern, with small replacements, and a ported snapshot is
  compared with the right one of several platforms.
- Lines that keep their indentation and their words are compared by position, and one mark at the
  ends of lines is one group.
- A report shows every replacement, all of a new text and every snapshot's name, and escapes what
  can't be seen. Its examples, its names and counts of rewrites, and a review's summary are right.
- A report never lists two snapshots by the same line, and points out those whose tests didn't finish.
- The ledger that you passed is as it was after a refused rename.
- A checksum tells different names and texts apart, so a badly merged or edited file is refused.
- The saved file keeps its layout, changes to different snapshots merge, version 1 is read, and a
  file that's been cut short is refused.
- Equal texts share a variant, and names, missed snapshots and equal-sized groups are in order.

## Speed
Speed is only measured, by test/large.stet, which sets no limit. Reviewing one formatting change to
ten thousand snapshots of a kilobyte each takes under a second. It can take a few seconds if each
has hundreds of unrelated changes. Rewrites add the time that their own code takes, and a review
keeps a copy of a text for each rewrite that altered it. Renaming three hundred tests in such a
ledger, one after another, takes under a second, even if you catch each refusal.

If you still need the old ledger after `accept`, as you do when you catch `StaleReview` and carry on,
the call copies it. That adds up to seconds over ten thousand groups.
