# approvals
A Stet package that compares test outputs with approved snapshots, and manages their review. When
one formatting change alters three hundred outputs, you review and accept them a group at a time.
Each platform expects only the texts that were approved for it by name. The package reads and writes
no files, so it fits any runner.

Add it with `stet add DIR scope/approvals`, where DIR is this folder.

```stet
import scope/approvals { Ledger, Output, Review, Run, Snapshot, SnapshotId }

fn main() {
  size = SnapshotId { test: "config", name: "size" }
  color = SnapshotId { test: "config", name: "color" }
  var ledger = Ledger.of([
    Snapshot { id: size, platform: "linux", text: "size: 3\n" },
    Snapshot { id: size, platform: "mac", text: "size: 3\n" },
    Snapshot { id: color, platform: "linux", text: "color: red\n" },
  ])

  review = Review.of(ledger, Run {
    platform: "linux",
    outputs: [Output { id: size, text: "size = 3\n" }, Output { id: color, text: "color = red\n" }],
    finished: ["config"],  // Only the tests that ran to their end.
  })

  Console.print(review.summary())  // linux: 0 matching, 0 new, 2 changed, 0 obsolete, 0 unchecked
  for group in review.groups { Console.print(group.report()) }

  // Once a person has agreed to it:
  ledger = ledger.accept(review.groups[0])
  Console.print(ledger.to_json())  // Linux has the new texts, and the Mac still has its old one.
}
```

If a change differs from one output to the next, as thousands separators do, it makes many groups.
So state it as a *rewrite*, and see only what that doesn't explain:

```stet
import scope/approvals { Ledger, Output, Review, Rewrite, Rewrites, Run, Snapshot, SnapshotId }

fn with_separators(text: Str) -> Text {
  words = text.split(' ').map(word => word.to_int()?.with_commas() else copy word)
  words.join(" ")
}

fn main() {
  tea = SnapshotId { test: "tea" }
  oil = SnapshotId { test: "oil" }
  ledger = Ledger.of([
    Snapshot { id: tea, platform: "linux", text: "tea 1200 yen\n" },
    Snapshot { id: oil, platform: "linux", text: "oil 5600 yen\n" },
  ])

  run = Run {
    platform: "linux",
    outputs: [
      Output { id: tea, text: "tea 1,200 yen\n" },
      Output { id: oil, text: "oil 5,900 yen\n" },
    ],
    finished: ["tea", "oil"],
  }

  rewrites = Rewrites.of([Rewrite { name: "thousands", apply: with_separators }])
  review = Review.of(ledger, run, rewrites)

  // Tea is explained. Oil is in another group, where "600" with "900" remains.
  for group in review.groups { Console.print(group.report()) }
  for id in review.missed { Console.print("The change didn't reach {id}.") }
}
```

**A rewrite is trusted.** The package shows that outputs follow it, not that it's right. If it has
the same mistake as the code under test, the wrong outputs are explained too, so read its example.

demo/main.stet is a small runner that keeps its ledger in a file and asks about each group. Answer
`y` to its three new receipts, and then change their currency:

    stet build demo/main.stet -o tmp/demo
    tmp/demo tmp/snapshots.json linux '$'
    tmp/demo tmp/snapshots.json linux '€'

## Calls
| Call | What it does |
|-|-|
| `Ledger.new()`, `Ledger.of(snapshots)` | Makes a ledger. Two different texts for one snapshot and platform fail with `ConflictingSnapshots`. |
| `ledger.to_json()`, `Ledger.from_json(bytes)` | Saves and reads it, in a sorted form that suits version control. A text that a merge or an edit put there fails with `UnsavedText`. |
| `ledger.expected(id, platform)`, `ids()`, `variants(id)` | Looks up what's approved. A variant is a text and the platforms that share it. |
| `Review.of(ledger, run)` | Marks and groups the snapshots. Two different outputs for one snapshot fail with `ConflictingOutputs`. |
| `Rewrites.of(rewrites)` | Puts rewrites in order for a review. Two with one name fail with `DuplicateRewrite`. |
| `Review.of(ledger, run, rewrites)` | Gives the same marks, but groups by what the rewrites don't explain. |
| `review.missed` | Lists, in order, the matching snapshots whose texts are rewritten. |
| `review.statuses`, `marked(status)`, `summary()` | Gives the marks. |
| `review.is_clean()` | Says that nothing is new, changed or obsolete. Some snapshots may be unchecked. |
| `review.groups` | Lists the groups, largest first. Each has a `pattern`, its `changes` with both texts, and a `report()`. |
| `group.is_rewritten`, `is_explained()` | Says that its outputs were compared with rewritten texts, and that they equal them. |
| `group.without(ids)` | Leaves some snapshots out of a group. |
| `ledger.accept(group)` | Returns the updated ledger, changed only for the reviewed platform. If a snapshot now has neither its old text nor its new one, it accepts nothing, and fails with `StaleReview`. |
| `ledger.accept(group, also_for: ["mac"])` | Also updates those platforms, wherever they expected the same as the reviewed one, or like it had no text. Where they differed, they keep their variants. It never removes their snapshots. |
| `ledger.rename_test(from, to)` | Returns the ledger with all of a test's snapshots under a new name, on every platform. It moves nothing if it fails, with `UnknownTest` or `ConflictingSnapshots`. |

If you still need the old ledger after `accept`, as you do when you catch `StaleReview` and carry
on, the call copies it. That adds up to seconds over ten thousand groups. A `StaleReview`
names only one snapshot, so if many are stale, review again instead of leaving them out one by one.

## Marks
| Approved for this platform | Output | Test finished | Mark |
|-|-|-|-|
| yes | exactly the same | either | `:matching` |
| yes | different | either | `:changed` |
| no | any | either | `:new` |
| yes | none | yes | `:obsolete` |
| yes | none | no | `:unchecked` |

The output of a test that didn't finish may be cut off, but it's grouped and accepted like any other.
So a report adds `(test didn't finish)` to each such snapshot in its list, and counts them in a
warning above the list. Leave them out with `without`, unless you've checked them.

A deleted test looks just like a skipped one, so its snapshots are unchecked, and are kept. To drop
them, list the test in `finished`, and accept the obsolete group. To retire a platform, do that for
all of its tests.

## Renaming a test
When you rename a test in your code, rename it in the ledger too. No run or review is needed.

```stet
ledger = ledger.rename_test("login", "sign_in")
```

Each snapshot keeps its own name, its platforms and its texts, and the ledger keeps no trace of the
old name. If the old name has no snapshot on any platform, the call fails with `UnknownTest`, which
names it. Otherwise, renaming a test to its own name changes nothing.

If the new name already has snapshots, it gets those of both tests. Two with the same name become
one, with the platforms of both. But if a platform has a different text under each, one would be
lost, so the call fails with `ConflictingSnapshots`. That names the snapshot, under the new name,
and the platform. To settle it, accept a change to one of the two, or its removal, and rename again.

Accept a pending review before you rename, or review again afterward, since its groups still speak
of the old name. If you accept them after the rename, its changed snapshots are stale, its obsolete
ones are already gone from the old name, and its new ones are stored there. If it found a snapshot
obsolete under the new name, accepting that can remove an equal text that has just moved in.

## Merging saved ledgers
The saved file has a checksum for each snapshot and platform, which covers their names and their
text. If a merge or a hand edit gives them a text that wasn't saved for them, `from_json` fails with
`UnsavedText`, which names one such snapshot and platform. Branches that only change different
snapshots' texts merge and are read, within the limits below.

**To recover from a refusal or a conflict,** don't mend the file by hand. Restore a whole file that
the package saved, such as your own side's, with `git checkout COMMIT -- snapshots.json`. Redo the
other side's renames. Then run the tests on each platform that it changed, and review what differs.

The limits are:
- A dropped text isn't noticed. Its snapshot shows up as new in the next run that produces it.
- Forgery isn't noticed, since anyone can work out a checksum. Nor is an older text that's put back
  along with its checksum. A checksum has 64 bits, so a match by chance is possible, but remote.
- A file of version 1 has no checksums, so it's read unchecked, and is saved as version 2 with
  whatever texts it had. Older releases of this package can't read version 2.
- Save and commit such a file once before you branch. If the branches upgrade it separately, or one
  still writes version 1, their merge is likely to conflict or be refused.
- Git can take one snapshot's lines for another's, if their texts are nearly the same and a branch
  splits or joins variants. Then even changes to different snapshots may conflict or be refused.

## Groups
| Pattern | What its snapshots have in common |
|-|-|
| `:changed(replacements)` | Each makes all of these replacements and no others, such as `":"` with `" ="`. |
| `:ported(from, replacements)` | Each is new here, and is platform `from`'s text with these replacements, if any. |
| `:new(text)` | Each is new on every platform, and has this text. |
| `:obsolete` | Accepting removes them. |

Replacements are of whole words or marks, and where or how often each is made is ignored. So if a
version goes from 1 to 2 and a count wrongly does too, they share a group. When a replacement is
that general, look through the group's `changes`, and leave the wrong ones out with `without`.

Suppose that an output has as many lines as the text that it's compared with, and that each line
keeps its indentation and its words, so that only punctuation and line endings differ. Then its
replacements are just those that each line makes to the old line in the same position, whether it's
changed or ported. So, among snapshots whose texts aren't rewritten, outputs that differ only by the
same mark, added at or removed from the ends of lines, are one group with that one replacement,
however deeply they're nested. A word is a run of letters, digits and underscores, in any script.

Beyond that rule, the package has to guess which lines correspond, and one change may be split
among several groups. Replacements that touch, or are one space apart, may become one, which splits a
group too. So `foo foo` to `bar bar` isn't grouped with `foo x` to `bar x`, unless a rewrite explains
both.

A report lists a snapshot as `test / name`, and puts either name in double quotes if it could be
mistaken, as the test `"a / b"` could. Look-alike letters are printed as they are, and so is a joiner
after a character that isn't ASCII, so two different lines can still look the same on a screen.

## Rewrites
A rewrite's `apply` is a named function from one text to another, or a call with `_` for the text,
such as `with_sign(_, "€")`. Rewrites are applied in turn, each to the last one's result, and a text
is *rewritten* if the final result differs from it, so not if one rewrite undoes another. They belong
to one review, and are never saved. Accepting always stores the run's output.

| Snapshot whose text is rewritten | Where it goes |
|-|-|
| Its output equals the result | It's *explained*. Its group is rewritten, and lists no replacements. All such changed snapshots are one group. |
| Its output differs from the result | Its group is rewritten, and lists the replacements that remain. |
| It's matching | It's *missed*, since the change didn't reach it. It's in no group, and the review can still be clean. |

So two groups can have one pattern, if only one of them is rewritten. If you give rewrites, read
`is_rewritten` along with `pattern`.

A ported snapshot is compared with a platform that has the very same text, which is then not
rewritten. Next comes the first platform by name whose rewritten text equals the output, and last
the first by name. In those two cases, the rewrites are applied to its text, as above.

A rewritten group's report names each rewrite that altered any of its snapshots, and says how many.
An explained group's shows the first snapshot that each altered, before and after it. Any other
report that lists replacements has one example, from the text that was compared to the output.

## What's proved
These hold for every ledger, run and list of rewrites, for calls that return.

**Marks**
- Each snapshot gets the mark in the table above, so none is obsolete unless its test is listed as
  finished. A review is refused only for conflicting outputs, and names a snapshot that has them.
- `is_clean` is true exactly when nothing is new, changed or obsolete, and `marked` lists just the
  snapshots that have the given mark.

**Groups**
- The groups hold all the new, changed and obsolete snapshots and no others, with the ledger's and
  the run's exact texts. `without` leaves out just those that it's given.
- No snapshot is in two groups, and larger groups come first. No two groups have the same pattern,
  unless just one of them is rewritten.
- No difference hides from a group's `pattern`. Each output is the text that it was compared with,
  with every listed replacement made at least once, and every other byte kept. This says nothing of
  where or how often a replacement is made. Printing the pattern in a report is only tested.
- A changed snapshot is compared with its approved text, and a ported one with the text that
  platform `from` had at the review. In a rewritten group, the rewrites are applied to that first.
- In a new group, each output is the group's text, and no platform had a text for the snapshot.
- A group records exactly those of its snapshots whose tests didn't finish, after `without` too.
  Printing them in a report is only tested.

**Rewrites**
- A changed snapshot is explained exactly when the rewrites turn its approved text into its output.
  A ported one is explained only if they turn platform `from`'s text into its output.
- A changed snapshot's group is rewritten exactly when its approved text is. A ported one's is
  rewritten exactly when platform `from`'s text is, unless that text already equals the output.
- Rewrites change no snapshot's mark, and accepting still stores the run's output.
- `missed` holds just the matching snapshots whose texts are rewritten.
- `Rewrites.of` keeps the rewrites in order. It refuses them exactly when two have one name, and
  gives such a name.

**Accepting**
- Accepting gives the group's snapshots the reviewed texts, and changes no other snapshot.
- A platform in `also_for` gets a new text only where it expected the reviewed platform's old one,
  or like it had none. Every other platform expects exactly what it did.
- An acceptance is refused exactly when one of its snapshots is stale, which means that it has
  neither its old text nor its new one on the reviewed platform. The refusal names such a snapshot.
- Every text that accepting changes, on any platform, changes as the group's pattern says, after the
  rewrites if the group is rewritten. That holds even if the ledger has changed since the review.
- Accepting all of a review's groups in order, into the ledger that was reviewed, is never refused.
  Every output is then the approved text, and the obsolete snapshots are gone from the reviewed
  platform. A snapshot that an unfinished test didn't produce is kept as it was, on every platform.

**Renaming**
- After a rename, each text that was approved under the old name is approved under the new one,
  exactly, for the same snapshot and platform. Nothing is left under the old name. Renaming a test
  to its own name changes no text.
- The test with the new name keeps every text that it had, and gains only the old name's. Every
  other test's snapshots are as they were.
- A rename is refused exactly when the old name has no text, or the two tests have different texts
  for one snapshot and platform. The refusal names that test, or such a snapshot and platform.

**The ledger**
- `Ledger.of` holds exactly the snapshots that it's given, or else names one that has two texts.
  `ids` lists just those that have a text, and `variants` lists just the platforms that have one,
  each with its own text.
- `from_json` accepts whatever `to_json` returns, and gives an equal ledger, with every text exactly
  as it was. This rests on the claims of Stet's JSON library.
- `to_json` writes version 2, with the checksum of each text for its snapshot and platform, and no
  other checksum. From any file of version 2, `from_json` gives a snapshot and platform a text only
  if the file has that checksum. `UnsavedText` names a pair whose text in the file has none. That the
  checksum tells different names and texts apart is only tested.

**Panics**
- No index or sum in the package can fail, and its only panics are the checks below. This doesn't
  cover the code inside Stet's libraries, your rewrites, running out of memory, or the demo.

## What's checked on every call
The proofs need three facts that Stet's libraries don't claim. If one were false, the call would
panic, and not give a wrong answer. That it doesn't happen is only tested.
- The segments of a word diff make up both texts.
- The lines that a line diff matches up exist, and are in order.
- Indenting the saved JSON adds no escape for half a surrogate pair, which `from_json` would refuse.

## What's only tested
- Which changes get the same pattern, that their replacements are small, and which of several
  platforms a ported snapshot is compared with.
- That lines which keep their indentation and their words are compared by position, and that one
  mark at the ends of lines is one group.
- That a report shows every replacement, all of a new text and every snapshot's name, that it
  escapes what can't be seen, and the summary.
- That a report never lists two snapshots by the same line, and points out those whose tests didn't
  finish.
- A report's examples, and its names and counts of rewrites.
- That the ledger that you passed is as it was after a refused rename.
- The saved file's layout, which merges are clean, reading version 1, and that a file that's been cut
  short, badly merged or edited is refused.
- That equal texts share a variant, and the order of names, of missed snapshots and of equal-sized
  groups.

Speed is only measured, by test/large.stet, which sets no limit. Reviewing one formatting change to
ten thousand snapshots of a kilobyte each takes under a second. It can take a few seconds if each
has hundreds of unrelated changes. Rewrites add the time that their own code takes, and a review
keeps a copy of a text for each rewrite that altered it. Renaming three hundred tests in such a
ledger, one after another, takes under a second, even if you catch each refusal.
