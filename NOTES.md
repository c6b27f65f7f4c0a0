# Notes

## Open questions
- Must branches that change different snapshots *always* merge? Git can line one snapshot's lines up
  with another's, if their texts are nearly the same and a branch splits or joins variants. Then the
  merge conflicts or is refused. That was under 1% of drawn merges of such texts, and version 1 failed
  on each of those too. Tagging every line of a text with its snapshot would stop it, but would
  make the file hard to read, so it isn't done.

## Rules that must always hold
1. An approved snapshot changes only when I accept a change to it, and then to the text I reviewed.
2. A snapshot is never called obsolete if its test was skipped or stopped early.
3. Accepting a change for one platform leaves every other platform's expected text exactly as it was.
4. An output is called matching only if it's exactly the approved text, and every output that
   isn't is put before me in a group.
5. No difference hides in a group: each of its snapshots differs only by what the group lists. In
   a rewritten group, each output differs from the rewritten text only by the listed replacements.
6. Accepting from an old review never overwrites a text other than the one that I reviewed.
7. A ledger that I save reads back with every text exactly as it was.
8. Outputs that differ from their approved texts only by the same mark, added at or removed from
   the ends of lines, are one group with that one replacement, however deeply they're nested. This
   covers only the snapshots whose texts aren't rewritten.
9. A snapshot is called explained only if my rewrites turn its approved text, or the named
   platform's, into exactly its output.
10. Rewrites never change a snapshot's mark, or the text that accepting it stores, which is always
    the run's output. They belong to one review, and are never saved.
11. After a rename, each text that was approved under the old name is approved under the new one,
    exactly, for the same snapshot and platform. They're the same snapshots, so rule 1 still holds.
12. A rename leaves the snapshots of every test but those two as they were.
13. Reading a ledger of version 2, even a merged one, never gives a snapshot and platform a text
    that wasn't saved for them. Deliberate forgery and a dropped text needn't be noticed.
14. A report points out exactly those of its snapshots whose tests didn't finish.
15. A report never lists two different snapshots by the same line.
16. A rename that would lose a text is refused.

## Other rules
- A deleted test looks just like a skipped one, so its snapshots are *unchecked*, and are kept. A
  caller who knows that the test is gone lists it as finished, which makes them obsolete.
- A run in which nothing ran is clean.
- A snapshot that's new on one platform doesn't become a default for the others. Each platform
  expects only what was approved for it by name.
- Two changes are alike if they're made of the same set of replacements, wherever and however often
  each is made. So an output that also turns `eat Grandma` into `eat, Grandma` joins the trailing
  commas, unless a rewrite tells them apart.
- When lines are compared by position, punctuation is all that's neither indentation nor a word, so
  symbols, emoji and the spaces inside a line too. `1,000` to `1000` changes the words, and so does
  removing the only mark between two Chinese characters.
- Snapshots are UTF-8 text. Nothing is normalized, so a line ending or a trailing space is a change.
- Names of tests, snapshots and platforms are compared exactly, and may be any text.
- A run may repeat an output with the same text, as a retried test does.
- Groups of equal size are in order of their first snapshots, whatever order the tests ran in.
- Amounts of white space count, so a change of indentation makes a group for each set of depths.
- The empty line after a text's last line feed can gain a mark like any other, so `a\n` and `a\n,`
  are compared by position.
- A mark may start with a space, as ` \` does. It's still that one replacement on a blank line, where
  it could be read as indentation.
- A carriage return that's itself gained or lost isn't a mark, or part of one. But a mark may follow
  one that's kept, so `50%\r \n` to `50%\r\n` just removes a space.
- A character that clings to the one before it, such as a joiner or a skin tone, can be a mark. So
  `👍` to `👍🏽` replaces `""` with the skin tone. An accent on a word is part of that word.
- A line or block with hundreds of changes and few distinct words may be described by larger
  replacements than it needs, which can split a group.
- Rewrites are applied in turn, each to the last one's result. A text is *rewritten* if the final
  result differs from it, so not if one rewrite undoes another. Two with one name are refused.
- An output is compared with the rewritten text, if there is one. The changed outputs that equal it
  are *explained*, and are one group. The others are grouped by the replacements that remain.
  Neither kind shares a group with a snapshot whose text isn't rewritten.
- A ported snapshot is compared with a platform that has the very same text, which is then not
  rewritten. Next comes the first by name whose rewritten text equals the output, and last the first
  by name. Ported groups stay apart from changed ones, and from those of another source platform.
- A matching snapshot whose text is rewritten is listed as *missed*. It stays matching, is in no
  group, and doesn't keep a review from being clean.
- A report names every snapshot in its group. If it lists replacements, it shows the first snapshot,
  from the text that was compared to the output.
- A rewritten group's report names each rewrite that altered any of the snapshots still in it, in
  the rewrites' order, and says how many. An alteration counts even if a later rewrite undid it. An
  explained group's report also shows the first snapshot that each altered, before and after it.
- A report escapes control characters, invisible ones and unusual spaces, as in `\u{200b}`. In names
  and the example, a joiner or an emoji selector is kept if it follows a character that isn't ASCII.
  In replacements it's escaped, and so is a letter that isn't spelled the usual way (NFC).
- A test's name and a snapshot's are each quoted, and escaped like a replacement, if they could be
  mistaken. That's one that's empty, needs an escape or isn't NFC, starts with a space, `/ ` or `"`,
  or ends with a space or ` /`. It's also one that holds a report's own notation, which is ` / `,
  `(test didn't finish)`, `, by `, `, with escapes`, `\n`, `\r`, `\t` or `\u{`.
- A blank Braille cell (U+2800) is escaped in replacements and names, but not in examples.
- In the example of a group that's new on every platform, a space that's a line's last character is
  shown as `\u{20}`. One before a CR LF isn't, since the `\r` after it shows where it ends.
- A report prints characters that only look alike, such as a Latin and a Cyrillic `a`, as themselves.
- An example that needs an escape is headed "with escapes", and has its backslashes doubled. Any
  other is shown exactly as it is.
- A saved ledger with a version other than 1 or 2, or with an unknown field, is refused.
- A saved ledger that says version 1, but has a checksum, is checked like one of version 2.
- A text that a saved ledger lists for no platform is dropped.
- A rename leaves nothing under the old name, and no record of it. It's refused if the old name has
  no snapshot on any platform, even if the new name is the same. A refused rename moves nothing.
- A review from before a rename still speaks of the old name. Accepting its changed snapshots is
  stale, its obsolete ones are already gone from there, and its new ones are stored there.
  Accepting the new name's obsolete ones can remove an equal text that has just moved in.
