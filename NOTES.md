# Notes

## Rules that must always hold
1. An approved snapshot changes only when I accept a change to it, and then to the text I reviewed.
   Accepting from an old review never overwrites a text other than the one that I reviewed.
2. A snapshot is never called obsolete if its test was skipped or stopped early.
3. Accepting a change for one platform leaves every other platform's expected text exactly as it was.
4. An output is called matching only if it's exactly the approved text, and every output that
   isn't is put before me in a group.
5. No difference hides in a group: each of its snapshots differs only by what the group lists. In
   a rewritten group, each output differs from the rewritten text only by the listed replacements.
   So a snapshot is called explained only if my rewrites turn its approved text, or the named
   platform's, into exactly its output.
6. Outputs that differ from their approved texts only by the same mark, added at or removed from
   the ends of lines, are one group with that one replacement, however deeply they're nested. This
   covers only the snapshots whose texts aren't rewritten.
7. Rewrites never change a snapshot's status, or the text that accepting it stores, which is always
   the run's output. They belong to one review, and are never saved.
8. After a rename, each text that was approved under the old name is approved under the new one,
   exactly, for the same snapshot and platform. They're the same snapshots, so rule 1 still holds.
   The snapshots of every test but those two are as they were, and a rename that would lose a text
   is refused.
9. A ledger that I save reads back with every text exactly as it was.
10. Reading a ledger of version 2, even a merged one, never gives a snapshot and platform a text
    that wasn't saved for them. Deliberate forgery and a dropped text needn't be noticed.
11. A report points out exactly those of its snapshots whose tests didn't finish.
12. A report never lists two different snapshots by the same line.

## Other rules

### Runs
- A run in which nothing ran is clean.
- A run may repeat an output with the same text, as a retried test does.
- Snapshots are UTF-8 text. Nothing is normalized, so a line ending or a trailing space is a change.
- Names of tests, snapshots and platforms are compared exactly, and may be any text.

### Groups
- Groups of equal size are in order of their first snapshots, whatever order the tests ran in.
- Amounts of white space count, so a change of indentation makes a group for each set of depths.
- A line or block with hundreds of changes and few distinct words may be described by larger
  replacements than it needs, which can split a group.

### Punctuation and marks
- When lines are compared by position, punctuation is all that's neither indentation nor a word, so
  symbols, emoji and the spaces inside a line too. `1,000` to `1000` changes the words, and so does
  removing the only mark between two Chinese characters.
- The empty line after a text's last line feed can gain a mark like any other, so `a\n` and `a\n,`
  are compared by position.
- A mark may start with a space, as ` \` does. It's still that one replacement on a blank line, where
  it could be read as indentation.
- A carriage return that's itself gained or lost isn't a mark, or part of one. But a mark may follow
  one that's kept, so `50%\r \n` to `50%\r\n` just removes a space.
- A character that clings to the one before it, such as a joiner or a skin tone, can be a mark. So
  `👍` to `👍🏽` replaces `""` with the skin tone. An accent on a word is part of that word.

### Reports
- A report names every snapshot in its group. If it lists replacements, its example is the first.
- A rewritten group's report lists the rewrites in their own order, and counts only the snapshots
  that are still in the group. An alteration counts even if a later rewrite undid it.
- A report escapes control characters, invisible ones and unusual spaces, as in `\u{200b}`. An
  example that needs an escape is headed "with escapes", and has its backslashes doubled. Any other
  is shown exactly as it is. These depend on where they're shown:
  - A joiner or an emoji selector is escaped between quotes. Elsewhere it's kept if it follows a
    character that isn't ASCII.
  - A letter that isn't spelled the usual way (NFC) is escaped only between quotes.
  - A blank Braille cell (U+2800) is escaped in replacements and names, but not in examples.
  - A space that's a line's last character is shown as `\u{20}` in the example of a group that's new
    on every platform. One before a CR LF isn't, since the `\r` after it shows where it ends.
- A test's name and a snapshot's are each quoted, and escaped like a replacement, if they could be
  mistaken. That's one that's empty, needs an escape or isn't NFC, starts with a space, `/ ` or `"`,
  or ends with a space or ` /`. It's also one that holds a report's own notation, which is ` / `,
  `(test didn't finish)`, `, by `, `, with escapes`, `\n`, `\r`, `\t` or `\u{`.

### Saved ledgers
- A saved ledger with a version other than 1 or 2, or with an unknown field, is refused.
- A saved ledger that says version 1, but has a checksum, is checked like one of version 2.
- A text that a saved ledger lists for no platform is dropped.
