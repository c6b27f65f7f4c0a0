# Notes

## Open questions
- **What about a test that was deleted?** A run only lists the tests that finished, so a deleted
  test looks just like a skipped one. Its snapshots get a fifth mark, *unchecked*, and are kept. A
  caller who knows that the test is gone lists it as finished, which makes them obsolete.
- **Does a snapshot that's new on one platform become the default for the others?** No, since that
  would change what they expect. Each platform expects only what was approved for it by name.
- **What is "changed in the same way"?** Two changes are alike if they're made of the same set of
  replacements, wherever and however often each is made. Asking for equal diffs would leave three
  hundred outputs with one formatting change in three hundred groups.
- **Is a comma in the middle of a line a "further change" to trailing commas?** Not if it's the same
  replacement, `""` with `","`, since where it's made is ignored. So an output that also turns
  `eat Grandma` into `eat, Grandma` joins the group, and the report shows that only if it comes
  first. The alternative is to tell a mark at the end of a line from one inside it. That would split
  some changes that are one group today, such as removing every comma.
- **What is punctuation, when lines are compared by position?** All that's neither indentation nor
  a word, so symbols, emoji and the spaces inside a line too. `1,000` to `1000` changes the words,
  and so does removing the only mark between two Chinese characters.
- **Should a report point out characters that only look alike,** such as a Latin and a Cyrillic `a`?
  It prints them as themselves. Escaping them would make reports in other scripts unreadable.

## Rules that must always hold
1. An approved snapshot changes only when I accept a change to it, and then to the text I reviewed.
2. A snapshot is never called obsolete if its test was skipped or stopped early.
3. Accepting a change for one platform leaves every other platform's expected text exactly as it was.
4. An output is called matching only if it's exactly the approved text, and every output that
   isn't is put before me in a group.
5. No difference hides in a group: each of its snapshots differs only by what the group lists.
6. Accepting from an old review never overwrites a text other than the one that I reviewed.
7. A ledger that I save reads back with every text exactly as it was.
8. Outputs that differ from their approved texts only by the same mark, added at or removed from
   the ends of lines, are one group with that one replacement, however deeply they're nested.

## Other rules
- Snapshots are UTF-8 text. Nothing is normalized, so a line ending or a trailing space is a change.
- Names of tests, snapshots and platforms are compared exactly, and may be any text.
- A run may repeat an output with the same text, as a retried test does.
- Groups of equal size are in order of their first snapshots, whatever order the tests ran in.
- Amounts of white space count, so a change of indentation makes a group for each set of depths.
- The empty line after a text's last line feed can gain a mark like any other, so `a\n` and `a\n,`
  are compared by position.
- A mark may start with a space, as ` \` does. It's still that one replacement on a blank line, where
  it could be read as indentation. A carriage return before a line feed isn't a mark.
- A character that clings to the one before it, such as a joiner or a skin tone, can be a mark. So
  `👍` to `👍🏽` replaces `""` with the skin tone. An accent on a word is part of that word.
- A line or block with hundreds of changes and few distinct words may be described by larger
  replacements than it needs, which can split a group.
- A ported snapshot is compared with a platform that has the same text, or else with the first by
  name.
- A report names every snapshot in its group, and shows the first.
- A report escapes control characters, invisible ones and unusual spaces, as in `\u{200b}`. In names
  and the example, a joiner or an emoji selector is kept if it follows a character that isn't ASCII.
  In replacements it's escaped, and so is a letter that isn't spelled the usual way (NFC).
- An example that needs an escape is headed "with escapes", and has its backslashes doubled. Any
  other is shown exactly as it is.
- A saved ledger with another version, or with an unknown field, is refused.
- A text that a saved ledger lists for no platform is dropped.
