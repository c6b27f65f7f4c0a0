# Reviews

## 2027-01-06, after renaming was added (e981214)
**I found no bug in the package's calls.** The first item for the owner can lose an approved text.

### What I tried
- 160,000 random renames against a separate model, with odd names, empty texts, folds and caught
  refusals. All agreed with it, and no earlier copy of a ledger changed.
- 300 renames among 10,000 snapshots. With names of up to 300 bytes they took under 0.1 s, or 0.4 s
  when catching refusals. Only extremes passed a second: 300 ever larger folds on ten platforms
  (1.5 s), and names of 1,000 bytes when catching refusals (1.8 s).
- 21 formatting changes to 300 JSON texts, and 25 marks added to or removed from random lines, with
  LF and CR LF. They split only where README.md or NOTES.md says that they may.
- Texts of 200,000 shuffled, repeated or joined items, and one of 4 million lines. The slowest
  review took 2 s. Each ledger saved and read back equal.
- Saved files that were empty, cut short, doubled or short of a field, which were all refused. The
  demo through links, with twelve reviewers at once, and with its file changed during a review.
- README.md's two programs, from a project that added the package.

### For the owner to decide
1. **A git merge of two saved ledgers can approve a text that nobody accepted.** README.md says that
   the form suits version control, and that reading a merged file is only tested. In both cases
   below each branch's file is right, git reports no conflict, and `from_json` reads the result. I
   don't count it as a bug, since git makes the change, and the ticket keeps the saved form. Should
   the package notice it? Marking the file `merge=binary` made git stop at the second case.
   - Linux has the demo's receipts in `$`. One branch accepts them for the Mac, and another accepts
     `€` for linux alone. The Mac should still expect `$`. After the merge it expects `€`, and a Mac
     run that prints `€` is "3 matching".
   - "admin" and "guest" both have `403 Forbidden\n` on linux. One branch renames "admin" to "staff",
     and another accepts `200 OK\n` for "admin". "guest" should be as it was. After the merge
     **"guest" expects `200 OK\n`**, and "staff" expects `403 Forbidden\n`.
2. **A review from before a rename isn't always refused.** NOTES.md says so in part.
   - cart / tax and cart_tax / tax both have `1\n`, and a review finds the first obsolete. Rename
     "cart_tax" to "cart", and accept that group. The snapshot that just moved is removed, and the
     ledger is empty. NOTES.md doesn't cover the new name's obsolete snapshots.
   - A review finds login / mail new. Rename "login" to "sign_in", and accept it. It's stored under
     "login", where later runs leave it unchecked, and "sign_in" has no text for it.
3. **A wrong change can share a group, and not be shown in its report.** README.md warns of it. With
   `version 1` to `version 2` in one snapshot, and that and `count 1` to `count 2` in another, the
   report lists `"1"` with `"2"`, and shows only the first.
4. **Some differences are hard to see in a report.** A blank Braille cell (U+2800), which terminal
   charts use, isn't escaped, so replacing a space with it reads as `" " with " "`. The new texts
   `x \n` and `x\n` differ only by an unmarked trailing space. The test "a / b", and the snapshot "b"
   of the test "a", are both listed as `a / b`.

## 2027-01-06, a second look (7d485ba)
**I found no bug.** I looked where the review above didn't, from a project that added the package.

### What I tried
- 300,000 pairs of short texts with odd Unicode, stray carriage returns and spelled-out surrogate
  escapes. None panicked or put a control character in a report. As names, platforms and texts, all
  saved and read back equal.
- 60,000 reviews on four platforms with up to three rewrites, against a separate model. It agreed on
  each ported snapshot's source, the order of tied groups, and a report's counts and examples of
  rewrites after `without`.
- Lines of 80,000 flags, stacked accents, joined emoji, spaces, and Chinese, Thai or Devanagari
  letters, and a grid of 320,000 random bits. The slowest review took 0.3 s, and no report took more.
- Gaining CR LF, a byte-order mark or a last line feed, and losing a blank line. Each was one group.
  A snapshot that's itself a diff was reported correctly.
- 64 tasks that review, accept and rename from one ledger. Each got its own answer, and the shared
  ledger didn't change. Seven ways for a caller to alter a group, review or ledger didn't compile.
- A caller's `stet test` with 10,000 snapshots, its `stet release`, and its JavaScript build, which
  printed the same as the native one.
- Saved files with a null, a repeated field or a value of the wrong type, which were refused. The
  demo with file names that aren't UTF-8, bad paths, CR LF answers and no answers.

### For the owner to decide
1. **A report doesn't say that an output's test stopped early.** "a" goes from `one\ndone\n` to
   `one\n` and finishes. "b" goes from `two\ndone\n` to `two\n`, and isn't listed as finished. They're
   one group, whose report shows only "a", and accepting it approves b's cut-off text. README.md's
   table of marks allows it. Should a report point such snapshots out?
2. **Replacements that touch, or are one space apart, become one, which splits a group.** Changing
   `"` to `'` in `f("a", "b")`, `f("a" "b")` and `f("")` gives three groups. The second also lists
   `" "` with `' '`, and the third only `""` with `''`. Likewise `foo foo` to `bar bar` isn't grouped
   with `foo x` to `bar x`. No rule forbids it, but README.md puts splits down to guessing which lines
   correspond, and these texts have one line. A rewrite is the way round it.
3. **Removing a mark that follows a carriage return makes a group of its own.** Trimming the space
   from `done \n` and from `50%\r \n`, as a progress bar might print, gives two groups: `" "` with
   `""`, and `"\r \n"` with `"\r\n"`. Read to the letter, rule 8 in NOTES.md asks for one. I don't
   count it as a bug, since the second line's ending also turns from LF to CR LF.
4. **Leaving out stale snapshots one refusal at a time is slow.** `StaleReview` names only one. With
   half of a group stale, a loop of `accept` and `without` took 0.01 s for 300 snapshots of a kilobyte,
   1.1 s for 2,000, and 49 s for 10,000. A caller can review again instead. Should the refusal name
   them all?
