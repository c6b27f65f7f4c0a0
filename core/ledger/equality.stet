// The proof that a ledger is no more than the texts that it expects.

part of ledger

// Two ledgers that expect the same texts are equal, however they were made.
pub proof fn equal_by_texts(a: Ledger, b: Ledger) {
  require every id: SnapshotId, platform: Text {
    a.expected(id, platform) == b.expected(id, platform)
  }

  claim a == b

  entries_match(a, b)
  entries_match(b, a)
}

proof fn entries_match(a: Ledger, b: Ledger) {
  require every id: SnapshotId, platform: Text {
    a.expected(id, platform) == b.expected(id, platform)
  }

  claim every id, texts in a.texts {
    b.texts.get(id) is some(others)
      and every platform, text in texts { others.get(platform) == text }
  }

  prove every id, texts in a.texts { b.expected(id, texts.key_at(0)) is not none }
}
