// Outputs whose lines keep their indentation and their words.
import approvals { Ledger, Pattern, Replacement, Review }
import ./helpers { approved, id, only_group, output, review_of, run_on, tests_by_group }

const flat = "\{\n  a: 1\n}\n"
const flat_with_commas = "\{\n  a: 1,\n}\n"
const nested = "\{\n  a: \{\n    b: \{\n      c: 1\n    }\n  },\n  d: 2\n}\n"
const nested_with_commas = "\{\n  a: \{\n    b: \{\n      c: 1,\n    },\n  },\n  d: 2,\n}\n"

fn replacing(removed: Str, added: Str) -> Replacement { Replacement { removed, added } }

fn patterns(review: Review) -> List<Pattern> { review.groups.map(group => group.pattern) }

test "turning on trailing commas is one group" {
  review = review_of([("a", flat, flat_with_commas), ("b", nested, nested_with_commas)])
  expect patterns(review) == [:changed([replacing("", ",")])]
  expect tests_by_group(review) == [["a", "b"]]
}

test "turning off trailing commas is one group" {
  review = review_of([("a", flat_with_commas, flat), ("b", nested_with_commas, nested)])
  expect patterns(review) == [:changed([replacing(",", "")])]
  expect tests_by_group(review) == [["a", "b"]]
}

test "changing braces to square brackets is one group" {
  review = review_of([
    ("a", flat, "[\n  a: 1\n]\n"),
    (
      "b",
      "\{\n  a: [\n    \{\n      b: 1\n    }\n  ]\n}\n",
      "[\n  a: [\n    [\n      b: 1\n    ]\n  ]\n]\n",
    ),
  ])

  expect patterns(review) == [:changed([replacing("\{", "["), replacing("}", "]")])]
  expect tests_by_group(review) == [["a", "b"]]
}

test "removing commas doesn't move a value that's repeated" {
  before = "\{\n  \"email\": [\n    true\n  ],\n  \"items\": [\n    true,\n    null,\n    true\n"
    + "  ],\n  \"city\": 93.7,\n  \"count\": 460,\n  \"price\": 97.0,\n  \"level\": \"user\"\n}\n"
  review = review_of([("a", before, before.replace(",", ""))])
  expect patterns(review) == [:changed([replacing(",", "")])]
}

test "trailing commas on a new platform are one group, and leave the old platform alone" {
  ledger = Ledger.of([approved("a", "linux", flat), approved("b", "linux", nested)])
  run = run_on("mac", [output("a", flat_with_commas), output("b", nested_with_commas)])
  group = only_group(ledger, run)
  expect group.pattern == :ported(from: "linux", replacements: [replacing("", ",")])
  expect group.changes.keys() == [id("a"), id("b")]

  updated = ledger.accept(group)
  expect updated.expected(id("a"), "linux") == flat
  expect updated.expected(id("b"), "linux") == nested
  expect updated.expected(id("b"), "mac") == nested_with_commas
}

test "a changed value is kept out of the group of trailing commas" {
  review = review_of([
    ("a", flat, flat_with_commas),
    ("b", nested, nested_with_commas),
    ("c", nested, nested_with_commas.replace("d: 2,", "d: 3,")),
  ])

  expect tests_by_group(review) == [["a", "b"], ["c"]]
}

test "lines that moved up are not compared by position" {
  review = review_of([("a", "a\nb\nc\n", "b\nc\nd\n")])
  expect patterns(review) == [:changed([replacing("", "d\n"), replacing("a\n", "")])]
}

test "a field that's added is one group, whatever it comes after" {
  review = review_of([
    ("a", flat, "\{\n  a: 1,\n  v: 2\n}\n"),
    ("b", "\{\n  a: \{\n    b: 1\n  }\n}\n", "\{\n  a: \{\n    b: 1\n  },\n  v: 2\n}\n"),
  ])

  expect patterns(review) == [:changed([replacing("", ",\n  v: 2")])]
  expect tests_by_group(review) == [["a", "b"]]
}
