// Two references to an account, or to a charge, are the same if they differ only in the case of A
// to Z. Each is saved as it was spelled, so compare them here, and never with `==`.

pub fn are_same(one: Str, other: Str) -> Bool { one.bytes.equals_no_case_ascii(other) }

pub fn is_among(spelling: Str, others: [Text]) -> Bool {
  others.any(other => are_same(other, spelling))
}

// What all the spellings of a reference have in common, for a Map or a Set.
pub fn folded(spelling: Str) -> Text { spelling.lower_ascii() }

// Groups items under their folded references.
pub fn grouped<T: Copy>(items: [T], spelling: fn(T) -> Text) -> Map<Text, List<T>> {
  var groups = Map<Text, List<T>>()
  for item in items { groups.get_or_insert(folded(spelling(item)), []).push(item) }
  groups
}

test "only the case of A to Z is ignored" {
  (one, other, is_same) = each(
    ("Az-1", "aZ-1", true),
    ("A-1", "A1", false),
    ("É", "é", false),
    ("\u{212a}", "k", false),
    ("@", "`", false),
  )
  expect are_same(one, other) == is_same and (folded(one) == folded(other)) == is_same
}
