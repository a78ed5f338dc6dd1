// There are few enough blocks that two pages often share some.
fn page(numbers: [u8]) -> List<Block> {
  numbers.map(n => Block { hash: n % 8, size: 20 * u64(n % 8) })
}

fn is_new_beside(fingerprint: [Block], earlier: [Block], min_new_bytes: Size) -> Bool {
  var seen = novelty.Novelty.new()
  _ = seen.absorb(earlier)
  seen.absorb(fingerprint) is some(bytes) and bytes >= min_new_bytes
}

test "pages match exactly when neither would be new beside the other" (
  shared: List<u8>,
  only_a: List<u8>,
  only_b: List<u8>,
  threshold: u8,
) {
  min_new_bytes = 1 + Int(threshold)
  a = page(shared + only_a)
  b = page(only_b + shared)
  expect Words.new(a, min_new_bytes).matches(Words.new(b, min_new_bytes))
    == not (is_new_beside(a, b, min_new_bytes) or is_new_beside(b, a, min_new_bytes))
}

test "a page matches itself whatever counts as new" {
  min_new_bytes = each(0, 100)
  words = Words.new(page([1, 7]), min_new_bytes)
  expect words.matches(Words.new(page([1, 7]), min_new_bytes))
}
