test "a repeat is found in any batch and any group" (batches: List<List<u8>>) {
  all = batches.flatten()
  expect has_repeat(batches.map(batch => Hashes(batch.map(hash => u64(hash)))))
    == (Set.of(all).size < all.size)
}

test "names that differ in one place, or only in length, have different hashes" {
  names = List.filled_by(300, i => "object {i} panel {i % 6}")
    + List.filled_by(20, i => "\u{0}".repeat(i))
  expect not has_repeat([Hashes(names.map(name => hash_of(name)))])
}
