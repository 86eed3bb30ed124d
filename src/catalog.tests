test "a generated catalog has the size that was asked for, and its seed repeats it" (
  extra: u8,
  seed: Int,
) {
  count = Int(extra) + 1
  expect generate(count, seed).count() == count
  expect generate(count, seed) == generate(count, seed)
}

test "another seed gives another catalog" { expect generate(100, 1) != generate(100, 2) }

test "an entry is a folder if it has entries" {
  var catalog = Catalog()
  expect catalog.entries_of_kind(:folder).is_empty()
  catalog.add(0, 10)
  catalog.add(catalog.add(0, 20), 30)
  expect catalog.entries_of_kind(:folder) == [0, 2]
  expect catalog.entries_of_kind(:file) == [1, 3]
  expect catalog.entries_of_kind(:entry) == [0, 1, 2, 3]
}
