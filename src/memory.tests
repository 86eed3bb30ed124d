fn small_memory() -> Memory {
  var catalog = Catalog()
  catalog.add(0, 10)
  catalog.add(0, 20)
  catalog.add(1, 30)
  Memory(catalog)
}

test "records link a folder to its entries, and them to each other and back" {
  expect small_memory().words.chunks(6).map(words => copy words) == [
    [0, 0, 0, 0, 0, 0],
    [0, 0, 12, 0, 0, 0],
    [10, 18, 24, 6, 0, 0],
    [20, 0, 0, 6, 0, 0],
    [30, 0, 0, 12, 0, 0],
  ]
}

test "an access has to lie inside one record" {
  memory = small_memory()
  expect memory.entry_at(6, 6) == 0 and memory.entry_at(29, 1) == 3
  expect memory.entry_at(each(Int.min_value(), -1, 0, 5, 30, Int.max_value()), 1) is none
  expect memory.entry_at(11, 2) is none and memory.entry_at(6, 7) is none
}

test "a store replaces a word, a tally adds to it, and the checksum notices" {
  var memory = small_memory()
  memory.write(:replace, 12, 7)
  memory.write(:increase, 18, 7)
  expect memory.read(12, 2) == [7, 18] and memory.read(18, 1) == [27]
  expect memory.checksum() != small_memory().checksum()
}

test "the checksum notices a change to any word, and a value that's in another word" {
  var checksums = Set.of([small_memory().checksum()])
  for address in 6..30 {
    for amount in [1, Int.min_value()] {
      var memory = small_memory()
      memory.write(:increase, address, amount)
      expect checksums.add(memory.checksum())
    }
  }
}
