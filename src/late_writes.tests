import ./catalog

// Words 10 and 11 start at 0.
fn small_memory() -> Memory { Memory(catalog.generate(1, seed: 1)) }

test "a write is held behind an older one to its word, unless both are tallies" {
  for (older, newer, at_once, in_the_end) in [
    (Update.replace, Update.replace, 0, 3),
    (:replace, :increase, 0, 43),
    (:increase, :replace, 0, 3),
    (:increase, :increase, 3, 43),
  ] {
    var memory = small_memory(), late = LateWrites()
    late.add(0, older, 10, 40)
    late.write(edit memory, 0, newer, 10, 3)
    late.write(edit memory, 0, newer, 11, 5)
    expect memory.read(10, 2) == [at_once, 5]
    expect late.touch(0, 10, 1)
      and late.touch(0, 8, 3)
      and not late.touch(0, 8, 2)
      and not late.touch(0, 11, 1)
    late.land(edit memory, 0, 10)
    expect memory.read(10, 2) == [in_the_end, 5] and late.backlogs.is_empty()
  }
}

test "a tally can't pass a held store, but can pass what's left once that has landed" {
  var memory = small_memory(), late = LateWrites()
  late.add(0, :increase, 10, 1)
  late.write(edit memory, 0, :replace, 10, 20)
  late.write(edit memory, 0, :increase, 10, 300)
  late.add(0, :increase, 10, 4000)
  expect memory.words[10] == 0
  late.land(edit memory, 0, 10)
  expect memory.words[10] == 320
  late.write(edit memory, 0, :increase, 10, 50000)
  expect memory.words[10] == 50320
}

test "a late write holds up no other thread" {
  var memory = small_memory(), late = LateWrites()
  late.add(0, :replace, 10, 40)
  late.write(edit memory, 1, :replace, 10, 3)
  expect memory.words[10] == 3 and not late.touch(1, 10, 1)
}

data Step { update: Update, second_word: Bool, value: Int, is_late: Bool, lands_one: Bool }

test "a word with no late write is as if each write had been made at once" (steps: List<Step>) {
  var memory = small_memory(), expected = small_memory()
  var late = LateWrites(), crossing = Deque<Int>()
  for Step { update, second_word, value, is_late, lands_one } in steps {
    address = 10 + Int(second_word)
    expected.write(update, address, value)
    if is_late {
      late.add(0, update, address, value)
      crossing.push_back(address)
    } else {
      late.write(edit memory, 0, update, address, value)
    }

    if lands_one and crossing.pop_front() is some(oldest) { late.land(edit memory, 0, oldest) }
    for word in 10..12 {
      expect late.touch(0, word, 1) == crossing.has(word)
      expect crossing.has(word) or memory.words[word] == expected.words[word]
    }
  }

  for address in crossing { late.land(edit memory, 0, address) }
  expect late.backlogs.is_empty() and memory.words == expected.words
}
