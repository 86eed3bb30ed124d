// What's proved of the late writes. None of this runs.
part of late_writes

// The thread's late writes to this word, oldest first.
pub spec fn LateWrites.writes(self, client: Client, address: Int) -> [Write] {
  if @backlogs.get((client, address)) is some(backlog) { backlog.writes.items() } else { [] }
}

// How many of those have yet to arrive. The rest are held, and there are none without these.
pub spec fn LateWrites.crossing(self, client: Client, address: Int) -> Int {
  claim result >= 0 and (result > 0) == (@writes(client, address).size > 0)

  crossing_in(@writes(client, address))
}

spec fn crossing_in(writes: [Write]) -> Int { writes.count(write => not write.is_held) }

pub spec fn LateWrites.has_added(
  self,
  before: LateWrites,
  client: Client,
  address: Int,
  write: Write,
) -> Bool {
  @writes(client, address) == before.writes(client, address) + [write]
    and @differs_only_at(before, client, address)
}

spec fn LateWrites.differs_only_at(self, before: LateWrites, client: Client, address: Int) -> Bool {
  every other: Client {
    every word: Int {
      (other == client and word == address) or @writes(other, word) == before.writes(other, word)
    }
  }
}

// A write is either held or made at once, and is held just if a store is one of those involved.
pub spec fn LateWrites.has_made(
  self,
  before: LateWrites,
  memory: Memory,
  earlier: Memory,
  client: Client,
  update: Update,
  address: Int,
  value: Int,
) -> Bool {
  if before.holds_back(client, update, address) {
    memory == earlier
      and @has_added(before, client, address, Write { update, value, is_held: true })
  } else {
    memory.is_after(earlier, update, address, value) and identical(self, before)
  }
}

spec fn LateWrites.holds_back(self, client: Client, update: Update, address: Int) -> Bool {
  any older in @writes(client, address) { older.update == :replace or update == :replace }
}

// The oldest late writes to this word have been made in order. Just one of them was crossing.
pub spec fn LateWrites.has_landed(
  self,
  before: LateWrites,
  memory: Memory,
  earlier: Memory,
  client: Client,
  address: Int,
) -> Bool {
  all = before.writes(client, address)
  landed = all.size - @writes(client, address).size
  landed >= 1
    and @writes(client, address) == all[landed..]
    and @crossing(client, address) == before.crossing(client, address) - 1
    and @differs_only_at(before, client, address)
    and 0 <= address < earlier.words.size
    and memory.words
      == earlier.words.with_item_at(address, after_all(earlier.words[address], all[..landed]))
}

// What the word would hold if the thread's late writes all landed now.
spec fn LateWrites.settled(self, memory: Memory, client: Client, address: Int) -> Int {
  after_all(memory.words.get(address) else 0, @writes(client, address))
}

spec fn after_all(word: Int, writes: [Write]) -> Int {
  require Int.min_value() <= word <= Int.max_value()
  claim Int.min_value() <= result <= Int.max_value()

  last = writes.last() else return word
  after(last.update, last.value, after_all(word, writes[..writes.size - 1]))
}

spec fn after(update: Update, value: Int, word: Int) -> Int {
  if update == :increase { word +% value } else { value }
}

proof fn a_tally_can_pass_tallies(word: Int, value: Int, writes: [Write]) {
  require every write in writes { write.update == :increase }
  claim after_all(word +% value, writes) == after_all(word, writes) +% value

  if writes.size > 0 {
    a_tally_can_pass_tallies(word, value, writes[..writes.size - 1])
  }
}
