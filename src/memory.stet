// The machine's memory, which holds a record for each catalog entry. Addresses are the same under
// every layout, which only decides the node that each record is on.
import splitmix
import ./catalog { Catalog }
import ./instruction { Update }
import ./record { Entry, Field, address_of, record_words }

pub type Memory { pub readonly words: List<Int> }
  claim @words.size % record_words == 0

pub fn Memory.new(catalog: Catalog) -> Memory {
  var words = List.filled((catalog.count() + 1) * record_words, 0)

  // Going backward leaves each folder's list in the order that its entries were made.
  for entry in reverse 0..catalog.count() {
    address = address_of(Entry(entry))
    words[address + Int(Field.size)] = catalog.sizes[entry]
    if entry == 0 { break }
    folder = address_of(catalog.parents[entry])
    words[address + Int(Field.parent)] = folder
    words[address + Int(Field.next)] = replace(edit words[folder + Int(Field.child)], address)
  }

  Memory { words }
}

// Returns the entry whose record has all `count` words from `address` on, if there is one.
pub fn Memory.entry_at(self, address: Int, count: u8) -> Entry? {
  claim if result is not none { address + count <= @words.size }

  if address < record_words or address >= @words.size { return none }
  if address % record_words + count > record_words { return none }
  Entry(address / record_words - 1)
}

pub fn Memory.read(self, address: Int, count: u8) -> [Int] { @words[address..address + count] }

// Returns all of the record that has this word.
pub fn Memory.record_at(self, address: Int) -> [Int; record_words] {
  claim every at in 0..record_words {
    @words.get(address - address % record_words + at) == result[at]
  }

  start = address - address % record_words
  var words = [0; record_words]
  words.copy_from(@words[start..start + record_words])
  words
}

// A hint to the host's cache, which takes any address.
pub fn Memory.prefetch(self, address: Int) { @words.prefetch(address) }

pub fn Memory.write(edit self, update: Update, address: Int, value: Int) {
  claim @is_after(old self, update, address, value)

  @words[address] = match update {
    :replace => value
    :increase => @words[address] +% value
  }
}

// These words are what one write makes of `before`.
pub spec fn Memory.is_after(
  self,
  before: Memory,
  update: Update,
  address: Int,
  value: Int,
) -> Bool {
  0 <= address < before.words.size
    and @words == before.words.with_item_at(
      address,
      if update == :increase { before.words[address] +% value } else { value },
    )
}

// A hash of every word, to show whether two runs left the same memory behind.
pub fn Memory.checksum(self) -> u64 {
  var sum: u64 = 0
  for address, word in @words {
    sum = sum +% splitmix.mix(u64.wrap(word) +% u64(address) *% splitmix.increment)
  }

  sum
}
