// A file catalog: a tree of entries, numbered in the order that they were made.
import random
import ./program { Subject }
import ./record { Entry }

pub const max_entries = 4_294_967_295  // The largest u32, written out so that --help can show it.
pub type EntryCount = Int where 1 <= it <= max_entries

// The root is entry 0, and is listed as its own parent.
pub type Catalog { pub readonly parents: List<Entry>, pub readonly sizes: List<Int> }
  where 1 <= parents.size <= max_entries and sizes.size == parents.size
  // A folder comes before what's in it, so no links form a cycle.
  claim @parents[0] == 0 and every entry in 1..@parents.size { @parents[entry] < entry }

pub fn Catalog.new() -> Catalog { Catalog { parents: [0], sizes: [0] } }

pub fn Catalog.count(self) -> EntryCount { @parents.size }

pub fn Catalog.add(edit self, parent: Entry, size: Int) -> ignorable Entry {
  require parent < @parents.size < max_entries

  @parents.push(parent)
  @sizes.push(size)
  Entry(@parents.size - 1)
}

pub fn Catalog.set_size(edit self, entry: Entry, size: Int) { @sizes[entry] = size }

// A folder is an entry that has entries in it. Any other is a file.
pub fn Catalog.folder_flags(self) -> List<Bool> {
  var is_folder = List.filled(@count(), false)
  for parent in @parents[1..] { is_folder[parent] = true }
  is_folder
}

pub fn Catalog.entries_of_kind(self, subject: Subject) -> List<Entry> {
  var entries = List<Entry>()
  for entry, is_folder in @folder_flags() {
    is_wanted = match subject {
      :entry => true
      :file => not is_folder
      :folder => is_folder
    }

    if is_wanted { entries.push(Entry(entry)) }
  }

  entries
}

const longest_burst = 16
const entries_per_folder = 12
const size_bits = 24

// Grows a catalog as people do, by adding a burst of entries to one folder and then to another. So
// old folders end up large, and neighbors in a folder are often, but not always, made together.
pub fn generate(count: EntryCount, seed: Int) -> Catalog {
  var rng = random.new(seed), catalog = Catalog(), folders: List<Entry> = [0]
  while catalog.count() < count {
    folder = folders[rng.below(folders.size)]
    burst = min(1 + rng.below(longest_burst), count - catalog.count())
    for _ in 0..burst {
      size = rng.below(2 << rng.below(size_bits))  // Small sizes are much the commonest.
      entry = catalog.add(folder, size)
      if rng.below(entries_per_folder) == 0 { folders.push(entry) }
    }
  }

  catalog
}
