// Builds a catalog from real files, listed as `find . -printf '%s %p\0'` prints them.
import ./catalog { Catalog, max_entries }
import ./record { Entry }

pub table LineError | message: Str {
  no_size           | "expected a size, a space and a path"
  too_large         | "a size can be at most 9223372036854775807"
  padded            | "the path begins with a space: don't pad sizes, or list it as './ name'"
  repeated          | "this path was already listed"
  too_many          | "a catalog can have at most 4,294,967,295 entries"
}

pub type PathReader {
  catalog: Catalog = Catalog(),
  by_name: Map<(Entry, List<u8>), Entry> = Map(),  // The key is a folder and a name in it.
  is_listed: List<Bool> = [false],  // This is false for a folder that has only been implied.
}

pub fn PathReader.new() -> PathReader { PathReader {} }

// Lines may come in any order, and a folder that has no line of its own has a size of 0.
pub fn PathReader.add_line(edit self, line: [u8]) {
  if line.is_empty() { return }
  (digits, some(path)) = line.cut(' ') else fail LineError.no_size
  size = digits.parse_digits(10) else {
    is_number = not digits.is_empty() and digits.all(byte => byte.is_digit())
    fail if is_number { LineError.too_large } else { LineError.no_size }
  }

  // That could be the size's padding or the start of a name, so it can't just be trimmed.
  if path.starts_with(" ") { fail LineError.padded }

  var entry: Entry = 0
  for name in path.split('/') {
    if not name.is_empty() and name != "." { entry = @find_or_add(entry, name) }
  }

  if replace(edit @is_listed[entry], true) { fail LineError.repeated }
  @catalog.set_size(entry, size)
}

fn PathReader.find_or_add(edit self, folder: Entry, name: [u8]) -> Entry {
  key = (folder, copy name)
  if @by_name.get(key) is some(entry) { return entry }
  if @catalog.count() == max_entries { fail LineError.too_many }
  added = @catalog.add(folder, 0)
  @by_name[key] = added
  @is_listed.push(false)
  added
}

// Returns none if no entry was listed, as when find has failed.
pub fn PathReader.finish(take self) -> Catalog? {
  if @is_listed.has(true) { @catalog } else { none }
}
